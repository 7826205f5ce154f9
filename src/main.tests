// These tests run the real main on a simulated machine. So do those in options.tests and
// saving.tests, which share these helpers.
import server/scenarios { CommandResult, main_host, run_command }

pub const small = "--cells 100 --pixels 16"
pub const tiny = "--cells 4 --pixels 4"

pub fn with_tool(scene: fn()) {
  scenarios.run(main, autostart: false, files: [("taken", "a file")], scene)
}

// What a folder has under each of a tile's three names, after following any links.
pub data Files { map: List<u8>?, wall: List<u8>?, stl: List<u8>? }

fn read_if_there(folder: Str, name: Str) -> List<u8>? {
  path = system.any_path("{folder}/{name}")
  main_host().run_function(() => if io.stat(path) is none { none } else { some(io.read(path)) })
}

pub fn files_in(folder: Str) -> Files {
  Files {
    map: read_if_there(folder, "heights.png"),
    wall: read_if_there(folder, "wall.png"),
    stl: read_if_there(folder, "tile.stl"),
  }
}

pub fn is_missing_or_empty(file: List<u8>?) -> Bool { (file?.size else 0) == 0 }

// Runs a command that has to save a tile in this folder, and returns that tile.
pub fn make_tile(arguments: Str, folder: Str = "tile") -> ignorable Files {
  out = if folder == "tile" { "" } else { "-o {folder}" }
  expect run_command("{arguments} {out}").exit_code == 0
  files = files_in(folder)
  expect not is_missing_or_empty(files.map) and not is_missing_or_empty(files.wall)
  files
}

// A tile that's made, and its report.

test "it saves both pictures, and says how to use the tile" with scenarios {
  with_tool(() => {
    result = run_command("'Hi there' {small}")
    expect result.exit_code == 0
    expect result.stdout.starts_with("Every cell is within 0.01% of its share.")
    expect result.stdout.contains(
      "Saved heights.png and wall.png in tile.\nThe tile is 100 mm square"
    )
    expect result.stderr.starts_with("sunlight-tile: warning: with so few cells")
    expect result.stderr.contains("100 cells: ")
    Files { map: some(map), wall: some(wall), .. } = files_in("tile") else panic("one is missing")
    expect map.contains("mm higher than black")
    expect wall[1..4] == "PNG".bytes

    // The files don't give the secret away in words.
    expect not map.contains("there")
  })
}

test "a thickness adds a solid to the same pictures, and a run without one removes it"
    with scenarios {
  with_tool(() => {
    files = make_tile("Secret {tiny} --thickness 30")
    stl = files.stl else panic("there's no solid")
    expect stl.size == 84 + 50 * 54 and not stl.lower_ascii().contains("secret")
    expect make_tile("Secret {tiny}") == Files { ..files, stl: none }
  })
}

test "the same message gives the same tile, and another gives another" with scenarios {
  with_tool(() => {
    first = make_tile("Yes {small}", "a")
    expect make_tile("Yes {small} --threads 1", "b") == first
    expect make_tile("No {small}", "c").map != first.map
  })
}

test "the smallest tile is one facet in four samples" with scenarios {
  with_tool(() => {
    expect run_command(". --cells 1 --pixels 2").stdout.contains("The worst is off by 0%.")
  })
}

test "the report has the tolerance that was asked for, and a worst error within it" with scenarios {
  with_tool(() => {
    (stated, tolerance) = each(("25", 25.0), ("0.5", 0.5), ("0.000001", 1e-6))
    report = run_command("Hi {small} --tolerance {stated}").stdout
    rest = report.strip_prefix("Every cell is within {stated}% of its share. The worst is off by ")
    worst = (rest else "").cut('%').0.to_float() else panic("the report is {report}")

    // The solver stops once it's within the tolerance, so a far smaller error is in the wrong unit.
    expect tolerance / 50.0 < worst <= tolerance
  })
}

test "the description and the map's comment follow the options, and the cells don't"
    with scenarios {
  with_tool(() => {
    usual = run_command("Hi {small}").stdout
    report = run_command("Hi {small} --size 152.40 --distance 600.0 --index 1.520").stdout
    lines = report.lines()
    expect lines[..2] == usual.lines()[..2]
    expect lines[2] == "The tile is 152.4 mm square, with a refractive index of 1.52."
    expect lines[4].ends_with("to a wall 600 mm away.")
    expect files_in("tile").map is some(map) and map.contains(lines[2..5].join("\n"))
  })
}

test "a tile that's too steep gets a warning, and is still made" with scenarios {
  with_tool(() => {
    distance = each(100, 300)
    result = run_command("Love {small} --distance {distance}")
    expect result.exit_code == 0 and not is_missing_or_empty(files_in("tile").wall)
    expect result.stderr.contains("warning: the tile is too steep") == (distance == 100)
  })
}

// Runs that are refused.

test "a message that can't be written is refused" with scenarios {
  with_tool(() => {
    expect run_command("' '")
      == CommandResult { exit_code: 2, stderr: "sunlight-tile: the message is blank\n" }
    expect run_command("'Zoë'")
      == CommandResult { exit_code: 2, stderr: "sunlight-tile: the lettering has no ë (U+00EB)\n" }
  })
}

test "a solve that doesn't converge says so, and leaves an earlier tile alone" with scenarios {
  with_tool(() => {
    earlier = make_tile("Yes {small}")
    result = run_command("No {small} --tolerance 1e-16")
    expect result.exit_code == 1 and result.stdout == ""
    expect result.stderr.contains("sunlight-tile: failed to converge: a cell is 0.0000000")
    expect files_in("tile") == earlier
  })
}

test "a tile that would touch the wall is refused, and leaves an earlier one alone" with scenarios {
  with_tool(() => {
    earlier = make_tile("Yes {tiny}")
    result =
      run_command("Love {small} --distance 50 {each("", "--thickness 2", "--thickness 200")}")
    expect result.exit_code == 4 and result.stdout == ""
    expect result.stderr.ends_with(
      " mm would touch the wall, which is 50 mm away. Nothing was saved.\n"
    )
    expect files_in("tile") == earlier
  })
}

test "a run that's refused leaves an earlier solid alone" with scenarios {
  with_tool(() => {
    earlier = make_tile("Yes {tiny} --thickness 30")
    (option, exit_code) = each(("--thickness 2", 4), ("--distance 50", 4), ("--tolerance 1e-16", 1))
    expect run_command("Love {small} {option}").exit_code == exit_code
    expect files_in("tile") == earlier
  })
}

// What the error for thin stock suggests.

// The number that an error gives after an option's name.
fn suggested(error: Str, option: Str) -> F64 {
  rest = error.cut_text("{option} ").1 else panic("{option} isn't in {error}")
  rest.cut(' ').0.trim_suffix(".").to_float() else panic("it's a number")
}

test "thin stock is refused, and each suggestion is the least that works" with scenarios {
  with_tool(() => {
    options = each(
      "--thickness 2.5",
      "--sheets 2.5,3,2",
      "--thickness 2.5 --size 33.3 --index 1.3",
      "--thickness 3 --size 250 --index 2",
    )
    command = "Love {small} {options}"
    result = run_command(command)
    expect result.exit_code == 4 and result.stdout == ""
    expect files_in("tile").map is none

    for (option, step) in [("--thickness", 0.001), ("--distance", 1.0)] {
      least = suggested(result.stderr, option)
      expect run_command("{command} {option} {least}").exit_code == 0
      expect run_command("{command} {option} {least - step}").exit_code == 4
    }
  })
}

test "an error tells of blur just when its suggested distance gets the warning" with scenarios {
  with_tool(() => {
    message = each("I", "Happy", "'Happy birthday'", "Congratulations")
    optics = each("", "--size 30 --index 2", "--distance 700 --size 200 --index 1.3")
    stock = each("--thickness 2", "--thickness 4", "--thickness 5.5", "--sheets 3,2", "--sheets 7")
    command = "{message} {small} {optics} {stock}"
    error = run_command(command).stderr
    would_blur = error.contains(" would do at --distance ")
      and run_command("{command} --distance {suggested(error, "would do at --distance")}").stderr
        .contains("warning: the letters are only")

    sentence = "At that distance the sun would blur the letters."
    expect error.contains(sentence) == would_blur
    if would_blur {
      expect error.ends_with(" or more. {sentence} Nothing was saved.\n")
    }
  })
}

test "nothing is suggested that the options would refuse" with scenarios {
  with_tool(() => {
    result = run_command("Love {small} --size 1000 --distance 1000 --thickness 10")
    expect result.exit_code == 4
    expect result.stderr.contains("no thickness up to 200 would do. No distance up to 5000 would")
    expect not result.stderr.contains("--thickness") and not result.stderr.contains("--distance")
  })
}
