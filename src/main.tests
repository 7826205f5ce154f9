// These tests run the real main on a simulated machine.
import file_details
import sim
import server/scenarios { CommandResult, main_host, read_file, run_command, write_file }

const small = "--cells 100 --pixels 16"
const tiny = "--cells 4 --pixels 4"

fn with_tool(scene: fn()) {
  scenarios.run(main, autostart: false, files: [("taken", "a file")], scene)
}

// What a folder has under each of a tile's three names, after following any links.
data Files { map: List<u8>?, wall: List<u8>?, stl: List<u8>? }

fn read_if_there(folder: Str, name: Str) -> List<u8>? {
  path = system.any_path("{folder}/{name}")
  main_host().run_function(() => if io.stat(path) is none { none } else { some(io.read(path)) })
}

fn files_in(folder: Str) -> Files {
  Files {
    map: read_if_there(folder, "heights.png"),
    wall: read_if_there(folder, "wall.png"),
    stl: read_if_there(folder, "tile.stl"),
  }
}

fn is_missing_or_empty(file: List<u8>?) -> Bool { (file?.size else 0) == 0 }

// Any of them may be missing or empty.
fn Files.are_all_from(self, tile: Files) -> Bool {
  [(@map, tile.map), (@wall, tile.wall), (@stl, tile.stl)].all(
    ((found, own)) => found == own or is_missing_or_empty(found)
  )
}

// Runs a command that has to save a tile in this folder, and returns that tile.
fn make_tile(arguments: Str, folder: Str = "tile") -> ignorable Files {
  out = if folder == "tile" { "" } else { "-o {folder}" }
  expect run_command("{arguments} {out}").exit_code == 0
  files = files_in(folder)
  expect not is_missing_or_empty(files.map) and not is_missing_or_empty(files.wall)
  files
}

test "it saves both pictures, and says how to use the tile" with scenarios {
  with_tool(() => {
    result = run_command("'Hi there' {small}")
    expect result.exit_code == 0
    expect result.stdout.starts_with("Every cell is within 0.01% of its share.")
    expect result.stdout.contains(
      "Saved heights.png and wall.png in tile.\nThe tile is 100 mm square"
    )
    expect result.stderr.starts_with("sunlight-tile: warning: with so few cells")
    expect result.stderr.contains("100 cells: ")
    Files { map: some(map), wall: some(wall), .. } = files_in("tile") else panic("one is missing")
    expect map.contains("mm higher than black")
    expect wall[1..4] == "PNG".bytes

    // The files don't give the secret away in words.
    expect not map.contains("there")
  })
}

test "the same message gives the same tile, and another gives another" with scenarios {
  with_tool(() => {
    first = make_tile("Yes {small}", "a")
    expect make_tile("Yes {small} --threads 1", "b") == first
    expect make_tile("No {small}", "c").map != first.map
  })
}

test "a solve that doesn't converge says so, and leaves an earlier tile alone" with scenarios {
  with_tool(() => {
    earlier = make_tile("Yes {small}")
    result = run_command("No {small} --tolerance 1e-16")
    expect result.exit_code == 1 and result.stdout == ""
    expect result.stderr.contains("sunlight-tile: failed to converge: a cell is 0.0000000")
    expect files_in("tile") == earlier
  })
}

test "a tile that would touch the wall is refused, and leaves an earlier one alone" with scenarios {
  with_tool(() => {
    earlier = make_tile("Yes {tiny}")
    result =
      run_command("Love {small} --distance 50 {each("", "--thickness 2", "--thickness 200")}")
    expect result.exit_code == 4 and result.stdout == ""
    expect result.stderr.ends_with(
      " mm would touch the wall, which is 50 mm away. Nothing was saved.\n"
    )
    expect files_in("tile") == earlier
  })
}

// The number that an error gives after an option's name.
fn suggested(error: Str, option: Str) -> F64 {
  rest = error.cut_text("{option} ").1 else panic("{option} isn't in {error}")
  rest.cut(' ').0.trim_suffix(".").to_float() else panic("it's a number")
}

test "thin stock is refused, and each suggestion is the least that works" with scenarios {
  with_tool(() => {
    options = each(
      "--thickness 2.5",
      "--sheets 2.5,3,2",
      "--thickness 2.5 --size 33.3 --index 1.3",
      "--thickness 3 --size 250 --index 2",
    )
    command = "Love {small} {options}"
    result = run_command(command)
    expect result.exit_code == 4 and result.stdout == ""
    expect files_in("tile").map is none

    for (option, step) in [("--thickness", 0.001), ("--distance", 1.0)] {
      least = suggested(result.stderr, option)
      expect run_command("{command} {option} {least}").exit_code == 0
      expect run_command("{command} {option} {least - step}").exit_code == 4
    }
  })
}

test "an error tells of blur just when its suggested distance gets the warning" with scenarios {
  with_tool(() => {
    message = each("I", "Happy", "'Happy birthday'", "Congratulations")
    optics = each("", "--size 30 --index 2", "--distance 700 --size 200 --index 1.3")
    stock = each("--thickness 2", "--thickness 4", "--thickness 5.5", "--sheets 3,2", "--sheets 7")
    command = "{message} {small} {optics} {stock}"
    error = run_command(command).stderr
    would_blur = error.contains(" would do at --distance ")
      and run_command("{command} --distance {suggested(error, "would do at --distance")}").stderr
        .contains("warning: the letters are only")

    sentence = "At that distance the sun would blur the letters."
    expect error.contains(sentence) == would_blur
    if would_blur {
      expect error.ends_with(" or more. {sentence} Nothing was saved.\n")
    }
  })
}

test "nothing is suggested that the options would refuse" with scenarios {
  with_tool(() => {
    result = run_command("Love {small} --size 1000 --distance 1000 --thickness 10")
    expect result.exit_code == 4
    expect result.stderr.contains("no thickness up to 200 would do. No distance up to 5000 would")
    expect not result.stderr.contains("--thickness") and not result.stderr.contains("--distance")
  })
}

test "a tile that's too steep gets a warning, and is still made" with scenarios {
  with_tool(() => {
    distance = each(100, 300)
    result = run_command("Love {small} --distance {distance}")
    expect result.exit_code == 0 and not is_missing_or_empty(files_in("tile").wall)
    expect result.stderr.contains("warning: the tile is too steep") == (distance == 100)
  })
}

test "a message that can't be written is refused" with scenarios {
  with_tool(() => {
    expect run_command("' '")
      == CommandResult { exit_code: 2, stderr: "sunlight-tile: the message is blank\n" }
    expect run_command("'Zoë'")
      == CommandResult { exit_code: 2, stderr: "sunlight-tile: the lettering has no ë (U+00EB)\n" }
  })
}

test "an option that's out of range is refused" with scenarios {
  with_tool(() => {
    for option in [
      "--cells 0", "--pixels 1", "--threads 0", "--tolerance 0", "--tolerance 100",
      "--tolerance nan",
    ] {
      expect run_command("Hi {option}").exit_code == 2
    }
  })
}

test "a measurement takes both ends of its range, and is refused by name outside it"
    with scenarios {
  with_tool(() => {
    (option, ends, outside) = each(
      ("--size", ["20", "1000"], ["19.999", "1000.001"]),
      ("--distance", ["50", "5000"], ["49.999", "5000.001"]),
      ("--index", ["1.3", "2"], ["1.29", "2.001"]),
      ("--thickness", ["2", "200"], ["1.999", "200.001"]),
    )

    // The last use of an option is the one that counts.
    command = "Love {tiny} --size 20 --distance 5000 {option}"
    for value in ends { expect run_command("{command} {value}").exit_code == 0 }
    for value in [outside[0], outside[1], "-100", "nan", "inf", "1,5", "100mm", "''", ""] {
      result = run_command("{command} {value}")
      expect result.exit_code == 2 and result.stdout == "" and result.stderr.contains(option)
    }
  })
}

test "the description and the map's comment follow the options, and the cells don't"
    with scenarios {
  with_tool(() => {
    usual = run_command("Hi {small}").stdout
    report = run_command("Hi {small} --size 152.40 --distance 600.0 --index 1.520").stdout
    lines = report.lines()
    expect lines[..2] == usual.lines()[..2]
    expect lines[2] == "The tile is 152.4 mm square, with a refractive index of 1.52."
    expect lines[4].ends_with("to a wall 600 mm away.")
    expect files_in("tile").map is some(map) and map.contains(lines[2..5].join("\n"))
  })
}

test "a folder that can't be made is reported" with scenarios {
  with_tool(() => {
    result = run_command("Hi {small} -o taken")
    expect result.exit_code == 3 and result.stdout == ""
    expect result.stderr.contains("sunlight-tile: couldn't save the tile: ")
  })
}

test "a folder's name may end in a dot, and is reported as it was typed" with scenarios {
  with_tool(() => {
    usual = make_tile("Hi {tiny}")
    write_file("gift/note.txt", "For Sunday")
    (typed, folder) = each(("gift/.", "gift"), ("./.", "."), ("new/.", "new"))
    result = run_command("Hi {tiny} --out {typed}")
    expect result.exit_code == 0 and result.stdout.contains(" and wall.png in {typed}.\n")
    expect files_in(folder) == usual
    expect read_file("gift/note.txt") == "For Sunday"
  })
}

test "however a folder is spelled, the tile is saved in it" with scenarios {
  with_tool(() => {
    usual = make_tile("Yes {tiny} --thickness 30")
    write_file("gift/old/note.txt", "For Sunday")
    (start, name) = (each("", "./", "/here/"), each("old", "new", "new/inner"))
    (middle, end) = (each("/", "/./", "/old/../"), each("", "/", "/.", "/./", "/./.", "//."))
    typed = "{start}gift{middle}{name}{end}"
    result = run_command("Yes {tiny} --thickness 30 --out {typed}")
    expect result.exit_code == 0 and result.stdout.contains(" and tile.stl in {typed}.\n")
    expect files_in("gift/{name}") == usual
  })
}

test "a thickness adds a solid to the same pictures, and a run without one removes it"
    with scenarios {
  with_tool(() => {
    files = make_tile("Secret {tiny} --thickness 30")
    stl = files.stl else panic("there's no solid")
    expect stl.size == 84 + 50 * 54 and not stl.lower_ascii().contains("secret")
    expect make_tile("Secret {tiny}") == Files { ..files, stl: none }
  })
}

test "a run that's refused leaves an earlier solid alone" with scenarios {
  with_tool(() => {
    earlier = make_tile("Yes {tiny} --thickness 30")
    (option, exit_code) = each(("--thickness 2", 4), ("--distance 50", 4), ("--tolerance 1e-16", 1))
    expect run_command("Love {small} {option}").exit_code == exit_code
    expect files_in("tile") == earlier
  })
}

test "a file that can't be replaced or removed isn't left beside another map" with scenarios {
  with_tool(() => {
    (denied, old_stock, new_stock) = each(
      ("wall.png", "", ""),
      ("wall.png", "--thickness 30", "--thickness 30"),
      ("tile.stl", "--thickness 30", ""),
      ("tile.stl", "--thickness 30", "--thickness 30"),
    )
    earlier = make_tile("Yes {tiny} {old_stock}")
    main_host().edit_disk(disk => { disk.denied = ["tile/{denied}"] })
    expect run_command("No {tiny} {new_stock}").exit_code == 3
    main_host().edit_disk(disk => { disk.denied = [] })

    // The preview is emptied before the solid is touched.
    left = files_in("tile")
    expect left == earlier or (denied == "tile.stl" and left == Files { ..earlier, wall: [] })
  })
}

test "wherever a save is cut short, the map is whole and any preview or solid is its own"
    with scenarios {
  with_tool(() => {
    // Each of these saves makes fewer changes to the disk than `most_changes`.
    (old_stock, new_stock, most_changes) =
      each(("", "", 30), ("--thickness 30", "", 45), ("--thickness 30", "--thickness 30", 45))
    command = "No {tiny} {new_stock}"
    (later, earlier) = (make_tile(command), make_tile("Yes {tiny} {old_stock}"))
    (is_power_cut, changes) = (each(false, true), each(0..=most_changes))
    main_host().edit_disk(disk => {
      if is_power_cut { disk.power_loss_after = changes } else { disk.failing_changes = [changes] }
    })

    exit_code = run_command(command).exit_code
    if is_power_cut { scenarios.power_loss() }
    left = files_in("tile")
    expect [earlier, later].any(tile => left.map == tile.map and left.are_all_from(tile))
    expect left.wall is not none
    if exit_code == 0 { expect left == later }

    // The last fault comes too late to matter, so every change has had its turn.
    if changes == most_changes { expect exit_code == 0 }
  })
}

test "two runs that save in one folder leave the files of one of them" with scenarios {
  (first, second) =
    each(("Yes", "No"), ("Yes --thickness 30", "No"), ("Yes --thickness 30", "No --thickness 40"))
  with_tool(() => scenarios.check_concurrent("{first} {tiny}", "{second} {tiny}"))
}

fn make_link(target: Path, at: Path) {
  main_host().run_function(() => file_details.make_symlink(target, at))
}

fn move(from: Path, to: Path) { main_host().run_function(() => io.rename(from, to)) }

// What happens once `tile`, which is a folder or a link to one, has been moved to `kept`.
type Successor = nothing | another_folder | link_to_another | another_run

// A run makes fewer file operations than this.
const most_operations = 90

test "wherever the folder is moved, replaced or relinked, no folder gets a mixed set"
    with scenarios {
  set_time_limit(120s)
  with_tool(() => {
    (arguments, is_linked) = (each("No", "No --thickness 30"), each(false, true))
    (successor, operation) = (each(Successor.all), each(1..=most_operations))
    own = make_tile("{arguments} {tiny}", "own")
    gift = make_tile("Bob {tiny} --thickness 30", "gift")
    earlier = make_tile("Yes {tiny} --thickness 30")
    if is_linked {
      move("tile", "real")
      make_link("real", "tile")
    }

    (result, was_saved_by_then) = sim.pause_at_file_operation(
      operation,
      1m,
      () => run_command("{arguments} {tiny}"),
      _ => {
        is_saved = files_in("tile") == own
        move("tile", "kept")
        match successor {
          :nothing => {}
          :another_folder => move("gift", "tile")
          :link_to_another => make_link("gift", "tile")
          :another_run => expect run_command("Bob --thickness 30 {tiny}").exit_code == 0
        }

        is_saved
      },
    )

    for folder in ["tile", "kept", "gift"] {
      left = files_in(folder)
      expect [own, gift, earlier].any(tile => left.are_all_from(tile))
    }

    // A run only reports success if its whole tile reached the folder that it names.
    expect result.exit_code is 0 | 3
    if result.exit_code == 0 {
      expect files_in("tile") == own or (was_saved_by_then == true and files_in("kept") == own)
    }

    if operation == most_operations { expect was_saved_by_then is none and result.exit_code == 0 }
  })
}

test "a run whose folder is replaced while it waits its turn changes neither one" with scenarios {
  with_tool(() => {
    (gift, earlier) = (make_tile("Bob {tiny}", "gift"), make_tile("Yes {tiny}"))
    waiting = main_host().run_function(() => {
      _lock = io.lock("tile/")
      process = scenarios.start_command("No {tiny}")
      expect process.wait_for_exit(1s) is none
      io.rename("tile", "kept")
      io.rename("gift", "tile")
      process
    })

    expect waiting.wait_for_exit(1s) == 3
    expect waiting.stderr().ends_with("couldn't save the tile: its folder was moved or replaced\n")
    expect files_in("tile") == gift and files_in("kept") == earlier
  })
}

// Returns the link's path.
fn link_file(name: Str, target: Str) -> Path {
  at = system.any_path("tile/{name}")
  main_host().run_function(() => io.remove(at))
  make_link(system.any_path(target), at)
  at
}

test "a link to a file in the folder is followed, and stays a link" with scenarios {
  with_tool(() => {
    own = make_tile("No {tiny} --thickness 30", "own")
    make_tile("Yes {tiny} --thickness 30")
    for file in ["tile/old", "tile/below/old"] { write_file(file, "an old file") }
    make_link("old", "tile/onward")
    target = each("old", "./old", "below/old", "/here/tile/old", "onward", "new", "below/new")
    link = link_file(each("heights.png", "wall.png", "tile.stl"), target)
    expect make_tile("No {tiny} --thickness 30") == own
    expect main_host().run_function(() => file_details.link_target(link)) == target.bytes
  })
}

test "a link that leads out, or to a tile's file, is refused with nothing changed" with scenarios {
  with_tool(() => {
    make_tile("Yes {tiny} --thickness 30")
    for folder in ["gift", "tile/below"] { make_tile("Bob {tiny} --thickness 30", folder) }

    name = each("heights.png", "wall.png", "tile.stl")
    make_link(system.any_path("below/{name}"), "tile/onward")
    other = each("heights.png", "wall.png", "tile.stl")
    _ = link_file(name, each("../taken", "../gift/{other}", "below/{other}", "onward"))
    folders = ["tile", "gift", "tile/below"]
    earlier = folders.map(folder => files_in(folder))
    result = run_command("No --thickness 30 {tiny}")
    expect result.exit_code == 3 and result.stderr.contains("tile/{name}")
    expect folders.map(folder => files_in(folder)) == earlier
  })
}

test "a link to a missing file that can't be followed is refused with nothing changed"
    with scenarios {
  with_tool(() => {
    make_tile("Yes {tiny} --thickness 30")
    make_link("new", "tile/onward")
    _ = link_file(each("heights.png", "wall.png", "tile.stl"), each("/here/tile/new", "onward"))
    earlier = files_in("tile")
    expect run_command("No --thickness 30 {tiny}").exit_code == 3
    expect files_in("tile") == earlier
  })
}

test "a run with no stock removes a link to a solid, and not the solid" with scenarios {
  with_tool(() => {
    make_tile("Yes {tiny} --thickness 30")
    gift = make_tile("Bob {tiny} --thickness 30", "gift")
    _ = link_file("tile.stl", "../gift/tile.stl")
    expect make_tile("No {tiny}").stl is none and files_in("gift") == gift
  })
}

test "a shelf gives what its chosen sheet does as a thickness, and names that sheet"
    with scenarios {
  with_tool(() => {
    // The relief is 8.704 mm.
    (sheets, chosen) = each(
      ("6,8,10,12", "10"),
      ("200,12.70,2,15,12.7", "12.7"),
      ("+1.e2", "100"),
      ("10,9.704", "9.704"),
      ("9,9.703,10", "10"),
      ("10 --sheets 12", "12"),
    )
    result = run_command("Love {small} --sheets {sheets}")
    files = files_in("tile")
    given = run_command("Love {small} --thickness {chosen}")
    expect result.exit_code == 0 and result.stdout == "{given.stdout}Use the {chosen} mm sheet.\n"
    expect files.stl is not none and files == files_in("tile")
  })
}

test "a shelf with no sheet that fits gets its thickest's error, and leaves the folder alone"
    with scenarios {
  with_tool(() => {
    earlier = make_tile("Yes {tiny} --sheets 30")
    (options, sheets, thickest, reason) = each(
      ("", "6,8,7", "8", "under 1 mm"),
      ("", "9.703,9", "9.703", "under 1 mm"),
      ("--size 1000 --distance 1000", "200,10", "200", "no thickness up to 200"),
      ("--distance 50", "2,200", "200", "touch the wall"),
      ("--distance 50", "2", "2", "touch the wall"),
    )
    result = run_command("Love {small} {options} --sheets {sheets}")
    expect result.exit_code == 4 and result.stdout == "" and result.stderr.contains(reason)
    expect files_in("tile") == earlier
    expect result == run_command("Love {small} {options} --thickness {thickest}")
  })
}

test "a thickness wins over a shelf, even if it's too thin" with scenarios {
  with_tool(() => {
    make_tile("Yes {tiny}")
    command = "Love {small} --thickness {each(2, 10, 15)}"
    result = run_command("{command} --sheets {each("2", "10,12")}")
    files = files_in("tile")
    expect result == run_command(command) and files == files_in("tile")
  })
}

test "a bad list of sheets is refused by name, even beside a thickness" with scenarios {
  with_tool(() => {
    thickness = each("", "--thickness 12")
    for list in [
      "", "''", ",", "6,", ",6", "6,,12", "'6, 12'", "'6 12'", "'6;12'", "12,1.999", "12,200.001",
      "-6", "12,nan", "inf", "12mm",
    ] {
      result = run_command("Love {tiny} {thickness} --sheets {list}")
      expect result.exit_code == 2 and result.stdout == "" and result.stderr.contains("--sheets")
    }
  })
}

test "a sheet is written just as a thickness is" with scenarios {
  with_tool(() => {
    command = "Love {tiny} --size 20 --distance 5000"
    for value in [
      "2", "200", "012", "12.", "+12", ".5e1", "1E2", "1200e-2", "1.99999999999999999999", "1e",
      "1_0", "0x10", "1e999", "' 12'", "'12 '", "１２",
    ] {
      expect run_command("{command} --sheets {value}").exit_code
        == run_command("{command} --thickness {value}").exit_code
    }
  })
}

test "the help has the sheets" with scenarios {
  with_tool(() => {
    expect run_command("--help").stdout.contains("--sheets LIST")
  })
}

test "the smallest tile is one facet in four samples" with scenarios {
  with_tool(() => {
    expect run_command(". --cells 1 --pixels 2").stdout.contains("The worst is off by 0%.")
  })
}

test "the report has the tolerance that was asked for, and a worst error within it" with scenarios {
  with_tool(() => {
    (stated, tolerance) = each(("25", 25.0), ("0.5", 0.5), ("0.000001", 1e-6))
    report = run_command("Hi {small} --tolerance {stated}").stdout
    rest = report.strip_prefix("Every cell is within {stated}% of its share. The worst is off by ")
    worst = (rest else "").cut('%').0.to_float() else panic("the report is {report}")

    // The solver stops once it's within the tolerance, so a far smaller error is in the wrong unit.
    expect tolerance / 50.0 < worst <= tolerance
  })
}
