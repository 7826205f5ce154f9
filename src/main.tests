// These tests run the real main on a simulated machine.
import file_details
import sim
import server/scenarios { CommandResult, main_host, read_file_bytes, run_command, write_file }

const small = "--cells 100 --pixels 16"
const tiny = "--cells 4 --pixels 4"

// A run makes fewer changes to the disk than this.
const most_changes = 30
const most_changes_with_solid = 45

fn with_tool(scene: fn()) {
  scenarios.run(main, autostart: false, files: [("taken", "a file")], scene)
}

fn saved(name: Str) -> List<u8> { read_file_bytes(name) else panic("{name} wasn't saved") }

test "it saves both pictures, and says how to use the tile" with scenarios {
  with_tool(() => {
    result = run_command("'Hi there' {small}")
    expect result.exit_code == 0
    expect result.stdout.starts_with("Every cell is within 0.01% of its share.")
    expect result.stdout.contains(
      "Saved heights.png and wall.png in tile.\nThe tile is 100 mm square"
    )
    expect result.stderr.starts_with("sunlight-tile: warning: with so few cells")
    expect result.stderr.contains("100 cells: ")
    expect saved("tile/heights.png").contains("mm higher than black")
    expect saved("tile/wall.png")[1..4] == "PNG".bytes

    // The files don't give the secret away in words.
    expect not saved("tile/heights.png").contains("there")
  })
}

test "the same message gives the same tile, and another gives another" with scenarios {
  with_tool(() => {
    for arguments in ["Yes -o a", "Yes -o b --threads 1", "No -o c"] {
      expect run_command("{arguments} {small}").exit_code == 0
    }

    expect saved("a/heights.png") == saved("b/heights.png")
    expect saved("a/heights.png") != saved("c/heights.png")
  })
}

test "a solve that doesn't converge says so, and leaves an earlier tile alone" with scenarios {
  with_tool(() => {
    expect run_command("Yes {small}").exit_code == 0
    earlier = saved("tile/heights.png")
    result = run_command("No {small} --tolerance 1e-16")
    expect result.exit_code == 1 and result.stdout == ""
    expect result.stderr.contains("sunlight-tile: failed to converge: a cell is 0.0000000")
    expect saved("tile/heights.png") == earlier
  })
}

test "a tile that would touch the wall is refused, and leaves an earlier one alone" with scenarios {
  with_tool(() => {
    earlier = pictures_for("Yes")
    result =
      run_command("Love {small} --distance 50 {each("", "--thickness 2", "--thickness 200")}")
    expect result.exit_code == 4 and result.stdout == ""
    expect result.stderr.ends_with(
      " mm would touch the wall, which is 50 mm away. Nothing was saved.\n"
    )
    expect (saved("tile/heights.png"), saved("tile/wall.png")) == earlier
  })
}

// The number that an error gives after an option's name.
fn suggested(error: Str, option: Str) -> F64 {
  rest = error.cut_text("{option} ").1 else panic("{option} isn't in {error}")
  rest.cut(' ').0.trim_suffix(".").to_float() else panic("it's a number")
}

test "thin stock is refused, and each suggestion is the least that works" with scenarios {
  with_tool(() => {
    options = each(
      "--thickness 2.5",
      "--sheets 2.5,3,2",
      "--thickness 2.5 --size 33.3 --index 1.3",
      "--thickness 3 --size 250 --index 2",
    )
    command = "Love {small} {options}"
    result = run_command(command)
    expect result.exit_code == 4 and result.stdout == ""
    expect read_file_bytes("tile/heights.png") is none

    for (option, step) in [("--thickness", 0.001), ("--distance", 1.0)] {
      least = suggested(result.stderr, option)
      expect run_command("{command} {option} {least}").exit_code == 0
      expect run_command("{command} {option} {least - step}").exit_code == 4
    }
  })
}

test "an error tells of blur just when its suggested distance gets the warning" with scenarios {
  with_tool(() => {
    message = each("I", "Happy", "'Happy birthday'", "Congratulations")
    optics = each("", "--size 30 --index 2", "--distance 700 --size 200 --index 1.3")
    stock = each("--thickness 2", "--thickness 4", "--thickness 5.5", "--sheets 3,2", "--sheets 7")
    command = "{message} {small} {optics} {stock}"
    error = run_command(command).stderr
    would_blur = error.contains(" would do at --distance ")
      and run_command("{command} --distance {suggested(error, "would do at --distance")}").stderr
        .contains("warning: the letters are only")

    sentence = "At that distance the sun would blur the letters."
    expect error.contains(sentence) == would_blur
    if would_blur {
      expect error.ends_with(" or more. {sentence} Nothing was saved.\n")
    }
  })
}

test "nothing is suggested that the options would refuse" with scenarios {
  with_tool(() => {
    result = run_command("Love {small} --size 1000 --distance 1000 --thickness 10")
    expect result.exit_code == 4
    expect result.stderr.contains("no thickness up to 200 would do. No distance up to 5000 would")
    expect not result.stderr.contains("--thickness") and not result.stderr.contains("--distance")
  })
}

test "a tile that's too steep gets a warning, and is still made" with scenarios {
  with_tool(() => {
    distance = each(100, 300)
    result = run_command("Love {small} --distance {distance}")
    expect result.exit_code == 0 and not saved("tile/wall.png").is_empty()
    expect result.stderr.contains("warning: the tile is too steep") == (distance == 100)
  })
}

test "a message that can't be written is refused" with scenarios {
  with_tool(() => {
    expect run_command("' '")
      == CommandResult { exit_code: 2, stderr: "sunlight-tile: the message is blank\n" }
    expect run_command("'Zoë'")
      == CommandResult { exit_code: 2, stderr: "sunlight-tile: the lettering has no ë (U+00EB)\n" }
  })
}

test "an option that's out of range is refused" with scenarios {
  with_tool(() => {
    for option in [
      "--cells 0", "--pixels 1", "--threads 0", "--tolerance 0", "--tolerance 100",
      "--tolerance nan",
    ] {
      expect run_command("Hi {option}").exit_code == 2
    }
  })
}

test "a measurement takes both ends of its range, and is refused by name outside it"
    with scenarios {
  with_tool(() => {
    (option, ends, outside) = each(
      ("--size", ["20", "1000"], ["19.999", "1000.001"]),
      ("--distance", ["50", "5000"], ["49.999", "5000.001"]),
      ("--index", ["1.3", "2"], ["1.29", "2.001"]),
      ("--thickness", ["2", "200"], ["1.999", "200.001"]),
    )

    // The last use of an option is the one that counts.
    command = "Love {tiny} --size 20 --distance 5000 {option}"
    for value in ends { expect run_command("{command} {value}").exit_code == 0 }
    for value in [outside[0], outside[1], "-100", "nan", "inf", "1,5", "100mm", "''", ""] {
      result = run_command("{command} {value}")
      expect result.exit_code == 2 and result.stdout == "" and result.stderr.contains(option)
    }
  })
}

test "the description and the map's comment follow the options, and the cells don't"
    with scenarios {
  with_tool(() => {
    usual = run_command("Hi {small}").stdout
    report = run_command("Hi {small} --size 152.40 --distance 600.0 --index 1.520").stdout
    lines = report.lines()
    expect lines[..2] == usual.lines()[..2]
    expect lines[2] == "The tile is 152.4 mm square, with a refractive index of 1.52."
    expect lines[4].ends_with("to a wall 600 mm away.")
    expect saved("tile/heights.png").contains(lines[2..5].join("\n"))
  })
}

test "a folder that can't be made is reported" with scenarios {
  with_tool(() => {
    result = run_command("Hi {small} -o taken")
    expect result.exit_code == 3 and result.stdout == ""
    expect result.stderr.contains("sunlight-tile: couldn't save the tile: ")
  })
}

test "a folder's name may end in a dot, and is reported as it was typed" with scenarios {
  with_tool(() => {
    expect run_command("Hi {tiny}").exit_code == 0
    write_file("gift/note.txt", "For Sunday")
    (typed, folder) = each(("gift/.", "gift/"), ("./.", ""), ("new/.", "new/"))
    result = run_command("Hi {tiny} --out {typed}")
    expect result.exit_code == 0 and result.stdout.contains(" and wall.png in {typed}.\n")
    expect saved("{folder}heights.png") == saved("tile/heights.png")
    expect saved("{folder}wall.png") == saved("tile/wall.png")
    expect saved("gift/note.txt") == "For Sunday".bytes
  })
}

test "however a folder is spelled, the tile is saved in it" with scenarios {
  with_tool(() => {
    expect run_command("Yes {tiny} --thickness 30").exit_code == 0
    write_file("gift/old/note.txt", "For Sunday")
    (start, name) = (each("", "./", "/here/"), each("old", "new", "new/inner"))
    (middle, end) = (each("/", "/./", "/old/../"), each("", "/", "/.", "/./", "/./.", "//."))
    typed = "{start}gift{middle}{name}{end}"
    result = run_command("Yes {tiny} --thickness 30 --out {typed}")
    expect result.exit_code == 0 and result.stdout.contains(" and tile.stl in {typed}.\n")
    expect contents("gift/{name}") == contents("tile")
  })
}

test "a preview that can't be replaced isn't left beside another message's map" with scenarios {
  with_tool(() => {
    expect run_command("Yes {small}").exit_code == 0
    earlier = (saved("tile/heights.png"), saved("tile/wall.png"))
    main_host().edit_disk(disk => { disk.denied = ["tile/wall.png"] })
    expect run_command("No {small}").exit_code == 3
    main_host().edit_disk(disk => { disk.denied = [] })
    expect (saved("tile/heights.png"), saved("tile/wall.png")) == earlier
  })
}

fn pictures_for(message: Str) -> (List<u8>, List<u8>) {
  expect run_command("{message} {tiny}").exit_code == 0
  (saved("tile/heights.png"), saved("tile/wall.png"))
}

test "wherever a save is cut short, the map is whole and any preview is its own" with scenarios {
  with_tool(() => {
    (later, earlier) = (pictures_for("No"), pictures_for("Yes"))
    (is_power_cut, changes) = (each(false, true), each(0..=most_changes))
    main_host().edit_disk(disk => {
      if is_power_cut { disk.power_loss_after = changes } else { disk.failing_changes = [changes] }
    })

    exit_code = run_command("No {tiny}").exit_code
    if is_power_cut { scenarios.power_loss() }
    (map, wall) = (saved("tile/heights.png"), saved("tile/wall.png"))
    expect [earlier, later].any(pair => map == pair.0 and (wall == pair.1 or wall.is_empty()))
    if exit_code == 0 { expect (map, wall) == later }

    // The last fault comes too late to matter, so every change has had its turn.
    if changes == most_changes { expect exit_code == 0 }
  })
}

test "two runs that save in one folder leave the pictures of one of them" with scenarios {
  with_tool(() => scenarios.check_concurrent("Yes {tiny}", "No {tiny}"))
}

type Files = (List<u8>, List<u8>, List<u8>?)

fn saved_files() -> Files {
  (saved("tile/heights.png"), saved("tile/wall.png"), read_file_bytes("tile/tile.stl"))
}

fn files_for(arguments: Str) -> Files {
  expect run_command("{arguments} {tiny}").exit_code == 0
  saved_files()
}

test "a thickness adds a solid to the same pictures, and a run without one removes it"
    with scenarios {
  with_tool(() => {
    (map, wall, some(stl)) = files_for("Secret --thickness 30") else panic("there's no solid")
    expect stl.size == 84 + 50 * 54 and not stl.lower_ascii().contains("secret")
    expect files_for("Secret") == (map, wall, none)
  })
}

test "a run that's refused leaves an earlier solid alone" with scenarios {
  with_tool(() => {
    earlier = files_for("Yes --thickness 30")
    (option, exit_code) = each(("--thickness 2", 4), ("--distance 50", 4), ("--tolerance 1e-16", 1))
    expect run_command("Love {small} {option}").exit_code == exit_code
    expect saved_files() == earlier
  })
}

test "a solid that can't be replaced or removed isn't left beside another map" with scenarios {
  with_tool(() => {
    earlier = files_for("Yes --thickness 30")
    main_host().edit_disk(disk => { disk.denied = ["tile/tile.stl"] })
    expect run_command("No {tiny} {each("", "--thickness 30")}").exit_code == 3
    main_host().edit_disk(disk => { disk.denied = [] })
    expect saved_files().0 == earlier.0 and saved_files().2 == earlier.2
  })
}

test "wherever a save is cut short, any solid is whole and is the map's own" with scenarios {
  with_tool(() => {
    arguments = each("No", "No --thickness 30")
    (later, earlier) = (files_for(arguments), files_for("Yes --thickness 30"))
    (is_power_cut, changes) = (each(false, true), each(0..=most_changes_with_solid))
    main_host().edit_disk(disk => {
      if is_power_cut { disk.power_loss_after = changes } else { disk.failing_changes = [changes] }
    })

    exit_code = run_command("{arguments} {tiny}").exit_code
    if is_power_cut { scenarios.power_loss() }
    (map, _, stl) = saved_files()
    if stl is some(bytes) and not bytes.is_empty() {
      expect [earlier, later].any(files => map == files.0 and stl == files.2)
    }

    if exit_code == 0 { expect saved_files() == later }
    if changes == most_changes_with_solid { expect exit_code == 0 }
  })
}

test "two runs that save in one folder leave the solid of the one whose map it is" with scenarios {
  other = each("No {tiny}", "No {tiny} --thickness 40")
  with_tool(() => scenarios.check_concurrent("Yes {tiny} --thickness 30", other))
}

// Unlike `read_file_bytes`, this follows links.
fn read_if_there(path: Path) -> List<u8>? {
  main_host().run_function(() => if io.stat(path) is none { none } else { some(io.read(path)) })
}

// What a folder has under each of a tile's three names.
fn contents(folder: Str) -> List<List<u8>?> {
  ["heights.png", "wall.png", "tile.stl"].map(
    name => read_if_there(system.any_path("{folder}/{name}"))
  )
}

// Any of them may be missing or empty.
fn has_only_files_of(folder: Str, tile: [List<u8>?]) -> Bool {
  found = contents(folder)
  every i in 0..found.size { found[i] == tile[i] or (found[i]?.size else 0) == 0 }
}

fn make_link(target: Path, at: Path) {
  main_host().run_function(() => file_details.make_symlink(target, at))
}

fn move(from: Path, to: Path) { main_host().run_function(() => io.rename(from, to)) }

// What happens once `tile`, which is a folder or a link to one, has been moved to `kept`.
type Successor = nothing | another_folder | link_to_another | another_run

// A run makes fewer file operations than this.
const most_operations = 90

test "wherever the folder is moved, replaced or relinked, no folder gets a mixed set"
    with scenarios {
  set_time_limit(120s)
  with_tool(() => {
    (arguments, is_linked) = (each("No", "No --thickness 30"), each(false, true))
    (successor, operation) = (each(Successor.all), each(1..=most_operations))
    for options in ["{arguments} -o own", "Bob --thickness 30 -o gift", "Yes --thickness 30"] {
      expect run_command("{options} {tiny}").exit_code == 0
    }

    (own, gift, earlier) = (contents("own"), contents("gift"), contents("tile"))
    if is_linked {
      move("tile", "real")
      make_link("real", "tile")
    }

    (result, was_saved_by_then) = sim.pause_at_file_operation(
      operation,
      1m,
      () => run_command("{arguments} {tiny}"),
      _ => {
        is_saved = contents("tile") == own
        move("tile", "kept")
        match successor {
          :nothing => {}
          :another_folder => move("gift", "tile")
          :link_to_another => make_link("gift", "tile")
          :another_run => expect run_command("Bob --thickness 30 {tiny}").exit_code == 0
        }

        is_saved
      },
    )

    for folder in ["tile", "kept", "gift"] {
      expect [own, gift, earlier].any(tile => has_only_files_of(folder, tile))
    }

    // A run only reports success if its whole tile reached the folder that it names.
    expect result.exit_code is 0 | 3
    if result.exit_code == 0 {
      expect contents("tile") == own or (was_saved_by_then == true and contents("kept") == own)
    }

    if operation == most_operations { expect was_saved_by_then is none and result.exit_code == 0 }
  })
}

test "a run whose folder is replaced while it waits its turn changes neither one" with scenarios {
  with_tool(() => {
    for options in ["Bob -o gift", "Yes"] { expect run_command("{options} {tiny}").exit_code == 0 }
    (gift, earlier) = (contents("gift"), contents("tile"))
    waiting = main_host().run_function(() => {
      _lock = io.lock("tile/")
      process = scenarios.start_command("No {tiny}")
      expect process.wait_for_exit(1s) is none
      io.rename("tile", "kept")
      io.rename("gift", "tile")
      process
    })

    expect waiting.wait_for_exit(1s) == 3
    expect waiting.stderr().ends_with("couldn't save the tile: its folder was moved or replaced\n")
    expect contents("tile") == gift and contents("kept") == earlier
  })
}

// Returns the link's path.
fn link_file(name: Str, target: Str) -> Path {
  at = system.any_path("tile/{name}")
  main_host().run_function(() => io.remove(at))
  make_link(system.any_path(target), at)
  at
}

test "a link to a file in the folder is followed, and stays a link" with scenarios {
  with_tool(() => {
    for options in ["No -o own", "Yes"] {
      expect run_command("{options} --thickness 30 {tiny}").exit_code == 0
    }

    for file in ["tile/old", "tile/below/old"] { write_file(file, "an old file") }
    make_link("old", "tile/onward")
    target = each("old", "./old", "below/old", "/here/tile/old", "onward", "new", "below/new")
    link = link_file(each("heights.png", "wall.png", "tile.stl"), target)
    expect run_command("No --thickness 30 {tiny}").exit_code == 0
    expect contents("tile") == contents("own")
    expect main_host().run_function(() => file_details.link_target(link)) == target.bytes
  })
}

test "a link that leads out, or to a tile's file, is refused with nothing changed" with scenarios {
  with_tool(() => {
    for options in ["Yes", "Bob -o gift", "Bob -o tile/below"] {
      expect run_command("{options} --thickness 30 {tiny}").exit_code == 0
    }

    name = each("heights.png", "wall.png", "tile.stl")
    make_link(system.any_path("below/{name}"), "tile/onward")
    other = each("heights.png", "wall.png", "tile.stl")
    _ = link_file(name, each("../taken", "../gift/{other}", "below/{other}", "onward"))
    folders = ["tile", "gift", "tile/below"]
    earlier = folders.map(folder => contents(folder))
    result = run_command("No --thickness 30 {tiny}")
    expect result.exit_code == 3 and result.stderr.contains("tile/{name}")
    expect folders.map(folder => contents(folder)) == earlier
  })
}

test "a link to a missing file that can't be followed is refused with nothing changed"
    with scenarios {
  with_tool(() => {
    expect run_command("Yes --thickness 30 {tiny}").exit_code == 0
    make_link("new", "tile/onward")
    _ = link_file(each("heights.png", "wall.png", "tile.stl"), each("/here/tile/new", "onward"))
    earlier = contents("tile")
    expect run_command("No --thickness 30 {tiny}").exit_code == 3
    expect contents("tile") == earlier
  })
}

test "a run with no stock removes a link to a solid, and not the solid" with scenarios {
  with_tool(() => {
    for options in ["Yes", "Bob -o gift"] {
      expect run_command("{options} --thickness 30 {tiny}").exit_code == 0
    }

    gift = contents("gift")
    _ = link_file("tile.stl", "../gift/tile.stl")
    expect run_command("No {tiny}").exit_code == 0
    expect contents("tile")[2] is none and contents("gift") == gift
  })
}

test "a shelf gives what its chosen sheet does as a thickness, and names that sheet"
    with scenarios {
  with_tool(() => {
    // The relief is 8.704 mm.
    (sheets, chosen) = each(
      ("6,8,10,12", "10"),
      ("200,12.70,2,15,12.7", "12.7"),
      ("+1.e2", "100"),
      ("10,9.704", "9.704"),
      ("9,9.703,10", "10"),
      ("10 --sheets 12", "12"),
    )
    result = run_command("Love {small} --sheets {sheets}")
    files = saved_files()
    given = run_command("Love {small} --thickness {chosen}")
    expect result.exit_code == 0 and result.stdout == "{given.stdout}Use the {chosen} mm sheet.\n"
    expect files == saved_files()
  })
}

test "a shelf with no sheet that fits gets its thickest's error, and leaves the folder alone"
    with scenarios {
  with_tool(() => {
    earlier = files_for("Yes --sheets 30")
    (options, sheets, thickest, reason) = each(
      ("", "6,8,7", "8", "under 1 mm"),
      ("", "9.703,9", "9.703", "under 1 mm"),
      ("--size 1000 --distance 1000", "200,10", "200", "no thickness up to 200"),
      ("--distance 50", "2,200", "200", "touch the wall"),
      ("--distance 50", "2", "2", "touch the wall"),
    )
    result = run_command("Love {small} {options} --sheets {sheets}")
    expect result.exit_code == 4 and result.stdout == "" and result.stderr.contains(reason)
    expect saved_files() == earlier
    expect result == run_command("Love {small} {options} --thickness {thickest}")
  })
}

test "a thickness wins over a shelf, even if it's too thin" with scenarios {
  with_tool(() => {
    _ = files_for("Yes")
    command = "Love {small} --thickness {each(2, 10, 15)}"
    result = run_command("{command} --sheets {each("2", "10,12")}")
    files = saved_files()
    expect result == run_command(command) and files == saved_files()
  })
}

test "a bad list of sheets is refused by name, even beside a thickness" with scenarios {
  with_tool(() => {
    thickness = each("", "--thickness 12")
    for list in [
      "", "''", ",", "6,", ",6", "6,,12", "'6, 12'", "'6 12'", "'6;12'", "12,1.999", "12,200.001",
      "-6", "12,nan", "inf", "12mm",
    ] {
      result = run_command("Love {tiny} {thickness} --sheets {list}")
      expect result.exit_code == 2 and result.stdout == "" and result.stderr.contains("--sheets")
    }
  })
}

test "a sheet is written just as a thickness is" with scenarios {
  with_tool(() => {
    command = "Love {tiny} --size 20 --distance 5000"
    for value in [
      "2", "200", "012", "12.", "+12", ".5e1", "1E2", "1200e-2", "1.99999999999999999999", "1e",
      "1_0", "0x10", "1e999", "' 12'", "'12 '", "１２",
    ] {
      expect run_command("{command} --sheets {value}").exit_code
        == run_command("{command} --thickness {value}").exit_code
    }
  })
}

test "the help has the sheets" with scenarios {
  with_tool(() => {
    expect run_command("--help").stdout.contains("--sheets LIST")
  })
}

test "the smallest tile is one facet in four samples" with scenarios {
  with_tool(() => {
    expect run_command(". --cells 1 --pixels 2").stdout.contains("The worst is off by 0%.")
  })
}

test "the report has the tolerance that was asked for, and a worst error within it" with scenarios {
  with_tool(() => {
    (stated, tolerance) = each(("25", 25.0), ("0.5", 0.5), ("0.000001", 1e-6))
    report = run_command("Hi {small} --tolerance {stated}").stdout
    rest = report.strip_prefix("Every cell is within {stated}% of its share. The worst is off by ")
    worst = (rest else "").cut('%').0.to_float() else panic("the report is {report}")

    // The solver stops once it's within the tolerance, so a far smaller error is in the wrong unit.
    expect tolerance / 50.0 < worst <= tolerance
  })
}
