// These tests run the real main on a simulated machine.
import server/scenarios { run_command }
import ./main { files_in, make_tile, small, tiny, with_tool }
import ./optics { farthest_wall_mm, nearest_wall_mm }
import ./solid { thickest_stock_mm, thinnest_stock_mm }

// What each option takes.

test "an option that's out of range is refused" with scenarios {
  with_tool(() => {
    for option in [
      "--cells 0", "--pixels 1", "--threads 0", "--tolerance 0", "--tolerance 100",
      "--tolerance nan",
    ] {
      expect run_command("Hi {option}").exit_code == 2
    }
  })
}

test "a measurement takes both ends of its range, and is refused by name outside it"
    with scenarios {
  with_tool(() => {
    (option, ends, outside) = each(
      ("--size", ["20", "1000"], ["19.999", "1000.001"]),
      ("--distance", ["50", "5000"], ["49.999", "5000.001"]),
      ("--index", ["1.3", "2"], ["1.29", "2.001"]),
      ("--thickness", ["2", "200"], ["1.999", "200.001"]),
    )

    // The last use of an option is the one that counts.
    command = "Love {tiny} --size 20 --distance 5000 {option}"
    for value in ends { expect run_command("{command} {value}").exit_code == 0 }
    for value in [outside[0], outside[1], "-100", "nan", "inf", "1,5", "100mm", "''", ""] {
      result = run_command("{command} {value}")
      expect result.exit_code == 2 and result.stdout == "" and result.stderr.contains(option)
    }
  })
}

// A comment or a `where`'s message can't use a constant, so they spell the limits out.
test "the help and the errors give the limits that have names" with scenarios {
  with_tool(() => {
    (option, range) = each(
      ("--distance", "from {nearest_wall_mm} to {farthest_wall_mm}"),
      ("--thickness", "from {thinnest_stock_mm} to {thickest_stock_mm}"),
    )
    expect run_command("--help").stdout.words().list().join(" ").contains("{range} ")
    expect run_command("Hi {option} 0").stderr.contains("{range} (see --help)")
  })
}

test "a bad list of sheets is refused by name, even beside a thickness" with scenarios {
  with_tool(() => {
    thickness = each("", "--thickness 12")
    for list in [
      "", "''", ",", "6,", ",6", "6,,12", "'6, 12'", "'6 12'", "'6;12'", "12,1.999", "12,200.001",
      "-6", "12,nan", "inf", "12mm",
    ] {
      result = run_command("Love {tiny} {thickness} --sheets {list}")
      expect result.exit_code == 2 and result.stdout == "" and result.stderr.contains("--sheets")
    }
  })
}

test "a sheet is written just as a thickness is" with scenarios {
  with_tool(() => {
    command = "Love {tiny} --size 20 --distance 5000"
    for value in [
      "2", "200", "012", "12.", "+12", ".5e1", "1E2", "1200e-2", "1.99999999999999999999", "1e",
      "1_0", "0x10", "1e999", "' 12'", "'12 '", "１２",
    ] {
      expect run_command("{command} --sheets {value}").exit_code
        == run_command("{command} --thickness {value}").exit_code
    }
  })
}

test "the help has the sheets" with scenarios {
  with_tool(() => {
    expect run_command("--help").stdout.contains("--sheets LIST")
  })
}

// Which stock is used.

test "a shelf gives what its chosen sheet does as a thickness, and names that sheet"
    with scenarios {
  with_tool(() => {
    // The relief is 8.704 mm.
    (sheets, chosen) = each(
      ("6,8,10,12", "10"),
      ("200,12.70,2,15,12.7", "12.7"),
      ("+1.e2", "100"),
      ("10,9.704", "9.704"),
      ("9,9.703,10", "10"),
      ("10 --sheets 12", "12"),
    )
    result = run_command("Love {small} --sheets {sheets}")
    files = files_in("tile")
    given = run_command("Love {small} --thickness {chosen}")
    expect result.exit_code == 0 and result.stdout == "{given.stdout}Use the {chosen} mm sheet.\n"
    expect files.stl is not none and files == files_in("tile")
  })
}

test "a shelf with no sheet that fits gets its thickest's error, and leaves the folder alone"
    with scenarios {
  with_tool(() => {
    earlier = make_tile("Yes {tiny} --sheets 30")
    (options, sheets, thickest, reason) = each(
      ("", "6,8,7", "8", "under 1 mm"),
      ("", "9.703,9", "9.703", "under 1 mm"),
      ("--size 1000 --distance 1000", "200,10", "200", "no thickness up to 200"),
      ("--distance 50", "2,200", "200", "touch the wall"),
      ("--distance 50", "2", "2", "touch the wall"),
    )
    result = run_command("Love {small} {options} --sheets {sheets}")
    expect result.exit_code == 4 and result.stdout == "" and result.stderr.contains(reason)
    expect files_in("tile") == earlier
    expect result == run_command("Love {small} {options} --thickness {thickest}")
  })
}

test "a thickness wins over a shelf, even if it's too thin" with scenarios {
  with_tool(() => {
    make_tile("Yes {tiny}")
    command = "Love {small} --thickness {each(2, 10, 15)}"
    result = run_command("{command} --sheets {each("2", "10,12")}")
    files = files_in("tile")
    expect result == run_command(command) and files == files_in("tile")
  })
}
