// These tests run the real main on a simulated machine.
import file_details
import io
import sim
import system
import server/scenarios { main_host, read_file, run_command, write_file }
import ./main { Files, files_in, is_missing_or_empty, make_tile, small, tiny, with_tool }

// Any of them may be missing or empty.
fn Files.are_all_from(self, tile: Files) -> Bool {
  [(@map, tile.map), (@wall, tile.wall), (@stl, tile.stl)].all(
    ((found, own)) => found == own or is_missing_or_empty(found)
  )
}

fn make_link(target: Path, at: Path) {
  main_host().run_function(() => file_details.make_symlink(target, at))
}

fn move(from: Path, to: Path) { main_host().run_function(() => io.rename(from, to)) }

// The folder's name.

test "a folder that can't be made is reported" with scenarios {
  with_tool(() => {
    result = run_command("Hi {small} -o taken")
    expect result.exit_code == 3 and result.stdout == ""
    expect result.stderr.contains("sunlight-tile: couldn't save the tile: ")
  })
}

test "a folder's name may end in a dot, and is reported as it was typed" with scenarios {
  with_tool(() => {
    usual = make_tile("Hi {tiny}")
    write_file("gift/note.txt", "For Sunday")
    (typed, folder) = each(("gift/.", "gift"), ("./.", "."), ("new/.", "new"))
    result = run_command("Hi {tiny} --out {typed}")
    expect result.exit_code == 0 and result.stdout.contains(" and wall.png in {typed}.\n")
    expect files_in(folder) == usual
    expect read_file("gift/note.txt") == "For Sunday"
  })
}

test "however a folder is spelled, the tile is saved in it" with scenarios {
  with_tool(() => {
    usual = make_tile("Yes {tiny} --thickness 30")
    write_file("gift/old/note.txt", "For Sunday")
    (start, name) = (each("", "./", "/here/"), each("old", "new", "new/inner"))
    (middle, end) = (each("/", "/./", "/old/../"), each("", "/", "/.", "/./", "/./.", "//."))
    typed = "{start}gift{middle}{name}{end}"
    result = run_command("Yes {tiny} --thickness 30 --out {typed}")
    expect result.exit_code == 0 and result.stdout.contains(" and tile.stl in {typed}.\n")
    expect files_in("gift/{name}") == usual
  })
}

// Faults, and other runs.

test "a file that can't be replaced or removed isn't left beside another map" with scenarios {
  with_tool(() => {
    (denied, old_stock, new_stock) = each(
      ("wall.png", "", ""),
      ("wall.png", "--thickness 30", "--thickness 30"),
      ("tile.stl", "--thickness 30", ""),
      ("tile.stl", "--thickness 30", "--thickness 30"),
    )
    earlier = make_tile("Yes {tiny} {old_stock}")
    main_host().edit_disk(disk => { disk.denied = ["tile/{denied}"] })
    expect run_command("No {tiny} {new_stock}").exit_code == 3
    main_host().edit_disk(disk => { disk.denied = [] })

    // The preview is emptied before the solid is touched.
    left = files_in("tile")
    expect left == earlier or (denied == "tile.stl" and left == Files { ..earlier, wall: [] })
  })
}

test "wherever a save is cut short, the map is whole and any preview or solid is its own"
    with scenarios {
  with_tool(() => {
    // Each of these saves makes fewer changes to the disk than `most_changes`.
    (old_stock, new_stock, most_changes) =
      each(("", "", 30), ("--thickness 30", "", 45), ("--thickness 30", "--thickness 30", 45))
    command = "No {tiny} {new_stock}"
    (later, earlier) = (make_tile(command), make_tile("Yes {tiny} {old_stock}"))
    (is_power_cut, changes) = (each(false, true), each(0..=most_changes))
    main_host().edit_disk(disk => {
      if is_power_cut { disk.power_loss_after = changes } else { disk.failing_changes = [changes] }
    })

    exit_code = run_command(command).exit_code
    if is_power_cut { scenarios.power_loss() }
    left = files_in("tile")
    expect [earlier, later].any(tile => left.map == tile.map and left.are_all_from(tile))
    expect left.wall is not none
    if exit_code == 0 { expect left == later }

    // The last fault comes too late to matter, so every change has had its turn.
    if changes == most_changes { expect exit_code == 0 }
  })
}

test "two runs that save in one folder leave the files of one of them" with scenarios {
  (first, second) =
    each(("Yes", "No"), ("Yes --thickness 30", "No"), ("Yes --thickness 30", "No --thickness 40"))
  with_tool(() => scenarios.check_concurrent("{first} {tiny}", "{second} {tiny}"))
}

// A folder that moves during a save.

// What happens once `tile`, which is a folder or a link to one, has been moved to `kept`.
type Successor = nothing | another_folder | link_to_another | another_run

// A run makes fewer file operations than this.
const most_operations = 90

test "wherever the folder is moved, replaced or relinked, no folder gets a mixed set"
    with scenarios {
  set_time_limit(120s)
  with_tool(() => {
    (arguments, is_linked) = (each("No", "No --thickness 30"), each(false, true))
    (successor, operation) = (each(Successor.all), each(1..=most_operations))
    own = make_tile("{arguments} {tiny}", "own")
    gift = make_tile("Bob {tiny} --thickness 30", "gift")
    earlier = make_tile("Yes {tiny} --thickness 30")
    if is_linked {
      move("tile", "real")
      make_link("real", "tile")
    }

    (result, was_saved_by_then) = sim.pause_at_file_operation(
      operation,
      1m,
      () => run_command("{arguments} {tiny}"),
      _ => {
        is_saved = files_in("tile") == own
        move("tile", "kept")
        match successor {
          :nothing => {}
          :another_folder => move("gift", "tile")
          :link_to_another => make_link("gift", "tile")
          :another_run => expect run_command("Bob --thickness 30 {tiny}").exit_code == 0
        }

        is_saved
      },
    )

    for folder in ["tile", "kept", "gift"] {
      left = files_in(folder)
      expect [own, gift, earlier].any(tile => left.are_all_from(tile))
    }

    // A run only reports success if its whole tile reached the folder that it names.
    expect result.exit_code is 0 | 3
    if result.exit_code == 0 {
      expect files_in("tile") == own or (was_saved_by_then == true and files_in("kept") == own)
    }

    if operation == most_operations { expect was_saved_by_then is none and result.exit_code == 0 }
  })
}

test "a run whose folder is replaced while it waits its turn changes neither one" with scenarios {
  with_tool(() => {
    (gift, earlier) = (make_tile("Bob {tiny}", "gift"), make_tile("Yes {tiny}"))
    waiting = main_host().run_function(() => {
      _lock = io.lock("tile/")
      process = scenarios.start_command("No {tiny}")
      expect process.wait_for_exit(1s) is none
      io.rename("tile", "kept")
      io.rename("gift", "tile")
      process
    })

    expect waiting.wait_for_exit(1s) == 3
    expect waiting.stderr().ends_with("couldn't save the tile: its folder was moved or replaced\n")
    expect files_in("tile") == gift and files_in("kept") == earlier
  })
}

// Links in place of files.

// Returns the link's path.
fn link_file(name: Str, target: Str) -> Path {
  at = system.any_path("tile/{name}")
  main_host().run_function(() => io.remove(at))
  make_link(system.any_path(target), at)
  at
}

test "a link to a file in the folder is followed, and stays a link" with scenarios {
  with_tool(() => {
    own = make_tile("No {tiny} --thickness 30", "own")
    make_tile("Yes {tiny} --thickness 30")
    for file in ["tile/old", "tile/below/old"] { write_file(file, "an old file") }
    make_link("old", "tile/onward")
    target = each("old", "./old", "below/old", "/here/tile/old", "onward", "new", "below/new")
    link = link_file(each("heights.png", "wall.png", "tile.stl"), target)
    expect make_tile("No {tiny} --thickness 30") == own
    expect main_host().run_function(() => file_details.link_target(link)) == target.bytes
  })
}

test "a link that leads out, or to a tile's file, is refused with nothing changed" with scenarios {
  with_tool(() => {
    make_tile("Yes {tiny} --thickness 30")
    for folder in ["gift", "tile/below"] { make_tile("Bob {tiny} --thickness 30", folder) }

    name = each("heights.png", "wall.png", "tile.stl")
    make_link(system.any_path("below/{name}"), "tile/onward")
    other = each("heights.png", "wall.png", "tile.stl")
    _ = link_file(name, each("../taken", "../gift/{other}", "below/{other}", "onward"))
    folders = ["tile", "gift", "tile/below"]
    earlier = folders.map(folder => files_in(folder))
    result = run_command("No --thickness 30 {tiny}")
    expect result.exit_code == 3 and result.stderr.contains("tile/{name}")
    expect folders.map(folder => files_in(folder)) == earlier
  })
}

test "a link to a missing file that can't be followed is refused with nothing changed"
    with scenarios {
  with_tool(() => {
    make_tile("Yes {tiny} --thickness 30")
    make_link("new", "tile/onward")
    _ = link_file(each("heights.png", "wall.png", "tile.stl"), each("/here/tile/new", "onward"))
    earlier = files_in("tile")
    expect run_command("No --thickness 30 {tiny}").exit_code == 3
    expect files_in("tile") == earlier
  })
}

test "a run with no stock removes a link to a solid, and not the solid" with scenarios {
  with_tool(() => {
    make_tile("Yes {tiny} --thickness 30")
    gift = make_tile("Bob {tiny} --thickness 30", "gift")
    _ = link_file("tile.stl", "../gift/tile.stl")
    expect make_tile("No {tiny}").stl is none and files_in("gift") == gift
  })
}
