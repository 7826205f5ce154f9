// Saves a tile's files in their folder. This is a part of main, and not a module of its own, since
// package.stet lets only main use ports.
part of main

import file_details
import ./png
import ./preview

type FolderMoved {}

// Fails if the folder has been moved or replaced since it was opened by this path.
fn check_unmoved(folder: io.Folder, path: Path) {
  is_there =
    io.stat(path) is some(named) and folder.stat() is some(opened) and named.is_same_file(opened)
  if not is_there { fail FolderMoved {} }
}

fn is_link(folder: io.Folder, name: Str) -> Bool { folder.stat(name)?.kind is some(:link) }

// Returns the file in the folder that a name stands for, since a Folder follows no link itself.
fn follow_link(folder: io.Folder, path: Path, file: TileFile) -> Text {
  name = file.file_name
  if not is_link(folder, name) { return name }
  target = file_details.resolve_inside_text(path, name, :follow) catch problem {
    if problem.reason is not :missing { fail folder.error(name, problem.reason) }

    // The save will create the file that the link names.
    system.decode_file_name(file_details.link_target_in(folder, name))
  }

  // A file with one of a tile's names may be part of another tile, in a folder below this one.
  is_taken = TileFile.all.any(other => target.split('/').last() == other.file_name)
  if is_taken or is_link(folder, target) { fail folder.error(name, :link) }
  target
}

// Nobody can read a map by eye, so it must never be left beside another map's preview or solid.
fn save_tile(map: HeightMap, stock: Thickness?, path: Path) {
  // A path may lead to another folder at any moment. So one folder is opened, and no file is
  // changed except through it.
  claim io.Folder.open_or_create.calls.size <= 1
  claim never uses files except [
    files.read,
    io.Folder.open_or_create,
    io.Folder.lock,
    io.Folder.save_with,
    io.Folder.save,
    io.Folder.remove,
  ]

  shades = preview.shades(map)
  folder = io.Folder.open_or_create(path)
  _lock = folder.lock()
  heights = follow_link(folder, path, :map)
  wall = follow_link(folder, path, :preview)

  // With no stock the solid is removed, and if it's a link, then only the link is.
  stl: Text = if stock is none {
    TileFile.solid.file_name
  } else {
    follow_link(folder, path, :solid)
  }

  // A folder that was put aside while this run waited for its turn keeps its tile.
  check_unmoved(folder, path)
  folder.save_with(heights, fill: add => {
    png.write_gray(map.side, map.levels, wording.description(map), add)

    // The old preview and solid go just before their map does. One that's about to be replaced is
    // emptied, since removing it would lose its permissions.
    folder.save(wall, "")
    if stock is none { folder.remove(stl) } else { folder.save(stl, "") }
  })

  folder.save_with(wall, fill: add => png.write_indexed(map.side, shades, preview.palette(), add))
  if stock is some(thickness_mm) {
    folder.save_with(stl, fill: add => Solid { map, thickness_mm }.write(add))
  }

  // The report mustn't send anyone to a folder that has another tile.
  check_unmoved(folder, path)
}
