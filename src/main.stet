// sunlight-tile MESSAGE [options]
//
// Shapes a clear tile that writes the message in sunlight, and saves its height map, a preview of
// the wall and, given the stock's thickness, a solid. Only this module uses ports.
part saving

import cli
import cores
import io
import system
import ./fit { Misfit }
import ./legibility
import ./lettering { Lettering, MessageError }
import ./options { Options }
import ./relief { HeightMap }
import ./solid { Solid, Thickness }
import ./tile_file { TileFile }
import ./transport { Solution, SolveError }
import ./wording

fn solve(lettering: Lettering, options: Options) -> Solution {
  var start = Clock.monotonic()
  transport.solve(lettering.scatter(options.cells), options.tolerance / 100.0, (cells, effort) => {
    now = Clock.monotonic()
    io.print_error(wording.progress(cells, effort, now - start))
    start = now
  })
}

// Returns the tile's shape and its worst cell's error. The cells aren't kept, since they're large.
fn shape_tile(lettering: Lettering, options: Options) -> (HeightMap, F64) {
  solution = solve(lettering, options)
  map = HeightMap.carve(solution.diagram, solution.sites(), options.pixels, options.optics())
  (map, solution.worst_error)
}

fn warn(warning: Str) { io.print_error("sunlight-tile: warning: {warning}") }

fn print_report(options: Options, map: HeightMap, stock: Thickness?, worst_error: F64) {
  Console.print(wording.verdict(options.tolerance, worst_error))
  Console.print(wording.saved_files(tile_file.saved_for(stock), options.folder_as_typed()))
  Console.print(wording.description(map))
  if stock is some(thickness_mm) {
    Console.print(wording.solid_description(Solid { map, thickness_mm }))
    if options.thickness is none { Console.print(wording.chosen_sheet(thickness_mm)) }
  }
}

// The lettering decides whether a farther wall would blur the message.
type UnfitTile { misfit: Misfit, lettering: Lettering }

fn run(options: Options) {
  // The first line that's printed has the tolerance that the cells were held to, and the worst
  // error that the audit found.
  claim before Console.print(line) {
    Console.print called or any transport.solve(_, _, _) returned solution {
      solution.tolerance == options.tolerance / 100.0
        and line == wording.verdict(options.tolerance, solution.worst_error)
    }
  }

  claim if succeeds { Console.print called }

  // There's one solve, of points that were scattered over the message.
  claim transport.solve.calls.size <= 1
  claim before Lettering.scatter(lettering, count) {
    count == options.cells
      and any Lettering.new(message) returned made {
        message == options.message and identical(made, lettering)
      }
  }

  claim before transport.solve(points, _, _) {
    any Lettering.scatter(_, _) returned scattered { identical(points, scattered) }
  }

  // There's one map, which is carved from the points, weights and rings that passed the audit.
  claim HeightMap.carve.calls.size <= 1
  claim before HeightMap.carve(diagram, sites, side, optics) {
    side == options.pixels
      and identical(optics, options.optics())
      and any transport.solve(_, _, _) returned solution {
        identical(sites.points, solution.points[..])
          and identical(sites.weights, solution.weights[..])
          and identical(diagram, solution.diagram)
      }
  }

  // That map is the one that's written, and the one that's traced for the preview.
  claim before png.write_gray(side, levels, comment, _) {
    any HeightMap.carve(_, _, _, _) returned map {
      side == map.side and levels == map.levels and comment == wording.description(map)
    }
  }

  claim before png.write_indexed(side, pixels, _, _) {
    any preview.shades(traced) returned shades {
      side == traced.side
        and pixels == shades
        and any HeightMap.carve(_, _, _, _) returned map { identical(traced, map) }
    }
  }

  // It's also the one that's made into a solid, if there's a thickness or a shelf.
  claim before Solid.write(solid, _) {
    options.stock(solid.map) == solid.thickness_mm
      and any HeightMap.carve(_, _, _, _) returned map { identical(solid.map, map) }
  }

  claim if succeeds {
    if options.thickness is none and options.sheets is none {
      io.Folder.remove returned _
    } else {
      Solid.write returned _
    }
  }

  // The folder is untouched unless that map fits the wall and the stock.
  claim never uses files except [save_tile]
  claim before save_tile(map, _, _) {
    identical(map.depth_mm, relief.depth_for(map.power_range, options.optics()))
      and fit.misfit(map.power_range, options.optics(), options.stock(map)) is none
  }

  lettering = Lettering(options.message)
  for warning in legibility.lettering_warnings(lettering, options.cells, options.optics()) {
    warn(warning)
  }

  (map, worst_error) = shape_tile(lettering, options)
  stock = options.stock(map)
  if fit.misfit(map.power_range, map.optics, stock) is some(misfit) {
    fail UnfitTile { misfit, lettering }
  }

  if legibility.steepness_warning(lettering, map) is some(warning) { warn(warning) }

  save_tile(map, stock, options.folder())
  print_report(options, map, stock, worst_error)
}

// Prints the message on standard error, with any control characters escaped, and returns the code.
fn report_error(exit_code: u8, message: Str) -> u8 {
  io.report(exit_code, "sunlight-tile: {system.unquoted_line(message)}")
}

fn main() -> u8 {
  // Nothing is saved unless the cells have passed their checks.
  claim before io.Folder.save_with(_, _, _, _, _) { transport.solve returned _ }
  claim before io.Folder.save(_, _, _, _, _) { transport.solve returned _ }
  claim before io.Folder.remove(_, _, _) { transport.solve returned _ }
  claim never uses files except [
    files.read,
    io.Folder.open_or_create,
    io.Folder.lock,
    io.Folder.save_with,
    io.Folder.save,
    io.Folder.remove,
  ]

  // It doesn't report success if a save has failed, or if none was tried.
  claim if io.Folder.save_with failed _ { result == 3 }
  claim if io.Folder.remove failed _ { result == 3 }
  claim if result == 0 {
    after transport.solve(_, _, _) returned _ { io.Folder.save_with returned _ }
  }

  // A tile that doesn't fit is reported.
  claim if fit.misfit returned some(_) { result == 4 }

  // Chance has no part in the tile.
  claim never uses Random except [io.Folder.lock]

  // A failed solve is reported, with the tolerance that it missed.
  claim if transport.solve failed _ { result == 1 }
  claim after transport.solve(_, _, _) failed _ {
    wording.solve_problem called and io.report called
  }

  claim before wording.solve_problem(_, stated) {
    any transport.solve(_, checked, _) failed _ { checked == stated / 100.0 }
  }

  options = cli.read<Options>("sunlight-tile") catch e { return cli.report(e) }
  if options.threads is some(threads) { cores.at_most(threads) }
  run(options) catch failure {
    return match failure {
      SolveError(problem) => report_error(1, wording.solve_problem(problem, options.tolerance))
      MessageError(problem) => report_error(2, wording.message_problem(problem))
      io.Error(problem) => report_error(3, wording.save_problem("{problem}"))
      FolderMoved(_) => report_error(3, wording.moved_folder_problem())
      UnfitTile(tile) =>
        report_error(4, wording.fit_problem(tile.misfit, tile.lettering, options.optics()))
    }
  }

  0
}
