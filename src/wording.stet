// The words of the command's progress, report and errors. src/legibility.stet words the warnings.
import ./fit { Misfit, ThinStock }
import ./legibility
import ./lettering { Lettering, MessageError }
import ./newton { Effort }
import ./optics { Optics, farthest_wall_mm }
import ./options { Percent }
import ./relief { HeightMap }
import ./solid { Solid, Thickness, thickest_stock_mm }
import ./tile_file { TileFile }
import ./transport { SolveError }

// One level of the solve.
pub fn progress(cells: Int, effort: Effort, time: Duration) -> Text {
  work = "{effort.steps.with_noun("step", "steps")}, {effort.passes.with_noun("pass", "passes")}"
  "{cells.with_commas().pad_start(10)} cells: {work}, {time.float_seconds().to_fixed(2)} s"
}

// Writes a fraction as a percentage with two significant digits.
fn percent_text(fraction: F64) -> Text {
  percent = 100.0 * fraction
  if percent == 0.0 { return "0%" }
  "{percent.to_fixed((1.0 - percent.log10().floor()).to_int_clamped(0, 100))}%"
}

// Two digits could put an error that's close to the tolerance on the wrong side of it.
fn error_text(error: F64, tolerance: Percent) -> Text {
  rounded = percent_text(error)
  shown = rounded.trim_suffix("%").to_float() else return rounded
  if error <= tolerance / 100.0 {
    if shown <= tolerance { rounded } else { "{tolerance.without_exponent()}%" }
  } else {
    if shown > tolerance { rounded } else { "{(100.0 * error).without_exponent()}%" }
  }
}

pub fn verdict(tolerance: Percent, worst_error: F64) -> Text {
  (stated, worst) = (tolerance.without_exponent(), error_text(worst_error, tolerance))
  "Every cell is within {stated}% of its share. The worst is off by {worst}."
}

pub fn saved_files(files: [TileFile], folder: Str) -> Text {
  require files.size >= 2

  (names, last) = (files.map(file => file.file_name), files.size - 1)
  "Saved {names[..last].join(", ")} and {names[last]} in {folder}."
}

// All that a workshop needs to know besides the picture.
pub fn description(map: HeightMap) -> Text {
  Optics { size_mm, distance_mm, index } = map.optics
  lines = [
    "The tile is {size_mm} mm square, with a refractive index of {index}.",
    "The map shows its shaped face, where white is {map.depth_mm} mm higher than black.",
    "Turn the flat face to the sun, and the shaped face to a wall {distance_mm} mm away.",
  ]

  lines.join("\n")
}

pub fn solid_description(solid: Solid) -> Text {
  // The relief has three places, so any beyond those and the thickness's are only rounding.
  places = max(3, "{solid.thickness_mm}".cut('.').1?.size else 0)
  black = solid.black_mm().to_fixed(places).to_float() else panic("it's a number")
  "The solid is {solid.thickness_mm} mm thick at white, and {black} mm at black."
}

pub fn chosen_sheet(thickness_mm: Thickness) -> Text { "Use the {thickness_mm} mm sheet." }

pub fn message_problem(problem: MessageError) -> Text {
  match problem {
    :blank => "the message is blank"
    :no_glyph(symbol) => "the lettering has no {symbol} (U+{Int(symbol).hex(4).upper_ascii()})"
  }
}

pub fn solve_problem(problem: SolveError, tolerance: Percent) -> Text {
  reason = match problem {
    :not_converged(worst) => {
      stated = tolerance.without_exponent()
      "a cell is {error_text(worst, tolerance)} off its share, and the tolerance is {stated}%"
    }
    :not_covered(total) => "the cells add up to {total} times the tile"
    :not_joined => "some cells don't meet edge to edge"
  }

  "failed to converge: {reason}. Nothing was saved."
}

fn stock_problem(stock: ThinStock, lettering: Lettering, optics: Optics) -> Text {
  least = stock.least_thickness_mm
  thicker = if Thickness.of(least) is none {
    "It needs {least} mm, so no thickness up to {thickest_stock_mm} would do."
  } else {
    "The least that would do is --thickness {least}."
  }

  farther = if stock.least_distance_mm is some(distance) {
    blur = if legibility.is_blurred(lettering, fit.moved_to(optics, distance)) {
      " At that distance the sun would blur the letters."
    } else {
      ""
    }

    "This stock would do at --distance {distance} or more.{blur}"
  } else {
    "No distance up to {farthest_wall_mm} would do for this stock."
  }

  "a relief of {stock.relief_mm} mm would leave under 1 mm of stock. {thicker} {farther}"
}

pub fn fit_problem(misfit: Misfit, lettering: Lettering, optics: Optics) -> Text {
  reason = match misfit {
    :touches_wall(relief_mm) =>
      "a relief of {relief_mm} mm would touch the wall, which is {optics.distance_mm} mm away."
    :too_thin(stock) => stock_problem(stock, lettering, optics)
  }

  "{reason} Nothing was saved."
}

pub fn save_problem(reason: Str) -> Text { "couldn't save the tile: {reason}" }

pub fn moved_folder_problem() -> Text { save_problem("its folder was moved or replaced") }
