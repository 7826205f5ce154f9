// Says when a tile will be made correctly and still be hard to read.
import ./lettering { Lettering }
import ./optics { Optics, farthest_wall_mm, nearest_wall_mm }
import ./rays
import ./relief { HeightMap }
import ./steepness

// Below this many times its width, the sun's blur fills the holes in letters such as B and E.
const least_height_in_blurs = 2.5

// With this many for the average letter, even a period gets some.
const least_cells_per_letter = 200

// A ray strays if it misses its aim by more than this part of the letters' height.
const most_miss_in_heights = 0.1
const most_stray_percent = 5.0

fn letter_height_mm(lettering: Lettering, optics: Optics) -> F64 {
  lettering.letter_height() * optics.size_mm
}

pub fn is_blurred(lettering: Lettering, optics: Optics) -> Bool {
  letter_height_mm(lettering, optics) < least_height_in_blurs * rays.blur_mm(optics)
}

fn blur_advice(lettering: Lettering, optics: Optics) -> Str {
  if lettering.letter_count() == 1 { return "Try a nearer wall." }
  if optics.distance_mm == F64(nearest_wall_mm) { return "Try fewer or shorter words." }
  "Try fewer or shorter words, or a nearer wall."
}

// A farther wall or a smaller tile would blur the letters more.
fn steepness_advice(lettering: Lettering, optics: Optics) -> Str {
  if is_blurred(lettering, optics) { return "Try fewer or shorter words." }
  if optics.distance_mm == F64(farthest_wall_mm) { return "Try a smaller tile, with --size." }
  "Try a farther wall, with --distance."
}

// These are known before the solve, unlike the steepness.
pub fn lettering_warnings(lettering: Lettering, cells: Int, optics: Optics) -> List<Text> {
  var found = List<Text>()
  if is_blurred(lettering, optics) {
    (height_mm, blur_mm) = (letter_height_mm(lettering, optics), rays.blur_mm(optics))
    sizes = "{height_mm.to_fixed(1)} mm tall, and the sun blurs them by {blur_mm.to_fixed(1)} mm"
    found.push("the letters are only {sizes}. {blur_advice(lettering, optics)}")
  }

  enough = least_cells_per_letter * lettering.letter_count()
  if cells < enough {
    found.push("with so few cells, letters may be patchy or missing. Try --cells {enough}.")
  }

  found
}

pub fn steepness_warning(lettering: Lettering, map: HeightMap) -> Text? {
  height_mm = letter_height_mm(lettering, map.optics)
  percent = steepness.stray_percent(map, most_miss_in_heights * height_mm)
  if percent <= most_stray_percent { return none }

  // Rounding down could show a percentage that isn't over the limit.
  shown = (10.0 * percent).ceil() / 10.0
  advice = steepness_advice(lettering, map.optics)
  "the tile is too steep, so {shown}% of its light strays. {advice}"
}
