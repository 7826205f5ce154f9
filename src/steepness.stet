// Measures how much light misses its aim because the map's slopes are too steep for small angles.
import parallel
import random
import vectors { vec2 }
import ./optics { Optics }
import ./relief { HeightMap }

// By Hoeffding's inequality, this many random patches miss the true share by a percentage point for
// under five maps in a million.
const sample_size = 65_536

// Follows the ray from the sun's center through the middle of a patch. It strays if it's reflected,
// or lands further than the limit from where small angles put it.
fn is_stray(map: HeightMap, column: Int, row: Int, limit_mm: F64) -> Bool {
  Optics { size_mm, distance_mm, index } = map.optics
  diagonal_rises = vec2(
    map.height_mm(column + 1, row + 1) - map.height_mm(column, row),
    map.height_mm(column + 1, row) - map.height_mm(column, row + 1),
  )

  slope = diagonal_rises.length() * (F64(map.side - 1) / (F64(2).sqrt() * size_mm))
  corners_mm = map.height_mm(column, row)
    + map.height_mm(column + 1, row)
    + map.height_mm(column, row + 1)
    + map.height_mm(column + 1, row + 1)

  // By Snell's law, this is the square of the ray's cosine outside the face over its cosine inside.
  cosines_squared = 1.0 - (index * index - 1.0) * slope * slope
  if cosines_squared < 0.0 { return true }

  // Both ways of aiming send the ray straight uphill, so they differ only in how far it goes.
  cosines = cosines_squared.sqrt()
  tangent = slope * (index - cosines) / (cosines + index * slope * slope)
  (tangent * (distance_mm - corners_mm / 4.0) - (index - 1.0) * slope * distance_mm).abs()
    > limit_mm
}

// Returns the percentage of patches whose ray strays. Each row is cut into equal stretches, and one
// patch is tried in each, which on a small map is every patch.
pub fn stray_percent(map: HeightMap, limit_mm: F64) -> F64 {
  patches = map.side - 1
  stretches = min(patches, sample_size.ceil_div(patches))
  strays = parallel.filled_by(patches, row => {
    // A regular grid could fall in step with a row of like letters.
    var rng = random.stream(1, row), count = 0
    for stretch in 0..stretches {
      column = (stretch * patches + rng.below(patches)) / stretches
      count += Int(is_stray(map, column, row, limit_mm))
    }

    count
  })

  F64(100 * strays.sum()) / F64(patches * stretches)
}
