// Measures how much light misses its aim because the map's slopes are too steep for small angles.
// A quad is the square between four of its samples.
import parallel
import random
import ./optics { Optics }
import ./relief { HeightMap, top_level }

// By Hoeffding's inequality, this many random quads miss the true share by a percentage point for
// under five maps in a million.
const sample_size = 65_536

// The middle of a quad, in the map's levels. `rise_squared` is for a step of one pixel uphill.
type Middle { level: F64, rise_squared: F64 }

inline fn Middle.between(above: [u16], below: [u16], column: Int) -> Middle {
  (a, b) = (Int(above[column]), Int(above[column + 1]))
  (c, d) = (Int(below[column]), Int(below[column + 1]))
  Middle {
    level: F64(a + b + c + d) / 4.0,
    rise_squared: F64((d - a) * (d - a) + (b - c) * (b - c)) / 2.0,
  }
}

// Follows the ray from the sun's center through each middle. It strays if it's reflected, or lands
// further than the limit from where small angles put it.
simd fn count_strays(map: HeightMap, middles: [Middle], limit_mm: F64) -> Int {
  Optics { size_mm, distance_mm, index } = map.optics
  level_mm = map.depth_mm / F64(top_level)
  slope_for_level = level_mm * F64(map.side - 1) / size_mm
  var count = 0
  for middle in middles {
    slope_squared = middle.rise_squared * slope_for_level.powi(2)

    // By Snell's law, this is the ray's cosine outside the face over its cosine inside. A ray
    // that's reflected gets a NaN here, so its miss isn't within any limit.
    cosines = (1.0 - (index * index - 1.0) * slope_squared).sqrt()

    // Both ways of aiming send the ray straight uphill, so they differ only in how far it goes.
    tangent_for_slope = (index - cosines) / (cosines + index * slope_squared)
    travel_mm = distance_mm - middle.level * level_mm
    miss_for_slope = tangent_for_slope * travel_mm - (index - 1.0) * distance_mm
    count += Int(not (miss_for_slope.powi(2) * slope_squared <= limit_mm.powi(2)))
  }

  count
}

// Returns the percentage of quads whose ray strays. Each row is cut into equal sections, and one
// quad is tried in each, which on a small map is every quad.
pub fn stray_percent(map: HeightMap, limit_mm: F64) -> F64 {
  quads = map.side - 1
  sections = min(quads, sample_size.ceil_div(quads))
  strays = parallel.filled_by(quads, row => {
    (above, below) = (map.levels.chunk(row, map.side), map.levels.chunk(row + 1, map.side))
    var rng = random.stream(1, row)
    var middles = List.filled(sections, Middle { level: 0.0, rise_squared: 0.0 })
    for section, edit middle in middles {
      // A regular grid could fall in step with a row of like letters.
      column = if sections == quads {
        section
      } else {
        (section * quads + rng.below(quads)) / sections
      }

      middle = Middle.between(above, below, column)
    }

    count_strays(map, middles, limit_mm)
  })

  F64(100 * strays.sum()) / F64(quads * sections)
}
