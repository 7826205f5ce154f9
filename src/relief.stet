// Turns a solved diagram into the tile's height map. The flat face of the tile is toward the sun,
// and the shaped face is toward the wall.
//
// At small angles, a ray bends toward the thicker side by (index - 1) times the slope. To land on a
// point p from a place x, it needs a slope of (p - x) / ((index - 1) * distance). That's the slope
// of the cell's power, |x - p|² - weight, over -2 * (index - 1) * distance. So each facet is a
// shallow lens that's focused on its point, and since two cells' powers are equal along their
// edge, the facets meet without a step.
import vectors { vec2 }
import ./geometry { Point, half_side }
import ./index { Index }

// A nearer wall would need slopes too steep for small angles, and on a farther one the sun's disc
// would blur the letters more.
pub const tile_mm = 100.0
pub const wall_distance_mm = 300.0
pub const refractive_index = 1.49  // This is acrylic's.

pub const top_level = 65535

// With more samples than this, rounding the heights to 16 bits would spoil the slopes between them.
pub type Side = Int where 2 <= it <= 4096

// The heights as they're seen by someone who looks at the shaped face, from the top row down. The
// outer samples are on the rim. Level 0 is the lowest point, and the top level is `depth_mm`
// higher.
pub data HeightMap { side: Side, levels: List<u16>, depth_mm: F64 } where levels.size == side * side

// That viewer faces the sun, so their left is the right of someone who reads the wall.
fn sample_place(side: Side, column: Int, row: Int) -> Point {
  vec2(half_side, half_side) - vec2(F64(column), F64(row)) / F64(side - 1)
}

pub fn HeightMap.carve(points: [Point], weights: [F64], side: Side) -> HeightMap {
  cells = Index(points, weights)
  mm_for_power = -tile_mm * tile_mm / (2.0 * (refractive_index - 1.0) * wall_distance_mm)
  var heights = List.filled(side * side, 0.0)
  heights.parallel_chunks(side, (start, edit row) => {
    var owner = 0
    for column, edit height in row {
      at = sample_place(side, column, start / side)
      owner = cells.owner(at, owner)
      height = mm_for_power * ((at - points[owner]).length_squared() - weights[owner])
    }
  })

  var lowest = heights[0], highest = heights[0]
  for height in heights {
    (lowest, highest) = (min(lowest, height), max(highest, height))
  }

  // Whole micrometres can be printed exactly, and a flat map still gets a scale.
  depth_mm = (((highest - lowest) * 1000.0).floor() + 1.0) / 1000.0
  levels = heights.map(height => {
    level = ((height - lowest) / depth_mm * F64(top_level)).round()
    u16(level.to_int(0, top_level) else panic("a height is between the lowest and the highest"))
  })

  HeightMap { side, levels, depth_mm }
}

pub inline fn HeightMap.height_mm(self, column: Int, row: Int) -> F64 {
  F64(@levels[row * @side + column]) * (@depth_mm / F64(top_level))
}
