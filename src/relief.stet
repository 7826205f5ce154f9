// Turns a solved diagram into the tile's height map. The flat face of the tile is toward the sun,
// and the shaped face is toward the wall.
//
// At small angles, a ray bends toward the thicker side by (index - 1) times the slope. To land on a
// point p from a place x, it needs a slope of (p - x) / ((index - 1) * distance). That's the slope
// of the cell's power, |x - p|² - weight, over -2 * (index - 1) * distance. So each facet is a
// shallow lens that's focused on its point, and since two cells' powers are equal along their
// edge, the facets meet without a step.
import ./diagram { Diagram }
import ./geometry { Sites }
import ./optics { Optics }
import ./survey { Survey }

pub const top_level = 65535

// With more samples than this, rounding the heights to 16 bits would spoil the slopes between them.
pub const max_side = 4096

pub type Side = Int where 2 <= it <= max_side

// The heights as they're seen by someone who looks at the shaped face, from the top row down. The
// outer samples are on the rim. Level 0 is the lowest point, and the top level is `depth_mm`
// higher. `power_range` is the samples' most power less their least, which no optics change.
pub data HeightMap {
  side: Side,
  levels: List<u16>,
  depth_mm: F64,
  power_range: F64,
  optics: Optics,
} where levels.size == side * side

const rows_in_band = 64

fn mm_for_power(optics: Optics) -> F64 {
  -optics.size_mm * optics.size_mm / (2.0 * (optics.index - 1.0) * optics.distance_mm)
}

// The height of white. Whole micrometres can be printed exactly, and a flat map still gets a scale.
pub fn depth_um(power_range: F64, optics: Optics) -> F64 {
  (-mm_for_power(optics) * power_range * 1000.0).floor() + 1.0
}

pub fn depth_for(power_range: F64, optics: Optics) -> F64 { depth_um(power_range, optics) / 1000.0 }

// The diagram has to have been cut for these sites. The map's viewer faces the sun, so their left
// is the right of someone who reads the wall.
pub fn HeightMap.carve(diagram: Diagram, sites: Sites, side: Side, optics: Optics) -> HeightMap {
  claim identical(result.optics, optics)
  claim identical(result.depth_mm, depth_for(result.power_range, optics))

  survey = Survey { diagram, sites, side }
  (least, most) = survey.extremes()
  power_range = most - least
  depth_mm = depth_for(power_range, optics)
  var levels = List.filled(side * side, u16(0))
  levels.parallel_chunks(rows_in_band * side, (start, edit band) => {
    var descent = survey.descend(0, side, start / side, survey.any_cell())
    for row in 0..band.size / side {
      descent.move_to(survey, start / side + row)
      round_to_levels(
        descent.powers,
        most,
        mm_for_power(optics) / depth_mm * F64(top_level),
        edit band.chunk(row, side),
      )
    }
  })

  HeightMap { side, levels, depth_mm, power_range, optics }
}

simd fn round_to_levels(powers: [F64], most: F64, levels_for_power: F64, edit levels: [u16]) {
  require levels.size == powers.size

  // Each height goes to the nearest level. None is clamped.
  claim every i, power in powers {
    F64(levels[i]) <= (power - most).mul_add(levels_for_power, 0.5) < F64(Int(levels[i]) + 1)
  }

  var misfits = 0
  for i, power in powers {
    level = (power - most).mul_add(levels_for_power, 0.5)
    misfits += Int(not ((level >= 0.0) & (level < F64(top_level + 1))))
    levels[i] = u16(level.to_int_clamped(0, top_level))
  }

  if misfits > 0 { panic("a height is between the lowest and the highest") }
}

pub inline fn HeightMap.height_mm(self, column: Int, row: Int) -> F64 {
  F64(@levels[row * @side + column]) * (@depth_mm / F64(top_level))
}
