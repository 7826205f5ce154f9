// Draws the wall as the sun lights it, through the tile and around it.
import math
import parallel
import ./approximate
import ./optics { Optics }
import ./png { Color }
import ./rays { Hits, rays_per_quad, sun_samples, view_mm }
import ./relief { HeightMap }

const rows_in_band = 16

// A set of sunbeams, with a bit for each.
type Beams = [u64; sun_samples / 64]

inline fn share_of_sun(beams: Beams, more: Beams) -> F64 {
  F64((beams[0] | more[0]).count_ones() + (beams[1] | more[1]).count_ones()) / F64(sun_samples)
}

// Returns the beams that pass beside the tile along one axis, for each pixel along that axis.
fn beams_beside(side: Int, optics: Optics, shifts_mm: [F64]) -> List<Beams> {
  parallel.filled_by(side, pixel => {
    spot = (F64(pixel) + 0.5) * (view_mm(optics) / F64(side)) - view_mm(optics) / 2.0
    var beams: Beams = [0, 0]
    for beam, shift in shifts_mm {
      beams[beam / 64] |= u64((spot - shift).abs() > optics.size_mm / 2.0) << (beam % 64)
    }

    beams
  })
}

// The light on a picture of the wall that has as many pixels as the map, where open sunlight is 1.
// `open_sun` is what passes beside the tile in a row that's neither above it nor below it.
type Wall {
  hits: Hits,
  ray_light: F64,
  beside_columns: List<Beams>,
  beside_rows: List<Beams>,
  open_sun: List<F64>,
}

fn Wall.new(map: HeightMap) -> Wall {
  (side, optics) = (map.side, map.optics)
  shifts = List.filled_by(sun_samples, beam => rays.sunbeam(beam) * optics.distance_mm)
  beside_columns = beams_beside(side, optics, shifts.map(shift => shift.x))
  Wall {
    hits: Hits.trace(map),
    ray_light: (optics.size_mm / F64(side - 1) / (view_mm(optics) / F64(side))).powi(2)
      / F64(rays_per_quad),
    beside_rows: beams_beside(side, optics, shifts.map(shift => shift.y)).reversed(),
    open_sun: beside_columns.map(beams => share_of_sun(beams, [0, 0])),
    beside_columns,
  }
}

// Replaces `light` with that of one row, counting from the top.
simd fn Wall.read_row(self, row: Int, edit light: [F64]) {
  require light.size == @open_sun.size, light.size == @beside_columns.size

  above_or_below = @beside_rows[row]
  if above_or_below == [0, 0] {
    light.copy_from(@open_sun)
  } else if above_or_below == [u64.max_value(); 2] {
    light.fill(1.0)
  } else {
    for column, beams in @beside_columns { light[column] = share_of_sun(beams, above_or_below) }
  }

  @hits.add_row(row, @ray_light, edit light)
}

// The letters can be many times brighter than open sunlight, so this exposes for them as a camera
// would, or small ones would burn out into blobs. It returns the typical brightness of the places
// where the light lands, which isn't taken below open sun.
fn exposure_for(total: F64, squares: F64) -> F64 { max(1.0, squares / max(1.0, total)) }

fn Wall.exposure(self) -> F64 {
  side = @open_sun.size
  bands = parallel.filled_by(side.ceil_div(rows_in_band), band => {
    var light = List.filled(side, 0.0), total = 0.0, squares = 0.0
    for row in band * rows_in_band..min((band + 1) * rows_in_band, side) {
      @read_row(row, edit light)
      total += math.sum(light)
      squares += math.dot(light, light)
    }

    (total, squares)
  })

  exposure_for(bands.sum(band => band.0), bands.sum(band => band.1))
}

// Sets each shade to 255 * (1 - exp(-light / exposure)), rounded.
simd fn expose(lights: [F64], exposure: F64, edit shades: [u8]) {
  require shades.size == lights.size

  scale = -1.0 / (exposure * F64(2).ln())
  for i, light in lights {
    shades[i] = u8((255.5 - 255.0 * approximate.exp2(F32(light * scale))).to_int_clamped(0, 255))
  }
}

fn Wall.shades(self) -> List<u8> {
  (side, exposure) = (@open_sun.size, @exposure())
  var shades = List.filled(side * side, u8(0))
  shades.parallel_chunks(rows_in_band * side, (start, edit band) => {
    var light = List.filled(side, 0.0)
    for row in 0..band.size / side {
      @read_row(start / side + row, edit light)
      expose(light, exposure, edit band.chunk(row, side))
    }
  })

  shades
}

// Returns the wall's pixels from the top row down, as positions in the palette.
pub fn shades(map: HeightMap) -> List<u8> { Wall(map).shades() }

pub fn palette() -> [Color; 256] {
  var colors = [Color { red: 0, green: 0, blue: 0 }; 256]
  for shade, edit color in colors {
    // This runs from the blue of a shadow, through gold, to white.
    t = F64(shade) / 255.0
    color = Color {
      red: byte_for(0.07 + 0.93 * (1.0 - (1.0 - t).powi(2))),
      green: byte_for(0.08 + 0.92 * (1.0 - (1.0 - t).pow(1.4))),
      blue: byte_for(0.14 + 0.86 * t.pow(1.4)),
    }
  }

  colors
}

fn byte_for(fraction: F64) -> u8 {
  u8((fraction * 255.0).round().to_int(0, 255) else panic("a fraction is from 0 to 1"))
}
