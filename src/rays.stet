// Traces sunlight through a height map, and counts the rays that reach each pixel of the wall. It
// knows nothing of the cells or the message, and uses Snell's law in full.
//
// Space is in millimetres. x and y are as the wall's reader sees them, and z runs toward the wall
// from the lowest point of the shaped face. A patch is the square between four samples of the map.
import hint
import math { pi }
import parallel
import random
import vectors { vec2 }
import ./geometry { Point }
import ./relief { HeightMap, refractive_index, tile_mm, top_level, wall_distance_mm }

// The width of the piece of wall that's shown.
pub const view_mm = 130.0

// The tangent of the angle from the sun's center to its edge.
pub const sun_radius = 0.00465

pub const sun_samples = 128
pub const rays_per_patch = 16

// This many rows of patches are traced side by side, one in each lane of a vector.
const lanes = 16
const batches = 8

type Lanes = [F32; lanes]

// How far a beam of light moves sideways for each unit that it moves toward the wall. The beams
// come from all over the sun's disc, in a sunflower's pattern.
pub fn sunbeam(number: Int) -> Point {
  radius = sun_radius * ((F64(number) + 0.5) / F64(sun_samples)).sqrt()
  angle = F64(number) * pi * (3.0 - F64(5).sqrt())
  vec2(radius * angle.cos(), radius * angle.sin())
}

// The sideways parts of each beam's unit vector, as the bits of two F32s, so that one load gets
// both. By Snell's law they're also those of its direction inside the tile, times the index.
fn packed_beams() -> [u64; sun_samples] {
  var beams = [u64(0); sun_samples]
  for number, edit beam in beams {
    sideways = (sunbeam(number) / (1.0 + sunbeam(number).length_squared()).sqrt()).to_f32()
    beam = u64(sideways.x.bits()) | (u64(sideways.y.bits()) << 32)
  }

  beams
}

// A generator for each lane, which gives the numbers of `random.stream(0, row)`.
type Generators { a: [u64; lanes], b: [u64; lanes], c: [u64; lanes], d: [u64; lanes] }

fn Generators.new(first_row: Int) -> Generators {
  var a = [u64(0); lanes], b = a, c = a, d = a
  for k in 0..lanes {
    (a[k], b[k], c[k], d[k]) = random.stream(0, first_row + k).stand_in()
  }

  Generators { a, b, c, d }
}

// One step of xoshiro256**.
inline fn Generators.next(edit self) -> [u64; lanes] {
  var drawn = [u64(0); lanes]
  for k in 0..lanes {
    (a, b) = (@a[k], @b[k])
    turned = (b +% (b <<% 2)).rotate_left(7)
    drawn[k] = turned +% (turned <<% 3)
    (c, d) = (@c[k] ^ a, @d[k] ^ b)
    (@a[k], @b[k], @c[k], @d[k]) = (a ^ d, b ^ c, c ^ (b <<% 17), d.rotate_left(45))
  }

  drawn
}

inline fn Generators.fractions(edit self) -> Lanes {
  drawn = @next()
  var fractions = [F32(0); lanes]
  for k in 0..lanes {
    fractions[k] = F32(i32(drawn[k] >> 40)) * (1.0 / 16_777_216.0)
  }

  fractions
}

// The rays that one batch has counted. Most batches light only a band of the wall, and the rest of
// `counts` is never touched, so it takes no memory. Its last item counts the rays that were lost.
// `carries` lists a pixel each time that its count passes 65,535 and starts again.
type Tally { counts: List<u16>, carries: List<u32>, first_lit: Int, last_lit: Int }

fn Tally.add(edit self, pixels: [[i32; lanes]]) {
  hint.no_inline()
  edit counts = @counts[..]
  for row in pixels {
    for pixel in row {
      edit count = counts[pixel]
      count = count +% 1
      if count == 0 {
        hint.cold_path()
        @carries.push(u32(pixel))
      }
    }
  }
}

// The rays on each pixel of a picture that's as wide as the map.
pub type Hits { side: Int, tallies: List<Tally> }

// A sunbeam's spot spans many rows, which would compete for one set of the cache's lines if they
// were a power of two apart.
inline fn row_stride(side: Int) -> Int { side + 32 }

// Each row of patches has its own random numbers, and the counts are integers, so the threads can't
// change the result.
pub fn Hits.trace(map: HeightMap) -> Hits {
  beams = packed_beams()
  strips = (map.side - 1).ceil_div(lanes)
  tallies = parallel.filled_by(min(batches, strips), batch => {
    size = row_stride(map.side) * map.side
    var tally = Tally {
      counts: List.filled(size + 1, u16(0)),
      carries: [],
      first_lit: size,
      last_lit: 0,
    }

    parts = min(batches, strips)
    for strip in batch * strips / parts..(batch + 1) * strips / parts {
      trace_strip(map, beams, strip * lanes, edit tally)
    }

    tally.carries.sort()
    tally
  })

  Hits { side: map.side, tallies }
}

simd fn trace_strip(map: HeightMap, beams: [u64; sun_samples], first_row: Int, edit tally: Tally) {
  side = map.side
  rows = i32(min(lanes, side - 1 - first_row))
  (stride, lost) = (i32(row_stride(side)), i32(row_stride(side) * side))

  // Places on the wall are in pixels from its top left, so they run the same way as the map's rows
  // and columns do, except that the map is a mirror image.
  (pitch_mm, pixel_mm) = (tile_mm / F64(side - 1), view_mm / F64(side))
  level_mm = map.depth_mm / F64(top_level)
  (pitch, margin) = (F32(pitch_mm / pixel_mm), F32((view_mm - tile_mm) / 2.0 / pixel_mm))
  (slope_for_level, level) = (F32(level_mm / pitch_mm), F32(level_mm / pixel_mm))
  (distance, width) = (F32(wall_distance_mm / pixel_mm), F32(side))
  index = F32(refractive_index)

  var tops = [F32(0); lanes], lane_numbers = [i32(0); lanes]
  for k in 0..lanes {
    tops[k] = margin + F32(first_row + k) * pitch
    lane_numbers[k] = i32(k)
  }

  var generators = Generators(first_row), right_edge = column_levels(map, 0, first_row)
  var across = [[F32(0); lanes]; rays_per_patch], down = copy across
  var chosen = [[u64(0); lanes]; rays_per_patch], pixels = [[i32(0); lanes]; rays_per_patch]
  var first_lit = [lost; lanes], last_lit = [i32(0); lanes]
  for column in 0..side - 1 {
    for ray in 0..rays_per_patch {
      across[ray] = generators.fractions()
      down[ray] = generators.fractions()
      drawn = generators.next()
      for k in 0..lanes { chosen[ray][k] = drawn[k] >> 57 }
    }

    for edit row in chosen {
      for edit beam in row { beam = beams[Int(beam & 127)] }
    }

    left_edge = right_edge
    right_edge = column_levels(map, column + 1, first_row)
    left = width - margin - F32(column) * pitch
    for ray in 0..rays_per_patch {
      for k in 0..lanes {
        // The surface of a patch is bilinear.
        (u, v) = (across[ray][k], down[ray][k])
        (along_top, along_left) = (right_edge[k] - left_edge[k], left_edge[k + 1] - left_edge[k])
        twist = right_edge[k + 1] - left_edge[k + 1] - along_top
        (rise_x, rise_y) = (twist.mul_add(v, along_top), twist.mul_add(u, along_left))
        height = rise_y.mul_add(v, along_top.mul_add(u, left_edge[k]))

        // This is Snell's law for the normal (nx, ny, 1), scaled so that it needn't be a unit
        // vector. The beam's z is the root of index² - bx² - by², to within a billionth.
        (nx, ny) = (rise_x * slope_for_level, rise_y * slope_for_level)
        bx = F32.from_bits(u32.wrap(chosen[ray][k]))
        by = F32.from_bits(u32(chosen[ray][k] >> 32))
        bz = bx.mul_add(bx, by * by).mul_add(-0.5 / index, index)
        normal_squared = nx.mul_add(nx, ny.mul_add(ny, 1.0))
        cosine = bx.mul_add(nx, by.mul_add(ny, bz))

        // A ray that's reflected gets a NaN here, and so lands nowhere.
        bend = cosine.mul_add(cosine, normal_squared * (1.0 - index * index)).sqrt() - cosine
        travel = height.mul_add(-level, distance) / bz.mul_add(normal_squared, bend)
        x = bx.mul_add(normal_squared, nx * bend).mul_add(travel, u.mul_add(-pitch, left))
        y = (-by.mul_add(normal_squared, ny * bend)).mul_add(travel, v.mul_add(pitch, tops[k]))

        lands = (x >= 0.0) & (x < width) & (y >= 0.0) & (y < width) & (lane_numbers[k] < rows)
        pixel = i32(y.to_int_clamped(0, 4095)) *% stride +% i32(x.to_int_clamped(0, 4095))
        pixels[ray][k] = if lands { pixel } else { lost }
        first_lit[k] = min(first_lit[k], pixels[ray][k])
        last_lit[k] = max(last_lit[k], if lands { pixel } else { 0 })
      }
    }

    tally.add(pixels)
  }

  for k in 0..lanes {
    tally.first_lit = min(tally.first_lit, first_lit[k])
    tally.last_lit = max(tally.last_lit, last_lit[k])
  }
}

// The levels down one side of a strip's patches. Lanes past the map's last row repeat it.
inline fn column_levels(map: HeightMap, column: Int, first_row: Int) -> [F32; lanes + 1] {
  var levels = [F32(0); lanes + 1]
  for k, edit level in levels {
    level = F32(map.levels[min(first_row + k, map.side - 1) * map.side + column])
  }

  levels
}

// Adds an amount to each pixel of a row, for each ray that reached it.
pub simd fn Hits.add_row(self, row: Int, amount: F64, edit totals: [F64]) {
  require totals.size == @side

  start = row * row_stride(@side)
  end = start + @side
  for tally in @tallies {
    if end <= tally.first_lit or start > tally.last_lit { continue }
    for column, count in tally.counts[start..end] { totals[column] += F64(count) * amount }
    for pixel in tally.carries[tally.carries.partition_point(carry => carry < start)..] {
      if pixel >= end { break }
      totals[pixel - start] += 65536.0 * amount
    }
  }
}
