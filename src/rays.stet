// Traces sunlight through a height map, and counts the rays that reach each pixel of the wall. It
// knows nothing of the cells or the message, and uses Snell's law in full.
//
// Space is in millimetres. x and y are as the wall's reader sees them, and z runs toward the wall
// from the lowest point of the shaped face. A quad is the square between four samples of the map.
import math { pi }
import parallel
import random
import vectors { vec2 }
import ./geometry { Point }
import ./optics { Optics }
import ./relief { HeightMap, Side, max_side, top_level }

// The width of the piece of wall that's shown.
pub fn view_mm(optics: Optics) -> F64 { 1.3 * optics.size_mm }

// The tangent of the angle from the sun's center to its edge.
const sun_radius = 0.00465

// The width of the spot that the sun makes of each point.
pub fn blur_mm(optics: Optics) -> F64 { 2.0 * sun_radius * optics.distance_mm }

pub const sun_samples = 128
pub const rays_per_quad = 16

// This many rows of quads are traced side by side, one in each lane of a vector.
const lanes = 16

type Lanes = [F32; lanes]

// How far a beam of light moves sideways for each unit that it moves toward the wall. The beams
// come from all over the sun's disc, in a sunflower's pattern.
pub fn sunbeam(number: Int) -> Point {
  radius = sun_radius * ((F64(number) + 0.5) / F64(sun_samples)).sqrt()
  angle = F64(number) * pi * (3.0 - F64(5).sqrt())
  vec2(radius * angle.cos(), radius * angle.sin())
}

// For each random byte, the sideways parts of its beam's unit vector, as the bits of two F32s, so
// that one load gets both. By Snell's law they're also those of its direction inside the tile,
// times the index.
fn packed_beams() -> [u64; 256] {
  var beams = [u64(0); 256]
  for byte, edit beam in beams {
    number = byte * sun_samples / 256
    sideways = (sunbeam(number) / (1.0 + sunbeam(number).length_squared()).sqrt()).to_f32()
    beam = u64(sideways.x.bits()) | (u64(sideways.y.bits()) << 32)
  }

  beams
}

// A generator for each lane, which gives the numbers of `random.stream(0, row)`.
type Generators { a: [u64; lanes], b: [u64; lanes], c: [u64; lanes], d: [u64; lanes] }

fn Generators.new(first_row: Int) -> Generators {
  var a = [u64(0); lanes], b = a, c = a, d = a
  for k in 0..lanes {
    (a[k], b[k], c[k], d[k]) = random.stream(0, first_row + k).stand_in()
  }

  Generators { a, b, c, d }
}

// One step of xoshiro256**.
inline fn Generators.next(edit self) -> [u64; lanes] {
  var drawn = [u64(0); lanes]
  for k in 0..lanes {
    (a, b) = (@a[k], @b[k])
    turned = (b +% (b <<% 2)).rotate_left(7)
    drawn[k] = turned +% (turned <<% 3)
    (c, d) = (@c[k] ^ a, @d[k] ^ b)
    (@a[k], @b[k], @c[k], @d[k]) = (a ^ d, b ^ c, c ^ (b <<% 17), d.rotate_left(45))
  }

  drawn
}

inline fn Generators.fractions(edit self) -> Lanes {
  drawn = @next()
  var fractions = [F32(0); lanes]
  for k in 0..lanes {
    fractions[k] = F32(i32(drawn[k] >> 40)) * (1.0 / 16_777_216.0)
  }

  fractions
}

// The rays that one batch has counted, on a picture with a border of one pixel for those that miss.
// Most batches light only a band of it, and the rest of `counts` is never touched, so it takes no
// memory. `carries` lists a pixel each time that `carry` is taken off its count.
type Tally { counts: List<u16>, carries: List<u32> = [], first_lit: Int, last_lit: Int = 0 }
  claim every count in @counts { count < carry }

const carry: u16 = 0x8000

// A sunbeam's spot spans many rows, which would compete for one set of the cache's lines if they
// were a power of two apart.
inline fn row_stride(side: Int) -> Int { side + 32 }

fn Tally.new(side: Int) -> Tally {
  size = row_stride(side) * (side + 2)
  Tally { counts: List.filled(size, u16(0)), first_lit: size }
}

type Pixels = [u32; lanes]

spec fn count_at(counts: [u16], pixel: u32) -> Int { counts.get(pixel) else 0 }

spec fn total_at(counts: [u16], carries: [u32], pixel: u32) -> Int {
  count_at(counts, pixel) + carry * carries.count_of(pixel)
}

spec fn rays_at(rays: [Pixels], pixel: u32) -> Int { rays.sum(pixels => pixels.count_of(pixel)) }

fn Tally.add(edit self, rays: [Pixels]) {
  require rays.size <= rays_per_quad

  // Each ray is counted once, on its own pixel, however many have landed there.
  claim every pixel: u32 {
    total_at(@counts, @carries, pixel)
      == total_at(old @counts, old @carries, pixel) + rays_at(rays, pixel)
  }

  if count_rays(rays, edit @counts) >= carry { take_carries(rays, edit @counts, edit @carries) }
}

// Any count that needs a carry shows in `bits`, and is on the pixel of one of these rays.
spec fn shows_every_carry(counts: [u16], bits: u16, rays: [Pixels]) -> Bool {
  every i, count in counts {
    count < carry
      or (bits >= carry and any pixels in rays {
        any pixel in pixels { pixel == i }
      })
  }
}

// Returns all the bits of the counts that it changed.
inline fn count_rays(rays: [Pixels], edit counts: [u16]) -> u16 {
  proved require rays.size <= rays_per_quad, every count in counts { count < carry }
  claim every at: u32 {
    count_at(counts, at) == count_at(old counts, at) + rays_at(rays, at)
  }

  claim shows_every_carry(counts, result, rays)

  var bits: u16 = 0
  for done, pixels in rays {
    invariant every at: u32 {
      count_at(counts, at) == count_at(old counts, at) + rays_at(rays[..done], at)
    }

    for k, pixel in pixels {
      invariant every at: u32 {
        count_at(counts, at)
          == count_at(old counts, at) + rays_at(rays[..done], at) + pixels[..k].count_of(at)
      }

      // Each count begins below `carry`, so it can't wrap.
      invariant every count in counts { count < carry + lanes * done + k }
      invariant shows_every_carry(counts, bits, rays)

      count = counts[pixel] +% 1
      counts[pixel] = count
      bits |= count
    }
  }

  bits
}

fn take_carries(rays: [Pixels], edit counts: [u16], edit carries: List<u32>) {
  claim every pixel: u32 {
    total_at(counts, carries, pixel) == total_at(old counts, old carries, pixel)
  }

  claim every i, count in counts { count <= (old counts)[i] }
  claim every pixels in rays {
    every pixel in pixels { pixel < counts.size and counts[pixel] < carry }
  }

  for pixels in rays {
    for pixel in pixels {
      if counts[pixel] >= carry {
        counts[pixel] -= carry
        carries.push(pixel)
      }
    }
  }
}

// The rays on each pixel of a picture that's as wide as the map.
pub type Hits { side: Int, tallies: List<Tally> }

// A wide blur spreads each batch's rays over its whole tally, and at 4096 pixels eight whole
// tallies would take 270 MB.
fn batches_for(optics: Optics) -> Int {
  if blur_mm(optics) < view_mm(optics) / 4.0 { 8 } else { 4 }
}

// Each row of quads has its own random numbers, and the counts are integers, so the threads can't
// change the result.
pub fn Hits.trace(map: HeightMap) -> Hits {
  (beams, strips) = (packed_beams(), (map.side - 1).ceil_div(lanes))
  parts = min(batches_for(map.optics), strips)
  tallies = parallel.filled_by(parts, batch => {
    var tally = Tally(map.side)
    for strip in batch * strips / parts..(batch + 1) * strips / parts {
      trace_strip(map, beams, strip * lanes, edit tally)
    }

    tally.carries.sort()
    tally
  })

  Hits { side: map.side, tallies }
}

// Lengths in the wall's pixels. Places there are measured from the top left of the border, so they
// run as the map's rows and columns do, except that the map is a mirror image.
type Scales {
  pitch: F32,
  margin: F32,
  level: F32,
  slope_for_level: F32,
  distance: F32,
  index: F32,
  side: Side,
}

fn Scales.of(map: HeightMap) -> Scales {
  optics = map.optics
  (pitch_mm, pixel_mm) = (optics.size_mm / F64(map.side - 1), view_mm(optics) / F64(map.side))
  level_mm = map.depth_mm / F64(top_level)
  Scales {
    pitch: F32(pitch_mm / pixel_mm),
    margin: F32(1.0 + (view_mm(optics) - optics.size_mm) / 2.0 / pixel_mm),
    level: F32(level_mm / pixel_mm),
    slope_for_level: F32(level_mm / pitch_mm),
    distance: F32(optics.distance_mm / pixel_mm),
    index: F32(optics.index),
    side: map.side,
  }
}

// A column of a strip's quads. The level at (u, v) within one is
// corner + along_top * u + along_left * v + twist * u * v. Its corner is at (x, y).
type Quads { corner: Lanes, along_top: Lanes, along_left: Lanes, twist: Lanes, x: F32, y: Lanes }

// The rays of one column of a strip's quads, as they're worked on. Each has a place in its quad,
// a random byte, the beam that the byte chooses, and then a pixel.
type Volley {
  across: [Lanes; rays_per_quad] = [[0.0; lanes]; rays_per_quad],
  down: [Lanes; rays_per_quad] = [[0.0; lanes]; rays_per_quad],
  beams: [[u64; lanes]; rays_per_quad] = [[0; lanes]; rays_per_quad],
  // These are lists so that the loops over them aren't unrolled, which makes them slower.
  bytes: List<[u8; lanes]> = List.filled(rays_per_quad, [u8(0); lanes]),
  pixels: List<Pixels> = List.filled(rays_per_quad, [u32(0); lanes]),
}

// The least and the most of each lane's pixels so far.
type Spread { first: Pixels = [u32.max_value(); lanes], last: Pixels = [0; lanes] }

// This isn't `simd`, since looking up beams and counting rays are quicker one at a time.
fn trace_strip(map: HeightMap, beams: [u64; 256], first_row: Int, edit tally: Tally) {
  require 0 <= first_row < map.side

  scales = Scales.of(map)
  var generators = Generators(first_row), volley = Volley {}, spread = Spread {}
  var edge = column_levels(map, 0, first_row)
  for column in 0..map.side - 1 {
    volley.draw(edit generators)
    for ray, bytes in volley.bytes {
      for k in 0..lanes { volley.beams[ray][k] = beams[bytes[k]] }
    }

    volley.trace(map, scales, column, first_row, edit edge, edit spread)
    tally.add(volley.pixels)
  }

  for k in 0..lanes {
    tally.first_lit = min(tally.first_lit, spread.first[k])
    tally.last_lit = max(tally.last_lit, spread.last[k])
  }
}

simd fn Volley.draw(edit self, edit generators: Generators) {
  var state = copy generators
  for ray in 0..rays_per_quad {
    @across[ray] = state.fractions()
    @down[ray] = state.fractions()
    drawn = state.next()
    for k in 0..lanes { @bytes[ray][k] = u8(drawn[k] >> 56) }
  }

  generators = state
}

// `edge` begins as the column's left edge, and ends as its right one.
simd fn Volley.trace(
  edit self,
  map: HeightMap,
  scales: Scales,
  column: Int,
  first_row: Int,
  edit edge: Edge,
  edit spread: Spread,
) {
  require 0 <= first_row < map.side, 0 <= column < map.side - 1

  (left_edge, right_edge) = (copy edge, column_levels(map, column + 1, first_row))
  edge = right_edge
  zeros = [F32(0); lanes]
  x = F32(scales.side + 2) - scales.margin - F32(column) * scales.pitch
  var quads = Quads {
    corner: zeros,
    along_top: zeros,
    along_left: zeros,
    twist: zeros,
    x,
    y: zeros,
  }

  for k in 0..lanes {
    quads.corner[k] = left_edge[k]
    quads.along_top[k] = right_edge[k] - left_edge[k]
    quads.along_left[k] = left_edge[k + 1] - left_edge[k]
    quads.twist[k] = right_edge[k + 1] - left_edge[k + 1] - quads.along_top[k]

    // Lanes past the map's last row send their rays to the border.
    row = i32(first_row) + i32(k)
    quads.y[k] = if row < i32(scales.side) - 1 {
      scales.margin + F32(row) * scales.pitch
    } else {
      F32.infinity()
    }
  }

  var first = spread.first, last = spread.last
  for ray in 0..rays_per_quad {
    landed = land(scales, quads, @across[ray], @down[ray], @beams[ray])
    @pixels[ray] = landed
    for k in 0..lanes {
      (first[k], last[k]) = (min(first[k], landed[k]), max(last[k], landed[k]))
    }
  }

  spread = Spread { first, last }
}

// Follows a ray from inside each quad to its pixel.
inline fn land(scales: Scales, quads: Quads, across: Lanes, down: Lanes, beams: [u64]) -> Pixels {
  (index, stride) = (scales.index, u32(row_stride(scales.side)))
  var pixels = [u32(0); lanes]
  for k in 0..lanes {
    (u, v) = (across[k], down[k])
    rise_x = quads.twist[k].mul_add(v, quads.along_top[k])
    rise_y = quads.twist[k].mul_add(u, quads.along_left[k])
    height = rise_y.mul_add(v, quads.along_top[k].mul_add(u, quads.corner[k]))

    // This is Snell's law for the normal (nx, ny, 1), scaled so that it needn't be a unit vector.
    // The beam's z is the root of index² - bx² - by², to within a billionth.
    (nx, ny) = (rise_x * scales.slope_for_level, rise_y * scales.slope_for_level)
    (bx, by) = (F32.from_bits(u32.wrap(beams[k])), F32.from_bits(u32(beams[k] >> 32)))
    bz = bx.mul_add(bx, by * by).mul_add(-0.5 / index, index)
    normal_squared = nx.mul_add(nx, ny.mul_add(ny, 1.0))
    cosine = bx.mul_add(nx, by.mul_add(ny, bz))

    // A ray that's reflected gets a NaN here. That puts it on the border, with those that miss.
    bend = cosine.mul_add(cosine, normal_squared * (1.0 - index * index)).sqrt() - cosine
    travel = height.mul_add(-scales.level, scales.distance) / bz.mul_add(normal_squared, bend)
    x = bx.mul_add(normal_squared, nx * bend).mul_add(travel, u.mul_add(-scales.pitch, quads.x))
    y = by.mul_add(normal_squared, ny * bend).mul_add(-travel, v.mul_add(scales.pitch, quads.y[k]))
    pixels[k] = pixel_for(y, scales.side) *% stride +% pixel_for(x, scales.side)
  }

  pixels
}

// A place that's off the picture goes on its border, at 0 or at `side + 1`.
inline fn pixel_for(place: F32, side: Side) -> u32 {
  border = F32(side + 1)
  u32((if place < border { place } else { border }).to_int_clamped(0, max_side + 1))
}

// The levels down one side of a column of quads.
type Edge = [F32; lanes + 1]

// Lanes past the map's last row repeat it.
inline fn column_levels(map: HeightMap, column: Int, first_row: Int) -> Edge {
  var levels = [F32(0); lanes + 1]
  for k, edit level in levels {
    level = F32(map.levels[min(first_row + k, map.side - 1) * map.side + column])
  }

  levels
}

// Adds an amount to each pixel of a row, for each ray that reached it.
pub simd fn Hits.add_row(self, row: Int, amount: F64, edit totals: [F64]) {
  require totals.size == @side

  start = (row + 1) * row_stride(@side) + 1
  end = start + @side
  for tally in @tallies {
    if end <= tally.first_lit or start > tally.last_lit { continue }
    for column, count in tally.counts[start..end] { totals[column] += F64(count) * amount }
    for pixel in tally.carries[tally.carries.partition_point(pixel => pixel < start)..] {
      if pixel >= end { break }
      totals[pixel - start] += F64(carry) * amount
    }
  }
}
