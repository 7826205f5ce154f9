import random
import vectors { vec2, vec3 }
import ./geometry { Point }
import ./plain_preview
import ./samples { Tile }

const tile_mm = 100.0
const side = 65  // A pixel of the wall is then 2 mm wide.

fn light_on_wall(map: HeightMap) -> List<F64> {
  wall = Wall(map)
  var light = List.filled(map.side * map.side, 0.0)
  for row in 0..map.side { wall.read_row(row, edit light.chunk(row, map.side)) }
  light
}

fn count_rays(map: HeightMap) -> List<F64> {
  hits = Hits.trace(map)
  var counts = List.filled(map.side * map.side, 0.0)
  for row in 0..map.side { hits.add_row(row, 1.0, edit counts.chunk(row, map.side)) }
  counts
}

fn shades_for(lights: [F64]) -> List<u8> {
  var shades = List.filled(lights.size, u8(0))
  expose(lights, exposure_for(math.sum(lights), math.dot(lights, lights)), edit shades)
  shades
}

fn pixel_center(pixel: Int) -> Point { vec2(F64(pixel % side - 32), F64(32 - pixel / side)) * 2.0 }

// The light in square millimetres of open sunlight, on the pixels whose centers pass a test.
fn light_where(light: [F64], is_counted: fn(Point) -> Bool) -> F64 {
  var total = 0.0
  for pixel, amount in light {
    if is_counted(pixel_center(pixel)) { total += 4.0 * amount }
  }

  total
}

// The tile is thickest at the left of its map.
fn prism(slope: F64) -> HeightMap { samples.map_of(2, [65535, 0, 65535, 0], slope * tile_mm) }

test "a prism bends light toward its thick side, by Snell's law" {
  angle = F64(0.3).atan()
  bend = (1.49 * angle.sin()).asin() - angle
  spot = plain_preview.landing(prism(0.3), 0, 0, vec2(0.5, 0.5), vec3(0.0, 0.0, 1.0))
    else panic("it's lost")
  expect (spot - vec2(bend.tan() * (300.0 - 15.0), 0.0)).length() < 1e-9
}

test "a face that's too steep lets no light out" {
  expect count_rays(prism(1.0)) == [0.0, 0.0, 0.0, 0.0]
}

test "a flat tile casts no shadow" {
  light = light_on_wall(samples.map_of(side, List.filled(side * side, u16(0)), 1.0))

  // A pixel gets about 26 random rays, so chance alone gives it a variance of up to 1 / 26.
  expect light.sum(amount => (amount - 1.0).powi(2)) / F64(light.size) < 1.0 / 26.0
  expect light.all(amount => amount > 0.0)
  expect light_where(light, _ => true).is_near(130.0 * 130.0, 30.0)
}

test "a lens gathers the whole tile's light at its point" {
  light = light_on_wall(samples.carve([vec2(0.1, 0.2)], [0.0], side))
  focus = vec2(10.0, 20.0)

  // The far corner is too steep for small angles, and by Snell's law its rays overshoot by 18 mm.
  expect light_where(light, at => (at - focus).length() < 22.0).is_near(10_000.0, 1e-6)
  expect light_where(light, at => (at - focus).length() < 8.0) > 9500.0
  expect light[0] == 1.0
}

test "a solved tile lights its lettering, and each part of it equally" {
  Tile { solution, map } = samples.tile_for("F4\nJ", cells: 400, side: side)
  light = light_on_wall(map)
  spots = solution.points.map(point => point * tile_mm)
  expect light_where(light, at => spots.any(spot => (spot - at).length() < 3.0)) > 8500.0

  // Each of the 400 points gets 25 mm² of the tile.
  for (x, y) in [(-1.0, 1.0), (1.0, 1.0), (-1.0, -1.0), (1.0, -1.0)] {
    lit = light_where(light, at => 0.0 < (at.x + 1.0) * x < 47.0 and 0.0 < at.y * y < 47.0)
    points = spots.count(at => 0.0 < (at.x + 1.0) * x and 0.0 < at.y * y)
    expect lit.is_near(25.0 * F64(points), 250.0)
  }
}

test "bright letters keep their contrast" {
  peak = each(4.0, 40.0, 400.0)
  shades = shades_for([0.0, peak / 2.0, peak])
  expect shades[0] == 0 and shades[2] - shades[1] > 50
}

expect shades_for([0.0, 0.0]) == [0, 0]

// The fast version traces the same rays with fewer digits, so one that lands on the line between
// two pixels may be counted in the other. This allows that for one ray in 10,000.
fn expect_plain_picture(map: HeightMap) {
  (counts, plain_counts) = (count_rays(map), plain_preview.count_rays(map))
  (light, plain_light) = (light_on_wall(map), plain_preview.light_on_wall(map))
  (fast_shades, plain_shades) = (shades(map), plain_preview.expose(light))
  var differences = 0.0
  for pixel, count in counts {
    differences += (count - F64(plain_counts[pixel])).abs()
    if count == F64(plain_counts[pixel]) { expect light[pixel].is_near(plain_light[pixel], 1e-9) }
    expect (Int(fast_shades[pixel]) - Int(plain_shades[pixel])).abs() <= 1
  }

  expect differences <= 2.0 + 2.0 * F64(rays_per_quad * (map.side - 1).pow(2)) / 10_000.0
}

type SmallSide = Int where 2 <= it <= 36

test "any map gives the plain version's picture" (size: SmallSide, depth: u8, seed: u16) {
  var rng = random.new(seed)
  levels = List.filled_by(size * size, _ => u16(rng.below(65536)))
  expect_plain_picture(samples.map_of(size, levels, F64(depth) / F64(size)))
}

test "a message's tile gives the plain version's picture" {
  expect_plain_picture(samples.tile_for("I ♥ you", cells: 400, side: 150).map)
}

test "any size, distance and index give the plain version's picture" (
  size: u8,
  distance: u8,
  index: u8,
  seed: u16,
) {
  optics = samples.optics_for(size, distance, index)
  map = samples.carve(samples.points(:scattered, 9, seed), [0.0; 9], 20, optics)
  expect_plain_picture(map)
}
