// The preview, one ray and one pixel at a time, for the tests to compare the fast one with.
import math { pi }
import random
import vectors { Vec3, vec2, vec3 }
import ./geometry { Point }
import ./relief { HeightMap }

const view_in_tiles = 1.3
const sun_radius = 0.00465
const sun_samples = 128
const rays_per_quad = 16

// Space is in millimetres. x and y are as the wall's reader sees them, and z runs toward the wall
// from the lowest point of the shaped face.
type Direction = Vec3<F64>

// Directions of light from all over the sun's disc, in a sunflower's pattern.
fn sunbeams() -> List<Direction> {
  List.filled_by(sun_samples, i => {
    radius = sun_radius * ((F64(i) + 0.5) / F64(sun_samples)).sqrt()
    angle = F64(i) * pi * (3.0 - F64(5).sqrt())
    unit(vec3(radius * angle.cos(), radius * angle.sin(), 1.0))
  })
}

fn unit(direction: Direction) -> Direction { direction / direction.length() }

// `normal` points the way that the ray is going, and `ratio` is the index that it leaves over the
// one that it enters. Returns none if the ray is reflected instead.
fn refract(ray: Direction, normal: Direction, ratio: F64) -> Direction? {
  cosine = ray.dot(normal)
  out_squared = 1.0 - ratio * ratio * (1.0 - cosine * cosine)
  if out_squared < 0.0 { return none }
  ray * ratio + normal * (out_squared.sqrt() - ratio * cosine)
}

// Follows a ray from inside the tile to the wall. It leaves through the quad between four samples,
// at the fractions `within` of the way across it and down it.
pub fn landing(map: HeightMap, column: Int, row: Int, within: Point, ray: Direction) -> Point? {
  (top_left, top_right) = (map.height_mm(column, row), map.height_mm(column + 1, row))
  (low_left, low_right) = (map.height_mm(column, row + 1), map.height_mm(column + 1, row + 1))
  twist = (low_right - low_left) - (top_right - top_left)
  rise = vec2(top_right - top_left + twist * within.y, low_left - top_left + twist * within.x)
  height = top_left + (top_right - top_left) * within.x + rise.y * within.y

  // The map's columns run against x, and its rows against y.
  tile_mm = map.optics.size_mm
  pitch = tile_mm / F64(map.side - 1)
  at = vec2(tile_mm, tile_mm) / 2.0 - (vec2(F64(column), F64(row)) + within) * pitch
  out = try refract(ray, unit(vec3(rise.x, rise.y, pitch)), map.optics.index)
  at + out.xy() * ((map.optics.distance_mm - height) / out.z)
}

// Counts the rays that reach each pixel through the tile.
pub fn count_rays(map: HeightMap) -> List<u32> {
  var counts = List.filled(map.side * map.side, u32(0))
  for row in 0..map.side - 1 {
    for pixel in pixels_lit_by(map, row) { counts[pixel] += 1 }
  }

  counts
}

// Lists the pixel of each ray that gets through a row of quads and lands on the picture.
pub fn pixels_lit_by(map: HeightMap, row: Int) -> List<Int> {
  inside = sunbeams().map(beam => {
    refract(beam, vec3(0.0, 0.0, 1.0), 1.0 / map.optics.index) else panic("light can always enter")
  })

  var pixels = List<Int>(), rng = random.stream(0, row)
  for column in 0..map.side - 1 {
    for _ in 0..rays_per_quad {
      within = vec2(rng.float(), rng.float())
      spot = landing(map, column, row, within, inside[rng.below(sun_samples)]) else continue
      if pixel_at(map, spot) is some(pixel) { pixels.push(pixel) }
    }
  }

  pixels
}

fn pixel_at(map: HeightMap, spot: Point) -> Int? {
  (side, view_mm) = (map.side, view_in_tiles * map.optics.size_mm)
  column = try ((0.5 + spot.x / view_mm) * F64(side)).floor().to_int(0, side - 1)
  row = try ((0.5 - spot.y / view_mm) * F64(side)).floor().to_int(0, side - 1)
  row * side + column
}

// Returns the light on each pixel of the wall, from the top row down, where open sunlight is 1. The
// picture has as many pixels as the map.
pub fn light_on_wall(map: HeightMap) -> List<F64> {
  (side, tile_mm) = (map.side, map.optics.size_mm)
  view_mm = view_in_tiles * tile_mm
  counts = count_rays(map)
  pixel_mm = view_mm / F64(side)
  ray_light = (tile_mm / F64(side - 1) / pixel_mm).powi(2) / F64(rays_per_quad)
  shifts = sunbeams().map(beam => beam.xy() * (map.optics.distance_mm / beam.z))
  List.filled_by(side * side, pixel => {
    corner = vec2(F64(pixel % side), F64(side - 1 - pixel / side))
    spot = (corner + vec2(0.5, 0.5)) * pixel_mm - vec2(view_mm, view_mm) / 2.0

    // Trace back toward the sun, for the light that passes beside the tile.
    clear = shifts.count(shift => {
      max((spot.x - shift.x).abs(), (spot.y - shift.y).abs()) > tile_mm / 2.0
    })

    F64(counts[pixel]) * ray_light + F64(clear) / F64(sun_samples)
  })
}

// Returns a shade for each amount of light. The letters can be many times brighter than open
// sunlight, so this exposes for them as a camera would, or small ones would burn out into blobs.
pub fn expose(lights: [F64]) -> List<u8> {
  // The typical brightness of the places where the light lands, which isn't taken below open sun.
  exposure = max(1.0, math.dot(lights, lights) / max(1.0, math.sum(lights)))
  lights.map(
    light => u8((255.0 * (1.0 - (-light / exposure).exp())).round().to_int_clamped(0, 255))
  )
}
