import ./lettering { Lettering }
import ./transport

const side = 65  // A pixel of the wall is then 2 mm wide.

fn pixel_center(pixel: Int) -> Point { vec2(F64(pixel % side - 32), F64(32 - pixel / side)) * 2.0 }

// The light in square millimetres of open sunlight, on the pixels whose centers pass a test.
fn light_where(light: [F64], is_counted: fn(Point) -> Bool) -> F64 {
  var total = 0.0
  for pixel, amount in light {
    if is_counted(pixel_center(pixel)) { total += 4.0 * amount }
  }

  total
}

// The tile is thickest at the left of its map.
fn prism(slope: F64) -> HeightMap {
  HeightMap { side: 2, levels: [65535, 0, 65535, 0], depth_mm: slope * tile_mm }
}

test "a prism bends light toward its thick side, by Snell's law" {
  angle = F64(0.3).atan()
  bend = (1.49 * angle.sin()).asin() - angle
  spot = landing(prism(0.3), 0, 0, vec2(0.5, 0.5), vec3(0.0, 0.0, 1.0)) else panic("it's lost")
  expect (spot - vec2(bend.tan() * (300.0 - 15.0), 0.0)).length() < 1e-9
}

test "a face that's too steep lets no light out" { expect count_rays(prism(1.0)) == [0, 0, 0, 0] }

test "a flat tile casts no shadow" {
  light = light_on_wall(HeightMap { side, levels: List.filled(side * side, u16(0)), depth_mm: 1.0 })

  // A pixel gets about 26 random rays, so chance alone gives it a variance of up to 1 / 26.
  expect light.sum(amount => (amount - 1.0).powi(2)) / F64(light.size) < 1.0 / 26.0
  expect light.all(amount => amount > 0.0)
  expect light_where(light, _ => true).is_near(130.0 * 130.0, 30.0)
}

test "a lens gathers the whole tile's light at its point" {
  light = light_on_wall(HeightMap.carve([vec2(0.1, 0.2)], [0.0], side))
  focus = vec2(10.0, 20.0)

  // The far corner is too steep for small angles, and by Snell's law its rays overshoot by 18 mm.
  expect light_where(light, at => (at - focus).length() < 22.0).is_near(10_000.0, 1e-6)
  expect light_where(light, at => (at - focus).length() < 8.0) > 9500.0
  expect light[0] == 1.0
}

test "a solved tile lights its lettering, and each part of it equally" {
  solution = transport.solve(Lettering("F4\nJ").scatter(400), 1e-3, (_, _) => {})
  light = light_on_wall(HeightMap.carve(solution.points, solution.weights, side))
  spots = solution.points.map(point => point * tile_mm)
  expect light_where(light, at => spots.any(spot => (spot - at).length() < 3.0)) > 8500.0

  // Each of the 400 points gets 25 mm² of the tile.
  for (x, y) in [(-1.0, 1.0), (1.0, 1.0), (-1.0, -1.0), (1.0, -1.0)] {
    lit = light_where(light, at => 0.0 < (at.x + 1.0) * x < 47.0 and 0.0 < at.y * y < 47.0)
    points = spots.count(at => 0.0 < (at.x + 1.0) * x and 0.0 < at.y * y)
    expect lit.is_near(25.0 * F64(points), 250.0)
  }
}

test "bright letters keep their contrast" {
  peak = each(4.0, 40.0, 400.0)
  shades = expose([0.0, peak / 2.0, peak])
  expect shades[0] == 0 and shades[2] - shades[1] > 50
}

expect expose([0.0, 0.0]) == [0, 0]
