import vectors { vec2 }
import ./geometry { Point }
import ./samples { Layout, Tile }

type Count = Int where 1 <= it <= 12

fn sample_place(side: Side, column: Int, row: Int) -> Point {
  vec2(0.5, 0.5) - vec2(F64(column), F64(row)) / F64(side - 1)
}

test "one cell makes a lens" {
  // A thin lens of focal length f rises r² / (2 * (n - 1) * f) from its edge to its middle.
  map = samples.carve([vec2(0.0, 0.0)], [0.0], 3)
  expect map.height_mm(0, 0) == 0.0
  expect map.height_mm(1, 1).is_near(5000.0 / (2.0 * 0.49 * 300.0), 0.001)
}

test "a lens follows the size, the distance and the index" (size: u8, distance: u8, index: u8) {
  optics = samples.optics_for(size, distance, index)
  map = samples.carve([vec2(0.1, 0.2)], [0.0], 7, optics)
  expect map.optics == optics
  expect_plain_heights(map, [vec2(0.1, 0.2)], [0.0])
}

test "the map is a mirror image of the wall, the same way up" {
  // The lens is thickest in front of its point, which is at the top right of the wall.
  map = samples.carve([vec2(0.25, 0.25)], [0.0], 5)
  expect map.levels.find_max_by(level => level) == 1 * 5 + 1
}

test "each facet slopes toward its own point" (layout: Layout, count: Count, noise: u8, seed: u16) {
  side = 24
  points = samples.points(layout, count, seed)
  weights = samples.weights(points, -20, noise, seed)
  map = samples.carve(points, weights, side)
  owners = List.filled_by(side * side, i => {
    at = sample_place(side, i % side, i / side)
    List
      .filled_by(count, site => samples.power(at, points[site], weights[site]))
      .find_min_by(power => power)
  })

  for row in 1..side - 1 {
    for column in 1..side - 1 {
      i = row * side + column
      owner = owners[i] else panic("there's a site")
      if [i - 1, i + 1, i - side, i + side].any(beside => owners[beside] != owner) { continue }
      rise = vec2(
        map.height_mm(column - 1, row) - map.height_mm(column + 1, row),
        map.height_mm(column, row - 1) - map.height_mm(column, row + 1),
      )

      slope = rise / (200.0 / F64(side - 1))
      landing_mm = sample_place(side, column, row) * 100.0 + slope * (0.49 * 300.0)
      expect (landing_mm - points[owner] * 100.0).length() < 0.05
    }
  }
}

// Tries every site at every sample.
fn expect_plain_heights(map: HeightMap, points: [Point], weights: [F64]) {
  Optics { size_mm, distance_mm, index } = map.optics
  heights = List.filled_by(map.side * map.side, i => {
    var least = F64.infinity()
    at = sample_place(map.side, i % map.side, i / map.side)
    for site, point in points { least = min(least, samples.power(at, point, weights[site])) }
    -least * size_mm.powi(2) / (2.0 * (index - 1.0) * distance_mm)
  })

  (lowest, highest) = (heights.min() else 0.0, heights.max() else 0.0)
  expect -1e-9 < map.depth_mm - (highest - lowest) < 0.001 + 1e-9
  for i, height in heights {
    expect F64(map.levels[i]).is_near((height - lowest) / map.depth_mm * 65535.0, 0.500001)
  }
}

type ManySites = Int where 1 <= it <= 40
type SmallSide = Int where 2 <= it <= 70

test "the walk finds the heights that trying every site does" (
  layout: Layout,
  count: ManySites,
  stretch: i8,
  noise: u8,
  seed: u16,
  side: SmallSide,
) {
  points = samples.points(layout, count, seed)
  weights = samples.weights(points, stretch, noise, seed)
  expect_plain_heights(samples.carve(points, weights, side), points, weights)
}

test "a message's heights are those that trying every site gives" {
  Tile { solution, map } = samples.tile_for(each("I ♥ you", "Hello"), cells: 300, side: 140)
  expect_plain_heights(map, solution.points, solution.weights)
}

test "a tile is within a level of the one that the first, plain solver made" {
  first_levels = [
    5320, 22252, 30429, 29118, 20272, 0, 35405, 40548, 47326, 46444, 37671, 29055, 52595, 57945,
    59702, 58278, 51491, 46010, 60521, 64721, 65534, 63979, 58151, 50737, 57976, 60990, 61728,
    59773, 53371, 46021, 44920, 47360, 47613, 45814, 38486, 31393,
  ]
  map = samples.tile_for("Hi there", cells: 3000, side: 6, tolerance: 1e-4).map
  expect map.depth_mm == 13.143
  for i, level in first_levels { expect (Int(map.levels[i]) - level).abs() <= 1 }
}
