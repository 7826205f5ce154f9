// Compares the largest tile with plain versions that try every site, at a sample of cells and
// places.
import parallel
import random
import vectors { vec2 }
import /src/geometry { Point, Polygon }
import /src/lettering { Lettering }
import /src/optics { default_optics }
import /src/relief { HeightMap }
import /src/transport { Solution }

const cells = 1_000_000
const side = 4096

fn power(solution: Solution, site: Int, at: Point) -> F64 {
  (at - solution.points[site]).length_squared() - solution.weights[site]
}

fn plain_area(solution: Solution, site: Int) -> F64 {
  var cell = Polygon.whole_tile()
  for rival, point in solution.points {
    limit = power(solution, rival, vec2(0.0, 0.0)) - power(solution, site, vec2(0.0, 0.0))
    if rival != site {
      cell.cut((point - solution.points[site]) * 2.0, limit, u32(rival))
    }
  }

  cell.area()
}

// The height above some fixed level, in millimetres.
fn plain_height(solution: Solution, sample: Int) -> F64 {
  at = vec2(0.5, 0.5) - vec2(F64(sample % side), F64(sample / side)) / F64(side - 1)
  var least = F64.infinity()
  for site in 0..cells { least = min(least, power(solution, site, at)) }
  least * -10_000.0 / (2.0 * 0.49 * 300.0)
}

fn expect_same_points(scattered: [Point], solution: Solution) {
  before = Set.of(scattered.map(point => (point.x.bits(), point.y.bits())))
  after = Set.of(solution.points.map(point => (point.x.bits(), point.y.bits())))
  if before.size != cells or before != after { panic("a point was lost, repeated or moved") }
}

fn expect_plain_areas(solution: Solution, sites: [Int]) {
  for i, area in parallel.map(sites, site => plain_area(solution, site)) {
    if not (area * F64(cells)).is_near(solution.areas[sites[i]] * F64(cells), 1e-7) {
      panic("cell {sites[i]} has an area of {area}, and not {solution.areas[sites[i]]}")
    }
  }
}

fn expect_plain_heights(solution: Solution, map: HeightMap, samples: [Int]) {
  (lowest, highest) = (map.levels.find(0), map.levels.max() else 0)
  if highest < 65_500 { panic("the highest level is {highest}") }

  // That sample is itself up to half a level above the lowest point.
  floor = plain_height(solution, lowest else panic("no sample is black"))
  for i, height in parallel.map(samples, sample => plain_height(solution, sample)) {
    level = (height - floor) / map.depth_mm * 65535.0
    if not (-0.5001 < F64(map.levels[samples[i]]) - level < 1.0001) {
      panic("sample {samples[i]} is at level {map.levels[samples[i]]}, and not {level}")
    }
  }
}

fn main() {
  scattered = Lettering("Will you marry me?").scatter(cells)
  solution = transport.solve(scattered, 1e-4, (_, _) => {})
  expect_same_points(scattered, solution)

  var rng = random.new(1)
  expect_plain_areas(solution, List.filled_by(60, _ => rng.below(cells)) + [0, cells - 1])

  // The tile's corners, and both sides of the line between two bands of rows.
  edges = [0, side - 1, side * (side - 1), side * side - 1, 63 * side + 999, 64 * side + 999]
  map = HeightMap.carve(solution.diagram, solution.sites(), side, default_optics)
  expect_plain_heights(solution, map, List.filled_by(200, _ => rng.below(side * side)) + edges)
}
