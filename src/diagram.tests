import vectors { vec2 }
import ./geometry { Polygon }
import ./samples { Layout }

type Count = Int where 1 <= it <= 600

// Whether a point is in a polygon, after moving its edges out by `margin`.
fn is_inside(cell: Polygon, at: Point, margin: F64) -> Bool {
  var inside = cell.extent().area > 0.0
  cell.each_edge((from, to) => {
    edge = to - from.at
    if edge.length() > 1e-9 and edge.cross(at - from.at) < -margin * edge.length() {
      inside = false
    }
  })

  inside
}

test "the cells cover the tile, with no gaps and no overlaps" (
  layout: Layout,
  count: Count,
  stretch: i8,
  noise: u8,
  seed: u16,
) {
  var points = samples.points(layout, count, seed)
  index.arrange(edit points)
  weights = samples.weights(points, stretch, noise, seed)
  expect Diagram.cut(points, weights).total_area().is_near(1.0, 1e-11)

  // A gap and an overlap could cancel in the total, so also try places on the tile.
  tree = Index(points, weights)
  cells = List.filled_by(count, site => {
    var cell = Polygon.whole_tile()
    tree.cut_cell(site, edit cell)
    cell
  })

  for place in samples.points(:scattered, 20, seed + 2) {
    expect cells.count(cell => is_inside(cell, place / 0.9, 1e-7)) >= 1
    expect cells.count(cell => is_inside(cell, place / 0.9, -1e-7)) <= 1
  }
}

test "a heavier site takes more of the tile" {
  diagram = Diagram.cut([vec2(-0.25, 0.0), vec2(0.25, 0.0)], [0.25, 0.0])
  expect diagram.areas == [0.75, 0.25]
}

test "the rates predict how a weight changes the areas" (seed: u16, which: u16) {
  (count, nudge) = (300, 1e-9)
  points = samples.points(:scattered, count, seed)
  var weights = List.filled(count, 0.0)
  before = Diagram.cut(points, weights)
  rates = before.rates(Sites { points, weights })
  weights[Int(which) % count] = nudge
  after = Diagram.cut(points, weights)
  for i, predicted in samples.product(rates, weights) {
    change = after.areas[i] - before.areas[i]
    expect change.is_near(predicted, 0.01 * (nudge + predicted.abs()))
  }
}

test "an earlier diagram changes nothing but the speed, even if it's far off" (
  layout: Layout,
  count: Count,
  stretch: i8,
  noise: u8,
  seed: u16,
) {
  points = samples.points(layout, count, seed)
  weights = samples.weights(points, stretch, noise, seed)
  fresh = Diagram.cut(points, weights)
  var hinted = Diagram.cut(points, samples.weights(points, stretch, each(noise, 0), seed))
  if not hinted.recut(Sites { points, weights }) {
    expect fresh.areas.any(area => area < 1e-11)
    return
  }

  for i in 0..count {
    expect hinted.areas[i].is_near(fresh.areas[i], 1e-11)
    expect Set.of(hinted.ring(i)).size == hinted.ring(i).size
  }
}

test "tips alone keep the cells right as the weights change" (count: Count, seed: u16) {
  var points = samples.points(:scattered, count, seed)
  index.arrange(edit points)
  var diagram = Diagram.cut(points, List.filled(count, 0.0))

  // These weights stretch the diagram along one axis, which changes many edges and empties no cell.
  for stretch in [0.1, 0.5, 0.9, 0.0] {
    weights = points.map(point => stretch * point.x * point.x)
    expect diagram.recut(Sites { points, weights }) and diagram.rings_agree
    for i in 0..count by 7 {
      expect diagram.areas[i].is_near(samples.plain_cell(points, weights, i).area(), 1e-11)
    }
  }
}

test "a pass that found an empty cell doesn't spoil the next" {
  points = samples.points(:scattered, 300, 1)
  var weights = List.filled(300, 0.0), diagram = Diagram.cut(points, weights)
  before = copy diagram.areas
  weights[7] = 0.05
  expect not diagram.recut(Sites { points, weights })
  weights[7] = 0.0
  expect diagram.recut(Sites { points, weights })
  for i, area in before { expect diagram.areas[i].is_near(area, 1e-14) }
}

test "the index finds the neighbors that no tip can" {
  points = samples.points(:scattered, 200, 1)
  weights = List.filled(200, 0.0)
  var diagram = samples.diagram_with(List.filled(200, List<u32>()))
  expect diagram.recut(Sites { points, weights })
  for i, area in diagram.areas {
    expect area.is_near(samples.plain_cell(points, weights, i).area(), 1e-11)
  }
}

test "a cell that nobody lists finds its way from the far side of the tile" {
  var points = samples.points(:scattered, 600, 1)
  index.arrange(edit points)
  (weights, lost) = (List.filled(600, 0.0), 599)
  sites = Sites { points, weights }
  others = Diagram.cut(points[..lost], weights[..lost])
  var rings = List.filled_by(lost, site => others.ring(site).list())
  rings.push([0])
  var diagram = samples.diagram_with(rings)
  expect diagram.recut(sites) and diagram.rings_agree
  expect diagram.areas[lost].is_near(samples.plain_cell(points, weights, lost).area(), 1e-11)
}
