import vectors { vec2 }
import ./samples { Layout }

type Count = Int where 1 <= it <= 600

// Whether a point is in a polygon, after moving its edges out by `margin`.
fn is_inside(cell: Polygon, at: Point, margin: F64) -> Bool {
  var inside = cell.extent().area > 0.0
  cell.each_edge((from, to) => {
    edge = to - from.at
    if edge.length() > 1e-9 and edge.cross(at - from.at) < -margin * edge.length() {
      inside = false
    }
  })

  inside
}

test "the cells cover the tile, with no gaps and no overlaps" (
  layout: Layout,
  count: Count,
  stretch: i8,
  noise: u8,
  seed: u16,
) {
  var points = samples.points(layout, count, seed)
  index.arrange(edit points)
  weights = samples.weights(points, stretch, noise, seed)
  expect Diagram.cut(points, weights).total_area().is_near(1.0, 1e-11)

  // A gap and an overlap could cancel in the total, so also try places on the tile.
  tree = Index(points, weights)
  cells = List.filled_by(count, site => {
    var cell = Polygon.whole_tile()
    tree.cut_cell(site, edit cell)
    cell
  })

  for place in samples.points(:scattered, 20, seed + 2) {
    expect cells.count(cell => is_inside(cell, place / 0.9, 1e-7)) >= 1
    expect cells.count(cell => is_inside(cell, place / 0.9, -1e-7)) <= 1
  }
}

test "a heavier site takes more of the tile" {
  diagram = Diagram.cut([vec2(-0.25, 0.0), vec2(0.25, 0.0)], [0.25, 0.0])
  expect diagram.cells.map(cell => cell.area) == [0.75, 0.25]
}

test "the rates predict how a weight changes the areas" (seed: u16, which: u16) {
  (count, nudge) = (300, 1e-9)
  points = samples.points(:scattered, count, seed)
  var weights = List.filled(count, 0.0)
  before = Diagram.cut(points, weights)
  weights[Int(which) % count] = nudge
  after = Diagram.cut(points, weights)
  for i in 0..count {
    var predicted = 0.0
    for link in before.rates.row(i) {
      predicted += F64(link.strength) * (weights[i] - weights[link.to])
    }

    change = after.cells[i].area - before.cells[i].area
    expect change.is_near(predicted, 0.01 * (nudge + predicted.abs()))
  }
}

test "an earlier diagram changes nothing but the speed, even if it's far off" (
  layout: Layout,
  count: Count,
  stretch: i8,
  noise: u8,
  seed: u16,
) {
  points = samples.points(layout, count, seed)
  weights = samples.weights(points, stretch, noise, seed)
  fresh = Diagram.cut(points, weights)
  earlier = Diagram.cut(points, samples.weights(points, stretch, each(noise, 0), seed))
  hinted = Diagram.cut(points, weights, earlier)
  for i in 0..count {
    expect hinted.cells[i].area.is_near(fresh.cells[i].area, 1e-11)
    neighbors = hinted.rates.row(i).map(link => link.to)
    expect Set.of(neighbors).size == neighbors.size
  }
}
