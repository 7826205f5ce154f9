import ./samples { Layout }

type Count = Int where 1 <= it <= 150

test "the index finds every cut that trying all the sites does" (
  layout: Layout,
  count: Count,
  stretch: i8,
  noise: u8,
  seed: u16,
  is_arranged: Bool,
) {
  var points = samples.points(layout, count, seed)
  if is_arranged { arrange(edit points) }
  weights = samples.weights(points, stretch, noise, seed)
  index = Index(points, weights)
  for site in 0..count {
    var cell = Polygon.whole_tile()
    index.cut_cell(site, edit cell)
    expect cell.extent().area
      .is_near(samples.plain_cell(points, weights, site).extent().area, 1e-11)
  }
}

test "a cell can have any number of edges" {
  var points = List.filled_by(300, i => {
    angle = (1.2 * F64(i)).to_radians()
    vec2(angle.cos(), angle.sin()) * 0.4
  })

  points.push(vec2(0.0, 0.0))
  var cell = Polygon.whole_tile()
  Index(points, List.filled(301, 0.0)).cut_cell(300, edit cell)
  expect cell.corners.size == 300
}

test "the runs are as equal as they can be, and each item is found in its own" (count: Count) {
  depth = each(0..=8)
  for run in 0..=1 << depth {
    expect run_start(run, depth, count) == run * count / (1 << depth)
  }

  for item in 0..count {
    run = run_with(item, depth, count)
    expect run_start(run, depth, count) <= item < run_start(run + 1, depth, count)
  }
}

test "arranging keeps every point" (layout: Layout, count: Count, seed: u16) {
  before = samples.points(layout, count, seed)
  var points = copy before
  arrange(edit points)
  expect points.sorted_by(point => (point.x, point.y))
    == before.sorted_by(point => (point.x, point.y))
}

test "arranging a grid makes each run of four a square" {
  var points = List.filled_by(64, i => vec2(F64(i % 8), F64(i / 8)))
  arrange(edit points)
  for run in points.chunks(4) {
    (low, high) = box_around(run, point => point)
    expect high - low == vec2(1.0, 1.0)
  }
}

test "arranging splits each run across one axis" (layout: Layout, count: Count, seed: u16) {
  var points = samples.points(layout, count, seed), parts = 1
  arrange(edit points)
  while 4 * parts < count {
    for run in 0..parts {
      [start, middle, end] =
        List.filled_by(3, k => (2 * run + k) * count / (2 * parts)) else panic("there are three")
      (_, high) = box_around(points[start..middle], point => point)
      (low, _) = box_around(points[middle..end], point => point)
      expect high.x <= low.x or high.y <= low.y
    }

    parts *= 2
  }
}
