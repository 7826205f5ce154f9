import ./samples { Layout }

const count = 400

// Returns weights that give equal shares, apart from a nudge to one of them.
fn nudged_weights(targets: Targets, site: Int, nudge: F64) -> List<F64> {
  var weights = samples.balanced(targets, 1e-7).weights
  weights[site] += nudge / F64(count)
  weights
}

test "a few cells that are off are mended, and the rest are left alone" {
  targets = Targets { points: samples.points(each(Layout.scattered, Layout.grid), count, 1) }
  var weights = nudged_weights(targets, each(0, 123), 5e-4)
  diagram = Diagram.cut(targets.points, weights)
  expect diagram.areas.any(area => (area * F64(count) - 1.0).abs() > 3e-4)

  changes = shifts(targets, diagram, Sites { points: targets.points, weights }, 1e-4)
    else panic("it gave up")
  expect changes.size < count / 4
  for change in changes { weights[change.site] += change.weight }
  for site in 0..count {
    expect (samples.plain_cell(targets.points, weights, site).area() * F64(count)).is_near(
      1.0,
      1.01e-4,
    )
  }
}

test "it leaves a diagram that's far off to Newton's method" {
  (points, weights) = (samples.points(:scattered, count, 1), List.filled(count, 0.0))
  expect shifts(Targets { points }, Diagram.cut(points, weights), Sites { points, weights }, 1e-4)
    is none
}
