import vectors { vec2 }
import ./samples { Layout }

type Count = Int where 1 <= it <= 60

test "every cell gets its share, even if the shares differ" (
  layout: Layout,
  count: Count,
  seed: u16,
) {
  parts = List.filled_by(count, i => 1 + i % 3)
  total = F64(parts.sum())
  targets = Targets {
    points: samples.points(layout, count, seed),
    shares: parts.map(part => F64(part) / total),
  }

  trial = samples.balanced(targets, 1e-6)
  for i in 0..count {
    share = targets.share(i)
    area = samples.plain_cell(targets.points, trial.weights, i).extent().area
    expect area.is_near(share, 1.01e-6 * share)
  }
}

test "two sites split the tile where their shares say" {
  targets = Targets { points: [vec2(0.1, 0.0), vec2(0.3, 0.0)], shares: [0.25, 0.75] }
  trial = samples.balanced(targets, 1e-9)
  left =
    samples.plain_cell(targets.points, trial.weights, 0).extent().centroid else panic("it's empty")
  expect left.x.is_near(-0.375, 1e-9)
}

test "it stops when rounding is all that's left" {
  targets = Targets { points: samples.points(:scattered, 50, 1), shares: List.filled(50, 0.02) }
  expect 0.0 < samples.balanced(targets, 0.0).fit.worst_error < 1e-12
}
