import vectors { vec2 }
import ./lettering { Lettering }
import ./samples { Layout }

type Count = Int where 1 <= it <= 200

fn solve_quietly(points: [Point], tolerance: Tolerance) -> Solution {
  solve(points, tolerance, (_, _) => {})
}

// Measures the cells without the index.
fn expect_equal_shares(points: [Point]) {
  solution = solve_quietly(points, 1e-4)
  expect solution.points.sorted_by(p => (p.x, p.y)) == points.sorted_by(p => (p.x, p.y))
  for i in 0..points.size {
    area = samples.plain_cell(solution.points, solution.weights, i).extent().area
    expect (area * F64(points.size)).is_near(1.0, 1.0001e-4)
  }
}

test "every cell ends with its share" (layout: Layout, count: Count, seed: u16) {
  expect_equal_shares(samples.points(layout, count, seed))
}

test "every cell of a message ends with its share" (count: Count) {
  expect_equal_shares(Lettering(each("I", ". .", "I ♥ you", "Congratulations")).scatter(count))
}

test "it works from coarse to fine, in a few steps at each level" {
  var sizes = List<Int>(), most_steps = 0
  _ = solve(Lettering("Happy birthday").scatter(3000), 1e-4, (size, effort) => {
    sizes.push(size)
    most_steps = max(most_steps, effort.steps)
  })

  expect sizes == [16, 64, 256, 1024, 3000]
  expect most_steps <= 8
}

// Starts a level of two points, from a guess that gives the left one this weight.
fn start_from(weight: F64, edit effort: Effort) -> Trial? {
  targets = Targets { points: [vec2(-0.1, 0.0), vec2(0.1, 0.0)], shares: [0.5, 0.5] }
  guess = Guess { weights: [weight, 0.0], inside: targets.points.map(point => point.to_f32()) }
  blended(targets, guess, Diagram.cut([vec2(0.0, 0.0)], [0.0]), no_stretch, (0.1, 6.4), edit effort)
}

test "it doesn't start from a guess that empties a cell" {
  var effort = Effort {}
  expect start_from(9.0, edit effort) is none
  expect effort.passes > 1
}

test "it doesn't start from a cell that's all but empty" {
  var effort = Effort {}

  // After the first blend, this weight puts the edge a hair inside the rim.
  weight = (0.2 - 1e-10) / (1.0 - 0.1 / F64(2).sqrt())
  expect (start_from(weight, edit effort)?.fit.smallest_area else 0.0) > 0.01
}

test "it recovers from a guess that empties a cell, in a few steps" {
  var points = Lettering(each("Hi", "I-----------")).scatter(each(34, 1500))
  index.arrange(edit points)
  targets = Targets { points }
  var (guess, coarse) = guess_from_coarse(targets, (_, _) => {})
  var effort = Effort {}
  guess.weights[20] += each(9.0, -9.0, F64.nan())
  trial = solve_from(targets, guess, coarse, Goal { worst_error: 1e-4 }, edit effort)
  expect Solution(targets.points, trial.weights, trial.diagram, 1e-4) succeeds
  expect effort.steps <= 10
}

test "a tolerance that rounding can't meet fails to converge" {
  expect solve_quietly(samples.points(:scattered, 100, 1), 1e-17) fails :not_converged(_)
}

test "cells that overlap are refused" {
  expect solve_quietly([vec2(0.1, 0.1), vec2(0.1, 0.1)], 0.5) fails :not_covered(_)
}

test "the worst error is the one that trying every site finds" (layout: Layout, count: Count) {
  solution = solve_quietly(samples.points(layout, count, 1), 0.01)
  errors = List.filled_by(count, site => {
    (samples.plain_cell(solution.points, solution.weights, site).area() * F64(count) - 1.0).abs()
  })

  expect solution.worst_error.is_near(errors.max() else panic("there's a cell"), 1e-9)
}

test "a weight that changed after the last pass is noticed" {
  solved = solve_quietly(samples.points(:scattered, 100, 1), 1e-4)
  var weights = copy solved.weights
  expect Solution(solved.points, weights, solved.diagram, 1e-4) succeeds
  weights[7] += 1e-5
  expect Solution(solved.points, weights, solved.diagram, 1e-4) fails :not_converged(_)
  weights[7] = F64.nan()
  expect Solution(solved.points, weights, solved.diagram, 1e-4) fails :not_joined
}

test "an overlap that's too small to show in the total area is refused" {
  // The first and the third cells share a very short edge, which their rings leave out.
  points = [vec2(-0.25, -0.25), vec2(0.25, -0.25), vec2(0.25, 0.25), vec2(-0.25, 0.25)]
  weights = [each(1e-8, 1e-11), 0.0, 0.0, 0.0]
  var rings = samples.plain_rings(points, weights)
  expect Solution(points, weights, samples.diagram_with(rings), 1e-4) succeeds
  rings[0].retain(neighbor => neighbor != 2)
  rings[2].retain(neighbor => neighbor != 0)
  expect Solution(points, weights, samples.diagram_with(rings), 1e-4) fails :not_joined
}
