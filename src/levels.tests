import ./index
import ./lettering { Lettering }
import ./neighbors
import ./newton { Effort }
import ./samples

type Count = Int where 1 <= it <= 300

fn targets_for(message: Str, count: Int) -> Targets {
  var points = Lettering(message).scatter(count)
  index.arrange(edit points)
  Targets { points, shares: List.filled(count, 1.0 / F64(count)) }
}

fn center_of_light(targets: Targets) -> Point {
  var center = vec2(0.0, 0.0)
  for i, point in targets.points { center += point * targets.share(i) }
  center
}

test "coarsening keeps all the light, and its center" (count: Count) {
  fine = targets_for("Hi", count)
  coarse = coarsen(fine)
  expect count <= 4 * coarse.points.size and coarse.points.size <= count.ceil_div(2)
  expect (coarse.shares else []).sum().is_near(1.0, 1e-12)
  expect (center_of_light(coarse) - center_of_light(fine)).length() < 1e-12
}

// A message's points, and a rough solution of the level that's next coarser.
data Levels { fine: Targets, coarse: Targets, solved: Trial }

fn Levels.new(message: Str, count: Int) -> Levels {
  fine = targets_for(message, count)
  coarse = coarsen(fine)
  Levels { solved: samples.balanced(coarse, 0.01), fine, coarse }
}

// Takes the soft maximum of every plane, with no search.
fn plain_refine(coarse: Targets, solved: Trial, points: [Point], softness: F64) -> List<F64> {
  centroids = List.filled_by(coarse.points.size, i => {
    samples.plain_cell(coarse.points, solved.weights, i).extent().centroid else panic("it's empty")
  })

  points.map(point => {
    heights = List.filled_by(centroids.size, i => {
      own = coarse.points[i]
      (own.length_squared() - solved.weights[i]) / 2.0 + centroids[i].dot(point - own)
    })

    top = heights.max() else panic("there's a plane")
    total = heights.sum(height => ((height - top) / softness).exp())
    point.length_squared() - 2.0 * (top + softness * total.ln())
  })
}

// `tolerance` is a fraction of the softness.
fn Levels.expect_plain_guess(
  self,
  make_guess: fn(Targets, Trial, [Point]) -> Guess,
  points: [Point],
  tolerance: F64,
) {
  softness = Surface(@coarse, @solved).softness
  guess = make_guess(@coarse, @solved, points)
  for i, weight in plain_refine(@coarse, @solved, points, softness) {
    expect guess.weights[i].is_near(weight, tolerance * softness)
  }
}

test "the search finds the planes that matter" {
  levels = Levels(each("Hi", "I love you", ". ."), each(300, 500))
  levels.expect_plain_guess(refine, levels.fine.points, 0.01)
}

test "the search climbs to the highest plane from far away" {
  // Each family starts from nodes in another part of the message.
  levels = Levels("I love you", 1000)
  levels.expect_plain_guess(refine, levels.fine.points.reversed(), 0.01)
}

test "the careful search finds every plane that has any say, from anywhere" {
  levels = Levels(each("Hi", "I love you", ". ."), 500)
  levels.expect_plain_guess(refine_carefully, levels.fine.points.reversed(), 1e-6)
}

test "after a whole blend, each cell holds its stretched place" {
  points = targets_for(each("Hi", "I" + "-".repeat(300)), 60).points
  var guess = Guess { weights: List.filled(60, 5.0), inside: List.filled(60, Vec2<F32>.zero()) }
  guess.blend(points, Stretch.to_fit(points), 1.0)
  sites = Sites { points, weights: guess.weights }
  for site, place in guess.inside {
    expect List
        .filled_by(60, rival => sites.power(rival, place.to_f64()))
        .find_min_by(power => power)
      == site
  }

  (low, high) = box_around(guess.inside, place => place.to_f64())
  expect (low + vec2(0.45, 0.45)).length() < 1e-6 and (high - vec2(0.45, 0.45)).length() < 1e-6
}

test "the hulls give nearly every cell's neighbors, and the first pass finds the rest" {
  Levels { fine, coarse, solved } = Levels(each("Hi", "Congratulations"), 1000)
  guess = refine(coarse, solved, fine.points)
  sites = Sites { points: fine.points, weights: guess.weights }
  var diagram = Diagram.guess(1000, (first, size) => {
    neighbors.guess_rings(solved.diagram, sites, guess.inside, first, size)
  }) else panic("a cell is empty")

  searched = Diagram.cut(fine.points, guess.weights)
  is_right = List.filled_by(1000, i => Set.of(diagram.ring(i)) == Set.of(searched.ring(i)))
  expect is_right.count(right => right) > 700
  expect diagram.recut(sites)
  for i in 0..1000 { expect Set.of(diagram.ring(i)) == Set.of(searched.ring(i)) }
}

test "a refined guess leaves no cell empty, and is far closer than no weights" {
  Levels { fine, coarse, solved } = Levels(each("Hi", "I love you", ". ."), 1000)
  var effort = Effort {}
  guessed = Trial(fine, refine(coarse, solved, fine.points).weights, edit effort).fit
  unweighted = Trial(fine, List.filled(1000, 0.0), edit effort).fit
  expect guessed.smallest_area > 0.001
  expect guessed.typical_error < unweighted.typical_error / 3.0
}
