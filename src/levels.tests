import ./lettering { Lettering }
import ./newton { Effort }

type Count = Int where 1 <= it <= 300

fn targets_for(message: Str, count: Int) -> Targets {
  var points = Lettering(message).scatter(count)
  index.arrange(edit points)
  Targets { points, shares: List.filled(count, 1.0 / F64(count)) }
}

fn center_of_light(targets: Targets) -> Point {
  var center = vec2(0.0, 0.0)
  for i, point in targets.points { center += point * targets.shares[i] }
  center
}

test "coarsening keeps all the light, and its center" (count: Count) {
  fine = targets_for("Hi", count)
  coarse = coarsen(fine)
  expect count <= 4 * coarse.points.size and coarse.points.size <= count.ceil_div(2)
  expect coarse.shares.sum().is_near(1.0, 1e-12)
  expect (center_of_light(coarse) - center_of_light(fine)).length() < 1e-12
}

test "a refined guess leaves no cell empty, and is far closer than no weights" {
  fine = targets_for(each("Hi", "I love you", ". ."), 1000)
  coarse = coarsen(fine)
  var effort = Effort {}
  var solved = Trial(coarse, List.filled(coarse.points.size, 0.0), edit effort)
  newton.balance(coarse, edit solved, 0.01, edit effort)

  guessed = Trial(fine, refine(coarse, solved, fine.points), edit effort).fit
  unweighted = Trial(fine, List.filled(1000, 0.0), edit effort).fit
  expect guessed.smallest_area > 0.001
  expect guessed.typical_error < unweighted.typical_error / 3.0
}
