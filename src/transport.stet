// Shares the tile equally among target points, working from coarse to fine.
import ./diagram { Diagram }
import ./geometry { Point, Sites }
import ./index
import ./levels { Guess }
import ./newton { Effort, Goal, Targets, Trial }
import ./wrapping

// So few cells are quick to solve from no weights at all.
const coarsest_size = 32

// A coarse solution is only a starting point.
const coarse_goal = Goal { worst_error: 2.0, typical_error: 0.04 }

// A cell with less than this fraction of its share would allow only the very shortest steps.
const least_starting_area = 1e-6

// How far rounding may take the cells' total area from the tile's.
const cover_tolerance = 1e-9

// How far a cell's area may be from its share, as a fraction of that share.
pub type Tolerance = F64 where 0.0 <= it < 1.0

pub type SolveError = not_converged(worst_error: F64) | not_covered(total_area: F64)

// Only `solve` makes one of these. `diagram` has the cells that the weights give.
pub type Solution {
  pub readonly points: List<Point>,
  pub readonly weights: List<F64>,
  pub readonly diagram: Diagram,
  pub readonly worst_error: F64,
}

pub fn Solution.sites(self) -> Sites { Sites { points: @points, weights: @weights } }

// Finds weights that give each point's cell an equal share of the tile. The points have to be
// different and inside the tile, and come back in another order. `report` is told the number of
// cells in each level as it's finished, and the effort that it took.
pub fn solve(take points: List<Point>, tolerance: Tolerance, report: fn(Int, Effort)) -> Solution {
  require points.size > 0

  // There's a cell for each point, each one is within the tolerance of an equal share, and together
  // they have the tile's area.
  claim if succeeds { result.diagram.areas.size == (old points).size }
  claim if succeeds {
    every area in result.diagram.areas {
      (area / (1.0 / F64(result.diagram.areas.size)) - 1.0).abs() <= tolerance
    }
  }

  claim if succeeds { (result.diagram.total_area() - 1.0).abs() <= 1e-9 }

  count = points.size
  share = 1.0 / F64(count)
  index.arrange(edit points)
  targets = Targets { points }
  trial = solve_level(targets, Goal { worst_error: tolerance }, report)

  // The solver only proposes. These checks decide, and they refuse a NaN too.
  if trial.diagram.areas.size != count { panic("a pass cuts a cell for each point") }
  total_area = trial.diagram.total_area()
  if not ((total_area - 1.0).abs() <= cover_tolerance) { fail SolveError.not_covered(total_area) }
  worst_error = trial.fit.worst_error
  if not trial.diagram.areas.all(area => (area / share - 1.0).abs() <= tolerance) {
    fail SolveError.not_converged(worst_error)
  }

  Solution { points: targets.points, weights: trial.weights, diagram: trial.diagram, worst_error }
}

fn solve_level(targets: Targets, goal: Goal, report: fn(Int, Effort)) -> Trial {
  var effort = Effort {}
  var trial = if targets.points.size > coarsest_size {
    coarse = levels.coarsen(targets)
    solved = solve_level(coarse, coarse_goal, report)
    first_trial(targets, levels.refine(coarse, solved, targets.points), solved.diagram, edit effort)
  } else {
    Trial(targets, List.filled(targets.points.size, 0.0), edit effort)
  }

  newton.balance(targets, edit trial, goal, edit effort)
  report(targets.points.size, effort)
  trial
}

// A guess can have cells that are empty, or too thin to work with. With no weights, each cell holds
// its own point, and any blend with that thickens them all. So this blends in a little, and then
// more.
fn first_trial(targets: Targets, take guess: Guess, coarse: Diagram, edit effort: Effort) -> Trial {
  count = targets.points.size
  var blended = 0.0, blend = 0.1 / F64(count).sqrt()
  while blend < 1.0 {
    guess.blend(targets.points, (blend - blended) / (1.0 - blended))
    sites = Sites { points: targets.points, weights: guess.weights }
    rings = Diagram.guess(
      count,
      (first, size) => wrapping.guess_rings(coarse, sites, guess.inside, first, size),
    )
    trial = Trial.from_guess(targets, guess.weights, rings, edit effort)
    if (trial?.fit.smallest_area else 0.0) >= least_starting_area {
      return trial else panic("it has a fit")
    }

    (blended, blend) = (blend, 4.0 * blend)
  }

  Trial(targets, List.filled(count, 0.0), edit effort)
}
