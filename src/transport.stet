// Shares the tile equally among target points, working from coarse to fine.
import math
import parallel
import ./audit
import ./diagram { Diagram }
import ./geometry { Point, Sites }
import ./index
import ./levels { Guess, Stretch, no_stretch }
import ./neighbors
import ./newton { Effort, Goal, Targets, Trial }

// So few cells are quick to solve from no weights at all.
const coarsest_size = 32

// A coarse solution is only a starting point.
const coarse_goal = Goal { worst_error: 2.0, typical_error: 0.04 }

// A cell with less than this fraction of its share would allow only the very shortest steps.
const least_starting_area = 1e-6

// The blends to try, in widths of an average cell. Each is four times the last. A guess that needs
// more than the quick ones has more wrong with it than rounding.
const first_quick_blend = 0.1
const first_careful_blend = 6.4

// A level that stops with a cell this far off its share was stopped by its start, and not by
// rounding.
const stalled_error = 0.01

// How far rounding may take the cells' total area from the tile's.
const cover_tolerance = 1e-9

// How far a cell's area may be from its share, as a fraction of that share.
pub type Tolerance = F64 where 0.0 <= it < 1.0

pub type SolveError = not_converged(worst_error: F64) | not_covered(total_area: F64) | not_joined

// Points and weights whose cells have passed the audit. `diagram` has their rings.
pub type Solution {
  pub readonly points: List<Point>,
  pub readonly weights: List<F64>,
  pub readonly diagram: Diagram,
  pub readonly areas: List<F64>,
  pub readonly tolerance: Tolerance,
  pub readonly worst_error: F64,
}
  // Each point has a cell that meets its neighbors, and its area was measured with these weights.
  claim @areas.size == @points.size
  claim every site, area in @areas {
    audit.cell_area(Sites { points: @points, weights: @weights }, @diagram, site) is some(measured)
      and identical(measured, area)
  }
  // Together they have the tile's area.
  claim (total_of(@areas) - 1.0).abs() <= 1e-9
  // The worst error is that of a real cell, none is worse, and it's within the tolerance.
  claim any area in @areas { (area * F64(@points.size) - 1.0).abs() == @worst_error }
  claim every area in @areas { (area * F64(@points.size) - 1.0).abs() <= @worst_error }
  claim @worst_error <= @tolerance

pub fn Solution.sites(self) -> Sites { Sites { points: @points, weights: @weights } }

fn total_of(areas: [F64]) -> F64 { math.sum(areas) }

fn worst_error_of(areas: [F64]) -> F64 {
  require areas.size > 0

  claim result.is_nan() or every area in areas { error_of(area, areas.size) <= result }
  claim result.is_nan() or any area in areas { error_of(area, areas.size) == result }

  var worst = error_of(areas[0], areas.size)
  for area in areas {
    error = error_of(area, areas.size)
    if error > worst or error.is_nan() { worst = error }
  }

  worst
}

// How far an area is from an equal share of the tile, as a fraction of that share.
inline fn error_of(area: F64, cells: Int) -> F64 { (area * F64(cells) - 1.0).abs() }

// The solver only proposes. These checks decide, and they refuse a NaN too.
pub fn Solution.new(
  take points: List<Point>,
  take weights: List<F64>,
  take diagram: Diagram,
  tolerance: Tolerance,
) -> Solution {
  require points.size > 0

  claim if succeeds {
    identical(result.points, old points) and result.tolerance == tolerance
  }

  (sites, count) = (Sites { points, weights }, points.size)
  areas = parallel.filled_by(count, site => audit.cell_area(sites, diagram, site) else 0.0)
  if areas.has(0.0) { fail SolveError.not_joined }
  total_area = total_of(areas)
  if not ((total_area - 1.0).abs() <= cover_tolerance) { fail SolveError.not_covered(total_area) }
  worst_error = worst_error_of(areas)
  if not (worst_error <= tolerance) { fail SolveError.not_converged(worst_error) }
  Solution { points, weights, diagram, areas, tolerance, worst_error }
}

// Finds weights that give each point's cell an equal share of the tile. The points have to be
// different and inside the tile, and come back in another order. `report` is told the number of
// cells in each level as it's finished, and the effort that it took.
pub fn solve(take points: List<Point>, tolerance: Tolerance, report: fn(Int, Effort)) -> Solution {
  require points.size > 0

  claim if succeeds {
    result.points.size == (old points).size and result.tolerance == tolerance
  }

  // It doesn't blame a cell that's within the tolerance.
  claim if fails SolveError.not_converged(worst_error) { not (worst_error <= tolerance) }

  index.arrange(edit points)
  targets = Targets { points }
  trial = solve_level(targets, Goal { worst_error: tolerance }, report)
  Solution(targets.points, trial.weights, trial.diagram, tolerance)
}

fn solve_level(targets: Targets, goal: Goal, report: fn(Int, Effort)) -> Trial {
  var effort = Effort {}
  trial = if targets.points.size > coarsest_size {
    (guess, coarse) = guess_from_coarse(targets, report)
    solve_from(targets, guess, coarse, goal, edit effort)
  } else {
    balanced(targets, unweighted(targets, edit effort), goal, edit effort)
  }

  report(targets.points.size, effort)
  trial
}

// Solves the next coarser level, and returns a guess from it, and its cells. The points have to be
// in the order of `index.arrange`.
pub fn guess_from_coarse(targets: Targets, report: fn(Int, Effort)) -> (Guess, Diagram) {
  coarse = levels.coarsen(targets)
  solved = solve_level(coarse, coarse_goal, report)
  (levels.refine(coarse, solved, targets.points), solved.diagram)
}

// Newton's method stalls if a million cells start far from their shares, so a bad guess is made
// again, and not blended away.
pub fn solve_from(
  targets: Targets,
  take guess: Guess,
  take coarse: Diagram,
  goal: Goal,
  edit effort: Effort,
) -> Trial {
  blends = (first_quick_blend, first_careful_blend)
  if take blended(targets, guess, coarse, no_stretch, blends, edit effort) is some(start) {
    trial = balanced(targets, start, goal, edit effort)
    if trial.fit.worst_error <= max(goal.worst_error, stalled_error) { return trial }
  }

  balanced(targets, careful_start(targets, edit effort), goal, edit effort)
}

// This solves the coarse level again, since keeping it would take memory in every run.
fn careful_start(targets: Targets, edit effort: Effort) -> Trial {
  coarse = levels.coarsen(targets)
  solved = solve_level(coarse, coarse_goal, (_, _) => {})
  guess = levels.refine_carefully(coarse, solved, targets.points)

  // Without the stretch, a blend would hardly thicken the cells of a message that's nearly a line.
  stretch = Stretch.to_fit(targets.points)
  blends = (first_careful_blend, F64.infinity())
  blended(targets, guess, solved.diagram, stretch, blends, edit effort)
    else unweighted(targets, edit effort)
}

fn unweighted(targets: Targets, edit effort: Effort) -> Trial {
  Trial(targets, List.filled(targets.points.size, 0.0), edit effort)
}

fn balanced(targets: Targets, take trial: Trial, goal: Goal, edit effort: Effort) -> Trial {
  newton.balance(targets, edit trial, goal, edit effort)
  trial
}

// A guess can have cells that are empty, or too thin to work with. At a stretch's own weights each
// cell holds a place, and any blend with those thickens them all. So this blends in a little, and
// then more, from the first of `widths` to just short of the second.
fn blended(
  targets: Targets,
  take guess: Guess,
  take coarse: Diagram,
  stretch: Stretch,
  widths: (F64, F64),
  edit effort: Effort,
) -> Trial? {
  count = targets.points.size
  var done = 0.0, blend = widths.0 / F64(count).sqrt()
  while blend < min(widths.1 / F64(count).sqrt(), 1.0) {
    guess.blend(targets.points, stretch, (blend - done) / (1.0 - done))
    sites = Sites { points: targets.points, weights: guess.weights }
    rings = Diagram.guess(
      count,
      (first, size) => neighbors.guess_rings(coarse, sites, guess.inside, first, size),
    )
    trial = Trial.from_guess(targets, guess.weights, rings, edit effort)
    if (trial?.fit.smallest_area else 0.0) >= least_starting_area { return trial }
    (done, blend) = (blend, 4.0 * blend)
  }

  none
}
