// Adjusts a power diagram's weights until each cell has its share of the tile, by the damped Newton
// method of Kitagawa, Mérigot and Thibert. It needs a start at which no cell is empty, and shortens
// any step that would empty one.
import math
import parallel
import ./diagram { Diagram }
import ./geometry { Point, Sites }
import ./linear { Solver }
import ./polish

const chunk_size = 2048
const max_steps = 200
const shortest_step = 1e-9

// A step misses by about this fraction for each unit of the typical error, since areas aren't
// linear in the weights. So its direction needn't be any more exact.
const curvature = 0.5
const roughest_direction = 0.1
const finest_direction = 0.002

// Steps that have to be shortened to less than `short_step` are decided by the smallest cells,
// which need a direction this exact.
const short_step = 0.5
const careful_direction = 0.01

// A linear solve that takes more iterations than this needs its layers made again.
const slow_iterations = 10

// The shares are positive, and add up to 1. With none, they're all equal.
pub data Targets { points: List<Point>, shares: List<F64>? = none }
  where (shares?.size else points.size) == points.size

pub inline fn Targets.share(self, site: Int) -> F64 {
  if @shares is some(shares) { shares[site] } else { 1.0 / F64(@points.size) }
}

// How far the cells may end from their shares, as fractions of those.
pub data Goal { worst_error: F64, typical_error: F64 = F64.infinity() }

// Some weights, and the cells that they give.
pub type Trial {
  pub readonly weights: List<F64>,
  pub readonly diagram: Diagram,
  pub readonly fit: Fit,
}

// Each of these is a fraction of a cell's share.
pub data Fit { smallest_area: F64, worst_error: F64, typical_error: F64 }

pub data Effort { steps: Int = 0, passes: Int = 0 }

fn Fit.of(areas: [F64], targets: Targets) -> Fit {
  parts = parallel.filled_by(areas.size.ceil_div(chunk_size), k => {
    var ratios = List.filled(areas.chunk_up_to(k, chunk_size).size, 0.0)
    summarize(areas.chunk_up_to(k, chunk_size), targets, k * chunk_size, edit ratios)
  })

  var smallest_area = F64.infinity(), worst_error = 0.0, squares = 0.0
  for (least, most, more_squares) in parts {
    smallest_area = min(smallest_area, 1.0 + least)
    worst_error = max(worst_error, max(-least, most))
    squares += more_squares
  }

  Fit { smallest_area, worst_error, typical_error: (squares / F64(areas.size)).sqrt() }
}

// Returns the least and the most of some cells' errors, and the sum of their squares.
simd fn summarize(
  areas: [F64],
  targets: Targets,
  first: Int,
  edit errors: [F64],
) -> (F64, F64, F64) {
  require errors.size == areas.size

  if targets.shares is some(shares) {
    for i, share in shares[first..first + areas.size] { errors[i] = areas[i] / share - 1.0 }
  } else {
    share = targets.share(0)
    for i, area in areas { errors[i] = area / share - 1.0 }
  }

  (errors.min() else 0.0, errors.max() else 0.0, math.dot(errors, errors))
}

fn Fit.meets(self, goal: Goal) -> Bool {
  @worst_error <= goal.worst_error and @typical_error <= goal.typical_error
}

pub fn Trial.new(targets: Targets, take weights: List<F64>, edit effort: Effort) -> Trial {
  effort.passes += 1
  diagram = Diagram.cut(targets.points, weights)
  Trial { weights, fit: Fit.of(diagram.areas, targets), diagram }
}

// Cuts the cells from a guess at their neighbors. Returns none if one is empty.
pub fn Trial.from_guess(
  targets: Targets,
  take weights: List<F64>,
  take guess: Diagram?,
  edit effort: Effort,
) -> Trial? {
  effort.passes += 1
  var diagram = try guess
  if not diagram.recut(Sites { points: targets.points, weights }) { return none }
  Trial { weights, fit: Fit.of(diagram.areas, targets), diagram }
}

pub inline fn Trial.sites(self, targets: Targets) -> Sites {
  Sites { points: targets.points, weights: @weights }
}

// Adds a multiple of `direction` to the weights, and cuts the cells again. A direction is in
// average cells, and not in tiles, so that its squares aren't too small for an F32.
fn Trial.move(edit self, targets: Targets, direction: [F32], length: F64, edit effort: Effort) {
  scale = length / F64(@weights.size)
  @weights.parallel_chunks(chunk_size, (start, edit weights) => {
    for i, edit weight in weights { weight += scale * F64(direction[start + i]) }
  })

  @recut(targets, edit effort)
}

fn Trial.recut(edit self, targets: Targets, edit effort: Effort) {
  effort.passes += 1
  @fit = if @diagram.recut(Sites { points: targets.points, weights: @weights }) {
    Fit.of(@diagram.areas, targets)
  } else {
    Fit { smallest_area: 0.0, worst_error: F64.infinity(), typical_error: F64.infinity() }
  }
}

// Steps until the cells meet the goal, or until no step helps. `trial.fit` says which.
pub fn balance(targets: Targets, edit trial: Trial, goal: Goal, edit effort: Effort) {
  require trial.fit.smallest_area > 0.0

  if trial.fit.meets(goal) { return }
  (count, least_area) = (targets.points.size, trial.fit.smallest_area / 2.0)
  var solver = Solver(trial.diagram.rates(trial.sites(targets)))
  var longest = 1.0, needs_care = false, iterations = 0
  for step in 0..max_steps {
    while not trial.fit.meets(goal) and trial.polish(targets, goal, least_area, edit effort) {}
    if trial.fit.meets(goal) { return }
    if iterations > slow_iterations {
      solver = Solver(trial.diagram.rates(trial.sites(targets)))
    } else if step > 0 {
      solver.update(block => trial.diagram.block_of_rates(block, trial.sites(targets)))
    }

    accuracy = if needs_care { careful_direction } else { accuracy_for(trial.fit, goal) }
    iterations =
      solver.solve(count, i => (targets.share(i) - trial.diagram.areas[i]) * F64(count), accuracy)
    length = trial.step(targets, solver.answer(), longest, least_area, edit effort)
    if length > 0.0 {
      // Each try costs a pass, so the next step starts near the length that worked.
      (longest, needs_care) = (min(2.0 * length, 1.0), length < short_step)
    } else {
      // Nothing helped. If the direction was rough, a careful one still might.
      if accuracy <= careful_direction { return }
      (longest, needs_care) = (short_step, true)
    }
  }
}

// Mends the few cells that miss the goal, if it's that close. Returns whether that helped.
fn Trial.polish(
  edit self,
  targets: Targets,
  goal: Goal,
  least_area: F64,
  edit effort: Effort,
) -> Bool {
  if not (@fit.typical_error < goal.worst_error and @fit.typical_error <= goal.typical_error) {
    return false
  }

  shifts =
    polish.shifts(targets, @diagram, @sites(targets), 0.9 * goal.worst_error) else return false
  last_error = @fit.worst_error
  for shift in shifts { @weights[shift.site] += shift.weight }
  @recut(targets, edit effort)
  if @fit.worst_error <= max(last_error / 2.0, goal.worst_error)
      and @fit.smallest_area >= least_area {
    effort.steps += 1
    return true
  }

  for shift in shifts { @weights[shift.site] -= shift.weight }
  @recut(targets, edit effort)
  false
}

fn accuracy_for(fit: Fit, goal: Goal) -> F64 {
  enough = min(goal.worst_error / 10.0, goal.typical_error / 2.0) / fit.typical_error
  max(curvature * fit.typical_error, enough).clamp(finest_direction, roughest_direction)
}

// Moves along a direction by `longest`, or by half as far, and so on, until that helps and leaves
// each cell `least_area` of its share. Returns how far it went, which is 0 if nothing helped.
fn Trial.step(
  edit self,
  targets: Targets,
  direction: [F32],
  longest: F64,
  least_area: F64,
  edit effort: Effort,
) -> F64 {
  last_error = @fit.typical_error
  var length = longest
  @move(targets, direction, length, edit effort)
  while length >= shortest_step {
    if @fit.typical_error <= (1.0 - length / 2.0) * last_error
        and @fit.smallest_area >= least_area {
      effort.steps += 1
      return length
    }

    length /= 2.0
    @move(targets, direction, -length, edit effort)
  }

  @move(targets, direction, -length, edit effort)
  0.0
}
