// Adjusts a power diagram's weights until each cell has its share of the tile, by the damped Newton
// method of Kitagawa, Mérigot and Thibert. It needs a start at which no cell is empty, and shortens
// any step that would empty one.
import ./diagram { Diagram }
import ./geometry { Point, Sites }
import ./linear { Solver }

const max_steps = 200
const shortest_step = 1e-9

// A rough direction does nearly as well as an exact one, for a fraction of the work.
const direction_accuracy = 0.01

// A linear solve that takes more iterations than this needs its layers made again.
const slow_iterations = 8

// The shares are positive, and add up to 1.
pub data Targets { points: List<Point>, shares: List<F64> } where shares.size == points.size

// Some weights, and the cells that they give.
pub type Trial {
  pub readonly weights: List<F64>,
  pub readonly diagram: Diagram,
  pub readonly fit: Fit,
}

// Each of these is a fraction of a cell's share.
pub data Fit { smallest_area: F64, worst_error: F64, typical_error: F64 }

pub data Effort { steps: Int = 0, passes: Int = 0 }

fn Fit.of(areas: [F64], shares: [F64]) -> Fit {
  var smallest_area = F64.infinity(), worst_error = 0.0, squares = 0.0
  for i, area in areas {
    ratio = area / shares[i]
    smallest_area = min(smallest_area, ratio)
    worst_error = max(worst_error, (ratio - 1.0).abs())
    squares += (ratio - 1.0) * (ratio - 1.0)
  }

  Fit { smallest_area, worst_error, typical_error: (squares / F64(areas.size)).sqrt() }
}

pub fn Trial.new(targets: Targets, take weights: List<F64>, edit effort: Effort) -> Trial {
  effort.passes += 1
  diagram = Diagram.cut(targets.points, weights)
  Trial { weights, fit: Fit.of(diagram.areas, targets.shares), diagram }
}

// Cuts the cells from a guess at their neighbors. Returns none if one is empty.
pub fn Trial.from_guess(
  targets: Targets,
  take weights: List<F64>,
  take guess: Diagram?,
  edit effort: Effort,
) -> Trial? {
  effort.passes += 1
  var diagram = try guess
  if not diagram.recut(Sites { points: targets.points, weights }) { return none }
  Trial { weights, fit: Fit.of(diagram.areas, targets.shares), diagram }
}

// Adds a multiple of `direction` to the weights, and cuts the cells again. A direction is in
// average cells, and not in tiles, so that its squares aren't too small for an F32.
fn Trial.move(edit self, targets: Targets, direction: [F32], length: F64, edit effort: Effort) {
  effort.passes += 1
  scale = length / F64(@weights.size)
  @weights.parallel_chunks(4096, (start, edit weights) => {
    for i, edit weight in weights { weight += scale * F64(direction[start + i]) }
  })

  @fit = if @diagram.recut(Sites { points: targets.points, weights: @weights }) {
    Fit.of(@diagram.areas, targets.shares)
  } else {
    Fit { smallest_area: 0.0, worst_error: F64.infinity(), typical_error: F64.infinity() }
  }
}

// Steps until every cell is within the tolerance, or until no step helps. `trial.fit` says which.
pub fn balance(targets: Targets, edit trial: Trial, tolerance: F64, edit effort: Effort) {
  require trial.fit.smallest_area > 0.0

  if trial.fit.worst_error <= tolerance { return }
  least_area = trial.fit.smallest_area / 2.0
  var solver = Solver(trial.diagram.rates(Sites { points: targets.points, weights: trial.weights }))
  var length = 1.0, iterations = 0
  for step in 0..max_steps {
    if trial.fit.worst_error <= tolerance { return }
    sites = Sites { points: targets.points, weights: trial.weights }
    if iterations > slow_iterations {
      solver = Solver(trial.diagram.rates(sites))
    } else if step > 0 {
      solver.update(block => trial.diagram.block_of_rates(block, sites))
    }

    count = targets.shares.size
    iterations = solver.solve(
      count,
      i => (targets.shares[i] - trial.diagram.areas[i]) * F64(count),
      direction_accuracy,
    )
    direction = solver.answer()

    // Each try costs a pass, so start near the length that worked last time.
    length = min(2.0 * length, 1.0)
    last_error = trial.fit.typical_error
    trial.move(targets, direction, length, edit effort)
    while not (trial.fit.typical_error <= (1.0 - length / 2.0) * last_error
        and trial.fit.smallest_area >= least_area) {
      if length < 2.0 * shortest_step {
        trial.move(targets, direction, -length, edit effort)
        return
      }

      length /= 2.0
      trial.move(targets, direction, -length, edit effort)
    }

    effort.steps += 1
  }
}
