// Adjusts a power diagram's weights until each cell has its share of the tile, by the damped Newton
// method of Kitagawa, Mérigot and Thibert. It needs a start at which no cell is empty, and shortens
// any step that would empty one.
import ./diagram { Diagram }
import ./geometry { Point }
import ./linear

const max_steps = 200
const shortest_step = 1e-9

// A rough direction does nearly as well as an exact one, for a fraction of the work.
const direction_accuracy = 0.01

// The shares are positive, and add up to 1.
pub data Targets { points: List<Point>, shares: List<F64> } where shares.size == points.size

// Some weights, and the cells that they give.
pub type Trial {
  pub readonly weights: List<F64>,
  pub readonly diagram: Diagram,
  pub readonly fit: Fit,
}

// Each of these is a fraction of a cell's share.
pub data Fit { smallest_area: F64, worst_error: F64, typical_error: F64 }

pub data Effort { steps: Int = 0, passes: Int = 0 }

pub fn Trial.new(
  targets: Targets,
  take weights: List<F64>,
  edit effort: Effort,
  earlier: read Diagram? = none,
) -> Trial {
  effort.passes += 1
  diagram = Diagram.cut(targets.points, weights, earlier)
  var smallest_area = F64.infinity(), worst_error = 0.0, squares = 0.0
  for i, cell in diagram.cells {
    ratio = cell.area / targets.shares[i]
    smallest_area = min(smallest_area, ratio)
    worst_error = max(worst_error, (ratio - 1.0).abs())
    squares += (ratio - 1.0) * (ratio - 1.0)
  }

  typical_error = (squares / F64(weights.size)).sqrt()
  Trial { weights, diagram, fit: Fit { smallest_area, worst_error, typical_error } }
}

// Steps until every cell is within the tolerance, or until no step helps. `trial.fit` says which.
pub fn balance(targets: Targets, edit trial: Trial, tolerance: F64, edit effort: Effort) {
  require trial.fit.smallest_area > 0.0

  least_area = trial.fit.smallest_area / 2.0
  var length = 1.0
  for _ in 0..max_steps {
    if trial.fit.worst_error <= tolerance { return }
    missing =
      List.filled_by(targets.shares.size, i => targets.shares[i] - trial.diagram.cells[i].area)
    direction = linear.solve(trial.diagram.rates, missing, direction_accuracy)

    // Each try costs a pass, so start near the length that worked last time.
    length = min(2.0 * length, 1.0)
    loop {
      weights = List.filled_by(direction.size, i => trial.weights[i] + length * direction[i])
      next = Trial(targets, weights, edit effort, trial.diagram)
      is_better = next.fit.typical_error <= (1.0 - length / 2.0) * trial.fit.typical_error
      if is_better and next.fit.smallest_area >= least_area {
        trial = next
        break
      }

      length /= 2.0
      if length < shortest_step { return }
    }

    effort.steps += 1
  }
}
