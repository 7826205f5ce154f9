// Forces the solver onto the paths that ordinary messages don't take, at full size and on real
// threads.
import cores
import /src/diagram { Diagram }
import /src/index
import /src/lettering { Lettering }
import /src/levels
import /src/newton { Effort, Goal, Targets }
import /src/rings { Rings }
import /src/transport { Solution }

// The last level's guess is spoiled for one family of points, as a fault in the quick search once
// did. Blending that away left a million cells too far off to converge.
fn solve_from_spoiled_guess(count: Size) -> Solution {
  var points = Lettering("WWW..").scatter(count)
  index.arrange(edit points)
  targets = Targets { points }
  var (guess, coarse) = transport.guess_from_coarse(targets, (_, _) => {})
  var effort = Effort {}
  for site in 1600..1616 { guess.weights[site] += 3000.0 / F64(count) }
  goal = Goal { worst_error: 1e-4 }
  trial = transport.solve_from(targets, guess, coarse, goal, edit effort)
  if effort.steps > 12 { panic("{count} cells took {effort.steps} steps") }
  Solution(targets.points, trial.weights, trial.diagram, 1e-4)
}

// A pass that knows no neighbors has to search the index for every cell.
fn cut_by_searching(solution: Solution) -> Solution {
  var diagram =
    Diagram.guess(solution.points.size, (_, size) => Rings(size)) else panic("it didn't give up")
  if not diagram.recut(solution.sites()) { panic("a cell is empty") }
  Solution(solution.points, solution.weights, diagram, 1e-4)
}

// This is enough cells for patches of the largest size.
fn fallback_results() -> List<u64> {
  solved = solve_from_spoiled_guess(140_000)
  searched = cut_by_searching(solved)
  (solved.weights + searched.diagram.areas + searched.areas).map(number => number.bits())
}

fn main() {
  _ = cut_by_searching(solve_from_spoiled_guess(1_000_000))

  // The limit can only be lowered.
  on_all = fallback_results()
  for threads in [3, 1] {
    cores.at_most(threads)
    if fallback_results() != on_all { panic("the results differ on {threads} threads") }
  }
}
