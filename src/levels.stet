// Moves between coarse and fine versions of a problem.
import vectors { vec2 }
import ./geometry { Point, Sites, first_side }
import ./index { Index, run_start }
import ./newton { Targets, Trial }

// Merges runs of up to four neighboring points, which have to be in the order of `index.arrange`.
// The merged points are in that order too.
pub fn coarsen(fine: Targets) -> Targets {
  count = fine.points.size
  var runs = 1
  while 4 * runs < count { runs *= 2 }

  var points = List<Point>(), shares = List<F64>()
  for run in 0..runs {
    var share = 0.0, moment = vec2(0.0, 0.0)
    for i in run_start(run, runs, count)..run_start(run + 1, runs, count) {
      share += fine.shares[i]
      moment += fine.points[i] * fine.shares[i]
    }

    points.push(moment / share)
    shares.push(share)
  }

  Targets { points, shares }
}

// With less smoothing the fine cells start out uneven, and with more, those at a letter's edge
// start out too large. Anything from 0.4 to 1.5 takes about as many steps.
const smoothing = 0.8

// Planes that are this many softnesses below the highest add too little to matter.
const cutoff = 14.0

// Guesses weights for finer points from a coarse solution.
//
// Lifts that lie on a strictly convex function, whose slope stays inside the tile, leave no cell
// empty: the slope at a point is a place in that point's cell. Copying each weight from the nearest
// coarse point doesn't give that. So this gives each coarse point a plane, which passes through its
// lift and has its cell's centroid for a slope, and takes a soft maximum of the planes.
pub fn refine(coarse: Targets, solved: Trial, points: [Point]) -> List<F64> {
  require coarse.points.size >= 2, solved.fit.smallest_area > 0.0

  centroids = solved.diagram.centroids(Sites { points: coarse.points, weights: solved.weights })
  softness = smoothing * typical_drop(coarse.points, centroids, solved)

  // The planes are the scores of another power diagram, whose sites are the centroids.
  planes = Index(centroids, List.filled_by(centroids.size, i => {
    (centroids[i] - coarse.points[i]).length_squared() - solved.weights[i]
  }))

  var weights = List.filled(points.size, 0.0)
  weights.parallel_chunks(256, (start, edit batch) => {
    var highest = 0, scores = List<F64>()
    for i, edit weight in batch {
      point = points[start + i]
      highest = planes.owner(point, highest)
      top = planes.score(highest, point)
      planes.scores_above(point, top - cutoff * softness, edit scores)
      var total = 0.0
      for score in scores { total += ((score - top) / softness).exp() }
      weight = point.length_squared() - 2.0 * (top + softness * total.ln())
    }
  })

  weights
}

// Returns how far the planes of two close neighbors part between their points, on average.
fn typical_drop(points: [Point], centroids: [Point], solved: Trial) -> F64 {
  var total = 0.0
  for i, point in points {
    var least = F64.infinity()
    for neighbor in solved.diagram.ring(i) {
      if neighbor >= first_side { continue }
      least = min(least, (points[neighbor] - point).dot(centroids[neighbor] - centroids[i]))
    }

    total += least
  }

  total / F64(points.size)
}
