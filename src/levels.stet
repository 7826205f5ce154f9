// Moves between coarse and fine versions of a problem.
import parallel
import vectors { Vec2, vec2 }
import ./approximate
import ./diagram { Diagram }
import ./geometry { Point, Sites, first_side }
import ./index { run_start }
import ./nearby { Search, lanes }
import ./newton { Targets, Trial }

// Merges runs of up to four neighboring points, which have to be in the order of `index.arrange`.
// The merged points are in that order too.
pub fn coarsen(fine: Targets) -> Targets {
  count = fine.points.size
  var runs = 1
  while 4 * runs < count { runs *= 2 }

  var points = List<Point>(), shares = List<F64>()
  for run in 0..runs {
    var share = 0.0, moment = vec2(0.0, 0.0)
    for i in run_start(run, runs, count)..run_start(run + 1, runs, count) {
      share += fine.shares[i]
      moment += fine.points[i] * fine.shares[i]
    }

    points.push(moment / share)
    shares.push(share)
  }

  Targets { points, shares }
}

// With less smoothing the fine cells start out uneven, and with more, those at a letter's edge
// start out too large. Anything from 0.4 to 1.5 takes about as many steps.
const smoothing = 0.8

// Planes that are this many softnesses below the highest add too little to matter.
const cutoff = 14.0

// Threads share the fine points in this many parts, each with a search of its own.
const parts = 64

// Weights for some points, and a place that should be inside each one's cell.
pub data Guess { weights: List<F64>, inside: List<Vec2<F32>> }

// Its height at a point is slope · point - drop.
type Plane { slope: Point, drop: F64 }

// Guesses weights for finer points from a coarse solution.
//
// Lifts that lie on a strictly convex function, whose slope stays inside the tile, leave no cell
// empty: the slope at a point is a place in that point's cell. Copying each weight from the nearest
// coarse point doesn't give that. So this gives each coarse point a plane, which passes through its
// lift and has its cell's centroid for a slope, and takes a soft maximum of the planes.
pub fn refine(coarse: Targets, solved: Trial, points: [Point]) -> Guess {
  require coarse.points.size >= 2, solved.fit.smallest_area > 0.0

  centroids = solved.diagram.centroids(Sites { points: coarse.points, weights: solved.weights })
  softness = smoothing * typical_drop(coarse.points, centroids, solved.diagram)
  planes = parallel.filled_by(centroids.size, i => {
    lift = (coarse.points[i].length_squared() - solved.weights[i]) / 2.0
    Plane { slope: centroids[i], drop: centroids[i].dot(coarse.points[i]) - lift }
  })

  var weights = List.filled(points.size, 0.0), inside = List.filled(points.size, Vec2<F32>.zero())
  size = max(points.size.ceil_div(parts), 256)
  parallel.each_index(points.size.ceil_div(size), part => {
    var search = Search(solved.diagram, points.size)
    soften(
      planes,
      softness,
      points,
      part * size,
      edit search,
      edit weights.chunk_up_to(part, size),
      edit inside.chunk_up_to(part, size),
    )
  })

  Guess { weights, inside }
}

// Takes the soft maximum at the points from `first` on, a family at a time. The search spreads from
// each plane that matters to one of them.
simd fn soften(
  planes: [Plane],
  softness: F64,
  points: [Point],
  first: Int,
  edit search: Search,
  edit weights: [F64],
  edit inside: [Vec2<F32>],
) {
  var start = first
  while start < first + weights.size {
    end = min(search.begin(start), first + weights.size)
    var x = [points[start].x; lanes], y = [points[start].y; lanes], top = [-F64.infinity(); lanes]
    for k, point in points[start..end] { (x[k], y[k]) = (point.x, point.y) }

    var tried = 0
    while tried < search.found.size {
      plane = planes[search.found[tried]]
      var matters: u64 = 0
      for k in 0..lanes {
        height = plane.height(x[k], y[k])
        matters |= u64(height > top[k] - cutoff * softness)
        top[k] = if height > top[k] { height } else { top[k] }
      }

      if matters != 0 { search.spread(search.found[tried]) }
      tried += 1
    }

    // Slopes are measured from one that's nearby, so that an F32 has enough digits.
    (base, scale) = (planes[search.found[0]].slope, 1.0 / (softness * F64(2).ln()))
    var total = [0.0; lanes], slope_x = [F32(0); lanes], slope_y = [F32(0); lanes]
    for node in search.found {
      plane = planes[node]
      slope = (plane.slope - base).to_f32()
      for k in 0..lanes {
        part = approximate.exp2(F32((plane.height(x[k], y[k]) - top[k]) * scale))
        total[k] += F64(part)
        (slope_x[k], slope_y[k]) =
          (part.mul_add(slope.x, slope_x[k]), part.mul_add(slope.y, slope_y[k]))
      }
    }

    for k, point in points[start..end] {
      weights[start - first + k] =
        point.length_squared() - 2.0 * (top[k] + softness * total[k].ln())
      inside[start - first + k] = base.to_f32() + vec2(slope_x[k], slope_y[k]) / F32(total[k])
    }

    start = end
  }
}

inline fn Plane.height(self, x: F64, y: F64) -> F64 {
  x.mul_add(@slope.x, y.mul_add(@slope.y, -@drop))
}

// Returns how far the planes of two close neighbors part between their points, on average.
fn typical_drop(points: [Point], centroids: [Point], diagram: Diagram) -> F64 {
  total = parallel.fold(
    points.size,
    parts,
    0.0,
    (edit total, i) => {
      var least = F64.infinity()
      for neighbor in diagram.ring(i) {
        if neighbor >= first_side { continue }
        least = min(least, (points[neighbor] - points[i]).dot(centroids[neighbor] - centroids[i]))
      }

      total += least
    },
    (edit total, take more) => { total += more },
  )

  total / F64(points.size)
}

// Moves a guess part of the way to no weights at all, where each cell holds its own point.
pub fn Guess.blend(edit self, points: [Point], fraction: F64) {
  edit weights = @weights[..]
  edit inside = @inside[..]
  parallel.each_index(points.size.ceil_div(4096), part => {
    for edit weight in weights.chunk_up_to(part, 4096) { weight *= 1.0 - fraction }
    for i, edit place in inside.chunk_up_to(part, 4096) {
      place = place.mix(points[part * 4096 + i].to_f32(), F32(fraction))
    }
  })
}
