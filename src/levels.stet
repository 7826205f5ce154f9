// Moves between coarse and fine versions of a problem.
import math
import parallel
import vectors { Vec2, vec2 }
import ./approximate
import ./diagram { Diagram }
import ./geometry { Point, Sites, first_side }
import ./index { Index, box_around, run_start }
import ./nearby { Search, lanes }
import ./newton { Targets, Trial }
import ./patch { Workbench }

// Merges runs of up to four neighboring points, which have to be in the order of `index.arrange`.
// The merged points are in that order too.
pub fn coarsen(fine: Targets) -> Targets {
  count = fine.points.size
  var runs = 1
  while 4 * runs < count { runs *= 2 }

  var points = List.filled(runs, vec2(0.0, 0.0)), shares = List.filled(runs, 0.0)
  depth = runs.trailing_zeros()
  parallel.each_index(runs, run => {
    var share = 0.0, moment = vec2(0.0, 0.0)
    for i in run_start(run, depth, count)..run_start(run + 1, depth, count) {
      share += fine.share(i)
      moment += fine.points[i] * fine.share(i)
    }

    (points[run], shares[run]) = (moment / share, share)
  })

  Targets { points, shares }
}

// With less smoothing the fine cells start out uneven, and with more, those at a letter's edge
// start out too large. Anything from 0.8 to 1.8 takes about as many steps.
const smoothing = 1.1

// The search stops at planes that are this many softnesses below the highest. It counts those, so
// the ones that it leaves out are lower still.
const cutoff = 5.0
const careful_cutoff = 20.0

// Threads share the fine points in this many parts, each with a search of its own.
const parts = 64

// Weights for some points, and a place that should be inside each one's cell.
pub data Guess { weights: List<F64>, inside: List<Vec2<F32>> }

// Its height at a point is slope · point - drop. It passes through the lift of a coarse point near
// `anchor`, whose cell is within `reach` of the slope along each axis.
type Plane { slope: Point, drop: F64, anchor: Vec2<F32>, reach: Vec2<F32> }

// A plane for each coarse point. One that's `softness` below the highest counts for 1/e as much.
type Surface { planes: List<Plane>, softness: F64 }

fn Surface.new(coarse: Targets, solved: Trial) -> Surface {
  require coarse.points.size >= 2, solved.fit.smallest_area > 0.0

  planes = planes_of(coarse.points, solved)
  softness = smoothing * typical_drop(coarse.points, planes, solved.diagram)
  Surface { planes, softness }
}

// Guesses weights for finer points from a coarse solution.
//
// Lifts that lie on a strictly convex function, whose slope stays inside the tile, leave no cell
// empty: the slope at a point is a place in that point's cell. Copying each weight from the nearest
// coarse point doesn't give that. So this gives each coarse point a plane, which passes through its
// lift and has its cell's centroid for a slope, and takes a soft maximum of the planes.
pub fn refine(coarse: Targets, solved: Trial, points: [Point]) -> Guess {
  Surface { planes, softness } = Surface(coarse, solved)
  var weights = List.filled(points.size, 0.0), inside = List.filled(points.size, Vec2<F32>.zero())
  size = max(points.size.ceil_div(parts), 256)
  parallel.each_index(points.size.ceil_div(size), part => {
    var search = Search(solved.diagram, points.size)
    soften(
      planes,
      softness,
      points,
      part * size,
      edit search,
      edit weights.chunk_up_to(part, size),
      edit inside.chunk_up_to(part, size),
    )
  })

  Guess { weights, inside }
}

// This is `refine` without its shortcuts, and takes longer than a whole solve usually does. It
// searches a tree of all the planes for each point, so it can't miss one.
pub fn refine_carefully(coarse: Targets, solved: Trial, points: [Point]) -> Guess {
  Surface { planes, softness } = Surface(coarse, solved)

  // A plane's height is the score of a site that's at its slope, and whose lift is its drop.
  tree = Index(
    planes.map(plane => plane.slope),
    planes.map(plane => plane.slope.length_squared() - 2.0 * plane.drop),
  )

  guesses = parallel.map(points, point => {
    var leaders = List<(Int, F64)>(), total = 0.0, slope = vec2(0.0, 0.0)
    top = tree.find_leaders(point, careful_cutoff * softness, edit leaders)
    for (node, height) in leaders {
      part = ((height - top) / softness).exp()
      (total, slope) = (total + part, slope + planes[node].slope * part)
    }

    (point.length_squared() - 2.0 * (top + softness * total.ln()), (slope / total).to_f32())
  })

  Guess { weights: guesses.map(guess => guess.0), inside: guesses.map(guess => guess.1) }
}

fn planes_of(points: [Point], solved: Trial) -> List<Plane> {
  blank = Plane { slope: Vec2.zero(), drop: 0.0, anchor: Vec2.zero(), reach: Vec2.zero() }
  var planes = List.filled(points.size, blank)
  sites = Sites { points, weights: solved.weights }
  planes.parallel_chunks(256, (start, edit batch) => {
    var bench = Workbench()
    for i, edit plane in batch {
      (site, point) = (start + i, points[start + i])
      bench.load(sites, site, solved.diagram.ring(site))
      slope = bench.shape.extent().centroid else panic("no cell is empty")
      var reach = vec2(0.0, 0.0)
      for corner in bench.shape.corners { reach = reach.max((corner.at - slope).abs()) }
      lift = (point.length_squared() - solved.weights[site]) / 2.0
      plane = Plane {
        slope,
        drop: slope.dot(point) - lift,
        anchor: point.to_f32(),
        reach: reach.to_f32(),
      }
    }
  })

  planes
}

// Takes the soft maximum at the points from `first` on, a family at a time. The search spreads from
// each plane that matters to one of them. It also spreads from one that would be the highest if it
// had another slope from its cell, or it could get stuck short of the top, when it starts across a
// gap.
simd fn soften(
  planes: [Plane],
  softness: F64,
  points: [Point],
  first: Int,
  edit search: Search,
  edit weights: [F64],
  edit inside: [Vec2<F32>],
) {
  margin = F32(cutoff * softness)
  var start = first
  while start < first + weights.size {
    end = min(search.begin(start), first + weights.size)
    var x = [points[start].x; lanes], y = [points[start].y; lanes], top = [-F64.infinity(); lanes]
    for k, point in points[start..end] { (x[k], y[k]) = (point.x, point.y) }

    var tried = 0
    while tried < search.found.size {
      plane = planes[search.found[tried]]
      var matters: u64 = 0
      for k in 0..lanes {
        height = plane.height(x[k], y[k])
        slack = plane.reach.x * (F32(x[k]) - plane.anchor.x).abs()
          + plane.reach.y * (F32(y[k]) - plane.anchor.y).abs()
        matters |= u64(height + F64(if slack > margin { slack } else { margin }) > top[k])
        top[k] = if height > top[k] { height } else { top[k] }
      }

      if matters != 0 { search.spread(search.found[tried]) }
      tried += 1
    }

    // Slopes are measured from one that's nearby, so that an F32 has enough digits.
    (base, scale) = (planes[search.found[0]].slope, 1.0 / (softness * F64(2).ln()))
    var total = [F32(0); lanes], slope_x = [F32(0); lanes], slope_y = [F32(0); lanes]
    for node in search.found {
      plane = planes[node]
      slope = (plane.slope - base).to_f32()
      for k in 0..lanes {
        part = approximate.exp2(F32((plane.height(x[k], y[k]) - top[k]) * scale))
        total[k] += part
        (slope_x[k], slope_y[k]) =
          (part.mul_add(slope.x, slope_x[k]), part.mul_add(slope.y, slope_y[k]))
      }
    }

    for k, point in points[start..end] {
      weights[start - first + k] =
        point.length_squared() - 2.0 * (top[k] + softness * F64(total[k]).ln())
      inside[start - first + k] = base.to_f32() + vec2(slope_x[k], slope_y[k]) / total[k]
    }

    start = end
  }
}

inline fn Plane.height(self, x: F64, y: F64) -> F64 {
  x.mul_add(@slope.x, y.mul_add(@slope.y, -@drop))
}

// Returns how far the planes of two close neighbors part between their points, on average.
fn typical_drop(points: [Point], planes: [Plane], diagram: Diagram) -> F64 {
  drops = parallel.filled_by(points.size, i => {
    var least = F64.infinity()
    for neighbor in diagram.ring(i) {
      if neighbor >= first_side { continue }
      least =
        min(least, (points[neighbor] - points[i]).dot(planes[neighbor].slope - planes[i].slope))
    }

    least
  })

  math.sum(drops) / F64(points.size)
}

// Takes each point to a place on the tile, by a scale for each axis.
pub type Stretch { center: Point, scale: Point }

pub const no_stretch = Stretch { center: vec2(0.0, 0.0), scale: vec2(1.0, 1.0) }

// Spreads the box around some points over most of the tile.
pub fn Stretch.to_fit(points: [Point]) -> Stretch {
  (low, high) = box_around(points, point => point)
  size = (high - low).max(vec2(1e-12, 1e-12))
  Stretch { center: (low + high) / 2.0, scale: vec2(0.9 / size.x, 0.9 / size.y) }
}

// Moves a guess part of the way to weights at which each cell holds its own point's stretched
// place. With no stretch, those are all 0.
pub fn Guess.blend(edit self, points: [Point], stretch: Stretch, fraction: F64) {
  edit weights = @weights[..]
  edit inside = @inside[..]
  parallel.each_index(points.size.ceil_div(4096), part => {
    edit own_weights = weights.chunk_up_to(part, 4096)
    edit own_places = inside.chunk_up_to(part, 4096)
    for i, point in points.chunk_up_to(part, 4096) {
      place = (point - stretch.center).times(stretch.scale)
      weight = point.length_squared() - place.dot(point - stretch.center)
      own_weights[i] = own_weights[i] * (1.0 - fraction) + weight * fraction
      own_places[i] = own_places[i].mix(place.to_f32(), F32(fraction))
    }
  })
}
