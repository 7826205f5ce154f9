// A spatial index of a power diagram's sites.
//
// A site's cell is where its power, |x - point|² - weight, is least. That's where its score,
// x · point - lift, is highest, with lift = (|point|² - weight) / 2. Scores are linear in x, so the
// index works with those.
//
// Here a cell can be half a tile away from its site, so distance says little about which sites
// matter. Each node of the tree has a box around its points, and also a tilted floor under their
// lifts. Together they give a tight limit on the node's scores anywhere on the tile.
import parallel
import sorted
import vectors { vec2 }
import ./geometry { Point, Polygon }

const max_leaf_size = 16

type Site { point: Point, lift: F64 }

inline fn Site.score(self, at: Point) -> F64 { at.dot(@point) - @lift }

// Every site of a node is within `reach` of `center` along each axis, and has a lift of at least
// floor + slope · (point - center).
type Bound { center: Point, reach: Point, slope: Point, floor: F64 }

// No site of the node scores more than this.
inline fn Bound.top_score(self, at: Point) -> F64 {
  tilt = at - @slope
  at.dot(@center) - @floor + tilt.x.abs() * @reach.x + tilt.y.abs() * @reach.y
}

pub inline fn box_around<T: Any>(
  items: [T],
  point_of: fn(T) -> Point,
  every_nth: Int = 1,
) -> (Point, Point) {
  var low = point_of(items[0]), high = low
  for i in 0..items.size.ceil_div(every_nth) {
    at = point_of(items[i * every_nth])
    low = vec2(if at.x < low.x { at.x } else { low.x }, if at.y < low.y { at.y } else { low.y })
    high =
      vec2(if at.x > high.x { at.x } else { high.x }, if at.y > high.y { at.y } else { high.y })
  }

  (low, high)
}

// Fits a plane to the lifts by least squares. Any slope would be safe, and this one prunes well.
fn fitted_slope(sites: [Site]) -> Point {
  var sum = vec2(0.0, 0.0)
  for site in sites { sum += site.point }
  mean = sum / F64(sites.size)

  var xx = 0.0, xy = 0.0, yy = 0.0, rise = vec2(0.0, 0.0)
  for site in sites {
    offset = site.point - mean
    xx += offset.x * offset.x
    xy += offset.x * offset.y
    yy += offset.y * offset.y
    rise += offset * (site.lift - sites[0].lift)
  }

  // Points on one line leave the slope across it open, so lean toward none.
  ridge = 1e-6 * (xx + yy)
  (xx, yy) = (xx + ridge, yy + ridge)
  determinant = xx * yy - xy * xy
  if determinant <= 0.0 { return vec2(0.0, 0.0) }
  vec2(rise.x * yy - rise.y * xy, rise.y * xx - rise.x * xy) / determinant
}

fn Bound.of(sites: [Site]) -> Bound {
  (low, high) = box_around(sites, site => site.point)
  center = (low + high) / 2.0
  slope = fitted_slope(sites)
  var floor = F64.infinity()
  for site in sites {
    floor = min(floor, site.lift - slope.dot(site.point - center))
  }

  Bound { center, reach: high - center, slope, floor }
}

// At each depth of the tree, `count` items are cut into 2^depth equal runs, and each run splits
// into two at the next depth. Returns where one of them starts.
pub inline fn run_start(run: Int, depth: Int, count: Int) -> Int { (run * count) >> depth }

// Returns the run that has an item.
pub inline fn run_with(item: Int, depth: Int, count: Int) -> Int {
  (((item + 1) << depth) - 1) / count
}

// Orders the points so that each run of that tree is a compact cluster, down to runs of four. An
// index is right in any order, but only quick in one like this.
pub fn arrange(edit points: [Point]) {
  count = points.size
  for depth in 0..=shared_depth {
    starts = List.filled_by((1 << depth) + 1, run => run_start(run, depth, count))
    parallel.parts(edit points, starts, (run, edit cluster) => {
      var spare = List.filled(cluster.size, vec2(0.0, 0.0))
      split(edit cluster, run, depth, count, depth == shared_depth, edit spare)
    })
  }
}

// From this depth of the tree, each run is finished by one thread, while it's in that core's cache.
const shared_depth = 5

// Splits a run across its longer side, and if `is_whole`, all the runs below it too.
fn split(
  edit cluster: [Point],
  run: Int,
  depth: Int,
  count: Int,
  is_whole: Bool,
  edit spare: [Point],
) {
  if count <= 4 << depth { return }
  middle = run_start(2 * run + 1, depth + 1, count) - run_start(run, depth, count)
  (low, high) = box_around(cluster, point => point, every_nth: 1 + cluster.size / 256)
  if high.x - low.x > high.y - low.y {
    select(edit cluster, middle, low.x, high.x, edit spare, point => point.x)
  } else {
    select(edit cluster, middle, low.y, high.y, edit spare, point => point.y)
  }

  if is_whole {
    split(edit cluster[..middle], 2 * run, depth + 1, count, is_whole, edit spare)
    split(edit cluster[middle..], 2 * run + 1, depth + 1, count, is_whole, edit spare)
  }
}

// Moves the `middle` points with the least keys to the front. The keys run from about `least` to
// `most`. They're usually spread evenly, so this guesses where the middle is, and partitions them
// there without a branch.
inline fn select(
  edit points: [Point],
  middle: Int,
  least: F64,
  most: F64,
  edit spare: [Point],
  key: fn(Point) -> F64,
) {
  var start = 0, end = points.size, low = least, high = most
  for _ in 0..12 {
    // Aiming a little toward the center tends to leave the short side for the next try.
    aim = (F64(middle - start) + 0.02 * F64(end - start)) / (1.04 * F64(end - start))
    pivot = low + (high - low) * aim
    var lower = start
    for i in start..end {
      point = points[i]
      points[lower] = point
      spare[i - lower] = point
      lower += Int(key(point) < pivot)
    }

    points[lower..end].copy_from(spare[..end - lower])
    if lower == middle { return }
    if lower < middle { (start, low) = (lower, pivot) } else { (end, high) = (lower, pivot) }
  }

  sorted.select_nth(edit points[start..end], middle - start, (a, b) => key(a) < key(b))
}

// Node 1 is the root, node k has the children 2k and 2k + 1, and the leaves start at node 2^depth.
pub type Index { sites: List<Site>, bounds: List<Bound>, depth: Int }

// No two points may be the same.
pub fn Index.new(points: [Point], weights: [F64]) -> Index {
  require points.size > 0, weights.size == points.size

  sites = parallel.filled_by(points.size, i => {
    Site { point: points[i], lift: (points[i].length_squared() - weights[i]) / 2.0 }
  })

  var depth = 0
  while max_leaf_size << depth < sites.size { depth += 1 }

  var bounds: List<Bound> = [Bound.of(sites[..1])]  // There's no node 0.
  for level in 0..=depth {
    bounds.append(parallel.filled_by(1 << level, run => {
      Bound.of(sites[run_start(run, level, sites.size)..run_start(run + 1, level, sites.size)])
    }))
  }

  Index { sites, bounds, depth }
}

inline fn Index.first_leaf(self) -> Int { 1 << @depth }

inline fn Index.leaf_start(self, node: Int) -> Int {
  run_start(node - @first_leaf(), @depth, @sites.size)
}

// Gives a rival the part of a site's cell where it scores higher. A site takes nothing from itself.
inline fn Index.cut_by_rival(self, rival: Int, site: Int, edit cell: Polygon) {
  (theirs, own) = (@sites[rival], @sites[site])
  cell.cut(theirs.point - own.point, theirs.lift - own.lift, u32(rival))
}

// Cuts `cell` down to the part that belongs to a site.
pub fn Index.cut_cell(self, site: Int, edit cell: Polygon) {
  // The nearest sites go first, so that little of the cell is left for the far ones to threaten.
  var node = @first_leaf() + run_with(site, @depth, @sites.size)
  @cut_by(node, site, edit cell)
  while node > 1 {
    if @threat(node ^ 1, site, cell) > 0.0 { @cut_by(node ^ 1, site, edit cell) }
    node /= 2
  }
}

// Returns the most that a node's sites might outscore this one by, in its cell. The difference is
// convex, so it's enough to try the corners.
inline fn Index.threat(self, node: Int, site: Int, cell: Polygon) -> F64 {
  (bound, own) = (@bounds[node], @sites[site])
  var most = 0.0
  for corner in cell.corners {
    lead = bound.top_score(corner.at) - own.score(corner.at)
    most = if lead > most { lead } else { most }
  }

  most
}

fn Index.cut_by(self, node: Int, site: Int, edit cell: Polygon) {
  if node >= @first_leaf() {
    for rival in @leaf_start(node)..@leaf_start(node + 1) { @cut_by_rival(rival, site, edit cell) }
    return
  }

  (left, right) = (@threat(2 * node, site, cell), @threat(2 * node + 1, site, cell))
  first = 2 * node + Int(right > left)
  if left > 0.0 or right > 0.0 { @cut_by(first, site, edit cell) }
  if left > 0.0 and right > 0.0 and @threat(first ^ 1, site, cell) > 0.0 {
    @cut_by(first ^ 1, site, edit cell)
  }
}

// Lists each site that scores within `margin` of the highest at a place, with its score, and may
// list some lower ones too. Returns the highest score.
pub fn Index.find_leaders(self, at: Point, margin: F64, edit found: List<(Int, F64)>) -> F64 {
  found.clear()
  var top = -F64.infinity()
  @add_leaders(1, at, margin, edit top, edit found)
  top
}

fn Index.add_leaders(
  self,
  node: Int,
  at: Point,
  margin: F64,
  edit top: F64,
  edit found: List<(Int, F64)>,
) {
  if node >= @first_leaf() {
    for site in @leaf_start(node)..@leaf_start(node + 1) {
      score = @sites[site].score(at)
      top = max(top, score)
      if score >= top - margin { found.push((site, score)) }
    }

    return
  }

  first = 2 * node + Int(@bounds[2 * node + 1].top_score(at) > @bounds[2 * node].top_score(at))
  for child in [first, first ^ 1] {
    if @bounds[child].top_score(at) >= top - margin {
      @add_leaders(child, at, margin, edit top, edit found)
    }
  }
}
