// A run of cells that one thread cuts. Each cell is cut by itself, from the neighbors that it had
// before and any rivals that it has been told of, so it can only come out too large.
//
// A cell whose edges change leaves tips for the cells around it, as in Shewchuk's star splaying.
// When no tip is left, each edge has the same ends on both of its sides.
import ./geometry { Border, Polygon, Sites, first_side }
import ./index { Index }
import ./outlines { Outlines, lanes }
import ./rings { Rings, slots }

// Rounding could keep two cells trading tips forever, so a patch gives up after this many for each
// of its cells.
const patience = 100

// Asks a cell to try a rival. If `is_claim`, the rival has an edge with that cell, and has to be
// told if it's wrong.
pub data Tip { to: u32, rival: u32, is_claim: Bool }

pub type Outcome = settled | found_empty_cell | gave_up

// `inbox` has tips for this patch's cells, and `outbox` has theirs for other patches.
pub type Patch {
  pub readonly first: Int,
  pub readonly rings: Rings,
  pub readonly outcome: Outcome = :settled,
  pub inbox: List<Tip> = [],
  pub outbox: List<Tip> = [],
}

pub fn Patch.new(first: Int, take rings: Rings) -> Patch { Patch { first, rings } }

pub inline fn Patch.size(self) -> Int { @rings.short.size }

// Space to cut one cell in. `known` is the ring that it began with.
pub type Workbench { pub readonly shape: Polygon, borders: List<Border>, known: List<u32> }

pub fn Workbench.new() -> Workbench {
  Workbench { shape: Polygon.whole_tile(), borders: [], known: [] }
}

// Cuts a site's cell by the neighbors in a ring.
pub simd fn Workbench.load(edit self, sites: Sites, site: Int, ring: [u32]) {
  @known.clear()
  @known.extend(ring)
  if 0 < ring.size <= slots {
    var padded = [ring[0]; slots]
    for k in 0..slots {
      padded[k] = ring[if k < ring.size { k } else { 0 }]
    }

    if @shape.enclose_few(sites, site, padded, ring.size) { return }
  }

  @borders.clear()
  for neighbor in ring { @borders.push(sites.border(site, neighbor)) }
  @shape.enclose(edit @borders)
}

// Cuts each cell from the whole tile, by searching the index.
pub fn Patch.cut_afresh(edit self, index: Index, edit areas: [F64]) {
  var shape = Polygon.whole_tile()
  for cell, edit area in areas {
    shape.reset()
    index.cut_cell(@first + cell, edit shape)
    @rings.set(cell, shape.corners)
    area = shape.area()
  }
}

// Cuts each cell by its last neighbors, with new weights. Unless `rings_agreed`, the rings are only
// guesses, and each cell has to tell its neighbors of all its edges.
pub fn Patch.recut(edit self, sites: Sites, rings_agreed: Bool, edit areas: [F64]) {
  @outcome = :settled
  @inbox.clear()
  @outbox.clear()

  var bench = Workbench()
  for cell in measure(sites, @first, @rings, edit areas) {
    bench.load(sites, @first + cell, @rings.of(cell))
    @keep(sites, cell, bench, edit areas)
  }

  if not rings_agreed { @announce_all() }
  @follow_tips(sites, edit areas)
}

// Sets the areas of the cells whose rings are sound, and returns the other cells.
simd fn measure(sites: Sites, first: Int, rings: Rings, edit areas: [F64]) -> List<Int> {
  var others = List<Int>()
  for group in 0..areas.size / lanes {
    start = group * lanes
    outlines = Outlines(sites, first + start, rings.short[start..start + lanes])
    areas[start..start + lanes].copy_from(outlines.areas())
    var unsound = outlines.sound_cells() ^ ((1 << lanes) - 1)
    while unsound != 0 {
      others.push(start + unsound.trailing_zeros())
      unsound &= unsound - 1
    }
  }

  for cell in areas.size - areas.size % lanes..areas.size { others.push(cell) }
  others
}

simd fn Patch.announce_all(edit self) {
  var doubts = List<(u32, u32, u32)>()
  for cell in 0..@size() {
    ring = @rings.of(cell)
    (site, first) = (u32(@first + cell), @first)
    var before = ring.last() else continue
    for neighbor in ring {
      // A neighbor with the same corner checks it against the third cell in its own turn.
      theirs = Int(neighbor) - first
      if not (0 <= theirs < @size() and @rings.has_corner(theirs, site, before)) {
        doubts.push((site, before, neighbor))
      }

      before = neighbor
    }
  }

  for (site, before, neighbor) in doubts {
    @tip(neighbor, site, is_claim: true)
    @tip_each_other(before, neighbor)
  }
}

// Works through the inbox, including the tips that this adds to it.
pub fn Patch.follow_tips(edit self, sites: Sites, edit areas: [F64]) {
  if @inbox.is_empty() { return }
  var bench = Workbench(), tries_left = patience * max(@size(), 100)
  while @outcome is :settled and @inbox.pop() is some(tip) {
    (site, cell) = (Int(tip.to), Int(tip.to) - @first)
    if @rings.has(cell, tip.rival) { continue }
    bench.load(sites, site, @rings.of(cell))
    border = sites.border(site, tip.rival)
    if bench.shape.cut(border.normal, border.limit, tip.rival) {
      @keep(sites, cell, bench, edit areas)
    } else if tip.is_claim {
      @turn_away(border, bench.shape)
    }

    tries_left -= 1
    if tries_left < 0 { @outcome = :gave_up }
  }
}

// Records a cell that has been cut, and tells its neighbors what's new.
fn Patch.keep(edit self, sites: Sites, cell: Int, bench: Workbench, edit areas: [F64]) {
  areas[cell] = bench.shape.area()
  if not (areas[cell] > 0.0) {
    @outcome = :found_empty_cell
    return
  }

  (site, known, corners) = (@first + cell, bench.known[..], bench.shape.corners[..])
  @rings.set(cell, corners)

  // A neighbor's place is where it was in the known ring, or none if it's new. A corner is no news
  // if its two neighbors had places in a row.
  var before = corners[corners.size - 1].neighbor
  var place = known.find(before), kept = 0
  for corner in corners {
    if place is some(last) and known[next_place(last, known)] == corner.neighbor {
      place = next_place(last, known)
      kept += 1
    } else {
      place = known.find(corner.neighbor)
      if place is none { @tip(corner.neighbor, u32(site), is_claim: true) } else { kept += 1 }
      @tip_each_other(before, corner.neighbor)
    }

    before = corner.neighbor
  }

  if kept == known.size { return }
  for neighbor in known {
    if neighbor < first_side and not @rings.has(cell, neighbor) {
      @turn_away(sites.border(site, neighbor), bench.shape)
    }
  }
}

inline fn next_place(place: Int, ring: [u32]) -> Int {
  if place + 1 == ring.size { 0 } else { place + 1 }
}

// Tells a rival of the two neighbors that keep it from touching a cell. They're those at the corner
// that's nearest to its border.
fn Patch.turn_away(edit self, border: Border, shape: Polygon) {
  var nearest = 0, most = -F64.infinity()
  for i, corner in shape.corners {
    reach = border.normal.dot(corner.at)
    (nearest, most) = if reach > most { (i, reach) } else { (nearest, most) }
  }

  if shape.corners.is_empty() { return }
  @tip(border.neighbor, shape.corners[nearest].neighbor)
  @tip(
    border.neighbor,
    shape.corners[(if nearest == 0 { shape.corners.size } else { nearest }) - 1].neighbor,
  )
}

inline fn Patch.tip_each_other(edit self, a: u32, b: u32) {
  @tip(a, b)
  @tip(b, a)
}

// The rim needs no tips, and every cell knows of it.
inline fn Patch.tip(edit self, to: u32, rival: u32, is_claim: Bool = false) {
  if max(to, rival) >= first_side or to == rival { return }
  cell = Int(to) - @first
  if cell < 0 or cell >= @size() {
    @outbox.push(Tip { to, rival, is_claim })
  } else if not @rings.has(cell, rival) {
    @inbox.push(Tip { to, rival, is_claim })
  }
}
