// Finds a last step for the few cells that are still off their shares, without solving for them
// all. A cell takes the area that it's missing from its neighbors, who then take theirs from their
// own. The errors that a Newton step leaves are in pairs that nearly cancel, so they soon fade out.
import parallel
import ./diagram { Diagram }
import ./geometry { Sites, first_side }
import ./newton { Targets }
import ./patch { Workbench }

// With more than this fraction of the cells to mend, or this many turns for each cell of the
// diagram, a Newton step is quicker.
const most_strays = 0.03
const most_turns = 0.2

pub data Shift { site: Int, weight: F64 }

// A cell that the search has reached. Its links are found when it first needs a turn.
type Node {
  site: Int,
  missing: F64,
  allowed: F64,
  shift: F64 = 0.0,
  is_waiting: Bool = false,
  links: (Int, Int)? = none,
  degree: F64 = 0.0,
}

type Link { to: Int, strength: F64 }

type Region {
  nodes: List<Node> = [],
  places: Map<Int, Int> = Map(),
  links: List<Link> = [],
  waiting: Deque<Int> = Deque(),
}

// Returns changes to the weights that should leave each cell within `error` of its share, as a
// fraction of it, or none if too many cells would have to change.
pub fn shifts(targets: Targets, diagram: Diagram, sites: Sites, error: F64) -> List<Shift>? {
  count = diagram.areas.size
  strays = parallel
    .filled_by(count.ceil_div(4096), part => {
      var found = List<Int>()
      for i, area in diagram.areas.chunk_up_to(part, 4096) {
        share = targets.share(part * 4096 + i)
        if (area - share).abs() > error * share { found.push(part * 4096 + i) }
      }

      found
    })
    .flatten()

  if F64(strays.size) > most_strays * F64(count) { return none }
  var region = Region {}, bench = Workbench(), turns = 0
  for site in strays {
    region.give(region.place_of(site, targets, diagram, error), 0.0)
  }

  while region.waiting.pop_front() is some(place) {
    turns += 1
    if F64(turns) > most_turns * F64(count) { return none }
    (start, end) = region.nodes[place].links
      else region.link_up(place, targets, diagram, sites, error, edit bench)
    edit node = region.nodes[place]
    step = node.missing / node.degree
    (node.shift, node.is_waiting) = (node.shift + step, false)
    region.give(place, step * node.degree)
    for i in start..end {
      region.give(region.links[i].to, -step * region.links[i].strength)
    }
  }

  region.nodes.map(node => Shift { site: node.site, weight: node.shift })
}

fn Region.place_of(edit self, site: Int, targets: Targets, diagram: Diagram, error: F64) -> Int {
  place = @places.get_or_insert(site, @nodes.size)
  if place == @nodes.size {
    share = targets.share(site)
    @nodes.push(Node { site, missing: share - diagram.areas[site], allowed: error * share })
  }

  place
}

// Adds to a cell's area, and gives it a turn if it's then too far off.
inline fn Region.give(edit self, place: Int, area: F64) {
  edit node = @nodes[place]
  node.missing -= area
  if (node.missing.abs() > node.allowed) & (not node.is_waiting) {
    node.is_waiting = true
    @waiting.push_back(place)
  }
}

// Finds a cell's links, and returns where they start and end.
fn Region.link_up(
  edit self,
  place: Int,
  targets: Targets,
  diagram: Diagram,
  sites: Sites,
  error: F64,
  edit bench: Workbench,
) -> (Int, Int) {
  (site, start) = (@nodes[place].site, @links.size)
  bench.load(sites, site, diagram.ring(site))
  bench.shape.each_edge((from, to) => if from.neighbor < first_side {
    strength = sites.rate(site, from.neighbor, to - from.at)
    @links.push(Link { to: @place_of(from.neighbor, targets, diagram, error), strength })
    @nodes[place].degree += strength
  })

  @nodes[place].links = (start, @links.size)
  (start, @links.size)
}
