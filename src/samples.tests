// Sites, tiles and matrices for the tests, and a plain power diagram to compare with.
import random
import vectors { vec2 }
import ./diagram { Diagram }
import ./geometry { Corner, Point, Polygon, Sites }
import ./laplacian { Block, Bridge, Laplacian, Link }
import ./lettering { Lettering }
import ./newton { Effort, Goal, Targets, Trial }
import ./optics { Optics, default_optics }
import ./relief { HeightMap, Side }
import ./rings { Rings }
import ./transport { Solution, Tolerance }

// Grids and lines are here for their ties, and islands for their long, thin cells.
pub table Layout {
  scattered
  grid
  line
  islands
}

// Returns different points, all inside the tile.
pub fn points(layout: Layout, count: Int, seed: Int) -> List<Point> {
  var rng = random.new(seed)
  side = count.isqrt() + 1
  List.filled_by(count, i => match layout {
    :scattered => vec2(rng.float() - 0.5, rng.float() - 0.5) * 0.9
    :grid => vec2(F64(i % side), F64(i / side)) * (0.8 / F64(side)) - vec2(0.4, 0.4)
    :line => vec2(0.8, 0.3) * (F64(i) / F64(count) - 0.5)
    :islands => vec2(F64(i % 3 - 1) * 0.3 + rng.float() * 0.03, rng.float() * 0.2)
  })
}

// Returns weights that pull the cells far from their sites, and with enough noise, empty some.
pub fn weights(sites: [Point], stretch: i8, noise: u8, seed: Int) -> List<F64> {
  var rng = random.new(seed + 1)
  sites.map(site => F64(stretch) / 16.0 * site.y * site.y + F64(noise) / 4096.0 * rng.float())
}

pub fn power(at: Point, site: Point, weight: F64) -> F64 { (at - site).length_squared() - weight }

// Cuts a cell by every other site.
pub fn plain_cell(sites: [Point], site_weights: [F64], own: Int) -> Polygon {
  var cell = Polygon.whole_tile()
  origin = vec2(0.0, 0.0)
  for other, site in sites {
    limit = power(origin, site, site_weights[other]) - power(origin, sites[own], site_weights[own])
    if other != own { cell.cut((site - sites[own]) * 2.0, limit, u32(other)) }
  }

  cell
}

// Makes a diagram whose cells haven't been cut, with whatever rings it's given.
pub fn diagram_with(lists: [List<u32>]) -> Diagram {
  Diagram.guess(lists.size, (first, size) => {
    var rings = Rings(size)
    for cell, ring in lists[first..first + size] {
      rings.set(cell, ring.map(neighbor => Corner { at: vec2(0.0, 0.0), neighbor }))
    }

    rings
  }) else panic("it didn't give up")
}

pub fn plain_rings(sites: [Point], site_weights: [F64]) -> List<List<u32>> {
  List.filled_by(sites.size, site => {
    plain_cell(sites, site_weights, site).corners.map(corner => corner.neighbor)
  })
}

// Solves one level by itself, starting from no weights.
pub fn balanced(targets: Targets, worst_error: F64) -> Trial {
  var effort = Effort {}
  var trial = Trial(targets, List.filled(targets.points.size, 0.0), edit effort)
  newton.balance(targets, edit trial, Goal { worst_error }, edit effort)
  trial
}

// Each byte chooses from its option's whole range, with as many small values as large ones.
pub fn optics_for(size: u8, distance: u8, index: u8) -> Optics {
  Optics {
    size_mm: 20.0 * F64(50).pow(F64(size) / 255.0),
    distance_mm: 50.0 * F64(100).pow(F64(distance) / 255.0),
    index: 1.3 + 0.7 * (F64(index) / 255.0),
  }
}

// For these optics, a millimetre of relief is a hundredth of power.
pub const round_optics = Optics { size_mm: 100.0, distance_mm: 100.0, index: 1.5 }

// A range of power that those optics round up to a relief of this many micrometres.
pub fn range_for(micrometres: Int) -> F64 { (F64(micrometres) - 0.5) / 100_000.0 }

// A map that wasn't carved from any cells.
pub fn map_of(
  side: Side,
  take levels: List<u16>,
  depth_mm: F64,
  optics: Optics = default_optics,
) -> HeightMap {
  HeightMap { side, levels, depth_mm, power_range: 0.0, optics }
}

pub fn carve(
  sites: [Point],
  site_weights: [F64],
  side: Side,
  optics: Optics = default_optics,
) -> HeightMap {
  HeightMap.carve(
    Diagram.cut(sites, site_weights),
    Sites { points: sites, weights: site_weights },
    side,
    optics,
  )
}

pub data Tile { solution: Solution, map: HeightMap }

// Solves a message, and carves it as the command does.
pub fn tile_for(
  message: Str,
  cells: Size,
  side: Side,
  optics: Optics = default_optics,
  tolerance: Tolerance = 1e-3,
) -> Tile {
  solution = transport.solve(Lettering(message).scatter(cells), tolerance, (_, _) => {})
  map = HeightMap.carve(solution.diagram, solution.sites(), side, optics)
  Tile { solution, map }
}

// Makes a matrix from each link's two nodes and its strength. They're sorted by the lower node.
pub fn matrix_of(count: Int, block_size: Int, joins: [(Int, Int, F32)]) -> Laplacian {
  blocks = List.filled_by(count.ceil_div(block_size), block => {
    var links = List<Link>(), bridges = List<Bridge>()
    for (a, b, strength) in joins {
      for (from, to) in [(a, b), (b, a)] {
        if from / block_size != block { continue }
        (own, node) = (u16(from % block_size), u16(to % block_size))
        if to / block_size != block {
          bridges.push(Bridge { own, node, block: u32(to / block_size), strength })
        } else if own < node {
          links.push(Link { low: own, high: node, strength })
        }
      }
    }

    Block(block_size, links, bridges)
  })

  Laplacian { blocks, block_size }
}

// The matrix's product with x, which may leave out the spare nodes.
pub fn product(matrix: Laplacian, x: [F64]) -> List<F64> {
  var outflows = List.filled(x.size, 0.0)
  for k, block in matrix.blocks {
    first = k * matrix.block_size
    for link in block.whole_links() {
      flow = F64(link.strength) * (x[first + link.low] - x[first + link.high])
      outflows[first + link.low] += flow
      outflows[first + link.high] -= flow
    }

    for bridge in block.bridges {
      (own, far) = (first + bridge.own, Int(bridge.block) * matrix.block_size + bridge.node)
      outflows[own] += F64(bridge.strength) * (x[own] - x[far])
    }
  }

  outflows
}
