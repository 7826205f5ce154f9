import ./samples { Layout }

type Count = Int where 1 <= it <= 80

fn audited(sites: Sites, diagram: Diagram) -> List<F64?> {
  List.filled_by(sites.points.size, site => cell_area(sites, diagram, site))
}

test "true cells pass, with the areas that trying every site gives" (
  layout: Layout,
  count: Count,
  stretch: u8,
  seed: u16,
) {
  points = samples.points(layout, count, seed)
  weights = points.map(point => F64(stretch) / 256.0 * point.y * point.y)
  for site, area in audited(Sites { points, weights }, Diagram.cut(points, weights)) {
    expect area is some(found)
      and found.is_near(samples.plain_cell(points, weights, site).area(), 1e-12)
  }
}

type Damage = drop | add | swap | reverse | double

fn damage(edit ring: List<u32>, kind: Damage, place: Int, stranger: u32) {
  if ring.is_empty() { return }
  at = place % ring.size
  match kind {
    :drop => ring.remove(at)
    :add => if not ring.has(stranger) { ring.insert(at, stranger) }
    :swap => ring.swap(at, (at + 1) % ring.size)
    :reverse => ring.reverse()
    :double => if ring.size > 4 { ring += copy ring }
  }
}

// This doesn't add up the areas, so it's the edges alone that give a wrong cell away.
test "however a ring is damaged, either a cell is refused or every area is right" (
  layout: Layout,
  seed: u16,
  kinds: List<(Damage, u8, u8)>,
) {
  (count, site) = (30, Int(seed) % 30)
  (points, weights) = (samples.points(layout, count, seed), List.filled(count, 0.0))
  var rings = samples.plain_rings(points, weights)
  for (kind, place, step) in kinds.first_items(3) {
    damage(edit rings[site], kind, place, u32((site + 1 + step % 29) % count))
  }

  areas = audited(Sites { points, weights }, samples.diagram_with(rings))
  if areas.has(none) { return }
  for cell, area in areas {
    expect (area else 0.0).is_near(samples.plain_cell(points, weights, cell).area(), 1e-12)
  }
}

test "two cells that miss each other are both refused" {
  (points, weights) = (samples.points(:scattered, 40, 1), List.filled(40, 0.0))
  rings = samples.plain_rings(points, weights)
  for site, ring in rings {
    for neighbor in ring.filter(neighbor => neighbor < site) {
      var damaged = copy rings
      damaged[site].retain(other => other != neighbor)
      damaged[neighbor].retain(other => other != site)
      areas = audited(Sites { points, weights }, samples.diagram_with(damaged))
      expect areas[site] is none and areas[neighbor] is none
    }
  }
}

test "a cell is refused if the one across an edge doesn't end there" {
  (points, weights) = (samples.points(:line, 2, 0), [0.0, 0.0])
  var rings = samples.plain_rings(points, weights)
  rings[0].retain(neighbor => neighbor != 1)
  expect audited(Sites { points, weights }, samples.diagram_with(rings))[1] is none
}

test "a ring that goes around twice doesn't double its cell's area" {
  (points, weights) = (samples.points(:scattered, 30, 0), List.filled(30, 0.0))
  var rings = samples.plain_rings(points, weights)
  rings[0] += copy rings[0]
  area =
    audited(Sites { points, weights }, samples.diagram_with(rings))[0] else panic("it's refused")
  expect area.is_near(samples.plain_cell(points, weights, 0).area(), 1e-12)
}

test "a cell whose ring is out of order has its neighbors' edges checked too" {
  (points, weights) = (samples.points(:line, 3, 0), [0.0; 3])
  var rings = samples.plain_rings(points, weights)
  rings[0].reverse()
  expect audited(Sites { points, weights }, samples.diagram_with(rings))[0] is not none

  // The first cell's own edge is still right, but the second's other edge has nothing across it.
  rings[2].retain(neighbor => neighbor != 1)
  expect audited(Sites { points, weights }, samples.diagram_with(rings))[0] is none
}

test "nearly every cell passes the quick tests" {
  (points, weights) = (samples.points(:scattered, 300, 1), List.filled(300, 0.0))
  (sites, diagram) = (Sites { points, weights }, Diagram.cut(points, weights))
  var quick = 0
  for site in 0..300 {
    ring = diagram.ring(site)
    quick += Int(
      area_between_corners(sites, site, ring) is not none
        and has_shared_corners(diagram, site, ring)
    )
  }

  expect quick > 200
}
