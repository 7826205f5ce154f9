import math
import random
import ./samples

test "the whole tile has an area of 1" {
  expect Polygon.whole_tile().extent() == Extent { area: 1.0, centroid: vec2(0.0, 0.0) }
}

test "a cut leaves one edge that faces the neighbor" {
  var polygon = Polygon.whole_tile(), shared = List<(Point, Point)>()
  polygon.cut(vec2(1.0, 0.0), 0.25, 7)
  polygon.each_edge((from, to) => if from.neighbor == 7 { shared.push((from.at, to)) })
  expect shared == [(vec2(0.25, -0.5), vec2(0.25, 0.5))]
  expect polygon.extent() == Extent { area: 0.75, centroid: vec2(-0.125, 0.0) }
}

test "a cut can miss, pass through corners or take everything" {
  (normal, limit, area) = each(
    (vec2(1.0, 0.0), 0.5, 1.0),
    (vec2(1.0, 1.0), 0.0, 0.5),
    (vec2(1.0, 0.0), -0.5, 0.0),
    (vec2(0.0, 1.0), -2.0, 0.0),
  )

  var polygon = Polygon.whole_tile()
  polygon.cut(normal, limit, 1)
  expect polygon.extent().area == area
}

test "the two sides of a cut add up to the whole" (cuts: List<(i8, i8, i8)>) {
  var polygon = Polygon.whole_tile()
  for neighbor, (x, y, offset) in cuts {
    if x == 0 and y == 0 { continue }  // That isn't a line.
    (normal, limit) = (vec2(F64(x), F64(y)), F64(offset) / 4.0)
    whole = polygon.extent().area
    var other_side = copy polygon
    polygon.cut(normal, limit, u32(neighbor))
    other_side.cut(-normal, -limit, u32(neighbor))
    expect (polygon.extent().area + other_side.extent().area).is_near(whole, 1e-14)
  }
}

type Edges = Int where 3 <= it <= 8

test "enclosing gives what cutting does, even if edges are squeezed out" (
  edges: Edges,
  seed: u16,
  spread: u8,
) {
  var rng = random.new(seed), points: List<Point> = [vec2(0.0, 0.0)], weights: List<F64> = [0.0]
  for k in 0..edges {
    angle = math.tau * (F64(k) + 0.4 * rng.float()) / F64(edges)
    points.push(vec2(angle.cos(), angle.sin()) * (0.1 + 0.4 * rng.float()))
    weights.push(F64(spread) / 1000.0 * (rng.float() - 0.5))
  }

  sites = Sites { points, weights }
  area = samples.plain_cell(points, weights, 0).area()
  var shape = Polygon.whole_tile()
  var borders = List.filled_by(edges, k => sites.border(0, u32(k + 1)))
  shape.enclose(edit borders)
  expect shape.area().is_near(area, 1e-12)

  var ring = [u32(1); lanes]
  for k in 0..edges { ring[k] = u32(k + 1) }
  if shape.enclose_few(sites, 0, ring, edges) { expect shape.area().is_near(area, 1e-12) }
}
