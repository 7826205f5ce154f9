test "each edge is used once in each direction, and each pixel is a corner" {
  quads = each(1..=6)
  var edges = Set<(Corner, Corner)>()
  for number in 0..triangle_count(quads) {
    corners = Triangle.numbered(number, quads).corners(quads)
    for k in 0..3 { edges.add((corners[k], corners[(k + 1) % 3])) }
  }

  expect edges.size == 3 * triangle_count(quads)
  for (from, to) in edges { expect edges.has((to, from)) }
  for x in 0..=quads {
    for y in 0..=quads { expect edges.any(edge => edge.0 == :shaped(x, y)) }
  }
}

// At the default pixels, the sides and the flat face take under 2% of the triangles.
expect 50 * (triangle_count(1023) - 2 * 1023 * 1023) < triangle_count(1023)
