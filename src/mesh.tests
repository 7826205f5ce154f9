test "each edge is used once in each direction, and each pixel is a corner" {
  patches = each(1..=6)
  var edges = Set<(Corner, Corner)>()
  for number in 0..triangle_count(patches) {
    corners = Triangle.numbered(number, patches).corners(patches)
    for k in 0..3 { edges.add((corners[k], corners[(k + 1) % 3])) }
  }

  expect edges.size == 3 * triangle_count(patches)
  for (from, to) in edges { expect edges.has((to, from)) }
  for x in 0..=patches {
    for y in 0..=patches { expect edges.any(edge => edge.0 == :shaped(x, y)) }
  }
}

// At the default pixels, the sides and the flat face take under 2% of the triangles.
expect 50 * (triangle_count(1023) - 2 * 1023 * 1023) < triangle_count(1023)
