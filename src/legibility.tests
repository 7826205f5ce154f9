import ./optics { default_optics }

expect warnings(Lettering("Happy birthday"), 50_000, default_optics).is_empty()
expect warnings(Lettering("Hi"), 400, default_optics).is_empty()

expect warnings(Lettering("Hi"), 399, default_optics)
  == ["with so few cells, letters may be patchy or missing. Try --cells 400."]

expect warnings(Lettering("Congratulations"), 50_000, default_optics) == [
  "the letters are only 4.9 mm tall, and the sun blurs them by 2.8 mm. Try fewer or shorter words.",
]

test "letters are too small under 2.5 times the blur, at any size and distance" {
  // An L is 0.6198 of the tile's side, and the blur is 0.0093 of the distance.
  (size_mm, farthest) = each((20.0, 533.0), (150.0, 3998.0))
  optics = Optics { size_mm, distance_mm: farthest, index: 1.49 }
  expect warnings(Lettering("L"), 200, optics).is_empty()
  expect warnings(Lettering("L"), 200, Optics { ..optics, distance_mm: farthest + 1.0 }).size == 1
}

type Length = Int where 0 <= it <= 30

test "unless there's a warning, the faintest sign among the boldest gets light" (length: Length) {
  lettering = Lettering("B".repeat(length) + ".")
  cells = least_cells_per_letter * (length + 1)

  // A B and its gap are 10 units wide, and the period is at the right end of the line.
  unit = lettering.letter_height() / 8.0
  expect lettering.scatter(cells).any(point => point.x / unit > 5.0 * F64(length) - 1.0)
}
