expect warnings(Lettering("Happy birthday"), 50_000).is_empty()
expect warnings(Lettering("Hi"), 400).is_empty()

expect warnings(Lettering("Hi"), 399)
  == ["with so few cells, letters may be patchy or missing. Try --cells 400."]

expect warnings(Lettering("Congratulations"), 50_000) == [
  "the letters are only 4.9 mm tall, and the sun blurs them by 2.8 mm. Try fewer or shorter words.",
]

type Length = Int where 0 <= it <= 30

test "unless there's a warning, the faintest sign among the boldest gets light" (length: Length) {
  lettering = Lettering("B".repeat(length) + ".")
  cells = least_cells_per_letter * (length + 1)

  // A B and its gap are 10 units wide, and the period is at the right end of the line.
  unit = lettering.letter_height() / 8.0
  expect lettering.scatter(cells).any(point => point.x / unit > 5.0 * F64(length) - 1.0)
}
