import ./optics { default_optics }
import ./samples

expect lettering_warnings(Lettering("Happy birthday"), 50_000, default_optics).is_empty()
expect lettering_warnings(Lettering("Hi"), 400, default_optics).is_empty()

expect lettering_warnings(Lettering("Hi"), 399, default_optics)
  == ["with so few cells, letters may be patchy or missing. Try --cells 400."]

expect lettering_warnings(Lettering("Congratulations"), 50_000, default_optics) == [
  "the letters are only 4.9 mm tall, and the sun blurs them by 2.8 mm. "
    + "Try fewer or shorter words, or a nearer wall.",
]

test "each warning ends with the first advice that applies" {
  (words, nearer) = ("Try fewer or shorter words.", "Try a nearer wall.")
  either = "Try fewer or shorter words, or a nearer wall."
  (smaller, farther) = ("Try a smaller tile, with --size.", "Try a farther wall, with --distance.")
  (message, size_mm, distance_mm, for_blur, for_steepness) = each<(Str, F64, F64, Str?, Str)>(
    ("I", 20.0, 5000.0, nearer, words),
    (" ❤\u{fe0f}\n", 20.0, 5000.0, nearer, words),
    ("II", 20.0, 5000.0, either, words),
    ("Congratulations", 20.0, 50.0, words, words),
    ("Congratulations", 20.0, 50.001, either, words),
    ("Hi", 1000.0, 5000.0, none, smaller),
    ("Hi", 1000.0, 4999.999, none, farther),
    ("Hi", 100.0, 50.0, none, farther),
  )
  (lettering, optics) = (Lettering(message), Optics { size_mm, distance_mm, index: 1.49 })
  expect lettering_warnings(lettering, 50_000, optics).first()?.cut_text(" mm. ").1 == for_blur

  // No light gets out of so steep a prism.
  prism = samples.map_of(2, [65535, 0, 65535, 0], 2.0 * size_mm, optics)
  expect steepness_warning(lettering, prism)
    == "the tile is too steep, so 100% of its light strays. {for_steepness}"
}

test "letters are too small under 2.5 times the blur, at any size and distance" {
  // An L is 0.6198 of the tile's side, and the blur is 0.0093 of the distance.
  (size_mm, farthest) = each((20.0, 533.0), (150.0, 3998.0))
  optics = Optics { size_mm, distance_mm: farthest, index: 1.49 }
  expect lettering_warnings(Lettering("L"), 200, optics).is_empty()
  expect lettering_warnings(Lettering("L"), 200, Optics {
    ..optics,
    distance_mm: farthest + 1.0,
  }).size == 1
}

type Length = Int where 0 <= it <= 30

test "unless there's a warning, the faintest sign among the boldest gets light" (length: Length) {
  lettering = Lettering("B".repeat(length) + ".")
  cells = least_cells_per_letter * (length + 1)

  // A B and its gap are 10 units wide, and the period is at the right end of the line.
  unit = lettering.letter_height() / 8.0
  expect lettering.scatter(cells).any(point => point.x / unit > 5.0 * F64(length) - 1.0)
}

// A flat map with a cliff down its first column of quads.
fn cliff(side: Int) -> HeightMap {
  samples.map_of(
    side,
    List.filled_by(side * side, i => if i % side == 0 { u16(65535) } else { 0 }),
    20.0,
  )
}

expect steepness_warning(Lettering("L"), cliff(21)) is none

expect steepness_warning(Lettering("L"), cliff(20))
  == "the tile is too steep, so 5.3% of its light strays. Try a farther wall, with --distance."

test "a ray may miss by a tenth of the letters' height" {
  // On this tile an L is 123.96 mm tall. The prism's middle is 30 mm up, and its slope is 0.3.
  angle = F64(0.3).atan()
  tangent = ((1.49 * angle.sin()).asin() - angle).tan()
  farthest = (12.396 + 30.0 * tangent) / (tangent - 0.49 * 0.3)
  beyond = each(-1.0, 1.0)
  optics = Optics { size_mm: 200.0, distance_mm: farthest + beyond, index: 1.49 }
  prism = samples.map_of(2, [65535, 0, 65535, 0], 60.0, optics)
  expect (steepness_warning(Lettering("L"), prism) is none) == (beyond < 0.0)
}

test "advice can be followed, and never adds to a blur that was warned of" {
  message = each("I", "❤\u{fe0f}", "Hi", "Thank you", "Congratulations", "W".repeat(40))
  optics = Optics {
    size_mm: each(20.0, 100.0, 1000.0),
    distance_mm: each(50.0, 50.5, 300.0, 4999.5, 5000.0),
    index: each(1.3, 2.0),
  }

  lettering = Lettering(message)
  map = samples.tile_for(message, cells: each(1, 16), side: 8, optics: optics).map
  said = lettering_warnings(lettering, 50_000, optics).join("")
    + (steepness_warning(lettering, map) else "")
  has_blur = said.contains("the sun blurs")
  if said.contains("fewer or shorter words") { expect lettering.letter_count() > 1 }
  if said.contains("nearer wall") { expect optics.distance_mm > 50.0 }
  if said.contains("farther wall") { expect optics.distance_mm < 5000.0 and not has_blur }
  if said.contains("smaller tile") { expect optics.size_mm > 20.0 and not has_blur }
}
