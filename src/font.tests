const alphabet = "ABCDEFGHIJKLMNOPQRSTUVWXYZ0123456789.,:;!?'\"-+=/()&♥"

fn glyph(symbol: Char) -> Glyph { Glyph.of(symbol) else panic("there's no glyph") }

// The ink at each whole unit, with the top row first.
fn drawing(symbol: Char) -> List<Text> {
  shape = glyph(symbol)
  List.filled_by(10, row => {
    List
      .filled_by(7, x => if shape.has_ink(vec2(F64(x), F64(9 - row))) { "#" } else { "." })
      .join("")
  })
}

test "a letter is upright, and faces the right way" {
  expect drawing('F') == [
    "######.",
    "#......",
    "#......",
    "#......",
    "#####..",
    "#......",
    "#......",
    "#......",
    "#......",
    ".......",
  ]
}

test "every symbol has ink, and no two look the same" {
  drawings = alphabet.char_list().map(symbol => drawing(symbol).join(""))
  expect drawings.all(cells => cells.has('#'))
  expect Set.of(drawings).size == drawings.size
}

test "every stroke stays inside the box" {
  for symbol in alphabet.chars {
    for segment in shapes[glyph(symbol).shape] {
      for end in [segment.from, segment.to] { expect 0.0 <= end.x <= 9.0 and 0.0 <= end.y <= 9.0 }
    }
  }
}

expect drawing('q') == drawing('Q')
expect Glyph.of('~') is none
