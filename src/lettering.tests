import random

fn lines_of(message: Str) -> List<Text> {
  paragraphs = message.lines().map(line => line.words().map(word => Word(word)))
  best_lines(paragraphs).map(line => line.map(word => word.text).join(" "))
}

test lines_of {
  "hello"              => ["hello"]
  "happy birthday mum" => ["happy", "birthday", "mum"]
  "will you marry me?" => ["will", "you", "marry", "me?"]
  "I am so happy"      => ["I am", "so", "happy"]
  "new I dad"          => ["new", "I dad"]
  "a\n\n  b \t c \n"   => ["a", "b c"]
}

// Tries a break or a space in each gap between the words.
fn least_side(words: [Word]) -> Int {
  sides = List.filled_by(1 << (words.size - 1), breaks => {
    var lines: List<List<Word>> = [[words[0]]]
    for gap, word in words[1..] {
      if (breaks >> gap) & 1 == 1 { lines.push([]) }
      lines[lines.size - 1].push(word)
    }

    block_side(lines)
  })

  sides.min() else panic("there's a way to break them")
}

test "no other line breaks would make the letters larger" (seed: u16) {
  known = "I a my you mum dad all our love best happy".words().map(word => Word(word))
  var rng = random.new(seed)
  for count in 1..=7 {
    words = List.filled_by(count, _ => known[rng.below(known.size)])
    expect block_side(best_lines([words])) == least_side(words)
  }
}

expect Lettering(" \n ") fails MessageError.blank
expect Lettering("50%") fails MessageError.no_glyph('%')
expect Lettering("I ❤\u{fe0f} U").letter_count() == 3

// A call of this only compiles if the items own no memory.
fn are_plain<T: Plain>(_items: [T]) -> Bool { true }

// So a message takes a few bytes for each character, however intricate its glyph.
expect are_plain(Lettering("8").letters)

test "letters read from left to right, and lines from the top" {
  letters = Lettering("IL\nM").letters
  expect letters.map(letter => letter.glyph.width) == [0, 5, 8]
  expect letters.map(letter => letter.origin())
    == [vec2(-4.5, 1.5), vec2(-0.5, 1.5), vec2(-4.0, -11.5)]
}

table Piece | text: Str {
  wide      | "W"
  dot       | "."
  comma     | ","
  heart     | "♥"
  space     | " "
  newline   | "\n"
}

test "the points are all different, on the ink and inside the shadow" (
  pieces: List<Piece>,
  count: u8,
) {
  lettering = Lettering("Q" + pieces.map(piece => piece.text).join(""))
  points = lettering.scatter(count)
  expect Set.of(points.map(point => (point.x.bits(), point.y.bits()))).size == count
  for point in points {
    expect max(point.x.abs(), point.y.abs()) < 0.5
    expect lettering.letters.any(
      letter => letter.glyph.has_ink(point / lettering.scale - letter.origin())
    )
  }
}

test "a tail stays inside the shadow" {
  expect Lettering("Q").scatter(500).all(point => point.y > -0.5)
}

test "each letter gets points in proportion to its ink" {
  // An I is a bar of 8 by 1.1 with round ends, and a period is just the ends.
  ends = 3.14159 * 0.55 * 0.55
  on_period = Lettering("I.").scatter(5000).count(point => point.x > 0.0)
  expect F64(on_period).is_near(5000.0 * ends / (8.8 + 2.0 * ends), 15.0)
}

// Tries one place at a time, in order.
fn plain_scatter(lettering: Lettering, count: Int) -> List<Point> {
  var points = List<Point>(), number = 0
  while points.size < count {
    (round, which) = (number / lettering.letters.size, number % lettering.letters.size)
    step = u64(round + 7919 * which)
    (x, y) = (step *% 0xc13f_a9a9_02a6_328f, step *% 0x91e1_0da5_c79e_7b1d)
    fraction = vec2(F64(x >> 11), F64(y >> 11)) / F64(1 << 53)
    at = font.box_low + fraction.times(font.box_high - font.box_low)
    letter = lettering.letters[which]
    if letter.glyph.has_ink(at) { points.push((letter.origin() + at) * lettering.scale) }
    number += 1
  }

  points
}

fn expect_plain_points(message: Str, count: Size) {
  lettering = Lettering(message)
  expect lettering.scatter(count).sorted_by(point => (point.x, point.y))
    == plain_scatter(lettering, count).sorted_by(point => (point.x, point.y))
}

test "it finds the plain version's points" (pieces: List<Piece>, count: u8) {
  expect_plain_points("8" + pieces.map(piece => piece.text).join(""), count)
}

test "it finds the plain version's points for a real message" {
  expect_plain_points("Happy 50th birthday, Grandma ♥", 6000)
}

table Key | text: Str   | drawn: Str {
  capital | "R"         | "R"
  small   | "g"         | "g"
  digit   | "7"         | "7"
  heart   | "❤\u{fe0f}" | "❤"
  quote   | "’"         | "’"
  space   | " "         | ""
  tab     | "\t"        | ""
  newline | "\n"        | ""
  both    | "\r\n"      | ""
}

test "all that's typed is drawn, on centered lines, with wider gaps between words" (
  keys: List<Key>,
) {
  (message, drawn) = (keys.map(key => key.text).join(""), keys.map(key => key.drawn).join(""))
  if drawn.is_empty() {
    expect Lettering(message) fails MessageError.blank
    return
  }

  // Read the wall back, by its gaps.
  var read = List<Text>()
  for line in Lettering(message).letters.chunks_by(letter => letter.y) {
    var right = line[0].x - 18
    for letter in line {
      expect letter.x - right is 8 | 18
      if letter.x - right == 18 { read.push("") }
      read[read.size - 1].push_char(letter.symbol)
      right = letter.x + 2 * letter.glyph.width
    }

    expect right == -line[0].x
  }

  expect read == message.words().map(word => word.replace("\u{fe0f}", ""))
}

test "a character that has no glyph is refused wherever it is" (before: List<Key>, symbol: Char) {
  if Glyph.of(symbol) is not none or symbol is ' ' | '\t' | '\n' | '\r' | '\u{c}' | '\u{fe0f}' {
    return
  }

  message = "A" + before.map(key => key.text).join("") + "{symbol}B"
  expect Lettering(message) fails MessageError.no_glyph(refused) and refused == symbol
}
