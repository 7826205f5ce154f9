// Lays a message out on the wall, and scatters points over it. The lettering goes inside the tile's
// shadow, where the wall is dark, and is measured in the tile's own coordinates.
import parallel
import vectors { vec2 }
import ./font { Glyph }
import ./geometry { Point }

// How much of the shadow's width or height the lettering may span.
const span = 0.86

// These are in font units, between the middles of strokes.
const letter_gap = 4
const word_gap = 9
const line_pitch = 13
const capital_height = 8
const tail_depth = 1

pub type MessageError = blank | no_glyph(Char)

type Word { text: Str, width: Int }
  claim @width == advance(@text.chars.remaining()) - letter_gap

// How far the pen moves in writing some symbols.
spec fn advance(symbols: [Char]) -> Int {
  symbols.sum(symbol => Int(Glyph.of(symbol)?.width else 0) + letter_gap)
}

spec fn symbols_of(words: [Word]) -> [Char] { words.flat_map(word => word.text.chars.remaining()) }

fn glyph_for(symbol: Char) -> Glyph { Glyph.of(symbol) else fail MessageError.no_glyph(symbol) }

fn Word.new(text: Str) -> Word {
  claim if succeeds {
    result.text == text and codes_of(text.chars.remaining()) == utf8_chars(text)
  }

  Word {
    text,
    width: text.char_list().sum(symbol => glyph_for(symbol).width + letter_gap) - letter_gap,
  }
}

fn line_width(line: [Word]) -> Int { line.sum(word => word.width + word_gap) - word_gap }

// Breaks a paragraph into lines. A word that's wider than the room gets a line of its own.
fn wrap(words: [Word], room: Int) -> List<List<Word>> {
  // No word is lost, repeated or moved.
  claim result.flat_map(line => line) == words

  var lines = List<List<Word>>(), line = List<Word>(), used = 0
  for at, word in words {
    invariant lines.flat_map(done => done) + line == words[..at]

    if not line.is_empty() and used + word.width > room {
      lines.push(replace(edit line, []))
      used = 0
    }

    line.push(word)
    used += word.width + word_gap
  }

  if not line.is_empty() { lines.push(line) }
  lines
}

// A comma or a Q has a tail below the line. As much is left above, to keep the capitals centered.
fn block_height(lines: [List<Word>]) -> Int {
  (lines.size - 1) * line_pitch + capital_height + 2 * tail_depth
}

// The side of the smallest square that holds these lines.
fn block_side(lines: [List<Word>]) -> Int {
  claim result >= (lines.size - 1) * line_pitch + capital_height + 2 * tail_depth
  claim every line in lines { line.sum(word => word.width + word_gap) - word_gap <= result }

  var side = block_height(lines)
  for line in lines { side = max(side, line_width(line)) }
  side
}

fn wrap_all(paragraphs: [List<Word>], room: Int) -> List<List<Word>> {
  claim result.flat_map(line => line) == paragraphs.flat_map(words => words)

  var lines = List<List<Word>>()
  for words in paragraphs { lines.append(wrap(words, room)) }

  lines
}

// Tries wider and wider lines, and keeps those that let the letters be largest.
fn best_lines(paragraphs: [List<Word>]) -> List<List<Word>> {
  claim result.flat_map(line => line) == paragraphs.flat_map(words => words)

  var best = wrap_all(paragraphs, 0), room = 0
  while room < block_side(best) {
    room += 1 + room / 32
    lines = wrap_all(paragraphs, room)
    if block_side(lines) <= block_side(best) { best = lines }
  }

  // Those steps skip some widths. If any smaller square holds the words, the next size down does.
  loop {
    narrower = wrap_all(paragraphs, block_side(best) - 1)
    if block_side(narrower) >= block_side(best) { return best }
    best = narrower
  }
}

// `x` and `y` are the glyph's origin, in halves of a font unit from the middle of the wall.
type Letter { symbol: Char, glyph: Glyph, x: Int, y: Int }
  // No character is drawn as another.
  claim Glyph.of(@symbol) is some(own) and identical(own, @glyph)

inline fn Letter.origin(self) -> Point { vec2(F64(@x), F64(@y)) / 2.0 }

spec fn Letter.right(self) -> Int { @x + 2 * @glyph.width }

// Each letter is a gap to the right of the one before, or else a line below it.
spec fn is_in_reading_order(letters: [Letter]) -> Bool {
  every i in 1..letters.size {
    (letters[i].y == letters[i - 1].y and letters[i].x >= letters[i - 1].right() + 2 * letter_gap)
      or letters[i].y <= letters[i - 1].y - 2 * line_pitch
  }
}

spec fn is_row(letters: [Letter], left: Int, right: Int, y: Int) -> Bool {
  is_in_reading_order(letters) and every letter in letters {
    letter.y == y and left <= letter.x and letter.right() <= right
  }
}

fn place_word(word: Word, left: Int, y: Int) -> List<Letter> {
  claim if succeeds {
    result.map(letter => letter.symbol) == word.text.chars.remaining()
  }

  claim if succeeds { is_row(result, left, left + 2 * word.width, y) }

  var letters = List<Letter>(), x = left
  for symbol in word.text.chars {
    invariant letters.map(letter => letter.symbol) + _rest.chars.remaining()
      == word.text.chars.remaining()
    invariant x + 2 * advance(_rest.chars.remaining()) == left + 2 * (word.width + letter_gap)
    invariant x >= left and is_row(letters, left, x - 2 * letter_gap, y)

    glyph = glyph_for(symbol)
    next = x + 2 * (glyph.width + letter_gap)
    letters.push(Letter { symbol, glyph, x, y })
    x = next
  }

  letters
}

// Centers a line, with a gap between its words.
fn place_line(line: [Word], y: Int) -> List<Letter> {
  spec width = line.sum(word => word.width + word_gap) - word_gap
  claim if succeeds { result.map(letter => letter.symbol) == symbols_of(line) }
  claim if succeeds { is_row(result, -width, width, y) }

  var letters = List<Letter>(), x = -line_width(line)
  for done, word in line {
    invariant x == 2 * line[..done].sum(earlier => earlier.width + word_gap) - width
    invariant x >= -width and is_row(letters, -width, x - 2 * word_gap, y)

    letters.append(place_word(word, x, y))
    x += 2 * (word.width + word_gap)
  }

  letters
}

// A glyph's strokes are from 0 to 9 units above its origin.
spec fn is_in_square(letter: Letter, side: Int) -> Bool {
  -side <= letter.x and letter.right() <= side and -side <= letter.y and letter.y + 18 <= side
}

// `side` is that of a square around the middle of the wall, in font units, and `scale` is the size
// of one unit there.
pub type Lettering { letters: List<Letter>, side: Int, scale: F64 } where letters.size > 0
  claim is_in_reading_order(@letters)
  claim every letter in @letters { is_in_square(letter, @side) }
  claim identical(@scale, scale_for(@side))

fn scale_for(side: Int) -> F64 { span / (F64(side) + 2.0 * font.pen_radius) }

fn Lettering.of_lines(lines: [List<Word>]) -> Lettering {
  claim if succeeds {
    result.letters.map(letter => letter.symbol) == symbols_of(lines.flat_map(line => line))
  }

  side = block_side(lines)
  var letters = List<Letter>()
  top = (lines.size - 1) * line_pitch - 2 * font.middle_height
  for row, line in lines {
    invariant letters.map(letter => letter.symbol)
      == symbols_of(lines[..row].flat_map(done => done))
    invariant every letter in letters {
      is_in_square(letter, side) and letter.y >= top - 2 * (row - 1) * line_pitch
    }

    letters.append(place_line(line, top - 2 * row * line_pitch))
  }

  if letters.is_empty() { fail MessageError.blank }
  Lettering { letters, side, scale: scale_for(side) }
}

spec fn codes_of(symbols: [Char]) -> [Int] { symbols.map(symbol => Int(u32(symbol))) }

// The code points of each word of each line, in order.
spec fn typed_codes(lines: [Str]) -> [Int] {
  lines.flat_map(line => line.word_list().flat_map(word => utf8_chars(word)))
}

fn words_of(line: Str) -> List<Word> {
  spec typed = line.word_list().flat_map(word => utf8_chars(word))
  claim if succeeds { codes_of(symbols_of(result)) == typed }

  var words = List<Word>()
  for text in line.words() {
    invariant codes_of(symbols_of(words)) + _rest.remaining().flat_map(word => utf8_chars(word))
      == typed

    words.push(Word(text))
  }

  words
}

fn paragraphs_of(lines: [Str]) -> List<List<Word>> {
  claim if succeeds {
    codes_of(symbols_of(result.flat_map(words => words))) == typed_codes(lines)
  }

  var paragraphs = List<List<Word>>()
  for line in lines { paragraphs.push(words_of(line)) }

  paragraphs
}

// Phones put an invisible mark after a heart, to ask for it in color.
fn without_color_marks(message: Str) -> Text { message.replace("\u{fe0f}", "") }

// A line break in the message starts a new line, and long lines wrap between words.
pub fn Lettering.new(message: Str) -> Lettering {
  // There's a letter for each character of each word, in the order that they were typed.
  claim if succeeds {
    codes_of(result.letters.map(letter => letter.symbol))
      == typed_codes(without_color_marks(message).lines())
  }

  plain = without_color_marks(message)
  Lettering.of_lines(best_lines(paragraphs_of(plain.lines())))
}

pub fn Lettering.letter_count(self) -> Int { @letters.size }

pub fn Lettering.letter_height(self) -> F64 { F64(capital_height) * @scale }

// Returns where a letter tries to put a point in a round, in its glyph's box. The places are those
// of the R2 sequence, any run of which covers a square evenly. Its steps are the powers of the
// plastic number's inverse, as 64-bit fractions.
inline fn place_to_try(letter: Int, round: Int) -> Point {
  // Each letter starts at its own place in the sequence, so that their points don't line up.
  number = u64(round) +% 7919 *% u64(letter)
  (x, y) = (number *% 0xc13f_a9a9_02a6_328f, number *% 0x91e1_0da5_c79e_7b1d)
  fraction = vec2(F64(Int(x >> 11)), F64(Int(y >> 11))) / F64(1 << 53)
  font.box_low + fraction.times(font.box_high - font.box_low)
}

// A card scores a letter's tries in this many rounds, with a bit for each that hit the ink. With n
// letters, card c belongs to the letter `c % n`, and the cards `c / n` of all letters are a layer.
const rounds_on_card = 64

simd fn Lettering.fill_card(self, card: Int) -> u64 {
  (layer, letter) = (card / @letters.size, card % @letters.size)
  var hits: u64 = 0
  for first in 0..rounds_on_card by font.lanes {
    var x = [0.0; font.lanes], y = [0.0; font.lanes]
    for k in 0..font.lanes {
      at = place_to_try(letter, layer * rounds_on_card + first + k)
      (x[k], y[k]) = (at.x, at.y)
    }

    hits |= @letters[letter].glyph.ink_at(x, y) <<% first
  }

  hits
}

// Returns whole layers of cards, which have the first `count` hits.
fn Lettering.first_hits(self, count: Int) -> List<u64> {
  letters = @letters.size
  var cards = List<u64>(), hits = 0
  while hits < count {
    // No letter covers half of its box, so this seldom tries more than it needs.
    layers = (2 * (count - hits)).ceil_div(rounds_on_card * letters)
    more = parallel.filled_by(layers * letters, i => @fill_card(cards.size + i))
    hits += more.sum(card => card.count_ones())
    cards.append(more)
  }

  // Take back the latest tries.
  var number = cards.size * rounds_on_card
  while hits > count {
    number -= 1
    (round, letter) = (number / letters, number % letters)
    edit card = cards[round / rounds_on_card * letters + letter]
    bit = u64(1) << (round % rounds_on_card)
    hits -= Int(card & bit != 0)
    card &= ~bit
  }

  cards
}

// Returns `count` points that are spread evenly over the ink. In each round, every letter tries one
// place in a box of the same size, so each gets points in proportion to its ink.
pub fn Lettering.scatter(self, count: Size) -> List<Point> {
  claim result.size == count

  cards = @first_hits(count)
  var starts: List<Int> = [0]
  for batch in cards.chunks(cards_in_batch) {
    starts.push(starts[starts.size - 1] + batch.sum(card => card.count_ones()))
  }

  var points = List.filled(count, vec2(0.0, 0.0))
  parallel.parts(edit points, starts, (batch, edit found) => {
    @place_hits(batch * cards_in_batch, cards.chunk_up_to(batch, cards_in_batch), edit found)
  })

  points
}

const cards_in_batch = 256

// Sets `points` to the hits of the cards from `first` on.
fn Lettering.place_hits(self, first: Int, cards: [u64], edit points: [Point]) {
  var next = 0
  for i, card in cards {
    (layer, letter) = ((first + i) / @letters.size, (first + i) % @letters.size)
    var hits = card
    while hits != 0 {
      at = place_to_try(letter, layer * rounds_on_card + hits.trailing_zeros())
      points[next] = (@letters[letter].origin() + at) * @scale
      next += 1
      hits &= hits - 1
    }
  }
}
