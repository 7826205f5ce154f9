// Lays a message out on the wall, and scatters points over it. The lettering goes inside the tile's
// shadow, where the wall is dark, and is measured in the tile's own coordinates.
import parallel
import vectors { vec2 }
import ./font { Glyph }
import ./geometry { Point }

// How much of the shadow's width or height the lettering may span.
const span = 0.86

// These are in font units, between the middles of strokes.
const letter_gap = 4
const word_gap = 9
const line_pitch = 13
const capital_height = 8
const tail_depth = 1

pub type MessageError = blank | no_glyph(Char)

data Word { text: Str, width: Int }

fn glyph_for(symbol: Char) -> Glyph { Glyph.of(symbol) else fail MessageError.no_glyph(symbol) }

fn Word.new(text: Str) -> Word {
  var width = -letter_gap
  for symbol in text.chars { width += glyph_for(symbol).width + letter_gap }
  Word { text, width }
}

fn line_width(line: [Word]) -> Int { line.sum(word => word.width + word_gap) - word_gap }

// Breaks a paragraph into lines. A word that's wider than the room gets a line of its own.
fn wrap(words: [Word], room: Int) -> List<List<Word>> {
  // No word is lost, repeated or moved.
  claim result.flat_map(line => line) == words

  var lines = List<List<Word>>(), line = List<Word>(), used = 0
  for at, word in words {
    invariant lines.flat_map(done => done) + line == words[..at]

    if not line.is_empty() and used + word.width > room {
      lines.push(replace(edit line, []))
      used = 0
    }

    line.push(word)
    used += word.width + word_gap
  }

  if not line.is_empty() { lines.push(line) }
  lines
}

// A comma or a Q has a tail below the line. As much is left above, to keep the capitals centered.
fn block_height(lines: [List<Word>]) -> Int {
  (lines.size - 1) * line_pitch + capital_height + 2 * tail_depth
}

// The side of the smallest square that holds these lines.
fn block_side(lines: [List<Word>]) -> Int {
  var side = block_height(lines)
  for line in lines { side = max(side, line_width(line)) }
  side
}

// Tries wider and wider lines, and keeps those that let the letters be largest.
fn best_lines(paragraphs: [List<Word>]) -> List<List<Word>> {
  var best = paragraphs.flat_map(words => wrap(words, 0)), room = 0
  while room < block_side(best) {
    room += 1 + room / 32
    lines = paragraphs.flat_map(words => wrap(words, room))
    if block_side(lines) <= block_side(best) { best = lines }
  }

  best
}

// `origin` is in font units, from the middle of the wall.
type Letter { glyph: Glyph, origin: Point }

// `scale` is the size of a font unit on the wall.
pub type Lettering { letters: List<Letter>, scale: F64 } where letters.size > 0

// A line break in the message starts a new line, and long lines wrap between words.
pub fn Lettering.new(message: Str) -> Lettering {
  // Phones put an invisible mark after a heart, to ask for it in color.
  plain = message.replace("\u{fe0f}", "")
  paragraphs = plain.lines().map(line => line.words().map(word => Word(word)))
  lines = best_lines(paragraphs)
  if lines.is_empty() { fail MessageError.blank }

  var letters = List<Letter>()
  top = F64((lines.size - 1) * line_pitch) / 2.0 - font.middle_height
  for row, line in lines {
    var pen = vec2(-F64(line_width(line)) / 2.0, top - F64(row * line_pitch))
    for word in line {
      for symbol in word.text.chars {
        glyph = glyph_for(symbol)
        letters.push(Letter { glyph, origin: pen })
        pen.x += F64(glyph.width + letter_gap)
      }

      pen.x += F64(word_gap - letter_gap)
    }
  }

  Lettering { letters, scale: span / (F64(block_side(lines)) + 2.0 * font.pen_radius) }
}

pub fn Lettering.letter_count(self) -> Int { @letters.size }

pub fn Lettering.letter_height(self) -> F64 { F64(capital_height) * @scale }

// Returns where a letter tries to put a point in a round, in its glyph's box. The places are those
// of the R2 sequence, whose every stretch covers a square evenly. Its steps are the powers of the
// plastic number's inverse, as 64-bit fractions.
inline fn place_to_try(letter: Int, round: Int) -> Point {
  // Each letter starts at its own place in the sequence, so that their points don't line up.
  number = u64(round) +% 7919 *% u64(letter)
  (x, y) = (number *% 0xc13f_a9a9_02a6_328f, number *% 0x91e1_0da5_c79e_7b1d)
  fraction = vec2(F64(Int(x >> 11)), F64(Int(y >> 11))) / F64(1 << 53)
  font.box_low + fraction.times(font.box_high - font.box_low)
}

// A sheet is a letter's tries in this many rounds, as a bit for each that hit the ink. With n
// letters, sheet s belongs to the letter `s % n`, and the sheets `s / n` of all letters are a
// layer.
const rounds_in_sheet = 64

simd fn Lettering.try_sheet(self, sheet: Int) -> u64 {
  (layer, letter) = (sheet / @letters.size, sheet % @letters.size)
  var hits: u64 = 0
  for first in 0..rounds_in_sheet by font.lanes {
    var x = [0.0; font.lanes], y = [0.0; font.lanes]
    for k in 0..font.lanes {
      at = place_to_try(letter, layer * rounds_in_sheet + first + k)
      (x[k], y[k]) = (at.x, at.y)
    }

    hits |= @letters[letter].glyph.ink_at(x, y) <<% first
  }

  hits
}

// Returns whole layers of sheets, which have the first `count` hits.
fn Lettering.first_hits(self, count: Int) -> List<u64> {
  letters = @letters.size
  var sheets = List<u64>(), hits = 0
  while hits < count {
    // No letter covers half of its box, so this seldom tries more than it needs.
    layers = (2 * (count - hits)).ceil_div(rounds_in_sheet * letters)
    more = parallel.filled_by(layers * letters, i => @try_sheet(sheets.size + i))
    hits += more.sum(sheet => sheet.count_ones())
    sheets.append(more)
  }

  // Take back the latest tries.
  var number = sheets.size * rounds_in_sheet
  while hits > count {
    number -= 1
    (round, letter) = (number / letters, number % letters)
    edit sheet = sheets[round / rounds_in_sheet * letters + letter]
    bit = u64(1) << (round % rounds_in_sheet)
    hits -= Int(sheet & bit != 0)
    sheet &= ~bit
  }

  sheets
}

// Returns `count` points that are spread evenly over the ink. In each round, every letter tries one
// place in a box of the same size, so each gets points in proportion to its ink.
pub fn Lettering.scatter(self, count: Size) -> List<Point> {
  claim result.size == count

  sheets = @first_hits(count)
  var starts: List<Int> = [0]
  for batch in sheets.chunks(sheets_in_batch) {
    starts.push(starts[starts.size - 1] + batch.sum(sheet => sheet.count_ones()))
  }

  var points = List.filled(count, vec2(0.0, 0.0))
  parallel.parts(edit points, starts, (batch, edit found) => {
    @place_hits(batch * sheets_in_batch, sheets.chunk_up_to(batch, sheets_in_batch), edit found)
  })

  points
}

const sheets_in_batch = 256

// Sets `points` to the hits of the sheets from `first` on.
fn Lettering.place_hits(self, first: Int, sheets: [u64], edit points: [Point]) {
  var next = 0
  for i, sheet in sheets {
    (layer, letter) = ((first + i) / @letters.size, (first + i) % @letters.size)
    var hits = sheet
    while hits != 0 {
      at = place_to_try(letter, layer * rounds_in_sheet + hits.trailing_zeros())
      points[next] = (@letters[letter].origin + at) * @scale
      next += 1
      hits &= hits - 1
    }
  }
}
