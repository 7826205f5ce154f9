// A font of rounded capitals, drawn with one pen. Even strokes stay readable after the sun has
// blurred them, where thin ones would fade.
import vectors { vec2 }
import ./geometry { Point }

// These are in font units. A capital's strokes run from y = 1 to y = 9.
pub const pen_radius = 0.55
pub const middle_height = 5

const pieces_in_curve = 6

// Strokes are separated by spaces. A stroke is a series of points, each written as an x digit and a
// y digit. A point after ~ is a control point, which bends the line between its neighbors.
table strokes(symbol: Char) -> Str? {
  'A'                => "013961 1353"
  'B'                => "010929~5957~552505 25~6563~613101"
  'C'                => "68~5939~0905~0131~5162"
  'D'                => "010929~6965~612101"
  'E'                => "59090151 0545"
  'F'                => "590901 0545"
  'G'                => "68~5939~0905~0131~616434"
  'H'                => "0109 6169 0565"
  'I'                => "0109"
  'J'                => "4943~4121~0103"
  'K'                => "0109 5904 2651"
  'L'                => "090151"
  'M'                => "0109438981"
  'N'                => "01096169"
  'O'                => "39~0905~0131~6165~6939"
  'P'                => "010929~5957~542404"
  'Q'                => "39~0905~0131~6165~6939 4360"
  'R'                => "010929~5957~542404 2451"
  'S'                => "68~5939~0907~0535~6563~6131~1102"
  'T'                => "0969 3931"
  'U'                => "0904~0131~616469"
  'V'                => "093169"
  'W'                => "0921476189"
  'X'                => "0169 0961"
  'Y'                => "093569 3531"
  'Z'                => "09690161"
  '0'                => "29~0905~0121~4145~4929"
  '1'                => "072921"
  '2'                => "07~1939~5957~56440151"
  '3'                => "08~1929~5957~5525~5553~5121~1102"
  '4'                => "41490363"
  '5'                => "591905~1626~5653~5121~1102"
  '6'                => "49~0904~0131~5153~5636~1604"
  '7'                => "095921"
  '8'                => "35~1517~1939~5957~5535~0503~0131~6163~6535"
  '9'                => "11~5156~5929~0907~0424~4456"
  '.'                => "01"
  ','                => "1200"
  ':'                => "02 06"
  ';'                => "16 1200"
  '!'                => "0904 01"
  '?'                => "07~0929~5957~5635~2524 21"
  '\'' or '‘' or '’' => "0907"
  '"' or '“' or '”'  => "0907 3937"
  '-'                => "0535"
  '+'                => "0565 3238"
  '='                => "0454 0757"
  '/'                => "0149"
  '('                => "29~0705~0220"
  ')'                => "09~2725~2200"
  '&'                => "6126~1718~1929~4948~4726~0403~0121~5165"
  '♥' or '❤' or '♡'  => "41~0407~0929~4947~4969~8987~8441"
  else               => none
}

data Segment { from: Point, to: Point }

pub type Width = Int where 0 <= it <= 9

// Each symbol's segments are worked out once, as the program is built.
const symbols: List<Char> = symbols_with_strokes()
const shapes: List<List<Segment>> = symbols.map(symbol => segments_for(symbol))

fn symbols_with_strokes() -> List<Char> {
  var found = List<Char>()
  for code in 0..=0x10ffff {
    if Char.of(u32(code)) is some(symbol) and strokes(symbol) is not none { found.push(symbol) }
  }

  found
}

fn segments_for(symbol: Char) -> List<Segment> {
  var segments = List<Segment>()
  for stroke in (strokes(symbol) else panic("it has strokes")).words() {
    add_stroke(edit segments, stroke.bytes)
  }

  segments
}

// The strokes run from x = 0 to x = width. `shape` is their position in `shapes`.
pub type Glyph { pub readonly width: Width, shape: Int }

// A small letter is drawn as its capital.
pub fn Glyph.of(symbol: Char) -> Glyph? {
  shape = try symbols.find(symbol.upper_ascii())
  var width = 0.0
  for segment in shapes[shape] { width = max(width, max(segment.from.x, segment.to.x)) }
  Glyph { width: width.ceil().to_int(0, 9) else panic("a coordinate is one digit"), shape }
}

fn point_at(stroke: [u8], at: Int) -> Point {
  vec2(F64(stroke[at] - '0'), F64(stroke[at + 1] - '0'))
}

fn add_stroke(edit segments: List<Segment>, stroke: [u8]) {
  var pen = point_at(stroke, 0), at = 2
  if stroke.size == 2 { segments.push(Segment { from: pen, to: pen }) }
  while at < stroke.size {
    if stroke[at] == '~' {
      (start, control, end) = (pen, point_at(stroke, at + 1), point_at(stroke, at + 3))
      for piece in 1..=pieces_in_curve {
        t = F64(piece) / F64(pieces_in_curve)
        to = start.mix(control, t).mix(control.mix(end, t), t)
        segments.push(Segment { from: pen, to })
        pen = to
      }

      at += 5
    } else {
      segments.push(Segment { from: pen, to: point_at(stroke, at) })
      pen = point_at(stroke, at)
      at += 2
    }
  }
}

// The corners of a box that holds any glyph's ink.
pub const box_low: Point = vec2(-pen_radius, -pen_radius)
pub const box_high: Point = vec2(9.0 + pen_radius, 9.0 + pen_radius)

pub fn Glyph.has_ink(self, at: Point) -> Bool {
  shapes[@shape].any(segment => {
    (along, offset) = (segment.to - segment.from, at - segment.from)
    fraction = if segment.from == segment.to {
      0.0
    } else {
      offset.dot(along) / along.length_squared()
    }

    (offset - along * fraction.clamp(0.0, 1.0)).length_squared() <= pen_radius * pen_radius
  })
}

pub const lanes = 16

// This is `has_ink` for several places at once, with a bit for each.
pub inline fn Glyph.ink_at(self, x: [F64; lanes], y: [F64; lanes]) -> u64 {
  var nearest = [F64.infinity(); lanes]
  for segment in shapes[@shape] {
    along = segment.to - segment.from
    per_length = if segment.from == segment.to { along } else { along / along.length_squared() }
    for k in 0..lanes {
      (dx, dy) = (x[k] - segment.from.x, y[k] - segment.from.y)
      ahead = dx.mul_add(per_length.x, dy * per_length.y)
      from_start = if ahead > 0.0 { ahead } else { 0.0 }
      fraction = if from_start < 1.0 { from_start } else { 1.0 }
      (off_x, off_y) = (fraction.mul_add(-along.x, dx), fraction.mul_add(-along.y, dy))
      squared = off_x.mul_add(off_x, off_y * off_y)
      nearest[k] = if squared < nearest[k] { squared } else { nearest[k] }
    }
  }

  var inked: u64 = 0
  for k in 0..lanes {
    inked |= if nearest[k] <= pen_radius * pen_radius { u64(1) << k } else { 0 }
  }

  inked
}
