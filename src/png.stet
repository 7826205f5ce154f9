// Writes the two kinds of PNG file that the command makes. Their pixels aren't compressed.
import crc

const signature: [u8] = [0x89, 'P', 'N', 'G', '\r', '\n', 0x1a, '\n']
const max_block_size = 65535
const adler_modulus = 65521

table Format | bit_depth: u8 | color_type: u8 {
  gray       | 16            | 0
  indexed    | 8             | 3
}

pub data Color { red: u8, green: u8, blue: u8 }

// A square picture in 16-bit gray, from the top row down. The comment has to be ASCII.
pub fn gray(side: Int, levels: [u16], comment: Str) -> List<u8> {
  require side > 0, levels.size == side * side

  var pixels = List<u8>()
  for level in levels { pixels.put_be16(level) }
  encode(side, :gray, "tEXt", concat(["Comment\0", comment]), pixels)
}

// A square picture whose pixels are positions in a palette, from the top row down.
pub fn indexed(side: Int, pixels: [u8], palette: [Color; 256]) -> List<u8> {
  require side > 0, pixels.size == side * side

  var colors = List<u8>()
  for color in palette { colors.extend([color.red, color.green, color.blue]) }
  encode(side, :indexed, "PLTE", colors, pixels)
}

fn encode(side: Int, format: Format, extra_kind: Str, extra: [u8], pixels: [u8]) -> List<u8> {
  var header = List<u8>()
  header.put_be32(u32(side))
  header.put_be32(u32(side))
  header.extend([format.bit_depth, format.color_type, 0, 0, 0])

  var rows = List<u8>()
  for row in pixels.chunks(pixels.size / side) {
    rows.push(0)  // The row has no filter.
    rows.extend(row)
  }

  var file = copy signature
  add_chunk(edit file, "IHDR", header)
  add_chunk(edit file, extra_kind, extra)
  add_chunk(edit file, "IDAT", zlib_stored(rows))
  add_chunk(edit file, "IEND", [])
  file
}

fn add_chunk(edit file: List<u8>, kind: Str, contents: [u8]) {
  file.put_be32(u32(contents.size))
  file.extend(kind)
  file.extend(contents)
  file.put_be32(crc.crc32(crc.crc32(0, kind), contents))
}

fn zlib_stored(bytes: [u8]) -> List<u8> {
  require bytes.size > 0

  var stream: List<u8> = [0x78, 0x01]
  for start in 0..bytes.size by max_block_size {
    end = min(start + max_block_size, bytes.size)
    stream.push(if end == bytes.size { 1 } else { 0 })
    stream.put_le16(u16(end - start))
    stream.put_le16(~u16(end - start))
    stream.extend(bytes[start..end])
  }

  stream.put_be32(adler32(bytes))
  stream
}

fn adler32(bytes: [u8]) -> u32 {
  var low = 1, high = 0
  for run in bytes.chunks(4096) {
    for byte in run {
      low += byte
      high += low
    }

    (low, high) = (low % adler_modulus, high % adler_modulus)
  }

  u32(high * 65536 + low)
}
