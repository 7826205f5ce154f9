import codec

expect adler32("Wikipedia") == 0x11e6_0398
expect adler32(List.filled(100_000, u8(255))) == 0x149a302c

test "a gray picture matches one that was made with Python's zlib" {
  chunks = [
    "89504e470d0a1a0a",
    "0000000d4948445200000002000000021000000000074d8ebb",
    "0000000a74455874436f6d6d656e74006869a2a25866",
    "00000015494441547801010a00f5ff0000000102000003ffff03230205cd66246e",
    "0000000049454e44ae426082",
  ]

  expect codec.hex(gray(2, [0, 0x0102, 3, 0xffff], "hi")) == chunks.join("")
}

test "only the last block is marked as the last" {
  size = each(65535, 65536)
  stream = zlib_stored(List.filled(size, u8(7)))
  expect stream[2..7] == [u8(size == 65535), 0xff, 0xff, 0, 0]
  expect stream.size == 6 + size + 5 * size.ceil_div(65535)
  if size == 65536 { expect stream[65542..65548] == [1, 1, 0, 0xfe, 0xff, 7] }
}

test "an indexed picture has its palette and then its pixels" {
  file = indexed(1, [9], [Color { red: 1, green: 2, blue: 3 }; 256])
  expect file[24..26] == [8, 3]
  expect file[33..44] == [0, 0, 3, 0, 'P', 'L', 'T', 'E', 1, 2, 3]
  expect file.contains([1, 2, 0, 0xfd, 0xff, 0, 9])
}
