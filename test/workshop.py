#!/usr/bin/env python3
"""Reads the saved files as a workshop would, with none of the program's code, and checks that the
tile for "L" writes an L that's evenly lit and the right way round."""
import math
import os
import re
import struct
import subprocess
import zlib


def read_png(name):
    """Returns the chunks by their kind, and the rows of pixels."""
    with open(name, "rb") as file:
        data = file.read()
    assert data[:8] == b"\x89PNG\r\n\x1a\n"
    chunks, at = {}, 8
    while at < len(data):
        (size,) = struct.unpack_from(">I", data, at)
        body = data[at + 4 : at + 8 + size]
        assert struct.unpack_from(">I", data, at + 8 + size) == (zlib.crc32(body),)
        chunks[body[:4]] = body[4:]
        at += 12 + size
    width, height, bits = struct.unpack_from(">IIB", chunks[b"IHDR"])
    layout = f">x{width}{'H' if bits == 16 else 'B'}"
    rows = list(struct.iter_unpack(layout, zlib.decompress(chunks[b"IDAT"])))
    assert len(rows) == height
    return chunks, rows


subprocess.run([os.environ["PROGRAM"], "L", "--pixels", "400"], check=True)
chunks, levels = read_png("tile/heights.png")
numbers = re.findall(r"\d+(?:\.\d+)?", chunks[b"tEXt"].decode())
width, index, depth, distance = map(float, numbers)
pitch = width / (len(levels) - 1)

# An L is 8 units tall and 5 wide, and it's drawn with a pen of radius 0.55.
unit = 0.86 * width / 11.1


def distance_from_stroke(x, y):
    stem = math.hypot(x + 2.5 * unit, max(abs(y) - 4 * unit, 0))
    foot = math.hypot(max(abs(x) - 2.5 * unit, 0), y + 4 * unit)
    return min(stem, foot)


landings = []
bend = (index - 1) * distance * depth / 65535 / (2 * pitch)
for row in range(1, len(levels) - 1):
    for column in range(1, len(levels) - 1):
        right = column * pitch + bend * (levels[row][column + 1] - levels[row][column - 1])
        down = row * pitch + bend * (levels[row + 1][column] - levels[row - 1][column])
        # The map is seen from the wall, so the wall's reader sees its mirror image.
        landings.append((width / 2 - right, width / 2 - down))

on_ink = sum(distance_from_stroke(x, y) < 0.55 * unit + 0.2 for x, y in landings) / len(landings)
assert on_ink > 0.99, on_ink

# The top half of the stem has 4.875 of the letter's 15.185 square units.
in_top_half = sum(y > 0 for _, y in landings) / len(landings)
assert abs(in_top_half - 4.875 / 15.185) < 0.005, in_top_half

chunks, shades = read_png("tile/wall.png")


def brightness(x, y):
    shade = shades[int((0.5 - y / 130) * len(shades))][int((0.5 + x / 130) * len(shades))]
    return sum(chunks[b"PLTE"][3 * shade : 3 * shade + 3])


stem, foot = brightness(-2.5 * unit, 2 * unit), brightness(unit, -4 * unit)
shadow, open_sun = brightness(2.5 * unit, 4 * unit), brightness(60, 60)
assert shadow < open_sun < min(stem, foot), (shadow, open_sun, stem, foot)
