#!/usr/bin/env python3
"""Reads the saved files as a workshop would, with none of the program's code, and checks that the
tile for "L" writes an L that's evenly lit and the right way round, and that its solid is that
same tile."""
import math
import os
import re
import struct
import subprocess
import zlib


def read_png(name):
    """Returns the chunks by their kind, and the rows of pixels."""
    with open(name, "rb") as file:
        data = file.read()
    assert data[:8] == b"\x89PNG\r\n\x1a\n"
    chunks, at = {}, 8
    while at < len(data):
        (size,) = struct.unpack_from(">I", data, at)
        body = data[at + 4 : at + 8 + size]
        assert struct.unpack_from(">I", data, at + 8 + size) == (zlib.crc32(body),)
        chunks[body[:4]] = body[4:]
        at += 12 + size
    width, height, bits = struct.unpack_from(">IIB", chunks[b"IHDR"])
    layout = f">x{width}{'H' if bits == 16 else 'B'}"
    rows = list(struct.iter_unpack(layout, zlib.decompress(chunks[b"IDAT"])))
    assert len(rows) == height
    return chunks, rows


def read_map():
    """Returns the rows of levels, and the width, index, depth and distance in the map's comment."""
    chunks, levels = read_png("tile/heights.png")
    numbers = re.findall(r"\d+(?:\.\d+)?", chunks[b"tEXt"].decode())
    return levels, *map(float, numbers)


def check_pictures():
    levels, width, index, depth, distance = read_map()
    pitch = width / (len(levels) - 1)

    # An L is 8 units tall and 5 wide, and it's drawn with a pen of radius 0.55.
    unit = 0.86 * width / 11.1

    def distance_from_stroke(x, y):
        stem = math.hypot(x + 2.5 * unit, max(abs(y) - 4 * unit, 0))
        foot = math.hypot(max(abs(x) - 2.5 * unit, 0), y + 4 * unit)
        return min(stem, foot)

    landings = []
    bend = (index - 1) * distance * depth / 65535 / (2 * pitch)
    for row in range(1, len(levels) - 1):
        for column in range(1, len(levels) - 1):
            right = column * pitch + bend * (levels[row][column + 1] - levels[row][column - 1])
            down = row * pitch + bend * (levels[row + 1][column] - levels[row - 1][column])
            # The map is seen from the wall, so the wall's reader sees its mirror image.
            landings.append((width / 2 - right, width / 2 - down))

    on_ink = sum(distance_from_stroke(x, y) < 0.55 * unit + 0.2 for x, y in landings) / len(landings)
    assert on_ink > 0.99, on_ink

    # The top half of the stem has 4.875 of the letter's 15.185 square units.
    in_top_half = sum(y > 0 for _, y in landings) / len(landings)
    assert abs(in_top_half - 4.875 / 15.185) < 0.005, in_top_half

    view = 1.3 * width
    chunks, shades = read_png("tile/wall.png")

    def brightness(x, y):
        shade = shades[int((0.5 - y / view) * len(shades))][int((0.5 + x / view) * len(shades))]
        return sum(chunks[b"PLTE"][3 * shade : 3 * shade + 3])

    stem, foot = brightness(-2.5 * unit, 2 * unit), brightness(unit, -4 * unit)
    shadow, open_sun = brightness(2.5 * unit, 4 * unit), brightness(0.6 * width, 0.6 * width)
    assert shadow < open_sun < min(stem, foot), (shadow, open_sun, stem, foot)


def check_solid(thickness):
    levels, width, _, depth, _ = read_map()
    last = len(levels) - 1
    pitch = width / last
    heights = [[thickness - depth * (1 - level / 65535) for level in row] for row in levels[::-1]]
    with open("tile/tile.stl", "rb") as file:
        (count,) = struct.unpack("<80xI", file.read(84))
        triangles = [(t[:3], t[3:6], t[6:]) for t in struct.iter_unpack("<12x9f2x", file.read())]
    assert len(triangles) == count

    edges = {edge for a, b, c in triangles for edge in [(a, b), (b, c), (c, a)]}
    assert len(edges) == 3 * count and all((b, a) in edges for a, b in edges)

    raised = {corner for corner, _ in edges if corner[2] != 0}
    assert len(raised) == len(levels) ** 2
    for x, y, z in raised:
        across, up = round(x / pitch), round(y / pitch)
        assert 0 <= across <= last and 0 <= up <= last
        assert math.dist((x, y, z), (across * pitch, up * pitch, heights[up][across])) < 0.001

    # A solid that was inside out would have a negative volume.
    volume = 0
    for (ax, ay, az), (bx, by, bz), (cx, cy, cz) in triangles:
        volume += ((bx - ax) * (cy - ay) - (by - ay) * (cx - ax)) * (az + bz + cz) / 6
    mean_height = sum(map(sum, heights)) / len(levels) ** 2
    assert math.isclose(volume, mean_height * width**2, rel_tol=0.002), volume


command = [os.environ["PROGRAM"], "L", "--pixels", "400"]
subprocess.run(command, check=True)
check_pictures()

own = "--size 152.4 --distance 700 --index 1.6 --thickness 25.4"
subprocess.run(command + own.split(), check=True)
check_pictures()
check_solid(25.4)
