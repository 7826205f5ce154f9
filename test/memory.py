#!/usr/bin/env python3
"""At 4096 pixels and the default cells, a run stays under 300 MB of memory."""
import os
import resource
import subprocess
import sys


def expect_small(*arguments):
    subprocess.run([os.environ["PROGRAM"], "--pixels", "4096", *arguments], check=True)
    peak = resource.getrusage(resource.RUSAGE_CHILDREN).ru_maxrss
    peak_bytes = peak if sys.platform == "darwin" else 1024 * peak
    assert peak_bytes < 300e6, ([argument[:40] for argument in arguments], peak_bytes)


expect_small("Will you marry me?")
expect_small("8" * 120_000)
expect_small("8" * 131_000, "--thickness", "200")

# The longest messages, as a row, a column, a block and a page of words. The wide blur adds to what
# the preview needs.
for piece in ["&", "S\n", "8" * 360 + "\n", "B ", "Happy birthday "]:
    expect_small((piece * 131_000)[:131_000], "--size", "20", "--distance", "690")

# Steep facets throw their light far, and a distant wall blurs it over the whole picture.
expect_small("Will you marry me?", "--distance", "50")
expect_small("Love", "--size", "20", "--distance", "5000", "--thickness", "200")

# That solid has the most triangles, and the smallest. It takes 1.7 GB, so it isn't kept.
with open("tile/tile.stl", "rb") as file:
    count = int.from_bytes(file.read(84)[80:], "little")
size = os.path.getsize("tile/tile.stl")
os.remove("tile/tile.stl")
assert count > 2 * 4095**2 and size == 84 + 50 * count, (count, size)
