#!/usr/bin/env python3
"""Runs the built program on the widest, gentlest ridges and valleys that it has to reveal."""
import math
import os
import subprocess
import xml.etree.ElementTree as xml

WIDTH, GRADE = 4000, 0.15

# Each gives the metres of height at a share of the way to the foot, and the share that's halfway down.
RISE = GRADE * WIDTH / 2
PROFILES = {
    "sharp": (lambda way: RISE * (1 - way), 0.5),
    "rounded": (lambda way: RISE * (1 + math.cos(math.pi * way)) / math.pi, 0.5),
    "domed": (lambda way: RISE * (1 - way * way) / 2, 0.71),
    "flat-topped": (lambda way: RISE * min(1 - way, 0.75), 0.625),
}


def contrast(side, out, *options):
    """Returns how much brighter the west flank is, `out` cells from the middle of the grid."""
    subprocess.run([os.environ["PROGRAM"], "grid.asc", *options], check=True)
    with open("relief.ppm", "rb") as file:
        pixels = file.read().split(b"\n", 3)[3]
    west, east = (3 * (side * side // 2 + step) for step in (-out, out))
    return sum(pixels[west : west + 3]) - sum(pixels[east : east + 3])


for cell_size in [4, 5, 30, 90]:
    half = math.ceil(WIDTH / 2 / cell_size)
    side = 2 * half + 1
    ways = [min(abs(x - half) * cell_size / (WIDTH / 2), 1) for x in range(side)]
    for name, (height, halfway) in PROFILES.items():
        for sign, kind, other in [(1, "ridges", "valleys"), (-1, "valleys", "ridges")]:
            case = (cell_size, name, kind)
            row = " ".join(f"{1000 + sign * height(way):.2f}" for way in ways) + "\n"
            with open("grid.asc", "w") as file:
                file.write(f"ncols {side}\nnrows {side}\nxllcorner 0\nyllcorner 0\n")
                file.write(f"cellsize {cell_size}\n" + row * side)

            out = round(halfway * half)
            from_edge = sign * contrast(side, out, "--azimuth", "325", "--max-turn", "0")
            assert 2 * sign * contrast(side, out, "--azimuth", "0") >= from_edge > 20, case

            paths = {part.get("id"): part.get("d") for part in xml.parse("light.svg").iter()}
            assert paths[kind].count("M") == 1 and not paths[other], case
