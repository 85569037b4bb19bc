#!/usr/bin/env python3
"""Runs the built program on a large grid, and checks the saved pictures from the outside."""
import filecmp
import json
import math
import os
import subprocess
import sys
import xml.etree.ElementTree as xml

SIDE = int(sys.argv[1]) if len(sys.argv) > 1 else 2000
LAKE = 900
MISSING = -9999
MARK = bytes([255, 0, 255])

# Winding ridges that run from the northwest, with lakes between them and scattered gaps.
ribs = [1300 + 500 * math.sin(at / 31) + 90 * math.sin(at / 7.3) for at in range(2 * SIDE + 40)]
swell = [120 * math.sin(x / 53) for x in range(SIDE)]
rows = []
for y in range(SIDE):
    shift = SIDE + 20 - y + round(15 * math.sin(y / 40))
    row = [max(LAKE, round(rib + lift)) for rib, lift in zip(ribs[shift:], swell)]
    gap = y * y % SIDE
    row[gap : gap + 5] = [MISSING] * len(row[gap : gap + 5])
    rows.append(row)

with open("grid.asc", "w") as file:
    file.write(f"ncols {SIDE}\nnrows {SIDE}\nxllcorner 0\nyllcorner 0\ncellsize 25\n")
    file.writelines(" ".join(map(str, row)) + "\n" for row in rows)

# Forest covers the western half.
middle, top = 25 * (SIDE // 2), 25 * SIDE
with open("forest.json", "w") as file:
    json.dump({"type": "Polygon", "coordinates": [[[0, 0], [middle, 0], [middle, top], [0, top]]]}, file)

subprocess.run([os.environ["PROGRAM"], "grid.asc", "--forest", "forest.json"], check=True)

with open("relief.ppm", "rb") as file:
    kind, size, depth, pixels = file.read().split(b"\n", 3)
assert (kind, size, depth) == (b"P6", b"%d %d" % (SIDE, SIDE), b"255")
assert len(pixels) == 3 * SIDE * SIDE

lake_colors = set()
for y, row in enumerate(rows):
    for x, height in enumerate(row):
        pixel = pixels[3 * (y * SIDE + x) : 3 * (y * SIDE + x + 1)]
        assert (pixel == MARK) == (height == MISSING), (x, y)
        if height == LAKE:
            beside = row[max(x - 1, 0) : x + 2] + [near[x] for near in rows[max(y - 1, 0) : y + 2]]
            if max(beside) == LAKE:
                lake_colors.add((x < SIDE // 2, pixel))

# Level ground has one color in the forest, and another outside it.
assert lake_colors == {(True, bytes([150, 188, 146])), (False, bytes([190, 209, 184]))}, lake_colors

paths = {part.get("id"): part.get("d") for part in xml.parse("light.svg").iter()}
assert all(paths[name] for name in ["ridges", "valleys", "arrows", "gaps"])

# The same ground in 400 tiles gives the same pictures.
step = -(-SIDE // 20)
tiles = []
for top in range(0, SIDE, step):
    for left in range(0, SIDE, step):
        part = [row[left : left + step] for row in rows[top : top + step]]
        tiles.append(f"{left}_{top}.asc")
        with open(tiles[-1], "w") as file:
            file.write(f"ncols {len(part[0])}\nnrows {len(part)}\ncellsize 25\n")
            file.write(f"xllcorner {25 * left}\nyllcorner {25 * (SIDE - top - len(part))}\n")
            file.writelines(" ".join(map(str, row)) + "\n" for row in part)

outputs = ["-o", "tiled.ppm", "--light-map", "tiled.svg"]
subprocess.run([os.environ["PROGRAM"], *reversed(tiles), "--forest", "forest.json", *outputs], check=True)
assert filecmp.cmp("relief.ppm", "tiled.ppm", False) and filecmp.cmp("light.svg", "tiled.svg", False)

# Ten thousand nudges of up to 20 cells end at the middle row, and leave all that's south of it alone.
nudges = []
for at in range(10_000):
    x, y = at * 7919 % (25 * SIDE) + 0.5, 25 * (SIDE - at * 31 % (SIDE // 2 - 20))
    nudges += ["--nudge", f"{x},{y},{100 + at % 401},{at % 61 - 30}"]
outputs = ["-o", "nudged.ppm", "--light-map", "nudged.svg"]
command = [os.environ["PROGRAM"], "grid.asc", "--forest", "forest.json", *nudges, *outputs]
assert not subprocess.run(command, check=True, capture_output=True).stderr

with open("nudged.ppm", "rb") as file:
    nudged = file.read().split(b"\n", 3)[3]
half = 3 * SIDE * (SIDE // 2)
assert nudged[:half] != pixels[:half] and nudged[half:] == pixels[half:]
nudged_paths = {part.get("id"): part.get("d") for part in xml.parse("nudged.svg").iter()}
assert all(nudged_paths[name] == paths[name] for name in ["ridges", "valleys", "gaps"])
