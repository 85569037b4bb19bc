#!/usr/bin/env python3
"""Splits the example into tiles and sheets in many ways, and compares each with the whole."""
import json
import os
import random
import subprocess
from decimal import Decimal
from itertools import pairwise

MARK = bytes([255, 0, 255])
HALF = Decimal("0.5")

with open(os.path.join(os.path.dirname(__file__), "../examples/heights.asc")) as file:
    ROWS = [line.split() for line in file.readlines()[6:]]
WIDTH, HEIGHT = len(ROWS[0]), len(ROWS)
choices = random.Random(1)


def run(*arguments):
    """Returns the relief's rows, the world file's numbers and the picture of the light."""
    command = [os.environ["PROGRAM"], *arguments, "--ice", "ice.json", "--world-file", "/dev/stdout"]
    outcome = subprocess.run(command, check=True, capture_output=True, text=True)
    assert not outcome.stderr, outcome.stderr
    with open("relief.ppm", "rb") as file:
        _, size, _, pixels = file.read().split(b"\n", 3)
    step = 3 * int(size.split()[0])
    rows = [pixels[at : at + step] for at in range(0, len(pixels), step)]
    with open("light.svg") as file:
        return rows, [Decimal(line) for line in outcome.stdout.splitlines()], file.read()


def cuts(start, end):
    return list(pairwise([start, *sorted(choices.sample(range(1, min(end, WIDTH) - 9), 2)), end]))


def check(west, north, cell, nudge_count=0):
    def place(x, y):
        return west + x * cell, north - y * cell

    def write_tile(left, top, right, bottom):
        name = f"{left}_{top}_{right}_{bottom}.asc"
        style, inset = choices.choice([("corner", 0), ("center", HALF)])
        x, y = place(left + inset, bottom - inset)
        with open(name, "w") as file:
            file.write(f"ncols {right - left}\nnrows {bottom - top}\ncellsize {cell}\n")
            file.write(f"xll{style} {x}\nyll{style} {y}\n")
            file.writelines(" ".join(row[left:right]) + "\n" for row in ROWS[top:bottom])
        return name

    # The outline runs right through cells' centers, where the least rounding would show.
    corners = [(20, 20), (131, 20), (200, 89), (200, 173), (77, 173), (20, 116)]
    ring = [[float(number) for number in place(x + HALF, y + HALF)] for x, y in corners]
    with open("ice.json", "w") as file:
        json.dump({"type": "Polygon", "coordinates": [ring]}, file)

    # Nudges overlap, pass the limit and end right at centers. Each run has them in another order.
    def nudge():
        x, y = place(choices.randrange(-9, WIDTH + 9) + HALF, choices.randrange(-9, HEIGHT + 9) + HALF)
        return f"{x},{y},{choices.randrange(15, 80) * cell},{choices.uniform(-60, 60):.3f}"

    nudges = [nudge() for _ in range(nudge_count)]

    def run_nudged(*arguments):
        choices.shuffle(nudges)
        return run(*arguments, *(word for numbers in nudges for word in ["--nudge", numbers]))

    grid = write_tile(0, 0, WIDTH, HEIGHT)
    whole = run_nudged(grid)
    assert not nudges or whole[0] != run(grid)[0]
    tiles = [
        write_tile(left, top, min(right + choices.randrange(3), WIDTH), bottom)
        for top, bottom in cuts(0, HEIGHT)
        for left, right in cuts(0, WIDTH)
    ]
    choices.shuffle(tiles)
    assert run_nudged(*tiles) == whole, (west, north, cell)

    # The sheets' edges run through centers too, and the outer ones are five cells past the tiles.
    blank = [MARK * (WIDTH + 10)] * 5
    padded = blank + [MARK * 5 + row + MARK * 5 for row in whole[0]] + blank
    for top, bottom in cuts(-5, HEIGHT + 5):
        for left, right in cuts(-5, WIDTH + 5):
            edges = place(left + HALF, bottom - HALF) + place(right + HALF, top - HALF)
            rows, numbers, _ = run_nudged(*tiles, "--sheet", ",".join(map(str, edges)))
            assert rows == [row[3 * (left + 5) : 3 * (right + 5)] for row in padded[top + 5 : bottom + 5]], edges
            assert numbers == [cell, 0, 0, -cell, *place(left + HALF, top + HALF)], edges


check(Decimal(400000), Decimal(5106000), Decimal(25))
for _ in range(10):
    digits = choices.choice([5, 9])
    west, north = (Decimal(choices.randrange(-(10**digits), 10**digits)) / 100 for _ in range(2))
    check(west, north, Decimal(choices.randrange(1000, 4000)) / 100)
check(Decimal("400000.17"), Decimal("5106000.33"), Decimal("12.3"), nudge_count=40)
check(Decimal("-1000.01"), Decimal("700.7"), Decimal("30.9"), nudge_count=40)
