#!/usr/bin/env python3
"""Switches a million soundings to feet in the built program, in water so deep that some labels
lose their room, and checks the saved tables with none of the program's own code."""
import csv
import math
import os
import random
from collections import defaultdict
from fractions import Fraction
from pathlib import Path

from on_terminal import Run

SIDE = 1000
FOOT = Fraction("0.3048")
WIDTH, HEIGHT = 15, 30  # of a character, in meters of sea at the usual scale


def rows(name):
    with open(f"out/{name}") as file:
        return {row["line"]: row for row in csv.DictReader(file)}


def saved_files():
    return {path: path.read_bytes() for path in Path("out").iterdir()}


noise = random.Random(1)
with open("survey.csv", "w") as file:
    file.write("x,y,depth\n")
    for n in range(SIDE * SIDE):
        file.write(f"{n % SIDE * 6},{n // SIDE * 6},{noise.uniform(40, 40.52):.3f}\n")

run = Run()
run.press(b"", b"Labels in meters")
run.press(b"w", b"Saved")
in_meters, first_save = rows("selection.csv"), saved_files()
run.press(b"f", b"had no room")
run.press(b"f", b"came back")
run.press(b"w", b"Saved")
assert saved_files() == first_save
os.write(run.keyboard, b"uqy")
assert run.wait() == 0

in_feet = rows("selection.csv")
assert in_feet.keys() < in_meters.keys()
assert in_meters.keys() - in_feet.keys() <= rows("concerns.csv").keys()

bands = defaultdict(list)
for row in in_feet.values():
    assert row["label_ft"] == str(math.floor(Fraction(row["depth"]) / FOOT)), row
    x, y, size = int(row["x"]), int(row["y"]), len(row["label_ft"])
    for other_x, other_y, other_size in bands[y // HEIGHT]:
        is_beside = 2 * abs(x - other_x) >= (size + other_size + 2) * WIDTH
        assert is_beside or abs(y - other_y) >= HEIGHT, row
    for north in (-1, 0, 1):
        bands[y // HEIGHT + north].append((x, y, size))

run = Run()
run.press(b"", b"Labels in feet")
os.write(run.keyboard, b"q")
assert run.wait() == 0
