"""Prints an invented survey of a bay, with a channel, a bank, rocks and a wreck.

    python3 make_survey.py COLUMNS ROWS STEP_IN_METERS

harbor.csv is what it prints for 75 50 12. A larger survey repeats the same features.
"""
import math
import random
import sys

# East, north, radius and height, in meters.
SHOALS = [
    (610, 380, 110, 5.0),
    (250, 170, 12, 4.4),
    (292, 180, 12, 3.6),
    (720, 130, 10, 6.5),
    (765, 118, 10, 5.2),
    (130, 470, 30, 2.6),
    (430, 270, 8, 1.9),
]


def depth_at(x, y):
    x, y = abs((x + 900) % 1800 - 900), abs((y + 600) % 1200 - 600)
    depth = 9.5 - 7.5 * (y / 600) ** 2 + x / 400
    depth += 2 * math.exp(-(((x - 400 - 50 * math.sin(y / 130)) / 100) ** 2))
    for east, north, radius, height in SHOALS:
        depth -= height * math.exp(-((x - east) ** 2 + (y - north) ** 2) / radius**2)
    return depth


columns, rows, step = int(sys.argv[1]), int(sys.argv[2]), float(sys.argv[3])
noise = random.Random(1)
print("x,y,depth")
for row in range(rows):
    for column in range(columns):
        x, y = ((index + noise.uniform(0.3, 0.7)) * step for index in (column, row))
        print(f"{x:.1f},{y:.1f},{depth_at(x, y) + noise.uniform(-0.05, 0.05):.2f}")
