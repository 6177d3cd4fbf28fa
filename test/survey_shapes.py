#!/usr/bin/env python3
"""Opens surveys of one size and several shapes. None may take much longer than a square one.
It compares processor time, so that a slow or busy machine makes no difference."""
import math
import os
import resource
import shutil

from on_terminal import Run

SIDE = 500
SIZE = SIDE * SIDE
MOST_TIMES_SLOWER = 8


def block(columns, step):
    """Returns the position of each sounding, in meters, from its number."""
    return lambda n: (n % columns * step, n // columns * step)


SHAPES = {
    "a channel that runs north": block(20, 15),
    "a channel that runs east": block(SIZE // 20, 15),
    "a channel that turns a corner": lambda n: (n // 40 * 15, n % 40 * 7)[:: 1 if n % 2 else -1],
    "soundings so sparse that all are printed": block(SIDE, 130),
}


def processor_seconds(keys):
    before = resource.getrusage(resource.RUSAGE_CHILDREN).ru_utime
    run = Run()
    run.press(b"", b"printed")
    os.write(run.keyboard, keys)
    assert run.wait() == 0
    return resource.getrusage(resource.RUSAGE_CHILDREN).ru_utime - before


def seconds_to_begin_and_resume(position):
    with open("survey.csv", "w") as file:
        file.write("x,y,depth\n")
        for x, y in map(position, range(SIZE)):
            file.write(f"{x},{y},{15 + 5 * math.sin(x / 300) + 4 * math.sin(y / 410):.2f}\n")
    shutil.rmtree("out", ignore_errors=True)
    return processor_seconds(b"sqy") + processor_seconds(b"q")


usual = seconds_to_begin_and_resume(block(SIDE, 15))
ratios = {name: seconds_to_begin_and_resume(shape) / usual for name, shape in SHAPES.items()}
report = "; ".join(f"{name}: {ratio:.1f} times" for name, ratio in ratios.items())
print(report)
assert max(ratios.values()) < MOST_TIMES_SLOWER, report
