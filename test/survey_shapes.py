#!/usr/bin/env python3
"""Opens surveys of one size and several shapes, and carries their drafts over. None may take much
longer than a square one. It compares processor time, so that a slow or busy machine makes no
difference."""
import math
import os
import resource
import shutil

from on_terminal import Run

SIDE = 500
SIZE = SIDE * SIDE
MOST_TIMES_SLOWER = 8


def block(columns, step):
    """Returns the position of each sounding, in meters, from its number."""
    return lambda n: (n % columns * step, n // columns * step)


SHAPES = {
    "a channel that runs north": block(20, 15),
    "a channel that runs east": block(SIZE // 20, 15),
    "a channel that turns a corner": lambda n: (n // 40 * 15, n % 40 * 7)[:: 1 if n % 2 else -1],
    "soundings so sparse that all are printed": block(SIDE, 130),
}


def processor_seconds(keys, *options):
    before = resource.getrusage(resource.RUSAGE_CHILDREN).ru_utime
    run = Run(*options)
    run.press(b"", b"printed")
    os.write(run.keyboard, keys)
    assert run.wait() == 0
    return resource.getrusage(resource.RUSAGE_CHILDREN).ru_utime - before


def seconds_for(position):
    """Returns the time to begin and resume a draft, and the time to carry it over."""
    with open("survey.csv", "w") as file:
        file.write("x,y,depth\n")
        for x, y in map(position, range(SIZE)):
            file.write(f"{x},{y},{15 + 5 * math.sin(x / 300) + 4 * math.sin(y / 410):.2f}\n")
    shutil.rmtree("out", ignore_errors=True)
    opening = processor_seconds(b"sqy") + processor_seconds(b"q")
    shutil.rmtree("old", ignore_errors=True)
    os.rename("out", "old")
    return opening, processor_seconds(b"qy", "--from", "old", "--from-survey", "survey.csv")


usual = seconds_for(block(SIDE, 15))
ratios = {
    f"{job} {name}": seconds / usual_seconds
    for name, shape in SHAPES.items()
    for job, seconds, usual_seconds in zip(("opening", "carrying"), seconds_for(shape), usual)
}
report = "; ".join(f"{name}: {ratio:.1f} times" for name, ratio in ratios.items())
print(report)
assert max(ratios.values()) < MOST_TIMES_SLOWER, report
