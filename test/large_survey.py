#!/usr/bin/env python3
"""Works on a million soundings in the built program, on a pseudo-terminal, and checks the saved
tables with none of the program's own code. `main` lists the four checks."""
import csv
import functools
import math
import os
import signal
import subprocess
import sys
import time
from collections import defaultdict
from decimal import Decimal
from pathlib import Path

from on_terminal import Run

SIDE = 1000
TOLERANCE = 500
CHARACTER = (15_000, 30_000)  # in millimeters of sea, at the usual scale
SQUARE = 200_000  # more than any sounding's distance from a label, which is asserted below


def rows(name):
    with open(name) as file:
        yield from csv.DictReader(file)


@functools.cache
def millimeters(text):
    return int(Decimal(text) * 1000)


def point(row):
    return tuple(millimeters(row[column]) for column in ("x", "y", "depth"))


def check_tables(survey_file, folder):
    """Checks the spec's three promises."""
    texts = Path(survey_file).read_text().splitlines()[1:]
    survey = {line: tuple(map(millimeters, text.split(","))) for line, text in enumerate(texts, 2)}
    nearby = defaultdict(list)
    for row in rows(f"{folder}/selection.csv"):
        x, y, depth = point(row)
        assert survey[int(row["line"])] == (x, y, depth), row
        assert depth - 1000 < millimeters(row["label"]) <= depth, row
        size = len(row["label"])
        for other_x, other_y, _, other_size in nearby[x // SQUARE, y // SQUARE]:
            is_beside = 2 * abs(x - other_x) > (size + other_size) * CHARACTER[0]
            assert is_beside or abs(y - other_y) >= CHARACTER[1], row
        for east in (-1, 0, 1):
            for north in (-1, 0, 1):
                nearby[x // SQUARE + east, y // SQUARE + north].append((x, y, depth, size))

    hidden = set()
    for line, (x, y, depth) in survey.items():
        labels = nearby[x // SQUARE, y // SQUARE]
        squared, height = min(((x - a) ** 2 + (y - b) ** 2, -d) for a, b, d, _ in labels)
        assert squared < SQUARE**2
        if -height - depth > TOLERANCE:
            hidden.add(line)

    listed = list(rows(f"{folder}/concerns.csv"))
    assert hidden
    assert hidden == {int(row["line"]) for row in listed if row["concern"] == "hidden shallow"}
    assert {row["note"] for row in listed if row["status"] == "referred"} == {"wreck?"}


def decided(folder):
    """Returns the printed soundings, and the referred ones."""
    referred = (row for row in rows(f"{folder}/concerns.csv") if row["status"] == "referred")
    return list(rows(f"{folder}/selection.csv")), list(referred)


def check_nothing_lost(old_folder, folder):
    changes = list(rows(f"{folder}/changes.csv"))
    assert {row["change"] for row in changes} == {"gone", "displaced", "added", "changed"}
    listed = {row["old_line"] for row in changes}
    for earlier, later in zip(decided(old_folder), decided(folder)):
        kept = set(map(point, later))
        assert all(point(row) in kept or row["line"] in listed for row in earlier)


def corrected_rows(survey_file, folder):
    """Leaves out some of the old rows, deepens others, adds a rock, and reverses them all."""
    for line, row in reversed(list(enumerate(Path(survey_file).read_text().splitlines()[1:]))):
        place, depth = row.rsplit(",", 1)
        if line % 101 != 0:
            yield f"{place},{Decimal(depth) + (Decimal('0.2') if line % 7 == 0 else 0)}\n"
    label = next(rows(f"{folder}/selection.csv"))
    yield f"{label['x']},{Decimal(label['y']) + 1},-1\n"


def files_in(folder):
    return {path: path.read_bytes() for path in Path(folder).iterdir()}


def make_survey(survey_file):
    maker = Path(__file__).resolve().parent.parent / "samples" / "make_survey.py"
    with open(survey_file, "w") as file:
        subprocess.run([sys.executable, maker, str(SIDE), str(SIDE), "6"], stdout=file, check=True)


def check_deciding_and_saving(survey_file, folder):
    run = Run(survey=survey_file, folder=folder)
    run.press(b"", b"Spot 1 of")
    run.press(b"n", b"Spot 2 of")
    run.press(b"s", b"Swapped")
    run.press(b"u", b"Undid")
    run.press(b"sasasrwreck?\r", b"Referred")
    run.press(b"w", b"Saved")
    os.write(run.keyboard, b"q")
    assert run.wait() == 0


def check_signal_while_busy(survey_file, folder):
    """A decision in a resumed draft is kept though the program is stopped, even while it has some
    ten seconds of keys to catch up on. The simulator can't show this, since work takes no time
    there."""
    selection = Path(folder, "selection.csv")
    saved = selection.read_text()
    run = Run(survey=survey_file, folder=folder)
    run.press(b"", b"Spot 1 of")
    run.press(b"s", b"Swapped")
    pairs = math.ceil(10 / run.press(b"su", b"Undid"))
    os.write(run.keyboard, b"su" * pairs)
    time.sleep(0.5)
    run.program.terminate()
    assert run.wait() == -signal.SIGTERM
    assert selection.read_text() != saved
    check_tables(survey_file, folder)


def check_numbers_at_top(survey_file, folder):
    """The counts and the tolerance are shown whole, however long so large a survey makes them."""
    run = Run("--tolerance", "0.55", survey=survey_file, folder=folder)
    run.press(b"", b"quit")
    os.write(run.keyboard, b"qd")
    assert run.wait() == 0
    for part in (b"of 1,000,000 printed", b"tolerance 0.55 m"):
        assert part in run.shown, run.shown[:400]


def check_carrying_over(old_survey, old_folder, survey_file, folder):
    Path(survey_file).write_text("x,y,depth\n" + "".join(corrected_rows(old_survey, old_folder)))
    old_files = files_in(old_folder)
    run = Run("--from", old_folder, "--from-survey", old_survey, survey=survey_file, folder=folder)
    run.press(b"", b"carried")
    os.write(run.keyboard, b"qy")
    assert run.wait() == 0
    assert files_in(old_folder) == old_files
    check_tables(survey_file, folder)
    check_nothing_lost(old_folder, folder)


def main():
    """The first check saves the draft that the second resumes, and the last carries over."""
    make_survey("survey.csv")
    check_deciding_and_saving("survey.csv", "draft")
    check_signal_while_busy("survey.csv", "draft")
    check_numbers_at_top("survey.csv", "unsaved")
    check_carrying_over("survey.csv", "draft", "corrected.csv", "carried")


main()
