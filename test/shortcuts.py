#!/usr/bin/env python3
"""Surveys and walls up the shortcuts of a circuit of 1000 by 1000 with the built program, $PROGRAM.

Its plain report lists 149 shortcuts, and 279 are found in all.
"""
import hashlib
import re

from program import draw, run

# It takes about 35 times as long as the plain report. Two races for each shortcut took about 180.
MAX_SLOWDOWN = 100

# This is of the report from the earlier program, which ran those two races.
DIGEST = "c12bb0dcc21b9b5b10c914fa9a5a28c1fdd248c5b4befd9fdc905ac52a0b00ad"


def with_only_marks_off_course(track, marked_rows):
    """Draws the track again, so that staying on the course means keeping out of the marked cells."""
    rows = track.splitlines()
    for y, marked in enumerate(marked_rows):
        rows[y] = "".join(":" if mark == "!" else "*" if mark == ":" else mark for mark in marked)
    return "\n".join(rows) + "\n"


def line_in(report):
    """Returns the cells in a report's table of turns."""
    return " ".join(re.findall(r"^ +\d+ +\S+,\S+ +(\d+,\d+)", report, re.MULTILINE))


track = draw("circuit", seed=2)
plain_run, survey_run = run(track), run(track, "--shortcuts")
plain, report = plain_run.stdout, survey_run.stdout
print(f"{survey_run.seconds / plain_run.seconds:.0f} times as long as the plain report")

assert report.startswith("Par: 488 turns\nBest lap on the course: 539 turns\n")
assert plain.startswith("Par: 488 turns\n") and plain.endswith("course takes 539.\n")
assert len(re.findall(r"^  \d.* at .*: alone it", report, re.MULTILINE)) == 279
assert hashlib.sha256(report.encode()).hexdigest() == DIGEST

# With just the listed cells closed, no lap beats the best one on the course.
closed = run(with_only_marks_off_course(track, report.splitlines()[4:1004])).stdout
assert closed.endswith("course takes 539.\n")

assert survey_run.seconds <= MAX_SLOWDOWN * plain_run.seconds

# Walling up puts a wall on each mark, and the new track's own par and line are in its comments.
wall_up_run = run(track, "--wall-up")
walled = wall_up_run.stdout
rows = [row.replace("!", "#") for row in report.splitlines()[4:1004]]
comments = ["; Par: 539 turns", "; Racing line: " + line_in(report)]
assert walled == "\n".join(rows + track.splitlines()[1000:] + comments) + "\n"

reread = run(walled).stdout
assert reread.startswith("Par: 539 turns\n") and "Shortcuts: none." in reread
assert line_in(reread) == line_in(report)
assert run(walled, "--wall-up").stdout == walled

assert wall_up_run.seconds <= survey_run.seconds
