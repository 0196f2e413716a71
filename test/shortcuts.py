#!/usr/bin/env python3
"""Surveys and walls up the shortcuts of a circuit of 1000 by 1000 with the built program, $PROGRAM.

Its plain report lists 149 shortcuts, and 279 are found in all.
"""
import hashlib
import os
import pathlib
import re
import resource
import subprocess
import sys

# It takes about 35 times as long as the plain report. Two races for each shortcut took about 180.
MAX_SLOWDOWN = 100

# This is of the report from the earlier program, which ran those two races.
DIGEST = "c12bb0dcc21b9b5b10c914fa9a5a28c1fdd248c5b4befd9fdc905ac52a0b00ad"


def run(track, *options):
    """Returns the report, and the seconds of CPU time that it took."""
    before = resource.getrusage(resource.RUSAGE_CHILDREN)
    report = subprocess.check_output([os.environ["PROGRAM"], *options], input=track, text=True)
    after = resource.getrusage(resource.RUSAGE_CHILDREN)
    return report, after.ru_utime + after.ru_stime - before.ru_utime - before.ru_stime


def with_only_marks_off_course(track, marked_rows):
    """Draws the track again, so that staying on the course means keeping out of the marked cells."""
    rows = track.splitlines()
    for y, marked in enumerate(marked_rows):
        rows[y] = "".join(":" if mark == "!" else "*" if mark == ":" else mark for mark in marked)
    return "\n".join(rows) + "\n"


def line_in(report):
    """Returns the cells in a report's table of turns."""
    return " ".join(re.findall(r"^ +\d+ +\S+,\S+ +(\d+,\d+)", report, re.MULTILINE))


draw = pathlib.Path(__file__).resolve().parent.parent / "bench" / "draw.py"
track = subprocess.check_output([sys.executable, draw, "circuit", "2"], text=True)
plain, plain_seconds = run(track)
report, seconds = run(track, "--shortcuts")
print(f"{seconds / plain_seconds:.0f} times as long as the plain report")

assert report.startswith("Par: 488 turns\nBest lap on the course: 539 turns\n")
assert plain.startswith("Par: 488 turns\n") and plain.endswith("course takes 539.\n")
assert len(re.findall(r"^  \d.* at .*: alone it", report, re.MULTILINE)) == 279
assert hashlib.sha256(report.encode()).hexdigest() == DIGEST

# With just the listed cells closed, no lap beats the best one on the course.
closed, _ = run(with_only_marks_off_course(track, report.splitlines()[4:1004]))
assert closed.endswith("course takes 539.\n")

assert seconds <= MAX_SLOWDOWN * plain_seconds

# Walling up puts a wall on each mark, and the new track's own par and line are in its comments.
walled, wall_seconds = run(track, "--wall-up")
rows = [row.replace("!", "#") for row in report.splitlines()[4:1004]]
comments = ["; Par: 539 turns", "; Racing line: " + line_in(report)]
assert walled == "\n".join(rows + track.splitlines()[1000:] + comments) + "\n"

reread, _ = run(walled)
assert reread.startswith("Par: 539 turns\n") and "Shortcuts: none." in reread
assert line_in(reread) == line_in(report)
assert run(walled, "--wall-up")[0] == walled

assert wall_seconds <= seconds
