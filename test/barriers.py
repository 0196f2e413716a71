#!/usr/bin/env python3
"""Checks that a thin barrier costs the built program, $PROGRAM, about what a thick one does.

An oval is measured against itself with a thicker barrier, so the machine's speed doesn't matter.
"""
import hashlib
import pathlib
import random

from program import run

THICK = 40
MAX_FACTOR = 3

# This is of the wide oval's report from the earlier search, whose guide couldn't see the barrier.
DIGEST = "b584bad0da92541b50612201f8cbe8f40b791ace8c55a4afdd6884e56fd41ca3"


def run_on_file(track, max_seconds):
    """The other scripts pipe their tracks in, so this one names a file."""
    pathlib.Path("track").write_text(track)
    return run("", "track", max_seconds=max_seconds)


def oval(thickness, width, height, left, right, top, symbol="#", is_column=False):
    """Draws three laps round a barrier, with a checkpoint across the middle of each straight."""
    def row(marks):
        return ("." * (width // 2) + marks).ljust(width, ".")

    barrier = ("." * left + symbol * (right - left)).ljust(width, ".")
    rows = [row("A@")] + [row("A")] * (top - 1) + [barrier] * thickness
    rows += [row("B")] * (height - len(rows))
    if is_column:
        return "\n".join(map("".join, zip(*rows))) + "\nlap: " + "B north, A south, " * 3
    return "\n".join(rows) + "\nlap: " + "B west, A east, " * 3


def compare(thickness, **shape):
    """Returns the report for the thin barrier."""
    print(f"{thickness} thick, {shape}: ", end="", flush=True)
    thick = run_on_file(oval(THICK, **shape), 600)
    thin = run_on_file(oval(thickness, **shape), MAX_FACTOR * thick.seconds)
    time, memory = thin.seconds / thick.seconds, thin.memory / thick.memory
    print(f"{time:.1f} times the time, and {memory:.1f} times the memory")
    assert time <= MAX_FACTOR and memory <= MAX_FACTOR
    return thin.stdout


# A line can lie in any of a coarse cell's four rows or columns, and at either edge of a coarse tile.
# A fast sled's move can span a thicker wall, and a fence is a wall to the race on the course.
rng = random.Random(1)
KINDS = [(1, 0, "#"), (1, 9, "#"), (1, 18, "#"), (1, 31, "#"), (12, 5, "#"), (1, 13, ",")]
for thickness, offset, symbol in KINDS:
    for is_column in (False, True):
        width = rng.randrange(800, 1000)
        compare(thickness, width=width, height=rng.randrange(400, 500), left=rng.randrange(20, 120),
                right=width - rng.randrange(20, 120), top=192 + offset, symbol=symbol,
                is_column=is_column)

wide = compare(2, width=2000, height=1500, left=200, right=1800, top=730)
assert wide.startswith("Par: 502 turns\n")
assert hashlib.sha256(wide.encode()).hexdigest() == DIGEST
