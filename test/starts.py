#!/usr/bin/env python3
"""Checks that many starts don't slow down the built program, $PROGRAM, since they share their boards.

A track is timed against itself with one start in a hundred. Sleds still cover the same ground, and
the machine's speed doesn't matter.
"""
import itertools
import os
import resource
import subprocess
import sys

MAX_SLOWDOWN = 8


def cpu_seconds(track):
    before = resource.getrusage(resource.RUSAGE_CHILDREN)
    subprocess.run([os.environ["PROGRAM"]], input=track.encode(), stdout=subprocess.DEVNULL, check=True)
    after = resource.getrusage(resource.RUSAGE_CHILDREN)
    return after.ru_utime + after.ru_stime - before.ru_utime - before.ru_stime


def slowdown(rows, lap):
    """Takes the best of three runs, since other work on the machine can only add to a time."""
    crowded = "\n".join(rows) + f"\nlap: {lap}\n"
    thinned = itertools.cycle("@" + "." * 99)
    sparse = "".join(next(thinned) if symbol == "@" else symbol for symbol in crowded)
    many, few = (min(cpu_seconds(track) for _ in range(3)) for track in (crowded, sparse))
    return many / few


def stripes(symbols, length):
    return [symbol * length for symbol in symbols]


TRACKS = {
    "two rows, and the first is walled off": (stripes("@#@F", 40_000), "F south"),
    "rows, and the first is best": (stripes("F" + "@" * 15, 10_000), "F north"),
    "rows, and the last is best": (stripes("@" * 15 + "F", 10_000), "F south"),
    "columns": (["@" * 15 + "F"] * 10_000, "F east"),
    "rows with a verge, which are raced twice": (stripes("@" * 15 + "F,", 10_000), "F south"),
    "most of a field": (stripes("@" * 900 + "." * 99 + "F", 1000), "F south"),
}

slowdowns = {name: slowdown(*track) for name, track in TRACKS.items()}
for name, factor in slowdowns.items():
    print(f"{name}: {factor:.1f} times as long as with few starts")
sys.exit(max(slowdowns.values()) > MAX_SLOWDOWN)
