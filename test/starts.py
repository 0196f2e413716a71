#!/usr/bin/env python3
"""Checks that many starts don't slow down the built program, $PROGRAM, since they share their boards.

A track is timed against itself with one start in a hundred. Sleds still cover the same ground, and
the machine's speed doesn't matter.
"""
import itertools
import sys

from program import best_of_three

MAX_SLOWDOWN = 8


def slowdown(rows, lap):
    crowded = "\n".join(rows) + f"\nlap: {lap}\n"
    thinned = itertools.cycle("@" + "." * 99)
    sparse = "".join(next(thinned) if symbol == "@" else symbol for symbol in crowded)
    return best_of_three(crowded).seconds / best_of_three(sparse).seconds


def stripes(symbols, length):
    return [symbol * length for symbol in symbols]


TRACKS = {
    "two rows, and the first is walled off": (stripes("@#@F", 40_000), "F south"),
    "rows, and the first is best": (stripes("F" + "@" * 15, 10_000), "F north"),
    "rows, and the last is best": (stripes("@" * 15 + "F", 10_000), "F south"),
    "columns": (["@" * 15 + "F"] * 10_000, "F east"),
    "rows beside ground off the course, which are raced twice": (stripes("@" * 15 + "F,", 10_000), "F south"),
    "most of a field": (stripes("@" * 900 + "." * 99 + "F", 1000), "F south"),
}

slowdowns = {name: slowdown(*track) for name, track in TRACKS.items()}
for name, factor in slowdowns.items():
    print(f"{name}: {factor:.1f} times as long as with few starts")
sys.exit(max(slowdowns.values()) > MAX_SLOWDOWN)
