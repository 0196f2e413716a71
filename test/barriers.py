#!/usr/bin/env python3
"""Checks that a thin barrier costs the built program, $PROGRAM, about what a thick one does.

An oval is measured against itself with a thicker barrier, so the machine's speed doesn't matter.
"""
import collections
import hashlib
import math
import os
import pathlib
import resource
import subprocess

THICK = 40
MAX_FACTOR = 3

# This is of the wide oval's report from the earlier search, whose guide couldn't see the barrier.
DIGEST = "b584bad0da92541b50612201f8cbe8f40b791ace8c55a4afdd6884e56fd41ca3"

Run = collections.namedtuple("Run", "report seconds memory")


def run(track, max_seconds):
    """Measures the CPU time and the peak memory. It's killed soon after `max_seconds`."""
    pathlib.Path("track").write_text(track)
    limit = math.ceil(max_seconds)
    child = subprocess.Popen(
        [os.environ["PROGRAM"], "track"], stdout=subprocess.PIPE,
        preexec_fn=lambda: resource.setrlimit(resource.RLIMIT_CPU, (limit, limit)))
    report = child.stdout.read()
    _, status, usage = os.wait4(child.pid, 0)
    assert status == 0, f"it failed, or was killed at its limit of {limit} s"
    return Run(report, usage.ru_utime + usage.ru_stime, usage.ru_maxrss)


def oval(thickness, width, height, left, right, top):
    """Draws three laps round a barrier, with a checkpoint across the middle of each straight."""
    def row(marks):
        return ("." * (width // 2) + marks).ljust(width, ".")

    barrier = ("." * left + "#" * (right - left)).ljust(width, ".")
    rows = [row("A@")] + [row("A")] * (top - 1) + [barrier] * thickness
    rows += [row("B")] * (height - len(rows))
    return "\n".join(rows) + "\nlap: " + "B west, A east, " * 3


def compare(thickness, **shape):
    """Returns the report for the thin barrier."""
    print(f"{thickness} thick, {shape}: ", end="", flush=True)
    thick = run(oval(THICK, **shape), 600)
    thin = run(oval(thickness, **shape), MAX_FACTOR * thick.seconds)
    time, memory = thin.seconds / thick.seconds, thin.memory / thick.memory
    print(f"{time:.1f} times the time, and {memory:.1f} times the memory")
    assert time <= MAX_FACTOR and memory <= MAX_FACTOR
    return thin.report


wide = compare(2, width=2000, height=1500, left=200, right=1800, top=730)
assert wide.startswith(b"Par: 502 turns\n")
assert hashlib.sha256(wide).hexdigest() == DIGEST
