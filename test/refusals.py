#!/usr/bin/env python3
"""Checks that --wall-up says that no lap stays on the course about as soon as the plain report does.

Both are timed on the built program, $PROGRAM, so the machine's speed doesn't matter.
"""
import math
import os
import pathlib
import resource
import subprocess
import sys

# It takes about as long. Closing the shortcuts one race after another takes hundreds of times that.
MAX_SLOWDOWN = 5


def run(track, options, max_seconds):
    """Returns how it ended, and its seconds of CPU time. It's killed soon after `max_seconds`."""
    limit = math.ceil(max_seconds)
    before = resource.getrusage(resource.RUSAGE_CHILDREN)
    ended = subprocess.run(
        [os.environ["PROGRAM"], *options], input=track, text=True, capture_output=True,
        preexec_fn=lambda: resource.setrlimit(resource.RLIMIT_CPU, (limit, limit)))
    after = resource.getrusage(resource.RUSAGE_CHILDREN)
    return ended, after.ru_utime + after.ru_stime - before.ru_utime - before.ru_stime


def cut_circuit():
    """Draws a circuit with snow off the course in place of its walls, and across its road."""
    draw = pathlib.Path(__file__).resolve().parent.parent / "bench" / "draw.py"
    rows = subprocess.check_output([sys.executable, draw, "circuit"], text=True).splitlines()
    rows[400] = rows[400].translate(str.maketrans(".~*", ",-:"))
    return "\n".join(rows).replace("#", ",")


TRACKS = {
    "a tall strip": "@*:*F\n" + "**:**\n" * 2000 + "lap: F east\n",
    "a circuit that's cut": cut_circuit(),
}

for name, track in TRACKS.items():
    plain, plain_seconds = run(track, [], 120)
    assert plain.stdout.endswith("\nNo lap stays on the course.\n")

    # It takes the best of three runs, since other work on the machine can only add to a time.
    limit = MAX_SLOWDOWN * plain_seconds
    runs = [run(track, ["--wall-up"], limit) for _ in range(3)]
    refusal, seconds = min(runs, key=lambda each: each[1])
    print(f"{name}: {seconds / plain_seconds:.1f} times as long as the plain report")
    assert seconds <= limit
    assert (refusal.returncode, refusal.stdout) == (1, "")
    assert refusal.stderr == "laps: no lap stays on the course\n"
