#!/usr/bin/env python3
"""Checks that --wall-up says that no lap stays on the course about as soon as the plain report does.

Both are timed on the built program, $PROGRAM, so the machine's speed doesn't matter.
"""
from program import best_of_three, draw, run

# It takes about as long. Closing the shortcuts one race after another takes hundreds of times that.
MAX_SLOWDOWN = 5


def cut_circuit():
    """Draws a circuit with snow off the course in place of its walls, and across its road."""
    rows = draw("circuit").splitlines()
    rows[400] = rows[400].translate(str.maketrans(".~*", ",-:"))
    return "\n".join(rows).replace("#", ",")


TRACKS = {
    "a tall strip": "@*:*F\n" + "**:**\n" * 2000 + "lap: F east\n",
    "a circuit that's cut": cut_circuit(),
}

for name, track in TRACKS.items():
    plain = run(track, max_seconds=120)
    assert plain.stdout.endswith("\nNo lap stays on the course.\n")

    limit = MAX_SLOWDOWN * plain.seconds
    refusal = best_of_three(track, "--wall-up", max_seconds=limit, check=False)
    print(f"{name}: {refusal.seconds / plain.seconds:.1f} times as long as the plain report")
    assert refusal.seconds <= limit
    assert (refusal.exit_code, refusal.stdout) == (1, "")
    assert refusal.stderr == "laps: no lap stays on the course\n"
