"""Runs and measures the built program, $PROGRAM, for the scripts in this folder."""
import collections
import math
import os
import pathlib
import resource
import subprocess
import sys

# `seconds` is CPU time, and `memory` is the peak. The exit code is negative if it was killed.
Run = collections.namedtuple("Run", "exit_code stdout stderr seconds memory")


def run(stdin, *arguments, max_seconds=None, check=True):
    """It's killed soon after `max_seconds`. With `check`, it has to exit with 0."""
    def limit_time():
        limit = math.ceil(max_seconds)
        resource.setrlimit(resource.RLIMIT_CPU, (limit, limit))

    # Each script has a folder of its own. Output goes to files there, so that it can't fill a pipe.
    out, err = pathlib.Path("stdout"), pathlib.Path("stderr")
    with out.open("wb") as stdout, err.open("wb") as stderr:
        child = subprocess.Popen(
            [os.environ["PROGRAM"], *arguments], stdin=subprocess.PIPE, stdout=stdout,
            stderr=stderr, preexec_fn=None if max_seconds is None else limit_time)
    with child.stdin:
        child.stdin.write(stdin.encode())

    _, status, usage = os.wait4(child.pid, 0)
    ended = Run(os.waitstatus_to_exitcode(status), out.read_bytes().decode(),
                err.read_bytes().decode(), usage.ru_utime + usage.ru_stime, usage.ru_maxrss)
    assert not check or ended.exit_code == 0, (
        f"it ended with {ended.exit_code} after {ended.seconds:.1f} s: {ended.stderr}")
    return ended


def best_of_three(stdin, *arguments, **settings):
    """Returns the quickest run, since other work on the machine can only add to a time."""
    runs = [run(stdin, *arguments, **settings) for _ in range(3)]
    return min(runs, key=lambda each: each.seconds)


def draw(kind, seed=1):
    """Returns one of the large tracks of bench/draw.py."""
    script = pathlib.Path(__file__).resolve().parent.parent / "bench" / "draw.py"
    return subprocess.check_output([sys.executable, script, kind, str(seed)], text=True)
