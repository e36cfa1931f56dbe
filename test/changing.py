#!/usr/bin/env python3
"""Changes a file while the built program is reading it."""
import os
import pathlib
import subprocess

from made_up import record

CHANGED = "mseed: day: changed while it was read\n"
day = pathlib.Path("day")


def version(short):
    """Returns 8 MB, far more than is read ahead, in which that second lacks 90 of its samples."""
    return b"".join(record(second, range(10 if second == short else 100), rate=100, exponent=12)
                    for second in range(2000))


first, second = version(1990), version(5)


def dump_during(change):
    """Makes the change once `dump` has begun. It can't get far, since its output isn't being read."""
    day.write_bytes(first)
    os.utime(day, (1_000_000_000, 1_000_000_000))
    with subprocess.Popen([os.environ["PROGRAM"], "dump", "day"], bufsize=0, stdout=subprocess.PIPE,
                          stderr=subprocess.PIPE) as child:
        start = child.stdout.read(1)
        change()
        rest, errors = child.communicate(timeout=120)
    return child.returncode, errors.decode(), start + rest


def write(mode, contents):
    with open(day, mode) as file:
        file.write(contents)


assert dump_during(lambda: write("r+b", second))[:2] == (2, CHANGED)
