#!/usr/bin/env python3
"""Changes a file while the built program is reading it."""
import os
import pathlib

from made_up import record
from program import finish, start, write

CHANGED = "mseed: day: changed while it was read\n"
day = pathlib.Path("day")


def version(short):
    """Returns 8 MB, far more than is read ahead, in which that second lacks 90 of its samples."""
    return b"".join(record(second, range(10 if second == short else 100), rate=100, exponent=12)
                    for second in range(2000))


first, second = version(1990), version(5)


def dump_during(change, contents=first):
    """Makes the change once `dump` has begun. It can't get far, since its output isn't being read."""
    write(day, contents)
    os.utime(day, (1_000_000_000, 1_000_000_000))
    child = start("dump", "day")
    first_byte = child.stdout.read(1)
    change()
    done = finish(child)
    return done.returncode, done.stderr, first_byte.decode() + done.stdout


def replace(contents):
    write("new", contents)
    os.rename("new", day)


reported = {
    "overwritten": lambda: write(day, second, "r+b"),
    "emptied and written again": lambda: write(day, second),
    "overwritten and then removed": lambda: (write(day, second, "r+b"), day.unlink()),
    "emptied": lambda: os.truncate(day, 0),
    "cut by a record": lambda: os.truncate(day, len(first) - 4096),
    "cut by a byte": lambda: os.truncate(day, len(first) - 1),
    "given an earlier time": lambda: os.utime(day, (999_999_998, 999_999_998)),
}
for name, change in reported.items():
    assert dump_during(change)[:2] == (2, CHANGED), name

# All of a small file has been read ahead by then, so no read comes up short.
assert dump_during(lambda: os.truncate(day, 4096), first[:1 << 20])[:2] == (2, CHANGED)

unchanged = dump_during(lambda: None)
assert unchanged[:2] == (0, "") and unchanged[2].count("\n") == 199_910
harmless = {
    "appended to": lambda: write(day, record(2000, [1]), "ab"),
    "removed": day.unlink,
    "renamed": lambda: day.rename("old"),
    "replaced": lambda: replace(second),
    "replaced by a shorter file": lambda: replace(second[:4096]),
    "given another mode": lambda: day.chmod(0o600),
}
for name, change in harmless.items():
    assert dump_during(change) == unchanged, name

# A named pipe keeps its size and gets a new time as it's written, but isn't a regular file.
os.mkfifo("pipe")
os.utime("pipe", (1_000_000_000, 1_000_000_000))
child = start("gaps", "pipe")
write("pipe", first)
done = finish(child)
assert done.returncode == 1 and done.stdout.endswith("1 channel, 2 stretches, 1 gap, 0 overlaps\n")
