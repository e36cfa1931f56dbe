#!/usr/bin/env python3
"""Runs every command, on input for every exit code, with standard output failing in each way."""
import os
import resource
import signal
import time

from made_up import record
from program import finish, run, start, write, write_samples

LOST = "The program couldn't write its standard output.\n"

write_samples()

# This has a long report, so that a write fails well before the end.
write("holes", b"".join(record(second, [0]) for second in range(3000)))


def run_into(arguments, stdout, prepare=None):
    """SIGPIPE and SIGXFSZ stay ignored, as Python has them."""
    return run(*arguments, stdout=stdout, preexec_fn=prepare, restore_signals=False)


def check(arguments):
    """Returns the exit code that the command has when its output can be written."""
    usual = run(*arguments)
    assert usual.stdout and LOST not in usual.stderr, arguments

    def with_room(size):
        with open("out", "wb") as out:
            return run_into(arguments, out, lambda: resource.setrlimit(resource.RLIMIT_FSIZE, (size, size)))

    with open("/dev/full", "wb") as full, open("holes", "rb") as read_only:
        for done in (run_into(arguments, full), run_into(arguments, read_only),
                     run_into(arguments, None, lambda: os.close(1)), with_room(len(usual.stdout) - 1)):
            assert (done.returncode, done.stderr) == (101, usual.stderr + LOST), done

    done = with_room(len(usual.stdout))
    assert (done.returncode, done.stderr) == (usual.returncode, usual.stderr), done

    reader, writer = os.pipe()
    os.close(reader)
    done = run_into(arguments, writer)
    assert done.returncode == 141 and LOST not in done.stderr, done

    # A shell shows this as 141 too.
    done = run_into(arguments, writer, lambda: signal.signal(signal.SIGPIPE, signal.SIG_DFL))
    assert done.returncode == -signal.SIGPIPE and LOST not in done.stderr, done
    os.close(writer)
    return usual.returncode


coverage = ("coverage", "--from", "2024-03-01T12:00:00", "--to", "2024-03-01T12:00:15")
inputs = (["big.mseed"], ["big.mseed", "later.mseed"], ["holes"], ["holes", "absent"],
          ["damaged.mseed", "holes"], ["-c", "*Z", "-c", "*N", "big.mseed"])
for command in (("list",), ("dump",), ("gaps",), coverage, (*coverage, "--csv")):
    codes = {check([*command, *rest]) for rest in inputs}
    assert codes == ({0, 2, 3} if command[0] in ("list", "dump") else {0, 1, 2, 3}), (command, codes)
assert check(["--help"]) == 0

# With nothing to write, nothing is lost.
with open("/dev/full", "wb") as full:
    assert run_into(["dump", "absent"], full).returncode == 2

# A slow reader isn't a failure, even on a pipe that doesn't block.
reader, writer = os.pipe()
os.set_blocking(writer, False)
child = start("gaps", "holes", stdout=writer)
os.close(writer)
report = b""
while piece := os.read(reader, 32_768):
    report += piece
    time.sleep(0.05)
assert finish(child).returncode == 1 and report.decode() == run("gaps", "holes").stdout
