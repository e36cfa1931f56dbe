#!/usr/bin/env python3
"""Runs every command, on input for every exit code, with standard output failing in each way."""
import os
import pathlib
import resource
import signal
import subprocess
import time

import made_up

LOST = "The program couldn't write its standard output.\n"

for name, contents in made_up.samples().items():
    pathlib.Path(name).write_bytes(contents)

# This has a long report, so that a write fails well before the end.
pathlib.Path("holes").write_bytes(b"".join(made_up.record(second, [0]) for second in range(3000)))


def run(arguments, stdout, prepare=None):
    """SIGPIPE and SIGXFSZ stay ignored, as Python has them."""
    return subprocess.run([os.environ["PROGRAM"], *arguments], stdout=stdout, stderr=subprocess.PIPE,
                          preexec_fn=prepare, restore_signals=False, text=True, timeout=120)


def check(arguments):
    """Returns the exit code that the command has when its output can be written."""
    usual = run(arguments, subprocess.PIPE)
    assert usual.stdout and LOST not in usual.stderr, arguments

    def with_room(size):
        with open("out", "wb") as out:
            return run(arguments, out, lambda: resource.setrlimit(resource.RLIMIT_FSIZE, (size, size)))

    with open("/dev/full", "wb") as full, open("holes", "rb") as read_only:
        for done in (run(arguments, full), run(arguments, read_only),
                     run(arguments, None, lambda: os.close(1)), with_room(len(usual.stdout) - 1)):
            assert (done.returncode, done.stderr) == (101, usual.stderr + LOST), done

    done = with_room(len(usual.stdout))
    assert (done.returncode, done.stderr) == (usual.returncode, usual.stderr), done

    reader, writer = os.pipe()
    os.close(reader)
    done = run(arguments, writer)
    assert done.returncode == 141 and LOST not in done.stderr, done

    # A shell shows this as 141 too.
    done = run(arguments, writer, lambda: signal.signal(signal.SIGPIPE, signal.SIG_DFL))
    assert done.returncode == -signal.SIGPIPE and LOST not in done.stderr, done
    os.close(writer)
    return usual.returncode


coverage = ("coverage", "--from", "2024-03-01T12:00:00", "--to", "2024-03-01T12:00:15")
inputs = (["big.mseed"], ["big.mseed", "later.mseed"], ["holes"], ["holes", "absent"],
          ["damaged.mseed", "holes"], ["-c", "*Z", "-c", "*N", "big.mseed"])
for command in (("list",), ("dump",), ("gaps",), coverage, (*coverage, "--csv")):
    codes = {check([*command, *rest]) for rest in inputs}
    assert codes == ({0, 2, 3} if command[0] in ("list", "dump") else {0, 1, 2, 3}), (command, codes)
assert check(["--help"]) == 0

# With nothing to write, nothing is lost.
with open("/dev/full", "wb") as full:
    assert run(["dump", "absent"], full).returncode == 2

# A slow reader isn't a failure, even on a pipe that doesn't block.
reader, writer = os.pipe()
os.set_blocking(writer, False)
with subprocess.Popen([os.environ["PROGRAM"], "gaps", "holes"], stdout=writer) as child:
    os.close(writer)
    report = b""
    while piece := os.read(reader, 32_768):
        report += piece
        time.sleep(0.05)
assert child.returncode == 1 and report.decode() == run(["gaps", "holes"], subprocess.PIPE).stdout
