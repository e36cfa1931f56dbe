"""How the scripts start the built program, and write the files that it reads."""
import os
import subprocess

import made_up


def start(*arguments, **options):
    """Starts the program with both outputs in pipes, unless Popen's `options` say otherwise."""
    pipes = {"stdout": subprocess.PIPE, "stderr": subprocess.PIPE}
    return subprocess.Popen([os.environ["PROGRAM"], *arguments], bufsize=0, **{**pipes, **options})


def finish(child, feed=None):
    """Waits for the program to end, and returns its exit code and the text of its unread output."""
    with child:
        try:
            outputs = child.communicate(feed, timeout=120)
        finally:
            child.kill()
    stdout, stderr = ((output or b"").decode() for output in outputs)
    return subprocess.CompletedProcess(child.args, child.returncode, stdout, stderr)


def run(*arguments, feed=None, **options):
    """Runs the program to its end. Any bytes in `feed` go to its standard input through a pipe."""
    if feed is not None:
        options["stdin"] = subprocess.PIPE
    return finish(start(*arguments, **options), feed)


def write(name, contents, mode="wb"):
    with open(name, mode) as file:
        file.write(contents)


def write_samples():
    for name, contents in made_up.samples().items():
        write(name, contents)
