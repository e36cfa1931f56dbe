#!/usr/bin/env python3
"""Runs the built program on records from a second writer, on large input and through a pipe."""
import csv
import random
import socket

import made_up
from made_up import record
from program import run, write, write_samples


def lines_of(*arguments, code=0, feed=None):
    """Checks the exit code, and returns the lines of standard output and of standard error."""
    done = run(*arguments, feed=feed)
    assert done.returncode == code, (arguments, done.returncode, done.stderr[:1000])
    return done.stdout.splitlines(), done.stderr.splitlines()


write_samples()

dumped, _ = lines_of("dump", "big.mseed")
assert lines_of("dump", "little.mseed")[0] == dumped
assert len(dumped) == 300
assert dumped[101] == "XX.DEMO.00.BHZ 2024-03-01T12:00:05.050000Z 309"
assert dumped[215] == "XX.DEMO.00.BHZ 2024-03-01T12:00:10.750000Z -1000"
report, _ = lines_of("gaps", "later.mseed", "big.mseed", code=1)
assert report[-1] == "1 channel, 3 stretches, 1 gap, 1 overlap"
assert len(lines_of("list", "damaged.mseed", code=3)[1]) == 2

# A day of three channels at 100 Hz, shuffled, with one record missing and one repeated.
rng = random.Random(1)
day = [record(second, range(100), rng.choice("<>"), channel, rate=100)
       for channel in ("HHE", "HHN", "HHZ") for second in range(86_400)]
day[500] = day[100_000]
rng.shuffle(day)
write("day", b"".join(day))
report, _ = lines_of("gaps", "day", code=1)
assert report[-1] == "3 channels, 5 stretches, 1 gap, 1 overlap"
assert lines_of("gaps", "-", code=1, feed=b"".join(reversed(day)))[0] == report
assert len(lines_of("list", "day")[0]) == 1 + len(day)

# Its coverage is the same if it's all given again, backward, and a chosen channel's is too.
window = ("coverage", "--from", "2024-03-01T12:00:00", "--to", "2024-03-02T12:00:00")
covered, _ = lines_of(*window, "day", code=1)
assert [line.split()[:2] + line.split()[4:] for line in covered[:-1]] == [
    ["XX.DEMO.00.HHE", "missing", "1.000000s"],
    ["XX.DEMO.00.HHE", "covered", "86399.000000s", "99.998%"],
    ["XX.DEMO.00.HHN", "covered", "86400.000000s", "100.000%"],
    ["XX.DEMO.00.HHZ", "covered", "86400.000000s", "100.000%"]]
assert covered[-1] == "3 channels, 1 short"
assert lines_of(*window, "-", "day", code=1, feed=b"".join(reversed(day)))[0] == covered
assert lines_of(*window, "--min", "99.998", "-c", "*E", "day")[0] == covered[:2] + ["1 channel, 0 short"]

# As CSV, the one missing second isn't rounded away.
table, _ = lines_of(*window, "--csv", "day", code=1)
assert [row[:1] + row[3:] for row in csv.reader(table[1:], strict=True)] == [
    ["XX.DEMO.00.HHE", "86399.000000", "1.000000", "1", "99.99"],
    ["XX.DEMO.00.HHN", "86400.000000", "0.000000", "0", "100.00"],
    ["XX.DEMO.00.HHZ", "86400.000000", "0.000000", "0", "100.00"]]

# Thousands of missing pieces, and a pattern that isn't UTF-8, read back by another CSV reader.
write("holes", b"".join(record(second, [0], rate=1) for second in range(0, 86_400, 2)))
table, _ = lines_of(*window, "--csv", "-c", "*Z", "-c", b'a,"\r\n\xff', "holes", code=1)
assert [row[:1] + row[3:] for row in csv.reader(table[1:], strict=True)] == [
    ["XX.DEMO.00.BHZ", "43200.000000", "43200.000000", "43200", "50.00"],
    ['a,"\ufffd\ufffd\ufffd', "0.000000", "86400.000000", "1", "0.00"]]

# The longest window there is.
always = ("coverage", "--from", "0000-01-01", "--to", "9999-12-31T23:59:59.999999", "-c", "*Z", "day")
ever, _ = lines_of(*always, code=1)
assert [line.split()[1] for line in ever[:-1]] == ["missing", "missing", "covered"]
assert ever[2].split()[4:] == ["86400.000000s", "0.000%"]
assert lines_of(*always, "--csv", code=1)[0][1].endswith(",86400.000000,315569433599.999999,2,0.00")

# The largest records, with the most samples, on each side of damage that's longer than the
# program ever looks ahead.
largest = record(0, range(65_535), exponent=20)
junk = rng.randbytes(5_000_001)
write("largest", largest + junk + largest)
dumped, errors = lines_of("dump", "largest", code=3)
assert [int(line.split()[2]) for line in dumped] == 2 * list(range(65_535))
assert errors == [f"mseed: largest: bytes {len(largest)} to {len(largest) + len(junk) - 1}: "
                  "damaged: not a miniSEED record"]

# Sound records of every length between runs of damage, so that both lie across the places where the
# program refills its buffer. Every record is listed, and all the other bytes are reported.
mixed, records, damage = bytearray(), [], []
for index in range(400):
    sound = record(index, [index] * 8, rng.choice("<>"), exponent=rng.randint(7, 20))
    records.append((len(mixed), len(sound)))
    mixed += sound
    if rng.random() < 0.5:
        bad = rng.choice([sound[:rng.randrange(1, 60)], bytes(rng.randrange(1, 1 << rng.randint(1, 21)))])
        damage.append((len(mixed), len(bad)))
        mixed += bad
write("mixed", mixed)
for name, feed in (("mixed", None), ("-", bytes(mixed))):
    rows, errors = lines_of("list", name, code=3, feed=feed)
    assert [(int(row.split("@")[1]), int(row.split()[7])) for row in rows[1:]] == records
    assert [line.split(": ")[2] for line in errors] == [
        f"bytes {start} to {start + size - 1}" for start, size in damage]

# The longest records, each cut at its last byte, and then a head that the file's end cuts short.
cut = largest[:-1]
cuts = largest + 5 * cut + largest + cut + largest[:64]
write("cuts", cuts)
for name, feed in (("cuts", None), ("-", cuts)):
    rows, errors = lines_of("list", name, code=3, feed=feed)
    second = len(largest) + 5 * len(cut)
    assert [int(row.split("@")[1]) for row in rows[1:]] == [0, second]
    assert errors == [
        f"mseed: {name}: bytes {start} to {end - 1}: damaged: another record starts inside this one"
        for start, end in ((len(largest), second), (second + len(largest), len(cuts)))]

# A read that fails after whole records isn't taken for the end of the file. Closing a socket with
# unread data in it makes the other end's read fail.
ours, theirs = socket.socketpair()
theirs.sendall(b"unread")
ours.sendall(made_up.samples()["big.mseed"])
ours.close()
failed = run("gaps", "-", stdin=theirs)
assert failed.returncode == 2 and failed.stderr.startswith("mseed: -: ")
assert failed.stdout.endswith("Some input couldn't be used, and is left out above.\n")
