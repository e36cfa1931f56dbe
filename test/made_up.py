"""A second writer of miniSEED records, for the scripts. Run it with a folder to remake samples/."""
import datetime
import math
import pathlib
import struct
import sys

NOON = datetime.datetime(2024, 3, 1, 12)


def record(seconds, samples, order=">", channel="BHZ", rate=20, kind="i", exponent=9,
           correction=0, is_applied=False, micros=0, encoding=None):
    """Returns a record stamped so many seconds after NOON. `order` and `kind` are struct's."""
    start = NOON + datetime.timedelta(seconds=seconds)
    data = b"000001D DEMO 00" + channel.encode() + b"XX" + struct.pack(
        order + "HHBBBxHHhhBBBBiHH",
        start.year, start.timetuple().tm_yday, start.hour, start.minute, start.second,
        start.microsecond // 100, len(samples), rate, 1, 2 if is_applied else 0, 0, 0, 2,
        correction, 64, 48)
    encoding = encoding or {"h": 1, "i": 3}[kind]
    data += struct.pack(order + "HHBBBx", 1000, 56, encoding, order == ">", exponent)
    data += struct.pack(order + "HHBbxx", 1001, 0, 100, micros)
    data += struct.pack(f"{order}{len(samples)}{kind}", *samples)
    return data.ljust(1 << exponent, b"\0")


def samples():
    """Returns the name and contents of each file in samples/."""
    wave = [round(1000 * math.sin(index * math.pi / 10)) for index in range(100)]

    def complete(order):
        return (record(0, wave, order)
                + record(4.75, wave, order, correction=2500)
                + record(10, wave, order, correction=2500, is_applied=True))

    return {
        "big.mseed": complete(">"),
        "little.mseed": complete("<"),
        "later.mseed": record(17, wave, kind="h") + record(21.5, wave, kind="h"),
        "damaged.mseed": record(0, wave)[:300] + record(5, wave) + record(10, wave, encoding=11),
    }


if __name__ == "__main__":
    for name, contents in samples().items():
        (pathlib.Path(sys.argv[1]) / name).write_bytes(contents)
