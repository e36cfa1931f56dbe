// The files that several tests of the commands share. Their seconds count from the start of
// 2048-03-01.
import server/scenarios { write_file }
import ../made_up { Plan, file_of, spacious }

pub data File { name: Text, contents: List<u8> }

pub fn File.write(self) { write_file(@name, @contents) }

// BHN has seconds 0 to 30 and 50 to 70, and BHZ has 0 to 100.
pub fn sensors() -> File {
  contents = file_of([
    Plan { ..at_midnight("BHN", 20), second: 50 },
    at_midnight("BHZ", 100),
    at_midnight("BHN", 30),
  ])
  File { name: "sensors", contents }
}

// Like `sensors`, but BHN needs its time correction, BHZ is 0.8 s later, and there's a text LOG.
pub fn station() -> File {
  contents = file_of([
    Plan { ..at_midnight("BHN", 20), second: 49, correction: 10_000 },
    Plan { ..at_midnight("LOG", 1), location: "  ", encoding: 0, factor: 0, multiplier: 0 },
    Plan { ..at_midnight("BHZ", 100), ticks: 8000 },
    at_midnight("BHN", 30),
  ])
  File { name: "station", contents }
}

// BHZ has seconds 0 to 8 and 10 to 14, if its second record is corrected and its third isn't.
pub fn drift() -> File {
  short = Plan { ..spacious(3, [258, 513, 7, 8]), encoding: 1, are_samples_little: true }
  contents = file_of([
    spacious(0, [1, 2, 3, 4]),
    Plan { ..short, quality: 'Q', correction: 10_000 },
    Plan { ..spacious(10, [9, 10, 11, 12]), correction: 10_000, is_applied: true },
  ])
  File { name: "drift", contents }
}

// The control header that begins a full SEED volume.
pub fn volume() -> File {
  File { name: "volume", contents: "000001V 0100018 2.408~~~~~".pad_end(256).into_bytes() }
}

pub fn notes() -> File {
  File { name: "notes", contents: "Battery changed on 1 March.\n".bytes }
}

fn at_midnight(channel: Str, count: Size) -> Plan {
  samples = List.filled(count, i32(7))
  Plan { station: "STA  ", channel, year: 2048, hour: 0, samples, size_exponent: 9 }
}
