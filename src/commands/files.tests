// The files that several tests of the commands share. Their records are at 1 Hz, and their times
// count from the start of 2048-03-01.
import server/scenarios { write_file }
import ../made_up { Plan, file_of }

pub data File { name: Text, contents: List<u8> }

pub fn File.write(self) { write_file(@name, @contents) }

// BHN has seconds 0 to 30 and 50 to 70, and BHZ has 0 to 100.
pub fn sensors() -> File {
  contents = file_of([
    Plan { ..at_midnight("BHN", 20), second: 50 },
    at_midnight("BHZ", 100),
    at_midnight("BHN", 30),
  ])
  File { name: "sensors", contents }
}

// Like `sensors`, but BHN needs its time correction, BHZ is 0.8 s later, and there's a text LOG.
pub fn station() -> File {
  contents = file_of([
    Plan { ..at_midnight("BHN", 20), second: 49, correction: 10_000 },
    Plan { ..at_midnight("LOG", 1), location: "  ", encoding: 0, factor: 0, multiplier: 0 },
    Plan { ..at_midnight("BHZ", 100), ticks: 8000 },
    at_midnight("BHN", 30),
  ])
  File { name: "station", contents }
}

pub fn notes() -> File {
  File { name: "notes", contents: "Battery changed on 1 March.\n".bytes }
}

fn at_midnight(channel: Str, count: Size) -> Plan {
  samples = List.filled(count, i32(7))
  Plan { station: "STA  ", channel, year: 2048, hour: 0, samples, size_exponent: 9 }
}
