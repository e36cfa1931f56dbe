// Records that were cut, and so have another inside them.
import server/scenarios { CommandResult, run_command, write_file }
import ../made_up { Plan, spacious }
import ../main { with_tool }
import ./printed { inside, number, report_rows, some_left_out }

// Returns 4,096 bytes that hold ten seconds at 100 Hz, each sample with the same value.
fn ten_seconds(second: u16, value: i32) -> List<u8> {
  Plan { second, factor: 100, size_exponent: 12, samples: List.filled(1000, value) }.bytes()
}

// Returns the values that `dump` printed.
fn values(dumped: CommandResult) -> List<Int> {
  dumped.stdout.lines().map(line => number(line.words().list()[2]))
}

test "two cut records that add up to a whole one are damage" with scenarios {
  (a, b, c) = (ten_seconds(0, 1), ten_seconds(10, 2), ten_seconds(20, 3))
  with_tool(() => {
    write_file("a", concat([a, b[..1024], b[..3072], c]))
    found = run_command("gaps a")
    expect found.exit_code == 3 and found.stderr == "mseed: a: bytes 4096 to 8191: {inside}\n"
    expect report_rows(found)[1]
      == "XX.DEMO.00.BHZ gap 12:00:10.000000Z 12:00:20.000000Z 10.000000s"
    dumped = run_command("dump a")
    expect dumped.exit_code == 3 and values(dumped) == List.filled(1000, 1) + List.filled(1000, 3)
  })
}

test "two cut records at the end of a file are damage" with scenarios {
  (a, b) = (ten_seconds(0, 1), ten_seconds(10, 2))
  (kept, last) = each((3072, 8191), (3584, 8703))
  with_tool(() => {
    write_file("a", concat([a, b[..1024], b[..kept]]))
    dumped = run_command("dump a")
    expect dumped.exit_code == 3 and values(dumped) == List.filled(1000, 1)
    expect dumped.stderr == "mseed: a: bytes 4096 to {last}: {inside}\n"
    expect run_command("gaps a").exit_code == 3
  })
}

test "a short record in the middle of a cut one is read" with scenarios {
  (a, b, c) = (ten_seconds(0, 1), ten_seconds(10, 2), ten_seconds(20, 3))
  short = Plan { channel: "BHE", size_exponent: 9, samples: [7] }.bytes()
  with_tool(() => {
    write_file("a", concat([a, b[..1024], short, List.filled(2560, u8(0)), c]))
    dumped = run_command("dump a")
    expect dumped.exit_code == 3 and dumped.stdout.contains("XX.DEMO.00.BHE")
    expect values(dumped) == List.filled(1000, 1) + [7] + List.filled(1000, 3)
    expect dumped.stderr.lines() == [
      "mseed: a: bytes 4096 to 5119: {inside}",
      "mseed: a: bytes 5632 to 8191: damaged: not a miniSEED record",
    ]
  })
}

// Returns 64 KiB, in which a record starts again after 16 KiB. The first start seems to be whole.
fn restarted() -> List<u8> {
  concat([spacious(0).bytes()[..16_384], spacious(0).bytes_ending_chain_from(16_384)[..49_152]])
}

test "only the record after a restarted one is read" with scenarios {
  next = spacious(4, [5, 6, 7, 8]).bytes()
  stderr = "mseed: a: bytes 0 to 65535: {inside}\n"
  with_tool(() => {
    write_file("a", restarted() + next)
    expect run_command("gaps a") == CommandResult {
      exit_code: 3,
      stderr,
      stdout: """
        XX.STA.00.BHZ    stretch  2048-03-01T00:00:04.000000Z  2048-03-01T00:00:08.000000Z      4.000000s  1Hz, 4 samples, 1 record
        1 channel, 1 stretch, 0 gaps, 0 overlaps
        {some_left_out}

        """,
    }

    expect run_command("dump a") == CommandResult {
      exit_code: 3,
      stderr,
      stdout: """
        XX.STA.00.BHZ 2048-03-01T00:00:04.000000Z 5
        XX.STA.00.BHZ 2048-03-01T00:00:05.000000Z 6
        XX.STA.00.BHZ 2048-03-01T00:00:06.000000Z 7
        XX.STA.00.BHZ 2048-03-01T00:00:07.000000Z 8

        """,
    }
  })
}

test "nothing is read if the file ends with a restarted record" with scenarios {
  stderr = "mseed: a: bytes 0 to 65535: {inside}\n"
  with_tool(() => {
    write_file("a", restarted())
    expect run_command("gaps a") == CommandResult {
      exit_code: 3,
      stderr,
      stdout: """
        0 channels, 0 stretches, 0 gaps, 0 overlaps
        {some_left_out}

        """,
    }

    expect run_command("list a") == CommandResult {
      exit_code: 3,
      stderr,
      stdout: """
        CHANNEL          Q  START                        SAMPLES  RATE     ENCODING  ORDER   BYTES  CORRECTION           MICROS  CLOCK  PLACE

        """,
    }
  })
}

test "a header across a cut record's end still counts, if none begins at that end" with scenarios {
  next = spacious(4, [5, 6, 7, 8]).bytes()
  with_tool(() => {
    write_file("cut", spacious(0).bytes()[..65_516] + next)
    dumped = run_command("dump cut")
    expect dumped.exit_code == 3 and values(dumped) == [5, 6, 7, 8]
    expect dumped.stderr == "mseed: cut: bytes 0 to 65515: {inside}\n"
  })
}
