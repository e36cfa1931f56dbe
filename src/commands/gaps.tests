// The report and the exit code of `gaps`.
import server/scenarios { CommandResult, run_command, write_file }
import ../made_up { Plan, file_of, spacious }
import ../main { run_with, with_tool }
import ./files { File, drift }
import ./printed { no_match, report_rows, rows, some_left_out }

test "gaps reports each channel, whatever the order of the files" with scenarios {
  with_tool(() => {
    write_file("a", file_of([Plan { second: 10 }, Plan {}, Plan { channel: "BHE" }]))
    write_file("b", file_of([Plan { second: 13 }.little(), Plan { second: 4, encoding: 1 }]))
    found = run_command(each("gaps a b", "gaps b a"))
    expect found.exit_code == 1 and found.stderr == ""
    expect rows(found.stdout.replace("2024-03-01T12:00:", "")) == [
      "XX.DEMO.00.BHE stretch 00.000000Z 04.000000Z 4.000000s 1Hz, 4 samples, 1 record",
      "XX.DEMO.00.BHZ stretch 00.000000Z 08.000000Z 8.000000s 1Hz, 8 samples, 2 records",
      "XX.DEMO.00.BHZ gap 08.000000Z 10.000000Z 2.000000s",
      "XX.DEMO.00.BHZ stretch 10.000000Z 14.000000Z 4.000000s 1Hz, 4 samples, 1 record",
      "XX.DEMO.00.BHZ overlap 13.000000Z 14.000000Z 1.000000s",
      "XX.DEMO.00.BHZ stretch 13.000000Z 17.000000Z 4.000000s 1Hz, 4 samples, 1 record",
      "2 channels, 4 stretches, 1 gap, 1 overlap",
    ]
  })
}

test "gaps goes by the corrected starts" with scenarios {
  // Each of these starts at second 4, when it's expected.
  next = each(
    Plan { second: 2, correction: 20_000 },
    Plan { second: 4, correction: 20_000, is_applied: true },
    Plan { second: 5, ticks: 1, correction: -10_000, extra_micros: -100 },
  )
  with_tool(() => {
    write_file("a", file_of([Plan {}, next]))
    found = run_command("gaps --tolerance 0s a")
    expect found.exit_code == 0
    expect found.stdout.lines() is [_, "1 channel, 1 stretch, 0 gaps, 0 overlaps"]
  })
}

test "the user sets the tolerance" with scenarios {
  (option, exit_code) =
    each(("", 0), ("-t 300ms", 0), ("-t 299999us", 1), ("--tolerance=-1s", 2), ("-t x", 2))
  with_tool(() => {
    write_file("a", file_of([Plan {}, Plan { second: 4, ticks: 3000 }]))
    expect run_command("gaps a {option}").exit_code == exit_code
  })
}

test "a gap shows where a record in an unsupported encoding lies" with scenarios {
  with_tool(() => {
    write_file("a", file_of([Plan {}, Plan { second: 4, encoding: 11 }, Plan { second: 8 }]))
    found = run_command("gaps a")
    expect found.exit_code == 3
    expect report_rows(found)[1] == "XX.DEMO.00.BHZ gap 12:00:04.000000Z 12:00:08.000000Z 4.000000s"
  })
}

test "a leap second shows as an overlap of one second" with scenarios {
  // The first record's samples are at 23:59:58, 23:59:59, 23:59:60 and midnight.
  var leaping = Plan { second: 43_198 }.bytes(), next = Plan { day: 62, second: 1 }.bytes()
  leaping[36] = 0x10  // the flag for a positive leap second
  next[24] = 0        // the hour
  with_tool(() => {
    write_file("a", leaping + next)
    found = run_command("gaps a")
    expect found.exit_code == 1
    expect report_rows(found)[1]
      == "XX.DEMO.00.BHZ overlap 00:00:01.000000Z 00:00:02.000000Z 1.000000s"
  })
}

test "blockette 100 doesn't change the rate" with scenarios {
  var bytes = Plan { first_blockette: 64 }.bytes()
  bytes.store_be16(46, 48)
  bytes[48..56].copy_from([0, 100, 0, 64, 0x40, 0, 0, 0])  // It says 2 Hz, and links to the next.
  with_tool(() => {
    write_file("a", bytes)
    expect report_rows(run_command("gaps a"))[0]
      == "XX.DEMO.00.BHZ stretch 12:00:00.000000Z 12:00:04.000000Z 4.000000s 1Hz, 4 samples, 1 record"
  })
}

test "a repeat that's no longer than the tolerance is counted twice" with scenarios {
  with_tool(() => {
    write_file("a", Plan {}.bytes())
    found = run_command("gaps -t 4s a a")
    expect found.exit_code == 0
    expect report_rows(found) == [
      "XX.DEMO.00.BHZ stretch 12:00:00.000000Z 12:00:04.000000Z 4.000000s 1Hz, 8 samples, 2 records",
      "1 channel, 1 stretch, 0 gaps, 0 overlaps",
    ]
    expect run_command("gaps -t 3999999us a a").exit_code == 1
  })
}

test "data is never called complete if part of it couldn't be used" with scenarios {
  with_tool(() => {
    write_file("a", file_of([Plan {}, each(Plan { encoding: 10 }, Plan { day: 0 })]))
    found = run_command("gaps a")
    expect found.exit_code == 3
    expect found.stdout.ends_with("{some_left_out}\n")
  })
}

test "records with no samples aren't complete data, though they're no problem" with scenarios {
  stdout = "0 channels, 0 stretches, 0 gaps, 0 overlaps\n"
  with_tool(() => {
    write_file("idle", Plan { samples: [] }.bytes())
    expect run_command("gaps idle") == CommandResult { exit_code: 1, stdout }
    expect run_command("gaps -c '*Z' idle")
      == CommandResult { exit_code: 3, stdout, stderr: "mseed: *Z: {no_match}\n" }
    expect run_command("gaps idle absent").exit_code == 2
    expect run_command("dump idle") == CommandResult {}
    expect run_command("list idle").exit_code == 0
  })
}

// It has seconds 13 to 16 of `drift`'s channel, at twice the rate.
fn later() -> File {
  File { name: "later", contents: Plan { ..spacious(13, [1, 2, 3, 4, 5, 6]), factor: 2 }.bytes() }
}

test "a stretch at another rate can overlap the one before it" with scenarios {
  expect run_with([drift(), later()], "gaps later drift") == CommandResult {
    exit_code: 1,
    stdout: """
      XX.STA.00.BHZ    stretch  2048-03-01T00:00:00.000000Z  2048-03-01T00:00:08.000000Z      8.000000s  1Hz, 8 samples, 2 records
      XX.STA.00.BHZ    gap      2048-03-01T00:00:08.000000Z  2048-03-01T00:00:10.000000Z      2.000000s
      XX.STA.00.BHZ    stretch  2048-03-01T00:00:10.000000Z  2048-03-01T00:00:14.000000Z      4.000000s  1Hz, 4 samples, 1 record
      XX.STA.00.BHZ    overlap  2048-03-01T00:00:13.000000Z  2048-03-01T00:00:14.000000Z      1.000000s
      XX.STA.00.BHZ    stretch  2048-03-01T00:00:13.000000Z  2048-03-01T00:00:16.000000Z      3.000000s  2Hz, 6 samples, 1 record
      1 channel, 3 stretches, 1 gap, 1 overlap

      """,
  }
}

test "a wide tolerance hides a gap and an overlap, but not a change of rate" with scenarios {
  expect run_with([drift(), later()], "gaps -t 2s drift later") == CommandResult {
    stdout: """
      XX.STA.00.BHZ    stretch  2048-03-01T00:00:00.000000Z  2048-03-01T00:00:14.000000Z     14.000000s  1Hz, 12 samples, 3 records
      XX.STA.00.BHZ    stretch  2048-03-01T00:00:13.000000Z  2048-03-01T00:00:16.000000Z      3.000000s  2Hz, 6 samples, 1 record
      1 channel, 2 stretches, 0 gaps, 0 overlaps

      """,
  }
}

test "an empty file and an absent one don't stop the report" with scenarios {
  empty = File { name: "empty", contents: [] }
  expect run_with([empty, drift()], "gaps empty absent drift") == CommandResult {
    exit_code: 2,
    stderr: "mseed: empty: the file is empty\nmseed: absent: no such file or folder\n",
    stdout: """
      XX.STA.00.BHZ    stretch  2048-03-01T00:00:00.000000Z  2048-03-01T00:00:08.000000Z      8.000000s  1Hz, 8 samples, 2 records
      XX.STA.00.BHZ    gap      2048-03-01T00:00:08.000000Z  2048-03-01T00:00:10.000000Z      2.000000s
      XX.STA.00.BHZ    stretch  2048-03-01T00:00:10.000000Z  2048-03-01T00:00:14.000000Z      4.000000s  1Hz, 4 samples, 1 record
      1 channel, 2 stretches, 1 gap, 0 overlaps
      {some_left_out}

      """,
  }
}
