// Sound records whose samples look like a header.
import server/scenarios { CommandResult, run_command, write_file }
import ../made_up { Plan, file_of, spacious }
import ../main { with_tool }
import ./printed { csv_of, report_rows, some_left_out }

test "samples that only look like the start of a header are samples" with scenarios {
  samples = List.filled_by(4, index => i32("000001D STA  00B".bytes.load_be32(4 * index)))
  with_tool(() => {
    write_file("a", spacious(0, samples).bytes())
    expect run_command("dump a") == CommandResult {
      stdout: """
        XX.STA.00.BHZ 2048-03-01T00:00:00.000000Z 808464432
        XX.STA.00.BHZ 2048-03-01T00:00:01.000000Z 808535072
        XX.STA.00.BHZ 2048-03-01T00:00:02.000000Z 1398030624
        XX.STA.00.BHZ 2048-03-01T00:00:03.000000Z 540028994

        """,
    }

    expect run_command("gaps -t 4s a a") == CommandResult {
      stdout: """
        XX.STA.00.BHZ    stretch  2048-03-01T00:00:00.000000Z  2048-03-01T00:00:04.000000Z      4.000000s  1Hz, 8 samples, 2 records
        1 channel, 1 stretch, 0 gaps, 0 overlaps

        """,
    }
  })
}

// Read as a fixed header, the first record's last samples link to the second's blockette.
test "quiet samples are read, whichever record comes first" with scenarios {
  plan = Plan { factor: 56, size_exponent: 9 }.little()
  samples = List.filled(99, i32(50)) + [40, 52, 77, 61, 45, 38, 20, 12, 0, 25, 60, 85, 98]
  (a, b) =
    (Plan { ..plan, samples }, Plan { ..plan, second: 2, samples: List.filled(112, i32(50)) })
  with_tool(() => {
    write_file("a", file_of(each([a, b], [b, a])))
    found = run_command("gaps a")
    expect found.exit_code == 0 and found.stderr == ""
    expect report_rows(found) == [
      "XX.DEMO.00.BHZ stretch 12:00:00.000000Z 12:00:04.000000Z 4.000000s 56Hz, 224 samples, 2 records",
      "1 channel, 1 stretch, 0 gaps, 0 overlaps",
    ]
  })
}

test "quiet samples are read before a record of any channel or encoding, even a cut one"
    with scenarios {
  short = List.filled(203, i32(50))
    + [68]
    + List.filled(8, i32(50))
    + [12, 30, 50, 10]
    + List.filled(6, i32(50))
    + [120, 96]
  wide = List.filled(60, i32(20))
    + [50, 68, 20, 20, 20, 1, 20, 0, 20, 20, 20, 0, -5]
    + List.filled(39, i32(20))
  quiet = each(Plan { size_exponent: 9, samples: short, encoding: 1 }.little(), Plan {
    size_exponent: 9,
    samples: wide,
  })

  next = Plan { ..quiet, channel: "LOG", encoding: each(quiet.encoding, 0), samples: [50] }.bytes()
  with_tool(() => {
    write_file("alone", quiet.bytes())
    write_file("whole", quiet.bytes() + next)
    write_file("cut", quiet.bytes() + next[..56])
    stdout = run_command("dump alone").stdout
    expect stdout.lines().size == quiet.samples.size
    expect run_command("dump -c '*Z' whole") == CommandResult { stdout }
    expect run_command("dump -c '*Z' cut") == CommandResult {
      exit_code: 3,
      stdout,
      stderr: "mseed: cut: bytes 512 to 567: damaged: the record is cut short\n",
    }
  })
}

// Returns a spacious record that's filled by 41 s at 96 Hz. Its last 48 bytes spell a fixed header
// that links to the next record's blockette 1000, so they're a scrap if another of these follows.
fn quiet_and_spacious(second: u16) -> List<u8> {
  samples = List.filled(3924, i32(20)) + [50, 0x4400, 20, 20, 20, 1, 20, 0, 20, 20, 20, 96]
  Plan { ..spacious(second, samples), factor: 96 }.bytes_ending_chain_from(48)
}

test "a run of quiet records is complete, even before a log" with scenarios {
  log = Plan { ..spacious(0), channel: "LOG", encoding: 0 }.bytes_ending_chain_from(48)
  stdout = """
    XX.STA.00.BHZ    stretch  2048-03-01T00:00:00.000000Z  2048-03-01T00:01:22.000000Z     82.000000s  96Hz, 7,872 samples, 2 records
    1 channel, 1 stretch, 0 gaps, 0 overlaps

    """
  with_tool(() => {
    write_file("quiet", quiet_and_spacious(0) + quiet_and_spacious(41) + log)
    expect run_command("gaps -c '*Z' quiet") == CommandResult { stdout }
    expect run_command("gaps quiet") == CommandResult {
      exit_code: 3,
      stdout: "{stdout}{some_left_out}\n",
      stderr: "mseed: quiet: bytes 131072 to 196607: unsupported: sample encoding 0 (ASCII text)\n",
    }

    expect run_command("coverage --csv --from 2048-03-01 --to 2048-03-01T00:01:22 -c '*.BH?' quiet")
      == CommandResult {
        stdout: csv_of([
          `XX.STA.00.BHZ,2048-03-01T00:00:00.000000Z,2048-03-01T00:01:22.000000Z,82.000000,0.000000,0,100.00`,
        ]),
      }
  })
}
