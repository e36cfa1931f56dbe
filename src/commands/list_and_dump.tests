// The rows of `list` and the samples of `dump`.
import server/scenarios { CommandResult, run_command, write_file }
import ../made_up { Plan, file_of, spacious }
import ../main { run_with, with_tool }
import ./files { drift }
import ./printed { rows }

test "list shows each record with its corrected start" with scenarios {
  with_tool(() => {
    write_file("a", file_of([
      Plan { correction: 250, extra_micros: -7 },
      Plan { correction: 250, is_applied: true, encoding: 1, factor: -10 }.little(),
    ]))
    write_file("b", Plan { samples: [], are_samples_little: true, size_exponent: 9 }.bytes())
    listed = run_command("list a b")
    expect listed.exit_code == 0 and listed.stderr == ""
    expect rows(listed.stdout) == [
      "CHANNEL Q START SAMPLES RATE ENCODING ORDER BYTES CORRECTION MICROS CLOCK PLACE",
      "XX.DEMO.00.BHZ D 2024-03-01T12:00:00.024993Z 4 1Hz int32 big 256 added:0.025000s -7 100% a@0",
      "XX.DEMO.00.BHZ D 2024-03-01T12:00:00.000000Z 4 1/10Hz int16 little 256 included:0.025000s - - a@256",
      "XX.DEMO.00.BHZ D 2024-03-01T12:00:00.000000Z 0 - - big/little 512 - - - b@0",
    ]
  })
}

test "dump prints the same for either byte order" with scenarios {
  plan = Plan { factor: 3, correction: -10_000, encoding: each(1, 3) }
  with_tool(() => {
    write_file("a", file_of([each(plan, plan.little()), Plan { samples: [] }]))
    expect run_command("dump a") == CommandResult {
      stdout: """
        XX.DEMO.00.BHZ 2024-03-01T11:59:59.000000Z 1
        XX.DEMO.00.BHZ 2024-03-01T11:59:59.333333Z -2
        XX.DEMO.00.BHZ 2024-03-01T11:59:59.666666Z 300
        XX.DEMO.00.BHZ 2024-03-01T12:00:00.000000Z -400

        """,
    }
  })
}

test "list shows each record's own quality, encoding and correction" with scenarios {
  expect run_with([drift()], "list drift") == CommandResult {
    stdout: """
      CHANNEL          Q  START                        SAMPLES  RATE     ENCODING  ORDER   BYTES  CORRECTION           MICROS  CLOCK  PLACE
      XX.STA.00.BHZ    D  2048-03-01T00:00:00.000000Z  4        1Hz      int32     big     65536  -                    -       -      drift@0
      XX.STA.00.BHZ    Q  2048-03-01T00:00:04.000000Z  4        1Hz      int16     big/little  65536  added:1.000000s      -       -      drift@65536
      XX.STA.00.BHZ    D  2048-03-01T00:00:10.000000Z  4        1Hz      int32     big     65536  included:1.000000s   -       -      drift@131072

      """,
  }
}

test "dump applies each record's own byte order and correction" with scenarios {
  expect run_with([drift()], "dump drift") == CommandResult {
    stdout: """
      XX.STA.00.BHZ 2048-03-01T00:00:00.000000Z 1
      XX.STA.00.BHZ 2048-03-01T00:00:01.000000Z 2
      XX.STA.00.BHZ 2048-03-01T00:00:02.000000Z 3
      XX.STA.00.BHZ 2048-03-01T00:00:03.000000Z 4
      XX.STA.00.BHZ 2048-03-01T00:00:04.000000Z 258
      XX.STA.00.BHZ 2048-03-01T00:00:05.000000Z 513
      XX.STA.00.BHZ 2048-03-01T00:00:06.000000Z 7
      XX.STA.00.BHZ 2048-03-01T00:00:07.000000Z 8
      XX.STA.00.BHZ 2048-03-01T00:00:10.000000Z 9
      XX.STA.00.BHZ 2048-03-01T00:00:11.000000Z 10
      XX.STA.00.BHZ 2048-03-01T00:00:12.000000Z 11
      XX.STA.00.BHZ 2048-03-01T00:00:13.000000Z 12

      """,
  }
}

test "dump reads standard input, and escapes a dot or a space in a name" with scenarios {
  odd = Plan { ..spacious(0, [5, 6, 7]), station: "A.B  ", location: "  ", channel: "B Z" }
  with_tool(() => {
    expect run_command("dump -", input: Plan { ..odd, factor: 3 }.bytes()) == CommandResult {
      stdout: """
        XX.A%2EB..B%20Z 2048-03-01T00:00:00.000000Z 5
        XX.A%2EB..B%20Z 2048-03-01T00:00:00.333333Z 6
        XX.A%2EB..B%20Z 2048-03-01T00:00:00.666666Z 7

        """,
    }
  })
}
