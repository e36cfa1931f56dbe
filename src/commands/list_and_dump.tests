// The rows of `list` and the samples of `dump`.
import server/scenarios { CommandResult, run_command, write_file }
import ../made_up { Plan, file_of }
import ../main { with_tool }
import ./printed { rows }

test "list shows each record with its corrected start" with scenarios {
  with_tool(() => {
    write_file("a", file_of([
      Plan { correction: 250, extra_micros: -7 },
      Plan { correction: 250, is_applied: true, encoding: 1, factor: -10 }.little(),
    ]))
    write_file("b", Plan { samples: [], are_samples_little: true, size_exponent: 9 }.bytes())
    listed = run_command("list a b")
    expect listed.exit_code == 0 and listed.stderr == ""
    expect rows(listed.stdout) == [
      "CHANNEL Q START SAMPLES RATE ENCODING ORDER BYTES CORRECTION MICROS CLOCK PLACE",
      "XX.DEMO.00.BHZ D 2024-03-01T12:00:00.024993Z 4 1Hz int32 big 256 added:0.025000s -7 100% a@0",
      "XX.DEMO.00.BHZ D 2024-03-01T12:00:00.000000Z 4 1/10Hz int16 little 256 included:0.025000s - - a@256",
      "XX.DEMO.00.BHZ D 2024-03-01T12:00:00.000000Z 0 - - big/little 512 - - - b@0",
    ]
  })
}

test "dump prints the same for either byte order" with scenarios {
  plan = Plan { factor: 3, correction: -10_000, encoding: each(1, 3) }
  with_tool(() => {
    write_file("a", file_of([each(plan, plan.little()), Plan { samples: [] }]))
    expect run_command("dump a") == CommandResult {
      stdout: """
        XX.DEMO.00.BHZ 2024-03-01T11:59:59.000000Z 1
        XX.DEMO.00.BHZ 2024-03-01T11:59:59.333333Z -2
        XX.DEMO.00.BHZ 2024-03-01T11:59:59.666666Z 300
        XX.DEMO.00.BHZ 2024-03-01T12:00:00.000000Z -400

        """,
    }
  })
}
