// The ordinary report and the exit code of `coverage`.
import server/scenarios { CommandResult, run_command, write_file }
import ../made_up { Plan }
import ../main { run_with, with_tool }
import ./files { station }
import ./printed { report_rows, some_left_out }

const day = "coverage --from 2024-03-01 --to 2024-03-02"

test "coverage shows each channel's missing pieces, and then its share" with scenarios {
  expect run_with(
    [station()],
    "coverage --from 2048-03-01 --to 2048-03-01T00:01:40Z -c '*.BH?' station",
  )
    == CommandResult {
      exit_code: 1,
      stdout: """
        XX.STA.00.BHN    missing  2048-03-01T00:00:30.000000Z  2048-03-01T00:00:50.000000Z     20.000000s
        XX.STA.00.BHN    missing  2048-03-01T00:01:10.000000Z  2048-03-01T00:01:40.000000Z     30.000000s
        XX.STA.00.BHN    covered  2048-03-01T00:00:00.000000Z  2048-03-01T00:01:40.000000Z     50.000000s  50.000%
        XX.STA.00.BHZ    covered  2048-03-01T00:00:00.000000Z  2048-03-01T00:01:40.000000Z    100.000000s  100.000%
        2 channels, 1 short

        """,
    }
}

test "a channel at the minimum isn't short, and unusable input comes first" with scenarios {
  expect run_with(
    [station()],
    "coverage --from 2048-03-01 --to 2048-03-01T00:01:40Z --min 50 station",
  )
    == CommandResult {
      exit_code: 3,
      stderr: "mseed: station: bytes 512 to 1023: unsupported: sample encoding 0 (ASCII text)\n",
      stdout: """
        XX.STA.00.BHN    missing  2048-03-01T00:00:30.000000Z  2048-03-01T00:00:50.000000Z     20.000000s
        XX.STA.00.BHN    missing  2048-03-01T00:01:10.000000Z  2048-03-01T00:01:40.000000Z     30.000000s
        XX.STA.00.BHN    covered  2048-03-01T00:00:00.000000Z  2048-03-01T00:01:40.000000Z     50.000000s  50.000%
        XX.STA.00.BHZ    covered  2048-03-01T00:00:00.000000Z  2048-03-01T00:01:40.000000Z    100.000000s  100.000%
        2 channels, 0 short
        {some_left_out}

        """,
    }
}

test "an absent channel is wholly missing, and is sorted among the others" with scenarios {
  expect run_with(
    [station()],
    "coverage --from 2048-02-29T23:59:59.8 --to 2048-03-01T00:01:41.3 -c XX.STA.00.BHZ --channel XX.STA.00.BHE -c '*Z' station",
  )
    == CommandResult {
      exit_code: 1,
      stdout: """
        XX.STA.00.BHE    missing  2048-02-29T23:59:59.800000Z  2048-03-01T00:01:41.300000Z    101.500000s
        XX.STA.00.BHE    covered  2048-02-29T23:59:59.800000Z  2048-03-01T00:01:41.300000Z      0.000000s  0.000%
        XX.STA.00.BHZ    missing  2048-02-29T23:59:59.800000Z  2048-03-01T00:00:00.800000Z      1.000000s
        XX.STA.00.BHZ    covered  2048-02-29T23:59:59.800000Z  2048-03-01T00:01:41.300000Z    100.500000s  99.014%
        2 channels, 2 short

        """,
    }
}

test "coverage takes a tolerance, and a file that's given twice counts once" with scenarios {
  expect run_with(
    [station()],
    "coverage --from 2048-03-01 --to 2048-03-01T00:01:40Z -t 20s --min 70 -c '*.BH?' station station",
  )
    == CommandResult {
      stdout: """
        XX.STA.00.BHN    missing  2048-03-01T00:01:10.000000Z  2048-03-01T00:01:40.000000Z     30.000000s
        XX.STA.00.BHN    covered  2048-03-01T00:00:00.000000Z  2048-03-01T00:01:40.000000Z     70.000000s  70.000%
        XX.STA.00.BHZ    covered  2048-03-01T00:00:00.000000Z  2048-03-01T00:01:40.000000Z    100.000000s  100.000%
        2 channels, 0 short

        """,
    }
}

test "a share is rounded down, and is short if it's below the minimum" with scenarios {
  expect run_with(
    [station()],
    "coverage --from 2048-03-01T00:00:40 --to 2048-03-01T00:01:10 --min 66.667 -c '*N' station",
  )
    == CommandResult {
      exit_code: 1,
      stdout: """
        XX.STA.00.BHN    missing  2048-03-01T00:00:40.000000Z  2048-03-01T00:00:50.000000Z     10.000000s
        XX.STA.00.BHN    covered  2048-03-01T00:00:40.000000Z  2048-03-01T00:01:10.000000Z     20.000000s  66.666%
        1 channel, 1 short

        """,
    }
}

test "a channel outside the window is shown, and so is an unmatched pattern, once" with scenarios {
  found = run_with([station()], "{day} -c '*Z' -c 'B\nZ' -c 'B\nZ' station")
  expect found.exit_code == 1 and found.stderr == ""
  expect report_rows(found) == [
    "B\u{fffd}Z missing 00:00:00.000000Z 00:00:00.000000Z 86400.000000s",
    "B\u{fffd}Z covered 00:00:00.000000Z 00:00:00.000000Z 0.000000s 0.000%",
    "XX.STA.00.BHZ missing 00:00:00.000000Z 00:00:00.000000Z 86400.000000s",
    "XX.STA.00.BHZ covered 00:00:00.000000Z 00:00:00.000000Z 0.000000s 0.000%",
    "2 channels, 2 short",
  ]
}

test "coverage fails with no channel at all, even if it asks for nothing" with scenarios {
  with_tool(() => {
    write_file("a", Plan { samples: [] }.bytes())
    expect run_command("{day} --min 0 a")
      == CommandResult { exit_code: 1, stdout: "0 channels, 0 short\n" }
    expect run_command("{day} --min 0 -c BHZ a").exit_code == 0
  })
}

test "a problem with the input comes before a short channel, even outside the window"
    with scenarios {
  (rest, exit_code) = each(("station", 3), ("-c '*LOG' station", 3), ("station absent", 2))
  found = run_with([station()], "{day} {rest}")
  expect found.exit_code == exit_code and found.stderr.contains("ASCII text")
  expect found.stdout.ends_with(" short\n{some_left_out}\n")
}

test "coverage refuses a bad window, percentage or pattern" with scenarios {
  (arguments, message) = each(
    ("coverage --from 2048-03-01 --to 2048-03-01T00:00:00Z", "--to must be later than --from"),
    ("coverage --from 2048-03-02 --to 2048-03-01", "--to must be later than --from"),
    ("coverage --from 2048-03-01", "--to is needed"),
    ("coverage --to 2048-03-01", "--from is needed"),
    ("coverage --from 2048-02-30 --to 2048-03-02", "must be a UTC time"),
    ("{day} --min 100.001", "must be a number from 0 to 100"),
    ("{day} -c ''", "can't be empty"),
  )
  found = run_with([station()], "{arguments} station")
  expect found.exit_code == 2 and found.stdout == "" and found.stderr.contains(message)
}
