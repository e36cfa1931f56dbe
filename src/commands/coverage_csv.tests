// The output of `coverage --csv`.
import server/scenarios { CommandResult }
import ../main { run_with }
import ./files { drift, notes, sensors, station }
import ./printed { csv_of, some_left_out }

test "the CSV has a heading, a row for each channel and no totals" with scenarios {
  expect run_with(
    [sensors()],
    "coverage --csv --from 2048-03-01T00:00:40 --to 2048-03-01T00:01:10 sensors",
  )
    == CommandResult {
      exit_code: 1,
      stdout: csv_of([
        `XX.STA.00.BHN,2048-03-01T00:00:40.000000Z,2048-03-01T00:01:10.000000Z,20.000000,10.000000,1,66.67`,
        `XX.STA.00.BHZ,2048-03-01T00:00:40.000000Z,2048-03-01T00:01:10.000000Z,30.000000,0.000000,0,100.00`,
      ]),
    }
}

test "the CSV exits with 0 if no channel is short" with scenarios {
  expect run_with(
    [sensors()],
    "coverage --csv --from 2048-03-01T00:00:00 --to 2048-03-01T00:01:40 -c '*.BHZ' sensors",
  )
    == CommandResult {
      stdout: csv_of([
        `XX.STA.00.BHZ,2048-03-01T00:00:00.000000Z,2048-03-01T00:01:40.000000Z,100.000000,0.000000,0,100.00`,
      ]),
    }
}

test "the CSV rounds half a hundredth up" with scenarios {
  expect run_with(
    [sensors()],
    "coverage --csv --from 2048-03-01T00:00:40 --to 2048-03-01T04:27:20 sensors",
  )
    == CommandResult {
      exit_code: 1,
      stdout: csv_of([
        `XX.STA.00.BHN,2048-03-01T00:00:40.000000Z,2048-03-01T04:27:20.000000Z,20.000000,15980.000000,2,0.13`,
        `XX.STA.00.BHZ,2048-03-01T00:00:40.000000Z,2048-03-01T04:27:20.000000Z,60.000000,15940.000000,1,0.38`,
      ]),
    }
}

test "a share that's rounded up to the minimum is still short" with scenarios {
  expect run_with(
    [sensors()],
    "coverage --csv --from 2048-03-01T00:00:40 --to 2048-03-01T00:01:10 -c '*N' --min 66.67 sensors",
  )
    == CommandResult {
      exit_code: 1,
      stdout: csv_of([
        `XX.STA.00.BHN,2048-03-01T00:00:40.000000Z,2048-03-01T00:01:10.000000Z,20.000000,10.000000,1,66.67`,
      ]),
    }
}

test "a share that's rounded down below the minimum isn't short" with scenarios {
  expect run_with(
    [sensors()],
    "coverage --csv --from 2048-03-01T00:00:20 --to 2048-03-01T00:01:50 --min 33.333 sensors",
  )
    == CommandResult {
      stdout: csv_of([
        `XX.STA.00.BHN,2048-03-01T00:00:20.000000Z,2048-03-01T00:01:50.000000Z,30.000000,60.000000,2,33.33`,
        `XX.STA.00.BHZ,2048-03-01T00:00:20.000000Z,2048-03-01T00:01:50.000000Z,80.000000,10.000000,1,88.89`,
      ]),
    }
}

test "an unmatched pattern gets a row, and its commas and quotes are quoted" with scenarios {
  patterns = `-c 'XX.STA.00.BH{E,N}' -c '"BHE"' -c '*.BHZ' -c '*.BHE'`
  expect run_with(
    [sensors()],
    "coverage --csv --from 2048-03-01T00:00:00 --to 2048-03-01T00:01:40 {patterns} sensors",
  )
    == CommandResult {
      exit_code: 1,
      stdout: csv_of([
        `"""BHE""",2048-03-01T00:00:00.000000Z,2048-03-01T00:01:40.000000Z,0.000000,100.000000,1,0.00`,
        `*.BHE,2048-03-01T00:00:00.000000Z,2048-03-01T00:01:40.000000Z,0.000000,100.000000,1,0.00`,
        `XX.STA.00.BHZ,2048-03-01T00:00:00.000000Z,2048-03-01T00:01:40.000000Z,100.000000,0.000000,0,100.00`,
        `"XX.STA.00.BH{E,N}",2048-03-01T00:00:00.000000Z,2048-03-01T00:01:40.000000Z,0.000000,100.000000,1,0.00`,
      ]),
    }
}

const notes_left_out =
  "mseed: notes: bytes 0 to 27: damaged: not a miniSEED record\n{some_left_out}\n"

test "with the CSV, standard error says that some input was left out" with scenarios {
  expect run_with(
    [sensors(), notes()],
    "coverage --csv --from 2048-03-01T00:00:40 --to 2048-03-01T00:01:10 -c '*N' sensors notes",
  )
    == CommandResult {
      exit_code: 3,
      stderr: notes_left_out,
      stdout: csv_of([
        `XX.STA.00.BHN,2048-03-01T00:00:40.000000Z,2048-03-01T00:01:10.000000Z,20.000000,10.000000,1,66.67`,
      ]),
    }
}

test "with no channel, the CSV is its heading" with scenarios {
  expect run_with(
    [notes()],
    "coverage --csv --from 2048-03-01T00:00:00 --to 2048-03-01T00:01:40 notes",
  ) == CommandResult { exit_code: 3, stderr: notes_left_out, stdout: csv_of([]) }
  expect run_with([], "coverage --csv --from 2048-03-01 --to 2048-03-02 absent") == CommandResult {
    exit_code: 2,
    stdout: csv_of([]),
    stderr: """
      mseed: absent: no such file or folder
      {some_left_out}

      """,
  }
}

test "the CSV doesn't show 100.00 if a microsecond is missing" with scenarios {
  expect run_with(
    [sensors()],
    "coverage --csv --from 2048-03-01 --to 2048-03-01T00:01:40.000001 -t 0s -c '*Z' sensors",
  )
    == CommandResult {
      exit_code: 1,
      stdout: csv_of([
        `XX.STA.00.BHZ,2048-03-01T00:00:00.000000Z,2048-03-01T00:01:40.000001Z,100.000000,0.000001,1,99.99`,
      ]),
    }
}

test "the other commands refuse --csv" with scenarios {
  file = each(station(), drift())
  found = run_with([file], "{each("list", "dump", "gaps")} --csv {file.name}")
  expect found.exit_code == 2 and found.stdout == "" and found.stderr.contains("--csv")
}
