// These tests run the real main on a simulated machine.
import server/scenarios { CommandResult, run_command, write_file }
import ./made_up { Plan, file_of }

fn with_tool(scene: fn()) { scenarios.run(main, autostart: false, scene) }

// Returns the lines of a table, with one space between cells.
fn rows(text: Str) -> List<Text> { text.lines().map(line => line.words().list().join(" ")) }

test "list shows each record with its corrected start" with scenarios {
  with_tool(() => {
    write_file("a", file_of([
      Plan { correction: 250, extra_micros: -7 },
      Plan { correction: 250, is_applied: true, encoding: 1, factor: -10 }.little(),
    ]))
    write_file("b", Plan { samples: [], are_samples_little: true, size_exponent: 9 }.bytes())
    listed = run_command("list a b")
    expect listed.exit_code == 0 and listed.stderr == ""
    expect rows(listed.stdout) == [
      "CHANNEL Q START SAMPLES RATE ENCODING ORDER BYTES CORRECTION MICROS CLOCK PLACE",
      "XX.DEMO.00.BHZ D 2024-03-01T12:00:00.024993Z 4 1Hz int32 big 256 added:0.025000s -7 100% a@0",
      "XX.DEMO.00.BHZ D 2024-03-01T12:00:00.000000Z 4 1/10Hz int16 little 256 included:0.025000s - - a@256",
      "XX.DEMO.00.BHZ D 2024-03-01T12:00:00.000000Z 0 - - big/little 512 - - - b@0",
    ]
  })
}

test "dump prints the same for either byte order" with scenarios {
  plan = Plan { factor: 3, correction: -10_000, encoding: each(1, 3) }
  with_tool(() => {
    write_file("a", file_of([each(plan, plan.little()), Plan { samples: [] }]))
    expect run_command("dump a") == CommandResult {
      stdout: """
        XX.DEMO.00.BHZ 2024-03-01T11:59:59.000000Z 1
        XX.DEMO.00.BHZ 2024-03-01T11:59:59.333333Z -2
        XX.DEMO.00.BHZ 2024-03-01T11:59:59.666666Z 300
        XX.DEMO.00.BHZ 2024-03-01T12:00:00.000000Z -400

        """,
    }
  })
}

test "gaps reports each channel, whatever the order of the files" with scenarios {
  with_tool(() => {
    write_file("a", file_of([Plan { second: 10 }, Plan {}, Plan { channel: "BHE" }]))
    write_file("b", file_of([Plan { second: 13 }.little(), Plan { second: 4, encoding: 1 }]))
    found = run_command(each("gaps a b", "gaps b a"))
    expect found.exit_code == 1 and found.stderr == ""
    expect rows(found.stdout.replace("2024-03-01T12:00:", "")) == [
      "XX.DEMO.00.BHE stretch 00.000000Z 04.000000Z 4.000000s 1Hz, 4 samples, 1 record",
      "XX.DEMO.00.BHZ stretch 00.000000Z 08.000000Z 8.000000s 1Hz, 8 samples, 2 records",
      "XX.DEMO.00.BHZ gap 08.000000Z 10.000000Z 2.000000s",
      "XX.DEMO.00.BHZ stretch 10.000000Z 14.000000Z 4.000000s 1Hz, 4 samples, 1 record",
      "XX.DEMO.00.BHZ overlap 13.000000Z 14.000000Z 1.000000s",
      "XX.DEMO.00.BHZ stretch 13.000000Z 17.000000Z 4.000000s 1Hz, 4 samples, 1 record",
      "2 channels, 4 stretches, 1 gap, 1 overlap",
    ]
  })
}

test "gaps goes by the corrected starts" with scenarios {
  // Each of these starts at second 4, when it's expected.
  next = each(
    Plan { second: 2, correction: 20_000 },
    Plan { second: 4, correction: 20_000, is_applied: true },
    Plan { second: 5, ticks: 1, correction: -10_000, extra_micros: -100 },
  )
  with_tool(() => {
    write_file("a", file_of([Plan {}, next]))
    found = run_command("gaps --tolerance 0s a")
    expect found.exit_code == 0
    expect found.stdout.lines() is [_, "1 channel, 1 stretch, 0 gaps, 0 overlaps"]
  })
}

test "the user sets the tolerance" with scenarios {
  (option, exit_code) =
    each(("", 0), ("-t 300ms", 0), ("-t 299999us", 1), ("--tolerance=-1s", 2), ("-t x", 2))
  with_tool(() => {
    write_file("a", file_of([Plan {}, Plan { second: 4, ticks: 3000 }]))
    expect run_command("gaps a {option}").exit_code == exit_code
  })
}

test "data is never called complete if part of it couldn't be used" with scenarios {
  with_tool(() => {
    write_file("a", file_of([Plan {}, each(Plan { encoding: 10 }, Plan { day: 0 })]))
    found = run_command("gaps a")
    expect found.exit_code == 3
    expect found.stdout.ends_with("Some input couldn't be used, and is left out above.\n")
  })
}

test "each run of a problem is reported once, and the rest is read" with scenarios {
  with_tool(() => {
    steim = Plan { encoding: 11 }
    write_file("a", file_of([steim, steim, Plan { factor: 0 }, Plan { day: 0 }, Plan {}]) + [1, 2])
    listed = run_command("list a")
    expect listed.exit_code == 3
    expect listed.stdout.lines() is [_, row] and row.ends_with("a@1024")
    expect listed.stderr.lines() == [
      "mseed: a: bytes 0 to 511: unsupported: sample encoding 11 (Steim-2)",
      "mseed: a: bytes 512 to 767: unsupported: samples with no sample rate",
      "mseed: a: bytes 768 to 1023: damaged: the start time is impossible",
      "mseed: a: bytes 1280 to 1281: damaged: not a miniSEED record",
    ]
  })
}

test "a file that isn't miniSEED 2 is named for what it is" with scenarios {
  var volume = copy "000001V 0100018 2.408~~~~~".bytes
  volume.grow_to(256, ' ')
  (contents, message) = each(
    (volume + Plan {}.bytes(), "unsupported: a full SEED volume"),
    (concat(["MS", [u8(3), 0, 0]]), "unsupported: miniSEED 3"),
    (concat(["hello"]), "bytes 0 to 4: damaged: not a miniSEED record"),
    (List<u8>(), "the file is empty"),
  )
  with_tool(() => {
    write_file("a", contents)
    listed = run_command("list a")
    expect listed.exit_code == 3 and listed.stdout.lines().size == 1
    expect listed.stderr == "mseed: a: {message}\n"
  })
}

test "a missing file doesn't stop the others" with scenarios {
  with_tool(() => {
    write_file("a", Plan {}.bytes())
    listed = run_command("list missing a")
    expect listed.exit_code == 2 and listed.stdout.contains("a@0")
    expect listed.stderr == "mseed: missing: no such file or folder\n"
  })
}

test "a command and a file are needed" with scenarios {
  with_tool(() => {
    expect run_command(each("", "list", "show a")).exit_code == 2
    expect run_command("--help").stdout.contains("usage")
  })
}
