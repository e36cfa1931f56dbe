// How input that's damaged, unsupported or absent is reported.
import server/scenarios { CommandResult, run_command, write_file }
import ../made_up { Plan, file_of }
import ../main { run_with, with_tool }
import ./files { volume }

test "each run of a problem is reported once, and the rest is read" with scenarios {
  with_tool(() => {
    steim = Plan { encoding: 11 }
    write_file("a", file_of([steim, steim, Plan { factor: 0 }, Plan { day: 0 }, Plan {}]) + [1, 2])
    listed = run_command("list a")
    expect listed.exit_code == 3
    expect listed.stdout.lines() is [_, row] and row.ends_with("a@1024")
    expect listed.stderr.lines() == [
      "mseed: a: bytes 0 to 511: unsupported: sample encoding 11 (Steim-2)",
      "mseed: a: bytes 512 to 767: unsupported: samples with no sample rate",
      "mseed: a: bytes 768 to 1023: damaged: the start time is impossible",
      "mseed: a: bytes 1280 to 1281: damaged: not a miniSEED record",
    ]
  })
}

test "a file that isn't miniSEED 2 is named for what it is" with scenarios {
  (contents, message) = each(
    (volume().contents + Plan {}.bytes(), "unsupported: a full SEED volume"),
    (concat(["MS", [u8(3), 0, 0]]), "unsupported: miniSEED 3"),
    (concat(["hello"]), "bytes 0 to 4: damaged: not a miniSEED record"),
    (List<u8>(), "the file is empty"),
  )
  with_tool(() => {
    write_file("a", contents)
    listed = run_command("list a")
    expect listed.exit_code == 3 and listed.stdout.lines().size == 1
    expect listed.stderr == "mseed: a: {message}\n"
  })
}

test "a missing file doesn't stop the others" with scenarios {
  with_tool(() => {
    write_file("a", Plan {}.bytes())
    listed = run_command("list missing a")
    expect listed.exit_code == 2 and listed.stdout.contains("a@0")
    expect listed.stderr == "mseed: missing: no such file or folder\n"
  })
}

test "list prints only its heading for a full SEED volume" with scenarios {
  expect run_with([volume()], "list volume") == CommandResult {
    exit_code: 3,
    stderr: "mseed: volume: unsupported: a full SEED volume\n",
    stdout: """
      CHANNEL          Q  START                        SAMPLES  RATE     ENCODING  ORDER   BYTES  CORRECTION           MICROS  CLOCK  PLACE

      """,
  }
}
