// Choosing channels with `-c`.
import server/scenarios { CommandResult, run_command, write_file }
import ../made_up { Plan, file_of }
import ../main { with_tool }
import ./files { station }
import ./printed { inside, no_match }

test "other channels are passed over without a word, even unsupported ones" with scenarios {
  with_tool(() => {
    station().write()
    expect run_command("gaps -c '*Z' station") == CommandResult {
      stdout: """
        XX.STA.00.BHZ    stretch  2048-03-01T00:00:00.800000Z  2048-03-01T00:01:40.800000Z    100.000000s  1Hz, 100 samples, 1 record
        1 channel, 1 stretch, 0 gaps, 0 overlaps

        """,
    }

    listed = run_command("list station --channel '*N'")
    expect listed.exit_code == 0 and listed.stderr == ""
    expect listed.stdout.lines() is [_, a, b] and a.ends_with("@0") and b.ends_with("@1536")

    dumped = run_command("dump -c '*N' -c XX.STA.00.BHZ -c '*.BH?' station")
    expect dumped.exit_code == 0 and dumped.stderr == "" and dumped.stdout.lines().size == 150
  })
}

test "any damage is reported, and a chosen channel's unsupported records" with scenarios {
  (other, steim) = (Plan { channel: "BHE" }, Plan { encoding: 11 })
  with_tool(() => {
    write_file("a", concat([
      file_of([steim, Plan { ..other, encoding: 11 }, steim]),
      file_of([Plan { ..other, day: 0 }, other]),
      other.bytes()[..128],
      Plan {}.bytes(),
    ]))
    write_file("b", concat(["MS", [u8(3), 0, 0]]))
    found = run_command("{each("list", "dump", "gaps")} -c '*Z' a b")
    expect found.exit_code == 3 and not found.stdout.contains("BHE")
    expect found.stderr.lines() == [
      "mseed: a: bytes 0 to 255: unsupported: sample encoding 11 (Steim-2)",
      "mseed: a: bytes 512 to 767: unsupported: sample encoding 11 (Steim-2)",
      "mseed: a: bytes 768 to 1023: damaged: the start time is impossible",
      "mseed: a: bytes 1280 to 1407: {inside}",
      "mseed: b: unsupported: miniSEED 3",
    ]
  })
}

test "a pattern that matches nothing is named once, and the rest is answered" with scenarios {
  command = each("list", "dump", "gaps")
  with_tool(() => {
    station().write()
    expect run_command("dump -c BHZ station")
      == CommandResult { exit_code: 3, stderr: "mseed: BHZ: {no_match}\n" }

    // The second pattern that matches BHZ counts as matched too.
    expect run_command("{command} -c BHZ -c '*Z' -c '-*' -c BHZ -c '*HZ' station")
      == CommandResult {
        exit_code: 3,
        stdout: run_command("{command} -c '*Z' station").stdout,
        stderr: "mseed: BHZ: {no_match}\nmseed: -*: {no_match}\n",
      }

    expect run_command("{command} -c BHZ station absent").exit_code == 2
  })
}

test "only usable samples count as a match, in whichever file they are" with scenarios {
  with_tool(() => {
    write_file("a", each(Plan { samples: [] }, Plan { encoding: 11 }, Plan { day: 0 }).bytes())
    write_file("b", Plan {}.bytes())
    listed = run_command("list -c '*Z' a")
    expect listed.exit_code == 3 and listed.stderr.ends_with("mseed: *Z: {no_match}\n")
    expect not run_command("list -c '*Z' {each("a b", "b a")}").stderr.contains(no_match)
  })
}

test "a pattern can't be empty" with scenarios {
  with_tool(() => {
    write_file("a", Plan {}.bytes())
    found = run_command("{each("list", "dump", "gaps")} -c '*' {each("-c ''", "--channel=")} a")
    expect found.exit_code == 2 and found.stdout == "" and found.stderr.contains("can't be empty")
  })
}
