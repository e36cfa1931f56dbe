// Files that change while they're read.
import sim
import tasks
import server/scenarios { CommandResult, run_command, write_file }
import ../made_up { Plan, file_of }
import ../main { with_tool }
import ./printed { lines_with, some_left_out }

// Returns records that take several reads, of which one lacks a sample.
fn version(records: Size, short: Size) -> List<u8> {
  file_of(List.filled_by(records, index => Plan {
    second: u16(4 * index),
    size_exponent: 12,
    samples: List.filled(if index == short { 3 } else { 4 }, i32(1)),
  }))
}

// Runs the command, and gives the file "a" new contents just before that file operation. Returns
// none if the command ends first.
fn run_with_change(command: Str, operation: Int, contents: [u8]) -> CommandResult? {
  _ = tasks.sleep(1s)  // The change gets a later time than the file has.
  (found, change) = sim.pause_at_file_operation(
    operation,
    1m,
    () => run_command(command),
    _ => write_file("a", contents),
  )
  change.map(_ => found)
}

test "whenever a file changes, the answer is for one version of it, or says that it changed"
    with scenarios {
  window = "coverage --from 2024-03-01T12:00:00 --to 2024-03-01T12:00:20"
  command = "{each("list", "dump", "gaps", window, "{window} --csv")} a b"
  first = version(5, short: 3)
  second = each(version(5, short: 0), version(3, short: 3), List<u8>(), version(6, short: 3))
  with_tool(() => {
    write_file("b", Plan { channel: "BHE", samples: List.filled(20, i32(1)) }.bytes())
    answers = [first, second].map(contents => {
      write_file("a", contents)
      run_command(command)
    })

    var operation = 0, reports = 0
    loop {
      operation += 1
      write_file("a", first)
      found = run_with_change(command, operation, second) else break
      if answers.has(found) { continue }

      reports += 1
      expect found.exit_code == 2 and found.stdout.contains("BHE")
      expect lines_with(found.stderr, "changed") == ["mseed: a: changed while it was read"]
      expect (found.stdout + found.stderr).contains(some_left_out)
        == (command is not "list a b" | "dump a b")
    }

    expect (reports > 0) == (second.size <= first.size)
  })
}
