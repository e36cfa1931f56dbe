// Reads the files that the user named, and reports on standard error whatever can't be used.
import cli
import io
import printf
import system
import ./changes
import ./channels { Choice, Pattern }
import ./complaints { complain }
import ./problems { Skipped }
import ./ranges
import ./records { Record }
import ./scan

// How well the input could be read, from best to worst.
pub type Reading = whole | partial | failed

// `unmatched` has each pattern, once, that matched no channel with usable samples.
pub data Outcome { reading: Reading, unmatched: List<Pattern> }

// Where a record is.
pub data Place { file: Str, offset: Size }

// Passes every sound record of the chosen channels to `visit`, in the order of the files. A bad
// file doesn't stop the rest.
pub fn each_record(
  files: [cli.FileOrDash],
  patterns: [Pattern],
  visit: fn(Record, Place),
) -> Outcome {
  claim (result.reading is :whole) == not complain called
  claim if result.reading is :whole { ranges.each_range.calls.size == files.size }

  var worst = Reading.whole, choice = Choice(patterns)
  for file in files {
    name = printf.replace_control_chars(file.text())
    reading = (if file.path() is some(path) {
      changes.read_watched(path, input => read_file(input, name, edit choice, visit))
    } else {
      read_file(io.stdin(), name, edit choice, visit)
    }) catch e {
      complain(name, :unreadable(e))
      Reading.failed
    }

    if Int(reading) > Int(worst) { worst = reading }
  }

  Outcome { reading: worst, unmatched: choice.unmatched() }
}

// Names the unmatched patterns, and returns the reading, which isn't whole if there are any.
pub fn Outcome.report_unmatched(self) -> Reading {
  for pattern in @unmatched { complain(channels.printable(pattern), :unmatched_pattern) }

  if @reading is :whole and not @unmatched.is_empty() { :partial } else { @reading }
}

fn read_file(
  take input: io.Reader,
  name: Str,
  edit choice: Choice,
  visit: fn(Record, Place),
) -> Reading {
  proved require input.position() == 0 and input.end == system.no_limit
  claim if succeeds { (result is :whole) == not complain called }
  claim if succeeds and result is :whole {
    ranges.each_range returned _ and ranges.each_range.calls.size == 1
  }

  claim if succeeds { complain called or ranges.each_range returned _ }

  if input.fill(scan.lookahead) == 0 {
    complain(name, :empty_file)
    return :partial
  }

  if scan.other_format(input.buffered()) is some(format) {
    complain(name, :other_format(format))
    return :partial
  }

  var reading = Reading.whole
  ranges.each_range(edit input, edit choice, (start, end, fate) => {
    match fate {
      :used(record) => visit(record, Place { file: name, offset: start })
      :passed_over => {}
      :reported(problem) => {
        complain(name, :skipped(Skipped { start, end, problem }))
        reading = :partial
      }
    }
  })

  reading
}
