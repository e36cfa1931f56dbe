// Reads the files that the user named, and reports on standard error whatever can't be used.
import cli
import io
import printf
import ./problems { Problem, Skipped }
import ./records { Record }
import ./scan

// How well the input could be read, from best to worst.
pub type Reading = whole | partial | failed

// Where a record is.
pub data Place { file: Str, offset: Size }

// Passes every sound record to `visit`, in the order of the files. A bad file doesn't stop the
// rest.
pub fn each_record(files: [cli.FileOrDash], visit: fn(Record, Place)) -> Reading {
  var worst = Reading.whole
  for file in files {
    name = printf.replace_control_chars(file.text())
    reading = read_file(io.reader_or_stdin(file.path()), name, visit) catch e {
      complain(name, "{e.reason}")
      Reading.failed
    }

    if Int(reading) > Int(worst) { worst = reading }
  }

  worst
}

fn read_file(take input: io.Reader, name: Str, visit: fn(Record, Place)) -> Reading {
  if input.fill(scan.lookahead) == 0 {
    complain(name, "the file is empty")
    return :partial
  }

  if scan.other_format(input.buffered()) is some(format) {
    complain(name, "{Problem.unsupported(format)}")
    return :partial
  }

  read_records(edit input, name, visit)
}

fn read_records(edit input: io.Reader, name: Str, visit: fn(Record, Place)) -> Reading {
  var reading = Reading.whole

  // A run of the same problem gets one report, so this waits until the run ends.
  var run: Skipped? = none
  while input.fill(scan.lookahead) > 0 {
    start = input.position()
    piece = scan.next_piece(input.buffered())
    size = piece.size
    match piece.finding {
      :record(record) => {
        report_skipped(name, run.take())
        visit(record, Place { file: name, offset: start })
      }
      :problem(problem) => {
        reading = :partial
        if edit run is some(skipped) and skipped.absorbs(problem) {
          skipped.end = start + size
        } else {
          report_skipped(name, run)
          run = Skipped { start, end: start + size, problem }
        }
      }
    }

    input.skip(size)
  }

  report_skipped(name, run)
  reading
}

fn report_skipped(name: Str, run: Skipped?) {
  if run is some(skipped) {
    complain(name, "bytes {skipped.start} to {skipped.end - 1}: {skipped.problem}")
  }
}

fn complain(name: Str, message: Str) { io.print_error("mseed: {name}: {message}") }
