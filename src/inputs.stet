// Reads the files that the user named, and reports on standard error whatever can't be used.
import cli
import io
import printf
import system
import ./changes
import ./channels { Choice, Pattern, is_chosen }
import ./complaints { complain }
import ./header
import ./problems { Problem, Skipped }
import ./records { Record }
import ./scan { Finding }

// How well the input could be read, from best to worst.
pub type Reading = whole | partial | failed

// `unmatched` has each pattern, once, that matched no channel with usable samples.
pub data Outcome { reading: Reading, unmatched: List<Pattern> }

// Where a record is.
pub data Place { file: Str, offset: Size }

// What's done with a range of a file.
type Fate = used(Record) | passed_over | reported(Problem)

// A file is divided before the patterns are looked at, so they can't change what's found in it.
fn fate_of(take finding: Finding, edit choice: Choice) -> Fate {
  claim choice.patterns == old choice.patterns
  claim match old finding {
    :record(record) => if is_chosen(record.channel, choice.patterns) {
      result is :used(used) and identical(used, record)
    } else {
      result is :passed_over
    }
    :unusable(_, some(channel)) if not is_chosen(channel, choice.patterns) => result is :passed_over
    :unusable(problem, _) => result is :reported(same) and same == problem
  }

  match take finding {
    :record(record) => {
      if not choice.includes(record.channel) { return :passed_over }
      if record.content is :samples(_) { choice.note_samples(record.channel) }
      :used(record)
    }
    :unusable(problem, channel) => {
      if channel is some(known) and not choice.includes(known) { return :passed_over }
      :reported(problem)
    }
  }
}

// Passes every sound record of the chosen channels to `visit`, in the order of the files. A bad
// file doesn't stop the rest.
pub fn each_record(
  files: [cli.FileOrDash],
  patterns: [Pattern],
  visit: fn(Record, Place),
) -> Outcome {
  claim (result.reading is :whole) == not complain called
  claim if result.reading is :whole { read_records.calls.size == files.size }

  var worst = Reading.whole, choice = Choice(patterns)
  for file in files {
    name = printf.replace_control_chars(file.text())
    reading = (if file.path() is some(path) {
      changes.read_watched(path, input => read_file(input, name, edit choice, visit))
    } else {
      read_file(io.stdin(), name, edit choice, visit)
    }) catch e {
      complain(name, :unreadable(e))
      Reading.failed
    }

    if Int(reading) > Int(worst) { worst = reading }
  }

  Outcome { reading: worst, unmatched: choice.unmatched() }
}

// Names the unmatched patterns, and returns the reading, which isn't whole if there are any.
pub fn Outcome.report_unmatched(self) -> Reading {
  for pattern in @unmatched { complain(channels.printable(pattern), :unmatched_pattern) }

  if @reading is :whole and not @unmatched.is_empty() { :partial } else { @reading }
}

fn read_file(
  take input: io.Reader,
  name: Str,
  edit choice: Choice,
  visit: fn(Record, Place),
) -> Reading {
  proved require input.position() == 0 and input.end == system.no_limit
  claim if succeeds { (result is :whole) == not complain called }
  claim if succeeds and result is :whole {
    read_records returned _ and read_records.calls.size == 1
  }

  claim if succeeds { complain called or read_records returned _ }

  if input.fill(scan.lookahead) == 0 {
    complain(name, :empty_file)
    return :partial
  }

  if scan.other_format(input.buffered()) is some(format) {
    complain(name, :other_format(format))
    return :partial
  }

  read_records(edit input, name, edit choice, visit)
}

// Whether the bytes before this offset, and no others, have been accounted for.
spec fn is_accounted_to(offset: Int) -> Bool {
  if account_for called {
    last account_for(_, end, _, _, _) returned _ and end == offset
  } else {
    offset == 0
  }
}

fn read_records(
  edit input: io.Reader,
  name: Str,
  edit choice: Choice,
  visit: fn(Record, Place),
) -> Reading {
  proved require input.position() == 0 and input.end == system.no_limit
  claim never uses files except [files.read]

  // Each range begins where the one before it ended, and the last ends where the file does.
  claim before account_for(start, end, fate, _, _) {
    is_accounted_to(start)
      and start < end
      and if fate is :used(record) { end == start + record.layout.record_size }
  }

  claim every contents: List<u8> {
    if succeeds and io.holds(old input.name, contents) { is_accounted_to(contents.size) }
  }

  // A record is the one that the file has at that place. It was judged with the next 2 MiB in view,
  // or all the rest, which takes in any record that starts inside it.
  claim before account_for(start, _, fate, _, _) {
    if fate is :used(record) {
      last scan.next_piece(window) returned _
        and record.is_in(window)
        and every contents: List<u8> {
          if io.holds(old input.name, contents) {
            appears_at(contents, window, start)
              and (window.size >= 2 << 20 or start + window.size == contents.size)
          }
        }
    }
  }

  // Just the chosen channels' records are used, and only another channel's sound record is passed
  // over, so damage never is.
  claim choice.patterns == old choice.patterns
  claim before account_for(start, end, fate, _, _) {
    match fate {
      :used(record) => is_chosen(record.channel, old choice.patterns)
      :passed_over => last scan.next_piece(window) returned piece
        and piece.finding is not :unusable(:damaged(_), _)
        and end == start + piece.size
        and not is_chosen(header.channel_name(window), old choice.patterns)
      :reported(_) => true
    }
  }

  claim if succeeds { (result is :whole) == not complain called }

  var reading = Reading.whole

  // A run of the same problem gets one report, so this waits until the run ends.
  var run: Skipped? = none
  while input.fill(scan.lookahead) > 0 {
    invariant input.name == old input.name and input.end == system.no_limit
    invariant choice.patterns == old choice.patterns
    invariant if run is some(skipped) {
      is_accounted_to(skipped.start)
        and skipped.start < skipped.end
        and skipped.end == input.position()
    } else {
      is_accounted_to(input.position())
    }

    invariant (reading is :whole) == (run is none and not complain called)
    invariant every contents: List<u8> {
      if io.holds(input.name, contents) { input.position() <= contents.size }
    }

    start = input.position()
    piece = scan.next_piece(input.buffered())
    size = piece.size
    fate = fate_of(take piece.finding, edit choice)
    match fate {
      :used(_) | :passed_over => {
        report_skipped(run.take(), name, visit)
        account_for(start, start + size, fate, name, visit)
      }
      :reported(problem) => {
        reading = :partial
        if edit run is some(skipped) and skipped.absorbs(problem) {
          skipped.end = start + size
        } else {
          report_skipped(run, name, visit)
          run = Skipped { start, end: start + size, problem }
        }
      }
    }

    input.skip(size)
  }

  report_skipped(run, name, visit)
  reading
}

fn report_skipped(run: Skipped?, name: Str, visit: fn(Record, Place)) {
  if run is some(skipped) {
    account_for(skipped.start, skipped.end, :reported(skipped.problem), name, visit)
  }
}

// Deals with the bytes from `start` up to `end`. Every range of a file comes through here, so that
// a claim can say that none is left out.
fn account_for(start: Size, end: Size, fate: Fate, name: Str, visit: fn(Record, Place)) {
  match fate {
    :used(record) => visit(record, Place { file: name, offset: start })
    :passed_over => {}
    :reported(problem) => complain(name, :skipped(Skipped { start, end, problem }))
  }
}
