// mseed: inspects miniSEED 2.4 files whose samples are uncompressed integers.
must only panic explicitly

import cli
import io
import ./amounts { Percent, Time }
import ./coverage_report { Demand }
import ./channels { Pattern, Patterns }
import ./complaints
import ./coverage { Interval }
import ./gaps_report
import ./inputs { Reading }
import ./listing
import ./spans { Allowance, Tolerance }
import ./survey { Survey }

// Inspects miniSEED 2.4 files with uncompressed 16-bit or 32-bit integer samples.
data Arguments {
  patterns: Patterns,  // only use the channels that match, as in '*.BH?' (default: all)
  command: Command,
}

type Command =
  | list(files: Files)                       // list the records
  | dump(files: Files)                       // print each sample's channel, time and value
  | gaps(files: Files, ToleranceOption)      // show each channel's stretches, gaps and overlaps
  | coverage(files: Files, CoverageOptions)  // show how much of a window each channel covers

data ToleranceOption {
  allowance: Allowance?,  // how far a start may miss, as in 5ms (default: half a sample period)
}

fn ToleranceOption.value(self) -> Tolerance {
  if @allowance is some(given) { :fixed(given) } else { :half_period }
}

spec fn ToleranceOption.asks_for(self, used: Tolerance) -> Bool {
  if @allowance is some(given) { used == :fixed(given) } else { used is :half_period }
}

data CoverageOptions {
  start: Time,  // when the window begins, in UTC, as in 2024-03-01 or 2024-03-01T12:00:00
  end: Time,  // when it ends, which it doesn't include
  minimum: Percent = amounts.everything,  // the least that a channel has to cover
  tolerance: ToleranceOption,
  is_csv: Bool,  // print CSV, with one row for each channel
} where start.micros < end.micros, "--to must be later than --from"

Arguments is cli.Cli { patterns as "-c --channel PATTERN", command as "COMMAND" }
ToleranceOption is cli.Cli { allowance as "-t --tolerance TIME" }

CoverageOptions is cli.Cli {
  start as "--from TIME", end as "--to TIME", minimum as "--min PERCENT", is_csv as "--csv"
}

type Files = List<cli.FileOrDash> where it.size > 0

// A problem with the input comes first, since the gaps may only be its result.
table exit_code(reading: Reading, is_complete: Bool) -> u8 {
  :failed  | _     => 2
  :partial | _     => 3
  :whole   | false => 1
  :whole   | true  => 0
}

fn list(files: Files, patterns: [Pattern]) -> u8 {
  Console.print(listing.heading())
  outcome = inputs.each_record(
    files,
    patterns,
    (record, place) => Console.print(listing.row(record, place)),
  )
  exit_code(outcome.report_unmatched(), is_complete: true)
}

fn dump(files: Files, patterns: [Pattern]) -> u8 {
  outcome = inputs.each_record(files, patterns, (record, _) => {
    if record.content is :samples(samples) {
      Console.print(listing.sample_lines(record.channel, samples))
    }
  })

  exit_code(outcome.report_unmatched(), is_complete: true)
}

fn gaps(files: Files, patterns: [Pattern], tolerance: ToleranceOption) -> u8 {
  // The exit code follows from the survey, which is made with the user's tolerance. Data is only
  // complete if there is some.
  claim any gaps_report.print_report(gathered, used) returned totals {
    tolerance.asks_for(used)
      and (if result == 0 { gathered.by_channel.size > 0 and totals.is_continuous() })
      and (if result == 1 { gathered.by_channel.size == 0 or not totals.is_continuous() })
  }

  var survey = Survey()
  outcome = inputs.each_record(files, patterns, (record, _) => survey.add(record))

  totals = gaps_report.print_report(survey, tolerance.value())
  warn_of_left_out(outcome.reading, :stdout)
  exit_code(outcome.report_unmatched(), totals.passes())
}

fn coverage(files: Files, patterns: [Pattern], options: CoverageOptions) -> u8 {
  // The exit code follows from the report, which is made with what the user asked for.
  claim any coverage_report.each_channel(_, _, used, _) returned tally {
    used.window.start == options.start.micros
      and used.window.end == options.end.micros
      and used.minimum == options.minimum
      and options.tolerance.asks_for(used.tolerance)
      and (if result <= 1 { (result == 0) == (tally.channels > 0 and tally.short == 0) })
  }

  demand = Demand {
    window: Interval { start: options.start.micros, end: options.end.micros },
    tolerance: options.tolerance.value(),
    minimum: options.minimum,
  }

  var survey = Survey()
  outcome = inputs.each_record(files, patterns, (record, _) => survey.add(record))

  // Nothing else may be printed among the lines of a CSV.
  (tally, warnings) = if options.is_csv {
    (coverage_report.print_csv(survey, outcome.unmatched, demand), Stream.stderr)
  } else {
    (coverage_report.print_report(survey, outcome.unmatched, demand), Stream.stdout)
  }

  warn_of_left_out(outcome.reading, warnings)
  exit_code(outcome.reading, tally.passes())
}

type Stream = stdout | stderr

fn warn_of_left_out(reading: Reading, stream: Stream) {
  if reading is :whole { return }
  warning = "Some input couldn't be used, and is left out above."
  match stream {
    :stdout => Console.print(warning)
    :stderr => io.print_error(warning)
  }
}

fn run() -> u8 {
  // Once the command line is accepted, the files are read, and the exit code is 2 or 3 just if a
  // problem was reported.
  claim after cli.read(_, _, _, _, _) returned _ { inputs.each_record called }
  claim if inputs.each_record called { (result >= 2) == complaints.complain called }

  arguments = cli.read<Arguments>("mseed") catch e { return cli.report(e) }
  patterns = arguments.patterns
  match arguments.command {
    :list(files) => list(files, patterns)
    :dump(files) => dump(files, patterns)
    :gaps(files, options) => gaps(files, patterns, options)
    :coverage(files, options) => coverage(files, patterns, options)
  }
}

const lost_output = "The program couldn't write its standard output."

fn main() -> u8 {
  // The output is checked after the last of it. If any was lost, that comes before all else.
  claim before Console.print(_) { Stdout.flush never called }
  claim last Stdout.flush() returned flushed and match flushed {
    :done => last run() returned code and result == code and result != 101
    :failed(:closed) => result == 141
    :failed(_) =>
      result == 101 and last io.print_error(message) returned _ and message == lost_output
  }

  claim never uses files except [files.read]
  claim never uses programs

  code = run()

  // The runtime would only tell of lost output if the code were 0.
  match Stdout.flush() {
    :done => code
    :failed(:closed) => 141  // A closed pipe only gets this far if SIGPIPE is ignored.
    :failed(_) => {
      io.print_error(lost_output)
      101
    }
  }
}
