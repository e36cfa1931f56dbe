// The report of `mseed coverage`, and its two formats.
import csv
import ./amounts { Percent }
import ./channels { Pattern }
import ./coverage { Coverage, Interval }
import ./report_lines { line }
import ./spans { Span, Tolerance }
import ./survey { Survey }
import ./times

// What the user asks of each channel.
pub data Demand { window: Interval, tolerance: Tolerance, minimum: Percent }

spec fn Demand.is_met_by(self, spans: [Span]) -> Bool {
  if coverage.measure(spans, @window, @tolerance) returns found {
    found.covered * 100_000 >= @minimum.thousandths * (@window.end - @window.start)
  }
}

pub data Tally { channels: Size, short: Size = 0 }

pub fn Tally.passes(self) -> Bool { @channels > 0 and @short == 0 }

Tally is Shown {
  fn text(self) -> Text {
    "{@channels.with_noun("channel", "channels")}, {@short} short"
  }
}

// Passes `show` each channel's coverage, by name. An unmatched pattern is a channel with no
// records. It can't be another's name, since it would have matched that.
fn each_channel(
  gathered: Survey,
  unmatched: [Pattern],
  demand: Demand,
  show: fn(Str, Coverage),
) -> Tally {
  claim result.channels == gathered.by_channel.size + unmatched.size
  claim if result.short == 0 {
    every _, spans in gathered.by_channel { demand.is_met_by(spans) }
  } else {
    unmatched.size > 0 or any _, spans in gathered.by_channel { not demand.is_met_by(spans) }
  }

  claim if demand.minimum.thousandths == 0 { result.short == 0 }

  absent = unmatched.map(pattern => channels.printable(pattern))
  names = (gathered.by_channel.keys() + absent).sorted()
  var tally = Tally { channels: names.size }
  for done, name in names {
    invariant (tally.short == 0)
      == every i in 0..done { demand.is_met_by(gathered.by_channel.get(names[i]) else []) }

    found = coverage.measure(gathered.by_channel.get(name) else [], demand.window, demand.tolerance)
    show(name, found)
    if found.share.thousandths < demand.minimum.thousandths { tally.short += 1 }
  }

  tally
}

// Prints each channel's missing pieces and its share, and then the totals.
pub fn print_report(gathered: Survey, unmatched: [Pattern], demand: Demand) -> Tally {
  window = demand.window
  tally = each_channel(gathered, unmatched, demand, (name, found) => {
    for piece in found.missing {
      Console.print(line(name, "missing", piece.start, piece.end, piece.micros()))
    }

    Console.print(
      "{line(name, "covered", window.start, window.end, found.covered)}  {found.share}%"
    )
  })

  Console.print("{tally}")
  tally
}

// Prints a heading and a row for each channel.
pub fn print_csv(gathered: Survey, unmatched: [Pattern], demand: Demand) -> Tally {
  Console.print("channel,from,to,covered_seconds,missing_seconds,missing_pieces,percent")
  each_channel(gathered, unmatched, demand, (name, found) => {
    Console.print(csv_row(name, found, demand.window))
  })
}

// Returns a channel's row, with no line ending. The name has to stay as the ordinary report has it,
// so this doesn't use `Writer.for_people`, which would put a ' before some.
fn csv_row(name: Str, found: Coverage, window: Interval) -> Text {
  var writer = csv.Writer.for_programs(',', line_ending: :lf)
  writer.write_row([
    name,
    times.time_text(window.start),
    times.time_text(window.end),
    times.seconds_number(found.covered),
    times.seconds_number(window.micros() - found.covered),
    "{found.missing.size}",
    found.share.rounded_text(),
  ])

  writer.take_text().trim_suffix("\n")
}
