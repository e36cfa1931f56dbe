// The report of `mseed gaps`.
import ./continuity { is_broken, is_complete }
import ./report_lines { line }
import ./spans { Tolerance }
import ./stretches { Stretch }
import ./survey { Survey }
import ./timeline { Break, Entry }

pub data Totals { channels: Size, stretches: Size = 0, gaps: Size = 0, overlaps: Size = 0 }

pub fn Totals.is_continuous(self) -> Bool { @gaps == 0 and @overlaps == 0 }

pub fn Totals.passes(self) -> Bool { @channels > 0 and @is_continuous() }

Totals is Shown {
  fn text(self) -> Text {
    [
      @channels.with_noun("channel", "channels"),
      @stretches.with_noun("stretch", "stretches"),
      @gaps.with_noun("gap", "gaps"),
      @overlaps.with_noun("overlap", "overlaps"),
    ].join(", ")
  }
}

// Prints a line for each stretch, gap and overlap, by channel and then by time, and then the
// totals.
pub fn print_report(gathered: Survey, tolerance: Tolerance) -> Totals {
  claim result.channels == gathered.by_channel.size
  claim if result.is_continuous() {
    every _, spans in gathered.by_channel { is_complete(spans, tolerance) }
  } else {
    any _, spans in gathered.by_channel { is_broken(spans, tolerance) }
  }

  var totals = Totals { channels: gathered.by_channel.size }
  channels = gathered.by_channel.keys().sorted()
  for done, channel in channels {
    invariant if totals.is_continuous() {
      every i in 0..done {
        gathered.by_channel.get(channels[i]) is some(spans) and is_complete(spans, tolerance)
      }
    } else {
      any _, spans in gathered.by_channel { is_broken(spans, tolerance) }
    }

    spans = gathered.by_channel.get(channel) else panic("it's one of the map's keys")
    print_channel(channel, timeline.timeline(spans, tolerance), edit totals)
  }

  Console.print("{totals}")
  totals
}

fn print_channel(channel: Str, entries: [Entry], edit totals: Totals) {
  claim totals.is_continuous()
    == ((old totals).is_continuous() and every entry in entries { entry.fault is none })

  for entry in entries {
    if entry.fault is some(fault) {
      Console.print(break_line(channel, fault))
      match fault.kind {
        :gap => totals.gaps += 1
        :overlap => totals.overlaps += 1
      }
    }

    Console.print(stretch_line(channel, entry.stretch))
    totals.stretches += 1
  }
}

fn break_line(channel: Str, fault: Break) -> Text {
  line(channel, fault.kind.name, fault.start, fault.end, fault.micros)
}

fn stretch_line(channel: Str, stretch: Stretch) -> Text {
  end = stretch.last.end
  extent = line(channel, "stretch", stretch.start, end, end - stretch.start)
  samples = stretch.samples.with_noun("sample", "samples")
  "{extent}  {stretch.last.rate}, {samples}, {stretch.records.with_noun("record", "records")}"
}
