// Gathers every channel's records, and writes the report of `mseed gaps`.
import ./continuity { is_broken, is_complete }
import ./records { Record }
import ./spans { Span, Tolerance }
import ./stretches { Stretch }
import ./timeline { Break, Entry }
import ./times { Elapsed, Micros }

// Only the times are kept, and not the samples.
pub type Survey { pub readonly by_channel: Map<Text, List<Span>> }

pub fn Survey.new() -> Survey { Survey { by_channel: Map() } }

pub fn Survey.add(edit self, record: Record) {
  // A record's span is added to its own channel, and nothing else changes.
  claim every channel: Text {
    before = (old @by_channel).get(channel) else []
    (@by_channel.get(channel) else [])
      == if channel == record.channel and record.content is :samples(samples) {
        before + [samples.span]
      } else {
        before
      }
  }

  if record.content is :samples(samples) {
    @by_channel.get_or_insert(record.channel, []).push(samples.span)
  }
}

pub data Totals { channels: Size, stretches: Size = 0, gaps: Size = 0, overlaps: Size = 0 }

pub fn Totals.is_continuous(self) -> Bool { @gaps == 0 and @overlaps == 0 }

pub Totals is Shown {
  fn text(self) -> Text {
    [
      @channels.with_noun("channel", "channels"),
      @stretches.with_noun("stretch", "stretches"),
      @gaps.with_noun("gap", "gaps"),
      @overlaps.with_noun("overlap", "overlaps"),
    ].join(", ")
  }
}

// Passes `print` a line for each stretch, gap and overlap, by channel and then by time.
pub fn Survey.report(self, tolerance: Tolerance, print: fn(Str)) -> Totals {
  claim result.channels == @by_channel.size
  claim if result.is_continuous() {
    every _, spans in @by_channel { is_complete(spans, tolerance) }
  } else {
    any _, spans in @by_channel { is_broken(spans, tolerance) }
  }

  var totals = Totals { channels: @by_channel.size }
  channels = @by_channel.keys().sorted()
  for done, channel in channels {
    invariant if totals.is_continuous() {
      every i in 0..done {
        @by_channel.get(channels[i]) is some(spans) and is_complete(spans, tolerance)
      }
    } else {
      any _, spans in @by_channel { is_broken(spans, tolerance) }
    }

    spans = @by_channel.get(channel) else panic("it's one of the map's keys")
    report_channel(channel, timeline.timeline(spans, tolerance), edit totals, print)
  }

  totals
}

fn report_channel(channel: Str, entries: [Entry], edit totals: Totals, print: fn(Str)) {
  claim totals.is_continuous()
    == ((old totals).is_continuous() and every entry in entries { entry.fault is none })

  for entry in entries {
    if entry.fault is some(fault) {
      print(break_line(channel, fault))
      match fault.kind {
        :gap => totals.gaps += 1
        :overlap => totals.overlaps += 1
      }
    }

    print(stretch_line(channel, entry.stretch))
    totals.stretches += 1
  }
}

fn break_line(channel: Str, fault: Break) -> Text {
  line(channel, fault.kind.name, fault.start, fault.end, fault.micros)
}

fn stretch_line(channel: Str, stretch: Stretch) -> Text {
  end = stretch.last.end
  extent = line(channel, "stretch", stretch.start, end, end - stretch.start)
  samples = stretch.samples.with_noun("sample", "samples")
  "{extent}  {stretch.last.rate}, {samples}, {stretch.records.with_noun("record", "records")}"
}

pub fn line(channel: Str, kind: Str, start: Micros, end: Micros, micros: Elapsed) -> Text {
  length = times.seconds_text(micros).pad_start(13)
  "{channel.pad_end(15)}  {kind.pad_end(7)}  {times.time_text(start)}  {times.time_text(end)}  {length}"
}
