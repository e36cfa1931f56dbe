// The text of `mseed list`, which has a row for each record, and of `mseed dump`.
import ./inputs { Place }
import ./records { Record, Samples }
import ./times { Correction }

table Column | width: Int {
  channel    | 15
  q          | 1
  start      | 27
  samples    | 7
  rate       | 7
  encoding   | 8
  order      | 6
  bytes      | 5
  correction | 19
  micros     | 6
  clock      | 5
  place      | 0
}

pub fn heading() -> Text { line(column => column.name.upper_ascii()) }

pub fn row(record: Record, place: Place) -> Text { line(column => cell(column, record, place)) }

// The widths are fixed, so that a row can be printed as soon as its record is read.
fn line(text_of: fn(Column) -> Text) -> Text {
  Column.all.map(column => text_of(column).pad_end(column.width)).join("  ")
}

fn cell(column: Column, record: Record, place: Place) -> Text {
  samples = if record.content is :samples(found) { some(found) } else { none }
  match column {
    :channel => record.channel
    :q => "{Char(record.quality)}"
    :start => times.time_text(record.start)
    :samples => "{samples?.span.count else 0}"
    :rate => samples.map(found => "{found.span.rate}") else "-"
    :encoding => samples.map(found => "{found.encoding}") else "-"
    :order => order_text(record)
    :bytes => "{record.layout.record_size}"
    :correction => correction_text(record.correction)
    :micros => record.fine_timing.map(fine => "{fine.extra_micros}") else "-"
    :clock => record.fine_timing.map(fine => "{fine.quality}%") else "-"
    :place => "{place.file}@{place.offset}"
  }
}

fn order_text(record: Record) -> Text {
  (of_header, of_samples) = (record.header_order, record.layout.sample_order)
  if of_header == of_samples { "{of_header}" } else { "{of_header}/{of_samples}" }
}

fn correction_text(correction: Correction) -> Text {
  if correction.ticks == 0 { return "-" }
  source = if correction.is_applied { "included" } else { "added" }
  "{source}:{times.seconds_text(correction.micros())}"
}

// Returns a line for each sample, with no newline after the last.
pub fn sample_lines(channel: Str, samples: Samples) -> Text {
  var lines = ""
  for index in 0..samples.span.count {
    if index > 0 { lines.push('\n') }
    lines.add("{channel} {times.time_text(samples.span.sample_time(index))} {samples.value(index)}")
  }

  lines
}
