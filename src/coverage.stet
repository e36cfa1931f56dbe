// Finds the time in a window that one channel's records leave missing.
import ./amounts { Percent }
import ./spans { Span, Tolerance }
import ./timeline { Entry }
import ./times { Elapsed, Micros }

// The time from `start` up to `end`, which it excludes.
pub data Interval { start: Micros, end: Micros } where start < end

pub fn Interval.micros(self) -> Int { @end - @start }

// `share` is the covered part of the window, rounded down.
pub data Coverage { missing: List<Interval>, covered: Elapsed, share: Percent }

pub fn measure(spans: [Span], window: Interval, tolerance: Tolerance) -> Coverage {
  pieces = missing(spans, window, tolerance)
  covered = covered_micros(pieces, window)
  thousandths = Int(i128(covered) * amounts.everything.thousandths / window.micros())
  Coverage { missing: pieces, covered, share: Percent { thousandths } }
}

fn covered_micros(pieces: [Interval], window: Interval) -> Elapsed {
  var covered = window.micros()
  for piece in pieces { covered -= piece.micros() }
  covered
}

// Returns the missing pieces in time order, with their times rounded down to a microsecond.
fn missing(spans: [Span], window: Interval, tolerance: Tolerance) -> List<Interval> {
  counted = counted_in(spans, window)
  if counted.is_empty() { return [window] }

  var pieces = List<Interval>()
  first = first_of(counted)
  if first.starts_late(window.start, tolerance) {
    pieces.push(Interval { start: window.start, end: first.start })
  }

  pieces.append(gaps_of(timeline.timeline(counted, tolerance)))

  furthest = furthest_of(counted)
  if furthest.judge(window.end, tolerance) is :late {
    pieces.push(Interval { start: furthest.end, end: window.end })
  }

  pieces
}

// Returns each record that has time in the window, once. A repeat begins a stretch of its own,
// which could close a slower one, and so make a gap where there was none.
fn counted_in(spans: [Span], window: Interval) -> List<Span> {
  var counted = spans.filter(span => span.start < window.end and span.ends_after(window.start))
  counted.sort()
  counted.dedup()
  counted
}

// Returns the record that starts first, or the fastest if several tie.
fn first_of(spans: [Span]) -> Span {
  require not spans.is_empty()

  var first = spans[0]
  for span in spans {
    if span.start < first.start or (span.start == first.start and span.is_faster_than(first)) {
      first = span
    }
  }

  first
}

// Returns the record that ends last, or the fastest if several tie.
fn furthest_of(spans: [Span]) -> Span {
  require not spans.is_empty()

  var furthest = spans[0]
  for span in spans {
    if furthest.ends_before(span)
        or (not span.ends_before(furthest) and span.is_faster_than(furthest)) {
      furthest = span
    }
  }

  furthest
}

fn gaps_of(entries: [Entry]) -> List<Interval> {
  var gaps = List<Interval>()
  for entry in entries {
    if entry.fault is some(gap) and gap.kind is :gap {
      gaps.push(Interval { start: gap.start, end: gap.end })
    }
  }

  gaps
}
