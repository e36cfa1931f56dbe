// Finds the time in a window that one channel's records leave missing.
import ./amounts { Percent }
import ./spans { Span, Tolerance, is_late, is_late_from }
import ./timeline { Entry }
import ./times { Elapsed, Micros }

// The time from `start` up to `end`, which it excludes.
pub data Interval { start: Micros, end: Micros } where start < end

pub fn Interval.micros(self) -> Int { @end - @start }

// `share` is the covered part of the window, rounded down.
pub data Coverage { missing: List<Interval>, covered: Elapsed, share: Percent } where covered >= 0

// Whether the pieces lie in the window and in time order, with no time in two of them.
spec fn are_laid_out(pieces: [Interval], window: Interval) -> Bool {
  is_in_order(pieces)
    and every piece in pieces { window.start <= piece.start and piece.end <= window.end }
}

spec fn is_in_order(pieces: [Interval]) -> Bool {
  every j in 0..pieces.size {
    every i in 0..j { pieces[i].end <= pieces[j].start }
  }
}

// Whether no record has time in any of the pieces, to the microsecond.
spec fn hold_no_data(pieces: [Interval], spans: [Span]) -> Bool {
  every piece in pieces {
    every span in spans { span.end <= piece.start or piece.end <= span.start }
  }
}

pub fn measure(spans: [Span], window: Interval, tolerance: Tolerance) -> Coverage {
  claim result.missing == missing(spans, window, tolerance)
  claim are_laid_out(result.missing, window) and hold_no_data(result.missing, spans)
  claim result.covered + result.missing.sum(piece => piece.end - piece.start)
    == window.end - window.start
  claim result.share.thousandths == result.covered * 100_000 / (window.end - window.start)
  claim (result.share.thousandths == 100_000) == result.missing.is_empty()

  pieces = missing(spans, window, tolerance)
  covered = covered_micros(pieces, window)
  thousandths = Int(i128(covered) * amounts.everything.thousandths / window.micros())
  Coverage { missing: pieces, covered, share: Percent { thousandths } }
}

fn covered_micros(pieces: [Interval], window: Interval) -> Elapsed {
  proved require are_laid_out(pieces, window)
  claim result + pieces.sum(piece => piece.end - piece.start) == window.end - window.start
  claim 0 <= result <= window.end - window.start
  claim (result == window.end - window.start) == pieces.is_empty()

  var covered = window.micros()
  for done, piece in pieces {
    // None of the time after the latest piece has been taken off yet.
    invariant if done == 0 {
      covered == window.end - window.start
    } else {
      window.end - pieces[done - 1].end <= covered < window.end - window.start
    }

    covered -= piece.micros()
  }

  covered
}

spec fn Interval.is_before(self, first: Span, window: Interval, tolerance: Tolerance) -> Bool {
  @start == window.start and @end == first.start and is_late_from(first, window.start, tolerance)
}

spec fn Interval.is_after(self, furthest: Span, window: Interval, tolerance: Tolerance) -> Bool {
  @start == furthest.end and @end == window.end and is_late(furthest, window.end, tolerance)
}

spec fn Interval.is_gap_in(self, entries: [Entry]) -> Bool {
  any entry in entries {
    entry.fault is some(gap) and gap.kind is :gap and gap.start == @start and gap.end == @end
  }
}

// Returns the missing pieces in time order, with their times rounded down to a microsecond.
fn missing(spans: [Span], window: Interval, tolerance: Tolerance) -> List<Interval> {
  claim are_laid_out(result, window)
  claim hold_no_data(result, spans)

  // With no record in the window it's all missing, and otherwise just the edges and the gaps are.
  claim if any span in spans { span.has_time_in(window.start, window.end) } {
    inside = counted_in(spans, window)
    (earliest, latest) = (first_of(inside), furthest_of(inside))
    every piece: Interval {
      result.has(piece)
        == (piece.is_before(earliest, window, tolerance)
          or piece.is_gap_in(timeline.timeline(inside, tolerance))
          or piece.is_after(latest, window, tolerance))
    }
  } else {
    result == [window]
  }

  counted = counted_in(spans, window)
  if counted.is_empty() { return [window] }

  var pieces = List<Interval>()
  first = first_of(counted)
  if first.starts_late(window.start, tolerance) {
    pieces.push(Interval { start: window.start, end: first.start })
  }

  gaps = gaps_of(timeline.timeline(counted, tolerance))
  furthest = furthest_of(counted)

  // A gap lies between two of the counted records, so it's clear of both edges.
  prove every gap in gaps { first.start <= gap.start and gap.end <= furthest.end }
  prove are_laid_out(gaps, window)
  prove hold_no_data(gaps, spans)
  pieces.append(gaps)

  if furthest.judge(window.end, tolerance) is :late {
    pieces.push(Interval { start: furthest.end, end: window.end })
  }

  pieces
}

// Returns each record that has time in the window, once. A repeat begins a stretch of its own,
// which could close a slower one, and so make a gap where there was none.
fn counted_in(spans: [Span], window: Interval) -> List<Span> {
  claim every span in result {
    spans.has(span) and span.has_time_in(window.start, window.end)
  }

  claim every span in spans {
    if span.has_time_in(window.start, window.end) { result.has(span) }
  }

  claim result.strictly_sorted((a, b) => a < b)

  var counted = spans.filter(span => span.start < window.end and span.ends_after(window.start))
  counted.sort()
  counted.dedup()
  counted
}

// Returns the record that starts first, or the fastest if several tie.
fn first_of(spans: [Span]) -> Span {
  require not spans.is_empty()
  claim spans.has(result) and every span in spans { result.start <= span.start }
  claim every span in spans {
    if span.start == result.start { not span.is_faster_than(result) }
  }

  var first = spans[0]
  for span in spans {
    if span.start < first.start or (span.start == first.start and span.is_faster_than(first)) {
      first = span
    }
  }

  first
}

// Returns the record that ends last, or the fastest if several tie.
fn furthest_of(spans: [Span]) -> Span {
  require not spans.is_empty()
  claim spans.has(result) and every span in spans { span.end <= result.end }
  claim every span in spans {
    not result.ends_before(span) and (span.ends_before(result) or not span.is_faster_than(result))
  }

  var furthest = spans[0]
  for span in spans {
    if furthest.ends_before(span)
        or (not span.ends_before(furthest) and span.is_faster_than(furthest)) {
      furthest = span
    }
  }

  furthest
}

fn gaps_of(entries: [Entry]) -> List<Interval> {
  proved require timeline.has_gaps_in_order(entries)
  claim is_in_order(result)
  claim every piece in result { piece.is_gap_in(entries) }
  claim every piece: Interval { result.has(piece) == piece.is_gap_in(entries) }

  var gaps = List<Interval>()
  for entry in entries {
    if entry.fault is some(gap) and gap.kind is :gap {
      gaps.push(Interval { start: gap.start, end: gap.end })
    }
  }

  gaps
}

// Only which records there are matters, and not their order or how often each comes.
pub proof fn repeats_and_order_are_ignored(
  a: [Span],
  b: [Span],
  window: Interval,
  tolerance: Tolerance,
) {
  require every span in a { b.has(span) }
  require every span in b { a.has(span) }
  claim if measure(a, window, tolerance) returns x and measure(b, window, tolerance) returns y {
    x == y
  }

  same_members_sorted(counted_in(a, window), counted_in(b, window), (x, y) => x < y)
}

// Rounding to two decimals starts from a share that's already rounded down to three. It still gives
// the hundredth nearest to the exact share, except where that would hide missing time.
pub proof fn hundredths_are_nearest(spans: [Span], window: Interval, tolerance: Tolerance) {
  claim if measure(spans, window, tolerance) returns found {
    (shown, whole) = (found.share.hundredths(), window.end - window.start)
    (shown == 10_000) == found.missing.is_empty()
      and if found.missing.is_empty() or found.covered * 100_000 < 99_995 * whole {
        (2 * shown - 1) * whole <= found.covered * 20_000 < (2 * shown + 1) * whole
      } else {
        shown == 9999
      }
  }
}
