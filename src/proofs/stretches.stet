// Why `join_sorted` keeps its claims, one record at a time.
part of stretches

// Until a record starts early, only the newest stretch is open, and only it can be overlapped.
spec fn is_single_file(
  stretches: [Stretch],
  spans: [Span],
  done: Int,
  tolerance: Tolerance,
) -> Bool {
  opaque
  0 <= done <= spans.size
    and (done == 0) == (stretches.size == 0)
    and not has_early_start(spans[..done], tolerance)
    and not has_early_stretch(stretches, tolerance)
    and (every stretch in stretches {
      any i in 0..done { stretch.last == spans[i] }
    })
    and every i in 0..done {
      is_outlasted(spans[i], stretches[stretches.size - 1].last)
        or not is_early(spans[i], stretches[stretches.size - 1].start, tolerance)
    }
}

spec fn overlaps_newest(stretches: [Stretch], span: Span, tolerance: Tolerance) -> Bool {
  stretches.size > 0 and is_early(stretches[stretches.size - 1].last, span.start, tolerance)
}

proof fn single_file_goes_on(
  before: [Stretch],
  after: [Stretch],
  spans: [Span],
  done: Int,
  tolerance: Tolerance,
) {
  require 0 <= done < spans.size, is_single_file(before, spans, done, tolerance)
  require every stretch in before { stretch.start <= spans[done].start }
  require is_placed(before, after, after.size - 1, spans[done], tolerance)
  require not overlaps_newest(before, spans[done], tolerance)
  claim is_single_file(after, spans, done + 1, tolerance)
}

proof fn no_miss_is_bridged(
  before: [Stretch],
  after: [Stretch],
  spans: [Span],
  done: Int,
  tolerance: Tolerance,
) {
  require 0 <= done < spans.size, is_single_file(before, spans, done, tolerance)
  require every i in done..spans.size { spans[done].start <= spans[i].start }
  require every stretch in before { stretch.is_made_of(spans) }
  require is_placed(before, after, after.size - 1, spans[done], tolerance)
  require bridges_no_miss(before, spans, tolerance)
  claim bridges_no_miss(after, spans, tolerance)

  if after.size == before.size {
    last = before[before.size - 1].last
    prove every span in spans {
      if last.start < span.start <= spans[done].start {
        not is_late_for_furthest(spans, span.start, tolerance)
      }
    } by {
      on_time_for_furthest(spans, last, span.start, tolerance)
    }
  }
}

// A start that isn't late for the newest stretch isn't late for an older record that outlasts it.
proof fn on_time_for_furthest(spans: [Span], last: Span, time: Int, tolerance: Tolerance) {
  require spans.has(last), last.start < time, not is_late(last, time, tolerance)
  require every span in spans {
    if span.start < time and last.end < span.end { not is_early(span, last.start, tolerance) }
  }

  claim not is_late_for_furthest(spans, time, tolerance)

  continuity.one_ends_last(spans, last, time)
  if spans.first_where(span => continuity.ends_last_before(spans, span, time)) is some(furthest) {
    if last.end < furthest.end { inner_is_no_more_lenient(furthest, last, time, tolerance) }
  }
}

proof fn first_overlap_shows(
  before: [Stretch],
  after: [Stretch],
  at: Int,
  spans: [Span],
  done: Int,
  tolerance: Tolerance,
) {
  require 0 <= done < spans.size, is_single_file(before, spans, done, tolerance)
  require is_placed(before, after, at, spans[done], tolerance), at >= before.size - 1
  require overlaps_newest(before, spans[done], tolerance)
  claim has_early_start(spans, tolerance) and has_early_stretch(after, tolerance)
}

proof fn overlap_stays(
  before: [Stretch],
  after: [Stretch],
  at: Int,
  span: Span,
  tolerance: Tolerance,
) {
  require is_placed(before, after, at, span, tolerance), has_early_stretch(before, tolerance)
  claim has_early_stretch(after, tolerance)
}

proof fn sorting_bridges_nothing(
  stretches: [Stretch],
  spans: [Span],
  sorted: [Span],
  tolerance: Tolerance,
) {
  require is_permutation(spans, sorted)
  claim if bridges_no_gap(stretches, sorted, tolerance) {
    bridges_no_gap(stretches, spans, tolerance)
  }

  claim if bridges_no_miss(stretches, sorted, tolerance) {
    bridges_no_miss(stretches, spans, tolerance)
  }

  prove every span in spans {
    sorted.has(span)
      and is_late_for_all(spans, span.start, tolerance)
        == is_late_for_all(sorted, span.start, tolerance)
      and is_late_for_furthest(spans, span.start, tolerance)
        == is_late_for_furthest(sorted, span.start, tolerance)
  }
}

// A record is on time for the stretch that it joins, so it's early for nothing that this covers.
proof fn overlaps_stay_apart(
  before: [Stretch],
  after: [Stretch],
  at: Int,
  spans: [Span],
  done: Int,
  tolerance: Tolerance,
) {
  require 0 <= done < spans.size, parts_overlaps(before, spans, done, tolerance)
  require is_placed(before, after, at, spans[done], tolerance)
  require every stretch in before { stretch.start <= spans[done].start }
  require every i in 0..done {
    any stretch in before { stretch.covers(spans[i]) }
  }

  claim parts_overlaps(after, spans, done + 1, tolerance)

  prove every p in 0..before.size {
    every i in 0..done {
      if before[p].covers(spans[i]) { after[p].covers(spans[i]) }
    }
  }
}
