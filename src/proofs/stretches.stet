// Why `join_sorted` keeps its claims, one record at a time.
part of stretches

// Until a record starts early, only the newest stretch is open, and only it can be overlapped.
spec fn is_single_file(
  stretches: [Stretch],
  spans: [Span],
  done: Int,
  tolerance: Tolerance,
) -> Bool {
  opaque
  0 <= done <= spans.size
    and (done == 0) == (stretches.size == 0)
    and not has_early_start(spans[..done], tolerance)
    and not has_early_stretch(stretches, tolerance)
    and (every stretch in stretches {
      any i in 0..done { stretch.last == spans[i] }
    })
    and every i in 0..done {
      is_outlasted(spans[i], stretches[stretches.size - 1].last)
        or not is_early(spans[i], stretches[stretches.size - 1].start, tolerance)
    }
}

spec fn overlaps_newest(stretches: [Stretch], span: Span, tolerance: Tolerance) -> Bool {
  stretches.size > 0 and is_early(stretches[stretches.size - 1].last, span.start, tolerance)
}

proof fn single_file_goes_on(
  before: [Stretch],
  after: [Stretch],
  spans: [Span],
  done: Int,
  tolerance: Tolerance,
) {
  require 0 <= done < spans.size, is_single_file(before, spans, done, tolerance)
  require every stretch in before { stretch.start <= spans[done].start }
  require is_placed(before, after, after.size - 1, spans[done], tolerance)
  require not overlaps_newest(before, spans[done], tolerance)
  claim is_single_file(after, spans, done + 1, tolerance)

  prove every i in 0..done { not is_early(spans[i], spans[done].start, tolerance) }
  prove not has_early_start(spans[..done + 1], tolerance)
  prove not has_early_stretch(after, tolerance)
}

proof fn first_overlap_shows(
  before: [Stretch],
  after: [Stretch],
  at: Int,
  spans: [Span],
  done: Int,
  tolerance: Tolerance,
) {
  require 0 <= done < spans.size, is_single_file(before, spans, done, tolerance)
  require is_placed(before, after, at, spans[done], tolerance), at >= before.size - 1
  require overlaps_newest(before, spans[done], tolerance)
  claim has_early_start(spans, tolerance) and has_early_stretch(after, tolerance)

  prove is_early(after[at - 1].last, after[at].start, tolerance)
}

proof fn overlap_stays(
  before: [Stretch],
  after: [Stretch],
  at: Int,
  span: Span,
  tolerance: Tolerance,
) {
  require is_placed(before, after, at, span, tolerance), has_early_stretch(before, tolerance)
  claim has_early_stretch(after, tolerance)

  prove every i in 0..before.size {
    is_outlasted(before[i].last, after[i].last) and before[i].start == after[i].start
  }
}
