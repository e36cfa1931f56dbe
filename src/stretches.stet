// Joins one channel's records into continuous stretches.
part proofs/stretches

import ./continuity { has_early_start, has_start, is_late_for_all, is_late_for_furthest }
import ./spans { Span, Tolerance, inner_is_no_more_lenient, is_early, is_late, is_outlasted }
import ./times { Micros }
import ./waiting { Waiting }

// Records of one rate, each of which starts on time for the ones before it. `last` is the one that
// ends last, and so says when the next is expected.
pub data Stretch { start: Micros, last: Span, records: Size, samples: Size }

pub spec fn Stretch.covers(self, span: Span) -> Bool {
  @start <= span.start and is_outlasted(span, @last)
}

pub spec fn is_in_order(stretches: [Stretch]) -> Bool {
  every j in 0..stretches.size {
    every i in 0..j { stretches[i].start <= stretches[j].start }
  }
}

// Whether the stretch has some of these records at each end.
pub spec fn Stretch.is_made_of(self, spans: [Span]) -> Bool {
  has_start(spans, @start) and spans.has(@last) and @start <= @last.start
}

// Whether the stretch has a record that starts before `time`, and one that doesn't.
pub spec fn Stretch.crosses(self, time: Int) -> Bool { @start < time <= @last.start }

// Whether no stretch joins the records on both sides of a gap.
pub spec fn bridges_no_gap(stretches: [Stretch], spans: [Span], tolerance: Tolerance) -> Bool {
  every stretch in stretches {
    every span in spans {
      if stretch.crosses(span.start) { not is_late_for_all(spans, span.start, tolerance) }
    }
  }
}

// The same, for a start that's only late for the record before it that ends last.
pub spec fn bridges_no_miss(stretches: [Stretch], spans: [Span], tolerance: Tolerance) -> Bool {
  every stretch in stretches {
    every span in spans {
      if stretch.crosses(span.start) { not is_late_for_furthest(spans, span.start, tolerance) }
    }
  }
}

// Whether a stretch starts early for another before it.
pub spec fn has_early_stretch(stretches: [Stretch], tolerance: Tolerance) -> Bool {
  any j in 0..stretches.size {
    any i in 0..j { is_early(stretches[i].last, stretches[j].start, tolerance) }
  }
}

// Whether there are two stretches, of which one covers `a` and the other `b`.
pub spec fn are_apart(stretches: [Stretch], a: Span, b: Span) -> Bool {
  opaque
  any p in 0..stretches.size {
    any q in 0..stretches.size { p != q and stretches[p].covers(a) and stretches[q].covers(b) }
  }
}

// Whether each of the first `count` records is apart from every one before it that it's early for.
pub spec fn parts_overlaps(
  stretches: [Stretch],
  in_order: [Span],
  count: Int,
  tolerance: Tolerance,
) -> Bool {
  count <= in_order.size and every j in 0..count {
    every i in 0..j {
      if is_early(in_order[i], in_order[j].start, tolerance) {
        are_apart(stretches, in_order[i], in_order[j])
      }
    }
  }
}

// Returns the stretches in order of their starts. Several can be open at once, so an hour that was
// sent twice makes one more stretch, and doesn't break up the one that it repeats.
pub fn join(spans: [Span], tolerance: Tolerance) -> List<Stretch> {
  claim terminates
  claim is_in_order(result)
  claim every span in spans {
    any stretch in result { stretch.covers(span) }
  }

  claim every stretch in result { stretch.is_made_of(spans) }
  claim bridges_no_gap(result, spans, tolerance)
  claim has_early_stretch(result, tolerance) or bridges_no_miss(result, spans, tolerance)
  claim has_early_stretch(result, tolerance) == has_early_start(spans.sorted(), tolerance)
  claim parts_overlaps(result, spans.sorted(), spans.size, tolerance)
  claim result.sum(stretch => stretch.records) == spans.size
  claim result.sum(stretch => stretch.samples) == spans.sum(span => span.count)

  // Only identical spans tie, so no trace of the files' order is left.
  sorted = spans.sorted()
  stretches = join_sorted(sorted, tolerance)
  proof sorting_bridges_nothing(stretches, spans, sorted, tolerance)
  stretches
}

pub proof fn order_is_ignored(a: [Span], b: [Span], tolerance: Tolerance) {
  require is_permutation(a, b)
  claim join(a, tolerance) == join(b, tolerance)
}

fn join_sorted(spans: [Span], tolerance: Tolerance) -> List<Stretch> {
  proved require every j in 0..spans.size {
    every i in 0..j { spans[i].start <= spans[j].start }
  }

  claim is_in_order(result)
  claim every span in spans {
    any stretch in result { stretch.covers(span) }
  }

  claim every stretch in result { stretch.is_made_of(spans) }
  claim bridges_no_gap(result, spans, tolerance)
  claim has_early_stretch(result, tolerance) or bridges_no_miss(result, spans, tolerance)
  claim has_early_stretch(result, tolerance) == has_early_start(spans, tolerance)
  claim parts_overlaps(result, spans, spans.size, tolerance)
  claim result.sum(stretch => stretch.records) == spans.size
  claim result.sum(stretch => stretch.samples) == spans.sum(span => span.count)

  var stretches = List<Stretch>(), waiting = Waiting()
  spec var has_overlap = false
  for done, span in spans {
    // Each of the claims above holds for the records so far.
    invariant is_in_order(stretches)

    // A record that's still to come can't begin a stretch out of order.
    invariant every stretch in stretches {
      every i in done..spans.size { stretch.start <= spans[i].start }
    }

    // No record has been left out.
    invariant every i in 0..done {
      any stretch in stretches { stretch.covers(spans[i]) }
    }

    invariant every stretch in stretches { stretch.is_made_of(spans) }
    invariant bridges_no_gap(stretches, spans, tolerance)

    // Records that overlap lie in different stretches, and each record has been counted once.
    invariant parts_overlaps(stretches, spans, done, tolerance)
    invariant stretches.sum(stretch => stretch.records) == done
    invariant stretches.sum(stretch => stretch.samples) == spans[..done].sum(each => each.count)

    invariant if has_overlap {
      has_early_start(spans, tolerance) and has_early_stretch(stretches, tolerance)
    } else {
      is_single_file(stretches, spans, done, tolerance)
        and bridges_no_miss(stretches, spans, tolerance)
    }

    spec before = stretches
    position = place(edit stretches, edit waiting, span, tolerance)
    waiting.add(position, stretches[position].last)

    proof overlaps_stay_apart(before, stretches, position, spans, done, tolerance)

    // Either there was an overlap already, or this record makes the first, or there's still none.
    proof if has_overlap {
      overlap_stays(before, stretches, position, span, tolerance)
    } else if overlaps_newest(before, span, tolerance) {
      first_overlap_shows(before, stretches, position, spans, done, tolerance)
    } else {
      single_file_goes_on(before, stretches, spans, done, tolerance)
      no_miss_is_bridged(before, stretches, spans, done, tolerance)
    }

    spec has_overlap = has_overlap or overlaps_newest(before, span, tolerance)
  }

  stretches
}

// Whether the record began a new stretch at `at`, or was on time for the one there and joined it.
spec fn is_placed(
  before: [Stretch],
  after: [Stretch],
  at: Int,
  span: Span,
  tolerance: Tolerance,
) -> Bool {
  0 <= at <= before.size
    and after.size == max(before.size, at + 1)
    and (every i in 0..before.size { i == at or after[i] == before[i] })
    and is_outlasted(span, after[at].last)
    and if at == before.size {
      after[at].start == span.start and after[at].last == span
    } else {
      after[at].start == before[at].start
        and (after[at].last == span or after[at].last == before[at].last)
        and is_outlasted(before[at].last, after[at].last)
        and not is_late(before[at].last, span.start, tolerance)
        and not is_early(before[at].last, span.start, tolerance)
    }
}

// Adds a record to the stretch that it continues, or else begins a new one with it. Returns that
// stretch's position, which is no longer in `waiting`.
fn place(
  edit stretches: List<Stretch>,
  edit waiting: Waiting,
  span: Span,
  tolerance: Tolerance,
) -> Size {
  claim is_placed(old stretches, stretches, result, span, tolerance)
  claim stretches.sum(each => each.records) == (old stretches).sum(each => each.records) + 1
  claim stretches.sum(each => each.samples)
    == (old stretches).sum(each => each.samples) + span.count
  claim result == (old stretches).size or is_open(old stretches, result, tolerance)

  if take_continued(edit waiting, stretches, span, tolerance) is some(due) {
    stretches[due].add(span)
    return due
  }

  stretches.push(Stretch { start: span.start, last: span, records: 1, samples: span.count })
  stretches.size - 1
}

fn Stretch.add(edit self, span: Span) {
  if @last.ends_before(span) { @last = span }
  @records += 1
  @samples = Size.of(@samples + span.count) else panic("2^40 records wouldn't fit in memory")
}

// Takes out the stretch that a record continues: of the open ones that have its rate and that it's
// on time for, the one that ends nearest. Those that are closed, or that it's too late for, are
// dropped on the way, since every record still to come starts later yet.
fn take_continued(
  edit waiting: Waiting,
  stretches: [Stretch],
  span: Span,
  tolerance: Tolerance,
) -> Size? {
  claim if result is some(due) {
    due < stretches.size
      and is_open(stretches, due, tolerance)
      and stretches[due].last.rate == span.rate
      and not is_late(stretches[due].last, span.start, tolerance)
      and not is_early(stretches[due].last, span.start, tolerance)
  }

  loop {
    decreases waiting.size()

    due = try waiting.take_nearest(span)
    if stretches.get(due)?.last.rate != span.rate { panic("a stretch waits at its own rate") }
    arrival = stretches[due].last.judge(span.start, tolerance)
    if arrival is :on_time and is_open(stretches, due, tolerance) { return due }
    if arrival is :early {
      waiting.add(due, stretches[due].last)
      return none
    }
  }
}

// A stretch is closed once a later one begins without overlapping it, as after a change of rate.
fn is_open(stretches: [Stretch], position: Size, tolerance: Tolerance) -> Bool {
  require position < stretches.size

  newest = stretches.size - 1
  position == newest or stretches[position].last.judge(stretches[newest].start, tolerance) is :early
}
