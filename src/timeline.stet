// Finds the gaps and overlaps between one channel's stretches.
part proofs/timeline

import ./continuity {
  ends_last_before, has_early_start, has_later_start, has_start, is_late_for_all,
  is_late_for_furthest,
}
import ./spans { Span, Tolerance, is_early, is_late }
import ./stretches { Stretch }
import ./times { Elapsed, Micros }

// A gap is time that no stretch covers, and an overlap is time that an earlier one covers already.
pub type BreakKind = gap | overlap

// The times are rounded down to a microsecond, and the length is rounded up, so it's never 0.
pub data Break { kind: BreakKind, start: Micros, end: Micros, micros: Elapsed }

// A stretch, and what's wrong with its start.
pub data Entry { stretch: Stretch, fault: Break? }

// Whether the entry has no gap that lies in any of the time from `start` to `end`.
spec fn Entry.has_no_gap_in(self, start: Int, end: Int) -> Bool {
  if @fault is some(fault) and fault.kind is :gap {
    end <= fault.start or fault.end <= start
  } else {
    true
  }
}

spec fn Entry.has(self, kind: BreakKind) -> Bool { @fault is some(fault) and fault.kind == kind }

// Whether none of the first `count` stretches ends in a later microsecond than the one at `index`.
spec fn is_furthest(in_order: [Stretch], index: Int, count: Int) -> Bool {
  0 <= index < count <= in_order.size
    and every i in 0..count { in_order[i].last.end <= in_order[index].last.end }
}

// Whether the entry has a gap just if its start is late for `before`, and its fault has the right
// extent.
spec fn Entry.is_judged_by(self, before: Span, tolerance: Tolerance) -> Bool {
  @has(:gap) == is_late(before, @stretch.start, tolerance) and match @fault {
    none => true
    some(gap) if gap.kind is :gap =>
      gap.start == before.end and gap.end == @stretch.start and gap.micros == gap.end - gap.start
    some(overlap) => overlap.start == @stretch.start
      and overlap.end == min(before.end, @stretch.last.end)
      and 0 <= overlap.micros - (overlap.end - overlap.start) <= 1
  }
}

// Whether each entry after the first is judged by the furthest stretch before it, and is an overlap
// just if it's early for any of them.
spec fn are_judged(entries: [Entry], in_order: [Stretch], tolerance: Tolerance) -> Bool {
  entries.size == in_order.size
    and (every i in 0..entries.size { entries[i].stretch == in_order[i] })
    and (every i in 0..entries.size {
      entries[i].has(:overlap)
        == any j in 0..i { is_early(in_order[j].last, in_order[i].start, tolerance) }
    })
    and every i in 1..entries.size {
      any j in 0..i {
        is_furthest(in_order, j, i) and entries[i].is_judged_by(in_order[j].last, tolerance)
      }
    }
}

spec fn Break.is_real_gap(self, spans: [Span], tolerance: Tolerance) -> Bool {
  has_start(spans, @end) and @micros == @end - @start and any before in spans {
    ends_last_before(spans, before, @end)
      and before.end == @start
      and is_late(before, @end, tolerance)
  }
}

spec fn has_gap_until(entries: [Entry], time: Int) -> Bool {
  any entry in entries {
    entry.fault is some(gap) and gap.kind is :gap and gap.end == time
  }
}

// Whether one overlap takes in all the time that `a` shares with `b`, which starts no sooner.
spec fn has_overlap_of(entries: [Entry], a: Span, b: Span) -> Bool {
  any entry in entries {
    entry.fault is some(overlap)
      and overlap.kind is :overlap
      and overlap.start <= b.start
      and min(a.end, b.end) <= overlap.end
  }
}

// Whether there's such an overlap for every two records that share more time than the tolerance.
spec fn has_every_overlap(entries: [Entry], in_order: [Span], tolerance: Tolerance) -> Bool {
  every j in 0..in_order.size {
    every i in 0..j {
      if is_early(in_order[i], in_order[j].start, tolerance)
          and is_early(in_order[j], in_order[j].start, tolerance) {
        has_overlap_of(entries, in_order[i], in_order[j])
      }
    }
  }
}

// Whether each gap has a length, and ends before any later one starts.
pub spec fn has_gaps_in_order(entries: [Entry]) -> Bool {
  every j in 0..entries.size {
    if entries[j].fault is some(gap) and gap.kind is :gap {
      gap.start < gap.end and every i in 0..j {
        if entries[i].fault is some(earlier) and earlier.kind is :gap { earlier.end <= gap.start }
      }
    }
  }
}

pub fn timeline(spans: [Span], tolerance: Tolerance) -> List<Entry> {
  claim terminates

  // Data is only called continuous if it is, and is only faulted if it isn't.
  claim if every entry in result { entry.fault is none } {
    continuity.is_complete(spans, tolerance)
  } else {
    continuity.is_broken(spans, tolerance)
  }

  // A start that's late for all the records before it is reported as a gap.
  claim every span in spans {
    if has_later_start(spans, span.start) and is_late_for_all(spans, span.start, tolerance) {
      has_gap_until(result, span.start)
    }
  }

  // Unless there's an overlap, it only has to be late for the one that ends last. The two only
  // differ where records have different tolerances.
  claim if not has_early_start(spans.sorted(), tolerance) {
    every span in spans {
      if has_later_start(spans, span.start) and is_late_for_furthest(spans, span.start, tolerance) {
        has_gap_until(result, span.start)
      }
    }
  }

  // An overlap is reported just if some record starts early for one before it.
  claim (any entry in result { entry.has(:overlap) }) == has_early_start(spans.sorted(), tolerance)
  claim has_every_overlap(result, spans.sorted(), tolerance)

  // A gap runs from the furthest end so far to a start that's late for it, and has no data in it.
  claim every entry in result {
    if entry.fault is some(gap) and gap.kind is :gap { gap.is_real_gap(spans, tolerance) }
  }

  claim every entry in result {
    every span in spans { entry.has_no_gap_in(span.start, span.end) }
  }

  claim has_gaps_in_order(result)

  joined = stretches.join(spans, tolerance)
  entries = find_breaks(joined, tolerance)
  prove every span in spans {
    if has_later_start(spans, span.start)
        and is_late_for_furthest(spans, span.start, tolerance)
        and every stretch in joined { not stretch.crosses(span.start) } {
      has_gap_until(entries, span.start)
    }
  } by {
    gap_is_found(spans, joined, entries, span, tolerance)
  }

  proof gaps_are_real(spans, joined, entries, tolerance)
  proof overlaps_are_found(spans.sorted(), joined, entries, tolerance)
  entries
}

// Each stretch is expected where the furthest of the earlier ones ends. That needn't be the one
// just before it, which may lie inside a longer one. It mustn't be early for any of the others
// either, or the wide default tolerance of a slow stretch would hide an overlap between fast ones.
fn find_breaks(in_order: [Stretch], tolerance: Tolerance) -> List<Entry> {
  proved require stretches.is_in_order(in_order)
  claim are_judged(result, in_order, tolerance)
  claim if result.size > 0 { result[0].fault is none }
  claim every entry in result {
    every stretch in in_order { entry.has_no_gap_in(stretch.start, stretch.last.end) }
  }

  first = in_order.first() else return []
  var entries: List<Entry> = [Entry { stretch: first, fault: none }], furthest: Size = 0

  // This many of the first stretches have ended, so that nothing still to come is early for them.
  var ended: Size = 0
  for done in 1..in_order.size {
    invariant is_furthest(in_order, furthest, done)
    invariant ended < done
    invariant every j in 0..ended {
      not is_early(in_order[j].last, in_order[done - 1].start, tolerance)
    }

    stretch = in_order[done]
    while ended < done and in_order[ended].last.judge(stretch.start, tolerance) is not :early {
      invariant every j in 0..ended { not is_early(in_order[j].last, stretch.start, tolerance) }

      ended += 1
    }

    before = in_order[furthest].last
    fault = if ended < done {
      some(overlap_of(before, stretch))
    } else {
      gap_before(before, stretch, tolerance)
    }

    entries.push(Entry { stretch, fault })
    if before.ends_before(stretch.last) { furthest = done }
  }

  entries
}

fn gap_before(furthest: Span, next: Stretch, tolerance: Tolerance) -> Break? {
  if furthest.judge(next.start, tolerance) is not :late { return none }
  Break { kind: :gap, start: furthest.end, end: next.start, micros: next.start - furthest.end }
}

fn overlap_of(furthest: Span, next: Stretch) -> Break {
  shorter = if next.last.ends_before(furthest) { next.last } else { furthest }
  micros = shorter.end - next.start + shorter.end_fraction.sign()
  Break { kind: :overlap, start: next.start, end: shorter.end, micros }
}
