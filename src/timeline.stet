// Finds the gaps and overlaps between one channel's stretches.
import ./spans { Span, Tolerance, is_early, is_late }
import ./stretches { Stretch }
import ./times { Micros }

// A gap is time that no stretch covers, and an overlap is time that an earlier one covers already.
pub type BreakKind = gap | overlap

// The times are rounded down to a microsecond, and the length is rounded up, so it's never 0.
pub data Break { kind: BreakKind, start: Micros, end: Micros, micros: Int }

// A stretch, and what's wrong with its start.
pub data Entry { stretch: Stretch, fault: Break? }

// Whether the entry has no gap that lies in any of the time from `start` to `end`.
spec fn Entry.has_no_gap_in(self, start: Int, end: Int) -> Bool {
  if @fault is some(fault) and fault.kind is :gap {
    end <= fault.start or fault.end <= start
  } else {
    true
  }
}

spec fn Entry.has(self, kind: BreakKind) -> Bool { @fault is some(fault) and fault.kind == kind }

// Whether none of the first `count` stretches ends in a later microsecond than the one at `index`.
spec fn is_furthest(in_order: [Stretch], index: Int, count: Int) -> Bool {
  0 <= index < count <= in_order.size
    and every i in 0..count { in_order[i].last.end <= in_order[index].last.end }
}

pub fn timeline(spans: [Span], tolerance: Tolerance) -> List<Entry> {
  claim every entry in result {
    every span in spans { entry.has_no_gap_in(span.start, span.end) }
  }

  find_breaks(stretches.join(spans, tolerance), tolerance)
}

// Each stretch is expected where the furthest of the earlier ones ends. That needn't be the one
// just before it, which may lie inside a longer one. It mustn't be early for any of the others
// either, or the wide default tolerance of a slow stretch would hide an overlap between fast ones.
fn find_breaks(in_order: [Stretch], tolerance: Tolerance) -> List<Entry> {
  proved require stretches.is_in_order(in_order)
  claim result.size == in_order.size
  claim every i in 0..result.size { result[i].stretch == in_order[i] }
  claim if result.size > 0 { result[0].fault is none }
  claim every i in 1..result.size {
    any j in 0..i {
      is_furthest(in_order, j, i)
        and result[i].has(:gap) == is_late(in_order[j].last, in_order[i].start, tolerance)
    }
  }

  claim every i in 0..result.size {
    result[i].has(:overlap)
      == any j in 0..i { is_early(in_order[j].last, in_order[i].start, tolerance) }
  }

  claim every entry in result {
    every stretch in in_order { entry.has_no_gap_in(stretch.start, stretch.last.end) }
  }

  first = in_order.first() else return []
  var entries: List<Entry> = [Entry { stretch: first, fault: none }], furthest: Size = 0

  // This many of the first stretches have ended, so that nothing still to come is early for them.
  var ended: Size = 0
  for done in 1..in_order.size {
    invariant is_furthest(in_order, furthest, done)
    invariant ended < done
    invariant every j in 0..ended {
      not is_early(in_order[j].last, in_order[done - 1].start, tolerance)
    }

    stretch = in_order[done]
    while ended < done and in_order[ended].last.judge(stretch.start, tolerance) is not :early {
      invariant every j in 0..ended { not is_early(in_order[j].last, stretch.start, tolerance) }

      ended += 1
    }

    before = in_order[furthest].last
    fault = if ended < done {
      some(overlap(before, stretch))
    } else {
      gap(before, stretch, tolerance)
    }

    entries.push(Entry { stretch, fault })
    if before.ends_before(stretch.last) { furthest = done }
  }

  entries
}

fn gap(furthest: Span, next: Stretch, tolerance: Tolerance) -> Break? {
  if furthest.judge(next.start, tolerance) is not :late { return none }
  Break { kind: :gap, start: furthest.end, end: next.start, micros: next.start - furthest.end }
}

fn overlap(furthest: Span, next: Stretch) -> Break {
  shorter = if next.last.ends_before(furthest) { next.last } else { furthest }
  micros = shorter.end - next.start + shorter.end_fraction.sign()
  Break { kind: :overlap, start: next.start, end: shorter.end, micros }
}
