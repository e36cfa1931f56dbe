// Finds the gaps and overlaps between one channel's stretches.
import ./spans { Span, Tolerance }
import ./stretches { Stretch }
import ./times { Micros }

// A gap is time that no stretch covers, and an overlap is time that an earlier one covers already.
pub type BreakKind = gap | overlap

// The times are rounded down to a microsecond, and the length is rounded up, so it's never 0.
pub data Break { kind: BreakKind, start: Micros, end: Micros, micros: Int }

// A stretch, and what's wrong with its start.
pub data Entry { stretch: Stretch, fault: Break? }

// Whether the entry has no gap that lies in any of the time from `start` to `end`.
spec fn Entry.has_no_gap_in(self, start: Int, end: Int) -> Bool {
  if @fault is some(fault) and fault.kind is :gap {
    end <= fault.start or fault.end <= start
  } else {
    true
  }
}

pub fn timeline(spans: [Span], tolerance: Tolerance) -> List<Entry> {
  claim every entry in result {
    every span in spans { entry.has_no_gap_in(span.start, span.end) }
  }

  find_breaks(stretches.join(spans, tolerance), tolerance)
}

// Each stretch is expected where the furthest of the earlier ones ends. That needn't be the one
// just before it, which may lie inside a longer one.
fn find_breaks(in_order: [Stretch], tolerance: Tolerance) -> List<Entry> {
  proved require stretches.is_in_order(in_order)
  claim every entry in result {
    every stretch in in_order { entry.has_no_gap_in(stretch.start, stretch.last.end) }
  }

  first = in_order.first() else return []
  var entries: List<Entry> = [Entry { stretch: first, fault: none }], furthest = first.last
  for done in 1..in_order.size {
    invariant every i in 0..done { in_order[i].last.end <= furthest.end }
    invariant every entry in entries {
      every each in in_order { entry.has_no_gap_in(each.start, each.last.end) }
    }

    stretch = in_order[done]
    entries.push(Entry { stretch, fault: break_between(furthest, stretch, tolerance) })
    if furthest.ends_before(stretch.last) { furthest = stretch.last }
  }

  entries
}

fn break_between(furthest: Span, next: Stretch, tolerance: Tolerance) -> Break? {
  match furthest.judge(next.start, tolerance) {
    :on_time => none
    :late => Break {
      kind: :gap,
      start: furthest.end,
      end: next.start,
      micros: next.start - furthest.end,
    }
    :early => {
      shorter = if next.last.ends_before(furthest) { next.last } else { furthest }
      micros = shorter.end - next.start + shorter.end_fraction.sign()
      Break { kind: :overlap, start: next.start, end: shorter.end, micros }
    }
  }
}
