// Finds the gaps and overlaps between one channel's stretches.
import ./spans { Span, Tolerance }
import ./stretches { Stretch }
import ./times { Micros }

// A gap is time that no stretch covers, and an overlap is time that an earlier one covers already.
pub type BreakKind = gap | overlap

// The times are rounded down to a microsecond, and the length is rounded up, so it's never 0.
pub data Break { kind: BreakKind, start: Micros, end: Micros, micros: Int }

// A stretch, and what's wrong with its start.
pub data Entry { stretch: Stretch, fault: Break? }

pub fn timeline(take spans: List<Span>, tolerance: Tolerance) -> List<Entry> {
  find_breaks(stretches.join(spans, tolerance), tolerance)
}

// Each stretch is expected where the furthest of the earlier ones ends. That needn't be the one
// just before it, which may lie inside a longer one.
fn find_breaks(in_order: [Stretch], tolerance: Tolerance) -> List<Entry> {
  first = in_order.first() else return []
  var entries: List<Entry> = [Entry { stretch: first, fault: none }], furthest = first.last
  for stretch in in_order[1..] {
    entries.push(Entry { stretch, fault: break_between(furthest, stretch, tolerance) })
    if furthest.ends_before(stretch.last) { furthest = stretch.last }
  }

  entries
}

fn break_between(furthest: Span, next: Stretch, tolerance: Tolerance) -> Break? {
  match furthest.judge(next.start, tolerance) {
    :on_time => none
    :late => Break {
      kind: :gap,
      start: furthest.end,
      end: next.start,
      micros: next.start - furthest.end,
    }
    :early => {
      shorter = if next.last.ends_before(furthest) { next.last } else { furthest }
      micros = shorter.end - next.start + shorter.end_fraction.sign()
      Break { kind: :overlap, start: next.start, end: shorter.end, micros }
    }
  }
}
