// What a gap and an overlap are, in terms of one channel's records alone. Only claims use these,
// and they know nothing of stretches, so a mistake in joining records can't hide in them.
import ./spans { Span, Tolerance, is_early, is_late }

pub spec fn has_start(spans: [Span], time: Int) -> Bool {
  any span in spans { span.start == time }
}

// Whether a record starts at `time`, and another before it.
pub spec fn has_later_start(spans: [Span], time: Int) -> Bool {
  has_start(spans, time) and any span in spans { span.start < time }
}

// Whether a start at `time` is late for every record that starts before it.
pub spec fn is_late_for_all(spans: [Span], time: Int, tolerance: Tolerance) -> Bool {
  every span in spans {
    if span.start < time { is_late(span, time, tolerance) }
  }
}

// Whether, of the records that start before `time`, this is one that ends in the last microsecond.
pub spec fn ends_last_before(spans: [Span], span: Span, time: Int) -> Bool {
  span.start < time and every other in spans {
    if other.start < time { other.end <= span.end }
  }
}

// Whether a start at `time` is late for the record before it that ends last, or for all that tie.
pub spec fn is_late_for_furthest(spans: [Span], time: Int, tolerance: Tolerance) -> Bool {
  every span in spans {
    if ends_last_before(spans, span, time) { is_late(span, time, tolerance) }
  }
}

// Whether, of records that are in order of their starts, one starts early for another before it.
pub spec fn has_early_start(in_order: [Span], tolerance: Tolerance) -> Bool {
  any j in 0..in_order.size {
    any i in 0..j { is_early(in_order[i], in_order[j].start, tolerance) }
  }
}

// Whether no record starts early for one before it, or late for the one before it that ends last.
pub spec fn is_complete(spans: [Span], tolerance: Tolerance) -> Bool {
  opaque
  not has_early_start(spans.sorted(), tolerance) and every span in spans {
    not (has_later_start(spans, span.start) and is_late_for_furthest(spans, span.start, tolerance))
  }
}

// Whether some record starts early for one before it, or late for one before it that ends last. If
// two tie for that and have different tolerances, records can be both complete and broken.
pub spec fn is_broken(spans: [Span], tolerance: Tolerance) -> Bool {
  opaque
  has_early_start(spans.sorted(), tolerance) or any span in spans {
    any before in spans {
      ends_last_before(spans, before, span.start) and is_late(before, span.start, tolerance)
    }
  }
}

pub proof fn one_ends_last(spans: [Span], earlier: Span, time: Int) {
  require spans.has(earlier), earlier.start < time
  claim any span in spans { ends_last_before(spans, span, time) }

  if spans.filter(span => span.start < time).max_by(span => span.end) is some(furthest) {
    prove spans.has(furthest) and ends_last_before(spans, furthest, time)
  }
}
