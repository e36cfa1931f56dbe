// Why the breaks between stretches are the gaps and overlaps between records.
part of timeline

// If no stretch crosses a late start, then one begins there, and gets a gap.
proof fn gap_is_found(
  spans: [Span],
  joined: [Stretch],
  entries: [Entry],
  late: Span,
  tolerance: Tolerance,
) {
  require stretches.is_in_order(joined), are_judged(entries, joined, tolerance)
  require every span in spans {
    any stretch in joined { stretch.covers(span) }
  }

  require every stretch in joined {
    stretch.is_made_of(spans) and not stretch.crosses(late.start)
  }

  require spans.has(late), has_later_start(spans, late.start)
  require is_late_for_furthest(spans, late.start, tolerance)
  claim has_gap_until(entries, late.start)

  if spans.first_where(span => span.start < late.start) is some(earlier) {
    continuity.one_ends_last(spans, earlier, late.start)
  }

  prove every span in spans {
    if span.start < late.start { span.end < late.start }
  }

  prove any stretch in joined { stretch.start == late.start }
  if joined.find_where(stretch => stretch.start == late.start) is some(i) {
    prove every j in 0..i { joined[j].last.start < late.start }
    prove every span in spans {
      if span.start < late.start {
        any j in 0..i { joined[j].covers(span) }
      }
    }

    prove i > 0
    prove every j in 0..i {
      if is_furthest(joined, j, i) { ends_last_before(spans, joined[j].last, late.start) }
    }

    prove entries[i].has(:gap)
  }
}

proof fn gaps_are_real(spans: [Span], joined: [Stretch], entries: [Entry], tolerance: Tolerance) {
  require stretches.is_in_order(joined), are_judged(entries, joined, tolerance)
  require entries.size == 0 or entries[0].fault is none
  require every span in spans {
    any stretch in joined { stretch.covers(span) }
  }

  require every stretch in joined { stretch.is_made_of(spans) }
  claim every entry in entries {
    if entry.fault is some(gap) and gap.kind is :gap { gap.is_real_gap(spans, tolerance) }
  }

  prove every i in 1..entries.size {
    every j in 0..i {
      if is_furthest(joined, j, i) and is_late(joined[j].last, joined[i].start, tolerance) {
        ends_last_before(spans, joined[j].last, joined[i].start)
      }
    }
  }
}

proof fn overlaps_are_found(
  in_order: [Span],
  joined: [Stretch],
  entries: [Entry],
  tolerance: Tolerance,
) {
  require every j in 0..in_order.size {
    every i in 0..j { in_order[i].start <= in_order[j].start }
  }

  require stretches.is_in_order(joined), are_judged(entries, joined, tolerance)
  require stretches.parts_overlaps(joined, in_order, in_order.size, tolerance)
  claim has_every_overlap(entries, in_order, tolerance)

  prove every j in 0..in_order.size {
    every i in 0..j {
      if is_early(in_order[i], in_order[j].start, tolerance)
          and is_early(in_order[j], in_order[j].start, tolerance) {
        has_overlap_of(entries, in_order[i], in_order[j])
      }
    }
  } by {
    overlap_is_found(joined, entries, in_order[i], in_order[j], tolerance)
  }
}

// Whichever of the two stretches begins second is early for the other.
proof fn overlap_is_found(
  joined: [Stretch],
  entries: [Entry],
  a: Span,
  b: Span,
  tolerance: Tolerance,
) {
  require stretches.is_in_order(joined), are_judged(entries, joined, tolerance)
  require stretches.are_apart(joined, a, b), a.start <= b.start
  require is_early(a, b.start, tolerance), is_early(b, b.start, tolerance)
  claim has_overlap_of(entries, a, b)

  prove every p in 0..joined.size {
    every q in 0..joined.size {
      if p != q and joined[p].covers(a) and joined[q].covers(b) { has_overlap_of(entries, a, b) }
    }
  } by {
    (first, second) = (min(p, q), max(p, q))
    prove is_early(joined[first].last, b.start, tolerance)
    prove is_early(joined[first].last, joined[second].start, tolerance)
    prove entries[second].has(:overlap)
  }
}
