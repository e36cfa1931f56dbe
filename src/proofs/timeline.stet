// Why the breaks between stretches are the gaps and overlaps between records.
part of timeline

// If no stretch crosses a late start, then one begins there, and gets a gap.
proof fn gap_is_found(
  spans: [Span],
  joined: [Stretch],
  entries: [Entry],
  late: Span,
  tolerance: Tolerance,
) {
  require stretches.is_in_order(joined), are_judged(entries, joined, tolerance)
  require every span in spans {
    any stretch in joined { stretch.covers(span) }
  }

  require every stretch in joined {
    stretch.is_made_of(spans) and not stretch.crosses(late.start)
  }

  require spans.has(late), has_later_start(spans, late.start)
  require is_late_for_furthest(spans, late.start, tolerance)
  claim has_gap_until(entries, late.start)

  if spans.first_where(span => span.start < late.start) is some(earlier) {
    continuity.one_ends_last(spans, earlier, late.start)
  }

  prove every span in spans {
    if span.start < late.start { span.end < late.start }
  }

  prove any stretch in joined { stretch.start == late.start }
  if joined.find_where(stretch => stretch.start == late.start) is some(i) {
    prove i > 0
    prove every j in 0..i {
      if is_furthest(joined, j, i) { ends_last_before(spans, joined[j].last, late.start) }
    }

    prove entries[i].has(:gap)
  }
}

proof fn gaps_are_real(spans: [Span], joined: [Stretch], entries: [Entry], tolerance: Tolerance) {
  require stretches.is_in_order(joined), are_judged(entries, joined, tolerance)
  require entries.size == 0 or entries[0].fault is none
  require every span in spans {
    any stretch in joined { stretch.covers(span) }
  }

  require every stretch in joined { stretch.is_made_of(spans) }
  claim every entry in entries {
    if entry.fault is some(gap) and gap.kind is :gap { gap.is_real_gap(spans, tolerance) }
  }

  prove every i in 1..entries.size {
    every j in 0..i {
      if is_furthest(joined, j, i) and is_late(joined[j].last, joined[i].start, tolerance) {
        ends_last_before(spans, joined[j].last, joined[i].start)
      }
    }
  }
}

// The two records lie in different stretches, and whichever of those begins second is early for the
// other.
proof fn overlaps_are_found(
  in_order: [Span],
  joined: [Stretch],
  entries: [Entry],
  tolerance: Tolerance,
) {
  require every j in 0..in_order.size {
    every i in 0..j { in_order[i].start <= in_order[j].start }
  }

  require stretches.is_in_order(joined), are_judged(entries, joined, tolerance)
  require stretches.parts_overlaps(joined, in_order, in_order.size, tolerance)
  claim has_every_overlap(entries, in_order, tolerance)
}
