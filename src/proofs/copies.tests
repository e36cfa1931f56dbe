import ../made_up { Plan }

// Otherwise the proof might be about pairs of records that no writer makes.
test "the copies that the proof is about are the ones that a writer makes" {
  plan = Plan { encoding: each(1, 3), correction: -250, extra_micros: each(none, some(i8(-7))) }
  (big, little) = (plan.bytes(), plan.little().bytes())
  claim are_copies(big, little) and are_unambiguous(big, little) and header.shows_order(big, :big)
  claim not are_copies(big, Plan { ..plan, is_header_little: true }.bytes())
}
