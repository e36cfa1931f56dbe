import ../made_up { Plan }

// Otherwise the proof might be about heads that no writer makes.
test "a record shares its head with any part of it that has the blockettes" {
  plan = Plan { extra_micros: 3 }
  (whole, order) = each((plan.bytes(), ByteOrder.big), (plan.little().bytes(), ByteOrder.little))
  claim manual.is_sound(whole, order) and share_head(whole, whole[..64], order)
  claim not share_head(whole, whole[..63], order)
}
