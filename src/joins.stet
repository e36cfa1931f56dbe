// The proof that a record is judged as it is alone when another follows it. There's no code here.
import ./byte_order { ByteOrder }
import ./header
import ./manual
import ./scan { Piece, has_head_at, next_piece }

// The window begins with a record of this size, and then another's head. If the first is sound in
// both byte orders, its header has to point to this one.
pub proof fn a_joined_record_is_judged_alone(window: [u8], size: Int, order: ByteOrder) {
  require 48 <= size <= window.size <= 1 << 48, has_head_at(window, size)
  require manual.is_sound(window[..size], order)
  require not manual.is_within(window[..size], order, size - 1)
  require header.shows_order(window, order) or not manual.is_sound(window, order.other())
  claim are_alike(next_piece(window), next_piece(window[..size]))
}

// A record's length and byte order settle the rest, by the claims of `next_piece`.
spec fn are_alike(a: Piece, b: Piece) -> Bool {
  a.size == b.size and match a.finding {
    :record(record) => b.finding is :record(other) and other.header_order == record.header_order
    :unsupported(_, _) => b.finding is :unsupported(_, _)
    :damaged(_) => b.finding is :damaged(_)
  }
}
