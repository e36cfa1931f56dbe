// Why a record is judged as it is alone when another follows it.
part of scan

// Whether the window begins with a record of this size, and then another's head. If the first is
// sound in both byte orders, its header has to point to this one.
pub spec fn is_joined(window: [u8], size: Int, order: ByteOrder) -> Bool {
  48 <= size <= window.size <= 1 << 48
    and has_head_at(window, size)
    and manual.is_sound(window[..size], order)
    and manual.has_size(window[..size], order, size)
    and (header.shows_order(window, order) or not manual.is_sound(window, order.other()))
}

pub proof fn a_joined_record_is_judged_alone(window: [u8], size: Int, order: ByteOrder) {
  require is_joined(window, size, order)
  claim have_same_verdict(next_piece(window), next_piece(window[..size]))

  the_same_bytes_are_judged(window, size, order)
  what_is_read_joined_is_read_alone(window, size, order)
  what_is_read_alone_has_no_join(window, size, order)
  it_is_decoded_alike(window, size, order)
  prove has_record_at(window, 0) and has_record_at(window[..size], 0)
}

// A record's length and byte order settle the rest, by the claims of `next_piece`.
spec fn have_same_verdict(a: Piece, b: Piece) -> Bool {
  a.size == b.size and match a.finding {
    :record(record) => b.finding is :record(other) and other.header_order == record.header_order
    :unusable(:unsupported(_), _) => b.finding is :unusable(:unsupported(_), _)
    :unusable(:damaged(_), _) => b.finding is :unusable(:damaged(_), _)
  }
}

proof fn the_same_bytes_are_judged(window: [u8], size: Int, order: ByteOrder) {
  require is_joined(window, size, order)
  claim until_join(window) == until_join(window[..size])

  a_prefix_has_the_same_head(window, size, order)
  a_prefix_has_the_same_head(window, size, order.other())
  prove header.likelier_order(window) == header.likelier_order(window[..size])
}

proof fn what_is_read_joined_is_read_alone(window: [u8], size: Int, order: ByteOrder) {
  require is_joined(window, size, order)
  claim piece_counting_scraps(window).finding is :unusable(:damaged(_), _)
    or have_same_verdict(piece_counting_scraps(window), piece_counting_scraps(window[..size]))

  it_is_decoded_alike(window, size, order)
  a_prefix_shows_nothing_new(window, size)
}

proof fn it_is_decoded_alike(window: [u8], size: Int, order: ByteOrder) {
  require is_joined(window, size, order)
  claim records.read_record(window) returns joined
    and records.read_record(window[..size]) returns alone
    and joined.header_order == order
    and alone.header_order == order
    and joined.layout.record_size == size
    and alone.layout.record_size == size
    and (joined.content is :unsupported(_)) == (alone.content is :unsupported(_))

  a_prefix_has_the_same_head(window, size, order)
  a_prefix_has_the_same_head(window, size, order.other())
  prove manual.is_sound(window, order)
  prove header.shows_order(window[..size], order)
    or not manual.is_sound(window[..size], order.other())
  if records.read_record(window[..size]) returns alone {
    prove alone.header_order == order
    a_prefix_has_the_same_record(window, size, alone)
  }
}

proof fn what_is_read_alone_has_no_join(window: [u8], size: Int, order: ByteOrder) {
  require is_joined(window, size, order)
  claim piece_counting_scraps(window[..size]).finding is :unusable(:damaged(_), _)
    or until_join(window[..size]) == window[..size]

  a_prefix_has_the_same_head(window, size, order.other())
}
