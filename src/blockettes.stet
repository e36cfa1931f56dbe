// The chain of blockettes that follows a fixed header. Each begins with its type and the offset of
// the next, or 0 if it's the last.
import ./byte_order { ByteOrder, unsigned }
import ./header { header_size }
import ./problems { Damage }

// No header can place a sample even half this far in, so a longer record would be mostly padding.
pub const max_record_size = 1 << 20

pub type RecordSize = Int where 64 <= it <= max_record_size

// Blockette 1000, which every miniSEED record has.
pub data Layout { encoding: u8, sample_order: ByteOrder, record_size: RecordSize }

// Blockette 1001, which is optional.
pub data FineTiming { quality: u8, extra_micros: i8 }

// `end` is the offset just past the last byte that's known to belong to a blockette.
pub data Blockettes { layout: Layout, fine_timing: FineTiming?, end: Size }

const link_size = 4
const known_blockette_size = 8

// The offset of the first blockette of this kind in the chain from `at`.
pub spec fn find(bytes: [u8], order: ByteOrder, at: Int, kind: Int) -> Int? {
  claim if result is some(found) { 0 < at <= found and found + 8 <= bytes.size }
  decreases bytes.size - at

  if at <= 0 or at + 4 > bytes.size { return none }
  if unsigned(order, bytes, at, 2) == kind {
    return if at + 8 <= bytes.size { at } else { none }
  }

  next = unsigned(order, bytes, at + 2, 2)
  if next > at { find(bytes, order, next, kind) } else { none }
}

// Where the chain from `at` ends, if what's before it ends at `end`. That's none if it goes
// backward, leaves the bytes or has blockette 1000 or 1001 twice.
pub spec fn chain_end(bytes: [u8], order: ByteOrder, at: Int, end: Int) -> Int? {
  decreases bytes.size - end

  if at == 0 { return end }
  if at < max(end, 0) or at + 4 > bytes.size { return none }
  (kind, next) = (unsigned(order, bytes, at, 2), unsigned(order, bytes, at + 2, 2))
  if kind != 1000 and kind != 1001 { return chain_end(bytes, order, next, at + 4) }
  if at + 8 > bytes.size or find(bytes, order, next, kind) is not none { return none }
  chain_end(bytes, order, next, at + 8)
}

// Whether the chain is whole, has a usable blockette 1000 and lies within the length that this
// gives.
pub spec fn is_sound_chain(bytes: [u8], order: ByteOrder, first: Int) -> Bool {
  chain_end(bytes, order, first, 48) is some(end)
    and find(bytes, order, first, 1000) is some(at)
    and bytes[at + 5] <= 1
    and 6 <= bytes[at + 6] <= 20
    and end <= 1 << Int(bytes[at + 6])
}

// Whether this is what the blockette 1000 at `at` says.
pub spec fn Layout.is_at(self, bytes: [u8], at: Int) -> Bool {
  0 <= at
    and at + 8 <= bytes.size
    and @encoding == bytes[at + 4]
    and bytes[at + 5] == (if @sample_order is :big { 1 } else { 0 })
    and 6 <= bytes[at + 6] <= 20
    and @record_size == 1 << Int(bytes[at + 6])
}

// Whether this is what the blockette 1001 at `at` says, or both are none.
pub spec fn is_timing_at(timing: FineTiming?, bytes: [u8], at: Int?) -> Bool {
  found = at else return timing is none
  0 <= found
    and found + 8 <= bytes.size
    and timing is some(fine)
    and fine.quality == bytes[found + 4]
    and fine.extra_micros == Int(bytes[found + 5]) - if bytes[found + 5] < 128 { 0 } else { 256 }
}

// Follows the chain from the offset `first`. The bytes begin at the record's start, and may go on
// past its end, which isn't known until blockette 1000 is found.
pub fn read_blockettes(bytes: [u8], order: ByteOrder, first: u16) -> Blockettes fails Damage {
  claim succeeds == is_sound_chain(bytes, order, first)
  claim if succeeds {
    find(bytes, order, first, 1000) is some(at)
      and result.layout.is_at(bytes, at)
      and is_timing_at(result.fine_timing, bytes, find(bytes, order, first, 1001))
      and chain_end(bytes, order, first, 48) == result.end
  }

  var layout: Layout? = none, fine_timing: FineTiming? = none
  var at: Size = first, end: Size = header_size
  while at != 0 {
    invariant if layout is some(found) {
      find(bytes, order, first, 1000) is some(place) and found.is_at(bytes, place)
    } else {
      at != 0 and at < end or find(bytes, order, first, 1000) == find(bytes, order, at, 1000)
    }

    invariant if fine_timing is not none {
      is_timing_at(fine_timing, bytes, find(bytes, order, first, 1001))
    } else {
      at != 0 and at < end or find(bytes, order, first, 1001) == find(bytes, order, at, 1001)
    }

    invariant chain_end(bytes, order, first, 48)
      == if (layout is not none and find(bytes, order, at, 1000) is not none)
          or (fine_timing is not none and find(bytes, order, at, 1001) is not none) {
            none
          } else {
            chain_end(bytes, order, at, end)
          }

    // A chain can only go forward, so it can't loop.
    if at < end { fail :bad_chain }
    if at + link_size > bytes.size { fail :cut_short }
    kind = order.u16_at(bytes, at)
    end = at + if kind is 1000 | 1001 { known_blockette_size } else { link_size }
    if end > bytes.size { fail :cut_short }

    if kind == 1000 {
      if layout is not none { fail :repeated_blockette }
      layout = read_layout(bytes[at + 4], bytes[at + 5], bytes[at + 6])
    } else if kind == 1001 {
      if fine_timing is not none { fail :repeated_blockette }
      fine_timing = FineTiming { quality: bytes[at + 4], extra_micros: i8.wrap(bytes[at + 5]) }
    }

    at = order.u16_at(bytes, at + 2)
  }

  found = layout else fail :no_blockette_1000
  if end > found.record_size { fail :bad_chain }
  Blockettes { layout: found, fine_timing, end }
}

fn read_layout(encoding: u8, word_order: u8, size_exponent: u8) -> Layout fails Damage {
  sample_order: ByteOrder = match word_order {
    0 => :little
    1 => :big
    else => fail :bad_word_order
  }

  if not (6 <= size_exponent <= 20) { fail :bad_length }
  Layout { encoding, sample_order, record_size: 1 << Int(size_exponent) }
}
