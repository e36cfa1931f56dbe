// Why a record's head means the same whatever follows it. The claims about `next_piece` use these.
part of scan

// Whether both begin with the fixed header and the chain of blockettes that `a` has.
pub spec fn share_head(a: [u8], b: [u8], order: ByteOrder) -> Bool {
  a.size >= 48
    and chain_end(a, order, manual.first_blockette(a, order), 48) is some(end)
    and agree_until(a, b, end)
}

spec fn agree_until(a: [u8], b: [u8], end: Int) -> Bool {
  end <= a.size and end <= b.size and every i in 0..end { a[i] == b[i] }
}

// A sound head is just what "would be sound if the file went on" means.
pub proof fn only_the_head_matters(a: [u8], b: [u8], order: ByteOrder) {
  require share_head(a, b, order), manual.has_sound_head(a, order)
  claim b.size >= 48 and manual.has_sound_head(b, order)
  claim if manual.is_within(a, order, b.size) { manual.is_sound(b, order) }

  first = manual.first_blockette(a, order)
  if chain_end(a, order, first, 48) is some(last) { chains_agree(a, b, order, first, 48, last) }
}

// A head that lies within the first bytes says the same when there are more.
pub proof fn a_prefix_has_the_same_head(bytes: [u8], size: Int, order: ByteOrder) {
  require 0 <= size <= bytes.size
  claim if size >= 48 and manual.has_sound_head(bytes[..size], order) {
    first = manual.first_blockette(bytes, order)
    manual.has_sound_head(bytes, order)
      and find(bytes[..size], order, first, 1000) == find(bytes, order, first, 1000)
      and find(bytes[..size], order, first, 1001) == find(bytes, order, first, 1001)
  }

  prefix = bytes[..size]
  if size >= 48 and manual.has_sound_head(prefix, order) {
    first = manual.first_blockette(prefix, order)
    if chain_end(prefix, order, first, 48) is some(last) {
      chain_lies_within(prefix, order, first, 48)
      chains_agree(prefix, bytes, order, first, 48, last)
    }
  }
}

pub proof fn a_prefix_has_the_same_record(bytes: [u8], size: Int, record: Record) {
  require 48 <= size <= bytes.size
  require manual.has_sound_head(bytes[..size], record.header_order), record.is_in(bytes[..size])
  claim record.is_in(bytes)

  a_prefix_has_the_same_head(bytes, size, record.header_order)
}

pub proof fn a_prefix_shows_nothing_new(window: [u8], size: Int) {
  require 0 <= size <= window.size <= 1 << 48
  claim every at in 0..size {
    if has_head_at(window[..size], at) { has_head_at(window, at) }
  } by {
    a_prefix_has_the_same_head(window[at..], size - at, :big)
    a_prefix_has_the_same_head(window[at..], size - at, :little)
  }

  claim if has_record_at(window[..size], 0) { has_record_at(window, 0) } by {
    a_prefix_has_the_same_head(window, size, :big)
    a_prefix_has_the_same_head(window, size, :little)
  }
}

proof fn chain_lies_within(bytes: [u8], order: ByteOrder, at: Int, end: Int) {
  require end <= bytes.size
  claim if chain_end(bytes, order, at, end) is some(last) { last <= bytes.size }
  decreases bytes.size - end

  if at != 0 and at >= max(end, 0) and at + 4 <= bytes.size {
    (kind, next) = (unsigned(order, bytes, at, 2), unsigned(order, bytes, at + 2, 2))
    after = at + if kind is 1000 | 1001 { 8 } else { 4 }
    if after <= bytes.size { chain_lies_within(bytes, order, next, after) }
  }
}

proof fn chains_agree(a: [u8], b: [u8], order: ByteOrder, at: Int, end: Int, last: Int) {
  require end >= 0, chain_end(a, order, at, end) == last, agree_until(a, b, last)
  claim end <= last and chain_end(b, order, at, end) == last
  claim find(a, order, at, 1000) == find(b, order, at, 1000)
  claim find(a, order, at, 1001) == find(b, order, at, 1001)
  claim if find(a, order, at, 1000) is some(found) { found + 8 <= last }
  claim if find(a, order, at, 1001) is some(found) { found + 8 <= last }
  decreases a.size - end

  if at != 0 {
    (kind, next) = (unsigned(order, a, at, 2), unsigned(order, a, at + 2, 2))
    chains_agree(a, b, order, next, at + if kind is 1000 | 1001 { 8 } else { 4 }, last)
  }
}
