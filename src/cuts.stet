// The proof that a record's head is recognized whatever follows it, so that a cut record is never
// read with that head among its samples. There's no code here.
import ./blockettes { chain_end, find }
import ./byte_order { ByteOrder, unsigned }
import ./manual
import ./scan { has_head_at, next_piece }

// Whether both begin with the fixed header and the chain of blockettes that `a` has.
pub spec fn share_head(a: [u8], b: [u8], order: ByteOrder) -> Bool {
  a.size >= 48
    and chain_end(a, order, manual.first_blockette(a, order), 48) is some(end)
    and agree_until(a, b, end)
}

spec fn agree_until(a: [u8], b: [u8], end: Int) -> Bool {
  end <= a.size and end <= b.size and every i in 0..end { a[i] == b[i] }
}

// If any sound record's head lies at an offset, no record is read across that offset.
pub proof fn no_head_is_read_as_samples(window: [u8], at: Int, other: [u8], order: ByteOrder) {
  require 1 <= at < window.size <= 1 << 48
  require share_head(other, window[at..], order), manual.is_sound(other, order)
  claim next_piece(window).size <= at

  only_the_head_matters(other, window[at..], order)
  prove has_head_at(window, at)
}

// So a sound head is just what "would be sound if the file went on" means.
pub proof fn only_the_head_matters(a: [u8], b: [u8], order: ByteOrder) {
  require share_head(a, b, order), manual.has_sound_head(a, order)
  claim b.size >= 48 and manual.has_sound_head(b, order)
  claim if manual.is_within(a, order, b.size) { manual.is_sound(b, order) }

  first = manual.first_blockette(a, order)
  if chain_end(a, order, first, 48) is some(last) { chains_agree(a, b, order, first, 48, last) }
}

proof fn chains_agree(a: [u8], b: [u8], order: ByteOrder, at: Int, end: Int, last: Int) {
  require end >= 0, chain_end(a, order, at, end) == last, agree_until(a, b, last)
  claim end <= last and chain_end(b, order, at, end) == last
  claim find(a, order, at, 1000) == find(b, order, at, 1000)
  claim find(a, order, at, 1001) == find(b, order, at, 1001)
  claim if find(a, order, at, 1000) is some(found) { found + 8 <= last }
  claim if find(a, order, at, 1001) is some(found) { found + 8 <= last }
  decreases a.size - end

  if at != 0 {
    (kind, next) = (unsigned(order, a, at, 2), unsigned(order, a, at + 2, 2))
    chains_agree(a, b, order, next, at + if kind is 1000 | 1001 { 8 } else { 4 }, last)
  }
}
