// Why big-endian and little-endian copies of a record give the same samples and times.
part of records

// Whether `little` begins with the record that `big` does, with each number's bytes turned around.
// Whatever isn't read, such as padding and the bodies of other blockettes, may differ.
pub spec fn are_copies(big: [u8], little: [u8]) -> Bool {
  big.size == little.size
    and big.size >= 48
    and do_headers_match(big, little)
    and do_chains_match(big, little, manual.first_blockette(big, :big))
    and if manual.sample_width(big, :big) is some(width) {
      every i in 0..manual.sample_count(big, :big) {
        at = manual.data_offset(big, :big) + i * width
        at + width > big.size or is_reversed(big, little, at, width)
      }
    }
}

spec fn do_headers_match(big: [u8], little: [u8]) -> Bool {
  require big.size >= 48, little.size >= 48

  big[..20] == little[..20]
    and is_reversed(big, little, 20, 2)
    and is_reversed(big, little, 22, 2)
    and big[24] == little[24]
    and big[25] == little[25]
    and big[26] == little[26]
    and is_reversed(big, little, 28, 2)
    and is_reversed(big, little, 30, 2)
    and is_reversed(big, little, 32, 2)
    and is_reversed(big, little, 34, 2)
    and big[36] == little[36]
    and is_reversed(big, little, 40, 4)
    and is_reversed(big, little, 44, 2)
    and is_reversed(big, little, 46, 2)
}

// Blockette 1000 names each copy's own byte order.
spec fn do_chains_match(big: [u8], little: [u8], at: Int) -> Bool {
  require big.size == little.size
  decreases big.size - at

  if at <= 0 or at + 4 > big.size { return true }
  (kind, next) = (unsigned(:big, big, at, 2), unsigned(:big, big, at + 2, 2))
  is_reversed(big, little, at, 2)
    and is_reversed(big, little, at + 2, 2)
    and (if kind == 1000 and at + 8 <= big.size {
      big[at + 4] == little[at + 4]
        and big[at + 5] == 1
        and little[at + 5] == 0
        and big[at + 6] == little[at + 6]
    })
    and (if kind == 1001 and at + 8 <= big.size { big[at + 5] == little[at + 5] })
    and (next <= at or do_chains_match(big, little, next))
}

// Whether the records have the same channel, start and length, and the same samples at the same
// times.
pub spec fn have_same_data(a: Record, b: Record) -> Bool {
  a.channel == b.channel
    and a.start == b.start
    and a.layout.record_size == b.layout.record_size
    and match a.content {
      :empty => b.content is :empty
      :unsupported(_) => b.content is :unsupported(_)
      :samples(ours) => b.content is :samples(theirs)
        and ours.span == theirs.span
        and every i in 0..ours.span.count { ours.value(i) == theirs.value(i) }
    }
}

// Whether neither copy also happens to be a sound record in the other's byte order.
pub spec fn are_unambiguous(big: [u8], little: [u8]) -> Bool {
  require big.size >= 48, little.size >= 48

  not manual.is_sound(big, :little) and not manual.is_sound(little, :big)
}

pub proof fn copies_are_alike(big: [u8], little: [u8]) {
  require are_copies(big, little)
  require are_unambiguous(big, little)
    or (manual.is_sound(big, :big) and header.shows_order(big, :big))
  claim (read_record(big) succeeds) == (read_record(little) succeeds)
  claim if read_record(big) returns a { read_record(little) returns b and have_same_data(a, b) }

  prove if header.shows_order(big, :big) { header.shows_order(little, :little) }

  copies_mean_the_same(big, little)
  prove if read_record(big) returns a { a.header_order is :big }
  prove if read_record(little) returns b { b.header_order is :little }
  prove header.channel_name(big) == header.channel_name(little)
}

// `copies_are_alike` only compares the corrected starts. This adds the correction and its flag,
// which `list` shows, and holds for any header, even one that's sound in both byte orders.
pub proof fn copies_have_one_header(big: [u8], little: [u8]) {
  require big.size >= header_size, little.size >= header_size
  require is_reversed(big, little, 20, 2), is_reversed(big, little, 22, 2)
  require big[24] == little[24], big[25] == little[25], big[26] == little[26]
  require is_reversed(big, little, 28, 2), is_reversed(big, little, 30, 2)
  require is_reversed(big, little, 32, 2), is_reversed(big, little, 34, 2)
  require big[36] == little[36], is_reversed(big, little, 40, 4)
  require is_reversed(big, little, 44, 2), is_reversed(big, little, 46, 2)

  claim header.read_header(big, :big) == header.read_header(little, :little)
}

// In `copies_are_alike`, each copy's header has its samples' byte order. This holds whatever the
// header's order is, so it adds the records that mix the two, or are sound in both.
pub proof fn copies_have_one_value(big: Samples, little: Samples, index: Int) {
  require big.order is :big, little.order is :little, big.encoding == little.encoding
  require 0 <= index < big.span.count, index < little.span.count
  require is_reversed(big.bytes, little.bytes, index * big.encoding.width, big.encoding.width)

  claim big.value(index) == little.value(index)
}

proof fn copies_mean_the_same(big: [u8], little: [u8]) {
  require are_copies(big, little)
  claim manual.is_sound(big, :big) == manual.is_sound(little, :little)
  claim manual.start(big, :big) == manual.start(little, :little)
  claim manual.rate(big, :big) == manual.rate(little, :little)
  claim manual.sample_width(big, :big) == manual.sample_width(little, :little)
  claim every i in 0..manual.sample_count(big, :big) {
    manual.sample(big, :big, i) == manual.sample(little, :little, i)
  }

  claim find(big, :big, manual.first_blockette(big, :big), 1000)
    == find(little, :little, manual.first_blockette(little, :little), 1000)
  claim if find(big, :big, manual.first_blockette(big, :big), 1000) is some(at) {
    big[at + 6] == little[at + 6]
  }

  first = manual.first_blockette(big, :big)
  prove first == manual.first_blockette(little, :little)
  blockettes_match(big, little, first)
  chain_ends_match(big, little, first, 48)
  prove every i in 0..20 { big[i] == little[i] }
}

proof fn blockettes_match(big: [u8], little: [u8], at: Int) {
  require big.size == little.size, do_chains_match(big, little, at)
  claim find(big, :big, at, 1000) == find(little, :little, at, 1000)
  claim find(big, :big, at, 1001) == find(little, :little, at, 1001)
  claim if find(big, :big, at, 1000) is some(found) {
    big[found + 4] == little[found + 4]
      and big[found + 5] == 1
      and little[found + 5] == 0
      and big[found + 6] == little[found + 6]
  }

  claim if find(big, :big, at, 1001) is some(found) { big[found + 5] == little[found + 5] }
  decreases big.size - at

  if at > 0 and at + 4 <= big.size {
    next = unsigned(:big, big, at + 2, 2)
    if next > at { blockettes_match(big, little, next) }
  }
}

proof fn chain_ends_match(big: [u8], little: [u8], at: Int, end: Int) {
  require big.size == little.size, do_chains_match(big, little, at)
  claim chain_end(big, :big, at, end) == chain_end(little, :little, at, end)
  decreases big.size - at

  if at > 0 and at + 4 <= big.size {
    next = unsigned(:big, big, at + 2, 2)
    if next > at {
      blockettes_match(big, little, next)
      chain_ends_match(big, little, next, at + 4)
      chain_ends_match(big, little, next, at + 8)
    }
  }
}
