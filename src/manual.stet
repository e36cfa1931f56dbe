// What the SEED manual says a record's bytes mean, when its header is in a given byte order. Only
// claims use these. They name each offset afresh, so a slip in the decoder can't hide in them.
import ./blockettes { chain_end, find, is_sound_chain }
import ./byte_order { ByteOrder, signed, unsigned }
import ./spans { Rate }
import ./times { Stamp, is_in_range }

pub spec fn has_signature(bytes: [u8]) -> Bool {
  bytes.size >= 8
    and (every i in 0..6 { bytes[i] is '0'..='9' | ' ' | 0 })
    and bytes[6] is 'D' | 'R' | 'Q' | 'M'
    and bytes[7] is ' ' | 0
}

spec fn stamp(bytes: [u8], order: ByteOrder) -> Stamp {
  require bytes.size >= 48

  Stamp {
    year: u16(unsigned(order, bytes, 20, 2)),
    day: u16(unsigned(order, bytes, 22, 2)),
    hour: bytes[24],
    minute: bytes[25],
    second: bytes[26],
    ticks: u16(unsigned(order, bytes, 28, 2)),
  }
}

pub spec fn sample_count(bytes: [u8], order: ByteOrder) -> Int {
  require bytes.size >= 48

  unsigned(order, bytes, 30, 2)
}

// `rate_of` has claims of its own, which say what the two numbers mean.
pub spec fn rate(bytes: [u8], order: ByteOrder) -> Rate? {
  require bytes.size >= 48

  spans.rate_of(i16(signed(order, bytes, 32, 2)), i16(signed(order, bytes, 34, 2)))
}

pub spec fn data_offset(bytes: [u8], order: ByteOrder) -> Int {
  require bytes.size >= 48

  unsigned(order, bytes, 44, 2)
}

pub spec fn first_blockette(bytes: [u8], order: ByteOrder) -> Int {
  require bytes.size >= 48

  unsigned(order, bytes, 46, 2)
}

// The header's correction counts once if bit 1 of the activity flags is clear, and otherwise not at
// all. Blockette 1001's microseconds always count once.
pub spec fn start(bytes: [u8], order: ByteOrder) -> Int {
  require bytes.size >= 48

  correction = if (bytes[36] & 2) == 0 { 100 * signed(order, bytes, 40, 4) } else { 0 }
  micros = if find(bytes, order, first_blockette(bytes, order), 1001) is some(at) {
    Int(bytes[at + 5]) - if bytes[at + 5] < 128 { 0 } else { 256 }
  } else {
    0
  }

  stamp(bytes, order).since_1970() + correction + micros
}

// The bytes in a sample, or none if blockette 1000 names another encoding or is missing.
pub spec fn sample_width(bytes: [u8], order: ByteOrder) -> Int? {
  require bytes.size >= 48

  at = try find(bytes, order, first_blockette(bytes, order), 1000)
  match bytes[at + 4] {
    1 => 2
    3 => 4
    else => none
  }
}

// The value of a sample, in the byte order that blockette 1000 gives.
pub spec fn sample(bytes: [u8], order: ByteOrder, index: Int) -> Int? {
  require bytes.size >= 48

  at = try find(bytes, order, first_blockette(bytes, order), 1000)
  width = try sample_width(bytes, order)
  place = data_offset(bytes, order) + index * width
  if place < 0 or place + width > bytes.size { return none }
  signed(if bytes[at + 5] == 1 { :big } else { :little }, bytes, place, width)
}

// Whether the bytes begin with a whole record that has nothing impossible in it.
pub spec fn is_sound(bytes: [u8], order: ByteOrder) -> Bool {
  require bytes.size >= 48

  has_sound_head(bytes, order) and is_within(bytes, order, bytes.size)
}

// Whether blockette 1000 gives the record a length of at most `room`.
pub spec fn is_within(bytes: [u8], order: ByteOrder, room: Int) -> Bool {
  require bytes.size >= 48

  find(bytes, order, first_blockette(bytes, order), 1000) is some(at)
    and bytes[at + 6] <= 20
    and (1 << Int(bytes[at + 6])) <= room
}

// Whether blockette 1000 gives the record just this length.
pub spec fn has_size(bytes: [u8], order: ByteOrder, size: Int) -> Bool {
  require bytes.size >= 48

  is_within(bytes, order, size) and not is_within(bytes, order, size - 1)
}

// Whether the bytes begin with a record's head, which is its fixed header and its whole chain of
// blockettes, and that has nothing impossible in it. The rest of the record needn't be there.
pub spec fn has_sound_head(bytes: [u8], order: ByteOrder) -> Bool {
  require bytes.size >= 48

  first = first_blockette(bytes, order)
  has_signature(bytes)
    and stamp(bytes, order).exists()
    and is_in_range(stamp(bytes, order).since_1970())
    and is_sound_chain(bytes, order, first)
    and is_in_range(start(bytes, order))
    and chain_end(bytes, order, first, 48) is some(end)
    and find(bytes, order, first, 1000) is some(at)
    and do_samples_fit(bytes, order, end, 1 << Int(bytes[at + 6]))
}

// Whether any integer samples lie between these offsets, and end by the year 9999.
spec fn do_samples_fit(bytes: [u8], order: ByteOrder, from: Int, to: Int) -> Bool {
  require bytes.size >= 48

  (count, offset) = (sample_count(bytes, order), data_offset(bytes, order))
  width = sample_width(bytes, order) else return true
  if count == 0 { return true }
  if offset < from or offset + count * width > to { return false }
  known = rate(bytes, order) else return true
  is_in_range(start(bytes, order) + count * known.seconds * 1_000_000 / known.samples)
}
