// The fixed header that begins every record. Its fields are at these offsets:
//
//    0  sequence number, 6 digits     20  start time               39  number of blockettes
//    6  quality: D, R, Q or M         30  number of samples        40  time correction
//    8  station, 5 characters         32  sample rate factor       44  offset of the samples
//   13  location, 2 characters        34  sample rate multiplier   46  offset of the first blockette
//   15  channel, 3 characters         36  activity flags
//   18  network, 2 characters         37  other flags
import ./byte_order { ByteOrder, unsigned }
import ./times { Correction, Stamp }

pub const header_size = 48

const correction_applied_flag: u8 = 0x02

// Every field that's used and isn't text.
pub data Header {
  stamp: Stamp,
  sample_count: u16,
  rate_factor: i16,
  rate_multiplier: i16,
  correction: Correction,
  data_offset: u16,
  first_blockette: u16,
}

// Whether the bytes begin as a data record does. Some writers leave the sequence number blank.
pub fn has_signature(bytes: [u8]) -> Bool {
  bytes.size >= 8
    and bytes[6] is 'D' | 'R' | 'Q' | 'M'
    and bytes[7] is ' ' | 0
    and bytes[..6].all(byte => byte is '0'..='9' | ' ' | 0)
}

// Whether the header points to this order: its date exists, and either doesn't in the other
// order, or the first blockette has a usual offset.
pub spec fn shows_order(bytes: [u8], order: ByteOrder) -> Bool {
  require bytes.size >= header_size

  first = unsigned(order, bytes, 46, 2)
  is_usual = header_size <= first and (first < 256 or (first % 4 == 0 and first <= 1024))
  is_dated(bytes, order) and (is_usual or not is_dated(bytes, order.other()))
}

spec fn is_dated(bytes: [u8], order: ByteOrder) -> Bool {
  require bytes.size >= header_size

  times.is_date(u16(unsigned(order, bytes, 20, 2)), u16(unsigned(order, bytes, 22, 2)))
}

// Returns the byte order to try first, which is the one in which the date exists. A few dates,
// such as 1 January 2056, exist in both. Then it's the one that puts the first blockette nearer,
// since that usually follows the header at once, and 48 with its bytes swapped is 12,288.
pub fn likelier_order(bytes: [u8]) -> ByteOrder {
  require bytes.size >= header_size
  claim every order: ByteOrder {
    if shows_order(bytes, order) { result == order }
  }

  if not has_date(bytes, :little) { return :big }
  if not has_date(bytes, :big) { return :little }

  // An offset inside the header is no place for a blockette, so it counts as further than any
  // other.
  (big, little) = (ByteOrder.big.u16_at(bytes, 46), ByteOrder.little.u16_at(bytes, 46))
  if (little < header_size, little) < (big < header_size, big) { :little } else { :big }
}

fn has_date(bytes: [u8], order: ByteOrder) -> Bool {
  require bytes.size >= header_size

  times.is_date(order.u16_at(bytes, 20), order.u16_at(bytes, 22))
}

pub fn read_header(bytes: [u8], order: ByteOrder) -> Header {
  require bytes.size >= header_size

  Header {
    stamp: Stamp {
      year: order.u16_at(bytes, 20),
      day: order.u16_at(bytes, 22),
      hour: bytes[24],
      minute: bytes[25],
      second: bytes[26],
      ticks: order.u16_at(bytes, 28),
    },
    sample_count: order.u16_at(bytes, 30),
    rate_factor: order.i16_at(bytes, 32),
    rate_multiplier: order.i16_at(bytes, 34),
    correction: Correction {
      ticks: order.i32_at(bytes, 40),
      is_applied: (bytes[36] & correction_applied_flag) != 0,
    },
    data_offset: order.u16_at(bytes, 44),
    first_blockette: order.u16_at(bytes, 46),
  }
}

// Returns NETWORK.STATION.LOCATION.CHANNEL.
pub fn channel_name(bytes: [u8]) -> Text {
  require bytes.size >= header_size

  [bytes[18..20], bytes[8..13], bytes[13..15], bytes[15..18]].map(code => code_text(code)).join(".")
}

const padding = ascii_set(" \0")
const plain = ascii_set_where(c => c is 'A'..='Z' | 'a'..='z' | '0'..='9' | '-' | '_')

// Any unusual byte is escaped, so that a name is one safe word and two channels can't share it.
fn code_text(code: [u8]) -> Text { code.trim_chars(padding).percent_encode(keep: plain) }
