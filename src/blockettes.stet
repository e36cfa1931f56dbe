// The chain of blockettes that follows a fixed header. Each begins with its type and the offset of
// the next, or 0 if it's the last.
import ./byte_order { ByteOrder }
import ./header { header_size }
import ./problems { Damage }

// No header can place a sample even half this far in, so a longer record would be mostly padding.
pub const max_record_size = 1 << 20

pub type RecordSize = Int where 64 <= it <= max_record_size

// Blockette 1000, which every miniSEED record has.
pub data Layout { encoding: u8, sample_order: ByteOrder, record_size: RecordSize }

// Blockette 1001, which is optional.
pub data FineTiming { quality: u8, extra_micros: i8 }

// `end` is the offset just past the last byte that's known to belong to a blockette.
pub data Blockettes { layout: Layout, fine_timing: FineTiming?, end: Size }

const link_size = 4
const known_blockette_size = 8

// Follows the chain from the offset `first`. The bytes begin at the record's start, and may go on
// past its end, which isn't known until blockette 1000 is found.
pub fn read_blockettes(bytes: [u8], order: ByteOrder, first: u16) -> Blockettes fails Damage {
  var layout: Layout? = none, fine_timing: FineTiming? = none
  var at: Size = first, end: Size = header_size
  while at != 0 {
    // A chain can only go forward, so it can't loop.
    if at < end { fail :bad_chain }
    if at + link_size > bytes.size { fail :cut_short }
    kind = order.u16_at(bytes, at)
    end = at + if kind is 1000 | 1001 { known_blockette_size } else { link_size }
    if end > bytes.size { fail :cut_short }

    if kind == 1000 {
      if layout is not none { fail :repeated_blockette }
      layout = read_layout(bytes[at + 4], bytes[at + 5], bytes[at + 6])
    } else if kind == 1001 {
      if fine_timing is not none { fail :repeated_blockette }
      fine_timing = FineTiming { quality: bytes[at + 4], extra_micros: i8.wrap(bytes[at + 5]) }
    }

    at = order.u16_at(bytes, at + 2)
  }

  found = layout else fail :no_blockette_1000
  if end > found.record_size { fail :bad_chain }
  Blockettes { layout: found, fine_timing, end }
}

fn read_layout(encoding: u8, word_order: u8, size_exponent: u8) -> Layout fails Damage {
  sample_order: ByteOrder = match word_order {
    0 => :little
    1 => :big
    else => fail :bad_word_order
  }

  if not (6 <= size_exponent <= 20) { fail :bad_length }
  Layout { encoding, sample_order, record_size: 1 << Int(size_exponent) }
}
