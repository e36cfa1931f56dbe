// A whole data record: its header, its blockettes and its samples.
part proofs/copies

import ./blockettes { Blockettes, FineTiming, Layout, chain_end, find, max_record_size }
import ./byte_order { ByteOrder, is_reversed, signed, unsigned }
import ./header { Header, header_size }
import ./manual
import ./problems { Damage, Unsupported }
import ./spans { SampleCount, Span }
import ./times { Correction, Micros }

pub table Encoding | width: Int {
  int16            | 2
  int32            | 4
}

table encoding_of(code: u8) -> Encoding? {
  1    => :int16
  3    => :int32
  else => none
}

// The samples stay as the file has them until one is asked for.
pub data Samples { span: Span, encoding: Encoding, order: ByteOrder, offset: u16, bytes: [u8] }
  where bytes.size == span.count * encoding.width

pub fn Samples.value(self, index: Int) -> i32 {
  require 0 <= index < @span.count
  claim result == signed(@order, @bytes, index * @encoding.width, @encoding.width)

  match @encoding {
    :int16 => @order.i16_at(@bytes, 2 * index)
    :int32 => @order.i32_at(@bytes, 4 * index)
  }
}

// An empty record only carries blockettes.
pub type Content = samples(Samples) | empty | unsupported(Unsupported)

pub data Record {
  channel: Text,
  quality: u8,
  header_order: ByteOrder,
  layout: Layout,
  start: Micros,  // This includes the corrections, which are only kept below to be shown.
  correction: Correction,
  fine_timing: FineTiming?,
  content: Content,
}

// Whether the record has the start, length and content that these bytes give in its header's order.
pub spec fn Record.is_in(self, bytes: [u8]) -> Bool {
  require bytes.size >= header_size

  order = @header_order
  (count, width, rate) = (
    manual.sample_count(bytes, order),
    manual.sample_width(bytes, order),
    manual.rate(bytes, order),
  )
  @start == manual.start(bytes, order)
    and blockettes.find(bytes, order, manual.first_blockette(bytes, order), 1000) is some(at)
    and @layout.is_at(bytes, at)
    and match @content {
      :empty => count == 0
      :unsupported(_) => count > 0 and (width is none or rate is none)
      :samples(samples) => samples.span.start == @start
        and samples.span.count == count
        and samples.span.rate == rate
        and samples.order == @layout.sample_order
        and samples.encoding.width == width
        and samples.offset == manual.data_offset(bytes, order)
        and appears_at(bytes, samples.bytes, samples.offset)
    }
}

// Reads the record that the bytes begin with.
pub fn read_record(bytes: [u8]) -> Record fails Damage {
  claim succeeds
    == (bytes.size >= header_size
      and (manual.is_sound(bytes, :big) or manual.is_sound(bytes, :little)))
  claim if succeeds {
    manual.is_sound(bytes, result.header_order)
      and result.is_in(bytes)
      and result.channel == header.channel_name(bytes)
  }

  claim every order: ByteOrder {
    if succeeds and header.shows_order(bytes, order) and manual.is_sound(bytes, order) {
      result.header_order == order
    }
  }

  claim if succeeds and result.content is :samples(samples) {
    every i in 0..samples.span.count {
      manual.sample(bytes, result.header_order, i) == Int(samples.value(i))
    }
  }

  if not header.has_signature(bytes) { fail :not_a_record }
  if bytes.size < header_size { fail :cut_short }

  // A header doesn't state its own byte order. If neither works, the likelier says what's wrong.
  likelier = header.likelier_order(bytes)
  read_in_order(bytes, likelier) catch damage {
    read_in_order(bytes, likelier.other()) catch _ { fail damage }
  }
}

fn read_in_order(bytes: [u8], order: ByteOrder) -> Record fails Damage {
  proved require bytes.size >= header_size and manual.has_signature(bytes)
  claim succeeds == manual.is_sound(bytes, order)
  claim if succeeds {
    result.header_order == order
      and result.is_in(bytes)
      and result.channel == header.channel_name(bytes)
  }

  Head { fixed, chain, start, promise } = read_head(bytes, order, room: bytes.size)
  Record {
    channel: header.channel_name(bytes),
    quality: bytes[6],
    header_order: order,
    layout: chain.layout,
    start,
    correction: fixed.correction,
    fine_timing: chain.fine_timing,
    content: match promise {
      :empty => :empty
      :unsupported(what) => :unsupported(what)
      :samples(span, encoding) => :samples(Samples {
        span,
        encoding,
        order: chain.layout.sample_order,
        offset: fixed.data_offset,
        bytes: bytes[fixed.data_offset..][..span.count * encoding.width],
      })
    },
  }
}

// Returns the length of the record that the bytes begin with, if it's sound in this order.
pub fn size_in_order(bytes: [u8], order: ByteOrder) -> Size? {
  require bytes.size >= header_size
  claim (result is not none) == manual.is_sound(bytes, order)
  claim if result is some(size) {
    manual.has_size(bytes, order, size) and header_size <= size <= bytes.size
  }

  if not header.has_signature(bytes) { return none }
  head = read_head(bytes, order, room: bytes.size) catch _ { return none }
  head.chain.layout.record_size
}

// Whether the bytes begin with a record that's sound, or would be if they went on. Its fixed header
// and its chain of blockettes have to be there.
pub inline fn has_head(bytes: [u8]) -> Bool {
  claim result
    == (bytes.size >= header_size
      and (manual.has_sound_head(bytes, :big) or manual.has_sound_head(bytes, :little)))

  // This is asked of every byte, and the quick test saves a call for nearly all of them.
  if not header.has_signature(bytes) or bytes.size < header_size { return false }
  has_head_in_order(bytes, :big) or has_head_in_order(bytes, :little)
}

fn has_head_in_order(bytes: [u8], order: ByteOrder) -> Bool {
  proved require bytes.size >= header_size and manual.has_signature(bytes)
  claim result == manual.has_sound_head(bytes, order)

  _ = read_head(bytes, order, room: max_record_size) catch _ { return false }
  true
}

// What a record's fixed header and blockettes say. Nothing else in a record can be checked.
data Head { fixed: Header, chain: Blockettes, start: Micros, promise: Promise }

// The content that a head announces.
type Promise = samples(Span, Encoding) | empty | unsupported(Unsupported)

// A record that's longer than `room` is cut short.
fn read_head(bytes: [u8], order: ByteOrder, room: Size) -> Head fails Damage {
  proved require bytes.size >= header_size and manual.has_signature(bytes)
  claim succeeds == (manual.has_sound_head(bytes, order) and manual.is_within(bytes, order, room))

  fixed = header.read_header(bytes, order)
  stamped = fixed.stamp.micros() else fail :bad_time
  chain = blockettes.read_blockettes(bytes, order, fixed.first_blockette)
  if chain.layout.record_size > room { fail :cut_short }

  extra_micros = chain.fine_timing?.extra_micros else 0
  start = times.corrected_start(stamped, fixed.correction, extra_micros) else fail :bad_time
  Head { fixed, chain, start, promise: promise_of(fixed, chain, start) }
}

fn promise_of(fixed: Header, chain: Blockettes, start: Micros) -> Promise fails Damage {
  count = SampleCount.of(fixed.sample_count) else return :empty
  code = chain.layout.encoding
  encoding = encoding_of(code) else return :unsupported(:encoding(code))

  first = Int(fixed.data_offset)
  if first < chain.end or first + count * encoding.width > chain.layout.record_size {
    fail :samples_dont_fit
  }

  rate = spans.rate_of(fixed.rate_factor, fixed.rate_multiplier)
    else return :unsupported(:no_sample_rate)
  span = spans.span_of(start, count, rate) else fail :ends_too_late
  :samples(span, encoding)
}
