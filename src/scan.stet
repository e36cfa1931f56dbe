// Divides a file into records and the parts that can't be used, and finds its footing after damage.
//
// A record's *head* is its fixed header and its chain of blockettes. A head inside a record shows
// that the record was cut, unless it's a *scrap*: one that's only whole if it runs on into another
// head, which begins just at that record's end. Quiet samples can spell a scrap by chance.
part proofs/cuts, proofs/joins, proofs/prefixes

import ./blockettes { chain_end, find, max_record_size }
import ./byte_order { ByteOrder, unsigned }
import ./header { header_size }
import ./manual
import ./problems { Problem, Unsupported }
import ./records { Record }

// `next_piece` has to see this many bytes, or all that are left: a record, and any that starts
// inside it.
pub const lookahead = 2 * max_record_size

// An unsupported record has a channel. Damage doesn't, since none of its bytes can be trusted.
pub type Finding = record(Record) | unusable(problem: Problem, channel: Text?)

pub data Piece { size: Size, finding: Finding }

// Recognizes a file in a related format by how it begins.
pub fn other_format(file: [u8]) -> Unsupported? {
  if file.starts_with(['M', 'S', 3]) { return :miniseed_3 }

  // A volume begins with a control header: a sequence number, V, and a blockette's type in digits.
  head = try file.slice(0, 11)
  is_volume = is_number(head[..6]) and head[6..8] == "V ".bytes and is_number(head[8..])
  if is_volume { :full_seed } else { none }
}

fn is_number(field: [u8]) -> Bool { field.trim_chars(" ").parse_digits(10) is not none }

// Whether a sound record starts at this offset, whatever its encoding.
pub spec fn has_record_at(window: [u8], at: Int) -> Bool {
  opaque
  0 <= at
    and at + header_size <= window.size <= 1 << 48
    and (manual.is_sound(window[at..], :big) or manual.is_sound(window[at..], :little))
}

// Whether a record starts at this offset that's sound, or would be if the window went on.
pub spec fn has_head_at(window: [u8], at: Int) -> Bool {
  opaque
  0 <= at
    and at + header_size <= window.size <= 1 << 48
    and (manual.has_sound_head(window[at..], :big) or manual.has_sound_head(window[at..], :little))
}

// Whether the window begins with a sound record, and another's head begins just at its end.
pub spec fn has_join_at(window: [u8], end: Int) -> Bool {
  has_head_at(window, end) and any order: ByteOrder {
    manual.is_sound(window, order) and manual.has_size(window, order, end)
  }
}

// Whether a head at this offset of the window's first record would be a scrap.
pub spec fn is_scrap(window: [u8], at: Int) -> Bool {
  any end in at + 1..window.size {
    has_join_at(window, end) and not has_head_at(window[..end], at)
  }
}

spec fn is_unsupported(bytes: [u8], size: Int) -> Bool {
  records.read_record(bytes) returns record
    and record.content is :unsupported(_)
    and size == record.layout.record_size
}

// Whether the piece is what the window begins with. `view` is the part that it's judged by.
spec fn Piece.describes(self, window: [u8], view: [u8]) -> Bool {
  1 <= @size <= window.size and match @finding {
    // A record is passed on as it's written, and only if its samples can be used.
    :record(record) => has_record_at(window, 0)
      and record.is_in(window)
      and record.channel == header.channel_name(window)
      and record.content is not :unsupported(_)
      and @size == record.layout.record_size

    :unusable(:unsupported(_), channel) => has_record_at(window, 0)
      and (is_unsupported(window, @size) or is_unsupported(view, @size))
      and channel == header.channel_name(window)

    // A sound record is only called damaged if another starts inside it.
    :unusable(:damaged(damage), channel) => channel is none
      and if has_record_at(window, 0) {
        damage is :runs_into_next
          and has_head_at(window, @size)
          and records.read_record(view) returns record
          and @size < record.layout.record_size
      }
  }
}

// Says what the window begins with, and how many bytes that takes up.
pub fn next_piece(window: [u8]) -> Piece {
  require not window.is_empty()
  claim never panics
  claim terminates
  claim result.describes(window, view: until_join(window))

  // No other record is lost in damage or taken for samples, whether it's whole or cut short, unless
  // its head is a scrap.
  claim every at in 1..result.size {
    if has_head_at(window, at) or has_record_at(window, at) { is_scrap(window, at) }
  }

  // Stopping at a join can only hide heads, so it only matters if there's one inside the record.
  // To look for a join after every record would make reading about a tenth slower.
  piece = piece_counting_scraps(window)
  if piece.finding is not :unusable(:damaged(:runs_into_next), _) { return piece }
  piece_ignoring_scraps(window)
}

// Ends the piece at the first head inside it, even if that's a scrap.
fn piece_counting_scraps(window: [u8]) -> Piece {
  require not window.is_empty()
  claim never panics
  claim terminates
  claim result.describes(window, view: window)
  claim every at in 1..result.size {
    not has_head_at(window, at) and not has_record_at(window, at)
  }

  record = records.read_record(window) catch damage {
    // A damaged record's length can't be trusted, so the next record may start at any byte.
    limit = min(window.size, max_record_size)
    return Piece {
      size: find_head(window, 1, limit) else limit,
      finding: :unusable(:damaged(damage), none),
    }
  }

  // There's another inside this one if it lost its tail, or its length is too large. Samples could
  // spell one too, but the bytes can't settle that.
  size = record.layout.record_size
  if find_head(window, 1, size) is some(at) {
    return Piece { size: at, finding: :unusable(:damaged(:runs_into_next), none) }
  }

  if record.content is :unsupported(what) {
    return Piece { size, finding: :unusable(:unsupported(what), record.channel) }
  }

  Piece { size, finding: :record(record) }
}

// Judges a record as if the file ended where the next one is joined to it, which cuts off a scrap.
fn piece_ignoring_scraps(window: [u8]) -> Piece {
  require not window.is_empty()
  claim result.describes(window, view: until_join(window))

  view = until_join(window)
  piece = piece_counting_scraps(view)
  proof a_prefix_shows_nothing_new(window, view.size)
  proof if view.size < window.size and piece.finding is :record(record) {
    a_prefix_has_the_same_record(window, view.size, record)
  }

  piece
}

// Returns just the window's first record if another's head begins at its end, and otherwise the
// whole window.
fn until_join(window: [u8]) -> [u8] {
  claim result.size <= window.size and result == window[..result.size]
  claim result.size == window.size
    or (result.size >= header_size and has_join_at(window, result.size))
  claim has_record_at(result, 0) == has_record_at(window, 0)

  if window.size < header_size { return window }

  // What follows could also make it sound, and longer, in the order that's tried first.
  likelier = header.likelier_order(window)
  view = until_join_in_order(window, likelier)
  proof a_prefix_has_the_same_head(window, view.size, likelier.other())
  proof a_prefix_shows_nothing_new(window, view.size)
  until_join_in_order(view, likelier.other())
}

fn until_join_in_order(window: [u8], order: ByteOrder) -> [u8] {
  require window.size >= header_size
  claim result.size == window.size
    or (result.size >= header_size and manual.is_sound(result, order))

  size = records.size_in_order(window, order) else return window
  proof only_the_head_matters(window, window[..size], order)
  if records.has_head(window[size..]) { window[..size] } else { window }
}

// Returns the first offset from `first` up to `limit` at which a record starts, even one that's cut
// short. A signature alone isn't enough, since quiet samples often look like one.
fn find_head(window: [u8], first: Size, limit: Size) -> Size? {
  require limit <= window.size
  claim if result is some(at) { first <= at < limit and has_head_at(window, at) }
  claim every at in first..(result else limit) {
    not has_head_at(window, at) and not has_record_at(window, at)
  }

  for at in first..limit {
    if records.has_head(window[at..]) { return at }
  }

  none
}
