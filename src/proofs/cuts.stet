// Why a cut record is never read with another's head among its samples, and never hides a sound
// record that follows it.
part of scan

// If any sound record's head lies at an offset, no record is read across that offset, unless
// the head runs on into another that begins just at that record's end.
pub proof fn no_head_is_read_as_samples(window: [u8], at: Int, other: [u8], order: ByteOrder) {
  require 1 <= at < window.size <= 1 << 48
  require share_head(other, window[at..], order), manual.is_sound(other, order)
  claim next_piece(window).size <= at or is_scrap(window, at)

  only_the_head_matters(other, window[at..], order)
}

// A sound record with no other inside it is never taken for a scrap, whatever was cut before it.
pub proof fn no_sound_record_is_missed(window: [u8], at: Int, size: Int, order: ByteOrder) {
  require 1 <= at, at + 48 <= window.size <= 1 << 48
  require manual.is_sound(window[at..], order), manual.has_size(window[at..], order, size)
  require every inside in at + 1..at + size { not has_head_at(window, inside) }
  claim next_piece(window).size <= at

  prove every end in at + size..window.size { has_head_at(window[..end], at) } by {
    only_the_head_matters(window[at..], window[..end][at..], order)
  }
}
