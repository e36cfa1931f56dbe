// Keeps stretches by when they expect their next record, so that a record can find the nearest
// however many overlap.
import sorted { SortedMap }
import ./spans { Rate, Span }
import ./times { Micros }

// When the stretch at `position` ends.
data Due { rate: Rate, end: Micros, end_fraction: Int, position: Size }

Due is Ordered

pub type Waiting { by_end: SortedMap<Due, ()> }
  claim @by_end.is_valid()

pub fn Waiting.new() -> Waiting { Waiting { by_end: SortedMap.new() } }

pub fn Waiting.size(self) -> Size { @by_end.size }

// Adds the stretch at `position`, which ends with `last`.
pub fn Waiting.add(edit self, position: Size, last: Span) {
  _ = @by_end.put(
    Due { rate: last.rate, end: last.end, end_fraction: last.end_fraction, position },
    (),
  )
}

// Takes out the stretch of this record's rate that ends nearest to its start, and returns that
// stretch's position. Of two that end together, it's the older one.
pub fn Waiting.take_nearest(edit self, next: Span) -> Size? {
  claim if result is not none { @size() < (old self).size() }

  exact = Due { rate: next.rate, end: next.start, end_fraction: 0, position: 0 }
  nearest = try nearer(@last_before(exact), @first_from(exact), next)
  oldest = @first_from(Due { ..nearest, position: 0 }) else panic("the nearest is in the map")
  _ = @by_end.remove(oldest)
  oldest.position
}

fn Waiting.last_before(self, limit: Due) -> Due? {
  var earlier = @by_end.iter().less_than(limit).descending()
  earlier.next()?.key
}

fn Waiting.first_from(self, limit: Due) -> Due? {
  claim if result is some(due) { @by_end.has(due) }

  var later = @by_end.iter().at_least(limit)
  later.next()?.key
}

// Returns whichever has the record's rate, or if both do, the one that it misses by less.
fn nearer(earlier: Due?, later: Due?, next: Span) -> Due? {
  [earlier, later]
    .filter_map(due => due)
    .filter(due => due.rate == next.rate)
    .min_by(due => (i128(next.start - due.end) * due.rate.samples - due.end_fraction).abs())
}
