// The time that a record's samples cover, and whether another record follows on from it.
//
// A sample period needn't be a whole number of microseconds, so rates and ends are kept as exact
// fractions. Rounding can then neither invent a gap nor hide one.
import ./times { Micros, micros_per_second }

// The product of two of the header's 16-bit numbers.
type RateTerm = Int where 1 <= it <= 1 << 30

// So many samples in so many seconds.
pub data Rate { samples: RateTerm, seconds: RateTerm }

// Whether the rate is the one that the SEED manual gives for each pairing of signs.
pub spec fn Rate.is_given_by(self, factor: Int, multiplier: Int) -> Bool {
  opaque
  (samples, seconds) = if multiplier == 0 {
    if factor > 0 { (factor, 1) } else { (1, -factor) }
  } else if factor > 0 {
    if multiplier > 0 { (factor * multiplier, 1) } else { (factor, -multiplier) }
  } else {
    if multiplier > 0 { (multiplier, -factor) } else { (1, factor * multiplier) }
  }

  @samples * seconds == samples * @seconds
}

// Returns the rate that a header gives, in lowest terms, so that equal rates compare equal. Each of
// the two numbers multiplies the rate if it's positive, and divides it if it's negative. A factor
// of 0 means that there's no rate, and a multiplier of 0 has no effect.
pub fn rate_of(factor: i16, multiplier: i16) -> Rate? {
  claim (result is none) == (factor == 0)
  claim if result is some(rate) { rate.is_given_by(factor, multiplier) }

  if factor == 0 { return none }
  samples = max(Int(factor), 1) * max(Int(multiplier), 1)
  seconds = max(-Int(factor), 1) * max(-Int(multiplier), 1)
  common = samples.gcd(seconds)
  Rate { samples: samples / common, seconds: seconds / common }
}

pub Rate is Ordered

Rate is Shown {
  fn text(self) -> Text {
    if @seconds == 1 { "{@samples}Hz" } else { "{@samples}/{@seconds}Hz" }
  }
}

pub type SampleCount = Int where 1 <= it <= 65_535

// A span ends one period after its last sample, which is when the next record is expected. That's
// `end_fraction / rate.samples` of a microsecond after `end`.
pub type Span {
  pub readonly start: Micros,
  pub readonly count: SampleCount,
  pub readonly rate: Rate,
  pub readonly end: Micros,
  pub readonly end_fraction: Int,
} where start <= end and 0 <= end_fraction < rate.samples
  claim (@end - @start) * @rate.samples + @end_fraction == @count * @rate.seconds * 1_000_000

// Spans sort by their start first.
pub Span is Ordered

// Returns none if the span would end after the year 9999.
pub fn span_of(start: Micros, count: SampleCount, rate: Rate) -> Span? {
  claim (result is not none)
    == times.is_in_range(start + count * rate.seconds * 1_000_000 / rate.samples)
  claim if result is some(span) {
    span.start == start and span.count == count and span.rate == rate
  }

  length = i128(count) * rate.seconds * micros_per_second
  end = try Micros.of(try Int.of(start + length / rate.samples))
  Span { start, count, rate, end, end_fraction: Int(length % rate.samples) }
}

// Returns the time of a sample, rounded down to a microsecond.
pub fn Span.sample_time(self, index: Int) -> Micros {
  require 0 <= index < @count
  claim 0 <= index * @rate.seconds * 1_000_000 - (result - @start) * @rate.samples < @rate.samples

  Int(@start + i128(index) * @rate.seconds * micros_per_second / @rate.samples)
}

pub fn Span.ends_before(self, other: Span) -> Bool {
  claim result
    == ((@end * @rate.samples + @end_fraction) * other.rate.samples
      < (other.end * other.rate.samples + other.end_fraction) * @rate.samples)
  claim if @rate == other.rate { result == not is_outlasted(other, self) }

  if @end != other.end { return @end < other.end }
  @end_fraction * other.rate.samples < other.end_fraction * @rate.samples
}

pub fn Span.ends_after(self, time: Micros) -> Bool {
  claim result == (lateness(self, time) < 0)

  @end > time or (@end == time and @end_fraction > 0)
}

pub fn Span.is_faster_than(self, other: Span) -> Bool {
  @rate.samples * other.rate.seconds > other.rate.samples * @rate.seconds
}

// How far a record's start may miss the expected time without it being a gap or an overlap.
pub type Tolerance = half_period | fixed(Allowance)

pub type Allowance = Duration where it >= 0s, "can't be negative"

pub type Arrival = early | on_time | late

// `next - (start + count / rate)` in microseconds, multiplied by `rate.samples` to keep it whole.
spec fn lateness(span: Span, next: Int) -> Int {
  (next - span.start) * span.rate.samples - span.count * span.rate.seconds * 1_000_000
}

pub spec fn Span.has_time_in(self, start: Int, end: Int) -> Bool {
  @start < end and lateness(self, start) < 0
}

// Whether a miss in those units is more than the tolerance.
spec fn exceeds(miss: Int, rate: Rate, tolerance: Tolerance) -> Bool {
  match tolerance {
    :half_period => 2 * miss > rate.seconds * 1_000_000
    :fixed(allowance) => miss > allowance.micros() * rate.samples
  }
}

// Whether `next` is more than the tolerance after the span's end.
pub spec fn is_late(span: Span, next: Int, tolerance: Tolerance) -> Bool {
  opaque

  claim if result { next > span.end }

  exceeds(lateness(span, next), span.rate, tolerance)
}

// Whether `next` is more than the tolerance before the span's end.
pub spec fn is_early(span: Span, next: Int, tolerance: Tolerance) -> Bool {
  opaque

  claim if result { next <= span.end }

  exceeds(-lateness(span, next), span.rate, tolerance)
}

pub proof fn later_is_still_late(span: Span, next: Int, later: Int, tolerance: Tolerance) {
  about is_late(span, next, tolerance), is_late(span, later, tolerance)
  claim if next <= later and is_late(span, next, tolerance) { is_late(span, later, tolerance) }
}

pub proof fn earlier_is_still_early(span: Span, next: Int, earlier: Int, tolerance: Tolerance) {
  about is_early(span, next, tolerance), is_early(span, earlier, tolerance)
  claim if earlier <= next and is_early(span, next, tolerance) {
    is_early(span, earlier, tolerance)
  }
}

// Whether `other` has the same rate, and ends no sooner.
pub spec fn is_outlasted(span: Span, other: Span) -> Bool {
  span.rate == other.rate
    and (span.end < other.end
      or (span.end == other.end and span.end_fraction <= other.end_fraction))
}

pub proof fn longer_is_still_overlapped(span: Span, longer: Span, next: Int, tolerance: Tolerance) {
  about is_outlasted(span, longer), is_early(span, next, tolerance)
  claim if is_outlasted(span, longer) and is_early(span, next, tolerance) {
    is_early(longer, next, tolerance)
  }
}

// A record that fits in the tolerance at the end of another is too short to have a wider one.
pub proof fn inner_is_no_more_lenient(outer: Span, inner: Span, next: Int, tolerance: Tolerance) {
  require not is_early(outer, inner.start, tolerance), inner.end < outer.end
  claim if is_late(outer, next, tolerance) { is_late(inner, next, tolerance) }

  if tolerance is :half_period {
    (a, b) = (outer.rate.samples, inner.rate.samples)
    (p, q) = (outer.rate.seconds * 1_000_000, inner.rate.seconds * 1_000_000)

    // The inner record lies in the outer's last half period, and is at least its own period long.
    prove 2 * (outer.end - inner.start) * a <= p
    prove (outer.end - inner.start) * b >= inner.count * q
    if is_late(outer, next, tolerance) { prove (next - outer.end) * b >= q }
  }
}

// Judges a record that starts at `next`, when it was expected at this span's end.
pub fn Span.judge(self, next: Micros, tolerance: Tolerance) -> Arrival {
  claim (result is :late) == is_late(self, next, tolerance)
  claim (result is :early) == is_early(self, next, tolerance)

  // A punctual record is never blamed, and by default not even one lost sample goes unnoticed.
  claim if lateness(self, next) == 0 { result is :on_time }
  claim if tolerance is :half_period
      and (next - @start) * @rate.samples >= (@count + 1) * @rate.seconds * 1_000_000 {
    result is :late
  }

  // Both are in microseconds times `rate.samples`, which makes them whole numbers.
  miss = i128(next - @end) * @rate.samples - @end_fraction
  allowed = match tolerance {
    :half_period => i128(@rate.seconds) * (micros_per_second / 2)
    :fixed(allowance) => i128(allowance.micros()) * @rate.samples
  }

  if miss > allowed { :late } else if miss < -allowed { :early } else { :on_time }
}

// Whether the span starts more than the tolerance after `time`, and at least a period after it, so
// that there was room for another sample.
pub spec fn is_late_from(span: Span, time: Int, tolerance: Tolerance) -> Bool {
  opaque

  claim if result { time < span.start }

  wait = (span.start - time) * span.rate.samples
  exceeds(wait, span.rate, tolerance) and wait >= span.rate.seconds * 1_000_000
}

pub fn Span.starts_late(self, time: Micros, tolerance: Tolerance) -> Bool {
  claim result == is_late_from(self, time, tolerance)

  wait = @start - time
  if tolerance is :fixed(allowance) and wait <= allowance.micros() { return false }
  i128(wait) * @rate.samples >= i128(@rate.seconds) * micros_per_second
}
