// Times as a record's header gives them, and the corrections that apply to them.
import time

// Microseconds since the start of 1970 in UTC, within the years 0 to 9999.
pub type Micros = Int where -62_167_219_200_000_000 <= it <= 253_402_300_799_999_999

// A length of time in microseconds. 2^59 is more than any two times differ by.
pub type Elapsed = Int where -(1 << 59) <= it <= 1 << 59

pub const micros_per_second = 1_000_000

// The header counts its fractions of a second and its correction in ticks of 0.0001 seconds.
const micros_per_tick = 100

// A start time as it's stored, which SEED calls a BTIME. Its day is the day of the year, from 1.
pub data Stamp { year: u16, day: u16, hour: u8, minute: u8, second: u8, ticks: u16 }

// The fixed header's time correction, and the flag that says whether the Stamp includes it.
pub data Correction { ticks: i32, is_applied: Bool }

spec fn is_leap_year(year: Int) -> Bool { year % 4 == 0 and (year % 100 != 0 or year % 400 == 0) }

// The days from the start of 1970 to the start of a year from 0 on.
spec fn days_until(year: Int) -> Int {
  365 * year + (year + 3) / 4 - (year + 99) / 100 + (year + 399) / 400 - 719_528
}

// Only the calendar's count has both of these, so the formula needn't be taken on trust.
pub proof fn days_follow_the_calendar(year: Int) {
  require year >= 0
  claim days_until(1970) == 0
  claim days_until(year + 1) == days_until(year) + if is_leap_year(year) { 366 } else { 365 }
}

pub spec fn Stamp.exists(self) -> Bool {
  is_date(@year, @day) and @hour <= 23 and @minute <= 59 and @second <= 60 and @ticks <= 9999
}

// The microseconds from the start of 1970.
pub spec fn Stamp.since_1970(self) -> Int {
  opaque
  (days_until(@year) + @day - 1) * 86_400_000_000
    + Int(@hour) * 3_600_000_000
    + Int(@minute) * 60_000_000
    + Int(@second) * 1_000_000
    + Int(@ticks) * 100
}

// Whether a time lies in the years 0 to 9999.
pub spec fn is_in_range(micros: Int) -> Bool {
  days_until(0) * 86_400_000_000 <= micros < days_until(10_000) * 86_400_000_000
}

pub fn is_date(year: u16, day: u16) -> Bool {
  claim result == (year <= 9999 and 1 <= day <= if is_leap_year(year) { 366 } else { 365 })

  year <= 9999 and 1 <= day <= 337 + time.days_in_month(year, 2)
}

// Returns none if there's no such time. Second 60, a leap second, counts as the next minute's
// first.
pub fn Stamp.micros(self) -> Micros? {
  claim (result is not none) == (@exists() and is_in_range(@since_1970()))
  claim if result is some(micros) { micros == @since_1970() }

  if not is_date(@year, @day) or @hour > 23 or @minute > 59 or @second > 60 or @ticks > 9999 {
    return none
  }

  new_year = try time.Date.of(@year, 1, 1)
  days = new_year.day_number() + @day - 1
  seconds = ((days * 24 + @hour) * 60 + @minute) * 60 + @second
  Micros.of(seconds * micros_per_second + Int(@ticks) * micros_per_tick)
}

pub fn Correction.micros(self) -> Int { Int(@ticks) * micros_per_tick }

// Returns when a record really starts, or none if that's outside the years 0 to 9999. The flag only
// speaks for the header's correction, so blockette 1001's `extra_micros` are always added.
pub fn corrected_start(stamped: Micros, correction: Correction, extra_micros: i8) -> Micros? {
  pending = if correction.is_applied { 0 } else { correction.micros() }
  Micros.of(stamped + pending + extra_micros)
}

// Formats a time as 2024-03-01T12:00:00.000000Z.
pub fn time_text(micros: Micros) -> Text {
  moment = Moment.checked_from_micros(micros) else panic("a Moment covers the years 0 to 9999")
  time.Timestamp.of(moment).format_fixed(6)
}

// Formats a length of time as 1.500000s.
pub fn seconds_text(micros: Elapsed) -> Text { "{seconds_number(micros)}s" }

// Formats a length of time as 1.500000.
pub fn seconds_number(micros: Elapsed) -> Text {
  sign = if micros < 0 { "-" } else { "" }
  size = micros.abs()
  "{sign}{size / micros_per_second}.{(size % micros_per_second).zero_pad(6)}"
}
