// Times and percentages, as the user writes them.
import time
import ./times { Micros, micros_per_second }

pub data Time { micros: Micros }

pub Time is Shown {
  fn text(self) -> Text { times.time_text(@micros) }
}

pub Time is FromText {
  misfit = "must be a UTC time, as in 2024-03-01 or 2024-03-01T12:00:00.25Z"

  fn read(text: Str) -> Time? {
    (date, clock) = text.cut('T')
    days = (try time.Date.parse(date)).day_number()
    micros = if clock is some(given) { try since_midnight(given.trim_suffix("Z")) } else { 0 }
    Time { micros: try Micros.of(days * 86_400 * micros_per_second + micros) }
  }
}

// Reads HH:MM:SS with up to six decimals, as microseconds.
fn since_midnight(text: Str) -> Int? {
  (whole, fraction) = text.cut('.')
  if whole.size != 8 { return none }
  (try time.TimeOfDay.parse(whole)).ms_since_midnight() * 1000 + (try decimals(fraction, 6))
}

pub type Thousandths = Int where 0 <= it <= 100_000

pub data Percent { thousandths: Thousandths }

pub const everything = Percent { thousandths: 100_000 }

pub Percent is Shown {
  fn text(self) -> Text { "{@thousandths / 1000}.{(@thousandths % 1000).zero_pad(3)}" }
}

// Rounds to the nearest hundredth, with a half going up. But 100 says that nothing is missing, so
// nothing less is rounded up to it.
pub fn Percent.hundredths(self) -> Int {
  if self == everything { 10_000 } else { min((@thousandths + 5) / 10, 9999) }
}

// Formats a percentage as 66.67.
pub fn Percent.rounded_text(self) -> Text {
  "{@hundredths() / 100}.{(@hundredths() % 100).zero_pad(2)}"
}

pub Percent is FromText {
  misfit = "must be a number from 0 to 100, with up to three decimals"

  fn read(text: Str) -> Percent? {
    (digits, fraction) = text.cut('.')
    whole = try digits.bytes.parse_digits_max(10, 100)
    Percent { thousandths: try Thousandths.of(whole * 1000 + (try decimals(fraction, 3))) }
  }
}

type Places = Int where 1 <= it <= 6

// Reads the digits after a decimal point, if there was one, in units of the last of `places`.
fn decimals(fraction: Str?, places: Places) -> Int? {
  digits = fraction else return 0
  if not 1 <= digits.size <= places { return none }
  digits.pad_end(places, '0').bytes.parse_digits_max(10, 999_999)
}
