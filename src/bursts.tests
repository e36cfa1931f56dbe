// The records that the timeline's and the coverage's models work with. They count in units that
// make every half period whole, so they need none of the program's fractions.
import random
import ./made_up
import ./spans { Span }

pub const units_per_micro = 42

// The periods are 20, 7 1/7, 4, 3 1/3 and 1 microseconds. They're so short that a time often lies
// just at a tolerance's edge, and ends often tie.
const rates = [50_000, 140_000, 250_000, 300_000, 1_000_000]

pub fn draw_hertz(edit rng: random.Rng) -> Int { rates[rng.below(rates.size)] }

// Returns a fixed tolerance in microseconds, or none for the default.
pub fn draw_fixed(edit rng: random.Rng) -> Int? {
  if rng.below(2) == 0 { none } else { rng.below(5) }
}

// `start` is in microseconds, and the methods answer in units unless they say otherwise.
pub data Burst { start: Int, count: Int, hertz: Int }

pub fn Burst.period(self) -> Int { units_per_micro * 1_000_000 / @hertz }

pub fn Burst.end(self) -> Int { @start * units_per_micro + @count * @period() }

pub fn Burst.end_micros(self) -> Int { @end().floor_div(units_per_micro) }

// Returns how far a time may miss, given a tolerance from `draw_fixed`.
pub fn Burst.allowed(self, fixed: Int?) -> Int {
  fixed.map(micros => micros * units_per_micro) else @period() / 2
}

pub fn Burst.to_span(self) -> Span { made_up.exact_span(@start, @count, @hertz) }
