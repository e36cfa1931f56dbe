// Makes up records, spans and tolerances for the tests. A record's bytes follow the SEED manual,
// and use none of the program.
import ./spans { Rate, Span, Tolerance }

// By default, a record has four samples at 1 Hz, and starts at 2024-03-01T12:00:00Z.
pub data Plan {
  quality: Char = 'D',
  station: Text = "DEMO ",
  location: Text = "00",
  channel: Text = "BHZ",
  year: u16 = 2024,
  day: u16 = 61,
  hour: u8 = 12,
  second: u16 = 0,  // after that hour
  ticks: u16 = 0,
  factor: i16 = 1,
  multiplier: i16 = 1,
  correction: i32 = 0,
  is_applied: Bool = false,
  extra_micros: i8? = none,  // This adds blockette 1001.
  encoding: u8 = 3,
  samples: List<i32> = [1, -2, 300, -400],
  is_header_little: Bool = false,
  are_samples_little: Bool = false,
  size_exponent: u8 = 8,
  first_blockette: Int = 48,
  blockette_100: Int? = none,  // This adds a blank one at that offset, which ends the chain.
  data_offset: Int? = none,    // By default, the samples start 16 bytes after the first blockette.
  padding: u8 = 0,
}

pub fn number(value: Int, width: Int, is_little: Bool) -> List<u8> {
  lowest_first = List.filled_by(width, index => u8.wrap(value >> (8 * index)))
  if is_little { lowest_first } else { lowest_first.reversed() }
}

// Returns a plan for a 64 KiB record that's mostly spaces, and starts on 2048-03-01. Its chain of
// blockettes ends about halfway in, so even a long part of it can lack a whole head.
pub fn spacious(second: u16, take samples: List<i32> = [0, 0, 0, 0]) -> Plan {
  Plan {
    station: "STA  ",
    year: 2048,
    hour: 0,
    second,
    samples,
    size_exponent: 16,
    blockette_100: 32_896,
    data_offset: 49_792,
    padding: ' ',
  }
}

pub fn Plan.little(self) -> Plan {
  Plan { ..self, is_header_little: true, are_samples_little: true }
}

pub fn Plan.bytes(self) -> List<u8> {
  little = @is_header_little
  has_1001 = @extra_micros is not none
  blockettes = 1 + [has_1001, @blockette_100 is not none].count(is_there => is_there)
  last_link = @blockette_100 else 0
  data_offset = @data_offset else @first_blockette + 16

  var out = concat(["000001{@quality} {@station}{@location}{@channel}XX"])
  out += number(@year, 2, little) + number(@day, 2, little)
  out.extend([u8(@hour + @second / 3600), u8(@second / 60 % 60), u8(@second % 60), 0])
  for field in [Int(@ticks), @samples.size, @factor, @multiplier] {
    out += number(field, 2, little)
  }

  out.extend([if @is_applied { 2 } else { 0 }, 0, 0, u8(blockettes)])
  out += number(@correction, 4, little)
  out += number(data_offset, 2, little) + number(@first_blockette, 2, little)

  out.grow_to(@first_blockette, @padding)
  out += number(1000, 2, little)
    + number(if has_1001 { @first_blockette + 8 } else { last_link }, 2, little)
  out.extend([@encoding, if @are_samples_little { 0 } else { 1 }, @size_exponent, 0])
  if @extra_micros is some(micros) {
    out += number(1001, 2, little) + number(last_link, 2, little)
    out.extend([100, u8.wrap(micros), 0, 0])
  }

  if @blockette_100 is some(at) {
    out.grow_to(at, @padding)
    out += number(100, 2, little) + List.filled(10, u8(0))
  }

  out.grow_to(data_offset, @padding)
  width = if @encoding == 1 { 2 } else { 4 }
  for sample in @samples { out += number(sample, width, @are_samples_little) }
  out.grow_to(1 << Int(@size_exponent), @padding)
  out
}

// Returns a spacious record whose padding completes the chain of a header that starts `lead` bytes
// before it. A link counts from its own header, so that chain's last blockette is that much sooner.
pub fn Plan.bytes_ending_chain_from(self, lead: Int) -> List<u8> {
  own = @blockette_100 else panic("the plan is a spacious one")
  var bytes = @bytes()
  bytes.store_be32(own - lead, 0)  // a type that's skipped, and no link
  bytes
}

pub fn file_of(plans: [Plan]) -> List<u8> { plans.flat_map(plan => plan.bytes()) }

// Returns the span of `count` samples, at a rate of so many `samples` in so many `seconds`.
pub fn exact_span(start_micros: Int, count: Int, samples: Int, seconds: Int = 1) -> Span {
  spans.span_of(start_micros, count, Rate { samples, seconds }) else panic("the span ends in range")
}

// Most tests only need a start in milliseconds, and a rate in whole hertz.
pub fn span(start_ms: Int, count: Int, hertz: Int = 1) -> Span {
  exact_span(start_ms * 1000, count, hertz)
}

// Returns a span with one sample every ten seconds.
pub fn slow_span(start_ms: Int, count: Int) -> Span {
  exact_span(start_ms * 1000, count, samples: 1, seconds: 10)
}

// Returns a tolerance of so many units, or for none, the default.
pub fn tolerance_in(unit: Duration, count: Int?) -> Tolerance {
  if count is some(given) { :fixed(given * unit) } else { :half_period }
}
