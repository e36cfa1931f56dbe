import ./made_up { Plan }

const noon = 1_709_294_400_000_000

// Returns the time and value of each of a record's samples.
fn decode(bytes: [u8]) -> List<(Int, i32)> {
  :samples(samples) = read_record(bytes).content else return []
  List.filled_by(samples.span.count, i => (Int(samples.span.sample_time(i)), samples.value(i)))
}

test "samples keep their sign and their extremes" {
  (encoding, low, high) =
    each((u8(1), i32(-32_768), i32(32_767)), (3, -2_147_483_648, 2_147_483_647))
  plan = Plan { encoding, samples: [low, -1, high] }
  expect decode(each(plan, plan.little()).bytes())
    == [(noon, low), (noon + 1_000_000, -1), (noon + 2_000_000, high)]
}

type Ticks = u16 where it <= 9999

test "every mix of byte orders gives the samples and times that were written" (
  values: [i32; 5],
  is_short: Bool,
  ticks: Ticks,
  correction: i32,
  is_applied: Bool,
  extra_micros: i8?,
) {
  samples = values.map(value => if is_short { i32(i16.wrap(value)) } else { value })
  plan = Plan {
    samples,
    encoding: if is_short { 1 } else { 3 },
    factor: 40,
    ticks,
    correction,
    is_applied,
    extra_micros,
    is_header_little: each(false, true),
    are_samples_little: each(false, true),
  }

  var start = noon + Int(ticks) * 100 + Int(extra_micros else 0)
  if not is_applied { start += Int(correction) * 100 }
  expect decode(plan.bytes()) == List.filled_by(5, i => (start + i * 25_000, samples[i]))
}

test "both copies are read if the date exists in both orders, wherever the blockettes are" {
  first_blockette = each(48, 256, 257, 513, 1028, 12_288)
  plan = Plan { year: 2056, day: 1, first_blockette, size_exponent: 14, samples: [-7] }
  expect decode(each(plan, plan.little()).bytes()) == [(2_713_953_600_000_000, -7)]
}

test "a record without samples is empty, whatever its encoding" {
  bytes = Plan { samples: [], encoding: each(0, 3, 11), factor: 0 }.bytes()
  expect read_record(bytes).content is :empty
}

test "other encodings, and samples without a rate, are unsupported" {
  for encoding in 0..256 {
    if encoding is 1 | 3 { continue }
    bytes = Plan { encoding: u8(encoding) }.bytes()
    expect read_record(bytes).content is :unsupported(:encoding(code)) and code == encoding
  }

  expect read_record(Plan { factor: 0 }.bytes()).content is :unsupported(:no_sample_rate)
}

test "samples may fill their record, but not leave it or lie in a blockette" {
  var bytes = Plan { samples: List.filled(48, i32(7)) }.bytes() + Plan {}.bytes()
  expect decode(bytes).size == 48
  bytes.store_be16(44, each(0, 55, 65))
  expect decode(bytes) fails :samples_dont_fit
}

test "a record that's cut short anywhere is refused" {
  bytes = Plan { extra_micros: 5 }.bytes()
  for size in 8..bytes.size { expect decode(bytes[..size]) fails :cut_short }
}

test "times out of range are damage" {
  expect decode(Plan { day: 400 }.bytes()) fails :bad_time
  expect decode(Plan { year: 0, day: 1, correction: -2_000_000_000 }.bytes()) fails :bad_time
  expect decode(
    Plan { year: 9990, factor: -32_768, multiplier: -32_768 }.bytes()
  ) fails :ends_too_late
}
