import random
import ./bursts { Burst, draw_fixed, draw_hertz, units_per_micro }
import ./made_up { exact_span, slow_span, span, tolerance_in }

// Returns the missing pieces of a window. All the times are in milliseconds.
fn holes(
  spans: [Span],
  start: Int,
  end: Int,
  tolerance: Tolerance = :half_period,
) -> List<(Int, Int)> {
  missing(spans, Interval { start: start * 1000, end: end * 1000 }, tolerance)
    .map(piece => (piece.start / 1000, piece.end / 1000))
}

test "the edges and the gaps are missing, and overlapped time isn't" {
  expect holes([span(30_000, 10), span(5000, 10), span(10_000, 10)], 0, 60_000)
    == [(0, 5000), (20_000, 30_000), (40_000, 60_000)]
  expect holes([span(-5000, 100)], 0, 60_000) == []
}

test "with no record inside it, the whole window is missing, whatever the tolerance" {
  outside = each(List<Span>(), [span(-10_000, 10), span(100, 10)])
  expect holes(outside, 0, 100, each(:half_period, :fixed(1h))) == [(0, 100)]
}

test "a record outside the window doesn't turn an edge into a gap" {
  expect holes([span(-10_000, 10), span(800, 10)], 0, 10_000) == []
}

test "the start is missing if it's more than the tolerance, and at least a period" {
  tolerance = each(Tolerance.half_period, :fixed(0s), :fixed(999ms))
  expect holes([span(999, 10)], 0, 10_000, tolerance) == []
  expect holes([span(1000, 10)], 0, 10_000, tolerance) == [(0, 1000)]
  expect holes([span(2000, 10)], 0, 10_000, :fixed(2s)) == []
  expect holes([span(2001, 10)], 0, 10_000, :fixed(2s)) == [(0, 2001)]
}

test "the end is missing if it's more than the tolerance" {
  (tolerance, limit) = each((Tolerance.half_period, 10_500), (:fixed(0s), 10_000))
  expect holes([span(0, 10)], 0, limit, tolerance) == []
  expect holes([span(0, 10)], 0, limit + 1, tolerance) == [(10_000, limit + 1)]
}

test "an edge is judged by the record there, or the fastest of those that tie" {
  expect holes([slow_span(2000, 1), span(2000, 10)], 0, 14_000) == [(0, 2000), (12_000, 14_000)]
  expect holes([slow_span(2000, 1), span(3000, 8)], 0, 14_000) == []
}

test "a fraction of a microsecond puts a record inside the window" {
  third = span(0, 1, hertz: 3)
  expect missing([third], Interval { start: 333_333, end: 333_335 }, :half_period) == []
  expect missing([third], Interval { start: 333_334, end: 333_335 }, :half_period).size == 1
}

test "a repeat doesn't make a gap, even where it would in a timeline" {
  once = [slow_span(0, 1), span(1000, 5), span(6000, 5), slow_span(12_000, 1)]
  twice = once[..] + [span(6000, 5)]
  expect gaps_of(timeline.timeline(twice, :half_period)).size == 1
  expect holes(once, 0, 22_000) == [] and holes(twice, 0, 22_000) == []
}

test "the share is rounded down, so a missing microsecond keeps even centuries under 100%" {
  long = exact_span(0, 100, samples: 1, seconds: 1 << 30)
  (extra, share) = each((0, "100.000"), (1, "99.999"))
  found = measure([long], Interval { start: 0, end: long.end + extra }, :fixed(0s))
  expect found.covered == long.end and "{found.share}" == share
}

// Returns the missing pieces, as README.md lists them under "What counts as missing".
fn model(bursts: [Burst], start: Int, end: Int, fixed: Int?) -> List<Interval> {
  inside = Set.of(bursts)
    .keys()
    .filter(burst => { burst.start < end and burst.end() > start * units_per_micro })

  first = inside.min_by(burst => (burst.start, -burst.hertz)) else return [Interval { start, end }]
  last = inside.max_by(burst => (burst.end(), burst.hertz)) else panic("there's a first")

  var pieces = List<Interval>()
  before = (first.start - start) * units_per_micro
  if before > first.allowed(fixed) and before >= first.period() {
    pieces.push(Interval { start, end: first.start })
  }

  if end * units_per_micro - last.end() > last.allowed(fixed) {
    pieces.push(Interval { start: last.end().floor_div(units_per_micro), end })
  }

  // The timeline has models of its own.
  for entry in timeline.timeline(inside.map(burst => burst.to_span()), tolerance_in(1us, fixed)) {
    gap = entry.fault else continue
    if gap.kind is :gap { pieces.push(Interval { start: gap.start, end: gap.end }) }
  }

  pieces.sorted_by(piece => piece.start)
}

test "it agrees with the model, however the records are repeated and ordered" (seed: u32) {
  var rng = random.new(seed)
  for _ in 0..100 {
    fixed = draw_fixed(edit rng)
    bursts = List.filled_by(rng.below(8), _ => {
      Burst { start: rng.below(60) - 30, count: 1 + rng.below(3), hertz: draw_hertz(edit rng) }
    })

    start = rng.below(60) - 40
    end = start + 1 + rng.below(80)
    var given = bursts.flat_map(burst => List.filled(1 + rng.below(3), burst.to_span()))
    rng.shuffle(edit given)

    found = missing(given, Interval { start, end }, tolerance_in(1us, fixed))
    expect found == model(bursts, start, end, fixed)
    for record in given {
      for index in 0..record.count {
        expect not found.any(piece => piece.start <= record.sample_time(index) < piece.end)
      }
    }
  }
}
