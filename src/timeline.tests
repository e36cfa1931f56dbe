import random
import ./bursts { Burst, draw_fixed, draw_hertz, units_per_micro }
import ./made_up { slow_span, span, tolerance_in }

// Returns each gap and overlap, with its times in milliseconds.
fn breaks(spans: [Span], tolerance: Tolerance = :half_period) -> List<(BreakKind, Int, Int)> {
  timeline(spans, tolerance)
    .filter_map(entry => entry.fault)
    .map(fault => (fault.kind, fault.start / 1000, fault.end / 1000))
}

test "a late start is a gap, and an early one is an overlap" {
  expect breaks([]) == []
  expect breaks([span(0, 10), span(11_000, 10)]) == [(:gap, 10_000, 11_000)]
  expect breaks([span(0, 10), span(9000, 10)]) == [(:overlap, 9000, 10_000)]
  expect breaks([span(0, 10), span(each(9000, 11_000), 10)], :fixed(1s)) == []
}

test "a record inside a longer one is an overlap, and leaves no gap behind it" {
  expect breaks([span(0, 100), span(10_000, 5), span(100_000, 20, hertz: 2)])
    == [(:overlap, 10_000, 15_000)]
}

test "a file that's given twice is one overlap" {
  file = [span(0, 10), span(10_000, 10), span(20_000, 10)]
  expect breaks(file[..] + file[..]) == [(:overlap, 0, 30_000)]
}

test "an overlap doesn't run on through records that are shorter than the tolerance" {
  hour = List.filled_by(3600, second => span(second * 1000, 1))
  expect breaks(hour + [span(100_000, 10)], :fixed(1s)) == [(:overlap, 101_000, 110_000)]
}

test "a change of rate doesn't hide a gap, and isn't one" {
  expect breaks([span(0, 10), span(12_000, 4, hertz: 2)]) == [(:gap, 10_000, 12_000)]
  expect breaks([span(0, 10), span(10_000, 2, hertz: 2), span(11_000, 10)], :fixed(2s)) == []
}

test "a slow record's tolerance doesn't hide an overlap between fast ones" {
  slow = slow_span(0, 1)
  fast = span(6000, 100, hertz: 100)
  expect breaks([slow, fast]) == []
  expect breaks([slow, fast, fast]) == [(:overlap, 6000, 7000)]
}

test "where records overlap, a start that continues a slower stretch isn't a gap" {
  (slow, next) = (slow_span(0, 1), slow_span(12_000, 1))
  expect breaks([slow, span(1000, 1000, hertz: 100), next]) == [(:overlap, 1000, 11_000)]
}

test "a miss of under a microsecond has a length" {
  entries = timeline([span(0, 1, hertz: 3000), span(0, 1, hertz: 3000)], :fixed(0s))
  expect entries[1].fault == Break { kind: :overlap, start: 0, end: 333, micros: 334 }
}

// The model's records lie on a small grid of seconds, so that they often meet.
type Second = Int where 0 <= it <= 30
type Length = Int where 1 <= it <= 8
type Slack = Int where 0 <= it <= 3
data Sketch { start: Second, length: Length, is_fast: Bool }

fn Sketch.end(self) -> Int { @start + @length }

fn Sketch.to_span(self) -> Span {
  hertz = if @is_fast { 2 } else { 1 }
  span(@start * 1000, @length * hertz, hertz)
}

test "it agrees with judging each record by all that start before it" (
  sketches: List<Sketch>,
  slack: Slack,
) {
  in_order = sketches.sorted_by(sketch => (sketch.start, sketch.to_span().count, sketch.is_fast))
  var gaps = List<(BreakKind, Int, Int)>(), has_overlap = false
  for index, sketch in in_order {
    expected = in_order[..index].map(earlier => earlier.end()).max() else continue
    if sketch.start - expected > slack { gaps.push((:gap, expected * 1000, sketch.start * 1000)) }
    if expected - sketch.start > slack { has_overlap = true }
  }

  found = breaks(sketches.map(sketch => sketch.to_span()), :fixed(slack * 1s))
  expect found.filter(fault => fault.0 is :gap) == gaps
  expect found.any(fault => fault.0 is :overlap) == has_overlap
}

test "with no tolerance, a second that's recorded n times is in n - 1 overlaps" (
  sketches: List<Sketch>,
) {
  found = breaks(sketches.map(sketch => sketch.to_span()), :fixed(0s))
  for second in 0..40 {
    copies = sketches.count(sketch => sketch.start <= second < sketch.end())
    overlaps =
      found.count(((kind, start, end)) => kind is :overlap and start <= second * 1000 < end)
    expect overlaps == max(copies - 1, 0)
  }
}

test "at one rate and any tolerance, an overlap starts and ends where two records have data" (
  run: List<Length>,
  others: List<(Second, Length)>,
  slack: Slack,
) {
  var sketches = others.map(((start, length)) => Sketch { start, length, is_fast: false })
  for index, length in run {
    start = Second.of(run[..index].sum(each => Int(each))) else break
    sketches.push(Sketch { start, length, is_fast: false })
  }

  for (kind, start, end) in breaks(sketches.map(sketch => sketch.to_span()), :fixed(slack * 1s)) {
    if kind is :gap { continue }
    expect sketches.count(sketch => sketch.start <= start / 1000 < sketch.end()) >= 2
    expect sketches.count(sketch => sketch.start < end / 1000 <= sketch.end()) >= 2
  }
}

test "the order of the records makes no difference" (
  sketches: List<Sketch>,
  seed: u32,
  slack: Slack?,
) {
  tolerance = tolerance_in(1s, slack)
  spans = sketches.map(sketch => sketch.to_span())
  var shuffled = copy spans, rng = random.new(seed)
  rng.shuffle(edit shuffled)
  expect timeline(shuffled, tolerance) == timeline(spans, tolerance)
}

// The second model has the default tolerance too, at rates whose periods aren't all whole numbers
// of microseconds.

// Says how a record that starts at `next` follows this one. `fixed` is in microseconds.
fn Burst.miss(self, next: Int, fixed: Int?) -> BreakKind? {
  allowed = @allowed(fixed)
  late_by = next * units_per_micro - @end()
  if late_by > allowed { :gap } else if -late_by > allowed { :overlap } else { none }
}

fn check_against_model(bursts: [Burst], fixed: Int?) {
  entries = timeline(bursts.map(burst => burst.to_span()), tolerance_in(1us, fixed))
  faults = entries.filter_map(entry => entry.fault)
  gaps = faults.filter(fault => fault.kind is :gap)

  in_order = bursts.sorted_by(burst => (burst.start, burst.count, burst.hertz))
  var has_overlap = false
  for index, burst in in_order {
    if in_order[..index].any(earlier => earlier.miss(burst.start, fixed) == :overlap) {
      has_overlap = true
    }
  }

  expect faults.any(fault => fault.kind is :overlap) == has_overlap

  // Where overlapping records have different tolerances, a start can be late for the one that ends
  // last and still continue another. Such a gap may be left out, and no other may.
  var possible = List<Break>()
  for index, burst in in_order {
    earlier = in_order[..index]
    furthest = earlier.min_by(other => -other.end()) else continue
    (start, end) = (furthest.end_micros(), burst.start)
    gap = Break { kind: :gap, start, end, micros: end - start }
    judges = if has_overlap {
      earlier.filter(other => other.end() == furthest.end())
    } else {
      [furthest]
    }

    if judges.any(other => other.miss(end, fixed) == :gap) {
      possible.push(gap)
      if not has_overlap or earlier.all(other => other.miss(end, fixed) == :gap) {
        expect gaps.has(gap)
      }
    }
  }

  expect gaps == possible.filter(gap => gaps.has(gap))

  if not has_overlap {
    found = entries.map(entry => entry.stretch)
    expect found.map(stretch => (Int(stretch.start), Int(stretch.last.end), Int(stretch.records)))
      == model_stretches(in_order, fixed)
  }
}

// Returns each stretch's start, end and number of records, if no records overlap.
fn model_stretches(in_order: [Burst], fixed: Int?) -> List<(Int, Int, Int)> {
  var found = List<(Int, Int, Int)>(), first = 0
  for next in 1..=in_order.size {
    last = in_order[first..next].max_by(burst => burst.end()) else panic("first is before next")
    if in_order.get(next) is some(burst)
        and burst.hertz == last.hertz
        and last.miss(burst.start, fixed) is none {
      continue
    }

    found.push((in_order[first].start, last.end_micros(), next - first))
    first = next
  }

  found
}

test "it agrees with the model at any tolerance and mix of rates" (seed: u32) {
  var rng = random.new(seed)
  for _ in 0..100 {
    fixed = draw_fixed(edit rng)

    // Each record starts near the end of an earlier one, and some start before 1970.
    var bursts: List<Burst> = [Burst { start: -30, count: 1, hertz: draw_hertz(edit rng) }]
    for _ in 0..rng.below(8) {
      near = bursts[if rng.below(4) == 0 { rng.below(bursts.size) } else { bursts.size - 1 }]
      reach = (fixed else near.period() / 2 / units_per_micro) + 1
      bursts.push(Burst {
        start: near.end_micros() - reach + rng.below(2 * reach + 2),
        count: 1 + rng.below(4),
        hertz: if rng.below(2) == 0 { near.hertz } else { draw_hertz(edit rng) },
      })
    }

    rng.shuffle(edit bursts)
    check_against_model(bursts, fixed)
  }
}
