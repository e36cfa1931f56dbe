import random
import ./made_up { span }

// Returns each gap and overlap, with its times in milliseconds.
fn breaks(spans: [Span], tolerance: Tolerance = :half_period) -> List<(BreakKind, Int, Int)> {
  timeline(spans, tolerance)
    .filter_map(entry => entry.fault)
    .map(fault => (fault.kind, fault.start / 1000, fault.end / 1000))
}

test "a late start is a gap, and an early one is an overlap" {
  expect breaks([]) == []
  expect breaks([span(0, 10), span(11_000, 10)]) == [(:gap, 10_000, 11_000)]
  expect breaks([span(0, 10), span(9000, 10)]) == [(:overlap, 9000, 10_000)]
  expect breaks([span(0, 10), span(each(9000, 11_000), 10)], :fixed(1s)) == []
}

test "a record inside a longer one is an overlap, and leaves no gap behind it" {
  expect breaks([span(0, 100), span(10_000, 5), span(100_000, 20, hertz: 2)])
    == [(:overlap, 10_000, 15_000)]
}

test "a file that's given twice is one overlap" {
  file = [span(0, 10), span(10_000, 10), span(20_000, 10)]
  expect breaks(file[..] + file[..]) == [(:overlap, 0, 30_000)]
}

test "a change of rate doesn't hide a gap, and isn't one" {
  expect breaks([span(0, 10), span(12_000, 4, hertz: 2)]) == [(:gap, 10_000, 12_000)]
  expect breaks([span(0, 10), span(10_000, 2, hertz: 2), span(11_000, 10)], :fixed(2s)) == []
}

test "a miss of under a microsecond has a length" {
  entries = timeline([span(0, 1, hertz: 3000), span(0, 1, hertz: 3000)], :fixed(0s))
  expect entries[1].fault == Break { kind: :overlap, start: 0, end: 333, micros: 334 }
}

// The model's records lie on a small grid of seconds, so that they often meet.
type Second = Int where 0 <= it <= 30
type Length = Int where 1 <= it <= 8
type Slack = Int where 0 <= it <= 3
data Sketch { start: Second, length: Length, is_fast: Bool }

fn Sketch.end(self) -> Int { @start + @length }

fn Sketch.to_span(self) -> Span {
  hertz = if @is_fast { 2 } else { 1 }
  span(@start * 1000, @length * hertz, hertz)
}

test "it agrees with judging each record by all that start before it" (
  sketches: List<Sketch>,
  slack: Slack,
) {
  in_order = sketches.sorted_by(sketch => (sketch.start, sketch.to_span().count, sketch.is_fast))
  var gaps = List<(BreakKind, Int, Int)>(), has_overlap = false
  for index, sketch in in_order {
    expected = in_order[..index].map(earlier => earlier.end()).max() else continue
    if sketch.start - expected > slack { gaps.push((:gap, expected * 1000, sketch.start * 1000)) }
    if expected - sketch.start > slack { has_overlap = true }
  }

  found = breaks(sketches.map(sketch => sketch.to_span()), :fixed(slack * 1s))
  expect found.filter(fault => fault.0 is :gap) == gaps
  expect found.any(fault => fault.0 is :overlap) == has_overlap
}

test "with no tolerance, a second that's recorded n times is in n - 1 overlaps" (
  sketches: List<Sketch>,
) {
  found = breaks(sketches.map(sketch => sketch.to_span()), :fixed(0s))
  for second in 0..40 {
    copies = sketches.count(sketch => sketch.start <= second < sketch.end())
    overlaps =
      found.count(((kind, start, end)) => kind is :overlap and start <= second * 1000 < end)
    expect overlaps == max(copies - 1, 0)
  }
}

test "the order of the records makes no difference" (
  sketches: List<Sketch>,
  seed: u32,
  slack: Slack?,
) {
  tolerance: Tolerance = if slack is some(seconds) { :fixed(seconds * 1s) } else { :half_period }
  spans = sketches.map(sketch => sketch.to_span())
  var shuffled = copy spans, rng = random.new(seed)
  rng.shuffle(edit shuffled)
  expect timeline(shuffled, tolerance) == timeline(spans, tolerance)
}
