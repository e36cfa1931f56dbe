import ./made_up { span, tolerance_in }

// Returns each stretch's start and end in milliseconds, and its number of records.
fn joined(spans: [Span], tolerance: Tolerance = :half_period) -> List<(Int, Int, Int)> {
  join(spans, tolerance).map(each => (each.start / 1000, each.last.end / 1000, Int(each.records)))
}

test "records join when they're on time, in whatever order they come" {
  expect joined([]) == []
  expect joined([span(20_000, 10), span(0, 10), span(10_000, 10)]) == [(0, 30_000, 3)]
  expect joined([span(0, 10), span(10_501, 10)]) == [(0, 10_000, 1), (10_501, 20_501, 1)]
}

test "each record is judged by the one before, so small misses don't add up" {
  expect joined([span(0, 10), span(10_400, 10), span(20_800, 10)]) == [(0, 30_800, 3)]
}

test "a change of rate starts a new stretch" {
  expect joined([span(0, 10), span(10_000, 20, hertz: 2)]) == [(0, 10_000, 1), (10_000, 20_000, 1)]
}

test "repeated records make a stretch of their own" {
  whole = [span(0, 10), span(10_000, 10), span(20_000, 10), span(30_000, 10)]
  expect joined(whole[..] + whole[1..3]) == [(0, 40_000, 4), (10_000, 30_000, 2)]
}

test "a stretch isn't cut because one at another rate is due at the same time" {
  expect joined([
    span(0, 20, hertz: 2),
    span(10_000, 20, hertz: 2),
    span(5000, 5),
    span(10_000, 10),
  ]) == [(0, 20_000, 2), (5000, 20_000, 2)]
}

test "a short record within the tolerance doesn't pull the expected time back" {
  expect joined([span(0, 10), span(6000, 1), span(14_000, 10)], :fixed(5s)) == [(0, 24_000, 3)]
}

test "many copies of one record don't take quadratic time" {
  expect join(List.filled(50_000, span(0, 10)), :half_period).size == 50_000
}

type Seconds = Int where 1 <= it <= 4
type Slack = Int where 0 <= it <= 3
type Runs = List<List<Seconds>> where it.size <= 4

test "overlapping runs at different rates are each one stretch" (runs: Runs, slack: Slack?) {
  tolerance = tolerance_in(1s, slack)
  var records = List<Span>(), expected = List<(Int, Int, Int)>()
  for index, lengths in runs {
    // Each run begins well inside the first record of those before it.
    (start, hertz) = (index * 1000, [3, 1, 4, 2][index])
    records.push(span(start, 10 * hertz, hertz))
    var end = start + 10_000
    for seconds in lengths {
      records.push(span(end, seconds * hertz, hertz))
      end += seconds * 1000
    }

    expected.push((start, end, 1 + lengths.size))
  }

  expect joined(records, tolerance) == expected
}
