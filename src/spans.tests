import ./made_up { exact_span }

test "each pairing of signs gives the rate that SEED defines" {
  expect rate_of(33, 10) == Rate { samples: 330, seconds: 1 }
  expect rate_of(3306, -10) == Rate { samples: 1653, seconds: 5 }
  expect rate_of(-60, 1) == Rate { samples: 1, seconds: 60 }
  expect rate_of(-10, -6) == Rate { samples: 1, seconds: 60 }
  expect rate_of(-32_768, -32_768) == Rate { samples: 1, seconds: 1 << 30 }
  expect rate_of(20, 0) == rate_of(20, 1)
  expect rate_of(0, 1) is none
}

expect rate_of(32_760, -819) == rate_of(40, 1)
expect "{Rate { samples: 40, seconds: 1 }} {Rate { samples: 1, seconds: 10 }}" == "40Hz 1/10Hz"

test "sample times don't drift when the period isn't a whole number of microseconds" {
  thirds = exact_span(0, 30_001, 3)
  expect [0, 1, 2, 30_000].map(index => thirds.sample_time(index))
    == [0, 333_333, 666_666, 10_000_000_000]
}

test "a span that would end after the year 9999 is refused" {
  expect span_of(0, 65_535, Rate { samples: 1, seconds: 1 << 30 }) is none
}

test "missing by exactly the tolerance is on time, and a microsecond more isn't" {
  second = exact_span(0, 100, 100)
  (tolerance, limit) = each((Tolerance.half_period, 5000), (:fixed(2ms), 2000), (:fixed(0s), 0))
  expect second.judge(1_000_000 + limit, tolerance) == :on_time
  expect second.judge(1_000_000 - limit, tolerance) == :on_time
  expect second.judge(1_000_001 + limit, tolerance) == :late
  expect second.judge(999_999 - limit, tolerance) == :early
}

test "a fraction of a microsecond counts" {
  third = exact_span(0, 1, 3)
  expect third.judge(333_333, :fixed(0s)) == :early
  expect third.judge(333_334, :fixed(0s)) == :late
  expect third.judge(333_332, :fixed(1us)) == :early
  expect third.judge(333_334, :fixed(1us)) == :on_time
  expect exact_span(333_332, 1, 1_000_000).ends_before(third)
  expect not third.ends_before(exact_span(0, 2, 6))
}
