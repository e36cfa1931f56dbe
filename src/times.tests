const midnight = Stamp { year: 2024, day: 1, hour: 0, minute: 0, second: 0, ticks: 0 }

fn shown(stamp: Stamp) -> Text { time_text(stamp.micros() else return "no such time") }

test "a stamp counts days from the start of its year" {
  expect Stamp { ..midnight, year: 1970 }.micros() == 0
  expect shown(Stamp { year: 2024, day: 60, hour: 1, minute: 2, second: 3, ticks: 4567 })
    == "2024-02-29T01:02:03.456700Z"
  expect shown(Stamp { ..midnight, year: 2023, day: 60 }) == "2023-03-01T00:00:00.000000Z"
  expect shown(Stamp { ..midnight, year: 2000, day: 366 }) == "2000-12-31T00:00:00.000000Z"
  expect shown(Stamp { ..midnight, year: 1964, day: 88, ticks: 1 }) == "1964-03-28T00:00:00.000100Z"
}

test "a leap second counts as the next minute's first" {
  expect shown(Stamp { year: 2016, day: 366, hour: 23, minute: 59, second: 60, ticks: 5000 })
    == "2017-01-01T00:00:00.500000Z"
}

test "an impossible stamp is refused" {
  stamp = each(
    Stamp { ..midnight, year: 10_000 },
    Stamp { ..midnight, day: 0 },
    Stamp { ..midnight, day: 367 },
    Stamp { ..midnight, year: 1900, day: 366 },
    Stamp { ..midnight, hour: 24 },
    Stamp { ..midnight, minute: 60 },
    Stamp { ..midnight, second: 61 },
    Stamp { ..midnight, ticks: 10_000 },
  )
  expect stamp.micros() is none
}

test "the correction is added only if it hasn't been applied" {
  expect corrected_start(0, Correction { ticks: 25, is_applied: false }, 0) == 2500
  expect corrected_start(0, Correction { ticks: -25, is_applied: false }, 0) == -2500
  expect corrected_start(0, Correction { ticks: 25, is_applied: true }, 0) == 0
}

test "blockette 1001's microseconds are added whatever the flag says" {
  expect corrected_start(0, Correction { ticks: 25, is_applied: false }, -7) == 2493
  expect corrected_start(0, Correction { ticks: 25, is_applied: true }, -7) == -7
}

test "every time can be shown" (micros: Micros) { expect time_text(micros).size == 27 }

expect seconds_text(1_500_000) == "1.500000s"
expect seconds_text(-20) == "-0.000020s"
