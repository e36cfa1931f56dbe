test "a time is a date's midnight, or has a time of day with up to six decimals" {
  (given, meant) = each(
    ("2024-02-29", "2024-02-29T00:00:00.000000Z"),
    ("2024-03-01T12:34:56", "2024-03-01T12:34:56.000000Z"),
    ("2024-03-01T12:34:56Z", "2024-03-01T12:34:56.000000Z"),
    ("1969-12-31T23:59:59.8", "1969-12-31T23:59:59.800000Z"),
    ("2024-03-01T12:34:56.00012Z", "2024-03-01T12:34:56.000120Z"),
    ("0000-01-01", "0000-01-01T00:00:00.000000Z"),
    ("9999-12-31T23:59:59.999999", "9999-12-31T23:59:59.999999Z"),
  )
  expect Time.read(given).map(found => "{found}") == meant
}

test "any other time is refused" {
  expect Time.read(each("", "2023-02-29", "2024-3-1", "2024-03-01Z", "2024-03-01 12:00:00")) is none
  clock = each(
    "",
    "Z",
    "12:00",
    "12:00.5",
    "1:00:00",
    "24:00:00",
    "12:60:00",
    "23:59:60",
    "12:00:+1",
    "12:00:00.",
    "12:00:00.Z",
    "12:00:00.1234560",
    "12:00:00.-1",
    "12:00:00,5",
    "12:00:00.5.5",
    "12:00:00z",
    "12:00:00ZZ",
    "12:00:00+00:00",
    "12:00:00 ",
    "12:00:00.é",
  )
  expect Time.read("2024-03-01T{clock}") is none
}

test "every time reads back as it's shown" (given: Time) { expect Time.read("{given}") == given }

test "a percentage is from 0 to 100, with up to three decimals" {
  (given, meant) =
    each(("0", 0), ("100", 100_000), ("100.000", 100_000), ("99.5", 99_500), ("0.001", 1))
  expect Percent.read(given)?.thousandths == meant
}

test "any other percentage is refused" {
  given = each("", ".", "5.", ".5", "-1", "+1", "100.001", "101", "9.9990", "1e1", "50%", "1.-1")
  expect Percent.read(given) is none
  expect Percent.read("9".repeat(30)) is none
}

test "every percentage reads back as it's shown" (given: Percent) {
  expect Percent.read("{given}") == given
}

test "a percentage is rounded to the nearest hundredth, with a half going up" {
  (thousandths, shown) = each(
    (0, "0.00"),
    (4, "0.00"),
    (5, "0.01"),
    (125, "0.13"),
    (9995, "10.00"),
    (33_333, "33.33"),
    (66_666, "66.67"),
    (99_984, "99.98"),
    (99_985, "99.99"),
  )
  expect Percent { thousandths }.rounded_text() == shown
}

test "only everything is shown as 100.00" {
  expect everything.rounded_text() == "100.00"
  expect Percent { thousandths: each(99_994, 99_995, 99_999) }.rounded_text() == "99.99"
}
