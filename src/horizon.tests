fn date(text: Str) -> Date { Date.parse(text) else panic("a test has a bad date") }

test "the calendar covers whole years from its first day" {
  horizon = Horizon.of(date("2027-01-08"), 2) else panic("it's in range")
  expect horizon.date(horizon.start()) == date("2027-01-08")
  expect horizon.date(horizon.end() - 1) == date("2029-01-07")
  expect horizon.end() - horizon.start() == 365 + 366
  expect not horizon.covers(horizon.start() - 1) and not horizon.covers(horizon.end())
}

expect Horizon.of(date("2027-01-08"), each(0, -1, 7950, Int.max_value())) is none
expect Horizon.of(date("0030-01-01"), 1) is none
