import ./timeline { date, timeline_of }

test "each rhythm has its name" {
  expect of(timeline_of(today => today.weekday() >= 6)) == :weekly
  expect of(timeline_of(today => today.day_number() % 14 < 7)) == :every_days(14)
  expect of(timeline_of(today => today.day is 1 | 15)) == :monthly
  expect of(timeline_of(today => today.day <= 7 and today.weekday() == 1)) == :monthly
  expect of(timeline_of(today => today.month == 12)) == :yearly
  expect of(timeline_of(today => today.month == 7 and today.weekday() == 7)) == :yearly
  expect of(timeline_of(today => today.month == 2 and today.day == 29)) == :every_few_years
}

test "a condition that settles has no rhythm" {
  expect of(timeline_of(_ => true)) is none
  expect of(timeline_of(today => today.year > 2060)) is none
  expect of(timeline_of(today => today.weekday() == 7 and today.year < 2030)) is none
}

test "the rhythm that outlasts a table is the one that's named" {
  christmas = date("2028-12-25")
  expect of(timeline_of(today => today.weekday() >= 6 or today == christmas)) == :weekly
}
