import time { Date }

pub fn date(text: Str) -> Date { Date.parse(text) else panic("a test has a bad date") }

// Twenty years from 8 January 2027.
pub fn test_horizon() -> Horizon {
  Horizon.of(date("2027-01-08"), 20) else panic("it's in range")
}

pub fn timeline_of(rule: fn(Date) -> Bool) -> Timeline {
  horizon = test_horizon()
  outcomes = List.filled_by(horizon.size, day => {
    if rule(horizon.date(day)) { always_true } else { always_false }
  })

  Timeline { horizon, outcomes }
}

fn one_time_dates(rule: fn(Date) -> Bool) -> List<Text> {
  timeline = timeline_of(rule)
  timeline.change_days()
    .filter(day => timeline.horizon.covers(day) and timeline.is_one_time(day))
    .map(day => timeline.horizon.date(day).text())
}

test "a switch is dated by the first day that differs" {
  expect one_time_dates(today => today > date("2028-02-28")) == ["2028-02-29"]
  expect one_time_dates(today => today > date("2029-02-28")) == ["2029-03-01"]
}

test "a switch is found on the calendar's first and last days" {
  first = each("2027-01-08", "2047-01-07")
  expect one_time_dates(today => today >= date(first)) == [first]
}

test "a rhythm has no one-time change, however rare it is" {
  expect one_time_dates(today => today.weekday() >= 6).is_empty()
  expect one_time_dates(today => today.month == 12 and today.day == 25).is_empty()
  expect one_time_dates(today => today.year % 2 == 0).is_empty()

  weekday = each(1..8)
  expect one_time_dates(today => (today.month, today.day, today.weekday()) == (2, 29, weekday))
    .is_empty()
}

test "a rhythm that lasts one year has a start and an end" {
  expect one_time_dates(today => today.year == 2029 and today.weekday() >= 6)
    == ["2029-01-06", "2029-12-31"]
}

test "a skipped year is a one-time change, and a long wait for Easter isn't" {
  expect one_time_dates(today => today.year is 2027 | 2029)
    == ["2028-01-01", "2029-01-01", "2030-01-01"]

  easters = ["2026-04-05", "2027-03-28", "2028-04-16", "2029-04-01"].map(date)
  expect one_time_dates(today => easters.has(today)) == ["2029-04-02"]
}
