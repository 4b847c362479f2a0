// The days on which conditions are evaluated: those that the calendar covers, and a margin on each
// side of them, which shows whether a change is part of a rhythm.
import time { Date }

// The longest that a rule of dates and weekdays can stay quiet is 14,609 days, from one 29 February
// to the next that falls on the same weekday. A margin is longer than that.
pub const margin_days = 15_000

// A day's position among the evaluated days. Day 0 begins the earlier margin.
pub type Day = Size

// The day numbers of 2 January of the year 1 and of 31 December 9999, as Python has no other years.
const earliest_day_number = -719_161
const latest_day_number = 2_932_896

pub type Horizon { pub readonly first_day_number: Int, pub readonly size: Size }
  claim earliest_day_number <= @first_day_number <= latest_day_number - @size + 1
  claim @size > 2 * margin_days

// Returns none if the margins would reach outside the years that Python has.
pub fn Horizon.of(start: Date, years: Int) -> Horizon? {
  // The calendar covers just the years that were asked about.
  claim if result is some(horizon) {
    horizon.first_day_number + horizon.start() == start.day_number()
      and start.plus_months(years * 12) is some(after)
      and horizon.first_day_number + horizon.end() == after.day_number()
  }

  end = try start.plus_months(try years.checked_mul(12))
  first_day_number = start.day_number() - margin_days
  size = end.day_number() + margin_days - first_day_number
  if size <= 2 * margin_days { return none }
  if not earliest_day_number <= first_day_number <= latest_day_number - size + 1 { return none }
  Horizon { first_day_number, size }
}

// The first day that the calendar covers.
pub fn Horizon.start(self) -> Day { margin_days }

// The day after the last that the calendar covers.
pub fn Horizon.end(self) -> Day { @size - margin_days }

pub fn Horizon.covers(self, day: Day) -> Bool { @start() <= day < @end() }

pub fn Horizon.date(self, day: Day) -> Date {
  require day < @size

  // Days follow the Gregorian calendar, leap days included.
  claim result == time.date_of_epoch_day(@first_day_number + day)

  Date.from_day_number(@first_day_number + day)
}
