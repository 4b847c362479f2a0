// What a condition gives on each day, and which of its changes happen only once.
import ./horizon { Day, Horizon, margin_days }

// All that a condition gives in the course of one day.
pub data Outcome {
  is_true: Bool = false,
  is_false: Bool = false,
  is_unknown: Bool = false,
  raises: Bool = false,
}

pub const always_true = Outcome { is_true: true }
pub const always_false = Outcome { is_false: true }

pub fn Outcome.may_be_true(self) -> Bool { @is_true or @is_unknown }

pub fn Outcome.varies_within_the_day(self) -> Bool {
  (@is_true and @is_false) or (@is_unknown and (@is_true or @is_false))
}

pub fn Outcome.union(self, other: Outcome) -> Outcome {
  Outcome {
    is_true: @is_true or other.is_true,
    is_false: @is_false or other.is_false,
    is_unknown: @is_unknown or other.is_unknown,
    raises: @raises or other.raises,
  }
}

pub data Timeline { horizon: Horizon, outcomes: List<Outcome> } where outcomes.size == horizon.size

// Only this module can make one, so whatever the calendar lists has come from `change_on`.
pub type Change {
  pub readonly day: Day,
  pub readonly before: Outcome,
  pub readonly after: Outcome,
  pub readonly until: Day?,  // The day of the next change, or none if this one is for good.
}
  claim @before != @after

// Whether the condition is less often true after this change.
pub fn Change.is_loss(self) -> Bool {
  if @before.is_true != @after.is_true {
    @before.is_true
  } else {
    @after.is_false and (not @before.is_false or not @after.is_unknown)
  }
}

pub fn Timeline.changes_on(self, day: Day) -> Bool {
  1 <= day < @outcomes.size and @outcomes[day] != @outcomes[day - 1]
}

// Returns the first day after `day` with another outcome, or the timeline's size if there's none.
fn Timeline.stretch_end(self, day: Day) -> Day {
  require day < @outcomes.size
  claim day < result <= @outcomes.size
  claim every later in day..result { @outcomes[later] == @outcomes[day] }
  claim result == @outcomes.size or @outcomes[result] != @outcomes[day]

  var end = day + 1
  while end < @outcomes.size and @outcomes[end] == @outcomes[day] { end += 1 }
  end
}

// Returns the first of the unbroken run of days, up to `day`, that have its outcome.
fn Timeline.stretch_start(self, day: Day) -> Day {
  require day < @outcomes.size
  claim result <= day
  claim every earlier in result..day { @outcomes[earlier] == @outcomes[day] }
  claim result == 0 or @outcomes[result - 1] != @outcomes[day]

  var start = day
  while start > 0 and @outcomes[start - 1] == @outcomes[day] { start -= 1 }
  start
}

pub fn Timeline.change_on(self, day: Day) -> Change? {
  // A change is a day that differs from the day before.
  claim (result is not none) == (1 <= day < @outcomes.size and @outcomes[day] != @outcomes[day - 1])
  claim if result is some(change) {
    change.day == day and change.before == @outcomes[day - 1] and change.after == @outcomes[day]
  }

  // It's for good just if no later day differs. Otherwise it lasts until the first that does.
  claim if result is some(change) and change.until is none {
    every later in day..@outcomes.size { @outcomes[later] == @outcomes[day] }
  }

  claim if result is some(change) and change.until is some(until) {
    day < until < @outcomes.size
      and @outcomes[until] != @outcomes[day]
      and every later in day..until { @outcomes[later] == @outcomes[day] }
  }

  if not @changes_on(day) { return none }
  end = @stretch_end(day)
  Change {
    day,
    before: @outcomes[day - 1],
    after: @outcomes[day],
    until: if end < @outcomes.size { end } else { none },
  }
}

// Lists the days with a change, in order.
pub fn Timeline.change_days(self) -> List<Day> {
  var days = List<Day>()
  for day in 1..@outcomes.size {
    if @changes_on(day) { days.push(day) }
  }

  days
}

// All that the condition gives on any day.
pub fn Timeline.overall(self) -> Outcome {
  var all = Outcome {}
  for outcome in @outcomes { all = all.union(outcome) }
  all
}

// Returns a timeline that's true up to this one's last true day, or its last unknown one if it has
// none. So a key that comes back under its cap, as a weekday does, hasn't passed it.
pub fn Timeline.without_gaps(self) -> Timeline {
  // An end stays on its day, and there's no other change while a true day is still to come.
  claim every day in 1..@outcomes.size {
    if runs_out(@outcomes, day) and @outcomes[day - 1].is_true { runs_out(result.outcomes, day) }
  }

  claim every day in 0..@outcomes.size {
    if @outcomes[day].is_true {
      every earlier in 0..=day { result.outcomes[earlier] == always_true }
    }
  }

  last = @outcomes.find_last_where(outcome => outcome.is_true)
    else @outcomes.find_last_where(outcome => outcome.is_unknown)
    else return self
  end = @outcomes[@outcomes.size - 1]
  Timeline {
    horizon: @horizon,
    outcomes: List.filled_by(@outcomes.size, day => if day <= last { always_true } else { end }),
  }
}

// Whether the condition still comes and goes after the calendar's last day.
pub fn Timeline.keeps_changing(self) -> Bool {
  // A weekly rule that changes at all goes on doing so.
  claim every day in 1..@outcomes.size {
    if repeats_weekly(@outcomes) and @outcomes[day] != @outcomes[day - 1] { result }
  }

  next = @stretch_end(@horizon.end())
  next < @outcomes.size and @stretch_end(next) < @outcomes.size
}

// Whether the condition is true for a year on end, and not as a part of a rhythm.
pub fn Timeline.is_ever_true_for_long(self) -> Bool {
  not @keeps_changing() and ([Day(0)] + @change_days()).any(day => {
    @outcomes[day] == always_true and @stretch_end(day) - day >= 365
  })
}

// Whether the condition changes, and is back to what it was for good within a year.
pub fn Timeline.changes_briefly(self) -> Bool {
  // So neither a row that switches for good nor a weekly one is merged into a table.
  claim if result {
    @outcomes[@outcomes.size - 1] == @outcomes[0] and not repeats_weekly(@outcomes)
  }

  last = @outcomes.size - 1
  (start, end) = (@stretch_end(0), @stretch_start(last))
  start < end < start + 365 and @outcomes[last] == @outcomes[0]
}

// Whether the condition had been the same for longer than any rhythm pauses.
pub fn Timeline.is_quiet_before(self, day: Day) -> Bool {
  require 1 <= day < @outcomes.size
  claim if repeats_weekly(@outcomes) and @outcomes[day] != @outcomes[day - 1] { not result }

  day - @stretch_start(day - 1) >= margin_days
}

// Whether the days from `start` up to `end` include a whole year from 1 January to 31 December.
// Their number alone won't do, since more than a year can pass from one Easter to the next.
// Each day is first moved by `days_ahead`.
fn Timeline.spans_a_year(self, start: Day, end: Day, days_ahead: Int) -> Bool {
  require 1 <= start < end <= @outcomes.size

  if end - start < 365 { return false }
  if end == @outcomes.size { return true }
  @horizon.date(start - 1).plus_days(days_ahead) is some(before)
    and @horizon.date(end).plus_days(days_ahead) is some(after)
    and after.year > before.year + 1
}

// Whether the condition stays as it is on this day for longer than any rhythm pauses.
pub fn Timeline.is_for_good(self, day: Day) -> Bool {
  require day < @outcomes.size
  claim if switches_for_good(@outcomes, day) { result }

  @stretch_end(day) - day >= margin_days
}

// A change is lasting if a long quiet follows it. So is one that holds for a whole year, as where a
// table skips one, unless the condition keeps on changing.
pub fn Timeline.is_lasting(self, day: Day, days_ahead: Int = 0) -> Bool {
  require 1 <= day < @outcomes.size
  claim if repeats_weekly(@outcomes) and @outcomes[day] != @outcomes[day - 1] { not result }

  @is_for_good(day) or (@spans_a_year(day, @stretch_end(day), days_ahead) and not @keeps_changing())
}

pub fn Timeline.is_one_time(self, day: Day) -> Bool {
  claim if result {
    1 <= day < @outcomes.size and @outcomes[day] != @outcomes[day - 1]
  }

  // No switch for good is missed in the years that the calendar covers.
  claim if @horizon.covers(day)
      and @outcomes[day] != @outcomes[day - 1]
      and (every later in day..day + margin_days { @outcomes[later] == @outcomes[day] }) {
    result
  }

  // A rule that's the same every week is never taken for a one-time change.
  claim if repeats_weekly(@outcomes) { not result }

  if not @changes_on(day) { return false }
  @is_lasting(day) or @is_quiet_before(day)
}

pub spec fn repeats_weekly(outcomes: [Outcome]) -> Bool {
  every day in 7..outcomes.size { outcomes[day] == outcomes[day - 7] }
}

pub spec fn never_unknown(outcomes: [Outcome]) -> Bool {
  every outcome in outcomes { not outcome.is_unknown }
}

// Each day is true from start to end, or false.
pub spec fn whole_days(outcomes: [Outcome]) -> Bool {
  every outcome in outcomes { outcome == always_true or outcome == always_false }
}

// A day differs from the day before, neither raises, and the next 41 years are like it.
pub spec fn switches_for_good(outcomes: [Outcome], day: Int) -> Bool {
  1 <= day <= outcomes.size - margin_days
    and outcomes[day] != outcomes[day - 1]
    and not (outcomes[day].raises or outcomes[day - 1].raises)
    and every later in day..day + margin_days { outcomes[later] == outcomes[day] }
}

// A table has the day before, and isn't known to have any later day. Or it may have the day before,
// and lacks the later ones.
pub spec fn runs_out(outcomes: [Outcome], day: Int) -> Bool {
  switches_for_good(outcomes, day)
    and (outcomes[day - 1].is_true
      or (outcomes[day - 1] == Outcome { is_unknown: true } and outcomes[day].is_false))
    and not outcomes[day].is_true
    and every later in day..outcomes.size { outcomes[later] == outcomes[day] }
}

// The change is on a day that differs from the day before, and lasts just as long as it says.
pub spec fn describes(change: Change, outcomes: [Outcome]) -> Bool {
  until = change.until else outcomes.size
  1 <= change.day < until <= outcomes.size
    and change.before == outcomes[change.day - 1]
    and change.before != change.after
    and (every day in change.day..until { outcomes[day] == change.after })
    and (change.until is none or (until < outcomes.size and outcomes[until] != change.after))
}
