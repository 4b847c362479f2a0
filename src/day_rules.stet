// The calendar's rules for two odd sorts of day: one without an outcome, and a half day.
import ./horizon { Day, margin_days }
import ./timeline { Outcome, repeats_weekly }

// A date that doesn't exist, such as 29 February a year on, raises at a site of its own. Here it
// has no outcome, and its day counts as the day before does. Otherwise no switch would seem to last
// beyond the next leap year. The same goes for a day on which the script never gets there.
pub const no_outcome = Outcome {}

// Turns what a term gives on each day into what the calendar counts that day as.
pub fn apply(edit outcomes: [Outcome]) {
  finish_switches(edit outcomes)
  pass_over_days_without_outcome(edit outcomes)
  count_switches_from_their_day(edit outcomes)
}

// The days without an outcome that follow a switch at noon are past it, and no half days.
fn finish_switches(edit outcomes: [Outcome]) {
  var before = no_outcome, last: Day? = none
  for day in 0..outcomes.size {
    after = outcomes[day]
    if after == no_outcome { continue }
    if last is some(half) {
      if half + 1 < day and is_between(before, outcomes[half], after) {
        outcomes[half + 1..day].fill(after)
      }

      before = outcomes[half]
    }

    last = day
  }
}

fn is_between(before: Outcome, half: Outcome, after: Outcome) -> Bool {
  before != after and half == before.union(after) and half != before
}

fn pass_over_days_without_outcome(edit outcomes: [Outcome]) {
  // No day's own outcome is lost, and a day without one is never a change.
  claim every day in 0..outcomes.size {
    (old outcomes)[day] == no_outcome or outcomes[day] == (old outcomes)[day]
  }

  claim every day in 1..outcomes.size {
    if (old outcomes)[day] == no_outcome { outcomes[day] == outcomes[day - 1] }
  }

  var latest = outcomes.first_where(outcome => outcome != no_outcome) else no_outcome
  for day in 0..outcomes.size {
    if outcomes[day] == no_outcome { outcomes[day] = latest } else { latest = outcomes[day] }
  }
}

// A switch at noon is one change, on that day, and not a change then and another the day after.
fn count_switches_from_their_day(edit outcomes: [Outcome]) {
  // In a weekly rule, a half day counts like any other.
  claim if repeats_weekly(old outcomes) and outcomes.size > 16 { outcomes == old outcomes }

  for day in switch_days(outcomes) { outcomes[day] = outcomes[day + 1] }
}

// The half days on which a condition switches, as opposed to those that belong to a rhythm.
fn switch_days(outcomes: [Outcome]) -> List<Day> {
  claim if repeats_weekly(outcomes) and outcomes.size > 16 { result.is_empty() }

  // A longer rhythm than a week's shows in that it's still there, or already, decades away.
  var half_days = List<Day>(), far_off = Map<(Outcome, Outcome), Int>()
  for day in 1..outcomes.size - 1 {
    (before, after) = (outcomes[day - 1], outcomes[day + 1])
    if is_between(before, outcomes[day], after) {
      half_days.push(day)
      if min(day, outcomes.size - day) < margin_days / 2 { far_off.increment((before, after)) }
    }
  }

  half_days.filter(day => {
    not is_in_weekly_rhythm(outcomes, day)
      and (far_off.get((outcomes[day - 1], outcomes[day + 1])) else 0) < 2
  })
}

// Whether a half day is there a week before or after too, or else stands between the days that it
// does in both those weeks, as a special Saturday does.
fn is_in_weekly_rhythm(outcomes: [Outcome], day: Day) -> Bool {
  require 1 <= day < outcomes.size - 1
  claim if repeats_weekly(outcomes) and outcomes.size > 16 { result }

  (last, next) =
    (has_neighbors_of(outcomes, day, day - 7), has_neighbors_of(outcomes, day, day + 7))
  (last and next)
    or (last and outcomes[day - 7] == outcomes[day])
    or (next and outcomes[day + 7] == outcomes[day])
}

fn has_neighbors_of(outcomes: [Outcome], day: Day, other: Int) -> Bool {
  outcomes.get(other - 1) == outcomes[day - 1] and outcomes.get(other + 1) == outcomes[day + 1]
}
