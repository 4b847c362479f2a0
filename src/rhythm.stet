// Names the rhythm of a condition that keeps coming and going.
import ./horizon { Day }
import ./timeline { Outcome, Timeline }

pub type Rhythm = daily | weekly | every_days(Int) | monthly | yearly | every_few_years

pub fn Rhythm.words(self) -> Text {
  match self {
    :daily => "daily"
    :weekly => "weekly"
    :every_days(days) => "every {days} days"
    :monthly => "monthly"
    :yearly => "yearly"
    :every_few_years => "every few years"
  }
}

// The 31st can be two months after the last one, and Easter can be 385 days after the last one.
const longest_monthly_wait = 62
const longest_yearly_wait = 400

// This looks at the days after the calendar's end, so that a table that runs out before then
// doesn't blur the rhythm that remains.
pub fn of(timeline: Timeline) -> Rhythm? {
  start = timeline.horizon.end()
  later = timeline.outcomes[start..]
  if not timeline.keeps_changing() {
    return if later.all(outcome => outcome.varies_within_the_day()) { :daily } else { none }
  }

  if repeats_after(later, 7) { return :weekly }
  if follows_day_of_month(timeline, start) { return :monthly }

  waits = waits_between_returns(timeline, start)
  shortest = waits.min() else return :every_few_years
  longest = waits.max() else return :every_few_years
  if longest > longest_yearly_wait { return :every_few_years }
  if shortest == longest and repeats_after(later, longest) { return :every_days(longest) }
  if shortest >= 28 and longest <= longest_monthly_wait { :monthly } else { :yearly }
}

pub fn repeats_after(outcomes: [Outcome], days: Int) -> Bool {
  outcomes[days..] == outcomes[..outcomes.size - days]
}

fn follows_day_of_month(timeline: Timeline, start: Day) -> Bool {
  var seen = Map<Int, Outcome>()
  for day in start..timeline.outcomes.size {
    outcome = timeline.outcomes[day]
    if seen.get_or_insert(timeline.horizon.date(day).day, outcome) != outcome { return false }
  }

  true
}

// Returns the numbers of days between the returns to the outcome that `start` has.
fn waits_between_returns(timeline: Timeline, start: Day) -> List<Int> {
  returns = timeline.change_days().filter(day => {
    day > start and timeline.outcomes[day] == timeline.outcomes[start]
  })

  List.filled_by(max(returns.size - 1, 0), at => returns[at + 1] - returns[at])
}
