// Picks the changes of one condition or one table that belong on the calendar.
import ./horizon { Day, Horizon, margin_days }
import ./python/value { Exception }
import ./rhythm
import ./sampler
import ./sites { SiteId, Trace }
import ./timeline {
  Change, Timeline, describes, never_unknown, repeats_weekly, runs_out, switches_for_good,
  whole_days,
}

pub type Entry {
  pub readonly site: SiteId,
  pub readonly change: Change,
  pub readonly comes_back: Bool,  // Whether the next change is undone in its turn.
  pub readonly is_final: Bool,    // Whether it's for good, or begins a rhythm that is.
  pub readonly rank: Int = 0,     // How many changes come before it, in each turn of a loop.
  pub readonly is_possible: Bool,
  pub readonly is_table: Bool = false,
  pub readonly exception: Exception? = none,  // What the site raises from this day on.
}
  // Nothing that rests on an unknown outcome is given as certain.
  claim if @change.before.is_unknown or @change.after.is_unknown { @is_possible }

pub spec fn lists(entries: [Entry], site: SiteId, day: Int) -> Bool {
  any entry in entries { entry.site == site and entry.change.day == day }
}

// The site that's being judged.
pub data Subject { trace: read Trace, id: SiteId, is_uncertain: Bool }

pub fn Subject.of(trace: Trace, id: SiteId) -> Subject {
  // Unknown data in the site's own expression, or in an `if` around it, makes it uncertain.
  claim result.id == id
  claim if trace.sites[id].is_uncertain or trace.terms.get(trace.sites[id].term).is_uncertain {
    result.is_uncertain
  }

  site = trace.sites[id]
  Subject { trace, id, is_uncertain: site.is_uncertain or trace.terms.get(site.term).is_uncertain }
}

// Whether the script can get to it on some day from `start` up to `end`.
pub fn Subject.is_reached(self, horizon: Horizon, start: Day, end: Day) -> Bool {
  sampler.first_possible_day(@trace.terms, @trace.sites[@id].guard, horizon, start, end) is not none
}

// Nobody notices a change unless the script gets there both before it and after it.
fn Subject.notices(self, horizon: Horizon, day: Day) -> Bool {
  claim if @is_reached(horizon, 0, day) and @is_reached(horizon, day, horizon.size) { result }

  @is_reached(horizon, day, horizon.size)
    and (@is_reached(horizon, day - 1, day) or @is_reached(horizon, 0, day))
}

// Whether a day in the week from this one has the outcome that it had a week before, but at other
// times, as when a shop begins to close later.
pub fn Subject.shifts_its_hours(self, timeline: Timeline, day: Day) -> Bool {
  claim if result {
    day < timeline.horizon.size and not whole_days(timeline.outcomes)
  }

  // A rule that does at each time what it did a week before never shifts.
  claim if result {
    any later in day..day + 7 { @differs_from_last_week(timeline.horizon, later) }
  }

  // A shift is found on whichever day of the week it first shows.
  claim every later in day..day + 7 {
    if @has_other_hours(timeline, later) { result }
  }

  for later in max(day, 7)..min(day + 7, timeline.outcomes.size) {
    outcome = timeline.outcomes[later]
    if outcome.varies_within_the_day()
        and outcome == timeline.outcomes[later - 7]
        and sampler.differs_at_some_time(
          @trace.terms,
          @trace.sites[@id].term,
          timeline.horizon.date(later - 7),
          timeline.horizon.date(later),
        ) {
      return true
    }
  }

  false
}

// At some time of this day, the condition doesn't give what it gave on the same day of last week.
pub spec fn Subject.differs_from_last_week(self, horizon: Horizon, day: Int) -> Bool {
  7 <= day < horizon.size
    and @trace.sites.get(@id) is some(site)
    and sampler.differs_at_some_time(
      @trace.terms,
      site.term,
      horizon.date(day - 7),
      horizon.date(day),
    )
}

// The condition holds for a part of this day, as it did a week before, but for another part.
spec fn Subject.has_other_hours(self, timeline: Timeline, day: Int) -> Bool {
  @differs_from_last_week(timeline.horizon, day)
    and timeline.outcomes[day].is_true
    and timeline.outcomes[day].is_false
    and timeline.outcomes[day] == timeline.outcomes[day - 7]
}

pub fn Subject.exception_on(self, horizon: Horizon, day: Day) -> Exception? {
  value = try @trace.sites[@id].role.raising_value()
  if @trace.sites[@id].role is :lookup(lookup) and lookup.is_file { return :file_not_found }
  sampler.raised_on(@trace.terms, value, @trace.sites[@id].term, horizon.date(day))
}

// Whether a table lacks a whole year from this day on. That goes by the days that it's asked about,
// and of a loop's turns by the one that's nearest to the clock.
pub fn Subject.lacks_a_year(self, timeline: Timeline, day: Day) -> Bool {
  require 1 <= day < timeline.outcomes.size
  claim if switches_for_good(timeline.outcomes, day) { result }
  claim if repeats_weekly(timeline.outcomes) and timeline.changes_on(day) { not result }

  site = @trace.sites[@id]
  is_nearest = @trace.sites[site.series else @id].days_ahead == site.days_ahead
  timeline.is_lasting(day, site.days_ahead) and (is_nearest or timeline.is_for_good(day))
}

// Lists the days of its changes, for ranking those of a loop's turns. The first of the evaluated
// days are left out, since a turn that looks ahead doesn't have all that the others have there.
fn Subject.ranked_days(self, timeline: Timeline) -> List<Day> {
  site = @trace.sites[@id]
  if site.series is none { return [] }
  timeline.change_days().filter(day => day + site.days_ahead >= margin_days / 4)
}

// The days on which the tables that a condition uses are listed, and those on which they only
// start or pause.
pub data TableDays { listed: List<Day>, passing: List<Day> }

fn entry_on(
  day: Day,
  timeline: Timeline,
  site: SiteId,
  is_uncertain: Bool,
  ranked: [Day],
) -> Entry? {
  claim (result is not none) == timeline.changes_on(day)
  claim if result is some(entry) {
    entry.site == site
      and entry.change.day == day
      and describes(entry.change, timeline.outcomes)
      and entry.is_possible
        == (is_uncertain
          or timeline.outcomes[day - 1].is_unknown
          or timeline.outcomes[day].is_unknown)
  }

  change = try timeline.change_on(day)
  Entry {
    site,
    comes_back: change.until is some(next) and timeline.change_on(next)?.until is not none,
    is_final: change.until is none or timeline.keeps_changing(),
    rank: ranked.partition_point(other => other < day),
    is_possible: is_uncertain or change.before.is_unknown or change.after.is_unknown,
    change,
  }
}

// The days on which the calendar lists a condition as a whole.
fn days_to_list(timeline: Timeline) -> List<Day> {
  // A regular weekend rule is never called an expiry.
  claim if repeats_weekly(timeline.outcomes) { result.is_empty() }

  // Each day is one that the calendar covers, and differs from the day before.
  claim every day in result {
    timeline.horizon.covers(day) and timeline.outcomes[day] != timeline.outcomes[day - 1]
  }

  // Every switch for good in those years is there.
  claim every day in timeline.horizon.start()..timeline.horizon.end() {
    if timeline.outcomes[day] != timeline.outcomes[day - 1]
        and (every later in day..day + margin_days {
          timeline.outcomes[later] == timeline.outcomes[day]
        }) {
      result.has(day)
    }
  }

  var days = List<Day>()
  for day in timeline.horizon.start()..timeline.horizon.end() {
    if timeline.is_one_time(day) { days.push(day) }
  }

  days
}

// `from_parts` has what the conditions that it joins would list, if they stood alone.
pub fn of_condition(
  subject: Subject,
  timeline: Timeline,
  tables: TableDays,
  from_parts: [Entry],
) -> List<Entry> {
  // A switch for good is only left out if the script can't get to it on both sides of that day, or
  // if a table that it uses is listed then.
  claim every day in timeline.horizon.start()..timeline.horizon.end() {
    if switches_for_good(timeline.outcomes, day)
        and subject.is_reached(timeline.horizon, 0, day)
        and subject.is_reached(timeline.horizon, day, timeline.horizon.size)
        and not tables.listed.has(day) {
      lists(result, subject.id, day)
    }
  }

  // A regular weekend rule is never called an expiry, whatever its parts do, unless its hours
  // shift.
  claim if repeats_weekly(timeline.outcomes) and never_unknown(timeline.outcomes) {
    (every entry in result { subject.shifts_its_hours(timeline, entry.change.day) })
      and (result.is_empty() or not whole_days(timeline.outcomes))
  }

  // So one with the same opening hours every week never is.
  claim if repeats_weekly(timeline.outcomes)
      and never_unknown(timeline.outcomes)
      and (every day in 0..timeline.horizon.size {
        not subject.differs_from_last_week(timeline.horizon, day)
      }) {
    result.is_empty()
  }

  // A part's change is listed if the hours are others within a week, unless the whole changes then.
  claim every part in from_parts {
    if (any later in part.change.day..part.change.day + 7 {
      subject.has_other_hours(timeline, later)
    })
        and not timeline.changes_on(part.change.day)
        and subject.is_reached(timeline.horizon, 0, part.change.day)
        and subject.is_reached(timeline.horizon, part.change.day, timeline.horizon.size) {
      lists(result, part.site, part.change.day)
    }
  }

  // Each entry is a change of the condition or of one of its parts.
  claim every entry in result {
    (entry.site == subject.id and describes(entry.change, timeline.outcomes))
      or any part in from_parts { part.site == entry.site and part.change == entry.change }
  }

  claim if subject.is_uncertain {
    every entry in result { entry.is_possible }
  }

  ranked = subject.ranked_days(timeline)
  var entries = List<Entry>()
  for day in days_to_list(timeline) {
    is_left_to_table =
      tables.listed.has(day) or (tables.passing.has(day) and not timeline.is_for_good(day))
    if is_left_to_table or involves_exception(timeline, day) { continue }
    if subject.notices(timeline.horizon, day) {
      entries.push(
        entry_on(day, timeline, subject.id, subject.is_uncertain, ranked)
          else panic("it's a change")
      )
    }
  }

  shown = shown_through(subject, timeline, from_parts)
  for at, entry in shown {
    invariant every done in shown[..at] {
      if subject.is_reached(timeline.horizon, 0, done.change.day)
          and subject.is_reached(timeline.horizon, done.change.day, timeline.horizon.size) {
        lists(entries, done.site, done.change.day)
      }
    }

    if subject.notices(timeline.horizon, entry.change.day) {
      entries.push_unique(Entry { ..entry, is_possible: entry.is_possible or subject.is_uncertain })
    }
  }

  entries
}

// Returns those changes of a condition's parts that matter to it, but that its own one-time changes
// don't show. So in `year == 2028 and month >= 6`, the start of 2028 isn't listed.
fn shown_through(subject: Subject, whole: Timeline, from_parts: [Entry]) -> List<Entry> {
  claim every entry in result { from_parts.has(entry) }
  claim if repeats_weekly(whole.outcomes) and never_unknown(whole.outcomes) {
    every entry in result { subject.shifts_its_hours(whole, entry.change.day) }
  }

  claim every entry in from_parts {
    if (any later in entry.change.day..entry.change.day + 7 {
      subject.has_other_hours(whole, later)
    }) and not whole.changes_on(entry.change.day) {
      result.has(entry)
    }
  }

  if from_parts.is_empty() { return [] }
  part_days = Set.of(from_parts.map(entry => entry.change.day))
  rhythmic_days =
    whole.change_days().filter(day => not part_days.has(day) and not whole.is_one_time(day))
  is_weekly = rhythm.repeats_after(whole.outcomes, 7)
  from_parts.filter(entry => {
    day = entry.change.day
    is_hidden = whole.outcomes[day - 1].is_unknown and whole.outcomes[day].is_unknown
    is_amid_rhythm =
      rhythmic_days.any(other => other < day) and rhythmic_days.any(other => other > day)
    not whole.is_one_time(day)
      and (is_hidden
        or (not is_weekly and (whole.changes_on(day) or is_amid_rhythm))
        or subject.shifts_its_hours(whole, day))
  })
}

// An exception is listed at the site that raises it.
fn involves_exception(timeline: Timeline, day: Day) -> Bool {
  timeline.outcomes[day - 1].raises or timeline.outcomes[day].raises
}

// A table's entries come and go, so what's listed is where it begins, skips a year or runs out. If
// a missing entry raises, every gap is. The timeline is true on the days that the table has.
pub fn of_table(subject: Subject, timeline: Timeline) -> List<Entry> {
  // A table that has its last day before the calendar ends is listed on the day after, unless the
  // script never asks it again.
  claim every day in 1..timeline.horizon.end() {
    if runs_out(timeline.outcomes, day)
        and subject.is_reached(
          timeline.horizon,
          max(day, timeline.horizon.start()),
          timeline.horizon.size,
        ) {
      lists(result, subject.id, day)
    }
  }

  // A table of weekdays is never said to run out, even if a missing entry raises.
  claim if repeats_weekly(timeline.outcomes) { result.is_empty() }

  claim every entry in result {
    entry.site == subject.id
      and entry.is_table
      and describes(entry.change, timeline.outcomes)
      and entry.change.day < timeline.horizon.end()
      and (entry.is_possible or not subject.is_uncertain)
  }

  horizon = timeline.horizon
  site = subject.trace.sites[subject.id]
  has_gaps = site.role.raising_value() is not none and not timeline.keeps_changing()
  ranked = subject.ranked_days(timeline)
  var entries = List<Entry>()
  for day in 1..horizon.end() {
    entry = entry_on(day, timeline, subject.id, subject.is_uncertain, ranked) else continue
    if involves_exception(timeline, day) { continue }
    until = entry.change.until else horizon.size
    is_noticed = if entry.change.is_loss() {
      (has_gaps or subject.lacks_a_year(timeline, day))
        and subject.is_reached(horizon, max(day, horizon.start()), until)
    } else {
      horizon.covers(day)
        and timeline.is_quiet_before(day)
        and timeline.is_lasting(day, if site.series is none { 0 } else { site.days_ahead })
        and subject.is_reached(horizon, horizon.start(), horizon.size)
    }

    if is_noticed {
      entries.push(Entry { ..entry, is_table: true, exception: subject.exception_on(horizon, day) })
    }
  }

  entries
}
