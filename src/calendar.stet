// Decides what goes on the calendar.
import ./horizon { Day, Horizon, margin_days }
import ./python/value { Exception }
import ./rhythm { Rhythm }
import ./sampler
import ./sites { Lookup, Place, Site, SiteId, Trace }
import ./terms { TermId }
import ./timeline { Change, Outcome, Timeline, always_false, always_true, repeats_weekly }
import ./undated

pub type Entry {
  pub readonly site: SiteId,
  pub readonly change: Change,
  pub readonly comes_back: Bool,  // Whether the next change is undone in its turn.
  pub readonly is_possible: Bool,
  pub readonly is_table: Bool = false,
  pub readonly exception: Exception? = none,  // What the site raises from this day on.
}
  // Nothing that rests on an unknown outcome is given as certain.
  claim if @change.before.is_unknown or @change.after.is_unknown { @is_possible }

pub data Recurring {
  site: SiteId,
  rhythm: Rhythm,
  is_possible: Bool,
  next_failure: (Day, Exception?)?,  // For a site that raises in this rhythm.
}

pub data Calendar {
  horizon: Horizon,
  entries: List<Entry> = [],
  overdue: List<Entry> = [],  // The tables that have run out before the first day.
  rhythms: List<Recurring> = [],
  undated: List<SiteId> = [],  // These may expire, on a day that unknown data decides.
}

fn entry_on(day: Day, timeline: Timeline, site: SiteId, is_uncertain: Bool) -> Entry? {
  claim (result is not none) == timeline.changes_on(day)
  claim if result is some(entry) {
    entry.site == site
      and entry.change.day == day
      and entry.is_possible
        == (is_uncertain
          or timeline.outcomes[day - 1].is_unknown
          or timeline.outcomes[day].is_unknown)
  }

  change = try timeline.change_on(day)
  Entry {
    site,
    comes_back: change.until is some(next) and timeline.change_on(next)?.until is not none,
    is_possible: is_uncertain or change.before.is_unknown or change.after.is_unknown,
    change,
  }
}

// The days on which the calendar lists a condition as a whole.
fn days_to_list(timeline: Timeline) -> List<Day> {
  // A regular weekend rule is never called an expiry.
  claim if repeats_weekly(timeline.outcomes) { result.is_empty() }

  // Each day is one that the calendar covers, and differs from the day before.
  claim every day in result {
    timeline.horizon.covers(day) and timeline.outcomes[day] != timeline.outcomes[day - 1]
  }

  // Every switch for good in those years is there.
  claim every day in timeline.horizon.start()..timeline.horizon.end() {
    if timeline.outcomes[day] != timeline.outcomes[day - 1]
        and (every later in day..day + margin_days {
          timeline.outcomes[later] == timeline.outcomes[day]
        }) {
      result.has(day)
    }
  }

  var days = List<Day>()
  for day in timeline.horizon.start()..timeline.horizon.end() {
    if timeline.is_one_time(day) { days.push(day) }
  }

  days
}

type Judge {
  trace: read Trace,
  calendar: Calendar,
  recent: sampler.Recent,
  found: Map<SiteId, List<Entry>> = Map(),  // What each condition would list, if it stood alone.
  found_days: Set<(Place, Day)> = Set(),
  judged: Set<Place> = Set(),  // The places of the conditions that aren't cases.

  // The days on which a table is listed, by the value that the script gets from it. A condition
  // that uses the value isn't listed again on those, nor for a passing change at the table's first.
  table_days: Map<TermId, List<Day>> = Map(),
  table_starts: Map<TermId, Day> = Map(),

  table_rows: Set<SiteId> = Set(),  // The conditions that were judged together, as a table.
}

pub fn of(trace: Trace, horizon: Horizon) -> Calendar {
  var judge = Judge { trace, calendar: Calendar { horizon }, recent: sampler.Recent.new(horizon) }

  // Tables come first, because the conditions that use them leave out what they list.
  var loop_tests = Map<(Size, Place), List<SiteId>>()
  for id, site in trace.sites {
    match site.role {
      :condition(_) => if site.unrolled_loop is some(number) and site.stands_alone() {
        loop_tests.get_or_insert((number, site.place), []).push(id)
      }
      :lookup(Lookup { value, .. }) | :calculation(value) =>
        judge.judge_table(id, judge.timeline(id), [value], judge.is_uncertain(id))
    }
  }

  for _, rows in loop_tests { judge.judge_rows(rows) }

  // Cases come last, because they leave out what has been found at their places.
  for is_case in [false, true] {
    for id, site in trace.sites {
      if site.role is :condition(parts)
          and site.is_case == is_case
          and not judge.table_rows.has(id) {
        judge.judge_condition(id, parts)
      }
    }
  }

  judge.calendar.entries = first_ends_only(judge.calendar.entries, trace.sites)
  judge.calendar
}

// One lookup may be asked about several days, as in a search for the next open one. Its table then
// runs out for each in turn, and the first of those is when the trouble starts.
fn first_ends_only(entries: [Entry], sites: [Site]) -> List<Entry> {
  var ended = Set<(Place, TermId)>()
  entries.sorted_by(entry => (entry.change.day, entry.is_possible)).filter(entry => {
    site = sites[entry.site]
    :lookup(lookup) = site.role else return true
    if not entry.change.is_loss() or entry.change.until is not none { return true }
    is_first = not ended.has((site.place, lookup.table))
    ended.add((site.place, lookup.table))
    is_first
  })
}

fn Judge.site(self, id: SiteId) -> read Site { @trace.sites[id] }

fn Judge.timeline(edit self, id: SiteId) -> Timeline {
  @recent.timeline(@trace.terms, @site(id).term)
}

fn Judge.is_uncertain(self, id: SiteId) -> Bool {
  @site(id).is_uncertain or @trace.terms.get(@site(id).term).is_uncertain
}

// Whether the script can get to a site on some day from `start` up to `end`.
fn Judge.is_reached(self, id: SiteId, start: Day, end: Day) -> Bool {
  sampler.first_possible_day(@trace.terms, @site(id).guard, @calendar.horizon, start, end)
    is not none
}

// Nobody notices a change unless the script gets there both before it and after it.
fn Judge.is_noticed(self, id: SiteId, day: Day) -> Bool {
  @is_reached(id, day, @calendar.horizon.size)
    and (@is_reached(id, day - 1, day) or @is_reached(id, 0, day))
}

// A condition's parts come before it among the sites, so they've been judged already.
fn Judge.judge_condition(edit self, id: SiteId, parts: [SiteId]) {
  timeline = @timeline(id)
  site = copy @site(id)
  is_uncertain = @is_uncertain(id)
  used = @trace.terms.needed_for([site.term])
  table_days = used.flat_map(term => @table_days.get(term) else [])
  table_starts = used.filter_map(term => try @table_starts.get(term))
  var entries = days_to_list(timeline)
    .filter(day => not table_days.has(day) and not involves_exception(timeline, day))
    .filter(day => not table_starts.has(day) or timeline.is_for_good(day))
    .filter_map(day => entry_on(day, timeline, id, is_uncertain))

  from_parts = parts.flat_map(part_id => @found.get(part_id) else [])
  for entry in shown_through(timeline, from_parts) {
    entries.push_unique(Entry { ..entry, is_possible: entry.is_possible or is_uncertain })
  }

  entries.retain(entry => @is_noticed(id, entry.change.day))
  if entries.is_empty() and not (site.is_case and @judged.has(site.place)) {
    @note_rhythm(id, timeline)
  }

  if site.is_case {
    entries.retain(entry => not @found_days.has((site.place, entry.change.day)))
  } else {
    @judged.add(site.place)
    @found_days.extend(entries.map(entry => (site.place, entry.change.day)))
  }

  if site.stands_alone() { @calendar.entries.extend(entries) }
  if parts.is_empty() { @note_if_undated(id, timeline) }

  @found[id] = entries
}

// Returns those changes of a condition's parts that matter to it, but that its own one-time changes
// don't show. So in `year == 2028 and month >= 6`, the start of 2028 isn't listed.
fn shown_through(whole: Timeline, from_parts: [Entry]) -> List<Entry> {
  if from_parts.is_empty() { return [] }
  part_days = Set.of(from_parts.map(entry => entry.change.day))
  rhythmic_days =
    whole.change_days().filter(day => not part_days.has(day) and not whole.is_one_time(day))
  is_weekly = rhythm.repeats_after(whole.outcomes, 7)
  from_parts.filter(entry => {
    day = entry.change.day
    is_hidden = whole.outcomes[day - 1].is_unknown and whole.outcomes[day].is_unknown
    is_amid_rhythm =
      rhythmic_days.any(other => other < day) and rhythmic_days.any(other => other > day)
    not whole.is_one_time(day)
      and (is_hidden or (not is_weekly and (whole.changes_on(day) or is_amid_rhythm)))
  })
}

// An exception is listed at the site that raises it.
fn involves_exception(timeline: Timeline, day: Day) -> Bool {
  timeline.outcomes[day - 1].raises or timeline.outcomes[day].raises
}

// A table's entries come and go, so what's listed is where it begins, skips a year or runs out. If
// a missing entry raises, every gap is.
fn Judge.judge_table(
  edit self,
  id: SiteId,
  timeline: Timeline,
  values: [TermId],
  is_uncertain: Bool,
) {
  horizon = timeline.horizon
  can_raise = @site(id).role.raising_value() is not none
  has_gaps = can_raise and not timeline.keeps_changing()
  change_days = timeline.change_days()
  var listed_days = List<Day>()
  for day in change_days {
    if day >= horizon.end() or involves_exception(timeline, day) { continue }
    entry = entry_on(day, timeline, id, is_uncertain) else panic("it's a day with a change")
    until = entry.change.until else horizon.size
    is_noticed = if entry.change.is_loss() {
      (has_gaps or timeline.is_lasting(day)) and @is_reached(id, max(day, horizon.start()), until)
    } else {
      horizon.covers(day)
        and timeline.is_quiet_before(day)
        and timeline.is_lasting(day)
        and @is_reached(id, horizon.start(), horizon.size)
    }

    if not is_noticed { continue }
    listed_days.push(day)
    listed = Entry { ..entry, is_table: true, exception: @exception_on(id, day) }
    if horizon.covers(day) {
      @calendar.entries.push(listed)
    } else {
      @calendar.overdue.push(listed)
    }
  }

  for value in values {
    @table_days[value] = listed_days
    if change_days.first() is some(day) { @table_starts[value] = day }
  }

  if listed_days.is_empty() { @note_rhythm(id, timeline) }
  @note_if_undated(id, timeline)
}

// A loop that compares each row with today, as in `if day == today`, is a lookup written out. So
// rows that each match for less than a year are judged as one table, and not one by one.
fn Judge.judge_rows(edit self, rows: [SiteId]) {
  var outcomes = List.filled(@calendar.horizon.size, always_false)
  var brief = List<BriefRow>(), lasting = List<SiteId>()
  for id in rows {
    timeline = @timeline(id)
    end = timeline.change_days().last() else continue
    if timeline.changes_briefly() {
      brief.push(BriefRow { id, end, resting: timeline.outcomes[0] })
      add_matches(edit outcomes, timeline, timeline.outcomes[0])
    } else if not timeline.keeps_changing() {
      lasting.push(id)
    }
  }

  // A longer row is listed by itself, but the table goes on for as long as that matches.
  last = brief.max_by(row => row.end) else return
  for id in lasting { add_matches(edit outcomes, @timeline(id), last.resting) }
  @table_rows.extend(brief.map(row => row.id))
  @judge_table(
    last.id,
    Timeline { horizon: @calendar.horizon, outcomes },
    brief.map(row => @site(row.id).term),
    is_uncertain: rows.any(id => @is_uncertain(id)),
  )
}

// `resting` is a row's outcome on the days when it doesn't match.
type BriefRow { id: SiteId, end: Day, resting: Outcome }

fn add_matches(edit outcomes: [Outcome], row: Timeline, resting: Outcome) {
  for day, outcome in row.outcomes {
    if outcome != resting and not outcome.raises { outcomes[day] = always_true }
  }
}

fn Judge.exception_on(self, id: SiteId, day: Day) -> Exception? {
  value = try @site(id).role.raising_value()
  values = sampler.values_on(@trace.terms, [value], @calendar.horizon.date(day))
  if values[value] is :raised(exception) { exception } else { none }
}

fn Judge.note_rhythm(edit self, id: SiteId, timeline: Timeline) {
  site = @site(id)
  if not site.stands_alone() or site.is_past { return }
  horizon = timeline.horizon
  if timeline.outcomes[horizon.start()..].any(outcome => outcome.raises) { return }
  pattern = rhythm.of(timeline) else return
  if pattern != :daily and not timeline.change_days().any(day => horizon.covers(day)) { return }
  next = sampler.first_possible_day(
    @trace.terms,
    site.guard,
    horizon,
    horizon.start(),
    horizon.end(),
  ) else return
  @calendar.rhythms.push(Recurring {
    site: id,
    rhythm: pattern,
    is_possible: @is_uncertain(id) or timeline.outcomes.any(outcome => outcome.is_unknown),
    next_failure: site.role.raising_value().map(_ => (next, @exception_on(id, next))),
  })
}

fn Judge.note_if_undated(edit self, id: SiteId, timeline: Timeline) {
  if @site(id).is_past or @site(id).is_timeout { return }
  if timeline.outcomes.all(outcome => outcome.is_unknown)
      and undated.may_expire(@trace.terms, @site(id).term)
      and @is_reached(id, timeline.horizon.start(), timeline.horizon.end()) {
    @calendar.undated.push(id)
  }
}
