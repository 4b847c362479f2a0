// Decides what goes on the calendar.
import ./horizon { Day, Horizon, margin_days }
import ./picks { Entry, Subject, TableDays, lists }
import ./python/value { Exception }
import ./rhythm { Rhythm }
import ./sampler
import ./sites { Lookup, Place, Site, SiteId, Trace }
import ./terms { TermId }
import ./timeline {
  Outcome, Timeline, always_false, always_true, never_unknown, repeats_weekly, runs_out,
  switches_for_good, whole_days,
}
import ./undated

pub data Recurring {
  site: SiteId,
  rhythm: Rhythm,
  is_possible: Bool,
  next_failure: (Day, Exception?)?,  // For a site that raises in this rhythm.
}

pub data Calendar {
  horizon: Horizon,
  entries: List<Entry> = [],
  overdue: List<Entry> = [],  // The tables that have run out before the first day.
  rhythms: List<Recurring> = [],
  undated: List<SiteId> = [],  // These may expire, on a day that unknown data decides.
}

type Judge {
  trace: read Trace,
  calendar: Calendar,
  recent: sampler.Recent,
  found: Map<SiteId, List<Entry>> = Map(),  // What each condition would list, if it stood alone.
  found_days: Set<(Place, Day)> = Set(),
  judged: Set<Place> = Set(),  // The places of the conditions that aren't cases.

  // The days on which a table is listed, by the value that the script gets from it. A condition
  // that uses the value isn't listed again on those, nor for a passing change at the table's first
  // entry, or at a gap that only a shift of the clock makes a year of.
  table_days: Map<TermId, List<Day>> = Map(),
  table_pauses: Map<TermId, List<Day>> = Map(),

  table_rows: Set<SiteId> = Set(),  // The conditions that were judged together, as a table.

  lookups: Map<TermId, SiteId>,        // The lookups that may raise, by their values.
  guarded: Map<SiteId, Bool> = Map(),  // Whether the script outlives such a table.
  with_absences: Set<SiteId> = Set(),  // The sites whose timelines pass over some days.
  mixed_rows: Set<SiteId> = Set(),     // Those that are judged without their table's feasts.
}
  // A condition is only left out for a table's sake on a day when the calendar has a table's line.
  claim every _, days in @table_days {
    every day in days {
      has_table_line(@calendar.entries, day) or has_table_line(@calendar.overdue, day)
    }
  }

spec fn has_table_line(entries: [Entry], day: Int) -> Bool {
  any entry in entries { entry.is_table and entry.change.day == day }
}

pub fn of(trace: Trace, horizon: Horizon) -> Calendar {
  var judge = Judge {
    trace,
    calendar: Calendar { horizon },
    recent: sampler.Recent.new(horizon),
    lookups: raising_lookups(trace.sites),
  }

  // Tables come first, because the conditions that use them leave out what they list.
  var loop_tests = Map<(Size, Place), List<SiteId>>()
  for id, site in trace.sites {
    match site.role {
      :condition(_) => if site.unrolled_loop is some(number) and site.stands_alone() {
        loop_tests.get_or_insert((number, site.place), []).push(id)
      }
      // What uses a capped table isn't left to its line, since the table's values don't change
      // then.
      :lookup(Lookup { is_cap: true, .. }) =>
        judge.judge_table(Subject.of(trace, id), judge.timeline(id).without_gaps(), [])
      :lookup(Lookup { value, .. }) | :calculation(value) => judge.judge_lookup(id, value)
    }
  }

  for _, rows in loop_tests { judge.judge_rows(rows) }

  // Cases come last, because they leave out what has been found at their places.
  for is_case in [false, true] {
    for id, site in trace.sites {
      if site.role is :condition(parts)
          and site.is_case == is_case
          and not judge.table_rows.has(id) {
        judge.judge_condition(id, judge.timeline(id), parts)
      }
    }
  }

  entries = first_turns_only(judge.calendar.overdue + judge.calendar.entries, trace.sites)
  Calendar {
    ..judge.calendar,
    entries: first_ends_only(
      entries.filter(entry => horizon.covers(entry.change.day)),
      trace.sites,
    ),
    overdue: entries.filter(entry => not horizon.covers(entry.change.day)),
  }
}

// A loop that looks ahead meets each change in each of its turns, and the earliest stands for all.
fn first_turns_only(entries: [Entry], sites: [Site]) -> List<Entry> {
  // An entry is only dropped if a like one of its series is kept that's no later.
  claim every entry in entries {
    result.has(entry) or any kept in result {
      turn_of(entry, sites) is not none
        and turn_of(kept, sites) == turn_of(entry, sites)
        and kept.change.day <= entry.change.day
    }
  }

  // What's kept of a series is on its earliest day.
  claim every kept in result {
    entries.has(kept) and every entry in entries {
      if turn_of(kept, sites) is not none and turn_of(kept, sites) == turn_of(entry, sites) {
        kept.change.day <= entry.change.day
      }
    }
  }

  var earliest = Map<Turn, Entry>()
  for at, entry in entries {
    invariant every key, first in earliest { entries.has(first) and turn_of(first, sites) == key }
    invariant every done in entries[..at] {
      if turn_of(done, sites) is some(key) {
        earliest.has(key) and earliest[key].change.day <= done.change.day
      }
    }

    turn = turn_of(entry, sites) else continue
    if earliest.get(turn) is some(other) and other.change.day <= entry.change.day { continue }
    earliest[turn] = entry
  }

  entries.filter(entry => {
    turn = turn_of(entry, sites) else return true
    earliest[turn].change.day == entry.change.day
  })
}

// What the entries that say the same in each turn of a loop have in common. A final one has no
// rank.
type Turn { series: SiteId, rank: Int?, is_loss: Bool, is_possible: Bool }

fn turn_of(entry: Entry, sites: [Site]) -> Turn? {
  // A passing change never stands in for a final one, nor for another of its own turn's.
  claim if result is some(turn) {
    (if entry.is_final { turn.rank is none } else { turn.rank == entry.rank })
      and sites[entry.site].series == turn.series
      and entry.is_possible == turn.is_possible
  }

  Turn {
    series: try sites[entry.site].series,
    rank: if entry.is_final { none } else { entry.rank },
    is_loss: entry.change.is_loss(),
    is_possible: entry.is_possible,
  }
}

// One lookup may be asked about several days, as in a search for the next open one. Its table then
// runs out for each in turn, and the first of those is when the trouble starts. Of those on one
// day, it's the surest and the worst.
fn first_ends_only(entries: [Entry], sites: [Site]) -> List<Entry> {
  // An entry is only dropped if it's a lookup's end, and one that's no later is kept for it.
  claim every entry in entries {
    result.has(entry) or any kept in result { stands_in_for(kept, entry, sites) }
  }

  claim every entry in result { entries.has(entry) }

  sorted = entries.sorted_by(
    entry => (entry.change.day, entry.is_possible, sites[entry.site].catches(entry.exception))
  )
  var ended = Map<(Place, TermId, Bool), Entry>(), kept = List<Entry>()
  for at, entry in sorted {
    invariant every key, first in ended {
      kept.has(first)
        and ended_table(first, sites) == key
        and every later in sorted[at..] { first.change.day <= later.change.day }
    }

    invariant every done in sorted[..at] {
      kept.has(done) or any first in kept { stands_in_for(first, done, sites) }
    }

    site = sites[entry.site]
    if site.role is :lookup(lookup) and entry.change.is_loss() and entry.change.until is none {
      if ended.get((site.place, lookup.table, lookup.is_cap)) is some(first) {
        prove stands_in_for(first, entry, sites)
        continue
      }

      ended[(site.place, lookup.table, lookup.is_cap)] = entry
    }

    kept.push(entry)
  }

  kept
}

// The place of a lookup, its table and whether a cap ends it, if this entry is where that ends for
// good.
spec fn ended_table(entry: Entry, sites: [Site]) -> (Place, TermId, Bool)? {
  site = try sites.get(entry.site)
  :lookup(lookup) = site.role else return none
  if entry.change.until is none { (site.place, lookup.table, lookup.is_cap) } else { none }
}

spec fn stands_in_for(first: Entry, later: Entry, sites: [Site]) -> Bool {
  ended_table(later, sites) is not none
    and ended_table(first, sites) == ended_table(later, sites)
    and first.change.day <= later.change.day
}

fn Judge.site(self, id: SiteId) -> read Site { @trace.sites[id] }

fn raising_lookups(sites: [Site]) -> Map<TermId, SiteId> {
  var lookups = Map<TermId, SiteId>()
  for id, site in sites {
    if site.role is :lookup(lookup) and lookup.raises { lookups[lookup.value] = id }
  }

  lookups
}

// A day on which the script can't get to a site, as a value that it needs is absent, counts as the
// day before does.
fn Judge.timeline(edit self, id: SiteId) -> Timeline {
  if @mixed_rows.has(id) and @written_part(id) is some(written) { return written }
  (terms, site) = (@trace.terms, @trace.sites[id])
  plain = @recent.timeline(terms, site.term)
  may_lack = plain.overall().raises
    or site.role is :calculation(_)
    or sampler.may_work_with_none(terms, site.term)
  if not may_lack { return plain }
  absences = @recent.absences(terms, site.term)
  usual = @recent.timeline(terms, site.term, absences.recurring)
  timeline = @past_guarded_ends(id, absences, usual) else usual
  if timeline != plain { @with_absences.add(id) }
  timeline
}

// The years beyond a guarded table would cut a change short. But to pass over them would also end a
// rhythm of the table's own, so that's only done for a written date, or for a test's only change.
fn Judge.past_guarded_ends(
  edit self,
  id: SiteId,
  absences: sampler.Absences,
  usual: Timeline,
) -> Timeline? {
  (terms, site) = (@trace.terms, @trace.sites[id])
  if site.role is :condition([_, ..]) { return none }
  guarded = absences.lasting.filter(value => @is_guarded(value))
  if guarded.is_empty() { return none }
  timeline = @recent.timeline(terms, site.term, absences.recurring.union(guarded))
  is_hidden =
    site.role is :condition(_) and timeline.change_days() is [only] and not usual.is_one_time(only)
  if is_hidden or sampler.has_own_date(terms, site.term, guarded) { timeline } else { none }
}

// Whether the script does without a value once it's absent, and doesn't die looking it up.
fn Judge.is_guarded(edit self, value: TermId) -> Bool {
  id = @lookups.get(value) else return true
  if not @guarded.has(id) {
    (site, horizon) = (@trace.sites[id], @calendar.horizon)
    @guarded[id] = site.handlers.any(handler => handler.may_catch(site.role))
      or not @subject(id).is_reached(horizon, horizon.end(), horizon.size)
  }

  @guarded[id]
}

fn Judge.subject(self, id: SiteId) -> Subject { Subject.of(@trace, id) }

fn Judge.tables_used_by(self, id: SiteId) -> TableDays {
  claim every day in result.listed {
    has_table_line(@calendar.entries, day) or has_table_line(@calendar.overdue, day)
  }

  used = @trace.terms.needed_for([@site(id).term])
  TableDays {
    listed: used.flat_map(term => @table_days.get(term) else []),
    passing: used.flat_map(term => @table_pauses.get(term) else []),
  }
}

// A condition's parts come before it among the sites, so they've been judged already.
fn Judge.judge_condition(edit self, id: SiteId, timeline: Timeline, parts: [SiteId]) {
  // A switch for good that the script gets to is put on the calendar, unless a table's line is
  // there on that day, or it's a case of a test that has the switch already.
  claim every day in timeline.horizon.start()..timeline.horizon.end() {
    if switches_for_good(timeline.outcomes, day)
        and @site(id).stands_alone()
        and @subject(id).is_reached(timeline.horizon, 0, day)
        and @subject(id).is_reached(timeline.horizon, day, timeline.horizon.size) {
      lists(@calendar.entries, id, day)
        or (old self).tables_used_by(id).listed.has(day)
        or (@site(id).is_case and (old @found_days).has((@site(id).place, day)))
    }
  }

  // Nothing that was listed is lost, and a weekly rule adds nothing unless its hours shift.
  claim @calendar.entries.starts_with(old @calendar.entries)
  claim @calendar.overdue == old @calendar.overdue
  claim if repeats_weekly(timeline.outcomes) and never_unknown(timeline.outcomes) {
    every entry in @calendar.entries[(old @calendar.entries).size..] {
      (old self).subject(id).shifts_its_hours(timeline, entry.change.day)
    }
  }

  claim if repeats_weekly(timeline.outcomes) and whole_days(timeline.outcomes) {
    @calendar.entries == old @calendar.entries
  }

  site = copy @site(id)
  from_parts = parts.flat_map(part_id => @found.get(part_id) else [])
  var entries = picks.of_condition(@subject(id), timeline, @tables_used_by(id), from_parts)
  if entries.is_empty() and not (site.is_case and @judged.has(site.place)) {
    @note_rhythm(id, timeline)
  }

  if site.is_case {
    entries.retain(entry => not @found_days.has((site.place, entry.change.day)))
  } else {
    @judged.add(site.place)
    @found_days.extend(entries.map(entry => (site.place, entry.change.day)))
  }

  if site.stands_alone() { @calendar.entries.extend(entries) }
  if parts.is_empty() { @note_if_undated(id, timeline) }

  @found[id] = entries
}

// A table that goes on for ever may still have written entries that run out.
fn Judge.judge_lookup(edit self, id: SiteId, value: TermId) {
  (subject, whole) = (Subject.of(@trace, id), @timeline(id))
  @judge_whole_table(subject, whole, [value])
  if whole.keeps_changing() and @written_part(id) is some(written) {
    @judge_table(subject, written, [value])
  }
}

fn Judge.judge_whole_table(edit self, subject: Subject, timeline: Timeline, values: [TermId]) {
  listed = @calendar.entries.size + @calendar.overdue.size
  @judge_table(subject, timeline, values)
  if @calendar.entries.size + @calendar.overdue.size == listed {
    @note_rhythm(subject.id, timeline)
  }

  @note_if_undated(subject.id, timeline)
}

// A site's timeline without its table's feasts, if that has any.
fn Judge.written_part(edit self, id: SiteId) -> Timeline? {
  (terms, term) = (@trace.terms, @trace.sites[id].term)
  absent = if @with_absences.has(id) {
    @recent.absences(terms, term).recurring
  } else {
    Set<TermId>()
  }

  @recent.without_feasts(terms, term, absent)
}

// `values` are what the script gets from the table.
fn Judge.judge_table(edit self, subject: Subject, timeline: Timeline, values: [TermId]) {
  // A table's end is put on the calendar, or among those that have run out already.
  claim every day in 1..timeline.horizon.end() {
    if runs_out(timeline.outcomes, day)
        and subject.is_reached(
          timeline.horizon,
          max(day, timeline.horizon.start()),
          timeline.horizon.size,
        ) {
      lists(
        if day < timeline.horizon.start() { @calendar.overdue } else { @calendar.entries },
        subject.id,
        day,
      )
    }
  }

  // A weekly table adds nothing, and nothing that was listed is lost.
  claim if repeats_weekly(timeline.outcomes) {
    @calendar.entries == old @calendar.entries and @calendar.overdue == old @calendar.overdue
  }

  claim @calendar.entries.starts_with(old @calendar.entries)
  claim @calendar.overdue.starts_with(old @calendar.overdue)

  entries = picks.of_table(subject, timeline)
  @calendar.entries.extend(entries.filter(entry => timeline.horizon.covers(entry.change.day)))
  @calendar.overdue.extend(entries.filter(entry => not timeline.horizon.covers(entry.change.day)))

  change_days = timeline.change_days()
  pauses = change_days.first_items(1) + change_days.filter(day => {
    timeline.outcomes[day - 1].may_be_true()
      and timeline.is_lasting(day)
      and not subject.lacks_a_year(timeline, day)
  })

  // The tables of two picked rows share a value if they have an entry in common.
  for value in values {
    @table_days.get_or_insert(value, []).extend(entries.map(entry => entry.change.day))
    @table_pauses.get_or_insert(value, []).extend(pauses)
  }
}

// In a table that's sorted or picked on each day, a row is a position, which a feast has in one
// year and a written day in another. Such rows are judged by the written days alone.
fn Judge.set_feasts_aside(edit self, rows: [SiteId]) {
  mixed = rows.filter(id => @written_part(id) is not none)
  if not mixed.any(id => @timeline(id).keeps_changing()) { return }
  var waiting = mixed
  while waiting.pop() is some(id) {
    @mixed_rows.add(id)
    if @site(id).role is :condition(parts) { waiting.extend(parts) }
  }
}

// A loop that compares each row with today, as in `if day == today`, is a lookup written out. So
// rows that each match for less than a year are judged as one table, and not one by one.
fn Judge.judge_rows(edit self, rows: [SiteId]) {
  @set_feasts_aside(rows)
  var outcomes = List.filled(@calendar.horizon.size, always_false)
  var brief = List<BriefRow>(), lasting = List<SiteId>()
  for id in rows {
    timeline = @timeline(id)
    end = timeline.change_days().last() else continue
    if timeline.changes_briefly() {
      brief.push(BriefRow { id, end, resting: timeline.outcomes[0] })
      add_matches(edit outcomes, timeline, timeline.outcomes[0])
    } else if not timeline.keeps_changing() {
      lasting.push(id)
    }
  }

  // A longer row is listed by itself, but the table goes on for as long as that matches.
  last = brief.max_by(row => row.end) else return
  for id in lasting { add_matches(edit outcomes, @timeline(id), last.resting) }
  @table_rows.extend(brief.map(row => row.id))
  @judge_whole_table(
    Subject { trace: @trace, id: last.id, is_uncertain: rows.any(id => @subject(id).is_uncertain) },
    Timeline { horizon: @calendar.horizon, outcomes },
    brief.map(row => @site(row.id).term),
  )
}

// `resting` is a row's outcome on the days when it doesn't match.
type BriefRow { id: SiteId, end: Day, resting: Outcome }

fn add_matches(edit outcomes: [Outcome], row: Timeline, resting: Outcome) {
  for day, outcome in row.outcomes {
    if outcome != resting and not outcome.raises { outcomes[day] = always_true }
  }
}

fn Judge.note_rhythm(edit self, id: SiteId, judged: Timeline) {
  site = @trace.sites[id]
  if not site.stands_alone() or site.is_past { return }

  // The days that were passed over would blur a rhythm, so they only make way for one that raises.
  is_blurred = (@with_absences.has(id) and site.role.raising_value() is none) or @mixed_rows.has(id)
  timeline = if is_blurred { @recent.timeline(@trace.terms, site.term) } else { copy judged }
  horizon = timeline.horizon

  // A set lacks its last position in a year when a feast falls on a written day.
  from = if @mixed_rows.has(id) { horizon.end() } else { horizon.start() }
  if timeline.outcomes[from..].any(outcome => outcome.raises) { return }
  pattern = rhythm.of(timeline) else return
  if pattern != :daily and not timeline.change_days().any(day => horizon.covers(day)) { return }
  next = sampler.first_possible_day(
    @trace.terms,
    site.guard,
    horizon,
    horizon.start(),
    horizon.end(),
  ) else return
  @calendar.rhythms.push(Recurring {
    site: id,
    rhythm: pattern,
    is_possible: @subject(id).is_uncertain or timeline.outcomes.any(outcome => outcome.is_unknown),
    next_failure: site.role.raising_value()
      .map(_ => (next, @subject(id).exception_on(horizon, next))),
  })
}

fn Judge.note_if_undated(edit self, id: SiteId, timeline: Timeline) {
  if @site(id).is_past or @site(id).is_timeout { return }
  if timeline.outcomes.all(outcome => outcome.is_unknown)
      and undated.may_expire(@trace.terms, @site(id).term)
      and @subject(id)
        .is_reached(timeline.horizon, timeline.horizon.start(), timeline.horizon.end()) {
    @calendar.undated.push(id)
  }
}
