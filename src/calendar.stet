// Decides what goes on the calendar.
import ./horizon { Day, Horizon }
import ./rhythm { Rhythm }
import ./sampler
import ./sites { Site, SiteId, Trace }
import ./timeline { Change, Timeline }

pub type Entry {
  pub readonly site: SiteId,
  pub readonly change: Change,
  pub readonly comes_back: Bool,  // Whether the next change is undone in its turn.
  pub readonly is_possible: Bool,
}
  // Nothing that rests on an unknown outcome is given as certain.
  claim if @change.before.is_unknown or @change.after.is_unknown { @is_possible }

pub data Recurring { site: SiteId, rhythm: Rhythm, is_possible: Bool }

pub data Calendar { horizon: Horizon, entries: List<Entry> = [], rhythms: List<Recurring> = [] }

fn entry_on(day: Day, timeline: Timeline, site: SiteId, is_uncertain: Bool) -> Entry? {
  claim (result is not none) == timeline.changes_on(day)
  claim if result is some(entry) {
    entry.site == site
      and entry.change.day == day
      and entry.is_possible
        == (is_uncertain
          or timeline.outcomes[day - 1].is_unknown
          or timeline.outcomes[day].is_unknown)
  }

  change = try timeline.change_on(day)
  Entry {
    site,
    comes_back: change.until is some(next) and timeline.change_on(next)?.until is not none,
    is_possible: is_uncertain or change.before.is_unknown or change.after.is_unknown,
    change,
  }
}

type Judge { trace: read Trace, calendar: Calendar }

pub fn of(trace: Trace, horizon: Horizon) -> Calendar {
  var judge = Judge { trace, calendar: Calendar { horizon } }
  for id in 0..trace.sites.size { judge.judge_condition(id) }
  judge.calendar
}

fn Judge.site(self, id: SiteId) -> read Site { @trace.sites[id] }

fn Judge.timeline(self, id: SiteId) -> Timeline {
  sampler.timeline(@trace.terms, @site(id).term, @calendar.horizon)
}

fn Judge.is_uncertain(self, id: SiteId) -> Bool {
  @site(id).is_uncertain or @trace.terms.get(@site(id).term).is_uncertain
}

fn Judge.judge_condition(edit self, id: SiteId) {
  timeline = @timeline(id)
  days =
    timeline.change_days().filter(day => timeline.horizon.covers(day) and timeline.is_one_time(day))
  entries = days.filter_map(day => entry_on(day, timeline, id, @is_uncertain(id)))
  if entries.is_empty() { @note_rhythm(id, timeline) }
  @calendar.entries.append(entries)
}

fn Judge.note_rhythm(edit self, id: SiteId, timeline: Timeline) {
  pattern = rhythm.of(timeline) else return
  if pattern != :daily and not timeline.change_days().any(day => timeline.horizon.covers(day)) {
    return
  }

  is_possible = @is_uncertain(id) or timeline.outcomes.any(outcome => outcome.is_unknown)
  @calendar.rhythms.push(Recurring { site: id, rhythm: pattern, is_possible })
}
