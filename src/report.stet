// Writes a calendar as text, with a line for each finding.
import printf
import ./calendar { Recurring }
import ./data_files { Listing }
import ./horizon { Day, Horizon }
import ./picks { Entry }
import ./python/value { Exception }
import ./sites { Place, Script, Site, Trace }
import ./timeline { Change, always_false, always_true }

const max_quote_chars = 100

// `when` is a date, a rhythm or empty. A line that has no `due_on` is never due.
type Line { when: Text, place: Place, is_possible: Bool, what: Text = "", due_on: Day? = none }

type Sections { changes: List<Line>, overdue: List<Line>, undated: List<Line>, rhythms: List<Line> }

pub fn text(traces: [Trace], horizon: Horizon, scripts: [Script]) -> Text {
  Sections.of(traces, horizon).text(horizon, horizon.end(), scripts)
}

// Just the lines that are due in the calendar's first days, or none if there aren't any.
pub fn due_text(traces: [Trace], horizon: Horizon, scripts: [Script], days: Size) -> Text? {
  require 1 <= days <= horizon.end() - horizon.start()

  end = horizon.start() + days
  due = try Sections.of(traces, horizon).due_before(end)
  due.text(horizon, end, scripts)
}

// The first trace is the main one. The others add the changes that it lacks, or stand in for it
// where they tell a table's rows apart.
fn Sections.of(traces: [Trace], horizon: Horizon) -> Sections {
  var sections = Sections.of_one(traces[0], horizon)
  for trace in traces[1..] { sections.add(Sections.of_one(trace, horizon), trace) }

  sections
}

fn Sections.of_one(trace: Trace, horizon: Horizon) -> Sections {
  sites = trace.sites
  judged = calendar.of(trace, horizon)
  Sections {
    changes: entry_lines(judged.entries, sites, horizon),
    overdue: entry_lines(judged.overdue, sites, horizon),
    undated: judged.undated.map(id => Line { when: "", place: sites[id].place, is_possible: true }),
    rhythms: judged.rhythms.map(rhythm => rhythm_line(rhythm, sites[rhythm.site], horizon)),
  }
}

fn Sections.add(edit self, more: Sections, trace: Trace) {
  // Where a row is still unknown, the main trace may know something that this one doesn't.
  (undated, dated) = (places_of(@undated), places_of(more.changes + more.overdue))
  settled = trace.row_places.union(trace.branch_places.intersection(undated))
    .difference(places_of(more.undated))

  // Rows that only make a rhythm, as each shop's hours do, share the main trace's line.
  only_rhythms = places_of(more.rhythms).difference(dated.union(undated))
  @changes = with_more(replaced(@changes, more.changes, settled), outside(more.changes, settled))
  @overdue = with_more(replaced(@overdue, more.overdue, settled), outside(more.overdue, settled))
  @undated = outside(@undated, settled)
  @rhythms = replaced(@rhythms, more.rhythms, settled.difference(only_rhythms))
}

fn places_of(lines: [Line]) -> Set<Place> { Set.of(lines.map(line => line.place)) }

fn outside(lines: [Line], places: Set<Place>) -> List<Line> {
  lines.filter(line => not places.has(line.place))
}

fn replaced(lines: [Line], others: [Line], places: Set<Place>) -> List<Line> {
  outside(lines, places) + others.filter(line => places.has(line.place))
}

fn Sections.due_before(self, end: Day) -> Sections? {
  // No line that's due is left out or changed.
  claim every line in @changes {
    if falls_before(line, end) { result is some(due) and due.changes.has(line) }
  }

  claim every line in @rhythms {
    if falls_before(line, end) { result is some(due) and due.rhythms.has(line) }
  }

  claim if result is some(due) { due.overdue == @overdue } else { @overdue.is_empty() }

  // There's no other line, and no mail without one.
  claim if result is some(due) {
    (every line in due.changes { @changes.has(line) and falls_before(line, end) })
      and (every line in due.rhythms { @rhythms.has(line) and falls_before(line, end) })
      and due.undated.is_empty()
      and due.changes.size + due.overdue.size + due.rhythms.size > 0
  }

  changes = @changes.filter(line => line.is_due_before(end))
  rhythms = @rhythms.filter(line => line.is_due_before(end))
  if changes.is_empty() and @overdue.is_empty() and rhythms.is_empty() { return none }
  Sections { changes, overdue: @overdue, undated: [], rhythms }
}

fn Line.is_due_before(self, end: Day) -> Bool { @due_on is some(day) and day < end }

spec fn falls_before(line: Line, end: Day) -> Bool { line.due_on is some(day) and day <= end - 1 }

// `end` is the day after the last that the heading names.
fn Sections.text(self, horizon: Horizon, end: Day, scripts: [Script]) -> Text {
  period = "from {horizon.date(horizon.start())} to {horizon.date(end - 1)}"
  var sections = [
    section("Changes {period}", in_order_of_date(@changes), scripts) else "No changes {period}\n",
    section("Already run out", in_order_of_date(@overdue), scripts),
    section(
      "No date, as the clock is compared with unknown data",
      in_order_of_place(@undated),
      scripts,
    ),
    section("Rhythms, which don't expire", in_order_of_place(@rhythms), scripts),
  ]
  sections.filter_map(each_section => each_section).join("\n")
}

// The last section, which is left out if it's empty.
pub fn files_text(files: [Listing]) -> Text {
  width = files.map(file => file.word.size).max() else return ""
  "\nData files\n"
    + files
      .map(file => {
        "  {file.word.pad_end(width)}  {printf.replace_control_chars(file.path)}\n"
      })
      .join("")
}

// Leaves out what only puts a line's change in other words.
fn with_more(lines: [Line], more: [Line]) -> List<Line> {
  lines + more.filter(line => {
    rivals = lines.filter(other => {
      other.when == line.when
        and other.place.script == line.place.script
        and other.place.span.line == line.place.span.line
    })

    rivals.is_empty() or rivals.any(other => other.place == line.place and other.what == line.what)
  })
}

fn in_order_of_place(lines: [Line]) -> List<Line> {
  lines.sorted_by(line => (line.place.script, line.place.span.line, line.place.span.column))
}

fn in_order_of_date(lines: [Line]) -> List<Line> {
  in_order_of_place(lines).sorted_by(line => line.when[..])
}

fn entry_lines(entries: [Entry], sites: [Site], horizon: Horizon) -> List<Line> {
  entries.map(entry => entry_line(entry, sites[entry.site], horizon))
}

fn entry_line(entry: Entry, site: Site, horizon: Horizon) -> Line {
  // A change is due on the day that it's listed for, whether it's certain or possible.
  claim result.due_on is some(day) and result.when == horizon.date(day).text()

  Line {
    when: horizon.date(entry.change.day).text(),
    place: site.place,
    is_possible: entry.is_possible,
    what: match site.role {
      :condition(_) if entry.is_table => table_words(entry, site, horizon)
      :condition(_) => "{switch_words(entry.change)} {duration_words(entry, horizon)}"
      :lookup(_) => table_words(entry, site, horizon)
      :calculation(_) => if entry.change.is_loss() {
        "{raise_words(entry.exception, site)} {duration_words(entry, horizon)}"
      } else {
        "stops raising an exception"
      }
    },
    due_on: entry.change.day,
  }
}

fn rhythm_line(recurring: Recurring, site: Site, horizon: Horizon) -> Line {
  // A rhythm is due on the next day that it raises, unless that's caught. One that doesn't raise,
  // such as a weekend rule, never is.
  claim if recurring.next_failure is some((next, raised)) and not site.catches(raised) {
    result.due_on == next
  } else {
    result.due_on is none
  }

  line = Line {
    when: recurring.rhythm.words(),
    place: site.place,
    is_possible: recurring.is_possible,
  }

  (day, exception) = recurring.next_failure else return line
  Line {
    ..line,
    what: "{raise_words(exception, site)}, next on {horizon.date(day)}",
    due_on: if site.catches(exception) { none } else { day },
  }
}

fn table_words(entry: Entry, site: Site, horizon: Horizon) -> Text {
  if not entry.change.is_loss() { return "table begins" }
  loss = if entry.change.until is some(until) {
    "table has no entry through {horizon.date(until - 1)}"
  } else {
    "table runs out"
  }

  if site.role.raising_value() is not none {
    "{loss}, and {raise_words(entry.exception, site)}"
  } else {
    loss
  }
}

fn raise_words(raised: Exception?, site: Site) -> Text {
  exception = raised else return "raises an exception"
  "raises {exception.words}{if site.catches(exception) { " (caught)" } else { "" }}"
}

fn switch_words(change: Change) -> Str {
  if change.after == always_true { return "becomes true" }
  if change.after == always_false { return "becomes false" }
  if not change.after.is_unknown { return "becomes true for part of the day" }
  if change.is_loss() { "may become false" } else { "may become true" }
}

fn duration_words(entry: Entry, horizon: Horizon) -> Text {
  until = entry.change.until else return "for good"
  "through {horizon.date(until - 1)}{if entry.comes_back { ", and again later" } else { "" }}"
}

// A function that's called from several places can give the same line for each. It's printed once,
// and as certain if any of them is.
fn section(title: Str, lines: [Line], scripts: [Script]) -> Text? {
  if lines.is_empty() { return none }
  var distinct = Map<(Text, Place, Text), Line>()
  for line in lines {
    edit first = distinct.get_or_insert((line.when, line.place, line.what), line)
    first.is_possible = first.is_possible and line.is_possible
  }

  width = lines.map(line => line.when.size).max() else 0
  "{title}\n" + distinct.map((_, line) => line.text(width, scripts[line.place.script])).join("")
}

fn Line.text(self, width: Int, script: Script) -> Text {
  source = script.syntax.quote(@place.span)
  start = source.first_chars(max_quote_chars)
  notes = [if @is_possible { "possible" } else { "" }, @what].filter(note => not note.is_empty())
  columns = [
    @when.pad_end(width),
    "{script.path}:{@place.span.line}",
    (
      notes.map(note => "{note}: ").join("")
        + start
        + if start.size < source.size { "…" } else { "" }
    ),
  ]
  "  {printf.replace_control_chars(columns.filter(column => not column.is_empty()).join("  "))}\n"
}
