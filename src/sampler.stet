// Evaluates terms on each day.
part absences
part feasts
part file_names
part turning_days

import time { Date }
import ./day_rules { no_outcome }
import ./horizon { Day, Horizon }
import ./python/dates
import ./python/operation { Operation }
import ./python/value { Exception, Value, micros_per_second, order }
import ./terms { Form, Term, TermId, Terms, null }
import ./timeline { Outcome, Timeline, always_false, always_true }

// The clock is read in whole seconds, so that `now <= 23:59:59` holds for all of its day.
const last_second = 86_399

const max_lookback = 32  // How far back a term's repeat is looked for.

// One operation, which reads and writes positions in a Sampler's values.
type Step {
  operation: Operation,
  operands: List<Size>,
  result: Size,
  reads_time_of_day: Bool,
  if_missing: Value? = none,  // What a lookup gives in place of raising.
  needs: List<Size> = [],     // The operands that the script doesn't get here with if they're None.
}

// What a step gives on a day when the script doesn't get to it.
const unreached = Value.raised(:unreached)

// `given` has the values of the step's operands, and `values` all of the sampler's.
fn Step.apply(self, given: [Value], values: [Value]) -> Value {
  result = @operation.apply(given)
  if @if_missing is some(instead)
      and result is :raised(_)
      and not given.any(operand => operand is :raised(_)) {
    return instead
  }

  // What Python would refuse is unknown, except that a date function takes None for a default.
  is_refused = result is :unknown or @operation is :date_function(_)
  if is_refused and @needs.any(at => values[at] is :null) { unreached } else { result }
}

// How each comparison stands at one instant.
type Standing = List<Int>

// One second of a day for each way that the comparisons stand on it.
type Scan = Map<Standing, Int>

// For each sort of day. A table of sunsets would otherwise need hundreds.
const max_scans = 12

type Sampler {
  values: List<Value> = [],
  is_stale: List<Bool> = [],  // Whether a value has changed, so that its users have to be redone.
  root: Size = 0,             // The position of the last term, which is the one that's sampled.
  constants: List<Size> = [],
  todays: List<Size> = [],
  nows: List<Size> = [],
  steps: List<Step> = [],

  // A day's sort is how its comparisons stand at its two ends.
  scans: Map<Standing, List<Frozen<Scan>>> = Map(),
}

fn Sampler.new(terms: Terms, roots: [TermId]) -> Sampler { Sampler.with_positions(terms, roots).0 }

// Also returns where each term's value is.
fn Sampler.with_positions(terms: Terms, roots: [TermId]) -> (Sampler, Map<TermId, Size>) {
  var sampler = Sampler {}, positions = Map<TermId, Size>()
  for id in terms.needed_for(roots) {
    term = terms.get(id)
    operands = terms.operands(id).filter_map(operand => try positions.get(operand))
    positions[id] = sampler.find_repeat(term.form, operands) else sampler.add(term, operands)
    sampler.root = positions[id]
    if term.form is :selector {
      sampler.values[positions[id]] = operation.one_of(terms.selector(id).values)
    }
  }

  (sampler, positions)
}

// Each entry of a log repeats the terms of the one before, which only have to be evaluated once.
fn Sampler.find_repeat(self, form: Form, operands: [Size]) -> Size? {
  match form {
    :today => try @todays.first()
    :now => try @nows.first()
    :constant(value) if value is not (:collection(_) | :either(_)) =>
      try @constants.last_items(max_lookback).first_where(at => @values[at] == value)
    :applied(operation, _) => @steps.last_items(max_lookback)
      .first_where(step => step.operation == operation and step.operands == operands)?.result
    else => none
  }
}

fn Sampler.add(edit self, term: Term, operands: [Size]) -> Size {
  at = @values.size
  @values.push(if term.form is :constant(value) { value } else { :unknown })
  @is_stale.push(true)
  match term.form {
    :constant(_) => @constants.push(at)
    :opaque(_) | :selector => {}
    :today => @todays.push(at)
    :now => @nows.push(at)
    :applied(operation, _) =>
      @steps.push(Step { operation, operands, result: at, reads_time_of_day: term.is_timed })
  }

  at
}

fn Sampler.set(edit self, at: Size, take value: Value) {
  // Comparing two long tables would cost more than it saves.
  if value is :collection(_) or value != @values[at] {
    @values[at] = value
    @is_stale[at] = true
  }
}

// Each change that unknown data may make to a table doubles its alternatives, and it would take
// minutes to rebuild them all on every day.
fn has_many_tables(value: Value) -> Bool {
  value is :either(alternatives) and alternatives.count(each_one => each_one is :collection(_)) > 4
}

fn Sampler.move_to(edit self, date: Date, second: Int) {
  for index in 0..@todays.size { @set(@todays[index], :date(date)) }
  for index in 0..@nows.size {
    @set(@nows[index], :datetime(dates.midnight(date) + second * micros_per_second))
  }

  var operands = List<Value>()
  for index in 0..@steps.size {
    step = @steps[index]
    if not step.operands.any(at => @is_stale[at]) { continue }
    operands.clear()
    for at in step.operands { operands.push(@values[at]) }
    (at, result) = (step.result, step.apply(operands, @values))
    @set(at, if has_many_tables(result) { :unknown } else { result })
  }

  @is_stale.fill(false)
}

fn Sampler.standing_at(edit self, date: Date, second: Int) -> Standing {
  @move_to(date, second)
  var standing: Standing = [truth_code(@values[@root])]
  for step in @steps {
    if step.reads_time_of_day and step.operation is :compare(_) {
      sign = order(@values[step.operands[0]], @values[step.operands[1]])
      standing.push(sign else truth_code(@values[step.result]))
    }
  }

  standing
}

fn truth_code(value: Value) -> Int {
  match value.truth() {
    some(false) => 0
    some(true) => 1
    none => 2
  }
}

// Whether a value can come and go within a minute.
fn Sampler.reads_seconds(self) -> Bool {
  @steps.any(
    step => step.reads_time_of_day and match step.operation {
      :date_function(:second) | :calculate(:modulo) => true
      :date_function(:format | :format_struct) => step.operands.any(at => {
        @values[at] is :text(pattern) and ["%S", "%T", "%X"].any(code => pattern.contains(code))
      })
      else => false
    }
  )
}

fn Sampler.seconds_to_try(self) -> List<Int> {
  // Each minute of the day is tried, and so is its last second.
  claim every minute in 0..24 * 60 { result.has(minute * 60) }
  claim result.has(last_second)

  stride = if @reads_seconds() { 1 } else { 60 }
  seconds = List.filled_by((last_second + 1) / stride, at => at * stride) + [last_second]
  prove every minute in 0..24 * 60 {
    seconds[if stride == 1 { minute * 60 } else { minute }] == minute * 60
  }

  seconds
}

fn Sampler.scan(edit self, date: Date) -> Scan {
  var scan = Scan()
  for second in @seconds_to_try() {
    standing = @standing_at(date, second)
    _ = scan.get_or_insert(standing, second)
  }

  scan
}

// Returns a day's outcome at a scan's times, and whether the comparisons stand there as they did.
fn Sampler.replay(edit self, date: Date, scan: Scan) -> (Outcome, Bool) {
  var outcome = Outcome {}, fits = true
  for standing, second in scan {
    outcome = outcome.union(@outcome_at(date, second))
    if scan.size > 1 and @standing_at(date, second) != standing { fits = false }
  }

  (outcome, fits)
}

// Trying every minute of every day would be slow. So that's only done for a day that no scan of its
// sort fits, as when the opening hour has changed.
fn Sampler.outcome_on(edit self, date: Date) -> Outcome {
  if @nows.is_empty() { return @outcome_at(date, 0) }
  sort = @standing_at(date, 0) + @standing_at(date, last_second)
  known = copy @scans.get(sort) else []
  var seen = Outcome {}
  for scan in known {
    (outcome, fits) = @replay(date, scan)
    if fits { return outcome }
    seen = seen.union(outcome)
  }

  if known.size == max_scans { return seen }
  scan = Frozen.of(@scan(date))
  @scans.get_or_insert(sort, []).push(scan)
  @replay(date, scan).0
}

fn Sampler.outcome_at(edit self, date: Date, second: Int) -> Outcome {
  @move_to(date, second)
  result = @values[@root]
  match result.truth() {
    some(true) => always_true
    some(false) => always_false
    none => match result {
      :raised(:no_such_date | :unreached) => no_outcome
      :raised(_) => Outcome { raises: true }
      else => Outcome { is_unknown: true }
    }
  }
}

fn Sampler.into_timeline(
  take self,
  horizon: Horizon,
  turning_days: TurningDays? = none,
) -> Timeline {
  var sampler = self
  var outcomes = if turning_days is some(days) {
    sampler.outcomes_by(days, horizon)
  } else {
    List.filled_by(horizon.size, day => sampler.outcome_on(horizon.date(day)))
  }

  day_rules.apply(edit outcomes)
  Timeline { horizon, outcomes }
}

const max_recent = 32

// The latest timelines. Each turn of a loop and each call makes new terms, which often repeat.
pub type Recent {
  horizon: Horizon,
  timelines: List<(Sampler, Timeline)> = [],
  columns: List<(Sampler, Frozen<Column>?)> = [],
}

pub fn Recent.new(horizon: Horizon) -> Recent { Recent { horizon } }

// What needs one of the `absent` values has no outcome while it's missing or None.
pub fn Recent.timeline(
  edit self,
  terms: Terms,
  term: TermId,
  absent: Set<TermId> = Set(),
) -> Timeline {
  plain = if absent.is_empty() { term } else { none }
  @sampled(Sampler.doing_without(terms, term, absent), terms, plain)
}

// `term` is given if the sampler just evaluates that, so that its turning days can be used.
fn Recent.sampled(edit self, take sampler: Sampler, terms: Terms, term: TermId?) -> Timeline {
  if @timelines.first_where(((known, _)) => known == sampler) is some((_, found)) { return found }
  if @timelines.size == max_recent { _ = @timelines.remove(0) }
  turning_days = if term is some(root) { @turning_days(terms, root) } else { none }
  sampled = (copy sampler).into_timeline(@horizon, turning_days)
  @timelines.push((sampler, sampled))
  sampled
}

// Returns the first day from `start` up to `end` on which a term can be true.
pub fn first_possible_day(
  terms: Terms,
  term: TermId,
  horizon: Horizon,
  start: Day,
  end: Day,
) -> Day? {
  var sampler = Sampler.new(terms, [term])
  for day in start..end {
    if sampler.outcome_on(horizon.date(day)).may_be_true() { return day }
  }

  none
}

// Whether a term gives something else, at some time of day, on one date than on another.
pub fn differs_at_some_time(terms: Terms, term: TermId, first: Date, second: Date) -> Bool {
  var sampler = Sampler.new(terms, [term])
  sampler.seconds_to_try()
    .any(at => sampler.outcome_at(first, at) != sampler.outcome_at(second, at))
}

// Whether terms of two traces are worked out by the same steps.
pub fn are_alike(terms: Terms, roots: [TermId], others: Terms, other_roots: [TermId]) -> Bool {
  Sampler.new(terms, roots) == Sampler.new(others, other_roots)
}

// Returns the values of these terms as a day begins, and of all that they need.
pub fn values_on(terms: Terms, roots: [TermId], date: Date) -> Map<TermId, Value> {
  var (sampler, positions) = Sampler.with_positions(terms, roots)
  sampler.move_to(date, 0)
  Map.of_pairs(positions.map((id, at) => (id, copy sampler.values[at])))
}

// Returns what a value raises on a day when `succeeds` is false. That's as the day begins, unless
// the script doesn't get there until later.
pub fn raised_on(terms: Terms, value: TermId, succeeds: TermId, date: Date) -> Exception? {
  var (sampler, positions) = Sampler.with_positions(terms, [value, succeeds])
  sampler.move_to(date, 0)
  if sampler.values[positions[succeeds]] is :raised(_) | :unknown and not sampler.nows.is_empty() {
    for second in sampler.seconds_to_try() {
      sampler.move_to(date, second)
      if sampler.values[positions[succeeds]] == :bool(false) { break }
    }
  }

  if sampler.values[positions[value]] is :raised(exception) { exception } else { none }
}
