// Finds the tests that wait for another day, as a daily job's `today != last_day` does. All
// readings of the clock are evaluated on the same day, on which such a test never changes. The
// script gets past it all the same, so its outcome has to be unknown.
import ./horizon { Horizon }
import ./python/operation { Operation }
import ./sampler { Recent }
import ./sites { Site }
import ./terms { TermId, Terms }
import ./timeline { Outcome, Timeline }

// The readings of the clock that a value is made from.
type Readings =
  | zero
  | one(TermId)
  | several
  | related  // One has been subtracted from another, or compared with it.

fn Readings.joined(self, other: Readings) -> Readings {
  match (self, other) {
    (:related, _) | (_, :related) => :related
    (:zero, only) | (only, :zero) => only
    else => if self == other { self } else { :several }
  }
}

fn is_test(operation: Operation) -> Bool { operation is :compare(_) | :has_key }

fn readings_from(operation: Operation, operands: [Readings]) -> Readings {
  var all = Readings.zero
  for readings in operands { all = all.joined(readings) }
  relates = is_test(operation) or operation == :calculate(:subtract)
  if relates and all == :several and not operands.has(:zero) { :related } else { all }
}

// Returns an unknown for a test that would be a wait without its written date, as in
// `today >= min(start + WAIT, END)`, and otherwise the test itself. That date is then only a case.
pub fn or_capped(edit terms: Terms, test: TermId, horizon: Horizon) -> TermId {
  :applied(operation, operands) = copy terms.get(test).form else return test
  if operands.all(id => terms.get(id).cases.is_empty()) { return test }
  free = terms.without_caps(test, terms.caps_in(test))
  if free == test or not relates_readings(terms, free) { return test }
  var recent = Recent.new(horizon)
  truth = constant_truth(recent.timeline(terms, free)) else return test

  // The date has to end the wait. In `today >= min(start, END)` there's none for it to end.
  cases = terms.cases_of(operation, operands)
  at_first = sampler.values_on(terms, cases, horizon.date(0))
  if cases.any(case => at_first[case].truth() != not truth) {
    terms.elapsed_time(cases)
  } else {
    test
  }
}

fn relates_readings(terms: Terms, test: TermId) -> Bool {
  var readings = Map<TermId, Readings>()
  for id in terms.needed_for([test]) { readings[id] = readings_of(terms, id, readings) }
  readings[test] == :related
}

// `known` has the readings of the term's operands.
fn readings_of(terms: Terms, id: TermId, known: Map<TermId, Readings>) -> Readings {
  match terms.get(id).form {
    :constant(_) | :opaque(_) | :selector => :zero
    :today | :now => :one(terms.day_of(id))
    :applied(operation, operands) =>
      readings_from(operation, operands.map(operand => known[operand]))
  }
}

// What a test gives on every day, if that's always the same.
fn constant_truth(timeline: Timeline) -> Bool? {
  Outcome { is_true, is_false, is_unknown, .. } = timeline.overall()
  if is_true != is_false and not is_unknown { is_true } else { none }
}

pub fn make_unknown(edit terms: Terms, edit sites: [Site], horizon: Horizon) {
  var recent = Recent.new(horizon)
  waits = find(terms, sites, edit recent)
  if waits.is_empty() { return }

  // What the script only gets to by waiting is possible, as it is after any other timeout.
  var blocks = Blocks { waits, recent }
  for edit site in sites {
    if blocks.is_blocked(terms, site.guard) { site.is_uncertain = true }
  }

  for id in waits { terms.forget(id) }
}

type Blocks { waits: Set<TermId>, recent: Recent, known: Map<TermId, Bool> = Map() }

// Whether one of a guard's tests is never passed without waiting. They're asked one by one, as the
// guards of a table's rows are long and have most of their tests in common.
fn Blocks.is_blocked(edit self, terms: Terms, guard: TermId) -> Bool {
  if @known.get(guard) is some(answer) { return answer }
  answer = if terms.get(guard).form is :applied(:conjunction, [outer, inner]) {
    @is_blocked(terms, outer) or @is_blocked(terms, inner)
  } else {
    terms.needed_for([guard]).any(id => @waits.has(id))
      and not @recent.timeline(terms, guard).overall().may_be_true()
  }

  @known[guard] = answer
  answer
}

// Such a table, as in `RATES[today.year]`, has written keys and not earlier days.
fn is_picked_by_clock(terms: Terms, table: TermId) -> Bool {
  terms.get(table).form is :applied(:subscript, [_, key]) and terms.can_vary(key)
}

fn find(terms: Terms, sites: [Site], edit recent: Recent) -> Set<TermId> {
  // A value can be a test by itself, as in `if (today - last_day).days`.
  tested = Set.of(sites.filter(site => site.role is :condition([])).map(site => site.term))
  var waits = Set<TermId>(), readings = Map<TermId, Readings>()
  for id in terms.needed_for(sites.flat_map(site => [site.term, site.guard])) {
    readings[id] = readings_of(terms, id, readings)
    :applied(operation, operands) = terms.get(id).form else continue
    may_wait = readings[id] == :related
      and (is_test(operation) or tested.has(id))
      and not (operation == :has_key and is_picked_by_clock(terms, operands[0]))
    if may_wait and constant_truth(recent.timeline(terms, id)) is not none { waits.add(id) }
    if is_test(operation) or waits.has(id) { readings[id] = :zero }
  }

  waits
}
