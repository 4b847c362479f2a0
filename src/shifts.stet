// Finds the turns of a loop that differ only in how far they shift the clock, as those of
// `for n in range(365): check(today + timedelta(days=n))` do. Their sites make up a series.
import ./python/operators { Operator }
import ./python/value { micros_per_day }
import ./sites { Place, Site, SiteId }
import ./terms { TermId, Terms }

// A term that's `source` moved by some days. Months and years count as none.
type Shift { source: TermId, days: F64 }

pub fn find_series(terms: Terms, edit sites: [Site]) {
  var turns = Map<(Size, Place), List<SiteId>>()
  for id in 0..sites.size {
    sites[id].days_ahead = days_ahead(terms, sites[id].term) else 0
    if sites[id].route is some(route) { turns.get_or_insert((route, sites[id].place), []).push(id) }
  }

  for _, ids in turns {
    if ids.all(id => days_ahead(terms, sites[id].term) is none) { continue }
    var nearest = List<SiteId>()  // The least shifted site of each series.
    for id in ids.sorted_by(id => F64(sites[id].days_ahead).abs()) {
      series = nearest.first_where(other => is_shift_of(terms, sites[id].term, sites[other].term))
      sites[id].series = series else id
      if series is none { nearest.push(id) }
    }
  }
}

// How many days a term looks ahead of the clock, or none if it doesn't shift that.
pub fn days_ahead(terms: Terms, root: TermId) -> Int? {
  var ahead = Map<TermId, F64>()
  for id in terms.needed_for([root]) {
    inner =
      terms.operands(id).filter_map(operand => try ahead.get(operand)).max_by(days => days.abs())
    if shift_in(terms, id) is some(shift) {
      ahead[id] = (inner else 0.0) + shift.days
    } else if inner is some(days) {
      ahead[id] = days
    }
  }

  (try ahead.get(root)).round().to_int()
}

fn shift_in(terms: Terms, id: TermId) -> Shift? {
  (source, amount, sign) = match terms.get(id).form {
    :applied(:calculate(:add), [left, right]) if not terms.can_vary(left) => (right, left, 1.0)
    :applied(:calculate(:add), [left, right]) => (left, right, 1.0)
    :applied(:calculate(:subtract), [left, right]) => (left, right, -1.0)
    else => return none
  }

  if terms.origin(source) is not (:clock | :doubtful) { return none }
  value = try terms.value(amount)
  if value is :delta(micros) {
    return Shift { source, days: sign * F64(micros) / F64(micros_per_day) }
  }

  // A number that could be a year or a timestamp, as in `today.year - issued`, is a written date.
  number = try value.number()
  (unit, least_date) = match terms.get(source).form {
    :applied(:date_function(:year | :month), _) => (0.0, 1000.0)
    :applied(:date_function(:ordinal), _) => (1.0, 100_000.0)
    _ if is_timestamp(terms, source) => (1.0 / 86_400.0, 1e9)
    else => return none
  }

  if number.abs() < least_date { Shift { source, days: sign * number * unit } } else { none }
}

// Adds the next step of `day += timedelta(days=1)` to the last, or a loop would make a long chain.
pub fn join_steps(edit terms: Terms, operator: Operator, day: TermId, step: TermId) -> TermId? {
  :applied(operation, [start, last]) = copy terms.get(day).form else return none
  is_whole = [last, step].all(id => {
    terms.value(id) is some(:delta(micros)) and micros % micros_per_day == 0
  })

  if operator is not (:add | :subtract) or operation != :calculate(operator) or not is_whole {
    return none
  }

  total = terms.apply(:calculate(:add), [last, step])
  terms.apply(operation, [start, total])
}

fn is_timestamp(terms: Terms, id: TermId) -> Bool {
  var inner = id
  while terms.get(inner).form is :applied(:builtin(:to_int) | :calculate(:add), [first, ..]) {
    inner = first
  }

  terms.get(inner).form is :applied(:date_function(:timestamp), _)
}

pub fn unshifted(terms: Terms, id: TermId) -> TermId {
  var inner = id
  while shift_in(terms, inner) is some(shift) { inner = shift.source }
  inner
}

// Whether a term is the clock's year, maybe moved by some years.
pub fn is_year(terms: Terms, id: TermId) -> Bool {
  terms.get(unshifted(terms, id)).form is :applied(:date_function(:year), [day])
    and terms.get(day).form is :today
}

// Whether a test compares two shifts of one day, as `day < today + timedelta(days=30)` does.
pub fn compares_shifts(terms: Terms, test: TermId) -> Bool {
  terms.get(test).form is :applied(:compare(_), [left, right])
    and not (terms.get(test).is_uncertain or terms.get(test).is_timed)
    and unshifted(terms, left) == unshifted(terms, right)
}

// Whether two terms are the same but for their shifts.
fn is_shift_of(terms: Terms, first: TermId, second: TermId) -> Bool {
  var waiting: List<(TermId, TermId)> = [(first, second)], seen = Set<(TermId, TermId)>()
  while waiting.pop() is some((left, right)) {
    (one, other) = (unshifted(terms, left), unshifted(terms, right))
    if one == other or seen.has((one, other)) { continue }
    seen.add((one, other))
    is_same = match (terms.get(one).form, terms.get(other).form) {
      (:applied(operation, operands), :applied(other_operation, others)) => {
        if operands.size != others.size { return false }
        for at, operand in operands { waiting.push((operand, others[at])) }
        operation == other_operation
      }
      (:today | :now, :today | :now) | (:opaque(_), :opaque(_)) => true
      (form, other_form) => form == other_form
    }

    if not is_same { return false }
  }

  true
}
