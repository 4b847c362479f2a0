// Keeps track of what a variable may hold once a script renews it from the clock. An earlier
// reading has no known value, so it's unknown. But unlike unknown data it can't expire, and the
// written deadlines that it may have replaced still can.
part of terms

// Where a value comes from.
pub type Origin =
  | written   // The scripts give it, though the clock may pick among several.
  | clock     // It's a reading, maybe moved or put in another form, or else it's written.
  | doubtful  // The same, but unknown data may stand in its place.
  | timeout   // It comes from the time since an earlier turn's reading.
  | other

// A variable with more deadlines than this counts as unknown data.
const max_cases = 16

// A number this large is a timestamp, and not a length of time.
const least_timestamp = 1_000_000_000.0

fn Origin.has_reading(self) -> Bool { self is :clock | :doubtful }

pub fn Terms.origin(self, id: TermId) -> Origin { @get(id).origin }

// Whether a term is unknown because it may be an earlier reading of the clock.
pub fn Terms.is_renewed(self, id: TermId) -> Bool { @is_blank(id) and @origin(id).has_reading() }

pub fn Terms.is_past(self, id: TermId) -> Bool { @get(id).reading?.is_past == true }

// The written values that a term has unless a reading has replaced them.
pub fn Terms.deadlines(self, id: TermId) -> List<TermId> {
  @get(id).cases.filter(case => not @is_past(case))
}

pub fn Terms.blank(edit self, origin: Origin, take cases: List<TermId>) -> TermId {
  if origin is :written | :other and cases.is_empty() { return unknown }
  @add(Term { form: :constant(:unknown), is_uncertain: true, origin, cases })
}

// Returns an unknown that's any of these values, as an earlier turn of a loop may have left them.
pub fn Terms.any_of(edit self, sides: [TermId]) -> TermId {
  origin = @origin_of_any(sides)
  if not origin.has_reading() { return unknown }
  reading = sides.filter_map(side => @reading_in(side)).first()
  readings: List<TermId> = if reading is some(id) { [@as_case(@past(id))] } else { [] }
  @blank(origin, readings + @deadlines_of_any(sides).first_items(max_cases))
}

// Picks a reading from among a term's alternatives.
fn Terms.reading_in(self, id: TermId) -> TermId? {
  if not @origin(id).has_reading() { return none }
  match @get(id).form {
    :constant(_) => @reading_in(try @get(id).cases.first_where(case => @is_past(case)))
    :applied(:choice, [_, first, second]) => @reading_in(first) else @reading_in(second)
    :applied(:identity, [inner]) => @reading_in(inner)
    else => id
  }
}

fn Terms.origin_of_any(edit self, sides: [TermId]) -> Origin {
  is_known = sides.all(side => @origin(side) is :written | :clock)
  if not sides.any(side => @origin(side).has_reading()) {
    return if is_known { :written } else { :other }
  }

  if is_known and @deadlines_of_any(sides).size <= max_cases { :clock } else { :doubtful }
}

pub fn Terms.deadlines_of_any(edit self, sides: [TermId]) -> List<TermId> {
  var found = List<TermId>()
  for side in sides {
    is_written = @value(side).map(value => may_be_deadline(value)) else (@origin(side) == :written)
    deadlines: List<TermId> = if is_written { [@as_case(side)] } else { @deadlines(side) }
    for case in deadlines {
      if not found.any(other => @is_alike(case, other, max_lookback)) { found.push(case) }
    }
  }

  found
}

// Placeholders such as None, 0 and `datetime.min` aren't deadlines.
fn may_be_deadline(value: Value) -> Bool {
  match value {
    :date(date) => date.year > 1970
    :datetime(micros) => micros > 0
    :either(values) => values.any(one => may_be_deadline(one))
    :collection(table) => table.kind is not (:list | :set | :dict) and not table.has_kept
    :int(_) | :float(_) | :text(_) => value.truth() == true
    else => false
  }
}

fn Terms.as_case(edit self, id: TermId) -> TermId {
  if @get(id).cases.is_empty() { @likely(id) } else { @add(Term { ..@get(id), cases: [] }) }
}

// The operands of which an operation gives just one, if it's such an operation.
fn sides_of(operation: Operation, operands: [TermId]) -> [TermId]? {
  match operation {
    :choice => operands[1..]
    :disjunction => operands
    :builtin(:least | :greatest) if operands.size > 1 => operands
    else => none
  }
}

// Whether an operation moves a time, or gives a part of it or another form of it.
fn reshapes(operation: Operation) -> Bool {
  operation is :calculate(_)
    | :date_function(_)
    | :slice
    | :subscript
    | :build(:tuple)
    | :builtin(
      :to_int | :to_float | :to_text | :to_tuple | :absolute | :round | :divmod | :format
        | :fill_fields
    )
}

fn Terms.origin_of(edit self, operation: Operation, operands: [TermId]) -> Origin {
  if sides_of(operation, operands) is some(sides) { return @origin_of_any(sides) }
  if @is_timeout(operation, operands) { return :timeout }
  if not reshapes(operation) { return :other }

  // A setting's default may say how far a reading is moved.
  sources = operands.filter(id => @can_vary(id) or @is_blank(id))
  if sources.any(id => @origin(id) is :timeout | :other) { return :other }
  readings = sources.filter(id => @origin(id).has_reading())
  is_picked = operation == :subscript and not readings.has(operands[0])
  if readings.is_empty() or is_picked or operation == :date_function(:new_delta) {
    return if sources.any(id => @is_blank(id)) { :other } else { :written }
  }

  if @mixes_in_date(operation, operands) { return :other }
  if readings.any(id => @origin(id) == :doubtful) { :doubtful } else { :clock }
}

fn Terms.is_timeout(self, operation: Operation, operands: [TermId]) -> Bool {
  if operands.any(id => @origin(id) == :timeout) { return not operands.any(id => @can_vary(id)) }
  operation is :compare(_) | :calculate(:subtract)
    and operands.any(id => @is_blank(id))
    and operands.all(id => @origin(id) == :clock or (@can_vary(id) and @origin(id) == :doubtful))
}

// Whether a reading is combined with a written date, as in `now.replace(year=2030)`.
fn Terms.mixes_in_date(self, operation: Operation, operands: [TermId]) -> Bool {
  if operation is :date_function(function) {
    is_second = function == :format_struct or (function == :replace and operands[1] != null)
    year = operands[if is_second { 1 } else { 0 }]
    return not @origin(year).has_reading()
  }

  operands.filter_map(id => @value(id)).any(value => {
    if operation is :calculate(_) and value.number() is some(number) {
      number >= least_timestamp
        and (number >= least_timestamp * 1e9 or not operands.any(id => @counts_nanoseconds(id)))
    } else {
      value.is_dated()
    }
  })
}

fn Terms.counts_nanoseconds(self, id: TermId) -> Bool {
  reading = @reading_in(id) else return false
  @needed_for([reading]).any(part => @get(part).form is :applied(:date_function(:nanoseconds), _))
}

// What an operation gives in each of its operands' cases.
pub fn Terms.cases_of(edit self, operation: Operation, operands: [TermId]) -> List<TermId> {
  if sides_of(operation, operands) is some(sides) {
    if not sides.any(side => @origin(side).has_reading() or @get(side).reading is not none) {
      return []
    }

    deadlines = @deadlines_of_any(@within_limits(operation, sides))
    return @capped_past(operation, sides) + deadlines.first_items(max_cases)
  }

  // A lookup by a case is a site of its own.
  varied = if operation == :subscript { operands[..1] } else { operands }
  if varied.all(id => @get(id).cases.is_empty()) { return [] }
  if not reshapes(operation) and operation is not (:compare(_) | :negation) { return [] }
  var combinations: List<List<TermId>> = [[]]
  for id in operands {
    cases: List<TermId> = if @get(id).cases.is_empty() { [id] } else { @get(id).cases }
    combinations = combinations.flat_map(start => cases.map(case => start + [case]))
    combinations.truncate(max_cases + 1)
  }

  combinations.filter_map(given => {
    case = @apply(operation, given)
    is_lost = @is_blank(case) or (@is_unknown(case) and given.any(id => @is_past(id)))
    if is_lost { none } else { case }
  })
}

// The deadlines that `min` or `max` can give, so that one that another overrules isn't a case.
fn Terms.within_limits(edit self, operation: Operation, sides: [TermId]) -> List<TermId> {
  limits = sides.filter(side => @origin(side) == :written)
  if operation is not :builtin(_) or limits.is_empty() { return sides }
  limit = @one_among(operation, limits)
  others = @deadlines_of_any(sides.filter(side => not limits.has(side)))
  others.map(other => @apply(operation, [other, limit])) + [limit]
}

// An earlier reading is still a case once it's capped, as in `min(last.year, 2028)`.
fn Terms.capped_past(edit self, operation: Operation, sides: [TermId]) -> List<TermId> {
  if operation != :builtin(:least) or not sides.any(side => @is_renewed(side)) { return [] }
  given = sides.map(side => @get(side).cases.first_where(case => @is_past(case)) else side)
  if given.any(side => @is_unknown(side)) { return [] }
  capped = @apply(operation, given)
  if @is_past(capped) { [@as_case(capped)] } else { [] }
}

// Applies an operation whose result is unknown, since one of its operands is.
pub fn Terms.apply_to_unknown(edit self, operation: Operation, operands: [TermId]) -> TermId {
  (origin, cases) = (@origin_of(operation, operands), @cases_of(operation, operands))
  is_beside_clock = origin is not (:clock | :timeout) and operands.any(id => @can_vary(id))
  if not is_beside_clock { return @blank(origin, cases) }
  result = @opaque(operands)
  @all[Int(result)].cases = cases
  result
}
