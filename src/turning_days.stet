// Finds the only days on which a term can change, if it just compares the day with written values.
// A search of a long table has such a term for each row, and trying each on every day would be
// slow.
part of sampler

// A value of the clock on each day. `by_value` has the days in the order of their values.
type Column { values: List<Value>, by_value: List<Day>, is_rising: Bool }

// Returns none unless the values are all numbers, all texts or all dates.
fn Sampler.into_column(take self, horizon: Horizon) -> Frozen<Column>? {
  var sampler = self, values = List<Value>(), is_rising = true
  for day in 0..horizon.size {
    sampler.move_to(horizon.date(day), 0)
    value = sampler.values[sampler.root]
    if value is not (:int(_) | :text(_) | :date(_)) { return none }
    if try order(values.last() else value, value) > 0 { is_rising = false }
    values.push(value)
  }

  var by_value = List.filled_by(horizon.size, day => Day(day))
  if not is_rising {
    by_value.sort_with((first, second) => order(values[first], values[second]) == -1)
  }

  Frozen.of(Column { values, by_value, is_rising })
}

// An operation on a value of the clock and a written one, which is first if `is_reversed`.
type Test { operation: Operation, running: TermId, written: Value, is_reversed: Bool }

// The days on which a test may differ from the day before.
fn Column.turning_days(self, test: Test) -> List<Day>? {
  match (test.operation, test.written, test.is_reversed) {
    (:compare(:within), :collection(table), false) => table.items.flat_map(item => @edges_of(item))
    (:has_key, :collection(table), true) if table.kind == :dict =>
      table.items.flat_map(item => @edges_of(item))
    (:compare(:within), :text(line), false) => @changes_of(text => line.contains(text))
    (:builtin(:starts_with), :text(line), true) => @changes_of(text => line.starts_with(text))
    (:compare(:same | :within), _, _) => none
    (:compare(comparator), limit, _)
      if order(@values[0], limit) is not none and (@is_rising or comparator == :equal) =>
        @edges_of(limit)
    else => none
  }
}

// The days on which the column comes to a value or leaves it. If it rises, it may only pass it.
fn Column.edges_of(self, limit: Value) -> List<Day> {
  if order(@values[0], limit) is none { return [] }
  start = @by_value.partition_point(day => order(@values[day], limit) == -1)
  end = @by_value.partition_point(day => order(@values[day], limit) != 1)
  if @is_rising { return [Day(start), Day(end)] }
  @by_value[start..end].flat_map(day => [day, Day(day + 1)].list())
}

fn Column.changes_of(self, holds: fn(Str) -> Bool) -> List<Day>? {
  var days = List<Day>(), held = false
  for day, value in @values {
    if holds(try value.as_text()) == held { continue }
    days.push(day)
    held = not held
  }

  days
}

fn Recent.column(edit self, terms: Terms, term: TermId) -> Frozen<Column>? {
  sampler = Sampler.new(terms, [term])
  if @columns.first_where(((known, _)) => known == sampler) is some((_, found)) { return found }
  if @columns.size == max_recent { _ = @columns.remove(0) }
  column = (copy sampler).into_column(@horizon)
  @columns.push((sampler, column))
  column
}

// Returns none if the term may change on any day.
fn Recent.turning_days(edit self, terms: Terms, root: TermId) -> Set<Day>? {
  // The first go with the day, and the others with the time of day and the tests' outcomes.
  var running = Set<TermId>(), hourly = Set<TermId>(), tests = List<Test>()
  for id in terms.needed_for([root]) {
    match terms.get(id).form {
      :today => running.add(id)
      :applied(operation, operands) if operands.any(one => terms.get(one).form is :now) => match (
        operation,
        operands,
      ) {
        (:date_function(:hour | :minute | :time), _) => hourly.add(id)
        (:builtin(:format), [_, spec]) if is_date_pattern(terms.value(spec)) => running.add(id)
        else => return none
      }
      :applied(_, operands)
        if operands.any(one => running.has(one)) and operands.any(one => hourly.has(one)) =>
          return none
      :applied(operation, operands) if operands.any(one => running.has(one)) => if as_test(
        terms, operation, operands,
      ) is some(test) {
        tests.push(test)
      } else {
        running.add(id)
      }
      :applied(_, operands) if operands.any(one => hourly.has(one)) => hourly.add(id)
      else => {}
    }
  }

  if running.has(root) { return none }
  var days = Set<Day>()
  for test in tests {
    days.extend(try (try @column(terms, test.running)).turning_days(test))
  }

  days
}

fn is_date_pattern(spec: Value?) -> Bool {
  spec is some(:text(pattern)) and not pattern.is_empty() and dates.shows_only_the_date(pattern)
}

fn as_test(terms: Terms, operation: Operation, operands: [TermId]) -> Test? {
  if operation is not (:compare(_) | :has_key | :builtin(:starts_with)) { return none }
  is_reversed = terms.is_on_clock(operands[1])
  (running, other) = if is_reversed {
    (operands[1], operands[0])
  } else {
    (operands[0], operands[1])
  }

  Test { operation, running, written: try terms.value(other), is_reversed }
}

// Evaluates the first day and these, and gives each other day the outcome of the day before.
fn Sampler.outcomes_by(edit self, turning_days: Set<Day>, horizon: Horizon) -> List<Outcome> {
  var outcomes = List<Outcome>()
  for end in turning_days.keys().sorted() + [horizon.size] {
    if end > outcomes.size {
      outcomes.grow_to(end, @outcome_on(horizon.date(outcomes.size)))
    }
  }

  outcomes
}
