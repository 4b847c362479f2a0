// Finds the only days on which a term can change, if it just compares the day with written values.
// A search of a long table has such a term for each row, and trying each on every day would be
// slow.
part of sampler

// A value of the clock on each day. `by_value` has the days in the order of their values.
type Column { values: List<Value>, by_value: List<Day>, is_rising: Bool }

// Returns none unless the values are all numbers, all texts or all dates.
fn Sampler.into_column(take self, horizon: Horizon) -> Frozen<Column>? {
  var sampler = self, values = List<Value>(), is_rising = true
  for day in 0..horizon.size {
    sampler.move_to(horizon.date(day), 0)
    value = sampler.values[sampler.root]
    if value is not (:int(_) | :text(_) | :date(_)) { return none }
    if try order(values.last() else value, value) > 0 { is_rising = false }
    values.push(value)
  }

  var by_value = List.filled_by(horizon.size, day => Day(day))
  if not is_rising {
    by_value.sort_with((first, second) => order(values[first], values[second]) == -1)
  }

  Frozen.of(Column { values, by_value, is_rising })
}

// An operation on a value of the clock and a written one, which is first if `is_reversed`.
type Test { operation: Operation, running: TermId, written: Value, is_reversed: Bool }

// The days on which a test may differ from the day before.
fn Column.turning_days(self, test: Test) -> List<Day>? {
  match (test.operation, test.written, test.is_reversed) {
    (:compare(:within), :collection(table), false) => table.items.flat_map(item => @edges_of(item))
    (:has_key, :collection(table), true) if table.kind == :dict =>
      table.items.flat_map(item => @edges_of(item))
    (:compare(:within), :text(line), false) => @changes_of(text => line.contains(text))
    (:builtin(:starts_with), :text(line), true) => @changes_of(text => line.starts_with(text))
    (:compare(:same | :within), _, _) => none
    (:compare(comparator), limit, _)
      if order(@values[0], limit) is not none and (@is_rising or comparator == :equal) =>
        @edges_of(limit)
    else => none
  }
}

// The days on which the column comes to a value or leaves it. If it rises, it may only pass it.
fn Column.edges_of(self, limit: Value) -> List<Day> {
  if order(@values[0], limit) is none { return [] }
  start = @by_value.partition_point(day => order(@values[day], limit) == -1)
  end = @by_value.partition_point(day => order(@values[day], limit) != 1)
  if @is_rising { return [Day(start), Day(end)] }
  @by_value[start..end].flat_map(day => [day, Day(day + 1)].list())
}

fn Column.changes_of(self, holds: fn(Str) -> Bool) -> List<Day>? {
  var days = List<Day>(), held = false
  for day, value in @values {
    if holds(try value.as_text()) == held { continue }
    days.push(day)
    held = not held
  }

  days
}

fn Recent.column(edit self, terms: Terms, term: TermId) -> Frozen<Column>? {
  sampler = Sampler.new(terms, [term])
  if @columns.first_where(((known, _)) => known == sampler) is some((_, found)) { return found }
  if @columns.size == max_recent { _ = @columns.remove(0) }
  column = (copy sampler).into_column(@horizon)
  @columns.push((sampler, column))
  column
}

// Between two of these days, a term's outcomes repeat after `period` days.
type TurningDays { days: Set<Day>, period: Size }

// Returns none if the term may change on any day.
fn Recent.turning_days(edit self, terms: Terms, root: TermId) -> TurningDays? {
  var days = Set<Day>(), needed = Set<TermId>(), waiting = [root].list()
  while waiting.pop() is some(id) {
    if needed.has(id) or terms.is_unknown(id) { continue }
    if crossings(terms, id, @horizon) is some(found) {
      days.extend(found)
    } else {
      needed.add(id)
      waiting.extend(terms.operands(id))
    }
  }

  // These go with the day. The others go with the time of the week and the tests' outcomes.
  var running = Set<TermId>(), tests = List<Test>(), period = 1
  for id in needed.keys().sorted() {
    match terms.get(id).form {
      :today => running.add(id)
      :applied(:date_function(:weekday | :iso_weekday), [day]) if terms.get(day).form is :today =>
        period = 7
      :applied(operation, operands) if operands.any(one => terms.get(one).form is :now) => match (
        operation,
        operands,
      ) {
        (:date_function(:hour | :minute | :time), _) => {}
        (:builtin(:format), [_, spec]) if is_date_pattern(terms.value(spec)) => running.add(id)
        else => return none
      }
      :applied(_, operands)
        if operands.any(one => running.has(one))
          and operands.any(one => terms.get(one).is_timed and not running.has(one)) => return none
      :applied(operation, operands) if operands.any(one => running.has(one)) => if as_test(
        terms, operation, operands,
      ) is some(test) {
        tests.push(test)
      } else {
        running.add(id)
      }
      else => {}
    }
  }

  if running.has(root) { return none }
  for test in tests {
    days.extend(try (try @column(terms, test.running)).turning_days(test))
  }

  TurningDays { days, period }
}

// The days around those on which a value that only rises, or only falls, meets a written one. It's
// none for any other term.
fn crossings(terms: Terms, test: TermId, horizon: Horizon) -> List<Day>? {
  :applied(:compare(comparator), operands) = terms.get(test).form else return none
  if comparator is :same | :within or not is_steady(terms, try only_varying(terms, operands)) {
    return none
  }

  var (sampler, positions) = Sampler.with_positions(terms, operands)
  sides = (positions[operands[0]], positions[operands[1]])
  last = horizon.size - 1
  (at_first, at_last) =
    (try sampler.sign_on(horizon.date(0), sides), try sampler.sign_on(horizon.date(last), sides))
  edges = [
    first_day_when(last, day => sampler.sign_on(horizon.date(day), sides) != at_first),
    first_day_when(last, day => sampler.sign_on(horizon.date(day), sides) == at_last),
    last,
  ]

  // A time may meet its limit in the course of the day before, or just as a day begins.
  edges.flat_map(edge => [max(edge - 1, 0), edge, min(edge + 1, last)].list()).map(day => Day(day))
}

fn Sampler.sign_on(edit self, date: Date, sides: (Size, Size)) -> Int? {
  @move_to(date, 0)
  order(@values[sides.0], @values[sides.1])
}

// `holds` has to stay true once it is. Returns `last` if it's never true before then.
fn first_day_when(last: Day, holds: fn(Day) -> Bool) -> Day {
  var low: Day = 0, high = last
  while low < high {
    middle = low + (high - low) / 2
    if holds(middle) { high = middle } else { low = middle + 1 }
  }

  low
}

fn only_varying(terms: Terms, operands: [TermId]) -> TermId? {
  if operands.filter(id => terms.can_vary(id)) is [only] { only } else { none }
}

// Whether a value only rises with the time, or only falls.
fn is_steady(terms: Terms, root: TermId) -> Bool {
  var id = root
  while terms.get(id).form is :applied(operation, operands) {
    id = only_varying(terms, operands) else return false
    is_kept = match operation {
      :identity | :builtin(:to_int | :to_float) => true
      :date_function(:date | :year | :ordinal | :timestamp | :days | :total_seconds) => true
      :calculate(:add | :subtract | :multiply) => operands.all(one => {
        one == id
          or terms.value(one) is some(:int(_) | :float(_) | :delta(_) | :date(_) | :datetime(_))
      })
      :calculate(:divide | :floor_divide) => operands[0] == id
      else => false
    }

    if not is_kept { return false }
  }

  terms.get(id).form is :today | :now
}

fn is_date_pattern(spec: Value?) -> Bool {
  spec is some(:text(pattern)) and not pattern.is_empty() and dates.shows_only_the_date(pattern)
}

fn as_test(terms: Terms, operation: Operation, operands: [TermId]) -> Test? {
  if operation is not (:compare(_) | :has_key | :builtin(:starts_with)) { return none }
  is_reversed = terms.can_vary(operands[1])
  (running, other) = if is_reversed {
    (operands[1], operands[0])
  } else {
    (operands[0], operands[1])
  }

  Test { operation, running, written: try terms.value(other), is_reversed }
}

// Evaluates a period from the first day and from each turning day, and repeats it up to the next.
fn Sampler.outcomes_by(edit self, turning: TurningDays, horizon: Horizon) -> List<Outcome> {
  var outcomes = List<Outcome>()
  for end in turning.days.keys().sorted() + [horizon.size] {
    start = outcomes.size
    for day in start..min(start + turning.period, end) {
      outcomes.push(@outcome_on(horizon.date(day)))
    }

    for day in outcomes.size..end { outcomes.push(outcomes[day - turning.period]) }
  }

  outcomes
}
