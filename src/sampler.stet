// Evaluates terms on each day.
import ./horizon { Day, Horizon }
import ./python/dates
import ./python/operation { Operation }
import ./python/value { Value, micros_per_second, order }
import ./terms { TermId, Terms }
import ./timeline { Outcome, Timeline, always_false, always_true }

// The clock is read in whole seconds, so that `now <= 23:59:59` holds for all of its day.
const last_second = 86_399

// One operation, which reads and writes positions in a Sampler's values.
type Step { operation: Operation, operands: List<Size>, result: Size, reads_time_of_day: Bool }

// How each comparison stands at one instant.
type Standing = List<Int>

type Sampler {
  horizon: Horizon,
  values: List<Value> = [],
  is_stale: List<Bool> = [],  // Whether a value has changed, so that its users have to be redone.
  todays: List<Size> = [],
  nows: List<Size> = [],
  steps: List<Step> = [],
  outputs: List<Size> = [],

  // The seconds at which to evaluate a day, by how its comparisons stand at its two ends.
  telling_seconds: Map<Standing, List<Int>> = Map(),
}

fn Sampler.new(terms: Terms, roots: [TermId], horizon: Horizon) -> Sampler {
  var sampler = Sampler { horizon }, positions = Map<TermId, Size>()
  for at, id in terms.needed_for(roots) {
    positions[id] = at
    sampler.values.push(terms.value(id) else :unknown)
    sampler.is_stale.push(true)
    match terms.get(id).form {
      :constant(_) | :opaque(_) => {}
      :today => sampler.todays.push(at)
      :now => sampler.nows.push(at)
      :applied(operation, operands) => sampler.steps.push(Step {
        operation,
        operands: operands.map(operand => positions[operand]),
        result: at,
        reads_time_of_day: terms.get(id).reading is not none,
      })
    }
  }

  sampler.outputs = roots.map(root => positions[root])
  sampler
}

fn Sampler.set(edit self, at: Size, take value: Value) {
  // Comparing two long tables would cost more than it saves.
  if value is :collection(_) or value != @values[at] {
    @values[at] = value
    @is_stale[at] = true
  }
}

fn Sampler.move_to(edit self, day: Day, second: Int) {
  date = @horizon.date(day)
  for index in 0..@todays.size { @set(@todays[index], :date(date)) }
  for index in 0..@nows.size {
    @set(@nows[index], :datetime(dates.midnight(date) + second * micros_per_second))
  }

  var operands = List<Value>()
  for index in 0..@steps.size {
    step = @steps[index]
    if not step.operands.any(at => @is_stale[at]) { continue }
    operands.clear()
    for at in step.operands { operands.push(@values[at]) }
    (at, result) = (step.result, step.operation.apply(operands))
    @set(at, result)
  }

  @is_stale.fill(false)
}

fn Sampler.standing_at(edit self, day: Day, second: Int) -> Standing {
  @move_to(day, second)
  var standing = @outputs.map(at => truth_code(@values[at]))
  for step in @steps {
    if step.reads_time_of_day and step.operation is :compare(_) {
      sign = order(@values[step.operands[0]], @values[step.operands[1]])
      standing.push(sign else truth_code(@values[step.result]))
    }
  }

  standing
}

fn truth_code(value: Value) -> Int {
  match value.truth() {
    some(false) => 0
    some(true) => 1
    none => 2
  }
}

// Trying every minute of every day would be slow. So that's done for the first day of each sort,
// which finds one time for each way that the comparisons can stand.
fn Sampler.seconds_to_try(edit self, day: Day) -> List<Int> {
  if @nows.is_empty() { return [0] }
  sort = @standing_at(day, 0) + @standing_at(day, last_second)
  if @telling_seconds.get(sort) is some(known) { return known }

  var seen = Map<Standing, Int>()
  for second in List.filled_by(24 * 60, minute => minute * 60) + [last_second] {
    standing = @standing_at(day, second)
    _ = seen.get_or_insert(standing, second)
  }

  @telling_seconds[sort] = seen.values()
  seen.values()
}

// Returns an outcome for each root.
fn Sampler.outcomes_on(edit self, day: Day) -> List<Outcome> {
  var outcomes = List.filled(@outputs.size, Outcome {})
  for second in @seconds_to_try(day) {
    @move_to(day, second)
    for index, at in @outputs {
      edit outcome = outcomes[index]
      match @values[at].truth() {
        some(true) => outcome.is_true = true
        some(false) => outcome.is_false = true
        none => if @values[at] is :raised(_) {
          outcome.raises = true
        } else {
          outcome.is_unknown = true
        }
      }
    }
  }

  outcomes
}

pub fn timelines(terms: Terms, roots: [TermId], horizon: Horizon) -> List<Timeline> {
  var sampler = Sampler.new(terms, roots, horizon)
  var columns = List.filled(roots.size, List<Outcome>())
  for day in 0..horizon.size {
    for index, outcome in sampler.outcomes_on(day) { columns[index].push(outcome) }
  }

  var results = List<Timeline>()
  for edit outcomes in columns { count_switches_from_their_day(edit outcomes) }
  for outcomes in take columns { results.push(Timeline { horizon, outcomes }) }
  results
}

// A switch at noon is one change, on that day, and not a change then and another the day after.
fn count_switches_from_their_day(edit outcomes: [Outcome]) {
  for day in 1..outcomes.size - 1 {
    (before, after) = (outcomes[day - 1], outcomes[day + 1])
    if before != after and outcomes[day] == before.union(after) and outcomes[day] != before {
      outcomes[day] = after
    }
  }
}

// Returns the first day from `start` up to `end` on which a term can be true.
pub fn first_possible_day(
  terms: Terms,
  term: TermId,
  horizon: Horizon,
  start: Day,
  end: Day,
) -> Day? {
  var sampler = Sampler.new(terms, [term], horizon)
  for day in start..end {
    outcome = sampler.outcomes_on(day)[0]
    if outcome.is_true or outcome.is_unknown { return day }
  }

  none
}

// Returns a term's value as a day begins.
pub fn value_on(terms: Terms, term: TermId, horizon: Horizon, day: Day) -> Value {
  var sampler = Sampler.new(terms, [term], horizon)
  sampler.move_to(day, 0)
  sampler.values[sampler.outputs[0]]
}
