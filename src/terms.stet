// Terms are a script's values, written as expressions over the clock. What doesn't depend on the
// clock is worked out as the term is made.
part caps
part file_tables
part guesses
part kept
part merges
part renewals
part selectors

import ./python/dates
import ./python/operation { Operation }
import ./python/value { Collection, Exception, Kind, Value, collect }

// A term's operands have lower ids than it has.
pub type TermId = distinct Int

pub type Form =
  | constant(Value)
  | today
  | now
  | selector  // Unknown data that picks a row or a side. It varies, as the clock does.
  | applied(Operation, List<TermId>)
  | opaque(List<TermId>)  // It's always unknown, but was made from these values of the clock.

// A past reading was made on an earlier turn of a loop or in an earlier call, maybe on another day.
pub data Reading { id: TermId, is_past: Bool = false }

pub data Term {
  form: Form,

  is_uncertain: Bool = false,  // Whether unknown data has a part in it.

  // Whether unknown data may have replaced its value, as with a setting's default. That goes for
  // each of its alternatives, and for all that's worked out from it.
  is_guess: Bool = false,

  is_timed: Bool = false,    // Whether it can change in the course of a day.
  reading: Reading? = none,  // The reading of the clock that its value came from.
  has_kept: Bool = false,    // Whether its value may be a table that keeps other terms.
  origin: Origin = :other,

  // Guesses at a value that a reading may have replaced. They date what the value itself can't.
  cases: List<TermId> = [],

  newest_selector: TermId? = none,  // Of those that are needed to evaluate it.
  is_only_selected: Bool = false,
}

pub type Terms {
  all: List<Term>,
  outlines: Map<TermId, Value> = Map(),
  guessed_outlines: Set<TermId> = Set(),
  sure_keys: Map<TermId, Set<Text>> = Map(),   // The entries of a guess that are no guesses.
  sources: Map<TermId, List<TermId>> = Map(),  // The tables that one may be, or be a part of.
  file_tables: Set<TermId> = Set(),
  selectors: Map<TermId, Selector> = Map(),
  newest_used: TermId = TermId(3),  // No later term is needed as it is, by a term or a mark.
  // How often the time between two readings was measured.
  pub readonly elapsed_time_count: Int = 0,
}

pub const unknown = TermId(0)
pub const null = TermId(1)
pub const yes = TermId(2)
pub const no = TermId(3)

pub fn Terms.new() -> Terms {
  Terms {
    all: [
      Term { form: :constant(:unknown), is_uncertain: true },
      Term { form: :constant(:null), origin: :written },
      Term { form: :constant(:bool(true)), origin: :written },
      Term { form: :constant(:bool(false)), origin: :written },
    ],
  }
}

pub fn Terms.get(self, id: TermId) -> read Term { @all[Int(id)] }

pub fn Terms.next_id(self) -> TermId { TermId(@all.size) }

fn Terms.add(edit self, take term: Term) -> TermId {
  match term.form {
    :applied(_, operands) | :opaque(operands) => for id in operands { @note_used(id) }
    :constant(:kept(id)) => @note_used(TermId(id))
    :constant(_) | :today | :now | :selector => {}
  }

  var added = term
  if not @selectors.is_empty() { @note_selectors(edit added) }
  @all.push(added)
  TermId(@all.size - 1)
}

pub fn Terms.note_used(edit self, id: TermId) { @newest_used = max(@newest_used, id) }

// Adds to a table in place, unless something may need it as it is. A dict is given a key and a
// value.
pub fn Terms.grow(edit self, table: TermId, entry: [TermId]) -> Bool {
  is_plain = (entry + [table]).all(id => {
    @origin(id) == :written and not (@can_vary(id) or @get(id).is_uncertain or @get(id).has_kept)
  })

  if table <= @newest_used or not is_plain { return false }
  values = entry.filter_map(id => @value(id))
  if values.any(value => value is :raised(_)) { return false }
  :constant(:collection(contents)) = edit @all[Int(table)].form else return false
  match (contents.kind, values) {
    (:list | :set, [item]) => contents.edit_value(it => it.add(item))
    (:dict, [key, value]) => contents.edit_value(it => it.put(key, value))
    else => return false
  }

  true
}

pub fn Terms.constant(edit self, take value: Value) -> TermId {
  match value {
    :unknown | :more => unknown
    :null => null
    :bool(truth) => if truth { yes } else { no }
    :kept(id) => TermId(id)
    :either(values) if values.any(one => one is :kept(_)) => {
      var merged = @constant(values[0])
      for other in values[1..] { merged = @choose(unknown, merged, @constant(other)) }
      merged
    }
    else => @add(Term {
      is_uncertain: value.is_unsure(),
      has_kept: value.has_kept(),
      form: :constant(value),
      origin: :written,
    })
  }
}

// Returns a table of this kind with any number of unknown items, which were made from this term.
pub fn Terms.unknown_table(edit self, kind: Kind, source: TermId) -> TermId {
  more = @add(Term { form: :constant(:more) })
  items: List<TermId> = if @can_vary(source) { [@keep(source), more] } else { [more] }
  @apply(:build(kind), if kind == :dict { [more, unknown] } else { items })
}

// Returns a term that can be told from all others, which `unknown` itself can't.
pub fn Terms.identified(edit self, id: TermId) -> TermId {
  if id == unknown { @add(@get(unknown)) } else { id }
}

// Each reading of the day is a term of its own, as a script may run for days between two of them.
pub fn Terms.today(edit self) -> TermId { @add(Term { form: :today, origin: :clock }) }

pub fn Terms.now(edit self) -> TermId {
  _ = @today()  // `day_of` finds it here.
  @add(Term { form: :now, origin: :clock, is_timed: true, reading: Reading { id: @next_id() } })
}

// The day of a reading, which is a term that `today` or `now` made.
pub fn Terms.day_of(self, reading: TermId) -> TermId {
  if @get(reading).reading is some(time) { TermId(Int(time.id) - 1) } else { reading }
}

// Either of two readings of the day is still the day, but maybe not the same as any other reading.
pub fn Terms.either_day(edit self, first: TermId, second: TermId) -> TermId? {
  if @get(first).form is :today and @get(second).form is :today { @today() } else { none }
}

// Makes a term's value unknown, though no unknown data has a part in it.
pub fn Terms.forget(edit self, id: TermId) { @all[Int(id)].form = :opaque([]) }

// The value of a term that's a constant.
pub fn Terms.value(self, id: TermId) -> Value? {
  if @get(id).form is :constant(value) { value } else { none }
}

// Whether a term isn't a constant, as the clock or a selector has a say in it. Unknown data by
// itself is a constant.
pub fn Terms.can_vary(self, id: TermId) -> Bool { @get(id).form is not :constant(_) }

// Whether it varies with the clock, and not just with selectors.
pub fn Terms.reads_clock(self, id: TermId) -> Bool { @can_vary(id) and not @is_only_selected(id) }

// Whether it reads the clock, or is a table that keeps a term that does.
pub fn Terms.holds_clock(self, id: TermId) -> Bool {
  @reads_clock(id) or @last_kept(id) is not none
}

// Whether a term is unknown, and wasn't made from the present reading of the clock.
pub fn Terms.is_blank(self, id: TermId) -> Bool { @get(id).form is :constant(:unknown) }

pub fn Terms.is_unknown(self, id: TermId) -> Bool { @is_blank(id) or @get(id).form is :opaque(_) }

// Whether a test is true or false on every day, or none if that isn't sure.
pub fn Terms.truth(self, id: TermId) -> Bool? {
  term = @get(id)
  match term.form {
    :constant(value) if not term.is_uncertain => value.truth()
    :applied(:build(_), _) => true  // It isn't empty, or it would be a constant.
    else => none
  }
}

// Whether a constant, or the outline that a table has been given, is only a guess.
pub fn Terms.is_guess(self, id: TermId) -> Bool {
  if @can_vary(id) { @guessed_outlines.has(id) } else { @get(id).is_guess }
}

// Returns a term for a value that's probably this one, though unknown data may have replaced it.
pub fn Terms.guess(edit self, id: TermId) -> TermId {
  likely = @likely(id)
  origin: Origin = if @origin(likely).has_reading() { :doubtful } else { :other }
  if likely == unknown or @origin(likely) == origin { return likely }
  if likely != id {
    @all[Int(likely)].origin = origin
    return likely
  }

  // Tables, and the values that are looked up in them, are known by their terms.
  is_tracked = @value(id)?.is_table() else (origin == :other)
  if is_tracked { id } else { @add(Term { ..@get(id), origin }) }
}

// Returns a guess at a value that only the scripts' own values may have replaced.
pub fn Terms.likely(edit self, id: TermId) -> TermId {
  if (@get(id).is_guess and not @sure_keys.has(id)) or @is_unknown(id) { return id }
  if @can_vary(id) and @get(id).is_uncertain and not @outline(id).is_table() { return id }
  term = Term { ..@get(id), is_uncertain: true, is_guess: true }
  guessed = match term.form {
    // An empty table is waiting to be filled.
    :constant(:collection(table)) if table.items.is_empty() => @add(Term {
      form: :constant(Operation.build(table.kind).apply([:more, :more])),
      is_uncertain: true,
      is_guess: true,
    })

    // Flags and placeholders are there to be changed, so they say nothing.
    :constant(:null | :bool(_)) => unknown
    :constant(_) => @add(term)
    else => @add(Term { ..term, form: :applied(:identity, [id]) })
  }

  @note_sources(guessed, [id])
  guessed
}

// Returns an unknown that remembers which of these values can vary.
pub fn Terms.opaque(edit self, sources: [TermId]) -> TermId {
  varying = sources.filter(id => @can_vary(id))
  if varying.is_empty() { return unknown }
  @add(Term { form: :opaque(varying), is_uncertain: true })
}

pub fn Terms.apply(edit self, operation: Operation, given: [TermId]) -> TermId {
  if operation.is_strict() and given.any(id => @is_unknown(id)) {
    return @apply_to_unknown(operation, given)
  }

  if @apply_to_files(operation, given) is some(found) { return found }
  if operation == :builtin(:to_dict) and given is [table] and @is_varying_dict(table) {
    return @apply(:builtin(:duplicate), given)
  }

  if operation is :subscript | :has_key and @look_up(operation, given[0], given[1]) is some(found) {
    return found
  }

  result = @apply_as_given(operation, @with_items_for(operation, given))
  if shares_tables(operation) { @note_sources(result, given) }
  result
}

fn Terms.apply_as_given(edit self, operation: Operation, given: [TermId]) -> TermId {
  if given.all(id => not @can_vary(id)) { return @fold(operation, given) }
  if @measures_elapsed_time(operation, given) { return @elapsed_time(@cases_of(operation, given)) }

  var operands = copy given
  if @get(operands[0]).form is :now and @reads_only_the_date(operation, given) {
    operands[0] = @day_of(operands[0])
  }

  // A choice's test is no part of its value.
  sources = operands[if operation == :choice { 1 } else { 0 }..]
  origin = @origin_of(operation, operands)
  cases = if operation is :compare(_) { List<TermId>() } else { @cases_of(operation, operands) }
  reading = sources.filter_map(id => @get(id).reading).first()
  @add(Term {
    origin,
    cases,
    is_uncertain: operands.any(id => @get(id).is_uncertain),
    is_timed: operands.any(id => @get(id).is_timed),
    reading: if @has_written_year(operation, operands) { none } else { reading },
    has_kept: operation.item_use() == :passes_on and sources.any(id => @get(id).has_kept),
    form: :applied(operation, operands),
  })
}

// A guess may date a change, but it never decides which way the script goes.
pub fn Terms.as_test(self, id: TermId) -> TermId {
  if @can_vary(id) { return id }
  match @truth(id) {
    some(true) => yes
    some(false) => no
    none => unknown
  }
}

pub fn Terms.negate(edit self, id: TermId) -> TermId { @apply(:negation, [@as_test(id)]) }

pub fn Terms.succeeds(edit self, id: TermId) -> TermId { @apply(:succeeds, [id]) }

pub fn Terms.both(edit self, first: TermId, second: TermId) -> TermId {
  if first == yes or second == no { return second }
  if second == yes or first == no { return first }
  @apply(:conjunction, [first, second])
}

pub fn Terms.either(edit self, first: TermId, second: TermId) -> TermId {
  if first == no or second == yes { return second }
  if second == no or first == yes { return first }
  @apply(:disjunction, [first, second])
}

pub fn Terms.choose(edit self, test: TermId, if_true: TermId, if_false: TermId) -> TermId {
  if if_true == if_false { return if_true }
  if @truth(test) is some(truth) {
    return if truth { if_true } else { if_false }
  }

  if @either_day(if_true, if_false) is some(day) { return day }
  if @is_renewed(if_true) or @is_renewed(if_false) { return @any_of([if_true, if_false]) }
  if @is_blank(if_true) and @is_blank(if_false) { return unknown }
  if @can_vary(test) and not @is_unknown(test) { return @apply(:choice, [test, if_true, if_false]) }

  // This keeps the clock in `if day is None: day = date.today()`.
  if if_true == null { return @likely(if_false) }
  if if_false == null { return @likely(if_true) }
  if @is_unknown(if_true) { return @guess(if_false) }
  if @is_unknown(if_false) { return @guess(if_true) }
  @apply(:choice, [unknown, if_true, if_false])
}

fn Terms.fold(edit self, operation: Operation, operands: [TermId]) -> TermId {
  values = operands.filter_map(id => @value(id))
  has_guess = operands.any(id => @is_guess(id)) and not @reads_sure_entry(operation, operands)
  result = @constant(operation.apply(values))

  // What comes out of one of several tables rests on the unknown data that picks the table.
  is_picked = @can_vary(result) and operands.any(id => @get(id).is_uncertain)
  guessed = if has_guess or is_picked { @likely(result) } else { result }
  is_written = (sides_of(operation, operands) else operands).all(id => @origin(id) == :written)
  keeps_origin = is_written or not @get(guessed).is_uncertain or @get(result).origin != :written
  folded = if keeps_origin { guessed } else { @guess(guessed) }
  if has_guess and @value(folded)?.is_table() == true {
    keys = @keys_left_sure(operation, operands)
    if not keys.is_empty() { @sure_keys[folded] = keys }
  }

  folded
}

// Returns an unknown for what measures the time between two readings. Its origin isn't `:timeout`,
// which is only for a variable that an earlier turn of a loop has renewed.
pub fn Terms.elapsed_time(edit self, take cases: List<TermId>) -> TermId {
  @elapsed_time_count += 1
  @blank(:other, cases)
}

// The time between two readings of the clock depends on how the script runs, and not on the date.
fn Terms.measures_elapsed_time(self, operation: Operation, operands: [TermId]) -> Bool {
  if operation is not (:compare(_) | :calculate(:subtract)) { return false }
  match (@get(operands[0]).reading, @get(operands[1]).reading) {
    (some(first), some(second)) => first != second
    (some(only), none) | (none, some(only)) => only.is_past and operands.all(id => @can_vary(id))
    (none, none) => false
  }
}

// Such a time is a deadline and not a reading, though the clock may give its other fields.
fn Terms.has_written_year(self, operation: Operation, operands: [TermId]) -> Bool {
  year = match operation {
    :date_function(:replace) => operands[1]
    :date_function(:new_datetime | :combine) => operands[0]
    else => return false
  }

  @value(year)?.is_dated() == true and @value(year) is not some(:text(_))
}

// Such a term needs only one evaluation for each day.
fn Terms.reads_only_the_date(self, operation: Operation, operands: [TermId]) -> Bool {
  :date_function(function) = operation else return false
  match function {
    :year | :month | :day | :weekday | :iso_weekday | :iso_date | :ordinal | :date => true
    :format => @value(operands[1]) is some(:text(pattern)) and dates.shows_only_the_date(pattern)
    else => false
  }
}

pub fn Terms.operands(self, id: TermId) -> [TermId] {
  match @get(id).form {
    :applied(_, operands) | :opaque(operands) => operands
    :constant(_) | :today | :now | :selector => []
  }
}

// Lists, in rising order, these terms and all that they're made from.
pub fn Terms.reachable(self, roots: [TermId], through_opaque: Bool) -> List<TermId> {
  var reached = Set<TermId>(), waiting = copy roots
  while waiting.pop() is some(id) {
    if reached.has(id) { continue }
    reached.add(id)
    if through_opaque or not @is_unknown(id) { waiting.extend(@operands(id)) }
  }

  reached.keys().sorted()
}

// Lists, in rising order, these terms and all that's needed to evaluate them.
pub fn Terms.needed_for(self, roots: [TermId]) -> List<TermId> {
  @reachable(roots, through_opaque: false)
}
