// The steps that a Python expression is made of. An exception is a value like any other, so both
// sides of an `and` or a choice can be worked out before one is picked.
import ./builtins { Builtin }
import ./dates { DateFunction }
import ./lookups
import ./operators { Comparator, Operator }
import ./paths { PathFunction }
import ./value { Collection, Kind, Value, bool_or_unknown }

pub type Operation =
  | identity
  | calculate(Operator)
  | compare(Comparator)
  | date_function(DateFunction)
  | path_function(PathFunction)
  | builtin(Builtin)
  | builtin_of_items(Builtin)  // Its one operand is a table of the arguments.
  | build(Kind)  // A dict's operands are keys and values in turn.
  | select  // Its operands are tests and items in turn. It lists the items whose tests are true.
  | subscript
  | has_key
  | slice
  | succeeds  // Whether its operand isn't an exception.
  | negation
  | conjunction
  | disjunction
  | choice   // Its operands are a test, the value if that's true, and the value if it's false.
  | restore  // Its operands are a value, a tuple of the ids that it keeps, and a value for each id.

// What an operation does with the items of the tables that it's given.
pub type ItemUse = passes_on | ignores | searches | reads

// Keeping more alternatives than this would be slow, so they become unknown.
pub const max_alternatives = 64

// The same for those within tables, which each of a file's rows may nest one deeper.
const max_weight = max_alternatives * max_alternatives

// Whether an unknown operand always makes the result unknown.
pub fn Operation.is_strict(self) -> Bool {
  self is not (:build(_) | :select | :conjunction | :disjunction | :choice | :succeeds | :restore)
}

pub fn Operation.item_use(self) -> ItemUse {
  match self {
    :identity | :build(_) | :select | :slice | :conjunction | :disjunction | :choice => :passes_on
    :calculate(:add | :union) => :passes_on
    :builtin(:to_list | :to_tuple | :to_set | :duplicate | :reversed | :enumerate | :zip) =>
      :passes_on
    :builtin(:keys | :values | :items | :extended | :with_entry) => :passes_on
    :succeeds | :negation | :compare(:same) | :builtin(:length | :to_bool | :is_a) => :ignores
    :subscript | :has_key | :compare(:within) => :searches
    :calculate(_)
      | :compare(_)
      | :date_function(_)
      | :path_function(_)
      | :builtin(_)
      | :builtin_of_items(_)
      | :restore => :reads
  }
}

pub fn Operation.can_raise(self) -> Bool {
  self is :date_function(:new_date | :new_datetime | :replace)
    | :builtin(:next | :least | :greatest | :position)
}

pub fn Operation.apply(self, operands: [Value]) -> Value {
  match self {
    :conjunction => return short_circuit(operands[0], operands[1], stops_at: false)
    :disjunction => return short_circuit(operands[0], operands[1], stops_at: true)
    :choice => return choose(operands[0], operands[1], operands[2])
    :select => return select(operands)
    :succeeds if operands[0] is :raised(:unreached) => return operands[0]
    :succeeds => return :bool(operands[0] is not :raised(_))
    :restore => return restore(operands)
    else => {}
  }

  if operands.first_where(operand => operand is :raised(_)) is some(raised) { return raised }
  if @is_strict() {
    if operands.any(operand => operand.is_unknown()) { return :unknown }
    if operands.any(operand => operand is :either(_)) { return @apply_to_alternatives(operands) }
  }

  match self {
    :identity => operands[0]
    :calculate(operator) => operators.calculate(operator, operands[0], operands[1])
    :compare(comparator) => operators.compare(comparator, operands[0], operands[1])
    :date_function(function) => dates.call(function, operands) else :unknown
    :path_function(function) => paths.call(function, operands) else :unknown
    :builtin(builtin) => builtins.call(builtin, operands) else :unknown
    :builtin_of_items(builtin) => if operands[0] is :collection(arguments) {
      Operation.builtin(builtin).apply(arguments.items)
    } else {
      :unknown
    }
    :build(kind) => build(kind, operands)
    :subscript => lookups.subscript(operands[0], operands[1])
    :has_key => lookups.has_key(operands[0], operands[1])
    :slice => lookups.slice(operands[0], operands[1], operands[2]) else :unknown
    :negation => bool_or_unknown(operands[0].truth().map(truth => not truth))
    :conjunction | :disjunction | :choice | :select | :succeeds | :restore =>
      panic("these were handled above")
  }
}

fn Operation.apply_to_alternatives(self, operands: [Value]) -> Value {
  var combinations: List<List<Value>> = [[]]
  for operand in operands {
    combinations =
      combinations.flat_map(start => operand.alternatives().map(next => start + [next]))
    if combinations.size > max_alternatives { return :unknown }
  }

  one_of(combinations.map(combination => @apply(combination)))
}

// Returns a value that's any of these. An exception gives way to the others, since the script only
// goes on with those.
pub fn one_of(candidates: [Value]) -> Value {
  var distinct = List<Value>()
  for candidate in candidates.flat_map(value => value.alternatives()) {
    if candidate is :unknown | :more or distinct.size > max_alternatives { return :unknown }
    if candidate.weight() > max_weight { return :unknown }
    if candidate is not :raised(_) { distinct.push_unique(candidate) }
  }

  match distinct {
    [] => candidates.first() else :unknown
    [only] => only
    [:bool(_), :bool(_)] => :unknown
    else => :either(Frozen.of(distinct))
  }
}

fn short_circuit(left: Value, right: Value, stops_at: Bool) -> Value {
  if left is :raised(_) { return left }
  match left.truth() {
    some(truth) => if truth == stops_at { left } else { right }
    none => if right == :bool(stops_at) or right is :raised(_) { right } else { :unknown }
  }
}

fn choose(test: Value, if_true: Value, if_false: Value) -> Value {
  if test is :raised(_) { return test }
  match test.truth() {
    some(true) => if_true
    some(false) => if_false
    none => one_of([if_true, if_false])
  }
}

fn select(operands: [Value]) -> Value {
  var selected = Collection.new(:list)
  for entry in operands.chunks(2) {
    item = choose(entry[0], entry[1], :null)
    if item is :raised(_) { return item }
    match entry[0].truth() {
      some(true) => selected.add(item)
      some(false) => {}

      // Whether an unknown row is taken has no say in the others.
      none if entry[1] is :unknown => selected.add(:more)
      none => return :unknown
    }
  }

  if selected.has_more and selected.items.all(item => item.is_unknown()) { return :unknown }
  selected.into_value()
}

fn build(kind: Kind, operands: [Value]) -> Value {
  if kind != :dict { return value.collect(kind, operands) }
  var dict = Collection.new(kind)
  for entry in operands.chunks(2) { dict.put(entry[0], entry[1]) }
  dict.into_value()
}

fn restore(operands: [Value]) -> Value {
  :collection(ids) = operands[1] else panic("the ids are a tuple")
  var replacements = Map<Int, Value>()
  for at, id in ids.items {
    replacements[id.integer() else panic("it's an id")] = operands[at + 2]
  }

  replace_kept(operands[0], replacements)
}

pub fn replace_kept(whole: Value, replacements: Map<Int, Value>) -> Value {
  match whole {
    :kept(id) => replacements.get(id) else whole
    :either(values) => one_of(values.map(value => replace_kept(value, replacements)))
    :collection(table) if table.has_kept => table.map(item => replace_kept(item, replacements))
    else => whole
  }
}
