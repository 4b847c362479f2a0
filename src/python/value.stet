// The Python values that date conditions are made of, and how Python compares them.
import time { Date }

pub const micros_per_second = 1_000_000
pub const micros_per_day = 86_400 * micros_per_second

pub table Exception | words: Str          | family: Str {
  key_error         | "KeyError"          | "LookupError"
  index_error       | "IndexError"        | "LookupError"
  file_not_found    | "FileNotFoundError" | "OSError"
  value_error       | "ValueError"        | "Exception"
  no_such_date      | "ValueError"        | "Exception"
  overflow_error    | "OverflowError"     | "ArithmeticError"
  type_error        | "TypeError"         | "TypeError"
  stop_iteration    | "StopIteration"     | "Exception"

  // What would be raised on a day when the script never gets there.
  unreached         | "Exception"         | "Exception"
}

// Whatever can't be worked out is `unknown`, whether it's outside data or Python that isn't
// modeled.
pub type Value =
  | unknown
  | either(Frozen<List<Value>>)  // One of these, as unknown data decides.
  | raised(Exception)
  | null
  | bool(Bool)
  | int(Int)
  | float(F64)
  | text(Text)
  | path(Text)
  | date(Date)
  | datetime(Int)  // Microseconds since 1970.
  | time(Int)      // Microseconds since midnight.
  | delta(Int)     // Microseconds.
  | collection(Frozen<Collection>)
  | object(Int)  // A function, a class, an instance or a module, by the tracer's number for it.
  | more         // In a table, it stands for any number of unknown items.
  | kept(Int)    // In a table, it stands for the term with this id. Here it's as good as unknown.

pub type Kind = tuple | list | set | dict | struct_time | iso_date

// A dict has its keys in `items`. No other kind has `values`.
pub type Collection {
  pub readonly kind: Kind,
  pub readonly items: List<Value> = [],
  pub readonly values: List<Value> = [],
  pub readonly has_kept: Bool = false,  // Whether a `kept` may be in it, at any depth.
  pub readonly has_more: Bool = false,  // Whether one of its items is `more`.
  inner_alternatives: Int = 0,          // How many there are in it, at any depth.
}

pub type Search = found(Size) | missing | unsure

pub fn Collection.new(kind: Kind) -> Collection { Collection { kind } }

pub fn Collection.add(edit self, take item: Value) {
  require @kind != :dict

  if item is :more { @has_more = true }
  if item.has_kept() { @has_kept = true }
  if @kind != :set or @find(item) is not :found(_) {
    @count_in(item)
    @items.push(item)
  }
}

pub fn Collection.put(edit self, take key: Value, take value: Value) {
  require @kind == :dict

  if key is :more { @has_more = true }
  if key.has_kept() or value.has_kept() { @has_kept = true }
  @count_in(value)
  if @find(key) is :found(at) {
    @inner_alternatives -= @values[at].weight()
    @values[at] = value
  } else {
    @items.push(key)
    @values.push(value)
  }
}

fn Collection.count_in(edit self, entry: Value) {
  @inner_alternatives = @inner_alternatives.saturating_add(entry.weight())
}

pub fn Collection.find(self, wanted: Value) -> Search {
  var search = Search.missing
  for at, item in @items {
    // A long table is mostly searched for one of these, on every day.
    match (item, wanted) {
      (:text(one), :text(other)) => if one != other { continue }
      (:date(one), :date(other)) => if one != other { continue }
      else => {}
    }

    match equals(item, wanted) {
      some(true) => return :found(at)
      some(false) => {}
      none => search = :unsure
    }
  }

  search
}

pub fn Collection.is_ordered(self) -> Bool { @kind is not (:set | :dict) }

// What a subscript can give.
pub fn Collection.entries(self) -> [Value] {
  if @kind == :dict { @values } else { @items }
}

// Changes each item, and each of a dict's values.
pub fn Collection.map(self, change: fn(Value) -> Value) -> Value {
  var changed = Collection.new(@kind)
  for at, item in @items {
    if @kind == :dict {
      changed.put(change(item), change(@values[at]))
    } else {
      changed.add(change(item))
    }
  }

  changed.into_value()
}

// Changes each of a dict's values. None may become a table that keeps terms.
pub fn Collection.map_values(self, change: fn(Value) -> Value) -> Value {
  Collection { ..self, values: @values.map(value => change(value)) }.into_value()
}

pub fn Collection.into_value(take self) -> Value { :collection(Frozen.of(self)) }

pub fn collect(kind: Kind, items: [Value]) -> Value {
  var collection = Collection.new(kind)
  for item in items { collection.add(item) }
  collection.into_value()
}

pub fn bool_or_unknown(truth: Bool?) -> Value {
  if truth is some(known) { :bool(known) } else { :unknown }
}

// Returns none if it can't be told.
pub fn Value.truth(self) -> Bool? {
  match self {
    :unknown | :more | :kept(_) | :raised(_) => none
    :either(values) => {
      first = try values[0].truth()
      if values.all(value => value.truth() == first) { first } else { none }
    }
    :null => false
    :bool(truth) => truth
    :int(number) | :delta(number) => number != 0
    :float(number) => number != 0.0
    :text(text) => not text.is_empty()
    :collection(table) if table.has_more and table.items.all(item => item is :more) => none
    :collection(table) => not table.items.is_empty()
    :path(_) | :date(_) | :datetime(_) | :time(_) | :object(_) => true
  }
}

pub fn Value.integer(self) -> Int? {
  match self {
    :int(number) => number
    :bool(truth) => if truth { 1 } else { 0 }
    else => none
  }
}

pub fn Value.number(self) -> F64? {
  if self is :float(number) { number } else { F64(try @integer()) }
}

pub fn Value.as_text(self) -> Str? {
  if self is :text(text) { text } else { none }
}

pub fn Value.as_file_name(self) -> Str? {
  if self is :text(name) | :path(name) { name } else { none }
}

pub fn Value.is_unsure(self) -> Bool { @is_unknown() or self is :either(_) }

pub fn Value.is_unknown(self) -> Bool { self is :unknown | :more | :kept(_) }

pub fn Value.alternatives(self) -> List<Value> {
  if self is :either(values) { values.value } else { [self] }
}

// How many alternatives it has, at any depth. `[x, x]` in a loop can double them beyond counting.
pub fn Value.weight(self) -> Int {
  match self {
    :collection(table) => table.inner_alternatives
    :either(values) => {
      var total = Int(values.size)
      for value in values { total = total.saturating_add(value.weight()) }
      total
    }
    else => 0
  }
}

// Whether it's a table, or one of several tables.
pub fn Value.is_table(self) -> Bool { @alternatives().all(value => value is :collection(_)) }

// Whether it looks like a date, a year or a timestamp, or has one in it, unlike a flag or a count.
pub fn Value.is_dated(self) -> Bool {
  match self {
    :date(_) | :datetime(_) | :kept(_) => true
    :text(text) => text.bytes.count(byte => byte.is_digit()) >= 4
    :either(values) => values.any(value => value.is_dated())
    :collection(table) =>
      table.items.any(item => item.is_dated()) or table.values.any(item => item.is_dated())
    else => @number() is some(number) and number >= 1970.0
  }
}

pub fn Value.has_kept(self) -> Bool {
  match self {
    :kept(_) => true
    :either(values) => values.any(value => value.has_kept())
    :collection(collection) => collection.has_kept
    else => false
  }
}

pub fn Value.kept_ids(self) -> List<Int> {
  match self {
    :kept(id) => [id]
    :either(values) => values.flat_map(value => value.kept_ids())
    :collection(table) if table.has_kept =>
      (table.items + table.values).flat_map(value => value.kept_ids())
    else => []
  }
}

// Python's `==`. Returns none if it can't be told.
pub fn equals(left: Value, right: Value) -> Bool? {
  if left.is_unsure() or right.is_unsure() { return none }
  if left is :collection(first) and right is :collection(second) {
    return collections_equal(first, second)
  }

  if left is :null or right is :null { return left == right }

  // A class may have an `__eq__` of its own.
  if left is :object(_) or right is :object(_) {
    return if left == right { true } else { none }
  }

  order(left, right) == 0
}

fn collections_equal(left: Collection, right: Collection) -> Bool? {
  if not left.is_ordered() or not right.is_ordered() { return none }
  if (left.kind == :list) != (right.kind == :list) or left.items.size != right.items.size {
    return false
  }

  var is_sure = true
  for at, item in left.items {
    match equals(item, right.items[at]) {
      some(true) => {}
      some(false) => return false
      none => is_sure = false
    }
  }

  if is_sure { true } else { none }
}

// Returns -1, 0 or 1, or none if the order can't be told or Python has none for these two.
pub fn order(left: Value, right: Value) -> Int? {
  match left {
    :int(a) if right is :int(b) => sign_of(a < b, a == b)
    :date(a) if right is :date(b) => a.compare(b)
    :datetime(a) if right is :datetime(b) => sign_of(a < b, a == b)
    :time(a) if right is :time(b) => sign_of(a < b, a == b)
    :delta(a) if right is :delta(b) => sign_of(a < b, a == b)
    :text(a) if right is :text(b) => sign_of(a < b, a == b)
    :path(a) if right is :path(b) => sign_of(a < b, a == b)
    :collection(a) if right is :collection(b) => order_collections(a, b)
    else => {
      (a, b) = (try left.number(), try right.number())
      if a.is_nan() or b.is_nan() { none } else { sign_of(a < b, a == b) }
    }
  }
}

fn sign_of(is_less: Bool, is_equal: Bool) -> Int {
  if is_less { -1 } else if is_equal { 0 } else { 1 }
}

fn order_collections(left: Collection, right: Collection) -> Int? {
  if not left.is_ordered() or not right.is_ordered() { return none }
  if (left.kind == :list) != (right.kind == :list) { return none }
  for at, item in left.items {
    other = right.items.get(at) else break
    if not try equals(item, other) { return order(item, other) }
  }

  (left.items.size - right.items.size).sign()
}
