// Python's built-in functions, and the methods of its texts and tables. Each returns none for
// arguments that it doesn't model.
import unicode
import ./formats
import ./lookups
import ./operators { calculate, rounded }
import ./texts
import ./value { Collection, Kind, Value, bool_or_unknown, collect, order }

// Parameters of "*" stand for any number of arguments, given by position.
pub table Builtin | python: Str            | parameters: Str {
  to_int          | "int"                  | "x"
  to_float        | "float"                | "x"
  to_text         | "str"                  | "x"
  to_bool         | "bool"                 | "x"
  to_list         | "list iter"            | "*"
  to_tuple        | "tuple"                | "*"
  to_set          | "set frozenset"        | "*"
  to_dict         | "dict"                 | "*"
  length          | "len"                  | "x"
  absolute        | "abs"                  | "x"
  same_number     | ".real .numerator"     | "self"
  round           | "round"                | "x"
  divmod          | "divmod"               | "x y"
  least           | "min"                  | "*"
  greatest        | "max"                  | "*"
  any_true        | "any"                  | "items"
  all_true        | "all"                  | "items"
  next            | "next"                 | "*"
  sorted          | "sorted"               | "items reverse"
  reversed        | "reversed"             | "items"
  range           | "range"                | "start stop step"
  enumerate       | "enumerate"            | "items start"
  zip             | "zip"                  | "*"
  keys            | ".keys()"              | "self"
  values          | ".values()"            | "self"
  items           | ".items()"             | "self"
  duplicate       | ".copy()"              | "self"
  position        | ".index()"             | "self item"
  starts_with     | ".startswith()"        | "self prefix"
  split           | ".split()"             | "self sep maxsplit"
  split_end       | ".rsplit()"            | "self sep maxsplit"
  split_lines     | ".splitlines()"        | "self"
  partition       | ".partition()"         | "self sep"
  join            | ".join()"              | "self items"
  is_digits       | ".isdigit()"           | "self"
  upper           | ".upper()"             | "self"
  strip           | ".strip() str.strip"   | "self chars"
  strip_start     | ".lstrip() str.lstrip" | "self chars"
  strip_end       | ".rstrip() str.rstrip" | "self chars"
  lower           | ".lower()"             | "self"
  fill_fields     | ".format()"            | "*"
  format          | "format"               | "x spec"
  file_lines      | ""                     | "text keeps_ends"
  from_json       | ""                     | "text"
  csv_rows        | ""                     | "lines delimiter quote skips_spaces"
  by_header       | ""                     | "rows names filler"
  extended        | ""                     | "table items"
  with_entry      | ""                     | "table entry"
  is_a            | ""                     | "x type"
}

// A longer range is a counter and not a table, so it's left unknown.
const max_range_size = 10_000

pub fn call(builtin: Builtin, arguments: [Value]) -> Value? {
  first = arguments.first() else collect(:list, [])
  match builtin {
    :to_int => :int(
      if first is :text(text) {
        try text.trim().to_int()
      } else {
        try (first.integer() else (try first.number()).to_int())
      }
    )
    :to_float =>
      :float(if first is :text(text) { try text.trim().to_float() } else { try first.number() })
    :to_text => :text(try texts.to_text(first))
    :to_bool => bool_or_unknown(first.truth())
    :to_list => collect(:list, try items_of(first))
    :to_tuple => collect(:tuple, try items_of(first))
    :to_set => collect(:set, try items_of(first))
    :to_dict => try to_dict(first)
    :length =>
      :int(if first is :text(text) { text.char_count() } else { (try known_items(first)).size })
    :absolute => {
      zero = if first is :delta(_) { Value.delta(0) } else { Value.int(0) }
      if try order(first, zero) < 0 { calculate(:subtract, zero, first) } else { first }
    }
    :same_number => if first.number() is not none { first } else { return none }
    :divmod => collect(:tuple, [
      calculate(:floor_divide, first, arguments[1]),
      calculate(:modulo, first, arguments[1]),
    ])
    :is_a => :bool(try is_a(first, try arguments[1].as_text()))
    :round => :int(try rounded(first))
    :least | :greatest => {
      candidates = try in_order(if arguments.size > 1 { arguments } else { try items_of(first) })
      (if builtin == :least { candidates.first() } else { candidates.last() })
        else :raised(:value_error)
    }
    :any_true => try find_truth(try items_of(first), true)
    :all_true => try find_truth(try items_of(first), false)
    :next => (try items_of(first)).first() else arguments.get(1) else :raised(:stop_iteration)
    :sorted => {
      items = try in_order(try items_of(first))
      collect(:list, if try arguments[1].truth() { items.reversed() } else { items })
    }
    :reversed => collect(:list, (try items_of(first)).reversed())
    :range => try range(arguments)
    :enumerate => {
      start = if arguments[1] == :null { Value.int(0) } else { arguments[1] }
      items = try items_of(first)
      try zip([List.filled_by(items.size, at => calculate(:add, start, :int(at))), items])
    }
    :zip => {
      columns = arguments.filter_map(column => items_of(column).map(items => copy items))
      if columns.size == arguments.size { try zip(columns) } else { return none }
    }
    :keys => collect(:list, (try dict_of(first)).items)
    :values => collect(:list, (try dict_of(first)).values)
    :items => try zip([(try dict_of(first)).items, (try dict_of(first)).values])
    :extended => try extended(first, arguments[1])
    :with_entry => try with_entry(first, arguments[1])
    :duplicate => if first is :collection(_) { first } else { return none }
    :position => {
      :collection(table) = first else return none
      if not table.is_ordered() or table.has_more { return none }
      match table.find(arguments[1]) {
        :found(at) => :int(at)
        :missing => :raised(:value_error)
        :unsure => return none
      }
    }
    :starts_with => {
      text = try first.as_text()
      prefixes = try texts_of(items_of(arguments[1]) else arguments[1..])
      :bool(prefixes.any(prefix => text.starts_with(prefix)))
    }
    :split => try texts.split(try first.as_text(), arguments[1], arguments[2])
    :split_end => {
      :collection(pieces) = try texts.split(
        try texts.mirrored(first).as_text(),
        texts.mirrored(arguments[1]),
        arguments[2],
      ) else return none
      collect(:list, pieces.items.reversed().map(piece => texts.mirrored(piece)))
    }
    :split_lines => texts.split_lines(try first.as_text())
    :file_lines => texts.file_lines(try first.as_text(), try arguments[1].truth())
    :from_json => try formats.from_json(try first.as_text())
    :csv_rows => try formats.csv_rows(try texts_of(try items_of(first)), formats.Dialect {
      delimiter: try one_char(arguments[1]),
      quote: if arguments[2] == :null { '"' } else { try one_char(arguments[2]) },
      skips_spaces: try arguments[3].truth(),
    })
    :by_header => try formats.by_header(try items_of(first), arguments[1], arguments[2])
    :partition => try texts.partition(try first.as_text(), try arguments[1].as_text())
    :join => try texts.join(try first.as_text(), try texts_of(try items_of(arguments[1])))
    :is_digits => {
      text = try first.as_text()
      if not text.bytes.all(byte => byte.is_digit() or byte >= 0x80) { return :bool(false) }
      if text.is_ascii() { :bool(not text.is_empty()) } else { return none }
    }
    :upper => :text(unicode.upper(try first.as_text()))
    :strip | :strip_start | :strip_end => :text(
      try texts.strip(
        try first.as_text(),
        arguments[1],
        at_start: builtin != :strip_end,
        at_end: builtin != :strip_start,
      )
    )
    :lower => :text(unicode.lower(try first.as_text()))
    :fill_fields => :text(try texts.fill_fields(try first.as_text(), arguments[1..]))
    :format => :text(
      try texts.format(first, if arguments[1] == :null { "" } else { try arguments[1].as_text() })
    )
  }
}

// `isinstance`, for the types that a day may be given as.
fn is_a(value: Value, type_name: Str) -> Bool? {
  if value is :object(_) { return none }
  match type_name {
    "datetime.date" => value is :date(_) | :datetime(_)
    "datetime.datetime" => value is :datetime(_)
    "str" => value is :text(_)
    else => none
  }
}

fn items_of(value: Value) -> [Value]? {
  if value is :collection(collection) { collection.items } else { none }
}

fn one_char(value: Value) -> Char? {
  if (try value.as_text()).char_list() is [only] { only } else { none }
}

fn texts_of(values: [Value]) -> List<Str>? {
  found = values.filter_map(value => value.as_text())
  if found.size == values.size { found } else { none }
}

// An unknown item may stand for several that were added to a table, or be the same as another.
fn known_items(value: Value) -> [Value]? {
  items = try items_of(value)
  if items.any(item => item.is_unsure() and item is not :kept(_)) { none } else { items }
}

fn dict_of(value: Value) -> read Collection? {
  if value is :collection(collection) and collection.kind == :dict {
    collection.value
  } else {
    none
  }
}

// `list.extend`, `set.update` or `dict.update`, on a copy.
fn extended(table: Value, more: Value) -> Value? {
  :collection(collection) = table else return none
  if collection.kind == :dict { return calculate(:union, table, try to_dict(more)) }
  var longer = copy collection.value
  for item in try items_of(more) { longer.add(item) }
  longer.into_value()
}

// `table[key] = value`, on a copy.
fn with_entry(table: Value, entry: Value) -> Value? {
  if dict_of(table) is not none { return extended(table, collect(:list, [entry])) }
  [key, value] = try items_of(entry) else return none
  :found(at) = lookups.search(table, key) else return none
  var items = copy try items_of(table)
  items[at] = value
  collect(:list, items)
}

fn to_dict(source: Value) -> Value? {
  if dict_of(source) is not none { return source }
  var dict = Collection.new(:dict)
  for pair in try items_of(source) {
    [key, entry] = try items_of(pair) else return none
    dict.put(key, entry)
  }

  dict.into_value()
}

// `any` looks for a true item, and `all` for a false one.
fn find_truth(items: [Value], wanted: Bool) -> Value? {
  if items.any(item => item.truth() == wanted) { return :bool(wanted) }
  if items.any(item => item.truth() is none) { none } else { :bool(not wanted) }
}

fn in_order(items: [Value]) -> List<Value>? {
  var is_known = true, sorted = copy items
  sorted.sort_with((a, b) => {
    sign = order(a, b)
    if sign is none { is_known = false }
    sign == -1
  })

  if is_known { sorted } else { none }
}

fn range(arguments: [Value]) -> Value? {
  (start, stop) = if arguments[1] == :null {
    (0, try arguments[0].integer())
  } else {
    (try arguments[0].integer(), try arguments[1].integer())
  }

  step = if arguments[2] == :null { 1 } else { try arguments[2].integer() }
  if step == 0 { return none }
  var numbers = List<Value>(), number = start
  while if step > 0 { number < stop } else { number > stop } {
    if numbers.size == max_range_size { return none }
    numbers.push(:int(number))
    number = try number.checked_add(step)
  }

  collect(:list, numbers)
}

fn zip(columns: [List<Value>]) -> Value? {
  size = try columns.map(column => column.size).min()
  collect(:list, List.filled_by(size, row => collect(:tuple, columns.map(column => column[row]))))
}

pub table conversion_to(kind: Kind) -> Builtin {
  :list                               => :to_list
  :set                                => :to_set
  :dict                               => :to_dict
  :tuple or :struct_time or :iso_date => :to_tuple
}
