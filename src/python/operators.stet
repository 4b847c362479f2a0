// Python's arithmetic and comparisons. What Python would refuse with a TypeError is unknown here.
import ./paths
import ./texts
import ./value { Collection, Value, bool_or_unknown, collect, equals, micros_per_day, order }

pub type Operator = add | subtract | multiply | divide | floor_divide | modulo | power | union
pub type Comparator = equal | less | at_most | greater | at_least | same | within

// The microseconds since 1970 of `datetime.min` and `datetime.max`.
pub const earliest_datetime = -62_135_596_800_000_000
pub const latest_datetime = 253_402_300_799_999_999

// A loop can double a text or a list far more often here than it would in a real run. So one that
// would be longer than this is unknown.
pub const max_joined_size = 1_000_000

// A list that's repeated to more than a year's days is a buffer and not a table, so it's unknown.
const max_repeated_size = 400

pub fn compare(comparator: Comparator, left: Value, right: Value) -> Value {
  bool_or_unknown(match comparator {
    :equal => equals(left, right)
    :less => order(left, right).map(sign => sign < 0)
    :at_most => order(left, right).map(sign => sign <= 0)
    :greater => order(left, right).map(sign => sign > 0)
    :at_least => order(left, right).map(sign => sign >= 0)
    :same => is_same(left, right)
    :within => contains(right, left)
  })
}

// Python's `is`, which only has a sure answer for None, True and False.
fn is_same(left: Value, right: Value) -> Bool? {
  if left is :null | :bool(_) or right is :null | :bool(_) { left == right } else { none }
}

fn contains(container: Value, item: Value) -> Bool? {
  if container is :text(whole) and item is :text(part) { return whole.contains(part) }
  :collection(collection) = container else return none
  match collection.find(item) {
    :found(_) => true
    :missing => false
    :unsure => none
  }
}

pub fn calculate(operator: Operator, left: Value, right: Value) -> Value {
  result = match (left, right) {
    (:date(_) | :datetime(_), _) => move_date(operator, left, right)
    (_, :date(_) | :datetime(_)) if operator == :add => move_date(operator, right, left)
    (:delta(length), _) => scale_delta(operator, length, right)
    (_, :delta(length)) if operator == :multiply => scale_delta(operator, length, left)
    (:text(first), :text(second))
      if operator == :add and first.size + second.size <= max_joined_size =>
        Value.text(first + second)
    (:path(_), _) | (_, :path(_)) if operator == :divide => paths.call(:new, [left, right])
    (:text(pattern), _) if operator == :modulo =>
      texts.percent_format(pattern, right).map(text => Value.text(text))
    (:collection(first), :collection(second)) => combine(operator, first, second)
    (:collection(table), :int(times)) | (:int(times), :collection(table))
      if operator == :multiply => repeat(table, times)
    else => if left.integer() is some(a) and right.integer() is some(b) {
      calculate_integers(operator, a, b)
    } else if left.number() is some(a) and right.number() is some(b) {
      calculate_floats(operator, a, b)
    } else {
      none
    }
  }

  result else :unknown
}

// Python's integers have no limit, so one that doesn't fit here is unknown.
fn calculate_integers(operator: Operator, a: Int, b: Int) -> Value? {
  can_divide = a.checked_div(b) is not none
  :int(match operator {
    :add => try a.checked_add(b)
    :subtract => try a.checked_sub(b)
    :multiply => try a.checked_mul(b)
    :divide => return calculate_floats(operator, F64(a), F64(b))
    :floor_divide => if can_divide { a.floor_div(b) } else { return none }
    :modulo => if can_divide { python_remainder(a, b) } else { return none }
    :power => try a.checked_pow(b)
    :union => return none
  })
}

// Python's remainder has the sign of the divisor.
fn python_remainder(a: Int, b: Int) -> Int {
  rest = a % b
  if rest != 0 and (rest < 0) != (b < 0) { rest + b } else { rest }
}

fn calculate_floats(operator: Operator, a: F64, b: F64) -> Value? {
  result = match operator {
    :add => a + b
    :subtract => a - b
    :multiply => a * b
    :divide => a / b
    :floor_divide => ((a - a.floor_mod(b)) / b).round()
    :modulo => a.floor_mod(b)
    :power => a.pow(b)
    :union => return none
  }

  if result.is_finite() { :float(result) } else { none }
}

fn move_date(operator: Operator, start: Value, other: Value) -> Value? {
  direction = match operator {
    :add => 1
    :subtract => -1
    else => return none
  }

  match (start, other) {
    // A date ignores the part of a timedelta that's less than a day.
    (:date(date), :delta(length)) => {
      moved = date.plus_days(direction * length.floor_div(micros_per_day))
      if moved is some(valid) and valid.year >= 1 { :date(valid) } else { :raised(:overflow_error) }
    }
    (:datetime(micros), :delta(length)) => {
      moved = micros.checked_add(try length.checked_mul(direction))
      if moved is some(valid) and earliest_datetime <= valid <= latest_datetime {
        :datetime(valid)
      } else {
        :raised(:overflow_error)
      }
    }
    (:date(to), :date(from)) if operator == :subtract =>
      :delta((Int(to.day_number()) - from.day_number()) * micros_per_day)
    (:datetime(to), :datetime(from)) if operator == :subtract => :delta(to - from)
    else => none
  }
}

fn scale_delta(operator: Operator, length: Int, other: Value) -> Value? {
  is_delta = other is :delta(_)
  result = try calculate_numbers(operator, length, other)
  match operator {
    :add | :subtract | :modulo if is_delta => :delta(try result.integer())
    :divide | :floor_divide if is_delta => result
    :multiply | :divide | :floor_divide if not is_delta => :delta(try rounded(result))
    else => none
  }
}

fn calculate_numbers(operator: Operator, length: Int, other: Value) -> Value? {
  match other {
    :delta(number) | :int(number) => calculate_integers(operator, length, number)
    :float(number) => calculate_floats(operator, F64(length), number)
    else => none
  }
}

// Rounds as Python's `round` does, with a half going to the even number.
pub fn rounded(number: Value) -> Int? {
  number.integer() else (try number.number()).round_half_even().to_int()
}

fn combine(operator: Operator, first: Collection, second: Collection) -> Value? {
  if first.kind != second.kind or first.items.size + second.items.size > max_joined_size {
    return none
  }

  if operator != (if first.is_ordered() { Operator.add } else { Operator.union }) { return none }
  var combined = copy first
  for at, item in second.items {
    if first.kind == :dict { combined.put(item, second.values[at]) } else { combined.add(item) }
  }

  combined.into_value()
}

fn repeat(table: Collection, times: Int) -> Value? {
  size = try table.items.size.checked_mul(max(times, 0))
  if table.kind is not (:list | :tuple) or size > max_repeated_size { return none }
  collect(table.kind, List.filled_by(size, at => table.items[at % table.items.size]))
}
