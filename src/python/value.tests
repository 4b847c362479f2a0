pub fn day(text: Str) -> Value { :date(Date.parse(text) else panic("a test has a bad date")) }

fn pair(first: Value, second: Value) -> Value { collect(:tuple, [first, second]) }

test "numbers are equal across their types, and a date never equals a datetime" {
  expect equals(:int(1), :float(1.0)) == true and equals(:bool(true), :int(1)) == true
  expect equals(day("1970-01-01"), :datetime(0)) == false
  expect order(day("1970-01-01"), :datetime(0)) is none
}

test "tuples are ordered by their first difference, even if what follows is unknown" {
  expect order(pair(:int(2028), :int(6)), pair(:int(2028), :int(12))) == -1
  expect order(pair(:int(2029), :int(6)), pair(:int(2028), :unknown)) == 1
  expect order(pair(:int(2028), :int(6)), pair(:int(2028), :unknown)) is none
  expect equals(pair(:unknown, :int(6)), pair(:int(2028), :int(7))) == false
}

test "a search is unsure only if an unknown item could be the one" {
  var days = Collection.new(:list)
  days.add(day("2028-12-25"))
  expect days.find(day("2028-12-26")) == :missing
  days.add(:unknown)
  expect days.find(day("2028-12-26")) == :unsure and days.find(day("2028-12-25")) == :found(0)
}

test "a dict keeps a key's last value" {
  var rates = Collection.new(:dict)
  rates.put(:int(2028), :int(5))
  rates.put(:int(2028), :int(6))
  expect rates.items == [:int(2028)] and rates.values == [:int(6)]
}
