import ./value { collect, day }

fn hours(count: Int) -> Value { :delta(count * micros_per_day / 24) }

test "date arithmetic allows for leap years" {
  expect calculate(:add, day("2028-02-28"), hours(24)) == day("2028-02-29")
  expect calculate(:add, hours(24), day("2100-02-28")) == day("2100-03-01")
  expect calculate(:subtract, day("2029-01-01"), day("2028-01-01")) == hours(366 * 24)
}

test "a date moves by a timedelta's whole days" {
  expect calculate(:subtract, day("2028-03-01"), hours(1)) == day("2028-03-01")
  expect calculate(:add, day("2028-03-01"), hours(-1)) == day("2028-02-29")
  expect calculate(:add, day("9999-12-31"), hours(24)) == :raised(:overflow_error)
}

test "timedeltas scale and divide" {
  expect calculate(:multiply, :float(1.5), hours(2)) == hours(3)
  expect calculate(:floor_divide, hours(49), hours(24)) == :int(2)
  expect calculate(:add, hours(1), :int(1)) == :unknown
}

test "division rounds down, as in Python" {
  expect calculate(:floor_divide, :int(-7), :int(2)) == :int(-4)
  expect calculate(:modulo, :int(-7), :int(2)) == :int(1)
  expect calculate(:modulo, :int(7), :int(-2)) == :int(-1)
  expect calculate(:floor_divide, :float(-7.0), :int(2)) == :float(-4.0)
  expect calculate(each(:divide, :floor_divide, :modulo), :int(1), :int(0)) == :unknown
}

test "no numbers make arithmetic panic" (operator: Operator, a: Int, b: Int, c: F64) {
  right = each(Value.int(b), Value.delta(b), Value.float(c))
  _ = calculate(
    operator,
    each(Value.int(a), Value.delta(a), :datetime(0), day("2028-01-01")),
    right,
  )
}

test "tables are joined and searched" {
  years = calculate(:add, collect(:list, [:int(2027)]), collect(:list, [:int(2028)]))
  expect compare(:within, :int(2028), years) == :bool(true)
  expect compare(:within, :int(2029), years) == :bool(false)
}
