test "unknown data only matters if the other side doesn't settle the answer" {
  expect Operation.conjunction.apply([:unknown, :bool(false)]) == :bool(false)
  expect Operation.conjunction.apply([:unknown, :bool(true)]) == :unknown
  expect Operation.disjunction.apply([:unknown, :bool(true)]) == :bool(true)
  expect Operation.disjunction.apply([:unknown, :bool(false)]) == :unknown
}

test "an exception on the side that isn't reached doesn't count" {
  expect Operation.conjunction.apply([:bool(false), :raised(:key_error)]) == :bool(false)
  expect Operation.choice.apply([:bool(true), :int(1), :raised(:key_error)]) == :int(1)
  expect Operation.negation.apply([:raised(:key_error)]) == :raised(:key_error)
}

test "a comparison with one of two values is known if both agree" {
  limit = Operation.choice.apply([:unknown, :int(2028), :int(2030)])
  expect Operation.compare(:greater).apply([:int(2027), limit]) == :bool(false)
  expect Operation.compare(:greater).apply([:int(2029), limit]) == :unknown
  expect Operation.compare(:greater).apply([:int(2031), limit]) == :bool(true)
}
