test "what doesn't depend on the clock is worked out at once" {
  var terms = Terms.new()
  year = terms.constant(:int(2028))
  expect terms.value(terms.apply(:calculate(:add), [year, year])) == :int(4056)
  expect terms.apply(:compare(:less), [year, unknown]) == unknown
}

test "a guess stays a guess, and decides no test by itself" {
  var terms = Terms.new()
  year = terms.constant(:int(2028))
  guessed = terms.guess(year)
  sum = terms.apply(:calculate(:add), [guessed, year])
  expect terms.value(sum) == :int(4056) and terms.get(sum).is_uncertain
  expect terms.apply(:compare(:less), [year, sum]) == unknown and terms.truth(sum) is none
}

test "the time between two readings of the clock is unknown" {
  var terms = Terms.new()
  (first, second) = (terms.now(), terms.now())
  expect terms.apply(:calculate(:subtract), [second, first]) == unknown
  expect terms.can_vary(terms.apply(:calculate(:subtract), [first, first]))
}
