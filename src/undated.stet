// Finds the conditions that could expire on a day that only unknown data can tell.
import time { Date }
import ./sampler
import ./terms { TermId, Terms }

// Two days that have the same place in the week and the year, 28 years apart.
const one_day = Date { year: 2030, month: 6, day: 3 }
const like_day = Date { year: 2058, month: 6, day: 3 }

// Whether a term mixes unknown data with a value of the clock that never comes round again, such
// as the date or the year. A weekday or an hour can only give a rhythm, whatever it's compared
// with.
pub fn may_expire(terms: Terms, root: TermId) -> Bool {
  involved = terms.reachable([root], through_opaque: true)
  first = sampler.values_on(terms, involved, one_day)
  second = sampler.values_on(terms, involved, like_day)
  first[root].is_unsure() and involved.any(id => {
    first[id].is_unsure() and terms.operands(id).any(operand => {
      first[operand] != second[operand]
        and first[operand] is not (:bool(_) | :unknown | :more | :kept(_))
    })
  })
}
