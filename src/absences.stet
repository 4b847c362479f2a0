// Finds the values that a script does without on some days, as it does without `HOURS[weekday]`
// under `if weekday in HOURS`. Every term is evaluated on every day, but the script never gets to
// what needs a missing entry, or can't work with None. So that has no outcome on such a day.
part of sampler

// The lookups that may fail, and the values that may be None, among what a term is made from.
pub data Absences {
  recurring: Set<TermId> = Set(),  // These are back within a year, or again and again.
  lasting: Set<TermId> = Set(),    // These are absent for longer, as when a table has run out.
}

pub fn Recent.absences(edit self, terms: Terms, root: TermId) -> Absences {
  var absences = Absences {}
  for id in terms.needed_for([root]) {
    if id == root or not (is_lookup(terms, id) or may_be_none(terms, id)) { continue }
    absent = @sampled(Sampler.of_absence(terms, id, absences.recurring), terms, none)
    if not absent.overall().is_true { continue }
    if absent.is_ever_true_for_long() {
      absences.lasting.add(id)
    } else {
      absences.recurring.add(id)
    }
  }

  absences
}

// A field of the clock's own tuples, as in `time.localtime()[:3][0]`, is always there.
fn is_lookup(terms: Terms, id: TermId) -> Bool {
  :applied(:subscript, [outer, key]) = terms.get(id).form else return false
  var table = outer
  while terms.get(table).form is :applied(:slice | :builtin(:to_list | :to_tuple), [inner, ..]) {
    table = inner
  }

  terms.can_vary(key) or terms.get(table).form is not :applied(:date_function(_), _)
}

fn may_be_none(terms: Terms, id: TermId) -> Bool {
  var inner = id
  loop {
    match terms.get(inner).form {
      :applied(:identity, [value]) => inner = value
      :applied(:choice, [_, first, second]) => {
        if first == null or second == null { return true }
        inner = if terms.can_vary(second) { second } else { first }
      }
      :applied(:subscript, [table, _]) =>
        return terms.value(table) is some(:collection(rows)) and rows.entries().has(:null)
      else => return false
    }
  }
}

// Whether a term uses a value that may be None for more than a test of that.
pub fn may_work_with_none(terms: Terms, root: TermId) -> Bool {
  terms.needed_for([root]).any(id => {
    terms.get(id).form is :applied(operation, operands)
      and operation.is_strict()
      and operands.any(operand => may_be_none(terms, operand))
  })
}

// Whether a term has a written date besides those that these values are made from.
pub fn has_own_date(terms: Terms, root: TermId, others: Set<TermId>) -> Bool {
  var seen = copy others, waiting = [root].list()
  while waiting.pop() is some(id) {
    if seen.has(id) { continue }
    if terms.value(id)?.is_dated() == true { return true }
    seen.add(id)
    waiting.extend(terms.operands(id))
  }

  false
}

// A sampler in which what needs one of these values has no outcome while that's absent.
fn Sampler.doing_without(terms: Terms, root: TermId, absent: Set<TermId>) -> Sampler {
  var (sampler, positions) = Sampler.with_positions(terms, [root])
  optional = Set.of(absent.filter_map(id => try positions.get(id)))
  for edit step in sampler.steps {
    if optional.has(step.result) { step.if_missing = unreached }
    if step.operation.is_strict() { step.needs = step.operands.filter(at => optional.has(at)) }
  }

  sampler
}

// A sampler that's true while this value is missing from its table, or is None.
fn Sampler.of_absence(terms: Terms, id: TermId, earlier: Set<TermId>) -> Sampler {
  var sampler = Sampler.doing_without(terms, id, earlier)
  for edit step in sampler.steps {
    if step.result == sampler.root { step.if_missing = :null }
  }

  operands = [sampler.root, sampler.add(terms.get(null), [])]
  sampler.root =
    sampler.add(Term { ..terms.get(id), form: :applied(:compare(:same), []) }, operands)
  sampler
}
