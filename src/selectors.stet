// A selector stands for unknown data that picks a table's row, or a side of a branch. It's followed
// as the clock is, so what's made from it stays a term, into which each of its values can be put.
part of terms

// `is_for_rows` is false for a plain branch's.
pub data Selector { values: List<Value>, is_for_rows: Bool, is_key: Bool }

pub fn Terms.new_selector(edit self, take selector: Selector) -> TermId {
  id = @next_id()
  @selectors[id] = selector
  @add(Term { form: :selector, origin: :written, is_uncertain: true })
}

pub fn Terms.selector(self, id: TermId) -> read Selector { @selectors[id] }

pub fn Terms.add_keys(edit self, selector: TermId, keys: [Value]) {
  edit known = @selectors[selector].values
  if known == keys { return }
  for key in keys { known.push_unique(key) }
}

// Whether selectors have a say in a term, and the clock has none.
pub fn Terms.is_only_selected(self, id: TermId) -> Bool { @get(id).is_only_selected }

fn Terms.note_selectors(self, edit term: Term) {
  match term.form {
    :selector => (term.newest_selector, term.is_only_selected) = (@next_id(), true)
    :applied(_, operands) => {
      newest = operands.filter_map(id => @get(id).newest_selector).max()
      is_only =
        operands.any(id => @is_only_selected(id)) and not operands.any(id => @reads_clock(id))
      (term.newest_selector, term.is_only_selected) = (newest, is_only)
    }
    :opaque(operands) => {
      is_only = operands.all(id => @is_only_selected(id))
      (term.newest_selector, term.is_only_selected) = (none, is_only)
    }
    :constant(_) | :today | :now => (term.newest_selector, term.is_only_selected) = (none, false)
  }
}

// The tables that a term may be.
pub fn Terms.tables_in(edit self, root: TermId) -> List<Frozen<Collection>> {
  var found = List<Value>(), seen = Set<TermId>(), waiting = [root].list()
  while waiting.pop() is some(id) {
    if seen.has(id) { continue }
    seen.add(id)
    match copy @get(id).form {
      :applied(:choice, [_, first, second]) => waiting.extend([second, first])
      :applied(:identity | :restore, [inner, ..]) => waiting.push(inner)
      :applied(:subscript, [outer, _]) => for table in @tables_in(outer) {
        for entry in table.entries() {
          if entry is :kept(kept) { waiting.push(TermId(kept)) } else { found.push(entry) }
        }
      }
      else => found.push(@outline(id))
    }
  }

  found
    .flat_map(value => value.alternatives())
    .filter_map(one => if one is :collection(table) { copy table } else { none })
}

// The constants that are often equal, as two cards' last days are.
type Scalar = whole(Int) | day(Int) | moment(Int) | words(Text) | failure(Exception)

fn scalar(value: Value) -> Scalar? {
  match value {
    :int(number) => :whole(number)
    :date(date) => :day(date.day_number())
    :datetime(micros) => :moment(micros)
    :text(text) => :words(text)
    :raised(exception) => :failure(exception)
    else => none
  }
}

// Puts values in the place of selectors. Terms that come out equal get the same id.
pub type Substitution {
  tests: Set<TermId>,  // The joined conditions.
  made: Map<(Operation, List<TermId>), TermId> = Map(),
  scalars: Map<Scalar, TermId> = Map(),
  selector: TermId = unknown,
  done: Map<TermId, TermId> = Map(),  // What each term has become for the selector's present value.
  pub readonly steps: Int = 0,
}

pub fn Substitution.new(take tests: Set<TermId>) -> Substitution { Substitution { tests } }

pub fn Substitution.put(
  edit self,
  edit terms: Terms,
  roots: [TermId],
  selector: TermId,
  value: Value,
) -> List<TermId> {
  @selector = selector
  @done = Map.of_pairs([(selector, @constant(edit terms, value))])
  roots.map(root => @rewrite(edit terms, root))
}

fn Substitution.constant(edit self, edit terms: Terms, take value: Value) -> TermId {
  if value is :null | :bool(_) | :unknown { return terms.constant(value) }
  key = scalar(value)
  if key is some(known) and @scalars.get(known) is some(id) { return id }
  id = terms.add(Term { is_uncertain: value.is_unsure(), form: :constant(value), origin: :written })
  if key is some(known) { @scalars[known] = id }
  id
}

fn Substitution.rewrite(edit self, edit terms: Terms, id: TermId) -> TermId {
  if (terms.get(id).newest_selector else return id) < @selector { return id }
  if @done.get(id) is some(known) { return known }
  :applied(operation, operands) = copy terms.get(id).form else return id
  @steps += 1
  first = @rewrite(edit terms, operands[0])
  result = if operation == :choice and terms.value(first)?.truth() is some(truth) {
    @rewrite(edit terms, operands[if truth { 1 } else { 2 }])
  } else {
    others = operands.map(operand => @rewrite(edit terms, operand))
    if others == operands { id } else { @rebuilt(edit terms, id, operation, others) }
  }

  @done[id] = result
  result
}

fn Substitution.rebuilt(
  edit self,
  edit terms: Terms,
  original: TermId,
  operation: Operation,
  take operands: List<TermId>,
) -> TermId {
  if operation is :conjunction | :disjunction {
    settling = operation == :disjunction
    if terms.value(operands[0])?.truth() == settling { return operands[0] }

    // A row's flag may rule a change out. Otherwise it's unknown data like any other in a test.
    is_settled = terms.value(operands[1])?.truth() == settling
    if is_settled and (operands[0] == unknown or @tests.has(original)) { return operands[1] }
    if @tests.has(original) {
      operands = operands.map(id => if terms.can_vary(id) { id } else { unknown })
    }
  }

  key = (operation, operands)
  if @made.get(key) is some(known) { return known }
  values = operands.filter_map(id => terms.value(id))
  result = if values.size == operands.size {
    @constant(edit terms, operation.apply(values))
  } else if operation.is_strict()
      and values.first_where(value => value is :raised(_)) is some(raised) {
    @constant(edit terms, raised)
  } else {
    terms.add(Term { ..terms.get(original), form: :applied(operation, operands), cases: [] })
  }

  // A search for one of thousands of rows has a test for each, which isn't worth keeping.
  if result != yes and result != no { @made[key] = result }
  if @tests.has(original) { @tests.add(result) }
  result
}
