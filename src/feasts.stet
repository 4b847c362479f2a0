// Samples a search of a table as if that only had its written entries. A feast that's worked out
// for each year, as in `date(today.year, 12, 25)`, would otherwise keep the table alive for ever.
part of sampler

// The calendar repeats after 400 years, so what differs then goes with the year.
const cycle_days = 146_097

// Returns none unless the term searches a table with feasts in it.
pub fn Recent.without_feasts(
  edit self,
  terms: Terms,
  term: TermId,
  absent: Set<TermId>,
) -> Timeline? {
  var sampler = Sampler.doing_without(terms, term, absent), has_feasts = false
  (far, further) = try far_dates(@horizon)
  for index in sampler.table_builders() {
    if sampler.hold_feasts(index, far, further) { has_feasts = true }
  }

  if has_feasts { @sampled(sampler, terms, none) } else { none }
}

// Two days whose feasts lie well outside the evaluated days. They're later if Python has such
// years.
fn far_dates(horizon: Horizon) -> (Date, Date)? {
  for (edge, step) in [(horizon.size - 1, cycle_days), (0, -cycle_days)] {
    far = horizon.date(edge).plus_days(step) else continue
    further = far.plus_days(step) else continue
    if 100 < further.year < 9900 { return (far, further) }
  }

  none
}

// The steps that put together a table which is searched, or looped over. The inner ones are first.
fn Sampler.table_builders(self) -> List<Size> {
  var in_table = Set<Size>(), builders = List<Size>(), search = @root
  for index, step in reverse @steps {
    if step.result == search and step.operation == :succeeds { search = step.operands[0] }
    if in_table.has(step.result) {
      in_table.extend(step.value_operands())
      if step.operation is :build(_) | :select | :restore { builders.push(index) }
    }

    match step.operation {
      :compare(:within) if step.result == search => in_table.add(step.operands[1])
      :has_key | :builtin(:position) if step.result == search => in_table.add(step.operands[0])
      :builtin(:to_list) => in_table.extend(step.operands)
      else => {}
    }
  }

  builders.reversed()
}

// What a step's result is made of, as opposed to the tests and the keys that pick among those.
fn Step.value_operands(self) -> List<Size> {
  match @operation {
    :choice => @operands[1..]
    :subscript => @operands[..1]
    :select => @operands.chunks(2).map(entry => entry[1])
    else => @operands
  }
}

// Has a step always take its feasts as they are on a far day, so that they keep their places in the
// table but are never found. Returns whether it has any.
fn Sampler.hold_feasts(edit self, index: Size, far: Date, further: Date) -> Bool {
  items = @steps[index].value_operands()
  @move_to(further, 0)
  others = items.map(at => copy @values[at])
  @move_to(far, 0)
  var held = Map<Size, Size>()
  for number, at in items {
    if is_feast(@values[at], others[number], far) {
      held[at] = @add(Term { form: :constant(@values[at]) }, [])
    }
  }

  for edit operand in @steps[index].operands { operand = held.get(operand) else operand }
  not held.is_empty()
}

// A year by itself is a key or a part of a day, and so is none. Nor is a row that holds a table.
fn is_feast(value: Value, other: Value, far: Date) -> Bool {
  value != other and match value {
    :int(number) => not far.year - 50 < number < far.year + 50
    :collection(row) => row.kind == :tuple and not row.items.any(item => item is :collection(_))
    :date(_) | :datetime(_) | :text(_) | :float(_) | :either(_) => true
    else => false
  }
}
