// Keeps terms inside tables. A table that the time is put into holds just a reference to it, and so
// stays a constant: a log costs nothing to evaluate, and the dates beside the time aren't taken for
// readings of the clock. A lookup gives back the very term that was put in.
part of terms

// How many entries back, and how deep into each, a log is searched for a repeat.
const max_lookback = 8

// Returns what stands for a term in a table. It's only good as an operand of `build`.
pub fn Terms.keep(edit self, id: TermId) -> TermId {
  if @is_blank(id) and not @is_renewed(id) { unknown } else { @refer_to(id) }
}

// The same, even for unknown data.
pub fn Terms.refer_to(edit self, id: TermId) -> TermId {
  @add(Term { form: :constant(:kept(Int(id))), has_kept: true })
}

// Lists the terms that a table keeps, oldest first.
fn Terms.kept_in(self, table: TermId) -> List<TermId> {
  if not @get(table).has_kept { return [] }
  ids = @needed_for([table]).flat_map(id => @value(id)?.kept_ids() else [])
  Set.of(ids.map(id => TermId(id))).keys().sorted()
}

// The latest value of the clock that a table keeps.
pub fn Terms.last_kept(self, table: TermId) -> TermId? {
  try @kept_in(table).last_where(id => @reads_clock(id))
}

// Whether a term is a reading of the clock, and not a table that has one in it.
pub fn Terms.is_time(edit self, id: TermId) -> Bool {
  @get(id).reading is not none and not @outline(id).is_table()
}

// Whether a table has the time of day in it, or depends on it.
pub fn Terms.holds_time(self, table: TermId) -> Bool {
  @get(table).is_timed or @kept_in(table).any(id => @get(id).is_timed)
}

// Returns a value of the clock as an earlier turn of a loop, or an earlier call, had it.
pub fn Terms.past(edit self, id: TermId) -> TermId {
  @add(Term {
    form: :applied(:identity, [id]),
    origin: if id == unknown { :clock } else { @origin(id) },
    is_uncertain: true,
    is_timed: true,
    reading: Reading { id: @next_id(), is_past: true },
  })
}

// Returns a guess at a table after a loop's turn, in which what the turn has added is past.
pub fn Terms.aged(edit self, table: TermId, before: TermId) -> TermId {
  outline = @value(table) else fullest(@outline(table))
  if not outline.is_table() { return unknown }
  older = Set.of(@outline(before).kept_ids())
  @guess(@constant(@age(outline, older)))
}

// The same for a dict that has the day under fixed keys. Each of its days counts as past, and its
// other entries that depend on the clock become unknown.
pub fn Terms.aged_days(edit self, table: TermId) -> TermId? {
  if not @holds_clock(table) { return none }
  outline = fullest(@outline(table))
  :collection(dict) = outline else return none
  if dict.kind != :dict or dict.items.any(key => key.has_kept()) { return none }
  others = outline.kept_ids().filter(id => {
    @origin(TermId(id)) != :clock and (@can_vary(TermId(id)) or not @is_guess(TermId(id)))
  })

  days = operation.replace_kept(outline, Map.of(others, id => (id, Value.unknown)))
  if days.has_kept() { @aged(@constant(days), null) } else { none }
}

// Picks one table from an outline. Further turns may take an entry that differs past any of its
// alternatives, so it's unknown.
fn fullest(outline: Value) -> Value {
  tables =
    outline.alternatives().filter_map(one => if one is :collection(table) { table } else { none })
  table = tables.max_by(one => one.items.size) else return :unknown
  table.map(entry => if entry is :either(_) and not entry.has_kept() { :unknown } else { entry })
}

fn Terms.age(edit self, outline: Value, older: Set<Int>) -> Value {
  var replacements = Map<Int, Value>()
  for id in outline.kept_ids() {
    if older.has(id) or not @holds_clock(TermId(id)) { continue }
    inner = @outline(TermId(id))
    replacements[id] = if inner.is_table() {
      @age(inner, older)
    } else {
      :kept(Int(@past(TermId(id))))
    }
  }

  operation.replace_kept(outline, replacements)
}

// What's known of a table on every day, with each value of the clock as a kept term.
pub fn Terms.outline(edit self, id: TermId) -> Value {
  if @value(id) is some(value) { return value }
  if @outlines.get(id) is some(known) { return known }
  found: Value = match copy @get(id).form {
    :applied(:restore, [table, ..]) => @outline(table)
    :applied(:build(kind), items) => Operation.build(kind).apply(items.map(item => {
      if @is_guess(item) { Value.kept(Int(item)) } else { @outline(item) }
    }))
    :applied(:choice, [_, first, second]) => @either_table(@outline(first), @outline(second))
    :applied(operation, operands)
      if operation.item_use() == :passes_on or operation == :subscript =>
        operation.apply(operands.map(operand => @outline(operand)))
    else => :unknown
  }

  outline = if found.is_table() { found } else { Value.kept(Int(id)) }
  @outlines[id] = outline
  if @get(id).form is :applied(operation, operands)
      and (operation == :identity
        or (operation is not :build(_) and operands.any(one => @is_guess(one)))) {
    @guessed_outlines.add(id)
  }

  outline
}

// A copy of such a table needn't look at what it keeps, so it's no reading of the clock.
fn Terms.is_varying_dict(edit self, id: TermId) -> Bool {
  @can_vary(id)
    and @outline(id).alternatives().all(one => one is :collection(table) and table.kind == :dict)
}

// Returns a table's outline as a term, if it has one.
pub fn Terms.outlined(edit self, table: TermId) -> TermId? {
  outline = @outline(table)
  if not outline.is_table() { return none }
  if not @can_vary(table) { return table }
  result = @constant(outline)
  if @is_guess(table) { @guess(result) } else { result }
}

// Each branch that changes a dict would double its alternatives. So they're merged into two: one
// with the keys that all have, and one with the keys that any has.
fn Terms.either_table(edit self, first: Value, second: Value) -> Value {
  tables = first.alternatives() + second.alternatives()
  if not tables.all(table => table is :collection(dict) and dict.kind == :dict) {
    return operation.one_of(tables)
  }

  var always = Collection.new(:dict), ever = Collection.new(:dict), keys = List<Value>()
  for table in tables {
    if table is :collection(dict) {
      for key in dict.items { keys.push_unique(key) }
    }
  }

  for key in keys {
    entries = tables.filter_map(table => {
      :collection(dict) = table else return none
      dict.values[try dict.items.find(key)]
    })

    var entry = operation.one_of(entries)
    if entry == :unknown and @known_guess(entries) is some(guess) { entry = :kept(Int(guess)) }
    ever.put(key, entry)
    if entries.size == tables.size { always.put(key, entry) }
  }

  operation.one_of([always.into_value(), ever.into_value()])
}

// `subscript` or `has_key`, where the table has a time in it and the clock has a say in the table
// or the key. Otherwise it returns none. The result only counts as a reading if it may be that
// time.
fn Terms.look_up(edit self, operation: Operation, table: TermId, key: TermId) -> TermId? {
  Term { has_kept, is_timed, is_uncertain, .. } = copy @get(table)
  if not (has_kept or is_timed) or not (@can_vary(table) or @can_vary(key)) { return none }

  outline = @outline(table)
  if not has_kept and not outline.is_table() { return none }
  wanted = @value(key) else :unknown
  entry = Operation.subscript.apply([outline, wanted])
  is_sure = Operation.has_key.apply([outline, wanted]) == :bool(true)
  if is_sure and not @get(key).is_uncertain {
    if operation == :has_key { return yes }
    if entry is :kept(_)
        or not entry.is_unsure()
        or (entry is :unknown and outline is :collection(_)) {
      result = @constant(entry)
      return if is_uncertain { @guess(result) } else { result }
    }
  }

  picked = @apply_as_given(operation, @with_items_for(operation, [table, key]))
  is_blind = @can_vary(key) or not outline.is_table()
  result = if operation == :subscript and (is_blind or entry.has_kept()) {
    @restore(picked, @kept_in(table), none)
  } else {
    picked
  }

  times = if outline is :collection(whole)
      and whole.entries().all(one => one is :kept(_))
      and is_blind {
    outline.kept_ids()
  } else {
    entry.kept_ids()
  }

  if @can_vary(result) {
    @all[Int(result)].reading = @get(key).reading else @reading_of(times.map(id => TermId(id)))
  }

  result
}

// Returns a guess at an entry that's a date or a kept term in those of a table's alternatives that
// know it.
pub fn Terms.maybe_known(edit self, table: TermId, key: TermId) -> TermId? {
  wanted = try @value(key)
  @known_guess(
    @outline(table)
      .alternatives()
      .filter(one => Operation.has_key.apply([one, wanted]) == :bool(true))
      .map(one => Operation.subscript.apply([one, wanted]))
  )
}

fn Terms.known_guess(edit self, entries: [Value]) -> TermId? {
  entry = operation.one_of(entries.filter(one => one != :unknown))
  if entry.has_kept() or entry.is_dated() { @guess(@constant(entry)) } else { none }
}

// Returns these operands, with what they keep put back in place if the operation has to see it.
fn Terms.with_items_for(edit self, operation: Operation, operands: [TermId]) -> List<TermId> {
  if not operands.any(id => @get(id).has_kept) or not @needs_items(operation, operands) {
    return operands
  }

  ignores_repeats = operation == :compare(:within)
    or (operation is :builtin(:least | :greatest) and operands.size == 1)
  operands.map(id => {
    shorter = if ignores_repeats and id == operands.last() { @without_repeats(id) } else { id }
    @restore(shorter, @kept_in(shorter), @reading_of([id]))
  })
}

// All readings are evaluated at the same instant, so a long log has few entries that differ.
fn Terms.without_repeats(edit self, table: TermId) -> TermId {
  some(:collection(log)) = @value(table) else return table
  if log.kind == :dict or not log.has_kept { return table }
  var distinct = List<Value>()
  for item in log.items {
    is_repeat = item is :kept(id) and distinct.last_items(max_lookback).any(other => {
      other is :kept(earlier) and @is_alike(TermId(id), TermId(earlier), max_lookback)
    })

    if not is_repeat { distinct.push(item) }
  }

  @add(Term { ..@get(table), form: :constant(collect(log.kind, distinct)) })
}

// Whether two terms are seen, within this depth, to differ only in their readings.
fn Terms.is_alike(self, first: TermId, second: TermId, depth: Int) -> Bool {
  if @get(first).form == @get(second).form { return true }
  :applied(operation, operands) = @get(first).form else return false
  :applied(other_operation, others) = @get(second).form else return false
  depth > 0
    and operation == other_operation
    and operands.size == others.size
    and List
      .filled_by(operands.size, at => at)
      .all(at => @is_alike(operands[at], others[at], depth - 1))
}

fn Terms.needs_items(edit self, operation: Operation, operands: [TermId]) -> Bool {
  if operation.item_use() is :passes_on | :ignores { return false }
  values = operands.filter_map(id => @value(id))
  if values.size == operands.size and operation.apply(values) is not :unknown { return false }
  if operation.item_use() == :reads { return true }

  is_membership = operation == :compare(:within)
  (table, key) = if is_membership { (operands[1], operands[0]) } else { (operands[0], operands[1]) }
  if @get(key).has_kept { return true }

  // It's no use searching for a constant among times that the table may not have.
  if @get(table).is_uncertain and not @can_vary(key) { return false }
  @outline(table).alternatives().any(one => {
    one is :collection(searched)
      and (is_membership or searched.kind == :dict)
      and searched.items.any(item => item.has_kept())
  })
}

fn Terms.restore(edit self, whole: TermId, kept: [TermId], reading: Reading?) -> TermId {
  if kept.is_empty() { return whole }
  items = kept.map(id => @restore(id, @kept_in(id), none))
  operands = [whole, @constant(collect(:tuple, kept.map(id => Value.int(Int(id)))))] + items
  result = @apply_as_given(:restore, operands)
  if @can_vary(result) { @all[Int(result)].reading = reading }
  result
}

// The reading of a value that may be any of these or what they keep. If they differ, it's a new
// one.
fn Terms.reading_of(edit self, ids: [TermId]) -> Reading? {
  readings = ids.flat_map(id => [id] + @kept_in(id)).filter_map(id => @get(id).reading)
  first = try readings.first()
  if readings.all(reading => reading == first) {
    first
  } else {
    Reading { id: @now(), is_past: readings.any(reading => reading.is_past) }
  }
}
