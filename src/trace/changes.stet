// Follows changes to tables. A table is known by the term that first made it, and the store holds
// its latest contents, so every name for it sees a change.
part of tracer

fn Tracer.original(self, table: TermId) -> TermId { @originals.get(table) else table }

fn Tracer.latest(self, table: TermId) -> TermId {
  @store.get(:contents(@original(table))) else table
}

fn Tracer.write(edit self, take slot: Slot, value: TermId) {
  if slot is :contents(original) and not @terms.is_blank(value) { @originals[value] = original }
  if not @earlier.by_callbacks.is_empty()
      and slot.name() is some(name)
      and @is_unsettled(slot, name, value) {
    guess = @terms.identified(@unsettled_value(name, value))
    @unsettled.add(@original(guess))
    return @store.set(slot, guess)
  }

  @store.set(slot, if slot is :exit(_, _) { value } else { @terms.identified(value) })
}

// A callback can run at any time, so what it changes may have changed wherever it's read.
fn Tracer.is_unsettled(self, slot: Slot, name: Str, value: TermId) -> Bool {
  if @terms.is_renewed(value) { return @earlier.replaced.has(name) }
  if slot is :entry(_)
      and @callback_start is not none
      and (@is_dated(value) or @object(value) is not none) {
    return false
  }

  is_local = slot.scope() is some(scope) and @scopes[scope].is_call
  @earlier.by_callbacks.has(name) and not is_local and not @terms.is_on_clock(value)
}

// `owner` is the expression that gave the table.
fn Tracer.change_table(edit self, owner: ExpressionId, table: TermId, changed: TermId) {
  if @terms.is_unknown(table) or @object(table) is not none { return }
  original = @original(table)
  @write(:contents(original), changed)

  if @terms.value(changed) is some(:collection(collection)) {
    @steps += collection.items.size / 8  // Each change keeps a copy of the table.
  }

  if @is_data(changed) { @useful_steps += 1 }

  syntax = @syntax()
  match syntax.expression(owner).form {
    // A table inside another is a copy, which has to be put back.
    :subscript(_, _) => @assign(owner, changed)
    :variable(name) | :attribute(_, name) => if @callback_start is some(start)
        and original < start {
      @found.by_callbacks.add(name)
    }
    else => {}
  }
}

// `owner[key] = value`
fn Tracer.assign_entry(edit self, owner: ExpressionId, key_id: ExpressionId, value: TermId) {
  (table, key) = (@follow(owner), @follow(key_id))
  @note_stored(owner, key, value)
  if @terms.get(key).is_uncertain { @doubt_entries(table) }
  @write_entry(table, @entry_key(key), value)
  changed = @with_entry(table, key, value)
  @change_table(
    owner,
    table,
    if @terms.is_blank(key) { @doubt_keys(table, changed) } else { changed },
  )
}

// Returns what stands for a value in a table.
fn Tracer.as_stored(edit self, value: TermId) -> TermId {
  if @terms.is_blank(value) and @has_stored_dates(value) { return @terms.refer_to(value) }
  if @terms.get(value).is_timed or @terms.is_renewed(value) { @terms.keep(value) } else { value }
}

fn Tracer.with_entry(edit self, table: TermId, key: TermId, value: TermId) -> TermId {
  @terms.apply(:builtin(:with_entry), [
    table,
    @terms.apply(:build(:tuple), [@as_stored(key), @as_stored(value)]),
  ])
}

fn Tracer.extended(edit self, table: TermId, more: TermId) -> TermId {
  stored = if @terms.get(more).is_timed { @terms.outlined(more) else unknown } else { more }

  items = if @terms.is_unknown(stored) { @terms.unknown_table(:dict, unknown) } else { stored }
  @terms.apply(:builtin(:extended), [table, items])
}

// Returns a table as one of its methods leaves it, or none if the method changes nothing.
fn Tracer.after_method(edit self, table: TermId, name: Str, arguments: Arguments) -> TermId? {
  match (name, arguments.positional) {
    ("append" | "add", [item]) => @extended(table, @terms.apply(:build(:list), [@as_stored(item)]))
    ("extend" | "update", [more]) => @overridden(table, more, @extended(table, more))
    ("update", []) if arguments.has_keywords() => {
      more = @other_keywords(arguments, [])
      @overridden(table, more, @extended(table, more))
    }
    ("insert", [at, time]) if @terms.is_time(time) => @collect(:list, [
      :several(@terms.apply(:slice, [table, null, at])),
      :one(time),
      :several(@terms.apply(:slice, [table, at, null])),
    ])
    ("pop", [key, ..]) if @without_keyword(table, key) is some(rest) => rest
    ("sort", []) if arguments.keywords.is_empty() => @terms.apply(:builtin(:sorted), [table, null])

    ("setdefault", [key, value])
        if @terms.is_time(value) or @terms.value(value) is some(:date(_) | :datetime(_)) => {
      has_key = @terms.apply(:has_key, [table, key])
      @terms.choose(has_key, table, @with_entry(table, key, value))
    }

    // What it returns is usually added to, and that isn't followed.
    ("setdefault", [key, ..]) => @with_entry(table, key, unknown)
    (
      "append" | "extend" | "update" | "insert" | "sort" | "reverse" | "remove" | "discard" | "pop"
        | "clear",
      _,
    ) => @terms.guess(table)
    else => none
  }
}

// `kwargs.pop("name")`, which a wrapper does to take out an option of its own.
fn Tracer.without_keyword(edit self, table: TermId, key: TermId) -> TermId? {
  some(:collection(dict)) = @terms.value(table) else return none
  some(:text(name)) = @terms.value(key) else return none
  if dict.kind != :dict or @terms.is_guess(table) or not (dict.has_kept or dict.items.is_empty()) {
    return none
  }

  var rest = Collection.new(:dict)
  for at, other in dict.items {
    if other != :text(name) { rest.put(other, dict.values[at]) }
  }

  @terms.constant(rest.into_value())
}

// What `pop` gives is only followed for a table that keeps terms.
fn Tracer.popped(edit self, table: TermId, arguments: Arguments) -> TermId {
  if not @terms.get(table).has_kept { return unknown }
  key = arguments.positional.first() else @terms.constant(:int(-1))
  has_key = @terms.apply(:has_key, [table, key])
  @terms.choose(has_key, @entry(table, key), arguments.positional.get(1) else unknown)
}

fn Tracer.follow_calculation(edit self, operator: Operator, left: TermId, right: TermId) -> TermId {
  result = @calculated(operator, left, right)
  if operator == :union { @united(left, right, result) } else { result }
}

fn Tracer.calculated(edit self, operator: Operator, left: TermId, right: TermId) -> TermId {
  if operator == :union
      and @terms.is_blank(left)
      and @terms.outline(right).is_table()
      and (@terms.is_on_clock(right) or @has_stored_dates(left)) {
    return @extended(@as_table(:dict, left), right)
  }

  if operator is :add | :union {
    for (table, more) in [(left, right), (right, left)] {
      if @terms.is_blank(more) and @terms.value(table) is some(:collection(_)) {
        return @extended(table, more)
      }
    }
  }

  @terms.apply(:calculate(operator), [left, right])
}
