// Follows changes to tables. A table is known by the term that first made it, and the store holds
// its latest contents, so every name for it sees a change.
part of tracer

type Tables {
  originals: Map<TermId, TermId> = Map(),  // The table that each changed one began as.
  displays: Map<TermId, Display> = Map(),  // Those with unknown data in them, by their tables.
  inner: Map<Pocket, TermId> = Map(),  // The table that's in each place of another.
  outer: Map<TermId, List<(TermId, TermId)>> = Map(),  // Each table's holders, and its keys.
  thinnings: Map<Slot, Int> = Map(),  // How often each was cut down to fewer alternatives.
}

// A table that's written out. A dict has keys and values in turn.
type Display { kind: Kind, items: List<TermId> }

fn Tracer.original(self, table: TermId) -> TermId { @tables.originals.get(table) else table }

fn Tracer.latest(self, table: TermId) -> TermId {
  @store.get(:contents(@original(table))) else table
}

fn Tracer.write(edit self, take slot: Slot, value: TermId) {
  if slot is :contents(original) and not @terms.is_blank(value) {
    @tables.originals[value] = original
  }

  if not @earlier.by_callbacks.is_empty()
      and slot.name() is some(name)
      and @is_unsettled(slot, name, value) {
    guess = @terms.identified(@unsettled_value(name, value))
    @entries.unsettled.add(@original(guess))
    return @store.set(slot, guess)
  }

  @store.set(slot, if slot is :exit(_, _) { value } else { @terms.identified(value) })
}

// A callback can run at any time, so what it changes may have changed wherever it's read.
fn Tracer.is_unsettled(self, slot: Slot, name: Str, value: TermId) -> Bool {
  if @terms.is_renewed(value) { return @earlier.replaced.has(name) }
  if slot is :entry(_)
      and @functions.callback_start is not none
      and (@is_dated(value) or @object(value) is not none) {
    return false
  }

  is_local = slot.scope() is some(scope) and @scopes[scope].is_call
  @earlier.by_callbacks.has(name) and not is_local and not @terms.can_vary(value)
}

// `owner` is the expression that gave the table.
fn Tracer.change_table(edit self, owner: ExpressionId, table: TermId, changed: TermId) {
  if @terms.is_unknown(table) or @object(table) is not none { return }
  original = @original(table)
  @write(:contents(original), changed)

  if @terms.value(changed) is some(:collection(collection)) {
    @steps += collection.items.size / 8  // Each change keeps a copy of the table.
  }

  if @is_data(changed) { @useful_steps += 1 }

  syntax = @syntax()
  match syntax.expression(owner).form {
    // A table inside another is a copy, which has to be put back.
    :subscript(_, _) => @assign(owner, changed)
    :variable(name) | :attribute(_, name) => if @functions.callback_start is some(start)
        and original < start {
      @found.by_callbacks.add(name)
    }
    else => {}
  }

  @put_back(table, changed, [original])
}

// Adds to a table without keeping a copy, as a loop that loads thousands of rows has to. The table
// has been changed before, so all else that a change does is done. Returns false if it can't.
fn Tracer.grow(edit self, owner: ExpressionId, table: TermId, entry: [TermId]) -> Bool {
  original = @original(table)
  is_alone = original != table
    and @latest(table) == table
    and @syntax().expression(owner).form is :variable(_) | :attribute(_, _)
    and not (@tables.outer.has(original) or @entries.keys.has(original) or @may_go_back_to(table))
  is_grown = is_alone and @terms.grow(table, entry)
  if is_grown and @is_data(table) { @useful_steps += 1 }
  is_grown
}

// Runs a method that changes its table. Returns what that gives, or none for any other method.
fn Tracer.change_by_method(
  edit self,
  span: Span,
  owner: ExpressionId,
  table: TermId,
  name: Str,
  arguments: Arguments,
) -> TermId? {
  if name is "append" | "add"
      and arguments.pieces() is [:one(item)]
      and @grow(owner, table, [item]) {
    return null
  }

  changed = try @after_method(table, name, arguments)
  @note_added(owner, arguments)
  if name == "update"
      and @has_key_that(table, key => not key.is_unknown())
      and arguments.all().any(more => @terms.get(more).is_uncertain or @has_unknown_key(more)) {
    @doubt_sources(owner, table)
  }

  stored = @change_entries(table, name, arguments)
  @change_table(owner, table, changed)
  stored else match name {
    "pop" => @popped(span, table, arguments)
    "popitem" | "setdefault" => unknown
    else => if @terms.is_unknown(table) { unknown } else { null }
  }
}

// `target += source` and the like, which change a list, a set or a dict in place.
fn Tracer.augment(edit self, target: ExpressionId, operator: Operator, source: ExpressionId) {
  (left, right) = (@follow(target), @follow(source))
  method = match (@terms.outline(left).alternatives()[0], operator) {
    (:collection(table), :add) if table.kind == :list => "extend"
    (:collection(table), :union) if table.kind is :set | :dict => "update"
    (:collection(table), :subtract) if table.kind == :set => "difference_update"
    else => return @assign(target, @follow_calculation(operator, left, right))
  }

  _ = @change_by_method(@span(target), target, left, method, Arguments { positional: [right] })
}

// `owner[start:stop] = items`. A log stays as it is, so that pruning doesn't lose its times.
fn Tracer.assign_slice(edit self, owner: ExpressionId, bounds: [ExpressionId], items: TermId) {
  table = @follow(owner)
  [start, stop] = @follow_each(bounds) else panic("a slice has two bounds")
  if not @is_changeable(table) or @terms.get(table).has_kept { return }
  var pieces = [Piece.several(items)].list()
  if start != null {
    pieces.insert(0, :several(@terms.apply(:slice, [table, null, start])))
  }

  if stop != null {
    pieces.push(:several(@terms.apply(:slice, [table, stop, null])))
  }

  is_known = pieces.all(piece => not @is_unknown_spread(piece))
  @change_table(owner, table, if is_known { @collect(:list, pieces) } else { @terms.guess(table) })
}

// `del owner[key]`, `del owner[start:stop]` or `del owner.name`
fn Tracer.delete(edit self, target: ExpressionId) {
  syntax = @syntax()
  match syntax.expression(target).form {
    :subscript(owner, key_id) => {
      (table, key) = (@follow(owner), @follow(key_id))
      @write_entry(table, @entry_key(key), unknown)
      if @is_changeable(table) and not @terms.get(table).has_kept {
        @change_table(owner, table, @edited(table, "__delitem__", [key]))
      }
    }
    :slice(owner, start, stop) =>
      @assign_slice(owner, [start, stop], @terms.apply(:build(:list), []))
    :attribute(owner, name) => @write_entry(@follow(owner), :attribute(name), unknown)
    else => {}
  }
}

// Returns a table after entries are taken out or moved. Unless all that is written out, it's a
// guess at the table as it was.
fn Tracer.edited(edit self, table: TermId, method: Str, arguments: [TermId]) -> TermId {
  given = arguments.filter(id => not @terms.get(id).is_uncertain).filter_map(id => @terms.value(id))
  if given.size == arguments.size
      and @terms.value(table) is some(:collection(contents))
      and not contents.has_kept
      and edits.after(contents, method, given) is some(result) {
    changed = @terms.constant(result)
    return if @terms.is_guess(table) { @terms.guess(changed) } else { changed }
  }

  @count_doubt()
  @terms.guess(table)
}

// `owner[key] = value`
fn Tracer.assign_entry(edit self, owner: ExpressionId, key_id: ExpressionId, value: TermId) {
  (table, key) = (@follow(owner), @follow(key_id))
  if @thrown is not none { return }
  @note_stored(owner, key, value)
  if @terms.get(key).is_uncertain { @doubt_entries(table) }
  if @may_replace_date(table, key, value) { @doubt_sources(owner, table) }
  @write_entry(table, @entry_key(key), value)
  @note_inside(table, key, value)
  if @grow(owner, table, [key, value]) { return }
  changed = @with_entry(table, key, value)
  @change_table(
    owner,
    table,
    if @terms.value(key)?.is_unsure() == true { @doubt_keys(table, changed) } else { changed },
  )
}

// Returns what stands for a value in a table.
fn Tracer.as_stored(edit self, value: TermId) -> TermId {
  if @terms.is_blank(value) and @has_stored_dates(value) { return @terms.refer_to(value) }
  if @terms.get(value).is_timed or @terms.is_renewed(value) { @terms.keep(value) } else { value }
}

fn Tracer.with_entry(edit self, table: TermId, key: TermId, value: TermId) -> TermId {
  @terms.apply(:builtin(:with_entry), [
    table,
    @terms.apply(:build(:tuple), [@as_stored(key), @as_stored(value)]),
  ])
}

fn Tracer.extended(edit self, table: TermId, more: TermId) -> TermId {
  stored = if @terms.get(more).is_timed {
    @terms.outlined(more) else unknown
  } else {
    @unread(more)
  }

  items = if @terms.is_unknown(stored) { @terms.unknown_table(:dict, unknown) } else { stored }
  @terms.apply(:builtin(:extended), [table, items])
}

// Returns a table as one of its methods leaves it, or none if the method changes nothing.
fn Tracer.after_method(edit self, table: TermId, name: Str, arguments: Arguments) -> TermId? {
  match (name, arguments.positional) {
    ("append" | "add", [item]) => @extended(table, @terms.apply(:build(:list), [@as_stored(item)]))
    ("extend" | "update", [more]) => @overridden(table, more, @extended(table, more))
    ("update", []) if arguments.has_keywords() => {
      more = @other_keywords(arguments, [])
      @overridden(table, more, @extended(table, more))
    }
    ("insert", [at, time]) if @terms.is_time(time) => @collect(:list, [
      :several(@terms.apply(:slice, [table, null, at])),
      :one(time),
      :several(@terms.apply(:slice, [table, at, null])),
    ])
    ("pop", [key, ..]) if @without_keyword(table, key) is some(rest) => rest
    ("sort", []) if @bind("reverse", arguments) is some([order]) =>
      @terms.apply(:builtin(:sorted), [table, order])

    ("setdefault", [key, value])
        if @terms.is_time(value) or @terms.value(value) is some(:date(_) | :datetime(_)) => {
      has_key = @terms.apply(:has_key, [table, key])
      @terms.choose(has_key, table, @with_entry(table, key, value))
    }

    // What it returns is usually added to, and that isn't followed.
    ("setdefault", [key, ..]) => @with_entry(table, key, unknown)
    ("append" | "extend" | "update" | "sort", _) => @terms.guess(table)
    (
      "insert" | "reverse" | "remove" | "discard" | "pop" | "popitem" | "clear"
        | "difference_update" | "intersection_update",
      given,
    ) => if arguments.may_have_more() { @terms.guess(table) } else { @edited(table, name, given) }
    else => none
  }
}

// `kwargs.pop("name")`, which a wrapper does to take out an option of its own.
fn Tracer.without_keyword(edit self, table: TermId, key: TermId) -> TermId? {
  some(:collection(dict)) = @terms.value(table) else return none
  some(:text(name)) = @terms.value(key) else return none
  if dict.kind != :dict or @terms.is_guess(table) or not (dict.has_kept or dict.items.is_empty()) {
    return none
  }

  var rest = Collection.new(:dict)
  for at, other in dict.items {
    if other != :text(name) { rest.put(other, dict.values[at]) }
  }

  @terms.constant(rest.into_value())
}

// What `pop` gives is only followed if the clock picks from a written table, or one keeps terms.
fn Tracer.popped(edit self, span: Span, table: TermId, arguments: Arguments) -> TermId {
  if arguments.positional.first() is some(key)
      and @terms.can_vary(key)
      and @is_changeable(table)
      and not @terms.get(table).is_uncertain {
    fallback = arguments.positional.get(1) else return @follow_subscript(span, table, key)
    return @follow_get(span, table, key, fallback)
  }

  if not @terms.get(table).has_kept { return unknown }
  key = arguments.positional.first() else @terms.constant(:int(-1))
  has_key = @terms.apply(:has_key, [table, key])
  @terms.choose(has_key, @entry(table, key), arguments.positional.get(1) else unknown)
}

fn Tracer.follow_calculation(edit self, operator: Operator, left: TermId, right: TermId) -> TermId {
  result = @calculated(operator, left, right)
  if operator == :union { @united(left, right, result) } else { result }
}

fn Tracer.calculated(edit self, operator: Operator, left: TermId, right: TermId) -> TermId {
  if operator == :union
      and @terms.is_blank(left)
      and @terms.outline(right).is_table()
      and (@terms.can_vary(right) or @has_stored_dates(left)) {
    return @extended(@as_table(:dict, left), right)
  }

  if shifts.join_steps(edit @terms, operator, left, right) is some(day) { return day }
  if operator is :add | :union {
    for (table, more) in [(left, right), (right, left)] {
      if not @terms.is_blank(more) { continue }
      if @terms.value(table) is some(:collection(_))
          or (@terms.outline(table).is_table()
            and (operator == :union or not @terms.holds_time(table))) {
        return @extended(table, more)
      }
    }
  }

  @terms.apply(:calculate(operator), [left, right])
}
