// Follows what a script stores in unknown data, such as a table that's loaded from a file. Each
// unknown that has a name is a term of its own, and its entries are kept in the store as variables
// are. So the other entries stay unknown, and every name for it sees a change.
part of tracer

type Entries {
  roots: Map<TermId, TermId> = Map(),  // The root of each unknown that was found in an entry.
  keys: Map<TermId, List<EntryKey>> = Map(),  // Each owner's written keys.
  stored_keys: Map<TermId, Set<EntryKey>> = Map(),  // Those that were ever given a known value.
  undefined_names: Map<(Size, Text), TermId> = Map(),
  unsettled: Set<TermId> = Set(),  // The guesses at what callbacks may have changed.
}

// A name that a script doesn't define, as after `from settings import *`.
fn Tracer.undefined(edit self, name: Str) -> TermId {
  key: (Size, Text) = (@script(), name)
  if not @entries.undefined_names.has(key) {
    @entries.undefined_names[key] = @terms.identified(unknown)
  }

  @entries.undefined_names[key]
}

fn Tracer.entry_key(self, key: TermId) -> EntryKey {
  match @terms.value(key) {
    _ if @terms.get(key).is_uncertain => :term(key)
    some(:text(name)) => :name(name)
    some(:int(index)) => :index(index)
    else => :term(key)
  }
}

// The term that a table's or an object's entries are stored under.
fn Tracer.holder(self, owner: TermId) -> TermId {
  match @terms.get(owner).form {
    :constant(:object(number)) if not @terms.is_guess(owner) => @object_terms[number]
    else => @original(owner)
  }
}

fn Tracer.entry_of(self, owner: TermId, key: EntryKey) -> Entry {
  holder = @holder(owner)
  Entry { root: @entries.roots.get(holder) else holder, owner: holder, key }
}

// What the scripts have put under a key, if it's known.
fn Tracer.stored(self, owner: TermId, key: EntryKey) -> TermId? {
  value = try @store.get(:entry(@entry_of(owner, key)))
  if @terms.is_unknown(value) { none } else { @latest(value) }
}

// Returns an entry's value. `found` is what the owner itself has there.
fn Tracer.read_entry(edit self, owner: TermId, key: EntryKey, found: TermId) -> TermId {
  if owner == unknown or key == :term(unknown) { return found }
  if @stored(owner, key) is some(value) { return value }
  if @terms.get(owner).form is :constant(:object(number))
      and @stored(@object_terms[number], key) is some(value) {
    return @or_unknown(value)  // The owner is only a guess at this object.
  }

  if key is :term(id) and @terms.can_vary(id) { return found }
  is_outside = found == unknown or (@terms.is_unknown(found) and @terms.can_vary(owner))
  if not is_outside and not @is_loaded(found) { return found }
  entry = @entry_of(owner, key)
  if @store.get(:entry(entry)) is some(value) {
    return if is_outside { value } else { found }
  }

  // From now on, this entry gives the same term each time.
  if @displayed_item(owner, key) is some(item)
      and @is_loaded(item)
      and @terms.get(item).form == @terms.get(found).form {
    @begin_entry(entry, item)
    return @latest(item)
  }

  if not is_outside { return found }
  first = @terms.identified(found)
  @entries.roots[first] = entry.root
  @begin_entry(entry, first)
  first
}

fn Tracer.begin_entry(edit self, entry: Entry, value: TermId) {
  @store.begin_with(:entry(entry), value)
  if entry.key is not :term(_) { @entries.keys.get_or_insert(entry.owner, []).push(entry.key) }
}

// Whether a term is unknown data, or a table that it may have replaced.
fn Tracer.is_loaded(self, term: TermId) -> Bool {
  if @terms.is_blank(term) { return term != unknown }
  @terms.is_guess(term) and @terms.get(term).form is :constant(:collection(_))
}

// The term that a table was written out with under a key. A list's places may have moved since.
fn Tracer.displayed_item(self, table: TermId, key: EntryKey) -> TermId? {
  Display { kind, items } =
    try @tables.displays.get(if key is :index(_) { table } else { @original(table) })
  match key {
    _ if kind == :dict => (try items.chunks(2).first_where(pair => @entry_key(pair[0]) == key))[1]
    :index(index) => try items.get(if index < 0 { items.size + index } else { index })
    else => none
  }
}

// A table that's partly known has its own contents, so its entries only have to say which times and
// dates are surer than the rest, and which unknown is where.
fn Tracer.write_entry(edit self, owner: TermId, key: EntryKey, value: TermId) {
  if owner == unknown or key == :term(unknown) { return }
  entry = @entry_of(owner, key)
  is_needed = @terms.is_unknown(value)
    or (@has_no_contents(owner) and key is not :term(_))
    or (@terms.get(owner).is_uncertain
      and @is_dated(value)
      and (@terms.can_vary(value)
        or @functions.callback_start is not none
        or not @entries.unsettled.has(entry.owner)))
  held = @store.get(:entry(entry))
  if held is none {
    if not is_needed { return }
    @begin_entry(entry, @terms.identified(unknown))
  }

  // A table that's put back after a change is still the same table.
  if held is some(table) and @original(table) == @original(value) {
    return @write(:entry(entry), table)
  }

  if is_needed and key is not :term(_) and (not @terms.is_unknown(value) or @is_dated(value)) {
    @entries.stored_keys.get_or_insert(entry.owner, Set()).add(key)
  }

  @write(:entry(entry), if is_needed { value } else { unknown })
}

fn Tracer.has_no_contents(self, owner: TermId) -> Bool {
  @terms.is_unknown(owner) or @object(owner) is not none
}

// Each written key that the scripts have stored a known value under, with what's there now.
fn Tracer.stored_entries(self, owner: TermId) -> List<(EntryKey, TermId)> {
  keys = @entries.stored_keys.get(@holder(owner)) else return []
  keys.filter_map(key => (copy key, @latest(try @store.get(:entry(@entry_of(owner, key))))))
}

fn Tracer.has_stored_dates(self, owner: TermId) -> Bool {
  @stored_entries(owner).any(((_, value)) => @is_dated(value))
}

// Returns what an entry holds if it's either this value or unknown data. Unlike a guess at a
// reading, that's still unknown data to a timeout.
fn Tracer.or_unknown(edit self, value: TermId) -> TermId {
  if @terms.origin(value) is :clock | :doubtful { return @terms.any_of([value, unknown]) }
  if @is_dated(value) { @terms.guess(value) } else { unknown }
}

// Merges two values of an entry, if either is unknown data. A table with contents of its own then
// knows better what the entry may be.
fn Tracer.merge_entry(edit self, slot: Slot, first: TermId, second: TermId) -> TermId? {
  :entry(entry) = slot else return none
  for (one, other) in [(first, second), (second, first)] {
    if not @terms.is_blank(one) or @terms.is_renewed(one) { continue }
    return if @has_no_contents(entry.owner) { @or_unknown(@latest(other)) } else { unknown }
  }

  none
}

// Unknown code that's given a table or an object may change its flags and counts. It's taken to
// leave the times and dates, as `json.dump` does. An option's default is only a guess anyway.
fn Tracer.forget_flags(edit self, owner: TermId) {
  if not @has_no_contents(owner) { return }
  for (key, value) in @stored_entries(owner) {
    is_left = @has_no_contents(value) or @is_dated(value) or @argparse.defaults.has(value)
    if not is_left { @write_entry(owner, key, unknown) }
  }
}

// Notes that unknown data may have replaced any of a table's entries.
fn Tracer.doubt_entries(edit self, owner: TermId) {
  for (key, value) in @stored_entries(owner) {
    if not @terms.is_blank(value) or @terms.origin(value) == :clock {
      @write_entry(owner, key, if @has_no_contents(owner) { @or_unknown(value) } else { unknown })
    }
  }
}

// Does to a table's entries what one of its methods does. Returns what that gives, if it's known.
fn Tracer.change_entries(edit self, table: TermId, method: Str, arguments: Arguments) -> TermId? {
  if not @terms.get(table).is_uncertain and not @entries.keys.has(@holder(table)) { return none }
  match (method, arguments.positional) {
    ("update", sources) => {
      var given = copy arguments
      for source in sources { @spread_keywords(edit given, @itemized(source)) }
      if given.may_have_more() { @doubt_entries(table) }
      if given.keywords.is_empty() { @forget_flags(table) }
      for (name, value) in given.keywords { @write_entry(table, :name(name), value) }
    }
    ("setdefault", [key, fallback]) if @terms.is_unknown(table) => {
      held = @entry(table, key)
      if not @terms.is_unknown(held) or not @is_dated(fallback) { return held }
      value = @or_unknown(fallback)
      @write_entry(table, @entry_key(key), value)
      return value
    }
    ("setdefault", [key, fallback]) if @is_loaded(table) and not @is_dated(fallback) =>
      return @read_entry(table, @entry_key(key), unknown)
    ("pop", [key, ..]) if @entry_key(key) is :name(name) => {
      value = @stored(table, :name(name))
      @write_entry(table, :name(name), unknown)
      return value
    }
    else => {
      keys = @entries.keys.get(@holder(table))?.filter(key => is_moved(key, method)) else []
      for key in keys { @write_entry(table, key, unknown) }
      @forget_flags(table)
    }
  }

  none
}

// Whether a method may leave something else under a key.
fn is_moved(key: EntryKey, method: Str) -> Bool {
  :index(index) = key else return method == "clear"
  index < 0 or method is not ("append" | "extend" | "setdefault")
}

// `table.copy()` or `dict(table)`, if times or dates are stored in it.
fn Tracer.copy_entries(edit self, table: TermId) -> TermId? {
  if not @has_stored_dates(table) { return none }
  duplicate = @terms.identified(@terms.apply(:builtin(:duplicate), [table]))
  for (key, value) in @stored_entries(table) { @write_entry(duplicate, key, value) }
  duplicate
}

// The entries that `**table` passes on, as far as the scripts have stored them.
fn Tracer.stored_keywords(self, table: TermId) -> List<(Text, TermId)> {
  @stored_entries(table).filter_map(((key, value)) => {
    :name(name) = key else return none
    if @terms.is_unknown(value) and not @terms.is_renewed(value) {
      none
    } else {
      (copy name, value)
    }
  })
}

// Where a variable is one of two tables, their merged form possibly has what's stored in either.
fn Tracer.with_entries_of(edit self, merged: TermId, sides: [TermId]) -> TermId {
  if not sides.any(side => @has_stored_dates(side)) { return merged }
  if sides.any(side => @holder(side) == @holder(merged) and side != unknown) { return merged }
  whole = @terms.identified(merged)
  for (key, value) in sides.flat_map(side => @stored_entries(side)) {
    possible = @or_unknown(value)

    // A guess would take the place of the merged table's own entry.
    if @has_no_contents(whole) or @terms.is_renewed(possible) { @write_entry(whole, key, possible) }
  }

  whole
}

fn Tracer.new_namespace(edit self, arguments: Arguments) -> TermId {
  namespace = @add_object(:namespace)
  for (name, value) in arguments.keywords { @write_entry(namespace, :attribute(name), value) }
  namespace
}
