// Follows what a script stores in unknown data, such as a table that's loaded from a file. Each
// unknown that has a name is a term of its own, and its entries are kept in the store as variables
// are. So the other entries stay unknown, and every name for it sees a change.
part of tracer

// A name that a script doesn't define, as after `from settings import *`.
fn Tracer.undefined(edit self, name: Str) -> TermId {
  key: (Size, Text) = (@script(), name)
  if not @undefined_names.has(key) { @undefined_names[key] = @terms.identified(unknown) }
  @undefined_names[key]
}

fn Tracer.entry_key(self, key: TermId) -> EntryKey {
  match @terms.value(key) {
    _ if @terms.get(key).is_uncertain => :term(key)
    some(:text(name)) => :name(name)
    some(:int(index)) => :index(index)
    else => :term(key)
  }
}

// The term that a table's or an object's entries are stored under.
fn Tracer.holder(self, owner: TermId) -> TermId {
  match @terms.get(owner).form {
    :constant(:object(number)) if not @terms.is_guess(owner) => @object_terms[number]
    else => @original(owner)
  }
}

fn Tracer.entry_of(self, owner: TermId, key: EntryKey) -> Entry {
  holder = @holder(owner)
  Entry { root: @roots.get(holder) else holder, owner: holder, key }
}

// What the scripts have put under a key, if it's known.
fn Tracer.stored(self, owner: TermId, key: EntryKey) -> TermId? {
  value = try @store.get(:entry(@entry_of(owner, key)))
  if @terms.is_unknown(value) { none } else { @latest(value) }
}

// Returns an entry's value. `found` is what the owner itself has there.
fn Tracer.read_entry(edit self, owner: TermId, key: EntryKey, found: TermId) -> TermId {
  if owner == unknown or key == :term(unknown) { return found }
  if @stored(owner, key) is some(value) { return value }
  is_outside = found == unknown or (@terms.is_unknown(found) and @terms.is_on_clock(owner))
  if not is_outside or (key is :term(id) and @terms.is_on_clock(id)) { return found }
  entry = @entry_of(owner, key)
  @store.get(:entry(entry)) else {
    first = @terms.identified(found)
    @roots[first] = entry.root
    @store.begin_with(:entry(entry), first)
    first
  }
}

// A table that's partly known has its own contents, so its entries only have to say which times and
// dates are surer than the rest, and which unknown is where.
fn Tracer.write_entry(edit self, owner: TermId, key: EntryKey, value: TermId) {
  if owner == unknown or key == :term(unknown) { return }
  entry = @entry_of(owner, key)
  is_needed = @terms.is_unknown(value)
    or (@has_no_contents(owner) and key is not :term(_))
    or (@terms.get(owner).is_uncertain
      and @is_dated(value)
      and (@terms.is_on_clock(value) or not @unsettled.has(entry.owner)))
  if not is_needed and @store.get(:entry(entry)) is none { return }
  if @store.get(:entry(entry)) is none {
    @store.begin_with(:entry(entry), @terms.identified(unknown))
  }

  if key is not :term(_) { @stored_keys.get_or_insert(entry.owner, Set()).add(key) }
  @write(:entry(entry), if is_needed { value } else { unknown })
}

fn Tracer.has_no_contents(self, owner: TermId) -> Bool {
  @terms.is_unknown(owner) or @object(owner) is not none
}

// Each written key that the scripts have stored something under, with what's there now.
fn Tracer.stored_entries(self, owner: TermId) -> List<(EntryKey, TermId)> {
  keys = @stored_keys.get(@holder(owner)) else return []
  keys.filter_map(key => (copy key, @latest(try @store.get(:entry(@entry_of(owner, key))))))
}

fn Tracer.has_stored_dates(self, owner: TermId) -> Bool {
  @stored_entries(owner).any(((_, value)) => @is_dated(value))
}

// Returns what an entry holds if it's either this value or unknown data. Unlike a guess at a
// reading, that's still unknown data to a timeout.
fn Tracer.or_unknown(edit self, value: TermId) -> TermId {
  if @terms.origin(value) is :clock | :doubtful { return @terms.any_of([value, unknown]) }
  if @is_dated(value) { @terms.guess(value) } else { unknown }
}

// Merges two values of an entry, if either is unknown data.
fn Tracer.merge_entry(edit self, first: TermId, second: TermId) -> TermId? {
  for (one, other) in [(first, second), (second, first)] {
    if @terms.is_blank(one) and not @terms.is_renewed(one) { return @or_unknown(@latest(other)) }
  }

  none
}

// Unknown code that's given a table or an object may change its flags and counts. It's taken to
// leave the times and dates, as `json.dump` does.
fn Tracer.forget_flags(edit self, owner: TermId) {
  if not @has_no_contents(owner) { return }
  for (key, value) in @stored_entries(owner) {
    if not @has_no_contents(value) and not @is_dated(value) { @write_entry(owner, key, unknown) }
  }
}

// Notes that unknown data may have replaced any of a table's entries.
fn Tracer.doubt_entries(edit self, owner: TermId) {
  for (key, value) in @stored_entries(owner) {
    if not @terms.is_blank(value) or @terms.origin(value) == :clock {
      @write_entry(owner, key, if @has_no_contents(owner) { @or_unknown(value) } else { unknown })
    }
  }
}

fn Tracer.new_namespace(edit self, arguments: Arguments) -> TermId {
  namespace = @add_object(:namespace)
  for (name, value) in arguments.keywords { @write_entry(namespace, :attribute(name), value) }
  namespace
}
