// Keeps track of how far a guess at a table reaches.
part of terms

// The keys under which an operation's result has guesses, or none if it's a guess as a whole. A
// tuple counts as the entry that it would make.
fn Terms.keys_guessed_by(self, operation: Operation, operands: [TermId]) -> List<Value>? {
  match (operation, operands) {
    (:build(:tuple), [key, _]) => [try @written_key(key)]
    (
      :choice | :calculate(:union) | :builtin(:with_entry | :extended | :to_dict | :duplicate),
      _,
    ) => {
      var keys = List<Value>()
      for id in operands.filter(id => @is_guess(id)) {
        for key in try @guessed_keys.get(id) { keys.push_unique(key) }
      }

      keys
    }
    else => none
  }
}

fn Terms.written_key(self, key: TermId) -> Value? {
  if @get(key).form is :constant(:text(_)) and not @is_guess(key) { @value(key) } else { none }
}

// Whether it's a lookup in a dict that only has guesses under other keys.
fn Terms.reads_sure_entry(self, operation: Operation, operands: [TermId]) -> Bool {
  operation is :subscript | :has_key
    and @guessed_keys.get(operands[0]) is some(keys)
    and @written_key(operands[1]) is some(key)
    and not keys.has(key)
}

// Whether an operation gives the very tables that it's given, or those inside them, and no copies.
fn shares_tables(operation: Operation) -> Bool {
  operation is :choice | :disjunction | :subscript | :builtin(:values | :items | :enumerate)
}

// Notes that a new table may be one of these, or a part of one.
pub fn Terms.note_sources(edit self, table: TermId, candidates: [TermId]) {
  if @value(table)?.is_table() == false { return }
  tables = candidates.filter(id => id < table and @value(id)?.is_table() == true)
  if not tables.is_empty() { @sources[table] = tables }
}

pub fn Terms.sources_of(self, table: TermId) -> List<TermId> { @sources.get(table) else [] }

// Each entry that unknown data may add or replace doubles a table's forms. Once they're too many,
// this returns a guess at the one table that stands for them, if they agree on their dates.
pub fn Terms.common_guess(edit self, first: TermId, second: TermId) -> TermId? {
  forms = (try @value(first)).alternatives() + (try @value(second)).alternatives()
  tables = forms.filter_map(form => if form is :collection(table) { copy table } else { none })
  longest = try tables.max_by(table => table.items.size)
  if tables.size < forms.size or tables.any(table => table.kind != longest.kind or table.has_kept) {
    return none
  }

  if not forms.any(form => form.is_dated()) { return none }
  if longest.kind == :dict { return @guess(@constant(try common_dict(tables))) }
  are_alike =
    tables.all(table => has_known_items_of(table, longest) and has_known_items_of(longest, table))
  if not are_alike { return none }
  var items = List<Value>()
  for item in longest.items {
    if item.is_unknown() { items.push_unique(:more) } else { items.push(item) }
  }

  @guess(@constant(collect(longest.kind, items)))
}

fn has_known_items_of(table: Collection, other: Collection) -> Bool {
  other.items.all(item => item.is_unknown() or table.items.has(item))
}

// The entries that only some have are left unknown, so that a long loop can't make it grow.
fn common_dict(dicts: [Frozen<Collection>]) -> Value? {
  var common = Collection.new(:dict)
  for dict in dicts {
    for at, key in dict.items {
      entry = dict.values[at]
      if not dicts.all(other => other.items.has(key)) {
        if key.is_dated() or entry.is_dated() { return none }
        if not common.has_more { common.put(:more, :unknown) }
        continue
      }

      held = common.items.find(key).map(place => copy common.values[place])
      if held is none or (held == :unknown and entry != :unknown) {
        common.put(key, entry)
      } else if entry != :unknown and held != entry {
        return none
      }
    }
  }

  common.into_value()
}
