// Keeps track of how far a guess at a table reaches.
part of terms

// The keys whose entries stay sure when an operation on a guess gives a dict. A pair with a guess
// in it has its key here if that's sure.
fn Terms.keys_left_sure(self, operation: Operation, operands: [TermId]) -> Set<Text> {
  match (operation, operands) {
    (:build(:tuple), [key, _]) if @written_key(key) is some(name) => Set.of([name])
    (:builtin(:to_dict | :duplicate), [table]) => @sure_keys_of(table)
    (:choice, [_, first, second]) => @sure_keys_of(first).intersection(@sure_keys_of(second))
    (:builtin(:with_entry), [table, pair]) if @is_guess(pair) =>
      @sure_keys_of(table).difference(@sure_keys.get(pair) else return Set())
    (:builtin(:with_entry), [table, pair])
      if @value(pair) is some(:collection(entry)) and entry.items[0] is :text(name) =>
        @sure_keys_of(table).union(Set.of([copy name]))
    (:calculate(:union) | :builtin(:extended), [_, more]) if @is_guess(more) => @sure_keys_of(more)
    (:calculate(:union) | :builtin(:extended), [table, more]) =>
      @sure_keys_of(table).union(@sure_keys_of(more))
    else => Set()
  }
}

// The texts that a dict has as keys in each of its forms, unless their entries are guesses.
fn Terms.sure_keys_of(self, table: TermId) -> Set<Text> {
  var common: Set<Text>? = none
  for form in @value(table)?.alternatives() else [] {
    :collection(dict) = form else return Set()
    if dict.kind != :dict { return Set() }
    if @is_guess(table) { return @sure_keys.get(table) else Set() }
    keys = Set.of(dict.items.filter_map(key => Text(try key.as_text())))
    common = common?.intersection(keys) else keys
  }

  common else Set()
}

fn Terms.written_key(self, key: TermId) -> Text? {
  if @get(key).form is :constant(:text(name)) and not @is_guess(key) { name } else { none }
}

// Whether it's a lookup in a dict that only has guesses under other keys.
fn Terms.reads_sure_entry(self, operation: Operation, operands: [TermId]) -> Bool {
  operation is :subscript | :has_key
    and @sure_keys.get(operands[0]) is some(keys)
    and @written_key(operands[1]) is some(key)
    and keys.has(key)
}

// Whether an operation gives the very tables that it's given, or those inside them, and no copies.
fn shares_tables(operation: Operation) -> Bool {
  operation is :choice | :disjunction | :subscript | :builtin(:values | :items | :enumerate)
}

// Notes that a new table may be one of these, or a part of one.
pub fn Terms.note_sources(edit self, table: TermId, candidates: [TermId]) {
  if @value(table)?.is_table() == false { return }
  tables = candidates.filter(id => id < table and @value(id)?.is_table() == true)
  if not tables.is_empty() { @sources[table] = tables }
}

pub fn Terms.sources_of(self, table: TermId) -> List<TermId> { @sources.get(table) else [] }

// Each entry that unknown data may add or replace doubles a table's forms. Once they're too many,
// this returns a guess at the one table that stands for them, if they agree on their dates.
pub fn Terms.common_guess(edit self, first: TermId, second: TermId) -> TermId? {
  forms = (try @value(first)).alternatives() + (try @value(second)).alternatives()
  tables = forms.filter_map(form => if form is :collection(table) { copy table } else { none })
  longest = try tables.max_by(table => table.items.size)
  if tables.size < forms.size or tables.any(table => table.kind != longest.kind or table.has_kept) {
    return none
  }

  if not forms.any(form => form.is_dated()) { return none }
  if longest.kind == :dict { return @guess(@constant(try common_dict(tables))) }
  are_alike =
    tables.all(table => has_known_items_of(table, longest) and has_known_items_of(longest, table))
  if not are_alike { return none }
  var items = List<Value>()
  for item in longest.items {
    if item.is_unknown() { items.push_unique(:more) } else { items.push(item) }
  }

  @guess(@constant(collect(longest.kind, items)))
}

fn has_known_items_of(table: Collection, other: Collection) -> Bool {
  other.items.all(item => item.is_unknown() or table.items.has(item))
}

// The entries that only some have are left unknown, so that a long loop can't make it grow.
fn common_dict(dicts: [Frozen<Collection>]) -> Value? {
  var common = Collection.new(:dict)
  for dict in dicts {
    for at, key in dict.items {
      entry = dict.values[at]
      if not dicts.all(other => other.items.has(key)) {
        if key.is_dated() or entry.is_dated() { return none }
        if not common.has_more { common.put(:more, :unknown) }
        continue
      }

      held = common.items.find(key).map(place => copy common.values[place])
      if held is none or (held == :unknown and entry != :unknown) {
        common.put(key, entry)
      } else if entry != :unknown and held != entry {
        return none
      }
    }
  }

  common.into_value()
}
