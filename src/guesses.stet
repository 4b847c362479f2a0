// Keeps track of how far a guess at a table reaches.
part of terms

// The keys whose entries stay sure when an operation on a guess gives a dict. A pair with a guess
// in it has its key here if that's sure.
fn Terms.keys_left_sure(self, operation: Operation, operands: [TermId]) -> Set<Text> {
  match (operation, operands) {
    (:build(:tuple), [key, _]) if @written_key(key) is some(name) => Set.of([name])
    (:builtin(:to_dict | :duplicate), [table]) => @sure_keys_of(table)
    (:choice, [_, first, second]) => @sure_keys_of(first).intersection(@sure_keys_of(second))
    (:builtin(:with_entry), [table, pair]) if @is_guess(pair) =>
      @sure_keys_of(table).difference(@sure_keys.get(pair) else return Set())
    (:builtin(:with_entry), [table, pair])
      if @value(pair) is some(:collection(entry)) and entry.items[0] is :text(name) =>
        @sure_keys_of(table).union(Set.of([copy name]))
    (:calculate(:union) | :builtin(:extended), [_, more]) if @is_guess(more) => @sure_keys_of(more)
    (:calculate(:union) | :builtin(:extended), [table, more]) =>
      @sure_keys_of(table).union(@sure_keys_of(more))
    else => Set()
  }
}

// The texts that a dict has as keys in each of its forms, unless their entries are guesses.
fn Terms.sure_keys_of(self, table: TermId) -> Set<Text> {
  var common: Set<Text>? = none
  for form in @value(table)?.alternatives() else [] {
    :collection(dict) = form else return Set()
    if dict.kind != :dict { return Set() }
    if @is_guess(table) { return @sure_keys.get(table) else Set() }
    keys = Set.of(dict.items.filter_map(key => Text(try key.as_text())))
    common = common?.intersection(keys) else keys
  }

  common else Set()
}

fn Terms.written_key(self, key: TermId) -> Text? {
  if @get(key).form is :constant(:text(name)) and not @is_guess(key) { name } else { none }
}

// Whether it's a lookup in a dict that only has guesses under other keys.
fn Terms.reads_sure_entry(self, operation: Operation, operands: [TermId]) -> Bool {
  operation is :subscript | :has_key
    and @sure_keys.get(operands[0]) is some(keys)
    and @written_key(operands[1]) is some(key)
    and keys.has(key)
}

// Whether an operation gives the very tables that it's given, or those inside them, and no copies.
fn shares_tables(operation: Operation) -> Bool {
  operation is :choice | :disjunction | :subscript | :builtin(:values | :items | :enumerate)
}

// Notes that a new table may be one of these, or a part of one.
pub fn Terms.note_sources(edit self, table: TermId, candidates: [TermId]) {
  if @value(table)?.is_table() == false { return }
  tables = candidates.filter(id => id < table and @value(id)?.is_table() == true)
  if not tables.is_empty() { @sources[table] = tables }
}

pub fn Terms.sources_of(self, table: TermId) -> List<TermId> { @sources.get(table) else [] }
