// The values of the scripts' variables. Writes can be taken back, so that both sides of a branch
// can start from the same state.
import ../syntax { Exit }
import ../terms { TermId }

// A position in the tracer's list of scopes.
pub type ScopeId = Size

// What an entry is stored under. A key that isn't written out is known by its term.
pub type EntryKey = attribute(Text) | name(Text) | index(Int) | term(TermId)

// An entry of unknown data. `root` is the outermost table or object that its owner was found in.
pub data Entry { root: TermId, owner: TermId, key: EntryKey }

pub type Slot =
  | variable(ScopeId, Text)
  | entry(Entry)
  | contents(TermId)     // What a table holds now, by the term that first made it.
  | position(TermId)     // How many rows have been taken from an open file.
  | result(ScopeId)      // What a call returns.
  | exit(ScopeId, Exit)  // Whether such a statement has run, and is skipping what follows it.

pub fn Slot.scope(self) -> ScopeId? {
  match self {
    :variable(scope, _) | :result(scope) | :exit(scope, _) => scope
    :contents(_) | :position(_) | :entry(_) => none
  }
}

// What a slot is called in every run of the tracer.
pub fn Slot.name(self) -> Text? {
  match self {
    :variable(_, name) | :entry(Entry { key: :attribute(name), .. }) => name
    :entry(Entry { key: :name(name), .. }) => "[{name}]"
    else => none
  }
}

pub type Writes = Map<Slot, TermId>

pub type Store {
  values: Map<Slot, TermId> = Map(),
  journal: List<(Slot, TermId?)> = [],  // Each write's slot, and what it held before.
}

pub data Mark { writes: Size, scopes: Size, next_term: TermId }

pub fn Store.new() -> Store { Store {} }

pub fn Store.get(self, slot: Slot) -> TermId? { try @values.get(slot) }

pub fn Store.set(edit self, take slot: Slot, value: TermId) {
  @journal.push((slot, @get(slot)))
  @values[slot] = value
}

// Gives a slot the value that it's had all along.
pub fn Store.begin_with(edit self, take slot: Slot, value: TermId) { @values[slot] = value }

pub fn Store.mark(self, scopes: Size, next_term: TermId) -> Mark {
  Mark { writes: @journal.size, scopes, next_term }
}

pub fn Store.names_in(self, scopes: [ScopeId]) -> List<Text> {
  @values.filter_map((slot, _) => if slot is :variable(owner, name) and scopes.has(owner) {
    copy name
  } else {
    none
  })
}

// Makes the writes since the mark permanent.
pub fn Store.keep(edit self, mark: Mark) { @journal.truncate(mark.writes) }

// Whether a slot belongs to a scope or a table that was made after the mark.
pub fn Mark.precedes(self, slot: Slot) -> Bool {
  match slot {
    :variable(scope, _) | :result(scope) | :exit(scope, _) => scope >= @scopes
    :contents(table) | :position(table) => table >= @next_term
    :entry(entry) => entry.root >= @next_term
  }
}

// Returns the older slots that were written since the mark, with what they held then.
pub fn Store.overwritten(self, mark: Mark) -> Map<Slot, TermId?> {
  var earlier = Map<Slot, TermId?>()
  for (slot, before) in @journal[mark.writes..] {
    if not mark.precedes(slot) { _ = earlier.get_or_insert(slot, before) }
  }

  earlier
}

// Takes back the writes since the mark, and returns them. Those to newer scopes and tables stay,
// since nothing on the branch's other side can refer to these.
pub fn Store.rewind(edit self, mark: Mark) -> Writes {
  @take_back(mark, slot => not mark.precedes(slot))
}

// Takes back the writes to these slots since the mark, and returns them. The others become
// permanent.
pub fn Store.take_back(edit self, mark: Mark, is_wanted: fn(Slot) -> Bool) -> Writes {
  var writes = Writes()
  for (slot, before) in reverse @journal.split_off(mark.writes) {
    if not is_wanted(slot) { continue }
    _ = writes.get_or_insert(slot, @values[slot])
    if before is some(value) { @values[slot] = value } else { _ = @values.swap_remove(slot) }
  }

  writes
}

test "a rewind restores the older scopes, and returns their last writes" {
  var store = Store.new()
  store.set(:variable(0, "a"), TermId(1))
  mark = store.mark(scopes: 1, next_term: TermId(4))
  for value in [2, 3] {
    for slot in [Slot.variable(0, "a"), :variable(0, "b"), :variable(1, "c")] {
      store.set(slot, TermId(value))
    }
  }

  expect store.rewind(mark)
    == Map.of_pairs([(Slot.variable(0, "a"), TermId(3)), (:variable(0, "b"), TermId(3))])
  expect store.get(:variable(0, "a")) == TermId(1) and store.get(:variable(0, "b")) is none
  expect store.get(:variable(1, "c")) == TermId(3)
}
