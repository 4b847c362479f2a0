// Keeps a table that's inside another in step with it. The outer one holds a copy, so without this
// a change that's made under the inner one's own name wouldn't show there.
part of tracer

// A place in a table, which is known by the term that first made it.
type Pocket = (TermId, EntryKey)

// Whether a term is a list, a set or a dict, which a script can change in place.
fn Tracer.is_changeable(self, table: TermId) -> Bool {
  @terms.value(table) is some(:collection(contents)) and contents.kind is :list | :set | :dict
}

fn Tracer.note_inside(edit self, outer: TermId, key: TermId, inner: TermId) {
  if not @is_changeable(inner) or not @is_changeable(outer) or @terms.get(key).is_uncertain {
    return
  }

  pocket = (@original(outer), @entry_key(key))
  if @tables.inner.get(pocket) == @original(inner) { return }
  @tables.inner[pocket] = @original(inner)
  @tables.outer.get_or_insert(@original(inner), []).push((pocket.0, key))
}

// Notes the tables that one is written out with. A dict has keys and values in turn.
fn Tracer.note_items_inside(edit self, outer: TermId, kind: Kind, items: [TermId]) {
  for at, item in items {
    if not @is_changeable(item) or (kind == :dict and at % 2 == 0) { continue }
    @note_inside(outer, if kind == :dict { items[at - 1] } else { @terms.constant(:int(at)) }, item)
  }
}

// Returns the table itself, for the copy that a lookup has found.
fn Tracer.inner_table(edit self, outer: TermId, key: TermId, found: TermId) -> TermId {
  if not @is_changeable(found) { return found }
  if @tables.inner.get((@original(outer), @entry_key(key))) is some(inner)
      and @terms.get(@latest(inner)) == @terms.get(found) {
    return @latest(inner)
  }

  @note_inside(outer, key, found)
  found
}

// Puts a changed table back into each that still holds it as it was. `inside` has the tables
// that the change has come through, as one may hold itself.
fn Tracer.put_back(edit self, table: TermId, changed: TermId, inside: [TermId]) {
  for (outer, key) in copy @tables.outer.get(@original(table)) else [] {
    whole = @latest(outer)
    is_held = @tables.inner.get((outer, @entry_key(key))) == @original(table)
      and @terms.value(@terms.apply(:subscript, [whole, key])) == @terms.value(table)
    if not is_held or inside.has(outer) or not @is_changeable(table) { continue }
    updated = @with_entry(whole, key, changed)
    @write(:contents(outer), updated)
    @put_back(whole, updated, inside + [outer])
  }
}
