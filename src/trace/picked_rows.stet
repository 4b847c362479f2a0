// Follows the row that unknown data picks. The main trace takes it for any of them, which only
// shows the earliest change and the latest. So in a trace of its own, a selector picks it.
part of tracer

type Picks {
  selects_rows: Bool = false,     // Otherwise a row that unknown data picks is any of them.
  has_picked_rows: Bool = false,  // Whether unknown data was seen to pick one.
  table_selectors: Map<KeyUse, TermId> = Map(),
  key_selectors: Map<TermId, TermId> = Map(),
  candidates: Map<TermId, TermId> = Map(),  // All the items of each list that unknown data filters.
}

// A table, by the term that first made it, and a position in its keys if those are tuples.
type KeyUse = (TermId, Size?)

// Whether a site of the main trace may stand for several rows or deadlines.
fn Tracer.may_hide_rows(self) -> Bool {
  if @sites.is_empty() { return false }
  @picks.has_picked_rows or @terms.needed_for(@sites.map(site => site.term)).any(id => {
    match @terms.get(id).form {
      :constant(value) => value is :either(_)
      :applied(:choice, operands) => operands[0] == unknown
      else => false
    }
  })
}

// A call that only stores a date, as a card's constructor does, matters once rows are told apart.
fn Tracer.may_make_a_row(self, arguments: Arguments) -> Bool {
  @picks.selects_rows
    and arguments.all().any(argument => @terms.value(argument)?.is_dated() == true)
}

// Returns a key with a selector in the place of its unknown data.
fn Tracer.row_key(edit self, table: TermId, key: TermId) -> TermId {
  is_table = @terms.value(table)?.is_table() else (not @terms.is_unknown(table))
  if not is_table { return key }
  if @picks_a_row(key) { return @selector_for(table, key, none) else key }
  pieces: List<TermId> = match copy @terms.get(key).form {
    :applied(:build(:tuple), items) => items
    :constant(:collection(tuple)) if tuple.kind == :tuple and tuple.items.has(:unknown) =>
      tuple.items.map(item => @terms.constant(item))
    else => return key
  }

  selected = List.filled_by(pieces.size, at => {
    if @picks_a_row(pieces[at]) {
      @selector_for(table, pieces[at], at) else pieces[at]
    } else {
      pieces[at]
    }
  })

  if selected == pieces { key } else { @terms.apply(:build(:tuple), selected) }
}

// A setting's default may give way to any key. A loop over a table that's only a guess takes each.
fn Tracer.picks_a_row(self, key: TermId) -> Bool {
  if @terms.is_blank(key) { return not @terms.is_renewed(key) }
  not @terms.can_vary(key)
    and @terms.is_guess(key)
    and @terms.origin(key) != :written
    and @context.unrolled_loop is none
}

// One table has one selector, and so have the tables that one key is looked up in.
fn Tracer.selector_for(edit self, table: TermId, key: TermId, position: Size?) -> TermId? {
  if @terms.holds_time(table) { return none }
  @picks.has_picked_rows = true
  if not @picks.selects_rows { return none }
  keys = @terms.tables_in(table).flat_map(one => keys_of(one, position))
  if keys.is_empty() { return none }
  use: KeyUse = (@original(table), position)
  selector = @picks.table_selectors.get(use)
    else @picks.key_selectors.get(key)
    else @terms.new_selector(Selector { values: [], is_for_rows: true, is_key: true })
  @terms.add_keys(selector, keys)
  @picks.table_selectors[use] = selector
  if key != unknown { @picks.key_selectors[key] = selector }
  selector
}

fn keys_of(table: Collection, position: Size?) -> List<Value> {
  keys = if position is some(at) {
    table.items.filter_map(key => if key is :collection(tuple) {
      copy try tuple.items.get(at)
    } else {
      none
    })
  } else if table.kind == :dict {
    copy table.items
  } else {
    List.filled_by(table.items.size, at => Value.int(at))
  }

  keys.filter(key => not key.is_unsure())
}

// Whether a branch picks between these values of a slot. One that adds to a table picks nothing.
fn Tracer.holds_a_pick(self, slot: Slot, first: TermId, second: TermId) -> Bool {
  if slot is not :contents(_) { return slot is :variable(_, _) | :entry(_) | :result(_) }
  match (@terms.value(first), @terms.value(second)) {
    (some(:collection(one)), some(:collection(other))) =>
      one.kind == :dict and one.items == other.items and @is_dated(first)
    else => @terms.is_only_selected(first) or @terms.is_only_selected(second)
  }
}

// Returns the test to merge the sides of a branch by. If unknown data decides it, that's a
// selector, which is kept in `selector` so that all that one side sets stays together.
fn Tracer.side_test(edit self, test: TermId, sides: [TermId], edit selector: TermId?) -> TermId {
  if not @terms.is_unknown(test) or sides[0] == sides[1] { return test }
  if not sides.all(side => @is_selectable(side)) { return test }
  if not @picks.selects_rows {
    may_be_lost = sides.any(side => {
      @is_dated(side)
        or (@terms.value(side)?.alternatives().size else 0) >= operation.max_alternatives
    })

    if may_be_lost { @picks.has_picked_rows = true }
    return test
  }

  id = selector else @terms.new_selector(Selector {
    values: [:bool(true), :bool(false)],
    is_for_rows: @context.unrolled_loop is not none,
    is_key: false,
  })

  selector = id
  id
}

// Whether a value may be a deadline or a table, as a flag, a placeholder or a reading can't.
fn Tracer.is_selectable(self, value: TermId) -> Bool {
  if @terms.is_unknown(value) or value == null or value == yes or value == no { return false }
  if @terms.value(value) is some(:collection(table)) { return not table.items.is_empty() }
  not @terms.reads_clock(value)
    or (not @terms.holds_time(value)
      and @terms.get(value).form
        is :applied(:build(_) | :select | :calculate(:add | :union) | :choice, _)
      and @terms.origin(value) == :other
      and not @site_of.has(value))
}

// Notes the items of a list that unknown data filters, as its first may be any of them.
fn Tracer.filtered(edit self, list: TermId, emitted: [TermId]) -> TermId {
  if list != unknown { return list }
  items = emitted.chunks(2).map(entry => entry[1]).filter(item => not @terms.is_unknown(item))
  if items.is_empty() { return list }
  @picks.has_picked_rows = true
  if not @picks.selects_rows { return list }
  known = @terms.identified(list)
  @picks.candidates[known] = @terms.apply(:build(:list), items)
  known
}

// `next(rows)` or `rows[0]`, if unknown data has filtered them.
fn Tracer.any_candidate(edit self, list: TermId) -> TermId? {
  table = try @picks.candidates.get(list)
  @terms.apply(:subscript, [table, try @selector_for(table, unknown, none)])
}
