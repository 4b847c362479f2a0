// Works out the rows that a loop or an unpacking gets from a table.
part of tracer

// An item of a table, and whether the table has it.
type Row { is_present: TermId, item: TermId }

// Returns what a loop over this term would get, if that's known.
fn Tracer.rows(edit self, table: TermId) -> List<Row>? {
  if @files.streams.has(table) { return @rows(@unread(table)) }
  term = copy @terms.get(table)
  match term.form {
    :constant(:collection(collection)) => {
      is_guess = term.is_uncertain
      List.filled_by(collection.items.size, at => {
        var item = @terms.constant(collection.items[at])
        @terms.note_sources(item, [table])
        if collection.is_ordered() and not collection.has_more {
          item = @read_entry(table, :index(at), item)
        }

        Row { is_present: yes, item: if is_guess { @terms.guess(item) } else { item } }
      })
    }
    :constant(:object(_)) => {
      // An instance that a script takes apart is a named tuple.
      :instance(scope) = try @object(table) else return none
      fields = copy @scopes[@scopes[scope].bases[0]].fields
      if fields.is_empty() or @find_owner([scope], "__iter__") is not none { return none }
      fields.map(field => Row { is_present: yes, item: @attribute(table, field.name) })
    }
    :applied(:select, operands) =>
      operands.chunks(2).map(entry => Row { is_present: entry[0], item: entry[1] })
    :applied(:builtin(:to_list | :to_tuple), [source]) => @rows(source)
    :applied(:build(kind), items) if kind != :dict =>
      items.map(item => Row { is_present: yes, item })
    :applied(:calculate(:add), [first, second]) if @take_step() =>
      (try @rows(first)) + (try @rows(second))
    :applied(:builtin(:range), [start, stop, step])
        if step == null and [start, stop].all(bound => shifts.is_year(@terms, bound)) => {
      :collection(years) = @sample(table) else return none
      List.filled_by(years.items.size, at => Row {
        is_present: yes,
        item: @terms.apply(:calculate(:add), [start, @terms.constant(:int(at))]),
      })
    }
    else => {
      picked = @picked_size(table)
      if picked is none and @outlined_rows(table) is some(rows) { return rows }
      most = picked else try @built_size(table)

      // The clock picks the table, as in `HOLIDAYS[today.year]`, so each position is a row.
      items = @terms.apply(:builtin(:to_list), [table])
      List.filled_by(most, at => {
        position = @terms.constant(:int(at))
        Row {
          is_present: @terms.apply(:has_key, [items, position]),
          item: @terms.apply(:subscript, [items, position]),
        }
      })
    }
  }
}

// The rows of a table that's the same on every day, apart from the values of the clock in it.
fn Tracer.outlined_rows(edit self, table: TermId) -> List<Row>? {
  outline = try @terms.outlined(table)
  if @terms.value(outline) is some(:collection(_)) { @rows(outline) } else { none }
}

// The most rows of a table that the clock picks from written ones.
fn Tracer.picked_size(self, table: TermId) -> Size? {
  @most_rows(table, :picked, inner => @picked_size(inner))
}

// The most rows of a table that has days made from the clock among its items, however it's put
// together.
fn Tracer.built_size(edit self, table: TermId) -> Size? {
  Term { is_uncertain, newest_selector, .. } = copy @terms.get(table)
  if (is_uncertain and newest_selector is none) or @terms.is_unknown(table) { return none }
  var sizes = Map<TermId, Size>(), has_made_item = false
  for id in @terms.needed_for([table]) {
    if @terms.get(id).newest_selector is not none
        and @terms.get(id).form is :applied(:subscript | :choice | :identity, _) {
      sizes[id] = @terms.tables_in(id).map(rows => rows.items.size).max() else continue
      has_made_item = true
      continue
    }

    size = @most_rows(id, :built, inner => try sizes.get(inner)) else continue
    sizes[id] = size
    items = match @terms.get(id).form {
      :applied(:build(_), operands) => operands
      :applied(:select, operands) => operands.chunks(2).map(entry => entry[1])
      :applied(:restore, operands) => operands[2..]
      else => []
    }

    if items.any(item => @terms.can_vary(item)) { has_made_item = true }
  }

  if has_made_item { try sizes.get(table) } else { none }
}

// Which operations a table's size is followed through. Those for a built one include the others.
type Sizing = picked | built

// How many rows a term can have, if `size_of` says that for the tables that it's made from.
fn Tracer.most_rows(self, table: TermId, sizing: Sizing, size_of: fn(TermId) -> Size?) -> Size? {
  match @terms.get(table).form {
    :constant(:collection(collection)) => collection.items.size
    :constant(:either(tables)) if @terms.get(table).has_kept => largest_size(tables)
    :applied(:subscript, [outer, _]) if @terms.value(outer) is some(:collection(tables)) =>
      largest_size(tables.values + tables.items)
    :applied(:choice, [_, first, second]) => max(try size_of(first), try size_of(second))
    :applied(
      :builtin(:keys | :values | :items | :sorted | :to_list) | :slice | :restore,
      operands,
    ) => size_of(operands[0])

    // The rest put a table together, or copy it.
    _ if sizing == :picked => none
    :applied(:build(kind), items) => if kind == :dict { items.size / 2 } else { items.size }
    :applied(:select, operands) => operands.size / 2
    :applied(:calculate(:add | :union) | :builtin(:extended), [first, second]) =>
      try Size.of((try size_of(first)) + (try size_of(second)))
    :applied(:builtin(:with_entry), [source, _]) => try Size.of((try size_of(source)) + 1)
    :applied(:subscript, [outer, _]) => @terms.operands(outer).filter_map(size_of).max()
    :applied(
      :builtin(:to_tuple | :to_set | :to_dict | :duplicate | :reversed | :enumerate),
      operands,
    ) => size_of(operands[0])
    else => none
  }
}

fn largest_size(values: [Value]) -> Size? {
  values.filter_map(one => if one is :collection(table) { table.items.size } else { none }).max()
}

// `first, second = value`
fn Tracer.unpack(edit self, targets: [ExpressionId], value: TermId) {
  syntax = @syntax()
  has_rest = targets.any(target => syntax.expression(target).form is :spread(_, _))
  @watch_unpacking(value, targets.size - (if has_rest { 1 } else { 0 }), has_rest)
  for at, target in targets {
    if syntax.expression(target).form is :spread(_, rest) {
      return @unpack_around(targets[..at], rest, targets[at + 1..], value)
    }
  }

  rows = @rows(value)
  if rows?.size != targets.size { @count_risk() }
  for at, target in targets {
    item = match rows {
      some(known) if known.size == targets.size and known[at].is_present == yes => known[at].item
      else => @item_at(value, at)
    }

    @assign(target, item)
  }
}
