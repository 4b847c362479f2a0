// Follows values that are spread with `*` or `**`, and collected again.
part of tracer

// One value, or a table of them whose length the clock or unknown data decides.
type Piece = one(TermId) | several(TermId)

// A longer constant table stays in one piece, since each piece costs a term.
const max_pieces = 64

fn Piece.term(self) -> TermId {
  match self {
    :one(term) | :several(term) => term
  }
}

// The values that come before the first piece of several.
fn leading(pieces: [Piece]) -> List<TermId> {
  pieces[..pieces.find_where(piece => piece is :several(_)) else pieces.size].map(
    piece => piece.term()
  )
}

// The values that come after the last piece of several.
fn trailing(pieces: [Piece]) -> List<TermId> { leading(pieces.reversed()).reversed() }

// `*table`
fn Tracer.spread(edit self, table: TermId) -> List<Piece> {
  if @files.streams.has(table) { return @spread(@unread(table)) }
  match copy @terms.get(table).form {
    :constant(:collection(contents)) if contents.items.size > max_pieces => [:several(table)]
    :constant(:collection(contents)) => {
      rows = @rows(table) else panic("a constant table has rows")
      List.filled_by(rows.size, at => {
        if contents.items[at] is :more { Piece.several(unknown) } else { Piece.one(rows[at].item) }
      })
    }
    :applied(:builtin(:to_list | :to_tuple), [source]) => @spread(source)
    :applied(:calculate(:add), [first, second]) if @take_step() => @spread(first) + @spread(second)
    :applied(:build(kind), items) if kind != :dict => items.map(item => Piece.one(item))
    :applied(_, _)
      if @terms.outlined(table) is some(outline)
        and @terms.value(outline) is some(:collection(_)) => @spread(outline)
    else => if @fixed_size(table) is some(size) {
      List.filled_by(size, at => Piece.one(@item_at(table, at)))
    } else if @object(table) is not none and @rows(table) is some(fields) {
      fields.map(field => Piece.one(field.item))
    } else {
      [:several(table)]
    }
  }
}

fn Tracer.item_at(edit self, table: TermId, at: Int) -> TermId {
  @terms.apply(:subscript, [table, @terms.constant(:int(at))])
}

// A sequence's length, which is a constant wherever it can be.
fn Tracer.length(edit self, table: TermId) -> TermId {
  if @sample(table) is :text(_) { return @terms.opaque([table]) }  // To `match`, it's no sequence.
  pieces = @spread(table)
  if leading(pieces).size < pieces.size { return @terms.apply(:builtin(:length), [table]) }
  size = @terms.constant(:int(pieces.size))
  if @terms.is_guess(table) { @terms.guess(size) } else { size }
}

// The length of a sequence, if it's the same on every day.
fn Tracer.fixed_size(self, table: TermId) -> Size? {
  match @terms.get(table).form {
    :constant(value) => common_size(value.alternatives())
    :applied(:date_function(:struct_time | :struct_from_stamp | :parse_struct), _) => 9
    :applied(:date_function(:iso_date), _) => 3
    :applied(:date_function(:month_range) | :builtin(:divmod), _) => 2
    :applied(:identity | :builtin(:to_list | :to_tuple), [source]) => @fixed_size(source)
    :applied(:subscript, [outer, _]) if @terms.value(outer) is some(:collection(tables)) =>
      common_size(tables.entries())
    :applied(:slice, [source, start, stop]) => {
      (from, to) =
        try lookups.bounds(try @fixed_size(source), try @terms.value(start), try @terms.value(stop))
      Size(to - from)
    }
    else => none
  }
}

fn common_size(tables: [Value]) -> Size? {
  :collection(first) = try tables.first() else return none
  is_common = tables.all(table => {
    table is :collection(other)
      and other.is_ordered()
      and not other.has_more
      and other.items.size == first.items.size
  })

  if is_common { first.items.size } else { none }
}

// Joins pieces into a list or a tuple. It keeps each value's own term, so that what comes out of it
// is no less certain than what went in.
fn Tracer.collect(edit self, kind: Kind, pieces: [Piece]) -> TermId {
  if pieces is [:several(only)] {
    return @terms.apply(:builtin(builtins.conversion_to(kind)), [only])
  }

  var parts = List<TermId>()
  for run in pieces.chunks_by(piece => piece is :one(_)) {
    if run[0] is :one(_) {
      parts.push(@build_kept(kind, run.map(piece => piece.term())))
    } else {
      parts.extend(run.map(piece => @as_table(kind, piece.term())))
    }
  }

  var whole = parts.first() else return @terms.apply(:build(kind), [])
  for part in parts[1..] { whole = @terms.apply(:calculate(:add), [whole, part]) }
  whole
}

// Makes a table that keeps each item's own term. A dict has keys and values in turn.
fn Tracer.build_kept(edit self, kind: Kind, items: [TermId]) -> TermId {
  kept = List.filled_by(items.size, at => {
    if kind == :dict and at % 2 == 0 { items[at] } else { @terms.keep(items[at]) }
  })

  @displayed(@terms.apply(:build(kind), kept), kind, items)
}

// `first, *rest, last = value`, where `rest` is the starred name's own target.
fn Tracer.unpack_around(
  edit self,
  before: [ExpressionId],
  rest: ExpressionId,
  after: [ExpressionId],
  value: TermId,
) {
  pieces = @spread(value)
  (first, last, whole) = (leading(pieces), trailing(pieces), @collect(:list, pieces))
  for at, target in before { @assign(target, first.get(at) else @item_at(whole, at)) }

  is_clean_cut = before.size <= first.size
    and after.size <= last.size
    and before.size + after.size <= pieces.size
  @assign(
    rest,
    if is_clean_cut {
      @collect(:list, pieces[before.size..pieces.size - after.size])
    } else {
      stop = if after.is_empty() { null } else { @terms.constant(:int(-after.size)) }
      @terms.apply(:slice, [whole, @terms.constant(:int(before.size)), stop])
    },
  )

  for at, target in after {
    from_end = at - after.size
    @assign(target, last.get(last.size + from_end) else @item_at(whole, from_end))
  }
}

// Returns what's spread as a table of this kind. Unknown data becomes a table of unknown items, so
// that it doesn't hide those that it's joined to.
fn Tracer.as_table(edit self, kind: Kind, source: TermId) -> TermId {
  if kind != :dict and @object(source) is not none and @rows(source) is some(fields) {
    return @terms.apply(:build(kind), fields.map(field => field.item))
  }

  table = @terms.apply(:builtin(builtins.conversion_to(kind)), [@unread(source)])
  if not @terms.is_unknown(table) { return table }
  var known = @terms.unknown_table(kind, table)
  if kind != :dict { return known }
  for (name, value) in @stored_keywords(source) {
    known = @extended(known, @build_kept(:dict, [@terms.constant(:text(name)), value]))
  }

  known
}
