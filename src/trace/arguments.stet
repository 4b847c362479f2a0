// Follows a call's arguments, and works out which parameter gets each.
part of tracer

type Arguments {
  positional: List<TermId> = [],
  rest: List<Piece> = [],  // The positional ones from the first spread of no fixed length.
  keywords: List<(Text, TermId)> = [],
  keyword_tables: List<TermId> = [],  // The spread dicts with no fixed keys.
  is_guess: Bool = false,  // Whether unknown data may have added to a table that was spread.
}

// The arguments of a call that the scripts don't show.
fn Arguments.unknown(take positional: List<TermId>) -> Arguments {
  Arguments { positional, rest: [:several(unknown)], keyword_tables: [unknown] }
}

fn Arguments.pieces(self) -> List<Piece> { @positional.map(value => Piece.one(value)) + @rest }

fn Arguments.all(self) -> List<TermId> {
  @pieces().map(piece => piece.term()) + @keywords.map(((_, value)) => value) + @keyword_tables
}

fn Arguments.has_keywords(self) -> Bool {
  not @keywords.is_empty() or not @keyword_tables.is_empty()
}

fn Arguments.may_have_more(self) -> Bool {
  @is_guess or not @rest.is_empty() or not @keyword_tables.is_empty()
}

fn Arguments.keyword(self, wanted: Str) -> TermId? {
  @keywords.first_where(((name, _)) => name == wanted)?.1
}

fn Arguments.after(self, receiver: TermId) -> Arguments {
  Arguments { ..self, positional: [receiver] + @positional }
}

// Adds a call's own arguments to those of a partial. Its keywords replace the partial's.
fn Arguments.joined(self, more: Arguments) -> Arguments {
  pieces = @pieces() + more.pieces()
  positional = leading(pieces)
  Arguments {
    rest: pieces[positional.size..],
    positional,
    keywords: @keywords.filter(((name, _)) => more.keyword(name) is none) + more.keywords,
    keyword_tables: more.keyword_tables + @keyword_tables,
    is_guess: @is_guess or more.is_guess,
  }
}

fn Tracer.follow_arguments(edit self, call: Call) -> Arguments {
  syntax = @syntax()
  var arguments = Arguments {}, pieces = List<Piece>()
  for id in call.positional {
    if syntax.expression(id).form is :spread(_, source) {
      table = @follow(source)
      pieces.extend(@spread(table))
      if @terms.is_guess(table) { arguments.is_guess = true }
    } else {
      pieces.push(:one(@follow(id)))
    }
  }

  arguments.positional = leading(pieces)
  arguments.rest = pieces[arguments.positional.size..]
  for (name, value) in call.keywords { arguments.keywords.push((name, @follow(value))) }
  for source in call.keyword_spreads { @spread_keywords(edit arguments, @follow(source)) }
  arguments
}

// `**table`
fn Tracer.spread_keywords(edit self, edit arguments: Arguments, table: TermId) {
  stored = @stored_keywords(table)
  arguments.keywords.extend(stored)
  outline = @terms.outlined(table) else table
  some(:collection(dict)) = @terms.value(outline) else return arguments.keyword_tables.push(table)
  if @terms.is_guess(outline) { arguments.is_guess = true }
  for key in dict.items {
    if key is :text(name) {
      if stored.any(((other, _)) => other == name) { continue }
      found = @entry(outline, @terms.constant(key))
      is_lost = @terms.is_blank(found) and outline != table  // An outline has no entries.
      value = if is_lost { @read_entry(table, :name(name), unknown) } else { found }
      arguments.keywords.push((name, value))
    } else {
      arguments.keyword_tables.push_unique(unknown)
    }
  }
}

// A parameter, with its default if it has one.
type Receiver { name: Text, passing: Passing = :either, fallback: TermId? }

// Returns what each parameter gets. It's none for one that surely gets nothing, and has no default.
fn Tracer.distribute(edit self, arguments: Arguments, parameters: [Receiver]) -> List<TermId?> {
  late = @place_trailing(arguments, parameters)
  List.filled_by(parameters.size, at => {
    parameter = parameters[at]
    if parameter.passing == :other_positions { return @other_positions(arguments, parameters) }
    if parameter.passing == :other_keywords { return @other_keywords(arguments, parameters) }
    position: Size? = if parameter.passing.takes_position { at } else { none }
    keyword = if parameter.passing.takes_keyword { arguments.keyword(parameter.name) } else { none }
    if position is not none and arguments.positional.get(at) is some(value) { return value }
    keyword else late.get(at) else @from_spreads(arguments, parameter, position)
  })
}

// `*args`
fn Tracer.other_positions(edit self, arguments: Arguments, parameters: [Receiver]) -> TermId {
  taken = parameters.count(parameter => parameter.passing.takes_position)
  given = arguments.positional.size
  others = @collect(:tuple, arguments.pieces()[min(taken, given)..])
  if taken <= given { return @as_collected(arguments, others) }
  @as_collected(arguments, @terms.apply(:slice, [
    others,
    @terms.constant(:int(taken - given)),
    null,
  ]))
}

// `**kwargs`
fn Tracer.other_keywords(edit self, arguments: Arguments, parameters: [Receiver]) -> TermId {
  var entries = List<TermId>()
  for (name, value) in arguments.keywords {
    if not parameters.any(parameter => parameter.passing.takes_keyword and parameter.name == name) {
      entries.extend([@terms.constant(:text(name)), value])
    }
  }

  if entries.is_empty() and arguments.keyword_tables is [only] { return only }
  var others = @build_kept(:dict, entries)
  for table in arguments.keyword_tables {
    others = @terms.apply(:calculate(:union), [others, @as_table(:dict, table)])
  }

  @as_collected(arguments, others)
}

// A guess at an empty table would be unknown data, which would hide the arguments in the other.
fn Tracer.as_collected(edit self, arguments: Arguments, table: TermId) -> TermId {
  if arguments.is_guess and @terms.truth(table) != false { @terms.guess(table) } else { table }
}

// Looks for a parameter's value in the tables whose extent the clock or unknown data decides.
fn Tracer.from_spreads(
  edit self,
  arguments: Arguments,
  parameter: Receiver,
  position: Size?,
) -> TermId? {
  var sources = List<(TermId, Value)>()
  if position is some(at) and not arguments.rest.is_empty() {
    known = arguments.rest.find_where(piece => @is_unknown_spread(piece)) else arguments.rest.size
    place = Value.int(at - arguments.positional.size)
    if known > 0 {
      sources.push((@collect(:tuple, arguments.rest[..known]), place))
    }

    if arguments.rest.get(known) is some(piece) { sources.push((piece.term(), place)) }
  }

  if parameter.passing.takes_keyword {
    for table in arguments.keyword_tables { sources.push((table, :text(parameter.name))) }
  }

  var value = parameter.fallback.map(fallback => if arguments.is_guess {
    @terms.guess(fallback)
  } else {
    fallback
  })

  for (table, wanted) in reverse sources {
    key = @terms.constant(wanted)
    found = @entry(table, key)
    has_key = @terms.apply(:has_key, [table, key])
    chosen = if value is some(otherwise) { @terms.choose(has_key, found, otherwise) } else { found }
    value = if @terms.is_blank(chosen) and @terms.is_unknown(found) { found } else { chosen }
  }

  value
}

fn Tracer.is_unknown_spread(self, piece: Piece) -> Bool {
  piece is :several(table) and @terms.is_unknown(table)
}

// In `check(*load(), today)`, the unknown data is taken to fill just the parameters that need a
// value. That's a guess if it could fill more.
fn Tracer.place_trailing(
  edit self,
  arguments: Arguments,
  parameters: [Receiver],
) -> Map<Int, TermId> {
  var placed = Map<Int, TermId>()
  if not arguments.rest.any(piece => @is_unknown_spread(piece)) { return placed }
  values = trailing(arguments.rest)
  open = parameters[
    ..parameters.find_where(parameter => {
      not parameter.passing.takes_position or arguments.keyword(parameter.name) is not none
    }) else parameters.size
  ]
  start = max(
    open.count(parameter => parameter.fallback is none) - values.size,
    arguments.positional.size,
  )
  is_sure = start + values.size == open.size
    and arguments.keyword_tables.is_empty()
    and not parameters.any(parameter => parameter.passing == :other_positions)
  for at, value in values {
    if start + at < open.size {
      placed[start + at] = if is_sure { value } else { @terms.guess(value) }
    }
  }

  placed
}
