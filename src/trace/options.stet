// Follows the defaults of argparse's options, each of which is a guess like a setting's. A parser
// is unknown data or an instance of a subclass, so it's told by the methods that it's asked for.
part of tracer

type Argparse {
  reads_defaults: Bool = true,  // Otherwise each option is unknown data.
  parsers: Map<TermId, OptionParser> = Map(),
  defaults: Set<TermId> = Set(),  // The guesses that options have given.
}

// What the scripts have told a parser, by the names that its options get.
type OptionParser {
  defaults: Map<Text, TermId> = Map(),
  converters: Map<Text, TermId> = Map(),
  commands: List<TermId> = [],  // The parsers of its subcommands.
}

fn Tracer.parser(edit self, owner: TermId) -> edit OptionParser {
  @argparse.parsers.get_or_insert(@holder(owner), OptionParser {})
}

// `ArgumentParser(...)` or `add_parser(...)`
fn Tracer.new_parser(edit self, arguments: Arguments) -> TermId {
  made = @terms.identified(unknown)
  parents = arguments.keyword("parents") else return made
  for piece in @spread(@itemized(parents)) {
    parent = copy @parser(piece.term())
    edit parser = @parser(made)
    for name, value in parent.defaults { parser.defaults[name] = value }
    for name, converter in parent.converters { parser.converters[name] = converter }
  }

  made
}

// Returns none unless this is one of argparse's methods.
fn Tracer.call_parser_method(
  edit self,
  span: Span,
  receiver: TermId,
  method: Str,
  arguments: Arguments,
) -> TermId? {
  is_parser = match @object(receiver) {
    some(:instance(scope)) => @find_owner([scope], method) is none
    else => @terms.is_unknown(receiver) and receiver != unknown
  }

  if not is_parser or not @argparse.reads_defaults { return none }
  match method {
    "add_argument_group" | "add_mutually_exclusive_group" | "add_subparsers" => receiver
    "add_parser" => {
      command = @new_parser(arguments)
      @parser(receiver).commands.push(command)
      command
    }
    "add_argument" => {
      name = try @option_name(arguments)
      edit parser = @parser(receiver)
      if arguments.keyword("default") is some(value) { parser.defaults[name] = value }
      if arguments.keyword("type") is some(converter) { parser.converters[name] = converter }
      unknown
    }
    "set_defaults" => {
      for (name, value) in arguments.keywords { @parser(receiver).defaults[name] = value }
      null
    }
    "parse_args" | "parse_intermixed_args" => try @parse(span, receiver, arguments)
    "parse_known_args" | "parse_known_intermixed_args" =>
      @build_kept(:tuple, [try @parse(span, receiver, arguments), unknown])
    else => none
  }
}

// An option is called after its first long flag, unless it has a `dest`.
fn Tracer.option_name(self, arguments: Arguments) -> Text? {
  if arguments.keyword("dest") is some(dest) { return Text(try (try @terms.value(dest)).as_text()) }
  flags = arguments.positional.filter_map(flag => Text(try (try @terms.value(flag)).as_text()))
  flag = flags.first_where(one => one.starts_with("--")) else try flags.first()
  if flag.starts_with("-") { flag.trim_chars("-").replace("-", "_") } else { flag }
}

fn Tracer.parse(edit self, span: Span, parser: TermId, arguments: Arguments) -> TermId? {
  if not @argparse.parsers.has(@holder(parser)) { return none }
  given = (try @bind("args namespace", arguments))[1]
  parsed = if given == null { @add_object(:namespace) } else { given }
  for name, value in @default_values(span, parser) {
    held = @attribute(parsed, name)  // What a namespace has already takes the default's place.
    guess = @terms.guess(if @terms.is_unknown(held) { value } else { held })
    if not @terms.is_unknown(guess) { @argparse.defaults.add(guess) }
    @assign_attribute(parsed, name, guess)
  }

  parsed
}

// Unknown data picks the subcommand, so a name that several have may get the default of any.
fn Tracer.default_values(edit self, span: Span, owner: TermId) -> Map<Text, TermId> {
  parser = copy @parser(owner)
  var values = Map<Text, TermId>()
  for name, value in parser.defaults {
    is_text = @sample(value).alternatives().any(one => one is :text(_))
    values[name] = if is_text and parser.converters.get(name) is some(converter) {
      @call(span, converter, Arguments { positional: [@terms.guess(value)] })
    } else {
      value
    }
  }

  for command in parser.commands {
    for name, value in @default_values(span, command) {
      values[name] = @terms.choose(unknown, value, values.get(name) else value)
    }
  }

  values
}

// `vars(arguments)`
fn Tracer.attributes_as_dict(edit self, owner: TermId) -> TermId? {
  :namespace = try @object(owner) else return none
  dict = @terms.identified(unknown)
  for (key, value) in @stored_entries(owner) {
    if key is :attribute(name) { @write_entry(dict, :name(name), value) }
  }

  dict
}
