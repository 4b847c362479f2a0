// Follows the scripts into the files that they open, if that was asked for. The modules that do it
// stay unknown data, and are told by their names, so all else about them is as it is without.
part of tracer

const file_modules: List<Text> = ["io", "codecs"]

// Returns a term for unknown data, and remembers what it's called.
fn Tracer.called(edit self, term: TermId, dotted_name: Str) -> TermId {
  if @data is none or not @terms.is_blank(term) { return term }
  identified = @terms.identified(term)
  @dotted_names[identified] = dotted_name
  identified
}

// Returns none for a call that stays unknown code.
fn Tracer.call_file_function(edit self, name: Str, arguments: Arguments) -> TermId? {
  match name {
    "open" | "io.open" | "codecs.open" => @open(arguments)
    else => none
  }
}

fn Tracer.call_file_method(
  edit self,
  receiver: TermId,
  method: Str,
  arguments: Arguments,
) -> TermId? {
  if @dotted_names.get(receiver) is some(name) {
    return @call_file_function("{name}.{method}", arguments)
  }

  if @streams.has(receiver) { @call_stream_method(receiver, method, arguments) } else { none }
}

// An argument by its place, or by any of its names. It's null if it's left out.
fn Tracer.argument(edit self, arguments: Arguments, at: Size, names: Str) -> TermId {
  given = arguments.positional.get(at)
    else names.words().filter_map(name => arguments.keyword(name)).first()
  given
    else @from_spreads(arguments, Receiver { name: names.cut(' ').0, fallback: null }, at)
    else null
}

// `open(file, mode, ...)`
fn Tracer.open(edit self, arguments: Arguments) -> TermId? {
  @useful_steps += 1
  name = @argument(arguments, 0, "file filename")
  mode = @argument(arguments, 1, "mode")
  letters = if mode == null { "r" } else { Text(try (try @terms.value(mode)).as_text()) }
  if not letters.has('r') { return none }

  keeps_ends = letters.has('b') or @terms.value(@argument(arguments, 5, "newline")) == :text("")
  text = try @contents(name)
  @new_stream(@terms.apply(:builtin(:file_lines), [text, @terms.constant(:bool(keeps_ends))]))
}

// The text of the file that a term names, if that's read.
fn Tracer.contents(edit self, name: TermId) -> TermId? {
  names = try file_names(try @terms.value(name))
  var texts = List<Value>()
  for text in names {
    wanted = Name { script: @script(), text }
    @uses.opened.add(wanted)
    texts.push(@text_of(wanted))
  }

  whole = @terms.constant(operation.one_of(texts))
  if whole == unknown { return none }
  if @terms.is_guess(name) { @terms.guess(whole) } else { whole }
}

fn Tracer.text_of(edit self, name: Name) -> Value {
  known = @data else return :unknown
  file = known.file(name) else return :unknown
  :text(known.text(file) else return :unknown)
}

// The names that a value may be, or none if it may be anything else.
fn file_names(value: Value) -> List<Text>? {
  alternatives = value.alternatives()
  names = alternatives.filter_map(one => Text(try one.as_text()))
  if names.size == alternatives.size { names } else { none }
}
