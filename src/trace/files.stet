// Follows the scripts into the files that they open, if that was asked for. The modules that do it
// stay unknown data, and are told by their names, so all else about them is as it is without.
part of tracer

// What the tracer knows of files. dated_files, streams, binary_files and writes share it.
type Files {
  data: Frozen<DataFiles>?,  // Without it, every file is unknown data.
  uses: Uses = Uses {},
  texts_read: List<(FileId, Text)> = [],        // In the order of their latest opening.
  helpers: Set<Definition> = Set(),             // The functions that have used an unknown name.
  dotted_names: Map<TermId, Text> = Map(),      // The unknowns that may have to do with files.
  streams: Map<TermId, TermId> = Map(),         // Each open file's rows.
  bytes_of: Map<TermId, List<FileId>> = Map(),  // The binary files that a value may come from.
  sampled_names: sampler.FileNames = sampler.FileNames.new(),
  tables: Map<NameUse, TermId?> = Map(),  // The files that are there for each name from the clock.
}

const file_modules: List<Text> = [
  "io", "codecs", "json", "csv", "os", "os.path", "pathlib", "sys", "shutil", "logging", "urllib",
  "urllib.request",
]

fn os_constant(dotted_name: Str) -> Str? {
  match dotted_name {
    "os.sep" | "os.path.sep" => "/"
    "os.pardir" | "os.path.pardir" => ".."
    "os.curdir" | "os.path.curdir" => "."
    else => none
  }
}

// Returns a term for unknown data, and remembers what it's called.
fn Tracer.called(edit self, term: TermId, dotted_name: Str) -> TermId {
  if @files.data is none or not @terms.is_blank(term) { return term }
  if os_constant(dotted_name) is some(text) { return @terms.constant(:text(text)) }
  identified = @terms.identified(term)
  @files.dotted_names[identified] = dotted_name
  identified
}

fn Tracer.own_location(self) -> Text? { (try @files.data).location_for(@script()) }

// `sys.argv[0]` and `sys.path[0]`, which are taken to be about the script that uses them.
fn Tracer.own_place(edit self, list: TermId, key: TermId) -> TermId? {
  name = try @files.dotted_names.get(list)
  if name is not ("sys.argv" | "sys.path") or @terms.value(key) != :int(0) { return none }
  location = try @own_location()
  @terms.constant(:text(if name == "sys.argv" { location[..] } else { paths.cut_name(location).0 }))
}

fn path_function(name: Str) -> PathFunction? {
  try PathFunction.all.first_where(function => function.python.words().has(name))
}

fn Tracer.is_path(self, term: TermId) -> Bool {
  @files.data is not none and @sample(term).alternatives().any(one => one is :path(_))
}

// A method or an attribute of a path, by a name such as ".parent".
fn Tracer.ask_path(edit self, path: TermId, name: Str, given: [TermId]) -> TermId? {
  if @files.data is none { return none }
  function = try path_function(name)
  if @is_path(path) { @terms.apply(:path_function(function), [path] + given) } else { none }
}

// Returns none for a call that stays unknown code.
fn Tracer.call_file_function(edit self, span: Span, name: Str, arguments: Arguments) -> TermId? {
  @watch_function(name, arguments)
  if name is "json.load" | "json.loads" | "io.TextIOWrapper" { @want_text(arguments) }
  match name {
    "open" | "io.open" | "codecs.open" => @open(span, arguments)
    "os.path.exists" | "os.path.isfile" => @exists(span, @argument(arguments, 0, "path"))
    "json.load" if arguments.positional is [file] and @files.streams.has(file) =>
      @load_json(@whole_text(file), arguments)
    "json.loads" if arguments.positional is [text] => @load_json(text, arguments)
    "io.StringIO"
      if arguments.all() is [text]
        and not (@files.texts_read.is_empty() or @terms.is_unknown(text)) =>
          @new_stream(@terms.apply(:builtin(:file_lines), [text, yes]))
    "csv.reader" | "csv.DictReader" => @read_csv(arguments, has_header: name != "csv.reader")
    _ if arguments.rest.is_empty() =>
      @terms.apply(:path_function(try path_function(name)), arguments.positional)
    else => none
  }
}

fn Tracer.call_file_method(
  edit self,
  span: Span,
  receiver: TermId,
  method: Str,
  arguments: Arguments,
) -> TermId? {
  if @files.dotted_names.get(receiver) is some(name) {
    return @call_file_function(span, "{name}.{method}", arguments)
  }

  // A file's bytes are taken for text.
  if method == "decode" and @files.data is not none and @sample(receiver) is :text(_) {
    return receiver
  }

  if @files.streams.has(receiver) { return @call_stream_method(receiver, method, arguments) }
  if @files.data is none or not arguments.rest.is_empty() { return none }
  @watch_method(receiver, method, arguments)
  match method {
    "open" if @is_path(receiver) => @open(span, arguments.after(receiver))
    "exists" | "is_file" if @is_path(receiver) => @exists(span, receiver)
    "read_text" | "read_bytes" if @is_path(receiver) => {
      mode = @terms.constant(:text(if method == "read_bytes" { "rb" } else { "r" }))
      file = try @open(span, Arguments { positional: [receiver, mode] })
      if @files.streams.has(file) { @made_from([file], @whole_text(file)) } else { file }
    }
    else => @ask_path(receiver, ".{method}()", arguments.positional)
  }
}

// A function that's given a file's name is worth following, even if its other calls weren't.
fn Tracer.note_name(edit self, name: TermId) {
  if not @terms.is_unknown(name) {
    @useful_steps += 1
  } else if @functions.calls.last() is some(frame) {
    @files.helpers.add(frame.definition)
  }
}

fn Tracer.is_given_a_name(self, definition: Definition, arguments: Arguments) -> Bool {
  @files.helpers.has(definition) and arguments.all().any(argument => {
    @terms.value(argument)?.alternatives().any(one => one.as_file_name() is not none) == true
  })
}

// An argument by its place, or by any of its names. It's null if it's left out.
fn Tracer.argument(edit self, arguments: Arguments, at: Size, names: Str) -> TermId {
  given = arguments.positional.get(at)
    else names.words().filter_map(name => arguments.keyword(name)).first()
  given
    else @from_spreads(arguments, Receiver { name: names.cut(' ').0, fallback: null }, at)
    else null
}

// `open(file, mode, ...)`
fn Tracer.open(edit self, span: Span, arguments: Arguments) -> TermId? {
  name = @argument(arguments, 0, "file filename")
  @note_name(name)
  mode = @argument(arguments, 1, "mode")
  letters = @mode_letters(mode)
  if letters.bytes.any(letter => "wax+".has(letter)) { @note_write(name) }
  if not letters.has('r') { return none }

  keeps_ends = letters.has('b') or @terms.value(@argument(arguments, 5, "newline")) == :text("")
  stream = @contents(span, name).map(text => {
    @tally.file_reads += 1
    if @terms.get(text).is_uncertain { @count_risk() }
    @new_stream(@terms.apply(:builtin(:file_lines), [text, @terms.constant(:bool(keeps_ends))]))
  })

  // `codecs.open` decodes in any mode.
  has_encoding = @terms.value(@argument(arguments, 2, "encoding")) is some(:text(_))
  modes = file_names(@terms.value(mode) else :unknown) else []
  is_text = has_encoding or modes.is_empty() or modes.any(one => not one.has('b'))
  @watch_opening(name, is_text, stream)
}

// A file that's read is there. Any other may come and go, as a flag does.
fn Tracer.exists(edit self, span: Span, name: TermId) -> TermId? {
  @note_name(name)
  if @is_dated_name(name) { return (try @look_up_file(span, name, :seeks)).0 }
  known = copy try @files.data
  names = (try file_names(try @terms.value(name))).map(text => Name { script: @script(), text })
  @files.uses.sought.extend(names)
  are_read = names.all(one => known.file(one) is some(file) and known.text(file) is not none)
  if are_read and not @terms.is_guess(name) { yes } else { none }
}

// The letters of all that a mode may be. An unknown one may read and write.
fn Tracer.mode_letters(self, mode: TermId) -> Text {
  if mode == null { return "r" }
  modes = @terms.value(mode) else return "rw"
  (file_names(modes) else return "rw").join("").replace("a+", "ra")
}

// The text of the file that a term names, if that's read.
fn Tracer.contents(edit self, span: Span, name: TermId) -> TermId? {
  if @is_dated_name(name) {
    (_, text) = try @look_up_file(span, name, :opens)
    return if @terms.is_unknown(text) { none } else { text }
  }

  names = try file_names(try @terms.value(name))
  if names.size > 1 { @picks.has_picked_rows = true }
  var texts = List<Value>()
  for text in names {
    wanted = Name { script: @script(), text }
    @files.uses.opened.add(wanted)
    texts.push(@text_of(wanted))
  }

  whole = @terms.constant(operation.one_of(texts))
  if whole == unknown { return none }
  if @terms.is_guess(name) { @terms.guess(whole) } else { whole }
}

fn Tracer.text_of(edit self, name: Name) -> Value {
  known = @files.data else return :unknown
  file = known.file(name) else return :unknown
  text = known.text(file) else return :unknown
  @files.texts_read.retain(((id, _)) => id != file.id)
  @files.texts_read.push((file.id, text))
  :text(text)
}

// The names that a value may be, or none if it may be anything else.
fn file_names(value: Value) -> List<Text>? {
  alternatives = value.alternatives()
  names = alternatives.filter_map(one => Text(try one.as_file_name()))
  if names.size == alternatives.size { names } else { none }
}

// `json.loads`. A file whose text isn't JSON is broken.
fn Tracer.load_json(edit self, text: TermId, arguments: Arguments) -> TermId? {
  if @files.texts_read.is_empty() { return none }
  sources = @terms.value(text)?.alternatives()
    else @terms.by_file(text).map(((files, _)) => copy files.values)
  for one in sources else [] {
    if one is :text(source) and formats.from_json(source) is none { @blame(source) }
  }

  @tally.file_reads += 1

  // A hook may make anything of it.
  if arguments.has_keywords() { none } else { @terms.apply(:builtin(:from_json), [text]) }
}

fn Tracer.blame(edit self, source: Str) {
  wanted = source.words().list()
  (file, _) = @files.texts_read.last_where(((_, text)) => text.words().list() == wanted) else return
  @files.uses.not_json.add(file)
}

// `csv.reader(lines, ...)`, or with `has_header`, `csv.DictReader(lines, ...)`.
fn Tracer.read_csv(edit self, arguments: Arguments, has_header: Bool) -> TermId? {
  if @files.texts_read.is_empty() or arguments.may_have_more() { return none }
  parameters = if has_header { "f fieldnames restval" } else { "f" }
  given = try @bind("{parameters} dialect delimiter quotechar skipinitialspace quoting", arguments)
  [.., dialect, delimiter, quote, skips_spaces, quoting] =
    given else panic("it has those parameters")
  if has_header and arguments.positional.size > 2 { return none }
  if quoting != null
      and try @files.dotted_names.get(quoting) is not ("csv.QUOTE_MINIMAL" | "csv.QUOTE_ALL") {
    return none
  }

  usual = match @files.dotted_names.get(dialect).map(name => Value.text(name))
      else @terms.value(dialect) {
    some(:null | :text("excel" | "unix" | "csv.excel")) => ","
    some(:text("excel-tab" | "csv.excel_tab")) => "\t"
    else => return none
  }

  separator = if delimiter == null { @terms.constant(:text(usual)) } else { delimiter }
  var rows = @terms.apply(:builtin(:csv_rows), [@unread(given[0]), separator, quote, skips_spaces])
  if has_header {
    rows = @terms.apply(:builtin(:by_header), [rows, given[1], given[2]])
  }

  if @terms.is_unknown(rows) { none } else { @new_stream(rows) }
}
