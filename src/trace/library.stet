// Calls of Python's library, among them those that read the clock. A method's name is written as
// ".weekday()" and an attribute's as ".year", and both take their owner as the first argument.
part of tracer

type LibraryFunction { operation: Operation, parameters: Text }

const library_functions: Map<Text, LibraryFunction> = index_library()

fn index_library() -> Map<Text, LibraryFunction> {
  var index = Map<Text, LibraryFunction>()
  for function in DateFunction.all {
    for name in function.python.words() {
      index[name] = LibraryFunction {
        operation: :date_function(function),
        parameters: function.parameters,
      }
    }
  }

  for builtin in Builtin.all {
    for name in builtin.python.words() {
      index[name] = LibraryFunction { operation: :builtin(builtin), parameters: builtin.parameters }
    }
  }

  index
}

const clock_functions: List<Text> = [
  "datetime.date.today",
  "datetime.datetime.now",
  "datetime.datetime.today",
  "datetime.datetime.utcnow",
  "time.clock_gettime",
  "time.clock_gettime_ns",
  "time.time",
  "time.time_ns",
]

// These take or make functions and classes, which only the tracer knows about.
const object_functions: List<Text> = [
  "isinstance", "map", "collections.namedtuple", "functools.partial", "threading.Thread",
  "threading.Timer", "asyncio.to_thread", "dataclasses.field", "types.SimpleNamespace", "getattr",
  "setattr", "vars", "argparse.ArgumentParser", "functools.wraps", "functools.update_wrapper",
]

const library_modules: List<Text> = [
  "datetime", "time", "calendar", "collections", "functools", "threading", "asyncio", "dataclasses",
  "types", "argparse",
]

const weekday_names = ["MONDAY", "TUESDAY", "WEDNESDAY", "THURSDAY", "FRIDAY", "SATURDAY", "SUNDAY"]

// Returns the module, class, function or constant that has this dotted name.
fn Tracer.library(edit self, name: Str) -> TermId {
  if weekday_names.find(name.trim_prefix("calendar.")) is some(weekday) {
    return @terms.constant(:int(weekday))
  }

  if dates.constant(name) is some(value) { return @terms.constant(value) }
  if file_modules.has(name) { return @called(unknown, name) }
  is_modeled = library_modules.has(name)
    or object_functions.has(name)
    or library_functions.has(name)
    or clock_functions.has(name)
  if is_modeled { @add_object(:library(name)) } else { unknown }
}

// Returns none if the function isn't modeled, or isn't with these arguments.
fn Tracer.call_library(edit self, name: Str, arguments: Arguments) -> TermId? {
  if name.starts_with("datetime.") or name.starts_with("time.") { @useful_steps += 1 }
  if @read_clock(name, arguments) is some(reading) {
    // `time.localtime(*more)` may be given another time than now.
    return if name.starts_with("time.") and not arguments.rest.is_empty() {
      @terms.guess(reading)
    } else {
      reading
    }
  }

  if name is "dict" | ".copy()"
      and arguments.all().size == 1
      and arguments.positional is [table]
      and @copy_entries(table) is some(duplicate) {
    return duplicate
  }

  if name == "dict" and arguments.has_keywords() and arguments.rest.is_empty() {
    entries = @other_keywords(arguments, [])
    base = arguments.positional.first() else return entries
    return @follow_calculation(:union, @as_table(:dict, base), @as_table(:dict, entries))
  }

  if name == "next" and @any_candidate(arguments.positional.first() else unknown) is some(row) {
    return row
  }

  function = try library_functions.get(name)
  if function.parameters != "*" {
    operands = try @bind(function.parameters, arguments)
    result = @terms.apply(function.operation, operands)
    @watch_operands(function.operation, operands, result)
    return result
  }

  if arguments.has_keywords() or arguments.rest.any(piece => @is_unknown_spread(piece)) {
    return none
  }

  if name == "min" and arguments.pieces() is [:one(table)] and @capped_items(table) is some(items) {
    return @terms.apply(function.operation, items)
  }

  if arguments.rest.is_empty() {
    return @terms.apply(function.operation, arguments.positional)
  }

  :builtin(builtin) = function.operation else panic("only a built-in takes any number of arguments")
  items = @collect(:tuple, arguments.pieces())

  // `max(*days)` is `max(days)`, which is quick on a long log.
  @terms.apply(
    if builtin is :least | :greatest { function.operation } else { :builtin_of_items(builtin) },
    [items],
  )
}

// `min([year, 2028])` has a cap just as `min(year, 2028)` does.
fn Tracer.capped_items(edit self, table: TermId) -> List<TermId>? {
  if not @terms.holds_clock(table) or @terms.is_guess(table) { return none }
  pieces = @spread(table)
  items = leading(pieces)
  has_cap = items.any(item => @terms.value(item) is some(value) and not value.is_unknown())
  if items.size > 1 and items.size == pieces.size and has_cap { items } else { none }
}

fn Tracer.call_object_function(edit self, span: Span, name: Str, arguments: Arguments) -> TermId? {
  match (name, arguments.positional) {
    ("isinstance", [first, second]) => {
      :library(type_name) = try @object(second) else return none
      @terms.apply(:builtin(:is_a), [first, @terms.constant(:text(type_name))])
    }
    ("map", [first, second]) => {
      outer = @context
      rows = try @enter_rows(span, second)
      @context.route = @context.route else @new_route()  // It ends with this call.
      operands = rows.flat_map(row => [
        row.is_present,
        @call(span, first, Arguments { positional: [row.item] }),
      ])
      @leave_rows(outer)
      @terms.apply(:select, operands)
    }
    ("collections.namedtuple", [_, second]) => {
      words = match try @terms.value(second) {
        :text(names) => names.replace(",", " ").words().map(word => Text(word))
        :collection(names) => names.items.filter_map(item => item.as_text().map(word => Text(word)))
        else => return none
      }

      fields = words.map(word => Field { name: word })
      @add_object(:class(@add_scope(Scope { script: @script(), is_class: true, fields })))
    }
    ("threading.Thread", _) => @new_thread(span, "group target name args kwargs", arguments)
    ("threading.Timer", _) => @new_thread(span, "interval function args kwargs", arguments)
    ("asyncio.to_thread", _) => @start(span, try @hand_on_rest(span, arguments))
    ("dataclasses.field", _) => @add_object(:field(span, arguments))
    ("types.SimpleNamespace", _) => @new_namespace(arguments)
    ("argparse.ArgumentParser", _) => @new_parser(arguments)
    ("vars", [owner]) => @attributes_as_dict(owner)
    ("setattr", [owner, key, value]) if @entry_key(key) is :name(attribute) => @for_each_option(
      owner,
      (edit tracer, one) => {
        tracer.assign_attribute(one, attribute, value)
        null
      },
    )
    ("setattr", [owner, _, _]) => {
      _ = @for_each_option(owner, (edit tracer, one) => {
        tracer.doubt_attributes(one)
        null
      })

      none
    }
    ("getattr", [owner, key, ..]) if @entry_key(key) is :name(attribute) => {
      value = @attribute(owner, attribute)
      if @is_dated(value) { value } else { none }
    }
    ("functools.wraps", _) => @library("functools.update_wrapper")
    ("functools.update_wrapper", [wrapper, ..]) => wrapper
    ("functools.partial", _) => @add_object(:partial(try @hand_on_rest(span, arguments)))
    else => none
  }
}

fn Tracer.read_clock(edit self, name: Str, arguments: Arguments) -> TermId? {
  // A time of None stands for the present.
  given = if arguments.positional == [null] { [] } else { arguments.positional[..] }
  match (name, given) {
    ("datetime.date.today", _) => @terms.today()
    ("time.clock_gettime" | "time.clock_gettime_ns", _)
      if given.size != 1 or @terms.value(given[0]) != dates.wall_clock => none
    ("time.time" | "time.clock_gettime", _) => @apply_to_now(:timestamp, [])
    ("time.time_ns" | "time.clock_gettime_ns", _) => @apply_to_now(:nanoseconds, [])
    ("time.localtime" | "time.gmtime", []) => @apply_to_now(:struct_time, [])
    ("time.asctime" | "time.ctime", []) => @apply_to_now(:c_format, [])
    ("time.strftime", [pattern]) => @apply_to_now(:format, [pattern])
    else => if clock_functions.has(name) { @terms.now() } else { none }
  }
}

fn Tracer.apply_to_now(edit self, function: DateFunction, others: [TermId]) -> TermId {
  now = @terms.now()
  @terms.apply(:date_function(function), [now] + others)
}

// Returns an operand for each parameter. One that's left out is null, and so is a time zone.
fn Tracer.bind(edit self, parameters: Str, arguments: Arguments) -> List<TermId>? {
  names = parameters.words().list()
  if arguments.positional.size > names.size
      or not arguments.keywords.all(((name, _)) => names.has(name)) {
    return none
  }

  // A guess at a table is a guess at all of the call, so what it leaves out stays out.
  given = @distribute(Arguments { ..arguments, is_guess: false }, names.map(name => Receiver {
    name,
    fallback: null,
  }))

  List.filled_by(names.size, at => if names[at] is "tz" | "tzinfo" {
    null
  } else {
    given[at] else null
  })
}
