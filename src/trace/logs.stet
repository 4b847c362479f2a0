// Remembers which tables the scripts put the time into. A timeout is often tested before the time
// is kept, by a loop's first turn or by a callback, so this is only known in time for a second run.
part of tracer

// A table by its script and its name, and the key if that's a fixed text.
type Log { script: Size, name: Text, key: Text? = none }

fn Tracer.log(self, owner: ExpressionId, key: TermId) -> Log? {
  syntax = @syntax()
  var form = syntax.expression(owner).form
  if form is :subscript(_, inner) { form = syntax.expression(inner).form }
  (:variable(name) | :attribute(_, name) | :string(name)) = form else return none
  Log {
    script: @script(),
    name,
    key: if @terms.value(key) is some(:text(text)) { text } else { none },
  }
}

// `owner` is the expression that gave the table.
fn Tracer.note_stored(edit self, owner: ExpressionId, key: TermId, value: TermId) {
  if @terms.is_time(value) and @log(owner, key) is some(log) { @found.logs.add(log) }
}

// Notes what a method such as `append` or `update` is given.
fn Tracer.note_added(edit self, owner: ExpressionId, arguments: Arguments) {
  if arguments.positional.last() is some(item) {
    @note_stored(owner, arguments.positional[0], item)
  }

  for (name, value) in arguments.keywords {
    @note_stored(owner, @terms.constant(:text(name)), value)
  }
}

// Returns the value that a lookup gave, or a past reading if it's unknown and only the time goes
// there.
fn Tracer.or_past(
  edit self,
  value: TermId,
  owner: ExpressionId,
  table: TermId,
  key: TermId,
) -> TermId {
  if not @terms.is_unknown(value) or @earlier.logs.is_empty() { return value }
  log = @log(owner, key) else return value
  some(:collection(contents)) = @terms.value(table) else return value
  is_log = @earlier.logs.has(log) or @earlier.logs.has(Log { ..log, key: none })
  has_unknown_data = match lookups.search(:collection(contents), @terms.value(key) else :unknown) {
    :found(at) => contents.entries()[at] is :unknown
    :missing | :unsure => contents.entries().has(:unknown)
  }

  if is_log and not has_unknown_data { @terms.past(unknown) } else { value }
}

// Returns a guess at what callbacks have made of a variable. An empty log holds past readings.
fn Tracer.unsettled_value(edit self, name: Str, value: TermId) -> TermId {
  if @terms.value(value) is some(:collection(table))
      and table.items.is_empty()
      and @earlier.logs.has(Log { script: @script(), name }) {
    past = @terms.keep(@terms.past(unknown))
    first = if table.kind == :dict { unknown } else { past }
    return @terms.guess(@terms.apply(:build(table.kind), [first, past]))
  }

  @renewed_by_callbacks(name, value) else @terms.guess(value)
}
