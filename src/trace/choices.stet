// Follows a function or an object that a branch or a table picks, by taking each in turn.
part of tracer

// What a term may be, and the test for whether it is.
type Option { test: TermId, value: TermId }

// Returns nothing unless a term is picked from several, and a script's own object is among them.
fn Tracer.options(edit self, term: TermId) -> List<Option> {
  if @may_be_object(term, max_choice_depth) { @choices_in(term) } else { [] }
}

fn Tracer.choices_in(edit self, term: TermId) -> List<Option> {
  match copy @terms.get(term).form {
    :constant(:either(values)) =>
      values.map(value => Option { test: unknown, value: @as_term(value) })
    :applied(:identity, [value]) => [Option { test: unknown, value }]
    :applied(:choice, [test, first, second]) => [
      Option { test, value: first },
      Option { test: @terms.negate(test), value: second },
    ]
    :applied(:subscript, [table, key]) if @terms.value(table) is some(:collection(contents)) =>
      List.filled_by(contents.items.size, at => {
        wanted = @terms.constant(if contents.kind == :dict { contents.items[at] } else { :int(at) })
        Option {
          test: @terms.apply(:compare(:equal), [key, wanted]),
          value: @as_term(contents.entries()[at]),
        }
      })
    else => []
  }
}

// Each branch that sets a variable adds a choice, and searching them all would be slow.
const max_choice_depth = 8

fn Tracer.may_be_object(self, term: TermId, depth: Int) -> Bool {
  match @terms.get(term).form {
    :constant(value) => value.alternatives().any(one => one is :object(_))
    :applied(:identity, [value]) => depth > 0 and @may_be_object(value, depth - 1)
    :applied(:choice, operands) =>
      depth > 0 and operands[1..].any(side => @may_be_object(side, depth - 1))
    :applied(:subscript, [table, _]) => @terms.value(table) is some(:collection(contents))
      and contents.entries().any(one => one is :object(_))
    else => false
  }
}

fn Tracer.as_term(edit self, value: Value) -> TermId {
  if value is :object(number) { @object_terms[number] } else { @terms.constant(value) }
}

// Calls `follow_one` with each value that a term may have, and returns the result that goes with
// it.
fn Tracer.for_each_option(
  edit self,
  term: TermId,
  follow_one: fn(edit Tracer, TermId) -> TermId,
) -> TermId {
  result = @follow_options(term, follow_one)
  if @may_be_replaced(term) { @doubted(result) } else { result }
}

fn Tracer.follow_options(
  edit self,
  term: TermId,
  follow_one: fn(edit Tracer, TermId) -> TermId,
) -> TermId {
  if @object(term) is not none { return follow_one(edit self, term) }
  options = @options(term)
  if options.is_empty() or not @take_step() { return follow_one(edit self, term) }

  // If a table has none of its options, the lookup raises, as does whatever is asked of it.
  var whole: TermId? = none
  if @terms.get(term).form is :applied(:subscript, _) {
    whole = @terms.apply(:builtin(:length), [term])
  }

  for option in options {
    if option.value == null { continue }  // A script that works doesn't use None.
    first_site = @sites.size
    var result = unknown
    @branch(option.test, (edit tracer, is_picked) => {
      if is_picked { result = tracer.for_each_option(option.value, follow_one) }
    })

    if @terms.get(option.test).is_uncertain {
      for edit site in @sites[first_site..] { site.is_uncertain = true }
    }

    whole = if whole is some(others) { @terms.choose(option.test, result, others) } else { result }
  }

  whole else unknown
}

// Calls a method such as `__call__`, if this is an instance that has it.
fn Tracer.call_special(
  edit self,
  span: Span,
  owner: TermId,
  name: Str,
  arguments: Arguments,
) -> TermId? {
  :instance(scope) = try @object(owner) else return none
  method = try @member(owner, [scope], name)
  if @object(method) is some(:method(_, _)) { @call(span, method, arguments) } else { none }
}

// `with manager as name`
fn Tracer.enter_manager(edit self, span: Span, manager: TermId) -> TermId {
  if @files.streams.has(manager) { return manager }
  @for_each_option(manager, (edit tracer, one) => {
    tracer.call_special(span, one, "__enter__", Arguments {})
      else tracer.call_special(span, one, "__aenter__", Arguments {})
      else tracer.terms.opaque([one])
  })
}

// `owner[key]` or `key in owner`, if the owner is or may be an instance.
fn Tracer.ask_instance(edit self, span: Span, owner: TermId, method: Str, key: TermId) -> TermId? {
  if not @may_be_object(owner, max_choice_depth) { return none }
  var is_answered = false
  answer = @for_each_option(owner, (edit tracer, one) => {
    result =
      tracer.call_special(span, one, method, Arguments { positional: [key] }) else return unknown
    is_answered = true
    result
  })

  if is_answered { answer } else { none }
}
