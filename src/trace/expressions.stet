// Turns expressions into terms.
part of tracer

fn Tracer.follow(edit self, id: ExpressionId) -> TermId {
  if @thrown is not none { return unknown }
  syntax = @syntax()
  expression = syntax.expression(id)
  span = expression.span
  @steps += 1
  result = match expression.form {
    :null => null
    :truth(truth) => @terms.constant(:bool(truth))
    :integer(number) => @terms.constant(:int(number))
    :real(number) => @terms.constant(:float(number))
    :string(text) => @terms.constant(:text(text))
    :variable(name) => @variable(name)
    :named(name, source) => {
      value = @follow(source)
      @assign_variable(name, value)
      value
    }
    :attribute(owner, name) =>
      @for_each_option(@follow(owner), (edit tracer, one) => tracer.attribute(one, name))
    :subscript(owner, key_id) => {
      (table, key) = (@follow(owner), @follow(key_id))
      @watch_cell(table, key)
      @ask_instance(span, table, "__getitem__", key)
        else @own_place(table, key)
        else @or_past(@follow_subscript(span, table, key), owner, table, key)
    }
    :slice(container, start, stop) => @apply(:slice, [container, start, stop])
    :call(call) => {
      outer = replace(edit @context.is_printing, @is_printing(call))
      value = @follow_call(span, call)
      @context.is_printing = outer
      value
    }
    :calculate(operator, left, right) =>
      @follow_calculation(operator, @follow(left), @follow(right))
    :compare(left, links) => @follow_comparison(span, left, links)
    :negation(operand) => @follow_negation(span, operand)
    :conjunction(operands) => @follow_junction(span, :conjunction, operands)
    :disjunction(operands) => @follow_junction(span, :disjunction, operands)
    :choice(test, if_true, if_false) => @follow_choice(test, if_true, if_false)
    :convert(kind, source) => @apply(:builtin(builtins.conversion_to(kind)), [source])
    :spread(kind, source) => @as_table(kind, @follow(source))
    :formatted(source, spec) =>
      @terms.apply(:builtin(:format), [@follow(source), @terms.constant(:text(spec))])
    :display(kind, items) => @follow_display(kind, @follow_each(items))
    :function(function) => @define_function(id, function)
    :module(name, dots) => @import_module(name, dots)
    :entered(source) => {
      manager = @follow(source)
      @made_from([manager], @enter_manager(span, manager))
    }
    :length(subject) => @length(@follow(subject))
    :emit(item) => @emit(@follow(item))
    :other(inner) => @terms.opaque(@follow_each(inner))
    :new_class(class) => @define_class(class)
    :decorated(decorator, target) => @follow_decorated(decorator, target)
  }

  if @thrown is not none { return unknown }
  @count_expression(expression.form, result)
  result
}

fn Tracer.follow_each(edit self, ids: [ExpressionId]) -> List<TermId> { ids.map(id => @follow(id)) }

fn Tracer.apply(edit self, operation: Operation, operands: [ExpressionId]) -> TermId {
  values = @follow_each(operands)
  @terms.apply(operation, values)
}

fn Tracer.follow_display(edit self, kind: Kind, take items: List<TermId>) -> TermId {
  if kind == :tuple and not items.is_empty() and items.all(item => @terms.is_renewed(item)) {
    return @terms.apply_to_unknown(:build(kind), items)  // `(last.year, last.month)`
  }

  table = @terms.apply(:build(kind), items)
  @note_items_inside(table, kind, items)
  @displayed(table, kind, items)
}

// Remembers the terms that a table was made of, since its value has lost those of unknown data.
fn Tracer.displayed(edit self, table: TermId, kind: Kind, take items: List<TermId>) -> TermId {
  if items.any(item => @terms.get(item).is_uncertain) {
    @tables.displays[table] = Display { kind, items }
  }

  table
}

// A chain such as `first <= today <= last` is one condition.
fn Tracer.follow_comparison(
  edit self,
  span: Span,
  first: ExpressionId,
  links: [Comparison],
) -> TermId {
  var left = @follow(first), whole: TermId? = none
  for link in links {
    operand = @follow(link.right)
    right = if link.comparator == :within { @unread(operand) } else { operand }
    if links.size == 1
        and link.comparator == :within
        and @ask_instance(span, right, "__contains__", left) is some(has) {
      return if link.is_negated { @negate_in_place(has) } else { has }
    }

    if links.size == 1 and link.comparator == :within and @terms.can_vary(left) {
      return @follow_membership(span, left, right, link.is_negated)
    }

    holds = @compare(link, left, right)
    if link.comparator == :within {
      @follow_cases(left, (edit tracer, case) => {
        _ = tracer.follow_membership(span, case, right, link.is_negated)
      })
    } else {
      @follow_cases(holds, (edit tracer, case) => tracer.add_site(span, :condition([]), case))
    }

    whole = if whole is some(earlier) {
      @terms.apply(:conjunction, [earlier, holds])
    } else {
      holds
    }

    left = right
  }

  result = whole else panic("a comparison has an operator")
  @add_site(span, :condition([]), result)
  result
}

fn Tracer.compare(edit self, link: Comparison, left: TermId, right: TermId) -> TermId {
  is_stored = link.comparator == :within
    and @entry_key(left) is :name(name)
    and @stored(right, :name(name)) is not none
  compared = if is_stored { yes } else { @terms.apply(:compare(link.comparator), [left, right]) }
  holds = waits.or_capped(edit @terms, compared, @horizon)
  if link.is_negated { @terms.apply(:negation, [holds]) } else { holds }
}

fn Tracer.attribute(edit self, owner: TermId, name: Str) -> TermId {
  found = match @object(owner) {
    some(:class(scope) | :instance(scope)) => @member(owner, [scope], name) else unknown
    some(:super(class, receiver)) => @member(receiver, @scopes[class].bases, name) else unknown
    some(:module(module)) => @module_member(module, name)
    some(:library(prefix)) => @library("{prefix}.{name}")
    some(:function(Closure { decoration: some(id), .. })) =>
      @attribute(@decorators.decorations[id].wrapper, name)
    some(_) => unknown
    none => @ask_path(owner, ".{name}", [])
      else @call_library(".{name}", Arguments { positional: [owner] })
      else unknown
  }

  value = @read_entry(owner, :attribute(name), found)
  prefix = copy @files.dotted_names.get(owner) else return value
  @called(value, "{prefix}.{name}")
}

fn Tracer.follow_call(edit self, span: Span, call: Call) -> TermId {
  syntax = @syntax()
  :attribute(owner, name) = syntax.expression(call.callee).form else {
    callee = @follow(call.callee)
    return @call(span, callee, @follow_arguments(call))
  }

  receiver = @follow(owner)
  arguments = @follow_arguments(call)
  if @thrown is not none { return unknown }
  @for_each_option(
    receiver,
    (edit tracer, one) => tracer.made_from(
      [one],
      tracer.call_on(span, owner, one, name, arguments),
    ),
  )
}

// `owner` is the expression that gave the receiver.
fn Tracer.call_on(
  edit self,
  span: Span,
  owner: ExpressionId,
  receiver: TermId,
  name: Str,
  arguments: Arguments,
) -> TermId {
  if @call_parser_method(span, receiver, name, arguments) is some(result) { return result }
  if @object(receiver) is not none or @stored(receiver, :attribute(name)) is not none {
    return @call_thread_method(span, receiver, name)
      else @call(span, @attribute(receiver, name), arguments)
  }

  if @call_file_method(span, receiver, name, arguments) is some(result) { return result }
  result = @change_by_method(span, owner, receiver, name, arguments)
    else @call_method(span, receiver, name, arguments)
  if name is not ("get" | "pop" | "setdefault") { return result }
  @or_past(result, owner, receiver, arguments.positional.first() else unknown)
}

// Calls a method of something that isn't one of the scripts' own objects.
fn Tracer.call_method(
  edit self,
  span: Span,
  receiver: TermId,
  name: Str,
  arguments: Arguments,
) -> TermId {
  if name == "get" and @bind("key default", arguments) is some([key, fallback]) {
    return @follow_get(span, receiver, key, fallback)
  }

  if name == "getenv" and @bind("key default", arguments) is some([_, fallback]) {
    return @terms.guess(fallback)
  }

  if name == "submit" and @submit(span, arguments) is some(future) { return future }
  if @call_watched(span, ".{name}()", arguments.after(receiver)) is some(result) { return result }
  @forget_flags(receiver)
  result = @call_unknown(span, arguments)

  // A method that isn't modeled may still give the date, unless it's about the time zone.
  is_reading = @terms.can_vary(receiver) and not @terms.is_unknown(receiver)
  if is_reading and name is not ("dst" | "tzname" | "utcoffset") {
    @terms.opaque([receiver, result])
  } else {
    result
  }
}

fn Tracer.call_watched(edit self, span: Span, name: Str, arguments: Arguments) -> TermId? {
  result = try @call_library(name, @with_unread(arguments))
  @watch_calculation(span, result)
  result
}

fn Tracer.call(edit self, span: Span, callee: TermId, arguments: Arguments) -> TermId {
  if @thrown is not none { return unknown }
  route = @context.route
  @context.route = @route_through(span)
  result = @for_each_option(callee, (edit tracer, one) => {
    tracer.watch_call(one, arguments, caller => caller.call_one(span, one, arguments))
  })

  @context.route = route
  result
}

fn Tracer.call_one(edit self, span: Span, callee: TermId, arguments: Arguments) -> TermId {
  result = match @object(callee) {
    some(:function(closure)) => @call_function(closure, arguments)
    some(:method(closure, receiver)) => @call_function(closure, arguments.after(receiver))
    some(:class(scope)) if @scopes[scope].decoration is some(id) => @call_decorated(id, arguments)
    some(:class(scope)) => @instantiate(scope, arguments)
    some(:super(_, _)) => callee
    some(:partial(id)) => @call_handoff(span, id, arguments)
    some(:library(name)) => @call_with_stream(name, arguments)
      else @call_object_function(span, name, arguments)
      else @call_watched(span, name, arguments)
    some(:initializer(class, receiver)) => {
      @assign_fields(
        class,
        if receiver is some(bound) { arguments.after(bound) } else { arguments },
      )
      null
    }
    some(:instance(_)) => @call_special(span, callee, "__call__", arguments)
    some(:module(_) | :namespace | :field(_, _) | :thread(_) | :future(_, _)) => none
    none => if copy @files.dotted_names.get(callee) is some(name) {
      @call_file_function(span, name, arguments)
    } else {
      none
    }
  }

  result else @call_unknown(span, arguments)
}

fn Tracer.call_unknown(edit self, span: Span, arguments: Arguments) -> TermId {
  for argument in arguments.all() { @forget_flags(argument) }
  @give_away(span, arguments)
  @terms.opaque(arguments.all().map(argument => @terms.last_kept(argument) else argument))
}
