// Applies the scripts' own decorators. A decorated function or class stays what it was, but its
// calls go to the wrapper. So it's still there to be called where the wrapper can't be followed.
part of tracer

type Decorators {
  decorations: List<Decoration> = [],
  wrappers: Set<Definition> = Set(),  // The functions that decorators have given back.
  unwrappings: List<Unwrapping> = [],
}

// A position in the decorations.
type DecorationId = Size

// `inner` is what the decorator was given, and `wrapper` is what it gave back.
type Decoration { span: Span, inner: TermId, wrapper: TermId, is_called: Bool = false }

// A wrapper's call that's in progress, with the latest call that it has made of its function.
type Unwrapping { inner: TermId, unrolled_loop: Size?, latest: (Arguments, TermId)? = none }

fn Tracer.follow_decorated(edit self, decorator_id: ExpressionId, target: ExpressionId) -> TermId {
  (span, decorator) = (@span(decorator_id), @follow_decorator(decorator_id))
  inner = @follow(target)
  if not @is_own(decorator) { return inner }
  first_handoff = @handoffs.all.size
  wrapper = @call(span, decorator, Arguments { positional: [inner] })
  if wrapper == null or @holder(wrapper) == inner { return inner }

  // What makes a wrapper only gives its function away to ask about it, or to have it wrapped.
  @drop_handoffs(first_handoff, inner, Arguments {})
  if @terms.is_unknown(wrapper) { return inner }
  if not @is_own(wrapper) or @object(wrapper) is some(:class(_)) { return wrapper }

  decoration = @decorators.decorations.size
  decorated = match @object(inner) {
    some(:function(plain)) => {
      closure = Closure { ..plain, decoration }
      if @functions.defined.find_last_where(other => other == plain) is some(at) {
        @functions.defined[at] = closure
      }

      @note_wrapper(wrapper)
      Object.function(closure)
    }
    some(:class(base)) =>
      Object.class(@add_scope(Scope { ..@scopes[base], bases: [base], decoration }))
    else => return wrapper
  }

  @decorators.decorations.push(Decoration { span, inner, wrapper })
  @add_object(decorated)
}

// Another's decorator isn't called, so it isn't given its arguments either.
fn Tracer.follow_decorator(edit self, id: ExpressionId) -> TermId {
  syntax = @syntax()
  :call(call) = syntax.expression(id).form else return @follow(id)
  maker = @follow(call.callee)
  arguments = @follow_arguments(call)
  if @may_be_object(maker, max_choice_depth) { @call(@span(id), maker, arguments) } else { unknown }
}

fn Tracer.is_own(self, term: TermId) -> Bool {
  @may_be_object(term, max_choice_depth) and @object(term) is not some(:library(_))
}

// An instance's `__get__` only binds it, as a method is bound here anyway.
fn Tracer.note_wrapper(edit self, wrapper: TermId) {
  for one in [wrapper] + @options(wrapper).map(option => option.value) {
    for closure in [@closure_of(one), @special_method(one, "__get__")].filter_map(found => found) {
      @decorators.wrappers.add(closure.definition)
    }
  }
}

// The function that a call of this term runs.
fn Tracer.closure_of(self, callee: TermId) -> Closure? {
  if try @object(callee) is :function(closure) | :method(closure, _) { return closure }
  @special_method(callee, "__call__")
}

fn Tracer.special_method(self, instance: TermId, name: Str) -> Closure? {
  :instance(scope) = try @object(instance) else return none
  method = try @store.get(:variable(try @find_owner([scope], name), name))
  if @object(method) is some(:function(closure)) { closure } else { none }
}

fn Tracer.call_decorated(edit self, id: DecorationId, arguments: Arguments) -> TermId {
  Decoration { span, inner, wrapper, .. } = copy @decorators.decorations[id]
  @decorators.decorations[id].is_called = true
  (unknown_steps, first_handoff) = (@tally.failures.unknown_steps, @handoffs.all.size)
  @decorators.unwrappings.push(Unwrapping { inner, unrolled_loop: @context.unrolled_loop })
  result = @call(span, wrapper, arguments)
  some((passed, answer)) = (@decorators.unwrappings.pop()
      else panic("it was pushed above")).latest else {
    // Unknown code in the wrapper is taken to make the call. If there's none, the call does
    // nothing.
    @drop_handoffs(first_handoff, inner, arguments)
    has_unknown_code = @tally.failures.unknown_steps > unknown_steps
    direct = @call_if(if has_unknown_code { yes } else { no }, span, inner, arguments)
    return if @terms.is_unknown(result) { direct } else { result }
  }

  if not @has_lost(arguments, passed) { return @or_answer(result, answer) }
  first_site = @sites.size
  direct = @call_if(unknown, span, inner, arguments)
  for edit site in @sites[first_site..] { site.is_uncertain = true }
  if result == answer { @terms.guess(direct) } else { @or_answer(result, direct) }
}

// Follows a call whose changes to the variables only count if the test is true.
fn Tracer.call_if(edit self, test: TermId, span: Span, callee: TermId, given: Arguments) -> TermId {
  fork = @fork(test)
  result = @call(span, callee, given)
  @merge(test, @rewind(fork), Writes())
  result
}

// A function that's followed with these arguments needn't be followed again for the unknown code
// that it has just been given to, unless only that has the clock for it.
fn Tracer.drop_handoffs(edit self, first: HandoffId, callee: TermId, arguments: Arguments) {
  has_arguments = arguments.all().any(term => not @terms.is_unknown(term))
  for edit handoff in @handoffs.all[first..] {
    is_blank = handoff.arguments.all().all(term => @terms.is_blank(term))
    if handoff.callee == callee and (has_arguments or is_blank) { handoff.progress = :done }
  }
}

// Whether a wrapper has passed on unknown data in place of something that it was given.
fn Tracer.has_lost(self, arguments: Arguments, passed: Arguments) -> Bool {
  known = passed.all().count(term => not @terms.is_unknown(term))
  known < passed.all().size and known < arguments.all().count(term => not @terms.is_unknown(term))
}

// Returns a guess at the function's answer, if unknown data has made its wrapper's result unknown,
// as a cache may, or has put a placeholder beside it.
fn Tracer.or_answer(edit self, result: TermId, answer: TermId) -> TermId {
  if result == answer or @terms.is_unknown(answer) { return result }
  (value, wanted) = (@sample(result), @sample(answer))
  is_lost = match value {
    :unknown => true
    :either(values) => values.filter(one => one.truth() != false) == [wanted]
    :collection(table) => table.items == [Value.unknown]  // `yield from job()`
    else => false
  }

  if is_lost and not wanted.is_unsure() { @terms.guess(answer) } else { result }
}

// Runs `call`, and notes it if it's a wrapper's call of its function. A wrapper's own loop, such as
// one that tries again, doesn't make rows of the function's tests.
fn Tracer.watch_call(
  edit self,
  callee: TermId,
  arguments: Arguments,
  call: fn(edit Tracer) -> TermId,
) -> TermId {
  at = @decorators.unwrappings.find_last_where(one => one.inner == @holder(callee))
    else return call(edit self)
  unrolled_loop =
    replace(edit @context.unrolled_loop, copy @decorators.unwrappings[at].unrolled_loop)
  result = call(edit self)
  @context.unrolled_loop = unrolled_loop
  @decorators.unwrappings[at].latest = (arguments, result)
  result
}
