// Follows calls into the scripts' own functions.
part of tracer

type Functions {
  defined: List<Closure> = [],
  calls: List<Frame> = [],  // The calls in progress.
  entered: Set<Definition> = Set(),
  skipped: Set<Definition> = Set(),  // Those with a call that wasn't followed.
  idle_steps: Map<Definition, Int> = Map(),

  // For those that nothing is seen to call.
  entered_alone: Set<Definition> = Set(),
  instances: Map<ScopeId, TermId> = Map(),  // The latest of each class, which stands in for `self`.
  callback_start: TermId? = none,           // The first term that the running callback made.
}

type Closure {
  definition: Definition,
  scope: ScopeId,            // Where it was defined.
  class: ScopeId?,           // The class that it's a method of.
  fallbacks: List<TermId?>,  // Each parameter's default.
  decoration: DecorationId? = none,
}

// A script, and a function's expression in it.
type Definition = (Size, ExpressionId)

// A call that's in progress.
type Frame { definition: Definition, scope: ScopeId, callables: Set<Callable> }

// A function by its definition and the scope that it was made in, or an instance by its scope.
type Callable = (Definition, ScopeId)

fn Tracer.function(self, definition: Definition) -> Function {
  :function(function) = @scripts[definition.0].syntax.expression(definition.1).form
    else panic("a definition is a function's")
  function
}

fn Tracer.define_function(edit self, id: ExpressionId, function: Function) -> TermId {
  fallbacks =
    function.parameters.map(parameter => parameter.fallback.map(fallback => @follow(fallback)))
  here = @scopes[@context.scope]
  closure = Closure {
    definition: (@script(), id),

    // A method doesn't see its class's variables.
    scope: if here.is_class and here.parent is some(parent) { parent } else { @context.scope },
    class: if here.is_class { @context.scope } else { none },
    fallbacks,
  }

  @functions.defined.push(closure)
  @add_object(:function(closure))
}

fn Tracer.add_scope(edit self, take scope: Scope) -> ScopeId {
  @scopes.push(scope)
  @scopes.size - 1
}

// Returns none if the call isn't followed, as a recursive one never is.
fn Tracer.call_function(edit self, closure: Closure, arguments: Arguments) -> TermId? {
  definition = closure.definition
  if @is_recursive(closure, arguments) { return none }
  if closure.decoration is some(id) { return @call_decorated(id, arguments) }
  is_idle = (@functions.idle_steps.get(definition) else 0) > max_idle_steps
    and not @decorators.wrappers.has(definition)
    and not @is_given_a_name(definition, arguments)
    and not @may_make_a_row(arguments)
    and not arguments.all()
      .any(argument => @terms.holds_clock(argument) or @has_stored_dates(argument))
  if is_idle or not @has_steps_left() {
    @functions.skipped.add(definition)
    return none
  }

  (steps, useful_steps) = (@steps, @useful_steps)
  result = @run_function(closure, arguments)
  gives_data = @terms.holds_clock(result) or @is_data(result)
  if @useful_steps == useful_steps and not gives_data {
    @functions.idle_steps.get_or_insert(definition, 0) += @steps - steps
  }

  result
}

// One wrapper may run inside another with the same definition, since it has another function to
// call. But a function that makes new ones for itself would never come to an end.
fn Tracer.is_recursive(self, closure: Closure, arguments: Arguments) -> Bool {
  if not @functions.calls.any(frame => frame.definition == closure.definition) { return false }
  frames = @functions.calls.filter(frame => frame.definition == closure.definition)
  callables = @callables(closure, arguments)
  frames.any(frame => frame.callables == callables)
    or (frames.size > 1 and callables.any(((_, scope)) => scope >= frames[1].scope))
}

// The function that's called, and those that it's given.
fn Tracer.callables(self, closure: Closure, arguments: Arguments) -> Set<Callable> {
  var found = Set.of([(closure.definition, closure.scope)])
  for argument in arguments.all() {
    given = @closure_of(argument) else continue
    found.add(
      (
        given.definition,
        if @object(argument) is some(:instance(scope)) { scope } else { given.scope },
      )
    )
  }

  found
}

// Whether a term is known, and could be a date, a part of one or a table of them, or a path to one.
fn Tracer.is_data(self, term: TermId) -> Bool {
  not @terms.get(term).is_uncertain and @terms.value(term) is some(value) and could_be_dated(value)
}

fn Tracer.is_dated(self, term: TermId) -> Bool {
  if @terms.is_renewed(term) { return true }
  @terms.value(term)?.is_dated() else (not @terms.is_unknown(term))
}

fn could_be_dated(value: Value) -> Bool {
  match value {
    :int(_) | :date(_) | :datetime(_) | :kept(_) | :path(_) => true
    :text(text) => text.bytes.any(byte => byte.is_digit())
    :collection(table) => table.items.last() is some(item) and could_be_dated(item)
    else => false
  }
}

fn Tracer.run_function(edit self, closure: Closure, arguments: Arguments) -> TermId {
  function = @function(closure.definition)
  @functions.entered.add(closure.definition)
  outer = @context
  scope = @add_scope(Scope {
    script: closure.definition.0,
    parent: closure.scope,
    is_call: true,
    globals: function.globals,
    nonlocals: function.nonlocals,
  })

  @functions.calls.push(Frame {
    definition: closure.definition,
    scope,
    callables: @callables(closure, arguments),
  })

  // What led to the call is no part of the function's own conditions.
  @context = Context {
    ..outer,
    scope,
    is_uncertain: outer.is_uncertain and function.name == "<comprehension>",
    path: if function.is_generator { yes } else { none },
  }

  @bind_parameters(function, closure, arguments)
  if closure.class is some(class) and arguments.positional.first() is some(receiver) {
    @assign_variable("super", @add_object(:super(class, receiver)))
  }

  measured = @terms.elapsed_time_count
  @run_block(function.body)
  if @exit(:raises) != no { @count_raise(is_sure: @exit(:raises) == yes) }
  @context = outer
  _ = @functions.calls.pop()
  if function.is_generator {
    has_elapsed_time = @terms.elapsed_time_count > measured
    return @generated(copy @scopes[scope].emitted, has_elapsed_time)
  }

  @store.get(:result(scope)) else unknown
}

// A log that's pruned by the time since each entry may have any of its times left.
fn Tracer.generated(edit self, emitted: [TermId], has_elapsed_time: Bool) -> TermId {
  items = emitted.chunks(2).map(entry => entry[1])
  is_pruned = has_elapsed_time
    and emitted.chunks(2).any(entry => entry[0] == unknown and @terms.holds_time(entry[1]))
  if not is_pruned { return @filtered(@terms.apply(:select, emitted), emitted) }
  @terms.guess(@collect(:list, items.map(item => Piece.one(item))))
}

// A generator is run to its end at once, and gives a list.
fn Tracer.emit(edit self, item: TermId) -> TermId {
  if @thrown is not none { return unknown }
  if @context.path is some(path) { @scopes[@context.scope].emitted.extend([path, item]) }
  unknown
}

fn Tracer.bind_parameters(edit self, function: Function, closure: Closure, arguments: Arguments) {
  parameters = List.filled_by(function.parameters.size, at => {
    Parameter { name, passing, .. } = function.parameters[at]
    Receiver { name, passing, fallback: closure.fallbacks[at] }
  })

  for at, value in @distribute(arguments, parameters) {
    @assign_variable(parameters[at].name, value else unknown)
  }
}

// Follows the functions that nothing was seen to call, such as callbacks, with unknown arguments.
// Those that the scripts do call by name wait till last, in the hope of a call with real arguments.
fn Tracer.enter_uncalled(edit self) {
  var called_names = Set.of(@scripts.flat_map(script => script.syntax.called_names()))
  called_names.extend(@handoffs.all.filter_map(handoff => @function_name(handoff.callee)))
  called_names.add_all(@earlier.handed_on)
  @enter_each(name => not called_names.has(name))
  loop {
    (before, resumed) = (@functions.entered_alone.size, @handoffs.resumed.size)
    @resume_handoffs()
    if @handoffs.resumed.size > resumed { continue }
    @enter_each(_ => true)
    if @functions.entered_alone.size == before { return }
  }
}

// A call that was skipped may have led somewhere new, so its function counts as uncalled too. A
// wrapper is left to the functions that it wraps.
fn Tracer.is_uncalled(self, closure: Closure) -> Bool {
  definition = closure.definition
  is_called = if closure.decoration is some(id) {
    @decorators.decorations[id].is_called
  } else {
    @functions.entered.has(definition) or @decorators.wrappers.has(definition)
  }

  not is_called or @functions.skipped.has(definition)
}

fn Tracer.enter_each(edit self, is_wanted: fn(Str) -> Bool) {
  var next = 0
  while next < @functions.defined.size {
    closure = @functions.defined[next]
    next += 1
    definition = closure.definition
    is_due = @is_uncalled(closure) and not @functions.entered_alone.has(definition)
    if is_due and is_wanted(@function(definition).name) { @enter_alone(closure) }
  }
}

fn Tracer.enter_alone(edit self, closure: Closure) {
  @context = Context { scope: closure.scope }
  @steps = 0
  @functions.entered_alone.add(closure.definition)
  receiver = @stand_in_receiver(closure)

  // It may be the constructor, or one that the constructor has just called.
  if not @is_uncalled(closure) { return }

  @run_callback(tracer => {
    _ = if closure.decoration is some(id) {
      tracer.call_decorated(id, Arguments.unknown(receiver))
    } else {
      tracer.run_function(closure, Arguments.unknown(receiver))
    }
  })
}

fn Tracer.run_callback(edit self, callback: fn(edit Tracer)) {
  fork = @fork(unknown)
  @functions.callback_start = @terms.next_id()
  callback(edit self)
  @functions.callback_start = none
  writes = @rewind(fork)
  for slot, written in writes {
    if slot.name() is some(name) { @note_changed(name, @store.get(slot) else null, written) }
  }

  @merge(unknown, writes, Writes())
}
