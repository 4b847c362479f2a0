// Follows calls into the scripts' own functions.
part of tracer

type Closure {
  definition: Definition,
  scope: ScopeId,            // Where it was defined.
  class: ScopeId?,           // The class that it's a method of.
  fallbacks: List<TermId?>,  // Each parameter's default.
}

// A script, and a function's expression in it.
type Definition = (Size, ExpressionId)

fn Tracer.function(self, definition: Definition) -> Function {
  :function(function) = @scripts[definition.0].syntax.expression(definition.1).form
    else panic("a definition is a function's")
  function
}

fn Tracer.define_function(edit self, id: ExpressionId, function: Function) -> TermId {
  fallbacks =
    function.parameters.map(parameter => parameter.fallback.map(fallback => @follow(fallback)))
  here = @scopes[@context.scope]
  closure = Closure {
    definition: (@script(), id),

    // A method doesn't see its class's variables.
    scope: if here.is_class and here.parent is some(parent) { parent } else { @context.scope },
    class: if here.is_class { @context.scope } else { none },
    fallbacks,
  }

  @defined.push(closure)
  @add_object(:function(closure))
}

fn Tracer.add_scope(edit self, take scope: Scope) -> ScopeId {
  @scopes.push(scope)
  @scopes.size - 1
}

// Returns none for a recursive call, which isn't followed.
fn Tracer.call_function(edit self, closure: Closure, arguments: Arguments) -> TermId? {
  if @calls.has(closure.definition) { return none }
  function = @function(closure.definition)
  @entered.add(closure.definition)
  @calls.push(closure.definition)
  outer = @context
  scope = @add_scope(Scope {
    script: closure.definition.0,
    parent: closure.scope,
    is_call: true,
    globals: function.globals,
    nonlocals: function.nonlocals,
  })

  // What led to the call is no part of the function's own conditions.
  @context = Context {
    ..outer,
    scope,
    is_uncertain: outer.is_uncertain and function.name == "<comprehension>",
    path: if function.is_generator { yes } else { none },
  }

  @bind_parameters(function, closure, arguments)
  if closure.class is some(class) and arguments.positional.first() is some(receiver) {
    @assign_variable("super", @add_object(:super(class, receiver)))
  }

  @run_block(function.body)
  @context = outer
  _ = @calls.pop()
  if function.is_generator { return @terms.apply(:select, @scopes[scope].emitted) }
  @store.get(:result(scope)) else unknown
}

// A generator is run to its end at once, and gives a list.
fn Tracer.emit(edit self, item: TermId) -> TermId {
  if @context.path is some(path) { @scopes[@context.scope].emitted.extend([path, item]) }
  unknown
}

fn Tracer.bind_parameters(edit self, function: Function, closure: Closure, arguments: Arguments) {
  for at, parameter in function.parameters {
    by_position = if parameter.is_positional { arguments.positional.get(at) } else { none }
    given = by_position else arguments.keyword(parameter.name)
    fallback = closure.fallbacks[at] else unknown
    value = given else if arguments.is_spread { @terms.guess(fallback) } else { fallback }
    @assign_variable(parameter.name, value)
  }
}

// Follows the functions that nothing was seen to call, such as callbacks, with unknown arguments.
// Those that the scripts do call by name wait till last, in the hope of a call with real arguments.
fn Tracer.enter_uncalled(edit self) {
  called_names = Set.of(@scripts.flat_map(script => script.syntax.called_names()))
  for is_last_round in [false, true] {
    var next = 0
    while next < @defined.size {
      closure = @defined[next]
      next += 1
      if @entered.has(closure.definition) { continue }
      if is_last_round or not called_names.has(@function(closure.definition).name) {
        @enter_alone(closure)
      }
    }
  }
}

fn Tracer.enter_alone(edit self, closure: Closure) {
  @context = Context { scope: closure.scope }
  receiver = @stand_in_receiver(closure)
  if @entered.has(closure.definition) { return }  // It's the constructor, or that has called it.

  fork = @fork(unknown)
  @callback_start = @terms.next_id()
  _ = @call_function(closure, Arguments { positional: receiver, is_spread: true })
  @callback_start = none
  writes = @rewind(fork)
  for slot, _ in writes {
    if slot is :variable(_, name) { @changed_by_callbacks.add(name) }
  }

  @merge(unknown, writes, Writes())
}
