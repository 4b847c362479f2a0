// Follows classes and their instances. Each keeps its attributes in a scope of its own.
part of tracer

fn Tracer.define_class(edit self, class: Class) -> TermId {
  bases = @follow_each(class.bases)
    .filter_map(base => if @object(base) is some(:class(scope)) { scope } else { none })
  outer = @context
  scope = @add_scope(Scope { script: @script(), parent: outer.scope, is_class: true, bases })
  @context.scope = scope
  @run_block(class.body)
  @define_fields(scope, class)
  @context = outer
  @add_object(:class(scope))
}

// Returns the scope that has an attribute: the first of these or of their base classes.
fn Tracer.find_owner(self, scopes: [ScopeId], name: Str) -> ScopeId? {
  for scope in scopes {
    if @store.get(:variable(scope, name)) is not none { return scope }
    if @find_owner(@scopes[scope].bases, name) is some(base) { return base }
  }

  none
}

// Reads an attribute of a class or an instance, and binds a method to it.
fn Tracer.member(edit self, receiver: TermId, scopes: [ScopeId], name: Str) -> TermId? {
  owner = try @find_owner(scopes, name)
  value = @latest(try @store.get(:variable(owner, name)))
  if @object(value) is some(:initializer(class, _)) and @object(receiver) is some(:instance(_)) {
    return @add_object(:initializer(class, receiver))
  }

  some(:function(closure)) = @object(value) else return value
  if not @scopes[owner].is_class { return value }
  match (@function(closure.definition).binding, @object(receiver)) {
    (:plain, some(:instance(_))) | (:class_method, some(:class(_))) =>
      @add_object(:method(closure, receiver))
    (:class_method, some(:instance(scope))) =>
      @add_object(:method(closure, @add_object(:class(@scopes[scope].bases[0]))))
    (:property, some(:instance(_))) => @call_function(closure, Arguments { positional: [receiver] })
    else => value
  }
}

fn Tracer.instantiate(edit self, class: ScopeId, arguments: Arguments) -> TermId {
  scope = @add_scope(Scope { script: @scopes[class].script, bases: [class] })
  instance = @add_object(:instance(scope))
  @functions.instances[class] = instance
  if @find_owner([class], "__init__") is none { @assign_fields(class, arguments.after(instance)) }
  for name in ["__init__", "__post_init__"] {
    given = (if name == "__init__" { arguments } else { Arguments {} }).after(instance)
    match @object(@member(instance, [class], name) else continue) {
      some(:method(closure, _)) => _ = @call_function(closure, given)
      some(:initializer(owner, _)) => @assign_fields(owner, given)
      else => {}
    }
  }

  instance
}

// Returns the first argument for a method that nothing calls. It's an instance that the scripts
// made, if they made any.
fn Tracer.stand_in_receiver(edit self, closure: Closure) -> List<TermId> {
  class = closure.class else return []
  match @function(closure.definition).binding {
    :static_method => []
    :class_method => [@add_object(:class(class))]
    :plain | :property => [
      @functions.instances.get(class) else @instantiate(class, Arguments.unknown([])),
    ]
  }
}
