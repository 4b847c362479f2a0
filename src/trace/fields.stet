// Follows the fields of dataclasses and named tuples.
part of tracer

type Field {
  name: Text,
  passing: Passing? = :either,  // It's none if the constructor doesn't take the field.
  factory: (Span, TermId)? = none,
}

// A field that a base class has too keeps its position.
fn Tracer.define_fields(edit self, scope: ScopeId, class: Class) {
  inherited = @scopes[scope].bases.flat_map(base => @scopes[base].fields)
  var fields = Map<Text, Field>()
  for field in inherited { fields[field.name] = field }
  for field in class.fields { fields[field.name] = @define_field(scope, field) }
  @scopes[scope].fields = fields.values()
  if class.gets_init and @store.get(:variable(scope, "__init__")) is none {
    @write(:variable(scope, "__init__"), @add_object(:initializer(scope, none)))
  }
}

// As in Python, the default in a `field(...)` takes its place in the class.
fn Tracer.define_field(edit self, scope: ScopeId, declared: syntax.Field) -> Field {
  slot = Slot.variable(scope, declared.name)
  field = Field {
    name: declared.name,
    passing: if declared.is_keyword_only { :keyword } else { :either },
  }

  some(:field(span, options)) = @object(@store.get(slot) else return field) else return field
  @write(slot, options.keyword("default") else unknown)
  Field {
    name: field.name,
    factory: options.keyword("default_factory").map(factory => (span, factory)),
    passing: match options.keyword("kw_only") {
      _ if options.keyword("init") == no => none
      some(is_keyword_only) => if is_keyword_only == yes { :keyword } else { :either }
      none => field.passing
    },
  }
}

// Does what the constructor of a dataclass or a NamedTuple does. The first argument is `self`.
fn Tracer.assign_fields(edit self, class: ScopeId, arguments: Arguments) {
  instance = arguments.positional.first() else return
  some(:instance(scope)) = @object(instance) else return
  var receivers: List<Receiver> = [Receiver { name: "self", passing: :position, fallback: none }]
  for field in @scopes[class].fields.sorted_by(field => field.passing != :either) {
    is_passed = arguments.keyword(field.name) is not none
      or (field.passing == :either and receivers.size < arguments.positional.size)
    if not is_passed and field.factory is some((span, factory)) {
      @write(:variable(scope, field.name), @call(span, factory, Arguments {}))
    }

    // A default stays where it is, unless something that's spread may replace it.
    receivers.push(Receiver {
      name: field.name,
      passing: field.passing else continue,
      fallback: if arguments.may_have_more() {
        @member(instance, [scope], field.name)
      } else {
        none
      },
    })
  }

  for at, given in @distribute(arguments, receivers) {
    if at > 0 and given is some(value) { @write(:variable(scope, receivers[at].name), value) }
  }
}
