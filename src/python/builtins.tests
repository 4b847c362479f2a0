type Argument =
  | number(Int)
  | fraction(F64)
  | text(Text)
  | table(Kind, List<Argument>)
  | nothing
  | unknown

fn Argument.value(self) -> Value {
  match self {
    :number(number) => :int(number)
    :fraction(number) => :float(number)
    :text(text) => :text(text)
    :table(:dict, keys) => {
      var dict = Collection.new(:dict)
      for key in keys { dict.put(key.value(), key.value()) }
      dict.into_value()
    }
    :table(kind, items) => collect(kind, items.map(item => item.value()))
    :nothing => :null
    :unknown => :unknown
  }
}

test "no arguments make a function panic" (arguments: List<Argument>) {
  for builtin in Builtin.all {
    var values = arguments.map(argument => argument.value())
    if builtin.parameters != "*" {
      count = builtin.parameters.words().count()
      values.truncate(count)
      values.grow_to(count, :null)
    }

    _ = call(builtin, values)
  }
}
