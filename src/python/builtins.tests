type Argument =
  | number(Int)
  | fraction(F64)
  | text(Text)
  | table(Kind, List<Argument>)
  | nothing
  | unknown

fn Argument.value(self) -> Value {
  match self {
    :number(number) => :int(number)
    :fraction(number) => :float(number)
    :text(text) => :text(text)
    :table(:dict, keys) => {
      var dict = Collection.new(:dict)
      for key in keys { dict.put(key.value(), key.value()) }
      dict.into_value()
    }
    :table(kind, items) => collect(kind, items.map(item => item.value()))
    :nothing => :null
    :unknown => :unknown
  }
}

test "no arguments make a function panic" (arguments: List<Argument>) {
  for builtin in Builtin.all {
    var values = arguments.map(argument => argument.value())
    if builtin.parameters != "*" {
      count = builtin.parameters.words().count()
      values.truncate(count)
      values.grow_to(count, :null)
    }

    _ = call(builtin, values)
  }
}

fn texts_from(
  builtin: Builtin,
  text: Str,
  first: Value = :null,
  second: Value = :null,
) -> List<Text> {
  result = call(builtin, [:text(text), first, second]) else panic("it's modeled")
  (items_of(result) else [result]).map(item => Text(item.as_text() else panic("it's text")))
}

test "text is split as Python splits it" {
  expect texts_from(:split, " a\u{a0}b  c ") == ["a", "b", "c"]
  expect texts_from(:split, " a b  c ", second: :int(1)) == ["a", "b  c "]
  expect texts_from(:split, "a,,b,", :text(",")) == ["a", "", "b", ""]
  expect texts_from(:split, "a,,b,", :text(","), :int(1)) == ["a", ",b,"]
  expect texts_from(:split_end, "é, b, c", :text(", "), :int(1)) == ["é, b", "c"]
  expect texts_from(:split_lines, "a\r\n\nb\rc\n") == ["a", "", "b", "c"]
  expect texts_from(:partition, "a=b=c", :text("=")) == ["a", "=", "b=c"]
  expect texts_from(:partition, "a", :text("=")) == ["a", "", ""]
}

test "text is stripped as Python strips it" {
  expect texts_from(:strip, "\u{a0}é a\r\n") == ["é a"]
  expect texts_from(:strip_end, " a \n", :text("\n")) == [" a "]
  expect texts_from(:strip_start, "é# a#", :text("#é ")) == ["a#"]
  expect texts_from(each(:strip, :strip_start, :strip_end), " \n") == [""]
}

test "text is tested for how it begins" {
  prefixes = collect(:tuple, [:text("#"), :text(";")])
  expect call(:starts_with, [:text("; a"), prefixes]) == :bool(true)
  expect call(:starts_with, [:text("a;"), prefixes]) == :bool(false)
  expect lookups.subscript(:text("é#"), :int(1)) == :text("#")
  expect lookups.subscript(:text(""), :int(0)) == :unknown
  expect lookups.slice(:text("é2027 café"), :int(1), :int(5)) == :text("2027")
  expect call(:is_digits, [:text(each("", "#2"))]) == :bool(false)
  expect call(:is_digits, [:text("20")]) == :bool(true)
}

test "no text makes a reader panic, and a file's lines make up its text" (text: Text, other: Text) {
  for builtin in Builtin.all { _ = call(builtin, [:text(text), :text(other), :null, :null]) }
  lines = items_of(texts.file_lines(text, keeps_ends: true)).map(items => copy items) else []
  expect (texts_of(lines) else []).join("") == text
  _ = call(:csv_rows, [collect(:list, lines), :text(","), :null, :null])
}
