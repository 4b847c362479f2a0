// Turns values into text, as a script does to build a table's key.
import printf
import ./dates
import ./value { Value }

// A date needs nothing near this wide, and a script mustn't be able to fill the memory.
const max_width = 1000

// Python's `str`.
pub fn to_text(value: Value) -> Text? {
  match value {
    :text(text) => text
    :int(number) => "{number}"
    else => dates.iso_text(value, " ")
  }
}

// Python's `format`. For a number it knows only such forms as "d", "02" and "04d".
pub fn format(value: Value, spec: Str) -> Text? {
  if spec.is_empty() { return to_text(value) }
  :int(_) = value else return dates.strftime(value, spec)
  width = spec.trim_suffix("d")
  if width.bytes.all(byte => byte.is_digit()) { percent_format("%{width}d", value) } else { none }
}

// `pattern % values`
pub fn percent_format(pattern: Str, values: Value) -> Text? {
  items = if values is :collection(tuple) { tuple.items } else { [values] }
  texts = items.map(to_text)
  var arguments = List<printf.Arg>()
  for at, item in items {
    arguments.push(
      if item is :int(number) and not pattern.contains("%s") {
        :int(number)
      } else {
        :text(try texts[at])
      }
    )
  }

  printf.format(pattern, arguments, max_width) catch _ { return none }
}

// `pattern.format(values)`, for fields that have no name or number.
pub fn fill_fields(pattern: Str, values: [Value]) -> Text? {
  pieces = pattern.split('{').list()
  var text = Text(pieces[0])
  for at, piece in pieces[1..] {
    (field, some(rest)) = piece.cut('}') else return none
    spec = if field.is_empty() { field } else { try field.strip_prefix(":") }
    text.add(try format(try values.get(at), spec))
    text.add(rest)
  }

  text
}
