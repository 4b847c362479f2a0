// Turns values into text, as a script does to build a table's key, and takes text apart.
import printf
import ./dates
import ./operators { max_joined_size }
import ./value { Value, collect }

// A date needs nothing near this wide, and a script mustn't be able to fill the memory.
const max_width = 1000

// Python's `str`.
pub fn to_text(value: Value) -> Text? {
  match value {
    :text(text) | :path(text) => text
    :int(number) => "{number}"
    else => dates.iso_text(value, " ")
  }
}

// Python's `format`. For a number it knows only such forms as "d", "02" and "04d".
pub fn format(value: Value, spec: Str) -> Text? {
  if spec.is_empty() { return to_text(value) }
  :int(_) = value else return dates.strftime(value, spec)
  width = spec.trim_suffix("d")
  if width.bytes.all(byte => byte.is_digit()) { percent_format("%{width}d", value) } else { none }
}

// `pattern % values`
pub fn percent_format(pattern: Str, values: Value) -> Text? {
  items = if values is :collection(tuple) { tuple.items } else { [values] }
  texts = items.map(to_text)
  var arguments = List<printf.Arg>()
  for at, item in items {
    arguments.push(
      if item is :int(number) and not pattern.contains("%s") {
        :int(number)
      } else {
        :text(try texts[at])
      }
    )
  }

  printf.format(pattern, arguments, max_width) catch _ { return none }
}

// `pattern.format(values)`, for fields that have no name or number.
pub fn fill_fields(pattern: Str, values: [Value]) -> Text? {
  pieces = pattern.split('{').list()
  var text = Text(pieces[0])
  for at, piece in pieces[1..] {
    (field, some(rest)) = piece.cut('}') else return none
    spec = if field.is_empty() { field } else { try field.strip_prefix(":") }
    text.add(try format(try values.get(at), spec))
    text.add(rest)
  }

  text
}

pub fn list_of(pieces: [Str]) -> Value { collect(:list, pieces.map(piece => Value.text(piece))) }

// Python also takes four of ASCII's separators for spaces.
pub fn is_space(char: Char) -> Bool { char.is_space() or 0x1c <= Int(char) <= 0x1f }

// `text.strip(chars)`, or the same at one end.
pub fn strip(text: Str, chars: Value, at_start: Bool, at_end: Bool) -> Str? {
  unwanted: List<Char>? = if chars == :null { none } else { (try chars.as_text()).char_list() }
  var start: Int? = none, end = 0, at = 0
  for char in text.chars {
    if not (unwanted?.has(char) else is_space(char)) {
      start = start else at
      end = at + char.utf8_size()
    }

    at += char.utf8_size()
  }

  first = start else return ""
  text[(if at_start { first } else { 0 })..(if at_end { end } else { text.size })]
}

// `text.split(separator, most)`
pub fn split(text: Str, separator: Value, most: Value) -> Value? {
  if separator.as_text() == "" { return none }
  cuts = if most == :null { -1 } else { try most.integer() }
  var pieces = List<Str>(), rest = text
  if separator != :null {
    while pieces.size != cuts and rest.cut_text(try separator.as_text()) is (piece, some(after)) {
      pieces.push(piece)
      rest = after
    }

    return list_of(pieces + [rest])
  }

  loop {
    rest = rest[size_while(rest, char => is_space(char))..]
    if rest.is_empty() { return list_of(pieces) }
    end = if pieces.size == cuts { rest.size } else { size_while(rest, char => not is_space(char)) }
    pieces.push(rest[..end])
    rest = rest[end..]
  }
}

// A text from its end to its start, for splitting it from there.
pub fn mirrored(value: Value) -> Value {
  :text(text) = value else return value
  :text(text.char_list().reversed().map(char => "{char}").join(""))
}

// How many bytes the characters at a text's start take, for as long as they pass a test.
pub fn size_while(text: Str, passes: fn(Char) -> Bool) -> Int {
  var size = 0
  for char in text.chars {
    if not passes(char) { break }
    size += char.utf8_size()
  }

  size
}

// `text.splitlines()`
pub fn split_lines(text: Str) -> Value {
  var lines = List<Value>(), line = ""
  for char in text.replace("\r\n", "\n").chars {
    if Int(char) is 0x0a..=0x0d | 0x1c..=0x1e | 0x85 | 0x2028 | 0x2029 {
      lines.push(:text(replace(edit line, "")))
    } else {
      line.push_char(char)
    }
  }

  if not line.is_empty() { lines.push(:text(line)) }
  collect(:list, lines)
}

// The lines that an open file gives. Unless their ends are kept, each ends in "\n".
pub fn file_lines(text: Str, keeps_ends: Bool) -> Value {
  whole = if keeps_ends { Text(text) } else { text.replace("\r\n", "\n").replace("\r", "\n") }
  var lines = List<Str>(), start = 0
  for at, byte in whole.bytes {
    if byte == '\n' or (byte == '\r' and whole.get(at + 1) != '\n') or at == whole.size - 1 {
      lines.push(whole[start..at + 1])
      start = at + 1
    }
  }

  list_of(lines)
}

pub fn partition(text: Str, separator: Str) -> Value? {
  if separator.is_empty() { return none }
  (before, after) = text.cut_text(separator)
  collect(:tuple, [
    :text(before),
    :text(if after is none { "" } else { separator }),
    :text(after else ""),
  ])
}

pub fn join(separator: Str, pieces: [Str]) -> Value? {
  if pieces.sum(piece => piece.size + separator.size) > max_joined_size { return none }
  :text(pieces.join(separator))
}
