// Reads JSON and CSV as Python does.
import json
import ./texts
import ./value { Collection, Value, collect }

// Python's own parser gives up at about this depth.
const max_depth = 1000

// Returns none if it isn't JSON. NaN and Infinity become text, which no number compares with.
pub fn from_json(text: Str) -> Value? {
  options = json.Options { max_depth, allow_duplicates: true }

  // Python takes those two and half a surrogate pair, but not the rest of what `make_strict` does.
  plain =
    text.replace("NaN", "0").replace("Infinity", "0").replace(`\ud`, `\u0`).replace(`\uD`, `\u0`)
  _ = json.parse_with(plain, options) catch _ { return none }
  document = json.parse_with(json.make_strict(text, :text), options) catch _ { return none }
  from_node(document.root())
}

fn from_node(node: json.Node) -> Value {
  match node.value() {
    :null => :null
    :bool(truth) => :bool(truth)
    :text(text) => :text(text)
    :number(written) => if written.bytes.any(byte => byte is '.' | 'e' | 'E') {
      :float(written.to_float() else return :unknown)
    } else {
      :int(written.to_int() else return :unknown)
    }
    :list(items) => collect(:list, items.map(item => from_node(item)))
    :object(members) => {
      var dict = Collection.new(:dict)
      for member in members { dict.put(:text(member.name), from_node(member.value)) }
      dict.into_value()
    }
    :missing | :raw => :unknown
  }
}

pub data Dialect { delimiter: Char, quote: Char, skips_spaces: Bool }

// Where the reader is in a row.
type State = row_start | cell_start | in_cell | in_quotes | after_quote

// `csv.reader`. Returns none where Python would raise.
pub fn csv_rows(lines: [Str], dialect: Dialect) -> Value? {
  var rows = List<Value>(), cells = List<Value>(), cell = "", state = State.row_start
  for line in lines {
    var has_ended = false
    for char in line.chars {
      if state != :in_quotes and char is '\r' | '\n' {
        has_ended = true
        continue
      }

      if has_ended { return none }
      state = match state {
        :row_start | :cell_start if char == dialect.quote => :in_quotes
        :row_start | :cell_start if char == ' ' and dialect.skips_spaces => :cell_start
        :in_quotes if char == dialect.quote => :after_quote
        _ if state != :in_quotes and char == dialect.delimiter => {
          cells.push(:text(replace(edit cell, "")))
          :cell_start
        }
        else => {
          cell.push_char(char)
          if state == :in_quotes or (state == :after_quote and char == dialect.quote) {
            :in_quotes
          } else {
            :in_cell
          }
        }
      }
    }

    if state == :in_quotes { continue }
    if state != :row_start { cells.push(:text(replace(edit cell, ""))) }
    rows.push(collect(:list, replace(edit cells, [])))
    state = :row_start
  }

  if state == :in_quotes { rows.push(collect(:list, cells + [Value.text(cell)])) }
  collect(:list, rows)
}

// `csv.DictReader`. If `names` is null, they're in the first row.
pub fn by_header(rows: [Value], names: Value, filler: Value) -> Value? {
  if rows.is_empty() { return collect(:list, []) }
  :collection(header) = (if names == :null { rows[0] } else { names }) else return none
  var records = List<Value>()
  for row in rows[if names == :null { 1 } else { 0 }..] {
    :collection(cells) = row else return none
    if cells.items.is_empty() { continue }
    var record = Collection.new(:dict)
    for at, name in header.items { record.put(name, cells.items.get(at) else filler) }
    if cells.items.size > header.items.size {
      record.put(:null, collect(:list, cells.items[header.items.size..]))
    }

    records.push(record.into_value())
  }

  collect(:list, records)
}

test "JSON is what Python takes for it" {
  expect from_json(each(`[1,]`, `// a` + "\n1", "", `\{"a": 1} 2`, `[1NaN]`, "[".repeat(5000)))
    is none
  expect from_json(`[1, 2.5, NaN, -Infinity, "\ud800 NaN", null]`) == collect(:list, [
    :int(1),
    :float(2.5),
    :text("NaN"),
    :text("-Infinity"),
    :text("\u{fffd} NaN"),
    :null,
  ])
  expect from_json(`{"a": 1, "b": 3, "a": 2}`) == from_json(`{"a": 2, "b": 3}`)
}

test "CSV is cut as Python cuts it" {
  lines: List<Str> = ["a;\"b;\"\"\n", "c\"d; e\r\n", "\n", "5\";\n", "\"open"]
  expect csv_rows(lines, Dialect { delimiter: ';', quote: '"', skips_spaces: true })
    == collect(:list, [
      texts.list_of(["a", "b;\"\ncd", "e"]),
      texts.list_of([]),
      texts.list_of(["5\"", ""]),
      texts.list_of(["open"]),
    ])
}
