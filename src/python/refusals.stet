// Tells which texts Python surely refuses to turn into a date or a number. Stet's own parsers can't
// say, since they take some texts that Python doesn't, and lack some forms that it has.
import time { Date }
import unicode
import ./operation { Operation }
import ./texts
import ./value { Exception, Value }

pub fn is_conversion(operation: Operation) -> Bool {
  operation is :builtin(:to_int | :to_float)
    | :date_function(:date_from_iso | :datetime_from_iso | :time_from_iso | :parse | :parse_struct)
}

// What a conversion raises. It's none if it doesn't, or if that can't be told. A month's or a
// weekday's name can only be told if it has to be English.
pub fn of(conversion: Operation, operands: [Value], is_english: Bool) -> Exception? {
  text = match try operands.first() {
    :text(text) => text[..]
    :null | :collection(_) => return :type_error
    :int(_) | :float(_) if conversion is :date_function(_) => return :type_error
    else => return none
  }

  // Python also reads the digits of other scripts.
  for char in text.chars {
    if unicode.is_digit(char) and not char.is_digit() { return none }
  }

  may_fit = match conversion {
    :builtin(builtin) => may_be_number(text, is_whole: builtin == :to_int)
    :date_function(:date_from_iso) => text.size is 7 | 8 | 10 and iso_date_size(text) is not none
    :date_function(:datetime_from_iso) => may_be_iso_datetime(text)
    :date_function(:time_from_iso) => may_be_iso_time(text.trim_prefix("T"))
    else => {
      format = try (try operands.get(1)).as_text()
      may_fit_format(text, format, is_struct: conversion != :date_function(:parse), is_english)
    }
  }

  if may_fit { none } else { :value_error }
}

fn are_digits(text: [u8]) -> Bool { not text.is_empty() and text.all(byte => byte.is_digit()) }

fn may_be_number(text: Str, is_whole: Bool) -> Bool {
  signed = texts.strip(text, :null, at_start: true, at_end: true) else panic("it strips spaces")
  number = signed.strip_prefix("-") else signed.trim_prefix("+")
  if is_whole { return number.split('_').all(digits => are_digits(digits)) }
  if number.lower_ascii() is "inf" | "infinity" | "nan" { return true }

  // Only its shape matters, and with zeros it can't be too large.
  shape = signed.char_list().map(char => if char.is_digit() { "0" } else { "{char}" }).join("")
  shape.replace("0_0", "00").replace("0_0", "00").to_float() is not none
}

// How many bytes the date at a text's start takes, if it has one. A week's date isn't looked into.
fn iso_date_size(text: Str) -> Size? {
  if not are_digits(text.first_bytes(4)) { return none }
  if text.get(4) == 'W' or (text.get(4) == '-' and text.get(5) == 'W') { return text.size }
  written = text.first_bytes(if text.get(4) == '-' { 10 } else { 8 })
  dashed = if written.size == 8 and are_digits(written) {
    "{written[..4]}-{written[4..6]}-{written[6..]}"
  } else {
    Text(written)
  }

  if (try Date.parse(dashed)).year >= 1 { written.size } else { none }
}

// Any one character may stand between the date and the time.
fn may_be_iso_datetime(text: Str) -> Bool {
  rest = text[(iso_date_size(text) else return false)..]
  rest.is_empty() or may_be_iso_time(rest[rest.first_chars(1).size..])
}

fn may_be_iso_time(text: Str) -> Bool {
  if not are_digits(text.bytes.first_items(2)) { return false }

  // A fraction and a zone aren't looked into.
  if text.bytes.any(byte => "+-Z.,".has(byte)) { return true }
  fields = if text.has(':') { text.bytes.split(':').list() } else { text.bytes.chunks(2).list() }
  for at, field in fields {
    limit = [24, 60, 60].get(at) else return are_digits(field)
    if field.size != 2 or (field.parse_digits(10) else limit) >= limit { return false }
  }

  true
}

// The numbers that `strptime` reads, with how many digits each may have, and its range.
table Number | letter: u8 | shortest: Size | longest: Size | low: Int | high: Int {
  year       | 'Y'        | 4              | 4             | 0        | 9999
  short_year | 'y'        | 2              | 2             | 0        | 99
  month      | 'm'        | 1              | 2             | 1        | 12
  day        | 'd'        | 1              | 2             | 1        | 31
  hour       | 'H'        | 1              | 2             | 0        | 23
  hour_of_12 | 'I'        | 1              | 2             | 1        | 12
  minute     | 'M'        | 1              | 2             | 0        | 59
  second     | 'S'        | 1              | 2             | 0        | 61
  fraction   | 'f'        | 1              | 6             | 0        | 999_999
}

const weekday_names: [Str; 7] = [
  "Monday", "Tuesday", "Wednesday", "Thursday", "Friday", "Saturday", "Sunday",
]

// The names that `strptime` reads. There are none for any other letter.
fn names_for(letter: u8) -> List<Text> {
  names: [Str] = match letter {
    'b' | 'B' => time.month_names[..]
    'a' | 'A' => weekday_names[..]
    'p' => return ["am", "pm"]
    else => return []
  }

  names.map(name => (if letter is 'a' | 'b' { name.first_bytes(3) } else { name }).lower_ascii())
}

// A `%` of a format, with the text that follows it.
type Directive { letter: u8, literal: Text }

// What has been read by each letter, and whether that was all of the text.
type Reading { fields: Map<u8, Int>, is_whole: Bool }

// `strptime`. A struct_time has room for a leap second, and for 29 February with no year.
fn may_fit_format(text: Str, format: Str, is_struct: Bool, is_english: Bool) -> Bool {
  pieces = format.split('%').list()
  var directives = List<Directive>()
  for piece in pieces[1..] {
    letter = piece.get(0) else return true
    is_followed = Number.all.any(number => number.letter == letter)
      or (is_english and not names_for(letter).is_empty())
    if not is_followed or directives.any(other => other.letter == letter) { return true }
    directives.push(Directive { letter, literal: unicode.lower(piece[1..]) })
  }

  lower = unicode.lower(text)
  rest = after_literal(lower, unicode.lower(pieces[0])) else return false
  Reading { fields, is_whole } = read_fields(rest, directives) else return false
  year = fields.get('Y')
    else fields.get('y').map(short => short + 2000)
    else (if is_struct { 1904 } else { 1900 })
  month = fields.get('m') else fields.get('b') else fields.get('B') else 1
  is_whole
    and year >= 1
    and Date.of(year, month, fields.get('d') else 1) is not none
    and (is_struct or (fields.get('S') else 0) < 60)
}

// Spaces in a format stand for one or more.
fn after_literal(text: Str, literal: Str) -> Str? {
  var rest = text, is_after_space = false
  for char in literal.chars {
    if not texts.is_space(char) {
      rest = try rest.strip_prefix("{char}")
    } else if not is_after_space {
      spaces = texts.size_while(rest, one => texts.is_space(one))
      if spaces == 0 { return none }
      rest = rest[spaces..]
    }

    is_after_space = texts.is_space(char)
  }

  rest
}

// Like Python, it takes the first way in which all the directives match, even if text is left.
fn read_fields(text: Str, directives: [Directive]) -> Reading? {
  directive = directives.first() else return Reading { fields: Map(), is_whole: text.is_empty() }
  for (size, field) in ways_to_read(text, directive.letter) {
    rest = after_literal(text[size..], directive.literal) else continue
    var reading = read_fields(rest, directives[1..]) else continue
    reading.fields[directive.letter] = field
    return reading
  }

  none
}

// The sizes and the values that a field at a text's start may have, with the longest first.
fn ways_to_read(text: Str, letter: u8) -> List<(Int, Int)> {
  var ways = List<(Int, Int)>()
  for at, name in names_for(letter) {
    if text.starts_with(name) { ways.push((name.size, at + 1)) }
  }

  number = Number.all.first_where(one => one.letter == letter) else return ways
  for size in reverse number.shortest..=min(number.longest, text.size) {
    digits = text.bytes[..size]
    is_padded = number == :day and digits is [' ', _]
    field = digits[if is_padded { 1 } else { 0 }..].parse_digits(10) else continue
    if number.low <= field <= number.high { ways.push((size, field)) }
  }

  ways
}
