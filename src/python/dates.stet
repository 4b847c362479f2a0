// Python's datetime, time and calendar modules. Time zones are ignored, and a timestamp is UTC.
//
// A function that's given arguments of the wrong types returns none. One that's left out is :null.
import time { Date }
import zone
import ./operators { calculate, earliest_datetime, latest_datetime, rounded }
import ./value { Value, collect, micros_per_day, micros_per_second }

pub table DateFunction | python: Str                                | parameters: Str {
  new_date             | "datetime.date"                            | "year month day"
  new_datetime         | "datetime.datetime"                        | "year month day hour minute second microsecond tzinfo"
  new_time             | "datetime.time"                            | "hour minute second microsecond tzinfo"
  new_delta            | "datetime.timedelta"                       | "days seconds microseconds milliseconds minutes hours weeks"
  date_from_iso        | "datetime.date.fromisoformat"              | "text"
  datetime_from_iso    | "datetime.datetime.fromisoformat"          | "text"
  time_from_iso        | "datetime.time.fromisoformat"              | "text"
  date_from_ordinal    | "datetime.date.fromordinal"                | "ordinal"
  date_from_stamp      | "datetime.date.fromtimestamp"              | "timestamp"
  datetime_from_stamp  | "datetime.datetime.fromtimestamp datetime.datetime.utcfromtimestamp" | "timestamp tz"
  combine              | "datetime.datetime.combine"                | "date time tzinfo"
  parse                | "datetime.datetime.strptime"               | "text format"
  parse_struct         | "time.strptime"                            | "text format"
  struct_from_stamp    | "time.localtime time.gmtime"               | "timestamp"
  format_struct        | "time.strftime"                            | "format time"
  timestamp            | ".timestamp() time.mktime calendar.timegm" | "self"
  nanoseconds          | ""                                         | "self"
  c_format             | ".ctime() time.asctime"                    | "self"
  c_format_stamp       | "time.ctime"                               | "timestamp"
  is_leap              | "calendar.isleap"                          | "year"
  month_range          | "calendar.monthrange"                      | "year month"
  year                 | ".year .tm_year"                           | "self"
  month                | ".month .tm_mon"                           | "self"
  day                  | ".day .tm_mday"                            | "self"
  hour                 | ".hour .tm_hour"                           | "self"
  minute               | ".minute .tm_min"                          | "self"
  second               | ".second .tm_sec"                          | "self"
  weekday              | ".weekday() .tm_wday"                      | "self"
  iso_weekday          | ".isoweekday()"                            | "self"
  day_of_year          | ".tm_yday"                                 | "self"
  iso_date             | ".isocalendar()"                           | "self"
  week                 | ".week"                                    | "self"
  ordinal              | ".toordinal()"                             | "self"
  date                 | ".date()"                                  | "self"
  time                 | ".time() .timetz()"                        | "self"
  struct_time          | ".timetuple() .utctimetuple()"             | "self"
  iso_format           | ".isoformat()"                             | "self"
  format               | ".strftime()"                              | "self format"
  replace              | ".replace()"                               | "self year month day hour minute second microsecond tzinfo"
  in_zone              | ".astimezone()"                            | "self tz"
  days                 | ".days"                                    | "self"
  seconds              | ".seconds"                                 | "self"
  total_seconds        | ".total_seconds()"                         | "self"
}

// Python's ordinal for 1 January 1970.
const epoch_ordinal = 719_163

pub fn call(function: DateFunction, arguments: [Value]) -> Value? {
  first = try arguments.first()
  match function {
    :new_date => date_value(try new_datetime(arguments))
    :new_datetime => try new_datetime(arguments)
    :new_time => try new_time(arguments)
    :new_delta => try new_delta(arguments)
    :date_from_iso => date_value(try from_iso(try first.as_text()))
    :datetime_from_iso => try from_iso(try first.as_text())
    :time_from_iso =>
      :time((try time.TimeOfDay.parse(try first.as_text())).ms_since_midnight() * 1000)
    :date_from_ordinal => date_value(
      try from_micros(
        try (try (try first.integer()).checked_sub(epoch_ordinal)).checked_mul(micros_per_day)
      )
    )
    :date_from_stamp => date_value(try from_timestamp(first))
    :datetime_from_stamp => try from_timestamp(first)
    :combine => :datetime(midnight(try date_of(first)) + try time_of(arguments[1]))
    :parse => try parse(first, arguments[1])
    :parse_struct => try struct_time(try parse(first, arguments[1]))
    :struct_from_stamp => try struct_time(try from_timestamp(first))
    :format_struct => :text(try strftime(arguments[1], try first.as_text()))
    :timestamp => :float(F64(try micros_of(first)) / F64(micros_per_second))
    :nanoseconds => {
      // After 2262 it doesn't fit an Int, and a float is near enough.
      micros = try micros_of(first)
      if micros.checked_mul(1000) is some(count) { :int(count) } else { :float(F64(micros) * 1e3) }
    }
    :c_format => :text(try strftime(first, "%c"))
    :c_format_stamp => :text(try strftime(try from_timestamp(first), "%c"))
    :is_leap => :bool(time.days_in_month(try first.integer(), 2) == 29)
    :month_range => {
      start = try Date.of(try first.integer(), try arguments[1].integer(), 1)
      collect(:tuple, [
        :int(start.weekday() - 1),
        :int(time.days_in_month(start.year, start.month)),
      ])
    }
    :year => iso_field(first, 0) else :int((try date_of(first)).year)
    :month => :int((try date_of(first)).month)
    :day => :int((try date_of(first)).day)
    :hour => :int(time_fields(try time_of(first))[0])
    :minute => :int(time_fields(try time_of(first))[1])
    :second => :int(time_fields(try time_of(first))[2])
    :weekday => :int((try date_of(first)).weekday() - 1)
    :iso_weekday => :int((try date_of(first)).weekday())
    :day_of_year => :int((try date_of(first)).day_of_year())
    :iso_date => {
      date = try date_of(first)
      (year, week) = date.iso_week()
      collect(:iso_date, [:int(year), :int(week), :int(date.weekday())])
    }
    :week => try iso_field(first, 1)
    :ordinal => :int((try date_of(first)).day_number() + epoch_ordinal)
    :date => :date(try date_of(first))
    :time => :time(try time_of(first))
    :struct_time => try struct_time(first)
    :iso_format => :text(try iso_text(first, "T"))
    :format => :text(try strftime(first, try arguments[1].as_text()))
    :replace => try replace_fields(first, arguments[1..])
    :in_zone => :datetime(try micros_of(first))
    :days => :int((try length_of(first)).floor_div(micros_per_day))
    :seconds => :int((try length_of(first)).floor_mod(micros_per_day) / micros_per_second)
    :total_seconds => :float(F64(try length_of(first)) / F64(micros_per_second))
  }
}

pub fn midnight(date: Date) -> Int { date.day_number() * micros_per_day }

fn length_of(value: Value) -> Int? {
  if value is :delta(micros) { micros } else { none }
}

// Reads a date, a datetime, or a tuple in the form of a struct_time.
fn micros_of(value: Value) -> Int? {
  match value {
    :date(date) => midnight(date)
    :datetime(micros) => micros
    :collection(fields) if fields.items.size >= 6 => micros_of(try new_datetime(fields.items[..6]))
    else => none
  }
}

fn date_of(value: Value) -> Date? {
  if value is :date(date) { return date }
  Date.from_day_number((try micros_of(value)).floor_div(micros_per_day))
}

fn time_of(value: Value) -> Int? {
  if value is :time(micros) { micros } else { (try micros_of(value)).floor_mod(micros_per_day) }
}

// Turns a datetime into its date, and passes an exception on.
fn date_value(datetime: Value) -> Value {
  if date_of(datetime) is some(date) { :date(date) } else { datetime }
}

fn iso_field(value: Value, at: Size) -> Value? {
  if value is :collection(fields) and fields.kind == :iso_date { fields.items[at] } else { none }
}

fn time_fields(micros: Int) -> [Int; 4] {
  seconds = micros / micros_per_second
  [seconds / 3600, seconds / 60 % 60, seconds % 60, micros % micros_per_second]
}

fn new_datetime(fields: [Value]) -> Value? {
  [year, month, day, ..] = fields else return none
  date = Date.of(try year.integer(), try month.integer(), try day.integer())
  if date is some(valid) and valid.year >= 1 and try new_time(fields[3..]) is :time(micros) {
    :datetime(midnight(valid) + micros)
  } else {
    :raised(:no_such_date)
  }
}

fn new_time(fields: [Value]) -> Value? {
  var micros = 0
  for at, limit in [24, 60, 60, micros_per_second] {
    field = if fields.get(at) is some(given) and given != :null { try given.integer() } else { 0 }
    if not 0 <= field < limit { return :raised(:value_error) }
    micros = micros * limit + field
  }

  :time(micros)
}

fn new_delta(amounts: [Value]) -> Value? {
  second = micros_per_second
  var total = Value.delta(0)
  for at, unit in [
    micros_per_day,
    second,
    1,
    1000,
    60 * second,
    3600 * second,
    7 * micros_per_day,
  ] {
    if amounts[at] == :null { continue }
    total = calculate(:add, total, calculate(:multiply, :delta(unit), amounts[at]))
  }

  total
}

fn replace_fields(original: Value, changes: [Value]) -> Value? {
  // A text has a method of the same name.
  if original is :text(text) {
    [:text(part), :text(by), :null, ..] = changes else return none
    return if part.is_empty() { none } else { :text(text.replace(part, by)) }
  }

  if original is not (:date(_) | :datetime(_)) { return none }
  date = try date_of(original)
  current: List<Int> = [Int(date.year), date.month, date.day] + time_fields(try time_of(original))
  fields = List.filled_by(current.size, at => {
    if changes[at] == :null { Value.int(current[at]) } else { changes[at] }
  })

  replaced = try new_datetime(fields)
  if original is :date(_) { date_value(replaced) } else { replaced }
}

fn from_micros(micros: Int) -> Value? {
  if earliest_datetime <= micros <= latest_datetime { :datetime(micros) } else { none }
}

fn from_timestamp(seconds: Value) -> Value? {
  from_micros(try rounded(calculate(:multiply, seconds, :int(micros_per_second))))
}

fn from_parsed(parsed: zone.ParsedTime) -> Value? {
  local = parsed.local_time()
  from_micros(midnight(local.date) + local.time.ms_since_midnight() * 1000)
}

fn from_iso(text: Str) -> Value? { from_parsed(try zone.parse_iso8601(text.replace(" ", "T"))) }

fn parse(text: Value, pattern: Value) -> Value? {
  (written, format) = (try text.as_text(), try pattern.as_text())

  // Without a year, Python takes 1900 where Stet's parser takes 1970.
  if format.contains("%Y") or format.contains("%y") {
    return from_parsed(try zone.parse(format, written))
  }

  from_parsed(try zone.parse("%Y {format}", "1900 {written}"))
}

fn struct_time(value: Value) -> Value? {
  date = try date_of(value)
  [hour, minute, second, _] = time_fields(try time_of(value))
  numbers = [
    Int(date.year),
    date.month,
    date.day,
    hour,
    minute,
    second,
    date.weekday() - 1,
    date.day_of_year(),
  ]
  collect(:struct_time, numbers.map(number => Value.int(number)) + [Value.unknown])
}

pub fn strftime(value: Value, pattern: Str) -> Text? {
  if pattern.contains("%z") or pattern.contains("%Z") { return none }
  micros = if value is :time(since_midnight) { since_midnight } else { try micros_of(value) }
  zone.format(pattern, try Moment.checked_from_micros(micros))
}

// Whether `strftime` gives the same text all day long.
pub fn shows_only_the_date(pattern: Str) -> Bool {
  pattern.split('%').list()[1..].all(rest => {
    rest.trim_prefix("-").get(0) is some(letter) and "aAbBCdDeFgGjmuUVwWyY".has(letter)
  })
}

pub fn iso_text(value: Value, separator: Str) -> Text? {
  fraction = if (try time_of(value)) % micros_per_second == 0 { "" } else { ".%f" }
  match value {
    :date(date) => date.text()
    :datetime(_) => strftime(value, "%F{separator}%T{fraction}")
    :time(_) => strftime(value, "%T{fraction}")
    else => none
  }
}

// What `time.clock_gettime` takes for the clock that tells the date.
pub const wall_clock = Value.int(0)

pub fn constant(name: Str) -> Value? {
  match name {
    "datetime.date.min" => date_value(:datetime(earliest_datetime))
    "datetime.date.max" => date_value(:datetime(latest_datetime))
    "datetime.datetime.min" => :datetime(earliest_datetime)
    "datetime.datetime.max" => :datetime(latest_datetime)
    "datetime.time.min" => :time(0)
    "datetime.time.max" => :time(micros_per_day - 1)
    "time.CLOCK_REALTIME" | "time.CLOCK_TAI" => wall_clock
    else => none
  }
}
