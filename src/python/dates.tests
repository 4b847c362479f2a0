import ./value { day }

// Calls a function with its first arguments, and leaves out the rest.
fn run(function: DateFunction, given: [Value]) -> Value {
  missing = List.filled(function.parameters.words().count() - given.size, Value.null)
  call(function, given + missing) else :unknown
}

fn at(text: Str) -> Value { run(:datetime_from_iso, [:text(text)]) }

test "only a leap year has 29 February" {
  expect run(:new_date, [:int(2028), :int(2), :int(29)]) == day("2028-02-29")
  expect run(:new_date, [:int(2100), :int(2), :int(29)]) == :raised(:no_such_date)
  expect run(:replace, [day("2028-02-29"), :int(2029)]) == :raised(:no_such_date)
  expect run(:is_leap, [:int(2000)]) == :bool(true) and run(:is_leap, [:int(2100)]) == :bool(false)
  expect run(:month_range, [:int(2028), :int(2)]) == collect(:tuple, [:int(1), :int(29)])
}

test "days are numbered as in Python" {
  new_year = day("2027-01-01")
  expect run(:weekday, [new_year]) == :int(4) and run(:iso_weekday, [new_year]) == :int(5)
  expect run(:ordinal, [new_year]) == :int(739_982)
  expect run(:date_from_ordinal, [:int(739_982)]) == new_year
  expect run(:year, [run(:iso_date, [new_year])]) == :int(2026)
  expect run(:day_of_year, [run(:struct_time, [day("2028-12-31")])]) == :int(366)
}

test "dates are read from text and written to it" {
  expect run(:date_from_iso, [:text("2028-03-01")]) == day("2028-03-01")
  expect run(:parse, [:text("1/3/2028"), :text("%d/%m/%Y")]) == at("2028-03-01")
  expect run(:parse, [:text("08:30"), :text("%H:%M")]) == at("1900-01-01 08:30")
  expect run(:format, [at("2028-03-01T08:30:00"), :text("%a %d.%m.%y %H")])
    == :text("Wed 01.03.28 08")
  expect run(:iso_format, [at("2028-03-01 08:30:00+02:00")]) == :text("2028-03-01T08:30:00")
  expect shows_only_the_date("%Y-%m-%-d") and not shows_only_the_date("%Y %H")
}

test "a timestamp is read as UTC" {
  expect run(:datetime_from_stamp, [:int(2_147_483_647)]) == at("2038-01-19T03:14:07")
  expect run(:timestamp, [at("2038-01-19T03:14:07")]) == :float(2_147_483_647.0)
}

test "nanoseconds go on being counted after 2262" {
  expect run(:nanoseconds, [at("2030-01-01")]) == :int(1_893_456_000_000_000_000)
  expect run(:nanoseconds, [at("2300-01-01")]) == :float(10_413_792_000e9)
}

test "a negative timedelta's days round down" {
  hour_ago = run(:new_delta, [:null, :int(-3600)])
  expect run(:days, [hour_ago]) == :int(-1) and run(:seconds, [hour_ago]) == :int(82_800)
}

type Argument = number(Int) | fraction(F64) | text(Text) | last_day | first_instant | noon | nothing

test "no arguments make a function panic" (function: DateFunction, arguments: List<Argument>) {
  given = arguments.first_items(function.parameters.words().count())
    .map(argument => match argument {
      :number(number) => Value.int(number)
      :fraction(number) => Value.float(number)
      :text(text) => Value.text(text)
      :last_day => day("9999-12-31")
      :first_instant => Value.datetime(earliest_datetime)
      :noon => Value.time(micros_per_day / 2)
      :nothing => Value.null
    })

  _ = run(function, given)
}
