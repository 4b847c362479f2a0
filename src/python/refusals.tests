import ./dates { DateFunction }

fn is_refused(conversion: Operation, text: Str, format: Str = "") -> Bool {
  of(conversion, [:text(text), :text(format)], is_english: true) == :value_error
}

const strptime = Operation.date_function(:parse)

test "a number is refused just if Python refuses it" {
  expect is_refused(:builtin(:to_int), each("", "year", "20.5", "1__0", "+-1", "2 028"))
  expect not is_refused(:builtin(:to_int), each(" -2028\n", "1_000", "٣", "9".repeat(30)))
  expect is_refused(:builtin(:to_float), each("", "tbc", "0,2", "20%", "1e", "_1"))
  expect not is_refused(:builtin(:to_float), each("0.2\n", "-Inf", "nan", "1e999", "1_0.0_1"))
}

test "a date with anything after it, or one that doesn't exist, is refused" {
  text = each("", "tbc", "2029-02-29", "0000-01-01", "2028-1-5", "2028-12-25\n", "2028-12-25 Xmas")
  expect is_refused(:date_function(each(:date_from_iso, :datetime_from_iso)), text)
  expect is_refused(:date_function(:date_from_iso), "2028-12-25 10:00")
  expect not is_refused(:date_function(:datetime_from_iso), "2028-12-25 10:00")
  expect not is_refused(
    :date_function(:date_from_iso),
    each("2028-02-29", "20280229", "2028-W10-3"),
  )
}

test "a format is matched as Python matches it" {
  expect is_refused(strptime, each("31.06.2029", "30.06.29", "30.06.2029 ", "fermé"), "%d.%m.%Y")
  expect is_refused(strptime, each("1May 2028", "1 Mai 2028"), "%d %B %Y")
  expect not is_refused(strptime, " 1  MAY 2028", "%d %B %Y")
  expect not is_refused(strptime, "2028111", "%Y%m%d")
  expect is_refused(strptime, "29.02", "%d.%m")
}

test "nothing is refused for a format that isn't followed" {
  expect not is_refused(strptime, "tbc", each("%G-%V-%u", "%c", "%Y %z", "%", "%d %d"))
  expect of(strptime, [:text("1 Mai"), :text("%d %B")], is_english: false) is none
}

test "what isn't text is of the wrong type" {
  expect of(each(:builtin(:to_int), strptime), [:null, :null], is_english: true) == :type_error
  expect of(:builtin(:to_int), [:float(2.5)], is_english: true) is none
}

test "no text makes it panic, and a date is never refused in its own format" (
  text: Text,
  format: Text,
  day: Date,
) {
  for function in [DateFunction.date_from_iso, :datetime_from_iso, :time_from_iso, :parse] {
    for start in ["", "2028", "2028-12-25"] {
      _ = is_refused(:date_function(function), start + text, "%d{format}")
    }
  }

  _ = is_refused(:builtin(:to_float), text)
  own = "%A, %d %b %Y"
  written = dates.strftime(:date(day), own) else panic("it has no zone")
  expect is_refused(strptime, written, own) == (day.year == 0)
}
