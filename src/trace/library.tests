import ../report { findings }

fn first_date(source: Str) -> Text { findings(source)[0].first_bytes(10) }

test "a key that's built as text is followed" {
  key = each(
    "str(today)[:7]",
    "today.isoformat()[:-3]",
    "f'\{today:%Y-%m}'",
    "f'\{today.year}-\{today.month:02d}'",
    "'%d-%02d' % (today.year, today.month)",
    "'\{}-\{:02}'.format(today.year, today.month)",
  )
  expect first_date("if {key} in ('2028-01', '2028-02'): pass") == "2028-03-01"
}

test "a date that's built from text is followed" {
  limit = each(
    "date.fromisoformat(' 2028-02-28'.strip())",
    "datetime.fromisoformat('2028-02-28T12:00Z'.replace('Z', '+00:00')).date()",
    "datetime.strptime('28.2.2028', '%d.%m.%Y').date()",
    "date(int('2028-02-28'.split('-')[0]), 2, 28)",
    "max([date(2028, 2, 28), date(2027, 1, 1)])",
    "sorted(\{date(2028, 2, 28), date(2027, 1, 1)}, reverse=True)[0]",
    "[*[date(2027, 1, 1)], date(2028, 2, 28)][-1]",
  )
  expect first_date("if today > {limit}: pass") == "2028-02-29"
}

test "a table's extent is followed" {
  test_source = each(
    "today.year > max(T)",
    "today.year - 2027 >= len(T)",
    "today.year not in T.keys()",
    "today.year in range(2020, 2029)",
    "today.year in dict(zip([2027, 2028], T.values()))",
    "today.year in \{**T, 2026: 4}",
  )
  expect first_date("T = \{2027: 5, 2028: 6}\nif {test_source}: pass") == "2029-01-01"
}

test "a setting's default gives a possible date" {
  setting = each("os.getenv", "os.environ.get")
  expect findings("import os\nlast = int({setting}('LAST', '2029'))\nif today.year > last: pass")
    == ["2030-01-01 possible: becomes true for good: today.year > last"]
}

test "a two-digit year switches for good" {
  expect first_date("if int(today.strftime('%y')) < 30: pass") == "2030-01-01"
}

test "Easter is a yearly rhythm" {
  source = """
    def easter(year):
      a, (b, c) = year % 19, divmod(year, 100)
      (d, e), (i, k) = divmod(b, 4), divmod(c, 4)
      h = (19 * a + b - d - (b - (b + 8) // 25 + 1) // 3 + 15) % 30
      l = (32 + 2 * e + 2 * i - h - k) % 7
      month, day = divmod(h + l - 7 * ((a + 11 * h + 22 * l) // 451) + 114, 31)
      return date(year, month, day + 1)
    if today == easter(today.year): pass
    """
  expect findings(source) == ["yearly today == easter(today.year)"]
}

test "named tuples, map and isinstance are followed" {
  source = """
    from collections import namedtuple
    Row = namedtuple("Row", "day, name")
    now = datetime.now()
    if isinstance(now, datetime): now = now.date()
    for day, name in [Row(day, "x") for day in map(date.fromisoformat, ["2027-05-01", "2028-02-28"])]:
      if day == now: pass
    """
  expect findings(source) == ["2028-02-29 table runs out: day == now"]
}

test "the clock is followed in nanoseconds and as text" {
  condition = each("time.time_ns() >= 1893456000 * 10**9", "int(time.asctime()[-4:]) >= 2030")
  expect findings("import time\nif {condition}: pass")
    == ["2030-01-01 becomes true for good: {condition}"]
}

test "a clock that doesn't tell the date isn't followed" {
  clock = each("time.monotonic()", "time.clock_gettime(time.CLOCK_MONOTONIC)")
  expect findings("import time\nif {clock} >= 1893456000: pass").is_empty()
}

test "a reading's method that isn't modeled has no date" {
  expect findings("if today.ctime().endswith('2030'): pass")
    == ["possible: today.ctime().endswith('2030')"]
  expect findings("if datetime.now().dst(): pass").is_empty()
}
