import ../report { findings }

const holidays = "DAYS = [date(2027, 5, 1), date(2028, 2, 28)]\n"

test "a loop follows a table that's spread beside the clock" {
  table = each(
    "[*DAYS, today - timedelta(days=1)]",
    "\{*DAYS, today - timedelta(days=1)}",
    "(*DAYS, *EMPTY[today.weekday()])",
  )
  expect findings(
    holidays + "EMPTY = [[] for _ in range(7)]\nfor day in {table}:\n if day == today: pass"
  ) == ["2028-02-29 table runs out: day == today"]
}

test "unknown data that's spread into a table hides nothing beside it" {
  expect findings("if [today, *load()][0].year > 2029: pass")
    == ["2030-01-01 becomes true for good: [today, *load()][0].year > 2029"]
  expect findings(holidays + "if today in [*DAYS, *load(today)]: pass")
    == ["2028-02-29 possible: table runs out: today in [*DAYS, *load(today)]"]
  expect findings(holidays + "if today > [*load(), *DAYS][0]: pass")
    == ["possible: today > [*load(), *DAYS][0]"]
  expect findings("rate = [7, 9, *load()][today.year - 2027]") == [
    "2029-01-01 possible: table runs out, and raises an exception: [7, 9, *load()][today.year - 2027]",
  ]
}

test "the names beside a starred one get their values" {
  unpacking = each(
    "year, *_ = today.timetuple()",
    "*_, year, _, _ = today.timetuple()[:3]",
    "_, *rest = None, today.year; year = rest[0]",
    "year, *_ = str(today).split('-'); year = int(year)",
    "*_, year = today.strftime('%d %m %Y').split(); year = int(year)",
    "year, _, *_ = today.year, *load()",
    "*_, year = *load(), today.year",
    "for name, *years in [('door', today.year)]: year, = years",
  )
  expect findings("{unpacking}\nif year > 2029: pass")
    == ["2030-01-01 becomes true for good: year > 2029"]
}

test "a starred name holds the rest of a table that the clock picks" {
  source = """
    T = [[0, date(2028, 2, 28), date.min]] + [[0, date(2028, 2, 28)] for _ in range(6)]
    _, *days = T[today.weekday()]
    for day in days:
      if today > day: pass
    """
  expect findings(source) == ["2028-02-29 becomes true for good: today > day"]
}

test "a call gets the values of a table that the clock picks" {
  limit = each(
    "date(*T[today.weekday()])",
    "date(**D[today.weekday()])",
    "max(*L[today.weekday()])",
    "date(*T.get(today.day, T[0]))",
  )
  source = """
    T = \{n: (2028, 2, 28) for n in range(7)}
    D = [\{"year": 2028, "month": 2, "day": 28} for n in range(7)]
    L = [[date.min for _ in range(n + 1)] + [date(2028, 2, 28)] for n in range(7)]
    last = {limit}
    if today > last: pass
    """
  expect findings(source).has("2028-02-29 becomes true for good: today > last")
}

test "unknown data that's spread into a call hides nothing beside it" {
  check = "def check(card, day, last=date(2028, 2, 28)): return day > last\n"
  call =
    each("check(None, today, *load())", "check(None, today, **load())", "check(*load(), today)")
  expect findings(check + call) == ["2028-02-29 possible: becomes true for good: day > last"]
  expect findings(check + "check(*load(), today, last=date(2029, 2, 28))")
    == ["2029-03-01 becomes true for good: day > last"]
}

test "a table that unknown data may replace gives a possible date when it's spread" {
  expect findings("if today > datetime(*settings.get('last', (2028, 2, 28))).date(): pass")[0]
    .starts_with("2028-02-29 possible: becomes true")
  source = """
    def check(day, last=date(2028, 2, 28)): return day > last
    check(**settings.get("options", \{"day": today}))
    check(today, **settings.get("options", \{}))
    """
  expect findings(source) == ["2028-02-29 possible: becomes true for good: day > last"]
}

test "a dataclass and a named tuple are made from spread values, and spread in their turn" {
  source = """
    from collections import namedtuple
    Day = namedtuple("Day", "year month day")
    class Permit:
      name: str
      last: date = date.max
    permit = Permit(*["beer"], **\{"last": date(*Day(*[2028, 2, 28]))})
    if today > permit.last: pass
    """
  expect findings(source) == ["2028-02-29 becomes true for good: today > permit.last"]
}

test "collected arguments are read as they were given" {
  reading = each(
    "args[1]",
    "args[-1]",
    "max(args[1:])",
    "kwargs['day']",
    "kwargs.get('day', date.min)",
    "kwargs.pop('day')",
  )
  source = "def f(*args, **kwargs):\n day = {reading}\n return day.year > 2029\nf(read(), today, day=today)"
  expect findings(source) == ["2030-01-01 becomes true for good: day.year > 2029"]
}

test "a wrapper passes on a table that's changed, a function, and the clock before unknown data" {
  source = """
    def call(function, *args, **kwargs): return function(*args, **kwargs)
    def add(table, year): table[year] = 9
    def rate(day, shop, last=2030): return day.year > last or RATES[day.year]
    RATES = \{2027: 7}
    call(add, RATES, year=2028)
    call(rate, today, *load(), **load())
    """
  expect findings(source)
    .has("2029-01-01 possible: table runs out, and raises KeyError: RATES[day.year]")
}

test "a wrapper passes on a spread that the clock decides" {
  source = """
    def check(year, month, day, last): return int(year) > last
    def wrapper(first, *args): return check(first, *args)
    wrapper(*str(today).split("-"), 2029)
    """
  expect findings(source) == ["2030-01-01 becomes true for good: int(year) > last"]
}

test "arguments that a loop keeps doubling don't fill the memory" {
  source = """
    def collect(*args): return args
    items = (1,)
    for _ in range(100):
      items = collect(*items, *items)
      if is_enough(): break
    """
  expect findings(source).is_empty()
}

test "keywords that are gathered or changed before they're spread keep their dates" {
  change = each(
    "kwargs = dict(kwargs, last=LAST)",
    "kwargs = dict(**kwargs, **dict(last=LAST))",
    "kwargs.update(last=LAST)",
    "kwargs.setdefault('last', LAST)",
    "kwargs['last'] = LAST; kwargs.setdefault('last', date.min)",
    "kwargs.pop('verbose', None); kwargs['last'] = LAST",
  )
  source = """
    LAST = date(2028, 2, 28)
    def check(day, last): return day > last
    def wrapper(**kwargs):
      {change}
      return check(**kwargs)
    wrapper(day=today)
    """
  expect findings(source) == ["2028-02-29 becomes true for good: day > last"]
}
