import ../report { findings }

const holidays = "DAYS = [date(2027, 5, 1), date(2028, 2, 28)]\n"

test "a loop follows a table that's spread beside the clock" {
  table = each(
    "[*DAYS, today - timedelta(days=1)]",
    "\{*DAYS, today - timedelta(days=1)}",
    "(*DAYS, *EMPTY[today.weekday()])",
  )
  expect findings(
    holidays + "EMPTY = [[] for _ in range(7)]\nfor day in {table}:\n if day == today: pass"
  ) == ["2028-02-29 table runs out: day == today"]
}

test "unknown data that's spread into a table hides nothing beside it" {
  expect findings("if [today, *load()][0].year > 2029: pass")
    == ["2030-01-01 becomes true for good: [today, *load()][0].year > 2029"]
  expect findings(holidays + "if today in [*DAYS, *load(today)]: pass")
    == ["2028-02-29 possible: table runs out: today in [*DAYS, *load(today)]"]
  expect findings(holidays + "if today > [*load(), *DAYS][0]: pass")
    == ["possible: today > [*load(), *DAYS][0]"]
  expect findings("rate = [7, 9, *load()][today.year - 2027]") == [
    "2029-01-01 possible: table runs out, and raises an exception: [7, 9, *load()][today.year - 2027]",
  ]
}

test "the names beside a starred one get their values" {
  unpacking = each(
    "year, *_ = today.timetuple()",
    "*_, year, _, _ = today.timetuple()[:3]",
    "_, *rest = None, today.year; year = rest[0]",
    "year, *_ = str(today).split('-'); year = int(year)",
    "*_, year = today.strftime('%d %m %Y').split(); year = int(year)",
    "year, _, *_ = today.year, *load()",
    "*_, year = *load(), today.year",
    "for name, *years in [('door', today.year)]: year, = years",
  )
  expect findings("{unpacking}\nif year > 2029: pass")
    == ["2030-01-01 becomes true for good: year > 2029"]
}

test "a starred name holds the rest of a table that the clock picks" {
  source = """
    T = [[0, date(2028, 2, 28), date.min]] + [[0, date(2028, 2, 28)] for _ in range(6)]
    _, *days = T[today.weekday()]
    for day in days:
      if today > day: pass
    """
  expect findings(source) == ["2028-02-29 becomes true for good: today > day"]
}
