import server/scenarios { CommandResult }
import ../main { run_on }
import ../report { findings, report_on }

const holidays = "HOLIDAYS = \{date(2027, 12, 25), date(2028, 2, 28), date(2027, 5, 1)}\n"

test "a table of days runs out after its last entry" {
  expect findings(holidays + "if today in HOLIDAYS: pass")
    == ["2028-02-29 table runs out: today in HOLIDAYS"]
  expect findings(holidays + "if today + timedelta(days=2) not in HOLIDAYS: pass")
    == ["2028-02-27 table runs out: today + timedelta(days=2) not in HOLIDAYS"]
}

test "a weekend rule doesn't hide a table beside it" {
  expect findings(holidays + "if today.weekday() in (5, 6) or today in HOLIDAYS: pass") == [
    "2028-02-29 table runs out: today in HOLIDAYS",
    "weekly today.weekday() in (5, 6) or today in HOLIDAYS",
  ]
}

test "a table's first entry doesn't hide a switch for good on its day" {
  condition = "today in [date(2030, 1, 1)] or today.year >= 2030"
  expect findings("if {condition}: pass") == [
    "2030-01-01 becomes true for good: {condition}",
    "2030-01-02 table runs out: today in [date(2030, 1, 1)]",
  ]
}

test "a yearly table runs out on a new year's day" {
  expect findings(
    "T = \{2027: [(12, 25)], 2028: [(12, 25)]}\nif (today.month, today.day) in T[today.year]: pass"
  ) == ["2029-01-01 table runs out, and raises KeyError: T[today.year]"]
  expect findings("rate = [5, 6, 7][today.year - 2026]")
    == ["2029-01-01 table runs out, and raises IndexError: [5, 6, 7][today.year - 2026]"]
  expect findings("T = \{2027: 5, 2028: 6}\nif T.get(today.year, 0): pass")
    == ["2029-01-01 table runs out: T.get(today.year, 0)"]
}

test "a table's end is certain even if its values are unknown" {
  expect findings("T = \{2027: load(), 2028: load()}; a = T[today.year]")
    == ["2029-01-01 table runs out, and raises KeyError: T[today.year]"]
}

test "a gap in a table is listed, and so is a late beginning" {
  expect findings("T = \{2028: 1, 2030: 1}; a = T[today.year]") == [
    "2028-01-01 table begins: T[today.year]",
    "2029-01-01 table has no entry through 2029-12-31, and raises KeyError: T[today.year]",
    "2031-01-01 table runs out, and raises KeyError: T[today.year]",
  ]
  expect findings("T = \{(2027, 1): 1, (2027, 3): 1}; a = T[today.year, today.month]")[0]
    .starts_with("2027-02-01 table has no entry through 2027-02-28")
}

test "a table's values can switch a branch" {
  expect findings("T = \{2027: 5, 2028: 7, 2029: 5}\nif T[today.year] > 6: pass")[..2] == [
    "2028-01-01 becomes true through 2028-12-31, and again later: T[today.year] > 6",
    "2029-01-01 becomes false through 2029-12-31: T[today.year] > 6",
  ]
}

test "a lookup that's guarded doesn't raise" {
  expect findings("T = \{2027: 5}\nif today.year in T and T[today.year] > 3: pass")
    == ["2028-01-01 table runs out: today.year in T"]
  expect findings("if today.weekday() < 2: hours = [8, 9][today.weekday()]")
    == ["weekly today.weekday() < 2"]
}

test "a table that has run out already is set apart" {
  report = report_on([("a.py", "import time\nrate = \{2025: 1}[time.gmtime().tm_year]")])
  expect report.contains("No changes") and report.contains("Already run out\n  2026-01-01  a.py:2")
}

test "unknown data makes a table's end possible" {
  expect findings(holidays + "if today in HOLIDAYS and staffed(): pass")
    == ["2028-02-29 possible: table runs out: today in HOLIDAYS"]
  expect findings("if today in [date(2027, 5, 1), extra]: pass")
    == ["2027-05-02 possible: table runs out: today in [date(2027, 5, 1), extra]"]
  expect findings("if today.year > settings.get('last', 2029): pass")
    == ["2030-01-01 possible: becomes true for good: today.year > settings.get('last', 2029)"]
}

test "what raises again and again is a rhythm" {
  expect findings("a = today.replace(year=today.year + 1)")
    == ["every few years raises ValueError, next on 2028-02-29: today.replace(year=today.year + 1)"]
  expect findings("hours = [8, 8, 8, 8, 8, 9][today.weekday()]")
    == ["weekly raises IndexError, next on 2027-01-10: [8, 8, 8, 8, 8, 9][today.weekday()]"]
}

test "a table that unknown data picks possibly runs out" {
  expect findings("T = \{'north': \{2027: 1}, 'south': \{2027: 2}}; rate = T[shop][today.year]")
    == ["2028-01-01 possible: table runs out, and raises KeyError: T[shop][today.year]"]
}

test "a condition that comes to raise isn't called a rhythm" {
  expect findings("T = \{2027: [1]}; closed = today.weekday() == 6 or today.day in T[today.year]")
    == ["2028-01-01 table runs out, and raises KeyError: T[today.year]"]
}

test "a yearly table is listed where it begins, skips a year and runs out" with scenarios {
  script = """
    from datetime import date, datetime, timedelta
    RATES = \{2028: 19, 2029: 19, 2031: 21}
    print(RATES.get(date.today().year, 0))
    """
  stdout = """
    Changes from 2027-01-09 to 2047-01-08
      2028-01-01  shop/till.py:3  table begins: RATES.get(date.today().year, 0)
      2030-01-01  shop/till.py:3  table has no entry through 2030-12-31: RATES.get(date.today().year, 0)
      2032-01-01  shop/till.py:3  table runs out: RATES.get(date.today().year, 0)

    """
  expect run_on([("shop/till.py", script)], "--from 2027-01-09 shop") == CommandResult { stdout }
}
