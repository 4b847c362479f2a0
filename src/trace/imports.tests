import server/scenarios { CommandResult }
import ../main { run_on }
import ../report { findings_in, report_on }

test "a table is followed from one script to another" {
  (line, name) = each(
    ("from common.tables import RATES", "RATES"),
    ("from common.tables import *", "RATES"),
    ("import common.tables", "common.tables.RATES"),
    ("import common.tables as t", "t.RATES"),
    ("from common import tables", "tables.RATES"),
    ("from .common.tables import RATES as R", "R"),
  )
  report = report_on([
    ("shop/till.py", "from datetime import *\n{line}\nrate = {name}[date.today().year]"),
    ("shop/common/tables.py", "RATES = \{2027: 5}"),
  ])
  expect findings_in(report)
    == ["2028-01-01 shop/till.py:3 table runs out, and raises KeyError: {name}[date.today().year]"]
}

test "scripts that import each other, or inside a branch, are read once" {
  report = report_on([
    (
      "a.py",
      "import datetime\nif x:\n import b\nelse:\n import b\n b.check(datetime.date.today())",
    ),
    ("b.py", "import a\nLAST = 2029\ndef check(day): return day.year > LAST"),
  ])
  expect findings_in(report) == ["2030-01-01 b.py:3 becomes true for good: day.year > LAST"]
}

test "a script's main block isn't run for those that import it" {
  report = report_on([
    ("rules.py", "LAST = 2029\nif __name__ == '__main__': LAST = 2035\nelse: OTHER = 2030"),
    (
      "till.py",
      "import datetime, rules\nyear = datetime.date.today().year\na = year > rules.LAST\nb = year > rules.OTHER",
    ),
  ])
  expect findings_in(report) == [
    "2030-01-01 till.py:3 becomes true for good: year > rules.LAST",
    "2031-01-01 till.py:4 becomes true for good: year > rules.OTHER",
  ]
}

test "what one program does to a module doesn't hide a change in another" {
  report = report_on([
    ("demo.py", "import rules\nrules.IS_DEMO = True"),
    ("rules.py", "IS_DEMO = False\ndef is_late(day):\n if not IS_DEMO: return day.year > 2029"),
    ("till.py", "import datetime, rules\nrules.is_late(datetime.date.today())"),
  ])
  expect findings_in(report) == ["2030-01-01 rules.py:3 becomes true for good: day.year > 2029"]
}

const till = "from datetime import date\nfrom rates import RATES\nRATES[date.today().year]"

const rates_end =
  "2028-01-01 shop/till.py:3 table runs out, and raises KeyError: RATES[date.today().year]"

test "a script imports the one beside it, though their folder is a package" {
  report = report_on([
    ("shop/__init__.py", ""),
    ("shop/rates.py", "RATES = \{2027: 1}"),
    ("shop/till.py", till),
    (each("rates.py", "other/rates.py", "other.py"), "RATES = \{2030: 1}"),
  ])
  expect findings_in(report) == [rates_end]
}

test "a plain folder hides neither Python's module nor a script of its name" {
  leap = "import calendar, datetime\nyear = datetime.date.today().year\ncalendar.isleap(year) and year < 2030"
  report = report_on([
    ("shop/calendar/{each("clean", "calendar", "isleap")}.py"[..], ""),
    ("shop/door.py", leap),
    ("shop/rates/clean.py", ""),
    ("shop/till.py", till),
    ("rates.py", "RATES = \{2027: 1}"),
  ])
  expect findings_in(report).has(rates_end) and not report.contains("possible")
}

test "a package's modules don't hide Python's from each other" {
  report = report_on([
    ("shop/common/__init__.py", ""),
    ("shop/common/calendar.py", ""),
    ("shop/common/days.py", "import calendar\ndef f(y): return calendar.isleap(y) and y < 2030"),
    ("shop/door.py", "import datetime, common.days\ncommon.days.f(datetime.date.today().year)"),
  ])
  expect report.contains("2029-01-01") and not report.contains("possible")
}

test "a table in a package, or beside a folder called csv, is due" with scenarios {
  prices = """
    from datetime import date
    from rates import RATES

    print(RATES[date.today().year])
    """
  door = """
    import csv
    from datetime import date

    with open("csv/closed.csv") as f:
        CLOSED = \{row[0] for row in csv.reader(f)}
    if date.today().isoformat() in CLOSED:
        print("closed")
    """
  stdout = """
    Changes from 2027-12-20 to 2028-01-18
      2027-12-26  shop/door.py:6  table runs out: date.today().isoformat() in CLOSED
      2028-01-01  shop/till.py:4  table runs out, and raises KeyError: RATES[date.today().year]

    """
  files: List<(Str, Str)> = [
    ("shop/__init__.py", ""),
    ("shop/rates.py", "RATES = \{2027: 1}\n"),
    ("shop/till.py", prices),
    ("shop/door.py", door),
    ("shop/csv/closed.csv", "2026-12-25,Christmas\n2027-12-25,Christmas\n"),
    ("shop/csv/clean.py", "print(\"cleaned\")\n"),
  ]
  expect run_on(files, "--from 2027-12-20 --data --due 30 shop")
    == CommandResult { exit_code: 4, stdout }
}
