import ../report { findings_in, report_on }

test "a table is followed from one script to another" {
  (line, name) = each(
    ("from common.tables import RATES", "RATES"),
    ("from common.tables import *", "RATES"),
    ("import common.tables", "common.tables.RATES"),
    ("import common.tables as t", "t.RATES"),
    ("from common import tables", "tables.RATES"),
    ("from .common.tables import RATES as R", "R"),
  )
  report = report_on([
    ("shop/till.py", "from datetime import *\n{line}\nrate = {name}[date.today().year]"),
    ("shop/common/tables.py", "RATES = \{2027: 5}"),
  ])
  expect findings_in(report)
    == ["2028-01-01 shop/till.py:3 table runs out, and raises KeyError: {name}[date.today().year]"]
}

test "scripts that import each other, or inside a branch, are read once" {
  report = report_on([
    (
      "a.py",
      "import datetime\nif x:\n import b\nelse:\n import b\n b.check(datetime.date.today())",
    ),
    ("b.py", "import a\nLAST = 2029\ndef check(day): return day.year > LAST"),
  ])
  expect findings_in(report) == ["2030-01-01 b.py:3 becomes true for good: day.year > LAST"]
}
