import server/scenarios { CommandResult }
import ../main { run_on }
import ../report { findings }

const ends = "2028-12-26 table runs out: today in T"
const possibly_ends = "2028-12-26 possible: table runs out: today in T"
const no_date = "possible: today in T"

// The findings for a loop with this body, over two good rows and another between them.
fn loading(row: Str, body: Str) -> List<Text> {
  rows = "['2027-12-25', {row}, '2028-12-25']"
  findings("T = []\nfor x in {rows}:\n  {body.replace("\n", "\n  ")}\ntoday in T")
}

fn guarded(handler: Str) -> Text { "try: T.append(date.fromisoformat(x))\nexcept {handler}" }

test "a bad row goes to the first handler that catches it" {
  row = each("'tbc'", "'2029-02-29'", "'2030-01-01 '", "None", "2030")
  handlers = "KeyError: T.append(date(2040, 1, 1))\nexcept (TypeError, ValueError): pass"
  expect loading(row, guarded(handlers)) == [ends]
}

test "the table is what the handler makes of it" {
  expect loading("'tbc'", guarded("ValueError: T.append(date(2029, 1, 5))"))
    == ["2029-01-06 table runs out: today in T"]
}

test "a good row doesn't reach the handler, whatever that does" {
  handler = each("ValueError: break", "Exception: raise", "KeyError: T.append(date(2040, 1, 1))")
  expect loading("'2028-01-01'", guarded(handler)) == [ends]
}

test "storing a row or tidying its text is no risk, but other unknown code is" {
  harmless =
    each("log.append(x)", "log.setdefault(x)", "x.title()", "x.capitalize()", "x.casefold()")
  body = "try: T.append(date.fromisoformat(x)); STEP\nexcept ValueError: T.append(date(2040, 1, 1))"
  expect loading("'2028-01-01'", body.replace("STEP", harmless)) == [ends]
  expect loading("'2028-01-01'", body.replace("STEP", "log.send(x)"))
    .all(line => line.contains("possible"))
}

test "nothing after the bad step is run, but what came before it stays" {
  source = """
    T = []
    def add(x):
      T.append(date(2028, 12, 25))
      if today > date.fromisoformat(x): T.clear()
      T.append(date(2040, 1, 1))
    for x in ['tbc']:
      try: add(x)
      except ValueError: pass
    today in T
    """
  expect findings(source) == [ends]
}

test "a row that's too short raises too" {
  step = each(
    "T.append(date.fromisoformat(x.split()[0]))",
    "day, *notes = x.split(); T.append(date.fromisoformat(day))",
    "year, month, day = x.split('-'); T.append(date(int(year), int(month), int(day)))",
    "if x[0] != '#': T.append(date.fromisoformat(x))",
  )
  expect loading("''", "try:\n  {step}\nexcept (IndexError, ValueError): pass") == [ends]
}

test "a table that unknown code may have filled isn't too short" {
  source = """
    for attempt in range(3):
      try:
        found = []; scan(found); first = found[0]
        if today.year > 2029: pass
      except Exception: pass
    """
  expect findings(source) == ["2030-01-01 becomes true for good: today.year > 2029"]
}

test "a row that's unknown data, or a setting's default, may add to the table" {
  row = each("read()", "os.getenv('DAY', '')", "os.getenv('DAY', '2028-01-01')")
  expect loading(row, guarded("ValueError: pass")) == [possibly_ends]
}

test "a format that isn't followed stays unknown data, as do names under a locale" {
  (start, format) = each(("", "%G %c"), ("locale.setlocale(locale.LC_ALL, '')\n", "%d %B %Y"))
  body = """
    try: T.append(date.fromisoformat(x))
    except ValueError:
      try: T.append(datetime.strptime(x, '{format}').date())
      except ValueError: pass
    """
  expect loading("'1 Mai 2030'", start + body) == [possibly_ends]
}

test "a bad row that nothing catches, or that ends the load, is unknown data" {
  handler =
    each("KeyError: pass", "ValueError: break", "ValueError: raise", "ValueError: sys.exit()")
  expect loading("'tbc'", guarded(handler)) == [no_date]
  expect loading("'tbc'", "T.append(date.fromisoformat(x))") == [possibly_ends]
}

test "a `try` around the whole load guards no row" {
  source = """
    def load():
      try: return [date.fromisoformat(x) for x in ['2027-12-25', 'tbc']]
      except ValueError: return []
    T = load()
    today in T
    """
  expect findings(source) == [no_date]
}

test "a handler is still reached if anything else in the row may raise" {
  step = each("check(day)", "seen = [1]; seen.remove(read())", "int(os.getenv('N', '5'))")
  source = """
    for x in ['2027-12-25']:
      try: day = date.fromisoformat(x); {step}
      except ValueError:
        if today.year > 2029: pass
    """
  expect findings(source) == ["2030-01-01 possible: becomes true for good: today.year > 2029"]
}

test "a handler sees the table as it was when unknown code raised" {
  source = """
    ends = [2027]; ends.append(2028)
    for x in ['2029', '2030']:
      try:
        year = int(x)
        if x == '2030': check()
        ends.append(year)
      except ValueError:
        if today.year > ends[-1]: pass
    """
  expect findings(source).has("2030-01-01 possible: becomes true for good: today.year > ends[-1]")
}

test "what a thread's job raises doesn't cut short the guard that started it" {
  source = """
    import threading
    for x in ['tbc']:
      try:
        threading.Thread(target=date.fromisoformat, args=(x,)).start()
        if today.year > 2029: pass
      except ValueError: pass
    """
  expect findings(source) == ["2030-01-01 becomes true for good: today.year > 2029"]
}

test "the rows of a table that the clock picks are guarded too" {
  source = """
    DAYS = \{2027: ['day', '2027-12-25'], 2028: ['2028-12-25', 'tbc', '2028-02-30']}
    T = []
    for x in DAYS.get(today.year, []):
      try: T.append(date.fromisoformat(x))
      except ValueError: pass
    today in T
    """
  expect findings(source) == [ends, "2029-01-01 table runs out: DAYS.get(today.year, [])"]
}

test "the shop has a loader that skips its file's bad lines" with scenarios {
  script = """
    from datetime import date

    closed = set()
    with open("closed.txt") as f:
        for line in f:
            try:
                day = date.fromisoformat(line.strip())
            except ValueError:
                continue
            closed.add(day)
    if date.today() in closed:
        print("locked")

    """
  stdout = """
    Changes from 2027-01-09 to 2047-01-08
      2028-12-26  shop/door.py:11  table runs out: date.today() in closed

    Data files
      read  shop/closed.txt

    """
  files: List<(Str, Str)> = [
    ("shop/door.py", script[..]),
    ("shop/closed.txt", "Days we are closed\n\n2026-12-25\n2027-12-25\n2028-12-25\n2029-02-29\n"),
  ]
  expect run_on(files) == CommandResult { stdout }
}

test "the shop has a loader that skips bad rows of CSV" with scenarios {
  script = """
    import csv
    from datetime import date

    RATES = \{}
    with open("rates.csv") as f:
        for row in csv.reader(f):
            try:
                RATES[int(row[0])] = float(row[1])
            except ValueError:
                print("skipped", row)
    print(RATES[date.today().year])

    """
  stdout = """
    Changes from 2027-01-09 to 2047-01-08
      2029-01-01  shop/tax.py:11  table runs out, and raises KeyError: RATES[date.today().year]

    Data files
      read  shop/rates.csv

    """
  files: List<(Str, Str)> = [
    ("shop/tax.py", script[..]),
    ("shop/rates.csv", "year,rate\n2026,0.2\n2027,0.2\n2028,0.21\n2029,tbc\n"),
  ]
  expect run_on(files) == CommandResult { stdout }
}

test "the shop has a helper that gives None for a bad date" with scenarios {
  script = """
    from datetime import date, datetime

    def parse(text):
        try:
            return datetime.strptime(text, "%d.%m.%Y").date()
        except ValueError:
            return None

    STOCKTAKES = [parse(t) for t in ["30.06.2026", "30.06.2027", "30.06.2028", "31.06.2029"]]
    if date.today() in STOCKTAKES:
        print("locked")

    """
  stdout = """
    Changes from 2027-01-09 to 2047-01-08
      2028-07-01  shop/door.py:10  table runs out: date.today() in STOCKTAKES

    """
  files: List<(Str, Str)> = [("shop/door.py", script[..])]
  expect run_on(files, "--from 2027-01-09 shop") == CommandResult { stdout }
}

test "the shop has a guarded row that's unknown data" with scenarios {
  script = """
    import os
    from datetime import date

    closed = set()
    for text in ["2026-12-25", "2027-12-25", "tbc", os.environ["EXTRA_DAY"]]:
        try:
            closed.add(date.fromisoformat(text))
        except ValueError:
            pass
    if date.today() in closed:
        print("locked")

    """
  stdout = """
    Changes from 2027-01-09 to 2047-01-08
      2027-12-26  shop/door.py:10  possible: table runs out: date.today() in closed

    """
  files: List<(Str, Str)> = [("shop/door.py", script[..])]
  expect run_on(files, "--from 2027-01-09 shop") == CommandResult { stdout }
}
