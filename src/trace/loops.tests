import server/scenarios { CommandResult }
import ../main { run_on }
import ../report { findings }

const holidays = "HOLIDAYS = [date(2027, 5, 1), date(2028, 2, 28), date(2027, 12, 25)]\n"

test "a loop that looks for today is a table" {
  source = """
    def is_holiday():
      for day in HOLIDAYS:
        if day == today: return True
      return False
    if is_holiday(): pass
    closed = False
    for day in HOLIDAYS:
      if day != today: continue
      closed = True
      break
    if closed: pass
    """
  expect findings(holidays + source)
    == ["2028-02-29 table runs out: day == today", "2028-02-29 table runs out: day != today"]
}

test "a table of periods runs out after the last" {
  source = """
    for first, last in [(date(2027, 8, 1), date(2027, 8, 14)), (date(2028, 8, 1), date(2028, 8, 14))]:
      if first <= today and today <= last: pass
    """
  expect findings(source) == ["2028-08-15 table runs out: first <= today and today <= last"]
}

test "a table whose last period has no end doesn't run out" {
  source = """
    for first, last in [(date(2027, 8, 1), date(2027, 8, 14)), (date(2027, 8, 15), date.max)]:
      if first <= today <= last: pass
    """
  expect findings(source) == [
    "2027-08-01 table begins: first <= today <= last",
    "2027-08-15 becomes true for good: first <= today <= last",
  ]
}

test "a table runs out though its first period has no start, or another row comes every year" {
  periods = """
    for first, last in [(date.min, date(2027, 12, 31)), (date(2028, 1, 1), date(2028, 6, 30))]:
      if first <= today <= last: pass
    """
  expect findings(periods) == [
    "2028-01-01 becomes false for good: first <= today <= last",
    "2028-07-01 table runs out: first <= today <= last",
  ]

  days = """
    for year, month, day in [(today.year, 12, 25), (2028, 5, 1), (2029, 5, 7)]:
      if today == date(year, month, day): pass
    """
  expect findings(days) == [
    "2029-05-08 table runs out: today == date(year, month, day)",
    "yearly today == date(year, month, day)",
  ]
}

test "a table's end is reached if its last row is" {
  source = """
    for open_until, day in [(2026, date(2027, 5, 1)), (9999, date(2028, 2, 28))]:
      if today.year < open_until:
        if day == today: pass
    """
  expect findings(source) == ["2028-02-29 table runs out: day == today"]
}

test "a table's end is possible if unknown data has a say in any row" {
  source = """
    for day in [date(2027, 5, 1), settings.get("fair", date(2028, 2, 28))]:
      if day == today: pass
    """
  expect findings(source) == ["2028-02-29 possible: table runs out: day == today"]
}

test "each row that switches for good is listed" {
  source = """
    for name, last in [("fridge", date(2028, 5, 31)), ("scales", date(2030, 1, 31))]:
      if today > last: print(name)
    """
  expect findings(source) == [
    "2028-06-01 becomes true for good: today > last",
    "2030-02-01 becomes true for good: today > last",
  ]
}

test "a main loop doesn't make its conditions possible" {
  source = """
    while running():
      for card in swipes():
        now = datetime.now()
        if now.year > 2029: pass
    """
  expect findings(source) == ["2030-01-01 becomes true for good: now.year > 2029"]
}

test "what a loop changes isn't taken for its first value" {
  source = """
    tries = 0
    while True:
      if tries > 3 and today.year > 2029: pass
      tries += 1
    """
  expect findings(source)
    == ["2030-01-01 possible: may become true for good: tries > 3 and today.year > 2029"]
}

test "a change that takes several turns to pass through a loop's flags is followed" {
  source = """
    a = b = c = False
    while True:
      if c and today.year > 2029: pass
      if b: c = True
      if a: b = True
      a = True
    """
  expect findings(source)
    == ["2030-01-01 possible: may become true for good: c and today.year > 2029"]
}

test "a search for the next working day meets the table's end" {
  expect findings(holidays + "day = today\nwhile day in HOLIDAYS: day += timedelta(days=1)")
    == ["2028-02-29 table runs out: day in HOLIDAYS"]
}

test "a tuple from the clock is unpacked" {
  expect findings("year, week, _ = today.isocalendar()\nif year > 2027: pass")
    == ["2028-01-03 becomes true for good: year > 2027"]
}

test "a table that a comprehension builds is followed" {
  table = each(
    "\{date.fromisoformat(text) for text in ['2027-05-01', '2028-02-28']}",
    "[date(year, 2, 28) for year in range(2020, 2040) if year < 2029]",
    "\{day: 1 for days in [HOLIDAYS] for day in days}",
  )
  expect findings(holidays + "T = {table}\nif today in T: pass")
    == ["2028-02-29 table runs out: today in T"]
}

test "a search by a generator is a table" {
  expect findings(holidays + "if any(day == today for day in HOLIDAYS): pass")
    == ["2028-02-29 table runs out: day == today"]
  expect findings(holidays + "coming = next(day for day in sorted(HOLIDAYS) if day > today)").has(
    "2028-02-28 raises StopIteration for good: next(day for day in sorted(HOLIDAYS) if day > today)"
  )
}

test "a table that's asked about several days runs out once" {
  expect findings(
    holidays + "for ahead in range(3):\n if today + timedelta(days=ahead) in HOLIDAYS: pass"
  ) == ["2028-02-27 table runs out: today + timedelta(days=ahead) in HOLIDAYS"]
}

test "a loop over this year's rows meets no unknown data" {
  source = """
    T = \{2027: [(12, 25)], 2028: [(5, 1), (12, 25)]}
    for month, day in T[today.year]:
      if today == date(today.year, month, day): pass
    """
  expect findings(source) == ["2029-01-01 table runs out, and raises KeyError: T[today.year]"]
}

test "a time that an earlier turn kept isn't taken for the present" {
  source = """
    state = \{"opened": datetime.now()}
    while True:
      if state["opened"].date() != today:
        if today.year > 2029: pass
      state["opened"] = datetime.now()
    """
  expect findings(source) == ["2030-01-01 possible: becomes true for good: today.year > 2029"]
}

test "a time that a loop kept is followed after it" {
  source = """
    log = []
    for card in swipes(): log.append(datetime.now())
    if len(log) > 100 and log[0].year > 2029: pass
    """
  expect findings(source)
    == ["2030-01-01 possible: may become true for good: len(log) > 100 and log[0].year > 2029"]
}

test "a main loop's timeouts aren't listed" {
  turn = each(
    "if time.time() - T['last'] > 60: T['last'] = time.time()",
    "now = time.time(); log = [t for t in log if now - t < 60]; log.append(now)",
    "now = time.time(); log.append(now); log = [t for t in log if now - t < 60]",
    "if swipe(): log.append(time.time())\n  busy = any(time.time() - t < 60 for t in log)",
    "now = time.time(); log.append(now); busy = len([t for t in log if now - t < 60]) > 5",
    "log.append(time.time()); slow = max(log) - min(log) > 60",
  )
  expect findings("import time\nT, log = \{'last': 0}, []\nwhile True:\n  {turn}").is_empty()
}

test "a count that's kept beside the time goes on rising" {
  source = """
    state = \{"nights": 0}
    while True:
      state["now"] = datetime.now()
      if state["now"].hour > 21: state["nights"] += 1
      if state["nights"] > 100:
        if today.year > 2029: pass
    """
  expect findings(source)[0] == "2030-01-01 possible: becomes true for good: today.year > 2029"
}

test "a loop that looks a year ahead has one line for a deadline, and one for a table" {
  set_time_limit(120s)
  source = """
    END = date(2030, 1, 1)
    HOLIDAYS = [date(2027, 12, 25), date(2028, 12, 25)]
    for n in range(365):
        day = date.today() + timedelta(days=n)
        if day in HOLIDAYS:
            print("closed on", day)
        if day >= END:
            print("no bookings on", day)
    """
  expect findings(source) == [
    "2027-12-28 table runs out: day in HOLIDAYS",
    "2029-01-02 becomes true for good: day >= END",
  ]
}

test "separate written deadlines keep a line each, though the clock is shifted" {
  (deadlines, condition) = each(
    ("date(2030, 1, 2), date(2031, 1, 2)", "today + timedelta(days=n) >= end"),
    ("2025, 2026", "today.year - end >= 5"),
    ("1893456000, 1924992000", "time.time() - end >= 0"),
  )
  source = "import time\nfor n in range(2):\n  for end in [{deadlines}]: {condition}"
  expect findings(source).map(line => line.first_bytes(10)) == ["2030-01-01", "2031-01-01"]
}

test "two calls in one turn keep a line each" {
  source = """
    def is_over(day, end): return day >= end
    for end in [date(2030, 1, 2), date(2031, 1, 2)]:
      is_over(today + timedelta(days=1), end), is_over(today, end)
    """
  expect findings(source).map(line => line.first_bytes(10))
    == ["2030-01-01", "2030-01-02", "2031-01-01", "2031-01-02"]
}

test "a rhythm that starts for good is listed once in a loop that looks ahead" {
  source = """
    for n in range(9):
      day = today + timedelta(days=n)
      if day.weekday() < 5 and day >= date(2030, 1, 9): pass
    """
  expect findings(source).map(line => line.cut(':').0)
    == ["2030-01-01 becomes true through 2030-01-03, and again later"]
}

test "a shifted lookup only skips a year that its table lacks" {
  lookup = "today + timedelta(days=360) in [date(2028, 12, 25), date(LAST, 12, 25)]"
  expect findings("{lookup} or staffed()".replace("LAST", "2029")).size == 1
  expect findings(lookup.replace("LAST", "2030"))[0].contains("table has no entry")
}

test "a while loop that looks ahead has the calendar of the for loop" {
  set_time_limit(120s)
  (start, end) = each(
    ("n = 0\nwhile n < 30:\n  day = today + timedelta(days=n)", "n += 1"),
    ("n, day = 0, today\nwhile n < 30:", "n += 1; day += timedelta(days=1)"),
    ("day = today\nwhile day < today + timedelta(days=30):", "day += timedelta(days=1)"),
  )
  body = "day >= date(2030, 1, 30), day in [date(2028, 1, 30)], day == date(2029, 1, 30)"
  expect findings("{start}\n  {body}\n  {end}\ntoday.year > 2030") == findings(
    "for n in range(30):\n  day = today + timedelta(days=n)\n  {body}\ntoday.year > 2030"
  )
}

fn looking_ahead(setup: Str, use: Str) -> List<Text> {
  findings("{setup}\nfor n in range(14):\n  day = today + timedelta(days=n)\n  {use}")
    .map(line => Text(line.cut(':').0))
}

test "a loop that looks ahead lists each period's start once" {
  setup = "A, B, C, D = date(2029, 3, 1), date(2031, 3, 1), date(2033, 3, 1), date(2035, 3, 1)"
  expect looking_ahead(setup, "A <= day <= B")
    == ["2029-02-16 becomes true through 2031-02-16", "2031-02-17 becomes false for good"]
  expect looking_ahead(setup, "A <= day <= B or C <= day <= D").map(line => line.first_bytes(10))
    == ["2029-02-16", "2031-02-17", "2033-02-16", "2035-02-17"]
}

test "a loop that looks ahead lists a table's beginning once" {
  expect looking_ahead("", "day.year in [2029]")
    == ["2028-12-19 table begins", "2029-12-19 table runs out"]
}

test "a loop that looks ahead lists each gap that raises once" {
  expect looking_ahead("T = \{2027: 1, 2029: 2, 2031: 3}", "T[day.year]") == [
    "2027-12-19 table has no entry through 2028-12-18, and raises KeyError",
    "2029-12-19 table has no entry through 2030-12-18, and raises KeyError",
    "2031-12-19 table runs out, and raises KeyError",
  ]
  expect findings(
    "for n in range(2): \{2027: 1, 2028: 1, 2029: 2, 2031: 3, 2032: 3}[today.year + n]"
  ).map(line => line.first_bytes(10)) == ["2029-01-01", "2032-01-01"]
}

test "the shop has a loop that looks ahead, with no data" with scenarios {
  sign = """
    import json
    from datetime import date, timedelta

    WORKS_FROM, WORKS_TO = date(2029, 3, 1), date(2031, 3, 1)
    for ahead in range(14):
        day = date.today() + timedelta(days=ahead)
        if WORKS_FROM <= day <= WORKS_TO:
            print(day, "use the side door")
    if date.today().isoformat() in json.load(open("holidays.json")):
        print("closed")

    """
  stdout = """
    Changes from 2027-01-09 to 2047-01-08
      2029-02-16  shop/sign.py:7  becomes true through 2031-02-16: WORKS_FROM <= day <= WORKS_TO
      2031-02-17  shop/sign.py:7  becomes false for good: WORKS_FROM <= day <= WORKS_TO

    No date, as the clock is compared with unknown data
      shop/sign.py:9  possible: date.today().isoformat() in json.load(open("holidays.json"))

    """
  files: List<(Str, Str)> = [
    ("shop/sign.py", sign[..]),
    ("shop/holidays.json", "[\"2027-12-25\"]\n"),
  ]
  expect run_on(files, "--from 2027-01-09 shop") == CommandResult { stdout }
}

test "a loop searches a table that's joined from a spread list and a tuple" with scenarios {
  script = """
    from datetime import date, datetime, timedelta
    EASTER = [date(2027, 3, 26), date(2028, 4, 14)]
    WORKS = (date(2028, 8, 1),)
    for day in [*EASTER] + list(WORKS):
        if day == date.today():
            print("closed")
    """
  stdout = """
    Changes from 2027-01-09 to 2047-01-08
      2028-08-02  shop/door.py:5  table runs out: day == date.today()

    """
  expect run_on([("shop/door.py", script)], "--from 2027-01-09 shop") == CommandResult { stdout }
}
