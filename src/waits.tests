import ./report { findings }

const rates = "RATES = \{2027: 1, 2028: 2}\n"
const rates_end = "2029-01-01 possible: table runs out, and raises KeyError: RATES[today.year]"

test "a job that runs once a day is reached, wherever its last day is kept" {
  (setup, last_day) = each(
    ("", "last_day"),
    ("class Door: pass\ndoor = Door()\n", "door.day"),
    ("state = \{}\n", "state['day']"),
    ("state = load()\n", "state['day']"),
  )
  wait = each("today != LAST", "(today - LAST).days >= 7")
  source = """
    LAST = date.today()
    while True:
      today = date.today()
      if {wait}:
        LAST = today
        rate = RATES[today.year]
    """
  expect findings(rates + setup + source.replace("LAST", last_day)) == [rates_end]
}

test "a wait is got past, however it's written" {
  wait = each(
    "today > start",
    "(today - start).days",
    "today.month != start.month",
    "today >= start + timedelta(days=7 - start.weekday())",
    "today.toordinal() // 7 - start.toordinal() // 7 > 1",
    "today not in \{start}",
    "str(today) != start.isoformat()",
    "datetime.now().date() != start",
  )
  source = """
    start = date.today()
    def tick():
      today = date.today()
      if {wait}: rate = RATES[today.year]
    """
  expect findings(rates + source) == [rates_end]
}

test "a wait hides nothing that's joined to it, or that comes after it" {
  expect findings("if date.today() != today and today.year > 2029: pass") == [
    "2030-01-01 possible: may become true for good: date.today() != today and today.year > 2029",
  ]
  expect findings(rates + "while True:\n if date.today() == today: continue\n RATES[today.year]")
    == [rates_end]
}

test "a wait for an anniversary is got past, though it can raise" {
  wait = "date.today() >= today.replace(year=today.year + 1)"
  expect findings(rates + "if {wait}: RATES[today.year]").has(rates_end)
}

test "two readings of the day don't make a condition possible" {
  christmas = "date.today() == date(date.today().year, 12, 25)"
  expect findings("if {christmas} and today.year < 2030: pass")
    == ["2029-12-26 becomes false for good: {christmas} and today.year < 2030"]

  rereading = each(
    "if pressed(): today = date.today()",
    "while running(): today = date.today()",
    "if date.today() != today: raise SystemExit",
  )
  expect findings("{rereading}\nif today.year > 2029: pass")
    == ["2030-01-01 becomes true for good: today.year > 2029"]
}

test "a key that's always in this year's table isn't a wait" {
  source = """
    T = \{year: \{day: year - 2027 for day in range(7)} for year in (2027, 2028)}
    if T[date.today().year].get(date.today().weekday(), 0) > 0: pass
    """
  expect findings(source)[0].starts_with("2028-01-01 becomes true through 2028-12-31:")
}

test "one reading of the clock never differs from itself" {
  expect findings(rates + "same = today\nif today != same: RATES[today.year]").is_empty()
  expect findings(rates + "now = datetime.now()\nif now.date() > now.date(): RATES[now.year]")
    .is_empty()
}

test "a wait that a written date caps is possible, and hides nothing" {
  source = """
    import lock
    END = date(2031, 1, 1)
    start = date.today()
    while True:
        today = date.today()
        if today >= min(start + timedelta(days=30), END):
            if today.year >= 2029:
                lock.call_engineer()
    """
  expect findings(source) == [
    "2029-01-01 possible: becomes true for good: today.year >= 2029",
    "2031-01-01 possible: becomes true for good: today >= min(start + timedelta(days=30), END)",
  ]
}

test "a wait with a written date has the same calendar, whether it's counted in days or in seconds" {
  set_time_limit(120s)
  due = each(
    "due = min(start + WAIT, END)",
    "due = min([END, start + WAIT, END + WAIT])",
    "due = min(start + 2 * WAIT, END + WAIT) - WAIT",
    "due = min(min(start + WAIT, END + WAIT), END)",
    "due = max(start + WAIT, END)",
    "due = start + WAIT\nif due > END: due = END",
    "due = END if rented() else start + WAIT",
  )
  wait = each(
    "if now >= due: INNER",
    "if now < due: pass\n  else: INNER",
    "if now < due: INNER",
    "if (now - due).days >= 0 and now.year >= 2029: pass",
  )
  source = "END, WAIT = KIND(2031, 1, 1), timedelta(days=30)\nstart = KIND.today()\n{due}\n"
    + "while True:\n  now = KIND.today()\n  {wait.replace("INNER", "now.year >= 2029")}"
  in_days = findings(source.replace("KIND", "date")).filter(line => not line.ends_with("due > END"))
  expect in_days
    == findings(source.replace("KIND", "datetime")).filter(line => not line.ends_with("due > END"))
  expect in_days.map(line => line.first_bytes(19)) == ["2029-01-01 possible", "2031-01-01 possible"]
}

test "a capped day that nothing waits for keeps its calendar" {
  expect findings("if today >= min(today + timedelta(days=30), date(2031, 1, 1)): pass")[0]
    .starts_with("2031-01-01 becomes true for good")
  expect findings("if date.today() >= max(today, date(2031, 1, 1)): pass")[0]
    .starts_with("2031-01-01 becomes true for good")
  expect findings("if date.today() >= min(today, date(2031, 1, 1)): pass").is_empty()
  expect findings("if date.today() >= min(date(today.year, 12, 1), date(2031, 1, 1)): pass")[0]
    .starts_with("2030-12-01 becomes true for good")
}
