import ../report { findings, report_on }

const holidays = "HOLIDAYS = \{date(2027, 12, 25), date(2028, 2, 28), date(2027, 5, 1)}\n"

test "a table of days runs out after its last entry" {
  expect findings(holidays + "if today in HOLIDAYS: pass")
    == ["2028-02-29 table runs out: today in HOLIDAYS"]
  expect findings(holidays + "if today + timedelta(days=2) not in HOLIDAYS: pass")
    == ["2028-02-27 table runs out: today + timedelta(days=2) not in HOLIDAYS"]
}

test "a weekend rule doesn't hide a table beside it" {
  expect findings(holidays + "if today.weekday() in (5, 6) or today in HOLIDAYS: pass") == [
    "2028-02-29 table runs out: today in HOLIDAYS",
    "weekly today.weekday() in (5, 6) or today in HOLIDAYS",
  ]
}

test "a table's first entry doesn't hide a switch for good on its day" {
  condition = "today in [date(2030, 1, 1)] or today.year >= 2030"
  expect findings("if {condition}: pass") == [
    "2030-01-01 becomes true for good: {condition}",
    "2030-01-02 table runs out: today in [date(2030, 1, 1)]",
  ]
}

test "a yearly table runs out on a new year's day" {
  expect findings(
    "T = \{2027: [(12, 25)], 2028: [(12, 25)]}\nif (today.month, today.day) in T[today.year]: pass"
  ) == ["2029-01-01 table runs out, and raises KeyError: T[today.year]"]
  expect findings("rate = [5, 6, 7][today.year - 2026]")
    == ["2029-01-01 table runs out, and raises IndexError: [5, 6, 7][today.year - 2026]"]
  expect findings("T = \{2027: 5, 2028: 6}\nif T.get(today.year, 0): pass")
    == ["2029-01-01 table runs out: T.get(today.year, 0)"]
}

test "a table's end is certain even if its values are unknown" {
  expect findings("T = \{2027: load(), 2028: load()}; a = T[today.year]")
    == ["2029-01-01 table runs out, and raises KeyError: T[today.year]"]
}

test "a gap in a table is listed, and so is a late beginning" {
  expect findings("T = \{2028: 1, 2030: 1}; a = T[today.year]") == [
    "2028-01-01 table begins: T[today.year]",
    "2029-01-01 table has no entry through 2029-12-31, and raises KeyError: T[today.year]",
    "2031-01-01 table runs out, and raises KeyError: T[today.year]",
  ]
  expect findings("T = \{(2027, 1): 1, (2027, 3): 1}; a = T[today.year, today.month]")[0]
    .starts_with("2027-02-01 table has no entry through 2027-02-28")
}

test "a table's values can switch a branch" {
  expect findings("T = \{2027: 5, 2028: 7, 2029: 5}\nif T[today.year] > 6: pass")[..2] == [
    "2028-01-01 becomes true through 2028-12-31, and again later: T[today.year] > 6",
    "2029-01-01 becomes false through 2029-12-31: T[today.year] > 6",
  ]
}

test "a lookup that's guarded doesn't raise" {
  expect findings("T = \{2027: 5}\nif today.year in T and T[today.year] > 3: pass")
    == ["2028-01-01 table runs out: today.year in T"]
  expect findings("if today.weekday() < 2: hours = [8, 9][today.weekday()]")
    == ["weekly today.weekday() < 2"]
}

test "a table that has run out already is set apart" {
  report = report_on([("a.py", "import time\nrate = \{2025: 1}[time.gmtime().tm_year]")])
  expect report.contains("No changes") and report.contains("Already run out\n  2026-01-01  a.py:2")
}

test "unknown data makes a table's end possible" {
  expect findings(holidays + "if today in HOLIDAYS and staffed(): pass")
    == ["2028-02-29 possible: table runs out: today in HOLIDAYS"]
  expect findings("if today in [date(2027, 5, 1), extra]: pass")
    == ["2027-05-02 possible: table runs out: today in [date(2027, 5, 1), extra]"]
  expect findings("if today.year > settings.get('last', 2029): pass")
    == ["2030-01-01 possible: becomes true for good: today.year > settings.get('last', 2029)"]
}

test "what raises again and again is a rhythm" {
  expect findings("a = today.replace(year=today.year + 1)")
    == ["every few years raises ValueError, next on 2028-02-29: today.replace(year=today.year + 1)"]
  expect findings("hours = [8, 8, 8, 8, 8, 9][today.weekday()]")
    == ["weekly raises IndexError, next on 2027-01-10: [8, 8, 8, 8, 8, 9][today.weekday()]"]
}

test "a table that unknown data picks possibly runs out" {
  expect findings("T = \{'north': \{2027: 1}, 'south': \{2027: 2}}; rate = T[shop][today.year]")
    == ["2028-01-01 possible: table runs out, and raises KeyError: T[shop][today.year]"]
}

test "a condition that comes to raise isn't called a rhythm" {
  expect findings("T = \{2027: [1]}; closed = today.weekday() == 6 or today.day in T[today.year]")
    == ["2028-01-01 table runs out, and raises KeyError: T[today.year]"]
}

test "a lookup with a capped key runs out when the clock passes the cap" {
  source = """
    RATES = \{2027: 7, 2028: 9}
    DEPOSITS = \{2027: 25, 2028: 25, 2029: 30}
    year = date.today().year
    print(RATES[min(year, 2028)])
    print(DEPOSITS[min(max(DEPOSITS), year)])
    """
  expect findings(source) == [
    "2029-01-01 table runs out: RATES[min(year, 2028)]",
    "2030-01-01 table runs out: DEPOSITS[min(max(DEPOSITS), year)]",
  ]
}

test "a capped weekday, month or hour never runs out" {
  key = each("today.weekday(), 4", "today.month, 6", "datetime.now().hour, 20")
  expect findings("T = list(range(21))\nT[min({key})]").is_empty()
}

test "a key that falls below its cap for good doesn't begin a table" {
  expect findings("T = \{n: 1 for n in range(-100, 3)}\nT[min(2030 - today.year, 2)]").is_empty()
}

test "a table that ends before its cap only runs out once" {
  expect findings("T = \{2027: 7, 2028: 9}\nT[min(today.year, {each(2029, 2030)})]")
      .map(line => line.cut(':').0)
    == ["2029-01-01 table runs out, and raises KeyError"]
}

test "a cap's line doesn't take the place of another" {
  source = """
    def rate(year): return \{2027: 7, 2028: 9}[year]
    if rate(min(today.year, 2027)) > 5 and today.year >= 2028: rate(today.year)
    """
  expect findings(source).map(line => line.cut(':').0) == [
    "2028-01-01 table runs out",
    "2028-01-01 becomes true for good",
    "2029-01-01 table runs out, and raises KeyError",
  ]
}

test "a cap is possible if unknown data or an earlier turn has a say" {
  lookup = each(
    "load()[min(today.year, 2028)]",
    "T[min(today.year, settings.get('last', 2028))]",
    "T[min(today.year, 2028 if old() else 2029)]",
    "T[min(last.year, 2028)]",
  )
  source =
    "T, last = \{2027: 7, 2028: 9, 2029: 9}, None\nwhile True:\n  if last: {lookup}\n  last = today"
  expect findings(source) == ["2029-01-01 possible: table runs out: {lookup}"]
}

const delivery = "DELIVERY = \{0: 2, 1: 1, 2: 2, 3: 1, 4: 3}\n"

// The dated lines, without their quotes.
fn changes(source: Str) -> List<Text> {
  findings(source).filter(line => line[0].is_digit()).map(line => Text(line.cut_last(':').0))
}

test "a guarded lookup doesn't hide the expiries that use its value" {
  guard = each(
    "if today.weekday() in DELIVERY:\n  days = DELIVERY[today.weekday()]",
    "days = DELIVERY.get(today.weekday())\nif days is not None:",
    "with suppress(KeyError):\n  days = DELIVERY[today.weekday()]",
  )
  start = "{delivery}{guard}\n  arrives = today + timedelta(days=days)\n  "
  expect changes(start + "[1, 2][arrives.year - 2027]")
    == ["2028-12-29 table runs out, and raises IndexError"]
  expect changes(start + "arrives > date(2029, 1, 10)") == ["2029-01-10 becomes true for good"]
  expect changes(start + "next(day for day in [date(2029, 1, 11)] if day > arrives)")
    .has("2029-01-10 raises StopIteration for good")
}

test "a guarded lookup's inner table runs out on the first day that it's asked in vain" {
  expect changes(
    "MENU = \{0: \{2027: 1}, 4: \{2027: 2}}\nif today.weekday() in MENU: MENU[today.weekday()][today.year]"
  ) == ["2028-01-03 table runs out, and raises KeyError"]
  expect changes(
    "T = \{8: [1], 9: [2]}; hour = datetime.now().hour\nif hour in T: T[hour][today.year - 2027]"
  ) == ["2028-01-01 table runs out, and raises IndexError"]
  expect findings(
    "T = \{1: [16] * 31, 2: [17] * 28}\nif today.month in T: T[today.month][today.day - 1]"
  ).has("every few years raises IndexError, next on 2028-02-29: T[today.month][today.day - 1]")
}

test "a switch at noon before a day that's guarded is one change" {
  rule = "datetime.now() + timedelta(days=T[today.weekday()]) > datetime(2029, 1, 10, 12)"
  expect changes("T = \{0: 2, 4: 3}\nif today.weekday() in T: {rule}")
    == ["2029-01-08 becomes true for good"]
}

test "a guarded yearly table hides no deadline in its last year" {
  (rule, day) = each(
    ("today + timedelta(days=T[today.year]) > date(2028, 6, 1)", "2028-05-30"),
    ("today.year * 100 + today.month > 202805 + T[today.year]", "2028-09-01"),
  )
  expect changes("T = \{2027: 2, 2028: 3}\nif today.year in T:\n  if {rule}: pass")
    == ["{day} becomes true for good", "2029-01-01 table runs out"]
}

test "the days on which a guarded lookup would raise make no change" {
  rule = each(
    "today.month >= T[today.year]",
    "today.month in [T[today.year]]",
    "today.weekday() == 6 or today.day == T[today.year]",
    "today >= date(today.year, T[today.year], 1)",
  )
  expect changes("T = \{2027: 4, 2028: 5}\nif today.year in T:\n  if {rule}: pass")
    == ["2029-01-01 table runs out"]
  expect findings(delivery + "if today.weekday() in DELIVERY: DELIVERY[today.weekday()] > 1")
    == ["weekly today.weekday() in DELIVERY"]
}

const feasts = "FEASTS = [date(today.year, 1, 1), date(today.year, 12, 25)]\n"
const fridays = "FRIDAYS = [date(2027, 3, 26), date(2028, 4, 14)]\n"

test "a table's written entries run out, though it also has feasts" {
  search = each(
    "today in FEASTS + FRIDAYS",
    "today not in \{*FRIDAYS, *FEASTS}",
    "str(today) in \{str(day) for day in FRIDAYS + FEASTS}",
    "\{day: 1 for day in FEASTS + FRIDAYS}.get(today)",
  )
  expect findings("{feasts}{fridays}if {search}: pass")
    == ["2028-04-15 table runs out: {search}", "yearly {search}"]
}

test "they also run out in a loop over the sorted table" {
  expect findings("{feasts}{fridays}for day in sorted(FEASTS + FRIDAYS): day == today")
    == ["2028-04-15 table runs out: day == today", "yearly day == today"]
}

test "they possibly run out if unknown data adds to the table" {
  more = each("T = T + load()", "T.extend(load())", "for day in load(): T.append(day)")
  expect findings("{feasts}{fridays}T = FEASTS + FRIDAYS\n{more}\nif today in T: pass")
    == ["2028-04-15 possible: table runs out: today in T", "yearly possible: today in T"]
}

test "they run out beside the feasts of a range of years" {
  table = "T = [date(year, 12, 25) for year in range(today.year - 1, today.year + 2)] + FRIDAYS"
  expect findings("{fridays}{table}\nif today in T: pass")
    == ["2028-04-15 table runs out: today in T", "yearly today in T"]
}

test "a table of feasts alone is a rhythm, also if they move" {
  search = "today in FEASTS + [date(today.year, 3, 22) + timedelta(days=today.year * 11 % 35)]"
  expect findings("{feasts}if {search}: pass") == ["yearly {search}"]
}

const cards =
  "ENDS = [date(2026, 6, 30), date(2027, 1, 31), date(2027, 1, 31), date(2028, 2, 28), date.max]\n"

test "each row that unknown data may pick has its own deadline" {
  pick = each(
    "end = dict(zip(['a', 'b', 'c', 'd', 'e'], ENDS))[card()]",
    "end = dict(zip(['a', 'b', 'c', 'd', 'e'], ENDS)).get(card(), date.min)",
    "end = dict(zip(['a', 'b', 'c', 'd', 'e'], ENDS))[settings.get('card', 'a')]",
    "end = ENDS[slot()]",
    "end = next(end for end in ENDS if fits(end))",
    "for day in ENDS:\n  if fits(day):\n    end = day\n    break",
  )
  expect findings("{cards}{pick}\nif today > end: pass") == [
    "2027-02-01 possible: becomes true for good: today > end",
    "2028-02-29 possible: becomes true for good: today > end",
  ]
}

test "each region's holidays run out, whatever else they hold" {
  (more, rhythms) = each(("", 0), (", date(today.year, 1, 1)", 1))
  table = "H = \{'north': [date(2026, 12, 25), date(2027, 12, 25){more}], 'south': [date(2027, 5, 1), date(2028, 5, 1)]}"
  search = each("today in H[region]", "for day in H[region]: day == today")
  lines = findings("{table}\n{search}").map(line => Text(line.cut_last(':').0))
  expect lines.first_items(2)
    == ["2027-12-26 possible: table runs out", "2028-05-02 possible: table runs out"]
  expect lines.size == 2 + rhythms
}

test "two regions that share a holiday each get one line" {
  table = "H = [[date(2027, 5, 1), date(2027, 12, 25)], [date(2027, 5, 1), date(2027, 12, 25), date(2028, 5, 1)]]"
  expect changes("{table}\nif any(day == today for day in H[region]): pass")
    == ["2027-12-26 possible: table runs out", "2028-05-02 possible: table runs out"]
}

test "a row's values stay together" {
  source = """
    T = \{1: (date(2028, 1, 1), date(2028, 1, 31), True), 2: (date(2029, 1, 1), date(2029, 6, 30), True)}
    T[3] = (date(2030, 1, 1), date(2030, 1, 31), False)
    if T[card()][2]:
      if T[card()][0] <= today <= T[card()][1]: pass
    """
  expect changes(source) == [
    "2028-01-01 possible: becomes true through 2028-01-31",
    "2028-02-01 possible: becomes false for good",
    "2029-01-01 possible: becomes true through 2029-06-30",
    "2029-07-01 possible: becomes false for good",
  ]
}

test "the middle one of three deadlines that branches pick is listed" {
  pick = each(
    "if a: end = 2027\nelif b: end = 2029\nelse: end = 2031",
    "T = \{}\nif a: T['end'] = 2027\nelif b: T['end'] = 2029\nelse: T['end'] = 2031\nend = T['end']",
    "T = load()\nif a: T.end = 2027\nelif b: T.end = 2029\nelse: T.end = 2031\nend = T.end",
    "end = 2027 if a else 2029 if b else 2031",
  )
  expect changes("{pick}\nif today.year > end: pass") == [
    "2028-01-01 possible: may become true through 2031-12-31",
    "2030-01-01 possible: becomes true for good",
    "2032-01-01 possible: becomes true for good",
  ]
}
