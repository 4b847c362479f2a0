import ./report { findings }

test "a lookup with a capped key runs out when the clock passes the cap" {
  source = """
    RATES = \{2027: 7, 2028: 9}
    DEPOSITS = \{2027: 25, 2028: 25, 2029: 30}
    year = date.today().year
    print(RATES[min(year, 2028)])
    print(DEPOSITS[min(max(DEPOSITS), year)])
    """
  expect findings(source) == [
    "2029-01-01 table runs out: RATES[min(year, 2028)]",
    "2030-01-01 table runs out: DEPOSITS[min(max(DEPOSITS), year)]",
  ]
}

test "a capped weekday, month or hour never runs out" {
  key = each("today.weekday(), 4", "today.month, 6", "datetime.now().hour, 20")
  expect findings("T = list(range(21))\nT[min({key})]").is_empty()
}

test "a key that falls below its cap for good doesn't begin a table" {
  expect findings("T = \{n: 1 for n in range(-100, 3)}\nT[min(2030 - today.year, 2)]").is_empty()
}

test "a table that ends before its cap only runs out once" {
  expect findings("T = \{2027: 7, 2028: 9}\nT[min(today.year, {each(2029, 2030)})]")
      .map(line => line.cut(':').0)
    == ["2029-01-01 table runs out, and raises KeyError"]
}

test "a cap's line doesn't take the place of another" {
  source = """
    def rate(year): return \{2027: 7, 2028: 9}[year]
    if rate(min(today.year, 2027)) > 5 and today.year >= 2028: rate(today.year)
    """
  expect findings(source).map(line => line.cut(':').0) == [
    "2028-01-01 table runs out",
    "2028-01-01 becomes true for good",
    "2029-01-01 table runs out, and raises KeyError",
  ]
}

test "a cap is possible if unknown data or an earlier turn has a say" {
  lookup = each(
    "load()[min(today.year, 2028)]",
    "T[min(today.year, settings.get('last', 2028))]",
    "T[min(today.year, 2028 if old() else 2029)]",
    "T[min(last.year, 2028)]",
  )
  source =
    "T, last = \{2027: 7, 2028: 9, 2029: 9}, None\nwhile True:\n  if last: {lookup}\n  last = today"
  expect findings(source) == ["2029-01-01 possible: table runs out: {lookup}"]
}
