import ../report { findings }

test "each step of a chain is listed" {
  source = """
    if today < date(2028, 4, 1): vat = 20
    elif today < date(2031, 4, 1): vat = 21
    else: vat = 22
    """
  expect findings(source) == [
    "2028-04-01 becomes false for good: today < date(2028, 4, 1)",
    "2031-04-01 becomes false for good: today < date(2031, 4, 1)",
  ]
}

test "a value that a branch chose is followed" {
  source = """
    year = today.year if today.month >= 4 else today.year - 1
    if year >= 2030: pass
    """
  expect findings(source)
    == ["2030-04-01 becomes true for good: year >= 2030", "yearly today.month >= 4"]
}

test "a change that the script can't get to isn't listed" {
  source = """
    if today.year < 2030:
      if today.year > 2034: pass
    else:
      if today.year > 2027: pass
    if __name__ != "__main__":
      if today.year > 2040: pass
    """
  expect findings(source) == ["2030-01-01 becomes false for good: today.year < 2030"]
}

test "a weekend rule inside a branch that expires is still a rhythm" {
  expect findings("if today.year < 2030:\n if today.weekday() >= 5: pass")
    == ["2030-01-01 becomes false for good: today.year < 2030", "weekly today.weekday() >= 5"]
}

test "unknown data in an outer branch makes a change possible" {
  expect findings("if card.ok:\n if today.year > 2029: pass\nif today.year > 2030: pass") == [
    "2030-01-01 possible: becomes true for good: today.year > 2029",
    "2031-01-01 becomes true for good: today.year > 2030",
  ]
}

test "a limit that unknown data picks is possible on each of its dates" {
  source = """
    last = date(2028, 6, 30) if is_trial else date(2031, 6, 30)
    if today > last: pass
    """
  expect findings(source) == [
    "2028-07-01 possible: may become true through 2031-06-30: today > last",
    "2031-07-01 possible: becomes true for good: today > last",
  ]
}

test "the cases of a match are branches" {
  source = """
    match today.year, today.month:
      case 2028, 2 | 3: pass
      case year, _ if year > 2030: pass
      case Other(): pass
    """
  expect findings(source) == [
    "2028-02-01 becomes true through 2028-03-31: case 2028, 2 | 3",
    "2028-04-01 becomes false for good: case 2028, 2 | 3",
    "2031-01-01 becomes true for good: year > 2030",
  ]
}

test "a test in a decorator, a message or a class's keywords is read" {
  source = each(
    "@enabled(today.year > 2029)\ndef sale(): pass",
    "@enabled(when=today.year > 2029)\nclass Sale: pass",
    "class Sale(Base, is_over=today.year > 2029): pass",
    "assert False, message(today.year > 2029)",
    "raise Closed from cause(today.year > 2029)",
  )
  expect findings(source) == ["2030-01-01 becomes true for good: today.year > 2029"]
}

test "a class, a dict or a star in a pattern doesn't hide the clock" {
  (subject, pattern, mark) = each(
    ("today", "date(year=2030)", "possible: may become"),
    ("\{'year': today.year}", "\{'year': 2030}", "becomes"),
    ("today.timetuple()", "(2030, *_)", "becomes"),
    ("today.day, 1, today.year", "(*_, 2030)", "becomes"),
  )
  expect findings("match {subject}:\n  case {pattern}: pass")[0]
    == "2030-01-01 {mark} true through 2030-12-31: case {pattern}"
}

test "a pattern that only captures doesn't hide the cases after it" {
  source = """
    match read():
      case {each("[word]", "[*words]", "\{'word': word}")}: pass
      case _: late = today.year > 2029
    """
  expect findings(source) == ["2030-01-01 possible: becomes true for good: today.year > 2029"]
}
