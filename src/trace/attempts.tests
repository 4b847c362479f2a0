import ../report { findings }

test "a lookup that's caught still runs out, and its fallback is followed" {
  source = """
    T = \{2027: 2027}
    def last_year():
      try:
        return T[today.year]
      except KeyError:
        return 2030
    if today.year > last_year(): pass
    """
  expect findings(source) == [
    "2028-01-01 table runs out, and raises KeyError (caught): T[today.year]",
    "2031-01-01 becomes true for good: today.year > last_year()",
  ]
}

test "a handler for another exception doesn't catch it" {
  expect findings("try: rate = [5][today.year - 2027]\nexcept KeyError: pass")
    == ["2028-01-01 table runs out, and raises IndexError: [5][today.year - 2027]"]
}

test "every block of a try statement is read" {
  source = """
    def run():
      try:
        connect()
      except OSError:
        if today.year > 2029: pass
      else:
        return today.year > 2030
      finally:
        if today.year > 2031: pass
    """
  expect findings(source) == [
    "2030-01-01 possible: becomes true for good: today.year > 2029",
    "2031-01-01 possible: becomes true for good: today.year > 2030",
    "2032-01-01 becomes true for good: today.year > 2031",
  ]
}

test "the usual care for 29 February leaves a change certain" {
  source = """
    try: next_year = today.replace(year=today.year + 1)
    except ValueError: next_year = date(today.year + 1, 3, 1)
    if next_year >= date(2029, 3, 1): pass
    """
  expect findings(source)[0] == "2028-02-29 becomes true for good: next_year >= date(2029, 3, 1)"
}

test "a handler doesn't see what the body would have done after it raised" {
  step = each("connect()", "import reader", "port = settings['port']", "port = int(text)", "fail()")
  source = """
    def fail(): raise OSError
    online = False
    try:
      {step}
      online = True
    except Exception: pass
    if not online and today.year > 2029: pass
    """
  expect findings(source)
    == ["2030-01-01 possible: may become true for good: not online and today.year > 2029"]
}

test "a variable keeps its value when the lookup for it fails" {
  attempt = each(
    "try: last = T[today.year]\nexcept KeyError: pass",
    "with contextlib.suppress(KeyError): last = T[today.year]",
  )
  expect findings("T = \{2027: 2027}; last = 2030\n{attempt}\nif today.year > last: pass") == [
    "2028-01-01 table runs out, and raises KeyError (caught): T[today.year]",
    "2031-01-01 becomes true for good: today.year > last",
  ]
}

test "a finally block also runs when the body stops early" {
  source = """
    done = False
    try:
      connect()
      done = True
    finally:
      if not done and today.year > 2029: pass
    """
  expect findings(source)
    == ["2030-01-01 possible: may become true for good: not done and today.year > 2029"]
}

test "a function may raise before the body's own `raise`" {
  source = """
    def refuse():
      if broken: raise OSError
    last = 2030
    try:
      refuse()
      last = 2029
      if late: raise OSError
    except OSError: pass
    if today.year > last: pass
    """
  expect findings(source) == [
    "2030-01-01 possible: may become true through 2030-12-31: today.year > last",
    "2031-01-01 possible: becomes true for good: today.year > last",
  ]
}

test "what the body only makes after a step that may raise is certain" {
  source = """
    try:
      connect()
      T = [2027]; T.append(2028)
      last = 2027; last = 2029
    except OSError: pass
    if today.year in T: pass
    if today.year > last: pass
    """
  expect findings(source) == [
    "2029-01-01 table runs out: today.year in T",
    "2030-01-01 becomes true for good: today.year > last",
  ]
}
