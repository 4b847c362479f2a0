import ../report { findings }

test "the clock is followed into a call and out of one" {
  source = """
    def now(): return date.today()
    def is_past(day, *, limit=date(2028, 2, 28)): return day > limit
    if is_past(now()): pass
    if is_past(now(), limit=date(2029, 2, 28)): pass
    if is_past(date(2020, 1, 1)): pass
    """
  expect findings(source) == [
    "2028-02-29 becomes true for good: day > limit",
    "2029-03-01 becomes true for good: day > limit",
  ]
}

test "a function's result follows its early returns" {
  source = """
    def is_closed(day):
      if day.weekday() == 6: return True
      if day.year < 2030: return False
      return True
    if is_closed(today): pass
    """
  expect findings(source) == [
    "2030-01-01 becomes false for good: day.year < 2030",
    "2030-01-01 becomes true for good: is_closed(today)",
    "weekly day.weekday() == 6",
  ]
}

test "an early return guards a lookup, and doesn't make it possible" {
  source = """
    T = \{2027: 1}
    def guarded():
      if today.year not in T: return 0
      return T[today.year]
    def unguarded(card):
      if not card.ok: return 0
      return T[today.year + 0]
    """
  expect findings(source) == [
    "2028-01-01 table runs out: today.year not in T",
    "2028-01-01 table runs out, and raises KeyError: T[today.year + 0]",
  ]
}

test "a function that nothing calls is read, with unknown arguments" {
  source = """
    def is_over(day): return day.year > 2029
    def on_swipe(card):
      if is_over(date.today()): pass
    def on_timer(day=None):
      if day is None: day = date.today()
      return day.year > 2030
    """
  expect findings(source) == [
    "2030-01-01 becomes true for good: day.year > 2029",
    "2031-01-01 possible: becomes true for good: day.year > 2030",
  ]
}

test "globals, closures, lambdas and recursion are followed" {
  source = """
    def start():
      global day
      day = today
    def after(year):
      def check(): return day.year > year or check()
      return check
    start()
    if after(2029)(): pass
    if (lambda: day.year > 2030)(): pass
    """
  expect findings(source) == [
    "2030-01-01 possible: becomes true for good: day.year > year or check()",
    "2031-01-01 becomes true for good: day.year > 2030",
  ]
}

test "nothing after an exit is reached" {
  source = """
    import sys
    if today.year > 2029: sys.exit(1)
    assert today.year < 2035
    """
  expect findings(source) == ["2030-01-01 becomes true for good: today.year > 2029"]
}

// Each function calls the one before twice, so following every call would take 2^40 steps.
fn doubling_calls(innermost: Str) -> Text {
  levels = List.filled_by(40, level => "def f{level + 1}(x):\n  f{level}(x); f{level}(x)\n")
  "def f0(x): {innermost}\n" + levels.join("")
}

test "calls that have nothing to do with dates aren't followed for ever" {
  expect findings(doubling_calls("print(x)") + "f40(1)\nif today.year > 2029: pass")
    == ["2030-01-01 becomes true for good: today.year > 2029"]
}

test "a function whose call was skipped is still read" {
  source = """
    def handle(command):
      for _ in range(3000): print(command)
      if command == "open": return today.year > 2029
    handle("status")
    handle("open")
    """
  expect findings(source) == ["2030-01-01 possible: becomes true for good: today.year > 2029"]
}

test "a holiday list is made from spread days" {
  source = """
    DAYS = [(2027, 12, 25), (2028, 12, 25)]
    HOLIDAYS = [date(*day) for day in DAYS]
    if date.today() in HOLIDAYS:
        print("closed")
    """
  expect findings(source) == ["2028-12-26 table runs out: date.today() in HOLIDAYS"]
}

test "the clock's fields are spread into a date" {
  source = """
    import time
    RATES = \{2027: 7, 2028: 9}
    today = date(*time.localtime()[:3])
    print(RATES[today.year])
    """
  expect findings(source) == ["2029-01-01 table runs out, and raises KeyError: RATES[today.year]"]
}

test "the clock's fields are unpacked beside a starred name" {
  source = """
    import time
    year, month, day, *rest = time.localtime()
    if (year, month, day) > (2028, 2, 28):
        print("permit ended")
    if rest[3] >= 5:
        print("weekend")
    """
  expect findings(source) == [
    "2028-02-29 becomes true for good: (year, month, day) > (2028, 2, 28)",
    "weekly rest[3] >= 5",
  ]
}

test "a wrapper passes its arguments on" {
  source = """
    LAST = \{"year": 2032, "month": 2, "day": 29}
    def may_sell(today, last):
        return today <= last
    def logged(*args, **kwargs):
        print("checking")
        return may_sell(*args, **kwargs)
    logged(date.today(), last=date(**LAST))
    """
  expect findings(source) == ["2032-03-01 becomes false for good: today <= last"]
}

test "unknown data that's spread is unknown data" {
  expect findings("import settings\nif date.today() > date(*settings.last_day()): print('ended')")
    == ["possible: date.today() > date(*settings.last_day())"]
}

test "a function that has itself called again sees what it changed the time before" {
  again = each("root.after(1000, tick)", "threading.Timer(1, tick).start()")
  source = """
    import threading
    is_up = False
    def tick():
      global is_up
      if is_up:
        if date.today().year > 2029: pass
      is_up = True
      {again}
    tick()
    """
  expect findings(source)
    == ["2030-01-01 possible: becomes true for good: date.today().year > 2029"]
}

test "a callback sees what another only changes after a third has run" {
  source = """
    is_armed = is_open = False
    def on_tick():
      if is_open and date.today().year > 2029: pass
    def on_swipe():
      global is_open
      if is_armed: is_open = True
    def on_key():
      global is_armed
      is_armed = True
    """
  expect findings(source)
    == ["2030-01-01 possible: may become true for good: is_open and date.today().year > 2029"]
}
