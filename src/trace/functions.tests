import ../report { findings }

test "the clock is followed into a call and out of one" {
  source = """
    def now(): return date.today()
    def is_past(day, *, limit=date(2028, 2, 28)): return day > limit
    if is_past(now()): pass
    if is_past(now(), limit=date(2029, 2, 28)): pass
    if is_past(date(2020, 1, 1)): pass
    """
  expect findings(source) == [
    "2028-02-29 becomes true for good: day > limit",
    "2029-03-01 becomes true for good: day > limit",
  ]
}

test "a function's result follows its early returns" {
  source = """
    def is_closed(day):
      if day.weekday() == 6: return True
      if day.year < 2030: return False
      return True
    if is_closed(today): pass
    """
  expect findings(source) == [
    "2030-01-01 becomes false for good: day.year < 2030",
    "2030-01-01 becomes true for good: is_closed(today)",
    "weekly day.weekday() == 6",
  ]
}

test "an early return guards a lookup, and doesn't make it possible" {
  source = """
    T = \{2027: 1}
    def guarded():
      if today.year not in T: return 0
      return T[today.year]
    def unguarded(card):
      if not card.ok: return 0
      return T[today.year + 0]
    """
  expect findings(source) == [
    "2028-01-01 table runs out: today.year not in T",
    "2028-01-01 table runs out, and raises KeyError: T[today.year + 0]",
  ]
}

test "a function that nothing calls is read, with unknown arguments" {
  source = """
    def is_over(day): return day.year > 2029
    def on_swipe(card):
      if is_over(date.today()): pass
    def on_timer(day=None):
      if day is None: day = date.today()
      return day.year > 2030
    """
  expect findings(source) == [
    "2030-01-01 becomes true for good: day.year > 2029",
    "2031-01-01 possible: becomes true for good: day.year > 2030",
  ]
}

test "globals, closures, lambdas and recursion are followed" {
  source = """
    def start():
      global day
      day = today
    def after(year):
      def check(): return day.year > year or check()
      return check
    start()
    if after(2029)(): pass
    if (lambda: day.year > 2030)(): pass
    """
  expect findings(source) == [
    "2030-01-01 possible: becomes true for good: day.year > year or check()",
    "2031-01-01 becomes true for good: day.year > 2030",
  ]
}

test "nothing after an exit is reached" {
  source = """
    import sys
    if today.year > 2029: sys.exit(1)
    assert today.year < 2035
    """
  expect findings(source) == ["2030-01-01 becomes true for good: today.year > 2029"]
}

// Each function calls the one before twice, so following every call would take 2^40 steps.
fn doubling_calls(innermost: Str) -> Text {
  levels = List.filled_by(40, level => "def f{level + 1}(x):\n  f{level}(x); f{level}(x)\n")
  "def f0(x): {innermost}\n" + levels.join("")
}

test "calls that have nothing to do with dates aren't followed for ever" {
  expect findings(doubling_calls("print(x)") + "f40(1)\nif today.year > 2029: pass")
    == ["2030-01-01 becomes true for good: today.year > 2029"]
}

test "a function whose call was skipped is still read" {
  source = """
    def handle(command):
      for _ in range(3000): print(command)
      if command == "open": return today.year > 2029
    handle("status")
    handle("open")
    """
  expect findings(source) == ["2030-01-01 possible: becomes true for good: today.year > 2029"]
}
