import ../report { findings }

test "a function that a branch or a table picks is followed" {
  (call, mark) = each(
    ("(winter if cold() else summer)(today)", "possible: "),
    ("\{'w': winter, 's': summer}[read()](today)", "possible: "),
    ("job = summer\nif cold(): job = winter\njob(today)", "possible: "),
    ("(winter if today.month < 4 else summer)(today)", ""),
    ("[winter, summer][today.weekday() % 2](today)", ""),
  )
  source =
    "def winter(day): return day.year > 2029\ndef summer(day): return day.year > 2030\n{call}"
  expect findings(source).filter(line => line.starts_with("20")) == [
    "2030-01-01 {mark}becomes true for good: day.year > 2029",
    "2031-01-01 {mark}becomes true for good: day.year > 2030",
  ]
}

test "the clock is read through whichever object was picked" {
  source = """
    class Real:
      def now(self): return datetime.now()
    class Fake:
      def now(self): return load()
    clock = Fake() if testing() else Real()
    if clock.now().year > 2029: pass
    """
  expect findings(source) == ["2030-01-01 possible: becomes true for good: clock.now().year > 2029"]
}

test "Python's special methods are followed" {
  (method, use) = each(
    ("def __call__(self, day): return day.year > 2029", "Door()(today)"),
    ("def __getitem__(self, day): return day.year > 2029", "Door()[today]"),
    ("def __contains__(self, day): return day.year > 2029", "if today not in Door(): pass"),
    ("def __enter__(self): return today", "with Door() as day: late = day.year > 2029"),
    ("@day.setter\n  def day(self, day): self.late = day.year > 2029", "Door().day = today"),
    ("@day.setter\n  def day(self, day): pass", "day = Door().day; late = day.year > 2029"),
  )
  source = "class Door:\n  @property\n  def day(self): return today\n  {method}\n{use}"
  expect findings(source) == ["2030-01-01 becomes true for good: day.year > 2029"]
}

test "an object that a table no longer has gives no date" {
  source = """
    class Permit:
      def __init__(self, last): self.last = last
    T = \{2027: Permit(date(2029, 3, 1)), 2028: Permit(date(2031, 5, 1))}
    if today > T[today.year].last: pass
    """
  expect findings(source) == ["2029-01-01 table runs out, and raises KeyError: T[today.year]"]
}
