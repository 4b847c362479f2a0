import ../report { findings }

test "a main loop's timeouts on plain variables aren't listed" {
  source = """
    import time, lock
    last = time.time()
    opened = None
    last_day = None
    while True:
        if time.time() - last > 60:
            lock.heartbeat()
            last = time.time()
        now = datetime.now()
        if lock.is_open():
            if opened is None:
                opened = now
            elif now - opened > timedelta(minutes=5):
                lock.alarm()
        else:
            opened = None
        today = date.today()
        if today != last_day:
            lock.report()
            last_day = today
        time.sleep(1)
    """
  expect findings(source).is_empty()
}

test "a written deadline that a loop renews has just its dated line" {
  source = """
    import lock
    service = datetime(2029, 3, 1)
    while True:
        now = datetime.now()
        if now >= service:
            lock.call_engineer()
            service = now + timedelta(days=365)
    """
  expect findings(source) == ["2029-03-01 becomes true for good: now >= service"]
}

test "a timeout that may count from unknown data has no date" {
  source = """
    import time, lock
    synced = float(open("synced.txt").read())
    beat = 0
    while True:
        now = time.time()
        if now - beat >= 60:
            lock.heartbeat()
            beat = now
        if now - synced > 3600:
            lock.sync()
            synced = now
    """
  expect findings(source) == ["possible: now - synced > 3600"]
}

test "a written deadline is dated wherever it meets a timeout" {
  source = each(
    "due = None\nwhile True:\n  if due: TEST\n  if a(): due = END\n  elif b(): due = SOON",
    "due = None\nwhile True:\n  if due is None: due = SOON\n  elif TEST: due = END",
    "due = SOON\nwhile True:\n  if TEST: due = min(SOON, END)",
    "due = END\nfor card in swipes(): due = SOON\nTEST",
    "due = END\nif a(): due = SOON\nif b(): due = SOON\nTEST",
  )
    .replace("END", "datetime(2029, 3, 1)")
    .replace("SOON", "datetime.now() + timedelta(hours=1)")
  condition = each("datetime.now() >= due", "(datetime.now() - due).days >= 0")
  expect findings(source.replace("TEST", condition))
    == ["2029-03-01 possible: becomes true for good: {condition}"]
}

test "an earlier turn's reading possibly meets a table's end, or a deadline" {
  (use, words) = each(
    ("T[last.year]", "table runs out, and raises KeyError"),
    ("T.get(last.year)", "table runs out"),
    ("last.year in T", "table runs out"),
    ("last >= date(2029, 1, 1)", "becomes true for good"),
  )
  expect findings(
    "T = \{2027: 7, 2028: 9}\nlast = None\nwhile True:\n  if last: {use}\n  last = today"
  ) == ["2029-01-01 possible: {words}: {use}"]
}

test "a variable that a loop may set to something else has no date" {
  renewal = each(
    "due = load()",
    "due = load() or datetime.now()",
    "due = datetime.now().replace(2030, 1, 1)",
    "due = load() if is_up else datetime.now(); is_up = True",
  )
  source = "due, is_up = datetime.now(), False\nwhile True:\n  if datetime.now() > due: {renewal}"
  expect findings(source) == ["possible: datetime.now() > due"]
}

test "a timeout's length may be a setting" {
  source = """
    import time
    last = {each("0", "time.time()")}
    while True:
      if time.time() - last > settings.wait: last = time.time()
    """
  expect findings(source).is_empty()
}

test "a timeout in nanoseconds isn't taken for a written timestamp" {
  source = """
    import time
    due = 0
    while True:
      if time.time_ns() >= due: due = time.time_ns() + 5 * 10**9
    """
  expect findings(source).is_empty()
}

const timers = """
  class Door:
    def __init__(self):
      self.last = FIRST
    def poll(self):
      if self.last and NOW - self.last > timedelta(days=1): pass
      if is_open(): self.last = NOW

  """

test "a timeout that a callback starts or clears isn't listed" {
  callback = each(
    "  def on_open(self): self.last = NOW",
    "  def on_shut(self): self.last = None",
    "  def run(self):\n    while True: self.poll()",
  )
  source = timers + callback + each("", "\ndoor = Door()\nwhile True: door.poll()")
  script = source.replace("FIRST", each("None", "datetime.min", "NOW"))
  expect findings(script.replace("NOW", "datetime.now()")).is_empty()
}

test "a timeout has no date if a callback may set it to unknown data or to a deadline" {
  value = each("message.time", "datetime(2030, 1, 1)")
  source = timers
    + "  def on_message(self, message): self.last = {value}\n"
    + "door = Door()\nwhile True: door.poll()"
  expect findings(source.replace("FIRST", each("None", "NOW")).replace("NOW", "datetime.now()"))
    .has("possible: datetime.now() - self.last > timedelta(days=1)")
}

test "a day that a loop renews in a dict isn't listed, and hides nothing" {
  source = """
    state = \{"day": {each("None", "today")}, "service": date(2029, 3, 1)}
    while True:
      if today >= state["service"]: state["service"] = today + timedelta(days=365)
      if today != state["day"]:
        state["day"] = today
        if today.year > 2029: pass
    """
  expect findings(source).map(line => line.replace("possible: ", "")) == [
    `2029-03-01 becomes true for good: today >= state["service"]`,
    "2030-01-01 becomes true for good: today.year > 2029",
  ]
}

test "an earlier turn's reading isn't unknown data once it's in a table" {
  source = """
    T = \{"last": datetime.now()}
    opened = datetime.now()
    while True:
      T["last"] = opened
      if datetime.now() - T["last"] > timedelta(1): opened = datetime.now()
    """
  expect findings(source).is_empty()
}

test "a reading that's given a written year is a deadline, and not a timeout" {
  end = each(
    "datetime.now().replace(year=2030, month=1, day=1)",
    "datetime.combine(date(2030, 1, 1), datetime.now().time())",
    "datetime(2030, 1, 1, datetime.now().hour)",
  )
  expect findings("end = {end}\nif datetime.now() >= end: pass")
    == ["2030-01-01 becomes true for good: datetime.now() >= end"]
}
