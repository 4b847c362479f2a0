import ../report { findings }

test "a timeout isn't listed where it's tested before the time is kept" {
  turn = each(
    "if card in T and datetime.now() - T[card] < WAIT: pass\n  T[card] = datetime.now()",
    "if T.get(card) and T.get(card) + WAIT < datetime.now(): pass\n  T[card] = datetime.now()",
    "if T.get('at') and datetime.now() - T['at'] > WAIT: pass\n  T['at'] = datetime.now()",
    "if datetime.now() - T.setdefault('at', datetime.now()) > WAIT: pass",
    "if log and datetime.now() - log[-1] < WAIT: pass\n  log.append(datetime.now())",
    "log.append(datetime.now()); busy = len([at for at in log if datetime.now() - at < WAIT]) > 5",
    "if any(datetime.now() - at < WAIT for at in log): pass\n  log.append(datetime.now())",
  )
  place = each("for card in swipes():", "def on_swipe(card):")
  expect findings("T, log, WAIT = \{}, [], timedelta(minutes=1)\n{place}\n  {turn}").is_empty()
}

test "unknown data in a table with the time is still unknown data" {
  source = """
    T = \{"until": load(), "permit": None}
    def on_swipe():
      if datetime.now() > T["until"]: pass
      if datetime.now() > T["permit"]: pass
      T["until"] = datetime.now() + timedelta(days=30)
    """
  expect findings(source)
    == [`possible: datetime.now() > T["until"]`, `possible: datetime.now() > T["permit"]`]
}

test "a deadline that the time may replace possibly expires" {
  source = """
    T = \{"until": datetime(2029, 3, 1)}
    if is_renewed(): T["until"] = datetime.now() + timedelta(days=30)
    if datetime.now() >= T["until"]: pass
    """
  expect findings(source)
    == [`2029-03-01 possible: becomes true for good: datetime.now() >= T["until"]`]
}

test "one callback reads the time that another keeps" {
  source = """
    state = \{}
    def on_tick(): state["now"] = datetime.now()
    def on_swipe(): return state["now"].year > 2029
    """
  expect findings(source)
    == [`2030-01-01 possible: becomes true for good: state["now"].year > 2029`]
}

test "many branches that store the time don't make a table unknown" {
  (table, store, last, latest) = each(
    ("\{'last': LAST}", "T['atN'] = datetime.now()", "T['last']", "T['at0']"),
    ("[LAST]", "T.append(datetime.now())", "T[0]", "T[-1]"),
  )
  branches = List.filled_by(9, at => "  if sensor({at}): {store.replace("N", "{at}")}\n").join("")
  source =
    "LAST = date(2028, 2, 28)\nT = {table}\nwhile True:\n  if today > {last}: pass\n{branches}"
  expect findings(
    source + "  {store.replace("N", "0")}\n  stale = datetime.now() - {latest} > timedelta(1)"
  ) == ["2028-02-29 becomes true for good: today > {last}"]
}
