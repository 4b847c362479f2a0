import ../report { findings }

test "the time is followed into a table that was loaded, whose other entries stay unknown" {
  source = """
    import json, time
    RATES = \{2027: 7, 2028: 9}
    state = json.load(open("state.json"))
    state["now"] = datetime.now()
    print(RATES[state["now"].year])
    if time.time() > state["paid_until"]:
        print("unpaid")
    """
  expect findings(source) == [
    `2029-01-01 table runs out, and raises KeyError: RATES[state["now"].year]`,
    `possible: time.time() > state["paid_until"]`,
  ]
}

test "an attribute that a script sets is known" {
  making = each(
    "S = parser.parse_args(); S.now = datetime.now()",
    "from types import SimpleNamespace; S = SimpleNamespace(now=datetime.now())",
    "S.clock = datetime.now; S.now = S.clock()",
  )
  expect findings("{making}\nlate = S.now.year > 2029\nover = S.now > S.end")
    == ["2030-01-01 becomes true for good: S.now.year > 2029", "possible: S.now > S.end"]
}

test "a timeout in a loaded table has no date, unless the script has started it" {
  source = """
    S = load()
    FIRST
    while True:
      if S["last"] and datetime.now() - S["last"] > timedelta(1): pass
      if pressed(): S["last"] = datetime.now()
    """
  expect findings(source.replace("FIRST", each("pass", "if new(): S['last'] = datetime.now()")))
    == [`possible: datetime.now() - S["last"] > timedelta(1)`]
  expect findings(source.replace("FIRST", "S['last'] = {each("None", "datetime.now()")}"))
    .is_empty()
}

test "a stored flag hides nothing once other code may have changed it" {
  change = each("S.refresh()", "refresh(S)", "def on_key(): S.armed = True", "S = load()")
  expect findings("S = load()\nS.armed = False\n{change}\nif S.armed and today.year > 2029: pass")
    == ["2030-01-01 possible: may become true for good: S.armed and today.year > 2029"]
}

const stored = "S = load()\nS['now'] = datetime.now()\nS['end'] = date(2028, 2, 28)\n"
const reading = "\nlate = S['now'].year > 2029\nover = today > S['end']"

test "what's stored goes along with its table" {
  passing = each(
    "S = dict(S)",
    "S = \{**S, 'card': 7}",
    "S |= \{'at': datetime.now()}",
    "sales = []; sales.append(S); S = sales[0]",
    "S, _ = S, 0",
    "if 'now' not in S: S = load()",
  )
  expect findings(stored + passing + reading) == [
    "2028-02-29 becomes true for good: today > S['end']",
    "2030-01-01 becomes true for good: S['now'].year > 2029",
  ]
}

test "what unknown data may have replaced is possible" {
  change = each(
    "S.update(load())",
    "for key, value in load(): S[key] = value",
    "if changed(): S = load()",
    "while changed(): S = load()",
    "S = load(); S.setdefault('now', datetime.now()); S.setdefault('end', date(2028, 2, 28))",
  )
  expect findings(stored + change + reading) == [
    "2028-02-29 possible: becomes true for good: today > S['end']",
    "2030-01-01 possible: becomes true for good: S['now'].year > 2029",
  ]
}

test "what has been replaced or removed is unknown again" {
  change =
    each("S = load()", "S.clear()", "del S['now'], S['end']", "S.pop('now'); S['end'] = read()")
  expect findings(stored + change + reading) == ["possible: today > S['end']"]
}

test "a date that may be stored doesn't hide the default that it would replace" {
  source = """
    S = load() or \{"end": date(2028, 2, 28)}
    if renewed(): S["end"] = date(2030, 2, 28)
    if today > S["end"]: pass
    """
  expect findings(source).map(line => Text(line.first_bytes(10))) == ["2028-02-29", "2030-03-01"]
}
