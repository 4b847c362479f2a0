import ../report { findings, report_on }

test "a table runs out after what's added to it" {
  addition = each(
    "T[2028] = 6",
    "T.update(\{2028: 6})",
    "T |= \{2028: 6}",
    "T.setdefault(2028, []).append(1)",
    "for year in [2026, 2028]: T[year] = 6",
    "def extend(table): table[2028] = 6\nextend(T)",
  )
  expect findings("T = \{2027: 5}\n{addition}\nrate = T[today.year]")
    == ["2029-01-01 table runs out, and raises KeyError: T[today.year]"]
}

test "a table inside a table is added to" {
  source = """
    T = \{"door": [date(2027, 5, 1)]}
    T["door"].append(date(2028, 2, 28))
    if today in T["door"]: pass
    """
  expect findings(source) == [`2028-02-29 table runs out: today in T["door"]`]
}

test "a table that unknown data may add to possibly runs out" {
  addition = each(
    "T.extend(load())",
    "T = load() + T",
    "for line in open('more'): T.append(parse(line))",
    "def on_message(day): T.append(day)",
  )
  expect findings("T = [date(2028, 2, 28)]\n{addition}\nif today in T: pass")
    == ["2028-02-29 possible: table runs out: today in T"]
}

test "what a callback changes is uncertain, even above it" {
  source = """
    LAST, ARMED = 2029, False
    if today.year > LAST: pass
    if ARMED and today.year > 2030: pass
    def on_renew(year):
      global LAST, ARMED
      LAST, ARMED = year, True
    """
  expect findings(source) == [
    "2030-01-01 possible: becomes true for good: today.year > LAST",
    "2031-01-01 possible: may become true for good: ARMED and today.year > 2030",
  ]
}

test "a log with the time in it doesn't slow the search" {
  entries =
    List.filled_by(100, at => "if '{at}' not in log and busy(): log['{at}'] = datetime.now()\n")
  expect findings("log = \{}\n{entries.join("")}if today.year > 2029: pass")
    == ["2030-01-01 becomes true for good: today.year > 2029"]
}

test "what a loop keeps doubling doesn't fill the memory" {
  source = """
    text, items = "ab", [1]
    for _ in range(100):
      text, items = text + text, items + items
      if is_enough(): break
    """
  expect findings(source).is_empty()
}

test "a table that may have the date added to it many times doesn't slow the search" {
  set_time_limit(120s)
  source = """
    seen = \{}
    for name in ["a", "b", "c", "d", "e", "f", "g", "h"]:
      if name not in seen and came(name): seen[name] = today
    if today.year > 2029: pass
    """
  expect findings(source)[0] == "2030-01-01 becomes true for good: today.year > 2029"
}

test "the time is followed into a table and out again" {
  source = """
    from datetime import datetime
    HOLIDAYS = \{2027: ["12-25"], 2028: ["12-25"]}
    state = \{}
    state["now"] = datetime.now()
    print(HOLIDAYS[state["now"].year])
    if state["now"].weekday() == 6:
        print("closed")
    """
  expect report_on([("door.py", source)]) == """
    Changes from 2027-01-08 to 2047-01-07
      2029-01-01  door.py:5  table runs out, and raises KeyError: HOLIDAYS[state["now"].year]

    Rhythms, which don't expire
      weekly  door.py:6  state["now"].weekday() == 6

    """
}

test "a main loop that keeps the time in a table has its expiry listed, and not its timeout" {
  source = """
    import time
    state = \{}
    def tick():
        state["now"] = time.time()
    def check():
        if state["now"] >= 1893456000:
            print("certificate ended")
        if time.time() - state["now"] > 60:
            print("stale")
    while True:
        tick()
        check()
    """
  expect report_on([("door.py", source)]) == """
    Changes from 2027-01-08 to 2047-01-07
      2030-01-01  door.py:6  becomes true for good: state["now"] >= 1893456000

    """
}

test "a time is found wherever a plain day is" {
  (keeping, reading) = each(
    ("if today.weekday() < 5: T['t'] = NOW", "T['t']"),
    ("T['t'] = NOW\nif busy(): T['n'] = 1", "T.get('t')"),
    ("T[today] = NOW", "T[today]"),
    ("T[NOW] = 'opened'", "max(T)"),
    ("T['t'] = NOW; T['day'] = today", "min(T['t'], T.get('t'))"),
  )
  source = "T = \{}\n{keeping}\nlate = {reading}.year > 2029"
  expect findings(source.replace("NOW", "datetime.now()"))
    == findings(source.replace("NOW", "today"))
}

test "a time that may have been put into a table gives a possible date" {
  expect findings("T = \{}\nif busy(): T['t'] = datetime.now()\nlate = T.get('t').year > 2029")
    == ["2030-01-01 possible: becomes true for good: T.get('t').year > 2029"]
}

test "the time doesn't turn the dates beside it into readings of the clock" {
  keeping = each("T['at'] = datetime.now()", "T = \{**T, 'at': datetime.now()}")
  source = """
    T = \{day: datetime(2030, 6, 1) for day in range(7)}
    {keeping}
    if datetime.now() >= T[today.weekday()]: pass
    """
  expect findings(source)
    == ["2030-06-01 becomes true for good: datetime.now() >= T[today.weekday()]"]
}

test "the time is put in a list's place, and taken out by pop" {
  source = """
    T = [date(2028, 2, 28), None]
    T[1] = datetime.now()
    if today > T[0]: pass
    if T.pop().year > 2029: pass
    """
  expect findings(source) == [
    "2028-02-29 becomes true for good: today > T[0]",
    "2030-01-01 becomes true for good: T.pop().year > 2029",
  ]
}

test "unknown data that's stored with the time doesn't make the other entries possible" {
  source = """
    T = \{"last": date(2028, 2, 28)}
    T.update(\{"now": datetime.now(), "card": read()})
    if today > T["last"]: pass
    """
  expect findings(source) == [`2028-02-29 becomes true for good: today > T["last"]`]
}

test "a table runs out sooner when its last entry is taken out" {
  (table, removal) = each(
    ("\{2027: 5, 2028: 6, 2029: 7}", "del T[2029]"),
    ("\{2027: 5, 2028: 6, 2029: 7}", "T.pop(2029)"),
    ("\{2027: 5, 2028: 6, 2029: 7}", "T.popitem()"),
    ("[2027, 2028, 2029]", "T.pop()"),
    ("[2027, 2028, 2029]", "T.remove(2029)"),
    ("[2027, 2028, 2029]", "del T[2:]"),
    ("[2027, 2028, 2029]", "T[:] = [2027, 2028]"),
    ("\{2027, 2028, 2029}", "T.discard(2029)"),
    ("\{2027, 2028, 2029}", "T.difference_update([2029])"),
  )
  expect findings("T = {table}\n{removal}\nif today.year in T: pass")
    == ["2029-01-01 table runs out: today.year in T"]
}

test "a table that unknown data takes from only gives a possible date" {
  expect findings("T = \{2027: 5, 2028: 6}; del T[read()]\nif today.year in T: pass")
    == ["2029-01-01 possible: table runs out: today.year in T"]
}

test "a table runs out after what's added to it under another name" {
  addition = each(
    "alias = T; alias += [2028]",
    "def add(years): years += [2028]\nadd(T)",
    "ALL = \{'door': T}; ALL['door'].append(2028)",
    "ALL = \{'door': T}; T.append(2028); T = ALL['door']",
    "ALL = \{'door': [2027]}; alias = ALL['door']; alias.append(2028); T = ALL['door']",
  )
  expect findings("T = [2027]\n{addition}\nif today.year in T: pass")
    == ["2029-01-01 table runs out: today.year in T"]
}

test "a table that a counted loop fills runs out after its last turn" {
  expect findings("T = []; y = 2027\nwhile y < 2033: T.append(y); y += 1\nif today.year in T: pass")
    == ["2033-01-01 table runs out: today.year in T"]
}

test "a table also runs out for `pop` and `index`" {
  expect findings("T = \{2027: 5, 2028: 6}; rate = T.pop(today.year)")
    == ["2029-01-01 table runs out, and raises KeyError: T.pop(today.year)"]
  expect findings("at = [2027, 2028].index(today.year)")
    == ["2029-01-01 raises ValueError for good: [2027, 2028].index(today.year)"]
}

test "a table of 365 days lacks a leap year's last" {
  expect findings("T = [0] * 365; n = T[today.timetuple().tm_yday - 1]")
    == ["every few years raises IndexError, next on 2028-12-31: T[today.timetuple().tm_yday - 1]"]
}

test "a table may hold itself" {
  expect findings("T = \{}; T['all'] = T; T['end'] = 2029\nif today.year > T['end']: pass")
    == ["2030-01-01 becomes true for good: today.year > T['end']"]
}

test "a table that goes on growing leaves what was made of it before as it was" {
  use = each(
    "today.year in T\nT.append(2029)",
    "U = T[:]; T.append(2029)\ntoday.year in U",
    "U = [year for year in T]; T.append(2029)\ntoday.year in U",
    "if today.year > 2060: T.append(2029)\ntoday.year in T",
  )
  expect findings(
    "T = list(range(1980, 2026)); T.append(2026); T.append(2027); T.append(2028)\n{use}"
  ).map(line => line.first_bytes(25)) == ["2029-01-01 table runs out"]
}
