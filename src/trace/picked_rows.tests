import server/scenarios { CommandResult }
import ../main { lines_for, run_on }
import ../report { changes, findings }

const cards =
  "ENDS = [date(2026, 6, 30), date(2027, 1, 31), date(2027, 1, 31), date(2028, 2, 28), date.max]\n"

test "each row that unknown data may pick has its own deadline" {
  pick = each(
    "end = dict(zip(['a', 'b', 'c', 'd', 'e'], ENDS))[card()]",
    "end = dict(zip(['a', 'b', 'c', 'd', 'e'], ENDS)).get(card(), date.min)",
    "end = dict(zip(['a', 'b', 'c', 'd', 'e'], ENDS))[settings.get('card', 'a')]",
    "end = ENDS[slot()]",
    "end = next(end for end in ENDS if fits(end))",
    "for day in ENDS:\n  if fits(day):\n    end = day\n    break",
  )
  expect findings("{cards}{pick}\nif today > end: pass") == [
    "2027-02-01 possible: becomes true for good: today > end",
    "2028-02-29 possible: becomes true for good: today > end",
  ]
}

test "each region's holidays run out, whatever else they hold" {
  (more, rhythms) = each(("", 0), (", date(today.year, 1, 1)", 1))
  table = "H = \{'north': [date(2026, 12, 25), date(2027, 12, 25){more}], 'south': [date(2027, 5, 1), date(2028, 5, 1)]}"
  search = each("today in H[region]", "for day in H[region]: day == today")
  lines = findings("{table}\n{search}").map(line => Text(line.cut_last(':').0))
  expect lines.first_items(2)
    == ["2027-12-26 possible: table runs out", "2028-05-02 possible: table runs out"]
  expect lines.size == 2 + rhythms
}

test "two regions that share a holiday each get one line" {
  table = "H = [[date(2027, 5, 1), date(2027, 12, 25)], [date(2027, 5, 1), date(2027, 12, 25), date(2028, 5, 1)]]"
  expect changes("{table}\nif any(day == today for day in H[region]): pass")
    == ["2027-12-26 possible: table runs out", "2028-05-02 possible: table runs out"]
}

test "a row's values stay together" {
  source = """
    T = \{1: (date(2028, 1, 1), date(2028, 1, 31), True), 2: (date(2029, 1, 1), date(2029, 6, 30), True)}
    T[3] = (date(2030, 1, 1), date(2030, 1, 31), False)
    if T[card()][2]:
      if T[card()][0] <= today <= T[card()][1]: pass
    """
  expect changes(source) == [
    "2028-01-01 possible: becomes true through 2028-01-31",
    "2028-02-01 possible: becomes false for good",
    "2029-01-01 possible: becomes true through 2029-06-30",
    "2029-07-01 possible: becomes false for good",
  ]
}

test "the middle one of three deadlines that branches pick is listed" {
  pick = each(
    "if a: end = 2027\nelif b: end = 2029\nelse: end = 2031",
    "T = \{}\nif a: T['end'] = 2027\nelif b: T['end'] = 2029\nelse: T['end'] = 2031\nend = T['end']",
    "T = load()\nif a: T.end = 2027\nelif b: T.end = 2029\nelse: T.end = 2031\nend = T.end",
    "end = 2027 if a else 2029 if b else 2031",
  )
  expect changes("{pick}\nif today.year > end: pass") == [
    "2028-01-01 possible: may become true through 2031-12-31",
    "2030-01-01 possible: becomes true for good",
    "2032-01-01 possible: becomes true for good",
  ]
}

test "each file that a branch may pick runs out" with scenarios {
  script = "days = \{line.strip() for line in open('a' if north() else 'b')}\nstr(today) in days"
  expect lines_for(script, [("shop/a", "2027-12-25\n"), ("shop/b", "2028-12-25\n")]) == [
    "2027-12-26 possible: table runs out",
    "2028-12-26 possible: table runs out",
    "read shop/a",
    "read shop/b",
  ]
}

test "one lapsed card doesn't hide the others' ends" with scenarios {
  door = """
    from datetime import date
    import scanner

    CARDS = \{"ann": date(2026, 6, 30), "bob": date(2027, 1, 31), "cy": date(2027, 1, 31), "dee": date(2028, 2, 28), "owner": date(2099, 12, 31)}
    if date.today() > CARDS[scanner.card()]:
        print("refused")
    """
  stdout = """
    Changes from 2027-01-09 to 2047-01-08
      2027-02-01  shop/door.py:5  possible: becomes true for good: date.today() > CARDS[scanner.card()]
      2028-02-29  shop/door.py:5  possible: becomes true for good: date.today() > CARDS[scanner.card()]

    """
  expect run_on([("shop/door.py", door)], "--from 2027-01-09 shop") == CommandResult { stdout }
}

test "each region's holidays in a file run out" with scenarios {
  door = """
    import json
    from datetime import date
    import settings

    with open("holidays.json") as f:
        HOLIDAYS = json.load(f)
    if date.today().isoformat() in HOLIDAYS[settings.region]:
        print("closed")
    """
  stdout = """
    Changes from 2027-01-09 to 2047-01-08
      2027-12-26  shop/door.py:7  possible: table runs out: date.today().isoformat() in HOLIDAYS[settings.region]
      2029-12-26  shop/door.py:7  possible: table runs out: date.today().isoformat() in HOLIDAYS[settings.region]

    Data files
      read  shop/holidays.json

    """
  files: List<(Str, Str)> = [
    ("shop/door.py", door),
    (
      "shop/holidays.json",
      "\{\"north\": [\"2026-12-25\", \"2027-12-25\"], \"south\": [\"2026-12-25\", \"2027-12-25\", \"2028-12-25\", \"2029-12-25\"]}\n",
    ),
  ]
  expect run_on(files) == CommandResult { stdout }
}

test "the earliest deadline that branches pick lasts until the latest" with scenarios {
  script = """
    from datetime import date, datetime, timedelta
    import scanner
    if scanner.is_guest():
        end = date(2028, 1, 1)
    elif scanner.is_member():
        end = date(2030, 1, 1)
    else:
        end = date(2032, 1, 1)
    if date.today() >= end:
        print("expired")
    """
  stdout = """
    Changes from 2027-01-09 to 2047-01-08
      2028-01-01  shop/permit.py:9  possible: may become true through 2031-12-31: date.today() >= end
      2030-01-01  shop/permit.py:9  possible: becomes true for good: date.today() >= end
      2032-01-01  shop/permit.py:9  possible: becomes true for good: date.today() >= end

    """
  expect run_on([("shop/permit.py", script)], "--from 2027-01-09 shop") == CommandResult { stdout }
}
