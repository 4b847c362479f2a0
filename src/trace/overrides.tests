import server/scenarios { CommandResult }
import ../main { run_on }
import ../report { findings }

test "a default that unknown data may replace only gives a possible date" {
  (change, value) = each(
    ("S.update(load())", "S['end']"),
    ("S = \{**S, **load()}", "S['end']"),
    ("S = S | load()", "S['end']"),
    ("S[read()] = read()", "S['end']"),
    ("from local_settings import *", "END"),
    ("globals().update(load())", "END"),
    ("setattr(door, read(), read())", "door.end"),
    ("door.__dict__.update(load())", "door.end"),
  )
  source = """
    S = \{'end': 2029}; END = 2029
    class Door: end = 2029
    door = Door()
    {change}
    if today.year > {value}: pass
    """
  expect findings(source) == ["2030-01-01 possible: becomes true for good: today.year > {value}"]
}

test "a flag that unknown data may replace doesn't hide a change" {
  expect findings(
    "S = \{'trial': False}; S.update(load())\nif S['trial'] and today.year > 2029: pass"
  ) == ["2030-01-01 possible: may become true for good: S['trial'] and today.year > 2029"]
}

test "what's written after the unknown data is certain" {
  expect findings("S = \{**load(), 'end': 2029}\nif today.year > S['end']: pass")
    == ["2030-01-01 becomes true for good: today.year > S['end']"]
}

test "a list of unknown items may be empty" {
  cards = each("cards = []; cards.extend(load())", "cards = [*load()]")
  expect findings("{cards}\nif not cards and today.year > 2029: pass")
    == ["2030-01-01 possible: may become true for good: not cards and today.year > 2029"]
}

test "a guess at one entry leaves the others certain, on some paths or on all" {
  change = each("S['till'].update(load())", "S['till'] = load().get('till', \{'end': 2030})")
  source = """
    S = \{'end': 2029, 'till': \{'end': 2030}}
    {each("", "if exists(): ")}{change}
    S = dict(S, name='shop')
    if today.year > S['end']: pass
    if today.year > S['till']['end']: pass
    """
  expect findings(source) == [
    "2030-01-01 becomes true for good: today.year > S['end']",
    "2031-01-01 possible: becomes true for good: today.year > S['till']['end']",
  ]
}

test "what's written after unknown data that may not come is certain" {
  change = each(
    "S['end'] = 2029",
    "S.update(end=2029)",
    "S = \{**S, 'end': 2029}",
    "S = \{**S, **\{'end': 2029}, **\{'a': 1}}",
    "S['end'] = 2029\nif exists(): S.update(load()); S['end'] = 2029",
  )
  source = "S = \{'end': 2027}\nif exists(): S.update(load())\n{change}\ntoday.year > S['end']"
  expect findings(source) == ["2030-01-01 becomes true for good: today.year > S['end']"]
}

test "a default is only possible if it may be replaced under another name" {
  change = each(
    "S = D['door'] if exists() else \{'end': 0}; S.update(load())",
    "for name, S in D.items(): S['end'] = load()",
    "D['door'].update([(read(), read())])",
  )
  expect findings("D = \{'door': \{'end': 2029}}\n{change}\ntoday.year > D['door']['end']")
    == ["2030-01-01 possible: becomes true for good: today.year > D['door']['end']"]
}

test "the untouched defaults stay certain" {
  change = each(
    "S = dict(D)\nif exists(): S.update(load())",
    "S = D.copy() if exists() else \{**D, 'a': 1}; S.update(load())",
    "S = D | load() if exists() else D; S['name'] = load()",
  )
  expect findings("D = \{'end': 2029}\n{change}\ntoday.year > D['end']")
    == ["2030-01-01 becomes true for good: today.year > D['end']"]
}

test "what an object gives is only possible if unknown data may take its place" {
  value = each("door.end", "door.ends[-1]", "door.last()")
  (making, mark) = each(
    ("door = load() or Door()", "possible: "),
    ("door = Door()\nif exists(): door = load()", "possible: "),
    ("door = None\nif exists(): door = Door()", ""),
  )
  source = """
    class Door:
      end, ends = 2029, [2027]
      def last(self): return 2029
    {making}
    door.ends.append(2029)
    if today.year > {value}: pass
    """
  expect findings(source) == ["2030-01-01 {mark}becomes true for good: today.year > {value}"]
}

test "a default keeps its date, however many settings are copied one by one" {
  source = """
    S = \{key: 2029 for key in '{each("a", "a b c d e f g h i j")}'.split()}
    loaded = load()
    for key in S:
      if key in loaded: S[key] = loaded[key]
    if today.year > S['a']: pass
    """
  expect findings(source) == ["2030-01-01 possible: becomes true for good: today.year > S['a']"]
}

test "a class's default keeps its date where only some paths replace it" {
  change = each(
    "if exists(): door.end = load()",
    "try: door.end = load()\nexcept OSError: pass",
    "door = door if exists() else Door(); setattr(door, read(), read())",
  )
  expect findings("class Door: end = 2029\ndoor = Door()\n{change}\ntoday.year > door.end")
    == ["2030-01-01 possible: becomes true for good: today.year > door.end"]
}

test "a default keeps its date in a dict that also holds the day" {
  change = each(
    "if exists(): S['end'] = load()",
    "if exists():\n  for key, value in load().items(): S[key] = value",
    "for name in load():\n  if exists(): S['end'] = load()",
  )
  source = "S = \{'day': today, 'door': read(), 'end': 2029}\n{change}\ntoday.year > dict(S)['end']"
  expect findings(source)
    == ["2030-01-01 possible: becomes true for good: today.year > dict(S)['end']"]
}

test "an entry that was sure is doubted again when unknown data may replace it" {
  change = each(
    "S.update(load())",
    "S = \{**S, **load()}",
    "S[read()] = 1",
    "S[os.getenv('KEY', 'a')] = 1",
    "S['end'] = os.getenv('END', 2029)",
    "S |= load() or \{'b': 1}",
  )
  source = """
    S = \{'end': 2029}; S['a'] = os.getenv('A', 1)
    {each("", "if exists(): ")}{change}
    today.year > S['end']
    """
  expect findings(source) == ["2030-01-01 possible: becomes true for good: today.year > S['end']"]
}

test "a default is possible if a branch picks the key, or has changed the dict before" {
  change = each(
    "S['end' if exists() else 'a'] = read()",
    "if exists(): S['a'] = 1\nS = S | load()",
    "S['day'] = today\nS = S | load()",
  )
  expect findings("S = \{'end': 2029}\n{change}\ntoday.year > S['end']")
    == ["2030-01-01 possible: becomes true for good: today.year > S['end']"]
}

test "the shop has a default that a settings file may replace" with scenarios {
  script = """
    import json, os
    from datetime import date

    settings = \{"permit_ends": "2028-01-01"}
    if os.path.exists("settings.json"):
        with open("settings.json") as f:
            settings.update(json.load(f))
    if str(date.today()) >= settings["permit_ends"]:
        print("no alcohol")

    """
  stdout = """
    Changes from 2027-01-09 to 2047-01-08
      2028-01-01  shop/permit.py:8  possible: becomes true for good: str(date.today()) >= settings["permit_ends"]

    """
  files: List<(Str, Str)> = [
    ("shop/permit.py", script[..]),
    ("shop/settings.json", "\{\"permit_ends\": \"2029-03-01\"}\n"),
  ]
  expect run_on(files, "--from 2027-01-09 shop") == CommandResult { stdout }
}

test "the shop has a helper that may give the plain defaults" with scenarios {
  script = """
    import json
    from datetime import date

    DEFAULTS = \{"offer_ends": "2028-02-29"}

    def load():
        try:
            with open("settings.json") as f:
                return \{**DEFAULTS, **json.load(f)}
        except FileNotFoundError:
            return DEFAULTS

    today = date.today().isoformat()
    if today <= load()["offer_ends"]:
        print("offer")
    if today > DEFAULTS["offer_ends"]:
        print("the default is stale")

    """
  stdout = """
    Changes from 2027-01-09 to 2047-01-08
      2028-03-01  shop/till.py:14  possible: becomes false for good: today <= load()["offer_ends"]
      2028-03-01  shop/till.py:16  becomes true for good: today > DEFAULTS["offer_ends"]

    """
  files: List<(Str, Str)> = [("shop/till.py", script[..])]
  expect run_on(files, "--from 2027-01-09 shop") == CommandResult { stdout }
}

test "the shop has a helper that merges a file that's read" with scenarios {
  script = """
    import json
    from datetime import date

    DEFAULTS = \{"offer_ends": "2028-02-29"}

    def load():
        try:
            with open("settings.json") as f:
                return \{**DEFAULTS, **json.load(f)}
        except FileNotFoundError:
            return DEFAULTS

    today = date.today().isoformat()
    if today <= load()["offer_ends"]:
        print("offer")
    if today > DEFAULTS["offer_ends"]:
        print("the default is stale")

    """
  stdout = """
    Changes from 2027-01-09 to 2047-01-08
      2028-03-01  shop/till.py:16  becomes true for good: today > DEFAULTS["offer_ends"]
      2030-07-01  shop/till.py:14  becomes false for good: today <= load()["offer_ends"]

    Data files
      read  shop/settings.json

    """
  files: List<(Str, Str)> = [
    ("shop/till.py", script[..]),
    ("shop/settings.json", "\{\"offer_ends\": \"2030-06-30\"}\n"),
  ]
  expect run_on(files) == CommandResult { stdout }
}

test "the shop copies its settings from a file that's read and one that's missing" with scenarios {
  script = """
    import json, os
    from datetime import date

    settings = \{"permit_ends": "2028-01-01"}
    for name in ("settings.json", "local.json"):
        if os.path.exists(name):
            with open(name) as f:
                for key, value in json.load(f).items():
                    settings[key] = value
    if str(date.today()) >= settings["permit_ends"]:
        print("no alcohol")

    """
  stdout = """
    Changes from 2027-01-09 to 2047-01-08
      2029-03-01  shop/permit.py:10  possible: becomes true for good: str(date.today()) >= settings["permit_ends"]

    Data files
      missing  local.json
      read     shop/settings.json

    """
  files: List<(Str, Str)> = [
    ("shop/permit.py", script[..]),
    ("shop/settings.json", "\{\"permit_ends\": \"2029-03-01\"}\n"),
  ]
  expect run_on(files) == CommandResult { stdout }
}
