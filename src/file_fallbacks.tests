// What a script does in case a data file isn't there, or lacks something.
import server/scenarios { CommandResult }
import ./main { days_file, lines_for, run_on }

fn with_settings(loading: Str) -> List<Text> {
  script = "end = 2029\n{loading}\ntoday.year >= end"
  lines_for(script, [("shop/a.json", `{"end": 2033}`)]).filter(line => not line.starts_with("read"))
}

test "a fallback for the absence of a file that's read isn't reached" with scenarios {
  loading = each(
    "try:\n  with open('a.json') as f: end = json.load(f)['end']\nexcept FileNotFoundError: pass",
    "try:\n  end = json.load(open('a.json'))['end']; print(end)\nexcept: end = 2030",
    "try: end = json.loads(Path('a.json').read_text())['end']\nexcept (OSError, KeyError): pass",
    "def load(): return json.load(open(os.path.join('.', 'a.json')))\ntry: end = load()['end']\nexcept json.JSONDecodeError: pass",
    "import contextlib\nwith contextlib.suppress(OSError): end = json.load(open('a.json'))['end']",
    "f = open('a.json')\ntry: end = json.load(f)['end']\nexcept ValueError: pass",
    "if os.path.exists('a.json'): end = json.load(open('a.json'))['end']",
    "end = json.load(open('./a.json'))['end'] if Path('a.json').is_file() else 2030",
  )
  expect with_settings(loading) == ["2033-01-01 becomes true for good"]
}

test "a fallback is still reached if anything else may raise" with scenarios {
  loading = each(
    "try: _, _ = open('a.json').read(); end = 2033\nexcept ValueError: pass",
    "try: door.connect(); end = json.load(open('a.json'))['end']\nexcept OSError: pass",
    "try: open('b.json'); end = json.load(open('a.json'))['end']\nexcept FileNotFoundError: pass",
    "try: end = json.load(open(os.getenv('A', 'a.json')))['end']\nexcept FileNotFoundError: pass",
    "try: end = json.load(open('a.json'))['end']\nexcept KeyboardInterrupt: pass",
  )
  expect with_settings(loading)[0].starts_with("2029-01-01 possible")
}

test "a fallback for a key that the file lacks is certain" with scenarios {
  expect with_settings(
    "try: end = json.load(open('a.json'))['last']\nexcept (OSError, KeyError): pass"
  ) == ["2029-01-01 becomes true for good"]
}

test "a date that a file that's read sets last is certain" with scenarios {
  loading = """
    def load(name): return json.load(open(name)) if os.path.exists(name) else \{}
    end = \{'end': end, **load('local.json'), **load('a.json')}['end']
    """
  expect with_settings(loading) == ["2033-01-01 becomes true for good", "missing local.json"]
}

test "a file that no script opens may come and go" with scenarios {
  expect with_settings("if os.path.exists('a.json'): end = 2040").map(line => line.first_bytes(19))
    == ["2029-01-01 possible", "2040-01-01 possible"]
}

test "a bad line's message doesn't lead to the fallback for the file" with scenarios {
  script = """
    import sys; days = []
    try:
      for line in open('days.txt'):
        try: days.append(date.fromisoformat(line.strip()))
        except ValueError as e: log.error(f'\{line!r}: \{e}'); sys.stderr.write(line)
    except OSError: days = [date(2040, 1, 1)]
    today in days
    """
  expect lines_for(script, [("shop/days.txt", days_file)])
    == ["2028-12-26 table runs out", "read shop/days.txt"]
}

test "the shop has a file with a fallback" with scenarios {
  door = """
    import json
    from datetime import date
    import sensors

    try:
        with open("settings.json") as f:
            SETTINGS = json.load(f)
    except FileNotFoundError:
        SETTINGS = \{"closed": ["2027-12-25"], "permit": "2028-06-30", "rest_days": [6]}
    today = date.today()
    if today.isoformat() in SETTINGS["closed"]:
        print("closed")
    if sensors.has_alcohol() and today > date.fromisoformat(SETTINGS["permit"]):
        print("refuse")
    if today.weekday() in SETTINGS["rest_days"]:
        print("closed")

    """
  stdout = """
    Changes from 2027-01-09 to 2047-01-08
      2029-12-26  shop/door.py:11  table runs out: today.isoformat() in SETTINGS["closed"]
      2033-07-01  shop/door.py:13  possible: may become true for good: sensors.has_alcohol() and today > date.fromisoformat(SETTINGS["permit"])

    Rhythms, which don't expire
      weekly  shop/door.py:15  today.weekday() in SETTINGS["rest_days"]

    Data files
      read  shop/settings.json

    """
  files: List<(Str, Str)> = [
    ("shop/door.py", door[..]),
    (
      "shop/settings.json",
      "\{\"closed\": [\"2027-12-25\", \"2028-12-25\", \"2029-12-25\"], \"permit\": \"2033-06-30\", \"rest_days\": [5, 6]}\n",
    ),
  ]
  expect run_on(files) == CommandResult { stdout }
}
