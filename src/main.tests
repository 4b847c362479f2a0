// These helpers run the real main on a simulated machine. A feature's tests are in the file of its
// name, and only those of the command line are here.
import server/scenarios { CommandResult, run_command, write_file }

pub const licence = "import datetime\nexpired = datetime.date.today().year > 2029\n"
pub const heading = "Changes from 2027-01-08 to 2047-01-07\n"

pub fn licence_line(path: Str) -> Text {
  "  2030-01-01  {path}:2  becomes true for good: datetime.date.today().year > 2029\n"
}

pub fn with_shop(scene: fn()) {
  scenarios.run(main, autostart: false, files: [("shop/licence.py", licence)], scene)
}

test "a folder is searched for the shop's own scripts, and each is read once" with scenarios {
  with_shop(() => {
    write_file(
      "shop/bin/door",
      licence
        .replace("import datetime", "#!/usr/bin/env python3\nimport datetime")
        .replace("\nexpired", "; expired"),
    )
    for other in ["notes.txt", "README", ".git/hook.py", "venv/site-packages/other.py"] {
      write_file("shop/{other}", licence)
    }

    expect run_command("--from 2027-01-08 shop/ shop/licence.py") == CommandResult {
      stdout: heading + licence_line("shop/bin/door") + licence_line("shop/licence.py"),
    }
  })
}

test "the options choose the calendar's years" with scenarios {
  with_shop(() => {
    expect run_command("--from 2027-01-01 --years 3 shop")
      == CommandResult { stdout: "No changes from 2027-01-01 to 2029-12-31\n" }
    expect run_command("shop").stdout.contains("from {time.date(Clock.now())} to")
    for options in ["--years 0", "--years 8000", "--from 2027-02-29", "--from 0001-01-01"] {
      expect run_command("{options} shop").exit_code == 2
    }

    expect run_command("").exit_code == 2
  })
}

test "what can't be read is named, and the rest is still listed" with scenarios {
  with_shop(() => {
    write_file("shop/broken.py", "\nif x\n")
    expect run_command("--from 2027-01-08 shop missing.py") == CommandResult {
      exit_code: 1,
      stdout: heading
        + licence_line("shop/licence.py")
        + "\nThis calendar is incomplete, as not everything could be read.\n",
      stderr: "expiry-calendar: shop/broken.py:2: expected ':'\n"
        + "expiry-calendar: missing.py: no such file or folder\n",
    }
  })
}

test "a folder without scripts doesn't pass for one without changes" with scenarios {
  with_shop(() => {
    write_file("empty/notes.txt", "")
    expect run_command("empty") == CommandResult {
      exit_code: 1,
      stderr: "expiry-calendar: empty: there are no Python scripts in it\n",
    }
  })
}

// Runs the command on a machine that has just these files.
pub fn run_on(
  files: [(Str, Str)],
  arguments: Str = "--from 2027-01-09 --data shop",
) -> CommandResult {
  var result = CommandResult {}
  scenarios.run(main, autostart: false, files: [], () => {
    for (path, text) in files { write_file(path, text) }
    result = run_command(arguments)
  })

  result
}

pub const preamble = "import csv, io, json, os, shutil; from datetime import date; from pathlib import Path; today = date.today()\n"

// The calendar's lines for shop/door.py beside these files, without their places and quotes.
pub fn lines_for(script: Str, files: [(Str, Str)]) -> List<Text> {
  source = preamble + script
  run_on(files + [("shop/door.py", source[..])]).stdout
    .lines()
    .filter(line => line.starts_with(" "))
    .map(line => {
      (start, end) = line.cut_text("shop/door.py:")
      words = (end else "").cut(' ').1 else ""
      (
        start
          + if words.contains(": ") {
            words.split_text(": ").reversed()[1..].reversed().join(": ")
          } else {
            ""
          }
      ).words()
        .list()
        .join(" ")
    })
}

pub const days_file = "day\r\n2027-12-25\r\n2028-12-25\r\n"

test "the shop has a loop that looks ahead, with no data" with scenarios {
  sign = """
    import json
    from datetime import date, timedelta

    WORKS_FROM, WORKS_TO = date(2029, 3, 1), date(2031, 3, 1)
    for ahead in range(14):
        day = date.today() + timedelta(days=ahead)
        if WORKS_FROM <= day <= WORKS_TO:
            print(day, "use the side door")
    if date.today().isoformat() in json.load(open("holidays.json")):
        print("closed")

    """
  stdout = """
    Changes from 2027-01-09 to 2047-01-08
      2029-02-16  shop/sign.py:7  becomes true through 2031-02-16: WORKS_FROM <= day <= WORKS_TO
      2031-02-17  shop/sign.py:7  becomes false for good: WORKS_FROM <= day <= WORKS_TO

    No date, as the clock is compared with unknown data
      shop/sign.py:9  possible: date.today().isoformat() in json.load(open("holidays.json"))

    """
  files: List<(Str, Str)> = [
    ("shop/sign.py", sign[..]),
    ("shop/holidays.json", "[\"2027-12-25\"]\n"),
  ]
  expect run_on(files, "--from 2027-01-09 shop") == CommandResult { stdout }
}

test "the shop has a default that a settings file may replace" with scenarios {
  script = """
    import json, os
    from datetime import date

    settings = \{"permit_ends": "2028-01-01"}
    if os.path.exists("settings.json"):
        with open("settings.json") as f:
            settings.update(json.load(f))
    if str(date.today()) >= settings["permit_ends"]:
        print("no alcohol")

    """
  stdout = """
    Changes from 2027-01-09 to 2047-01-08
      2028-01-01  shop/permit.py:8  possible: becomes true for good: str(date.today()) >= settings["permit_ends"]

    """
  files: List<(Str, Str)> = [
    ("shop/permit.py", script[..]),
    ("shop/settings.json", "\{\"permit_ends\": \"2029-03-01\"}\n"),
  ]
  expect run_on(files, "--from 2027-01-09 shop") == CommandResult { stdout }
}

test "the shop has a helper that may give the plain defaults" with scenarios {
  script = """
    import json
    from datetime import date

    DEFAULTS = \{"offer_ends": "2028-02-29"}

    def load():
        try:
            with open("settings.json") as f:
                return \{**DEFAULTS, **json.load(f)}
        except FileNotFoundError:
            return DEFAULTS

    today = date.today().isoformat()
    if today <= load()["offer_ends"]:
        print("offer")
    if today > DEFAULTS["offer_ends"]:
        print("the default is stale")

    """
  stdout = """
    Changes from 2027-01-09 to 2047-01-08
      2028-03-01  shop/till.py:14  possible: becomes false for good: today <= load()["offer_ends"]
      2028-03-01  shop/till.py:16  becomes true for good: today > DEFAULTS["offer_ends"]

    """
  files: List<(Str, Str)> = [("shop/till.py", script[..])]
  expect run_on(files, "--from 2027-01-09 shop") == CommandResult { stdout }
}

test "the shop has a helper that merges a file that's read" with scenarios {
  script = """
    import json
    from datetime import date

    DEFAULTS = \{"offer_ends": "2028-02-29"}

    def load():
        try:
            with open("settings.json") as f:
                return \{**DEFAULTS, **json.load(f)}
        except FileNotFoundError:
            return DEFAULTS

    today = date.today().isoformat()
    if today <= load()["offer_ends"]:
        print("offer")
    if today > DEFAULTS["offer_ends"]:
        print("the default is stale")

    """
  stdout = """
    Changes from 2027-01-09 to 2047-01-08
      2028-03-01  shop/till.py:16  becomes true for good: today > DEFAULTS["offer_ends"]
      2030-07-01  shop/till.py:14  becomes false for good: today <= load()["offer_ends"]

    Data files
      read  shop/settings.json

    """
  files: List<(Str, Str)> = [
    ("shop/till.py", script[..]),
    ("shop/settings.json", "\{\"offer_ends\": \"2030-06-30\"}\n"),
  ]
  expect run_on(files) == CommandResult { stdout }
}

test "the shop copies its settings from a file that's read and one that's missing" with scenarios {
  script = """
    import json, os
    from datetime import date

    settings = \{"permit_ends": "2028-01-01"}
    for name in ("settings.json", "local.json"):
        if os.path.exists(name):
            with open(name) as f:
                for key, value in json.load(f).items():
                    settings[key] = value
    if str(date.today()) >= settings["permit_ends"]:
        print("no alcohol")

    """
  stdout = """
    Changes from 2027-01-09 to 2047-01-08
      2029-03-01  shop/permit.py:10  possible: becomes true for good: str(date.today()) >= settings["permit_ends"]

    Data files
      missing  local.json
      read     shop/settings.json

    """
  files: List<(Str, Str)> = [
    ("shop/permit.py", script[..]),
    ("shop/settings.json", "\{\"permit_ends\": \"2029-03-01\"}\n"),
  ]
  expect run_on(files) == CommandResult { stdout }
}

test "the shop has a loader that skips its file's bad lines" with scenarios {
  script = """
    from datetime import date

    closed = set()
    with open("closed.txt") as f:
        for line in f:
            try:
                day = date.fromisoformat(line.strip())
            except ValueError:
                continue
            closed.add(day)
    if date.today() in closed:
        print("locked")

    """
  stdout = """
    Changes from 2027-01-09 to 2047-01-08
      2028-12-26  shop/door.py:11  table runs out: date.today() in closed

    Data files
      read  shop/closed.txt

    """
  files: List<(Str, Str)> = [
    ("shop/door.py", script[..]),
    ("shop/closed.txt", "Days we are closed\n\n2026-12-25\n2027-12-25\n2028-12-25\n2029-02-29\n"),
  ]
  expect run_on(files) == CommandResult { stdout }
}

test "the shop has a loader that skips bad rows of CSV" with scenarios {
  script = """
    import csv
    from datetime import date

    RATES = \{}
    with open("rates.csv") as f:
        for row in csv.reader(f):
            try:
                RATES[int(row[0])] = float(row[1])
            except ValueError:
                print("skipped", row)
    print(RATES[date.today().year])

    """
  stdout = """
    Changes from 2027-01-09 to 2047-01-08
      2029-01-01  shop/tax.py:11  table runs out, and raises KeyError: RATES[date.today().year]

    Data files
      read  shop/rates.csv

    """
  files: List<(Str, Str)> = [
    ("shop/tax.py", script[..]),
    ("shop/rates.csv", "year,rate\n2026,0.2\n2027,0.2\n2028,0.21\n2029,tbc\n"),
  ]
  expect run_on(files) == CommandResult { stdout }
}

test "the shop has a helper that gives None for a bad date" with scenarios {
  script = """
    from datetime import date, datetime

    def parse(text):
        try:
            return datetime.strptime(text, "%d.%m.%Y").date()
        except ValueError:
            return None

    STOCKTAKES = [parse(t) for t in ["30.06.2026", "30.06.2027", "30.06.2028", "31.06.2029"]]
    if date.today() in STOCKTAKES:
        print("locked")

    """
  stdout = """
    Changes from 2027-01-09 to 2047-01-08
      2028-07-01  shop/door.py:10  table runs out: date.today() in STOCKTAKES

    """
  files: List<(Str, Str)> = [("shop/door.py", script[..])]
  expect run_on(files, "--from 2027-01-09 shop") == CommandResult { stdout }
}

test "the shop has a guarded row that's unknown data" with scenarios {
  script = """
    import os
    from datetime import date

    closed = set()
    for text in ["2026-12-25", "2027-12-25", "tbc", os.environ["EXTRA_DAY"]]:
        try:
            closed.add(date.fromisoformat(text))
        except ValueError:
            pass
    if date.today() in closed:
        print("locked")

    """
  stdout = """
    Changes from 2027-01-09 to 2047-01-08
      2027-12-26  shop/door.py:10  possible: table runs out: date.today() in closed

    """
  files: List<(Str, Str)> = [("shop/door.py", script[..])]
  expect run_on(files, "--from 2027-01-09 shop") == CommandResult { stdout }
}

const new_hours = """
  from datetime import date
  import till

  today = date.today()
  if today.weekday() == 6:
      print("closed")
  if today > till.card_ends():
      print("no cards")
  if today >= date(2027, 2, 7):
      print("new hours")
  if today > date(2027, 2, 7):
      print("no offer")

  """

const new_hours_due = """
  Changes from 2027-01-09 to 2027-02-07
    2027-02-07  shop/door.py:9  becomes true for good: today >= date(2027, 2, 7)

  """

test "a change is due on the last of the days, and nothing is printed before that" with scenarios {
  expect run_on([("shop/door.py", new_hours)], "--from 2027-01-09 --due 30 shop")
    == CommandResult { exit_code: 4, stdout: new_hours_due }
  expect run_on([("shop/door.py", new_hours)], "--from 2027-01-09 --due 29 shop")
    == CommandResult {}
}

test "a change is due on the first day, and so is one that's possible" with scenarios {
  script = """
    from datetime import date
    import scanner

    today = date.today()
    if date(2028, 2, 28) <= today <= date(2028, 3, 31):
        print("spring sale")
    if scanner.is_alcohol() and today > date(2028, 2, 28):
        print("no permit")
    if today >= date(2028, 3, 1):
        print("new prices")

    """
  stdout = """
    Changes from 2028-02-28 to 2028-02-29
      2028-02-28  shop/till.py:5  becomes true through 2028-03-31: date(2028, 2, 28) <= today <= date(2028, 3, 31)
      2028-02-29  shop/till.py:7  possible: may become true for good: scanner.is_alcohol() and today > date(2028, 2, 28)

    """
  expect run_on([("shop/till.py", script)], "--from 2028-02-28 --due 2 shop")
    == CommandResult { exit_code: 4, stdout }
}

test "a table that has run out is due" with scenarios {
  script = """
    from datetime import date

    RATES = \{2025: 19, 2026: 19}
    print(RATES.get(date.today().year, 0))
    if date.today() >= date(2029, 7, 1):
        print("new receipts")

    """
  stdout = """
    No changes from 2027-01-09 to 2027-01-15

    Already run out
      2027-01-01  shop/vat.py:4  table runs out: RATES.get(date.today().year, 0)

    """
  expect run_on([("shop/vat.py", script)], "--from 2027-01-09 --due 7 shop")
    == CommandResult { exit_code: 4, stdout }
}

test "a data file's end is due, and the files aren't listed" with scenarios {
  script = """
    import json
    from datetime import date

    with open("holidays.json") as f:
        HOLIDAYS = json.load(f)
    if str(date.today()) in HOLIDAYS:
        print("closed")

    """
  stdout = """
    Changes from 2028-12-01 to 2028-12-31
      2028-12-26  shop/door.py:6  table runs out: str(date.today()) in HOLIDAYS

    """
  files: List<(Str, Str)> = [
    ("shop/door.py", script[..]),
    ("shop/holidays.json", "[\"2027-12-25\", \"2028-04-14\", \"2028-12-25\"]\n"),
  ]
  expect run_on(files, "--from 2028-12-01 --due 31 --data shop")
    == CommandResult { exit_code: 4, stdout }
  expect run_on(files, "--from 2028-12-01 --due 25 --data shop") == CommandResult {}
}

test "a rhythm is due if it raises in those days, and isn't caught" with scenarios {
  script = """
    from datetime import date

    today = date.today()
    try:
        reminder = today.replace(year=today.year + 2)
    except ValueError:
        reminder = None
    if today.weekday() >= 5:
        print("weekend")
    print(today.replace(year=today.year + 1))

    """
  stdout = """
    No changes from 2028-02-01 to 2028-02-29

    Rhythms, which don't expire
      every few years  shop/cards.py:10  raises ValueError, next on 2028-02-29: today.replace(year=today.year + 1)

    """
  expect run_on([("shop/cards.py", script)], "--from 2028-02-01 --due 29 shop")
    == CommandResult { exit_code: 4, stdout }
  expect run_on([("shop/cards.py", script)], "--from 2028-02-01 --due 28 shop") == CommandResult {}
}

test "the days are from 1 to 3650, and don't go with years" with scenarios {
  wrong = each("0", "3651", "-1", "1.5", "x", "9".repeat(30), "--data", "30 --years 20")
  result = run_on([("shop/door.py", new_hours)], "--from 2027-01-09 --due {wrong} shop")
  expect result.exit_code == 2 and result.stdout == "" and result.stderr.contains("--due")
}

test "the days count from today, unless another is given" with scenarios {
  with_shop(() => {
    today = time.date(Clock.now())
    write_file("shop/licence.py", preamble + "str(today) >= '{today}'")
    expect run_command("--due 1 shop") == CommandResult {
      exit_code: 4,
      stdout: "Changes from {today} to {today}\n"
        + "  {today}  shop/licence.py:2  becomes true for good: str(today) >= '{today}'\n",
    }
  })
}

test "an incomplete calendar says so, whether or not anything is due" with scenarios {
  (due, lines) = each((29, ""), (30, "{new_hours_due}\n"))
  (source, problem) = each(
    ("\nif x\n", "shop/till.py:2: expected ':'"),
    ("import json; json.load(open('a.json'))", "shop/a.json: it isn't JSON"),
  )
  files: List<(Str, Str)> = [
    ("shop/door.py", new_hours),
    ("shop/till.py", source),
    ("shop/a.json", "["),
  ]
  expect run_on(files, "--from 2027-01-09 --due {due} --data shop") == CommandResult {
    exit_code: 1,
    stdout: "{lines}This calendar is incomplete, as not everything could be read.\n",
    stderr: "expiry-calendar: {problem}\n",
  }
}

test "each file that a branch may pick runs out" with scenarios {
  script = "days = \{line.strip() for line in open('a' if north() else 'b')}\nstr(today) in days"
  expect lines_for(script, [("shop/a", "2027-12-25\n"), ("shop/b", "2028-12-25\n")]) == [
    "2027-12-26 possible: table runs out",
    "2028-12-26 possible: table runs out",
    "read shop/a",
    "read shop/b",
  ]
}

test "a holiday table with fixed feasts runs out, and keeps its rhythm" with scenarios {
  door = """
    from datetime import date

    def holidays(year):
        return \{date(year, 1, 1), date(year, 12, 25), date(2027, 3, 26), date(2028, 4, 14)}

    today = date.today()
    if today in holidays(today.year):
        print("closed")
    """
  stdout = """
    Changes from 2027-01-09 to 2047-01-08
      2028-04-15  shop/door.py:7  table runs out: today in holidays(today.year)

    Rhythms, which don't expire
      yearly  shop/door.py:7  today in holidays(today.year)

    """
  expect run_on([("shop/door.py", door)], "--from 2027-01-09 shop") == CommandResult { stdout }
}

test "a table with a feast that has run out is due, and feasts alone aren't" with scenarios {
  door = """
    from datetime import date

    today = date.today()
    CLOSED = [date(2027, 3, 26), date(2028, 4, 14)]
    CLOSED.append(date(today.year, 12, 25))
    if today in CLOSED:
        print("closed")
    """
  lights = """
    from datetime import date

    today = date.today()
    if today in \{date(today.year, 1, 1), date(today.year, 12, 25)}:
        print("lights on")
    """
  stdout = """
    No changes from 2028-06-01 to 2029-05-31

    Already run out
      2028-04-15  shop/door.py:6  table runs out: today in CLOSED

    """
  expect run_on(
    [("shop/door.py", door), ("shop/lights.py", lights)],
    "--from 2028-06-01 --due 365 shop",
  ) == CommandResult { exit_code: 4, stdout }
}

test "one lapsed card doesn't hide the others' ends" with scenarios {
  door = """
    from datetime import date
    import scanner

    CARDS = \{"ann": date(2026, 6, 30), "bob": date(2027, 1, 31), "cy": date(2027, 1, 31), "dee": date(2028, 2, 28), "owner": date(2099, 12, 31)}
    if date.today() > CARDS[scanner.card()]:
        print("refused")
    """
  stdout = """
    Changes from 2027-01-09 to 2047-01-08
      2027-02-01  shop/door.py:5  possible: becomes true for good: date.today() > CARDS[scanner.card()]
      2028-02-29  shop/door.py:5  possible: becomes true for good: date.today() > CARDS[scanner.card()]

    """
  expect run_on([("shop/door.py", door)], "--from 2027-01-09 shop") == CommandResult { stdout }
}

test "each region's holidays in a file run out" with scenarios {
  door = """
    import json
    from datetime import date
    import settings

    with open("holidays.json") as f:
        HOLIDAYS = json.load(f)
    if date.today().isoformat() in HOLIDAYS[settings.region]:
        print("closed")
    """
  stdout = """
    Changes from 2027-01-09 to 2047-01-08
      2027-12-26  shop/door.py:7  possible: table runs out: date.today().isoformat() in HOLIDAYS[settings.region]
      2029-12-26  shop/door.py:7  possible: table runs out: date.today().isoformat() in HOLIDAYS[settings.region]

    Data files
      read  shop/holidays.json

    """
  files: List<(Str, Str)> = [
    ("shop/door.py", door),
    (
      "shop/holidays.json",
      "\{\"north\": [\"2026-12-25\", \"2027-12-25\"], \"south\": [\"2026-12-25\", \"2027-12-25\", \"2028-12-25\", \"2029-12-25\"]}\n",
    ),
  ]
  expect run_on(files) == CommandResult { stdout }
}

test "the expiries behind a guarded lookup are due" with scenarios {
  orders = """
    from datetime import date, timedelta

    DELIVERY = \{0: 2, 1: 1, 2: 2, 3: 1, 4: 3}
    PRICES = \{2027: 1, 2028: 2}
    today = date.today()
    if today.weekday() in DELIVERY:
        arrives = today + timedelta(days=DELIVERY[today.weekday()])
        print(PRICES[arrives.year])
    """
  van = """
    from datetime import date, timedelta

    DELIVERY = \{0: 2, 1: 1, 2: 2, 3: 1, 4: 3}
    today = date.today()
    if today.weekday() in DELIVERY:
        arrives = today + timedelta(days=DELIVERY[today.weekday()])
        if arrives > date(2029, 1, 10):
            print("no van")
    """
  stdout = """
    Changes from 2028-12-20 to 2029-01-18
      2028-12-29  shop/orders.py:8  table runs out, and raises KeyError: PRICES[arrives.year]
      2029-01-10  shop/van.py:7  becomes true for good: arrives > date(2029, 1, 10)

    """
  expect run_on(
    [("shop/orders.py", orders), ("shop/van.py", van)],
    "--from 2028-12-20 --due 30 shop",
  ) == CommandResult { exit_code: 4, stdout }
}

test "the end of Saturday morning opening is due" with scenarios {
  door = """
    from datetime import datetime

    now = datetime.now()
    if now.weekday() < 5 or (now.weekday() == 5 and now.hour < 14 and now.year < 2030):
        print("open")
    """
  lights = """
    from datetime import datetime

    now = datetime.now()
    if now.weekday() < 5 or (now.weekday() == 5 and now.hour < 14):
        print("lights on")
    """
  stdout = """
    Changes from 2029-12-20 to 2030-01-18
      2029-12-30  shop/door.py:4  becomes false for good: now.weekday() == 5 and now.hour < 14 and now.year < 2030

    """
  expect run_on(
    [("shop/door.py", door), ("shop/lights.py", lights)],
    "--from 2029-12-20 --due 30 shop",
  ) == CommandResult { exit_code: 4, stdout }
}

test "one special Saturday is due" with scenarios {
  door = """
    from datetime import date, datetime

    now = datetime.now()
    if now.weekday() < 5 or (now.date() == date(2027, 12, 18) and now.hour < 14):
        print("open")
    """
  stdout = """
    Changes from 2027-12-01 to 2027-12-30
      2027-12-18  shop/door.py:4  becomes true for part of the day through 2027-12-18: now.date() == date(2027, 12, 18) and now.hour < 14
      2027-12-19  shop/door.py:4  becomes false for good: now.date() == date(2027, 12, 18) and now.hour < 14

    """
  expect run_on([("shop/door.py", door)], "--from 2027-12-01 --due 30 shop")
    == CommandResult { exit_code: 4, stdout }
}

test "a table in a package, or beside a folder called csv, is due" with scenarios {
  till = """
    from datetime import date
    from rates import RATES

    print(RATES[date.today().year])
    """
  door = """
    import csv
    from datetime import date

    with open("csv/closed.csv") as f:
        CLOSED = \{row[0] for row in csv.reader(f)}
    if date.today().isoformat() in CLOSED:
        print("closed")
    """
  stdout = """
    Changes from 2027-12-20 to 2028-01-18
      2027-12-26  shop/door.py:6  table runs out: date.today().isoformat() in CLOSED
      2028-01-01  shop/till.py:4  table runs out, and raises KeyError: RATES[date.today().year]

    """
  files: List<(Str, Str)> = [
    ("shop/__init__.py", ""),
    ("shop/rates.py", "RATES = \{2027: 1}\n"),
    ("shop/till.py", till),
    ("shop/door.py", door),
    ("shop/csv/closed.csv", "2026-12-25,Christmas\n2027-12-25,Christmas\n"),
    ("shop/csv/clean.py", "print(\"cleaned\")\n"),
  ]
  expect run_on(files, "--from 2027-12-20 --data --due 30 shop")
    == CommandResult { exit_code: 4, stdout }
}
