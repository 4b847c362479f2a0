// These helpers run the real main on a simulated machine. A feature's tests are in the file of its
// name, and only those of the command line are here.
import server/scenarios { CommandResult, run_command, write_file }

pub const licence = "import datetime\nexpired = datetime.date.today().year > 2029\n"

pub fn with_shop(scene: fn()) {
  scenarios.run(main, autostart: false, files: [("shop/licence.py", licence)], scene)
}

test "the options choose the calendar's years" with scenarios {
  with_shop(() => {
    expect run_command("--from 2027-01-01 --years 3 shop")
      == CommandResult { stdout: "No changes from 2027-01-01 to 2029-12-31\n" }
    expect run_command("shop").stdout.contains("from {time.date(Clock.now())} to")
    for options in ["--years 0", "--years 8000", "--from 2027-02-29", "--from 0001-01-01"] {
      expect run_command("{options} shop").exit_code == 2
    }

    expect run_command("").exit_code == 2
  })
}

// Runs the command on a machine that has just these files.
pub fn run_on(
  files: [(Str, Str)],
  arguments: Str = "--from 2027-01-09 --data shop",
) -> CommandResult {
  var result = CommandResult {}
  scenarios.run(main, autostart: false, files: [], () => {
    for (path, text) in files { write_file(path, text) }
    result = run_command(arguments)
  })

  result
}

pub const preamble = "import csv, io, json, os, shutil; from datetime import date; from pathlib import Path; today = date.today()\n"

// The calendar's lines for shop/door.py beside these files, without their places and quotes.
pub fn lines_for(script: Str, files: [(Str, Str)]) -> List<Text> {
  source = preamble + script
  run_on(files + [("shop/door.py", source[..])]).stdout
    .lines()
    .filter(line => line.starts_with(" "))
    .map(line => {
      (start, end) = line.cut_text("shop/door.py:")
      words = (end else "").cut(' ').1 else ""
      (
        start
          + if words.contains(": ") {
            words.split_text(": ").reversed()[1..].reversed().join(": ")
          } else {
            ""
          }
      ).words()
        .list()
        .join(" ")
    })
}

// A data file with a heading, whose table of days runs out on 2028-12-26.
pub const days_file = "day\r\n2027-12-25\r\n2028-12-25\r\n"

test "each file that a branch may pick runs out" with scenarios {
  script = "days = \{line.strip() for line in open('a' if north() else 'b')}\nstr(today) in days"
  expect lines_for(script, [("shop/a", "2027-12-25\n"), ("shop/b", "2028-12-25\n")]) == [
    "2027-12-26 possible: table runs out",
    "2028-12-26 possible: table runs out",
    "read shop/a",
    "read shop/b",
  ]
}

test "a holiday table with fixed feasts runs out, and keeps its rhythm" with scenarios {
  door = """
    from datetime import date

    def holidays(year):
        return \{date(year, 1, 1), date(year, 12, 25), date(2027, 3, 26), date(2028, 4, 14)}

    today = date.today()
    if today in holidays(today.year):
        print("closed")
    """
  stdout = """
    Changes from 2027-01-09 to 2047-01-08
      2028-04-15  shop/door.py:7  table runs out: today in holidays(today.year)

    Rhythms, which don't expire
      yearly  shop/door.py:7  today in holidays(today.year)

    """
  expect run_on([("shop/door.py", door)], "--from 2027-01-09 shop") == CommandResult { stdout }
}

test "a table with a feast that has run out is due, and feasts alone aren't" with scenarios {
  door = """
    from datetime import date

    today = date.today()
    CLOSED = [date(2027, 3, 26), date(2028, 4, 14)]
    CLOSED.append(date(today.year, 12, 25))
    if today in CLOSED:
        print("closed")
    """
  lights = """
    from datetime import date

    today = date.today()
    if today in \{date(today.year, 1, 1), date(today.year, 12, 25)}:
        print("lights on")
    """
  stdout = """
    No changes from 2028-06-01 to 2029-05-31

    Already run out
      2028-04-15  shop/door.py:6  table runs out: today in CLOSED

    """
  expect run_on(
    [("shop/door.py", door), ("shop/lights.py", lights)],
    "--from 2028-06-01 --due 365 shop",
  ) == CommandResult { exit_code: 4, stdout }
}

test "one lapsed card doesn't hide the others' ends" with scenarios {
  door = """
    from datetime import date
    import scanner

    CARDS = \{"ann": date(2026, 6, 30), "bob": date(2027, 1, 31), "cy": date(2027, 1, 31), "dee": date(2028, 2, 28), "owner": date(2099, 12, 31)}
    if date.today() > CARDS[scanner.card()]:
        print("refused")
    """
  stdout = """
    Changes from 2027-01-09 to 2047-01-08
      2027-02-01  shop/door.py:5  possible: becomes true for good: date.today() > CARDS[scanner.card()]
      2028-02-29  shop/door.py:5  possible: becomes true for good: date.today() > CARDS[scanner.card()]

    """
  expect run_on([("shop/door.py", door)], "--from 2027-01-09 shop") == CommandResult { stdout }
}

test "each region's holidays in a file run out" with scenarios {
  door = """
    import json
    from datetime import date
    import settings

    with open("holidays.json") as f:
        HOLIDAYS = json.load(f)
    if date.today().isoformat() in HOLIDAYS[settings.region]:
        print("closed")
    """
  stdout = """
    Changes from 2027-01-09 to 2047-01-08
      2027-12-26  shop/door.py:7  possible: table runs out: date.today().isoformat() in HOLIDAYS[settings.region]
      2029-12-26  shop/door.py:7  possible: table runs out: date.today().isoformat() in HOLIDAYS[settings.region]

    Data files
      read  shop/holidays.json

    """
  files: List<(Str, Str)> = [
    ("shop/door.py", door),
    (
      "shop/holidays.json",
      "\{\"north\": [\"2026-12-25\", \"2027-12-25\"], \"south\": [\"2026-12-25\", \"2027-12-25\", \"2028-12-25\", \"2029-12-25\"]}\n",
    ),
  ]
  expect run_on(files) == CommandResult { stdout }
}

test "the expiries behind a guarded lookup are due" with scenarios {
  orders = """
    from datetime import date, timedelta

    DELIVERY = \{0: 2, 1: 1, 2: 2, 3: 1, 4: 3}
    PRICES = \{2027: 1, 2028: 2}
    today = date.today()
    if today.weekday() in DELIVERY:
        arrives = today + timedelta(days=DELIVERY[today.weekday()])
        print(PRICES[arrives.year])
    """
  van = """
    from datetime import date, timedelta

    DELIVERY = \{0: 2, 1: 1, 2: 2, 3: 1, 4: 3}
    today = date.today()
    if today.weekday() in DELIVERY:
        arrives = today + timedelta(days=DELIVERY[today.weekday()])
        if arrives > date(2029, 1, 10):
            print("no van")
    """
  stdout = """
    Changes from 2028-12-20 to 2029-01-18
      2028-12-29  shop/orders.py:8  table runs out, and raises KeyError: PRICES[arrives.year]
      2029-01-10  shop/van.py:7  becomes true for good: arrives > date(2029, 1, 10)

    """
  expect run_on(
    [("shop/orders.py", orders), ("shop/van.py", van)],
    "--from 2028-12-20 --due 30 shop",
  ) == CommandResult { exit_code: 4, stdout }
}

test "the end of Saturday morning opening is due" with scenarios {
  door = """
    from datetime import datetime

    now = datetime.now()
    if now.weekday() < 5 or (now.weekday() == 5 and now.hour < 14 and now.year < 2030):
        print("open")
    """
  lights = """
    from datetime import datetime

    now = datetime.now()
    if now.weekday() < 5 or (now.weekday() == 5 and now.hour < 14):
        print("lights on")
    """
  stdout = """
    Changes from 2029-12-20 to 2030-01-18
      2029-12-30  shop/door.py:4  becomes false for good: now.weekday() == 5 and now.hour < 14 and now.year < 2030

    """
  expect run_on(
    [("shop/door.py", door), ("shop/lights.py", lights)],
    "--from 2029-12-20 --due 30 shop",
  ) == CommandResult { exit_code: 4, stdout }
}

test "one special Saturday is due" with scenarios {
  door = """
    from datetime import date, datetime

    now = datetime.now()
    if now.weekday() < 5 or (now.date() == date(2027, 12, 18) and now.hour < 14):
        print("open")
    """
  stdout = """
    Changes from 2027-12-01 to 2027-12-30
      2027-12-18  shop/door.py:4  becomes true for part of the day through 2027-12-18: now.date() == date(2027, 12, 18) and now.hour < 14
      2027-12-19  shop/door.py:4  becomes false for good: now.date() == date(2027, 12, 18) and now.hour < 14

    """
  expect run_on([("shop/door.py", door)], "--from 2027-12-01 --due 30 shop")
    == CommandResult { exit_code: 4, stdout }
}
