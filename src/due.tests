// What `--due` prints, and how it exits.
import time
import server/scenarios { CommandResult, run_command, write_file }
import ./main { preamble, run_on, with_shop }

const new_hours = """
  from datetime import date
  import till

  today = date.today()
  if today.weekday() == 6:
      print("closed")
  if today > till.card_ends():
      print("no cards")
  if today >= date(2027, 2, 7):
      print("new hours")
  if today > date(2027, 2, 7):
      print("no offer")

  """

const new_hours_due = """
  Changes from 2027-01-09 to 2027-02-07
    2027-02-07  shop/door.py:9  becomes true for good: today >= date(2027, 2, 7)

  """

test "a change is due on the last of the days, and nothing is printed before that" with scenarios {
  expect run_on([("shop/door.py", new_hours)], "--from 2027-01-09 --due 30 shop")
    == CommandResult { exit_code: 4, stdout: new_hours_due }
  expect run_on([("shop/door.py", new_hours)], "--from 2027-01-09 --due 29 shop")
    == CommandResult {}
}

test "a change is due on the first day, and so is one that's possible" with scenarios {
  script = """
    from datetime import date
    import scanner

    today = date.today()
    if date(2028, 2, 28) <= today <= date(2028, 3, 31):
        print("spring sale")
    if scanner.is_alcohol() and today > date(2028, 2, 28):
        print("no permit")
    if today >= date(2028, 3, 1):
        print("new prices")

    """
  stdout = """
    Changes from 2028-02-28 to 2028-02-29
      2028-02-28  shop/till.py:5  becomes true through 2028-03-31: date(2028, 2, 28) <= today <= date(2028, 3, 31)
      2028-02-29  shop/till.py:7  possible: may become true for good: scanner.is_alcohol() and today > date(2028, 2, 28)

    """
  expect run_on([("shop/till.py", script)], "--from 2028-02-28 --due 2 shop")
    == CommandResult { exit_code: 4, stdout }
}

test "a table that has run out is due" with scenarios {
  script = """
    from datetime import date

    RATES = \{2025: 19, 2026: 19}
    print(RATES.get(date.today().year, 0))
    if date.today() >= date(2029, 7, 1):
        print("new receipts")

    """
  stdout = """
    No changes from 2027-01-09 to 2027-01-15

    Already run out
      2027-01-01  shop/vat.py:4  table runs out: RATES.get(date.today().year, 0)

    """
  expect run_on([("shop/vat.py", script)], "--from 2027-01-09 --due 7 shop")
    == CommandResult { exit_code: 4, stdout }
}

test "a data file's end is due, and the files aren't listed" with scenarios {
  script = """
    import json
    from datetime import date

    with open("holidays.json") as f:
        HOLIDAYS = json.load(f)
    if str(date.today()) in HOLIDAYS:
        print("closed")

    """
  stdout = """
    Changes from 2028-12-01 to 2028-12-31
      2028-12-26  shop/door.py:6  table runs out: str(date.today()) in HOLIDAYS

    """
  files: List<(Str, Str)> = [
    ("shop/door.py", script[..]),
    ("shop/holidays.json", "[\"2027-12-25\", \"2028-04-14\", \"2028-12-25\"]\n"),
  ]
  expect run_on(files, "--from 2028-12-01 --due 31 --data shop")
    == CommandResult { exit_code: 4, stdout }
  expect run_on(files, "--from 2028-12-01 --due 25 --data shop") == CommandResult {}
}

test "a rhythm is due if it raises in those days, and isn't caught" with scenarios {
  script = """
    from datetime import date

    today = date.today()
    try:
        reminder = today.replace(year=today.year + 2)
    except ValueError:
        reminder = None
    if today.weekday() >= 5:
        print("weekend")
    print(today.replace(year=today.year + 1))

    """
  stdout = """
    No changes from 2028-02-01 to 2028-02-29

    Rhythms, which don't expire
      every few years  shop/cards.py:10  raises ValueError, next on 2028-02-29: today.replace(year=today.year + 1)

    """
  expect run_on([("shop/cards.py", script)], "--from 2028-02-01 --due 29 shop")
    == CommandResult { exit_code: 4, stdout }
  expect run_on([("shop/cards.py", script)], "--from 2028-02-01 --due 28 shop") == CommandResult {}
}

test "the days are from 1 to 3650, and don't go with years" with scenarios {
  wrong = each("0", "3651", "-1", "1.5", "x", "9".repeat(30), "--data", "30 --years 20")
  result = run_on([("shop/door.py", new_hours)], "--from 2027-01-09 --due {wrong} shop")
  expect result.exit_code == 2 and result.stdout == "" and result.stderr.contains("--due")
}

test "the days count from today, unless another is given" with scenarios {
  with_shop(() => {
    today = time.date(Clock.now())
    write_file("shop/licence.py", preamble + "str(today) >= '{today}'")
    expect run_command("--due 1 shop") == CommandResult {
      exit_code: 4,
      stdout: "Changes from {today} to {today}\n"
        + "  {today}  shop/licence.py:2  becomes true for good: str(today) >= '{today}'\n",
    }
  })
}

test "an incomplete calendar says so, whether or not anything is due" with scenarios {
  (due, lines) = each((29, ""), (30, "{new_hours_due}\n"))
  (source, problem) = each(
    ("\nif x\n", "shop/till.py:2: expected ':'"),
    ("import json; json.load(open('a.json'))", "shop/a.json: it isn't JSON"),
  )
  files: List<(Str, Str)> = [
    ("shop/door.py", new_hours),
    ("shop/till.py", source),
    ("shop/a.json", "["),
  ]
  expect run_on(files, "--from 2027-01-09 --due {due} --data shop") == CommandResult {
    exit_code: 1,
    stdout: "{lines}This calendar is incomplete, as not everything could be read.\n",
    stderr: "expiry-calendar: {problem}\n",
  }
}

test "a script that doesn't parse makes a calendar incomplete, though nothing is due"
    with scenarios {
  script = """
    from datetime import date, datetime, timedelta
    if date.today() >= date(2030, 1, 1):
        print("closed")
    """
  files: List<(Str, Str)> = [("shop/door.py", script), ("shop/till.py", "if today >\n")]
  expect run_on(files, "--from 2027-01-09 --due 30 shop") == CommandResult {
    exit_code: 1,
    stdout: "This calendar is incomplete, as not everything could be read.\n",
    stderr: "expiry-calendar: shop/till.py:1: invalid syntax\n",
  }
}
