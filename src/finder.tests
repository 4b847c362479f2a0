// Which data files `--data` finds, and the word that each is listed with.
import server/scenarios { CommandResult, run_command, write_file }
import ./main { days_file, lines_for, preamble, run_on, with_shop }

test "no file is read unless that's asked for" with scenarios {
  script = preamble + "str(today) in open('days.txt').read().split()"
  report = run_on(
    [("shop/door.py", script), ("shop/days.txt", days_file)],
    "--from 2027-01-09 shop",
  ).stdout
  expect report.contains("No date") and not report.contains("Data files")
}

test "a name is looked for beside the script and above it, but only in the given folders"
    with scenarios {
  script = "for name in ['a', 'b', 'c', '../../c', '../b', '/c']: open(name)"
  files: List<(Str, Str)> = [
    ("shop/bin/door.py", script),
    ("shop/bin/a", ""),
    ("shop/a", ""),
    ("shop/b", ""),
    ("c", ""),
  ]
  expect run_on(files).stdout.ends_with(
    "Data files\n  missing  ../../c\n  missing  /c\n  missing  c\n  read     shop/b\n  read     shop/bin/a\n"
  )
  expect not run_on(files, "--from 2027-01-09 --data shop/bin/door.py").stdout.contains("read")
}

test "a file may name another" with scenarios {
  script = "str(today) in open(open('which').read().strip()).read().split()"
  expect lines_for(script, [("shop/which", "\u{feff}days.txt\n"), ("shop/days.txt", days_file)])
    == ["2028-12-26 table runs out", "read shop/days.txt", "read shop/which"]
}

test "a file that a setting names by default gives a possible date" with scenarios {
  script = "str(today) in open(os.getenv('DAYS', 'days.txt')).read().split()"
  expect lines_for(script, [("shop/days.txt", days_file)])
    == ["2028-12-26 possible: table runs out", "read shop/days.txt"]
}

test "a file of over 100,000 bytes stays unknown data" with scenarios {
  script = "str(today) in open('days.txt').read().split()"
  expect lines_for(script, [("shop/days.txt", "2028-12-25".pad_end(100_000))])
    == ["2028-12-26 table runs out", "read shop/days.txt"]
  expect lines_for(script, [("shop/days.txt", "2028-12-25".pad_end(100_001))])
    == ["possible", "large shop/days.txt"]
}

test "a file that isn't UTF-8 is named, and the calendar is incomplete" with scenarios {
  with_shop(() => {
    write_file("shop/licence.py", "open('days.txt')")
    write_file("shop/days.txt", [0xa3])
    expect run_command("--from 2027-01-08 --data shop") == CommandResult {
      exit_code: 1,
      stdout: "No changes from 2027-01-08 to 2047-01-07\n\nData files\n  broken  shop/days.txt\n"
        + "\nThis calendar is incomplete, as not everything could be read.\n",
      stderr: "expiry-calendar: shop/days.txt: it isn't UTF-8\n",
    }
  })
}

test "a missing file that's named from the script's location is shown as the script is"
    with scenarios {
  script = "here = Path(__file__).parent\n(here / 'data/a').read_text(); open(here.parent / 'b')"
  expect lines_for(script, [("b", "")]) == ["missing b", "missing shop/data/a"]
}

test "the first word that fits is given" with scenarios {
  script = "for name in 'a', 'b', 'c': json.load(open(name))\nopen('a', 'w'); open('b', 'w')"
  large = "x".repeat(100_001)
  expect lines_for(script, [("shop/b", large[..]), ("shop/c", large[..])])
    == ["missing a", "written shop/b", "large shop/c"]
}

test "the shop has CSV beside the script and above it" with scenarios {
  till = """
    import csv
    from datetime import date, datetime

    with open("rates.csv", newline="", encoding="utf-8-sig") as f:
        RATES = \{int(row["year"]): float(row["rate"]) for row in csv.DictReader(f)}
    print(RATES[date.today().year])

    with open("permits.csv", newline="") as f:
        rows = csv.reader(f, delimiter=";")
        next(rows)
        for name, ends in rows:
            if date.today() > datetime.strptime(ends, "%d.%m.%Y").date():
                print("no more", name)

    """
  stdout = """
    Changes from 2027-01-09 to 2047-01-08
      2029-01-01  shop/bin/till.py:6  table runs out, and raises KeyError: RATES[date.today().year]
      2029-07-01  shop/bin/till.py:12  becomes true for good: date.today() > datetime.strptime(ends, "%d.%m.%Y").date()
      2031-03-01  shop/bin/till.py:12  becomes true for good: date.today() > datetime.strptime(ends, "%d.%m.%Y").date()

    Data files
      read  shop/bin/permits.csv
      read  shop/rates.csv

    """
  files: List<(Str, Str)> = [
    ("shop/bin/till.py", till[..]),
    ("shop/rates.csv", "\u{feff}year,rate\r\n2027,0.19\r\n2028,0.2\r\n"),
    ("shop/bin/permits.csv", "name;ends\n\"beer; wine\";30.06.2029\ntobacco;28.02.2031\n"),
    ("shop/permits.csv", "name;ends\nold copy;31.12.2027\n"),
  ]
  expect run_on(files) == CommandResult { stdout }
}

test "the shop has files that are missing or written" with scenarios {
  door = """
    import json
    from datetime import date

    today = date.today()
    if today > date.fromisoformat(open("paid_until.txt").read().strip()):
        print("unpaid")
    if today.isoformat() > json.load(open("state.json"))["service"]:
        print("service due")
    if today.isoformat() in json.load(open("../outside.json")):
        print("closed")
    if today.isoformat() in json.load(open("local.json")):
        print("closed")

    """
  sync = """
    import os
    import bank

    with open("paid_until.txt", "w") as f:
        f.write(bank.paid_until())
    with open("state.tmp", "w") as f:
        f.write(bank.state())
    os.replace("state.tmp", "state.json")

    """
  stdout = """
    No changes from 2027-01-09 to 2047-01-08

    No date, as the clock is compared with unknown data
      shop/door.py:5  possible: today > date.fromisoformat(open("paid_until.txt").read().strip())
      shop/door.py:7  possible: today.isoformat() > json.load(open("state.json"))["service"]
      shop/door.py:9  possible: today.isoformat() in json.load(open("../outside.json"))
      shop/door.py:11  possible: today.isoformat() in json.load(open("local.json"))

    Data files
      missing  ../outside.json
      missing  local.json
      written  shop/paid_until.txt
      written  shop/state.json

    """
  files: List<(Str, Str)> = [
    ("shop/door.py", door[..]),
    ("shop/sync.py", sync[..]),
    ("shop/paid_until.txt", "2027-01-31\n"),
    ("shop/state.json", "\{\"service\": \"2027-06-01\"}\n"),
    ("outside.json", "[\"2027-12-25\"]\n"),
  ]
  expect run_on(files) == CommandResult { stdout }
}

test "the shop has a file that's broken" with scenarios {
  door = """
    import json
    from datetime import date

    today = date.today()
    if today >= date(2030, 1, 1):
        print("new hours")
    if today.isoformat() in json.load(open("holidays.json")):
        print("closed")

    """
  till = """
    import json
    from datetime import date

    print(json.load(open("rates.json"))[str(date.today().year)])

    """
  stdout = """
    Changes from 2027-01-09 to 2047-01-08
      2029-01-01  shop/till.py:4  table runs out, and raises KeyError: json.load(open("rates.json"))[str(date.today().year)]
      2030-01-01  shop/door.py:5  becomes true for good: today >= date(2030, 1, 1)

    No date, as the clock is compared with unknown data
      shop/door.py:7  possible: today.isoformat() in json.load(open("holidays.json"))

    Data files
      broken  shop/holidays.json
      read    shop/rates.json

    This calendar is incomplete, as not everything could be read.

    """
  files: List<(Str, Str)> = [
    ("shop/door.py", door[..]),
    ("shop/till.py", till[..]),
    ("shop/holidays.json", "[\"2027-12-25\", \"2028-12-25\",]\n"),
    ("shop/rates.json", "\{\"2027\": 0.19, \"2028\": 0.2}\n"),
  ]
  expect run_on(files) == CommandResult {
    stdout,
    exit_code: 1,
    stderr: "expiry-calendar: shop/holidays.json: it isn't JSON\n",
  }
}
