import server/scenarios { CommandResult }
import ../main { lines_for, run_on }

fn with_years(script: Str, last: Str = `{"closed": ["2028-04-14", "2028-12-25"]}`) -> List<Text> {
  lines_for("name = f'\{today.year}.json'\n{script}", [
    ("shop/2026.json", "not JSON"),
    ("shop/2027.json", `{"closed": ["2027-12-25"]}`),
    ("shop/2028.json", last),
  ])
}

const years_read: List<Text> = ["read shop/2027.json", "read shop/2028.json"]
const years_end = "2029-01-01 table runs out, and raises FileNotFoundError"

test "a name from the clock is a table of the files that are there" with scenarios {
  loading = each(
    "json.load(open(name))",
    "json.loads((Path(__file__).parent / name).read_text())",
    "json.load(open(os.path.join('.', '%d.json' % today.year)))",
    "json.load(open(f'\{datetime.now():%Y}.json'))",
  )
  expect with_years("from datetime import datetime\nstr(today) in {loading}['closed']")
    == [Text(years_end)] + years_read
}

test "what a year's file holds is looked up, with a fallback for other years" with scenarios {
  search = each("str(today) in days", "today in [date.fromisoformat(day) for day in days]")
  loading = "days = json.load(open(name))['closed']"
  ending = "2028-12-26 table runs out"
  expect with_years("try: {loading}\nexcept IOError: days = []\n{search}").first_items(2)
    == [Text(ending), "{years_end} (caught)"]
  expect with_years("days = []\nif os.path.exists(name): {loading}\n{search}").first_items(2)
    == [Text(ending), "2029-01-01 table runs out"]
}

test "the bad lines of a year's file are skipped" with scenarios {
  script = """
    days, name = set(), f'\{today.year}.txt'
    if os.path.exists(name):
      for line in open(name):
        try: days.add(date.fromisoformat(line.strip()))
        except ValueError: pass
    today in days
    """
  files: List<(Str, Str)> = [
    ("shop/2027.txt", "day\n2027-12-25"),
    ("shop/2028.txt", "2028-12-25\ntbc\n"),
  ]
  expect lines_for(script, files).first_items(2)
    == ["2028-12-26 table runs out", "2029-01-01 table runs out"]
}

test "a handler for a missing key doesn't catch a missing file" with scenarios {
  expect with_years("try: open(name)\nexcept KeyError: pass")[0] == years_end
}

test "a broken file of a table is still one of its entries" with scenarios {
  expect with_years("json.load(open(name))", "[")
    == [years_end, "read shop/2027.json", "broken shop/2028.json"]
}

test "files that the scripts write make no table" with scenarios {
  writer = each(
    "open(name, 'a')",
    "open(f'\{today.year + 1}.json', 'w')",
    "open('2030.json', 'w')",
    "shutil.copytree(stick, '.')",
  )
  expect with_years("{writer}\nstr(today) in json.load(open(name))") == ["possible"]
}

test "a file that's written under a name from the clock is written" with scenarios {
  expect with_years("open(name, 'w'); open('2028.json')") == ["written shop/2028.json"]
}

test "files for weekdays or hours don't run out" with scenarios {
  files: List<(Str, Str)> = [("shop/0", ""), ("shop/1", "")]
  expect lines_for("open(str(today.weekday()))", files)[0]
    .starts_with("weekly raises FileNotFoundError")
  expect lines_for("import time; open(str(time.localtime().tm_hour // 12))", files)
    == ["read shop/0", "read shop/1"]
  expect lines_for("open(f'\{today:%a}')", files) == ["possible"]
}

test "the shop has one file a year" with scenarios {
  door = """
    import json
    from datetime import date

    today = date.today()
    with open(f"log_\{today}.txt", "a") as log:
        log.write("started\\n")
    with open(f"holidays_\{today.year}.json") as f:
        holidays = json.load(f)
    if today.isoformat() in holidays:
        print("closed")

    """
  till = """
    import os
    from datetime import date

    year = date.today().year
    if os.path.exists(f"offers_\{year}.txt"):
        print("offers")
    print(open(f"prices_\{year}.csv").read())

    """
  stdout = """
    Changes from 2027-01-09 to 2047-01-08
      2028-01-01  shop/till.py:5  table runs out: os.path.exists(f"offers_\{year}.txt")
      2029-01-01  shop/door.py:7  table runs out, and raises FileNotFoundError: open(f"holidays_\{today.year}.json")

    No date, as the clock is compared with unknown data
      shop/till.py:7  possible: open(f"prices_\{year}.csv")

    Data files
      read  shop/holidays_2027.json
      read  shop/holidays_2028.json

    """
  files: List<(Str, Str)> = [
    ("shop/door.py", door[..]),
    ("shop/till.py", till[..]),
    ("shop/holidays_2026.json", "[\"2026-12-25\"]\n"),
    ("shop/holidays_2027.json", "[\"2027-12-25\"]\n"),
    ("shop/holidays_2028.json", "[\"2028-04-14\", \"2028-12-25\"]\n"),
    ("shop/offers_2027.txt", "tea\n"),
    ("shop/log_2027-01-09.txt", "started\n"),
  ]
  expect run_on(files) == CommandResult { stdout }
}
