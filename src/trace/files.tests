import server/scenarios { CommandResult }
import ../main { days_file, lines_for, run_on }

test "JSON is followed, however it's loaded" with scenarios {
  loading = each(
    "json.load(open('a.json'))",
    "json.loads(open('a.json').read())",
    "json.load(open('a.json', 'rb'))",
    "json.loads(open('a.json', mode='rb').read().decode('utf-8'))",
    "[json.loads(line) for line in open('a.json')][0]",
  )
  file = `{"lease": {"ends": "2032-02-28", "agent": null}, "rates": {"2027": 0.19}}`
  script =
    "S = {loading}\ntoday > date.fromisoformat(S['lease']['ends'])\nS['rates'][str(today.year)]"
  expect lines_for(script, [("shop/a.json", file)]) == [
    "2028-01-01 table runs out, and raises KeyError",
    "2032-02-29 becomes true for good",
    "read shop/a.json",
  ]
}

test "a file that isn't the JSON that a script takes it for is broken for all" with scenarios {
  script =
    "str(today) in open('days.txt').read().split()\njson.load(open('days.txt')); open('same.txt')"
  expect lines_for(script, [("shop/days.txt", days_file), ("shop/same.txt", days_file)])
    == ["possible", "broken shop/days.txt", "read shop/same.txt"]
}

test "CSV is followed as rows and by header" with scenarios {
  reading = each(
    "[row[1] for row in csv.reader(f, delimiter=';') if row]",
    "[row['day'] for row in csv.DictReader(f, delimiter=';')]",
    "[row['day'] for row in csv.DictReader(f, dialect=csv.excel, delimiter=';', quoting=csv.QUOTE_ALL)]",
    "[row['day'] for row in csv.DictReader(io.StringIO(f.read()), delimiter=';')]",
    "[row['b'] for row in csv.DictReader(f, ['a', 'b'], delimiter=';')]",
    "[row['day'] for row in csv.DictReader((x for x in f if x[0] != '#'), delimiter=';')]",
  )
  file = "name;day\r\n\"a;\r\nb\";2027-12-25\r\n\r\nc;2028-12-25"
  expect lines_for("f = open('a.csv', newline='')\nstr(today) in {reading}", [("shop/a.csv", file)])
    == ["2028-12-26 table runs out", "read shop/a.csv"]
}

test "other formats stay unknown data" with scenarios {
  reading = each(
    "yaml.safe_load(f)",
    "json.load(f, object_hook=hook)",
    "next(csv.reader(f, dialect=guessed))",
  )
  expect lines_for("import yaml; f = open('a')\nstr(today) in {reading}", [
    ("shop/a", `["2028-12-25"]`),
  ]) == ["possible", "read shop/a"]
}

test "a name may be joined from parts, or built from the script's location" with scenarios {
  opening = each(
    "open(os.path.join('data', 'days' + '.txt'))",
    "open('/'.join(['.', 'data', 'days.txt']))",
    "open(os.path.join(os.path.dirname(os.path.abspath(__file__)), 'data', 'days.txt'))",
    "open(os.path.dirname(__file__) + '/../shop/data/days.txt')",
    "open(os.path.expanduser(os.curdir + os.sep + 'data/days.txt'))",
    "open(os.path.join(os.getcwd(), 'data/days.txt'))",
    "(Path(__file__).resolve().parent / 'data' / 'days.txt').open(encoding='utf-8')",
    "open(Path(__file__).parents[1].joinpath('shop', 'data/days.csv').with_suffix('.txt'))",
    "open(f'\{Path(__file__).with_name(\"data\")}/days.txt')",
    "open(Path(sys.argv[0]).parent / 'data/days.txt')",
    "open(join(sys.path[0], 'data', 'days.txt'))",
    "(lambda name: open(file=Path('data', name)))('days.txt')",
  )
  script = "import sys; from os.path import join\nf = {opening}\nstr(today) in f.read().split()"
  expect lines_for(script, [("shop/data/days.txt", days_file)])
    == ["2028-12-26 table runs out", "read shop/data/days.txt"]
}

test "the shop has JSON that a helper loads" with scenarios {
  door = """
    import json
    from datetime import date
    from pathlib import Path

    HERE = Path(__file__).resolve().parent

    def load(name):
        return json.loads((HERE / "data" / name).read_text(encoding="utf-8"))

    HOLIDAYS = load("holidays.json")
    SETTINGS = load("settings.json")
    today = date.today()
    if today.weekday() == 6:
        print("closed")
    if today.isoformat() in HOLIDAYS:
        print("closed")
    if today > date.fromisoformat(SETTINGS["lease"]["ends"]):
        print("closed")

    """
  stdout = """
    Changes from 2027-01-09 to 2047-01-08
      2028-12-26  shop/door.py:15  table runs out: today.isoformat() in HOLIDAYS
      2032-02-29  shop/door.py:17  becomes true for good: today > date.fromisoformat(SETTINGS["lease"]["ends"])

    Rhythms, which don't expire
      weekly  shop/door.py:13  today.weekday() == 6

    Data files
      read  shop/data/holidays.json
      read  shop/data/settings.json

    """
  files: List<(Str, Str)> = [
    ("shop/door.py", door[..]),
    (
      "shop/data/holidays.json",
      "\{\"2027-12-25\": \"Christmas\", \"2028-04-14\": \"Good Friday\", \"2028-12-25\": \"Christmas\"}\n",
    ),
    (
      "shop/data/settings.json",
      "\{\"name\": \"Caf\\u00e9 shop\", \"lease\": \{\"ends\": \"2032-02-28\", \"rent\": 410.5, \"agent\": null}}\n",
    ),
    ("shop/data/unused.json", "not JSON\n"),
  ]
  expect run_on(files) == CommandResult { stdout }
}
