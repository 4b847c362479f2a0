// These helpers run the real main on a simulated machine. A feature's tests are in the file of its
// name, and only those of the command line are here.
import server/scenarios { CommandResult, run_command, write_file }

pub const licence = "import datetime\nexpired = datetime.date.today().year > 2029\n"
pub const heading = "Changes from 2027-01-08 to 2047-01-07\n"

pub fn licence_line(path: Str) -> Text {
  "  2030-01-01  {path}:2  becomes true for good: datetime.date.today().year > 2029\n"
}

pub fn with_shop(scene: fn()) {
  scenarios.run(main, autostart: false, files: [("shop/licence.py", licence)], scene)
}

test "a folder is searched for the shop's own scripts, and each is read once" with scenarios {
  with_shop(() => {
    write_file(
      "shop/bin/door",
      licence
        .replace("import datetime", "#!/usr/bin/env python3\nimport datetime")
        .replace("\nexpired", "; expired"),
    )
    for other in ["notes.txt", "README", ".git/hook.py", "venv/site-packages/other.py"] {
      write_file("shop/{other}", licence)
    }

    expect run_command("--from 2027-01-08 shop/ shop/licence.py") == CommandResult {
      stdout: heading + licence_line("shop/bin/door") + licence_line("shop/licence.py"),
    }
  })
}

test "the options choose the calendar's years" with scenarios {
  with_shop(() => {
    expect run_command("--from 2027-01-01 --years 3 shop")
      == CommandResult { stdout: "No changes from 2027-01-01 to 2029-12-31\n" }
    expect run_command("shop").stdout.contains("from {time.date(Clock.now())} to")
    for options in ["--years 0", "--years 8000", "--from 2027-02-29", "--from 0001-01-01"] {
      expect run_command("{options} shop").exit_code == 2
    }

    expect run_command("").exit_code == 2
  })
}

test "what can't be read is named, and the rest is still listed" with scenarios {
  with_shop(() => {
    write_file("shop/broken.py", "\nif x\n")
    expect run_command("--from 2027-01-08 shop missing.py") == CommandResult {
      exit_code: 1,
      stdout: heading
        + licence_line("shop/licence.py")
        + "\nThis calendar is incomplete, as not everything could be read.\n",
      stderr: "expiry-calendar: shop/broken.py:2: expected ':'\n"
        + "expiry-calendar: missing.py: no such file or folder\n",
    }
  })
}

test "a folder without scripts doesn't pass for one without changes" with scenarios {
  with_shop(() => {
    write_file("empty/notes.txt", "")
    expect run_command("empty") == CommandResult {
      exit_code: 1,
      stderr: "expiry-calendar: empty: there are no Python scripts in it\n",
    }
  })
}

// Runs the command on a machine that has just these files.
pub fn run_on(
  files: [(Str, Str)],
  arguments: Str = "--from 2027-01-09 --data shop",
) -> CommandResult {
  var result = CommandResult {}
  scenarios.run(main, autostart: false, files: [], () => {
    for (path, text) in files { write_file(path, text) }
    result = run_command(arguments)
  })

  result
}

pub const preamble = "import csv, io, json, os, shutil; from datetime import date; from pathlib import Path; today = date.today()\n"

// The calendar's lines for shop/door.py beside these files, without their places and quotes.
pub fn lines_for(script: Str, files: [(Str, Str)]) -> List<Text> {
  source = preamble + script
  run_on(files + [("shop/door.py", source[..])]).stdout
    .lines()
    .filter(line => line.starts_with(" "))
    .map(line => {
      (start, end) = line.cut_text("shop/door.py:")
      words = (end else "").cut(' ').1 else ""
      (
        start
          + if words.contains(": ") {
            words.split_text(": ").reversed()[1..].reversed().join(": ")
          } else {
            ""
          }
      ).words()
        .list()
        .join(" ")
    })
}

pub const days_file = "day\r\n2027-12-25\r\n2028-12-25\r\n"

// The report on a script beside a file that isn't UTF-8, and is called logo or 2027.png.
fn beside_logo(script: Str, size: Size = 1) -> CommandResult {
  var result = CommandResult {}
  with_shop(() => {
    write_file("shop/licence.py", preamble + script)
    for name in ["logo", "2027.png"] { write_file("shop/{name}", List.filled(size, u8(0x89))) }
    write_file("shop/a.json", "[]")
    result = run_command("--from 2027-01-08 --data shop")
  })

  result
}

test "a file that's only opened as bytes is binary, and stays unknown data" with scenarios {
  reading = each(
    "data = open('logo', 'rb').read()",
    "with Path('logo').open(mode='br') as f: data = pickle.load(f)",
    "data = Path('logo').read_bytes().decode('latin-1')",
    "data = json.loads(zlib.decompress(open('logo', 'rb').read()))",
    "data = [printer.send(line) for line in open('logo', 'rb')]; json.loads(printer.answer())",
  )
  expect beside_logo("{reading}\nstr(today) in data") == CommandResult {
    stdout: "No changes from 2027-01-08 to 2047-01-07\n\n"
      + "No date, as the clock is compared with unknown data\n"
      + "  shop/licence.py:3  possible: str(today) in data\n\nData files\n  binary  shop/logo\n",
  }
}

test "it's broken if any script opens it as text, or takes it for JSON" with scenarios {
  reading = each(
    "open('./logo', encoding='latin-1')",
    "Path('logo').read_text()",
    "open('logo', 'rb' if is_raw() else 'r')",
    "import codecs; codecs.open('logo', 'rb', 'latin-1')",
    "with open('logo', 'rb') as f: json.load(f, object_hook=hook)",
    "json.loads(Path('logo').read_bytes())",
    "io.TextIOWrapper(open('logo', 'rb'))",
    "def load(name): return open(name, 'rb').read()\njson.loads(load('logo').decode('utf-16').strip())",
    "[json.loads(line) for line in open('logo', 'rb')]",
    "json.load(open('a.json' if is_new() else 'logo', 'rb'))",
    "data = ''\nif is_new(): data = open('logo', 'rb').read()\njson.loads(data)",
  )
  result = beside_logo("open('logo', 'rb')\n{reading}")
  expect result.exit_code == 1 and result.stdout.contains("  broken  shop/logo\n")
  expect result.stderr == "expiry-calendar: shop/logo: it isn't UTF-8\n"
}

test "a file that's named from the clock may be binary too" with scenarios {
  (reading, word, exit_code) = each(
    ("open(name, 'rb').read()", "binary", 0),
    ("open(name)", "broken", 1),
    ("json.loads(Path(name).read_bytes())", "broken", 1),
  )
  result = beside_logo("name = f'\{today.year}.png'\n{reading}")
  expect result.exit_code == exit_code and result.stdout.contains("  {word}  shop/2027.png\n")
  expect result.stdout.contains("2028-01-01")
}

test "binary comes after written and large" with scenarios {
  expect beside_logo("open('logo', 'rb'); open('logo', 'wb')").stdout
    .ends_with("written  shop/logo\n")
  expect beside_logo("open('logo', 'rb')", 100_000).stdout.ends_with("binary  shop/logo\n")
  expect beside_logo("open('logo', 'rb')", 100_001).stdout.ends_with("large  shop/logo\n")
}

const reads_days = "str(today) in open('data/days.txt').read().split()"

fn beside_writer(writer: Str) -> List<Text> {
  lines_for(reads_days, [
    ("shop/data/days.txt", days_file),
    ("shop/bin/sync.py", (preamble + writer)[..]),
  ])
}

test "a file that any script may write to stays unknown data" with scenarios {
  writer = each(
    "open('data/days.txt', 'w')",
    "open('../data/./days.txt', mode='ab')",
    "open('data/days.txt', 'r+')",
    "open('data/days.txt', mode)",
    "open(os.getenv('DAYS', 'data/days.txt'), 'w')",
    "open('a' if is_test() else 'data/days.txt', 'w')",
    "def on_press(): (Path(__file__).parent.parent / 'data/days.txt').write_text(fetch())",
    "def save(name): Path(name).open('w')\nfor n in range(500): save(f'\{n}')\nsave('data/days.txt')",
    "if not os.path.exists('data/days.txt'): open('data/days.txt', 'x')",
    "def save(name): open(name, 'w')\nfor n in range(900): save(other(n))\nsave('data/days.txt')",
    "shutil.copy(download(), 'data/days.txt')",
    "shutil.copy('/media/stick/days.txt', 'data')",
    "from shutil import move; move(src='new/days.txt', dst='.'); move('new/data', '..')",
    "shutil.copytree('/media/stick', 'data', dirs_exist_ok=True)",
    "os.replace(temporary, 'data/days.txt')",
    "temporary().replace(Path('data/days.txt'))",
    "Path('new').rename('data/days.txt')",
    "import urllib.request; urllib.request.urlretrieve(URL, 'data/days.txt')",
  )
  expect beside_writer(writer) == ["possible", "written shop/data/days.txt"]
}

test "a write to another file, or under an unknown name, doesn't count" with scenarios {
  writer = each(
    "open(name, 'w'); open(f'data/\{name}.txt', 'w')",
    "open('days.txt', 'w')",
    "shutil.copy('data/days.txt', 'backup'); shutil.move('other.txt', 'data')",
    "'a'.replace('data/days.txt', 'data/days.txt')",
  )
  expect beside_writer(writer) == ["2028-12-26 table runs out", "read shop/data/days.txt"]
}

fn with_settings(loading: Str) -> List<Text> {
  script = "end = 2029\n{loading}\ntoday.year >= end"
  lines_for(script, [("shop/a.json", `{"end": 2033}`)]).filter(line => not line.starts_with("read"))
}

test "a fallback for the absence of a file that's read isn't reached" with scenarios {
  loading = each(
    "try:\n  with open('a.json') as f: end = json.load(f)['end']\nexcept FileNotFoundError: pass",
    "try:\n  end = json.load(open('a.json'))['end']; print(end)\nexcept: end = 2030",
    "try: end = json.loads(Path('a.json').read_text())['end']\nexcept (OSError, KeyError): pass",
    "def load(): return json.load(open(os.path.join('.', 'a.json')))\ntry: end = load()['end']\nexcept json.JSONDecodeError: pass",
    "import contextlib\nwith contextlib.suppress(OSError): end = json.load(open('a.json'))['end']",
    "f = open('a.json')\ntry: end = json.load(f)['end']\nexcept ValueError: pass",
    "if os.path.exists('a.json'): end = json.load(open('a.json'))['end']",
    "end = json.load(open('./a.json'))['end'] if Path('a.json').is_file() else 2030",
  )
  expect with_settings(loading) == ["2033-01-01 becomes true for good"]
}

test "a fallback is still reached if anything else may raise" with scenarios {
  loading = each(
    "try: _, _ = open('a.json').read(); end = 2033\nexcept ValueError: pass",
    "try: door.connect(); end = json.load(open('a.json'))['end']\nexcept OSError: pass",
    "try: open('b.json'); end = json.load(open('a.json'))['end']\nexcept FileNotFoundError: pass",
    "try: end = json.load(open(os.getenv('A', 'a.json')))['end']\nexcept FileNotFoundError: pass",
    "try: end = json.load(open('a.json'))['end']\nexcept KeyboardInterrupt: pass",
  )
  expect with_settings(loading)[0].starts_with("2029-01-01 possible")
}

test "a fallback for a key that the file lacks is certain" with scenarios {
  expect with_settings(
    "try: end = json.load(open('a.json'))['last']\nexcept (OSError, KeyError): pass"
  ) == ["2029-01-01 becomes true for good"]
}

test "a date that a file that's read sets last is certain" with scenarios {
  loading = """
    def load(name): return json.load(open(name)) if os.path.exists(name) else \{}
    end = \{'end': end, **load('local.json'), **load('a.json')}['end']
    """
  expect with_settings(loading) == ["2033-01-01 becomes true for good", "missing local.json"]
}

test "a file that no script opens may come and go" with scenarios {
  expect with_settings("if os.path.exists('a.json'): end = 2040").map(line => line.first_bytes(19))
    == ["2029-01-01 possible", "2040-01-01 possible"]
}

fn with_years(script: Str, last: Str = `{"closed": ["2028-04-14", "2028-12-25"]}`) -> List<Text> {
  lines_for("name = f'\{today.year}.json'\n{script}", [
    ("shop/2026.json", "not JSON"),
    ("shop/2027.json", `{"closed": ["2027-12-25"]}`),
    ("shop/2028.json", last),
  ])
}

const years_read: List<Text> = ["read shop/2027.json", "read shop/2028.json"]
const years_end = "2029-01-01 table runs out, and raises FileNotFoundError"

test "a name from the clock is a table of the files that are there" with scenarios {
  loading = each(
    "json.load(open(name))",
    "json.loads((Path(__file__).parent / name).read_text())",
    "json.load(open(os.path.join('.', '%d.json' % today.year)))",
    "json.load(open(f'\{datetime.now():%Y}.json'))",
  )
  expect with_years("from datetime import datetime\nstr(today) in {loading}['closed']")
    == [Text(years_end)] + years_read
}

test "what a year's file holds is looked up, with a fallback for other years" with scenarios {
  search = each("str(today) in days", "today in [date.fromisoformat(day) for day in days]")
  loading = "days = json.load(open(name))['closed']"
  ending = "2028-12-26 table runs out"
  expect with_years("try: {loading}\nexcept IOError: days = []\n{search}").first_items(2)
    == [Text(ending), "{years_end} (caught)"]
  expect with_years("days = []\nif os.path.exists(name): {loading}\n{search}").first_items(2)
    == [Text(ending), "2029-01-01 table runs out"]
}

test "the bad lines of a year's file are skipped" with scenarios {
  script = """
    days, name = set(), f'\{today.year}.txt'
    if os.path.exists(name):
      for line in open(name):
        try: days.add(date.fromisoformat(line.strip()))
        except ValueError: pass
    today in days
    """
  files: List<(Str, Str)> = [
    ("shop/2027.txt", "day\n2027-12-25"),
    ("shop/2028.txt", "2028-12-25\ntbc\n"),
  ]
  expect lines_for(script, files).first_items(2)
    == ["2028-12-26 table runs out", "2029-01-01 table runs out"]
}

test "a bad line's message doesn't lead to the fallback for the file" with scenarios {
  script = """
    import sys; days = []
    try:
      for line in open('days.txt'):
        try: days.append(date.fromisoformat(line.strip()))
        except ValueError as e: log.error(f'\{line!r}: \{e}'); sys.stderr.write(line)
    except OSError: days = [date(2040, 1, 1)]
    today in days
    """
  expect lines_for(script, [("shop/days.txt", days_file)])
    == ["2028-12-26 table runs out", "read shop/days.txt"]
}

test "a handler for a missing key doesn't catch a missing file" with scenarios {
  expect with_years("try: open(name)\nexcept KeyError: pass")[0] == years_end
}

test "a broken file of a table is still one of its entries" with scenarios {
  expect with_years("json.load(open(name))", "[")
    == [years_end, "read shop/2027.json", "broken shop/2028.json"]
}

test "files that the scripts write make no table" with scenarios {
  writer = each(
    "open(name, 'a')",
    "open(f'\{today.year + 1}.json', 'w')",
    "open('2030.json', 'w')",
    "shutil.copytree(stick, '.')",
  )
  expect with_years("{writer}\nstr(today) in json.load(open(name))") == ["possible"]
}

test "a file that's written under a name from the clock is written" with scenarios {
  expect with_years("open(name, 'w'); open('2028.json')") == ["written shop/2028.json"]
}

test "files for weekdays or hours don't run out" with scenarios {
  files: List<(Str, Str)> = [("shop/0", ""), ("shop/1", "")]
  expect lines_for("open(str(today.weekday()))", files)[0]
    .starts_with("weekly raises FileNotFoundError")
  expect lines_for("import time; open(str(time.localtime().tm_hour // 12))", files)
    == ["read shop/0", "read shop/1"]
  expect lines_for("open(f'\{today:%a}')", files) == ["possible"]
}

test "the shop has one file a year" with scenarios {
  door = """
    import json
    from datetime import date

    today = date.today()
    with open(f"log_\{today}.txt", "a") as log:
        log.write("started\\n")
    with open(f"holidays_\{today.year}.json") as f:
        holidays = json.load(f)
    if today.isoformat() in holidays:
        print("closed")

    """
  till = """
    import os
    from datetime import date

    year = date.today().year
    if os.path.exists(f"offers_\{year}.txt"):
        print("offers")
    print(open(f"prices_\{year}.csv").read())

    """
  stdout = """
    Changes from 2027-01-09 to 2047-01-08
      2028-01-01  shop/till.py:5  table runs out: os.path.exists(f"offers_\{year}.txt")
      2029-01-01  shop/door.py:7  table runs out, and raises FileNotFoundError: open(f"holidays_\{today.year}.json")

    No date, as the clock is compared with unknown data
      shop/till.py:7  possible: open(f"prices_\{year}.csv")

    Data files
      read  shop/holidays_2027.json
      read  shop/holidays_2028.json

    """
  files: List<(Str, Str)> = [
    ("shop/door.py", door[..]),
    ("shop/till.py", till[..]),
    ("shop/holidays_2026.json", "[\"2026-12-25\"]\n"),
    ("shop/holidays_2027.json", "[\"2027-12-25\"]\n"),
    ("shop/holidays_2028.json", "[\"2028-04-14\", \"2028-12-25\"]\n"),
    ("shop/offers_2027.txt", "tea\n"),
    ("shop/log_2027-01-09.txt", "started\n"),
  ]
  expect run_on(files) == CommandResult { stdout }
}

test "the shop has a file with a fallback" with scenarios {
  door = """
    import json
    from datetime import date
    import sensors

    try:
        with open("settings.json") as f:
            SETTINGS = json.load(f)
    except FileNotFoundError:
        SETTINGS = \{"closed": ["2027-12-25"], "permit": "2028-06-30", "rest_days": [6]}
    today = date.today()
    if today.isoformat() in SETTINGS["closed"]:
        print("closed")
    if sensors.has_alcohol() and today > date.fromisoformat(SETTINGS["permit"]):
        print("refuse")
    if today.weekday() in SETTINGS["rest_days"]:
        print("closed")

    """
  stdout = """
    Changes from 2027-01-09 to 2047-01-08
      2029-12-26  shop/door.py:11  table runs out: today.isoformat() in SETTINGS["closed"]
      2033-07-01  shop/door.py:13  possible: may become true for good: sensors.has_alcohol() and today > date.fromisoformat(SETTINGS["permit"])

    Rhythms, which don't expire
      weekly  shop/door.py:15  today.weekday() in SETTINGS["rest_days"]

    Data files
      read  shop/settings.json

    """
  files: List<(Str, Str)> = [
    ("shop/door.py", door[..]),
    (
      "shop/settings.json",
      "\{\"closed\": [\"2027-12-25\", \"2028-12-25\", \"2029-12-25\"], \"permit\": \"2033-06-30\", \"rest_days\": [5, 6]}\n",
    ),
  ]
  expect run_on(files) == CommandResult { stdout }
}

test "the shop has a loop that looks ahead, with no data" with scenarios {
  sign = """
    import json
    from datetime import date, timedelta

    WORKS_FROM, WORKS_TO = date(2029, 3, 1), date(2031, 3, 1)
    for ahead in range(14):
        day = date.today() + timedelta(days=ahead)
        if WORKS_FROM <= day <= WORKS_TO:
            print(day, "use the side door")
    if date.today().isoformat() in json.load(open("holidays.json")):
        print("closed")

    """
  stdout = """
    Changes from 2027-01-09 to 2047-01-08
      2029-02-16  shop/sign.py:7  becomes true through 2031-02-16: WORKS_FROM <= day <= WORKS_TO
      2031-02-17  shop/sign.py:7  becomes false for good: WORKS_FROM <= day <= WORKS_TO

    No date, as the clock is compared with unknown data
      shop/sign.py:9  possible: date.today().isoformat() in json.load(open("holidays.json"))

    """
  files: List<(Str, Str)> = [
    ("shop/sign.py", sign[..]),
    ("shop/holidays.json", "[\"2027-12-25\"]\n"),
  ]
  expect run_on(files, "--from 2027-01-09 shop") == CommandResult { stdout }
}

test "the shop has a default that a settings file may replace" with scenarios {
  script = """
    import json, os
    from datetime import date

    settings = \{"permit_ends": "2028-01-01"}
    if os.path.exists("settings.json"):
        with open("settings.json") as f:
            settings.update(json.load(f))
    if str(date.today()) >= settings["permit_ends"]:
        print("no alcohol")

    """
  stdout = """
    Changes from 2027-01-09 to 2047-01-08
      2028-01-01  shop/permit.py:8  possible: becomes true for good: str(date.today()) >= settings["permit_ends"]

    """
  files: List<(Str, Str)> = [
    ("shop/permit.py", script[..]),
    ("shop/settings.json", "\{\"permit_ends\": \"2029-03-01\"}\n"),
  ]
  expect run_on(files, "--from 2027-01-09 shop") == CommandResult { stdout }
}

test "the shop has a helper that may give the plain defaults" with scenarios {
  script = """
    import json
    from datetime import date

    DEFAULTS = \{"offer_ends": "2028-02-29"}

    def load():
        try:
            with open("settings.json") as f:
                return \{**DEFAULTS, **json.load(f)}
        except FileNotFoundError:
            return DEFAULTS

    today = date.today().isoformat()
    if today <= load()["offer_ends"]:
        print("offer")
    if today > DEFAULTS["offer_ends"]:
        print("the default is stale")

    """
  stdout = """
    Changes from 2027-01-09 to 2047-01-08
      2028-03-01  shop/till.py:14  possible: becomes false for good: today <= load()["offer_ends"]
      2028-03-01  shop/till.py:16  becomes true for good: today > DEFAULTS["offer_ends"]

    """
  files: List<(Str, Str)> = [("shop/till.py", script[..])]
  expect run_on(files, "--from 2027-01-09 shop") == CommandResult { stdout }
}

test "the shop has a helper that merges a file that's read" with scenarios {
  script = """
    import json
    from datetime import date

    DEFAULTS = \{"offer_ends": "2028-02-29"}

    def load():
        try:
            with open("settings.json") as f:
                return \{**DEFAULTS, **json.load(f)}
        except FileNotFoundError:
            return DEFAULTS

    today = date.today().isoformat()
    if today <= load()["offer_ends"]:
        print("offer")
    if today > DEFAULTS["offer_ends"]:
        print("the default is stale")

    """
  stdout = """
    Changes from 2027-01-09 to 2047-01-08
      2028-03-01  shop/till.py:16  becomes true for good: today > DEFAULTS["offer_ends"]
      2030-07-01  shop/till.py:14  becomes false for good: today <= load()["offer_ends"]

    Data files
      read  shop/settings.json

    """
  files: List<(Str, Str)> = [
    ("shop/till.py", script[..]),
    ("shop/settings.json", "\{\"offer_ends\": \"2030-06-30\"}\n"),
  ]
  expect run_on(files) == CommandResult { stdout }
}

test "the shop copies its settings from a file that's read and one that's missing" with scenarios {
  script = """
    import json, os
    from datetime import date

    settings = \{"permit_ends": "2028-01-01"}
    for name in ("settings.json", "local.json"):
        if os.path.exists(name):
            with open(name) as f:
                for key, value in json.load(f).items():
                    settings[key] = value
    if str(date.today()) >= settings["permit_ends"]:
        print("no alcohol")

    """
  stdout = """
    Changes from 2027-01-09 to 2047-01-08
      2029-03-01  shop/permit.py:10  possible: becomes true for good: str(date.today()) >= settings["permit_ends"]

    Data files
      missing  local.json
      read     shop/settings.json

    """
  files: List<(Str, Str)> = [
    ("shop/permit.py", script[..]),
    ("shop/settings.json", "\{\"permit_ends\": \"2029-03-01\"}\n"),
  ]
  expect run_on(files) == CommandResult { stdout }
}

test "the shop has a loader that skips its file's bad lines" with scenarios {
  script = """
    from datetime import date

    closed = set()
    with open("closed.txt") as f:
        for line in f:
            try:
                day = date.fromisoformat(line.strip())
            except ValueError:
                continue
            closed.add(day)
    if date.today() in closed:
        print("locked")

    """
  stdout = """
    Changes from 2027-01-09 to 2047-01-08
      2028-12-26  shop/door.py:11  table runs out: date.today() in closed

    Data files
      read  shop/closed.txt

    """
  files: List<(Str, Str)> = [
    ("shop/door.py", script[..]),
    ("shop/closed.txt", "Days we are closed\n\n2026-12-25\n2027-12-25\n2028-12-25\n2029-02-29\n"),
  ]
  expect run_on(files) == CommandResult { stdout }
}

test "the shop has a loader that skips bad rows of CSV" with scenarios {
  script = """
    import csv
    from datetime import date

    RATES = \{}
    with open("rates.csv") as f:
        for row in csv.reader(f):
            try:
                RATES[int(row[0])] = float(row[1])
            except ValueError:
                print("skipped", row)
    print(RATES[date.today().year])

    """
  stdout = """
    Changes from 2027-01-09 to 2047-01-08
      2029-01-01  shop/tax.py:11  table runs out, and raises KeyError: RATES[date.today().year]

    Data files
      read  shop/rates.csv

    """
  files: List<(Str, Str)> = [
    ("shop/tax.py", script[..]),
    ("shop/rates.csv", "year,rate\n2026,0.2\n2027,0.2\n2028,0.21\n2029,tbc\n"),
  ]
  expect run_on(files) == CommandResult { stdout }
}

test "the shop has a helper that gives None for a bad date" with scenarios {
  script = """
    from datetime import date, datetime

    def parse(text):
        try:
            return datetime.strptime(text, "%d.%m.%Y").date()
        except ValueError:
            return None

    STOCKTAKES = [parse(t) for t in ["30.06.2026", "30.06.2027", "30.06.2028", "31.06.2029"]]
    if date.today() in STOCKTAKES:
        print("locked")

    """
  stdout = """
    Changes from 2027-01-09 to 2047-01-08
      2028-07-01  shop/door.py:10  table runs out: date.today() in STOCKTAKES

    """
  files: List<(Str, Str)> = [("shop/door.py", script[..])]
  expect run_on(files, "--from 2027-01-09 shop") == CommandResult { stdout }
}

test "the shop has a guarded row that's unknown data" with scenarios {
  script = """
    import os
    from datetime import date

    closed = set()
    for text in ["2026-12-25", "2027-12-25", "tbc", os.environ["EXTRA_DAY"]]:
        try:
            closed.add(date.fromisoformat(text))
        except ValueError:
            pass
    if date.today() in closed:
        print("locked")

    """
  stdout = """
    Changes from 2027-01-09 to 2047-01-08
      2027-12-26  shop/door.py:10  possible: table runs out: date.today() in closed

    """
  files: List<(Str, Str)> = [("shop/door.py", script[..])]
  expect run_on(files, "--from 2027-01-09 shop") == CommandResult { stdout }
}

const new_hours = """
  from datetime import date
  import till

  today = date.today()
  if today.weekday() == 6:
      print("closed")
  if today > till.card_ends():
      print("no cards")
  if today >= date(2027, 2, 7):
      print("new hours")
  if today > date(2027, 2, 7):
      print("no offer")

  """

const new_hours_due = """
  Changes from 2027-01-09 to 2027-02-07
    2027-02-07  shop/door.py:9  becomes true for good: today >= date(2027, 2, 7)

  """

test "a change is due on the last of the days, and nothing is printed before that" with scenarios {
  expect run_on([("shop/door.py", new_hours)], "--from 2027-01-09 --due 30 shop")
    == CommandResult { exit_code: 4, stdout: new_hours_due }
  expect run_on([("shop/door.py", new_hours)], "--from 2027-01-09 --due 29 shop")
    == CommandResult {}
}

test "a change is due on the first day, and so is one that's possible" with scenarios {
  script = """
    from datetime import date
    import scanner

    today = date.today()
    if date(2028, 2, 28) <= today <= date(2028, 3, 31):
        print("spring sale")
    if scanner.is_alcohol() and today > date(2028, 2, 28):
        print("no permit")
    if today >= date(2028, 3, 1):
        print("new prices")

    """
  stdout = """
    Changes from 2028-02-28 to 2028-02-29
      2028-02-28  shop/till.py:5  becomes true through 2028-03-31: date(2028, 2, 28) <= today <= date(2028, 3, 31)
      2028-02-29  shop/till.py:7  possible: may become true for good: scanner.is_alcohol() and today > date(2028, 2, 28)

    """
  expect run_on([("shop/till.py", script)], "--from 2028-02-28 --due 2 shop")
    == CommandResult { exit_code: 4, stdout }
}

test "a table that has run out is due" with scenarios {
  script = """
    from datetime import date

    RATES = \{2025: 19, 2026: 19}
    print(RATES.get(date.today().year, 0))
    if date.today() >= date(2029, 7, 1):
        print("new receipts")

    """
  stdout = """
    No changes from 2027-01-09 to 2027-01-15

    Already run out
      2027-01-01  shop/vat.py:4  table runs out: RATES.get(date.today().year, 0)

    """
  expect run_on([("shop/vat.py", script)], "--from 2027-01-09 --due 7 shop")
    == CommandResult { exit_code: 4, stdout }
}

test "a data file's end is due, and the files aren't listed" with scenarios {
  script = """
    import json
    from datetime import date

    with open("holidays.json") as f:
        HOLIDAYS = json.load(f)
    if str(date.today()) in HOLIDAYS:
        print("closed")

    """
  stdout = """
    Changes from 2028-12-01 to 2028-12-31
      2028-12-26  shop/door.py:6  table runs out: str(date.today()) in HOLIDAYS

    """
  files: List<(Str, Str)> = [
    ("shop/door.py", script[..]),
    ("shop/holidays.json", "[\"2027-12-25\", \"2028-04-14\", \"2028-12-25\"]\n"),
  ]
  expect run_on(files, "--from 2028-12-01 --due 31 --data shop")
    == CommandResult { exit_code: 4, stdout }
  expect run_on(files, "--from 2028-12-01 --due 25 --data shop") == CommandResult {}
}

test "a rhythm is due if it raises in those days, and isn't caught" with scenarios {
  script = """
    from datetime import date

    today = date.today()
    try:
        reminder = today.replace(year=today.year + 2)
    except ValueError:
        reminder = None
    if today.weekday() >= 5:
        print("weekend")
    print(today.replace(year=today.year + 1))

    """
  stdout = """
    No changes from 2028-02-01 to 2028-02-29

    Rhythms, which don't expire
      every few years  shop/cards.py:10  raises ValueError, next on 2028-02-29: today.replace(year=today.year + 1)

    """
  expect run_on([("shop/cards.py", script)], "--from 2028-02-01 --due 29 shop")
    == CommandResult { exit_code: 4, stdout }
  expect run_on([("shop/cards.py", script)], "--from 2028-02-01 --due 28 shop") == CommandResult {}
}

test "the days are from 1 to 3650, and don't go with years" with scenarios {
  wrong = each("0", "3651", "-1", "1.5", "x", "9".repeat(30), "--data", "30 --years 20")
  result = run_on([("shop/door.py", new_hours)], "--from 2027-01-09 --due {wrong} shop")
  expect result.exit_code == 2 and result.stdout == "" and result.stderr.contains("--due")
}

test "the days count from today, unless another is given" with scenarios {
  with_shop(() => {
    today = time.date(Clock.now())
    write_file("shop/licence.py", preamble + "str(today) >= '{today}'")
    expect run_command("--due 1 shop") == CommandResult {
      exit_code: 4,
      stdout: "Changes from {today} to {today}\n"
        + "  {today}  shop/licence.py:2  becomes true for good: str(today) >= '{today}'\n",
    }
  })
}

test "an incomplete calendar says so, whether or not anything is due" with scenarios {
  (due, lines) = each((29, ""), (30, "{new_hours_due}\n"))
  (source, problem) = each(
    ("\nif x\n", "shop/till.py:2: expected ':'"),
    ("import json; json.load(open('a.json'))", "shop/a.json: it isn't JSON"),
  )
  files: List<(Str, Str)> = [
    ("shop/door.py", new_hours),
    ("shop/till.py", source),
    ("shop/a.json", "["),
  ]
  expect run_on(files, "--from 2027-01-09 --due {due} --data shop") == CommandResult {
    exit_code: 1,
    stdout: "{lines}This calendar is incomplete, as not everything could be read.\n",
    stderr: "expiry-calendar: {problem}\n",
  }
}

test "each file that a branch may pick runs out" with scenarios {
  script = "days = \{line.strip() for line in open('a' if north() else 'b')}\nstr(today) in days"
  expect lines_for(script, [("shop/a", "2027-12-25\n"), ("shop/b", "2028-12-25\n")]) == [
    "2027-12-26 possible: table runs out",
    "2028-12-26 possible: table runs out",
    "read shop/a",
    "read shop/b",
  ]
}

test "a holiday table with fixed feasts runs out, and keeps its rhythm" with scenarios {
  door = """
    from datetime import date

    def holidays(year):
        return \{date(year, 1, 1), date(year, 12, 25), date(2027, 3, 26), date(2028, 4, 14)}

    today = date.today()
    if today in holidays(today.year):
        print("closed")
    """
  stdout = """
    Changes from 2027-01-09 to 2047-01-08
      2028-04-15  shop/door.py:7  table runs out: today in holidays(today.year)

    Rhythms, which don't expire
      yearly  shop/door.py:7  today in holidays(today.year)

    """
  expect run_on([("shop/door.py", door)], "--from 2027-01-09 shop") == CommandResult { stdout }
}

test "a table with a feast that has run out is due, and feasts alone aren't" with scenarios {
  door = """
    from datetime import date

    today = date.today()
    CLOSED = [date(2027, 3, 26), date(2028, 4, 14)]
    CLOSED.append(date(today.year, 12, 25))
    if today in CLOSED:
        print("closed")
    """
  lights = """
    from datetime import date

    today = date.today()
    if today in \{date(today.year, 1, 1), date(today.year, 12, 25)}:
        print("lights on")
    """
  stdout = """
    No changes from 2028-06-01 to 2029-05-31

    Already run out
      2028-04-15  shop/door.py:6  table runs out: today in CLOSED

    """
  expect run_on(
    [("shop/door.py", door), ("shop/lights.py", lights)],
    "--from 2028-06-01 --due 365 shop",
  ) == CommandResult { exit_code: 4, stdout }
}

test "one lapsed card doesn't hide the others' ends" with scenarios {
  door = """
    from datetime import date
    import scanner

    CARDS = \{"ann": date(2026, 6, 30), "bob": date(2027, 1, 31), "cy": date(2027, 1, 31), "dee": date(2028, 2, 28), "owner": date(2099, 12, 31)}
    if date.today() > CARDS[scanner.card()]:
        print("refused")
    """
  stdout = """
    Changes from 2027-01-09 to 2047-01-08
      2027-02-01  shop/door.py:5  possible: becomes true for good: date.today() > CARDS[scanner.card()]
      2028-02-29  shop/door.py:5  possible: becomes true for good: date.today() > CARDS[scanner.card()]

    """
  expect run_on([("shop/door.py", door)], "--from 2027-01-09 shop") == CommandResult { stdout }
}

test "each region's holidays in a file run out" with scenarios {
  door = """
    import json
    from datetime import date
    import settings

    with open("holidays.json") as f:
        HOLIDAYS = json.load(f)
    if date.today().isoformat() in HOLIDAYS[settings.region]:
        print("closed")
    """
  stdout = """
    Changes from 2027-01-09 to 2047-01-08
      2027-12-26  shop/door.py:7  possible: table runs out: date.today().isoformat() in HOLIDAYS[settings.region]
      2029-12-26  shop/door.py:7  possible: table runs out: date.today().isoformat() in HOLIDAYS[settings.region]

    Data files
      read  shop/holidays.json

    """
  files: List<(Str, Str)> = [
    ("shop/door.py", door),
    (
      "shop/holidays.json",
      "\{\"north\": [\"2026-12-25\", \"2027-12-25\"], \"south\": [\"2026-12-25\", \"2027-12-25\", \"2028-12-25\", \"2029-12-25\"]}\n",
    ),
  ]
  expect run_on(files) == CommandResult { stdout }
}

test "the expiries behind a guarded lookup are due" with scenarios {
  orders = """
    from datetime import date, timedelta

    DELIVERY = \{0: 2, 1: 1, 2: 2, 3: 1, 4: 3}
    PRICES = \{2027: 1, 2028: 2}
    today = date.today()
    if today.weekday() in DELIVERY:
        arrives = today + timedelta(days=DELIVERY[today.weekday()])
        print(PRICES[arrives.year])
    """
  van = """
    from datetime import date, timedelta

    DELIVERY = \{0: 2, 1: 1, 2: 2, 3: 1, 4: 3}
    today = date.today()
    if today.weekday() in DELIVERY:
        arrives = today + timedelta(days=DELIVERY[today.weekday()])
        if arrives > date(2029, 1, 10):
            print("no van")
    """
  stdout = """
    Changes from 2028-12-20 to 2029-01-18
      2028-12-29  shop/orders.py:8  table runs out, and raises KeyError: PRICES[arrives.year]
      2029-01-10  shop/van.py:7  becomes true for good: arrives > date(2029, 1, 10)

    """
  expect run_on(
    [("shop/orders.py", orders), ("shop/van.py", van)],
    "--from 2028-12-20 --due 30 shop",
  ) == CommandResult { exit_code: 4, stdout }
}

test "the end of Saturday morning opening is due" with scenarios {
  door = """
    from datetime import datetime

    now = datetime.now()
    if now.weekday() < 5 or (now.weekday() == 5 and now.hour < 14 and now.year < 2030):
        print("open")
    """
  lights = """
    from datetime import datetime

    now = datetime.now()
    if now.weekday() < 5 or (now.weekday() == 5 and now.hour < 14):
        print("lights on")
    """
  stdout = """
    Changes from 2029-12-20 to 2030-01-18
      2029-12-30  shop/door.py:4  becomes false for good: now.weekday() == 5 and now.hour < 14 and now.year < 2030

    """
  expect run_on(
    [("shop/door.py", door), ("shop/lights.py", lights)],
    "--from 2029-12-20 --due 30 shop",
  ) == CommandResult { exit_code: 4, stdout }
}

test "one special Saturday is due" with scenarios {
  door = """
    from datetime import date, datetime

    now = datetime.now()
    if now.weekday() < 5 or (now.date() == date(2027, 12, 18) and now.hour < 14):
        print("open")
    """
  stdout = """
    Changes from 2027-12-01 to 2027-12-30
      2027-12-18  shop/door.py:4  becomes true for part of the day through 2027-12-18: now.date() == date(2027, 12, 18) and now.hour < 14
      2027-12-19  shop/door.py:4  becomes false for good: now.date() == date(2027, 12, 18) and now.hour < 14

    """
  expect run_on([("shop/door.py", door)], "--from 2027-12-01 --due 30 shop")
    == CommandResult { exit_code: 4, stdout }
}

test "a table in a package, or beside a folder called csv, is due" with scenarios {
  till = """
    from datetime import date
    from rates import RATES

    print(RATES[date.today().year])
    """
  door = """
    import csv
    from datetime import date

    with open("csv/closed.csv") as f:
        CLOSED = \{row[0] for row in csv.reader(f)}
    if date.today().isoformat() in CLOSED:
        print("closed")
    """
  stdout = """
    Changes from 2027-12-20 to 2028-01-18
      2027-12-26  shop/door.py:6  table runs out: date.today().isoformat() in CLOSED
      2028-01-01  shop/till.py:4  table runs out, and raises KeyError: RATES[date.today().year]

    """
  files: List<(Str, Str)> = [
    ("shop/__init__.py", ""),
    ("shop/rates.py", "RATES = \{2027: 1}\n"),
    ("shop/till.py", till),
    ("shop/door.py", door),
    ("shop/csv/closed.csv", "2026-12-25,Christmas\n2027-12-25,Christmas\n"),
    ("shop/csv/clean.py", "print(\"cleaned\")\n"),
  ]
  expect run_on(files, "--from 2027-12-20 --data --due 30 shop")
    == CommandResult { exit_code: 4, stdout }
}
