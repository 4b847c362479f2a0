import server/scenarios { CommandResult }
import ../main { days_file, lines_for, preamble, run_on }

test "text is followed, whether it's read whole or by lines" with scenarios {
  reading = each(
    "days = f.read().split()",
    "days = [line.rstrip('\\n') for line in f.readlines()]",
    "days = set(map(str.strip, f))",
    "next(f); days = [str(date.fromisoformat(line[:10])) for line in f]",
    "f.readline(); f.seek(0); days = f.read().splitlines()[1:]; f.close()",
    "head, *days = [line.strip() for line in f]",
    "days = []\nwhile line := f.readline(): days.append(line.strip())",
    "days = []\nwhile True:\n  line = f.readline()\n  if not line: break\n  days.append(line[:10])",
    "for line in f:\n  if line.startswith('day'): break\ndays = [str(date.fromisoformat(x.strip())) for x in f]",
    "for line in f: days = [next(f)[:10], next(f)[:10]]",
  )
  expect lines_for("f = open('days.txt')\n{reading}\nstr(today) in days", [
    ("shop/days.txt", days_file),
  ]) == ["2028-12-26 table runs out", "read shop/days.txt"]
}

test "a search of a file's lines is a lookup" with scenarios {
  search = each(
    "for line in f:\n    if line.strip() == str(today): return True",
    "while line := f.readline():\n    if line.strip() == str(today): return True",
    "return str(today) + '\\n' in f",
  )
  expect lines_for("def closed(f):\n  {search}\nwith open('days.txt') as f: closed(f)", [
    ("shop/days.txt", days_file),
  ]) == ["2028-12-26 table runs out", "read shop/days.txt"]
}

test "a value that each row may nest deeper doesn't take forever" with scenarios {
  script = "at = 0\nfor line in open('a'):\n  if joins(line): at = [at, at]\ntoday.year > 2029"
  rows = "a\n".repeat(200)
  expect lines_for(script, [("shop/a", rows[..])])
    == ["2030-01-01 becomes true for good", "read shop/a"]
}

test "a main loop that reads a file's first line on each turn is followed as any other"
    with scenarios {
  script =
    "while True:\n  f = open('days.txt'); next(f)\n  today > date.fromisoformat(next(f).strip())"
  result = run_on([("shop/door.py", preamble + script), ("shop/days.txt", days_file)])
  expect result.exit_code == 0 and result.stdout.count("2027-12-26") == 1
}

test "the shop has text, with a table that has run out" with scenarios {
  door = """
    import os
    from datetime import date

    CLOSED = set()
    with open(os.path.join(os.path.dirname(__file__), "closed.txt")) as f:
        for line in f:
            line = line.strip()
            if line and not line.startswith("#"):
                CLOSED.add(date.fromisoformat(line.split()[0]))
    if date.today() in CLOSED:
        print("closed")
    if date.today().isoformat() in open("deliveries.txt").read().splitlines():
        print("open the hatch")

    """
  stdout = """
    Changes from 2027-01-09 to 2047-01-08
      2028-02-29  shop/door.py:12  table runs out: date.today().isoformat() in open("deliveries.txt").read().splitlines()

    Already run out
      2026-12-26  shop/door.py:10  table runs out: date.today() in CLOSED

    Data files
      read  shop/closed.txt
      read  shop/deliveries.txt

    """
  files: List<(Str, Str)> = [
    ("shop/door.py", door[..]),
    (
      "shop/closed.txt",
      "# days off\r\n2025-12-25 Christmas\r\n\r\n2026-12-25 Christmas\r\n#2027-12-25\r\n",
    ),
    ("shop/deliveries.txt", "2027-03-01\n2027-09-01\n2028-02-28\n"),
  ]
  expect run_on(files) == CommandResult { stdout }
}
