#!/usr/bin/env python3
"""Makes up good and bad rows, and loaders that guard each row. Python really runs the loader, and
the calendar has to be that of a script in which the result is written out (rule 9).

With a row of unknown data as well, it has to be the same, but possible."""
from datetime import date, timedelta
from textwrap import indent

from command import calendar_at, fail_if_any, rng, write

PREAMBLE = "import contextlib, datetime, os; from datetime import date; today = date.today()\n"

# How a day is written, and how the text `x` is turned into one.
FORMS = [
    ("%Y-%m-%d", "date.fromisoformat(x)"), ("%Y-%m-%d open", "date.fromisoformat(x.split()[0])"),
    ("%Y-%m-%d 08:30", "datetime.datetime.fromisoformat(x).date()"),
    ("%d.%m.%Y", "datetime.datetime.strptime(x, '%d.%m.%Y').date()"),
    ("%b %d, %Y", "datetime.datetime.strptime(x, '%b %d, %Y').date()"),
    ("%Y/%m/%d", "date(int(x[:4]), int(x[5:7]), int(x[8:]))"),
    ("%Y/%m/%d", "date(*map(int, (x + '//').split('/')[:3]))"),
    ("%Y/%m/%d", "by_parts(x)"), ("%d.%m.%Y", "by_any_form(x)"),
]
HELPERS = """def by_parts(x):
    year, month, day = [int(part) for part in x.split('/')]
    return date(year, month, day)
def by_any_form(x):
    for form in '%Y-%m-%d', '%d.%m.%Y':
        try: return datetime.datetime.strptime(x, form).date()
        except ValueError: pass
    raise ValueError(x)
"""

# What's done with each row. T is a list.
GUARDS = [
    "try: T.append({day})\nexcept {errors}: pass",
    "try: day = {day}\nexcept {errors}: continue\nT.append(day)",
    "try: day = {day}\nexcept {errors}: print('skipped', x)\nelse: T += [day]",
    "try:\n    day = {day}\n    print(day)\n    T.append(day)\nexcept {errors}: T.append(date(2031, 5, 5))",
    "try:\n    if x.startswith('#'): continue\n    T.append({day})\nexcept {errors}: pass\nfinally: last = x",
    "try: T.append(date(2026, 1, 1)); T.append({day}); T.append(date(2026, 1, 2))\nexcept {errors}: pass",
    "with contextlib.suppress(ValueError, IndexError): T.append({day})",
    "try: T.append({day})\nexcept IndexError: T.append(date(2032, 2, 2))\nexcept ValueError: pass",
    "try:\n    try: day = {day}\n    except IndexError: continue\n    T.append(day)\nexcept ValueError: pass",
    "try:\n    try: day = {day}\n    except {errors}: raise ValueError('bad row')\nexcept ValueError: continue\nT.append(day)",
]
PARSE = "def parse(x):\n    try: return {day}\n    except {errors}: return None\n"
WHOLE = [
    PARSE + "T = [day for day in map(parse, ROWS) if day]",
    PARSE + "T = [parse(x) for x in ROWS if parse(x) is not None]",
    "def days():\n    for x in ROWS:\n        try: yield {day}\n        except {errors}: continue\nT = list(days())",
]


def some_rows(form):
    good = [(date(2026, 1, 1) + timedelta(rng.randrange(2500))).strftime(form) for _ in range(rng.randint(1, 12))]
    never = date(2036, 2, 29).strftime(form).replace("2036", "2035")
    rows = good + rng.sample(["", "tbc", "Days we're closed", "# 2034", "fermé", never, "?" + good[0]], rng.randint(0, 5))
    rng.shuffle(rows)
    return rows


def search_after(loader):
    """The calendar of a script that searches the table T for today."""
    write("door.py", f"{PREAMBLE}{loader}\nif today in T: pass\n")
    return calendar_at(".", years=10, data=True)


def table_end(calendar):
    return [(line.when, line.is_possible) for line in calendar.dated() if line.what.startswith("table runs out")][-1:]


wrong, count = [], 200
for turn in range(count):
    form, day = rng.choice(FORMS)
    rows = some_rows(form)
    write("days.txt", "".join(row + "\n" for row in rows))
    loader = rng.choice(WHOLE + [f"T = []\nfor x in ROWS:\n{indent(guard, '    ')}" for guard in GUARDS])
    loader = loader.format(day=day, errors=rng.choice(["(ValueError, IndexError)", "Exception"]))
    source = rng.choice([repr(rows), "[line.strip() for line in open('days.txt', encoding='utf-8')]"])
    script = f"ROWS = {source}\n{loader}"
    loaded = {"print": lambda *_: None}
    exec(PREAMBLE + HELPERS + script, loaded)
    guarded, written = search_after(HELPERS + script), search_after(f"T = {loaded['T']!r}")
    found, wanted = guarded.without_places(), written.without_places()
    if found == wanted and turn % 2 == 0 and "T.append(date" not in loader:
        items = [repr(row) for row in rows] + ["input()"] * rng.choice([1, 8])
        rng.shuffle(items)
        script = f"ROWS = [{', '.join(items)}]\n{loader}"
        found, wanted = table_end(search_after(HELPERS + script)), [(end, True) for end, _ in table_end(written)]
    if found != wanted:
        wrong.append(f"{rows}\n{script}\ngives\n{found}\nand not\n{wanted}")
fail_if_any(wrong, f"of {count} calendars differ")
