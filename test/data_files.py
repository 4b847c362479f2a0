#!/usr/bin/env python3
"""Makes up files and ways to load them. Python really loads each, and the result is written into a
second script, which has to get the same calendar (rule 8).

Then a script may write the file, and the calendar has to be the one without --data (rule 8)."""
import csv
import io
import json
import os
from datetime import date, timedelta

from command import calendar_at, rng, write

PREAMBLE = "import csv, json, os, shop; from datetime import date; from pathlib import Path; today = date.today()\n"
NOTES = ["tea", "café", 'the "big" day', "a;b,c", "two\nlines", " ", "", "#1"]
NAMES = ["'data/t'", "os.path.join(os.path.dirname(__file__), 'data', 't')", "Path(__file__).parent / 'data/t'"]

# Each loader makes T a dict of notes by their days.
USES = [
    "if str(today) in T: pass", "print(T[today.isoformat()])", "print(T.get(str(today), 0))",
    "for day in T:\n    if today > date.fromisoformat(day): pass",
    "for day, note in T.items():\n    if note.strip() and day == str(today): pass",
    "if shop.a and str(today) > max(T): pass",
    "if today.year > 2027 + sum_of(T): pass",
]


def as_json(table):
    if rng.random() < 0.5:
        return json.dumps({"days": table}, ensure_ascii=rng.random() < 0.5, indent=1), "T = json.load(f)['days']"
    return json.dumps(list(table.items())), "T = {day: note for day, note in json.loads(f.read())}"


def as_csv(table):
    text, delimiter = io.StringIO(), rng.choice(",;\t")
    csv.writer(text, delimiter=delimiter, lineterminator="\n").writerows([("day", "note"), *table.items()])
    return text.getvalue(), rng.choice([
        f"T = {{row['day']: row['note'] for row in csv.DictReader(f, delimiter={delimiter!r})}}",
        f"rows = csv.reader(f, delimiter={delimiter!r}); next(rows); T = dict(rows)",
        f"f.readline(); T = {{}}\nfor day, note in csv.reader(f, delimiter={delimiter!r}): T[day] = note",
    ])


def as_text(table):
    lines = [f"{day} {note}".replace("\n", " ") for day, note in table.items()] + ["", "# 2040-01-01 old"]
    rng.shuffle(lines)
    return "\n".join(lines) + rng.choice(["", "\n"]), rng.choice([
        "T = {x[:10]: x[11:].rstrip() for x in f if x[:4].isdigit()}",
        "T = {x.split()[0]: x.split(None, 1)[-1] for x in f.read().splitlines() if x and not x.startswith(('#', ';'))}",
        "T = {}\nfor x in f.readlines():\n    x = x.strip()\n    if len(x) == 0 or x[0] == '#': continue\n    day, _, T[day] = x.partition(' ')",
        "T, x = {}, f.readline()\nwhile x:\n    if x.split('#')[0].strip(): T[x[:10]] = x[10:]\n    x = f.readline()",
    ])


def shop_calendar(script, data=False):
    write("shop/door.py", PREAMBLE + "def sum_of(table): return len(''.join(table.values())) % 9\n" + script)
    return calendar_at("shop", years=10, data=data).without_places()


os.makedirs("shop/data", exist_ok=True)
for turn in range(150):
    table = {str(date(2026, 1, 1) + timedelta(rng.randrange(2500))): rng.choice(NOTES) for _ in range(rng.randint(1, 6))}
    text, loader = rng.choice([as_json, as_csv, as_text])(table)
    with open("shop/data/t", "w", encoding=rng.choice(["utf-8", "utf-8-sig"]), newline=rng.choice(["\n", "\r\n"])) as file:
        file.write(text)
    name, newline, use = rng.choice(NAMES), rng.choice([None, ""]), rng.choice(USES)
    loaded = {"csv": csv, "json": json}
    with open("shop/data/t", encoding="utf-8-sig", newline=newline) as loaded["f"]:
        exec(loader, loaded)

    script = f"f = open({name}, encoding='utf-8-sig', newline={newline!r})\n{loader}\n{use}"
    found, wanted = shop_calendar(script, data=True), shop_calendar(f"T = {loaded['T']!r}\n{use}")
    assert found == wanted, f"{text!r}\n{script}\ngives\n{found}\nand not\n{wanted}"
    if turn % 3 == 0:
        script += f"\ndef save(): open({rng.choice(NAMES)}, 'w')"
        found, wanted = shop_calendar(script, data=True), shop_calendar(script)
        assert found == wanted, f"{script}\ngives\n{found}\nand not\n{wanted}"
