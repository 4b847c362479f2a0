#!/usr/bin/env python3
"""Loads and searches a file of 3,000 dates in the usual ways, and then the largest that's read."""
import json
from datetime import date, timedelta

from command import calendar_at, write

PREAMBLE = "import csv, json; from datetime import date, datetime; today = date.today()\n"
LOOKUPS = [
    "str(today) in json.load(open('days.json'))",
    "today in {date.fromisoformat(line.strip()) for line in open('days.txt')}",
    "T = set()\nfor line in open('days.txt'):\n    if line[0] != '#': T.add(date.fromisoformat(line.split()[0]))\ntoday in T",
    "T = {}\nfor row in csv.DictReader(open('days.txt'), ['day']): T[row['day']] = row\nT[str(today)]",
    "f, T = open('days.txt'), []\nwhile line := f.readline(): T.append(line.strip())\nstr(today) in T",
]
SEARCHES = [
    "for row in csv.reader(open('days.txt')):\n    if row[0] == today.isoformat(): print(row)",
    "def closed():\n    for day in json.load(open('days.json')):\n        if date.fromisoformat(day) == today: return True\n    return False\nif closed(): pass",
    "if any(line.strip() == str(today) for line in open('days.txt')): pass",
    "for line in open('days.txt'):\n    if line.startswith(str(today)) and datetime.now().hour > 8: pass",
]
GUARDED = [
    "T = set()\nfor line in open('days.txt'):\n    try: T.add(line.strip())\n    except ValueError: pass\nstr(today) in T",
    "T = set()\nfor line in open('days.txt'):\n    try: day = date.fromisoformat(line.strip())\n    except ValueError: continue\n    T.add(day)\ntoday in T",
    "T = {}\nfor row in csv.reader(open('days.txt')):\n    for form in '%d.%m.%Y', '%Y-%m-%d':\n        try: T[datetime.strptime(row[0], form).date()] = int(row[0][:4])\n        except ValueError: print(row)\nT[today]",
]

for count, scripts, seconds in [(3000, LOOKUPS + SEARCHES + GUARDED, 20), (9090, LOOKUPS[1:] + SEARCHES[:1] + GUARDED, 60)]:
    *days, end = [str(date(2020, 1, 1) + timedelta(n)) for n in range(count + 1)]
    write("days.json", json.dumps(dict.fromkeys(days, 1)))
    write("days.txt", "\n".join(days))
    for script in scripts:
        write("door.py", PREAMBLE + script)
        report = calendar_at(".", start="2027-01-09", data=True, timeout=seconds)
        ends = [line.when for line in report.dated() if line.section.startswith("Changes") and line.surely("table runs out")]
        assert len(report.text.splitlines()) == 5 and ends == [end], f"{script}\ngives\n{report}"
