#!/usr/bin/env python3
"""Makes up shops, and compares what --due prints with the due lines of the twenty-year calendar."""
import os
import re
import sys
import tempfile
from collections import Counter
from datetime import date, timedelta
from itertools import groupby

from command import calendar_at, rng, run, write

PREAMBLE = "import argparse, shop; from datetime import date, datetime, timedelta; today = date.today()\n"

# A and B are two days, and N is a day of the month.
RULES = [
    "if today >= A: pass",
    "if A <= today < B: pass",
    "if today >= A and shop.is_open(): pass",
    "if today >= A and today.weekday() == 6: pass",
    "if today in [A, B]: pass",
    "{A: 1, B: 2}[today]",
    "try: {A: 1}[today]\nexcept KeyError: pass",
    "{A.year - 1: 19}.get(today.year)",
    "for ahead in range(5):\n    if today + timedelta(days=ahead) >= A: pass",
    "def check(day):\n    if day >= A: pass\ncheck(today)\ncheck(shop.day or today)",
    "p = argparse.ArgumentParser(); p.add_argument('--trial', default=0)\nif p.parse_args().trial and today >= A: pass",
    "if str(today) in open('days.txt').read().split(): pass",
    "if today > shop.last_day(): pass",
    "if today.weekday() >= 5: pass",
    "if datetime.now().hour < 6: pass",
    "[8, 8, 8, 8, 8, 9][today.weekday()]",
    "[8, 8, 8, 8, 8, '(caught)'][today.weekday()]",
    "today.replace(day=N)",
    "if shop.is_open(): today.replace(day=N)",
    "today.replace(year=today.year + 1)",
    "try: today.replace(day=N)\nexcept ValueError: pass",
    "try: today.replace(day=N)\nexcept KeyError: pass",
    "def renew(): today.replace(day=N)\ntry: renew()\nexcept ValueError: pass\nrenew()",
]


def near(start):
    return start + timedelta(days=rng.choice([-400, -1, 0, 1, rng.randrange(60), rng.randrange(4000), 3649, 3650]))


def script(start, rule):
    first = near(start)
    values = {"A": first, "B": first + timedelta(days=rng.randrange(1, 40)), "N": rng.randrange(29, 32)}
    return PREAMBLE + re.sub(r"\b[ABN]\b", lambda name: repr(values[name[0]]).removeprefix("datetime."), rule)


def due_day(line, start):
    """The first of the calendar's days on which README.md calls a line due, if there is one."""
    if line.section.startswith("Changes"):
        return line.day
    if line.section == "Already run out":
        return start
    raising = re.fullmatch(r"raises [\w ]+, next on ([\d-]+)", line.what)
    return date.fromisoformat(raising[1]) if line.section.startswith("Rhythms") and raising else None


def wanted(whole, start, days):
    last = start + timedelta(days=days - 1)
    due = [line for line in whole.lines() if (due_day(line, start) or date.max) <= last]
    if not due:
        return 0, ""
    changes = [line.text for line in due if line.section.startswith("Changes")]
    parts = [[f"{'Changes' if changes else 'No changes'} from {start} to {last}", *changes]]
    parts += [[title, *realigned(list(lines))] for title, lines in groupby(due[len(changes):], lambda line: line.section)]
    return 4, "\n\n".join("\n".join(part) for part in parts) + "\n"


def realigned(lines):
    width = max(len(line.when) for line in lines)
    return [f"  {line.when.ljust(width)}  {line.text.removeprefix('  ' + line.when).lstrip()}" for line in lines]


seen = Counter()
for first_rule in RULES * 2:
    start = rng.choice([date(2027, 1, 1), date(2028, 2, 29), date(2027, 1, 1) + timedelta(days=rng.randrange(800))])
    files = {f"{name}.py": script(start, rule) for name, rule in zip("abc", [first_rule, *rng.sample(RULES, 2)])}
    files["days.txt"] = str(near(start))
    with tempfile.TemporaryDirectory(dir=".") as folder:
        for name, source in files.items():
            write(os.path.join(folder, name), source + "\n")
        options = {"start": start, "data": rng.choice([False, True]), "folder": folder}
        whole = calendar_at(".", **options)

        # Each line is tried on the last of the days, and on the day after them.
        due_days = {due_day(line, start) for line in whole.lines()} - {None}
        for days in {1, 3650} | {(day - start).days + more for day in due_days for more in (0, 1)}:
            if not 1 <= days <= 3650:
                continue
            ended = run(".", due=days, **options)
            code, text = wanted(whole, start, days)
            seen.update(re.findall(r"^[A-Z]\w+", text, re.M) or ["nothing"])
            if (ended.returncode, ended.stdout, ended.stderr) != (code, text, ""):
                sys.exit(f"{files}\nhas the calendar\n{whole}\nbut {ended}\nand not {code} with\n{text}")

assert all(seen[word] >= 10 for word in ["nothing", "Changes", "No", "Already", "Rhythms"]), f"some kind of answer is hardly tried: {seen}"
