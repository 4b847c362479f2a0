#!/usr/bin/env python3
"""Makes up shops, and compares what --due prints with the due lines of the twenty-year calendar."""
import os
import random
import re
import subprocess
import sys
import tempfile
from collections import Counter
from datetime import date, timedelta

rng = random.Random(int(sys.argv[1]) if len(sys.argv) > 1 else 1)
PREAMBLE = "import argparse, shop; from datetime import date, datetime, timedelta; today = date.today()\n"

# A and B are two days, and N is a day of the month.
RULES = [
    "if today >= A: pass",
    "if A <= today < B: pass",
    "if today >= A and shop.is_open(): pass",
    "if today >= A and today.weekday() == 6: pass",
    "if today in [A, B]: pass",
    "{A: 1, B: 2}[today]",
    "try: {A: 1}[today]\nexcept KeyError: pass",
    "{A.year - 1: 19}.get(today.year)",
    "for ahead in range(5):\n    if today + timedelta(days=ahead) >= A: pass",
    "def check(day):\n    if day >= A: pass\ncheck(today)\ncheck(shop.day or today)",
    "p = argparse.ArgumentParser(); p.add_argument('--trial', default=0)\nif p.parse_args().trial and today >= A: pass",
    "if str(today) in open('days.txt').read().split(): pass",
    "if today > shop.last_day(): pass",
    "if today.weekday() >= 5: pass",
    "if datetime.now().hour < 6: pass",
    "[8, 8, 8, 8, 8, 9][today.weekday()]",
    "[8, 8, 8, 8, 8, '(caught)'][today.weekday()]",
    "today.replace(day=N)",
    "if shop.is_open(): today.replace(day=N)",
    "today.replace(year=today.year + 1)",
    "try: today.replace(day=N)\nexcept ValueError: pass",
    "try: today.replace(day=N)\nexcept KeyError: pass",
    "def renew(): today.replace(day=N)\ntry: renew()\nexcept ValueError: pass\nrenew()",
]


def near(start):
    return start + timedelta(days=rng.choice([-400, -1, 0, 1, rng.randrange(60), rng.randrange(4000), 3649, 3650]))


def script(start, rule):
    first = near(start)
    values = {"A": first, "B": first + timedelta(days=rng.randrange(1, 40)), "N": rng.randrange(29, 32)}
    return PREAMBLE + re.sub(r"\b[ABN]\b", lambda name: repr(values[name[0]]).removeprefix("datetime."), rule)


def due_day(title, line, start):
    """The first of the calendar's days on which the ticket calls a line due, if there is one."""
    if title.startswith("Changes"):
        return date.fromisoformat(line.split()[0])
    if title == "Already run out":
        return start
    raising = re.match(r"[^:]*:\d+  (?:possible: )?raises [\w ]+, next on ([\d-]+):", line)
    return date.fromisoformat(raising[1]) if title.startswith("Rhythms") and raising else None


def wanted(sections, start, days):
    last = start + timedelta(days=days - 1)
    due = {title: [line for line in lines if (due_day(title, line, start) or date.max) <= last] for title, *lines in sections}
    if not any(due.values()):
        return 0, ""
    changes = due.pop(sections[0][0])
    parts = [[f"{'Changes' if changes else 'No changes'} from {start} to {last}", *changes]]
    parts += [[title, *realigned(lines)] for title, lines in due.items() if lines]
    return 4, "\n\n".join("\n".join(part) for part in parts) + "\n"


def realigned(lines):
    rows = [re.split(r"  +", line.strip(), maxsplit=1) for line in lines]
    return [f"  {when.ljust(max(len(row[0]) for row in rows))}  {rest}" for when, rest in rows]


seen = Counter()
for first_rule in RULES * 2:
    start = rng.choice([date(2027, 1, 1), date(2028, 2, 29), date(2027, 1, 1) + timedelta(days=rng.randrange(800))])
    files = {f"{name}.py": script(start, rule) for name, rule in zip("abc", [first_rule, *rng.sample(RULES, 2)])}
    files["days.txt"] = str(near(start))
    with tempfile.TemporaryDirectory(dir=".") as folder:
        for name, source in files.items():
            with open(os.path.join(folder, name), "w") as file:
                file.write(source + "\n")
        command = [os.environ["PROGRAM"], "--from", str(start), *rng.choice([[], ["--data"]]), "."]
        whole = subprocess.run(command, cwd=folder, check=True, capture_output=True, text=True).stdout
        sections = [section.splitlines() for section in whole.split("\n\n")]

        # Each line is tried on the last of the days, and on the day after them.
        due_days = {due_day(title, line, start) for title, *lines in sections for line in lines} - {None}
        for days in {1, 3650} | {(day - start).days + more for day in due_days for more in (0, 1)}:
            if not 1 <= days <= 3650:
                continue
            run = subprocess.run([*command, "--due", str(days)], cwd=folder, capture_output=True, text=True)
            code, text = wanted(sections, start, days)
            seen.update(re.findall(r"^[A-Z]\w+", text, re.M) or ["nothing"])
            if (run.returncode, run.stdout, run.stderr) != (code, text, ""):
                sys.exit(f"{files}\nhas the calendar\n{whole}\nbut {run}\nand not {code} with\n{text}")

assert all(seen[word] >= 10 for word in ["nothing", "Changes", "No", "Already", "Rhythms"]), f"some kind of answer is hardly tried: {seen}"
