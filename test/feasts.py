#!/usr/bin/env python3
"""Makes up holiday tables of yearly feasts and written days, and ways to build and search them.

Python has to find each of their days. The written ones have to run out after their last, and the feasts
have to stay a rhythm."""
import os
import random
import re
import subprocess
import sys
from datetime import date, timedelta

rng = random.Random(int(sys.argv[1]) if len(sys.argv) > 1 else 1)

FEASTS = [
    "date(year, 1, 1)", "date(year, 12, 25)", "today.replace(month=10, day=3)", "date.fromisoformat(f'{year}-11-01')",
    "date(year, 5, 7) - timedelta(days=date(year, 5, 7).weekday())", "date(year, 3, 22) + timedelta(days=year * 11 % 35)",
    "datetime.now().replace(month=8, day=15).date()",
]

# Each makes T from the lists that stand in place of A and B.
BUILDS = [
    "T = A + B", "T = set(A) | set(B)", "T = [*A, *B]", "T = sorted(A + B)", "T = frozenset(A + B)", "T = A; T.extend(B)",
    "T = set(A); T.update(B)", "T = A; T += B", "T = A\nfor each in B: T.append(each)", "T = [each for each in A + B]",
    "T = {each: 'closed' for each in A + B}", "T = {}\nfor each in A + B: T[each] = 'closed'",
    "T = {'shop': A + B, 'van': []}['shop']", "T = {year: A + B}[year]", "T = A\nif today.month > 0: T.extend(B)",
    "def holidays(): return tuple(A + B)\nT = holidays()",
]

SEARCHES = [
    "today in T", "not today not in T", "str(today) in [each.isoformat() for each in T]", "any(each == today for each in T)",
    "any(each == today for each in sorted(T))", "today in list(T)", "today.toordinal() in {each.toordinal() for each in T}",
    "(year, today.month, today.day) in [(each.year, each.month, each.day) for each in T]",
]


def make():
    feasts = rng.sample(FEASTS, rng.choice([0, 1, 1, 2, 3]))
    written = [date(year, 2, 1) + timedelta(days=rng.randrange(300)) for year in range(2026, rng.choice([2028, 2029, 2031] + [2026] * bool(feasts)))]
    lists = [f"[{', '.join(feasts)}]", repr(written).replace("datetime.", "")]
    rng.shuffle(lists)
    build = re.sub(r"\b[AB]\b", lambda name: lists[name[0] == "B"], rng.choice(BUILDS))
    return f"today = date.today(); year = today.year\n{build}\nfound = {rng.choice(SEARCHES)}\n", feasts, written


def is_found(source, day):
    names = {"date": date, "timedelta": timedelta, "DAY": day}
    exec(source.replace("date.today()", "DAY").replace("datetime.now()", "DAY").replace(".date()", ""), names)
    return names["found"]


made = [make() for _ in range(150)]
for number, (source, _, written) in enumerate(made):
    assert all(is_found(source, day) for day in written), source
    with open(f"door{number}.py", "w") as script:
        script.write("from datetime import date, datetime, timedelta\n" + source)
report = subprocess.run([os.environ["PROGRAM"], "--from", "2027-01-09", "."], check=True, capture_output=True, text=True).stdout

wrong = []
for number, (source, feasts, written) in enumerate(made):
    lines = re.findall(rf"^  (.*?) *door{number}.py:\d+  (.*)", report, re.M)
    wanted = {str(day + timedelta(days=1)) for day in written[-1:]} | ({"yearly"} if feasts else set())
    is_right = all(when == "yearly" or what.startswith("table runs out") for when, what in lines)
    if {when for when, _ in lines} != wanted or not is_right:
        wrong.append(f"{source}gives {lines}, and not {sorted(wanted)}")
if wrong:
    sys.exit(f"{min(wrong, key=len)}\n{len(wrong)} of {len(made)} calendars are wrong")
