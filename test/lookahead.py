#!/usr/bin/env python3
"""Makes up loops that shift the clock, and has Python find the day on which each turn last changes.

Each written deadline and each table has one line, on the earliest of those days. A table has one more
just if it has no entry in a year between two others. So has each start of a period, and each gap
that raises."""
import re
from datetime import date, timedelta
from textwrap import indent

from command import calendar_of, fail_if_any, rng

DAYS = [date(2026, 1, 1) + timedelta(days=n) for n in range(3500)]
PREAMBLE = "import time\nfrom datetime import date, datetime, timedelta\n"

# Each gives BODY a `day` that's n days from today, for each n in SHIFTS.
LOOPS = [
    "for n in SHIFTS:\n    day = date.today() + timedelta(days=n)\n    BODY",
    "now = datetime.now()\nfor n in SHIFTS:\n    day = (now - timedelta(days=-n)).date()\n    BODY",
    "for n in SHIFTS:\n    day = date.fromtimestamp(time.time() + n * 86400)\n    BODY",
    "for day in [date.fromordinal(date.today().toordinal() + n) for n in SHIFTS]:\n    BODY",
    "day, at = date.today(), 0\nfor n in SHIFTS:\n    day += timedelta(days=n - at)\n    at = n\n    BODY",
    "def check(day):\n    BODY\nfor n in SHIFTS: check(timedelta(n) + date.today())",
    "def check(day):\n    BODY\nlist(map(check, [date.today() + timedelta(n) for n in SHIFTS]))",
]
DEADLINES = ["day >= end", "day.year > end.year", "str(day) < str(end)", "(end - day).days < 10", "day < end and day.weekday() >= 5"]
TABLES = [
    "if day in DAYS: pass", "if day.isoformat() in [str(each) for each in DAYS]: pass",
    "for each in DAYS:\n    if each == day: pass", "if day in DAYS and day.month > 0: pass",
]


def earliest(test, shifts):
    truths = [test(day) for day in DAYS]
    last = max(at for at in range(1, len(DAYS)) if truths[at] != truths[at - 1])
    return str(DAYS[last] - timedelta(days=max(shifts)))


def draw():
    """Returns a script, the dates of its lines that are for good, and how many gaps it has."""
    shifts = sorted(rng.sample([-30, -1, 0, 1, 2, 7, 30, 200, 360, 364], 4))
    loop = rng.choice(LOOPS)
    if rng.random() < 0.5:
        ends = [date(year, rng.randint(1, 12), rng.randint(1, 28)) for year in rng.sample(range(2029, 2034), rng.randint(1, 3))]
        source, values, gaps = rng.choice(DEADLINES), f"ENDS = {ends}\n", 0
        days = [earliest(eval(f"lambda day: {source}", {"end": end}), shifts) for end in ends]
        body = f"if {source}: pass"
        if rng.random() < 0.5:
            body = f"for end in ENDS:\n    {body}"
        else:
            loop = f"for end in ENDS:\n{indent(loop, '    ')}"
    else:
        years = rng.choice([[2027, 2028], [2026, 2027, 2028, 2029], [2028, 2030]])
        month, day = rng.choice([(12, 25), (1, 1), (12, 31), (6, 1)])
        entries = [date(year, month, day) for year in years]
        body, values, gaps = rng.choice(TABLES), f"DAYS = {entries}\n", years[-1] - years[0] + 1 - len(years)
        days = [earliest(entries.__contains__, shifts)]
    loop = re.sub(r"^( *)BODY", lambda found: indent(body, found[1]), loop, flags=re.M).replace("SHIFTS", str(shifts))
    return PREAMBLE + values.replace("datetime.", "") + loop + "\n", sorted(days), gaps


def draw_passing():
    """Returns a script with a period, a table that begins or gaps that raise, and all of its dates."""
    shifts = sorted(rng.sample([-30, -1, 0, 1, 2, 7, 30, 200], 3))
    start = date(2029, rng.randint(1, 12), rng.randint(1, 28))
    end = start + timedelta(days=rng.randint(400, 900))
    years = [2029, *sorted(rng.sample(range(2030, 2034), 2))]
    body, days = rng.choice([
        (f"if {start!r} <= day < {end!r}: pass", [start, end]),
        ("if day.year in [2029, 2030]: pass", [date(2029, 1, 1), date(2031, 1, 1)]),
        (f"print({dict.fromkeys([*range(2020, 2029), *years], 1)}[day.year])",
         [date(year + 1, 1, 1) for year in years if year + 1 not in years]),
    ])
    loop = re.sub(r"^( *)BODY", lambda found: indent(body, found[1]), rng.choice(LOOPS), flags=re.M)
    script = PREAMBLE + loop.replace("SHIFTS", str(shifts)).replace("datetime.date(", "date(") + "\n"
    return script, [str(day - timedelta(days=max(shifts))) for day in days]


wrong = []
for _ in range(100):
    script, days, gaps = draw()
    report = calendar_of(script, years=8)
    final = sorted(line.when for line in report.dated() if not line.is_possible and re.search("for good|runs out", line.what))
    if final != days or len(report.dated()) != len(days) + gaps:
        wrong.append(f"{script}\ngives\n{report}\nbut should have {days} and {gaps} gaps")
for _ in range(40):
    script, days = draw_passing()
    report = calendar_of(script, years=8)
    if [line.when for line in report.dated()] != days:
        wrong.append(f"{script}\ngives\n{report}\nbut should have {days}")
fail_if_any(wrong, "of 140 loops are listed wrongly")
