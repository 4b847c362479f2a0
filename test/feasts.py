#!/usr/bin/env python3
"""Makes up holiday tables of yearly feasts and written days, and ways to build and search them.

Python has to find each of their days. The written ones have to run out after their last, and the feasts
have to stay a rhythm."""
import re
from datetime import date, timedelta

from command import calendar_at, fail_if_any, rng, write

FEASTS = [
    "date(year, 1, 1)", "date(year, 12, 25)", "today.replace(month=10, day=3)", "date.fromisoformat(f'{year}-11-01')",
    "date(year, 5, 7) - timedelta(days=date(year, 5, 7).weekday())", "date(year, 3, 22) + timedelta(days=year * 11 % 35)",
    "datetime.now().replace(month=8, day=15).date()",
]

# Each makes T from the lists that stand in place of A and B.
BUILDS = [
    "T = A + B", "T = set(A) | set(B)", "T = [*A, *B]", "T = sorted(A + B)", "T = frozenset(A + B)", "T = A; T.extend(B)",
    "T = set(A); T.update(B)", "T = A; T += B", "T = A\nfor each in B: T.append(each)", "T = [each for each in A + B]",
    "T = {each: 'closed' for each in A + B}", "T = {}\nfor each in A + B: T[each] = 'closed'",
    "T = {'shop': A + B, 'van': []}['shop']", "T = {year: A + B}[year]", "T = A\nif today.month > 0: T.extend(B)",
    "def holidays(): return tuple(A + B)\nT = holidays()",
]

SEARCHES = [
    "today in T", "not today not in T", "str(today) in [each.isoformat() for each in T]", "any(each == today for each in T)",
    "any(each == today for each in sorted(T))", "today in list(T)", "today.toordinal() in {each.toordinal() for each in T}",
    "(year, today.month, today.day) in [(each.year, each.month, each.day) for each in T]",
]


def make():
    feasts = rng.sample(FEASTS, rng.choice([0, 1, 1, 2, 3]))
    written = [date(year, 2, 1) + timedelta(days=rng.randrange(300)) for year in range(2026, rng.choice([2028, 2029, 2031] + [2026] * bool(feasts)))]
    lists = [f"[{', '.join(feasts)}]", repr(written).replace("datetime.", "")]
    rng.shuffle(lists)
    build = re.sub(r"\b[AB]\b", lambda name: lists[name[0] == "B"], rng.choice(BUILDS))
    return f"today = date.today(); year = today.year\n{build}\nfound = {rng.choice(SEARCHES)}\n", feasts, written


def is_found(source, day):
    names = {"date": date, "timedelta": timedelta, "DAY": day}
    exec(source.replace("date.today()", "DAY").replace("datetime.now()", "DAY").replace(".date()", ""), names)
    return names["found"]


made = [make() for _ in range(150)]
for number, (source, _, written) in enumerate(made):
    assert all(is_found(source, day) for day in written), source
    write(f"door{number}.py", "from datetime import date, datetime, timedelta\n" + source)

calendar, wrong = calendar_at(".", start="2027-01-09"), []
for number, (source, feasts, written) in enumerate(made):
    lines = calendar.lines(f"door{number}.py")
    wanted = {str(day + timedelta(days=1)) for day in written[-1:]} | ({"yearly"} if feasts else set())
    is_right = all(line.when == "yearly" or line.surely("table runs out") for line in lines)
    if {line.when for line in lines} != wanted or not is_right:
        wrong.append(f"{source}gives {[line.text for line in lines]}, and not {sorted(wanted)}")
fail_if_any(wrong, f"of {len(made)} calendars are wrong")
