#!/usr/bin/env python3
"""Makes up scripts that guard a lookup and use its value, and really runs them on each day.

Of the days on which a script gets to its last line, the one from which that gives another answer for
good has to be listed. No day may be listed on which it gives the answer that it last gave."""
from datetime import date, timedelta

from command import calendar_at, fail_if_any, rng, write

START = date(2027, 1, 9)
DAYS = [START + timedelta(days=n) for n in range(-400, 5 * 365)]

KEYS = {
    "today.weekday()": range(7), "today.month": range(1, 13), "today.day": range(1, 29),
    "today.toordinal() % 3": range(3), "today.year": range(2025, 2031),
}

GUARDS = [
    "if KEY in T:\n        use(T[KEY])",
    "if KEY not in T:\n        return\n    use(T[KEY])",
    "KEY in T and use(T[KEY])",
    "if KEY in list(T):\n        use(T[KEY])",
    "n = T.get(KEY)\n    if n is not None:\n        use(n)",
    "if n := T.get(KEY):\n        use(n)",
    "n = None\n    if KEY in T:\n        n = T[KEY]\n    if n:\n        use(n)",
    "try:\n        n = T[KEY]\n    except KeyError:\n        return\n    use(n)",
    "try:\n        use(T[KEY])\n    except KeyError:\n        pass",
]


def make():
    key = rng.choice(list(KEYS))
    keys = KEYS[key] if "year" in key else rng.sample(KEYS[key], rng.randint(1, len(KEYS[key]) - 1))
    end = date(2028, 1, 1) + timedelta(days=rng.randrange(1000))
    written = repr(end).removeprefix("datetime.")
    use = rng.choice([
        f"day > {written}",
        f"({written} - day).days < 5",
        f"{list(range(2020, end.year + 1))}[day.year - 2020] > 0",
        f"day.year in {tuple(range(2020, end.year + 1))}",
        f"day.weekday() < {rng.randint(1, 6)}" if "year" not in key else "day.month < 6",
    ])
    guard = rng.choice(GUARDS).replace("KEY", key)
    return (
        f"from datetime import date, timedelta\ndef use(n):\n    day = today + timedelta(days=n)\n    see(lambda: {use})\n"
        f"def main():\n    {guard}\nT = { {each: rng.randint(1, 4) for each in keys} }\ntoday = date.today()\nmain()\n"
    )


def answers(source):
    """What the last line gives on each day on which the script gets to it."""
    code, seen = compile(source.replace("date.today()", "TODAY"), "door.py", "exec"), {}

    def see(test):
        try:
            seen[day] = test()
        except IndexError:
            seen[day] = None

    for day in DAYS:
        exec(code, {"TODAY": day, "see": see})
    return seen


scripts = [make() for _ in range(120)]
for number, source in enumerate(scripts):
    write(f"door{number}.py", source.replace("see(lambda: ", "print("))
calendar = calendar_at(".", start=START, years=4)

wrong, switches = [], 0
for number, source in enumerate(scripts):
    seen = answers(source)
    days = list(seen)
    changes = [day for before, day in zip(days, days[1:]) if seen[before] != seen[day]]
    listed = [line.day for line in calendar.dated(f"door{number}.py", 4)]
    is_rhythm = "lambda: day.weekday()" in source or "lambda: day.month" in source
    wanted = [] if is_rhythm else [day for day in changes[-1:] if day.year < 2031]
    switches += len(wanted)
    if not set(wanted) <= set(listed) <= set([] if is_rhythm else changes):
        wrong.append(f"{source}changes on {[str(day) for day in changes[-3:]]}, but is listed on {[str(day) for day in listed]}")
fail_if_any(wrong, f"of {len(scripts)} calendars differ from the real runs")
assert switches > len(scripts) / 2, f"only {switches} of the scripts switch"
