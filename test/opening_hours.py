#!/usr/bin/env python3
"""Makes up rules of hours and weekdays around one date, and has Python evaluate them for each minute.

A rule is on the calendar, within a week of its date, just if its weeks differ from then on."""
import sys
from datetime import datetime, time, timedelta
from itertools import product

from command import calendar_of, rng


def rule(day, depth):
    if depth > 0:
        return f"({rule(day, depth - 1)} {rng.choice(['and', 'or'])} {rule(day, rng.randrange(depth))})"
    op, hour = rng.choice(["<", ">="]), rng.randint(1, 20)
    return rng.choice([
        f"n {op} datetime({day.year}, {day.month}, {day.day})",
        f"n.hour {op} {hour}",
        f"{hour} <= n.hour < {hour + 3}",
        f"n.weekday() {op} {rng.randint(1, 6)}",
    ])


def shifted_rule(day, weekday, minutes):
    """One weekday's closing time moves by these minutes. If that's to an earlier one, it changes nothing."""
    usual = datetime(2028, 1, 1) + timedelta(minutes=rng.randrange(2, 24 * 60 - 2))
    first, second = (f"n.time() < time({each.hour}, {each.minute})" for each in (usual, usual + timedelta(minutes=minutes)))
    is_open, is_late = f"n.weekday() == {weekday}", f"n >= datetime({day.year}, {day.month}, {day.day})"
    if minutes > 0:
        return f"{is_open} and ({first} or ({is_late} and {second}))"
    return f"({is_open} and {first}) or ({is_late} and {is_open} and {second})"


def week(source, start):
    test = eval(f"lambda n: {source}")
    return [test(start + timedelta(minutes=minute)) for minute in range(7 * 24 * 60)]


days = [datetime(2028, 1, 1) + timedelta(days=rng.randrange(500)) for _ in range(400)]
rules = [(day, source) for day in days if "datetime" in (source := rule(day, 3))][:40]

# Each weekday's hours change from each day of the week, and one of them only seems to.
for start, weekday in product(range(7), repeat=2):
    day = datetime(2028, 3, 6 + start)
    rules.append((day, shifted_rule(day, weekday, 1)))
    if weekday == start * 3 % 7:
        rules.append((day, shifted_rule(day, weekday, -1)))

script = "from datetime import datetime, time; n = datetime.now()\n" + "".join(f"if {source}: pass\n" for _, source in rules)
calendar = calendar_of(script, years=3)

changes = 0
for line, (day, source) in enumerate(rules, start=2):
    listed = [datetime.fromisoformat(each.when) for each in calendar.dated(number=line)]
    differs = week(source, day - timedelta(days=7)) != week(source, day)
    changes += differs
    if differs != bool(listed):
        sys.exit(f"{source} {'changes, but is not listed' if differs else 'is listed, but is the same every week'}")
    assert all(abs((each - day).days) <= 7 for each in listed), f"{source} is listed on {listed}"
assert 10 + 49 < changes < len(rules) - 7 - 3, f"{changes} of {len(rules)} rules change"
