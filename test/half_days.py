#!/usr/bin/env python3
"""Makes up weeks of open, closed and half days, and has Python evaluate them for each hour.

One more half day begins, ends or comes just once. It has to be listed just if it changes the hours,
on the days when it comes and goes. A week without it is a rhythm, whichever day the calendar starts on."""
from datetime import date, datetime, time, timedelta

from command import calendar_of, fail_if_any, rng

DAY = timedelta(days=1)


def half():
    return rng.choice([f"n.hour < {rng.randint(10, 14)}", f"n.hour >= {rng.randint(10, 14)}"])


def usual_week():
    """Some open days in a row, with a half day on either side or both."""
    first, count = rng.randrange(7), rng.randint(1, 4)
    days = [f"n.weekday() == {(first + at) % 7}" for at in range(count)]
    edges = [(first - 1) % 7, (first + count) % 7]
    return days + [f"(n.weekday() == {edge} and {half()})" for edge in edges if rng.random() < 0.5], edges


def hours(source, day):
    test = eval(f"lambda n: {source}")
    return [test(datetime.combine(day, time(hour))) for hour in range(24)]


def make():
    """Returns a rule, and the days on which it has to be listed."""
    days, edges = usual_week()
    usual, weekday = " or ".join(days), rng.choice(edges * 3 + list(range(7)))
    day = date(2028, 1, 1) + rng.randrange(300) * DAY
    day += (weekday - day.weekday()) % 7 * DAY
    near = rng.randrange(7) * DAY
    when, listed = rng.choice([
        (f"n.date() >= {day - near!r}", [day]),
        (f"n.date() <= {day + near!r}", [day + DAY]),
        (f"n.date() == {day!r}", [day, day + DAY]),
    ])
    rule = f"{usual} or (n.weekday() == {weekday} and {half()} and {when.replace('datetime.', '')})"
    return rule, listed if hours(rule, day) != hours(usual, day) else []


def listed_when(rules, start):
    script = "from datetime import date, datetime; n = datetime.now()\n" + "".join(f"if {rule}: pass\n" for rule in rules)
    calendar = calendar_of(script, start=start, years=3)
    return [calendar.whens(line) for line in range(2, len(rules) + 2)]


made = [make() for _ in range(70)]
runs = [(made, date(2027, 1, 9))] + [([each for each in made if not each[1]][:4], date(2027, 12, 20 + n)) for n in range(7)]
wrong = [
    f"from {start}, {rule} gives {lines}, and not {wanted}"
    for rules, start in runs
    for (rule, days), lines in zip(rules, listed_when([rule for rule, _ in rules], start))
    if lines != (wanted := [str(day) for day in days] or ["weekly"])
]
fail_if_any(wrong, f"of {sum(len(rules) for rules, _ in runs)} rules are listed wrongly")
assert 30 < sum(bool(days) for _, days in made) <= len(made) - 4, "too few of the rules change, or too many"
