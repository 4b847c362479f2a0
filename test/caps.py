#!/usr/bin/env python3
"""Makes up lookups with capped keys, and has Python evaluate each key with and without its cap.

A table answers on a day if it has the key, and that's the key that the day would have had anyway. Its
lookup has one line, on the day after its last answer, or none if it never stops answering."""
from datetime import date, timedelta

from command import calendar_of, fail_if_any, rng

DAYS = [date(2022, 1, 1) + timedelta(days=n) for n in range(5000)]
CAPS = ["min({0}, {1})", "min({1}, {0})", "min([{0}, {1}])", "min({0}, {1}, {1})", "min(min({0}, {1}), {1})", "capped({0}, {1})"]
USES = ["{0}[{1}]", "{0}.get({1})", "{0}.get({1}, 0)", "{1} in {0}"]
PREAMBLE = "def capped(value, cap): return min(value, cap)\n"


def draw_key():
    """Returns a key with CAPPED in it, what's capped, and the cap."""
    year = rng.randint(2024, 2032)
    last = repr(date(year, rng.randint(1, 12), rng.randint(1, 28))).replace("datetime.", "")
    return rng.choice([
        (rng.choice(["CAPPED", "str(CAPPED)", "CAPPED - 2020", "max(2023, CAPPED)", "f'y{CAPPED}'"]), "day.year", year),
        (rng.choice(["(CAPPED, day.month)", "(min(day.weekday(), 4), CAPPED)"]), "day.year", year),
        ("CAPPED", "day.year - 2020", year - 2020),
        ("CAPPED", "(day - date(2021, 5, 1)).days // 365", year - 2020),
        ("CAPPED", "(day.year, day.month)", (year, 6)),
        (rng.choice(["CAPPED.year", "CAPPED.strftime('%Y-%m')"]), "day", last),
        ("CAPPED", *rng.choice([("day.weekday()", 4), ("day.month", 6), ("day.day", 28)])),
    ])


script, expected = PREAMBLE + "from datetime import date; day = date.today()\n", []
exec(PREAMBLE)
for number in range(100):
    form, value, cap = draw_key()
    key = form.replace("CAPPED", rng.choice(CAPS).format(value, cap))
    used, wanted = ([*map(eval(f"lambda day: {source}"), DAYS)] for source in (key, form.replace("CAPPED", f"({value})")))
    is_rhythm = any(a == b for a, b in zip(used[-400:], wanted[-400:]))

    # Some tables end before their cap.
    end = len(DAYS) if is_rhythm or rng.random() < 0.7 else DAYS.index(date(rng.randint(2024, 2033), 1, 1))
    table = dict.fromkeys(used[:end], 1)
    answers = [day for day, a, b in zip(DAYS, used, wanted) if a == b and a in table]
    use = rng.choice(USES).format(f"T{number}", key)
    script += f"T{number} = {table}; {use}\n"
    expected.append((use, [] if is_rhythm else [str(answers[-1] + timedelta(days=1))]))

calendar, wrong = calendar_of(script, years=10), []
for number, (use, days) in enumerate(expected, start=3):
    lines = calendar.dated(number=number)
    listed = [line.when for line in lines]
    if listed != days or not all(line.surely("table runs out") for line in lines):
        wrong.append(f"{use} runs out on {days}, but is listed on {listed}")
fail_if_any(wrong, f"of {len(expected)} lookups are listed wrongly")
assert 50 < sum(len(days) for _, days in expected) < 95
