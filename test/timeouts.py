#!/usr/bin/env python3
"""A test against a variable that's renewed from the clock is listed for what else the variable may hold.

That's nothing for a reading or a placeholder, a dated line for a written deadline, and a line with
no date for unknown data. Each script is put together from a clock, a first value, a test, a way to
renew the variable, a place for the variable and a place for the loop."""
from textwrap import indent

from command import calendar_of, fail_if_any, rng

# Each clock, with its placeholders, a written V, what renews V, and tests that then switch on 1 March 2029.
CLOCKS = [
    (
        "time.time()", ["0", "None"], "1867017600",
        ["NOW", "NOW + 60", "int(NOW) // 60 * 60"],
        ["NOW - V > 60", "NOW >= V + 60", "not V > NOW", "int(NOW - V) // 60 >= 5"],
    ),
    (
        "time.time_ns()", ["0", "None"], "1867017600 * 10**9",
        ["NOW", "NOW + 5 * 10**9"],
        ["NOW - V > 60 * 10**9", "NOW >= V + 2 * 10**9", "(NOW - V) // 10**9 >= 5"],
    ),
    (
        "datetime.now()", ["None", "datetime.min"], "datetime(2029, 3, 1)",
        ["NOW", "NOW + timedelta(hours=1)", "NOW.replace(hour=3) + timedelta(days=1)"],
        ["NOW >= V", "NOW - V > timedelta(minutes=5)", "(NOW - V).total_seconds() > 9", "NOW.date() >= V.date()"],
    ),
    (
        "date.today()", ["None"], "date(2029, 3, 1)",
        ["NOW", "NOW + timedelta(days=7 - NOW.weekday())"],
        ["NOW >= V", "(V - NOW).days <= 0", "(NOW.year, NOW.month) >= (V.year, V.month)"],
    ),
    # These tests are false on the day that V was read, so only a later day gets past them.
    ("date.today()", ["None"], "date(2029, 2, 28)", ["NOW"], ["NOW > V", "(NOW - V).days >= 1"]),
    ("datetime.now().date()", ["None"], "date(2029, 2, 22)", ["NOW"], ["NOW - V >= timedelta(days=7)"]),
    ("time.strftime('%Y-%m-%d')", ["''", "None"], "'2029-03-01'", ["NOW"], ["NOW >= V", "NOW[:7] < V[:7]"]),
]
UNKNOWN = ["V = load()", "try: V = load()\nexcept OSError: V = FIRST", "V = saved.get('last', FIRST)"]
TURNS = [
    "if TEST:\n    INNER\n    V = RENEWED",
    "if TEST:\n    INNER\nV = RENEWED",
    "if pressed(): V = RENEWED\nif TEST:\n    INNER",
    "if pressed(): V = RENEWED\nelif swiped(): V = RENEWED\nif TEST:\n    INNER",
    "if V is None: V = RENEWED\nelif TEST:\n    INNER\n    V = None if shut() else RENEWED",
    "if TEST:\n    INNER\nfor card in swipes(): V = RENEWED",
    "if is_up:\n    if TEST:\n        INNER\nif pressed(): V = RENEWED\nis_up = True",
]
VARIABLES = ["last", "door.last"]
PLACES = [
    "{first}\nwhile True:\n{turn}",
    "{first}\ndef step():\n    global last, is_up\n{turn}\nfor tick in ticks(): step()",
]
PREAMBLE = """import time
from datetime import date, datetime, timedelta
class Door: pass
door, is_up = Door(), False
"""
INNER = "if date.today().year > 2032: pass"


def draw():
    """Returns a script, its test, and the dates of that test's lines, where no date is empty."""
    clock, placeholders, written, renewals, tests = rng.choice(CLOCKS)
    harmless = rng.choice([*placeholders, clock])
    first, expected = rng.choice([
        (f"V = {harmless}", []),
        (f"V = {written}", ["2029-03-01"]),
        (rng.choice(UNKNOWN).replace("FIRST", harmless), [""]),
    ])
    test, now, variable = rng.choice(tests), rng.choice([clock, "now"]), rng.choice(VARIABLES)
    turn = rng.choice(TURNS).replace("TEST", test).replace("RENEWED", rng.choice(renewals)).replace("INNER", INNER)
    script = rng.choice(PLACES).format(first=first, turn=indent(f"now = {clock}\n{turn}", "    "))

    def fill(text):
        return text.replace("NOW", now).replace("V", variable)

    return PREAMBLE + fill(script), fill(test), expected


def dates_of(calendar, script, source):
    return calendar.whens(script[:script.index(source)].count("\n") + 1)


wrong = []
for _ in range(200):
    script, test, expected = draw()
    found = calendar_of(script, years=8)
    dates = dates_of(found, script, test)
    if ".month)" in test and "if pressed()" in script:
        # Unknown data picks the year and the month separately, which gives more possible days.
        dates = [day for day in dates if day in ("", "2029-03-01")]
    if ".date()" in test and "if pressed()" in script:
        dates = [day for day in dates if day != "daily"]  # In an hour's time it may be tomorrow.
    if dates != expected or dates_of(found, script, INNER) != ["2033-01-01"]:
        wrong.append(f"{script}\n\ngives\n{found}\nbut `{test}` should have the dates {expected}")
fail_if_any(wrong, "scripts have a timeout listed, or something else hidden")
