#!/usr/bin/env python3
"""Damages dates and numbers, and has Python convert each. The calendar may never be certain that a
text goes the other way, and has to be certain of nearly all (rule 9)."""
from command import calendar_of, rng

PREAMBLE = "import datetime as dt, time; today = dt.date.today()\n"
CONVERSIONS = {
    "int(x)": ["2028", "-7", " 12\n", "1_000"],
    "float(x)": ["0.19", "-1e3", ".5", " 12\n", "inf", "1_0.5"],
    "dt.date.fromisoformat(x)": ["2028-02-29", "2029-12-31", "20280229", "2028-W10-3", "2028-063"],
    "dt.datetime.fromisoformat(x)": ["2028-02-29", "2029-12-31 23:59", "2028-02-29T08:30:00", "20280229T0830"],
    "dt.time.fromisoformat(x)": ["08:30", "23:59:59"],
    "dt.datetime.strptime(x, '%d.%m.%Y')": ["29.02.2028", "1.3.2029", "31.12.2029"],
    "dt.datetime.strptime(x, '%Y%m%d')": ["20280229", "20291231"],
    "dt.datetime.strptime(x, '%m/%d/%y %H:%M:%S')": ["02/29/28 23:59:59", "3/1/69 8:05:00"],
    "dt.datetime.strptime(x, '%a %d %B %Y')": ["Tue 29 February 2028", "mon 1 may 2028"],
    "dt.datetime.strptime(x, '%d-%b')": ["28-Feb", "31-DEC"],
    "time.strptime(x, '%Y-%m-%d %I:%M %p')": ["2028-02-29 12:30 PM", "2029-01-31 9:05 am"],
}


def damaged(text):
    for _ in range(rng.choice([0, 1, 1, 1, 2])):
        at = rng.randint(0, len(text))
        new = rng.choice([*"0011223369", *" \n-.:_+Tex", "", "", "", "é", " tbc"])
        text = text[:at] + new + text[at + rng.randint(0, 1):]
    return text


for conversion, texts in CONVERSIONS.items():
    helper = f"def year(x):\n    try: {conversion}\n    except ValueError: return 2030\n    return 2029\n"
    tried = sorted({damaged(rng.choice(texts)) for _ in range(300)} | {"", "tbc"})
    calendar = calendar_of(PREAMBLE + helper + "".join(f"today.year >= year({text!r})\n" for text in tried), years=5)
    certain = [line for line in calendar.dated() if line.when.endswith("-01-01") and line.surely("becomes")]
    real = {}
    exec(PREAMBLE + helper, real)
    for line in certain:
        text = tried[line.number - 6]
        assert line.day.year == real["year"](text), f"{conversion} doesn't take {text!r} so"
    assert len(certain) > 0.75 * len(tried), f"{conversion} is only certain of {len(certain)} of {len(tried)} texts"
