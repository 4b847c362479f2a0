#!/usr/bin/env python3
"""Keeping the time in a table changes nothing: a script gets the calendar that it gets with a variable.

Each script is put together from a clock, a way to keep it, other work on the table, and a place."""
from textwrap import indent

from command import calendar_of, fail_if_any, rng

PREAMBLE = """import time
from datetime import date, datetime, timedelta
RATES = {2027: 7, 2028: 9}
def with_dates(last, days):
    if datetime.now() > last: pass
    for day in days:
        if day == date.today(): pass
"""
LAST, DAYS = "datetime(2031, 5, 1, 12)", "[date(2027, 5, 1), date(2028, 2, 28)]"

# Each clock, with the year of a reading `t`, a deadline, and a timeout.
CLOCKS = [
    ("datetime.now()", "t.year", "t >= datetime(2030, 1, 1, 6)", "datetime.now() - t > timedelta(minutes=1)"),
    ("time.time()", "date.fromtimestamp(t).year", "t >= 1893456000", "time.time() > t + 60"),
    ("time.localtime()", "t.tm_year", "t[:2] >= (2030, 3)", "time.time() - time.mktime(t) > 60"),
]

# How a table begins, how the time {t} gets in, and how it comes out.
IN_DICT = [
    ("pass", "T['t'] = {t}", "T['t']"),
    ("T['t'] = None", "T['t'] = {t}", "T.get('t')"),
    ("pass", "T.update({{'t': {t}}})", "T['t']"),
    ("pass", "T.update(t={t})", "T['t']"),
    ("pass", "T = dict(T, t={t})", "T['t']"),
    ("pass", "T = {{**T, 't': {t}}}", "T['t']"),
    ("pass", "T = {{'t': {t}, 'last': T['last'], 'days': T['days']}}", "T['t']"),
    ("T['door'] = {}", "T['door']['t'] = {t}", "T['door']['t']"),
    ("T['log'] = []", "T['log'].append({t})", "T['log'][-1]"),
    ("pass", "T['entry'] = ({t}, 'opened')", "T.copy()['entry'][0]"),
    ("def put(table, value): table['t'] = value", "put(T, {t})", "T['t']"),
]
IN_LIST = [
    ("pass", "T.append({t})", "T[-1]"),
    ("pass", "T.extend([{t}])", "T[2:][-1]"),
    ("pass", "T += [{t}]", "list(reversed(T))[0]"),
    ("pass", "T.append({{'at': {t}, 'card': 7}})", "T[-1]['at']"),
    ("pass", "T.insert(2, {t})", "T[2]"),
    ("T.append(None)", "T[2] = {t}", "T[2]"),
    ("pass", "T.append([]); T[-1].append({t})", "T[-1][-1]"),
    ("pass", "T.append([{t}])", "max(T[-1])"),
]
OTHER_WORK = [
    "pass",
    "T['card'] = read()",
    "T['started'] = time.time()",
    "T['day'] = date.today()",
    "if date.today().weekday() == 6: T['closed'] = True",
    "if datetime.now().hour > 21: T['dimmed'] = time.time()",
    "for n in range(9):\n    if date.today().day == n: T[n] = 'stocktake'",
]
PLACES = [
    "{}",
    "while True:\n{}",
    "for card in swipes():\n{}",
    "def main():\n    global T\n{}\nmain()",
]


def pair():
    """Returns a script that keeps the time in a table, and the same with variables."""
    clock, year, deadline, timeout = rng.choice(CLOCKS)
    rules = f"""def with_time(t):
    print(RATES[{year}])
    if {deadline}: pass
    if {timeout}:
        if date.today().year > 2033: pass
"""
    if rng.random() < 0.7:
        table, dates = f"{{'last': {LAST}, 'days': {DAYS}}}", "T['last'], T['days']"
        (begin, put, get), work = rng.choice(IN_DICT), rng.choice(OTHER_WORK)
    else:
        table, dates = f"[{LAST}, {DAYS}]", "T[0], T[1]"
        (begin, put, get), work = rng.choice(IN_LIST), "pass"
    place = rng.choice(PLACES)

    def script(put, uses):
        body = "\n".join([put.format(t=clock), work, uses])
        return f"{PREAMBLE}{rules}T = {table}\n{begin}\n" + place.format(body if place == "{}" else indent(body, "    "))

    return (
        script(put, f"with_time({get}); with_dates({dates})"),
        script("t = {t}", f"with_time(t); with_dates({LAST}, {DAYS})"),
    )


wrong = []
for _ in range(60):
    kept, plain = pair()
    found, expected = calendar_of(kept, years=8), calendar_of(plain, years=8)
    assert len(expected.dated()) == 5 and "No date" not in expected.text, f"{plain}\n{expected}"
    if found.text != expected.text:
        wrong.append(f"{kept}\n\ngives\n{found}\nand not\n{expected}")
fail_if_any(wrong, "scripts get another calendar when they keep the time in a table")
