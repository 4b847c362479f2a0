#!/usr/bin/env python3
"""Makes up conditions, has Python itself evaluate them on every day, and compares the calendar."""
import calendar
import re
import sys
from datetime import date, timedelta

from command import calendar_of, rng

START, END = date(2027, 1, 8), date(2047, 1, 8)
DAYS = [START + timedelta(days=n) for n in range(-1, (END - START).days + 15_000)]
PREAMBLE = "import calendar; from datetime import date, timedelta; t = date.today()\n"


def some_date():
    if rng.random() < 0.4:
        return date(rng.choice([2028, 2029, 2032]), 3, 1) + timedelta(days=rng.randint(-2, 1))
    return START + timedelta(days=rng.randint(-400, 7700))


def simple_condition():
    d, n = some_date(), rng.randint(1, 900)
    literal = f"date({d.year},{d.month},{d.day})"
    op = rng.choice(["<", "<=", ">", ">=", "==", "!="])
    return rng.choice([
        f"t {op} {literal}",
        f"t + timedelta(days={n}) {op} {literal}",
        f"({literal} - t).days {op} {n}",
        f"(t - {literal}).days // 365 {op} 2",
        f"t.year {op} {d.year}",
        f"(t.year, t.month) {op} {d.year, d.month}",
        f"t.isocalendar()[:2] {op} {d.isocalendar()[:2]}",
        f"t.toordinal() {op} {d.toordinal()}",
        f"str(t) {op} '{d}'",
        f"t.replace(day=1) {op} {literal}",
        f"t in [{literal}, date(2028,2,29)]",
        f"t.year in ({d.year}, {d.year + 2})",
        f"t.weekday() {op} {d.weekday()}",
        f"t.isoweekday() in (6, 7)",
        f"t.month {op} {d.month}",
        f"(t.month, t.day) {op} {d.month, d.day}",
        f"t.timetuple().tm_yday {op} {n % 367}",
        f"calendar.isleap(t.year)",
        f"t.replace(year=t.year + {n % 3 + 1}) {op} {literal}",
        f"t.replace(day={29 + n % 3}) {op} {literal}",
        f"date(t.year - 1, t.month, t.day).year in ({d.year}, {d.year + 1})",
    ])


def condition(depth):
    if depth == 0 or rng.random() < 0.3:
        return simple_condition()
    joined = f"({condition(depth - 1)} {rng.choice(['and', 'or'])} {condition(depth - 1)})"
    return f"(not {joined})" if rng.random() < 0.2 else joined


def outcomes(source):
    """A day on which the condition raises is no change, so it counts as the day before does."""
    rule = eval(f"lambda t: {source}", {"date": date, "timedelta": timedelta, "calendar": calendar})
    truth = []
    for day in DAYS:
        try:
            truth.append(bool(rule(day)))
        except ValueError:
            truth.append(truth[-1])
    return truth


def check_line(day, words, source):
    """What a line of the calendar says of its condition has to be so."""
    truth, at = outcomes(source), DAYS.index(day)
    assert truth[at] != truth[at - 1], "it doesn't differ from the day before"
    assert truth[7:] != truth[:-7], "it's a weekly rule"
    assert truth[at] == words.startswith(("becomes true", "table begins")), "it goes the other way"
    if through := re.search(r"through (\d{4}-\d\d-\d\d)", words):
        end = DAYS.index(date.fromisoformat(through[1])) + 1
        assert len(set(truth[at:end])) == 1 and truth[end] != truth[at], "it lasts another time"
    elif words != "table begins":
        assert len(set(truth[at:])) == 1, "it isn't for good"


conditions = [each for each in (condition(2) for _ in range(600)) if len(each) <= 100]  # Longer ones are cut.
report = calendar_of(PREAMBLE + "".join(f"if {each}: pass\n" for each in conditions), start=START)
assert "possible" not in report.text, report

listed = set()
for line in report.dated():
    if line.section == "Already run out":
        continue
    listed.add((line.number, line.day))
    try:
        check_line(line.day, line.what, line.quote)
    except AssertionError as error:
        sys.exit(f"{line.text}: {error}")

switches = 0
for line, source in enumerate(conditions, start=2):
    truth = outcomes(source)
    last = max((at for at in range(1, len(DAYS)) if truth[at] != truth[at - 1]), default=None)
    if last and DAYS[last] < END:
        switches += 1
        assert (line, DAYS[last]) in listed, f"{source} switches for good on {DAYS[last]}, but isn't listed"
assert switches > 100, "too few of the conditions switch"
print(f"{len(conditions)} conditions, {switches} switches, {len(listed)} lines")
