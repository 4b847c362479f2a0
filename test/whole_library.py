#!/usr/bin/env python3
"""A condition that's fed by the clock ends up on the calendar, whichever function it goes through.

The functions aren't listed here, but found by looking through Python's own modules and types. One
that reads the clock has to give the right date. One that works on a reading has to give the right
date or be listed with none."""
import os
import sys
import time
from datetime import date, datetime, timedelta

from command import calendar_of

PREAMBLE = "import time; from datetime import date, datetime, timedelta; now = datetime.now()\n"
START, SWITCH, END = datetime(2027, 1, 8), datetime(2030, 1, 1), datetime(2035, 1, 8)
STAMP = 1893456000  # The switch, as a timestamp.
UNSAFE = ["sleep", "clock_settime", "clock_settime_ns", "pthread_getcpuclockid"]  # None reads the clock.


def value_of(source, now=None):
    """Returns None if Python refuses the expression."""
    try:
        return eval(source, {"time": time, "date": date, "datetime": datetime, "timedelta": timedelta, "now": now})
    except Exception:
        return None


def uses_of(owner, value, arguments):
    """Yields each public attribute of a value, and a call of it with each of these arguments."""
    for name in dir(value):
        if not name.startswith("_") and name not in UNSAFE:
            yield f"{owner}.{name}"
            yield from (f"{owner}.{name}({each})" for each in arguments)


def reading_tests():
    """Yields a test that switches in 2030 for each call whose answer shows the real time."""
    arguments = ["", "None", "'%Y'", "time.CLOCK_REALTIME", "time.CLOCK_TAI", "time.CLOCK_MONOTONIC"]
    for owner in ["time", "date", "datetime"]:
        for source in uses_of(owner, value_of(owner), arguments):
            value, seconds = value_of(source), time.time()
            years = {time.gmtime(seconds + shift).tm_year for shift in (-86400, 86400)}
            match value:
                case int() | float() if abs(value - seconds) < 86400: yield f"{source} >= {STAMP}"
                case int() if abs(value / 10**9 - seconds) < 86400: yield f"{source} >= {STAMP} * 10**9"
                case str() if value[-4:] in map(str, years): yield f"int({source}[-4:]) >= 2030"
                case time.struct_time() if value.tm_year in years: yield f"{source}.tm_year >= 2030"
                case date() if value.year in years: yield f"{source}.year >= 2030"


def derived_values():
    """Yields each expression that applies one more function, attribute or method to a reading."""
    forms = [
        "now", "now.date()", "now.timetuple()", "now.isocalendar()", "now.year", "now.timestamp()",
        "now.strftime('%Y')", "(now - datetime(2020, 1, 1))",
    ]
    for form in forms:
        yield from uses_of(form, value_of(form, START), ["", "8", "'2030'", "'%Y'"])
        for owner in ["time", "datetime"]:
            yield from (each for each in uses_of(owner, value_of(owner), [form]) if form in each)


def derived_tests():
    """Yields a test of each of those values that Python finds to switch once, with its day."""
    days = [START + timedelta(days=n) for n in range((END - START).days)]
    for source in derived_values():
        before, after = value_of(source, START), value_of(source, SWITCH)
        if before == after or before is None or after is None or callable(after):
            continue
        limit = repr(tuple(after) if isinstance(after, tuple) else after).replace("datetime.", "")
        for test in [f"{source} >= {limit}", f"{source} == {limit}"]:
            if isinstance(value_of(test, SWITCH), bool):
                code = compile(test, "test", "eval")
                truth = [value_of(code, day) for day in days]
                changes = [day for day, now, then in zip(days[1:], truth[1:], truth) if now != then]
                if 1 <= len(changes) <= 2:
                    yield test, changes[0]
                    break


def dates_by_line(tests):
    """Returns the dates of each test's lines, where no date is empty."""
    calendar = calendar_of(PREAMBLE + "".join(f"if {test}: pass\n" for test in tests), start=START.date(), years=8)
    return [calendar.whens(line) for line in range(2, len(tests) + 2)]


os.environ["TZ"] = "UTC"
time.tzset()
readers, derived = list(reading_tests()), dict(derived_tests())
assert len(readers) >= 15 and len(derived) >= 60, f"only {len(readers)} and {len(derived)} tests were found"

wrong = [f"{test} has the dates {dates}" for test, dates in zip(readers, dates_by_line(readers)) if dates != ["2030-01-01"]]
for (test, day), dates in zip(derived.items(), dates_by_line(derived)):
    if dates[:1] not in ([str(day.date())], [""]):
        wrong.append(f"{test} has the dates {dates}, but changes on {day.date()}")
if wrong:
    sys.exit("\n".join(wrong) + f"\n{len(wrong)} conditions that the clock feeds aren't on the calendar")
print(f"{len(readers)} readings, {len(derived)} values made from them")
