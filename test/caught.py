#!/usr/bin/env python3
"""Really runs a job that raises, in each way and under each `try`. It's "(caught)" just if Python catches it."""
import threading
from itertools import product
from textwrap import indent

from command import calendar_at, fail_if_any, write

PREAMBLE = """import asyncio, contextlib, functools, threading
from concurrent.futures import ThreadPoolExecutor
from datetime import date
RATES = {2027: 7}
def launch(thread):
    thread.start()
    thread.join()
def quietly(job, day):
    with contextlib.suppress(KeyError): job(day)
"""
# Each calls JOB with the day.
WAYS = [
    "JOB(day)", "functools.partial(JOB, day)()", "asyncio.run(asyncio.to_thread(JOB, day))",
    "ThreadPoolExecutor().submit(JOB, day).result()", "threading.Thread(target=JOB, args=(day,)).run()",
    "threading.Thread(target=JOB, args=(day,)).start()", "threading.Timer(0, JOB, [day]).start()",
    "launch(threading.Thread(target=JOB, kwargs={'day': day}))",
    "later = threading.Thread(target=JOB, args=(day,)); quietly(JOB, day); later.start()",
]
CATCHES = ["STEP", "try: STEP\nexcept KeyError: pass", "try: STEP\nexcept OSError: pass", "with contextlib.suppress(Exception): STEP"]


def script(outer_way, outer_catch, inner_way, inner_catch):
    inner = indent(inner_catch.replace("STEP", inner_way.replace("JOB", "rate")), "    ")
    outer = outer_catch.replace("STEP", outer_way.replace("JOB", "report"))
    return f"{PREAMBLE}def rate(day): return RATES[day.year]\ndef report(day):\n{inner}\nday = date.today()\n{outer}\n"


def is_caught(source):
    errors = []
    threading.excepthook = errors.append
    try:
        exec(source.replace("date.today()", "date(2028, 1, 1)"), {})
    except KeyError as error:
        errors.append(error)
    while others := [each for each in threading.enumerate() if each.name.startswith("Thread-")]:
        others[0].join()
    return not errors


sources = [script(*parts) for parts in product(WAYS, CATCHES[:2], WAYS, CATCHES)]
for number, source in enumerate(sources):
    write(f"shop/{number}.py", source)

calendar, wrong = calendar_at("shop"), []
for number, source in enumerate(sources):
    words = f"table runs out, and raises KeyError{' (caught)' if is_caught(source) else ''}"
    said = [line.what for line in calendar.lines(f"shop/{number}.py")]
    if said != [words]:
        wrong.append(f"{source}gives {said}, and not `{words}`")
fail_if_any(wrong, f"of {len(sources)} scripts are wrong about what's caught")
