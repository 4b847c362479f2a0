#!/usr/bin/env python3
"""Spreading values changes nothing: a script gets the calendar that it gets with them written out.

Each script makes the same call, with its arguments spread and passed on in another way."""
from command import calendar_of, fail_if_any, rng

PREAMBLE = """import time
from datetime import date, datetime
RATES = {2027: 7, 2028: 9}
def check(today, card, last, days, now, closing=datetime(2033, 1, 1)):
    print(RATES[today.year])
    if today > last: pass
    for day in days:
        if day == today: pass
    if datetime.now() >= closing: pass
    if time.time() - now > 60:
        if today.year > 2033: pass
    if today > card: pass
"""
PASSES_ON = "def f(*args, **kwargs): check(*args, **kwargs)\n"
CALLS = [
    "check(...)",
    PASSES_ON + "f(...)",
    PASSES_ON + "def g(today, *args, **kwargs): f(today, *args, **kwargs)\ng(...)",
    "def f(*args, **kwargs): check(*args[:1], *args[1:], **{**kwargs})\nf(...)",
    "def f(*args, **kwargs): check(*[each for each in args], **dict(kwargs.items()))\nf(...)",
    "def f(*args, **kwargs): (lambda _, *rest: check(*rest, **kwargs))(None, *args)\nf(...)",
    "def logged(inner): return lambda *args, **kwargs: inner(*args, **kwargs)\nlogged(check)(...)",
    """class Door:
    def __init__(self, *args, **kwargs): self.args, self.kwargs = args, kwargs
    def open(self): check(*self.args, **self.kwargs)
Door(...).open()""",
]

# Each parameter's value written out, and then other ways to write it.
VALUES = {
    "today": [
        "date.today()", "date(*time.localtime()[:3])", "date(*date.today().timetuple()[0:3])",
        "date(time.gmtime()[0], *time.gmtime()[1:3])", "datetime(*time.localtime()[:6]).date()",
        "date.fromisoformat('{}-{:02}-{:02}'.format(*time.localtime()[:3]))",
        "(lambda y, m, d: date(int(y), int(m), int(d)))(*str(date.today()).split('-'))",
    ],
    "card": ["read()", "date(*read())", "date(2030, *read())", "date(**read())"],
    "last": [
        "date(2030, 2, 28)", "date(*(2030, 2, 28))", "date(2030, *[2], **{'day': 28})",
        "date(*map(int, '2030-02-28'.split('-')))", "max(*[date(2030, 2, 28), date.min])", "date(2030, 2, 28, *read())",
    ],
    "days": [
        "[date(2027, 5, 1), date(2028, 2, 28)]", "[date(*day) for day in [(2027, 5, 1), (2028, 2, 28)]]",
        "[date(year, *rest) for year, *rest in [(2027, 5, 1), (2028, 2, 28)]]",
        "(lambda *days: days)(date(2027, 5, 1), date(2028, 2, 28))",
        "(lambda **days: days.values())(may=date(2027, 5, 1), last=date(2028, 2, 28))",
    ],
    "now": ["time.time()"],
    "closing": ["datetime(2031, 5, 1)", "datetime(*[2031, 5, 1])", "datetime(2031, 5, 1, **{})"],
}


def runs(items):
    """Cuts a list into pieces at random."""
    while items:
        size = rng.randint(1, len(items))
        yield items[:size]
        items = items[size:]


def pair():
    """Returns a script that spreads its values, and the same with them written out."""
    names = list(VALUES)[:rng.choice([5, 6])]
    values = {name: rng.choice(VALUES[name]) for name in names}
    positional = rng.randint(1, len(names))
    lines, arguments = [], []
    for run in runs(names[:positional]):
        items, name = ", ".join(values[name] for name in run), f"v{len(arguments)}"
        line, argument = rng.choice([
            ("", items),
            ("", f"*({items},)"),
            ("", f"*[*(), *[{items}]]"),
            (f"{name} = []; {name}.extend([{items}])", f"*{name}"),
            (f"_, *{name} = None, {items}", f"*{name}"),
            (f"*{name}, {name}z = [{items}]", f"*{name}, {name}z"),
            (f"for ({name}a, *{name}), _ in [(({items},), 0)]: pass", f"{name}a, *{name}"),
        ])
        lines.append(line)
        arguments.append(argument)
    for run in runs(names[positional:]):
        table = f"v{len(arguments)}"
        line, argument = rng.choice([
            ("", ", ".join(f"{name}={values[name]}" for name in run)),
            ("", "**{" + ", ".join(f"{name!r}: {values[name]}" for name in run) + "}"),
            (f"{table} = {{}}; " + "; ".join(f"{table}[{name!r}] = {values[name]}" for name in run), f"**{table}"),
        ])
        lines.append(line)
        arguments.append(argument)
    if len(names) == len(VALUES) and rng.random() < 0.3:  # Unknown data hides nothing before it.
        arguments.append("*read()" if positional == len(names) else "**read()")

    spread = "\n".join([*lines, rng.choice(CALLS).replace("...", ", ".join(arguments))])
    return spread, "check({})".format(", ".join(VALUES[name][0] for name in names))


wrong = []
for _ in range(80):
    spread, plain = pair()
    found, expected = calendar_of(PREAMBLE + spread, years=8), calendar_of(PREAMBLE + plain, years=8)
    assert len(expected.dated()) == 5 and "today > card" in expected.text, f"{plain}\n{expected}"
    if found.text != expected.text:
        wrong.append(f"{spread}\n\ngives\n{found}\nand not\n{expected}")
fail_if_any(wrong, "scripts get another calendar when they spread their values")
