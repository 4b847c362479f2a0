#!/usr/bin/env python3
"""What a script stores in unknown data is known: it gets the calendar that it gets with variables.

Each script is put together from a source of unknown data, a way in and out, other work and a place."""
from textwrap import indent

from command import calendar_of, fail_if_any, rng

PREAMBLE = """import json, threading, types
from datetime import date, datetime, timedelta
RATES = {2027: 7, 2028: 9}
def check(now, end, other):
    print(RATES[now.year])
    if date.today() > end: pass
    if date.today() > other: pass
"""
END = "date(2030, 2, 28)"

TABLES = [
    "S = json.load(open('state.json'))",
    "with shelve.open('state') as S: pass",
    "try: S = load()\nexcept OSError: S = {}",
    "S = load() if saved() else {'count': 0, 'other': read()}",
    "S = load()['door']",
]
# How the value {v} gets in under the name {k}, and how it comes out.
IN_TABLE = [
    ("S['{k}'] = {v}", "S['{k}']"),
    ("S['{k}'] = {v}", "S.get('{k}')"),
    ("S['{k}'] = {v}", "S.pop('{k}')"),
    ("S['{k}'] = {v}", "S.copy()['{k}']"),
    ("S['{k}'] = {v}", "(lambda {k}=None, **_: {k})(**S)"),
    ("S.update({k}={v})", "S['{k}']"),
    ("S.update({{'{k}': {v}}})", "S['{k}']"),
    ("S['sale']['{k}'] = {v}", "S['sale']['{k}']"),
    ("alias = S; alias['{k}'] = {v}", "S['{k}']"),
]
OBJECTS = [
    "S = parser.parse_args()",
    "import settings as S",
    "S = types.SimpleNamespace(**load())",
    "def S(): pass",
]
IN_OBJECT = [
    ("S.{k} = {v}", "S.{k}"),
    ("setattr(S, '{k}', {v})", "getattr(S, '{k}')"),
    ("S.sale.{k} = {v}", "S.sale.{k}"),
    ("S.{k} = types.SimpleNamespace(value={v})", "S.{k}.value"),
    ("S.state['{k}'] = {v}", "S.state['{k}']"),
    ("for each in [S]: each.{k} = {v}", "S.{k}"),
]
OTHER_WORK = ["pass", "save(S)", "if pressed():\n    {other}", "for card in swipes():\n    {other}"]
PLACES = [
    "put(S)\nuse(S)",
    "while True:\n    put(S)\n    use(S)",
    "def on_swipe(card):\n    put(S)\n    use(S)",
    "put(S)\nthreading.Thread(target=use, args=(S,)).start()",
    "app = {'state': S}\nput(app['state'])\n(lambda *given: use(*given))(S)",
]


def pair():
    """Returns a script that stores the time and a date in unknown data, and the same without."""
    clock = rng.choice(["datetime.now()", "date.today()"])
    sources, ways = rng.choice([(TABLES, IN_TABLE), (OBJECTS, IN_OBJECT)])
    source, (put, get) = rng.choice(sources), rng.choice(ways)
    if "'sale'" in put:
        source = source.replace("'count': 0", "'sale': {}")
    work = rng.choice(OTHER_WORK).format(other=put.format(k="card", v="read()"))
    storing = "\n".join([put.format(k="now", v=clock), put.format(k="end", v=END), work])
    values = ", ".join([get.format(k="now"), get.format(k="end"), ways[0][1].format(k="other")])
    functions = f"def put(S):\n{indent(storing, '    ')}\ndef use(S): check({values})"
    return f"{functions}\n{source}\n{rng.choice(PLACES)}", f"check({clock}, {END}, read())"


wrong = []
for _ in range(100):
    stored, plain = pair()
    found, expected = calendar_of(PREAMBLE + stored, years=8), calendar_of(PREAMBLE + plain, years=8)
    assert len(expected.dated()) == 2 and "> other" in expected.text, f"{plain}\n{expected}"
    if found.text != expected.text:
        wrong.append(f"{stored}\n\ngives\n{found}\nand not\n{expected}")
fail_if_any(wrong, "scripts get another calendar when they store in unknown data")
