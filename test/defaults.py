#!/usr/bin/env python3
"""Makes up scripts in which unknown data replaces a default on some paths only, and really runs them.

The default has to keep its date, which is certain only if it's real on every path (rule 4)."""
from textwrap import indent

from command import rng
from worlds import check_all, some_years

# Each changes the dict S. Only some worlds' `shop.load()` has an entry for 'end'.
IN_PLACE = [
    "S.update(shop.load())", "S.update(**shop.load())", "S |= shop.load()",
    "for key, value in shop.load().items(): S[key] = value",
    "for key, value in shop.load().items():\n    if key in S: S[key] = value",
    "for key, value in shop.load().items(): S.update([(key, value)])",
    "for key in ['end', *'a b c d e f g'.split()]:\n    if key in shop.load(): S[key] = shop.load()[key]",
    "S['end'] = shop.load().get('end', S['end']); S['name'] = shop.b",
    "if shop.a: S['end'] = shop.load()['end']",
]
ANEW = ["S = S | shop.load()", "S = {**S, **shop.load()}", "S = dict(S, **shop.load())", "S = shop.load() or S"]
HARMLESS = ["S['name'] = 'shop'", "S['other'] = shop.b", "S = dict(S, size=1)"]

# Each gets to its step in some worlds, or in all.
PATHS = [
    "{flat}", "if shop.b:\n{step}", "if shop.b: pass\nelse:\n{step}",
    "try:\n    shop.check(shop.b)\n{step}\nexcept OSError: pass",
    "with contextlib.suppress(OSError):\n    shop.check(shop.b)\n{step}",
    "for name in 'a', 'b':\n    if not shop.b: continue\n{step}",
    "for name in shop.load():\n{step}",
    "def change(S):\n    if shop.b: return S\n{step}\n    return S\nS = change(S)",
    "def change():\n    global S\n{step}\nif shop.b: change()",
]
USES = [
    "shop.see(today.year >= S['end'])", "shop.see(today.year >= S.get('end', 0))",
    "shop.see(today.year >= dict(S)['end'] + 1)", "shop.see(today.year >= max(S['end'], 2028))",
    "def use(end, **others): shop.see(today.year >= end)\nuse(**S)",
]


def on_a_path(step):
    for _ in range(rng.randint(1, 2)):
        step = rng.choice(PATHS[:-2] if "def " in step else PATHS).format(flat=step, step=indent(step, "    "))
    return step


def in_a_dict(year):
    others = rng.choice(["", "", "'day': today, 'door': shop.b, "])
    steps = [rng.choice(IN_PLACE + ANEW), *rng.sample(IN_PLACE[:5] + HARMLESS * 2, rng.randint(0, 2))]
    rng.shuffle(steps)
    return "\n".join([f"S = {{{others}'end': {year}, 'a': 1}}", *map(on_a_path, steps), rng.choice(USES)])


def under_another_name(year):
    start, value = rng.choice([
        ("S = D", "D['end']"), ("S = D if shop.b else {'end': 2099}", "D['end']"),
        ("def pick():\n    if shop.b: return D\n    return dict(D, a=1)\nS = pick()", "D['end']"),
        ("ALL = {'door': D}; S = ALL['door']", "ALL['door']['end']"),
        ("ALL = {'door': D}\nif shop.b: ALL['till'] = {}\nS = ALL['door']", "ALL['door']['end']"),
        ("ALL = {'door': D}\nfor name, S in ALL.items(): pass", "ALL['door']['end']"),
        ("ALL = [D]\nfor S in ALL: pass", "ALL[0]['end']"),
    ])
    return f"D = {{'end': {year}}}\n{start}\n{on_a_path(rng.choice(IN_PLACE))}\nshop.see(today.year >= {value})"


def in_an_object(year):
    step = rng.choice([
        "S = shop.door() or S", "if shop.a: S = shop.door()", "S.__dict__.update(shop.load())",
        "if shop.a: S.end = shop.load()['end']",
    ])
    value = rng.choice(["S.end", "S.last()"] + ["S.ends[0]", "S.fixed()"] * ("door()" in step))
    return f"""class Door:
    end, ends = {year}, [{year}]
    def last(self): return self.end
    def fixed(self): return {year}
S = {rng.choice(['Door()', 'Door() if shop.b else Door()'])}
{on_a_path(step)}
shop.see(today.year >= {value})"""


check_all(lambda: rng.choice([in_a_dict, in_a_dict, under_another_name, in_an_object])(*some_years(1)), 300)
