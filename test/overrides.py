#!/usr/bin/env python3
"""Makes up scripts whose settings unknown data may replace, and really runs them with and without."""
from command import rng
from worlds import check_all, some_years

IN_DICT = [
    "S.update(shop.load())", "S.update(**shop.load())", "S |= shop.load()", "S = S | shop.load()",
    "S = {**S, **shop.load()}", "S = dict(S, **shop.load())",
    "for key, value in shop.load().items(): S[key] = value",
]
IN_OBJECT = [
    "S.__dict__.update(shop.load())", "vars(S).update(**shop.load())",
    "for key, value in shop.load().items(): setattr(S, key, value)",
]
IN_MODULE = ["from local_settings import *", "globals().update(shop.load())"]


def script():
    year, other = some_years(2)
    defaults, ways, name = rng.choice([
        (f"S = {{'end': {year}, 'trial': False}}", IN_DICT, "S['{}']"),
        (f"S = dict(end={year}, trial=False)", IN_DICT, "S.get('{}')"),
        (f"class Door: end, trial = {year}, False\nS = Door()", IN_OBJECT, "S.{}"),
        (f"class Door:\n    def __init__(self): self.end, self.trial = {year}, False\nS = Door()", IN_OBJECT, "S.{}"),
        (f"end, trial = {year}, False", IN_MODULE, "{}"),
    ])
    return f"""{defaults}
{rng.choice(ways)}
shop.see(today.year >= {name.format('end')})
shop.see({name.format('trial')} and today.year >= {other})"""


check_all(script, 60)
