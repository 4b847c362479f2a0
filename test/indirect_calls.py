#!/usr/bin/env python3
"""Makes up scripts that get to two deadlines by calls that don't name their function, and runs them."""
from command import rng
from worlds import check_all, some_years

SEE = "shop.see(day.year >= end)"
# Each defines `make(end)`, and says how the thing {f} that it makes is given the day {day}.
KINDS = [
    (f"def make(end): return lambda day: {SEE}", "{f}({day})"),
    (f"class make:\n    def __init__(self, end): self.end = end\n    def check(self, day, end=0):\n        end = self.end; {SEE}", "{f}.check({day})"),
    (f"class make:\n    def __init__(self, end): self.end = end\n    def __call__(self, day):\n        end = self.end; {SEE}", "{f}({day})"),
    (f"class make:\n    def __init__(self, end): self.end = end\n    def __getitem__(self, day):\n        end = self.end; {SEE}", "{f}[{day}]"),
    (f"class make:\n    def __init__(self, end): self.end = end\n    def __contains__(self, day):\n        end = self.end; {SEE}", "{day} in {f}"),
    (f"class make:\n    def __init__(self, end): self.end = end\n    def __enter__(self): return self.end\n    def __exit__(self, *_): pass", "with {f} as end: day = {day}; " + SEE),
]


def script():
    (definition, use), (first, second) = rng.choice(KINDS), some_years(2)
    pick = rng.choice([
        "f = one if shop.a else other",
        "f = one\nif shop.a: f = other",
        "f = {False: one, True: other}[shop.a]",
        "f = {False: one, True: other}.get(shop.a, one)",
        "f = (one, other)[shop.a]",
        "def choose():\n    if shop.a: return one\n    return other\nf = choose()",
    ])
    job = "def job(f):\n    def run(is_trial=False):\n        if is_trial: return\n        {}\n    return run"
    job = job.format(use.format(f="f", day="date.today()"))
    way = rng.choice([
        f"{pick}\n{use.format(f='f', day='today')}",
        f"{job}\n{pick}\nshop.later(job(f))",
        f"{job}\nfor f in (one, other): shop.later(job(f))",
        f"{job}\nrun = job(one)\nrun(True)\nshop.later(run)",
    ])
    return f"{definition}\none, other = make({first}), make({second})\n{way}"


check_all(script, 100)
