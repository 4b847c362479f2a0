#!/usr/bin/env python3
"""Makes up scripts with decorators of their own, around functions that call each other, and runs them."""
from textwrap import indent

from command import rng
from worlds import check_all, some_years

# Each defines `wrap`. GIVEN is what its function gets.
SHAPES = [
    "def wrap(job):\n    def run(*args):\nBODY\n    return run",
    "def wrap(job):\n    @functools.wraps(job)\n    def run(*args):\nBODY\n    return run",
    "def wrap(job):\n    def run(*args):\nBODY\n    return functools.wraps(job)(run)",
    "def helper(job, *args):\nBODY\ndef wrap(job): return lambda *args: helper(job, *args)",
    "def make():\n    def wrap(job):\n        def run(*args):\n    BODY\n        return run\n    return wrap\nwrap = make()",
    "class wrap:\n    def __init__(self, job):\n        self.job = job\n        functools.update_wrapper(self, job)\n"
    "    def __get__(self, owner, _): return functools.partial(self, owner)\n"
    "    def __call__(self, *args):\n        job = self.job\nBODY",
]
CALLS = [
    "return job(GIVEN)",
    "print(end='')\nresult = job(GIVEN)\nreturn result",
    "try: return job(GIVEN)\nfinally: print(end='')",
    "for attempt in range(2):\n    try: return job(GIVEN)\n    except OSError: pass",
    "shop.see(date.today().year > DEADLINE)\nreturn job(GIVEN)",
]
# These can't be followed to their function, so they only pass on what they're given.
HIDDEN_CALLS = ["return shop.apply(job, *args)", "return job(*shop.apply(list, args))", "return shop.apply(lambda a: a, job(*args))"]


def script():
    first, second, third, deadline = some_years(4)
    given, day = rng.choice([("*args", "date.today()"), ("*args, date.today()", "")])
    call = rng.choice(CALLS + HIDDEN_CALLS if day else CALLS).replace("GIVEN", given).replace("DEADLINE", str(deadline))
    shape = rng.choice(SHAPES).replace("    BODY", indent(call, " " * 12)).replace("BODY", indent(call, " " * 8))
    mark = "@wrap\n" * (rng.randint(1, 3) if day else 1)

    def function(name, parameters, body):
        return f"{mark}def {name}({parameters}):\n{indent(body, '    ')}\n"

    # What a function returns is tested too, so it has to come back through the wrappers.
    inner = f"shop.see(day.year >= {first})\nreturn day.year >= {third}"
    outer = f"shop.see(day.year >= {second})\nshop.see(not OWNERcheck({day}))"
    is_method = rng.random() < 0.4
    own = "self, " if is_method else ""
    both = function("check", f"{own}day", inner) + function("tick", f"{own}day", outer.replace("OWNER", "self." if is_method else ""))
    definitions, owner = (f"class Door:\n{indent(both, '    ')}door = Door()\n", "door.") if is_method else (both, "")
    starts = [f"{owner}tick({day})", f"def on_swipe(): {owner}tick({day})\nshop.later(on_swipe)"]
    if not day:
        starts += [f"shop.later({owner}tick)", f"shop.job = {owner}tick\nshop.later(shop.job)"]
    return f"import functools\n{shape}\n{definitions}{rng.choice(starts)}"


check_all(script, 150)
