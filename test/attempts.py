#!/usr/bin/env python3
"""Makes up `try` statements that set a deadline between steps that may raise, and really runs them."""
from textwrap import indent

from command import rng
from worlds import check_all, some_years

RISKS = ["shop.check({})", "answer = shop.check({})", "if {}: raise OSError", "refuse({})"]


def script():
    first, second = some_years(2)
    value, before, setting = rng.choice([
        ("end", f"end = {first}", f"end = {second}"),
        ("S['end']", f"S = {{'end': {first}}}", f"S['end'] = {second}"),
        ("ends[-1]", f"ends = [{first}]", f"ends.append({second})"),
        ("Door.end", f"class Door: end = {first}", f"Door.end = {second}"),
        ("end", f"end = {first}\ndef extend():\n    global end\n    end = {second}", "extend()"),
    ])
    risks = [rng.choice(RISKS).format(flag) for flag in rng.sample(["shop.a", "shop.b"], rng.randint(1, 2))]
    steps = [setting, *risks, "count = 1"]
    rng.shuffle(steps)
    body, see = indent("\n".join(steps), "    "), f"shop.see(today.year >= {value})"
    attempt = rng.choice([
        f"try:\n{body}\nexcept OSError: pass\n{see}",
        f"try:\n{body}\nexcept OSError:\n    {see}",
        f"try:\n{body}\nexcept OSError: pass\nelse:\n    {see}",
        f"try:\n{body}\nfinally:\n    {see}",
        f"with contextlib.suppress(OSError):\n{body}\n{see}",
    ])
    return f"def refuse(fails):\n    if fails: raise OSError\n{before}\n{attempt}"


check_all(script, 100)
