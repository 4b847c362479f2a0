#!/usr/bin/env python3
"""Makes up scripts that edit a table of years under one name and read it under another, and runs them."""
from command import rng
from worlds import check_all, some_years

# Each edit may use the years {old}, which is in the table, and {new} and {other}, which aren't.
LISTS = [
    "t.append({new})", "t.extend([{new}, {other}])", "t += [{new}]", "t += ({new}, {other})", "t.insert(1, {new})",
    "t.insert(-1, {new})", "t.pop()", "t.pop(0)", "t.remove({old})", "del t[-1]", "del t[:2]", "t.reverse()",
    "t.sort()", "t.sort(reverse=True)", "t[0] = {new}", "t[1:] = [{new}]", "t[:] = [{new}, {other}]",
    "t.clear(); t.append({new})", "y = 2027\nwhile y <= {new}: t.append(y); y += 1",
]
SETS = [
    "t.add({new})", "t.update([{new}])", "t |= {{{new}}}", "t.remove({old})", "t.discard({old})", "t.discard({new})",
    "t.difference_update([{old}, {new}])", "t.intersection_update([{old}, {new}])", "t -= {{{old}}}",
]
DICTS = [
    "t[{new}] = 1", "t.update({{{new}: 1}})", "t |= {{{new}: 1}}", "del t[{old}]", "t.pop({old})", "t.pop({new}, None)",
    "t.popitem()", "t.clear(); t[{new}] = 1",
]
# How the table gets the name `t`, and how it's read afterwards.
NAMES = [
    ("t = {}", "t"),
    ("T = {}; t = T", "T"),
    ("t = {}; ALL = {{'door': t}}", "ALL['door']"),
    ("ALL = {{'door': {}}}; t = ALL['door']", "ALL['door']"),
    ("ALL = [{{'door': {}}}]; t = ALL[0].get('door')", "ALL[0]['door']"),
    ("class Door: years = {}\nt = Door().years", "Door.years"),
]


def script():
    *years, new, other = some_years(5)
    table, edits, readings = rng.choice([
        (years, LISTS, ["{}[0]", "{}[-1]", "max({})"]),
        (years, LISTS, ["{}[0]", "{}[-1]", "max({})"]),
        (set(years), SETS, ["min({})", "max({})"]),
        (dict.fromkeys(years, 1), DICTS, ["min({})", "max({})"]),
    ])
    naming, name = rng.choice(NAMES)
    edit = rng.choice(edits).format(old=rng.choice(years), new=new, other=other)
    if rng.random() < 0.3:
        edit = "def edit(t):\n    " + edit.replace("\n", "\n    ") + "\nedit(t)"
    tests = [f"shop.see(today.year >= {each.format(name)})" for each in readings]
    return "\n".join([naming.format(table), edit, *tests])


check_all(script, 200)
