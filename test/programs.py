#!/usr/bin/env python3
"""Makes up folders of programs that share a module, and really runs each program by itself."""
from command import rng
from worlds import check_all, some_years

# How the module has a deadline, how it's read, and how it's changed, through the module's name {m}.
DEADLINES = [
    ("end = {}", "{m}end", "{m}end = {}"),
    ("S = {{'end': {}}}", "{m}S['end']", "{m}S['end'] = {}"),
    ("ends = [{}]", "{m}ends[-1]", "{m}ends.append({})"),
    ("class Door: end = {}", "{m}Door.end", "{m}Door.end = {}"),
    ("class Door: pass\ndoor = Door(); door.end = {}", "{m}door.end", "{m}door.end = {}"),
]


def folder():
    (definition, reading, change), years = rng.choice(DEADLINES), some_years(4)

    def see(module):
        return f"shop.see(today.year >= {reading.format(m=module)})"

    main = f"if __name__ == '__main__':\n    {change.format(years[1], m='')}\n    {see('')}"
    other = f"\nelse:\n    {change.format(years[2], m='')}"
    files = {"rules.py": f"{definition.format(years[0])}\n{rng.choice(['', main, main + other])}"}
    for name in rng.sample(["a.py", "door.py", "till.py", "z.py"], rng.randint(1, 3)):
        patch = rng.choice(["", change.format(years[3], m="rules.")])
        files[name] = f"import rules\n{patch}\n{see('rules.')}"
    return files


check_all(folder, 80)
