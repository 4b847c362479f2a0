#!/usr/bin/env python3
"""Makes up folders of scripts, packages and links, and has Python say which table a program imports.

The program's lookup has to run out when that table does."""
import os
import subprocess
import sys
import tempfile

from command import calendar_at, fail_if_any, rng, write

# Each way to import, with where its table is from the program's folder.
IMPORTS = [
    ("from rates import RATES", "rates"),
    ("import rates; RATES = rates.RATES", "rates"),
    ("from rates import *", "rates"),
    ("from middle import RATES", "rates"),
    ("from lib.middle import RATES", "rates"),
    ("from lib.rates import RATES", "lib/rates"),
    ("from lib import rates; RATES = rates.RATES", "lib/rates"),
    ("import lib.near; RATES = lib.near.RATES", "lib/rates"),
]

# These only give the table back if they get Python's own module.
THROUGH_LIBRARY = {
    "calendar": "{year: 1 for year in RATES if calendar.monthrange(year, 1)[1] == 31}",
    "functools": "functools.partial(lambda table: table, RATES)()",
    "types": "types.SimpleNamespace(table=RATES).table",
}


def write_table(module, year):
    link = rng.choice([None, None, os.symlink, os.link])
    real = module + (rng.choice(["-2027", "_2027", ".old"]) if link else "") + ".py"
    write(real, f"RATES = {dict.fromkeys(range(2027, year), 1)}")
    if link:
        link(os.path.basename(real) if link is os.symlink else real, module + ".py")


def make(top):
    home = os.path.join(top, rng.choice(["shop", "shop/door"]))
    line, wanted = rng.choice(IMPORTS)
    library = rng.choice(list(THROUGH_LIBRARY))
    through = f"import {library}; RATES = {THROUGH_LIBRARY[library]}"
    write(f"{home}/door.py", f"import time\n{line}\n{through}\nRATES.get(time.gmtime().tm_year)")
    write(f"{home}/middle.py", "from rates import RATES")
    write(f"{home}/lib/near.py", f"from .rates import RATES\n{through}")
    write(f"{home}/lib/middle.py", f"from rates import RATES\n{through}")
    packages = [folder for folder in (f"{top}/shop", home, f"{home}/lib") if rng.random() < 0.6]
    for folder in packages:
        write(f"{folder}/__init__.py", "")

    # A namesake in a plain lib/ is taken to be imported by the scripts there, as it is if they're run.
    others = ["../rates", "rates"] + (["lib/rates"] if f"{home}/lib" in packages or "lib.middle" not in line else [])
    for year, module in enumerate(sorted({wanted} | {other for other in others if rng.random() < 0.4}), start=2028):
        write_table(os.path.normpath(f"{home}/{module}"), year)
    if rng.random() < 0.5:
        write(f"{home}/{library}/{rng.choice(['clean', library])}.py", "")
    if f"{home}/lib" in packages and rng.random() < 0.5:
        write(f"{home}/lib/{library}.py", "")
    return home


wrong = []
for _ in range(150):
    with tempfile.TemporaryDirectory(dir=".") as top:
        home = make(top)
        ask = "import door; print(max(door.RATES) + 1)"
        end = subprocess.run([sys.executable, "-Bc", ask], cwd=home, check=True, capture_output=True, text=True).stdout.strip()
        report = calendar_at(".", years=6, folder=top)
        if [(line.when, line.is_possible, line.what) for line in report.lines(number=4)] != [(f"{end}-01-01", False, "table runs out")]:
            files = sorted(os.path.relpath(os.path.join(folder, name), top) for folder, _, names in os.walk(top) for name in names)
            wrong.append(f"{files}\n{open(f'{home}/door.py').read()}\nruns out in {end}, but gives\n{report}")
fail_if_any(wrong, "of 150 calendars differ from what Python imports")
