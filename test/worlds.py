"""Compares calendars with real runs, for each way that unknown data can be. This is a helper.

A made-up script shows a condition by `shop.see(...)`, and only changes on a 1 January. Its unknown
data is `shop.a` and `shop.b`, and functions that go by them."""
import builtins
import datetime
import os
import sys
import tempfile
from collections import defaultdict
from itertools import product
from types import ModuleType, SimpleNamespace

from command import calendar_at, fail_if_any, rng, write

YEARS = range(2027, 2038)
PREAMBLE = "import contextlib, shop; from datetime import date; today = date.today()\n"


def some_years(count):
    return rng.sample(YEARS[1:-1], count)


def run(files, program, year, a, b):
    """Returns what's seen at each place. `shop.later(job)` runs the job when the program ends."""
    seen, jobs = defaultdict(list), []

    def see(value):
        caller = sys._getframe(1)
        seen[f"{caller.f_code.co_filename}:{caller.f_lineno}"].append(bool(value))

    def check(fails):
        if fails:
            raise OSError

    class Date(datetime.date):
        today = staticmethod(lambda: datetime.date(year, 1, 1))

    settings = {"end": 9999, "trial": True} if a else {}
    door = SimpleNamespace(end=9999, ends=[9999], last=lambda: 9999, fixed=lambda: 9999) if a else None
    argv = ["--last-year", "9999"] if a else []
    modules = {
        **{name: __import__(name) for name in ("argparse", "contextlib", "functools")},
        "datetime": SimpleNamespace(date=Date),
        "local_settings": SimpleNamespace(**settings),
        "shop": SimpleNamespace(
            a=a, b=b, see=see, check=check, later=jobs.append, load=settings.copy, argv=argv,
            apply=lambda job, *args: job(*args), door=lambda: door,
        ),
    }

    def load(name, called):
        module = ModuleType(called)
        module.__builtins__ = vars(builtins) | {"__import__": find}
        exec(compile(PREAMBLE + files[f"{name}.py"], f"{name}.py", "exec"), vars(module))
        return module

    def find(name, *_):
        if name not in modules:
            modules[name] = load(name, name)
        return modules[name]

    try:
        load(program.removesuffix(".py"), "__main__")
        for job in jobs:
            job()
    except (OSError, LookupError):
        pass
    return seen


def real_changes(files):
    """Returns, for each place, the years in which it changes in each world that gets to it."""
    changes = defaultdict(list)
    for program, a, b in product(files, [False, True], [False, True]):
        runs = {year: run(files, program, year, a, b) for year in YEARS}
        for place in {place for seen in runs.values() for place in seen}:
            for turn in range(max(len(seen[place]) for seen in runs.values())):
                truths = {year: seen[place][turn] for year, seen in runs.items() if turn < len(seen[place])}
                years = {year for year in truths if truths.get(year - 1, truths[year]) != truths[year]}
                changes[place].append(((a, b), years))
    return changes


def compare(files, report):
    lines = [(line.day, f"{line.path}:{line.number}", line.is_possible) for line in report.dated()]
    changes = real_changes(files)
    for place, worlds in changes.items():
        real = set().union(*(years for _, years in worlds))
        listed = {day.year for day, where, _ in lines if where == place}
        assert not real or {min(real), max(real)} <= listed, f"{place} changes in {sorted(real)}, but isn't listed so (rule 3)"
    for day, place, possible in lines:
        if place in changes:
            showing = {world for world, years in changes[place] if day.year in years and (day.month, day.day) == (1, 1)}
            assert showing, f"{place} never changes on {day} (rule 1)"
            assert possible or showing == {world for world, _ in changes[place]}, f"{place} isn't certain to change in {day.year} (rule 4)"
    return len(lines)


def check_all(make, count):
    """`make` returns a script, or a dict of several by their names."""
    wrong, lines = [], 0
    for _ in range(count):
        made = make()
        files = made if isinstance(made, dict) else {"door.py": made}
        with tempfile.TemporaryDirectory(dir=".") as folder:
            for name, source in files.items():
                write(os.path.join(folder, name), PREAMBLE + source + "\n")
            report = calendar_at(".", years=10, folder=folder)
        try:
            lines += compare(files, report)
        except AssertionError as error:
            wrong.append("".join(f"# {name}\n{source}\n" for name, source in files.items()) + f"\ngives\n{report}\n{error}")
    fail_if_any(wrong, f"of {count} calendars differ from the real runs")
    assert lines > count / 2, f"the calendars only have {lines} lines"
