#!/usr/bin/env python3
"""Makes up scripts with an option that has a default, and really runs them with and without it."""
from command import rng
from worlds import check_all, some_years

PARSERS = [
    "p = argparse.ArgumentParser()\np.ADD",
    "p = argparse.ArgumentParser()\np.add_argument_group('dates').ADD",
    "p = argparse.ArgumentParser()\ngroup = p.add_mutually_exclusive_group()\ngroup.ADD",
    "base = argparse.ArgumentParser(add_help=False)\nbase.ADD\np = argparse.ArgumentParser(parents=[base])",
    "def build():\n    made = argparse.ArgumentParser()\n    made.ADD\n    return made\np = build()",
    "def fill(parser): parser.ADD\np = argparse.ArgumentParser()\nfill(p)",
    "class Parser(argparse.ArgumentParser): pass\np = Parser()\np.ADD",
    "p = argparse.ArgumentParser()\np.ADD\nother = argparse.ArgumentParser()\nother.add_argument('--last-year', default=2030)",
]
OPTIONS = [
    ("add_argument('--last-year', type=TYPE, default=VALUE)", "last_year"),
    ("add_argument('-y', '--last-year', '--year', default=VALUE, type=TYPE)", "last_year"),
    ("add_argument('--last-year', dest='end', **dict(type=TYPE, default=VALUE))", "end"),
    ("add_argument('--last-year', type=TYPE, default=1999); p.set_defaults(last_year=VALUE)", "last_year"),
]
READINGS = [
    "end = p.parse_args(shop.argv).NAME",
    "args, _ = p.parse_known_args(shop.argv)\nend = args.NAME",
    "args = p.parse_args(shop.argv)\nshop.later(args.__repr__)\nend = vars(args)['NAME']",
    "def main(NAME): return NAME\nend = main(**vars(p.parse_args(shop.argv)))",
    "class Settings: pass\nS = Settings()\np.parse_args(shop.argv, namespace=S)\nend = S.NAME",
]
COMMAND = """p = argparse.ArgumentParser()
commands = p.add_subparsers()
sell, close = commands.add_parser('sell'), commands.add_parser('close')
sell.ADD
sell.set_defaults(run=lambda args: args.NAME)
args = p.parse_args(['sell', *shop.argv])
end = args.run(args)"""


def script():
    year, other, third = some_years(3)
    value, uses = rng.choice([
        (year, [
            "shop.see(today.year >= end)",
            # With another value than the default, the script gets to a change that it otherwise wouldn't.
            f"if today.year < end:\n    shop.see(today.year >= {other})",
            f"shop.see(today.year < end and today.year >= {other})",
            f"shop.see(today.year >= end or today.year >= {other})",
            f"shop.see(today.year >= {{{year}: {other}, 9999: {third}}}[end])",
        ]),
        ("today.year", [
            f"shop.see(end >= {year})",
            f"shop.see(end in range(2020, {year}))",
            f"if end > {year}:\n    shop.see(today.year >= {other})",
        ]),
        (0, [f"shop.see((end or today.year) >= {year})"]),
    ])
    # Only a default that's text goes through the type.
    convert, default = rng.choice([
        ("int", f"{value}"), ("int", f"str({value})"),
        ("lambda text: int(text) + 1", f"{value}"), ("lambda text: int(text) + 1", f"str({value} - 1)"),
    ])
    if "[end]" in (use := rng.choice(uses)):
        convert, default = "int", f"{value}"
    option, name = rng.choice(OPTIONS)
    if "set_defaults" in option:
        setup = f"{PARSERS[0]}\n{rng.choice(READINGS)}"
    else:
        setup = COMMAND if rng.random() < 0.15 else f"{rng.choice(PARSERS)}\n{rng.choice(READINGS)}"
    option = option.replace("TYPE", convert).replace("VALUE", default)
    return f"import argparse\n{setup.replace('ADD', option).replace('NAME', name)}\n{use}"


check_all(script, 120)
