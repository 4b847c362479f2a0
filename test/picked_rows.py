#!/usr/bin/env python3
"""Makes up tables whose row unknown data picks, and ways to pick it and to use it.

The calendar has to have just the changes of the scripts in which each row is written out by itself, all
of them possible. Where branches pick, it has to have their days."""
import json
from datetime import date, timedelta

from command import calendar_at, fail_if_any, rng, write

PREAMBLE = "import json, scanner; from datetime import date, datetime, timedelta; today = date.today()\n"


def day():
    return date(2026, 1, 1) + timedelta(days=rng.randrange(2500))


def holidays():
    return [str(date(year, 12, rng.randint(1, 31))) for year in range(2025, rng.randint(2027, 2032))]


# Each makes a row, and has lines that use it.
KINDS = [
    (lambda: str(day()), [
        "if today > date.fromisoformat(row): pass", "if str(today) <= row: pass",
        "if datetime.now() >= datetime.strptime(row, '%Y-%m-%d'): pass",
        "if (date.fromisoformat(row) - today).days < 14: pass", "if today.weekday() > 4 and str(today) < row: pass",
    ]),
    (lambda: {"from": str(start := day()), "to": str(start + timedelta(days=rng.randrange(600)))}, [
        "if row['from'] <= str(today) <= row['to']: pass", "if str(today) >= row['from'] and str(today) <= row['to']: pass",
    ]),
    (holidays, [
        "if str(today) in row: pass", "if any(each == str(today) for each in row): pass",
        "if str(today) in row + [f'{today.year}-01-01']: pass",
        "for n in range(3):\n    if str(today + timedelta(days=n)) in row: pass",
    ]),
    (lambda: {str(year): 1 for year in range(2025, rng.randint(2026, 2032))}, ["row[str(today.year)]", "row.get(str(today.year))"]),
    (lambda: rng.randrange(900), ["if today > date(2028, 1, 1) + timedelta(days=row): pass", "{year: 1 for year in range(2020, 2031)}[(today + timedelta(days=row)).year]"]),
]

PICKS = [
    "row = T[scanner.card()]", "card = scanner.card()\nrow = T.get(card)", "row = list(T.values())[scanner.slot]",
    "row = {'shop': T, 'van': {}}[scanner.place][scanner.card()]", "row = {(key, 1): T[key] for key in T}[scanner.card(), 1]",
    "row = next(each for key, each in T.items() if key == scanner.card())",
    "row = [each for key, each in T.items() if key == scanner.card()][0]",
    "def find(card):\n    for key, each in T.items():\n        if key == card: return each\nrow = find(scanner.card())",
    "class Card:\n    def __init__(self, row): self.row = row\nrow = {key: Card(T[key]) for key in T}[scanner.card()].row",
]


def changes(folder, *scripts):
    """Each script is given in two parts, and the lines are those of the second."""
    for number, (start, use) in enumerate(scripts):
        write(f"{folder}/door{number}.py", PREAMBLE + start + "\n" * (10 - start.count("\n")) + use + "\n")
    report = calendar_at(folder, start="2027-01-09", years=8, data=True)
    return [(line.when, line.number, line.is_possible, line.what, line.quote) for line in report.dated()], report


wrong = []
for number in range(70):
    make_row, uses = rng.choice(KINDS)
    use, rows = rng.choice(uses), [make_row() for _ in range(rng.choice([2, 3, 4, 4, 5, 70 if number % 5 == 0 else 3]))]
    table = {f"c{at}": row for at, row in enumerate(rows)}
    write(f"picked{number}/cards.json", json.dumps(table))
    by_branch = len(rows) < 6 and any(row != rows[0] for row in rows) and rng.random() < 0.2
    if by_branch:
        start = "".join(f"{'elif' if at else 'if'} scanner.has({at}): row = {row!r}\n" for at, row in enumerate(rows[1:])) + f"else: row = {rows[0]!r}"
    else:
        start = rng.choice([f"T = {table}", "T = json.load(open('cards.json'))"]) + "\n" + rng.choice(PICKS)
    found, report = changes(f"picked{number}", (start, use))
    alone, _ = changes(f"alone{number}", *((f"row = {row!r}", use) for row in rows))
    wanted = {(when, line, True, what, quote) for when, line, _, what, quote in alone}
    is_right = {each[:3] for each in found} >= {each[:3] for each in wanted} if by_branch else sorted(found) == sorted(wanted)
    if not is_right or "No date" in report.text:
        wrong.append(f"{start}\n{use}\nwith {table} gives\n{report}and not\n" + "".join(f"  {each}\n" for each in sorted(wanted)))
fail_if_any(wrong, "of 70 calendars differ from those of their rows")
