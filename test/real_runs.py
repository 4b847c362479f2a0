#!/usr/bin/env python3
"""Makes up whole scripts, runs them for eight years under a false clock, and compares the calendar.

A script is some rules, nested in branches and functions, and a way to run them again and again. It's
run once for each value of its unknown data. The run shows on which days each rule is reached."""
import re
from dataclasses import dataclass
from datetime import date, timedelta
from functools import cache
from textwrap import indent

from command import calendar_of, fail_if_any, rng
from false_clock import World

START, END = date(2027, 1, 8), date(2033, 1, 8)
DAYS = [date(2026, 7, 1) + timedelta(days=n) for n in range(3000)]  # All written dates are before 2032.
PREAMBLE = "import shop, time\nfrom datetime import date, datetime, timedelta\n"

CLOCKS = ["date.today()", "datetime.now().date()", "date(*time.localtime()[:3])"]
EVERY_DAY = [
    "day = NOW\nJOB",
    "while True:\n    day = NOW\n    JOB\n    time.sleep(60)",
    "def tick():\n    day = NOW\n    JOB\nshop.every_day(tick)",
]
# These do their job on a later day than the first.
WAITING = [
    "LAST = NOW\nwhile True:\n    day = NOW\n    if WAIT:\n        LAST = day\n        JOB\n    time.sleep(60)",
    "LAST = NOW\nwhile True:\n    time.sleep(60)\n    day = NOW\n    if not WAIT: continue\n    LAST = day\n    JOB",
    "LAST = NOW\ndef tick():\n    global last\n    day = NOW\n    if WAIT:\n        LAST = day\n        JOB\nshop.every_day(tick)",
    "LAST = NOW\nfor turn in range(2):\n    day = NOW\n    if day > LAST:\n        JOB\n    time.sleep(86400)",
    "last = time.time()\nwhile True:\n    day = NOW\n    if time.time() - last > 60:\n        last = time.time()\n        JOB\n    time.sleep(60)",
    "is_up = False\ndef tick():\n    global is_up\n    day = NOW\n    if is_up:\n        JOB\n    is_up = True\n    shop.after(60, tick)\ntick()\nshop.run()",
    "a = b = c = False\nwhile True:\n    day = NOW\n    if c:\n        JOB\n    c = b\n    if a: b = True\n    a = True\n    time.sleep(60)",
]
WAITS = ["day != LAST", "(day - LAST).days >= 7", "day.month != LAST.month", "day >= LAST + timedelta(days=2)"]
KEEPERS = [
    ("last", ""), ("door.day", "class Door: pass\ndoor = Door()\n"),
    ("state['day']", "state = {}\n"), ("state['day']", "state = shop.load()\n"),
]


@dataclass
class Rule:
    source: str  # It has a line to itself.
    truth: str  # What it comes to on a day. For a table, that's whether the day is in it.
    raises: bool = False
    is_under_unknown: bool = False


class Script:
    def __init__(self):
        self.rules, self.tables, self.functions = [], [], []
        self.has_unknown = rng.random() < 0.5
        self.driver = rng.choice(rng.choice([EVERY_DAY, WAITING]))
        last, keeper = rng.choice(KEEPERS)
        job = self.block(3, False)
        main = re.sub(r"^( *)JOB", lambda found: indent(job, found[1]), self.driver, flags=re.M)
        main = main.replace("WAIT", f"({rng.choice(WAITS)})").replace("LAST", last).replace("NOW", rng.choice(CLOCKS))
        self.constants = PREAMBLE + "".join(self.tables)
        self.marked = self.constants + "".join(self.functions) + keeper + main + "\n"

    def text(self, write):
        return re.sub(r"RULE(\d+)", lambda found: write(int(found[1]), self.rules[int(found[1])].source), self.marked)

    def line_of(self, number):
        return self.marked[:re.search(rf"RULE{number}\b", self.marked).start()].count("\n") + 1

    def constant(self, value):
        self.tables.append(f"T{len(self.tables)} = {value}\n".replace("datetime.", ""))
        return f"T{len(self.tables) - 1}"

    def add(self, rule):
        self.rules.append(rule)
        return f"RULE{len(self.rules) - 1}"

    def condition(self):
        d, op = some_date(), rng.choice(["<", "<=", ">", ">="])
        plain = rng.choice([
            f"day {op} {self.constant(repr(d))}", f"day.year {op} {d.year}", f"str(day) {op} '{d}'",
            f"{self.constant(repr(d))} <= day < {self.constant(repr(d + timedelta(days=rng.choice([9, 400]))))}",
            f"day.weekday() >= 5 and day.year {op} {d.year}", "day.weekday() >= 5", "day.month != 8",
        ])
        if not self.has_unknown or rng.random() < 0.6:
            return plain
        picked = self.constant(f"{d!r} if shop.flag else {some_date()!r}")
        return rng.choice([f"{plain} and shop.is_open()", f"shop.flag or {plain}", f"day {op} {picked}", "day > shop.last_day"])

    def table(self, is_under_unknown):
        """Returns a statement that looks the day up."""
        years, days = range(2026, rng.randint(2028, 2031)), sorted(some_date() for _ in range(3))
        rates, listed = self.constant(dict.fromkeys(years, 1)), self.constant(days)
        if self.has_unknown and rng.random() < 0.3:
            rates = self.constant(f"{rates} if shop.flag else {dict.fromkeys(range(2026, 2032), 2)}")
        periods, hours = self.constant([(d, d + timedelta(days=20)) for d in days]), self.constant([8] * len(years))
        statement, source, truth = rng.choice([
            ("rate = @", f"{rates}[day.year]", f"day.year in {rates}"),
            ("try: rate = @\nexcept KeyError: rate = 0", f"{rates}[day.year]", f"day.year in {rates}"),
            ("try: hour = @\nexcept IndexError: hour = 0", f"{hours}[day.year - 2026]", f"day.year <= {years[-1]}"),
            ("rate = @", f"{rates}.get(day.year)", f"day.year in {rates}"),
            ("if @: pass", f"day in {listed}", f"day in {listed}"),
            (f"for each in {listed}:\n    if @: pass", "each == day", f"day in {listed}"),
            (f"for a, b in {periods}:\n    if @: pass", "a <= day <= b", f"any(a <= day <= b for a, b in {periods})"),
        ])
        return statement.replace("@", self.add(Rule(source, truth, source.endswith("]"), is_under_unknown)))

    def block(self, depth, is_under_unknown):
        return "\n".join(self.statement(depth, is_under_unknown) for _ in range(rng.randint(1, 2)))

    def statement(self, depth, is_under_unknown):
        kind = rng.choice(["table", "if", "if", "else", "function", "method", "return", "unknown"][:8 if depth else 2])
        if kind == "table":
            return self.table(is_under_unknown)
        if kind == "unknown" and self.has_unknown:
            return "if shop.is_open():\n" + indent(self.block(depth - 1, True), "    ")
        if kind in ("function", "method", "return"):
            exit = f"if {self.test(False)[0]}: return\n" if kind == "return" else ""
            body = exit + self.block(depth - 1, False)
            name = f"F{len(self.functions)}"
            if kind == "method":
                start = "    def __init__(self, day): self.today = day\n    def check(self):\n        day = self.today"
                self.functions.append(f"class {name}:\n{start}\n{indent(body, ' ' * 8)}\n")
                return f"{name}(day).check()"
            self.functions.append(f"def {name}(day):\n{indent(body, '    ')}\n")
            return f"{name}(day)"
        test, is_unknown = self.test(is_under_unknown)
        body = indent(self.block(depth - 1, is_under_unknown or is_unknown) if depth else "pass", "    ")
        return f"if {test}: pass\nelse:\n{body}" if kind == "else" else f"if {test}:\n{body}"

    def test(self, is_under_unknown):
        source = self.condition()
        return self.add(Rule(source, source, is_under_unknown=is_under_unknown)), self.is_unknown(source)

    def is_unknown(self, source):
        return "shop" in source + "".join(self.tables[int(n)] for n in re.findall(r"\bT(\d+)", source))

    @cache
    def truths(self, source):
        """Returns what an expression comes to on each day, for each value of the unknown data."""
        found = []
        for flag in (False, True):
            namespace = World(DAYS, flag).namespace()
            exec(self.constants, namespace)
            rule = eval(f"lambda day: {source}", namespace)
            found.append([bool(rule(day)) for day in DAYS])
        return found

    def reached(self, flag):
        """Runs the script, and returns the days on which it gets to each rule."""
        world, days = World(DAYS, flag), [set() for _ in self.rules]
        source = self.text(lambda number, source: f"(visit({number}) or {source})")
        world.run(source, visit=lambda number: days[number].add(world.at))
        return days


def some_date():
    if rng.random() < 0.3:
        return date(rng.choice([2028, 2029]), 3, 1) + timedelta(days=rng.randint(-2, 1))
    return START + timedelta(days=rng.randint(0, 1350))


def check_line(script, rule, reached, line):
    """What a dated line says has to be so."""
    at, words, is_possible = DAYS.index(line.day), line.what, line.is_possible
    truths = script.truths(rule.truth if line.quote == rule.source else line.quote)
    changing = [truth for truth in truths if truth[at] != truth[at - 1]]
    assert changing, "it doesn't differ from the day before (rule 1)"
    assert all(truth[7:] != truth[:-7] for truth in changing), "it's a weekly rule (rule 2)"
    is_gain = bool(re.search("becomes? true|table begins", words))
    assert all(truth[at] == is_gain for truth in changing), "it goes the other way"
    if re.search("for good|runs out", words):
        assert all(len(set(truth[at:])) == 1 for truth in changing), "it isn't for good"
    assert ("raises" in words) == (rule.raises and not is_gain), "it's wrong about an exception"
    assert is_possible or (len(changing) == 2 and not rule.is_under_unknown), "it isn't certain (rule 4)"

    # The calendar doesn't know on which days a wait ends, or that an exception ends the script.
    if script.driver in EVERY_DAY and not script.has_unknown:
        assert not is_possible, "nothing in it is unknown"
        is_stopped = re.search(r"^ *rate = T\d+\[", script.text(lambda _, source: source), re.M)
        assert is_stopped or max(reached[0], default=-1) >= at, "the script never gets to it again"


def check(script, report):
    """Returns how many changes the runs showed, all of which have to be listed."""
    runs, shown = [script.reached(flag) for flag in (False, True)], 0
    for number, rule in enumerate(script.rules):
        reached, dates = [run[number] for run in runs], report.whens(script.line_of(number))
        for line in report.dated(number=script.line_of(number)):
            try:
                check_line(script, rule, reached, line)
            except AssertionError as error:
                raise AssertionError(f"{line.text}: {error}") from None

        for truth, days in zip(script.truths(rule.truth), reached):
            last = max((at for at in range(1, len(DAYS)) if truth[at] != truth[at - 1]), default=0)
            if START <= DAYS[last] < END and days and max(days) >= last and (min(days) < last or rule.raises):
                shown += 1
                expected = "" if "last_day" in rule.source else str(DAYS[last])
                assert expected in dates, f"line {script.line_of(number)} changes on {DAYS[last]}, but isn't listed (rule 3)"
    return shown


wrong, changes = [], 0
for _ in range(120):
    script = Script()
    text = script.text(lambda _, source: source)
    report = calendar_of(text, start=START, years=6)
    try:
        changes += check(script, report)
    except AssertionError as error:
        wrong.append(f"{text}\ngives\n{report}\n{error}")
fail_if_any(wrong, "scripts don't do what their calendars say")
assert changes > 400, f"the runs only showed {changes} changes"
print(f"{changes} changes")
