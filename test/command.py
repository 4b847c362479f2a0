"""Runs the built program, and reads the calendar that it prints. This is a helper.

It only has the plumbing. Each script works out the right answer by itself."""
import os
import random
import re
import subprocess
import sys
from dataclasses import dataclass
from datetime import date

# To draw other cases, give a script another seed as its argument.
rng = random.Random(int(sys.argv[1]) if len(sys.argv) > 1 else 1)

LINE = re.compile(r"  (?:(\S.*?)  +)??(\S+):(\d+)  (possible: )?(.*)")


@dataclass(frozen=True)
class Line:
    text: str
    section: str  # The title that it's under.
    when: str  # A date, a rhythm such as "weekly", or nothing under "No date".
    path: str
    number: int
    is_possible: bool
    what: str  # Such as "table runs out". A rhythm only has this if it raises.
    quote: str

    @staticmethod
    def parse(text, section):
        when, path, number, possible, rest = LINE.fullmatch(text).groups("")
        what, quote = rest.split(": ", 1) if when[:1].isdigit() or rest.startswith("raises ") else ("", rest)
        return Line(text, section, when, path, int(number), bool(possible), what, quote)

    @property
    def day(self):
        return date.fromisoformat(self.when) if self.when[:1].isdigit() else None

    def surely(self, words):
        """Whether it begins with these words, and isn't just possible."""
        return not self.is_possible and self.what.startswith(words)


class Calendar:
    """It prints as the program's output."""

    def __init__(self, text):
        self.text = text
        sections = [section.splitlines() for section in text.split("\n\n")]
        self.all = [Line.parse(line, title) for title, *lines in sections if title != "Data files" for line in lines]

    def __str__(self):
        return self.text

    def lines(self, path=None, number=None):
        return [line for line in self.all if path in (None, line.path) and number in (None, line.number)]

    def dated(self, path=None, number=None):
        """The changes, and the lines under "Already run out"."""
        return [line for line in self.lines(path, number) if line.day]

    def whens(self, number):
        return [line.when for line in self.lines(number=number)]

    def without_places(self):
        """The text that's left to compare if door.py is written in two ways."""
        return re.sub(r"door.py:\d+", "", self.text.partition("\nData files")[0])


def write(path, text):
    os.makedirs(os.path.dirname(path) or ".", exist_ok=True)
    with open(path, "w", encoding="utf-8") as file:
        file.write(text)


def run(path, start="2027-01-08", years=None, due=None, data=False, folder=".", timeout=None):
    """Runs the program in a folder, and returns how it ended."""
    command = [os.environ["PROGRAM"], "--from", str(start), *["--data"] * data]
    for option, value in [("--years", years), ("--due", due)]:
        if value is not None:
            command += [option, str(value)]
    return subprocess.run([*command, path], cwd=folder, capture_output=True, text=True, timeout=timeout)


def calendar_at(path, **options):
    """The calendar of a script or a folder, which has to be complete. The options are those of `run`."""
    ended = run(path, **options)
    assert ended.returncode == 0, ended
    return Calendar(ended.stdout)


def calendar_of(script, **options):
    """The calendar of this source, as door.py."""
    write("door.py", script)
    return calendar_at("door.py", **options)


def fail_if_any(wrong, summary):
    """Shows the shortest of these messages, and then their number with the summary."""
    if wrong:
        sys.exit(f"{min(wrong, key=len)}\n{len(wrong)} {summary}")
