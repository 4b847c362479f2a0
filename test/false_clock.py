"""Really runs a script, day after day, under a false clock. This is a helper of real_runs.py."""
import builtins
import datetime
import time
from types import SimpleNamespace


class OutOfDays(BaseException):
    pass


class World:
    """The clock, which is always at noon, and the module `shop`, which is the unknown data."""

    def __init__(self, days, flag):
        self.days, self.at, self.waiting = days, 0, []
        world = self

        class Date(datetime.date):
            today = staticmethod(lambda: world.days[world.at])

        class DateTime(datetime.datetime):
            now = staticmethod(lambda: datetime.datetime.combine(Date.today(), datetime.time(12)))

        def stamp():
            return (Date.today() - datetime.date(1970, 1, 1)).days * 86400 + 43200

        self.modules = {
            "datetime": SimpleNamespace(date=Date, datetime=DateTime, timedelta=datetime.timedelta),
            "time": SimpleNamespace(
                time=stamp, time_ns=lambda: stamp() * 10**9, localtime=lambda: time.gmtime(stamp()),
                strftime=lambda pattern: Date.today().strftime(pattern), sleep=self.sleep,
            ),
            "shop": SimpleNamespace(
                flag=flag, is_open=lambda: flag, load=dict, last_day=days[len(days) // 2],
                after=lambda _, job: self.waiting.append(job), run=self.run_jobs, every_day=self.repeat,
            ),
        }

    def sleep(self, _=None):
        """However short a wait is, it lasts until the next day."""
        if self.at == len(self.days) - 1:
            raise OutOfDays
        self.at += 1

    def run_jobs(self):
        while self.waiting:
            self.sleep()
            self.waiting.pop()()

    def repeat(self, job):
        while True:
            job()
            self.sleep()

    def namespace(self, **names):
        return {"__builtins__": vars(builtins) | {"__import__": lambda name, *_: self.modules[name]}, "__name__": "__main__"} | names

    def run(self, source, **names):
        """A script that ends, or stops at a missing entry, is started again on the next day."""
        code, namespace = compile(source, "door.py", "exec"), self.namespace(**names)
        try:
            while True:
                try:
                    exec(code, dict(namespace))
                except LookupError:
                    self.waiting.clear()
                self.sleep()
        except OutOfDays:
            pass
