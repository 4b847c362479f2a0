import ../report { findings }

const until = """
  def until(end):
      def wrap(job):
          def run():
              if date.today() <= end:
                  job(date.today())
          return run
      return wrap

  """

test "a decorator hands over the day, and has a deadline of its own" {
  source = """
    @until(date(2031, 6, 30))
    def discount(today):
        if today.year >= 2030:
            print("half price")
    discount()
    """
  expect findings(until + source) == [
    "2030-01-01 becomes true for good: today.year >= 2030",
    "2031-07-01 becomes false for good: date.today() <= end",
  ]
}

test "one wrapped function calls another with the same wrapper" {
  source = """
    def logged(job):
        def run(*args):
            print("running")
            return job(*args)
        return run
    def check(today):
        if today.year >= 2032:
            print("closed")
    def tick(today):
        check(today)
    check = logged(check)
    tick = logged(tick)
    tick(date.today())
    """
  expect findings(source) == ["2032-01-01 becomes true for good: today.year >= 2032"]
}

test "each decorated function that nothing calls is read through its wrapper" {
  source = """
    @app.route("/sale")
    @until(date(2031, 6, 30))
    def sale(today): return today.year >= 2030
    @until(date(2033, 6, 30))
    def refund(today): return today.year >= 2032
    """
  expect findings(until + source).map(line => line.first_bytes(10))
    == ["2030-01-01", "2031-07-01", "2032-01-01", "2033-07-01"]
}

test "a wrapper loses none of the changes that its function has without it" {
  set_time_limit(120s)
  body = each(
    "for attempt in range(3):\n      try: return job(*args)\n      except OSError: pass",
    "try: return job(*args)\n    except OSError: return []",
    "if args not in cache: cache[args] = job(*args)\n    return cache[args]",
    "if str(args) in cache: return cache[str(args)]\n    return job(*args)",
    "return retry_call(job, *args)",
    "return job(*signature(job).bind(*args).args)",
  )
  use = each(
    "def f(day): return date(2028, 5, 1) <= day < date(2028, 6, 1)\nf(today)",
    "def f(): return [date(2027, 12, 25), date(2028, 12, 25)]\nfor day in f(): day == today",
    "def f(year): return \{2027: 7, 2028: 9}[year]\nf(today.year) > 8",
    "def f(day):\n  global end\n  end = day\nf(date(2030, 1, 1))\ntoday > end",
    "class F:\n  def __init__(self, end): self.end = end\nF(date(2030, 1, 1)).end < today",
  )
  wrap = "def wrap(job):\n  cache = \{}\n  def run(*args):\n    {body}\n  return run\n@wrap\n"
  wrapped = findings(wrap + use).filter(line => line.starts_with("20"))
  expect wrapped.map(line => line.replace("possible: ", "")) == findings(use)
}

test "a decorator may give something else than a wrapper" {
  source = each(
    "def apply(job): return job()\n@apply\ndef end(): return date(2028, 2, 28)",
    "def stamp(cls): cls.end = date(2028, 2, 28); return cls\n@stamp\nclass A: pass\nend = A.end",
    "def cached(job): return lru_cache()(job)\n@cached\ndef f(day): return day\nend = f(date(2028, 2, 28))",
    "J = []\ndef add(job): J.append(job)\n@add\ndef f(): return date(2028, 2, 28)\nend = J[0]()",
  )
  expect findings("{source}\ntoday > end") == ["2028-02-29 becomes true for good: today > end"]
}

test "a function that makes new ones to call isn't followed for ever" {
  source = each(
    "def make():\n  def run(day): make()(day); make()(day)\n  return run\nmake()(today)",
    "def walk(day, then): walk(day, lambda: then()); walk(day, lambda: then())\nwalk(today, print)",
    "def grow(*jobs): grow(grow, *jobs)\ngrow(today)",
  )
  expect findings("{source}\ndef late(day): return day.year > 2029\nlate(today)")
    == ["2030-01-01 becomes true for good: day.year > 2029"]
}
