import ../report { findings }

test "a thread, a timer and a partial hand on their arguments" {
  source = """
    import functools, threading
    RATES = \{2027: 7, 2028: 9}
    def job(now):
        print(RATES[now.year])
    def warn(day):
        if day > date(2032, 2, 29):
            print("old lock")
    def check(end, day):
        if day < end:
            print("insured")
    threading.Thread(target=job, args=(datetime.now(),)).start()
    threading.Timer(5, warn, kwargs=\{"day": date.today()}).start()
    insured = functools.partial(check, date(2030, 7, 1))
    insured(date.today())
    """
  expect findings(source) == [
    "2029-01-01 table runs out, and raises KeyError: RATES[now.year]",
    "2030-07-01 becomes false for good: day < end",
    "2032-03-01 becomes true for good: day > date(2032, 2, 29)",
  ]
}

const jobs = """
  import asyncio, functools, threading
  from concurrent.futures import ThreadPoolExecutor
  from functools import partial as bound
  from threading import *
  def job(now, end, last=2031):
    if now > end: pass
    if now.year > last: pass
  class Till:
    def job(self, now, end, last=2031): return now > end or now.year == last

  """

// Each of these calls F with NOW and END.
fn each_handoff() -> Text {
  each(
    "threading.Thread(target=F, args=(NOW, END), daemon=True).start()",
    "t = Thread(None, F, 'job', [NOW], \{'end': END}); t.daemon = True; t.start(); t.join()",
    "[t.start() for t in [Thread(**\{'target': F, 'args': (NOW, END)})]]",
    "supervise(Thread(target=F, kwargs=dict(now=NOW, end=END)))",
    "threading.Timer(delay(), F, (NOW, END)).start()",
    "Timer(interval=5, function=F, args=[NOW], kwargs=\{'end': END}).start()",
    "functools.partial(F, NOW)(END)",
    "bound(bound(F, end=datetime(2040, 1, 1)), NOW)(end=END)",
    "Thread(target=bound(F, NOW, END)).start()",
    "button.when_pressed = bound(F, NOW, end=END, last=2031)",
    "asyncio.run(asyncio.to_thread(F, NOW, end=END))",
    "with ThreadPoolExecutor() as pool: pool.submit(F, *[NOW], end=END)",
  )
}

fn job_findings(place: Str, call: Str, function: Str) -> List<Text> {
  filled = call.replace("NOW", "datetime.now()").replace("END", "datetime(2030, 7, 1)")
  findings(jobs + place + filled.replace("F", function))
}

test "a call that's handed on gets the calendar of the plain call" {
  set_time_limit(120s)
  (place, function) =
    each(("", "job"), ("while True:\n  ", "Till().job"), ("def on_swipe(card):\n  ", "job"))
  plain = job_findings(place, "F(NOW, END)", function)
  expect plain[0].starts_with("2030-07-01 becomes true for good")
  expect job_findings(place, each_handoff(), function) == plain
}

test "a partial gives its function's result" {
  source = """
    from functools import partial
    now, in_2030 = partial(datetime.now, tz=zone), partial(date, 2030)
    if now().date() >= in_2030(7, day=1): pass
    """
  expect findings(source) == ["2030-07-01 becomes true for good: now().date() >= in_2030(7, day=1)"]
}

test "a partial that nothing is seen to call is a callback" {
  source = """
    from functools import partial
    armed = False
    def on_swipe(end, card):
      global armed
      armed = today > end or today > card.last
      reader.on_swipe = partial(on_swipe, end)
    reader.on_swipe = partial(on_swipe, date(2028, 2, 28))
    if armed and today.year > 2029: pass
    """
  expect findings(source) == [
    "2028-02-29 possible: becomes true for good: today > end or today > card.last",
    "2030-01-01 possible: may become true for good: armed and today.year > 2029",
    "possible: today > card.last",
  ]
}

test "a function that's called is a callback too, if unknown code is given it" {
  source = """
    def check(is_trial=False):
      if is_trial: return
      if date.today().year > 2029: pass
    check(True)
    every_day(check)
    """
  expect findings(source) == ["2030-01-01 becomes true for good: date.today().year > 2029"]
}

test "each closure and each object's method that unknown code is given is followed" {
  (definition, job) = each(
    (
      "class Permit:\n def __init__(s, last): s.last = last\n def check(s): return today.year > s.last",
      "Permit(year).check",
    ),
    ("def checker(last): return lambda: today.year > last", "checker(year)"),
  )
  source = "{definition}\nfor year in (2029, 2030): every_day({job})"
  expect findings(source).map(line => line.first_bytes(10)) == ["2030-01-01", "2031-01-01"]
}

test "the clock that unknown code is given for a function isn't lost" {
  call = each(
    "pool.map(check, [today])",
    "loop.run_in_executor(None, check, today)",
    "Process(target=check, args=(today,))",
  )
  expect findings("def check(day): return day.year > 2029\n{call}") == ["possible: day.year > 2029"]
}
