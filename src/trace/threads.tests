import ../report { findings }

const imports = "import asyncio\nfrom threading import Thread, Timer\n"

test "the time comes back from a job" {
  getting = each(
    "t = await asyncio.to_thread(datetime.now)",
    "t = pool.submit(keep, datetime.now()).result()",
    "Thread(target=keep, args=[datetime.now()]).start(); t = log[0]",
  )
  source = "log = []\ndef keep(now): log.append(now); return now\nasync def main():\n  {getting}\n"
  expect findings(imports + source + "  return t.year > 2029\nasyncio.run(main())")
    == ["2030-01-01 becomes true for good: t.year > 2029"]
}

test "a job that ends the main loop doesn't hide it" {
  flag = each("running", "state['running']")
  source = """
    running, state = True, \{"running": True}
    def stop(now):
      global running
      {flag}, state["stopped"] = False, now
    Timer(3600, stop, [datetime.now()]).start()
    while {flag}:
      if today.year > 2029: pass
    """
  expect findings(imports + source) == ["2030-01-01 becomes true for good: today.year > 2029"]
}

test "a job sees what the script does later, unless it's waited for" {
  source = """
    armed = False
    def watch(last):
      if armed and today > last: pass
    thread = Thread(target=watch, args=(date(2028, 2, 28),))
    thread.start()
    WAIT
    armed = keypad.read()
    """
  expect findings(imports + source.replace("WAIT", "pass"))
    == ["2028-02-29 possible: may become true for good: armed and today > last"]
  expect findings(imports + source.replace("WAIT", "thread.join()")).is_empty()
}

test "a job's own changes count once" {
  source = """
    last = date(2028, 2, 28)
    def renew(day):
      global last
      if day > last: pass
      last += timedelta(days=365)
    Thread(target=renew, args=(today,)).start()
    """
  expect findings(imports + source) == ["2028-02-29 becomes true for good: day > last"]
}

test "a timer that sets itself again is followed" {
  source = """
    def tick(now=None):
      if now and now.year > 2029: pass
      Timer(60, tick, (datetime.now(),)).start()
    tick()
    """
  expect findings(imports + source) == ["2030-01-01 becomes true for good: now and now.year > 2029"]
}

test "a setting among a thread's arguments doesn't make the others possible" {
  handed = each("args=(PORT, LAST)", "kwargs=\{'port': PORT, 'last': LAST}")
  source = """
    PORT = settings.get("port", 80)
    LAST = date(2028, 2, 28)
    def serve(port, last): return today > last
    Thread(target=serve, {handed}).start()
    """
  expect findings(imports + source) == ["2028-02-29 becomes true for good: today > last"]
}

test "a job isn't reached on the days when it isn't started" {
  source = """
    thread = Thread(target=lambda day: day.year > 2029, args=(today,))
    if today.year < 2028: thread.start()
    """
  expect findings(imports + source) == ["2028-01-01 becomes false for good: today.year < 2028"]
}

test "a try around a thread's start doesn't catch its job's error" {
  source = """
    RATES = \{2027: 7, 2028: 9, 2029: 9}
    def report(today):
        print(RATES[today.year])
    try:
        Thread(target=report, args=(date.today(),)).start()
    except KeyError:
        print("no rate")
    """
  expect findings(imports + source)
    == ["2030-01-01 table runs out, and raises KeyError: RATES[today.year]"]
}
