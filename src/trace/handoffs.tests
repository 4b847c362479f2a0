import ../report { findings }

test "a thread, a timer and a partial hand on their arguments" {
  source = """
    import functools, threading
    RATES = \{2027: 7, 2028: 9}
    def job(now):
        print(RATES[now.year])
    def warn(day):
        if day > date(2032, 2, 29):
            print("old lock")
    def check(end, day):
        if day < end:
            print("insured")
    threading.Thread(target=job, args=(datetime.now(),)).start()
    threading.Timer(5, warn, kwargs=\{"day": date.today()}).start()
    insured = functools.partial(check, date(2030, 7, 1))
    insured(date.today())
    """
  expect findings(source) == [
    "2029-01-01 table runs out, and raises KeyError: RATES[now.year]",
    "2030-07-01 becomes false for good: day < end",
    "2032-03-01 becomes true for good: day > date(2032, 2, 29)",
  ]
}
