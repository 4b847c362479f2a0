import ../report { findings }

test "a main loop's timeouts on plain variables aren't listed" {
  source = """
    import time, lock
    last = time.time()
    opened = None
    last_day = None
    while True:
        if time.time() - last > 60:
            lock.heartbeat()
            last = time.time()
        now = datetime.now()
        if lock.is_open():
            if opened is None:
                opened = now
            elif now - opened > timedelta(minutes=5):
                lock.alarm()
        else:
            opened = None
        today = date.today()
        if today != last_day:
            lock.report()
            last_day = today
        time.sleep(1)
    """
  expect findings(source).is_empty()
}

test "a written deadline that a loop renews has just its dated line" {
  source = """
    import lock
    service = datetime(2029, 3, 1)
    while True:
        now = datetime.now()
        if now >= service:
            lock.call_engineer()
            service = now + timedelta(days=365)
    """
  expect findings(source) == ["2029-03-01 becomes true for good: now >= service"]
}

test "a timeout that may count from unknown data has no date" {
  source = """
    import time, lock
    synced = float(open("synced.txt").read())
    beat = 0
    while True:
        now = time.time()
        if now - beat >= 60:
            lock.heartbeat()
            beat = now
        if now - synced > 3600:
            lock.sync()
            synced = now
    """
  expect findings(source) == ["possible: now - synced > 3600"]
}
