import ./report { findings }

test "a date that's compared with unknown data is possible, with no day" {
  condition = each(
    "today > settings.last_day",
    "(today - installed()).days > 30",
    "today in load_holidays()",
    "rates[today.year]",
    "calendar_service.is_open(today)",
    "today > date(2028, 1, 1) + timedelta(days=grace)",
  )
  expect findings("if {condition}: pass") == ["possible: {condition}"]
}

test "a table that's only filled while the script runs is unknown" {
  expect findings("T = set()\ndef refresh(): T.update(fetch())\nif today in T: pass")
    == ["possible: today in T"]
}

test "a rhythm or a timeout with unknown data isn't an expiry" {
  condition = each(
    "today.weekday() in settings.closed_days",
    "today.strftime('%a') == settings.closed_day",
    "datetime.now().hour >= settings.closing_hour",
    "datetime.now() - started > timedelta(seconds=settings.timeout)",
    "post(stamp=today).ok",
  )
  expect findings("started = datetime.now()\nif {condition}: pass").is_empty()
}
