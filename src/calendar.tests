import ./report { findings }

test "a joined condition is dated as a whole" {
  expect findings("a = today.year > 2028 or (today.year == 2028 and today.month >= 6)") == [
    "2028-06-01 becomes true for good: today.year > 2028 or (today.year == 2028 and today.month >= 6)",
  ]
  expect findings("late = today.year > 2035; a = not (today.year > 2028 or late)")
    == ["2029-01-01 becomes false for good: not (today.year > 2028 or late)"]
}

test "a weekend rule is a rhythm, however it's written" {
  rule = each(
    "today.weekday() >= 5",
    "today.isoweekday() == 6 or today.isoweekday() == 7",
    "(today - date(2020, 1, 4)).days % 7 < 2",
    "today.toordinal() % 7 == 0",
    "today.strftime('%a') == 'Sun'",
    "today.weekday() >= 5 or (today.weekday() == 5 and today.year < 2030)",
  )
  expect findings("closed = {rule}") == ["weekly {rule}"]
}

test "a rhythm that ends or starts is a change" {
  expect findings("a = today.weekday() >= 5 and today.year < 2030")
    == ["2029-12-31 becomes false for good: today.weekday() >= 5 and today.year < 2030"]
  expect findings("a = today.weekday() >= 5 and today.year >= 2030") == [
    "2030-01-05 becomes true through 2030-01-06, and again later: today.weekday() >= 5 and today.year >= 2030",
  ]
}

test "a change from one rhythm to another is listed by the part that causes it" {
  expect findings("a = today.weekday() == 6 or (today.weekday() == 5 and today.year < 2030)")
    == ["2029-12-30 becomes false for good: today.weekday() == 5 and today.year < 2030"]
}

test "opening hours that change are a change, though the shop opens on every day" {
  expect findings("now = datetime.now(); a = now.hour < 20 or (now.year >= 2030 and now.hour < 22)")
    == ["2030-01-01 becomes true for part of the day for good: now.year >= 2030 and now.hour < 22"]
  source = """
    hour = datetime.now().hour
    a = (today.year < 2030 and 6 <= hour < 20) or (today.year >= 2030 and 7 <= hour < 22)
    """
  expect findings(source) == [
    "2030-01-01 becomes false for good: today.year < 2030 and 6 <= hour < 20",
    "2030-01-01 becomes true for part of the day for good: today.year >= 2030 and 7 <= hour < 22",
  ]
}

test "each of two periods has a start and an end" {
  source = "a = date(2028, 1, 1) <= today < date(2028, 2, 1) or date(2028, 5, 1) <= today < date(2028, 6, 1)"
  expect findings(source).map(line => line.first_bytes(10))
    == ["2028-01-01", "2028-02-01", "2028-05-01", "2028-06-01"]
}

test "a condition that also depends on unknown data is possible" {
  expect findings("a = today.year > 2029 and card.ok")
    == ["2030-01-01 possible: may become true for good: today.year > 2029 and card.ok"]
  expect findings("a = forced() or today.year < 2030")
    == ["2030-01-01 possible: may become false for good: forced() or today.year < 2030"]
  expect findings("a = today.weekday() >= 5 and card.ok")
    == ["weekly possible: today.weekday() >= 5 and card.ok"]
}

test "a change isn't lost among unknown data" {
  expect findings("a = (b and today.year > 2029) or c")
    == ["2030-01-01 possible: may become true for good: b and today.year > 2029"]
  expect findings("day = chosen or today; a = day.year > 2029")
    == ["2030-01-01 possible: becomes true for good: day.year > 2029"]
}

test "a condition that a constant settles has no changes" {
  expect findings("TRIAL = False; a = TRIAL and today.year > 2029; b = today.year > 2029 and TRIAL")
    .is_empty()
}

test "a weekend rule with opening hours is a rhythm, if a dated part changes none of them" {
  rule = "(day >= 5 and hour < 14) or (now.year >= 2030 and day == 6 and hour < 12)"
  expect findings("now = datetime.now(); day, hour = now.weekday(), now.hour\nif {rule}: pass")
    == ["weekly {rule}"]
}

test "weekend hours that change from a Tuesday are listed" {
  rule = "now.weekday() >= 5 and (now.hour < 14 or (now.year >= 2030 and now.hour < 16))"
  expect findings("now = datetime.now()\nif {rule}: pass")
    == ["2030-01-01 becomes true for part of the day for good: now.year >= 2030 and now.hour < 16"]
}

test "hours that change by less than an hour are listed" {
  later = "now.year >= 2030 and now.time() < time(20, 45)"
  expect findings(
    "from datetime import time; now = datetime.now()\nif now.time() < time(20, 15) or ({later}): pass"
  ) == ["2030-01-01 becomes true for part of the day for good: {later}"]
}
