// A day that's partly open, which is either a part of a rhythm or a switch in the course of a day.
import server/scenarios { CommandResult }
import ./main { run_on }
import ./report { findings }

fn lines_with_now(rule: Str) -> List<Text> {
  findings("now = datetime.now(); day, hour = now.weekday(), now.hour\nif {rule}: pass")
    .map(line => Text(line.cut(':').0))
}

test "a half day between an open day and a closed one ends and begins like any other" {
  usual = each("day < 5", "day < 4")
  expect lines_with_now("{usual} or (day == 5 and hour < 14 and now.year < 2030)")
    == ["2029-12-30 becomes false for good"]
  expect lines_with_now("{usual} or (day == 5 and hour < 14 and now.year >= 2030)")
    == ["2030-01-05 becomes true for part of the day through 2030-01-05, and again later"]
  expect lines_with_now("({usual} or (day == 5 and hour < 14)) and today < date(2029, 12, 30)")
    == ["2029-12-30 becomes false for good"]
  expect lines_with_now("{usual} or (today == date(2027, 12, 18) and hour < 14)") == [
    "2027-12-18 becomes true for part of the day through 2027-12-18",
    "2027-12-19 becomes false for good",
  ]
}

test "a weekend that starts earlier on Fridays is listed" {
  expect lines_with_now(
    "day >= 5 or (day == 4 and hour >= 18) or (day == 4 and hour >= 16 and now.year >= 2030)"
  ) == ["2030-01-04 becomes true for part of the day through 2030-01-04, and again later"]
}

test "a yearly half day ends on the day after its last" {
  expect lines_with_now("(now.month, now.day, hour) < (12, 24, 14) and now.year < 2030")
    == ["2029-12-25 becomes false for good"]
}

test "a switch at noon is still one change, also of a weekly rule or in each of two periods" {
  expect lines_with_now("day < 5 and now < datetime(2029, 12, 28, 12)")
    == ["2029-12-28 becomes false for good"]
  expect lines_with_now("today < date(2029, 12, 28) or (today == date(2029, 12, 28) and hour < 12)")
    == ["2029-12-28 becomes false for good"]
  periods =
    [2028, 2031].map(year => "datetime({year}, 8, 1, 12) <= now < datetime({year}, 8, 4, 12)")
  expect lines_with_now(periods.join(" or ")).map(line => line.first_bytes(10))
    == ["2028-08-01", "2028-08-04", "2031-08-01", "2031-08-04"]
}

test "the end of Saturday morning opening is due" with scenarios {
  door = """
    from datetime import datetime

    now = datetime.now()
    if now.weekday() < 5 or (now.weekday() == 5 and now.hour < 14 and now.year < 2030):
        print("open")
    """
  lights = """
    from datetime import datetime

    now = datetime.now()
    if now.weekday() < 5 or (now.weekday() == 5 and now.hour < 14):
        print("lights on")
    """
  stdout = """
    Changes from 2029-12-20 to 2030-01-18
      2029-12-30  shop/door.py:4  becomes false for good: now.weekday() == 5 and now.hour < 14 and now.year < 2030

    """
  expect run_on(
    [("shop/door.py", door), ("shop/lights.py", lights)],
    "--from 2029-12-20 --due 30 shop",
  ) == CommandResult { exit_code: 4, stdout }
}

test "one special Saturday is due" with scenarios {
  door = """
    from datetime import date, datetime

    now = datetime.now()
    if now.weekday() < 5 or (now.date() == date(2027, 12, 18) and now.hour < 14):
        print("open")
    """
  stdout = """
    Changes from 2027-12-01 to 2027-12-30
      2027-12-18  shop/door.py:4  becomes true for part of the day through 2027-12-18: now.date() == date(2027, 12, 18) and now.hour < 14
      2027-12-19  shop/door.py:4  becomes false for good: now.date() == date(2027, 12, 18) and now.hour < 14

    """
  expect run_on([("shop/door.py", door)], "--from 2027-12-01 --due 30 shop")
    == CommandResult { exit_code: 4, stdout }
}

test "a switch at noon on a leap day is listed on that day" with scenarios {
  script = """
    from datetime import date, datetime, timedelta
    if datetime.now() >= datetime(2028, 2, 29, 12):
        print("new lock")
    """
  stdout = """
    Changes from 2027-01-09 to 2047-01-08
      2028-02-29  shop/door.py:2  becomes true for good: datetime.now() >= datetime(2028, 2, 29, 12)

    """
  expect run_on([("shop/door.py", script)], "--from 2027-01-09 shop") == CommandResult { stdout }
}
