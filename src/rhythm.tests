import server/scenarios { CommandResult }
import ./main { run_on }
import ./timeline { date, timeline_of }

test "each rhythm has its name" {
  expect of(timeline_of(today => today.weekday() >= 6)) == :weekly
  expect of(timeline_of(today => today.day_number() % 14 < 7)) == :every_days(14)
  expect of(timeline_of(today => today.day is 1 | 15)) == :monthly
  expect of(timeline_of(today => today.day <= 7 and today.weekday() == 1)) == :monthly
  expect of(timeline_of(today => today.month == 12)) == :yearly
  expect of(timeline_of(today => today.month == 7 and today.weekday() == 7)) == :yearly
  expect of(timeline_of(today => today.month == 2 and today.day == 29)) == :every_few_years
}

test "a condition that settles has no rhythm" {
  expect of(timeline_of(_ => true)) is none
  expect of(timeline_of(today => today.year > 2060)) is none
  expect of(timeline_of(today => today.weekday() == 7 and today.year < 2030)) is none
}

test "the rhythm that outlasts a table is the one that's named" {
  christmas = date("2028-12-25")
  expect of(timeline_of(today => today.weekday() >= 6 or today == christmas)) == :weekly
}

test "a rhythm may be monthly, every so many days or every few years" with scenarios {
  script = """
    from datetime import date, datetime, timedelta
    today = date.today()
    if today.day == 1:
        print("rent")
    if (today - date(2027, 1, 4)).days % 14 == 0:
        print("bins")
    try:
        renewal = today.replace(year=today.year + 1)
    except ValueError:
        renewal = None
    """
  stdout = """
    No changes from 2027-01-09 to 2047-01-08

    Rhythms, which don't expire
      monthly          shop/jobs.py:3  today.day == 1
      every 14 days    shop/jobs.py:5  (today - date(2027, 1, 4)).days % 14 == 0
      every few years  shop/jobs.py:8  raises ValueError (caught), next on 2028-02-29: today.replace(year=today.year + 1)

    """
  expect run_on([("shop/jobs.py", script)], "--from 2027-01-09 shop") == CommandResult { stdout }
}
