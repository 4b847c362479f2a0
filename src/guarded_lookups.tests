// A value that the script only uses on the days when its table has it.
import server/scenarios { CommandResult }
import ./main { run_on }
import ./report { changes, findings }

const delivery = "DELIVERY = \{0: 2, 1: 1, 2: 2, 3: 1, 4: 3}\n"

test "a guarded lookup doesn't hide the expiries that use its value" {
  guard = each(
    "if today.weekday() in DELIVERY:\n  days = DELIVERY[today.weekday()]",
    "days = DELIVERY.get(today.weekday())\nif days is not None:",
    "with suppress(KeyError):\n  days = DELIVERY[today.weekday()]",
  )
  start = "{delivery}{guard}\n  arrives = today + timedelta(days=days)\n  "
  expect changes(start + "[1, 2][arrives.year - 2027]")
    == ["2028-12-29 table runs out, and raises IndexError"]
  expect changes(start + "arrives > date(2029, 1, 10)") == ["2029-01-10 becomes true for good"]
  expect changes(start + "next(day for day in [date(2029, 1, 11)] if day > arrives)")
    .has("2029-01-10 raises StopIteration for good")
}

test "a guarded lookup's inner table runs out on the first day that it's asked in vain" {
  expect changes(
    "MENU = \{0: \{2027: 1}, 4: \{2027: 2}}\nif today.weekday() in MENU: MENU[today.weekday()][today.year]"
  ) == ["2028-01-03 table runs out, and raises KeyError"]
  expect changes(
    "T = \{8: [1], 9: [2]}; hour = datetime.now().hour\nif hour in T: T[hour][today.year - 2027]"
  ) == ["2028-01-01 table runs out, and raises IndexError"]
  expect findings(
    "T = \{1: [16] * 31, 2: [17] * 28}\nif today.month in T: T[today.month][today.day - 1]"
  ).has("every few years raises IndexError, next on 2028-02-29: T[today.month][today.day - 1]")
}

test "a switch at noon before a day that's guarded is one change" {
  rule = "datetime.now() + timedelta(days=T[today.weekday()]) > datetime(2029, 1, 10, 12)"
  expect changes("T = \{0: 2, 4: 3}\nif today.weekday() in T: {rule}")
    == ["2029-01-08 becomes true for good"]
}

test "a guarded yearly table hides no deadline in its last year" {
  (rule, day) = each(
    ("today + timedelta(days=T[today.year]) > date(2028, 6, 1)", "2028-05-30"),
    ("today.year * 100 + today.month > 202805 + T[today.year]", "2028-09-01"),
  )
  expect changes("T = \{2027: 2, 2028: 3}\nif today.year in T:\n  if {rule}: pass")
    == ["{day} becomes true for good", "2029-01-01 table runs out"]
}

test "the days on which a guarded lookup would raise make no change" {
  rule = each(
    "today.month >= T[today.year]",
    "today.month in [T[today.year]]",
    "today.weekday() == 6 or today.day == T[today.year]",
    "today >= date(today.year, T[today.year], 1)",
  )
  expect changes("T = \{2027: 4, 2028: 5}\nif today.year in T:\n  if {rule}: pass")
    == ["2029-01-01 table runs out"]
  expect findings(delivery + "if today.weekday() in DELIVERY: DELIVERY[today.weekday()] > 1")
    == ["weekly today.weekday() in DELIVERY"]
}

test "the expiries behind a guarded lookup are due" with scenarios {
  orders = """
    from datetime import date, timedelta

    DELIVERY = \{0: 2, 1: 1, 2: 2, 3: 1, 4: 3}
    PRICES = \{2027: 1, 2028: 2}
    today = date.today()
    if today.weekday() in DELIVERY:
        arrives = today + timedelta(days=DELIVERY[today.weekday()])
        print(PRICES[arrives.year])
    """
  van = """
    from datetime import date, timedelta

    DELIVERY = \{0: 2, 1: 1, 2: 2, 3: 1, 4: 3}
    today = date.today()
    if today.weekday() in DELIVERY:
        arrives = today + timedelta(days=DELIVERY[today.weekday()])
        if arrives > date(2029, 1, 10):
            print("no van")
    """
  stdout = """
    Changes from 2028-12-20 to 2029-01-18
      2028-12-29  shop/orders.py:8  table runs out, and raises KeyError: PRICES[arrives.year]
      2029-01-10  shop/van.py:7  becomes true for good: arrives > date(2029, 1, 10)

    """
  expect run_on(
    [("shop/orders.py", orders), ("shop/van.py", van)],
    "--from 2028-12-20 --due 30 shop",
  ) == CommandResult { exit_code: 4, stdout }
}
