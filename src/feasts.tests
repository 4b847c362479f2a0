import server/scenarios { CommandResult }
import ./main { run_on }
import ./report { findings }

const feasts = "FEASTS = [date(today.year, 1, 1), date(today.year, 12, 25)]\n"
const fridays = "FRIDAYS = [date(2027, 3, 26), date(2028, 4, 14)]\n"

test "a table's written entries run out, though it also has feasts" {
  search = each(
    "today in FEASTS + FRIDAYS",
    "today not in \{*FRIDAYS, *FEASTS}",
    "str(today) in \{str(day) for day in FRIDAYS + FEASTS}",
    "\{day: 1 for day in FEASTS + FRIDAYS}.get(today)",
  )
  expect findings("{feasts}{fridays}if {search}: pass")
    == ["2028-04-15 table runs out: {search}", "yearly {search}"]
}

test "they also run out in a loop over the sorted table" {
  expect findings("{feasts}{fridays}for day in sorted(FEASTS + FRIDAYS): day == today")
    == ["2028-04-15 table runs out: day == today", "yearly day == today"]
}

test "they possibly run out if unknown data adds to the table" {
  more = each("T = T + load()", "T.extend(load())", "for day in load(): T.append(day)")
  expect findings("{feasts}{fridays}T = FEASTS + FRIDAYS\n{more}\nif today in T: pass")
    == ["2028-04-15 possible: table runs out: today in T", "yearly possible: today in T"]
}

test "they run out beside the feasts of a range of years" {
  table = "T = [date(year, 12, 25) for year in range(today.year - 1, today.year + 2)] + FRIDAYS"
  expect findings("{fridays}{table}\nif today in T: pass")
    == ["2028-04-15 table runs out: today in T", "yearly today in T"]
}

test "a table of feasts alone is a rhythm, also if they move" {
  search = "today in FEASTS + [date(today.year, 3, 22) + timedelta(days=today.year * 11 % 35)]"
  expect findings("{feasts}if {search}: pass") == ["yearly {search}"]
}

test "a holiday table with fixed feasts runs out, and keeps its rhythm" with scenarios {
  door = """
    from datetime import date

    def holidays(year):
        return \{date(year, 1, 1), date(year, 12, 25), date(2027, 3, 26), date(2028, 4, 14)}

    today = date.today()
    if today in holidays(today.year):
        print("closed")
    """
  stdout = """
    Changes from 2027-01-09 to 2047-01-08
      2028-04-15  shop/door.py:7  table runs out: today in holidays(today.year)

    Rhythms, which don't expire
      yearly  shop/door.py:7  today in holidays(today.year)

    """
  expect run_on([("shop/door.py", door)], "--from 2027-01-09 shop") == CommandResult { stdout }
}

test "a table with a feast that has run out is due, and feasts alone aren't" with scenarios {
  door = """
    from datetime import date

    today = date.today()
    CLOSED = [date(2027, 3, 26), date(2028, 4, 14)]
    CLOSED.append(date(today.year, 12, 25))
    if today in CLOSED:
        print("closed")
    """
  lights = """
    from datetime import date

    today = date.today()
    if today in \{date(today.year, 1, 1), date(today.year, 12, 25)}:
        print("lights on")
    """
  stdout = """
    No changes from 2028-06-01 to 2029-05-31

    Already run out
      2028-04-15  shop/door.py:6  table runs out: today in CLOSED

    """
  expect run_on(
    [("shop/door.py", door), ("shop/lights.py", lights)],
    "--from 2028-06-01 --due 365 shop",
  ) == CommandResult { exit_code: 4, stdout }
}
