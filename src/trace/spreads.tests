import ../report { findings }

const holidays = "DAYS = [date(2027, 5, 1), date(2028, 2, 28)]\n"

test "a loop follows a table that's spread beside the clock" {
  table = each(
    "[*DAYS, today - timedelta(days=1)]",
    "\{*DAYS, today - timedelta(days=1)}",
    "(*DAYS, *EMPTY[today.weekday()])",
  )
  expect findings(
    holidays + "EMPTY = [[] for _ in range(7)]\nfor day in {table}:\n if day == today: pass"
  ) == ["2028-02-29 table runs out: day == today"]
}

test "unknown data that's spread into a table hides nothing beside it" {
  expect findings("if [today, *load()][0].year > 2029: pass")
    == ["2030-01-01 becomes true for good: [today, *load()][0].year > 2029"]
  expect findings(holidays + "if today in [*DAYS, *load(today)]: pass")
    == ["2028-02-29 possible: table runs out: today in [*DAYS, *load(today)]"]
  expect findings(holidays + "if today > [*load(), *DAYS][0]: pass")
    == ["possible: today > [*load(), *DAYS][0]"]
  expect findings("rate = [7, 9, *load()][today.year - 2027]") == [
    "2029-01-01 possible: table runs out, and raises an exception: [7, 9, *load()][today.year - 2027]",
  ]
}
