import ./syntax { Parser }
import ./timeline { test_horizon }
import ./trace/tracer

// Returns the report on these files, for twenty years from 8 January 2027.
pub fn report_on(files: [(Str, Str)]) -> Text {
  scripts = files.map(((path, source)) => Script { path, syntax: Frozen.of(Parser.parse(source)) })
  text(tracer.traces(scripts, test_horizon()), test_horizon(), scripts)
}

pub fn findings_in(report: Str) -> List<Text> {
  report.lines().filter(line => line.starts_with(" ")).map(line => line.words().list().join(" "))
}

// Returns the findings on a script that's given `today` and the datetime module's classes, without
// their places.
pub fn findings(source: Str) -> List<Text> {
  preamble = "from datetime import date, datetime, timedelta; today = date.today()\n"
  findings_in(report_on([("door.py", preamble + source)])).map(line => {
    line.words().filter(word => not word.starts_with("door.py:")).join(" ")
  })
}

// The dated lines, without their quotes.
pub fn changes(source: Str) -> List<Text> {
  findings(source).filter(line => line[0].is_digit()).map(line => Text(line.cut_last(':').0))
}

test "changes come in order of date, and rhythms apart from them" {
  source = """
    import datetime, time
    weekend = datetime.date.today().weekday() >= 5
    overflows = time.time() > 2**31 - 1
    sale = datetime.date(2028, 2, 1) <= datetime.date.today() < datetime.date(2028, 3, 1)
    late = datetime.datetime.now().hour >= 22
    """
  expect report_on([("till.py", source)]) == """
    Changes from 2027-01-08 to 2047-01-07
      2028-02-01  till.py:4  becomes true through 2028-02-29: datetime.date(2028, 2, 1) <= datetime.date.today() < datetime.date(2028, 3, 1)
      2028-03-01  till.py:4  becomes false for good: datetime.date(2028, 2, 1) <= datetime.date.today() < datetime.date(2028, 3, 1)
      2038-01-19  till.py:3  becomes true for good: time.time() > 2**31 - 1

    Rhythms, which don't expire
      weekly  till.py:2  datetime.date.today().weekday() >= 5
      daily   till.py:5  datetime.datetime.now().hour >= 22

    """
}

test "changes before or after the calendar's years aren't listed" {
  expect report_on([("a.py", "")]) == "No changes from 2027-01-08 to 2047-01-07\n"
  expect findings("a = today >= date(2027, 1, 7); b = today >= date(2047, 1, 8)").is_empty()
}

test "a script's text can't control the terminal" {
  expect not findings("a = today.isoformat() > '2030\u{1b}[2J'")[0].has(0x1b)
}
