// These helpers run the real main on a simulated machine. A feature's tests are in the file of its
// name, and only those of the command line are here.
import server/scenarios { CommandResult, run_command, write_file }

pub const licence = "import datetime\nexpired = datetime.date.today().year > 2029\n"

pub fn with_shop(scene: fn()) {
  scenarios.run(main, autostart: false, files: [("shop/licence.py", licence)], scene)
}

// Runs the command on a machine that has just these files.
pub fn run_on(
  files: [(Str, Str)],
  arguments: Str = "--from 2027-01-09 --data shop",
) -> CommandResult {
  var result = CommandResult {}
  scenarios.run(main, autostart: false, files: [], () => {
    for (path, text) in files { write_file(path, text) }
    result = run_command(arguments)
  })

  result
}

pub const preamble = "import csv, io, json, os, shutil; from datetime import date; from pathlib import Path; today = date.today()\n"

// The calendar's lines for shop/door.py beside these files, without their places and quotes.
pub fn lines_for(script: Str, files: [(Str, Str)]) -> List<Text> {
  source = preamble + script
  run_on(files + [("shop/door.py", source[..])]).stdout
    .lines()
    .filter(line => line.starts_with(" "))
    .map(line => {
      (start, end) = line.cut_text("shop/door.py:")
      words = (end else "").cut(' ').1 else ""
      (
        start
          + if words.contains(": ") {
            words.split_text(": ").reversed()[1..].reversed().join(": ")
          } else {
            ""
          }
      ).words()
        .list()
        .join(" ")
    })
}

// A data file with a heading, whose table of days runs out on 2028-12-26.
pub const days_file = "day\r\n2027-12-25\r\n2028-12-25\r\n"

test "the options choose the calendar's years" with scenarios {
  with_shop(() => {
    expect run_command("--from 2027-01-01 --years 3 shop")
      == CommandResult { stdout: "No changes from 2027-01-01 to 2029-12-31\n" }
    expect run_command("shop").stdout.contains("from {time.date(Clock.now())} to")
    for options in ["--years 0", "--years 8000", "--from 2027-02-29", "--from 0001-01-01"] {
      expect run_command("{options} shop").exit_code == 2
    }

    expect run_command("").exit_code == 2
  })
}

test "a change on the calendar's first or last day is listed, and none after that" with scenarios {
  script = """
    from datetime import date, datetime, timedelta
    today = date.today()
    if today >= date(2027, 3, 1):
        print("spring hours")
    if today > date(2028, 2, 28):
        print("last day")
    if today >= date(2028, 3, 1):
        print("too late")
    """
  stdout = """
    Changes from 2027-03-01 to 2028-02-29
      2027-03-01  shop/door.py:3  becomes true for good: today >= date(2027, 3, 1)
      2028-02-29  shop/door.py:5  becomes true for good: today > date(2028, 2, 28)

    """
  expect run_on([("shop/door.py", script)], "--from 2027-03-01 --years 1 shop")
    == CommandResult { stdout }
}
