// These tests run the real main on a simulated machine.
import server/scenarios { CommandResult, run_command, write_file }

const licence = "import datetime\nexpired = datetime.date.today().year > 2029\n"
const heading = "Changes from 2027-01-08 to 2047-01-07\n"

fn licence_line(path: Str) -> Text {
  "  2030-01-01  {path}:2  becomes true for good: datetime.date.today().year > 2029\n"
}

fn with_shop(scene: fn()) {
  scenarios.run(main, autostart: false, files: [("shop/licence.py", licence)], scene)
}

test "a folder is searched for the shop's own scripts, and each is read once" with scenarios {
  with_shop(() => {
    write_file(
      "shop/bin/door",
      licence
        .replace("import datetime", "#!/usr/bin/env python3\nimport datetime")
        .replace("\nexpired", "; expired"),
    )
    for other in ["notes.txt", "README", ".git/hook.py", "venv/site-packages/other.py"] {
      write_file("shop/{other}", licence)
    }

    expect run_command("--from 2027-01-08 shop/ shop/licence.py") == CommandResult {
      stdout: heading + licence_line("shop/bin/door") + licence_line("shop/licence.py"),
    }
  })
}

test "the options choose the calendar's years" with scenarios {
  with_shop(() => {
    expect run_command("--from 2027-01-01 --years 3 shop")
      == CommandResult { stdout: "No changes from 2027-01-01 to 2029-12-31\n" }
    expect run_command("shop").stdout.contains("from {time.date(Clock.now())} to")
    for options in ["--years 0", "--years 8000", "--from 2027-02-29", "--from 0001-01-01"] {
      expect run_command("{options} shop").exit_code == 2
    }

    expect run_command("").exit_code == 2
  })
}

test "what can't be read is named, and the rest is still listed" with scenarios {
  with_shop(() => {
    write_file("shop/broken.py", "\nif x\n")
    expect run_command("--from 2027-01-08 shop missing.py") == CommandResult {
      exit_code: 1,
      stdout: heading
        + licence_line("shop/licence.py")
        + "\nThis calendar is incomplete, as not everything could be read.\n",
      stderr: "expiry-calendar: shop/broken.py:2: expected ':'\n"
        + "expiry-calendar: missing.py: no such file or folder\n",
    }
  })
}

test "a folder without scripts doesn't pass for one without changes" with scenarios {
  with_shop(() => {
    write_file("empty/notes.txt", "")
    expect run_command("empty") == CommandResult {
      exit_code: 1,
      stderr: "expiry-calendar: empty: there are no Python scripts in it\n",
    }
  })
}
