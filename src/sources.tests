import server/scenarios { CommandResult, run_command, write_file }
import ./main { licence, with_shop }

const heading = "Changes from 2027-01-08 to 2047-01-07\n"

fn licence_line(path: Str) -> Text {
  "  2030-01-01  {path}:2  becomes true for good: datetime.date.today().year > 2029\n"
}

test "a folder is searched for the shop's own scripts, and each is read once" with scenarios {
  with_shop(() => {
    write_file(
      "shop/bin/door",
      licence
        .replace("import datetime", "#!/usr/bin/env python3\nimport datetime")
        .replace("\nexpired", "; expired"),
    )
    for other in ["notes.txt", "README", ".git/hook.py", "venv/site-packages/other.py"] {
      write_file("shop/{other}", licence)
    }

    expect run_command("--from 2027-01-08 shop/ shop/licence.py") == CommandResult {
      stdout: heading + licence_line("shop/bin/door") + licence_line("shop/licence.py"),
    }
  })
}

test "what can't be read is named, and the rest is still listed" with scenarios {
  with_shop(() => {
    write_file("shop/broken.py", "\nif x\n")
    expect run_command("--from 2027-01-08 shop missing.py") == CommandResult {
      exit_code: 1,
      stdout: heading
        + licence_line("shop/licence.py")
        + "\nThis calendar is incomplete, as not everything could be read.\n",
      stderr: "expiry-calendar: shop/broken.py:2: expected ':'\n"
        + "expiry-calendar: missing.py: no such file or folder\n",
    }
  })
}

test "a folder without scripts doesn't pass for one without changes" with scenarios {
  with_shop(() => {
    write_file("empty/notes.txt", "")
    expect run_command("empty") == CommandResult {
      exit_code: 1,
      stderr: "expiry-calendar: empty: there are no Python scripts in it\n",
    }
  })
}
