import server/scenarios { CommandResult, run_command, write_file }
import ../main { preamble, with_shop }

// The report on a script beside a file that isn't UTF-8, and is called logo or 2027.png.
fn beside_logo(script: Str, size: Size = 1) -> CommandResult {
  var result = CommandResult {}
  with_shop(() => {
    write_file("shop/licence.py", preamble + script)
    for name in ["logo", "2027.png"] { write_file("shop/{name}", List.filled(size, u8(0x89))) }
    write_file("shop/a.json", "[]")
    result = run_command("--from 2027-01-08 --data shop")
  })

  result
}

test "a file that's only opened as bytes is binary, and stays unknown data" with scenarios {
  reading = each(
    "data = open('logo', 'rb').read()",
    "with Path('logo').open(mode='br') as f: data = pickle.load(f)",
    "data = Path('logo').read_bytes().decode('latin-1')",
    "data = json.loads(zlib.decompress(open('logo', 'rb').read()))",
    "data = [printer.send(line) for line in open('logo', 'rb')]; json.loads(printer.answer())",
  )
  expect beside_logo("{reading}\nstr(today) in data") == CommandResult {
    stdout: "No changes from 2027-01-08 to 2047-01-07\n\n"
      + "No date, as the clock is compared with unknown data\n"
      + "  shop/licence.py:3  possible: str(today) in data\n\nData files\n  binary  shop/logo\n",
  }
}

test "it's broken if any script opens it as text, or takes it for JSON" with scenarios {
  reading = each(
    "open('./logo', encoding='latin-1')",
    "Path('logo').read_text()",
    "open('logo', 'rb' if is_raw() else 'r')",
    "import codecs; codecs.open('logo', 'rb', 'latin-1')",
    "with open('logo', 'rb') as f: json.load(f, object_hook=hook)",
    "json.loads(Path('logo').read_bytes())",
    "io.TextIOWrapper(open('logo', 'rb'))",
    "def load(name): return open(name, 'rb').read()\njson.loads(load('logo').decode('utf-16').strip())",
    "[json.loads(line) for line in open('logo', 'rb')]",
    "json.load(open('a.json' if is_new() else 'logo', 'rb'))",
    "data = ''\nif is_new(): data = open('logo', 'rb').read()\njson.loads(data)",
  )
  result = beside_logo("open('logo', 'rb')\n{reading}")
  expect result.exit_code == 1 and result.stdout.contains("  broken  shop/logo\n")
  expect result.stderr == "expiry-calendar: shop/logo: it isn't UTF-8\n"
}

test "a file that's named from the clock may be binary too" with scenarios {
  (reading, word, exit_code) = each(
    ("open(name, 'rb').read()", "binary", 0),
    ("open(name)", "broken", 1),
    ("json.loads(Path(name).read_bytes())", "broken", 1),
  )
  result = beside_logo("name = f'\{today.year}.png'\n{reading}")
  expect result.exit_code == exit_code and result.stdout.contains("  {word}  shop/2027.png\n")
  expect result.stdout.contains("2028-01-01")
}

test "binary comes after written and large" with scenarios {
  expect beside_logo("open('logo', 'rb'); open('logo', 'wb')").stdout
    .ends_with("written  shop/logo\n")
  expect beside_logo("open('logo', 'rb')", 100_000).stdout.ends_with("binary  shop/logo\n")
  expect beside_logo("open('logo', 'rb')", 100_001).stdout.ends_with("large  shop/logo\n")
}
