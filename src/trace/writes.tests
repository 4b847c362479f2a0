import server/scenarios
import ../main { days_file, lines_for, preamble }

const reads_days = "str(today) in open('data/days.txt').read().split()"

fn beside_writer(writer: Str) -> List<Text> {
  lines_for(reads_days, [
    ("shop/data/days.txt", days_file),
    ("shop/bin/sync.py", (preamble + writer)[..]),
  ])
}

test "a file that any script may write to stays unknown data" with scenarios {
  writer = each(
    "open('data/days.txt', 'w')",
    "open('../data/./days.txt', mode='ab')",
    "open('data/days.txt', 'r+')",
    "open('data/days.txt', mode)",
    "open(os.getenv('DAYS', 'data/days.txt'), 'w')",
    "open('a' if is_test() else 'data/days.txt', 'w')",
    "def on_press(): (Path(__file__).parent.parent / 'data/days.txt').write_text(fetch())",
    "def save(name): Path(name).open('w')\nfor n in range(500): save(f'\{n}')\nsave('data/days.txt')",
    "if not os.path.exists('data/days.txt'): open('data/days.txt', 'x')",
    "def save(name): open(name, 'w')\nfor n in range(900): save(other(n))\nsave('data/days.txt')",
    "shutil.copy(download(), 'data/days.txt')",
    "shutil.copy('/media/stick/days.txt', 'data')",
    "from shutil import move; move(src='new/days.txt', dst='.'); move('new/data', '..')",
    "shutil.copytree('/media/stick', 'data', dirs_exist_ok=True)",
    "os.replace(temporary, 'data/days.txt')",
    "temporary().replace(Path('data/days.txt'))",
    "Path('new').rename('data/days.txt')",
    "import urllib.request; urllib.request.urlretrieve(URL, 'data/days.txt')",
  )
  expect beside_writer(writer) == ["possible", "written shop/data/days.txt"]
}

test "a write to another file, or under an unknown name, doesn't count" with scenarios {
  writer = each(
    "open(name, 'w'); open(f'data/\{name}.txt', 'w')",
    "open('days.txt', 'w')",
    "shutil.copy('data/days.txt', 'backup'); shutil.move('other.txt', 'data')",
    "'a'.replace('data/days.txt', 'data/days.txt')",
  )
  expect beside_writer(writer) == ["2028-12-26 table runs out", "read shop/data/days.txt"]
}
