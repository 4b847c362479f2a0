// Works out which of the scripts an import means. A module is known by its path without ".py", and
// a package by its folder.
pub type Modules {
  scripts: Map<Text, Size> = Map(),
  folders: Set<Text> = Set(),
  packages: Set<Text> = Set(),  // The folders that have an __init__.py.
}

pub fn Modules.new(paths: [Str]) -> Modules {
  var modules = Modules {}
  for script, path in paths {
    if path.split('/').last() == "__init__.py" {
      modules.scripts[folder_of(path)] = script
      modules.packages.add(folder_of(path))
    } else if path.strip_suffix(".py") is some(module) {
      _ = modules.scripts.get_or_insert(module, script)
    }

    for folder in folders_above(path) { modules.folders.add(folder) }
  }

  modules
}

fn folder_of(path: Str) -> Str {
  if path.cut_last('/') is (folder, some(_)) { folder } else { "" }
}

// The nearest comes first.
fn folders_above(path: Str) -> List<Str> {
  var folders: List<Str> = [folder_of(path)]
  while folders.last() is some(last) and not last.is_empty() { folders.push(folder_of(last)) }
  folders
}

fn inside(folder: Str, dotted_name: Str) -> Text {
  [folder, dotted_name.replace(".", "/")].filter(piece => not piece.is_empty()).join("/")
}

pub fn Modules.script(self, module: Str) -> Size? { try @scripts.get(module) }

pub fn Modules.submodule(self, package: Str, dotted_name: Str) -> Text? {
  module = inside(package, dotted_name)
  if @scripts.has(module) or @folders.has(module) { module } else { none }
}

// `dots` is the number before the name, as in `from ..tables import HOLIDAYS`.
pub fn Modules.resolve(self, importer: Str, dotted_name: Str, dots: Int) -> Text? {
  folders = folders_above(importer)
  if dots > 0 { return @submodule(try folders.get(dots - 1), dotted_name) }

  // A package's own folder isn't searched, since `import time` there doesn't mean its time.py.
  for folder in folders {
    if not @packages.has(folder) and @submodule(folder, dotted_name) is some(module) {
      return module
    }
  }

  // PYTHONPATH may lead anywhere, so a name that fits just one script is taken to mean it.
  ending = "/{dotted_name.replace(".", "/")}"
  elsewhere = @scripts.keys().filter(module => {
    module.strip_suffix(ending) is some(folder) and not @packages.has(folder)
  })

  if elsewhere is [only] { only } else { none }
}

test "an import means the nearest script of that name" {
  modules = Modules.new([
    "shop/door/main.py", "shop/door/tables.py", "shop/till/tables.py", "shop/lib/prices.py",
    "shop/common/__init__.py", "shop/common/time.py", "shop/common/days.py",
  ])
  expect modules.resolve("shop/door/main.py", "tables", 0) == "shop/door/tables"
  expect modules.resolve("shop/door/main.py", "common.days", 0) == "shop/common/days"
  expect modules.resolve("shop/door/main.py", "prices", 0) == "shop/lib/prices"
  expect modules.resolve("shop/door/main.py", "till.tables", 2) == "shop/till/tables"
  expect modules.resolve("shop/common/days.py", "", 1) == "shop/common"
  expect modules.resolve("shop/common/days.py", each("time", "tables"), 0) is none
}
