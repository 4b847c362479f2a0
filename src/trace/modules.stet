// Works out which of the scripts an import means. A module is known by its path without ".py", and
// a package by its folder.
pub type Modules {
  scripts: Map<Text, Size> = Map(),
  folders: Set<Text> = Set(),
  packages: Set<Text> = Set(),  // The folders that have an __init__.py.
  library: Set<Text>,           // Those of Python's own modules that are followed.
}

// A script may have several paths, if there are links to it.
pub fn Modules.new(scripts: [List<Text>], library: [Text]) -> Modules {
  var modules = Modules { library: Set.of(library) }
  for script, paths in scripts {
    for path in paths { modules.add(path, script) }
  }

  modules
}

fn Modules.add(edit self, path: Str, script: Size) {
  if is_init(path) {
    @scripts[folder_of(path)] = script
    @packages.add(folder_of(path))
  } else if path.strip_suffix(".py") is some(module) {
    _ = @scripts.get_or_insert(module, script)
  }

  for folder in folders_above(path) { @folders.add(folder) }
}

fn is_init(path: Str) -> Bool { path.split('/').last() == "__init__.py" }

fn folder_of(path: Str) -> Str {
  if path.cut_last('/') is (folder, some(_)) { folder } else { "" }
}

// The nearest comes first.
fn folders_above(path: Str) -> List<Str> {
  var folders: List<Str> = [folder_of(path)]
  while folders.last() is some(last) and not last.is_empty() { folders.push(folder_of(last)) }
  folders
}

fn inside(folder: Str, dotted_name: Str) -> Text {
  [folder, dotted_name.replace(".", "/")].filter(piece => not piece.is_empty()).join("/")
}

pub fn Modules.script(self, module: Str) -> Size? { try @scripts.get(module) }

pub fn Modules.submodule(self, package: Str, dotted_name: Str) -> Text? {
  module = inside(package, dotted_name)
  if @scripts.has(module) or @folders.has(module) { module } else { none }
}

// `dots` is the number before the name, as in `from ..tables import HOLIDAYS`. `members` are the
// modules that are known to be imported by way of the package that they're in.
pub fn Modules.resolve(
  self,
  importer: Str,
  dotted_name: Str,
  dots: Int,
  members: Set<Text> = Set(),
) -> Text? {
  folders = folders_above(importer)
  if dots > 0 { return @submodule(try folders.get(dots - 1), dotted_name) }

  top = dotted_name.cut('.').0
  is_library = @library.has(top)
  found = @search_path(importer, top, members)
    .filter(folder => { @submodule(folder, dotted_name) is not none })

  // A plain folder gives way to a script, and to Python's own module.
  if found.first_where(folder => @scripts.has(inside(folder, top))) is some(folder) {
    return inside(folder, dotted_name)
  }

  if found.first() is some(folder) and not is_library { return inside(folder, dotted_name) }

  // PYTHONPATH may lead anywhere, so a name that fits just one script is taken to mean it.
  ending = "/{dotted_name.replace(".", "/")}"
  elsewhere = @scripts.keys().filter(module => {
    module.strip_suffix(ending) is some(folder)
      and not @packages.has(folder)
      and not (is_library and folder.split('/').last() == top)
  })

  if Set.of(elsewhere.map(module => @scripts[module])).size == 1 { elsewhere[0] } else { none }
}

// The folders in which a script may find the module `top`, the likeliest first. A program searches
// its own. A package's member searches that of the program, which is outside the package.
fn Modules.search_path(self, importer: Str, top: Str, members: Set<Text>) -> List<Str> {
  folders = folders_above(importer)
  var named = 0  // How many of them are a part of the importer's name.
  if is_init(importer) or members.has(importer.trim_suffix(".py")) {
    named = 1 + (folders.find_where(folder => not members.has(folder)) else folders.size - 1)
  }

  // In a package, `import csv` doesn't mean its csv.py, unless the program is beside that.
  is_library = @library.has(top)
  usual = folders.filter(folder => {
    not @packages.has(folder)
      or if is_library {
        folder == folders[0] and named == 0 and not members.has(inside(folder, top))
      } else {
        not folders[..named].has(folder)
      }
  })

  // A member may be run as a program too.
  if is_library { usual } else { usual + folders[..named].reversed() }
}

// The modules that an import of this one gets by way of their packages.
pub fn members_in(module: Str, dotted_name: Str, dots: Int) -> List<Text> {
  count = dotted_name.count(".") + (if dots > 0 and not dotted_name.is_empty() { 1 } else { 0 })
  ([module] + folders_above(module)).first_items(count).map(path => Text(path))
}

test "an import means the nearest script of that name" {
  paths: List<Text> = [
    "shop/door/main.py", "shop/door/tables.py", "shop/till/tables.py", "shop/lib/prices.py",
    "shop/common/__init__.py", "shop/common/time.py", "shop/common/days.py",
  ]
  modules = Modules.new(paths.map(path => [copy path].list()), ["time"])
  expect modules.resolve("shop/door/main.py", "tables", 0) == "shop/door/tables"
  expect modules.resolve("shop/door/main.py", "common.days", 0) == "shop/common/days"
  expect modules.resolve("shop/door/main.py", "prices", 0) == "shop/lib/prices"
  expect modules.resolve("shop/door/main.py", "till.tables", 2) == "shop/till/tables"
  expect modules.resolve("shop/common/days.py", "", 1) == "shop/common"
  members = Set.of(members_in("shop/common/days", "common.days", 0))
  expect modules.resolve("shop/common/days.py", each("time", "tables"), 0, members) is none
}
