// Python's paths, as text. Nothing here looks at the disk.

// `os.path.join`
pub fn join(folder: Str, name: Str) -> Text {
  if name.starts_with("/") or folder.is_empty() { return name }
  if folder.ends_with("/") { folder + name } else { "{folder}/{name}" }
}

// As in Python, two slashes at the start are kept.
fn root_of(path: Str) -> Str {
  if path.starts_with("//") and not path.starts_with("///") { return "//" }
  if path.starts_with("/") { "/" } else { "" }
}

pub fn names_in(path: Str) -> List<Str> { path.split('/').filter(name => name is not ("" | ".")) }

fn from_names(root: Str, names: [Str]) -> Text {
  if root.is_empty() and names.is_empty() { "." } else { root + names.join("/") }
}

// `os.path.normpath`
pub fn normal(path: Str) -> Text {
  root = root_of(path)
  var names = List<Str>()
  for name in names_in(path) {
    if name == ".." and (names.last() else "..") != ".." {
      _ = names.pop()
    } else if name != ".." or root.is_empty() {
      names.push(name)
    }
  }

  from_names(root, names)
}

// The name of a path within a folder. Both are normal and absolute.
pub fn below(path: Str, folder: Str) -> Str? {
  if path == folder { "" } else { path.strip_prefix(join(folder, "")) }
}

test "a path is made normal as in Python" {
  expect ["a/./b//../c", "../../a", "/../a", "//a/..", "a/.."].map(path => normal(path))
    == ["a/c", "../../a", "/a", "//", "."]
}

test "a folder doesn't hold another whose name begins with its own" {
  expect below("/shop/a.txt", "/shop") == "a.txt" and below("/shop/a.txt", "/") == "shop/a.txt"
  expect below("/shop2/a.txt", "/shop") is none
}
