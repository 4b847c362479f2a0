// Python's paths, as text. Nothing here looks at the disk.
import ./operators { max_joined_size }
import ./texts
import ./value { Value, collect }

// The working folder is always ".", so a relative name stays one.
pub table PathFunction | python: Str {
  new                  | "pathlib.Path pathlib.PosixPath pathlib.PurePath pathlib.Path.cwd .joinpath()"
  join                 | "os.path.join os.getcwd os.fspath .as_posix()"
  normal_text          | "os.path.normpath os.path.abspath os.path.realpath"
  normal_path          | ".resolve() .absolute()"
  home                 | "os.path.expanduser .expanduser()"
  folder               | "os.path.dirname"
  split                | "os.path.split"
  split_suffix         | "os.path.splitext"
  parent               | ".parent"
  parents              | ".parents"
  name                 | "os.path.basename .name"
  stem                 | ".stem"
  suffix               | ".suffix"
  with_name            | ".with_name()"
  with_suffix          | ".with_suffix()"
}

pub fn call(function: PathFunction, arguments: [Value]) -> Value? {
  given = arguments.filter_map(argument => argument.as_file_name())
  if given.size < arguments.size or given.sum(part => part.size) > max_joined_size { return none }
  match (function, given) {
    (:new, _) => :path(tidy(join_all(given)))
    (:join, _) => :text(join_all(given))
    (:normal_text, [path]) => :text(normal(path))
    (:normal_path, [path]) => :path(normal(path))
    (:home, [path]) if not path.starts_with("~") => arguments[0]
    (:folder, [path]) => :text(cut_name(path).0)
    (:split, [path]) => texts.list_of([cut_name(path).0, cut_name(path).1])
    (:split_suffix, [path]) => texts.list_of([path.trim_suffix(suffix(path)), suffix(path)])
    (:parent, [path]) => :path(tidy(cut_name(path).0))
    (:parents, [path]) => {
      names = names_in(path)
      above =
        List.filled_by(names.size, count => Value.path(from_names(root_of(path), names[..count])))
      collect(:tuple, above.reversed())
    }
    (:name, [path]) => :text(cut_name(path).1)
    (:stem, [path]) => :text(cut_name(path).1.trim_suffix(suffix(path)))
    (:suffix, [path]) => :text(suffix(path))
    (:with_name, [path, name]) => :path(join(cut_name(path).0, name))
    (:with_suffix, [path, ending]) => :path(path.trim_suffix(suffix(path)) + ending)
    else => none
  }
}

fn join_all(parts: [Str]) -> Text {
  var whole = Text(parts.first() else return ".")
  for part in parts[1..] { whole = join(whole, part) }
  whole
}

// A path's folder and its last name.
pub fn cut_name(path: Str) -> (Str, Str) {
  if path == "." { return ("..", "") }
  (folder, some(name)) = path.cut_last('/') else return ("", path)
  (if names_in(folder).is_empty() and path.starts_with("/") { root_of(path) } else { folder }, name)
}

fn suffix(path: Str) -> Str {
  name = cut_name(path).1.trim_start_chars(".")
  name[(name.find_last('.') else name.size)..]
}

// A path as `pathlib` writes it.
fn tidy(path: Str) -> Text { from_names(root_of(path), names_in(path)) }

// `os.path.join`
pub fn join(folder: Str, name: Str) -> Text {
  if name.starts_with("/") or folder.is_empty() { return name }
  if folder.ends_with("/") { folder + name } else { "{folder}/{name}" }
}

// As in Python, two slashes at the start are kept.
fn root_of(path: Str) -> Str {
  if path.starts_with("//") and not path.starts_with("///") { return "//" }
  if path.starts_with("/") { "/" } else { "" }
}

pub fn names_in(path: Str) -> List<Str> { path.split('/').filter(name => name is not ("" | ".")) }

fn from_names(root: Str, names: [Str]) -> Text {
  if root.is_empty() and names.is_empty() { "." } else { root + names.join("/") }
}

// `os.path.normpath`
pub fn normal(path: Str) -> Text {
  root = root_of(path)
  var names = List<Str>()
  for name in names_in(path) {
    if name == ".." and (names.last() else "..") != ".." {
      _ = names.pop()
    } else if name != ".." or root.is_empty() {
      names.push(name)
    }
  }

  from_names(root, names)
}

// The name of a path within a folder. Both are normal and absolute.
pub fn below(path: Str, folder: Str) -> Str? {
  if path == folder { "" } else { path.strip_prefix(join(folder, "")) }
}

// The way from a folder to a path. Both are normal and absolute.
pub fn way_to(path: Str, folder: Str) -> Text {
  (to, from) = (names_in(path), names_in(folder))
  var shared = 0
  while shared < to.size and from.get(shared) == to[shared] { shared += 1 }
  "../".repeat(from.size - shared) + to[shared..].join("/")
}

test "a path is made normal as in Python" {
  expect ["a/./b//../c", "../../a", "/../a", "//a/..", "a/.."].map(path => normal(path))
    == ["a/c", "../../a", "/a", "//", "."]
}

test "a folder doesn't hold another whose name begins with its own" {
  expect below("/shop/a.txt", "/shop") == "a.txt" and below("/shop/a.txt", "/") == "shop/a.txt"
  expect below("/shop2/a.txt", "/shop") is none
}

test "no names make a function panic" (function: PathFunction, names: List<Text>, start: Bool) {
  _ = call(
    function,
    names.first_items(2).map(name => Value.path(if start { "/." + name } else { name })),
  )
}
