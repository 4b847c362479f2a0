// Finds the scripts that the command line names, and reads them.
import cli
import io
import ./sites { Script }
import ./syntax { Parser }

// A folder that was given. `prefix` is what its files' names are shown with.
pub data Folder { path: Path, prefix: Text, location: Text }

pub type Sources {
  pub readonly scripts: List<Script> = [],
  pub readonly locations: List<Text> = [],  // Where each script really is.
  pub readonly folders: List<Folder> = [],
  pub readonly problems: List<Text> = [],  // Each says why something wasn't read.

  // Each file so far by its device and inode, with its place among the scripts if it was read.
  seen: Map<(Int, Int), Size?> = Map(),
}

pub fn read(files: [cli.File]) -> Sources {
  var sources = Sources {}
  for file in files {
    sources.add_named(file) catch e { sources.problems.push("{e.unquoted()}") }
  }

  sources
}

fn Sources.add_named(edit self, file: cli.File) {
  if io.stat(file.path())?.kind != :folder {
    return @add_script(file.text().trim_prefix("./"), file.path())
  }

  prefix = "{file.text().trim_end_chars("/")}/".trim_prefix("./")
  @folders.push(Folder { path: file.path(), prefix, location: io.real_path(file.path()) })
  entries = io.walk(
    file.path(),
    enter: below => is_searched(below),
    on_failure: (_, e) => @problems.push("{e.unquoted()}"),
  )

  var found = 0
  for entry in entries {
    if not is_searched(entry.name) { continue }
    {
      if is_script(entry) {
        found += 1
        @add_script(prefix + entry.name, entry.path)
      }
    } catch e {
      @problems.push("{e.unquoted()}")
    }
  }

  if found == 0 {
    @problems.push("{file.text()}: there are no Python scripts in it")
  }
}

// Hidden files and installed packages aren't the shop's own scripts.
fn is_searched(path: Str) -> Bool {
  name = path.split('/').last() else path
  not name.starts_with(".") and name is not ("site-packages" | "dist-packages" | "node_modules")
}

// A script ends in .py, or has no extension and names Python on a first line that begins with #!.
fn is_script(entry: io.WalkEntry) -> Bool {
  if entry.stat.kind is not (:file | :link) { return false }
  if entry.name.ends_with(".py") or entry.name.ends_with(".pyw") { return true }
  if entry.stat.kind != :file or (entry.name.split('/').last() else "").has('.') { return false }
  start = io.open(entry.path).read_exact(0, min(entry.stat.size, 128)) else return false
  start.starts_with("#!") and start.cut('\n').0.contains("python")
}

fn Sources.add_script(edit self, name: Str, path: Path) {
  id = io.stat(path).map(stat => (stat.device, stat.inode))
  if id is some(file) {
    if @seen.get(file) is some(known) {
      if known is some(script) { @scripts[script].other_paths.push(name) }
      return
    }

    @seen[file] = none
  }

  source = io.read(path)
  syntax = Parser.parse(source) catch e {
    line = if e.line is some(number) { ":{number}" } else { "" }
    return @problems.push("{name}{line}: {e.message}")
  }

  // A script that comes through a pipe isn't anywhere.
  @locations.push(io.real_path(path) catch _ { "/" })
  if id is some(file) { @seen[file] = @scripts.size }
  @scripts.push(Script { path: name, syntax: Frozen.of(syntax) })
}
