// What's known of the files that the scripts read. The tracer notes which it wants, and is run
// again once those have been looked for.
import ./python/paths
import ./sites { Script }

pub const max_bytes = 100_000

// A file as a script names it.
pub data Name { script: Size, text: Text }

// Its device and its inode.
pub type FileId = (Int, Int)

// `path` is how it's shown, and `location` is absolute.
pub data File { id: FileId, path: Text, location: Text }

pub type Contents = text(Text) | large | binary | broken(Text)

// A write to a tree may replace a folder, with all that's in it.
pub data Write { name: Name, is_tree: Bool, is_dated: Bool = false }

// What the scripts were seen to do with files.
pub data Uses {
  opened: Set<Name> = Set(),

  // The names from the clock, and whether the calendar covers them.
  picked: Map<Name, Bool> = Map(),
  sought: Set<Name> = Set(),
  written: Set<Write> = Set(),
  not_json: Set<FileId> = Set(),
  not_text: Set<FileId> = Set(),  // The binary files that are opened as text, or taken for JSON.
}

pub fn Uses.size(self) -> Int { @opened.size + @picked.size + @sought.size + @written.size }

pub data DataFiles {
  scripts: List<Text>,  // Where each one really is.
  folders: List<Text>,  // The same for those that were given.
  found: Map<Name, File?> = Map(),
  contents: Map<FileId, Contents> = Map(),
  written: Set<FileId> = Set(),
  written_trees: Set<Text> = Set(),
  made: Set<Text> = Set(),  // Where the scripts may make new files, or write under a dated name.
}

// What `__file__` gives. Its second slash marks the names that are built from it.
pub fn DataFiles.location_for(self, script: Size) -> Text { "/{@scripts[script]}" }

// A name that's built from the script's location is shown from where the script's own path starts.
fn DataFiles.as_named(self, name: Name, script_path: Str) -> Text {
  if not name.text.starts_with("//") { return name.text }
  way = paths.way_to(paths.normal(name.text), paths.cut_name(@scripts[name.script]).0)
  paths.normal(paths.join(paths.cut_name(script_path).0, way))
}

// Where a name is looked for, in order.
pub fn DataFiles.places(self, name: Name) -> List<Text> {
  var folder = paths.normal("{@scripts[name.script]}/.."), places = List<Text>()
  loop {
    places.push_unique(paths.normal("/{paths.join(folder, name.text).trim_start_chars("/")}"))
    above = paths.normal(paths.join(folder, ".."))
    if above == folder or @folders.all(given => paths.below(above, given) is none) { return places }
    folder = above
  }
}

pub fn DataFiles.file(self, name: Name) -> File? { try @found.get(name) }

pub fn DataFiles.is_written(self, file: File) -> Bool {
  @written.has(file.id) or @is_in_written_tree(file.location)
}

fn DataFiles.is_in_written_tree(self, location: Str) -> Bool {
  var folder = location
  while folder != "/" {
    folder = paths.cut_name(folder).0
    if @written_trees.has(folder) { return true }
  }

  false
}

// Whether the scripts write such files as these names from the clock stand for. A folder above
// those that the files are found in doesn't count.
pub fn DataFiles.are_written(self, names: [Name]) -> Bool {
  if @made.is_empty() and @written_trees.is_empty() { return false }
  highest = names.filter_map(name => @places(name).find((try @file(name)).location)).max()
  names.any(name => {
    places = @places(name)
    places.first_items((highest else places.size) + 1)
      .any(place => @made.has(place) or @is_in_written_tree(place))
  })
}

// What a file holds, unless it stays unknown data.
pub fn DataFiles.text(self, file: File) -> Text? {
  // Yesterday's state never passes for a deadline.
  claim if @written.has(file.id) { result is none }

  if @is_written(file) { return none }
  if @contents.get(file.id) is some(:text(text)) { text } else { none }
}

// The files that these names find, and that aren't UTF-8.
pub fn DataFiles.binary_files(self, names: [Name]) -> List<FileId> {
  names.filter_map(name => (try @file(name)).id).filter(id => @contents.get(id) is some(:binary))
}

// A line of the section "Data files". `problem` says why the file is broken.
pub data Listing { word: Text, path: Text, problem: Text? = none }

fn DataFiles.listing(self, file: File, uses: Uses) -> Listing {
  // A file is shown as read just if the tracer is given what it holds.
  claim (result.word == "read") == (@text(file) is not none)

  // A broken file never passes in silence.
  claim (result.word == "broken") == (result.problem is not none)

  // A file that isn't UTF-8 is an error just if a script wants its text, and none may write to it.
  claim if @contents.get(file.id) is some(:binary) and not @is_written(file) {
    result.word == (if uses.not_text.has(file.id) { "broken" } else { "binary" })
  }

  if @is_written(file) { return Listing { word: "written", path: file.path } }
  match @contents.get(file.id) else panic("each file that's opened has been looked at") {
    :text(_) => Listing { word: "read", path: file.path }
    :large => Listing { word: "large", path: file.path }
    :binary if uses.not_text.has(file.id) => Listing {
      word: "broken",
      path: file.path,
      problem: "it isn't UTF-8",
    }
    :binary => Listing { word: "binary", path: file.path }
    :broken(problem) => Listing { word: "broken", path: file.path, problem }
  }
}

pub fn DataFiles.listings(self, uses: Uses, scripts: [Script]) -> List<Listing> {
  var listings = List<Listing>(), seen = Set<FileId>()
  shown = uses.picked.filter_map((name, is_covered) => {
    if is_covered and @file(name) is not none { copy name } else { none }
  })

  for name in uses.opened.keys() + shown {
    if @file(name) is some(file) {
      if not seen.has(file.id) { listings.push(@listing(file, uses)) }
      seen.add(file.id)
    } else {
      listings.push_unique(Listing {
        word: "missing",
        path: @as_named(name, scripts[name.script].path),
      })
    }
  }

  listings.sorted_by(listing => listing.path[..])
}
