// Finds and reads the files that the scripts read, inside the folders that were given.
import io
import ./data_files { Contents, DataFiles, File, Listing, Name, Uses, max_bytes }
import ./horizon { Horizon }
import ./python/paths
import ./sites { Trace }
import ./sources { Folder, Sources }
import ./trace/tracer

type Finder { folders: read List<Folder>, known: DataFiles }

// One file may name another, so the scripts are followed until they want nothing new.
pub fn traces(sources: Sources, horizon: Horizon) -> (List<Trace>, List<Listing>) {
  var finder = Finder {
    folders: sources.folders,
    known: DataFiles {
      scripts: sources.locations,
      folders: sources.folders.map(folder => copy folder.location),
    },
  }

  loop {
    before = Frozen.of(copy finder.known)
    (found, uses) = tracer.traces_with(sources.scripts, horizon, before)
    finder.learn(uses)
    if finder.known == before.value { return (found, finder.known.listings(uses, sources.scripts)) }
  }
}

fn Finder.learn(edit self, uses: Uses) {
  for write in uses.written {
    file = @find(write.name)
    places = if file is some(found) {
      [copy found.location].list()
    } else {
      @known.places(write.name)
    }

    if file is some(found) { @known.written.add(found.id) }
    if file is none or write.is_dated { @known.made.extend(places) }
    if write.is_tree { @known.written_trees.extend(places) }
  }

  for name in uses.sought { _ = @find(name) }
  for name in uses.opened.keys() + uses.picked.keys() {
    file = @find(name) else continue
    if not (@known.contents.has(file.id) or @known.is_written(file)) {
      @known.contents[file.id] = @read(file)
    }
  }

  for id in uses.not_json { @known.contents[id] = :broken("it isn't JSON") }
}

// Returns how a location is shown, and its path. No link can lead that out of its folder.
fn Finder.path_to(self, location: Str) -> (Text, Path)? {
  for folder in @folders {
    name = paths.below(location, folder.location) else continue
    return (
      folder.prefix + name,
      if name.is_empty() { folder.path } else { try folder.path.inside(name) },
    )
  }

  none
}

fn Finder.find(edit self, name: Name) -> File? {
  if not @known.found.has(name) { @known.found[name] = @search(name) }
  @known.file(name)
}

fn Finder.search(self, name: Name) -> File? {
  for location in @known.places(name) {
    (shown, path) = @path_to(location) else continue

    // A link that leads out of the folder is denied, and one in a circle is invalid.
    stat = (io.stat(path) catch _ { continue }) else continue
    return File { id: (stat.device, stat.inode), path: shown, location }
  }

  none
}

fn Finder.read(self, file: File) -> Contents {
  (_, path) = @path_to(file.location) else panic("it was found there")
  {
    // Opening a pipe would wait for its writer.
    stat = io.stat(path) else fail io.error(path, :missing)
    if stat.kind != :file { return :broken("it isn't a plain file") }
    if stat.size > max_bytes { return :large }
    text = io.read(path, max_bytes).into_text() else return :binary
    Contents.text(text.trim_prefix("\u{feff}"))
  } catch e {
    :broken("it can't be read: {e.reason}")
  }
}
