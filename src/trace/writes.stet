// Notes the files that the scripts may write to. What those hold today says nothing about tomorrow.
part of tracer

// The functions that write to a file, with the place and the name of the argument that names it.
table Writer   | python: Str                  | at: Size                       | parameter: Str | is_tree: Bool {
  copying      | "shutil.copy shutil.copy2 shutil.copyfile shutil.move" | 1    | "dst"          | false
  renaming     | "os.rename os.replace os.link os.symlink shutil.copytree" | 1 | "dst"          | true
  renaming_all | "os.renames"                 | 1                              | "new"          | true
  truncating   | "os.truncate"                | 0                              | "path"         | false
  fetching     | "urllib.request.urlretrieve" | 1                              | "filename"     | false
  logging      | "logging.FileHandler"        | 0                              | "filename"     | false
  logging_all  | "logging.basicConfig"        | 0                              | "filename"     | false
}

fn Tracer.watch_function(edit self, name: Str, arguments: Arguments) {
  if name == "os.open"
      and @files.dotted_names.get(@argument(arguments, 1, "flags")) != "os.O_RDONLY" {
    return @note_write(@argument(arguments, 0, "path"))
  }

  writer = Writer.all.first_where(one => one.python.words().has(name)) else return
  target = @argument(arguments, writer.at, writer.parameter)
  @note_write(target, writer.is_tree)
  if writer != :copying { return }

  // The target may be a folder, or take the place of one.
  source = @terms.apply(:path_function(:new), [@argument(arguments, 0, "src")])
  inner = @terms.apply(:path_function(:name), [source])
  @note_write(@terms.apply(:path_function(:join), [target, inner]), is_tree: true)
}

fn Tracer.watch_method(edit self, receiver: TermId, method: Str, arguments: Arguments) {
  match method {
    "write_text" | "write_bytes" | "touch" | "symlink_to" | "hardlink_to" => @note_write(receiver)

    // The path that's renamed may be unknown, as a temporary file's is.
    "rename" | "replace" if arguments.all() is [target] => @note_write(target, is_tree: true)
    "to_csv" | "to_json" => @note_write(@argument(arguments, 0, "path_or_buf"))
    else => {}
  }
}

// A tree is a file, or a folder with all that's in it.
fn Tracer.note_write(edit self, name: TermId, is_tree: Bool = false) {
  @note_name(name)
  if @is_dated_name(name) {
    text = @terms.apply(:builtin(:to_text), [name])
    _ = @use_dated_name(text, if is_tree { :replaces_tree } else { :writes })
  }

  for one in @terms.value(name)?.alternatives() else [] {
    text = one.as_file_name() else continue
    @files.uses.written.add(Write { name: Name { script: @script(), text }, is_tree })
  }
}
