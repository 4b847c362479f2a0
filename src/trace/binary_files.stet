// Follows the bytes of a file that isn't UTF-8, only to see whether a script wants its text.
part of tracer

// `opened` is what `open` gives for this name. Returns that, or an unknown that can be told apart.
fn Tracer.watch_opening(edit self, name: TermId, is_text: Bool, opened: TermId?) -> TermId? {
  known = copy @files.data else return opened
  if not known.contents.any((_, contents) => contents is :binary) { return opened }
  texts = if @is_dated_name(name) {
    text = @terms.apply(:builtin(:to_text), [name])
    @files.sampled_names.of(@terms, text, @horizon)?.1.keys()
  } else {
    file_names(@terms.value(name) else :unknown)
  }

  files = known.binary_files((texts else []).map(text => Name { script: @script(), text }))
  if is_text { @files.uses.not_text.extend(files) }
  if is_text or files.is_empty() { opened } else { @as_bytes(opened else unknown, files) }
}

fn Tracer.as_bytes(edit self, value: TermId, take files: List<FileId>) -> TermId {
  identified = @terms.identified(value)
  @files.bytes_of[identified] = files
  identified
}

// Returns a value that's been made from these, such as a file's line.
fn Tracer.made_from(edit self, sources: [TermId], value: TermId) -> TermId {
  files = sources.flat_map(source => @files.bytes_of.get(source) else [])
  if files.is_empty() or value == null { value } else { @as_bytes(value, files) }
}

// Notes a call that needs its argument to be text, such as `json.loads(bytes)`.
fn Tracer.want_text(edit self, arguments: Arguments) {
  for source in arguments.all() {
    @files.uses.not_text.extend(@files.bytes_of.get(source) else [])
  }
}
