// Follows a file's name that comes from the clock, as with one file a year.
part of tracer

// What a script does with such a name.
type Access = opens | seeks | writes | replaces_tree

// A name by its position among the sampled ones, with the script that uses it and how.
type NameUse = (Size, Size, Access)

fn Tracer.is_dated_name(self, name: TermId) -> Bool {
  @terms.can_vary(name) and not @terms.is_unknown(name)
}

// Returns the files that are there, or none if they make no table. The first time that a name is
// used in a way, all that it may be is noted.
fn Tracer.use_dated_name(edit self, name: TermId, access: Access) -> TermId? {
  if not @has_steps_left() { return none }
  (number, names) = try @files.sampled_names.of(@terms, name, @horizon)
  key: NameUse = (number, @script(), access)
  if not @files.tables.has(key) {
    noted = @files.uses.size()
    @files.tables[key] = @note_names(names, access)
    @steps += (@files.uses.size() - noted) / 4  // Each has to be looked for.
  }

  @files.tables[key]
}

// `names` says for each whether it's asked for on a day that the calendar covers.
fn Tracer.note_names(edit self, names: Map<Text, Bool>, access: Access) -> TermId? {
  (known, script) = (copy try @files.data, @script())
  if access is :writes | :replaces_tree {
    for text, _ in names {
      @files.uses.written.add(Write {
        name: Name { script, text },
        is_tree: access == :replaces_tree,
        is_dated: true,
      })
    }

    return none
  }

  wanted = names.map((text, _) => Name { script, text })
  is_known = wanted.all(name => known.found.has(name))
  if is_known and known.are_written(wanted) { return none }
  var files = Collection.new(:dict)
  for name in wanted {
    if access == :seeks {
      @files.uses.sought.add(name)
    } else {
      edit is_shown = @files.uses.picked.get_or_insert(name, false)
      is_shown = is_shown or names[name.text]
    }

    if known.file(name) is none { continue }
    files.put(:text(name.text), if access == :opens { @text_of(name) } else { :null })
  }

  if is_known { @terms.file_table(files.into_value()) } else { none }
}

// Whether a file of a table is found on a day that the calendar covers.
fn Tracer.is_shown(self, name: Value) -> Bool {
  name is :text(text) and @files.uses.picked.get(Name { script: @script(), text }) == true
}

// Notes a lookup among the files. Returns whether there's one, and its text if it's opened.
fn Tracer.look_up_file(edit self, span: Span, path: TermId, access: Access) -> (TermId, TermId)? {
  name = @terms.apply(:builtin(:to_text), [path])
  table = try @use_dated_name(name, access)
  some(:collection(files)) = @terms.value(table) else panic("it's a dict")
  if files.items.is_empty() {
    // Files may be there on another day, whichever part of the clock names them.
    maybe = @terms.opaque([name, @terms.today()])
    @add_site(span, :lookup(Lookup { table, value: maybe }), maybe)
    return (maybe, maybe)
  }

  is_there = @terms.apply(:has_key, [table, name])
  lookup = Lookup { table, value: is_there, raises: access == :opens, is_file: true }
  if access == :opens {
    @add_raising_site(span, :lookup(lookup), is_there)
  } else {
    @add_site(span, :lookup(lookup), is_there)
  }

  @watch_caps(span, table, name, is_there)
  for at, text in files.values {
    if text == :unknown and @is_shown(files.items[at]) { @count_risk() }
  }

  (is_there, @terms.apply(:subscript, [table, name]))
}
