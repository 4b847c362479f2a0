// A file that's named from the clock is a lookup in a dict of the files that are there. What's made
// of it is made of each of those, so that it stays a lookup in a table that's as good as written.
part of terms

pub fn Terms.file_table(edit self, take files: Value) -> TermId {
  table = @constant(files)
  @file_tables.add(table)
  table
}

// What a term is for each file, and the name that picks one.
pub fn Terms.by_file(self, id: TermId) -> (Frozen<Collection>, TermId)? {
  :applied(:subscript, [table, name]) = @get(id).form else return none
  if @file_tables.has(table) and @value(table) is some(:collection(files)) {
    (files, name)
  } else {
    none
  }
}

fn Terms.apply_to_files(edit self, operation: Operation, given: [TermId]) -> TermId? {
  if @file_tables.is_empty() or operation.can_raise() { return none }
  if operation is not (:builtin(_) | :subscript | :has_key | :slice) { return none }
  at = try given.find_where(id => @can_vary(id))
  (files, name) = try @by_file(given[at])
  others = given[..at] + given[at + 1..]
  if others.any(id => @can_vary(id) or @get(id).is_uncertain or @get(id).has_kept) { return none }

  values = others.filter_map(id => @value(id))
  table = @file_table(files.map_values(one => operation.apply(values[..at] + [one] + values[at..])))
  @apply_as_given(:subscript, [table, name])
}
