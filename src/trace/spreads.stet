// Follows values that are spread with `*` or `**`, and collected again.
part of tracer

// Returns what's spread as a table of this kind. Unknown data becomes a table of unknown items, so
// that it doesn't hide those that it's joined to.
fn Tracer.as_table(edit self, kind: Kind, source: TermId) -> TermId {
  if kind != :dict and @object(source) is not none and @rows(source) is some(fields) {
    return @terms.apply(:build(kind), fields.map(field => field.item))
  }

  table = @terms.apply(:builtin(builtins.conversion_to(kind)), [source])
  if @terms.is_unknown(table) { @terms.unknown_table(kind, table) } else { table }
}
