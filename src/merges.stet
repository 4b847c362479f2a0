// Each branch that may change a table doubles its forms. These are the three fallbacks for when the
// two sides' forms can't all be kept, in the order in which `Tracer.merge_values` tries them. Each
// returns none where it doesn't apply.
part of terms

// A loop over thousands of rows would copy each form of a long table for each. So one that's unsure
// already becomes a guess at its fullest form.
pub fn Terms.merge_long_load(edit self, first: TermId, second: TermId) -> TermId? {
  if not (@get(first).is_uncertain and @get(second).is_uncertain) { return none }
  (_, longest) = try @forms_of(first, second)
  if longest.items.size <= operation.max_alternatives { return none }
  @guess(@constant(:collection(longest)))
}

// For too many forms that agree on their dates, and keep no times. This returns a guess at the one
// table that stands for them.
pub fn Terms.merge_same_dates(edit self, first: TermId, second: TermId) -> TermId? {
  (tables, longest) = try @forms_of(first, second)
  if tables.any(table => table.kind != longest.kind or table.has_kept) { return none }
  if not tables.any(table => Value.collection(table).is_dated()) { return none }
  if longest.kind == :dict { return @guess(@constant(try common_dict(tables))) }
  are_alike =
    tables.all(table => has_known_items_of(table, longest) and has_known_items_of(longest, table))
  if not are_alike { return none }
  var items = List<Value>()
  for item in longest.items {
    if item.is_unknown() { items.push_unique(:more) } else { items.push(item) }
  }

  @guess(@constant(collect(longest.kind, items)))
}

// For too many forms that keep times. No two readings are the same, so it only takes a few
// branches. This returns what stands for them all, unless it's a long log.
pub fn Terms.merge_kept_times(edit self, first: TermId, second: TermId) -> TermId? {
  (one, other) = (try @value(first), try @value(second))
  if not (one.is_table() and other.is_table() and (one.has_kept() or other.has_kept())) {
    return none
  }

  merged = @either_table(one, other)
  is_exact = merged.is_table() and not @is_guess(first) and not @is_guess(second)
  largest = fullest((if merged.is_table() { merged } else { one }))
  :collection(table) = largest else return none
  if table.items.size > operation.max_alternatives { return none }
  if is_exact { @constant(merged) } else { @guess(@constant(largest)) }
}

// Returns the forms that either side may have, and the longest. It's none unless all are tables.
fn Terms.forms_of(
  self,
  first: TermId,
  second: TermId,
) -> (List<Frozen<Collection>>, Frozen<Collection>)? {
  forms = (try @value(first)).alternatives() + (try @value(second)).alternatives()
  tables = forms.filter_map(form => if form is :collection(table) { copy table } else { none })
  if tables.size < forms.size { return none }
  longest = copy try tables.max_by(table => table.items.size)
  (tables, longest)
}

fn has_known_items_of(table: Collection, other: Collection) -> Bool {
  other.items.all(item => item.is_unknown() or table.items.has(item))
}

// The entries that only some have are left unknown, so that a long loop can't make it grow.
fn common_dict(dicts: [Frozen<Collection>]) -> Value? {
  var common = Collection.new(:dict)
  for dict in dicts {
    for at, key in dict.items {
      entry = dict.values[at]
      if not dicts.all(other => other.items.has(key)) {
        if key.is_dated() or entry.is_dated() { return none }
        if not common.has_more { common.put(:more, :unknown) }
        continue
      }

      held = common.items.find(key).map(place => copy common.values[place])
      if held is none or (held == :unknown and entry != :unknown) {
        common.put(key, entry)
      } else if entry != :unknown and held != entry {
        return none
      }
    }
  }

  common.into_value()
}
