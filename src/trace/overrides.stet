// Notes where unknown data may replace what the scripts have written, which makes that a guess.
part of tracer

// `changed` is what `table` becomes when the entries of `more` are put into it.
fn Tracer.overridden(edit self, table: TermId, more: TermId, changed: TermId) -> TermId {
  if @has_unknown_key(more) { @doubt_keys(table, changed) } else { changed }
}

// `entries` is a dict, or a table of pairs.
fn Tracer.has_unknown_key(edit self, entries: TermId) -> Bool {
  @terms.is_unknown(entries)
    or @has_key_that(entries, key => key is :unknown | :more)
    or @terms.outline(entries).alternatives().any(one => {
      one is :collection(pairs)
        and pairs.kind != :dict
        and pairs.items.any(item => { item is :collection(pair) and pair.items is [:unknown, _] })
    })
}

// Whether `table[key] = value` lets unknown data take the place of a written date.
fn Tracer.may_replace_date(self, table: TermId, key: TermId, value: TermId) -> Bool {
  if not (@terms.get(key).is_uncertain or @terms.get(value).is_uncertain) { return false }
  contents = @terms.value(table) else return false
  if @terms.get(key).is_uncertain { return contents.is_dated() }
  wanted = @terms.value(key) else return false
  contents.alternatives().any(one => lookups.subscript(one, wanted).is_dated())
}

// A table that a branch picked, or that a loop took from another, has a term of its own. So where
// unknown data may replace its entries, this makes guesses of the tables that it came from.
fn Tracer.doubt_sources(edit self, owner: ExpressionId, table: TermId) {
  if @syntax().expression(owner).form is :subscript(_, _) { return }  // It's put back there.
  var seen = Set.of([@original(table)]), waiting = seen.keys()
  while waiting.pop() is some(inner) {
    for source in @terms.sources_of(inner) {
      (original, latest) = (@original(source), @latest(source))
      if seen.has(original) { continue }
      seen.add(original)
      waiting.push(original)
      if @tables.outer.has(inner) and @is_changeable(source) { continue }  // `put_back` sees to it.
      doubted = @terms.guess(latest)
      @doubt_entries(latest)
      @write(:contents(original), doubted)
      @put_back(latest, doubted, [original])
    }
  }
}

// `changed` is what `table` becomes when something is put under an unknown key.
fn Tracer.doubt_keys(edit self, table: TermId, changed: TermId) -> TermId {
  if @has_key_that(table, key => not key.is_unknown()) { @terms.guess(changed) } else { changed }
}

fn Tracer.has_key_that(edit self, table: TermId, is_wanted: fn(Value) -> Bool) -> Bool {
  @terms.outline(table).alternatives().any(one => {
    one is :collection(dict) and dict.kind == :dict and dict.items.any(key => is_wanted(key))
  })
}

// `first | second`, in which the second's entries win.
fn Tracer.united(edit self, first: TermId, second: TermId, whole: TermId) -> TermId {
  result = @overridden(first, second, whole)
  if @terms.is_guess(result)
      and not @terms.get(second).is_uncertain
      and @terms.value(second) is some(:collection(dict))
      and dict.kind == :dict
      and not dict.has_more {
    for at, key in dict.items {
      if key is :text(name) {
        @write_entry(result, :name(name), @terms.constant(dict.values[at]))
      }
    }
  }

  result
}

// Whether unknown data may stand in the place of one of the scripts' objects or functions. One that
// may only be None instead is still written.
fn Tracer.may_be_replaced(self, term: TermId) -> Bool {
  @terms.is_guess(term) and @terms.origin(term) != :written and @is_own(term)
}

// Returns a guess at what such an object gives. A table has to stay the same table.
fn Tracer.doubted(edit self, value: TermId) -> TermId {
  if value == null or @terms.can_vary(value) { return value }
  guess = @terms.guess(value)
  if guess != value and @terms.value(value)?.is_table() == true {
    @write(:contents(@original(value)), guess)
  }

  guess
}

// `setattr` with an unknown name.
fn Tracer.doubt_attributes(edit self, owner: TermId) {
  match @object(owner) {
    some(:class(scope) | :instance(scope)) => @doubt_variables(scope)
    some(:module(module)) if @imports.modules.script(module) is some(script) =>
      @doubt_variables(script)
    else => @doubt_entries(owner)
  }
}

// Makes guesses of the written values that a scope has, or gets from its classes.
fn Tracer.doubt_variables(edit self, scope: ScopeId) {
  for name in @store.names_in(@with_bases(scope)) {
    owner = @find_owner([scope], name) else panic("it's a variable of one of them")
    value = @latest(@store.get(:variable(owner, name)) else panic("that's its owner"))
    if @terms.value(value) is some(known)
        and known is not :object(_)
        and not name.starts_with("_") {
      @write(:variable(scope, name), @terms.guess(value))
    }
  }
}

fn Tracer.with_bases(self, scope: ScopeId) -> List<ScopeId> {
  [scope] + @scopes[scope].bases.flat_map(base => @with_bases(base))
}
