// Notes the lookups that a table can run out for, and the calculations that can raise.
part of tracer

fn Tracer.follow_subscript(edit self, span: Span, container: TermId, given: TermId) -> TermId {
  @follow_cases(given, (edit tracer, case) => {
    _ = tracer.follow_subscript(span, container, case)
  })

  if @any_candidate(container) is some(row) { return row }
  key = @row_key(container, given)
  value = @entry(container, key)
  if @terms.can_vary(value) {
    has_key = @has_key(container, key)
    @add_raising_site(span, :lookup(Lookup { table: container, value, raises: true }), has_key)
    @watch_caps(span, container, key, has_key)
  }

  value
}

// An unknown key, such as a shop's name, may pick any of a dict's entries or of a list's objects.
fn Tracer.entry(edit self, container: TermId, key: TermId) -> TermId {
  if @terms.is_blank(key)
      and @terms.value(container) is some(:collection(table))
      and (table.kind == :dict or table.items.any(item => item is :object(_))) {
    return @terms.guess(@terms.constant(operation.one_of(table.entries())))
  }

  found = @terms.apply(:subscript, [container, key])
  may_be_lost = @terms.get(container).is_uncertain
    and not @terms.is_only_selected(container)
    and @entry_key(key) is :name(_)
  is_lost =
    found == unknown or (may_be_lost and @terms.can_vary(container) and @sample(found) == :unknown)
  known = if is_lost { @terms.maybe_known(container, key) } else { none }
  @read_entry(container, @entry_key(key), known else @inner_table(container, key, found))
}

fn Tracer.has_key(edit self, container: TermId, key: TermId) -> TermId {
  if @stored(container, @entry_key(key)) is not none { return yes }
  if @is_unknown_key(container, key) { unknown } else { @terms.apply(:has_key, [container, key]) }
}

// The day in a loaded dict has no say in which other keys it has.
fn Tracer.is_unknown_key(edit self, table: TermId, key: TermId) -> Bool {
  some(:text(name)) = @terms.value(key) else return false
  if not @terms.can_vary(table) or not @terms.get(table).is_uncertain { return false }
  @terms.outline(table).alternatives().all(one => {
    one is :collection(dict)
      and dict.kind == :dict
      and dict.find(:text(name)) is :unsure
      and not dict.items.any(item => item.has_kept())
  })
}

// `dict.get(key, fallback)`
fn Tracer.follow_get(
  edit self,
  span: Span,
  container: TermId,
  given: TermId,
  fallback: TermId,
) -> TermId {
  @follow_cases(given, (edit tracer, case) => {
    _ = tracer.follow_get(span, container, case, fallback)
  })

  // The fallback is one more row, for a key that the table lacks.
  key = @row_key(container, given)
  if @terms.get(key).form is :selector and fallback != null and not @terms.is_unknown(fallback) {
    @terms.add_keys(key, [:null])
  }

  has_key = @has_key(container, key)
  entry = @entry(container, key)
  value = @terms.choose(has_key, entry, fallback)
  if @terms.can_vary(key) {
    @add_site(span, :lookup(Lookup { table: container, value }), has_key)
    @watch_caps(span, container, key, has_key)
  }

  value
}

// `item in container`, or with `is_negated`, `item not in container`.
fn Tracer.follow_membership(
  edit self,
  span: Span,
  item: TermId,
  container: TermId,
  is_negated: Bool,
) -> TermId {
  is_tuple = @terms.get(item).form is :applied(:build(:tuple), _)
  wanted = if is_tuple { @row_key(container, item) } else { item }
  value = @terms.apply(:compare(:within), [wanted, container])
  @add_site(span, :lookup(Lookup { table: container, value }), value)
  @watch_caps(span, container, item, value)
  if is_negated { @negate_in_place(value) } else { value }
}

// Notes each cap that `min` puts on a key. It only counts while the table has that key.
fn Tracer.watch_caps(edit self, span: Span, table: TermId, key: TermId, has_key: TermId) {
  var caps = @terms.caps_in(key)
  caps.retain((_, cap) => cap.is_min)
  if caps.is_empty() { return }
  free_key = @terms.without_caps(key, caps)
  if free_key == key { return }
  is_same = @terms.apply(:compare(:equal), [key, free_key])
  outer = @context
  @assume(has_key)
  for _, cap in caps {
    is_within = @terms.apply(:compare(:at_most), [cap.free, cap.limit])
    role = Role.lookup(Lookup { table, value: unknown, is_cap: true })
    @add_site(span, role, @terms.either(is_within, is_same))
  }

  @context = outer
}

// The `not` of `not in`, which shares the site of what it negates.
fn Tracer.negate_in_place(edit self, value: TermId) -> TermId {
  negated = @terms.negate(value)
  if @site_of.get(value) is some(site) { @site_of[negated] = site }
  negated
}

// Notes a call such as `today.replace(year=2029)`, which has no answer on some days.
fn Tracer.watch_calculation(edit self, span: Span, value: TermId) {
  :applied(operation, operands) = @terms.get(value).form else return
  if not operation.can_raise() { return }

  // An exception that only passes through has a site of its own.
  outer = @context
  for operand in copy operands {
    if @terms.can_vary(operand) {
      @context.guard = @terms.both(@context.guard, @terms.succeeds(operand))
    }
  }

  @add_raising_site(span, :calculation(value), @terms.succeeds(value))
  @context = outer
}

fn Tracer.add_raising_site(edit self, span: Span, take role: Role, succeeds_term: TermId) {
  outer = @context
  @context.guard = @terms.both(@context.guard, @terms.negate(succeeds_term))
  @add_site(span, role, succeeds_term)
  @context = outer
}
