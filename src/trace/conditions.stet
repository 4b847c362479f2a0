// Follows `and`, `or` and `not`, and keeps track of which conditions they join.
part of tracer

// Returns the site of a value that's used as a condition, and makes one if it has none.
fn Tracer.condition_site(edit self, id: ExpressionId, value: TermId) -> SiteId? {
  if not @site_of.has(value) { @add_site(@span(id), :condition([]), value) }
  try @site_of.get(value)
}

fn Tracer.join_conditions(
  edit self,
  span: Span,
  whole: TermId,
  operands: [(ExpressionId, TermId)],
) {
  if @site_of.has(whole) or not @terms.can_vary(whole) { return }
  parts = operands.filter_map(((id, value)) => @condition_site(id, value))
  for part_id in parts { @sites[part_id].is_part = true }
  @add_site(span, :condition(parts), whole)
}

fn Tracer.follow_negation(edit self, span: Span, operand: ExpressionId) -> TermId {
  value = @follow(operand)
  whole = @terms.negate(value)
  @join_conditions(span, whole, [(operand, value)])
  whole
}

fn Tracer.follow_junction(
  edit self,
  span: Span,
  junction: Operation,
  ids: [ExpressionId],
) -> TermId {
  outer = @context
  first_site = @sites.size
  var whole = @follow(ids[0])
  var operands: List<(ExpressionId, TermId)> = [(ids[0], whole)]
  for id in ids[1..] {
    goes_on = if junction == :conjunction { @terms.as_test(whole) } else { @terms.negate(whole) }
    if @terms.truth(goes_on) == false { break }
    @context = outer
    @assume(goes_on)
    value = @follow(id)
    operands.push((id, value))
    whole = if @terms.truth(goes_on) == true { value } else { @join(junction, whole, value) }
  }

  @context = outer
  @join_conditions(span, whole, operands)

  // A lookup is listed by itself, so it has to learn of unknown data further along.
  if @terms.get(whole).is_uncertain {
    for edit site in @sites[first_site..] {
      if site.role is :lookup(lookup) and not lookup.raises { site.is_uncertain = true }
    }
  }

  whole
}

fn Tracer.join(edit self, junction: Operation, left: TermId, right: TermId) -> TermId {
  // In `day or date.today()`, the right side is a fallback and not a condition.
  is_fallback = junction == :disjunction and not @site_of.has(right) and right != yes
  if is_fallback and @terms.is_renewed(left) { return @terms.any_of([left, right]) }
  if is_fallback and @terms.is_unknown(left) { return @terms.guess(right) }
  if not @terms.reads_clock(left) and not @terms.reads_clock(right) {
    return @terms.apply(junction, [left, right])
  }

  // A default such as 0 is only there to be replaced.
  if is_fallback and @terms.is_guess(left) and @terms.value(left) is some(value) {
    return @terms.choose(unknown, if value.truth() == true { left } else { unknown }, right)
  }

  @terms.apply(junction, [@terms.as_test(left), @terms.as_test(right)])
}

// Notes that what follows only runs if this test is true.
fn Tracer.assume(edit self, test: TermId) {
  if @terms.truth(test) != true { @context.sure_attempts = 0 }
  if @terms.get(test).is_uncertain { @context.is_uncertain = true }
  if @terms.can_vary(test) { @context.guard = @terms.both(@context.guard, test) }
}
