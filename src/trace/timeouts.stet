// Tells a loop's or a callback's timeouts from the deadlines that a script writes.
part of tracer

// Follows a test or a lookup again for each case of a value that's unknown.
fn Tracer.follow_cases(edit self, value: TermId, follow_one: fn(edit Tracer, TermId)) {
  if not @terms.is_unknown(value) { return }
  first_site = @sites.size
  for case in copy @terms.get(value).cases { follow_one(edit self, case) }
  for edit site in @sites[first_site..] {
    site.is_case = true
    site.is_past = site.role is :lookup(_) or @terms.is_past(site.term)
  }
}

// Whether a variable that may be an earlier reading may now hold something that it couldn't before.
fn Tracer.adds_to_renewal(self, before: TermId, after: TermId) -> Bool {
  @terms.is_renewed(after)
    and (not @terms.is_renewed(before)
      or @terms.origin(after) != @terms.origin(before)
      or @terms.deadlines(after).size > @terms.deadlines(before).size)
}

// A loop's last turn shows which of its tests are timeouts. On the turns before, such a test may
// have met a placeholder such as None, which isn't unknown data.
fn Tracer.mark_timeouts(edit self, first_site: SiteId, last_turn: SiteId, first_timeout: Size) {
  places = Set.of(@loops.timeout_tests[first_timeout..])
  for edit site in @sites[first_site..last_turn] {
    if places.has(site.place) { site.is_timeout = true }
  }
}

// Notes what a callback has made of a variable.
fn Tracer.note_changed(edit self, name: Str, before: TermId, written: TermId) {
  @found.by_callbacks.add(name)
  after = @terms.any_of([before, written])
  if @terms.is_renewed(after) { @found.renewed.add(name) }
  if (@terms.origin(after) != :clock and @terms.truth(written) != false)
      or @terms.deadlines(after).size > @terms.deadlines_of_any([before]).size {
    @found.replaced.add(name)
  }
}

// Returns what a variable may hold, if callbacks only renew it from the clock or clear it.
fn Tracer.renewed_by_callbacks(edit self, name: Str, value: TermId) -> TermId? {
  if not @earlier.renewed.has(name) or @earlier.replaced.has(name) { return none }
  if value == null { @terms.blank(:clock, []) } else { @terms.likely(value) }
}
