// Takes both sides of a branch, and then merges what they've written.
part of tracer

// How often a table with the time in it is cut down to fewer alternatives before it's given up.
const max_thinnings = 8

// One side of a branch, while it's being followed.
type Fork { test: TermId, mark: Mark, outer: Context }

fn Tracer.follow_test(edit self, id: ExpressionId) -> TermId {
  value = @follow(id)
  if @condition_site(id, value) is some(site) { @sites[site].is_tested = true }
  @terms.as_test(value)
}

fn Tracer.fork(edit self, test: TermId) -> Fork {
  fork = Fork { test, mark: @mark(), outer: @context }
  @assume(test)
  @context.sure_attempts = 0
  if @context.path is some(path) { @context.path = @terms.both(path, test) }
  fork
}

fn Tracer.rewind(edit self, fork: Fork) -> Writes {
  scope = @context.scope
  has_ended = @exit(:returns) == yes or @exit(:raises) == yes
  @context = fork.outer
  var writes = @store.rewind(fork.mark)

  // The code that follows doesn't see the locals of a side that has returned. The new ones are
  // kept, since a closure may use them.
  if has_ended and @scopes[scope].is_call {
    writes.retain(
      (slot, _) => slot is not :variable(_, _) or slot.scope() != scope or @store.get(slot) is none
    )
  }

  writes
}

// Calls `side` with true, with false or with both, as the test allows.
fn Tracer.branch(edit self, test: TermId, side: fn(edit Tracer, Bool)) {
  if @thrown is not none { return }
  if @terms.truth(test) is some(truth) { return side(edit self, truth) }
  first = @fork(test)
  side(edit self, true)
  if_true = @rewind(first)

  second = @fork(@terms.negate(test))
  side(edit self, false)
  if_false = @rewind(second)
  @merge(test, if_true, if_false)
}

// A slot that has been changed.
type Effect { slot: Slot, before: TermId, after: TermId }

// Takes back the changes that nothing has overwritten since.
fn Tracer.undo(edit self, effects: [Effect]) {
  for effect in effects {
    if @store.get(effect.slot) == effect.after { @store.set(effect.slot, effect.before) }
  }
}

fn Tracer.unwritten_value(self, slot: Slot) -> TermId? {
  match slot {
    :exit(_, _) => no
    :contents(original) => original

    // An attribute that only one side sets is its class's default on the other.
    :variable(scope, name) => {
      default = try @store.get(:variable(try @find_owner(@scopes[scope].bases, name), name))
      if @is_dated(default) { default } else { none }
    }
    :entry(_) | :position(_) | :result(_) => none
  }
}

fn Tracer.merge(edit self, test: TermId, if_true: Writes, if_false: Writes) {
  var selector: TermId? = none
  for slot in Set.of(if_true.keys() + if_false.keys()) {
    before = @store.get(slot) else @unwritten_value(slot)
    merged = match (if_true.get(slot) else before, if_false.get(slot) else before) {
      (some(first), some(second)) if @holds_a_pick(slot, first, second) =>
        @merge_values(slot, @side_test(test, [first, second], edit selector), first, second)
      (some(first), some(second)) => @merge_values(slot, test, first, second)

      // A script that works only reads a variable where it has been set.
      (some(only), none) | (none, some(only)) => only
      (none, none) => panic("one side wrote this slot")
    }

    @write(slot, merged)
  }
}

fn Tracer.merge_values(
  edit self,
  slot: Slot,
  test: TermId,
  first: TermId,
  second: TermId,
) -> TermId {
  if @merge_entry(slot, first, second) is some(value) { return value }
  if slot is :contents(_)
      and test == unknown
      and @context.unrolled_loop is not none
      and @terms.merge_long_load(first, second) is some(table) {
    return table
  }

  var chosen = @terms.choose(test, first, second)
  has_too_many = chosen == unknown
    or (@terms.value(chosen) is some(:either(forms)) and forms.size > operation.max_alternatives)
  if has_too_many { chosen = @terms.merge_same_dates(first, second) else chosen }
  merged = @with_entries_of(@made_from([first, second], chosen), [first, second])

  // It would be slow to do this again and again, as for each of a loop's rows.
  is_spent =
    (@tables.thinnings.get(slot) else 0) >= max_thinnings or @context.unrolled_loop is not none
  if not @terms.is_blank(merged) or is_spent { return merged }
  thinned = @terms.merge_kept_times(first, second) else return merged
  @tables.thinnings.increment(slot)
  thinned
}

fn Tracer.follow_choice(
  edit self,
  test_id: ExpressionId,
  if_true: ExpressionId,
  if_false: ExpressionId,
) -> TermId {
  test = @follow_test(test_id)
  var first = unknown, second = unknown
  @branch(test, (edit tracer, is_true) => {
    if is_true { first = tracer.follow(if_true) } else { second = tracer.follow(if_false) }
  })

  var selector: TermId? = none
  chosen = @terms.choose(@side_test(test, [first, second], edit selector), first, second)
  @made_from([first, second], chosen)
}
