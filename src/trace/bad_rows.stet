// Follows a known row that raises, such as a text that isn't a date, to the handler of a `try` that
// guards it. Until it gets there nothing is run. Any other step that may raise is left to the
// `try`'s stages.
part of tracer

// A loop over known rows. What's been made since `start` is taken to be made from its row.
type RowLoop {
  scope: ScopeId,
  start: TermId,
  is_guess: Bool = false,
  clock_picked_at: Place? = none,
}

// A script, and a `try` statement in it.
type AttemptId = (Size, StatementId)

// What only shows part of the way through a load, so that the scripts have to be followed again.
type Loaders {
  // A bad row that ends the load would end the calendar too. In these it's taken for unknown data.
  unguarded: Set<AttemptId> = Set(),

  // The loops whose guarded rows are in a table that the clock picks.
  clock_picked: Set<Place> = Set(),
}

// A `try` whose body is being run. A guard is one in a loop over known rows, or in a function.
type Attempt {
  id: AttemptId,
  handlers: List<Catch>,
  is_guard: Bool,
  is_in_row: Bool,
  start: Tally,
  first_site: SiteId,
  first_term: TermId,
  stage_start: TermId,  // The first term of its latest stage.
}

// An exception that's on its way, with the state in which it was raised.
type Thrown { exception: Exception, mark: Mark, failures: Failures }

fn Tracer.begin_attempt(edit self, statement: StatementId, handlers: [Handler]) {
  id = (@script(), statement)
  is_in_row = @context.row_loop is not none
  @context.sure_attempts += 1
  @tries.attempts.push(Attempt {
    id,
    handlers: handlers.map(handler => Catch { exceptions: handler.exceptions }),
    is_guard: (is_in_row or @scopes[@context.scope].is_call)
      and not @tries.loaders.unguarded.has(id),
    is_in_row,
    start: @tally,
    first_site: @sites.size,
    first_term: @terms.next_id(),
    stage_start: @terms.next_id(),
  })
}

fn Tracer.end_attempt(edit self) -> Attempt {
  @context.sure_attempts -= 1
  attempt = @tries.attempts.pop() else panic("it has begun")
  if @may_have_raised(attempt) { _ = @mark() }  // Its handlers need the tables as they are now.
  attempt
}

// Raises an exception, if it surely gets to a guard that catches it. Returns whether it does.
// `failures` is from before the step that raises, which is then no longer a risk.
fn Tracer.throw(edit self, exception: Exception, failures: Failures) -> Bool {
  if @thrown is not none { return true }
  catcher = @tries.attempts.last_items(@context.sure_attempts)
    .last_where(attempt => attempt.handlers.any(handler => handler.catches(exception)))
  if catcher?.is_guard != true { return false }
  @useful_steps += 1
  @thrown = Thrown { exception, mark: @light_mark(), failures }
  true
}

// Stops the exception that's on its way, and takes back what the rest of its statement did.
fn Tracer.take_thrown(edit self) -> Exception? {
  Thrown { exception, mark, failures } = try @thrown.take()
  _ = @store.rewind(mark)
  @tally.failures = failures
  exception
}

// Notes how a call of the library went, if it can raise for its operands.
fn Tracer.watch_operands(edit self, operation: Operation, operands: [TermId], result: TermId) {
  is_conversion = refusals.is_conversion(operation)
  if @tries.attempts.is_empty() or not (is_conversion or operation.can_raise()) { return }
  if operands.any(id => @terms.can_vary(id)) {
    if is_conversion
        and @context.row_loop?.clock_picked_at is some(place)
        and @context.sure_attempts > 0 {
      @tries.loaders.clock_picked.add(place)
    }

    // What can raise on the clock has a site, unless it reads a text.
    if is_conversion and operation is :date_function(_) { @count_doubt() }
    return
  }

  values = operands.filter_map(id => @terms.value(id))
  is_sure = operands.all(id => not @terms.get(id).is_uncertain)
  raised = if @terms.value(result) is some(:raised(exception)) {
    exception
  } else if is_conversion {
    refusals.of(operation, values, @is_english)
  } else {
    none
  }

  if raised is some(exception) {
    if is_sure and @throw(exception, @tally.failures) { return }
    @count_doubt()
    for attempt in @tries.attempts.last_items(@context.sure_attempts) {
      if is_sure and attempt.is_guard { @tries.loaders.unguarded.add(attempt.id) }
    }
  } else if not is_sure and @context.row_loop?.is_guess != true {
    @count_doubt()
  } else if is_conversion and values[0] is :text(_) {
    @tally.good_texts += 1
    @useful_steps += 1
  }
}

// Whether a table or a text is sure, and is the present row or was made from it.
fn Tracer.is_of_row(self, term: TermId) -> Bool {
  @context.row_loop is some(rows) and term >= rows.start and not @terms.get(term).is_uncertain
}

// `row[key]` raises if the row is too short.
fn Tracer.watch_cell(edit self, row: TermId, key: TermId) {
  if @context.sure_attempts == 0 or not @is_of_row(row) or @terms.get(key).is_uncertain { return }
  (some(cells), some(wanted)) = (@terms.value(row), @terms.value(key)) else return
  is_beyond_text =
    cells is :text(_) and wanted is :int(_) and lookups.search(cells, wanted) is :unsure
  found: Value = if is_beyond_text {
    :raised(:index_error)
  } else {
    lookups.subscript(cells, wanted)
  }

  if found is :raised(exception) { _ = @throw_for_shape(exception) }
}

// Unknown code in the `try` may have filled what looks too short.
fn Tracer.throw_for_shape(edit self, exception: Exception) -> Bool {
  @tries.attempts.last_items(@context.sure_attempts)
      .all(attempt => attempt.start.failures.risks == @tally.failures.risks)
    and @throw(exception, @tally.failures)
}

// Taking a row apart raises unless it has as many cells as there are targets.
fn Tracer.watch_unpacking(edit self, row: TermId, least: Int, has_rest: Bool) {
  attempt = @tries.attempts.last() else return
  if row < attempt.first_term and not @is_of_row(row) { return }
  some(:collection(cells)) = @terms.value(row) else return
  fits = cells.has_more or cells.items.size == least or (has_rest and cells.items.size > least)
  if not fits and (@terms.is_guess(row) or not @throw_for_shape(:value_error)) { @count_doubt() }
}

// `raise ValueError(...)`, or a plain `raise` in a bad row's handler. Returns whether it's thrown.
fn Tracer.raise(edit self, source: ExpressionId, failures: Failures) -> Bool {
  syntax = @syntax()
  :other(parts) = syntax.expression(source).form else return false
  given =
    parts.first() else return @context.handled is some(exception) and @throw(exception, failures)
  class = if syntax.expression(given).form is :call(call) { call.callee } else { given }
  syntax.expression(class).form is :variable("ValueError") and @throw(:value_error, failures)
}

// Begins a loop over a table, and returns its rows if they're known. A `try` around it is for the
// whole load, and guards none of them, unless they're the parts of one row.
fn Tracer.enter_rows(edit self, span: Span, table: TermId) -> List<Row>? {
  (place, start) = (Place { script: @script(), span }, @terms.next_id())
  picked = if @tries.loaders.clock_picked.has(place) {
    @clock_picked_rows(@unread(table))
  } else {
    none
  }

  rows = try (picked else @rows(table))
  is_part = @is_of_row(table)
    and @tries.attempts.last() is some(attempt)
    and attempt.start.file_reads == @tally.file_reads
  if not is_part { @context.sure_attempts = 0 }
  whole = @files.streams.get(table) else table
  @context.row_loop = RowLoop {
    scope: @context.scope,
    start,
    is_guess: @terms.is_guess(whole),
    clock_picked_at: if @terms.can_vary(whole) { place } else { none },
  }

  rows
}

// The rows of each table that the clock may pick, as with one file a year. Unlike those that `rows`
// gives, each is a known text, which is either good or bad.
fn Tracer.clock_picked_rows(edit self, table: TermId) -> List<Row>? {
  var rows = List<Row>()
  match copy @terms.get(table).form {
    :constant(:unknown) => rows.push(Row { is_present: yes, item: unknown })
    :constant(:raised(_)) => {}
    :constant(_) => return @rows(table)
    else => {
      options = @choices_in(table)
      if options.is_empty() or @terms.get(table).is_uncertain { return none }

      // Where the lookup raises, so does each row's test.
      is_found = @terms.apply(:builtin(:to_bool), [table])
      for option in options {
        is_picked = @terms.both(is_found, option.test)
        for row in try @clock_picked_rows(option.value) {
          rows.push(Row { ..row, is_present: @terms.both(is_picked, row.is_present) })
        }
      }
    }
  }

  rows
}

fn Tracer.leave_rows(edit self, outer: Context) {
  @context.sure_attempts = outer.sure_attempts
  @context.row_loop = outer.row_loop
}

// Whether all that may have raised in a guard's body is counted among the risks.
fn Tracer.has_seen_all(self, attempt: Attempt) -> Bool {
  is_for_text = @tally.good_texts > attempt.start.good_texts
    or (attempt.is_in_row and attempt.handlers.any(handler => handler.exceptions.has("ValueError")))
  attempt.is_guard and is_for_text and @tally.failures.doubts == attempt.start.failures.doubts
}

// Whether the handler that a bad row has just been through leaves the loop, or the script.
fn Tracer.has_ended_load(self, fatal_calls: Int) -> Bool {
  @exit(:raises) == yes
    or @tally.fatal_calls > fatal_calls
    or (@context.row_loop?.scope == @context.scope
      and (@exit(:breaks) == yes or @exit(:returns) == yes))
}

// Whether a handler may need a table as it was when a stage began. A row's guard doesn't keep it
// until something may have raised, so that thousands of rows can be added in place.
fn Tracer.may_go_back_to(self, table: TermId) -> Bool {
  @tries.attempts.any(attempt => table < attempt.stage_start and @may_have_raised(attempt))
}

fn Tracer.may_have_raised(self, attempt: Attempt) -> Bool {
  @tally.failures.risks > attempt.start.failures.risks
    or @tally.failures.doubts > attempt.start.failures.doubts
    or @sites.size > attempt.first_site
}
