// Follows a thread's job as a plain call. The job also runs beside the rest of the script, so
// neither may hide a change in the other.
part of tracer

// Where a job was started, what it changed, and the sites that it had.
type Job { context: Context, effects: List<Effect>, first_site: SiteId, end_site: SiteId }

// `Thread(...)` or `Timer(...)`. Both have the function second, and end with its arguments.
fn Tracer.new_thread(edit self, span: Span, parameters: Str, arguments: Arguments) -> TermId? {
  given = @distribute(arguments, parameters.words().map(name => Receiver { name, fallback: none }))
  callee = try given[1]
  var handed = Arguments {}
  if given[given.size - 2] is some(items) and items != null {
    table = @itemized(items)
    handed = handed.joined(Arguments { rest: @spread(table), is_guess: @terms.is_guess(table) })
  }

  if given[given.size - 1] is some(entries) and entries != null {
    @spread_keywords(edit handed, @itemized(entries))
  }

  // A function that's handed nothing is a callback like any other.
  if handed.all().is_empty() and @function_name(callee) is not none { return none }
  id = @add_handoff(span, callee, handed)
  @handoffs.all[id].progress = :unstarted
  @add_object(:thread(id))
}

// Returns a table that's written out with each item's own term, so that a guess among them doesn't
// make guesses of the rest.
fn Tracer.itemized(edit self, table: TermId) -> TermId {
  display = @tables.displays.get(table) else return table
  @build_kept(display.kind, display.items)
}

// An executor is unknown data, so it's told by a `submit` that's given a function.
fn Tracer.submit(edit self, span: Span, arguments: Arguments) -> TermId? {
  if try @object(try arguments.positional.first()) is :instance(_) | :module(_) { return none }
  id = try @hand_on_rest(span, arguments)
  @add_object(:future(id, @start(span, id)))
}

fn Tracer.call_thread_method(edit self, span: Span, receiver: TermId, name: Str) -> TermId? {
  match (try @object(receiver), name) {
    (:thread(id), "start" | "run") => {
      first_site = @sites.size
      _ = @start(span, id)

      // `run` is a plain call, but what a started job raises only ends its own thread.
      if name == "start" {
        for edit site in @sites[first_site..] { site.is_in_thread = true }
      }

      null
    }
    (:thread(id), "join") => {
      @wait_for(id)
      null
    }
    (:future(id, result), "result") => {
      @wait_for(id)
      @latest(result)
    }
    else => none
  }
}

fn Tracer.wait_for(edit self, id: HandoffId) {
  if @handoffs.all[id].progress is :running(_) { @handoffs.all[id].progress = :done }
}

// The times and dates that a job stores count at once. Anything else that it changes, such as the
// flag that ends a main loop, may not have changed yet.
fn Tracer.start(edit self, span: Span, id: HandoffId) -> TermId {
  (mark, first_site) = (@mark(), @sites.size)
  sure_attempts = replace(edit @context.sure_attempts, 0)
  result = @call_handoff(span, id, Arguments {})
  @context.sure_attempts = sure_attempts
  var effects = List<Effect>()
  for slot, written in @store.rewind(mark) {
    before = @store.get(slot) else @unwritten_value(slot) else written
    is_sure = @stores_dates(before, written)
    @write(slot, if is_sure { written } else { @merge_values(slot, unknown, written, before) })
    if is_sure { effects.push(Effect { slot, before, after: written }) }
  }

  @handoffs.all[id].progress =
    :running(Job { context: @context, effects, first_site, end_site: @sites.size })
  result
}

// Whether a change stores times or dates, and replaces no entry with anything else.
fn Tracer.stores_dates(edit self, before: TermId, after: TermId) -> Bool {
  if not @is_dated(after) { return false }
  :collection(older) = @terms.outline(before) else return true
  @terms.outline(after).alternatives().all(table => {
    :collection(newer) = table else return true
    for at, entry in newer.entries().first_items(older.items.size) {
      if entry != older.entries()[at] and not entry.is_dated() { return false }
    }

    true
  })
}

// A job that nothing waits for may see what the script does after starting it. So it's followed
// again at the end, without what it did the first time.
fn Tracer.follow_late(edit self, id: HandoffId, job: Job) {
  (mark, first_site) = (@mark(), @sites.size)
  @undo(job.effects)
  @context = Context { ..job.context, path: none, sure_attempts: 0 }
  _ = @call_handoff(@handoffs.all[id].place.span, id, Arguments {})
  _ = @store.rewind(mark)

  // It's still inside the same `try` statements.
  var handlers = Map<Place, List<Catch>>()
  for site in @sites[job.first_site..job.end_site] {
    if site.role.raising_value() is not none { handlers[site.place] = site.handlers }
  }

  for edit site in @sites[first_site..] {
    if handlers.get(site.place) is some(earlier) { site.handlers = earlier }
  }
}
