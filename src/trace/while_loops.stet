// Follows `while` loops. What kind one is only shows once a turn has run.
part of tracer

// How many steps a `while` loop gets for turns that are followed one by one.
const max_counted_steps = 100_000

// A bounded loop has a test such as `at < 10`. After `last_step` it counts as a main loop.
type WhileLoop { test: ExpressionId, is_bounded: Bool, last_step: Int }

// A turn that has run. It's sure if its test was true on every day.
type Turn { is_sure: Bool, start: Mark, body_start: Mark, first_site: SiteId, has_findings: Bool }

type WhileKind =
  | counting         // It only counts up to a bound, as one that fills a table does.
  | looking_ahead    // It's bounded too, but tests the clock or hands something on.
  | reading(TermId)  // It takes rows from this open file.
  | main_loop        // There's no telling how often it runs.

fn Tracer.run_while(edit self, test: ExpressionId, body: Block) {
  is_bounded = @syntax().expression(test).form is :compare(_, [link, ..])
    and link.comparator is :less | :at_most | :greater | :at_least
  header = WhileLoop { test, is_bounded, last_step: @steps + max_counted_steps }
  outer_route = @context.route
  if is_bounded { @context.route = outer_route else @new_route() }
  @run_repeatedly(tracer => tracer.run_turns(header, body))
  @context.route = outer_route
}

// Follows turns one by one for as long as the loop's kind allows, and returns whether it has surely
// ended. If it hasn't, `run_repeatedly` takes these turns for all the others.
fn Tracer.run_turns(edit self, header: WhileLoop, body: Block) -> Bool {
  var lookahead: Lookahead? = none
  rows = RowLoop { scope: @context.scope, start: @terms.next_id() }
  loop {
    turn = @run_turn(header, body, rows) else return true
    match @while_kind(header, turn) {
      :counting => {}
      :looking_ahead => {
        lookahead = @look_further(lookahead, turn.body_start, turn.first_site)
        if lookahead is none { return false }
      }
      :reading(stream) => return @read_on(stream, header.test, body, turn.first_site)
      :main_loop => return false
    }

    if @exit(:continues) == yes { @set_exit(:continues, no) }
    if Exit.all.any(exit => @exit(exit) != no) { return @exit(:breaks) == yes }
  }
}

// Returns none if the test is surely false.
fn Tracer.run_turn(edit self, header: WhileLoop, body: Block, rows: RowLoop) -> Turn? {
  (findings, start) = (@findings(), @mark())
  test = @follow_bound(header.test)
  if test == no { return none }

  // A main loop's test, such as `while running`, is no part of the conditions inside it.
  if @terms.can_vary(test) { @context.guard = @terms.both(@context.guard, test) }

  // It may turn out to be a loop over a list's places or a file's lines.
  is_sure = test == yes
  if is_sure and (header.is_bounded or not @files.streams.is_empty()) { @context.row_loop = rows }

  (body_start, first_site) = (@mark(), @sites.size)
  @run_block(body)
  Turn { is_sure, start, body_start, first_site, has_findings: @findings() != findings }
}

fn Tracer.while_kind(self, header: WhileLoop, turn: Turn) -> WhileKind {
  if not turn.is_sure { return :main_loop }
  if @read_since(turn.start) is some(stream) { return :reading(stream) }
  if not header.is_bounded or @steps > header.last_step { return :main_loop }
  if turn.has_findings { :looking_ahead } else { :counting }
}

// A test of one shifted day against another is the same on every day.
fn Tracer.follow_bound(edit self, test_id: ExpressionId) -> TermId {
  test = @follow_test(test_id)
  if not shifts.compares_shifts(@terms, test) { return test }
  @sample(test).truth().map(truth => if truth { yes } else { no }) else test
}

// A turn of a `while` loop, with how far each of its sites looks ahead.
type Lookahead { unrolled_loop: Size, first_site: SiteId, days: List<Int> }

// Returns the turn that has just ended, if it shifts the clock, and to other days than the last one
// did.
fn Tracer.look_further(edit self, last: Lookahead?, start: Mark, first_site: SiteId) -> Lookahead? {
  tested = @sites[first_site..].map(site => site.term)
  written = @store.overwritten(start).keys().filter_map(slot => @store.get(slot))
  days = tested.map(term => shifts.days_ahead(@terms, term) else 0)
  is_shifted = (tested + written).any(term => shifts.days_ahead(@terms, term) is not none)
  if days.is_empty() or not is_shifted or last?.days == days { return none }

  // It would take minutes to evaluate all the turns of these.
  if tested.any(term => @terms.get(term).is_timed) or @accumulates(start) { return none }
  before = last else {
    @loops.unrolled_count += 1
    return Lookahead { unrolled_loop: @loops.unrolled_count - 1, first_site, days }
  }

  for edit site in @sites[before.first_site..] {
    site.unrolled_loop = site.unrolled_loop else before.unrolled_loop
  }

  Lookahead { ..before, first_site, days }
}

// Whether a turn has built on a value in another way than by one shift of it, as a count of working
// days does.
fn Tracer.accumulates(self, start: Mark) -> Bool {
  @store.overwritten(start).any((slot, held) => {
    before = held else @unwritten_value(slot) else return false
    after = @store.get(slot) else panic("it was written")
    after != before
      and shifts.unshifted(@terms, after) != before
      and @terms.needed_for([after]).has(before)
  })
}

// A count that goes up with each site, elapsed time or handoff.
fn Tracer.findings(self) -> Int { @sites.size + @terms.elapsed_time_count + @handoffs.all.size }
