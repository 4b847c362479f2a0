// Follows loops. One over a known table is unrolled, and so is a `while` loop that counts, looks
// ahead or reads a file. Any other is repeated until its variables have settled.
part of tracer

type Loops {
  unrolled_count: Size = 0,                 // It gives each unrolled loop its number.
  routes: Map<(Size, Span), Size> = Map(),  // Where each call leads from each route.
  route_count: Size = 0,
  timeout_tests: List<Place> = [],  // Each test of the time since an earlier turn of a loop.
}

// How many turns it may take for a change to pass through a loop's variables.
const max_turns = 10

// How many steps a `while` loop gets for turns that are followed one by one.
const max_counted_steps = 100_000

fn Tracer.run_for(edit self, target: ExpressionId, source: ExpressionId, body: Block) {
  table = @follow(source)
  if @thrown is not none { return }
  outer = @context
  rows = @enter_rows(@span(source), table) else return @run_for_unknown(target, table, body)
  if rows.size > 1 {
    @context.route = outer.route else @new_route()
    @context.unrolled_loop = @loops.unrolled_count
    @loops.unrolled_count += 1
  }

  start = @sure_position(table)
  var forks = List<Fork>()
  for at, row in rows {
    if not @go_on(edit forks) { break }
    if start is some(first) {
      // The last turn may have taken this row from the file.
      if (@sure_position(table) else 0) > first + at { continue }
      @move_to(table, first + at + 1)
    }

    if not @has_steps_left() {
      @run_for_unknown(target, table, body)
      break
    }

    @branch(row.is_present, (edit tracer, is_present) => {
      if not is_present { return }
      tracer.assign(target, row.item)
      tracer.run_block(body)
      tracer.set_exit(:continues, no)
    })
  }

  @close(forks)
  @context.unrolled_loop = outer.unrolled_loop
  @context.route = outer.route
  @leave_rows(outer)
}

fn Tracer.new_route(edit self) -> Size {
  @loops.route_count += 1
  @loops.route_count
}

// Each turn of a loop takes the same route to a call, but two calls in one turn take their own.
fn Tracer.route_through(edit self, call: Span) -> Size? {
  key = (try @context.route, call)
  if not @loops.routes.has(key) { @loops.routes[key] = @new_route() }
  @loops.routes[key]
}

fn Tracer.run_for_unknown(edit self, target: ExpressionId, table: TermId, body: Block) {
  @run_repeatedly(tracer => {
    tracer.assign(target, tracer.made_from([table], tracer.terms.opaque([table])))
    tracer.run_block(body)
    false
  })
}

// A loop that only counts up to a bound, as one that fills a table does, is followed turn by turn
// to its end. So is one that looks further ahead on each turn.
fn Tracer.run_while(edit self, test_id: ExpressionId, body: Block) {
  is_bounded = @syntax().expression(test_id).form is :compare(_, [link, ..])
    and link.comparator is :less | :at_most | :greater | :at_least
  last_step = @steps + max_counted_steps
  outer_route = @context.route
  if is_bounded { @context.route = outer_route else @new_route() }
  @run_repeatedly(tracer => {
    var lookahead: Lookahead? = none
    rows = RowLoop { scope: tracer.context.scope, start: tracer.terms.next_id() }
    loop {
      (findings, start) = (tracer.findings(), tracer.mark())
      test = tracer.follow_bound(test_id)
      if test == no { return true }

      // A main loop's test, such as `while running`, is no part of the conditions inside it.
      if tracer.terms.can_vary(test) {
        tracer.context.guard = tracer.terms.both(tracer.context.guard, test)
      }

      // It may turn out to be a loop over a list's places or a file's lines.
      if test == yes and (is_bounded or not tracer.files.streams.is_empty()) {
        tracer.context.row_loop = rows
      }

      (mark, first_site) = (tracer.mark(), tracer.sites.size)
      tracer.run_block(body)
      if test == yes and tracer.read_since(start) is some(stream) {
        return tracer.read_on(stream, test_id, body, first_site)
      }

      if not is_bounded or test != yes or tracer.steps > last_step { return false }
      if tracer.findings() != findings {
        lookahead = tracer.look_further(lookahead, mark, first_site)
        if lookahead is none { return false }
      }

      if tracer.exit(:continues) == yes { tracer.set_exit(:continues, no) }
      if Exit.all.any(exit => tracer.exit(exit) != no) { return tracer.exit(:breaks) == yes }
    }
  })

  @context.route = outer_route
}

// A test of one shifted day against another is the same on every day.
fn Tracer.follow_bound(edit self, test_id: ExpressionId) -> TermId {
  test = @follow_test(test_id)
  if not shifts.compares_shifts(@terms, test) { return test }
  @sample(test).truth().map(truth => if truth { yes } else { no }) else test
}

// A turn of a `while` loop, with how far each of its sites looks ahead.
type Lookahead { unrolled_loop: Size, first_site: SiteId, days: List<Int> }

// Returns the turn that has just ended, if it shifts the clock, and to other days than the last one
// did.
fn Tracer.look_further(edit self, last: Lookahead?, start: Mark, first_site: SiteId) -> Lookahead? {
  tested = @sites[first_site..].map(site => site.term)
  written = @store.overwritten(start).keys().filter_map(slot => @store.get(slot))
  days = tested.map(term => shifts.days_ahead(@terms, term) else 0)
  is_shifted = (tested + written).any(term => shifts.days_ahead(@terms, term) is not none)
  if days.is_empty() or not is_shifted or last?.days == days { return none }

  // It would take minutes to evaluate all the turns of these.
  if tested.any(term => @terms.get(term).is_timed) or @accumulates(start) { return none }
  before = last else {
    @loops.unrolled_count += 1
    return Lookahead { unrolled_loop: @loops.unrolled_count - 1, first_site, days }
  }

  for edit site in @sites[before.first_site..] {
    site.unrolled_loop = site.unrolled_loop else before.unrolled_loop
  }

  Lookahead { ..before, first_site, days }
}

// Whether a turn has built on a value in another way than by one shift of it, as a count of working
// days does.
fn Tracer.accumulates(self, start: Mark) -> Bool {
  @store.overwritten(start).any((slot, held) => {
    before = held else @unwritten_value(slot) else return false
    after = @store.get(slot) else panic("it was written")
    after != before
      and shifts.unshifted(@terms, after) != before
      and @terms.needed_for([after]).has(before)
  })
}

// A count that goes up with each site, elapsed time or handoff.
fn Tracer.findings(self) -> Int { @sites.size + @terms.elapsed_time_count + @handoffs.all.size }

// Follows a loop's first turn. If that changes a variable that's older than the loop, it follows a
// second, in which the variable isn't sure any more, and which stands for all the later turns. It
// takes a third if the second finds more that a renewed variable may hold, and goes on for as long
// as each turn changes another variable that was still sure. `turn` returns whether the
// loop has surely ended.
fn Tracer.run_repeatedly(edit self, turn: fn(edit Tracer) -> Bool) {
  first_site = @sites.size
  for number in 0..max_turns {
    (turn_site, first_timeout) = (@sites.size, @loops.timeout_tests.size)
    outer = @context
    mark = @mark()
    if @context.path is not none { @context.path = unknown }
    @context.sure_attempts = 0
    has_ended = turn(edit self)
    @context = outer
    if has_ended and number == 0 { return }

    var has_changed = false
    for slot, written in @store.rewind(mark) {
      before = @store.get(slot) else @unwritten_value(slot)
      if before == written { continue }
      earlier = before else {
        @write(slot, written)
        continue
      }

      later = @after_some_turns(slot, earlier, written)
      is_news = (number < 2 and @adds_to_renewal(earlier, later))
        or @loses_its_value(earlier, written)
        or (number == 0 and not (@terms.is_blank(earlier) and @terms.is_blank(written)))
      if is_news and slot is not (:exit(_, _) | :result(_)) { has_changed = true }
      @write(slot, later)
    }

    @set_exit(:continues, no)
    if not has_changed { return @mark_timeouts(first_site, turn_site, first_timeout) }
    if not @has_steps_left() { return }
  }
}

// Whether a variable that had a sure value, such as a flag, may now have another.
fn Tracer.loses_its_value(self, before: TermId, written: TermId) -> Bool {
  value = @terms.value(before) else return false
  not @terms.get(before).is_uncertain and value is not :object(_) and @terms.value(written) != value
}

fn Tracer.after_some_turns(edit self, slot: Slot, before: TermId, written: TermId) -> TermId {
  if @merge_entry(slot, before, written) is some(value) { return value }
  if @terms.either_day(before, written) is some(day) { return day }
  if @terms.is_blank(before) and @terms.is_blank(written) {
    return @merge_values(slot, unknown, before, written)
  }

  table = if slot is :variable(_, _) | :entry(_) { @latest(written) } else { written }
  aged = if @terms.holds_time(table) { @terms.aged(@unfiltered(table), before) } else { unknown }
  if aged != unknown { return aged }
  if not @is_loaded(before) and @terms.aged_days(table) is some(dict) { return dict }

  // A table with this year's feasts keeps them, whatever unknown data is added.
  if @terms.get(written).form is :applied(:builtin(:extended), [start, more])
      and start == before
      and @terms.can_vary(before)
      and @terms.value(more) is some(:collection(added))
      and added.items.all(item => item is :unknown | :more) {
    return written
  }

  sides = [before, written]
  if @terms.holds_time(table)
      or sides.any(side => @terms.can_vary(side) or @terms.is_renewed(side)) {
    return @terms.any_of(sides)
  }

  if sides.all(side => @terms.origin(side) == :written) { return @terms.likely(written) }
  @terms.guess(if @terms.is_blank(written) { before } else { written })
}

// Returns a list that the clock has pruned, such as a log, with all the times that it may have.
fn Tracer.unfiltered(edit self, table: TermId) -> TermId {
  match copy @terms.get(table).form {
    :applied(:select, operands) if operands.chunks(2).any(entry => @terms.get(entry[1]).is_timed) =>
      @terms.apply(:build(:list), operands.chunks(2).map(entry => entry[1]))
    else => table
  }
}

// A loop's `else` is skipped after a `break`, like whatever else follows one.
fn Tracer.end_loop(edit self, otherwise: Block) {
  @run_block(otherwise)
  @set_exit(:breaks, no)
}
