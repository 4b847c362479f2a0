// Follows loops. One over a known table is unrolled, and while_loops does the like for some `while`
// loops. Any other is repeated until its variables have settled.
part of tracer

type Loops {
  unrolled_count: Size = 0,                 // It gives each unrolled loop its number.
  routes: Map<(Size, Span), Size> = Map(),  // Where each call leads from each route.
  route_count: Size = 0,
  timeout_tests: List<Place> = [],  // Each test of the time since an earlier turn of a loop.
}

// How many turns it may take for a change to pass through a loop's variables.
const max_turns = 10

fn Tracer.run_for(edit self, target: ExpressionId, source: ExpressionId, body: Block) {
  table = @follow(source)
  if @thrown is not none { return }
  outer = @context
  rows = @enter_rows(@span(source), table) else return @run_for_unknown(target, table, body)
  if rows.size > 1 {
    @context.route = outer.route else @new_route()
    @context.unrolled_loop = @loops.unrolled_count
    @loops.unrolled_count += 1
  }

  start = @sure_position(table)
  var forks = List<Fork>()
  for at, row in rows {
    if not @go_on(edit forks) { break }
    if start is some(first) {
      // The last turn may have taken this row from the file.
      if (@sure_position(table) else 0) > first + at { continue }
      @move_to(table, first + at + 1)
    }

    if not @has_steps_left() {
      @run_for_unknown(target, table, body)
      break
    }

    @branch(row.is_present, (edit tracer, is_present) => {
      if not is_present { return }
      tracer.assign(target, row.item)
      tracer.run_block(body)
      tracer.set_exit(:continues, no)
    })
  }

  @close(forks)
  @context.unrolled_loop = outer.unrolled_loop
  @context.route = outer.route
  @leave_rows(outer)
}

fn Tracer.new_route(edit self) -> Size {
  @loops.route_count += 1
  @loops.route_count
}

// Each turn of a loop takes the same route to a call, but two calls in one turn take their own.
fn Tracer.route_through(edit self, call: Span) -> Size? {
  key = (try @context.route, call)
  if not @loops.routes.has(key) { @loops.routes[key] = @new_route() }
  @loops.routes[key]
}

fn Tracer.run_for_unknown(edit self, target: ExpressionId, table: TermId, body: Block) {
  @run_repeatedly(tracer => {
    tracer.assign(target, tracer.made_from([table], tracer.terms.opaque([table])))
    tracer.run_block(body)
    false
  })
}

// Follows a loop's first turn. If that changes a variable that's older than the loop, it follows a
// second, in which the variable isn't sure any more, and which stands for all the later turns. It
// takes a third if the second finds more that a renewed variable may hold, and goes on for as long
// as each turn changes another variable that was still sure. `turn` returns whether the
// loop has surely ended.
fn Tracer.run_repeatedly(edit self, turn: fn(edit Tracer) -> Bool) {
  first_site = @sites.size
  for number in 0..max_turns {
    (turn_site, first_timeout) = (@sites.size, @loops.timeout_tests.size)
    outer = @context
    mark = @mark()
    if @context.path is not none { @context.path = unknown }
    @context.sure_attempts = 0
    has_ended = turn(edit self)
    @context = outer
    if has_ended and number == 0 { return }

    var has_changed = false
    for slot, written in @store.rewind(mark) {
      before = @store.get(slot) else @unwritten_value(slot)
      if before == written { continue }
      earlier = before else {
        @write(slot, written)
        continue
      }

      later = @after_some_turns(slot, earlier, written)
      is_news = (number < 2 and @adds_to_renewal(earlier, later))
        or @loses_its_value(earlier, written)
        or (number == 0 and not (@terms.is_blank(earlier) and @terms.is_blank(written)))
      if is_news and slot is not (:exit(_, _) | :result(_)) { has_changed = true }
      @write(slot, later)
    }

    @set_exit(:continues, no)
    if not has_changed { return @mark_timeouts(first_site, turn_site, first_timeout) }
    if not @has_steps_left() { return }
  }
}

// Whether a variable that had a sure value, such as a flag, may now have another.
fn Tracer.loses_its_value(self, before: TermId, written: TermId) -> Bool {
  value = @terms.value(before) else return false
  not @terms.get(before).is_uncertain and value is not :object(_) and @terms.value(written) != value
}

// What a slot may hold after any number of turns, if one turn took it from `before` to `written`.
fn Tracer.after_some_turns(edit self, slot: Slot, before: TermId, written: TermId) -> TermId {
  // An entry that may hold unknown data is merged as it is after a branch.
  if @merge_entry(slot, before, written) is some(value) { return value }

  // A day that each turn reads again is still the day.
  if @terms.either_day(before, written) is some(day) { return day }

  // So are two unknowns, which keep their deadlines and what the script has stored in them.
  if @terms.is_blank(before) and @terms.is_blank(written) {
    return @merge_values(slot, unknown, before, written)
  }

  latest = if slot is :variable(_, _) | :entry(_) { @latest(written) } else { written }
  @table_after_turns(before, written, latest) else @value_after_turns(before, written, latest)
}

// Returns none unless it's a table that the clock has a part in. `latest` is `written` with the
// changes that were made to it in place.
fn Tracer.table_after_turns(edit self, before: TermId, written: TermId, latest: TermId) -> TermId? {
  // The times that a turn has put into a log are past on the later turns.
  aged = if @terms.holds_time(latest) { @terms.aged(@unfiltered(latest), before) } else { unknown }
  if aged != unknown { return aged }

  // So are the days in a written dict. A loaded one keeps its days as entries.
  if not @is_loaded(before) and @terms.aged_days(latest) is some(dict) { return dict }

  // A table with this year's feasts keeps them, whatever unknown data is added.
  if @terms.can_vary(before) and @only_adds_unknown_data(before, written) { written } else { none }
}

fn Tracer.only_adds_unknown_data(self, before: TermId, written: TermId) -> Bool {
  @terms.get(written).form is :applied(:builtin(:extended), [start, more])
    and start == before
    and @terms.value(more) is some(:collection(added))
    and added.items.all(item => item is :unknown | :more)
}

fn Tracer.value_after_turns(edit self, before: TermId, written: TermId, latest: TermId) -> TermId {
  // A value of the clock may be from any earlier turn, so only the deadlines beside it are known.
  sides = [before, written]
  if @terms.holds_time(latest)
      or sides.any(side => @terms.can_vary(side) or @terms.is_renewed(side)) {
    return @terms.any_of(sides)
  }

  // Between written values, the newer is likely, and no unknown data has a say.
  if sides.all(side => @terms.origin(side) == :written) { return @terms.likely(written) }

  // Otherwise unknown data may have replaced whichever is known.
  @terms.guess(if @terms.is_blank(written) { before } else { written })
}

// Returns a list that the clock has pruned, such as a log, with all the times that it may have.
fn Tracer.unfiltered(edit self, table: TermId) -> TermId {
  match copy @terms.get(table).form {
    :applied(:select, operands) if operands.chunks(2).any(entry => @terms.get(entry[1]).is_timed) =>
      @terms.apply(:build(:list), operands.chunks(2).map(entry => entry[1]))
    else => table
  }
}

// A loop's `else` is skipped after a `break`, like whatever else follows one.
fn Tracer.end_loop(edit self, otherwise: Block) {
  @run_block(otherwise)
  @set_exit(:breaks, no)
}
