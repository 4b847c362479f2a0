// Follows loops. One over a known table is unrolled, and any other is taken once or twice.
part of tracer

type Loops {
  unrolled_count: Size = 0,                 // It gives each unrolled loop its number.
  routes: Map<(Size, Span), Size> = Map(),  // Where each call leads from each route.
  route_count: Size = 0,
  timeout_tests: List<Place> = [],  // Each test of the time since an earlier turn of a loop.
}

// How many turns it may take for a change to pass through a loop's variables.
const max_turns = 10

// How many steps a `while` loop gets for turns that are followed one by one.
const max_counted_steps = 100_000

// An item of a table, and whether the table has it.
type Row { is_present: TermId, item: TermId }

// Returns what a loop over this term would get, if that's known.
fn Tracer.rows(edit self, table: TermId) -> List<Row>? {
  if @files.streams.has(table) { return @rows(@unread(table)) }
  term = copy @terms.get(table)
  match term.form {
    :constant(:collection(collection)) => {
      is_guess = term.is_uncertain
      List.filled_by(collection.items.size, at => {
        var item = @terms.constant(collection.items[at])
        @terms.note_sources(item, [table])
        if collection.is_ordered() and not collection.has_more {
          item = @read_entry(table, :index(at), item)
        }

        Row { is_present: yes, item: if is_guess { @terms.guess(item) } else { item } }
      })
    }
    :constant(:object(_)) => {
      // An instance that a script takes apart is a named tuple.
      :instance(scope) = try @object(table) else return none
      fields = copy @scopes[@scopes[scope].bases[0]].fields
      if fields.is_empty() or @find_owner([scope], "__iter__") is not none { return none }
      fields.map(field => Row { is_present: yes, item: @attribute(table, field.name) })
    }
    :applied(:select, operands) =>
      operands.chunks(2).map(entry => Row { is_present: entry[0], item: entry[1] })
    :applied(:builtin(:to_list | :to_tuple), [source]) => @rows(source)
    :applied(:build(kind), items) if kind != :dict =>
      items.map(item => Row { is_present: yes, item })
    :applied(:calculate(:add), [first, second]) if @take_step() =>
      (try @rows(first)) + (try @rows(second))
    :applied(:builtin(:range), [start, stop, step])
        if step == null and [start, stop].all(bound => shifts.is_year(@terms, bound)) => {
      :collection(years) = @sample(table) else return none
      List.filled_by(years.items.size, at => Row {
        is_present: yes,
        item: @terms.apply(:calculate(:add), [start, @terms.constant(:int(at))]),
      })
    }
    else => {
      known = @most_rows(table)
      if known is none and @outlined_rows(table) is some(rows) { return rows }
      most = known else try @most_made_rows(table)

      // The clock picks the table, as in `HOLIDAYS[today.year]`, so each position is a row.
      items = @terms.apply(:builtin(:to_list), [table])
      List.filled_by(most, at => {
        position = @terms.constant(:int(at))
        Row {
          is_present: @terms.apply(:has_key, [items, position]),
          item: @terms.apply(:subscript, [items, position]),
        }
      })
    }
  }
}

// The rows of a table that's the same on every day, apart from the values of the clock in it.
fn Tracer.outlined_rows(edit self, table: TermId) -> List<Row>? {
  outline = try @terms.outlined(table)
  if @terms.value(outline) is some(:collection(_)) { @rows(outline) } else { none }
}

fn Tracer.most_rows(self, table: TermId) -> Size? {
  match @terms.get(table).form {
    :constant(:collection(collection)) => collection.items.size
    :constant(:either(tables)) if @terms.get(table).has_kept =>
      tables.filter_map(one => if one is :collection(rows) { rows.items.size } else { none }).max()
    :applied(:subscript, [outer, _]) if @terms.value(outer) is some(:collection(tables)) => {
      sizes = (tables.values + tables.items).filter_map(inner => if inner is :collection(rows) {
        rows.items.size
      } else {
        none
      })

      sizes.max()
    }
    :applied(:choice, [_, first, second]) => max(try @most_rows(first), try @most_rows(second))
    :applied(:builtin(:keys | :values | :items | :sorted | :to_list) | :slice | :restore, [
      source,
      ..,
    ]) => @most_rows(source)
    else => none
  }
}

// The same for a table that has days made from the clock among its items, however it's put
// together.
fn Tracer.most_made_rows(edit self, table: TermId) -> Size? {
  Term { is_uncertain, newest_selector, .. } = copy @terms.get(table)
  if (is_uncertain and newest_selector is none) or @terms.is_unknown(table) { return none }
  var sizes = Map<TermId, Size>(), has_made_item = false
  for id in @terms.needed_for([table]) {
    if @terms.get(id).newest_selector is not none
        and @terms.get(id).form is :applied(:subscript | :choice | :identity, _) {
      sizes[id] = @terms.tables_in(id).map(rows => rows.items.size).max() else continue
      has_made_item = true
      continue
    }

    size = @most_rows_from(id, sizes) else continue
    sizes[id] = size
    items = match @terms.get(id).form {
      :applied(:build(_), operands) => operands
      :applied(:select, operands) => operands.chunks(2).map(entry => entry[1])
      :applied(:restore, operands) => operands[2..]
      else => []
    }

    if items.any(item => @terms.can_vary(item)) { has_made_item = true }
  }

  if has_made_item { try sizes.get(table) } else { none }
}

// `sizes` has the most rows of those of the term's operands that are tables.
fn Tracer.most_rows_from(self, id: TermId, sizes: Map<TermId, Size>) -> Size? {
  :applied(operation, operands) = @terms.get(id).form else return @most_rows(id)
  match operation {
    :build(kind) => if kind == :dict { operands.size / 2 } else { operands.size }
    :select => operands.size / 2
    :choice => max(try sizes.get(operands[1]), try sizes.get(operands[2]))
    :calculate(:add | :union) | :builtin(:extended) =>
      try Size.of((try sizes.get(operands[0])) + (try sizes.get(operands[1])))
    :builtin(:with_entry) => try Size.of((try sizes.get(operands[0])) + 1)
    :subscript => @most_rows(id)
      else try @terms.operands(operands[0]).filter_map(inner => try sizes.get(inner)).max()
    :builtin(:to_list | :to_tuple | :to_set | :to_dict | :duplicate | :sorted | :reversed)
      | :builtin(:keys | :values | :items | :enumerate)
      | :slice
      | :restore => try sizes.get(operands[0])
    else => none
  }
}

fn Tracer.run_for(edit self, target: ExpressionId, source: ExpressionId, body: Block) {
  table = @follow(source)
  if @thrown is not none { return }
  outer = @context
  rows = @enter_rows(@span(source), table) else return @run_for_unknown(target, table, body)
  if rows.size > 1 {
    @context.route = outer.route else @new_route()
    @context.unrolled_loop = @loops.unrolled_count
    @loops.unrolled_count += 1
  }

  start = @sure_position(table)
  var forks = List<Fork>()
  for at, row in rows {
    if not @go_on(edit forks) { break }
    if start is some(first) {
      // The last turn may have taken this row from the file.
      if (@sure_position(table) else 0) > first + at { continue }
      @move_to(table, first + at + 1)
    }

    if not @has_steps_left() {
      @run_for_unknown(target, table, body)
      break
    }

    @branch(row.is_present, (edit tracer, is_present) => {
      if not is_present { return }
      tracer.assign(target, row.item)
      tracer.run_block(body)
      tracer.set_exit(:continues, no)
    })
  }

  @close(forks)
  @context.unrolled_loop = outer.unrolled_loop
  @context.route = outer.route
  @leave_rows(outer)
}

fn Tracer.new_route(edit self) -> Size {
  @loops.route_count += 1
  @loops.route_count
}

// Each turn of a loop takes the same route to a call, but two calls in one turn take their own.
fn Tracer.route_through(edit self, call: Span) -> Size? {
  key = (try @context.route, call)
  if not @loops.routes.has(key) { @loops.routes[key] = @new_route() }
  @loops.routes[key]
}

fn Tracer.run_for_unknown(edit self, target: ExpressionId, table: TermId, body: Block) {
  @run_repeatedly(tracer => {
    tracer.assign(target, tracer.made_from([table], tracer.terms.opaque([table])))
    tracer.run_block(body)
    false
  })
}

// A loop that only counts up to a bound, as one that fills a table does, is followed turn by turn
// to its end. So is one that looks further ahead on each turn.
fn Tracer.run_while(edit self, test_id: ExpressionId, body: Block) {
  is_bounded = @syntax().expression(test_id).form is :compare(_, [link, ..])
    and link.comparator is :less | :at_most | :greater | :at_least
  last_step = @steps + max_counted_steps
  outer_route = @context.route
  if is_bounded { @context.route = outer_route else @new_route() }
  @run_repeatedly(tracer => {
    var lookahead: Lookahead? = none
    rows = RowLoop { scope: tracer.context.scope, start: tracer.terms.next_id() }
    loop {
      (findings, start) = (tracer.findings(), tracer.mark())
      test = tracer.follow_bound(test_id)
      if test == no { return true }

      // A main loop's test, such as `while running`, is no part of the conditions inside it.
      if tracer.terms.can_vary(test) {
        tracer.context.guard = tracer.terms.both(tracer.context.guard, test)
      }

      // It may turn out to be a loop over a list's places or a file's lines.
      if test == yes and (is_bounded or not tracer.files.streams.is_empty()) {
        tracer.context.row_loop = rows
      }

      (mark, first_site) = (tracer.mark(), tracer.sites.size)
      tracer.run_block(body)
      if test == yes and tracer.read_since(start) is some(stream) {
        return tracer.read_on(stream, test_id, body, first_site)
      }

      if not is_bounded or test != yes or tracer.steps > last_step { return false }
      if tracer.findings() != findings {
        lookahead = tracer.look_further(lookahead, mark, first_site)
        if lookahead is none { return false }
      }

      if tracer.exit(:continues) == yes { tracer.set_exit(:continues, no) }
      if Exit.all.any(exit => tracer.exit(exit) != no) { return tracer.exit(:breaks) == yes }
    }
  })

  @context.route = outer_route
}

// A test of one shifted day against another is the same on every day.
fn Tracer.follow_bound(edit self, test_id: ExpressionId) -> TermId {
  test = @follow_test(test_id)
  if not shifts.compares_shifts(@terms, test) { return test }
  @sample(test).truth().map(truth => if truth { yes } else { no }) else test
}

// A turn of a `while` loop, with how far each of its sites looks ahead.
type Lookahead { unrolled_loop: Size, first_site: SiteId, days: List<Int> }

// Returns the turn that has just ended, if it shifts the clock, and to other days than the last one
// did.
fn Tracer.look_further(edit self, last: Lookahead?, start: Mark, first_site: SiteId) -> Lookahead? {
  tested = @sites[first_site..].map(site => site.term)
  written = @store.overwritten(start).keys().filter_map(slot => @store.get(slot))
  days = tested.map(term => shifts.days_ahead(@terms, term) else 0)
  is_shifted = (tested + written).any(term => shifts.days_ahead(@terms, term) is not none)
  if days.is_empty() or not is_shifted or last?.days == days { return none }

  // It would take minutes to evaluate all the turns of these.
  if tested.any(term => @terms.get(term).is_timed) or @accumulates(start) { return none }
  before = last else {
    @loops.unrolled_count += 1
    return Lookahead { unrolled_loop: @loops.unrolled_count - 1, first_site, days }
  }

  for edit site in @sites[before.first_site..] {
    site.unrolled_loop = site.unrolled_loop else before.unrolled_loop
  }

  Lookahead { ..before, first_site, days }
}

// Whether a turn has built on a value in another way than by one shift of it, as a count of working
// days does.
fn Tracer.accumulates(self, start: Mark) -> Bool {
  @store.overwritten(start).any((slot, held) => {
    before = held else @unwritten_value(slot) else return false
    after = @store.get(slot) else panic("it was written")
    after != before
      and shifts.unshifted(@terms, after) != before
      and @terms.needed_for([after]).has(before)
  })
}

// A count that goes up with each site, elapsed time or handoff.
fn Tracer.findings(self) -> Int { @sites.size + @terms.elapsed_time_count + @handoffs.all.size }

// Follows a loop's first turn. If that changes a variable that's older than the loop, it follows a
// second, in which the variable isn't sure any more, and which stands for all the later turns. It
// takes a third if the second finds more that a renewed variable may hold, and goes on for as long
// as each turn changes another variable that was still sure. `turn` returns whether the
// loop has surely ended.
fn Tracer.run_repeatedly(edit self, turn: fn(edit Tracer) -> Bool) {
  first_site = @sites.size
  for number in 0..max_turns {
    (turn_site, first_timeout) = (@sites.size, @loops.timeout_tests.size)
    outer = @context
    mark = @mark()
    if @context.path is not none { @context.path = unknown }
    @context.sure_attempts = 0
    has_ended = turn(edit self)
    @context = outer
    if has_ended and number == 0 { return }

    var has_changed = false
    for slot, written in @store.rewind(mark) {
      before = @store.get(slot) else @unwritten_value(slot)
      if before == written { continue }
      earlier = before else {
        @write(slot, written)
        continue
      }

      later = @after_some_turns(slot, earlier, written)
      is_news = (number < 2 and @adds_to_renewal(earlier, later))
        or @loses_its_value(earlier, written)
        or (number == 0 and not (@terms.is_blank(earlier) and @terms.is_blank(written)))
      if is_news and slot is not (:exit(_, _) | :result(_)) { has_changed = true }
      @write(slot, later)
    }

    @set_exit(:continues, no)
    if not has_changed { return @mark_timeouts(first_site, turn_site, first_timeout) }
    if not @has_steps_left() { return }
  }
}

// Whether a variable that had a sure value, such as a flag, may now have another.
fn Tracer.loses_its_value(self, before: TermId, written: TermId) -> Bool {
  value = @terms.value(before) else return false
  not @terms.get(before).is_uncertain and value is not :object(_) and @terms.value(written) != value
}

fn Tracer.after_some_turns(edit self, slot: Slot, before: TermId, written: TermId) -> TermId {
  if @merge_entry(slot, before, written) is some(value) { return value }
  if @terms.either_day(before, written) is some(day) { return day }
  if @terms.is_blank(before) and @terms.is_blank(written) {
    return @merge_values(slot, unknown, before, written)
  }

  table = if slot is :variable(_, _) | :entry(_) { @latest(written) } else { written }
  aged = if @terms.holds_time(table) { @terms.aged(@unfiltered(table), before) } else { unknown }
  if aged != unknown { return aged }
  if not @is_loaded(before) and @terms.aged_days(table) is some(dict) { return dict }

  // A table with this year's feasts keeps them, whatever unknown data is added.
  if @terms.get(written).form is :applied(:builtin(:extended), [start, more])
      and start == before
      and @terms.can_vary(before)
      and @terms.value(more) is some(:collection(added))
      and added.items.all(item => item is :unknown | :more) {
    return written
  }

  sides = [before, written]
  if @terms.holds_time(table)
      or sides.any(side => @terms.can_vary(side) or @terms.is_renewed(side)) {
    return @terms.any_of(sides)
  }

  if sides.all(side => @terms.origin(side) == :written) { return @terms.likely(written) }
  @terms.guess(if @terms.is_blank(written) { before } else { written })
}

// Returns a list that the clock has pruned, such as a log, with all the times that it may have.
fn Tracer.unfiltered(edit self, table: TermId) -> TermId {
  match copy @terms.get(table).form {
    :applied(:select, operands) if operands.chunks(2).any(entry => @terms.get(entry[1]).is_timed) =>
      @terms.apply(:build(:list), operands.chunks(2).map(entry => entry[1]))
    else => table
  }
}

// A loop's `else` is skipped after a `break`, like whatever else follows one.
fn Tracer.end_loop(edit self, otherwise: Block) {
  @run_block(otherwise)
  @set_exit(:breaks, no)
}

// `first, second = value`
fn Tracer.unpack(edit self, targets: [ExpressionId], value: TermId) {
  syntax = @syntax()
  has_rest = targets.any(target => syntax.expression(target).form is :spread(_, _))
  @watch_unpacking(value, targets.size - (if has_rest { 1 } else { 0 }), has_rest)
  for at, target in targets {
    if syntax.expression(target).form is :spread(_, rest) {
      return @unpack_around(targets[..at], rest, targets[at + 1..], value)
    }
  }

  rows = @rows(value)
  if rows?.size != targets.size { @count_risk() }
  for at, target in targets {
    item = match rows {
      some(known) if known.size == targets.size and known[at].is_present == yes => known[at].item
      else => @item_at(value, at)
    }

    @assign(target, item)
  }
}
