// Follows `try` statements. The body is run to its end, and each handler is then a branch on
// whether something in it raised, which starts by taking back what came after that.
part of tracer

// bad_rows shares this.
type Tries {
  attempts: List<Attempt> = [],  // The `try` statements whose bodies are being run.
  loaders: Loaders = Loaders {},
}

// A piece of a `try` statement's body, with the values that it changed.
type Stage {
  start: Mark,
  before: Map<Slot, TermId?>,
  after: Writes,
  first_site: SiteId,
  end_site: SiteId,
  has_unknown_step: Bool,
  has_risk: Bool,
  opens_file: Bool,
  raises: TermId,  // Whether a `raise` in it has run.
  thrown: Exception?,
}

// What may have gone wrong in a `try` statement's body.
type Risks {
  stages: List<Stage>,
  raising_sites: List<SiteId>,
  thrown: Exception?,  // What its last stage surely raises.
  are_all_seen: Bool,  // Whether a stage with no risk surely doesn't raise.
}

fn Tracer.run_attempt(
  edit self,
  statement: StatementId,
  body: Block,
  handlers: [Handler],
  otherwise: Block,
  last: Block,
) {
  first_site = @sites.size
  @begin_attempt(statement, handlers)
  stages = @run_in_stages(body)
  attempt = @end_attempt()
  var raising_sites = List<SiteId>()
  for id in first_site..@sites.size {
    edit site = @sites[id]
    if site.role.raising_value() is none or site.is_in_thread { continue }
    if not site.handlers.any(handler => handler.may_catch(site.role)) { raising_sites.push(id) }
    site.handlers.extend(attempt.handlers)
  }

  thrown = stages.last()?.thrown
  risks = Risks { stages, raising_sites, thrown, are_all_seen: @has_seen_all(attempt) }
  catches_all = attempt.handlers.any(handler => handler.catches_all())
  var uncaught = Writes()
  if not last.is_empty() and not catches_all {
    uncaught =
      @when_raised(stages, stages.map(stage => if stage.has_unknown_step { unknown } else { no }))
  }

  fatal_calls = @tally.fatal_calls
  @run_handlers(handlers, otherwise, risks)
  if thrown is not none and @has_ended_load(fatal_calls) {
    @tries.loaders.unguarded.add(attempt.id)
  }

  if not last.is_empty() {
    passing = @take_thrown()
    @run_finally(last, uncaught)
    if passing is some(exception) { @pass_on(exception) }
  }
}

// Raises again what no handler of this `try` has caught.
fn Tracer.pass_on(edit self, exception: Exception) {
  if not @throw(exception, @tally.failures) { @set_exit(:raises, yes) }
}

// `finally` runs however the rest ended. So it may see the `uncaught` values, which an exception
// that no handler catches would leave, though the script doesn't go on with those.
fn Tracer.run_finally(edit self, last: Block, uncaught: Writes) {
  exits = Exit.all.map(exit => @exit(exit))
  for exit in Exit.all { @set_exit(exit, no) }
  var widened = List<Effect>()
  for slot, value in uncaught {
    before = @store.get(slot) else continue
    @write(slot, @merge_values(slot, unknown, value, before))
    widened.push(Effect { slot, before, after: @store.get(slot) else panic("it was written") })
  }

  @run_block(last)
  @undo(widened)
  for at, exit in Exit.all { @set_exit(exit, @terms.either(@exit(exit), exits[at])) }
}

// An assignment has two stages, since its targets stay as they are if its source raises.
fn Tracer.run_in_stages(edit self, body: Block) -> List<Stage> {
  syntax = @syntax()
  var stages = List<Stage>(), forks = List<Fork>()
  for statement in body {
    if stages.last()?.thrown is not none or not @go_on(edit forks) { break }
    if syntax.statement(statement) is :assign(targets, source) {
      var value = unknown
      stages.push(@stage(tracer => { value = tracer.follow(source) }))
      if stages.last()?.thrown is not none { break }
      stages.push(@stage(tracer => {
        for target in targets { tracer.assign(target, value) }
      }))
    } else {
      stages.push(@stage(tracer => tracer.run(statement)))
    }
  }

  @close(forks)
  stages
}

fn Tracer.stage(edit self, run: fn(edit Tracer)) -> Stage {
  innermost = @tries.attempts.size - 1
  mark = if @tries.attempts[innermost].is_in_row { @light_mark() } else { @mark() }
  @tries.attempts[innermost].stage_start = mark.next_term
  (tally, first_site) = (@tally, @sites.size)
  run(edit self)
  thrown = @take_thrown()
  var before = Map<Slot, TermId?>(), after = Writes()
  for slot, earlier in @store.overwritten(mark) {
    if slot is :exit(_, _) | :result(_) { continue }
    before[slot] = earlier else @unwritten_value(slot)
    after[slot] = @store.get(slot) else panic("it was written")
  }

  Stage {
    start: mark,
    before,
    after,
    first_site,
    end_site: @sites.size,
    has_unknown_step: @tally.failures.unknown_steps > tally.failures.unknown_steps,
    has_risk: @tally.failures.risks > tally.failures.risks,
    opens_file: @tally.file_reads > tally.file_reads,
    raises: @exit(:raises),
    thrown,
  }
}

// Returns the variables as they were when the exception came. `causes` has a test for each stage,
// of whether it raised other than by `raise`.
fn Tracer.when_raised(edit self, stages: [Stage], causes: [TermId]) -> Writes {
  var then = Writes(), merged = Writes(), has_later_cause = false
  for at, stage in reverse stages {
    // A script that works doesn't read what it hadn't made yet.
    then.retain((slot, _) => not stage.start.precedes(slot) and not stage.before.has(slot))
    for slot, held in stage.before {
      if held is some(value) { then[slot] = value }
    }

    cause = @terms.either(causes[at], stage.raises)
    if cause == no { continue }
    for slot, earlier in then {
      var value = stage.after.get(slot) else earlier

      // The stage may have done just a part of its work.
      if causes[at] != no and value != earlier {
        value = @merge_values(slot, unknown, value, earlier)
      }

      if has_later_cause {
        value = @merge_values(slot, cause, value, merged.get(slot) else @store.get(slot) else value)
      }

      merged[slot] = value
    }

    has_later_cause = true
  }

  merged
}

// Leaves the variables as they are if no `raise` has cut the body short.
fn Tracer.go_past_raises(edit self, stages: [Stage]) {
  if not Exit.all.all(exit => (@exit(exit) != no) == (exit == :raises)) { return }
  @set_exit(:raises, no)
  for stage in stages {
    for slot, value in stage.after { @write(slot, value) }
  }
}

fn Tracer.run_handlers(edit self, handlers: [Handler], otherwise: Block, risks: Risks) {
  handler = handlers.first() else {
    return if risks.thrown is some(exception) { @pass_on(exception) } else { @run_block(otherwise) }
  }

  catcher = Catch { exceptions: handler.exceptions }
  causes = @causes(catcher, risks)
  has_caught = risks.thrown is some(exception) and catcher.catches(exception)
  var stages = copy risks.stages
  if has_caught { stages[stages.size - 1].raises = yes }
  var test = if has_caught { yes } else { @exit(:raises) }
  for cause in causes { test = @terms.either(test, cause) }
  @branch(test, (edit tracer, has_raised) => {
    if not has_raised {
      tracer.go_past_raises(risks.stages)
      return tracer.run_handlers(handlers[1..], otherwise, risks)
    }

    for slot, value in tracer.when_raised(stages, causes) { tracer.write(slot, value) }
    for exit in Exit.all { tracer.set_exit(exit, no) }
    handled = replace(edit tracer.context.handled, if has_caught { risks.thrown } else { none })
    tracer.run_block(handler.body)
    tracer.context.handled = handled
  })
}

// Returns a test for each stage, of whether it raises what a handler catches, other than by
// `raise`.
fn Tracer.causes(edit self, handler: Catch, risks: Risks) -> List<TermId> {
  caught = risks.raising_sites.filter(id => handler.may_catch(@sites[id].role))

  // A handler for a missing entry is taken to be there for the lookups, and not for a `print`.
  is_for_lookups = not handler.exceptions.is_empty()
    and handler.exceptions.all(name => name is "KeyError" | "IndexError" | "LookupError")
  has_suspect = risks.stages.any(stage => stage.has_unknown_step)
  has_other_causes = (caught.is_empty() and risks.stages.all(stage => stage.raises == no))
    or (has_suspect and not is_for_lookups)

  // A file that's read does open, so a fallback for it needs another cause.
  is_fallback = handler.is_for_files() and risks.stages.any(stage => stage.opens_file)
  risks.stages.map(stage => {
    var test = no
    for id in caught {
      if stage.first_site <= id < stage.end_site { test = @terms.either(test, @sites[id].guard) }
    }

    is_suspect = if is_fallback {
      stage.has_risk
    } else if risks.are_all_seen or risks.thrown is not none {
      has_other_causes and stage.has_risk
    } else {
      has_other_causes and (stage.has_unknown_step or not has_suspect)
    }

    if is_suspect { @terms.either(test, unknown) } else { test }
  })
}
