// Follows `try` statements. The body is run to its end, and each handler is then a branch on
// whether something in it raised.
part of tracer

// What may have gone wrong in a `try` statement's body.
type Risks { raising_sites: List<SiteId>, has_unknown_call: Bool }

fn Tracer.run_attempt(edit self, body: Block, handlers: [Handler], otherwise: Block, last: Block) {
  (first_site, unknown_calls) = (@sites.size, @unknown_calls)
  @run_block(body)
  var raising_sites = List<SiteId>()
  for id in first_site..@sites.size {
    edit site = @sites[id]
    if site.role.raising_value() is none { continue }
    if not site.handlers.any(handler => handler.may_catch(site.role)) { raising_sites.push(id) }
    site.handlers.extend(handlers.map(handler => Catch { exceptions: handler.exceptions }))
  }

  @run_handlers(handlers, otherwise, Risks {
    raising_sites,
    has_unknown_call: @unknown_calls > unknown_calls,
  })

  if last.is_empty() { return }

  // `finally` runs however the rest ended.
  exits = Exit.all.map(exit => @exit(exit))
  for exit in Exit.all { @set_exit(exit, no) }
  @run_block(last)
  for at, exit in Exit.all { @set_exit(exit, @terms.either(@exit(exit), exits[at])) }
}

fn Tracer.run_handlers(edit self, handlers: [Handler], otherwise: Block, risks: Risks) {
  handler = handlers.first() else return @run_block(otherwise)
  @branch(
    @handler_test(Catch { exceptions: handler.exceptions }, risks),
    (edit tracer, has_raised) => {
      if not has_raised { return tracer.run_handlers(handlers[1..], otherwise, risks) }
      for exit in Exit.all { tracer.set_exit(exit, no) }
      tracer.run_block(handler.body)
    },
  )
}

// Returns the test for whether a handler runs.
fn Tracer.handler_test(edit self, handler: Catch, risks: Risks) -> TermId {
  caught = risks.raising_sites.filter(id => handler.may_catch(@sites[id].role))
  var test = @exit(:raises)
  for id in caught { test = @terms.either(test, @sites[id].guard) }

  // A handler for a missing entry is taken to be there for the lookups, and not for a `print`.
  is_for_lookups = not handler.exceptions.is_empty()
    and handler.exceptions.all(name => name is "KeyError" | "IndexError" | "LookupError")
  has_other_causes =
    (caught.is_empty() and test == no) or (risks.has_unknown_call and not is_for_lookups)
  if has_other_causes { @terms.either(test, unknown) } else { test }
}
