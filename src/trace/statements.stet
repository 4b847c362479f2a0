// Runs statements.
part of tracer

fn Tracer.run_block(edit self, block: [StatementId]) {
  var forks = List<Fork>()
  for statement in block {
    if not @go_on(edit forks) { break }
    @run(statement)
  }

  @close(forks)
}

fn Tracer.exit(self, exit: Exit) -> TermId { @store.get(:exit(@context.scope, exit)) else no }

fn Tracer.set_exit(edit self, exit: Exit, value: TermId) {
  if @exit(exit) != value { @store.set(:exit(@context.scope, exit), value) }
}

// Returns false if a `return` or the like has surely run. If one may have, all that follows becomes
// one side of a branch, which stays open until `close`.
fn Tracer.go_on(edit self, edit forks: List<Fork>) -> Bool {
  if @thrown is not none { return false }
  var test = yes
  for exit in Exit.all { test = @terms.both(test, @terms.negate(@exit(exit))) }
  if @terms.truth(test) is some(truth) { return truth }

  // An earlier exit is no part of the conditions that follow it.
  is_uncertain = @context.is_uncertain
  forks.push(@fork(test))
  @context.is_uncertain = is_uncertain
  for exit in Exit.all { @set_exit(exit, no) }
  true
}

fn Tracer.close(edit self, forks: [Fork]) {
  for fork in reverse forks { @merge(fork.test, @rewind(fork), Writes()) }
}

fn Tracer.run(edit self, id: StatementId) {
  syntax = @syntax()
  match syntax.statement(id) {
    :evaluate(expression) => _ = @follow(expression)
    :assign(targets, source) => {
      value = @follow(source)
      for target in targets { @assign(target, value) }
    }
    :augment(target, operator, source) => @augment(target, operator, source)
    :branch(test, if_true, if_false) => @branch(@follow_test(test), (edit tracer, is_true) => {
      tracer.run_block(if is_true { if_true } else { if_false })
    })
    :for_loop(target, source, body, otherwise) => {
      @run_for(target, source, body)
      @end_loop(otherwise)
    }
    :while_loop(test, body, otherwise) => {
      @run_while(test, body)
      @end_loop(otherwise)
    }
    :attempt(body, handlers, otherwise, last) => @run_attempt(id, body, handlers, otherwise, last)
    :leave(exit, source) => {
      failures = @tally.failures
      value = @follow(source)
      if exit == :raises and @raise(source, failures) { return }
      if exit == :returns { @store.set(:result(@context.scope), value) }
      @set_exit(exit, yes)
    }
    :delete(target) => @delete(target)
    :import_all(module) => @import_all(@follow(module))
  }
}

fn Tracer.assign(edit self, target: ExpressionId, value: TermId) {
  syntax = @syntax()
  match syntax.expression(target).form {
    :variable(name) => @assign_variable(name, value)
    :subscript(owner, key) => @assign_entry(owner, key, value)
    :slice(owner, start, stop) => @assign_slice(owner, [start, stop], value)
    :attribute(owner, name) => _ = @for_each_option(@follow(owner), (edit tracer, one) => {
      setter = tracer.call_special(tracer.span(target), one, "{name}.setter", Arguments {
        positional: [value],
      })

      if setter is none { tracer.assign_attribute(one, name, value) }
      null
    })
    :display(_, targets) => @unpack(targets, value)
    else => {}
  }
}

fn Tracer.assign_attribute(edit self, owner: TermId, name: Str, value: TermId) {
  match @object(owner) {
    some(:class(scope) | :instance(scope)) => @write(:variable(scope, name), value)
    some(:module(module)) if @imports.modules.script(module) is some(script) =>
      @write(:variable(script, name), value)
    else => @write_entry(owner, :attribute(name), value)
  }
}
