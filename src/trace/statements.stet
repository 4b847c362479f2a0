// Runs statements.
part of tracer

fn Tracer.run_block(edit self, block: [StatementId]) {
  for statement in block { @run(statement) }
}

fn Tracer.run(edit self, id: StatementId) {
  syntax = @syntax()
  match syntax.statement(id) {
    :evaluate(expression) => _ = @follow(expression)
    :assign(targets, source) => {
      value = @follow(source)
      for target in targets { @assign(target, value) }
    }
    :branch(test, if_true, if_false) => @branch(@follow_test(test), (edit tracer, is_true) => {
      tracer.run_block(if is_true { if_true } else { if_false })
    })
    else => {}
  }
}

fn Tracer.assign(edit self, target: ExpressionId, value: TermId) {
  syntax = @syntax()
  if syntax.expression(target).form is :variable(name) { @assign_variable(name, value) }
}
