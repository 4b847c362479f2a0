// Runs statements.
part of tracer

fn Tracer.run_block(edit self, block: [StatementId]) {
  for statement in block { @run(statement) }
}

fn Tracer.run(edit self, id: StatementId) {
  syntax = @syntax()
  match syntax.statement(id) {
    :evaluate(expression) => _ = @follow(expression)
    :assign(targets, source) => {
      value = @follow(source)
      for target in targets { @assign(target, value) }
    }
    else => {}
  }
}

fn Tracer.assign(edit self, target: ExpressionId, value: TermId) {
  syntax = @syntax()
  if syntax.expression(target).form is :variable(name) { @assign_variable(name, value) }
}
