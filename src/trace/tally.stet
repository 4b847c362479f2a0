// Counts what a `try` needs to know about its body, which it learns by comparing the tally with the
// one from before.
//
// For a new way in which a step can fail, look at the term that the step gives. If that's unknown
// or an exception, call `count_risk`. If it's a value that hides the failure, call `count_doubt`.
part of tracer

type Tally {
  failures: Failures = Failures {},

  // These count no failures. They show what a `try` is there for, and what its handler does.
  file_reads: Int = 0,   // A file that's read was opened, or its text was parsed.
  good_texts: Int = 0,   // A known text was turned into a date or a number.
  fatal_calls: Int = 0,  // A call surely ended in a `raise`.
}

// The steps that may have raised. What a statement adds after it has thrown is taken back.
type Failures {
  // Anything that the tracer couldn't see into, even a `print`. An ordinary `try` is taken to be
  // there for these.
  unknown_steps: Int = 0,

  // What bad data can really make fail. A `try` that opens a file or guards a row only goes by
  // these, so that a message doesn't make its table uncertain.
  risks: Int = 0,

  // A failure that may be hidden. After one, a row's guard goes back to being an ordinary `try`.
  doubts: Int = 0,
}

fn Tracer.count_risk(edit self) { @tally.failures.risks += 1 }

fn Tracer.count_doubt(edit self) { @tally.failures.doubts += 1 }

// Each expression is counted here, once it has been followed.
fn Tracer.count_expression(edit self, expression: syntax.Form, result: TermId) {
  if @terms.is_unknown(result)
      and expression is :call(_) | :subscript(_, _) | :attribute(_, _) | :module(_, _) {
    @tally.failures.unknown_steps += 1
  }

  if @is_risk(expression, result) { @count_risk() }
}

// A `raise` that leaves a function counts for every sort of `try`, whatever the call gives.
fn Tracer.count_raise(edit self, is_sure: Bool) {
  if is_sure { @tally.fatal_calls += 1 }
  @tally.failures.unknown_steps += 1
  @count_risk()
}

fn Tracer.is_risk(self, expression: syntax.Form, result: TermId) -> Bool {
  // An open file, and a name such as `json.load`, are only unknown in that they have no value.
  if @files.dotted_names.has(result) or @files.streams.has(result) { return false }
  may_raise = match expression {
    :call(call) => not @is_printing(call) and not is_harmless_method(@callee_name(call))
    :attribute(_, _) | :calculate(_, _, _) | :other(_) => not @context.is_printing
    :subscript(_, _) | :module(_, _) => true
    else => false
  }

  may_raise
    and (@terms.is_unknown(result)
      or @terms.value(result)?.alternatives().any(one => one is :raised(_)) == true)
}

// A loader uses these to store a row or to tidy its text. The tracer may not know what they give,
// but no row's text makes them raise.
fn is_harmless_method(name: Str) -> Bool {
  name is "append" | "setdefault" | "title" | "capitalize" | "casefold"
}

fn Tracer.is_printing(self, call: Call) -> Bool {
  syntax = @syntax()
  if syntax.expression(call.callee).form is :attribute(owner, "write") {
    return syntax.expression(owner).form is :attribute(_, "stdout" | "stderr")
  }

  @callee_name(call) is "print" | "debug" | "info" | "warning" | "warn" | "error" | "exception"
}

fn Tracer.callee_name(self, call: Call) -> Str {
  form = @scripts[@script()].syntax.expression(call.callee).form
  if form is :variable(name) | :attribute(_, name) { name } else { "" }
}
