// A script's syntax tree, which syntax.py makes with Python's `ast`. It rewrites Python's many
// forms into these few: `def f` becomes an assignment, `match` a chain of branches, and so on.
//
// The tree is kept in flat lists, because a deeply nested value can't cross from Python.
import ./python/operators { Comparator, Operator }
import ./python/value { Kind }

pub port Parser {
  parse(source: [u8]) readonly -> Syntax fails NotPython
}

pub data NotPython { line: Int?, message: Text }

pub type ExpressionId = distinct Int
pub type StatementId = distinct Int
pub type Block = List<StatementId>

pub data Syntax {
  lines: List<Text>,
  expressions: List<Expression>,
  statements: List<Statement>,
  body: Block,
}

// Lines count from 1, and columns are bytes from 0.
pub data Span { line: Int, column: Int, end_line: Int, end_column: Int }

pub data Expression { span: Span, form: Form }

pub type Form =
  | null
  | truth(Bool)
  | integer(Int)
  | real(F64)
  | string(Text)
  | variable(Text)
  | named(Text, ExpressionId)  // `name := value`
  | attribute(ExpressionId, Text)
  | subscript(ExpressionId, ExpressionId)
  | slice(ExpressionId, ExpressionId, ExpressionId)
  | call(Call)
  | calculate(Operator, ExpressionId, ExpressionId)
  | compare(ExpressionId, List<Comparison>)
  | negation(ExpressionId)
  | conjunction(List<ExpressionId>)
  | disjunction(List<ExpressionId>)
  | choice(ExpressionId, ExpressionId, ExpressionId)  // The test comes first.
  | display(Kind, List<ExpressionId>)                 // A dict has keys and values in turn.
  | convert(Kind, ExpressionId)
  | spread(Kind, ExpressionId)     // `*items` or `**entries`, into a table of this kind.
  | formatted(ExpressionId, Text)  // One field of an f-string.
  | entered(ExpressionId)          // What `with` gets from a context manager.
  | length(ExpressionId)           // Of the subject of `match`.
  | emit(ExpressionId)             // `yield`. A comprehension is a call of a generator.
  | function(Function)
  | new_class(Class)
  | decorated(ExpressionId, ExpressionId)  // The decorator comes first.
  | module(Text, Int)                      // A dotted name, and the number of dots before it.
  | other(List<ExpressionId>)              // Anything else, with the expressions inside it.

pub data Comparison { comparator: Comparator, is_negated: Bool, right: ExpressionId }

pub data Call {
  callee: ExpressionId,
  positional: List<ExpressionId>,  // Any of these may be a `spread`.
  keywords: List<(Text, ExpressionId)>,
  keyword_spreads: List<ExpressionId>,
}

pub type Binding = plain | static_method | class_method | property

// How a parameter is given its value. The last two are `*args` and `**kwargs`.
pub table Passing | takes_position: Bool | takes_keyword: Bool {
  position        | true                 | false
  either          | true                 | true
  keyword         | false                | true
  other_positions | false                | false
  other_keywords  | false                | false
}

pub data Parameter { name: Text, fallback: ExpressionId?, passing: Passing }

pub data Function {
  name: Text,
  binding: Binding,
  parameters: List<Parameter>,
  globals: List<Text>,
  nonlocals: List<Text>,
  is_generator: Bool,
  body: Block,
}

// An annotated name, which a dataclass or a NamedTuple takes as an argument.
pub data Field { name: Text, is_keyword_only: Bool }

// `gets_init` is true for a dataclass that Python writes a constructor for.
pub data Class { bases: List<ExpressionId>, gets_init: Bool, fields: List<Field>, body: Block }

pub type Exit = returns | raises | breaks | continues

// A handler that names no exception catches them all.
pub data Handler { exceptions: List<Text>, body: Block }

pub type Statement =
  | evaluate(ExpressionId)
  | assign(List<ExpressionId>, ExpressionId)
  | augment(ExpressionId, Operator, ExpressionId)  // `target += source`
  | branch(ExpressionId, Block, Block)
  | while_loop(ExpressionId, Block, Block)
  | for_loop(ExpressionId, ExpressionId, Block, Block)
  | attempt(Block, List<Handler>, Block, Block)  // The last blocks are its `else` and `finally`.
  | leave(Exit, ExpressionId)
  | delete(ExpressionId)
  | import_all(ExpressionId)

pub fn Syntax.expression(self, id: ExpressionId) -> read Expression { @expressions[Int(id)] }

pub fn Syntax.statement(self, id: StatementId) -> read Statement { @statements[Int(id)] }

// Returns the source that a span covers, as one line. Python 3.11 can give wrong columns inside an
// f-string, and there this returns the whole line.
pub fn Syntax.quote(self, span: Span) -> Text {
  var pieces = List<Str>()
  for number in span.line..=span.end_line {
    line = @lines.get(number - 1) else break
    start = if number == span.line { span.column } else { 0 }
    end = if number == span.end_line { span.end_column } else { line.size }
    pieces.push((line.slice(start, end) else line).trim())
  }

  pieces.join(" ")
}

// The last part of the name in each call, such as "open" for `door.open()`.
pub fn Syntax.called_names(self) -> List<Text> {
  @expressions.filter_map(expression => {
    :call(call) = expression.form else return none
    match @expression(call.callee).form {
      :variable(name) | :attribute(_, name) => copy name
      else => none
    }
  })
}

// The tests of `__name__ == "__main__"` that end a script, or none if it has any other.
pub fn Syntax.main_tests(self) -> Block? {
  tests = @body.filter(id => {
    @statement(id) is :branch(test, _, _) and @quote(@expression(test).span).contains("__main__")
  })

  uses = @expressions.count(expression => expression.form is :string("__main__"))
  if tests.size == uses and @body.ends_with(tests) { tests } else { none }
}
