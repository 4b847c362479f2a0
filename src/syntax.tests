fn Syntax.first(self) -> read Statement { @statement(@body[0]) }

test "a test is quoted on one line, whatever the file's encoding and line ends" {
  syntax = Parser.parse(concat(["# coding: latin-1\r\nif ('", [0xa3], "' and\r\n    b): pass\r\n"]))
  :branch(test, _, _) = syntax.first() else panic("it's a branch")
  expect syntax.quote(syntax.expression(test).span) == "'£' and b"
}

test "a definition becomes an assignment" {
  syntax = Parser.parse("def f(a, b=1, *rest):\n  global g\n")
  :assign(_, value) = syntax.first() else panic("it's an assignment")
  :function(function) = syntax.expression(value).form else panic("it's a function")
  expect function.parameters.map(parameter => parameter.name) == ["a", "b", "rest"]
  expect function.globals == ["g"]
}

test "a long chain of branches is read" {
  expect Parser.parse("if a: pass\n" + "elif a: pass\n".repeat(500)).statements.size == 501
}

test "values that Stet can't hold are read" {
  expect Parser.parse(
    `a = ["\ud800", 10**30, 100000000000000000000, 1e999, 1j, b"x", ...]`
  ).body.size == 1
}

test "what isn't Python is refused" {
  expect Parser.parse("a = 1\nprint 'hello'\n") fails NotPython { line: 2, .. }
  expect Parser.parse([0xff, 0xfe, 0]) fails NotPython { .. }
  expect Parser.parse("a = 1\0") fails NotPython { .. }
  expect Parser.parse("# coding: hex\n") fails NotPython { .. }
  expect Parser.parse("a = 1" + "+1".repeat(100_000)) fails NotPython { .. }
}
