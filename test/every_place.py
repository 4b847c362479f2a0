#!/usr/bin/env python3
"""Puts a test of the year into each expression of a script with all of Python's forms. All are listed."""
import ast
import sys

from command import calendar_of

SCRIPT = """
@a.b(c, d=e)
class A(a, *b, c=d, **e):
    f: a = b
    @a(b)
    async def g(self, h=a, *, i=b):
        async with a as b[c], d:
            async for a.b in c: await d
        yield a
def j():
    yield from a
    if a: return b
    elif c: raise d from e
    assert a, b
    del a[b], c.d
k = lambda l=a: b
a[b:c:d], e[f:h] = a.b, c[d:e]
a[b] += -c @ ~d
a.b <<= c
while a: b
else: c
for m in a: b
else: c
try: a
except OSError: b
else: c
finally: d
with a as b.c: d
match a:
    case [1, *_] | {1: _} if b: c
a(b, *c, d=e, **f), [a, *b], {a, *b}, {a: b, **c}, (n := a), a if b else c, a < b < c, a and b or not c
[a for o in b if c for p in d], {a: b for q in c}, {a for r in b}, (a for s in b)
"""
marks = []


class Marker(ast.NodeTransformer):
    """Leaves out patterns, annotations and the exceptions that a handler names."""

    def visit(self, node):
        if isinstance(node, ast.pattern) or getattr(node, "id", "") == "OSError":
            return node
        annotation = vars(node).pop("annotation", None)
        self.generic_visit(node)
        node.annotation = annotation
        is_value = isinstance(node, ast.expr) and isinstance(getattr(node, "ctx", ast.Load()), ast.Load)
        if not is_value or isinstance(node, (ast.Starred, ast.Slice)):
            return node
        marks.append((f"today.year > 2029 + 0 * {len(marks)}", node.lineno))
        return ast.Subscript(ast.Tuple([ast.parse(marks[-1][0], mode="eval").body, node]), ast.Constant(1))


report = calendar_of("import datetime; today = datetime.date.today()\n" + ast.unparse(Marker().visit(ast.parse(SCRIPT))))
missed = {SCRIPT.split("\n")[line - 1].strip() for mark, line in marks if f": {mark}\n" not in report.text}
if missed:
    sys.exit(f"a test isn't read in: {' / '.join(sorted(missed))}")
assert len(marks) > 100
