"""Parses a script with Python's ast, and rewrites it in the forms of syntax.stet. Nothing is run."""
import ast
import importlib.util
import sys
import warnings

from stet import (
    Binding, Call, Class, Comparator, Comparison, Exit, Expression, Field, Form, Function, Handler,
    Kind, NotPython, Operator, Parameter, Passing, Span, Statement, Syntax,
)

warnings.simplefilter("ignore")  # A script's odd escapes aren't this program's business.
sys.setrecursionlimit(10_000)  # Each `elif` of a chain is one level deeper.

OPERATORS = {
    ast.Add: Operator.add, ast.Sub: Operator.subtract, ast.Mult: Operator.multiply,
    ast.Div: Operator.divide, ast.FloorDiv: Operator.floor_divide, ast.Mod: Operator.modulo,
    ast.Pow: Operator.power, ast.BitOr: Operator.union,
}
COMPARATORS = {
    ast.Eq: (Comparator.equal, False), ast.NotEq: (Comparator.equal, True),
    ast.Lt: (Comparator.less, False), ast.LtE: (Comparator.at_most, False),
    ast.Gt: (Comparator.greater, False), ast.GtE: (Comparator.at_least, False),
    ast.Is: (Comparator.same, False), ast.IsNot: (Comparator.same, True),
    ast.In: (Comparator.within, False), ast.NotIn: (Comparator.within, True),
}
KINDS = {ast.Tuple: Kind.tuple, ast.List: Kind.list, ast.Set: Kind.set}
BINDINGS = {
    "staticmethod": Binding.static_method, "classmethod": Binding.class_method,
    "property": Binding.property, "cached_property": Binding.property,
}
SCOPES = (ast.FunctionDef, ast.AsyncFunctionDef, ast.Lambda, ast.ClassDef)


def parse(source):
    try:
        text = importlib.util.decode_source(source)
        tree = ast.parse(text)
        writer = Writer()
        body = writer.block(tree.body)
    except SyntaxError as error:
        raise NotPython(error.lineno, printable(error.msg))
    except (ValueError, LookupError) as error:
        raise NotPython(None, printable(str(error)))
    except (RecursionError, MemoryError):
        raise NotPython(None, "it's nested too deeply")
    return Syntax(printable(text).split("\n"), writer.expressions, writer.statements, body)


def printable(text):
    """Python's text can hold half of a surrogate pair, and Stet's can't."""
    return text.encode("utf-8", "backslashreplace").decode()


def last_name(node):
    """Returns "b" for `a.b` or `b`."""
    return getattr(node, "attr", None) or getattr(node, "id", "")


def made(node, like):
    """Gives a node that isn't in the source the position of one that is."""
    return ast.copy_location(node, like)


def case_test(subject, pattern):
    """Returns a test that stands for a pattern of `match`. It's unknown for the rarer patterns."""
    match pattern:
        case ast.MatchValue(value): test = ast.Compare(subject, [ast.Eq()], [value])
        case ast.MatchSingleton(value): test = ast.Compare(subject, [ast.Is()], [made(ast.Constant(value), pattern)])
        case ast.MatchOr(options): test = ast.BoolOp(ast.Or(), [case_test(subject, each) for each in options])
        case ast.MatchAs(None): test = ast.Constant(True)
        case ast.MatchAs(inner): test = case_test(subject, inner)
        case ast.MatchSequence(items):
            star = next((at for at, each in enumerate(items) if isinstance(each, ast.MatchStar)), len(items))
            places = [at if at < star else at - len(items) for at in range(len(items))]
            size = ast.Call(ast.Name("<length>"), [subject], [])
            op, least = (ast.GtE(), len(items) - 1) if star < len(items) else (ast.Eq(), len(items))
            fits = ast.Compare(size, [op], [ast.Constant(least)])
            test = all_match(pattern, [fits], [ast.Subscript(subject, ast.Constant(at)) for at in places], items)
        case ast.MatchStar(): test = ast.Constant(True)
        case ast.MatchMapping([_, *_] as keys, items):
            has_keys = [ast.Compare(key, [ast.In()], [subject]) for key in keys]
            test = all_match(pattern, has_keys, [ast.Subscript(subject, key) for key in keys], items)
        case ast.MatchClass(_, places, names, items):
            # `~` isn't modeled, so it stands for an unknown part of the subject.
            fields = [ast.UnaryOp(ast.Invert(), subject) for _ in places]
            fields += [ast.Attribute(subject, name) for name in names]
            test = all_match(pattern, [ast.Constant(...)], fields, places + items)
        case _: test = ast.Constant(...)
    if isinstance(pattern, ast.MatchAs) and pattern.name:
        capture = made(ast.NamedExpr(ast.Name(pattern.name), subject), pattern)
        is_bound = made(ast.Tuple([capture]), pattern)  # This is true, whatever was captured.
        test = ast.BoolOp(ast.And(), [is_bound, made(test, pattern)])
    return made(test, pattern)


def all_match(pattern, shape, fields, items):
    """Joins the tests of a subject's shape and those of its fields. With the last, one alone is quoted in full."""
    for node in shape + fields:
        ast.fix_missing_locations(made(node, pattern))
    return ast.BoolOp(ast.And(), [*shape, *map(case_test, fields, items), made(ast.Constant(True), pattern)])


def as_branches(node):
    """Rewrites a `match` statement as an assignment and a chain of `if`s."""
    subject = made(ast.Name("<subject>"), node.subject)
    rest = []
    for each in reversed(node.cases):
        test = case_test(subject, each.pattern)
        if each.guard:
            test = made(ast.BoolOp(ast.And(), [test, each.guard]), each.pattern)
            test.end_lineno, test.end_col_offset = each.guard.end_lineno, each.guard.end_col_offset
        test.col_offset = 0  # The quote then begins with "case".
        rest = [ast.If(test, each.body, rest)]
    return [ast.Assign([subject], node.subject), *rest]


def as_loop(owner, update):
    """Rewrites `owner.__dict__.update(...)` as a loop of `setattr`."""
    key, value = ast.Name("<key>"), ast.Name("<value>")
    entries = ast.Call(ast.Name("dict"), update.args, update.keywords)
    loop = ast.For(
        ast.Tuple([key, value], ast.Store()),
        ast.Call(ast.Attribute(entries, "items"), [], []),
        [ast.Expr(ast.Call(ast.Name("setattr"), [owner, key, value], []))],
        [],
    )
    return ast.fix_missing_locations(made(loop, update))


def own_nodes(body):
    """Yields the nodes of a function's body, apart from those of the functions inside it."""
    waiting = list(body)
    while waiting:
        node = waiting.pop()
        yield node
        if not isinstance(node, SCOPES):
            waiting.extend(ast.iter_child_nodes(node))


def defined_name(function):
    """A property's setter is called "name.setter", so that it doesn't replace the getter."""
    roles = [last_name(each) for each in function.decorator_list if last_name(each) in ("setter", "deleter")]
    return ".".join([function.name, *roles])


def dataclass_options(node):
    """Returns the options of a class's `@dataclass`, or none at all for another class."""
    for decorator in node.decorator_list:
        if last_name(getattr(decorator, "func", decorator)) == "dataclass":
            given = getattr(decorator, "keywords", [])
            return {"init": True} | {each.arg: getattr(each.value, "value", None) for each in given}
    return {}


def fields_of(node):
    """Yields a class's annotated names, apart from those that a dataclass doesn't count."""
    is_keyword_only = dataclass_options(node).get("kw_only") is True
    for each in node.body:
        if isinstance(each, ast.AnnAssign):
            kind = last_name(each.annotation.value if isinstance(each.annotation, ast.Subscript) else each.annotation)
            if kind == "KW_ONLY":
                is_keyword_only = True
            elif kind != "ClassVar":
                yield Field(last_name(each.target), is_keyword_only)


def literal(value):
    match value:
        case None: return Form.null
        case bool(): return Form.truth(value)
        case int() if abs(value) < 2**63: return Form.integer(value)
        case float(): return Form.real(value)
        case str(): return Form.string(printable(value))
    return Form.other([])


class Writer:
    """Adds expressions and statements to the flat lists. Its methods return their positions."""

    def __init__(self):
        self.expressions = []
        self.statements = []

    def add(self, node, form):
        span = Span(node.lineno, node.col_offset, node.end_lineno, node.end_col_offset)
        self.expressions.append(Expression(span, form))
        return len(self.expressions) - 1

    def add_statements(self, statements):
        start = len(self.statements)
        self.statements.extend(statements)
        return list(range(start, len(self.statements)))

    def expression(self, node):
        return self.add(node, self.form(node))

    def each(self, nodes):
        return [self.expression(node) for node in nodes]

    def or_null(self, node, parent):
        return self.expression(node) if node else self.add(parent, Form.null)

    def form(self, node):
        one = self.expression
        match node:
            case ast.Constant(value): return literal(value)
            case ast.Name(name): return Form.variable(name)
            case ast.NamedExpr(target, value): return Form.named(target.id, one(value))
            case ast.Attribute(value, name): return Form.attribute(one(value), name)
            case ast.Subscript(value, ast.Slice(lower, upper, None)):
                return Form.slice(one(value), self.or_null(lower, node), self.or_null(upper, node))
            case ast.Subscript(value, key): return Form.subscript(one(value), one(key))
            case ast.Call(ast.Name("<length>"), [subject]): return Form.length(one(subject))
            case ast.Call(): return Form.call(self.call(node))
            case ast.BinOp(left, op, right) if type(op) in OPERATORS:
                return Form.calculate(OPERATORS[type(op)], one(left), one(right))
            case ast.UnaryOp(ast.Not(), operand): return Form.negation(one(operand))
            case ast.UnaryOp(ast.USub(), operand):
                return Form.calculate(Operator.multiply, one(operand), self.add(node, Form.integer(-1)))
            case ast.UnaryOp(ast.UAdd(), value) | ast.Await(value): return self.form(value)
            case ast.Compare(left, ops, rights):
                links = [Comparison(*COMPARATORS[type(op)], one(right)) for op, right in zip(ops, rights)]
                return Form.compare(one(left), links)
            case ast.BoolOp(ast.And(), values): return Form.conjunction(self.each(values))
            case ast.BoolOp(ast.Or(), values): return Form.disjunction(self.each(values))
            case ast.IfExp(test, body, orelse): return Form.choice(one(test), one(body), one(orelse))
            case ast.Starred(value): return Form.spread(Kind.tuple, one(value))
            case ast.Tuple(items, ast.Store()) | ast.List(items, ast.Store()):
                return Form.display(Kind.tuple, self.each(items))
            case ast.Tuple(items) | ast.List(items) | ast.Set(items):
                entries = [item.value if isinstance(item, ast.Starred) else [item] for item in items]
                return self.display(node, KINDS[type(node)], entries)
            case ast.Dict(keys, values):
                entries = [[key, value] if key else value for key, value in zip(keys, values)]
                return self.display(node, Kind.dict, entries)
            case ast.JoinedStr(pieces):
                joined = Form.string("")
                for piece in pieces:
                    joined = Form.calculate(Operator.add, self.add(node, joined), one(piece))
                return joined
            case ast.FormattedValue(value, -1, None): return Form.formatted(one(value), "")
            case ast.FormattedValue(value, -1, ast.JoinedStr([ast.Constant(spec)])):
                return Form.formatted(one(value), printable(spec))
            case ast.Yield(value): return Form.emit(self.or_null(value, node))
            case ast.YieldFrom(value): return Form.emit(self.add(node, Form.other([one(value)])))
            case ast.ListComp(item) | ast.GeneratorExp(item): return self.comprehension(node, item)
            case ast.SetComp(item): return Form.convert(Kind.set, self.add(node, self.comprehension(node, item)))
            case ast.DictComp(key, value):
                pair = made(ast.Tuple([key, value]), node)
                return Form.convert(Kind.dict, self.add(node, self.comprehension(node, pair)))
            case ast.Lambda(_, body):
                return self.function(node, "<lambda>", [made(ast.Return(body), body)])
        return Form.other(self.each(child for child in ast.iter_child_nodes(node) if isinstance(child, ast.expr)))

    def display(self, node, kind, entries):
        """An entry is a list of the nodes that it adds, or one node that's spread with * or **."""
        operator = Operator.add if kind in (Kind.tuple, Kind.list) else Operator.union
        pieces = [[]]
        for entry in entries:
            if isinstance(entry, list):
                pieces[-1].extend(self.each(entry))
            else:
                pieces += [Form.spread(kind, self.expression(entry)), []]
        joined, *rest = [Form.display(kind, piece) if isinstance(piece, list) else piece for piece in pieces]
        for piece in rest:
            joined = Form.calculate(operator, self.add(node, joined), self.add(node, piece))
        return joined

    def comprehension(self, node, item):
        """Its first table is an argument, as in Python, so that in a class it can be a class variable."""
        first = node.generators[0]
        statement = ast.Expr(made(ast.Yield(item), item))
        for clause in reversed(node.generators):
            for test in reversed(clause.ifs):
                statement = ast.If(test, [statement], [])
            items = made(ast.Name("<items>"), node) if clause is first else clause.iter
            statement = ast.For(clause.target, items, [statement], [])
        parameters = [Parameter("<items>", None, Passing.position)]
        generator = Function("<comprehension>", Binding.plain, parameters, [], [], True, self.block([statement]))
        return Form.call(Call(self.add(node, Form.function(generator)), [self.expression(first.iter)], [], []))

    def call(self, node):
        keywords = [(keyword.arg, self.expression(keyword.value)) for keyword in node.keywords if keyword.arg]
        spreads = self.each(keyword.value for keyword in node.keywords if not keyword.arg)
        return Call(self.expression(node.func), self.each(node.args), keywords, spreads)

    def function(self, node, name, body):
        arguments = node.args
        positional = arguments.posonlyargs + arguments.args
        defaults = [None] * (len(positional) - len(arguments.defaults)) + arguments.defaults
        passings = ([Passing.position] * len(arguments.posonlyargs) + [Passing.either] * len(arguments.args)
                    + [Passing.keyword] * len(arguments.kwonlyargs))
        parameters = [
            Parameter(argument.arg, self.expression(default) if default else None, passing)
            for argument, default, passing
            in zip(positional + arguments.kwonlyargs, defaults + arguments.kw_defaults, passings)
        ]
        collectors = [(arguments.vararg, Passing.other_positions), (arguments.kwarg, Passing.other_keywords)]
        parameters += [Parameter(rest.arg, None, passing) for rest, passing in collectors if rest]
        decorators = [last_name(decorator) for decorator in getattr(node, "decorator_list", [])]
        inner = list(own_nodes(body))
        return Form.function(Function(
            name,
            next((BINDINGS[word] for word in decorators if word in BINDINGS), Binding.plain),
            parameters,
            [word for each in inner if isinstance(each, ast.Global) for word in each.names],
            [word for each in inner if isinstance(each, ast.Nonlocal) for word in each.names],
            any(isinstance(each, (ast.Yield, ast.YieldFrom)) for each in inner),
            self.block([*body, made(ast.Return(None), node)]),
        ))

    def block(self, nodes):
        return self.add_statements([statement for node in nodes for statement in self.rewrite(node)])

    def define(self, node, name, form):
        return Statement.assign([self.add(node, Form.variable(name))], self.add(node, form))

    def rewrite(self, node):
        """Returns the statements that stand for one of Python's."""
        one, block = self.expression, self.block
        match node:
            case ast.Expr(ast.Call(callee) as value) if self.is_exit(callee):
                return [Statement.leave(Exit.raises, one(value))]
            case ast.Expr(ast.Call(ast.Attribute(
                ast.Attribute(owner, "__dict__") | ast.Call(ast.Name("vars"), [owner]), "update"
            )) as update):
                return self.rewrite(as_loop(owner, update))
            case ast.Expr(ast.Call(ast.Attribute(ast.Call(ast.Name("globals")), "update")) as update):
                return [Statement.import_all(one(update))]
            case ast.Expr(value): return [Statement.evaluate(one(value))]
            case ast.Assign(targets, value): return [Statement.assign(self.each(targets), one(value))]
            case ast.AnnAssign(target, _, value) if value: return [Statement.assign([one(target)], one(value))]
            case ast.AugAssign(target, op, value) if type(op) in OPERATORS:
                return [Statement.augment(one(target), OPERATORS[type(op)], one(value))]
            case ast.AugAssign(target, op, value):
                return [Statement.assign([one(target)], one(made(ast.BinOp(target, op, value), node)))]
            case ast.Delete(targets): return [Statement.delete(one(each)) for each in targets]
            case ast.If(test, body, orelse): return [Statement.branch(one(test), block(body), block(orelse))]
            case ast.Assert(test, message):
                failure = self.add_statements([Statement.leave(Exit.raises, self.or_null(message, node))])
                return [Statement.branch(one(test), [], failure)]
            case ast.While(test, body, orelse): return [Statement.while_loop(one(test), block(body), block(orelse))]
            case ast.For(target, items, body, orelse) | ast.AsyncFor(target, items, body, orelse):
                return [Statement.for_loop(one(target), one(items), block(body), block(orelse))]
            case ast.Try(body, handlers, orelse, final) | ast.TryStar(body, handlers, orelse, final):
                return [Statement.attempt(block(body), [self.handler(each) for each in handlers], block(orelse), block(final))]
            case ast.With([ast.withitem(ast.Call(callee, caught))], body) if last_name(callee) == "suppress":
                return [Statement.attempt(block(body), [Handler([last_name(each) for each in caught], [])], [], [])]
            case ast.With([first, *others], body) if others:
                return self.rewrite(ast.With([first], [ast.With(others, body)]))
            case ast.With(items, body) | ast.AsyncWith(items, body):
                return [self.enter(item) for item in items] + [each for inner in body for each in self.rewrite(inner)]
            case ast.Match(): return [each for inner in as_branches(node) for each in self.rewrite(inner)]
            case ast.Return(value): return [Statement.leave(Exit.returns, self.or_null(value, node))]
            case ast.Raise(value, cause):
                parts = self.each(each for each in (value, cause) if each)
                return [Statement.leave(Exit.raises, self.add(node, Form.other(parts)))]
            case ast.Break(): return [Statement.leave(Exit.breaks, self.add(node, Form.null))]
            case ast.Continue(): return [Statement.leave(Exit.continues, self.add(node, Form.null))]
            case ast.FunctionDef(name) | ast.AsyncFunctionDef(name):
                return [self.define(node, defined_name(node), self.decorated(node, self.function(node, name, node.body)))]
            case ast.ClassDef(name, bases, keywords, body):
                gets_init = dataclass_options(node).get("init") is True
                definition = Class(self.each(bases), gets_init, list(fields_of(node)), block(body))
                options = [Statement.evaluate(one(each.value)) for each in keywords]
                return [*options, self.define(node, name, self.decorated(node, Form.new_class(definition)))]
            case ast.Import(aliases): return [self.import_module(node, alias) for alias in aliases]
            case ast.ImportFrom(_, aliases): return [self.import_name(node, alias) for alias in aliases]
        return []

    def decorated(self, node, form):
        for decorator in reversed(node.decorator_list):
            form = Form.decorated(self.expression(decorator), self.add(node, form))
        return form

    def is_exit(self, callee):
        return last_name(callee) in ("exit", "_exit", "quit") and (
            isinstance(callee, ast.Name) or last_name(callee.value) in ("sys", "os"))

    def handler(self, node):
        types = node.type.elts if isinstance(node.type, ast.Tuple) else [node.type] if node.type else []
        return Handler([last_name(each) for each in types], self.block(node.body))

    def enter(self, item):
        value = self.add(item.context_expr, Form.entered(self.expression(item.context_expr)))
        return Statement.assign(self.each([item.optional_vars] if item.optional_vars else []), value)

    def import_module(self, node, alias):
        module = alias.name if alias.asname else alias.name.partition(".")[0]
        return self.define(node, alias.asname or module, Form.module(module, 0))

    def import_name(self, node, alias):
        module = self.add(node, Form.module(node.module or "", node.level))
        if alias.name == "*":
            return Statement.import_all(module)
        return self.define(node, alias.asname or alias.name, Form.attribute(module, alias.name))
