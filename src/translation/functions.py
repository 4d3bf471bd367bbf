"""The part of Reader that translates functions, and keeps track of their variables."""
import ast

from stet import Expression, Function, Kind, Level, Member, Parameter, Statement

from .building import computed
from .nodes import last_name, names_in, position
from .statements import SWALLOWING_MANAGERS

KINDS = {
    "staticmethod": Kind.static_method, "classmethod": Kind.class_method,
    "property": Kind.property, "cached_property": Kind.property, "getter": Kind.property,
}
MANAGER_DECORATORS = {"contextmanager", "asynccontextmanager"}
KNOWN_DECORATORS = {
    *KINDS, "setter", "deleter", "abstractmethod", "override", "final", "overload", *MANAGER_DECORATORS,
}


class FunctionReader:
    def function(self, name, node, body, kind=Kind.plain):
        """Reads a function, and returns its place among the module's. The first is the file's top level."""
        index, outer = len(self.functions), self.scope
        self.functions.append(None)  # Those that are written inside it come after it.
        self.scope = scope = outer.inside(node if index else None)
        parameters = self.parameters(node.args) if node.args else []
        scope.defaults = {parameter.name: parameter.default for parameter in parameters if parameter.default}
        statements = as_decorated(node, self.block(body))
        if self.owner is not None and name != "__init__":
            self.note_reassigned(kind, parameters)
        self.scope = outer
        outer.note_inner(scope, body)
        if index and len(self.functions) > index + 1:
            self.enclosing_locals.update(scope.locals())

        decorators = getattr(node, "decorator_list", [])
        self.functions[index] = Function(
            name=name,
            line=node.lineno,
            kind=kind,
            owner=self.owner,
            parameters=parameters,
            rest=node.args.vararg.arg if node.args and node.args.vararg else None,
            locals=scope.locals(),
            shared=scope.shared(),
            captured=scope.captured(),
            inner=scope.inner,
            classes=scope.classes,
            body=statements,
            is_async=isinstance(node, ast.AsyncFunctionDef),
            is_generator=scope.is_generator,
            is_setter=any(last_name(decorator) == "setter" for decorator in decorators),
            mentions=sorted(scope.mentions(body)) if kind == Kind.plain and index else [],
            unknown_decorators=[ast.unparse(part) for part in decorators if last_name(part) not in KNOWN_DECORATORS],
        )
        return index

    def note_reassigned(self, kind, parameters):
        """Notes the attributes that the method which has just been read keeps from being optional settings."""
        receiver = parameters[0].name if kind in (Kind.method, Kind.property) and parameters else "self"
        self.classes[self.owner].reassigned.extend(
            member.attribute for member, value in self.scope.stores
            if member.object == Expression.variable(receiver)
            and not self.scope.only_passes_on(value, member.attribute, parameters)
        )

    def parameters(self, args):
        positional = args.posonlyargs + args.args
        for arg in filter(None, [*positional, *args.kwonlyargs, args.vararg, args.kwarg]):
            self.scope.renamed.pop(arg.arg, None)
            self.local(arg.arg)
        defaults = [None] * (len(positional) - len(args.defaults)) + args.defaults + args.kw_defaults
        return [
            Parameter(
                arg.arg, default and self.estimator.lowest_level(default, self.constants), self.written(default),
                arg in args.kwonlyargs, default and position(default),
            )
            for arg, default in zip(positional + args.kwonlyargs, defaults)
        ]

    def local(self, name):
        name = self.scope.renamed.get(name, name)
        self.scope.bound[name] = True
        return name

    def temporary(self):
        return self.local(f"#{next(self.numbers)}")


def as_decorated(function, statements):
    """Adds to a function's statements what its known decorators do."""
    decorators = {last_name(decorator) for decorator in getattr(function, "decorator_list", [])}
    if decorators & MANAGER_DECORATORS:
        statements[:0] = [Statement.swallow(position(part)) for part in ast.walk(function) if swallows_at_yield(part)]
    if "abstractmethod" in decorators:
        statements.append(Statement.give(computed(function)))  # An empty body doesn't mean None.
    return statements


def swallows_at_yield(node):
    """Whether a statement may catch an exception that's raised at a yield inside it, and carry on."""
    def has(kind, block):
        return any(isinstance(part, kind) for statement in block for part in ast.walk(statement))

    match node:
        case ast.Try(body, handlers, _, cleanup) if has(ast.Yield, body):
            carries_on = any(not isinstance(handler.body[-1], ast.Raise) for handler in handlers)
            return carries_on or has(ast.Return, handlers + cleanup)
        case ast.With(items, body) if has(ast.Yield, body):
            return any(last_name(item.context_expr) in SWALLOWING_MANAGERS for item in items)
    return False


class Scope:
    """What's known so far of the function that's being read."""

    def __init__(self, node=None):
        self.node = node  # None for the top level
        self.classes, self.reached = {}, set()  # `reached` has the outer names that functions inside it assign.
        self.bound, self.outside, self.inner, self.renamed, self.is_generator = {}, set(), {}, {}, False
        self.mentioned = set()  # The outer names that functions inside it may use
        self.defaults = {}  # The levels of its optional parameters
        self.outer_variables = []  # Those of the functions that it's written in
        self.values, self.stores = {}, []  # What each variable is given, and each attribute with what it's given

    def inside(self, node):
        """Returns the scope of a function that's written in this one."""
        scope = Scope(node)
        scope.renamed = dict(self.renamed)
        scope.outer_variables = self.outer_variables + (list(self.bound) if self.node else [])
        return scope

    def note_inner(self, inner, body):
        """Notes which outer names a function may assign and use, once it's been read."""
        self.reached |= inner.reached | inner.outside
        if self.node:
            self.mentioned |= set(inner.mentions(body)).difference(inner.locals())

    def mentions(self, body):
        return [self.renamed.get(name, name) for name in names_in(body)]

    def locals(self):
        return [name for name in self.bound if name not in self.outside]

    def shared(self):
        return [name for name in self.locals() if name in self.reached]

    def captured(self):
        return [name for name in self.locals() if name in self.mentioned]

    def only_passes_on(self, value, attribute, parameters):
        """Whether a value can only be an argument whose default is None, or else what the attribute had."""
        optional = {parameter.name for parameter in parameters if parameter.default == Level.null}
        required = {parameter.name for parameter in parameters} - optional
        pending, seen = [value], set()
        while pending:
            match pending.pop():
                case Expression.variable(name) if name in seen:
                    pass
                case Expression.variable(name) if name in optional or name in self.values and name not in required:
                    seen.add(name)
                    pending += self.values.get(name, [])
                case Expression.choice(_, first, second):
                    pending += [first, second]
                case Expression.any_of(parts):
                    pending += parts
                case Expression.member(Member(Expression.variable("self"), name)) if name == attribute:
                    pass
                case _:
                    return False
        return True
