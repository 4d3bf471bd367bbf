"""The Python side of syntax.stet. It parses code and never runs it."""
import ast
import collections
import itertools
import operator
import re
import warnings

from stet import (
    Argument, Arm, Call, Class, Comparison, Computed, Constant, Expression, For, Function, Import, Kind, Level, Member,
    Module, Order, Parameter, Relation, Statement, Try, Unreadable, While,
)

from translation.aliases import replace_aliases
from translation.constants import (
    are_constants, constant_of, is_never_empty, is_written_empty, literal_level, numbered, shape_of, single_assignments,
    without_grouping, written, written_names,
)
from translation.estimates import Estimator, lowest_value, worst
from translation.lookups import Lookups, downloads_in
from translation.nodes import (
    arms_of, bindings_in, dotted, fixed_positions, is_name, last_name, names_bound_by, names_given_values, names_in,
    operands, paired, placed_at, position,
)
from translation.patches import patched_names
from translation.spellings import spell_out

MAX_DEPTH = 250  # A result that's much deeper can't be passed to Stet.
SHOWING_CALLS = {"print": ["__str__"], "str": ["__str__"], "repr": ["__repr__"], "type": [], "id": []}
CONVERSIONS = {"": "__format__", "s": "__str__", "r": "__repr__", "a": "__repr__"}
RAW_ACCESS = {"__setattr__", "__delattr__", "__dict__"}
LOG_CALLS = {"debug", "info", "warning", "error", "exception", "critical", "log"}
LOG_NAME = re.compile(r"(?i:logg|syslog|structlog)|(?<![A-Za-z])(log|LOG)(?![a-z])|Log(?![a-z])")  # But not a catalog
# Unlike a library, these are known to compute with their arguments.
ITEM_CALLS = {"len", "list", "sorted", "sum", "tuple"}
COMPUTING_CALLS = {"abs", "float", "int", "max", "min", "range", *ITEM_CALLS}
RELATIONS = {
    ast.Eq: operator.eq, ast.NotEq: operator.ne, ast.Lt: operator.lt, ast.LtE: operator.le,
    ast.Gt: operator.gt, ast.GtE: operator.ge,
}
ORDERS = {ast.Lt: Order.below, ast.LtE: Order.at_most, ast.Gt: Order.above, ast.GtE: Order.at_least}
KINDS = {
    "staticmethod": Kind.static_method, "classmethod": Kind.class_method,
    "property": Kind.property, "cached_property": Kind.property, "getter": Kind.property,
}
MANAGER_DECORATORS = {"contextmanager", "asynccontextmanager"}
KNOWN_DECORATORS = {
    *KINDS, "setter", "deleter", "abstractmethod", "override", "final", "overload", *MANAGER_DECORATORS,
}
KNOWN_CLASS_DECORATORS = {"dataclass", "final", "runtime_checkable", "total_ordering", "unique"}
SWALLOWING_MANAGERS = {"suppress", "raises", "assertRaises"}
RESIZING_CALLS = {"append", "add", "insert", "extend", "update", "pop", "remove", "discard", "clear"}
NONE = Expression.literal(Level.null, Constant("None", Level.null, None))
FALSE = Expression.literal(Level.off, Constant("False", Level.off, None))
TRUE = Expression.literal(Level.filled, Constant("True", Level.filled, None))


def parse(source, given):
    try:
        with warnings.catch_warnings(action="ignore"):
            tree = ast.parse(source)
        spell_out(tree)
        module = Reader(Lookups(downloads_in(tree, given))).module(tree)
    except SyntaxError as error:
        raise Unreadable(error.lineno or None, error.msg) from None
    except ValueError as error:
        raise Unreadable(None, str(error)) from None
    except (RecursionError, MemoryError):
        module = None
    if module is None or depth(module) > MAX_DEPTH:
        raise Unreadable(None, "the code is nested too deeply")
    return module


def depth(value):
    """Returns how many levels of lists, records and cases a result has."""
    levels, layer = 0, [value]
    while layer:
        levels += 1
        layer = [part for whole in layer for part in parts_of(whole)]
    return levels


def parts_of(value):
    if isinstance(value, list | tuple):
        return value
    return [getattr(value, name) for name in getattr(value, "__match_args__", ())]


def name_in(expression):
    """Returns the text of a name such as a.b.c, or None for any other expression."""
    match expression:
        case Expression.variable(name):
            return name
        case Expression.member(Member(owner, attribute)):
            return (base := name_in(owner)) and f"{base}.{attribute}"
    return None


def run_by(definition):
    """Returns the expressions that are worked out where a function or a class is defined."""
    found = list(getattr(definition, "decorator_list", []))
    if not isinstance(definition, ast.ClassDef):
        return found + definition.args.defaults + [value for value in definition.args.kw_defaults if value]
    for node in definition.body:
        match node:
            case ast.FunctionDef() | ast.AsyncFunctionDef() | ast.ClassDef():
                found += run_by(node)
            case ast.Assign(value=value) | ast.AnnAssign(value=value) | ast.Expr(value) if value:
                found.append(value)
    return found


def outer_names(node):
    """Returns the names that some code mentions, apart from its parameters."""
    parameters = {part.arg for part in ast.walk(node) if isinstance(part, ast.arg)}
    return [part for part in ast.walk(node) if isinstance(part, ast.Name) and part.id not in parameters]


def computed(node, parts=(), need=Level.off, lowest=Level.filled, only_looks=False):
    return Expression.computed(Computed(list(parts), need, lowest, position(node), only_looks, is_like_first(node)))


def is_like_first(node):
    match node:
        case ast.BinOp(op=ast.Div()) | ast.AugAssign(op=ast.Div()) | ast.Yield():
            return True
        case ast.Subscript(ast.Attribute(_, "parents")):
            return True
    return False


def compared(node, value, relation, other, level=Level.missing, otherwise=None):
    return Expression.compared(Comparison(value, relation, other, level, position(node), otherwise))


def puts_plainly_in_order(comparison):
    """Whether it only uses `<` and the like, on names and constants."""
    sides = [comparison.left, *comparison.comparators]
    is_order = all(type(relation) in ORDERS for relation in comparison.ops)
    return is_order and all(dotted(side) or constant_of(side) for side in sides)


def may_be_class(node):
    name = getattr(node, "attr", None) or last_name(node)
    return name in ("cls", "type", "__class__") or name.lstrip("_")[:1].isupper()


def is_cheap(node):
    """Whether an expression is small enough to be written twice."""
    return bool(dotted(node.func if isinstance(node, ast.Call) and not node.args + node.keywords else node))


def methods_for(conversions):
    return sorted({CONVERSIONS.get(letter, "__format__") for letter in conversions})


def showing_methods(func):
    """Returns the special methods that a function runs on its arguments, or None if it does more than show them."""
    match func:
        case ast.Attribute(ast.Constant(str(template)), "format"):
            if re.search(r"\{[^{}]*[:.\[]", template):  # None has no formats and no parts.
                return None
            return methods_for(re.findall(r"\{[^{}!]*!?(\w?)\}", template))
    owner, _, name = dotted(func).rpartition(".")
    if owner:
        return ["__str__"] if name in LOG_CALLS and LOG_NAME.search(owner) else None
    return SHOWING_CALLS.get(name)


def attribute_of(node, owner, name):
    text = name.encode(errors="backslashreplace").decode()  # Stet can't hold half of a surrogate pair.
    return ast.copy_location(ast.Attribute(owner, text), node)


def method_call(node, receiver, name, values=(), has_spread=False):
    callee = Expression.member(Member(receiver, name, position(node), False))
    arguments = [Argument(None, value) for value in values]
    return Expression.invoke(Call(callee, arguments, has_spread, True, False, position(node), None))


def kind_of_method(value, functions):
    """Returns the kind of method that a class's body makes by assigning this value, or None if it makes none."""
    match value:
        case ast.Lambda() | ast.Call(ast.Name("partialmethod") | ast.Attribute(_, "partialmethod")):
            return Kind.method
        case ast.Name(name) if name in functions:
            return Kind.method
        case ast.Call(ast.Name("property")):
            return Kind.property
    return None


def method_that_calls(value):
    """Returns the heading and the body of a method that passes its arguments on to a value."""
    method = ast.parse("def method(self, *rest): return value(self, *rest)").body[0]
    placed_at(value, method)
    method.body[0].value.func = value
    return method, method.body


def makers_of(definition):
    """Returns the decorators and the metaclass that may make a class differ from what's written."""
    decorators = [part for part in definition.decorator_list if last_name(part) not in KNOWN_CLASS_DECORATORS]
    metaclasses = [part.value for part in definition.keywords if part.arg == "metaclass"]
    return [f"@{ast.unparse(part)}" for part in decorators] \
        + [f"the metaclass {ast.unparse(part)}" for part in metaclasses if last_name(part) != "ABCMeta"]


def counters_in(definition):
    """Returns the attributes that a class works out from their old value, as by `+=`, even by way of a variable."""
    found, sums, stores = set(), collections.defaultdict(set), []
    for node in ast.walk(definition):
        match node:
            case ast.AugAssign(ast.Attribute(_, name)):
                found.add(name)
            case ast.Assign([target], value):
                for place, given in paired(target, value):
                    summed = {
                        part.attr for whole in ast.walk(given) if isinstance(whole, ast.BinOp)
                        for part in (whole.left, whole.right) if isinstance(part, ast.Attribute)
                    }
                    if isinstance(place, ast.Name):
                        sums[place.id] |= summed
                    elif isinstance(place, ast.Attribute):
                        stores.append((place.attr, summed, dotted(given)))
    return found | {name for name, summed, variable in stores if name in summed | sums[variable]}


def protects_later_use(test, later):
    """Whether what's tested is also in the later parts of a condition, as in `job and job.is_running()`."""
    match test:
        case ast.UnaryOp(ast.Not(), inner) | ast.Compare(inner, _, [ast.Constant(None)]):
            return protects_later_use(inner, later)
        case ast.Call(ast.Name("hasattr"), [owner, ast.Constant(str(name))]):
            test = ast.Attribute(owner, name)
    return bool(name := dotted(test)) and name in later


def asking_for_more(test):
    match test:
        case Expression.negation(inner):
            return Expression.negation(asking_for_more(inner))
        case Expression.reaches(value, level):
            return Expression.implies(value, level)
    return Expression.implies(test, Level.filled)


def as_decorated(function, statements):
    """Adds to a function's statements what its known decorators do."""
    decorators = {last_name(decorator) for decorator in getattr(function, "decorator_list", [])}
    if decorators & MANAGER_DECORATORS:
        statements[:0] = [Statement.swallow(position(part)) for part in ast.walk(function) if swallows_at_yield(part)]
    if "abstractmethod" in decorators:
        statements.append(Statement.give(computed(function)))  # An empty body doesn't mean None.
    return statements


def swallows_at_yield(node):
    """Whether a statement may catch an exception that's raised at a yield inside it, and carry on."""
    def has(kind, block):
        return any(isinstance(part, kind) for statement in block for part in ast.walk(statement))

    match node:
        case ast.Try(body, handlers, _, cleanup) if has(ast.Yield, body):
            carries_on = any(not isinstance(handler.body[-1], ast.Raise) for handler in handlers)
            return carries_on or has(ast.Return, handlers + cleanup)
        case ast.With(items, body) if has(ast.Yield, body):
            return any(last_name(item.context_expr) in SWALLOWING_MANAGERS for item in items)
    return False


class Scope:
    """What's known so far of the function that's being read."""

    def __init__(self, node=None):
        self.node = node  # None for the top level
        self.classes, self.reached = {}, set()  # `reached` has the outer names that functions inside it assign.
        self.bound, self.outside, self.inner, self.renamed, self.is_generator = {}, set(), {}, {}, False
        self.mentioned = set()  # The outer names that functions inside it may use
        self.defaults = {}  # The levels of its optional parameters
        self.outer_variables = []  # Those of the functions that it's written in
        self.values, self.stores = {}, []  # What each variable is given, and each attribute with what it's given

    def inside(self, node):
        """Returns the scope of a function that's written in this one."""
        scope = Scope(node)
        scope.renamed = dict(self.renamed)
        scope.outer_variables = self.outer_variables + (list(self.bound) if self.node else [])
        return scope

    def note_inner(self, inner, body):
        """Notes which outer names a function may assign and use, once it's been read."""
        self.reached |= inner.reached | inner.outside
        if self.node:
            self.mentioned |= set(inner.mentions(body)).difference(inner.locals())

    def mentions(self, body):
        return [self.renamed.get(name, name) for name in names_in(body)]

    def locals(self):
        return [name for name in self.bound if name not in self.outside]

    def shared(self):
        return [name for name in self.locals() if name in self.reached]

    def captured(self):
        return [name for name in self.locals() if name in self.mentioned]

    def only_passes_on(self, value, attribute, parameters):
        """Whether a value can only be an argument whose default is None, or else what the attribute had."""
        optional = {parameter.name for parameter in parameters if parameter.default == Level.null}
        required = {parameter.name for parameter in parameters} - optional
        pending, seen = [value], set()
        while pending:
            match pending.pop():
                case Expression.variable(name) if name in seen:
                    pass
                case Expression.variable(name) if name in optional or name in self.values and name not in required:
                    seen.add(name)
                    pending += self.values.get(name, [])
                case Expression.choice(_, first, second):
                    pending += [first, second]
                case Expression.any_of(parts):
                    pending += parts
                case Expression.member(Member(Expression.variable("self"), name)) if name == attribute:
                    pass
                case _:
                    return False
        return True


class Reader:
    def __init__(self, lookups):
        self.lookups, self.estimator = lookups, Estimator(lookups)
        self.aliases = set()  # The nodes that stand in for aliases, in the methods that have been reached
        self.functions, self.classes, self.imports = [], [], []
        self.scope, self.owner, self.numbers = Scope(), None, itertools.count()
        self.assigned, self.constants, self.properties = {}, {}, set()
        self.set_on_others, self.set_on_classes, self.resized, self.enclosing_locals = set(), set(), set(), set()
        self.class_name, self.class_scope = "", {}  # The full names of the class that's being read, and of its names

    def module(self, tree):
        patched = patched_names(tree)
        shared = {name for node in ast.walk(tree) if isinstance(node, ast.Global) for name in node.names}
        self.constants = self.estimator.unusable_globals(tree, shared)
        self.properties = {
            node.name for node in ast.walk(tree) if isinstance(node, ast.FunctionDef)
            and any(KINDS.get(last_name(decorator)) == Kind.property for decorator in node.decorator_list)
        }
        self.function("the script", ast.Lambda(lineno=1, args=None), tree.body)
        values = {name: value for name, value in single_assignments(tree.body).items() if name not in shared}
        return Module(
            functions=self.functions,
            classes=self.classes,
            imports=self.imports,
            assigned=self.assigned,
            constants=self.constants,
            names=written_names(values, {}),
            shared=shared,
            set_on_others=self.set_on_others,
            set_on_classes=self.set_on_classes,
            resized=self.resized,
            enclosing_locals=self.enclosing_locals,
            patched=patched,
        )

    def class_definition(self, node, is_inner=False):
        bases = [ast.unparse(base.value if isinstance(base, ast.Subscript) else base) for base in node.bases]
        is_dataclass = any(last_name(decorator) == "dataclass" for decorator in node.decorator_list)
        made = Class(
            node.name, node.lineno, is_inner, bases, methods={}, setters={}, deleters={},
            fields=[] if is_dataclass else None, factories=[], defaults={}, borrowed={}, names={}, inner={},
            stores={}, reassigned=[], counters=set(), given_false=set(), shapes=[],
            makers=makers_of(node), conditional=set(),
        )
        outer, self.owner = self.owner, len(self.classes)
        self.classes.append(made)
        made.counters.update(map(self.mangled, counters_in(node)))
        outer_names = self.class_name, self.class_scope
        self.class_name = f"{self.class_name}.{node.name}" if is_inner else node.name
        self.class_scope = {name: f"{self.class_name}.{name}" for name in bindings_in(node.body)}
        for name, value in numbered(single_assignments(node.body), bases).items():
            if given := self.written(value, hidden=name):
                made.names[self.mangled(name)] = given
        self.class_body(made, node.body, self.estimator.levels_after(node.body, {}, self.constants, Level.missing))
        self.owner, (self.class_name, self.class_scope) = outer, outer_names

    def written(self, node, hidden=None):
        """A class's body can't see the name that it's assigning. What a function's variables mean isn't known."""
        if node is None:
            return None
        own = {name: self.class_scope[name] for name in names_in([node]) - {hidden} if name in self.class_scope}
        return written(node, collections.ChainMap(own, dict.fromkeys(self.scope.outer_variables)))

    def class_body(self, made, body, levels):
        for node in body:
            match node:
                case ast.FunctionDef(name) | ast.AsyncFunctionDef(name):
                    decorators = [last_name(decorator) for decorator in node.decorator_list]
                    kind = next((KINDS[word] for word in decorators if word in KINDS), Kind.method)
                    self.aliases |= replace_aliases(node, self.properties)
                    tables = {"setter": made.setters, "deleter": made.deleters}
                    table = next((tables[word] for word in decorators if word in tables), made.methods)
                    table[self.mangled(name)] = self.function(name, node, node.body, kind)
                case ast.AnnAssign(ast.Name(name), kind, value) if (
                    made.fields is not None and last_name(kind) not in ("ClassVar", "KW_ONLY")
                ):
                    self.field(made, name, value)
                case ast.Assign([ast.Name(alias)], ast.Name(name)) if name in made.methods:
                    made.methods[alias] = made.methods[name]
                case ast.Assign([ast.Name(name)], value) if kind := kind_of_method(value, self.scope.inner):
                    made.methods[self.mangled(name)] = self.function(name, *method_that_calls(value), kind)
                case ast.Assign(value=value) | ast.AnnAssign(value=value) if value:
                    for target in getattr(node, "targets", None) or [node.target]:
                        if "." in dotted(value):
                            made.borrowed[self.mangled(dotted(target))] = dotted(value)
                        for name in sorted(names_given_values(target)):
                            made.defaults[self.mangled(name)] = levels.get(name, Level.missing)
                            self.note_shapes(name, value)
                case ast.ClassDef(name):
                    made.defaults[name], made.inner[name] = Level.filled, len(self.classes)
                    self.class_definition(node, is_inner=True)
                case ast.If() | ast.Try():
                    handled = [part for handler in getattr(node, "handlers", []) for part in handler.body]
                    branches = handled + node.body + node.orelse + getattr(node, "finalbody", [])
                    made.conditional.update(self.mangled(name) for part in branches for name in names_bound_by(part))
                    self.class_body(made, branches, levels)

    def field(self, made, name, value):
        options = {"default": value}
        if isinstance(value, ast.Call) and last_name(value) == "field":
            options = {keyword.arg: keyword.value for keyword in value.keywords}
        factory = options.get("default_factory")
        made.factories.extend(filter(None, map(dotted, ast.walk(factory))) if factory else [])
        default = ast.Call(factory, [], []) if factory else options.get("default")
        level = default and self.estimator.lowest_level(default, self.constants)
        given = self.written(default, hidden=name)
        self.note_shapes(name, default)
        self.note_store(name, Level.filled if level in (None, Level.null) else level)
        if literal_level(options.get("init")) != Level.off:
            is_keyword_only = literal_level(options.get("kw_only")) == Level.filled
            made.fields.append(Parameter(name, level, given, is_keyword_only, None))
        elif level:
            made.defaults[name] = level
            made.names.update({name: given} if given else {})

    def mangled(self, name):
        """Python gives each class its own copy of a name that starts with two underscores."""
        is_private = self.owner is not None and name.startswith("__") and not name.endswith("__")
        return f"_{self.classes[self.owner].name.lstrip('_')}{name}" if is_private else name

    def note_store(self, attribute, level):
        if self.owner is not None:
            stores = self.classes[self.owner].stores
            stores[attribute] = worst(level, stores.get(attribute, Level.filled))

    def note_shapes(self, attribute, value):
        if self.owner is not None:
            shapes = self.estimator.shapes_of(value, collections.ChainMap(self.scope.defaults, self.constants))
            self.classes[self.owner].shapes.extend((self.mangled(attribute), shape) for shape in shapes)

    def function(self, name, node, body, kind=Kind.plain):
        """Reads a function, and returns its place among the module's. The first is the file's top level."""
        index, outer = len(self.functions), self.scope
        self.functions.append(None)  # Those that are written inside it come after it.
        self.scope = scope = outer.inside(node if index else None)
        parameters = self.parameters(node.args) if node.args else []
        scope.defaults = {parameter.name: parameter.default for parameter in parameters if parameter.default}
        statements = as_decorated(node, self.block(body))
        if self.owner is not None and name != "__init__":
            self.note_reassigned(kind, parameters)
        self.scope = outer
        outer.note_inner(scope, body)
        if index and len(self.functions) > index + 1:
            self.enclosing_locals.update(scope.locals())

        decorators = getattr(node, "decorator_list", [])
        self.functions[index] = Function(
            name=name,
            line=node.lineno,
            kind=kind,
            owner=self.owner,
            parameters=parameters,
            rest=node.args.vararg.arg if node.args and node.args.vararg else None,
            locals=scope.locals(),
            shared=scope.shared(),
            captured=scope.captured(),
            inner=scope.inner,
            classes=scope.classes,
            body=statements,
            is_async=isinstance(node, ast.AsyncFunctionDef),
            is_generator=scope.is_generator,
            is_setter=any(last_name(decorator) == "setter" for decorator in decorators),
            mentions=sorted(scope.mentions(body)) if kind == Kind.plain and index else [],
            unknown_decorators=[ast.unparse(part) for part in decorators if last_name(part) not in KNOWN_DECORATORS],
        )
        return index

    def note_reassigned(self, kind, parameters):
        """Notes the attributes that the method which has just been read keeps from being optional settings."""
        receiver = parameters[0].name if kind in (Kind.method, Kind.property) and parameters else "self"
        self.classes[self.owner].reassigned.extend(
            member.attribute for member, value in self.scope.stores
            if member.object == Expression.variable(receiver)
            and not self.scope.only_passes_on(value, member.attribute, parameters)
        )

    def parameters(self, args):
        positional = args.posonlyargs + args.args
        for arg in filter(None, [*positional, *args.kwonlyargs, args.vararg, args.kwarg]):
            self.scope.renamed.pop(arg.arg, None)
            self.local(arg.arg)
        defaults = [None] * (len(positional) - len(args.defaults)) + args.defaults + args.kw_defaults
        return [
            Parameter(
                arg.arg, default and self.estimator.lowest_level(default, self.constants), self.written(default),
                arg in args.kwonlyargs, default and position(default),
            )
            for arg, default in zip(positional + args.kwonlyargs, defaults)
        ]

    def local(self, name):
        name = self.scope.renamed.get(name, name)
        self.scope.bound[name] = True
        return name

    def temporary(self):
        return self.local(f"#{next(self.numbers)}")

    def block(self, nodes):
        return [statement for node in nodes for statement in self.statement(node)]

    def statement(self, node):
        match node:
            case ast.Expr(ast.Call(ast.Name("setattr"), [owner, ast.Constant(str(name)), value]) as call):
                return self.assignment([attribute_of(call, owner, name)], value)
            case ast.Expr(ast.Call(ast.Name("delattr"), [owner, ast.Constant(str(name))]) as call):
                return self.delete(attribute_of(call, owner, name))
            case ast.Expr(value):
                return [Statement.run(self.expression(value))]
            case ast.Assign(targets, value):
                return self.assignment(targets, value)
            case ast.AnnAssign(target, _, value) if value:
                return self.assignment([target], value)
            case ast.AugAssign(target, _, value):
                return self.assign(target, computed(node, self.each([target, value])))
            case ast.Delete(targets):
                return [statement for target in targets for statement in self.delete(target)]
            case ast.If():
                return [self.if_chain(node)]
            case ast.Assert(test, message):
                refusal = [Statement.run(self.shown(node, [message], []))] if message else []
                return [Statement.choose([Arm(self.expression(test), [])], [*refusal, Statement.throw])]
            case ast.Match():
                return self.match_cases(node)
            case ast.While(test, body, otherwise):
                return [Statement.repeat(While(self.expression(test), self.block(body), self.block(otherwise)))]
            case ast.For() | ast.AsyncFor():
                source = self.expression(node.iter)
                return [self.loop(node, source, self.block(node.body), self.block(node.orelse))]
            case ast.Try() | ast.TryStar():
                return [self.try_statement(node)]
            case ast.With(items, body) | ast.AsyncWith(items, body):
                return self.with_statement(node, items, body)
            case ast.Return(ast.Dict(keys, values) as report):  # As in a method that gives the status
                return [Statement.give(computed(report, self.each(keys + values), need=Level.null))]
            case ast.Return(value):
                return [Statement.give(self.expression(value) if value else NONE)]
            case ast.Raise():
                return [*map(Statement.run, self.each(operands(node))), Statement.throw]
            case ast.Break():
                return [Statement.leave]
            case ast.Continue():
                return [Statement.skip]
            case ast.Global(names) | ast.Nonlocal(names):
                self.scope.outside.update(names)
            case ast.FunctionDef(name) | ast.AsyncFunctionDef(name) if (
                self.scope.node and name in names_given_values(self.scope.node)
            ):
                closure = Expression.closure(self.function(name, node, node.body))
                return [*self.kept_by(node), self.bind(self.local(name), closure)]
            case ast.FunctionDef(name) | ast.AsyncFunctionDef(name):
                self.scope.inner.setdefault(name, []).append(index := self.function(name, node, node.body))
                is_handed_over = self.functions[index].unknown_decorators
                return self.kept_by(node) + ([Statement.run(Expression.closure(index))] if is_handed_over else [])
            case ast.ClassDef(name):
                self.scope.classes.setdefault(name, []).append(len(self.classes))
                self.class_definition(node)
                return self.kept_by(node)
            case ast.Import(names):
                self.imports += [Import(name.asname or name.name, name.name, True, False) for name in names]
                return [Statement.run(computed(node))]
            case ast.ImportFrom(module, names, level):
                for name in names:
                    origin = "." * (level - 1) + ".".join(part for part in [module, name.name] if part and part != "*")
                    self.imports.append(Import(name.asname or name.name, origin, False, level > 0))
                return [Statement.run(computed(node))]
        return []

    def kept_by(self, definition):
        """Returns statements that work out what a function or a class keeps, which isn't followed after that."""
        values = [value for value in run_by(definition) if not literal_level(value)]
        if isinstance(definition, ast.ClassDef) and self.owner is not None:
            values += [name for node in definition.body for name in outer_names(node) if name.id in self.scope.bound]
        return [Statement.run(Expression.entries(self.each([value]), position(value))) for value in values]

    def assignment(self, targets, value):
        for place, given in (pair for target in targets for pair in paired(target, value)):
            if isinstance(place, ast.Attribute):
                self.note_shapes(place.attr, given)
        match targets, value:
            case [ast.Tuple(places) | ast.List(places)], ast.Tuple(values) | ast.List(values) if (
                len(places) == len(values) and not any(isinstance(part, ast.Starred) for part in places + values)
            ):
                # Every value is worked out before any is stored, as in a, b = b, a.
                kept = [self.kept(value) for value in values]
                statements = [statement for before, _ in kept for statement in before]
                values = [value for _, value in kept]
            case [ast.Subscript(_, ast.Slice()) as target], ast.List([]) | ast.Tuple([]):
                return self.delete(target)
            case [target], _:
                return self.assign(target, self.expression(value))
            case places, _:
                statements, value = self.kept(value)
                values = [value] * len(places)
        for place, value in zip(places, values):
            statements += self.assign(place, value)
        return statements

    def kept(self, node):
        """Returns statements that work out a value, and an expression that gives it later."""
        if literal_level(node):
            return [], self.expression(node)
        name = self.temporary()
        return [self.bind(name, self.expression(node))], Expression.variable(name)

    def bind(self, name, value):
        self.scope.values.setdefault(name, []).append(value)
        if (not self.scope.node or name in self.scope.outside) and not isinstance(value, Expression.literal):
            self.assigned.setdefault(name, []).append(None if self.scope.node else name_in(value))
        return Statement.bind(name, value)

    def assign(self, target, value):
        match target:
            case ast.Name(name):
                return [self.bind(self.local(name), value)]
            case ast.Attribute(owner, attribute):
                if dotted(owner) != "self":
                    self.set_on_others.add(self.mangled(attribute))
                if may_be_class(owner):
                    self.set_on_classes.add(self.mangled(attribute))
                self.note_store(self.mangled(attribute), lowest_value(value))
                if self.owner is not None and value == FALSE:
                    self.classes[self.owner].given_false.add(self.mangled(attribute))
                self.scope.stores.append((member := self.member(target), value))
                return [Statement.store(member, value)]
            case ast.Subscript(container, key):
                receiver, index = self.each([container, key])
                return [Statement.run(method_call(target, receiver, "__setitem__", [Expression.whole(index), value]))]
            case ast.Starred(rest):
                return self.assign(rest, computed(target))
        name, places = self.temporary(), target.elts
        statements = [self.bind(name, value), Statement.run(computed(target, [Expression.variable(name)]))]
        for place, index in zip(places, fixed_positions(places)):
            statements += self.assign(place, Expression.item(name, index))
        return statements

    def delete(self, target):
        match target:
            case ast.Name():
                return self.assign(target, NONE)
            case ast.Attribute():
                return [Statement.delete(self.member(target))]
            case ast.Subscript(container, ast.Slice(None | ast.Constant(0), None, None)):
                clear = ast.copy_location(ast.Call(attribute_of(target, container, "clear"), [], []), target)
                return [Statement.run(self.call(clear))]
            case ast.Subscript(container, key):
                receiver, index = self.each([container, key])
                return [Statement.run(method_call(target, receiver, "__delitem__", [Expression.whole(index)]))]
        return [statement for part in operands(target) for statement in self.delete(part)]

    def if_chain(self, node):
        written, otherwise = arms_of(node)
        arms = [Arm(self.expression(arm.test), self.block(arm.body)) for arm in written]
        return Statement.choose(arms, self.block(otherwise))

    def match_cases(self, node):
        is_name = isinstance(node.subject, ast.Name)
        statements, value = ([], self.expression(node.subject)) if is_name else self.kept(node.subject)
        arms, only_looks = [], True
        for case in node.cases:
            captures = [
                Statement.bind(self.local(part.name), value if part is case.pattern else computed(part))
                for part in ast.walk(case.pattern) if getattr(part, "name", None)
            ]
            only_looks = only_looks and not captures
            conditions = [self.matches(case.pattern, value), Expression.block(captures, TRUE)]
            arms.append(Arm(Expression.all_of(conditions + self.each([case.guard])), self.block(case.body)))
        looked_at = computed(node, [value], Level.null, only_looks=only_looks)
        return [*statements, Statement.run(looked_at), Statement.choose(arms, [])]

    def matches(self, pattern, value):
        is_more = Expression.all_of([Expression.implies(value, Level.off), computed(pattern)])
        match pattern:
            case ast.MatchAs(None):
                return TRUE
            case ast.MatchAs(inner):
                return self.matches(inner, value)
            case ast.MatchOr(choices):
                return Expression.any_of([self.matches(choice, value) for choice in choices])
            case ast.MatchSingleton(None):
                return Expression.negation(Expression.reaches(value, Level.off))
            case ast.MatchSingleton(truth):
                return compared(pattern, value, Relation.same, TRUE if truth else FALSE, Level.off, is_more)
            case ast.MatchValue(other):
                return compared(pattern, value, Relation.equal, self.expression(other), Level.off, is_more)
        return is_more

    def loop(self, node, source, body, otherwise):
        item = self.temporary()
        body = self.assign(node.target, Expression.variable(item)) + body
        return Statement.iterate(For(item, source, is_never_empty(node.iter), position(node.iter), body, otherwise))

    def try_statement(self, node):
        handlers = [self.block(handler.body) for handler in node.handlers]
        kinds = [kind for handler in node.handlers for kind in getattr(handler.type, "elts", [handler.type])]
        catches_all = any(not kind or dotted(kind) == "BaseException" for kind in kinds)
        body, otherwise, cleanup = map(self.block, [node.body, node.orelse, node.finalbody])
        return Statement.attempt(Try(body, handlers, catches_all, otherwise, cleanup))

    def with_statement(self, node, items, body):
        if not items:
            return self.block(body)
        source, target, name = items[0].context_expr, items[0].optional_vars, self.temporary()
        enter, leave = ("__enter__", "__exit__") if isinstance(node, ast.With) else ("__aenter__", "__aexit__")
        entered = method_call(source, Expression.variable(name), enter)
        cleanup = Statement.run(method_call(source, Expression.variable(name), leave, has_spread=True))
        handlers = [[]] if last_name(source) in SWALLOWING_MANAGERS else []
        return [Statement.manage(name, self.expression(source), [
            *(self.assign(target, entered) if target else [Statement.run(entered)]),
            Statement.attempt(Try(self.with_statement(node, items[1:], body), handlers, False, [], [cleanup])),
        ])]

    def each(self, nodes):
        return [self.expression(node) for node in nodes if node]

    def expression(self, node):
        constant = constant_of(node)
        if level := literal_level(node) or constant and constant.level:
            return Expression.literal(level, constant)
        match node:
            case ast.Name(name):
                return Expression.variable(self.scope.renamed.get(name, name))
            case ast.Attribute():
                return Expression.member(self.member(node))
            case ast.Call():
                return self.well_known_call(node) or self.call(node)
            case ast.Await(ast.Call() as call):
                return self.call(call, is_awaited=True, has_await=True)
            case ast.UnaryOp(ast.Not(), operand):
                return Expression.negation(self.expression(operand))
            case ast.BoolOp(ast.And(), values):
                return Expression.all_of(self.conditions(values, ast.expr))
            case ast.BoolOp(ast.Or(), values):
                return Expression.any_of(self.conditions(values, ast.UnaryOp | ast.Compare))
            case ast.IfExp(test, body, otherwise):
                return Expression.choice(*self.each([test, body, otherwise]))
            case ast.Compare():
                return self.comparison(node)
            case ast.BinOp(ast.Constant(str(template)), ast.Mod(), values) if not re.search(r"%[^sr]", template):
                methods = methods_for(re.findall(r"%([sr])", template))
                return self.shown(node, values.elts if isinstance(values, ast.Tuple) else [values], methods)
            case ast.FormattedValue(value, conversion, None):
                return self.shown(node, [value], methods_for([chr(conversion) if conversion > 0 else ""]))
            case ast.Subscript(ast.Attribute() as items, ast.Constant()):
                return computed(node, [self.expression(items)], need=Level.filled)
            case ast.Subscript(items, key):
                return computed(node, [Expression.opened(self.expression(items)), self.expression(key)])
            case ast.List(items) | ast.Tuple(items) | ast.Set(items):
                values = [self.looked_at(item, ["__hash__"] if isinstance(node, ast.Set) else []) for item in items]
                return Expression.items(list(zip(values, fixed_positions(items))), position(node))
            case ast.Dict(keys, values):
                parts = [part if key else Expression.whole(part) for key, part in zip(keys, self.each(values))]
                return Expression.entries(self.each(keys) + parts, position(node))
            case ast.Starred(value):
                return computed(node, [Expression.whole(self.expression(value))])
            case ast.NamedExpr(target, value):
                return Expression.block(self.assignment([target], value), self.expression(target))
            case ast.Lambda(_, body):
                closure = Expression.closure(self.function("a lambda", node, [ast.Return(body)]))
                return Expression.block(defaults, closure) if (defaults := self.kept_by(node)) else closure
            case ast.ListComp() | ast.SetComp() | ast.DictComp() | ast.GeneratorExp():
                return self.comprehension(node)
            case ast.Yield(value) | ast.YieldFrom(value):
                self.scope.is_generator = True
                return Expression.block([Statement.pause(computed(node, self.each([value])))], computed(node))
        return computed(node, self.each(operands(node)))

    def conditions(self, nodes, protecting):
        """Returns the parts of an `and` or an `or`. One of the `protecting` kinds may only make a later one safe."""
        parts, later = self.each(nodes), set()
        for index, node in reversed(list(enumerate(nodes))):
            if isinstance(node, protecting) and protects_later_use(node, later):
                parts[index] = asking_for_more(parts[index])
            later.update(map(dotted, ast.walk(node)))
        return parts

    def well_known_call(self, node):
        match node:
            case ast.Call(ast.Name("hasattr"), [owner, ast.Constant(str(name))]):
                return Expression.reaches(self.expression(attribute_of(node, owner, name)), Level.null)
            case ast.Call(ast.Name("getattr"), [owner, ast.Constant(str(name))]):
                return self.expression(attribute_of(node, owner, name))
            case ast.Call(ast.Name("getattr"), [owner, ast.Constant(str(name)), default]):
                value = self.expression(attribute_of(node, owner, name))
                return Expression.choice(Expression.reaches(value, Level.null), value, self.expression(default))
            case ast.Call(ast.Name("isinstance"), [value, kinds]) if "None" in ast.unparse(kinds):
                return computed(node, [self.expression(value)], Level.null, Level.off, only_looks=True)
            case ast.Call(ast.Name("isinstance"), [value, _]):
                return Expression.all_of([Expression.implies(self.expression(value), Level.off), computed(node)])
            case ast.Call(ast.Name("super"), []):  # It stands for the object.
                return computed(node, [Expression.variable("self")])
            case ast.Call(ast.Name("len"), [value]) if self.may_be_attribute(value):
                return Expression.block([Statement.run(self.call(node))], Expression.size(self.expression(value)))
            case ast.Call(ast.Name("bool"), [value]):
                return Expression.negation(Expression.negation(self.expression(value)))
        return None

    def may_be_attribute(self, node):
        """Whether it's an attribute, or a variable that may have a copy of one."""
        return "." in dotted(node) or isinstance(node, ast.Name) and self.scope.node is not None

    def comparison(self, node):
        match node.left, node.ops, node.comparators:
            case ast.Call(ast.Name("len"), [ast.Attribute() as items]), [relation], [ast.Constant(int(size))] if (
                holds := RELATIONS.get(type(relation))
            ):
                # Whichever answer an empty container gives, the other shows that it isn't empty.
                is_exact = all(holds(count, size) != holds(0, size) for count in (1, abs(size) + 1))
                other_answer = self.has_items(node, items, is_exact)
                return Expression.negation(other_answer) if holds(0, size) else other_answer
            case item, [ast.In() | ast.NotIn() as relation], [items] if (
                is_in := self.membership(node, item, without_grouping(items))
            ):
                return is_in if isinstance(relation, ast.In) else Expression.negation(is_in)
            case left, [ast.Is() | ast.Eq()], [right]:
                return self.equality(node, left, right)
            case left, [ast.IsNot() | ast.NotEq()], [right]:
                return Expression.negation(self.equality(node, left, right))
            case left, relations, others if puts_plainly_in_order(node):
                orders = [ORDERS[type(relation)] for relation in relations]
                return Expression.ordered(self.each([left, *others]), orders, position(node))
        return computed(node, self.each(operands(node)), lowest=Level.off)

    def membership(self, node, item, items):
        if isinstance(items, ast.Attribute):
            looked_at = Statement.run(self.shown(node, [item], ["__eq__"]))
            return self.among(node, item, items, Expression.block([looked_at], self.has_items(node, items)))
        if are_constants(items) and (
            isinstance(item, ast.Attribute) or self.may_be_attribute(item) and any(map(is_written_empty, items.elts))
        ):
            return self.noting_empties(item, items.elts, self.is_among(node, item, items))
        has_name = isinstance(item, ast.Attribute) and any(map(dotted, getattr(items, "elts", [])))
        return self.among(node, item, items, None) if has_name or written(items, {}) else None

    def among(self, node, item, items, otherwise):
        if otherwise and not (is_cheap(item) and written(items, {})):
            return otherwise
        value = self.looked_at(item, [] if isinstance(item, ast.Call) else ["__eq__"])
        return compared(node, value, Relation.among, self.expression(items), Level.off, otherwise)

    def shown(self, node, parts, methods):
        """These parts are only looked at, by these special methods, so they may be None."""
        return computed(node, [self.looked_at(part, methods) for part in parts], need=Level.null, only_looks=True)

    def looked_at(self, node, methods):
        value = self.expression(node)
        if methods and not isinstance(node, ast.Attribute | ast.Constant):
            return Expression.special(value, methods, position(node))
        return value

    def has_items(self, node, items, is_exact=False):
        """A condition that fails on None, and can only be true of a container that isn't empty."""
        value = self.expression(items)
        parts = [value if is_exact else Expression.implies(value, Level.filled), computed(node, lowest=Level.off)]
        return Expression.block([Statement.run(value)], Expression.all_of(parts))

    def is_among(self, node, item, items):
        value, rest = self.expression(item), computed(node, lowest=Level.off)
        if any(literal_level(constant) == Level.null for constant in items.elts):
            is_none = Expression.negation(Expression.reaches(value, Level.off))
            return Expression.any_of([is_none, self.among(node, item, items, rest)])
        return self.among(node, item, items, Expression.all_of([Expression.implies(value, Level.off), rest]))

    def equality(self, node, left, right):
        if literal_level(left):
            left, right = right, left
        # A call is left bare, so that its result can be tested where it's returned.
        methods = {ast.Eq: ["__eq__"], ast.NotEq: ["__ne__"]}.get(type(node.ops[0]), [])
        value = self.looked_at(left, [] if isinstance(left, ast.Call) else methods)
        relation = Relation.equal if methods else Relation.same
        match right:
            case ast.Constant(None):
                return Expression.negation(Expression.reaches(value, Level.off))
            case ast.Constant(True):
                is_true = compared(node, value, relation, TRUE) if dotted(left) else computed(node)
                return Expression.all_of([value, is_true])
            case ast.Constant(False) if dotted(left):
                is_no_better = Expression.negation(Expression.reaches(value, Level.empty))
                return Expression.all_of([Expression.implies(value, Level.off), is_no_better])
            case ast.Constant() if constant_of(right):
                is_equal = compared(node, value, relation, self.expression(right), Level.off)
            case ast.Constant():
                is_equal = Expression.all_of([Expression.implies(value, Level.off), computed(node)])
            case _ if not literal_level(right) and (is_name(left) or is_name(right) or constant_of(right)):
                is_equal = compared(node, value, relation, self.looked_at(right, methods))
            case _:
                parts = [value, self.looked_at(right, methods)]
                is_equal = computed(node, parts, need=Level.null, lowest=Level.off, only_looks=True)
        return self.noting_empties(left, [right], is_equal) if methods else is_equal

    def noting_empties(self, item, others, is_equal):
        """Adds to a comparison what it says of an attribute, if any of the others is a written-out empty value."""
        shapes = [shape_of(other) for other in others if is_written_empty(other)]
        if not shapes or not self.may_be_attribute(item):
            return is_equal
        # Refusing by it needs the attribute as `not item` does. That part decides nothing, since None != [].
        is_false = Expression.all_of([Expression.negation(self.expression(item)), FALSE])
        ruled_out = [Statement.rule_out(self.member(item), shape) for shape in shapes if "." in dotted(item)]
        either = Expression.any_of([is_false, is_equal, Expression.block(ruled_out, FALSE)])
        return Expression.negation(Expression.negation(either))

    def member(self, node):
        match node.value:
            case ast.Call(ast.Name("super"), [] | [_, ast.Name("self" | "cls")]) if node.attr not in RAW_ACCESS:
                # This only looks up a method, so it doesn't give the object away.
                owner = self.call(ast.copy_location(ast.Call(node.value.func, node.value.args[:1], []), node))
            case _:
                owner = self.expression(node.value)
        return Member(owner, self.mangled(node.attr), position(node), node in self.aliases)

    def call(self, node, is_awaited=False, has_await=False):
        match node.func:
            case ast.Attribute(ast.Attribute(_, attribute), "clear"):
                self.note_store(self.mangled(attribute), Level.empty)
        if getattr(node.func, "attr", None) in RESIZING_CALLS:
            self.resized.add(self.mangled(last_name(node.func.value)))

        # After *args, positions aren't known. No parameter is named "*".
        arguments, has_spread = [], False
        for arg in node.args:
            has_spread = has_spread or isinstance(arg, ast.Starred)
            arguments.append(Argument("*" if has_spread else None, self.argument(node, arg, is_awaited)))
        for keyword in node.keywords:
            has_spread = has_spread or keyword.arg is None
            if keyword.arg == "key":
                value = self.sort_key(keyword.value)
            else:
                value = self.argument(node, keyword.value, is_awaited)
            arguments.append(Argument(keyword.arg, value) if keyword.arg else Argument("*", Expression.whole(value)))
        callee, fallback = self.expression(node.func), self.lookups.fallback_of(node)
        made = Call(callee, arguments, has_spread, is_awaited, has_await, position(node.func), fallback)
        return Expression.invoke(made)

    def argument(self, call, node, is_awaited):
        if (methods := showing_methods(call.func)) is not None:
            return self.shown(node, [node], methods)
        name = last_name(call)
        if isinstance(node, ast.Call) and (name in ("run", "run_until_complete") or is_awaited and name == "wait_for"):
            return self.call(node, is_awaited=True)
        if dotted(call.func) in COMPUTING_CALLS and node in call.args:
            value = self.expression(node)
            return Expression.whole(Expression.opened(value) if name in ITEM_CALLS else value)
        return self.expression(node)

    def sort_key(self, node):
        """Unlike a callback, a function that's passed to sorted or min is only run during that call."""
        if not isinstance(node, ast.Lambda):
            return self.expression(node)
        call = Expression.invoke(Call(self.expression(node), [], True, False, False, position(node), None))
        return Expression.block([Statement.repeat(While(computed(node), [Statement.run(call)], []))], computed(node))

    def comprehension(self, node):
        # Its variables are its own, so they get names that nothing else has.
        outer, sources = dict(self.scope.renamed), []
        for clause in node.generators:
            sources.append(self.expression(clause.iter))
            for part in ast.walk(clause.target):
                if isinstance(part, ast.Name):
                    self.scope.renamed[part.id] = self.temporary()
        made = self.temporary()
        if isinstance(node, ast.ListComp | ast.SetComp):
            body = [Statement.collect(made, self.expression(node.elt), position(node))]
        else:
            body = [Statement.run(computed(node, self.each(operands(node))))]
        for clause, source in reversed(list(zip(node.generators, sources))):
            if clause.ifs:
                body = [Statement.choose([Arm(Expression.all_of(self.each(clause.ifs)), body)], [])]
            body = [self.loop(clause, source, body, [])]
        self.scope.renamed = outer
        if isinstance(node, ast.GeneratorExp):
            return Expression.delayed(body)
        return Expression.block([Statement.bind(made, computed(node)), *body], Expression.variable(made))
