"""The part of Reader that translates expressions."""
import ast
import re

from stet import Argument, Arm, Call, Expression, Level, Member, Statement, While

from .building import attribute_of, computed
from .constants import constant_of, literal_level
from .nodes import dotted, fixed_positions, last_name, operands, position

SHOWING_CALLS = {"print": ["__str__"], "str": ["__str__"], "repr": ["__repr__"], "type": [], "id": []}
CONVERSIONS = {"": "__format__", "s": "__str__", "r": "__repr__", "a": "__repr__"}
RAW_ACCESS = {"__setattr__", "__delattr__", "__dict__"}
LOG_CALLS = {"debug", "info", "warning", "error", "exception", "critical", "log"}
LOG_NAME = re.compile(r"(?i:logg|syslog|structlog)|(?<![A-Za-z])(log|LOG)(?![a-z])|Log(?![a-z])")  # But not a catalog
# Unlike a library, these are known to compute with their arguments.
ITEM_CALLS = {"len", "list", "sorted", "sum", "tuple"}
COMPUTING_CALLS = {"abs", "float", "int", "max", "min", "range", *ITEM_CALLS}
RESIZING_CALLS = {"append", "add", "insert", "extend", "update", "pop", "remove", "discard", "clear"}


class ExpressionReader:
    def each(self, nodes):
        return [self.expression(node) for node in nodes if node]

    def expression(self, node):
        constant = constant_of(node)
        if level := literal_level(node) or constant and constant.level:
            return Expression.literal(level, constant)
        match node:
            case ast.Name(name):
                return Expression.variable(self.scope.renamed.get(name, name))
            case ast.Attribute():
                return Expression.member(self.member(node))
            case ast.Call():
                return self.well_known_call(node) or self.call(node)
            case ast.Await(ast.Call() as call):
                return self.call(call, is_awaited=True, has_await=True)
            case ast.UnaryOp(ast.Not(), operand):
                return Expression.negation(self.expression(operand))
            case ast.BoolOp(ast.And(), values):
                return Expression.all_of(self.conditions(values, ast.expr))
            case ast.BoolOp(ast.Or(), values):
                return Expression.any_of(self.conditions(values, ast.UnaryOp | ast.Compare))
            case ast.IfExp(test, body, otherwise):
                return Expression.choice(*self.each([test, body, otherwise]))
            case ast.Compare():
                return self.comparison(node)
            case ast.BinOp(ast.Constant(str(template)), ast.Mod(), values) if not re.search(r"%[^sr]", template):
                methods = methods_for(re.findall(r"%([sr])", template))
                return self.shown(node, values.elts if isinstance(values, ast.Tuple) else [values], methods)
            case ast.FormattedValue(value, conversion, None):
                return self.shown(node, [value], methods_for([chr(conversion) if conversion > 0 else ""]))
            case ast.Subscript(ast.Attribute() as items, ast.Constant()):
                return computed(node, [self.expression(items)], need=Level.filled)
            case ast.Subscript(items, key):
                return computed(node, [Expression.opened(self.expression(items)), self.expression(key)])
            case ast.List(items) | ast.Tuple(items) | ast.Set(items):
                values = [self.looked_at(item, ["__hash__"] if isinstance(node, ast.Set) else []) for item in items]
                return Expression.items(list(zip(values, fixed_positions(items))), position(node))
            case ast.Dict(keys, values):
                parts = [part if key else Expression.whole(part) for key, part in zip(keys, self.each(values))]
                return Expression.entries(self.each(keys) + parts, position(node))
            case ast.Starred(value):
                return computed(node, [Expression.whole(self.expression(value))])
            case ast.NamedExpr(target, value):
                return Expression.block(self.assignment([target], value), self.expression(target))
            case ast.Lambda(_, body):
                closure = Expression.closure(self.function("a lambda", node, [ast.Return(body)]))
                return Expression.block(defaults, closure) if (defaults := self.kept_by(node)) else closure
            case ast.ListComp() | ast.SetComp() | ast.DictComp() | ast.GeneratorExp():
                return self.comprehension(node)
            case ast.Yield(value) | ast.YieldFrom(value):
                self.scope.is_generator = True
                return Expression.block([Statement.pause(computed(node, self.each([value])))], computed(node))
        return computed(node, self.each(operands(node)))

    def conditions(self, nodes, protecting):
        """Returns the parts of an `and` or an `or`. One of the `protecting` kinds may only make a later one safe."""
        parts, later = self.each(nodes), set()
        for index, node in reversed(list(enumerate(nodes))):
            if isinstance(node, protecting) and protects_later_use(node, later):
                parts[index] = asking_for_more(parts[index])
            later.update(map(dotted, ast.walk(node)))
        return parts

    def well_known_call(self, node):
        match node:
            case ast.Call(ast.Name("hasattr"), [owner, ast.Constant(str(name))]):
                return Expression.reaches(self.expression(attribute_of(node, owner, name)), Level.null)
            case ast.Call(ast.Name("getattr"), [owner, ast.Constant(str(name))]):
                return self.expression(attribute_of(node, owner, name))
            case ast.Call(ast.Name("getattr"), [owner, ast.Constant(str(name)), default]):
                value = self.expression(attribute_of(node, owner, name))
                return Expression.choice(Expression.reaches(value, Level.null), value, self.expression(default))
            case ast.Call(ast.Name("isinstance"), [value, kinds]) if "None" in ast.unparse(kinds):
                return computed(node, [self.expression(value)], Level.null, Level.off, only_looks=True)
            case ast.Call(ast.Name("isinstance"), [value, _]):
                return Expression.all_of([Expression.implies(self.expression(value), Level.off), computed(node)])
            case ast.Call(ast.Name("super"), []):  # It stands for the object.
                return computed(node, [Expression.variable("self")])
            case ast.Call(ast.Name("len"), [value]) if self.may_be_attribute(value):
                return Expression.block([Statement.run(self.call(node))], Expression.size(self.expression(value)))
            case ast.Call(ast.Name("bool"), [value]):
                return Expression.negation(Expression.negation(self.expression(value)))
        return None

    def may_be_attribute(self, node):
        """Whether it's an attribute, or a variable that may have a copy of one."""
        return "." in dotted(node) or isinstance(node, ast.Name) and self.scope.node is not None

    def shown(self, node, parts, methods):
        """These parts are only looked at, by these special methods, so they may be None."""
        return computed(node, [self.looked_at(part, methods) for part in parts], need=Level.null, only_looks=True)

    def looked_at(self, node, methods):
        value = self.expression(node)
        if methods and not isinstance(node, ast.Attribute | ast.Constant):
            return Expression.special(value, methods, position(node))
        return value

    def member(self, node):
        match node.value:
            case ast.Call(ast.Name("super"), [] | [_, ast.Name("self" | "cls")]) if node.attr not in RAW_ACCESS:
                # This only looks up a method, so it doesn't give the object away.
                owner = self.call(ast.copy_location(ast.Call(node.value.func, node.value.args[:1], []), node))
            case _:
                owner = self.expression(node.value)
        return Member(owner, self.mangled(node.attr), position(node), node in self.aliases)

    def call(self, node, is_awaited=False, has_await=False):
        match node.func:
            case ast.Attribute(ast.Attribute(_, attribute), "clear"):
                self.note_store(self.mangled(attribute), Level.empty)
        if getattr(node.func, "attr", None) in RESIZING_CALLS:
            self.resized.add(self.mangled(last_name(node.func.value)))

        # After *args, positions aren't known. No parameter is named "*".
        arguments, has_spread = [], False
        for arg in node.args:
            has_spread = has_spread or isinstance(arg, ast.Starred)
            arguments.append(Argument("*" if has_spread else None, self.argument(node, arg, is_awaited)))
        for keyword in node.keywords:
            has_spread = has_spread or keyword.arg is None
            if keyword.arg == "key":
                value = self.sort_key(keyword.value)
            else:
                value = self.argument(node, keyword.value, is_awaited)
            arguments.append(Argument(keyword.arg, value) if keyword.arg else Argument("*", Expression.whole(value)))
        callee, fallback = self.expression(node.func), self.lookups.fallback_of(node)
        made = Call(callee, arguments, has_spread, is_awaited, has_await, position(node.func), fallback)
        return Expression.invoke(made)

    def argument(self, call, node, is_awaited):
        if (methods := showing_methods(call.func)) is not None:
            return self.shown(node, [node], methods)
        name = last_name(call)
        if isinstance(node, ast.Call) and (name in ("run", "run_until_complete") or is_awaited and name == "wait_for"):
            return self.call(node, is_awaited=True)
        if dotted(call.func) in COMPUTING_CALLS and node in call.args:
            value = self.expression(node)
            return Expression.whole(Expression.opened(value) if name in ITEM_CALLS else value)
        return self.expression(node)

    def sort_key(self, node):
        """Unlike a callback, a function that's passed to sorted or min is only run during that call."""
        if not isinstance(node, ast.Lambda):
            return self.expression(node)
        call = Expression.invoke(Call(self.expression(node), [], True, False, False, position(node), None))
        return Expression.block([Statement.repeat(While(computed(node), [Statement.run(call)], []))], computed(node))

    def comprehension(self, node):
        # Its variables are its own, so they get names that nothing else has.
        outer, sources = dict(self.scope.renamed), []
        for clause in node.generators:
            sources.append(self.expression(clause.iter))
            for part in ast.walk(clause.target):
                if isinstance(part, ast.Name):
                    self.scope.renamed[part.id] = self.temporary()
        made = self.temporary()
        if isinstance(node, ast.ListComp | ast.SetComp):
            body = [Statement.collect(made, self.expression(node.elt), position(node))]
        else:
            body = [Statement.run(computed(node, self.each(operands(node))))]
        for clause, source in reversed(list(zip(node.generators, sources))):
            if clause.ifs:
                body = [Statement.choose([Arm(Expression.all_of(self.each(clause.ifs)), body)], [])]
            body = [self.loop(clause, source, body, [])]
        self.scope.renamed = outer
        if isinstance(node, ast.GeneratorExp):
            return Expression.delayed(body)
        return Expression.block([Statement.bind(made, computed(node)), *body], Expression.variable(made))


def methods_for(conversions):
    return sorted({CONVERSIONS.get(letter, "__format__") for letter in conversions})


def showing_methods(func):
    """Returns the special methods that a function runs on its arguments, or None if it does more than show them."""
    match func:
        case ast.Attribute(ast.Constant(str(template)), "format"):
            if re.search(r"\{[^{}]*[:.\[]", template):  # None has no formats and no parts.
                return None
            return methods_for(re.findall(r"\{[^{}!]*!?(\w?)\}", template))
    owner, _, name = dotted(func).rpartition(".")
    if owner:
        return ["__str__"] if name in LOG_CALLS and LOG_NAME.search(owner) else None
    return SHOWING_CALLS.get(name)


def protects_later_use(test, later):
    """Whether what's tested is also in the later parts of a condition, as in `job and job.is_running()`."""
    match test:
        case ast.UnaryOp(ast.Not(), inner) | ast.Compare(inner, _, [ast.Constant(None)]):
            return protects_later_use(inner, later)
        case ast.Call(ast.Name("hasattr"), [owner, ast.Constant(str(name))]):
            test = ast.Attribute(owner, name)
    return bool(name := dotted(test)) and name in later


def asking_for_more(test):
    match test:
        case Expression.negation(inner):
            return Expression.negation(asking_for_more(inner))
        case Expression.reaches(value, level):
            return Expression.implies(value, level)
    return Expression.implies(test, Level.filled)
