"""The part of Reader that translates statements."""
import ast

from stet import Arm, Expression, For, Import, Level, Member, Statement, Try, While

from .building import FALSE, NONE, TRUE, attribute_of, computed, method_call
from .constants import is_never_empty, literal_level
from .estimates import lowest_value
from .nodes import arms_of, dotted, fixed_positions, last_name, names_given_values, operands, paired, position

SWALLOWING_MANAGERS = {"suppress", "raises", "assertRaises"}


class StatementReader:
    def block(self, nodes):
        return [statement for node in nodes for statement in self.statement(node)]

    def statement(self, node):
        match node:
            case ast.Expr(ast.Call(ast.Name("setattr"), [owner, ast.Constant(str(name)), value]) as call):
                return self.assignment([attribute_of(call, owner, name)], value)
            case ast.Expr(ast.Call(ast.Name("delattr"), [owner, ast.Constant(str(name))]) as call):
                return self.delete(attribute_of(call, owner, name))
            case ast.Expr(value):
                return [Statement.run(self.expression(value))]
            case ast.Assign(targets, value):
                return self.assignment(targets, value)
            case ast.AnnAssign(target, _, value) if value:
                return self.assignment([target], value)
            case ast.AugAssign(target, _, value):
                return self.assign(target, computed(node, self.each([target, value])))
            case ast.Delete(targets):
                return [statement for target in targets for statement in self.delete(target)]
            case ast.If():
                return [self.if_chain(node)]
            case ast.Assert(test, message):
                refusal = [Statement.run(self.shown(node, [message], []))] if message else []
                return [Statement.choose([Arm(self.expression(test), [])], [*refusal, Statement.throw])]
            case ast.Match():
                return self.match_cases(node)
            case ast.While(test, body, otherwise):
                return [Statement.repeat(While(self.expression(test), self.block(body), self.block(otherwise)))]
            case ast.For() | ast.AsyncFor():
                source = self.expression(node.iter)
                return [self.loop(node, source, self.block(node.body), self.block(node.orelse))]
            case ast.Try() | ast.TryStar():
                return [self.try_statement(node)]
            case ast.With(items, body) | ast.AsyncWith(items, body):
                return self.with_statement(node, items, body)
            case ast.Return(ast.Dict(keys, values) as report):  # As in a method that gives the status
                return [Statement.give(computed(report, self.each(keys + values), need=Level.null))]
            case ast.Return(value):
                return [Statement.give(self.expression(value) if value else NONE)]
            case ast.Raise():
                return [*map(Statement.run, self.each(operands(node))), Statement.throw]
            case ast.Break():
                return [Statement.leave]
            case ast.Continue():
                return [Statement.skip]
            case ast.Global(names) | ast.Nonlocal(names):
                self.scope.outside.update(names)
            case ast.FunctionDef(name) | ast.AsyncFunctionDef(name) if (
                self.scope.node and name in names_given_values(self.scope.node)
            ):
                closure = Expression.closure(self.function(name, node, node.body))
                return [*self.kept_by(node), self.bind(self.local(name), closure)]
            case ast.FunctionDef(name) | ast.AsyncFunctionDef(name):
                self.scope.inner.setdefault(name, []).append(index := self.function(name, node, node.body))
                is_handed_over = self.functions[index].unknown_decorators
                return self.kept_by(node) + ([Statement.run(Expression.closure(index))] if is_handed_over else [])
            case ast.ClassDef(name):
                self.scope.classes.setdefault(name, []).append(len(self.classes))
                self.class_definition(node)
                return self.kept_by(node)
            case ast.Import(names):
                self.imports += [Import(name.asname or name.name, name.name, True, False) for name in names]
                return [Statement.run(computed(node))]
            case ast.ImportFrom(module, names, level):
                for name in names:
                    origin = "." * (level - 1) + ".".join(part for part in [module, name.name] if part and part != "*")
                    self.imports.append(Import(name.asname or name.name, origin, False, level > 0))
                return [Statement.run(computed(node))]
        return []

    def kept_by(self, definition):
        """Returns statements that work out what a function or a class keeps, which isn't followed after that."""
        values = [value for value in run_by(definition) if not literal_level(value)]
        if isinstance(definition, ast.ClassDef) and self.owner is not None:
            values += [name for node in definition.body for name in outer_names(node) if name.id in self.scope.bound]
        return [Statement.run(Expression.entries(self.each([value]), position(value))) for value in values]

    def assignment(self, targets, value):
        for place, given in (pair for target in targets for pair in paired(target, value)):
            if isinstance(place, ast.Attribute):
                self.note_shapes(place.attr, given)
        match targets, value:
            case [ast.Tuple(places) | ast.List(places)], ast.Tuple(values) | ast.List(values) if (
                len(places) == len(values) and not any(isinstance(part, ast.Starred) for part in places + values)
            ):
                # Every value is worked out before any is stored, as in a, b = b, a.
                kept = [self.kept(value) for value in values]
                statements = [statement for before, _ in kept for statement in before]
                values = [value for _, value in kept]
            case [ast.Subscript(_, ast.Slice()) as target], ast.List([]) | ast.Tuple([]):
                return self.delete(target)
            case [target], _:
                return self.assign(target, self.expression(value))
            case places, _:
                statements, value = self.kept(value)
                values = [value] * len(places)
        for place, value in zip(places, values):
            statements += self.assign(place, value)
        return statements

    def kept(self, node):
        """Returns statements that work out a value, and an expression that gives it later."""
        if literal_level(node):
            return [], self.expression(node)
        name = self.temporary()
        return [self.bind(name, self.expression(node))], Expression.variable(name)

    def bind(self, name, value):
        self.scope.values.setdefault(name, []).append(value)
        if (not self.scope.node or name in self.scope.outside) and not isinstance(value, Expression.literal):
            self.assigned.setdefault(name, []).append(None if self.scope.node else name_in(value))
        return Statement.bind(name, value)

    def assign(self, target, value):
        match target:
            case ast.Name(name):
                return [self.bind(self.local(name), value)]
            case ast.Attribute(owner, attribute):
                if dotted(owner) != "self":
                    self.set_on_others.add(self.mangled(attribute))
                if may_be_class(owner):
                    self.set_on_classes.add(self.mangled(attribute))
                self.note_store(self.mangled(attribute), lowest_value(value))
                if self.owner is not None and value == FALSE:
                    self.classes[self.owner].given_false.add(self.mangled(attribute))
                self.scope.stores.append((member := self.member(target), value))
                return [Statement.store(member, value)]
            case ast.Subscript(container, key):
                receiver, index = self.each([container, key])
                return [Statement.run(method_call(target, receiver, "__setitem__", [Expression.whole(index), value]))]
            case ast.Starred(rest):
                return self.assign(rest, computed(target))
        name, places = self.temporary(), target.elts
        statements = [self.bind(name, value), Statement.run(computed(target, [Expression.variable(name)]))]
        for place, index in zip(places, fixed_positions(places)):
            statements += self.assign(place, Expression.item(name, index))
        return statements

    def delete(self, target):
        match target:
            case ast.Name():
                return self.assign(target, NONE)
            case ast.Attribute():
                return [Statement.delete(self.member(target))]
            case ast.Subscript(container, ast.Slice(None | ast.Constant(0), None, None)):
                clear = ast.copy_location(ast.Call(attribute_of(target, container, "clear"), [], []), target)
                return [Statement.run(self.call(clear))]
            case ast.Subscript(container, key):
                receiver, index = self.each([container, key])
                return [Statement.run(method_call(target, receiver, "__delitem__", [Expression.whole(index)]))]
        return [statement for part in operands(target) for statement in self.delete(part)]

    def if_chain(self, node):
        written, otherwise = arms_of(node)
        arms = [Arm(self.expression(arm.test), self.block(arm.body)) for arm in written]
        return Statement.choose(arms, self.block(otherwise))

    def match_cases(self, node):
        is_name = isinstance(node.subject, ast.Name)
        statements, value = ([], self.expression(node.subject)) if is_name else self.kept(node.subject)
        arms, only_looks = [], True
        for case in node.cases:
            captures = [
                Statement.bind(self.local(part.name), value if part is case.pattern else computed(part))
                for part in ast.walk(case.pattern) if getattr(part, "name", None)
            ]
            only_looks = only_looks and not captures
            conditions = [self.matches(case.pattern, value), Expression.block(captures, TRUE)]
            arms.append(Arm(Expression.all_of(conditions + self.each([case.guard])), self.block(case.body)))
        looked_at = computed(node, [value], Level.null, only_looks=only_looks)
        return [*statements, Statement.run(looked_at), Statement.choose(arms, [])]

    def loop(self, node, source, body, otherwise):
        item = self.temporary()
        body = self.assign(node.target, Expression.variable(item)) + body
        return Statement.iterate(For(item, source, is_never_empty(node.iter), position(node.iter), body, otherwise))

    def try_statement(self, node):
        handlers = [self.block(handler.body) for handler in node.handlers]
        kinds = [kind for handler in node.handlers for kind in getattr(handler.type, "elts", [handler.type])]
        catches_all = any(not kind or dotted(kind) == "BaseException" for kind in kinds)
        body, otherwise, cleanup = map(self.block, [node.body, node.orelse, node.finalbody])
        return Statement.attempt(Try(body, handlers, catches_all, otherwise, cleanup))

    def with_statement(self, node, items, body):
        if not items:
            return self.block(body)
        source, target, name = items[0].context_expr, items[0].optional_vars, self.temporary()
        enter, leave = ("__enter__", "__exit__") if isinstance(node, ast.With) else ("__aenter__", "__aexit__")
        entered = method_call(source, Expression.variable(name), enter)
        cleanup = Statement.run(method_call(source, Expression.variable(name), leave, has_spread=True))
        handlers = [[]] if last_name(source) in SWALLOWING_MANAGERS else []
        return [Statement.manage(name, self.expression(source), [
            *(self.assign(target, entered) if target else [Statement.run(entered)]),
            Statement.attempt(Try(self.with_statement(node, items[1:], body), handlers, False, [], [cleanup])),
        ])]


def name_in(expression):
    """Returns the text of a name such as a.b.c, or None for any other expression."""
    match expression:
        case Expression.variable(name):
            return name
        case Expression.member(Member(owner, attribute)):
            return (base := name_in(owner)) and f"{base}.{attribute}"
    return None


def may_be_class(node):
    name = getattr(node, "attr", None) or last_name(node)
    return name in ("cls", "type", "__class__") or name.lstrip("_")[:1].isupper()


def run_by(definition):
    """Returns the expressions that are worked out where a function or a class is defined."""
    found = list(getattr(definition, "decorator_list", []))
    if not isinstance(definition, ast.ClassDef):
        return found + definition.args.defaults + [value for value in definition.args.kw_defaults if value]
    for node in definition.body:
        match node:
            case ast.FunctionDef() | ast.AsyncFunctionDef() | ast.ClassDef():
                found += run_by(node)
            case ast.Assign(value=value) | ast.AnnAssign(value=value) | ast.Expr(value) if value:
                found.append(value)
    return found


def outer_names(node):
    """Returns the names that some code mentions, apart from its parameters."""
    parameters = {part.arg for part in ast.walk(node) if isinstance(part, ast.arg)}
    return [part for part in ast.walk(node) if isinstance(part, ast.Name) and part.id not in parameters]
