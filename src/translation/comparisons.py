"""The part of Reader that translates comparisons, and the patterns of a `match`."""
import ast
import operator

from stet import Expression, Level, Order, Relation, Statement

from .building import FALSE, TRUE, compared, computed
from .constants import are_constants, constant_of, is_written_empty, literal_level, shape_of, without_grouping, written
from .nodes import dotted, is_name, operands, position

RELATIONS = {
    ast.Eq: operator.eq, ast.NotEq: operator.ne, ast.Lt: operator.lt, ast.LtE: operator.le,
    ast.Gt: operator.gt, ast.GtE: operator.ge,
}
ORDERS = {ast.Lt: Order.below, ast.LtE: Order.at_most, ast.Gt: Order.above, ast.GtE: Order.at_least}


class ComparisonReader:
    def comparison(self, node):
        match node.left, node.ops, node.comparators:
            case ast.Call(ast.Name("len"), [ast.Attribute() as items]), [relation], [ast.Constant(int(size))] if (
                holds := RELATIONS.get(type(relation))
            ):
                # Whichever answer an empty container gives, the other shows that it isn't empty.
                is_exact = all(holds(count, size) != holds(0, size) for count in (1, abs(size) + 1))
                other_answer = self.has_items(node, items, is_exact)
                return Expression.negation(other_answer) if holds(0, size) else other_answer
            case item, [ast.In() | ast.NotIn() as relation], [items] if (
                is_in := self.membership(node, item, without_grouping(items))
            ):
                return is_in if isinstance(relation, ast.In) else Expression.negation(is_in)
            case left, [ast.Is() | ast.Eq()], [right]:
                return self.equality(node, left, right)
            case left, [ast.IsNot() | ast.NotEq()], [right]:
                return Expression.negation(self.equality(node, left, right))
            case left, relations, others if puts_plainly_in_order(node):
                orders = [ORDERS[type(relation)] for relation in relations]
                return Expression.ordered(self.each([left, *others]), orders, position(node))
        return computed(node, self.each(operands(node)), lowest=Level.off)

    def membership(self, node, item, items):
        if isinstance(items, ast.Attribute):
            looked_at = Statement.run(self.shown(node, [item], ["__eq__"]))
            return self.among(node, item, items, Expression.block([looked_at], self.has_items(node, items)))
        if are_constants(items) and (
            isinstance(item, ast.Attribute) or self.may_be_attribute(item) and any(map(is_written_empty, items.elts))
        ):
            return self.noting_empties(item, items.elts, self.is_among(node, item, items))
        has_name = isinstance(item, ast.Attribute) and any(map(dotted, getattr(items, "elts", [])))
        return self.among(node, item, items, None) if has_name or written(items, {}) else None

    def among(self, node, item, items, otherwise):
        if otherwise and not (is_cheap(item) and written(items, {})):
            return otherwise
        value = self.looked_at(item, [] if isinstance(item, ast.Call) else ["__eq__"])
        return compared(node, value, Relation.among, self.expression(items), Level.off, otherwise)

    def has_items(self, node, items, is_exact=False):
        """A condition that fails on None, and can only be true of a container that isn't empty."""
        value = self.expression(items)
        parts = [value if is_exact else Expression.implies(value, Level.filled), computed(node, lowest=Level.off)]
        return Expression.block([Statement.run(value)], Expression.all_of(parts))

    def is_among(self, node, item, items):
        value, rest = self.expression(item), computed(node, lowest=Level.off)
        if any(literal_level(constant) == Level.null for constant in items.elts):
            is_none = Expression.negation(Expression.reaches(value, Level.off))
            return Expression.any_of([is_none, self.among(node, item, items, rest)])
        return self.among(node, item, items, Expression.all_of([Expression.implies(value, Level.off), rest]))

    def equality(self, node, left, right):
        if literal_level(left):
            left, right = right, left
        # A call is left bare, so that its result can be tested where it's returned.
        methods = {ast.Eq: ["__eq__"], ast.NotEq: ["__ne__"]}.get(type(node.ops[0]), [])
        value = self.looked_at(left, [] if isinstance(left, ast.Call) else methods)
        relation = Relation.equal if methods else Relation.same
        match right:
            case ast.Constant(None):
                return Expression.negation(Expression.reaches(value, Level.off))
            case ast.Constant(True):
                is_true = compared(node, value, relation, TRUE) if dotted(left) else computed(node)
                return Expression.all_of([value, is_true])
            case ast.Constant(False) if dotted(left):
                is_no_better = Expression.negation(Expression.reaches(value, Level.empty))
                return Expression.all_of([Expression.implies(value, Level.off), is_no_better])
            case ast.Constant() if constant_of(right):
                is_equal = compared(node, value, relation, self.expression(right), Level.off)
            case ast.Constant():
                is_equal = Expression.all_of([Expression.implies(value, Level.off), computed(node)])
            case _ if not literal_level(right) and (is_name(left) or is_name(right) or constant_of(right)):
                is_equal = compared(node, value, relation, self.looked_at(right, methods))
            case _:
                parts = [value, self.looked_at(right, methods)]
                is_equal = computed(node, parts, need=Level.null, lowest=Level.off, only_looks=True)
        return self.noting_empties(left, [right], is_equal) if methods else is_equal

    def noting_empties(self, item, others, is_equal):
        """Adds to a comparison what it says of an attribute, if any of the others is a written-out empty value."""
        shapes = [shape_of(other) for other in others if is_written_empty(other)]
        if not shapes or not self.may_be_attribute(item):
            return is_equal
        # Refusing by it needs the attribute as `not item` does. That part decides nothing, since None != [].
        is_false = Expression.all_of([Expression.negation(self.expression(item)), FALSE])
        ruled_out = [Statement.rule_out(self.member(item), shape) for shape in shapes if "." in dotted(item)]
        either = Expression.any_of([is_false, is_equal, Expression.block(ruled_out, FALSE)])
        return Expression.negation(Expression.negation(either))

    def matches(self, pattern, value):
        is_more = Expression.all_of([Expression.implies(value, Level.off), computed(pattern)])
        match pattern:
            case ast.MatchAs(None):
                return TRUE
            case ast.MatchAs(inner):
                return self.matches(inner, value)
            case ast.MatchOr(choices):
                return Expression.any_of([self.matches(choice, value) for choice in choices])
            case ast.MatchSingleton(None):
                return Expression.negation(Expression.reaches(value, Level.off))
            case ast.MatchSingleton(truth):
                return compared(pattern, value, Relation.same, TRUE if truth else FALSE, Level.off, is_more)
            case ast.MatchValue(other):
                return compared(pattern, value, Relation.equal, self.expression(other), Level.off, is_more)
        return is_more


def puts_plainly_in_order(comparison):
    """Whether it only uses `<` and the like, on names and constants."""
    sides = [comparison.left, *comparison.comparators]
    is_order = all(type(relation) in ORDERS for relation in comparison.ops)
    return is_order and all(dotted(side) or constant_of(side) for side in sides)


def is_cheap(node):
    """Whether an expression is small enough to be written twice."""
    return bool(dotted(node.func if isinstance(node, ast.Call) and not node.args + node.keywords else node))
