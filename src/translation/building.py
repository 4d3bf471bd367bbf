"""Builds the expressions that several kinds of code are translated to."""
import ast

from stet import Argument, Call, Comparison, Computed, Constant, Expression, Level, Member

from .nodes import position

NONE = Expression.literal(Level.null, Constant("None", Level.null, None))
FALSE = Expression.literal(Level.off, Constant("False", Level.off, None))
TRUE = Expression.literal(Level.filled, Constant("True", Level.filled, None))


def computed(node, parts=(), need=Level.off, lowest=Level.filled, only_looks=False):
    return Expression.computed(Computed(list(parts), need, lowest, position(node), only_looks, is_like_first(node)))


def is_like_first(node):
    match node:
        case ast.BinOp(op=ast.Div()) | ast.AugAssign(op=ast.Div()) | ast.Yield():
            return True
        case ast.Subscript(ast.Attribute(_, "parents")):
            return True
    return False


def compared(node, value, relation, other, level=Level.missing, otherwise=None):
    return Expression.compared(Comparison(value, relation, other, level, position(node), otherwise))


def attribute_of(node, owner, name):
    text = name.encode(errors="backslashreplace").decode()  # Stet can't hold half of a surrogate pair.
    return ast.copy_location(ast.Attribute(owner, text), node)


def method_call(node, receiver, name, values=(), has_spread=False):
    callee = Expression.member(Member(receiver, name, position(node), False))
    arguments = [Argument(None, value) for value in values]
    return Expression.invoke(Call(callee, arguments, has_spread, True, False, position(node), None))
