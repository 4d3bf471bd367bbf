"""Finds the values that are written out, and the names that are given them."""
import ast

from stet import Constant, Level, Shape, Written

from .nodes import bindings_in, dotted, last_name, paired

MAX_BITS = 10_000  # Python won't print a number that's much longer.
CONTAINERS = {
    "list", "dict", "set", "tuple", "bytearray", "deque", "OrderedDict", "collections.deque", "collections.OrderedDict",
}
SHAPES = {"list": Shape.list, "tuple": Shape.tuple, "dict": Shape.dictionary}
GROUPING_CALLS = {"frozenset", "set", "tuple", "list"}


def literal_level(node):
    """Returns the level of a value that's written out, or None for one that has to be worked out."""
    match node:
        case ast.Constant(None):
            return Level.null
        case ast.Constant(False):
            return Level.off
        case ast.Constant(value):
            return Level.filled if value else Level.empty
        case ast.List([]) | ast.Tuple([]) | ast.Dict([]):
            return Level.empty
        case ast.Call(func, [], [] | [ast.keyword("maxlen", ast.Constant() | ast.Name())]) if (
            dotted(func) in CONTAINERS
        ):
            return Level.empty
        case ast.Call(_, [ast.Name("list" | "dict" | "set" | "int")], []) if last_name(node) == "defaultdict":
            return Level.empty
    return None


def constant_of(node):
    """Returns the text, number, None, True or False that's written out, if one is."""
    match node:
        case ast.Constant(int(value)) if value.bit_length() > MAX_BITS:
            return None
        case ast.Constant(None | int() | float() | str() as value):
            return Constant(repr(value), literal_level(node), None)
        case ast.UnaryOp(ast.USub(), ast.Constant(int() | float() as value) as operand) if constant_of(operand):
            return constant_of(ast.Constant(-value or value))
    return None


def shape_of(node):
    """Returns what a value is written as, or None for one that has to be worked out."""
    match node:
        case ast.List() | ast.ListComp():
            return Shape.list
        case ast.Tuple():
            return Shape.tuple
        case ast.Dict() | ast.DictComp():
            return Shape.dictionary
        case ast.Constant(str()) | ast.JoinedStr():
            return Shape.text
        case ast.Call(func) if dotted(func) in CONTAINERS:
            return SHAPES.get(dotted(func), Shape.other)
    return Shape.other if literal_level(node) or isinstance(node, ast.Set | ast.SetComp) else None


def is_written_empty(node):
    return ast.unparse(node) in ("[]", "()", "{}", "''") if literal_level(node) == Level.empty else False


def is_never_empty(node):
    match node:
        case ast.List(items) | ast.Tuple(items) | ast.Set(items):
            return any(not isinstance(item, ast.Starred) for item in items)
        case ast.Call(ast.Name("range"), [ast.Constant(int(stop))]):
            return stop > 0
        case ast.Call(ast.Name("range"), [ast.Constant(int(start)), ast.Constant(int(stop))]):
            return stop > start
    return False


def are_constants(node):
    is_written_out = isinstance(node, ast.List | ast.Tuple | ast.Set)
    return is_written_out and all(isinstance(item, ast.Constant) or is_written_empty(item) for item in node.elts)


def written(node, scope):
    """Returns a constant, a name or a group of them. `scope` has the full names of those that aren't global."""
    match node:
        case ast.Tuple(items) | ast.List(items) | ast.Set(items):
            parts = [written(item, scope) for item in items]
            return Written.group(parts) if parts and all(parts) else None
        case ast.Call(ast.Name("frozenset" | "set" | "tuple"), [ast.Tuple() | ast.List() | ast.Set() as items], []):
            return written(items, scope)
    if name := dotted(node):
        first, dot, rest = name.partition(".")
        return (full := scope.get(first, first)) and Written.dotted(full + dot + rest, None) or None
    return (constant := constant_of(node)) and Written.constant(constant)


def without_grouping(node):
    """Returns what's inside a call such as `frozenset({a, b})`, which has the same items."""
    match node:
        case ast.Call(ast.Name(name), [items], []) if name in GROUPING_CALLS and (
            isinstance(items, ast.Name | ast.Tuple | ast.List | ast.Set) and written(items, {})
        ):
            return items
    return node


def single_assignments(body):
    """Returns the value of each name that a file or a class binds just once, and on every path."""
    counts = bindings_in(body)
    return {
        place.id: given for node in body if isinstance(node, ast.Assign | ast.AnnAssign) and node.value
        for target in getattr(node, "targets", None) or [node.target] for place, given in paired(target, node.value)
        if isinstance(place, ast.Name) and counts[place.id] == 1
    }


def written_names(values, scope):
    return {name: value for name, node in values.items() if (value := written(node, scope))}


def numbered(values, bases):
    """Replaces each `auto()` with the value that an enumeration gives it."""
    found, last = {}, 0
    for name, node in values.items():
        if isinstance(node, ast.Call) and last_name(node) == "auto":
            following = 1 << last.bit_length() if any("Flag" in base for base in bases) else last + 1
            node = ast.Constant(name.lower() if any("StrEnum" in base for base in bases) else following)
        if isinstance(node, ast.Constant) and isinstance(node.value, int):
            last = max(last, node.value)
        found[name] = node
    return found
