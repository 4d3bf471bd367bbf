"""Small questions about Python's ast, which all the passes ask."""
import ast
import collections

from stet import Position


def position(node):
    # In a.b().c(), both calls start at the same column, but they end at different ones.
    return Position(node.end_lineno, node.end_col_offset) if isinstance(node, ast.Attribute) \
        else Position(node.lineno, node.col_offset)


def placed_at(origin, node):
    for part in ast.walk(node):
        ast.copy_location(part, origin)
    return node


def dotted(node):
    """Returns the text of a name such as a.b.c, or "" for any other expression."""
    if isinstance(node, ast.Attribute):
        return (base := dotted(node.value)) and f"{base}.{node.attr}"
    return node.id if isinstance(node, ast.Name) else ""


def last_name(node):
    """Returns the c of a.b.c, a.b.c(...) or a.b.c[...]."""
    inner = node.func if isinstance(node, ast.Call) else node.value if isinstance(node, ast.Subscript) else node
    return dotted(inner).rpartition(".")[2]


def is_name(node):
    return isinstance(node, ast.Name | ast.Attribute)


def is_text(node):
    return isinstance(node, ast.Constant) and isinstance(node.value, str)


def names_in(nodes):
    return {part.id for node in nodes for part in ast.walk(node) if isinstance(part, ast.Name)}


def names_given_values(code):
    """Returns the names that are parameters, assigned or imported anywhere in some code."""
    found = set()
    for node in ast.walk(code):
        match node:
            case ast.Name(name, ast.Store()) | ast.arg(name):
                found.add(name)
            case ast.alias(name, other_name):
                found.add(other_name or name)
    return found


def names_bound_by(statement):
    is_definition = isinstance(statement, ast.FunctionDef | ast.AsyncFunctionDef | ast.ClassDef)
    return [statement.name] if is_definition else names_given_values(statement)


def bindings_in(body):
    """Counts how often a file's or a class's own statements bind each name."""
    counts, pending = collections.Counter(), list(body)
    while pending:
        match node := pending.pop():
            case ast.FunctionDef(name) | ast.AsyncFunctionDef(name) | ast.ClassDef(name):
                counts[name] += 1
            case ast.Name(name, ast.Store() | ast.Del()) | ast.MatchAs(name=name, pattern=None):
                counts[name] += 1
            case ast.alias(name, other_name):
                counts[other_name or name] += 1
            case ast.AnnAssign(value=None) | ast.Lambda():
                pass
            case _:
                pending += ast.iter_child_nodes(node)
    return counts


def paired(target, value):
    """Returns each part of an assignment's target with its value, as far as both are written out."""
    match target, value:
        case ast.Tuple(places) | ast.List(places), ast.Tuple(values) | ast.List(values) if len(places) == len(values):
            return [pair for parts in zip(places, values) for pair in paired(*parts)]
    return [(target, value)]


def arms_of(node):
    """Returns an `if` and each `elif` after it, and the block for `else`."""
    arms, rest = [], [node]
    while len(rest) == 1 and isinstance(rest[0], ast.If):
        arms.append(rest[0])
        rest = rest[0].orelse
    return arms, rest


def operands(node):
    """Returns an operation's parts. A chain such as a + b + c is flattened, since it can be very long."""
    found, pending = [], list(ast.iter_child_nodes(node))[::-1]
    while pending:
        part = pending.pop()
        if isinstance(part, ast.BinOp):
            pending += [part.right, part.left]
        elif isinstance(part, ast.expr):
            found.append(part)
    return found


def fixed_positions(items):
    """Returns the position of each item, or None once a * has made that unknown."""
    first_star = next((index for index, item in enumerate(items) if isinstance(item, ast.Starred)), len(items))
    return [index if index < first_star else None for index in range(len(items))]
