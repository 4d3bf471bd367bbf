"""Rewrites a file's enumerations and numbered constants in their plainest form, before any other pass sees it."""
import ast

from .constants import MAX_BITS
from .nodes import bindings_in, dotted, last_name, names_given_values, placed_at

ENUMERATIONS = {"Enum", "IntEnum", "StrEnum", "Flag", "IntFlag"}


def spell_out(tree):
    """Rewrites the shorter ways to give constants, such as `1 << 2` and `A, B = range(2)`, as the plain ones."""
    has_range = "range" not in bindings_in(tree.body) and "range" not in names_given_values(tree)
    for node in reversed(list(ast.walk(tree))):
        for field, value in ast.iter_fields(node):
            if isinstance(value, list):
                value[:] = map(shifted, value)
            elif isinstance(value, ast.BinOp):
                setattr(node, field, shifted(value))
        match node:
            case ast.Assign([ast.Tuple(places) | ast.List(places)], value) if has_range:
                node.value = counted_out(value, places) or value
            case ast.Module(body) | ast.ClassDef(body=body):
                node.body = [as_enumeration(statement, body) or statement for statement in body]


def plain_value(node):
    """Returns what a literal stands for, or None for anything else."""
    try:
        return ast.literal_eval(node)
    except (ValueError, TypeError):
        return None


def shifted(node):
    match node:
        case ast.BinOp(ast.Constant(int(value)), ast.LShift(), ast.Constant(int(places))) if places <= MAX_BITS:
            return placed_at(node, ast.Constant(value << places))
    return node


def counted_out(node, places):
    """Returns the tuple that a `range` of written-out numbers gives, if it has an item for each place."""
    match node:
        case ast.Call(ast.Name("list" | "tuple"), [inner], []):
            return counted_out(inner, places)
        case ast.Call(ast.Name("range"), bounds, []) if 1 <= len(bounds) <= 3:
            numbers = [plain_value(bound) for bound in bounds]
            if all(isinstance(number, int) for number in numbers) and numbers[2:] != [0]:
                values = range(*numbers)[:len(places) + 1]
                if len(values) == len(places) and not any(isinstance(place, ast.Starred) for place in places):
                    return placed_at(node, ast.Tuple([ast.Constant(value) for value in values], ast.Load()))
    return None


def as_enumeration(statement, body):
    """Returns the class that a statement such as `Mode = Enum("Mode", "STOWED IDLE")` makes, if it's one."""
    match statement:
        case ast.Assign([ast.Name(name)], ast.Call(base, args, keywords) as call) if (
            dotted(base) and last_name(call) in ENUMERATIONS and bindings_in(body)[name] == 1
        ):
            options = dict(zip(["value", "names"], args)) | {keyword.arg: keyword.value for keyword in keywords}
        case _:
            return None
    members = members_in(options.get("names"), plain_value(options.get("start", ast.Constant(1))), last_name(base))
    if not members or None in options:
        return None
    bases = [options["type"], base] if "type" in options else [base]
    lines = [ast.Assign([ast.Name(member, ast.Store())], value) for member, value in members]
    return placed_at(statement, ast.ClassDef(name, bases, [], lines, []))


def members_in(names, start, kind):
    """Returns each member's name and value, if they're written out in a way that an enumeration takes."""
    given = plain_value(names)
    given = given.replace(",", " ").split() if isinstance(given, str) else given
    if isinstance(given, list | tuple) and all(isinstance(name, str) for name in given) and isinstance(start, int):
        given = [
            (name, name.lower() if kind == "StrEnum" else start << at if "Flag" in kind else start + at)
            for at, name in enumerate(given)
        ]
    pairs = list(given.items()) if isinstance(given, dict) else given if isinstance(given, list | tuple) else []
    members = []
    for pair in pairs:
        match pair:
            case (str(name), int() | float() | str() as value) if name.isidentifier():
                members.append((name, ast.Constant(value)))
            case _:
                return None
    return members
