"""Finds the calls that may give a fallback, and the downloads that only look like them."""
import ast
import collections

from .nodes import dotted

FALLBACK_POSITIONS = {
    "get": 1, "pop": 1, "setdefault": 1, "next": 1, "anext": 1, "getenv": 1, "findtext": 1, "getattr": 2,
}
NOT_LOOKUPS = {"dump", "dumps", "add_argument", "add_option"}  # Their `default=` means something else.


class Lookups:
    """Tells a file's lookups, which may give a fallback, from its other calls."""

    def __init__(self, downloads):
        self.downloads = downloads

    def fallback_of(self, node):
        """Returns which of a call's arguments a lookup gives when it finds nothing, or None if it has no such one.

        A position after the last argument stands for None, which some lookups give if they aren't told otherwise.
        """
        if node in self.downloads:
            return None
        match node:
            case ast.Call(ast.Attribute(_, "get" | "setdefault" | "getenv") | ast.Name("getenv"), [_], []):
                return 1
        name = getattr(node.func, "attr", None) or dotted(node.func)
        if name in NOT_LOOKUPS or name[:1].isupper():
            return None
        for index, keyword in enumerate(node.keywords, len(node.args)):
            if keyword.arg in ("default", "fallback"):
                return index
        index = FALLBACK_POSITIONS.get(name)
        return index if index == len(node.args) - 1 else None


def downloads_in(tree, given):
    """Returns each call like `requests.get(url)`, on a module that a plain import names and that isn't `given`."""
    libraries, calls, other_names = set(), [], collections.defaultdict(set)
    pending = [(tree, [tree])]
    while pending:
        node, scopes = pending.pop()
        match node:
            case ast.Import(names):
                for name, module in (pair for alias in names for pair in modules_named_by(alias)):
                    (other_names[scopes[-1]] if module in given else libraries).add(name)
            case ast.ImportFrom(_, names):
                other_names[scopes[-1]].update(alias.asname or alias.name for alias in names)
            case ast.Assign(_, ast.Constant(None)):  # As for a library that may not be installed
                continue
            case ast.Name(name, ast.Store()) | ast.arg(name):
                other_names[scopes[-1]].add(name)
            case ast.Global(names):
                other_names[tree].update(names)
            case ast.FunctionDef() | ast.AsyncFunctionDef() | ast.Lambda() | ast.ClassDef():
                scopes = [*(scope for scope in scopes if not isinstance(scope, ast.ClassDef)), node]
            case ast.Call(ast.Attribute(owner, "get"), [_], []):
                calls.append((node, dotted(owner), scopes))
        pending += [(part, scopes) for part in ast.iter_child_nodes(node)]
    return {
        call for call, name, scopes in calls
        if name in libraries and not any({name, name.partition(".")[0]} & other_names[scope] for scope in scopes)
    }


def modules_named_by(alias):
    """Returns each name that a plain import makes usable, with the module's own name, as for `a` and `a.b`."""
    parts = alias.name.split(".")
    if alias.asname:
        return [(alias.asname, parts[-1])]
    return [(".".join(parts[:size]), last) for size, last in enumerate(parts, 1)]
