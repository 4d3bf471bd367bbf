"""Finds the globals that a file may replace behind the scenes, as by `mock.patch` or `globals()`."""
import ast

from .nodes import dotted, is_text, last_name

PATCHING_CALLS = {"setattr", "patch", "object"}  # The last is `patch.object`.


def patched_names(tree):
    """Returns the globals, of the file or of a module, that code may replace other than by assigning them plainly.

    "*" stands for any at all, and "socket.*" for any of that module's.
    """
    nodes = list(ast.walk(tree))
    parents = {part: node for node in nodes for part in ast.iter_child_nodes(node)}
    imported = {
        alias.asname or alias.name: alias.name for node in nodes if isinstance(node, ast.Import) for alias in node.names
    }
    modules = {**imported, "__builtins__": "builtins"} | {
        dotted(node.targets[0]): imported[dotted(node.value)] for node in nodes
        if isinstance(node, ast.Assign) and dotted(node.targets[0]) and dotted(node.value) in imported
    }

    def everything_in(owner):
        """Returns what stands for all of a module's names, or None if it isn't a module."""
        if dotted(owner) == "__main__" or isinstance(owner, ast.Subscript) and last_name(owner) == "modules":
            return "*"
        return (module := modules.get(dotted(owner))) and f"{module.partition('.')[0]}.*"

    def is_at_top(node):
        while node is not tree and not isinstance(node, ast.FunctionDef | ast.AsyncFunctionDef | ast.Lambda):
            node = parents[node]
        return node is tree

    found = set()
    for node in nodes:
        match node:
            case ast.Call(ast.Name("exec"), [_], []):
                found.add("*")
            case ast.Call(ast.Name("globals" | "locals" | "vars" as name), []) if name == "globals" or is_at_top(node):
                found.add(name_stored_by(parents[node], "*"))
            case ast.Call(ast.Name("vars"), [owner]) | ast.Attribute(owner, "__dict__") if everything_in(owner):
                found.add(name_stored_by(parents[node], everything_in(owner)))
            case ast.Subscript(ast.Name("__builtins__")):
                found.add(name_stored_by(node, "builtins.*"))
            case ast.Attribute(owner, name, ast.Store()) if everything_in(owner):
                found.add(None if dotted(owner) in imported.keys() - {"__main__"} else name)
            case ast.Call(_, [ast.Constant(str(target)), *_]) if last_name(node) in PATCHING_CALLS:
                found.add(target.rpartition(".")[2])
            case ast.Call(func, [owner, key, *_]) if last_name(node) in PATCHING_CALLS and everything_in(owner):
                is_plain = dotted(func) == "setattr" and dotted(owner) in imported.keys() - {"__main__"}
                found.add((None if is_plain else key.value) if is_text(key) else everything_in(owner))
    return {name for name in found if name and (name.endswith("*") or name.isidentifier())}


def name_stored_by(user, everything):
    """Returns which name some code may store in a module's dictionary, or None if it only looks."""
    match user:
        case ast.Subscript(_, key, ast.Store()):
            return key.value if is_text(key) else everything
        case ast.Subscript() | ast.Compare() | ast.BinOp() | ast.For() | ast.comprehension() | ast.Dict():
            return None
        case ast.keyword(None) | ast.Attribute(_, "get" | "keys" | "values" | "items" | "copy"):
            return None
        case ast.Call(ast.Name("print" | "dict" | "list" | "sorted" | "eval") | ast.Attribute(_, "format_map")):
            return None
    return everything
