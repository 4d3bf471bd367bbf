"""Finds the variables of a method that are just other names for its attributes."""
import ast

from .nodes import dotted

PAUSES_OR_SCOPES = (ast.Yield, ast.YieldFrom, ast.Await, ast.Lambda, ast.FunctionDef, ast.Global, ast.Nonlocal)
TESTS = (ast.If, ast.While, ast.Assert, ast.IfExp, ast.BoolOp, ast.UnaryOp)


def replace_aliases(function, properties):
    """Writes each alias in a method as its attribute, so that a test of one counts for the other.

    Returns the nodes that it has put in.
    """
    replacer = AliasReplacer(aliases_in(function, properties))
    if replacer.names:
        replacer.visit(function)
    return replacer.made


def aliases_in(function, properties):
    """Finds each variable that's just another name for an attribute, as after `table = self.table`.

    That's so if nothing else binds the variable, and the method only uses `self` to read attributes
    or to assign other ones. A flag isn't, since asking a property again may give another answer.
    """
    nodes = list(ast.walk(function))
    members = [node for node in nodes if isinstance(node, ast.Attribute) and dotted(node.value) == "self"]
    if len(members) != sum(isinstance(node, ast.Name) and node.id in ("self", "super") for node in nodes):
        return {}
    calls_method = any(isinstance(node, ast.Call) and node.func in members for node in nodes)
    if calls_method or any(isinstance(node, PAUSES_OR_SCOPES) for node in nodes[1:]):
        return {}

    bound = [node.id for node in nodes if isinstance(node, ast.Name) and not isinstance(node.ctx, ast.Load)]
    bound += [node.arg for node in nodes if isinstance(node, ast.arg)]
    assigned = {member.attr for member in members if not isinstance(member.ctx, ast.Load)}
    return {
        node.targets[0].id: node.value for node in function.body
        if isinstance(node, ast.Assign) and node.value in members and node.value.attr not in assigned
        and len(node.targets) == 1 and bound.count(name := dotted(node.targets[0])) == 1
        and not is_flag(name, nodes, node.value.attr in properties)
    }


def is_flag(name, nodes, is_from_property):
    """Whether a variable may keep a property's answer, and is never looked into or called."""
    users = [node for node in nodes if any(dotted(part) == name for part in ast.iter_child_nodes(node))]
    if any(looks_into(node, name) for node in users):
        return False
    # An inherited property may be in another file, so a test of the variable is enough.
    return is_from_property or any(isinstance(node, TESTS) for node in users)


def looks_into(node, name):
    match node:
        case ast.Compare(_, _, [ast.Constant(bool())]):
            return False
        case ast.Call(func):
            return dotted(func) in (name, "len")
    return isinstance(node, ast.Attribute | ast.Subscript | ast.Compare)


class AliasReplacer(ast.NodeTransformer):
    def __init__(self, names):
        self.names, self.made = names, set()

    def visit_Name(self, node):
        if member := self.names.get(node.id):
            node = ast.copy_location(ast.Attribute(member.value, member.attr, node.ctx), node)
            self.made.add(node)
        return node

    def visit_Assign(self, node):
        if node.value in self.names.values():  # The attribute has to exist here, as if it were shown.
            return ast.copy_location(ast.Expr(ast.copy_location(ast.FormattedValue(node.value, -1, None), node)), node)
        return self.generic_visit(node)
