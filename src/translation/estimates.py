"""Works out the worst level that a value plainly has, from how it's written."""
import ast
import collections

from stet import Expression, Level, Shape

from .constants import literal_level, shape_of
from .nodes import arms_of, names_bound_by, names_given_values, paired


def worst(*levels):
    return min(levels, key=list(Level).index)


class Estimator:
    """Finds what a file's values plainly are, without following any function."""

    def __init__(self, lookups):
        self.lookups = lookups

    def lowest_level(self, node, names):
        """Returns the worst level that a value outside any function plainly has, given the levels of some names."""
        match node:
            case ast.Name(name):
                return names.get(name, Level.filled)
            case ast.IfExp(_, first, second):
                return worst(self.lowest_level(first, names), self.lowest_level(second, names))
            case ast.BoolOp(ast.And(), values):
                return worst(*(self.lowest_level(value, names) for value in values))
            case ast.BoolOp(ast.Or(), [*_, value]) | ast.Call(ast.Lambda(_, value), [], []):
                return self.lowest_level(value, names)
            case ast.Call(_, args, keywords) if (index := self.lookups.fallback_of(node)) is not None:
                arguments = [*args, *(keyword.value for keyword in keywords), ast.Constant(None)]
                return self.lowest_level(arguments[index], names)
        return literal_level(node) or Level.filled

    def shapes_of(self, node, names):
        """Returns the shapes that a value may plainly have, given the levels of some names."""
        match node:
            case ast.IfExp(_, first, second):
                return self.shapes_of(first, names) + self.shapes_of(second, names)
            case ast.BoolOp(ast.Or(), [*_, last]):
                return self.shapes_of(last, names)
        if self.lowest_level(node, names) in (Level.null, Level.off):
            return [Shape.nothing]
        return [shape] if (shape := shape_of(node)) else []

    def levels_assigned(self, target, value, names):
        return {
            name: self.lowest_level(given, names) if isinstance(place, ast.Name) else Level.filled
            for place, given in paired(target, value) for name in names_given_values(place)
        }

    def levels_after(self, body, before, outer, unassigned):
        """Returns the worst level that the body of a class or a file may leave each of its names at.

        `outer` has the levels of the names around it. A name is at `unassigned` on a path that doesn't assign it.
        """
        def after(block, start):
            raises = block and isinstance(block[-1], ast.Raise)
            return None if raises else self.levels_after(block, start, outer, unassigned)

        def either(*outcomes):
            outcomes = [outcome for outcome in outcomes if outcome is not None]
            names = {name for outcome in outcomes for name in outcome}
            return {name: worst(*(outcome.get(name, unassigned) for outcome in outcomes)) for name in names}

        levels = dict(before)
        for node in body:
            match node:
                case ast.Assign(value=value) | ast.AnnAssign(value=value) if value:
                    for target in getattr(node, "targets", None) or [node.target]:
                        levels.update(self.levels_assigned(target, value, collections.ChainMap(levels, outer)))
                case ast.If():
                    arms, otherwise = arms_of(node)
                    levels = either(*(after(arm.body, levels) for arm in arms), after(otherwise, levels))
                case ast.For() | ast.While():
                    levels = either(levels, after(node.body, levels), after(node.orelse, levels))
                case ast.Try(tried, handlers, otherwise, cleanup):
                    finished = after(tried + otherwise, levels)
                    caught = [after(handler.body, either(levels, finished)) for handler in handlers]
                    levels = self.levels_after(cleanup, either(finished, *caught), outer, unassigned)
                case _:
                    levels.update(dict.fromkeys(names_bound_by(node), Level.filled))
        return levels

    def unusable_globals(self, tree, shared):
        """Returns the globals that the top level may leave as None or False, apart from the `shared` ones."""
        levels = self.levels_after(tree.body, {}, {}, Level.filled)
        names = sorted(levels.keys() - shared)
        return {name: levels[name] for name in names if levels[name] in (Level.null, Level.off)}


def lowest_value(expression):
    """Returns the worst level apart from None that an expression plainly has."""
    match expression:
        case Expression.literal(level) if level != Level.null:
            return level
        case Expression.computed(operation) if operation.lowest != Level.null:
            return operation.lowest
        case Expression.negation() | Expression.reaches() | Expression.compared() | Expression.ordered():
            return Level.off
        case Expression.all_of([Expression.reaches() | Expression.implies(_, Level.null | Level.off), *_]):
            return Level.off
        case Expression.invoke(call) if call.fallback not in (None, len(call.arguments)):
            return lowest_value(call.arguments[call.fallback].value)
        case Expression.choice(_, first, second):
            return worst(lowest_value(first), lowest_value(second))
        case Expression.all_of([*_, last]) | Expression.any_of([*_, last]):
            return lowest_value(last)
    return Level.filled
