"""The part of Reader that translates classes."""
import ast
import collections

from stet import Class, Kind, Level, Parameter

from .aliases import replace_aliases
from .constants import literal_level, numbered, single_assignments, written
from .estimates import worst
from .functions import KINDS
from .nodes import bindings_in, dotted, last_name, names_bound_by, names_given_values, names_in, paired, placed_at

KNOWN_CLASS_DECORATORS = {"dataclass", "final", "runtime_checkable", "total_ordering", "unique"}


class ClassReader:
    def class_definition(self, node, is_inner=False):
        bases = [ast.unparse(base.value if isinstance(base, ast.Subscript) else base) for base in node.bases]
        is_dataclass = any(last_name(decorator) == "dataclass" for decorator in node.decorator_list)
        made = Class(
            node.name, node.lineno, is_inner, bases, methods={}, setters={}, deleters={},
            fields=[] if is_dataclass else None, factories=[], defaults={}, borrowed={}, names={}, inner={},
            stores={}, reassigned=[], counters=set(), given_false=set(), shapes=[],
            makers=makers_of(node), conditional=set(),
        )
        outer, self.owner = self.owner, len(self.classes)
        self.classes.append(made)
        made.counters.update(map(self.mangled, counters_in(node)))
        outer_names = self.class_name, self.class_scope
        self.class_name = f"{self.class_name}.{node.name}" if is_inner else node.name
        self.class_scope = {name: f"{self.class_name}.{name}" for name in bindings_in(node.body)}
        for name, value in numbered(single_assignments(node.body), bases).items():
            if given := self.written(value, hidden=name):
                made.names[self.mangled(name)] = given
        self.class_body(made, node.body, self.estimator.levels_after(node.body, {}, self.constants, Level.missing))
        self.owner, (self.class_name, self.class_scope) = outer, outer_names

    def written(self, node, hidden=None):
        """A class's body can't see the name that it's assigning. What a function's variables mean isn't known."""
        if node is None:
            return None
        own = {name: self.class_scope[name] for name in names_in([node]) - {hidden} if name in self.class_scope}
        return written(node, collections.ChainMap(own, dict.fromkeys(self.scope.outer_variables)))

    def class_body(self, made, body, levels):
        for node in body:
            match node:
                case ast.FunctionDef(name) | ast.AsyncFunctionDef(name):
                    decorators = [last_name(decorator) for decorator in node.decorator_list]
                    kind = next((KINDS[word] for word in decorators if word in KINDS), Kind.method)
                    self.aliases |= replace_aliases(node, self.properties)
                    tables = {"setter": made.setters, "deleter": made.deleters}
                    table = next((tables[word] for word in decorators if word in tables), made.methods)
                    table[self.mangled(name)] = self.function(name, node, node.body, kind)
                case ast.AnnAssign(ast.Name(name), kind, value) if (
                    made.fields is not None and last_name(kind) not in ("ClassVar", "KW_ONLY")
                ):
                    self.field(made, name, value)
                case ast.Assign([ast.Name(alias)], ast.Name(name)) if name in made.methods:
                    made.methods[alias] = made.methods[name]
                case ast.Assign([ast.Name(name)], value) if kind := kind_of_method(value, self.scope.inner):
                    made.methods[self.mangled(name)] = self.function(name, *method_that_calls(value), kind)
                case ast.Assign(value=value) | ast.AnnAssign(value=value) if value:
                    for target in getattr(node, "targets", None) or [node.target]:
                        if "." in dotted(value):
                            made.borrowed[self.mangled(dotted(target))] = dotted(value)
                        for name in sorted(names_given_values(target)):
                            made.defaults[self.mangled(name)] = levels.get(name, Level.missing)
                            self.note_shapes(name, value)
                case ast.ClassDef(name):
                    made.defaults[name], made.inner[name] = Level.filled, len(self.classes)
                    self.class_definition(node, is_inner=True)
                case ast.If() | ast.Try():
                    handled = [part for handler in getattr(node, "handlers", []) for part in handler.body]
                    branches = handled + node.body + node.orelse + getattr(node, "finalbody", [])
                    made.conditional.update(self.mangled(name) for part in branches for name in names_bound_by(part))
                    self.class_body(made, branches, levels)

    def field(self, made, name, value):
        options = {"default": value}
        if isinstance(value, ast.Call) and last_name(value) == "field":
            options = {keyword.arg: keyword.value for keyword in value.keywords}
        factory = options.get("default_factory")
        made.factories.extend(filter(None, map(dotted, ast.walk(factory))) if factory else [])
        default = ast.Call(factory, [], []) if factory else options.get("default")
        level = default and self.estimator.lowest_level(default, self.constants)
        given = self.written(default, hidden=name)
        self.note_shapes(name, default)
        self.note_store(name, Level.filled if level in (None, Level.null) else level)
        if literal_level(options.get("init")) != Level.off:
            is_keyword_only = literal_level(options.get("kw_only")) == Level.filled
            made.fields.append(Parameter(name, level, given, is_keyword_only, None))
        elif level:
            made.defaults[name] = level
            made.names.update({name: given} if given else {})

    def mangled(self, name):
        """Python gives each class its own copy of a name that starts with two underscores."""
        is_private = self.owner is not None and name.startswith("__") and not name.endswith("__")
        return f"_{self.classes[self.owner].name.lstrip('_')}{name}" if is_private else name

    def note_store(self, attribute, level):
        if self.owner is not None:
            stores = self.classes[self.owner].stores
            stores[attribute] = worst(level, stores.get(attribute, Level.filled))

    def note_shapes(self, attribute, value):
        if self.owner is not None:
            shapes = self.estimator.shapes_of(value, collections.ChainMap(self.scope.defaults, self.constants))
            self.classes[self.owner].shapes.extend((self.mangled(attribute), shape) for shape in shapes)


def kind_of_method(value, functions):
    """Returns the kind of method that a class's body makes by assigning this value, or None if it makes none."""
    match value:
        case ast.Lambda() | ast.Call(ast.Name("partialmethod") | ast.Attribute(_, "partialmethod")):
            return Kind.method
        case ast.Name(name) if name in functions:
            return Kind.method
        case ast.Call(ast.Name("property")):
            return Kind.property
    return None


def method_that_calls(value):
    """Returns the heading and the body of a method that passes its arguments on to a value."""
    method = ast.parse("def method(self, *rest): return value(self, *rest)").body[0]
    placed_at(value, method)
    method.body[0].value.func = value
    return method, method.body


def makers_of(definition):
    """Returns the decorators and the metaclass that may make a class differ from what's written."""
    decorators = [part for part in definition.decorator_list if last_name(part) not in KNOWN_CLASS_DECORATORS]
    metaclasses = [part.value for part in definition.keywords if part.arg == "metaclass"]
    return [f"@{ast.unparse(part)}" for part in decorators] \
        + [f"the metaclass {ast.unparse(part)}" for part in metaclasses if last_name(part) != "ABCMeta"]


def counters_in(definition):
    """Returns the attributes that a class works out from their old value, as by `+=`, even by way of a variable."""
    found, sums, stores = set(), collections.defaultdict(set), []
    for node in ast.walk(definition):
        match node:
            case ast.AugAssign(ast.Attribute(_, name)):
                found.add(name)
            case ast.Assign([target], value):
                for place, given in paired(target, value):
                    summed = {
                        part.attr for whole in ast.walk(given) if isinstance(whole, ast.BinOp)
                        for part in (whole.left, whole.right) if isinstance(part, ast.Attribute)
                    }
                    if isinstance(place, ast.Name):
                        sums[place.id] |= summed
                    elif isinstance(place, ast.Attribute):
                        stores.append((place.attr, summed, dotted(given)))
    return found | {name for name, summed, variable in stores if name in summed | sums[variable]}
