"""Translates one file's ast to the Module of syntax.stet."""
import ast
import itertools

from stet import Kind, Module

from .classes import ClassReader
from .comparisons import ComparisonReader
from .constants import single_assignments, written_names
from .estimates import Estimator
from .expressions import ExpressionReader
from .functions import FunctionReader, KINDS, Scope
from .nodes import last_name
from .patches import patched_names
from .statements import StatementReader


class Reader(ClassReader, FunctionReader, StatementReader, ExpressionReader, ComparisonReader):
    """Each base reads one kind of code. They call each other, and share the state that's made here."""

    def __init__(self, lookups):
        # What's known of the whole file before its statements are read
        self.lookups, self.estimator = lookups, Estimator(lookups)
        self.constants, self.properties = {}, set()

        # Where the reading has got to
        self.scope, self.numbers = Scope(), itertools.count()
        self.owner = None  # The class that's being read, by its place among the module's
        self.class_name, self.class_scope = "", {}  # Its full name, and those of its names
        self.aliases = set()  # The nodes that stand in for aliases, in the methods that have been reached

        # The parts of the Module that are gathered on the way
        self.functions, self.classes, self.imports, self.assigned = [], [], [], {}
        self.set_on_others, self.set_on_classes, self.resized, self.enclosing_locals = set(), set(), set(), set()

    def module(self, tree):
        patched = patched_names(tree)
        shared = {name for node in ast.walk(tree) if isinstance(node, ast.Global) for name in node.names}
        self.constants = self.estimator.unusable_globals(tree, shared)
        self.properties = {
            node.name for node in ast.walk(tree) if isinstance(node, ast.FunctionDef)
            and any(KINDS.get(last_name(decorator)) == Kind.property for decorator in node.decorator_list)
        }
        self.function("the script", ast.Lambda(lineno=1, args=None), tree.body)
        values = {name: value for name, value in single_assignments(tree.body).items() if name not in shared}
        return Module(
            functions=self.functions,
            classes=self.classes,
            imports=self.imports,
            assigned=self.assigned,
            constants=self.constants,
            names=written_names(values, {}),
            shared=shared,
            set_on_others=self.set_on_others,
            set_on_classes=self.set_on_classes,
            resized=self.resized,
            enclosing_locals=self.enclosing_locals,
            patched=patched,
        )
