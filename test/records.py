#!/usr/bin/env python3
"""Compares $PROGRAM with Python on scripts that lose track of an object, to code that calls its methods in any order.

If some order fails, the script mustn't be called clean. If none does, it has to be.
"""
from itertools import product

from harness import indented
from lost import CALLBACK_LEAKS, LEAKS, WRAPPERS, LosingWriter
from whole_runs import Case, main

VENDOR = LosingWriter.library + """
import dataclasses, types
class Flaky(Exception): pass
def tamper(value):
    if type(value).__module__ == "dish":
        for _ in range(2):
            names = [name for name in ("change", "_change", "use") if hasattr(value, name)]
            if name := next((name for name in names if coin()), None): getattr(value, name)()
        if hasattr(value, "part"): tamper(value.part)
    elif isinstance(value, list | tuple | set | dict | types.GeneratorType):
        for item in value.values() if isinstance(value, dict) else value: tamper(item)
def wipe(value): value.name = None
"""

HEADING = """
import collections, dataclasses, enum, typing
from vendor import wipe
class Dish:
    def __init__(self, name=None): self.name = name
    def change(self): self.name = "ku"
    def use(self): self.name.upper()
"""

USE = "def use(self): self.name.upper()"
INIT = "def __init__(self, name): self.name = name; self.queue = [1]"
DATA = "@dataclasses.dataclass\nclass Sat"

# How a class Sat starts, what it has beside `use`, and how one is made
RECORD, LACKING = (DATA, "name: str", "Sat('a')"), (DATA, "name: str", "Sat(None)")
KINDS = [
    RECORD,
    LACKING,
    (DATA, "name: str = None", "Sat('a')"),
    (DATA, "name: str = None", "Sat()"),
    (DATA, "name: str = None", "Sat('a' if coin() else None)"),
    (DATA, "name: str\ndef __post_init__(self): self.note = None", "Sat('a')"),
    (DATA, "name: str\ndef __post_init__(self): self.key = 1\ndef change(self): return Sat('b')", "Sat('a')"),
    (DATA, "name: str\n@classmethod\ndef parse(cls): return cls('a')\ndef change(self): self.name = 'b'",
     "Sat.parse()"),
    (DATA, "name: str\npart: object", "Sat('a', Dish())"),
    (DATA, "name: str\npart: object", "Sat('a', Sat('b', 1))"),
    (DATA, "name: str\npart: object = dataclasses.field(default_factory=Dish)", "Sat('a')"),
    (DATA, "name: str\npart: object = dataclasses.field(default_factory=list)", "Sat('a')"),
    ("class Sat(typing.NamedTuple)", "name: str", "Sat('a')"),
    ("class Sat(typing.NamedTuple)", "name: str = None", "Sat('a')"),
    ("class Sat(typing.NamedTuple)", "name: str\npart: object", "Sat('a', Dish())"),
    ("class Sat(collections.namedtuple('Sat', 'name'))", "pass", "Sat('a')"),
    *((f"class Sat({bases})", "A = 1", "Sat(1)") for bases in ["enum.Enum", "enum.IntEnum", "enum.Flag"]),
    ("class Sat(str, enum.Enum)", "A = 'a'", "Sat('a')"),
    ("class Sat", "name = 'a'", "Sat()"),
    ("class Sat", "def change(self): self.name = 'a'", "Sat()"),
    ("class Sat(Dish)", "pass", "Sat('a')"),
    ("class Sat(Dish)", "pass", "Sat()"),
    *(("class Sat", f"{INIT}\n{method}", "Sat('a')") for method in [
        "def change(self): self.name = 'b'",
        "def change(self): self.name = None",
        "def change(self): self.name = False",
        "def change(self): del self.name",
        "def change(self, name=None): self.name = name",
        "def change(self, name=None): self.name = name or self.name",
        "def _change(self): self.name = None",
        "def change(self): wipe(self)",
        "def change(self): self.queue.clear()",
        "def change(self):\n    if not self.queue: raise Premature\n    self.queue.clear()",
        "def change(self): self.part = Dish()",
        "def change(self): self.part = Dish('ku')",
        "def change(self): self.part = Dish(None)",
    ]),
    ("class Sat", INIT, "Sat('a'); sat.name = None"),
    ("class Sat", INIT, "Sat('a'); sat.name = None; sat.name = 'b'"),
]
LOSSES = [form.format("sat") for form in LEAKS + CALLBACK_LEAKS]
LOSSES += [f"tamper({form.format('sat')})" for form in WRAPPERS]


def case(kind, loss):
    heading, body, made = kind
    is_cleared_for_a_while = "= None;" in made  # The command can't know that a callback won't run then.
    return Case({
        "vendor.py": VENDOR,
        "dish.py": "\n".join([HEADING, f"{heading}:", *indented([*body.splitlines(), USE])]),
        "script.py": f"from vendor import *\nfrom dish import *\nsat = {made}\n{loss}",
    }, may_be_listed=True, may_be_cautious=is_cleared_for_a_while and "lambda" in loss)


pairs = [*product(KINDS, ["tamper(sat)", "run_now(lambda: tamper(sat))"]), *product([RECORD, LACKING], LOSSES)]
main(case(*pair) for pair in pairs)
