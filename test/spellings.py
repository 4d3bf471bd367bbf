#!/usr/bin/env python3
"""Compares $PROGRAM with Python on the ways to define a mode's values, and to refuse by them.

- A call that's refused is never clean, and a step that's refused is never suggested.
- Where README.md says that the values are worked out, the report is the one for the plain spelling beside them.
"""
import pathlib
import re
import sys
from itertools import product

from harness import Premature, indented, output_of

ENUMS = "class M({}):\n    A = {}\n    B = {}\n    C = {}"

# Each has a plain way to define A, B and C, and other ways that mean the same.
KNOWN = [
    ("A, B, C = 0, 1, 2", ["A, B, C = range(3)", "[A, B, C] = range(0, 3)", "(A, B, C) = list(range(3))"]),
    ("A, B, C = 5, 2, -1", ["A, B, C = range(5, -2, -3)"]),
    ("A = 1\nB = 2\nC = 4", ["A = 1 << 0\nB = 1 << 1\nC = 1 << 2"]),
    (ENUMS.format("enum.IntFlag", 1, 2, 4), [
        ENUMS.format("enum.IntFlag", "1 << 0", "1 << 1", "enum.auto()"), "M = enum.IntFlag('M', 'A B C')",
    ]),
    (ENUMS.format("enum.Flag", 1, 2, 4), [ENUMS.format("enum.Flag", "1 << 0", "1 << 1", "1 << 2")]),
    (ENUMS.format("enum.IntEnum", 0, 1, 2), [
        "class M(enum.IntEnum): A, B, C = range(3)", "M = enum.IntEnum('M', 'A B C', start=0)",
        "M = enum.Enum('M', {'A': 0, 'B': 1, 'C': 2}, type=int)",
    ]),
    (ENUMS.format("enum.Enum", 1, 2, 3), [
        "M = enum.Enum('M', 'A B C')", "M = enum.Enum('M', 'A, B,C', module=__name__)",
        "M = enum.Enum('M', names=['A', 'B', 'C'])", "M = enum.Enum('M', [('A', 1), ('B', 2), ('C', 3)])",
    ]),
    (ENUMS.format("enum.Enum", 1, 2, 2), ["M = enum.Enum('M', (('A', 1), ('B', 2), ('C', 2)))"]),
    (ENUMS.format("enum.StrEnum", "'a'", "'b'", "'c'"), ["M = enum.StrEnum('M', 'A B C')"]),
]
UNKNOWN = [
    "A = object()\nB = object()\nC = object()",
    "A, B, C = 'abc'",
    "A, B, C = b'a', b'b', b'c'",
    "A, B, C, *_ = range(9)",
    "N = 3\nA, B, C = range(N)",
    "def range(size): return 0, 7, 7\nA, B, C = range(3)",
    "A = 0\nB = A + 1\nC = B + 1",
    "A = B = C = 0\nB = 1\nC = 2",
    "A = 0\nif A: B = C = 0\nelse: B, C = 1, 2",
    "class A: pass\nclass B: pass\nclass C: pass",
    "class M: A, B, C = object(), object(), object()",
    ENUMS.format("enum.IntEnum", 1, "A + 1", "B + 1"),
    "M = enum.Enum('M', 'A B C'.split())",
    "M = types.SimpleNamespace(A=0, B=1, C=2)",
]

# Each refuses A and accepts B. The first of a group is the plain way to write the others.
GUARDS = [
    ["self.mode != {B}"],
    ["{A} == self.mode"],
    ["self.mode is not {B}"],
    ["self.mode not in ({B}, {C})", "self.mode not in frozenset({{{B}, {C}}})", "self.mode not in set([{B}, {C}])"],
    ["self.mode not in self.FIT"],
    ["self._differs({B})"],
    ["self._differs()"],
    ["(was := self.mode) != {B} and was != {C}"],
]
UNKNOWN_GROUPS = ["({B},) + ({C},)", "{{{B}: 1, {C}: 2}}", "[{B}]; FIT.append({C})"]

DISH = """\
FIT = {fit}
def __init__(self): self.mode, self.cal = {A}, None
def _differs(self, wanted={own_B}): return self.mode != wanted
def unstow(self): self.mode = {B}
def load(self):
    if {guard}: raise Premature
    self.cal = 1
def track(self): self.cal.real"""

CALLS = ["d.load()", "d.unstow(); d.load()", "d.track()"]


def report_on(definition, guard, place, fit="({own_B}, {own_C})"):
    """Returns what's said of each of the CALLS, having compared that with Python."""
    names = {name: f"M.{name}" if re.search(r"\bM\b", definition) else name for name in "ABC"}
    prefixes = {"module": ("", ""), "class": ("self.", ""), "other file": ("states.", "states.")}[place]
    words = {name: prefixes[0] + text for name, text in names.items()}
    words |= {f"own_{name}": prefixes[1] + text for name, text in names.items()}
    body = DISH.format(fit=fit.format(**words), guard=guard.format(**words), **words).splitlines()
    lines = definition.splitlines()
    before, inside = {"module": (lines, []), "class": ([], lines), "other file": (["import states"], [])}[place]
    files = {
        "states.py": ["import enum, types", *lines],
        "dish.py": ["import enum, types", *before, "class Dish:", *indented(inside + body)],
        "script.py": [*(f"d = Dish(); {calls}" for calls in CALLS), "from dish import Dish"],
    }
    for path, text in files.items():
        pathlib.Path(path).write_text("\n".join(text) + "\n")
    report = output_of("check", *["-c", "states.py"] * (place == "other file"), "-c", "dish.py", "script.py")

    listing = "\n".join([*files["dish.py"], report])
    sys.modules.pop("states", None)
    module = {"Premature": Premature, "__name__": "dish"}
    exec("\n".join(files["dish.py"]), module)
    for line, calls in enumerate(CALLS, 1):
        assert f"script.py:{line}:" in report or not fails(module, calls), listing
        if steps := re.search(rf"script.py:{line}: .*\n(?:    .*\n)*?    call first: (.*)", report):
            *earlier, last = calls.split("; ")
            advised = [*earlier, *(f"d.{step}" for step in steps[1].split(" -> ")), last]
            assert not fails(module, "; ".join(advised)), listing
    return report


def fails(module, calls):
    try:
        exec(calls, {"d": module["Dish"]()})
    except (Premature, AttributeError):
        return True
    return False


sys.path.insert(0, ".")
sys.dont_write_bytecode = True
PLACES = ["module", "class", "other file"]
for turn, ((plain, others), guards) in enumerate(product(KNOWN, GUARDS)):
    place = PLACES[turn % 3]
    expected = report_on(plain, guards[0], place)
    assert "not checked" not in expected and "script.py:2" not in expected, f"{plain}\n{guards[0]}\n{expected}"
    for definition, guard in product(others, guards):
        assert (report := report_on(definition, guard, place)) == expected, f"{definition}\n{guard}\n{report}"
for turn, (definition, guards) in enumerate(product(UNKNOWN, GUARDS)):
    report_on(definition, guards[-1], PLACES[turn % 3])
for group in UNKNOWN_GROUPS:
    report_on("A, B, C = 0, 1, 2", "self.mode not in self.FIT", "module", group)
