#!/usr/bin/env python3
"""Compares $PROGRAM with Python on methods that test an attribute, and then refuse by a test of an argument.

- A call has to be reported just if it's refused in some run.
- Each suggestion, and each order in the guide, has to work when it's run.
"""
import pathlib
import random
import re
from itertools import product

from against_python import Machine, Premature, indented, output_of

# What `a` has when it's unfit and when it's fit, and a test for the former
STATES = [
    ("None", "1", "self.a is None"),
    ("False", "True", "not self.a"),
    ("True", "False", "self.a"),
    ("1", "None", "self.a is not None"),
    ("'stowed'", "'idle'", "self.a != 'idle'"),
    ("0", "1", "self.a in (0, 2)"),
]

# A parameter, a test by which it's refused, and what calls pass. `coin()` and `name()` give unknown values.
SWITCH = ["", "True", "False", "x=True", "x=1", "None", "YES", "coin()", "x=not coin()", "True if coin() else False"]
PATH = ["", "'cal.json'", "None", "name()", "x=PATH", "name() if coin() else None"]
ANGLE = ["120", "10", "90", "-0.5", "x=HIGH", "10 + 100 * coin()"]
ARGUMENTS = [
    ("x=False", "not x", SWITCH),
    ("x=True", "not x", SWITCH),
    ("x=False", "x", SWITCH),
    ("x=False", "x is not True", SWITCH),
    ("x=False, *, y=False", "not (x or y)", [*SWITCH, "y=True"]),
    ("x=False, y=True", "not x and y", [*SWITCH, "y=False", "False, coin()"]),
    ("x=False", "not (x or NO)", SWITCH),
    ("x", "not x", SWITCH[1:]),
    ("x=None", "x is None", PATH),
    ("x", "x is None", PATH[1:]),
    ("x=None", "not x", ["", "'cal.json'", "''", "('ku', 'ka')", "[]", "name() * coin()"]),
    ("x='fast'", "x != 'slow'", ["", "'slow'", "'fast'", "['slow', 'fast'][coin()]"]),
    ("x='fast'", "x not in ('slow', PATH)", ["", "'slow'", "'cal.json'", "'other'"]),
    ("x", "x > 90", ANGLE),
    ("x", "not 0 <= x < HIGH", ANGLE),
]

# What these give isn't worked out, so the command only has to report the calls that are refused.
WORKED_FROM_ARGUMENTS = [
    ("x", "abs(x) > 90", ANGLE),
    ("x", "len(x) == 0", ["''", "'ku'"]),
    ("x", "not x['force']", ["{'force': False}"]),
    ("x", "not x.real", ["0"]),
    ("x", "x.lower() != 'slow'", ["'FAST'"]),
    ("x=UNSET", "x is UNSET", ["UNSET", "", "1"]),
    ("x", "x > LIMIT", ANGLE),
    ("x", "x not in TABLE", ["'ka'", "'ku'"]),
    ("x=False", "not x and LIMIT", ["False"]),
    ("x, y=1", "x == y", ["1", "1 + coin()"]),
]

FORMS = [
    "if {unfit}:\n    if {refused}: raise Premature",
    "if {unfit}:\n    if {refused}: raise Premature\n    name()",
    "if {unfit}:\n    if coin(): name()\n    assert not ({refused})",
    "if not ({unfit}): name()\nelif not ({refused}): name()\nelse: raise Premature",
    "if {unfit}:\n    if not ({refused}): return\n    raise Premature",
    "if {unfit} or coin() and False:\n    if {refused}: raise Premature",
    "if self._is_unfit():\n    if {refused}: raise Premature",
    "bad = {unfit}\nif bad:\n    if {refused}: raise Premature",
    "ok = not ({refused})\nif {unfit}:\n    if not ok: raise Premature",
    "if {unfit}: self._require(not ({refused}))",
    "def check(x):\n    if {unfit}:\n        if {refused}: raise Premature\ncheck(x)",
    "if {unfit}:\n    if {refused}: raise Premature\n    x = name()",
    "if {unfit}:\n    if {refused}: raise Premature\nif z > 90: raise ValueError",
    "while {unfit}:\n    if {refused}: raise Premature\n    break",
    "for _ in (1, 2):\n    if {unfit}:\n        if {refused}: raise Premature",
]
FETCHING = "if {unfit}:\n    if {refused}: raise Premature\n    self.a = {fit}"

# Only a value that's sure to be refused counts where the second test isn't under the first.
AFTER_RETURN = "if not ({unfit}): return\nif {refused}: raise Premature"

# Nothing that's passed to these makes them refuse.
HARMLESS = [
    "if {unfit}:\n    if not name(): raise Premature\n    self.a = {fit}",
    "if {unfit}:\n    x = name()\n    if not x: raise Premature\n    self.a = {fit}",
    "if {unfit}: self._require(name())",
    "if {unfit}:\n    if not str(x).strip(): raise Premature\n    self.a = {fit}",
    "if {unfit}:\n    if x.__class__.__name__ == 'set': raise Premature\n    self.a = {fit}",
    "if {unfit}:\n    if x and not isinstance(x, str | int): raise Premature",
    "if {unfit}: name()\nif z > 90: raise ValueError",
    "if not ({unfit}): return\nif z > 90: raise ValueError",
    "while {unfit}:\n    if z > 90: raise ValueError\n    z += 1\n    self.a = {fit}",
]

HEADING = "YES, NO, PATH, HIGH = True, False, 'cal.json', 100\nUNSET, LIMIT, TABLE = object(), int('90'), {'ku': 1}"
CLASS = """\
def __init__(self): self.a, self.done = {unfit_value}, None
def spoil(self): self.a = {unfit_value}
def prepare(self): self.a = {fit}
def use(self): self.done.real
def _is_unfit(self): return {unfit}
def _require(self, ok):
    if not ok: raise Premature
def go(self, {parameters}, z=0):
    self.done = 1"""


def samples():
    """Yields a class's body, what to pass to its `go`, and whether a safe call of that has to be clean."""
    draw = random.Random(1)
    forms = [*product([*FORMS, FETCHING, AFTER_RETURN], ARGUMENTS), *product(FORMS, WORKED_FROM_ARGUMENTS)]
    for form, argument in [*forms, *product(HARMLESS, [ARGUMENTS[8]] * 3)]:
        parameters, refused, passed = argument
        if form == AFTER_RETURN and "=False" not in parameters:
            passed = [value for value in passed if "coin" not in value]
        for unfit_value, fit, unfit in draw.sample(STATES, 2):
            if form == AFTER_RETURN and unfit in ("self.a", "self.a is not None") and "=False" not in parameters:
                continue  # NOTES.md says why this isn't an interlock.
            words = {"unfit_value": unfit_value, "fit": fit, "unfit": unfit, "refused": refused}
            lines = CLASS.format(parameters=parameters, **words).splitlines()
            lines += indented(form.format(**words).split("\n"))
            extra = ", z=int(coin())" if "z > 90" in form else ""
            yield lines, [(value + extra).lstrip(", ") for value in passed], argument in ARGUMENTS


def is_refused(machine, code):
    failures = []

    def run():
        try:
            exec(code, dict(machine.names))
        except (Premature, AssertionError, AttributeError) as error:
            failures.append(error)

    assert machine.each_run(run)
    return bool(failures)


def as_code(calls, sample):
    """A suggestion that names a parameter stands for any ordinary value of the right type."""
    _, passed, is_exact = sample
    calls = calls if is_exact else calls.replace("(x", f"({passed[0].partition(', z=')[0]}")
    return re.sub(r"\.\.\.|(?<=[( ])[xyz](?=[,)])", "1", calls)


def compare(batch, counts):
    classes, script = [HEADING], []
    for number, sample in enumerate(batch):
        lines, passed, is_exact = sample
        classes += [f"class C{number}:", *indented(lines)]
        for start, value in product(["spoil", "prepare"], passed):
            script.append((f"d = C{number}(); d.{start}()", f"go({value})", is_exact or start == "prepare", sample))
        script.append((f"d = C{number}()", "use()", True, sample))
    pathlib.Path("dish.py").write_text("\n".join(classes))
    pathlib.Path("script.py").write_text("\n".join([*(f"{a}; d.{b}" for a, b, *_ in script), "from dish import *"]))

    machine = Machine("def name(): return 'ku'", "\n".join(classes))
    report = output_of("check", "-c", "dish.py", "script.py")
    reported = dict(re.findall(r"^script.py:(\d+): C\d+.\w+ is premature\n((?:    .*\n)*)", report, re.M))
    assert ": not checked: " not in report, report
    for line, (start, call, is_exact, sample) in enumerate(script, 1):
        details, fails = reported.get(str(line)), is_refused(machine, f"{start}; d.{call}")
        listing = "\n".join([*sample[0], f"{start}; d.{call}", details or "is called clean"])
        assert details if fails else not (details and is_exact), listing
        counts["refused" if fails else "accepted"] += 1
        if details:
            steps = re.search(r"call first: (.*)", details)
            assert steps, listing
            code = "; d.".join([start, *as_code(steps[1], sample).split(" -> "), call])
            assert not is_refused(machine, code), f"{listing}fails"

    for name, page in re.findall(r"^class (\w+) .*\n((?:(?!class ).*\n)*)", output_of("guide", "dish.py"), re.M):
        for call, order in re.findall(r"^  (\w+\(.*\))\n    order: +(can be called first|.*->.*)", page, re.M):
            sample = batch[int(name[1:])]
            code = "; d.".join([f"d = {name}()", *as_code(order if "->" in order else call, sample).split(" -> ")])
            assert not is_refused(machine, code), "\n".join([*sample[0], code, "fails"])
            counts["orders run"] += 1


counts, drawn = dict.fromkeys(["refused", "accepted", "orders run"], 0), list(samples())
for first in range(0, len(drawn), 20):
    compare(drawn[first:first + 20], counts)
print(counts)
assert min(counts.values()) >= 100, "too little was tried"
