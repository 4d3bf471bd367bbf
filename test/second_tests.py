#!/usr/bin/env python3
"""Compares $PROGRAM with Python on methods that test an attribute, and then refuse by a test of an argument.

- A call has to be reported just if Python refuses it with some value that counts. README.md says which those are.
- Each suggestion, and each order in the guide, has to work with those values, and prepare for no others.
"""
import ast
import inspect
import pathlib
import random
import re
from itertools import product

from harness import Machine, Premature, indented, output_of

# What `a` has when it's unfit and when it's fit, and a test for the former
STATES = [
    ("None", "1", "self.a is None"),
    ("False", "True", "not self.a"),
    ("True", "False", "self.a"),
    ("1", "None", "self.a is not None"),
    ("'stowed'", "'idle'", "self.a != 'idle'"),
    ("0", "1", "self.a in (0, 2)"),
]

# The arguments whose values aren't known. The last four are how a suggestion or the guide writes one.
UNKNOWN = ["coin()", "name()", "name() * coin()", "10 + 100 * coin()", "['slow', 'fast'][coin()]", "...", "x", "y", "z"]
ORDINARY = ["1", "0", "None", "True", "120", "'slow'"]  # One of these passes each test.


def required(passed):
    """Leaves out the call that passes nothing, for a parameter that has no default."""
    return [value for value in passed if value]


# A parameter, a test by which it's refused, and what calls pass
SWITCH = ["", "True", "False", "x=True", "x=1", "None", "YES", "coin()", "x=not coin()", "True if coin() else False"]
PATH = ["", "'cal.json'", "None", "name()", "x=PATH", "name() if coin() else None", "TABLE.get('ka')"]
ANGLE = ["120", "10", "90", "-0.5", "x=HIGH", "10 + 100 * coin()", "10 if coin() else 120"]
BOTH = ["120", "10", "120, True", "120, coin()", "10, coin()", "coin()", "coin(), coin()",
        "10 if coin() else 120, coin()"]
OPTIONAL_PATH = ("x=None", "x is None", PATH)
ARGUMENTS = [
    ("x=False", "not x", SWITCH),
    ("x=True", "not x", SWITCH),
    ("x=False", "x", SWITCH),
    ("x=False", "x is not True", SWITCH),
    ("x=False, *, y=False", "not (x or y)", [*SWITCH, "y=True"]),
    ("x=False, y=True", "not x and y", [*SWITCH, "y=False", "False, coin()"]),
    ("x=False", "not (x or NO)", SWITCH),
    ("x", "not x", required(SWITCH)),
    OPTIONAL_PATH,
    ("x", "x is None", required(PATH)),
    ("x=None", "not x", ["", "'cal.json'", "''", "('ku', 'ka')", "[]", "name() * coin()"]),
    ("x='fast'", "x != 'slow'", ["", "'slow'", "'fast'", "['slow', 'fast'][coin()]"]),
    ("x='fast'", "x not in ('slow', PATH)", ["", "'slow'", "'cal.json'", "'other'"]),
    ("x", "x > 90", ANGLE),
    ("x", "not 0 <= x < HIGH", ANGLE),
    ("x", "50 < x < HIGH", ANGLE),
    ("x", "x > 50 and x < HIGH", ANGLE),
    ("x=120", "x > 90", ["", *ANGLE]),
    ("x=10", "x > 90", ["", *ANGLE]),
    ("x=0", "x < 5", ["", *ANGLE]),
    ("x=''", "not x", ["", "'ku'", "name()"]),
    ("x=None", "x is not None", ["", "'ku'", "name()"]),
    ("x", "x == 'fast'", ["'fast'", "'slow'", "('ku', 'ka')", "name()"]),
    ("x, y=1", "x == y", ["1", "2", "2, 2", "coin()", "1, coin()", "2, coin()"]),
    ("x, y=False", "x > 90 and not y", BOTH),
    ("x, y=False", "abs(x) > 360 or not y", BOTH),
]

# What these give isn't worked out, so every value passes.
NOT_WORKED_OUT = [
    ("x", "abs(x) > 90", ANGLE),
    ("x", "len(x) == 0", ["''", "'ku'"]),
    ("x", "not x['force']", ["{'force': False}"]),
    ("x", "not x.real", ["0"]),
    ("x", "x.lower() != 'slow'", ["'FAST'"]),
    ("x=UNSET", "x is UNSET", ["UNSET", "", "1"]),
    ("x", "x > LIMIT", ANGLE),
    ("x", "x not in TABLE", ["'ka'", "'ku'"]),
    ("x=False", "not x and LIMIT", ["False"]),
    ("x=False", "not x and abs(z) < 5", ["", "coin()"]),
]

FORMS = [
    "if {unfit}:\n    if {refused}: raise Premature",
    "if {unfit}:\n    if {refused}: raise Premature\n    name()",
    "if {unfit}:\n    if coin(): name()\n    assert not ({refused})",
    "if not ({unfit}): name()\nelif not ({refused}): name()\nelse: raise Premature",
    "if {unfit}:\n    if not ({refused}): return\n    raise Premature",
    "if {unfit} or coin() and False:\n    if {refused}: raise Premature",
    "if self._is_unfit():\n    if {refused}: raise Premature",
    "bad = {unfit}\nif bad:\n    if {refused}: raise Premature",
    "ok = not ({refused})\nif {unfit}:\n    if not ok: raise Premature",
    "if {unfit}: self._require(not ({refused}))",
    "def check(x):\n    if {unfit}:\n        if {refused}: raise Premature\ncheck(x)",
    "if {unfit}:\n    if {refused}: raise Premature\n    x = name()",
    "if {unfit}:\n    if {refused}: raise Premature\nif z > 90: raise ValueError",
    "while {unfit}:\n    if {refused}: raise Premature\n    break",
    "for _ in (1, 2):\n    if {unfit}:\n        if {refused}: raise Premature",
    "if {unfit}:\n    if {refused}: raise Premature\n    self.a = {fit}",
    "if not ({unfit}): return\nif {refused}: raise Premature",
    "def check(x):\n    if not ({unfit}): return\n    if {refused}: raise Premature\n"
    "check(x)\nif z > 90: raise ValueError",
    "def is_bad(x): return {refused}\nbad = is_bad(x)\nif {unfit}:\n    if bad: raise Premature",
]

# Nothing that's passed to these makes them refuse. They have their own tests, so each is only tried with
# OPTIONAL_PATH, whose `x` may be None, text or unknown.
HARMLESS = [
    "if {unfit}:\n    if not name(): raise Premature\n    self.a = {fit}",
    "if {unfit}:\n    x = name()\n    if not x: raise Premature\n    self.a = {fit}",
    "if {unfit}: self._require(name())",
    "if {unfit}:\n    if not str(x).strip(): raise Premature\n    self.a = {fit}",
    "if {unfit}:\n    if x.__class__.__name__ == 'set': raise Premature\n    self.a = {fit}",
    "if {unfit}:\n    if x and not isinstance(x, str | int): raise Premature",
    "if {unfit}: name()\nif z > 90: raise ValueError",
    "if not ({unfit}): return\nif z > 90: raise ValueError",
    "while {unfit}:\n    if z > 90: raise ValueError\n    z += 1\n    self.a = {fit}",
]

HEADING = "YES, NO, PATH, HIGH = True, False, 'cal.json', 100\nUNSET, LIMIT, TABLE = object(), int('90'), {'ku': 1}"
CLASS = """\
def __init__(self): self.a, self.done = {unfit_value}, None
def spoil(self): self.a = {unfit_value}
def prepare(self): self.a = {fit}
def use(self): self.done.real
def _is_unfit(self): return {unfit}
def _require(self, ok):
    if not ok: raise Premature
def go(self, {parameters}, z=0):
    self.done = 1"""


def samples():
    """Yields a class's body, what to pass to its `go`, and whether its second test is worked out."""
    draw = random.Random(1)
    harmless = product(HARMLESS, [OPTIONAL_PATH] * 3)  # Each time draws other states.
    for form, argument in [*product(FORMS, ARGUMENTS + NOT_WORKED_OUT), *harmless]:
        parameters, refused, passed = argument
        for unfit_value, fit, unfit in draw.sample(STATES, 2):
            words = {"unfit_value": unfit_value, "fit": fit, "unfit": unfit, "refused": refused}
            lines = CLASS.format(parameters=parameters, **words).splitlines()
            lines += indented(form.format(**words).split("\n"))
            extras = [", z=int(coin())"] if form in HARMLESS else [", z=int(coin())", ", z=120 if coin() else 0"]
            extra = draw.choice(extras) if "z > 90" in form else ""
            yield lines, [(value + extra).lstrip(", ") for value in passed], argument in ARGUMENTS


def stand_ins(value, default):
    """Returns lists of values. The argument counts as refused if all those in one of the lists are."""
    if value not in UNKNOWN:
        return [[value]]
    if isinstance(default, bool):
        return [["True"], ["False"]]
    return [[repr(default)], ORDINARY] if default and default is not inspect.Parameter.empty else [ORDINARY]


def is_refused(machine, code):
    failures = []

    def run():
        try:
            exec(code, dict(machine.names))
        except (Premature, AssertionError, AttributeError, TypeError) as error:
            failures.append(error)
        except ValueError:
            pass  # That's for a bad `z`, whatever the state.

    assert machine.each_run(run)
    return bool(failures)


def counts_as_refused(machine, name, calls):
    """Whether a new object refuses one of the calls. Those have one `go` at most."""
    code = "; d.".join([f"d = {name}()", *("go({})" if call.startswith("go(") else call for call in calls)])
    go = ast.parse(next((call for call in calls if call.startswith("go(")), "go()")).body[0].value
    parameters = inspect.signature(machine.names[name]().go).parameters
    passed = {**dict(zip(parameters, go.args)), **{keyword.arg: keyword.value for keyword in go.keywords}}

    def refuses(values):
        return is_refused(machine, code.format(", ".join(map("{}={}".format, passed, values))))

    ways = product(*(stand_ins(ast.unparse(passed[key]), parameters[key].default) for key in passed))
    return any(all(map(refuses, product(*way))) for way in ways)


def check_order(machine, name, sample, start, steps):
    """The steps have to work, and fail without any one but the last."""
    lines, _, is_worked_out = sample
    listing = "\n".join([*lines, " -> ".join(start + steps)])
    if not is_worked_out:
        assert "prepare()" not in steps[:-1], f"{listing}\nprepares for nothing"
        return

    assert not counts_as_refused(machine, name, start + steps), f"{listing}\nfails"
    for at in range(len(steps) - 1):
        assert counts_as_refused(machine, name, start + steps[:at] + steps[at + 1:]), f"{listing}\nis too long"


def compare(batch, counts):
    classes, script = [HEADING], []
    for number, sample in enumerate(batch):
        classes += [f"class C{number}:", *indented(sample[0])]
        for start, value in product(["spoil()", "prepare()"], sample[1]):
            script.append((f"C{number}", [start], f"go({value})", sample))
        script.append((f"C{number}", [], "use()", sample))
    lines = ["; d.".join([f"d = {name}()", *start, call]) for name, start, call, _ in script]
    pathlib.Path("dish.py").write_text("\n".join(classes))
    pathlib.Path("script.py").write_text("\n".join([*lines, "from dish import *"]))

    machine = Machine("def name(): return 'ku'", "\n".join(classes))
    report = output_of("check", "-c", "dish.py", "script.py")
    reported = dict(re.findall(r"^script.py:(\d+): C\d+.\w+ is premature\n((?:    .*\n)*)", report, re.M))
    assert ": not checked: " not in report, report
    for line, (name, start, call, sample) in enumerate(script, 1):
        details = reported.get(str(line))
        fails = (sample[2] or call == "use()") and counts_as_refused(machine, name, [*start, call])
        listing = "\n".join([*sample[0], lines[line - 1], details or "is called clean"])
        assert bool(details) == fails, listing
        counts["refused" if fails else "accepted"] += 1
        if details:
            steps = re.search(r"call first: (.*)", details)
            assert steps, listing
            check_order(machine, name, sample, start, [*steps[1].split(" -> "), call])

    for name, page in re.findall(r"^class (\w+) .*\n((?:(?!class ).*\n)*)", output_of("guide", "dish.py"), re.M):
        for call, order in re.findall(r"^  (\w+\(.*\))\n    order: +(.*)", page, re.M):
            steps = [call] if order == "can be called first" else order.split(" -> ")
            assert steps[-1] == call, page
            check_order(machine, name, batch[int(name[1:])], [], steps)
            counts["orders run"] += 1
        is_prepared_for = bool(re.search(r"prepare\(\) -> go\(.*\)$", page, re.M))
        assert bool(re.search(r"cancels: .*\bgo\b", page)) == is_prepared_for, page


counts, drawn = dict.fromkeys(["refused", "accepted", "orders run"], 0), list(samples())
for first in range(0, len(drawn), 20):
    compare(drawn[first:first + 20], counts)
print(counts)
assert min(counts.values()) >= 100, "too little was tried"
