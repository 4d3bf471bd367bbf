#!/usr/bin/env python3
"""Compares $PROGRAM with Python on methods that keep a test in a variable, or pass it to a helper.

The same class is also written with each test in its `if`, and has to get the same guide.
"""
import re

from harness import indented, output_of, write_files
from random_paths import ATTRIBUTES, Writer, main

TESTS = [
    "self.{0} is not None", "self.{0} is not None", "self.{0} != None", "bool(self.{0})", "self._has_{0}()",
    "self._is_{0}", "not self._lacks_{0}()", "isinstance(self.{0}, int)", "(True if self.{0} else False)",
    "(self.{0} and self.{1})", "(self.{1} and self.{0})", "(self.{0} is not None and self.{1} is not None)",
    "not (self.{0} is None or not self.{1})",
]
HELPERS = """\
def _has_{0}(self): return self.{0} is not None
@property
def _is_{0}(self): return bool(self.{0})
def _lacks_{0}(self):
    if self.{0} is None: return True
    return False
def _use_{0}_if(self, ok):
    if ok: self.{0}.real
def _drop_{0}_if(self, ok):
    self.{0} = None
    if ok: self.{0}.real"""
REQUIRE = """\
def _require(self, ok, why=''):
    if not ok: raise Premature
def _insist(self, ok): self._require(why='no', ok=ok)
def _forbid(self, bad):
    if bad: raise Premature"""

# Each leaves the answer of {test} in `ok`.
KEEPS = [
    "ok = {test}", "ok = {test}", "bad = not {test}\nok = not bad", "first = {test}\nok = first",
    "ok, _ = {test}, 1", "ok = True\nok = ok and {test}", "_ = (ok := {test})",
]

# Each form has the same effect as the statement beside it. A simple class only has the exact ones, since a script
# that never fails on it has to be clean.
REFUSAL = "if not {test}: raise Premature"
SOMETIMES = "if coin() and self.{0} is None: raise Premature"
EXACT_REFUSALS = [
    ("{keep}\nif not ok: raise Premature", REFUSAL),
    ("{keep}\nif ok: pass\nelse: raise Premature", REFUSAL),
    ("bad = not {test}\nif bad: raise Premature", REFUSAL),
    ("{keep}\nself._require(ok)", REFUSAL),
    ("self._require({test})", REFUSAL),
    ("self._insist({test})", REFUSAL),
    ("self._forbid(not {test})", REFUSAL),
    ("self._require(self.{0})", "if not self.{0}: raise Premature"),
    ("{keep}\nself.{0} = None\nif not ok: raise Premature", REFUSAL + "\nself.{0} = None"),
    ("{keep}\nself.{0} = 1\nif not ok: raise Premature", REFUSAL + "\nself.{0} = 1"),
    ("ok = self.{0} or coin()\nif not ok: raise Premature", "if not (self.{0} or coin()): raise Premature"),
    ("ok = self.{0} is not None\nif coin() and not ok: raise Premature", SOMETIMES),
    ("ok = self.{0} is not None\nif coin(): ok = True\nself._require(ok)", SOMETIMES),
    ("old = self.{0}\nself.{0} = 1\nself._require(old is not None)",
     "if self.{0} is None: raise Premature\nself.{0} = 1"),
]
# The command is cautious about this one, since whether it refuses depends on another attribute.
CAUTIOUS_REFUSALS = [
    (
        "has = self.{0} is not None\nok = has and self.{1} is not None\nif not has: return\nself._require(ok)",
        "if self.{0} is None: return\nif self.{1} is None: raise Premature",
    ),
]
USE = "if {test}: self.{0}.real"
EXACT_USES = [
    ("{keep}\nif ok: self.{0}.real", USE),
    ("{keep}\nok and self.{0}.real", USE),
    ("bad = not {test}\nif not bad: self.{0}.real", USE),
    ("self._use_{0}_if({test})", USE),
]
# The command may be cautious about these, since it doesn't know which way the test goes.
CAUTIOUS_USES = [
    ("{keep}\nif not ok: self.{0} = 1", "if not {test}: self.{0} = 1"),
    ("{keep}\nif not ok: self.{0}.real", "if not {test}: self.{0}.real"),
    ("{keep}\nif not ok: self.{0} = None\nflaky()\nif ok: self.{0}.real",
     "if not {test}: self.{0} = None\nflaky()\n" + USE),
    ("{keep}\nif coin(): ok = False\nif ok: self.{0}.real", USE),
]

# In these the flag may be out of date when it's used.
STALE = [
    "{keep}\n{other}\nif ok: self.{0}.real",
    "{keep}\nself.{0} = None\nif ok: self.{0}.real",
    "{keep}\nif coin(): ok = True\nif ok: self.{0}.real",
    "{keep}\nif coin(): ok = self.{1} is not None\nif ok: self.{0}.real",
    "{keep}\nok = ok or coin()\nif ok: self.{0}.real",
    "{keep}\nfor _ in (1, 2):\n    if ok: self.{0}.real\n    {other}",
    "{keep}\nme = self\nme.{0} = None\nif ok: self.{0}.real",
    "{keep}\nself.{0}, self.{1} = self.{1}, 1\nif ok: self.{0}.real",
    "{keep}\ntry:\n    self.{0} = None; flaky(); self.{0} = 1\nfinally:\n    if ok: self.{0}.real",
    "{keep}\ndef force():\n    nonlocal ok\n    ok = True\nrun_now(force)\nif ok: self.{0}.real",
    "def again(more):\n    ok = {test}\n    if more: self.{0} = None; again(False)\n"
    "    if ok: self.{0}.real\nagain(True)",
    "self._drop_{0}_if({test})",
]


class FlagWriter(Writer):
    library = "def run_now(action): action()"

    def __init__(self, seed, is_direct=False):
        super().__init__(seed)
        self.is_direct = is_direct
        self.may_be_stale = seed % 3 == 1
        self.has_harmless_needs = self.may_be_stale

    def written(self, forms, other=""):
        form, names = self.random.choice(forms), self.random.sample(ATTRIBUTES, 2)
        test = self.random.choice(TESTS).format(*names)
        keep = self.random.choice(KEEPS).format(test=test)
        text = form if isinstance(form, str) else form[self.is_direct]
        return text.format(*names, test=test, keep=keep, other=other)

    def guard(self):
        return self.written(EXACT_REFUSALS if self.is_simple else EXACT_REFUSALS + CAUTIOUS_REFUSALS)

    def action(self, number):
        if self.random.random() < 0.6:
            return super().action(number)
        if self.may_be_stale and self.random.random() < 0.6:
            return self.written(STALE, other=super().action(number))
        return self.written(EXACT_USES if self.is_simple else EXACT_USES + CAUTIOUS_USES)

    def classes(self):
        helpers = [*(HELPERS.format(name) for name in ATTRIBUTES), REQUIRE]
        return super().classes() + indented("\n".join(helpers).splitlines())


def guide_to(writer):
    write_files({"dish.py": "\n".join(writer.classes())})
    return [line for line in output_of("guide", "dish.py").splitlines() if "warning:" not in line]


def writer_for(seed):
    writer = FlagWriter(seed)
    if not writer.may_be_stale:
        direct, by_flags = guide_to(FlagWriter(seed, is_direct=True)), guide_to(FlagWriter(seed))
        assert direct == by_flags, f"the guides differ in {set(direct) ^ set(by_flags)}"
    return writer


main(writer_for, programs=150)
