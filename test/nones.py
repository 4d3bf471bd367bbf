#!/usr/bin/env python3
"""Compares $PROGRAM with Python on each way to write a value, with each way for it to reach an attribute."""
from itertools import product

from harness import indented
from whole_runs import main, with_dish

CONSTANTS = "NOTHING = None\nSOMETHING = 'ku'\nTABLE = {'k': 'ku'} if coin() else {}\n"

VALUES = [
    "None", "'ku'", "NOTHING", "SOMETHING", "('ku' if coin() else None)", "(NOTHING or 'ku')", "(SOMETHING and None)",
    "TABLE.get('k')", "TABLE.get('k', 'ka')", "TABLE.get('k', NOTHING)",
]

# Each of these gives the attribute cal the first value. The second goes somewhere else.
IN_METHODS = [
    "self.cal, _ = {0}, {1}",
    "pair = {1}, {0}\n_, self.cal = pair",
    "def pair(): return {0}, {1}\nself.cal, _ = pair()",
    "self.cal, _ = ({0}, {1}) if coin() else ('ka', {1})",
    "(_, self.cal), _ = ({1}, {0}), {1}",
    "self.cal, *_ = [{0}, {1}, {1}]",
    "*_, self.cal = 1, 1, {0}",
    "_, _, self.cal = *[1, 1], {0}",
    "for self.cal in ('ka', {0}): pass",
    "for _, self.cal in [({1}, {0})]: pass",
    "_, self.cal = TABLE.get('other', ({1}, {0}))",
    "match {0}:\n    case found: self.cal = found",
    "match {0}:\n    case None: self.cal = 'ka'\n    case found: self.cal = found",
    "self.cal = {0}\nmatch self.cal:\n    case str(): pass\n    case _: self.load()",
    "def put(value={0}): self.cal = value\nput()",
]

IN_CLASSES = [
    "cal = {0}",
    "cal: str = {0}",
    "other = cal = {0}",
    "other, cal = {1}, {0}",
    "other = {0}\ncal = other",
    "if coin(): cal = {0}",
    "cal = {0}\nif coin(): cal = 'ka'",
    "if coin(): cal = {0}\nelse: cal = 'ka'",
    "try: cal = ['ka'][coin()]\nexcept IndexError: cal = {0}",
    "def __init__(self, cal={0}): self.cal = cal",
]

IN_DATACLASSES = ["{0}", "dataclasses.field(default={0})", "dataclasses.field(default_factory=lambda: {0})"]


def feed(body, decorator=""):
    lines = [decorator, "class Feed:", *indented([*body.splitlines(), "def track(self): self.cal.upper()"])]
    return with_dish("Feed().track()", rest=CONSTANTS + "\n".join(lines))


def cases():
    for value, form in product(VALUES, IN_METHODS):
        method = "\n".join(["def pick(self):", *indented(form.format(value, "None").splitlines())])
        yield with_dish("d.load(); d.pick(); d.track()", method, CONSTANTS)
    for value, form in product(VALUES, IN_CLASSES):
        yield feed(form.format(value, "None"))
    for value, form in product(VALUES, IN_DATACLASSES):
        yield feed(f"cal: str = {form.format(value)}", "@dataclasses.dataclass")
    for value in VALUES:
        yield with_dish(f"d.cal = {value}; d.track()", rest=CONSTANTS)


main(cases())
