#!/usr/bin/env python3
"""Compares $PROGRAM with Python on each way to ask whether an attribute is empty."""
from itertools import product

from whole_runs import main, with_dish

# An empty value, and a full one of the same kind
LIST, TEXT = ("[]", "[1]"), ("''", "'a'")
VALUES = [LIST, ("()", "(1,)"), ("{}", "{0: 1}"), TEXT]

# Each is true just when {0} is empty.
EQUALS = "{0} == {1}"
CONDITIONS = [EQUALS, "{1} == {0}", "not {0} != {1}", "not len({0})", "{0} in (None, {1})"]

PLAIN_REFUSAL = "if {empty}: raise Premature"
OTHER_REFUSALS = [
    "if coin() and {empty}: raise Premature",
    "if not ({empty}): return\n    raise Premature",
    "bad = {empty}\n    if bad: raise Premature",
    "self.require(not ({empty}))",
    "queue = self.queue\n    self.discard()\n    if {copy_is_empty}: raise Premature",
]
# Each calls `flush` only if that's safe.
CAREFUL_CALLS = [
    ("d.go()", "if {empty}: return\n    self.flush()"),
    ("d.go()", "bad = {empty}\n    if not bad: self.flush()"),
    ("if not d.go(): d.flush()", "return {empty}"),
    ("if not ({empty}): d.flush()", "pass"),
]
METHODS = """\
def __init__(self): self.queue = {first}
def add(self): self.queue = {full}
def discard(self): self.queue = {nothing}
def require(self, ok):
    if not ok: raise Premature
def flush(self):
    {flush}
def go(self):
    {go}"""


def case(script, values, condition, flush, go="pass", first=None):
    nothing, full = values
    tests = {"empty": condition.format("self.queue", nothing), "copy_is_empty": condition.format("queue", nothing)}
    methods = METHODS.format(
        first=first or nothing, full=full, nothing=nothing, flush=flush.format(**tests), go=go.format(**tests),
    )
    return with_dish(script.format(empty=condition.format("d.queue", nothing)), methods)


def cases():
    for values, condition, start in product(VALUES, CONDITIONS, ["", "d.add(); ", "d.add(); d.discard(); "]):
        yield case(f"{start}d.flush()", values, condition, PLAIN_REFUSAL)
    for refusal, condition, start in product(OTHER_REFUSALS, CONDITIONS, ["", "d.add(); "]):
        yield case(f"{start}d.flush()", LIST, condition, refusal)
    for values, condition, (script, go) in product([LIST, TEXT], CONDITIONS, CAREFUL_CALLS):
        yield case(script, values, condition, PLAIN_REFUSAL, go)
    # None and other kinds of empty value get past the comparison.
    for values, first, (script, go) in product([LIST, TEXT], ["None", "dict().get(1)", "()"], CAREFUL_CALLS):
        yield case(script, values, EQUALS, "if not self.queue: raise Premature", go, first)
    for values, start in product(VALUES, ["", "d.queue = None; "]):
        yield case(f"{start}d.go()", values, EQUALS, "pass", "if {empty}: print('nothing')", "None")
    for script, go in CAREFUL_CALLS:
        yield case(f"d.queue = None\n{script}", LIST, EQUALS, "self.queue[0]", go)


main(cases())
