#!/usr/bin/env python3
"""Compares $PROGRAM with Python on scripts that set out to lose track of an antenna, each in one way."""
from harness import indented
from random_paths import METHODS, Writer, main

# Expressions that have the object somewhere inside
WRAPPERS = [
    "{}", "{}", "[{}]", "(1, {})", "{{'k': {}}}", "dict(k={})", "[{}][0]", "same({})", "[*[{}]]", "({} or 1)",
    "(None if coin() else {})", "(kept := {})", "[x for x in [{}]]", "(x for x in [{}])", "dict().get('k', {})",
]

# Ways for a script or a method to let `tamper` reach a value
LEAKS = [
    "tamper({})",
    "tamper(value={})",
    "tamper(*[{}])",
    "site.item = {}\ntamper(site.item)",
    "table = dict()\ntable['k'] = {}\ntamper(table)",
    "queue = []\nqueue.append({})\ntamper(queue)",
    "first, *rest = 1, {}\ntamper(rest)",
    "def pass_on(*values): tamper(values)\npass_on({})",
    "def give(): return {}\ntamper(give())",
    "def give(): return {{'k': {}}}\ntamper(give())",
    "async def give(): return {}\ntamper(finish(give()))",
    "def give(): yield {}\ntamper(give())",
    "match {}:\n    case found: tamper(found)",
    "def use(value={}): tamper(value)\nuse()",
    "(lambda value={}: tamper(value))()",
    "class Holder: item = {}\ntamper(Holder.item)",
    "class Holder: tamper({})",
    "@spy\ndef use(value): pass\nuse({})",
    "me = {}\ntamper(eval('me'))",
    "me = {}\ntamper(locals()['me'])",
    "@hook({})\ndef handler(): pass",
    "try: assert coin(), tamper({})\nexcept AssertionError: pass",
    "try: raise Flaky({})\nexcept Flaky as error: tamper(error.args)",
]

# Code that's run by other code, and has the object from a variable outside it
CALLBACK_LEAKS = [
    "run_now(lambda: tamper({}))",
    "me = {}\nrun_now(lambda: tamper(me))",
    "def inner(): tamper({})\nrun_now(lambda: inner())",
    "@run_now\ndef handler(): tamper({})",
    "class Job:\n    def __call__(job): tamper({})\nJob()()",
]

# These only work inside a method.
METHOD_LEAKS = ["global last\nlast = {}\ntamper(recall())"]

# Ways for a script to call a method on an object that it can't see, or that it didn't make
UNKNOWN_CALLS = [
    "u = same(d)\n{}",
    "u = [d, e][0]\n{}",
    "site.item = d\nu = site.item\n{}",
    "u = foreign()\n{}",
    "u = d if coin() else foreign()\n{}",
    "u = Dish()\nwhile coin(): u = foreign()\n{}",
    "u = (foreign() if coin() else None) or d\n{}",
    "def pick():\n    if coin(): return d\n    return foreign()\nu = pick()\n{}",
    "for u in foreigners(): {}",
    "for u in (d, foreign()): {}",
    "for u in [d] if coin() else foreigners(): {}",
    "def visit(u): {}\nvisit(d); visit(foreign())",
    "def visit(u): {}\nrun_now(visit, d)",
]

FORMS = [("script", form) for form in LEAKS + CALLBACK_LEAKS]
FORMS += [("method", form) for form in LEAKS + CALLBACK_LEAKS + METHOD_LEAKS]
FORMS += [("call", form) for form in UNKNOWN_CALLS]


class LosingWriter(Writer):
    library = """
from types import SimpleNamespace
site = SimpleNamespace()
def same(value): return value
def run_now(action, *values): action(*values)
def finish(task):
    try: task.send(None)
    except StopIteration as end: return end.value
def hook(value): return tamper(value) or same
def recall(): return last
def spy(function): return tamper
def foreign(): return Dish()
def foreigners(): return [Dish()]
"""

    def __init__(self, seed):
        super().__init__(seed)
        # Consecutive seeds try every form, whatever else is drawn. A call that isn't seen may supply what a later
        # one needs, so the command can't be exact about a script that has one.
        self.kind, self.form = FORMS[seed // 3 % len(FORMS)]
        self.is_simple &= self.kind != "call"

    def loss(self, name):
        if self.kind == "call":
            calls = [f"u.m{number}()" for number in self.random.sample(range(METHODS), 3)]
            return self.form.format("; ".join(calls)).splitlines()
        value = name if self.is_simple else self.random.choice(WRAPPERS).format(name)
        return [f"{line}  # lost" for line in self.form.format(value).splitlines()]

    def classes(self):
        leak = ["def _leak(self):  # lost", *indented(self.loss("self"))] if self.kind == "method" else []
        # Whatever else is drawn, `aim` needs what the constructor doesn't give, so the object isn't a record.
        return super().classes() + indented(["def aim(self): self.a.real", *leak])

    def script(self):
        lines = super().script()
        start = lines.index("e = Dish()") + 1
        loss = ["d._leak()"] if self.kind == "method" else self.loss("d")
        if self.random.random() < 0.3:
            loss = ["def job(d, e):", *indented(loss), "job(d, e)"]
        # Most calls work if the objects are prepared, which leaves the loss as the only thing that's wrong.
        prepare = [f"{name}.a = {name}.b = {name}.c = 1" for name in "de" if self.random.random() < 0.6]
        return [*lines[:start], *prepare, *loss, *lines[start:]]


if __name__ == "__main__":
    main(LosingWriter, programs=3 * len(FORMS), also_counted=["losses listed"])
