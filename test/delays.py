#!/usr/bin/env python3
"""Compares $PROGRAM with Python on code that runs later than it's called, with a clear before, during or after it."""
from itertools import product

from harness import indented
from whole_runs import main, with_dish

METHODS = """
def frames(self):
    for _ in range(2): yield self.cal.upper()
def relay(self):
    for frame in self.frames(): yield frame
def prepared(self):
    self.load()
    yield
    yield self.track()
def handed_back(self): return self.frames()
def written_out(self): return (self.track() for _ in range(2))
def copied(self):
    yield
    cal = self.cal
    self.name = "north"
    yield cal.upper()
async def poll(self): self.track()
def start(self): return asyncio.create_task(self.poll())
@contextlib.contextmanager
def session(self):
    yield
    self.track()
"""

HELPERS = """
def steps(dish):
    for _ in range(2): yield dish.track()
async def job(dish): dish.track()
def each_of(items):
    for item in items: yield item
"""

GENERATORS = [
    "{0}.frames()", "{0}.relay()", "{0}.prepared()", "{0}.handed_back()", "{0}.written_out()", "{0}.copied()",
    "steps({0})", "({0}.track() for _ in range(2))", "enumerate({0}.frames())", "each_of({0}.frames())",
]

# The command has to see that the code is finished with at the end of these.
SCOPED = [
    "for _ in {generator}: {during}",
    "try:\n    for _ in {generator}:\n        {during}\n        if coin(): break\nfinally: {after}",
    "[{during} for _ in {generator}]",
    "list({generator})",
]
KEPT = ["kept = {generator}\n{during}\nlist(kept)", "kept = [{generator}]\n{during}\nlist(kept[0])"]

OTHERS = [
    ("with {0}.session(): {during}", True),
    ("await asyncio.gather({0}.poll(), job({0}))", True),
    ("task = asyncio.create_task({0}.poll())\n{during}\nawait task", False),
    ("task = asyncio.create_task(job({0}))\n{during}\nawait task", False),
    ("task = {0}.start()\n{during}\nawait task", False),
]


def cases():
    forms = [(form.replace("{generator}", made), form in SCOPED) for form, made in product(SCOPED + KEPT, GENERATORS)]
    for (form, is_scoped), moment, name in product(forms + OTHERS, ["during", "after", None], ["d", "self"]):
        clears = {"during": "id(0)", "after": "id(0)", str(moment): f"{name}.reset()"}
        code = f"{name}.load()\n{form.format(name, **clears)}\n{clears['after']}"
        work = "\n".join([f"async def work({name}):", *indented(code.splitlines())])
        script, methods = (f"{work}\nasyncio.run(work(d))", "") if name == "d" else ("asyncio.run(d.work())", work)
        is_cautious = moment == "during" or moment == "after" and not is_scoped
        yield with_dish(script, METHODS + methods, HELPERS, may_be_listed=True, may_be_cautious=is_cautious)


main(cases())
