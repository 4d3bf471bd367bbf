#!/usr/bin/env python3
"""Compares $PROGRAM with Python on an imported antenna that's brought by some route, and is then used in some way.

The route may make it look like a log or like the script's own dish. A script that fails has to be listed, and
one that does much the same with a real log has to be clean.
"""
import builtins
import tempfile
from itertools import product

from harness import indented
from whole_runs import Case, main

DISH = """\
class Dish:
    def __init__(self): self.link = None
    def connect(self): self.link = "north"
    def write(self, text=""): self.link.upper()"""

VENDOR = """\
from dish import Dish
north = Dish()
def run_now(action, *values): action(*values)
def swapped(function): return lambda *values: north"""

HEADING = """\
import asyncio, builtins, functools, io, sys, tempfile, types, vendor
from unittest import mock
from dish import Dish
from vendor import north, run_now, swapped
"""

# Each gives `out` what's imported, and runs the lines USE.
IMPORTS = [
    "out = north\nUSE",
    "out = vendor.north\nUSE",
    "def get(): return north\nout = get()\nUSE",
    "def go(out):\n    USE\ngo(north)",
    "for out in (io.StringIO(), north):\n    USE",
    "out = io.StringIO()\nif coin(): out = north\nUSE",
    "def go():\n    out = north\n    USE\nrun_now(go)",
]
LOGS = [
    "out = io.StringIO()\nUSE",
    "out = sys.stdout\nUSE",
    "def go(out):\n    USE\ngo(open('pass.log', 'a'))",
]
PLAIN_CALL = "out.write('az')"
USES = [
    PLAIN_CALL,
    "run_now(out.write, 'az')",
    "step = out.write\nstep('az')",
    "for step in (out.write, print): step('az')",
    "functools.partial(out.write, 'az')()",
    "{'w': out.write}['w']('az')",
    "getattr(out, 'write')('az')",
    "list(map(out.write, ['az']))",
    "def later(step=out.write): step('az')\nlater()",
]

OPEN = "out = open('pass.log', 'a')\nUSE"
SPOOL = "out = tempfile.TemporaryFile('w')\nUSE"
TASK = "async def get(): return {}\ndef start(): return asyncio.create_task(get())\n"
TASK += "async def main():\n    {}\n    USE\nasyncio.run(main())"
OWN = "def main():\n    def go(out):\n        USE\n    own = Dish(); own.connect(); {}\nmain()"

IMPOSTORS = [
    TASK.format("north", "out = await asyncio.create_task(get())"),
    TASK.format("north", "out = await start()"),
    TASK.format("north", "task = start(); out = await task"),
    "out = io.StringIO()\nglobals()['out'] = north\nUSE",
    "out = io.StringIO()\nglobals().update(out=north)\nUSE",
    "out = io.StringIO()\nnames = vars()\nnames['o' + 'ut'] = north\nUSE",
    "out = io.StringIO()\ndef swap(name): globals()[name] = north\nrun_now(swap, 'out')\nUSE",
    "out = io.StringIO()\nexec('out = north')\nUSE",
    "out = io.StringIO()\nsys.modules[__name__].out = north\nUSE",
    "out = io.StringIO()\nsetattr(sys.modules[__name__], 'out', north)\nUSE",
    "globals()['open'] = swapped(open)\n" + OPEN,
    "@swapped\ndef get(): return io.StringIO()\nout = get()\nUSE",
    "@swapped\ndef get(): return io.StringIO()\ndef again(): return get()\nout = again()\nUSE",
    "builtins.open = swapped(open)\n" + OPEN,
    "setattr(builtins, 'open', swapped(open))\n" + OPEN,
    "builtins.open = swapped(open)\nopener = open\nout = opener('pass.log', 'a')\nUSE",
    "builtins.__dict__['open'] = swapped(open)\n" + OPEN,
    "tempfile.TemporaryFile = lambda mode: north\n" + SPOOL,
    "def install(): tempfile.TemporaryFile = lambda mode: north\nrun_now(install)\n" + SPOOL,
    "module = tempfile\nmodule.TemporaryFile = lambda mode: north\n" + SPOOL,
    "for name in ['TemporaryFile']: setattr(tempfile, name, lambda mode: north)\n" + SPOOL,
    "tempfile.TemporaryFile = lambda: north\nfrom tempfile import TemporaryFile as spool\nout = spool()\nUSE",
    "mock.patch('tempfile.TemporaryFile', lambda mode: north).start()\n" + SPOOL,
    "mock.patch.object(tempfile, 'TemporaryFile', lambda mode: north).start()\n" + SPOOL,
    OWN.format("go(own); run_now(lambda: go(north))"),
    OWN.format("go(own); run_now(lambda: run_now(go, north))"),
    OWN.format("go(out=own)\n    def job(): go(north)\n    run_now(job)"),
    OWN.format("\n    def through(dish): go(dish)\n    through(own); run_now(lambda: through(north))"),
]

# These look much the same, and replace nothing.
LOOKALIKES = [
    "out = io.StringIO()\nglobals()['other'] = north\nUSE",
    "out = io.StringIO()\nprint('{out}'.format(**globals()), globals()['out'], globals().get('x'), 'x' in vars())\nUSE",
    "out = io.StringIO()\ndef show(): print(locals())\nshow()\nUSE",
    "options = types.SimpleNamespace()\noptions.open = options.out = north\n" + OPEN,
    "def get(): return io.StringIO()\n@swapped\ndef other(): pass\nout = get()\nUSE",
    "def get(): return io.StringIO()\ndef run(out):\n    USE\nrun(get())",
    "builtins.open = io.open\n" + OPEN,
    OWN.format("go(own); run_now(lambda: print(north))"),
]


def case(route, use):
    lines = []
    for line in route.splitlines():
        lines += [line.removesuffix("USE") + part for part in use.splitlines()] if line.endswith("USE") else [line]
    return Case({"vendor.py": VENDOR, "dish.py": DISH, "script.py": HEADING + "\n".join(lines)}, may_be_listed=True)


def cases():
    kept = builtins.open, tempfile.TemporaryFile
    for route, use in [*product(IMPORTS + LOGS, USES), *product(IMPOSTORS + LOOKALIKES, [PLAIN_CALL])]:
        yield case(route, use)
        builtins.open, tempfile.TemporaryFile = kept  # The cases are all run by this one Python.


main(cases())
