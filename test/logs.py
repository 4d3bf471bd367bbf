#!/usr/bin/env python3
"""Compares $PROGRAM with Python on scripts that pass an object along some route, and then write to it.

If it's always a log, the script has to be clean. If it may be an antenna that isn't connected, it mustn't be.
"""
import random
import re
from itertools import product

from harness import indented
from whole_runs import Case, main

DISH = """\
class Dish:
    def __init__(self): self.link = None
    def connect(self): self.link = "north"
    def write(self, text): self.link.upper()
    def close(self): self.link = None
    def __enter__(self): return self
    def __exit__(self, *error): pass"""

VENDOR = """\
from dish import Dish
north = Dish()
def run_now(action): action()"""

HEADING = """\
import contextlib, copy, io, pathlib, queue, sys, tempfile
from dish import Dish
from vendor import north, run_now
"""

LOGS = [
    "open('pass.log', 'a')", "io.StringIO()", "sys.stdout", "(pathlib.Path() / 'pass.log').open('a')",
    "tempfile.TemporaryFile('w')", "(open('pass.log', 'a') if coin() else sys.stdout)",
]
ANTENNAS = [
    "north", "Dish()", "(north if coin() else io.StringIO())", "(io.StringIO() if coin() else Dish())",
    "copy.copy(north)", "contextlib.ExitStack().enter_context(north)",
]

# Each takes the object from the expression A to the variable B, and runs the lines REST. N makes a name unique.
ROUTES = [
    "B = A\nREST",
    "B = None\nif coin(): B = A\nif B:\n    REST",
    "B = io.StringIO()\nif coin(): B = A\nREST",
    "with contextlib.nullcontext(A) as B:\n    REST",
    "def giveN(): return A\nB = giveN()\nREST",
    "def giveN(): return 1, A\n_, B = giveN()\nREST",
    "def useN(B):\n    REST\nuseN(A)",
    "def useN(B):\n    REST\nuseN(sys.stdout); useN(B=A)",
    "def useN(B=A):\n    REST\nuseN()",
    "def useN(*allN):\n    for B in allN:\n        REST\nuseN(sys.stdout, A)",
    "def useN():\n    REST\nB = A\nuseN()",
    "def useN():\n    REST\nB = A\nrun_now(useN)",
    "def startN():\n    global B\n    B = A\nrun_now(startN)\nREST",
    "for B in [sys.stdout, A]:\n    REST",
    "for B in [A for _ in range(2)]:\n    REST",
    "@contextlib.contextmanager\ndef startN(): yield A\nwith startN() as B:\n    REST",
]

# A callback's call is only followed if it's of a function at the top level, so this has to come first.
THROUGH_CALLBACK = "def useN(B):\n    REST\nuseN(sys.stdout)\nkeptN = A\nrun_now(lambda: useN(keptN))"

# These may hide an antenna, and aren't followed for a log either.
DETOURS = [
    "allN = [sys.stdout]\nallN.append(A)\nfor B in allN:\n    REST",
    "waitingN = queue.Queue()\nwaitingN.put(A)\nB = waitingN.get()\nREST",
    "allN = dict(log=A)\nB = allN['log'] if coin() else sys.stdout\nREST",
]


def lines_for(routes, value):
    if not routes:
        return [f"{value}.write('az')"]
    number = len(routes)
    route = re.sub(r"N\b", str(number), routes[0])
    lines = []
    for line in route.replace("B", f"out{number}").splitlines():
        if line.strip() == "REST":
            rest = lines_for(routes[1:], f"out{number}")
            lines += [line.removesuffix("REST") + part for part in rest]
        else:
            lines.append(line.replace("A", value))
    return lines


def case(routes, value, is_in_function=False):
    lines = lines_for(routes, value)
    if is_in_function:
        lines = ["def main():", *indented(lines), "main()"]
    files = {"vendor.py": VENDOR, "dish.py": DISH, "script.py": HEADING + "\n".join(lines)}
    return Case(files, may_be_listed=True)


def cases():
    draw = random.Random(1)
    for route, values, is_in_function in product(ROUTES, [LOGS, ANTENNAS], [False, True]):
        for value in draw.sample(values, 2):
            yield case([route], value, is_in_function)
    for route, value in product([*DETOURS, THROUGH_CALLBACK], ANTENNAS):
        yield case([route], value, is_in_function=True)
    for value in LOGS + ANTENNAS:
        yield case([THROUGH_CALLBACK, draw.choice(ROUTES)], value)
    for values in [LOGS, ANTENNAS] * 60:
        yield case(draw.choices(ROUTES, k=3), draw.choice(values), draw.random() < 0.5)


main(cases())
