#!/usr/bin/env python3
"""Compares $PROGRAM with Python on decorators that change what a function does, however that reaches its antenna.

A script that fails has to be listed. One whose function has nothing to do with the antennas outside it has to be clean.
"""
from itertools import product

from whole_runs import DISH, Case, main

VENDOR = """\
import contextlib, functools
from functools import cache
def best_effort(function):
    def run(*values):
        with contextlib.suppress(OSError): return function(*values)
    return run
def skipped(function): return lambda *values: None
def twice(function): return lambda *values: [function(*values), function(*values)][1]
def timed(function): return function
def read():
    if coin(): raise OSError"""

# Each has a function `work` that does ACT to the script's `d`, and gives the call of it.
ROUTES = [
    ("@DECORATOR\ndef work(x): ACT", "work(d)"),
    ("@DECORATOR\ndef work():\n    x = d\n    ACT", "work()"),
    ("def act(x): ACT\n@DECORATOR\ndef work(): act(d)", "work()"),
    ("def get(): return d\n@DECORATOR\ndef work():\n    x = get()\n    ACT", "work()"),
    ("dishes = [d]\n@DECORATOR\ndef work():\n    for x in dishes: ACT", "work()"),
    ("@timed\n@DECORATOR\ndef work():\n    x = d\n    ACT", "work()"),
    ("class Steps:\n    @staticmethod\n    @DECORATOR\n    def work():\n        x = d\n        ACT", "Steps.work()"),
    ("@DECORATOR\ndef work():\n    x = d\n    ACT\n    return True", "if work(): pass"),
    ("def act(again=True):\n    x = d\n    ACT\n    if again and coin(): work()\n@DECORATOR\ndef work(): act(False)",
     "work()"),
]
# A decorator, what its function does, and the script around the CALL. Each is safe without the decorator.
HARMS = [
    ("best_effort", "read(); x.load()", "try: CALL\nexcept OSError: raise SystemExit\nd.track()"),
    ("skipped", "x.load()", "CALL\nd.track()"),
    ("cache", "x.load()", "CALL\nd.reset()\nCALL\nd.track()"),
    ("twice", "x.track(); x.reset()", "d.load()\nCALL"),
]
# The function makes the antenna that the script goes on to use.
MAKERS = [
    "@cache\ndef get(): return Dish()\nd = get(); d.load(); get().reset(); d.track()",
    "@cache\ndef get(): return Dish(), 1\nd, _ = get(); d.load(); e, _ = get(); e.reset(); d.track()",
    "def make(): return Dish()\n@cache\ndef get(): return make()\nd = get(); d.load(); get().reset(); d.track()",
    "@cache\ndef get():\n    d = Dish(); d.load()\n    return d\nget().reset(); get().track()",
    "@cache\ndef start():\n    global d\n    d = Dish(); d.load()\nstart(); d.reset(); start(); d.track()",
    "@best_effort\ndef start():\n    global d\n    d = Dish(); read(); d.load()\nstart(); d.track()",
    "@skipped\ndef start():\n    global d\n    d = Dish(); d.load()\nd = Dish(); start(); d.track()",
    "d = Dish()\n@cache\ndef get(): return d\nget(); d = Dish(); d.load(); get().track()",
]
APART = [
    "@timed\ndef main():\n    d = Dish(); d.load(); d.track()\nmain()",
    "@timed\ndef main():\n    d = Dish(); d.load(); d.track()\n    return 0\nraise SystemExit(main())",
    "def use(d): d.load(); d.track()\n@timed\ndef main(): use(Dish())\nmain()",
    "def make(): return Dish()\n@timed\ndef main():\n    d = make(); d.load(); d.track()\nmain(); main()",
    "@timed\ndef main():\n    d = Dish()\n    def use(): d.load(); d.track()\n    use()\nmain()",
    "@timed\ndef main():\n    global d\n    d = Dish(); d.load(); use()\ndef use(): d.track()\nmain()",
    "@timed\ndef main():\n    d = Dish(); d.load(); d.track()",
    "d = Dish(); d.load()\n@timed\ndef main():\n    d = Dish(); d.load(); d.track()\nmain(); d.track()",
    "d = Dish(); d.load(); size = 1\n@cache\ndef double(): return 2 * size\ndouble(); d.track()",
    "last = Reading(1)\n@cache\ndef get(): return Reading(last.az)\nget().show()",
]


def case(script, **options):
    classes = f"{DISH}@dataclasses.dataclass\nclass Reading:\n    az: int\n    def show(self): print(self.az + 1)"
    heading = "from vendor import best_effort, cache, read, skipped, timed, twice\nfrom dish import Dish, Reading\n"
    return Case({"dish.py": classes, "vendor.py": VENDOR, "script.py": heading + script}, **options)


def cases():
    for (route, call), (decorator, act, around) in product(ROUTES, HARMS):
        function = route.replace("DECORATOR", decorator).replace("ACT", act)
        if call.startswith("if "):
            around = around.replace("try: CALL", "try:\n    CALL")
        script = f"d = Dish()\n{function}\n{around.replace('CALL', call)}"
        yield case(script, may_be_listed=True)
        if "class " not in route:
            yield case("def main():\n    " + script.replace("\n", "\n    ") + "\nmain()", may_be_listed=True)
    yield from (case(script, may_be_listed=True) for script in MAKERS)
    yield from map(case, APART)


main(cases())
