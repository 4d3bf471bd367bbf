#!/usr/bin/env python3
"""Compares $PROGRAM with Python on antennas that aren't quite what their class says, or that another class makes.

A script that fails may be reported or listed. The harmless forms, which look much the same, have to be clean.
"""
from itertools import product

from whole_runs import main, with_dish

LIBRARY = """
import abc, functools, typing
def skip(*values): pass
def stubbed(kind):
    kind.load = skip
    return kind
made = {}
class Singleton(type):
    def __call__(kind): return made.setdefault(kind, super().__call__())
class Lazy(Dish):
    def load(self): pass
"""

# Each makes a class Big whose object may be unloaded, though its own `load` was the last call on it.
CLASSES = [
    "@stubbed\nclass Big(Dish): pass",
    "@stubbed\nclass Base(Dish): pass\nclass Big(Base): pass",
    "class Big(Dish, metaclass=Singleton): pass",
    "class Big(Dish):\n    def __new__(kind): return made.setdefault(kind, super().__new__(kind))",
    "class Big(Dish):\n    if coin():\n        def load(self): pass\n"
    "    else:\n        def load(self): self.cal = 'ka'",
    "class Big(Lazy):\n    if coin():\n        def load(self): self.cal = 'ka'",
    "class Big(Dish):\n    def load(self): pass\n    if coin(): load = Dish.load",
    "class Big(Dish):\n    try:\n        assert coin()\n        def load(self): self.cal = 'ka'\n"
    "    except AssertionError:\n        def load(self): pass",
    "class Big(Dish):\n    def __init__(self): self.cal, self.load = None, skip",
    "class Big(Dish):\n    def __init__(self): self.cal, self.__class__ = None, Lazy",
    "class Big(Dish):\n    def __init__(self): self.cal, type(self).load = None, skip",
]
HARMLESS_CLASSES = [
    "class Big(Dish): pass",
    "@typing.final\nclass Big(Dish): pass",
    "@dataclasses.dataclass(init=False, eq=False)\nclass Big(Dish): pass",
    "class Big(Dish, metaclass=abc.ABCMeta): pass",
    "class Big(Dish):\n    @typing.overload\n    def load(self): ...\n    def load(self): self.cal = 'ka'",
]

PATCHES = ["d.load = skip", "Dish.load = skip", "setattr(d, 'load', skip)", "type(d).load = skip", "d.__class__ = Lazy"]

# What a context manager does around its yield
SWALLOWING = ["try: yield\n    except OSError: pass", "try: yield\n    except OSError:\n        if coin(): raise"]
RAISING = ["yield", "try: yield\n    finally: skip()", "try: yield\n    except OSError:\n        skip()\n        raise"]

MAKERS = [
    "def __init__(self): self.dish = {}()\n    def go(self): self.dish.track()",
    "def go(self): {}().track()",
    "def _make(self): return {}()\n    def go(self): self._make().track()",
]
PLAIN = "class Plain:\n    def __init__(self): self.name = 'a'\n    def track(self): self.name.upper()\n"


def cases():
    for form in CLASSES + HARMLESS_CLASSES:
        yield with_dish("big = Big(); big.load(); Big().reset(); big.track()", rest=LIBRARY + form, may_be_listed=True)
    for patch in PATCHES:
        yield with_dish(f"{patch}; d.load(); d.track()", rest=LIBRARY, may_be_listed=True)
    for body, is_method in product(SWALLOWING + RAISING, [False, True]):
        manager = f"@contextlib.contextmanager\ndef quietly(self=None):\n    {body}"
        block = f"with {'d.' * is_method}quietly():\n        if coin(): raise OSError\n        d.load()"
        script = f"try:\n    {block}\n    d.track()\nexcept OSError: pass"
        yield with_dish(script, manager * is_method, LIBRARY + manager, may_be_listed=True)
    for form, made in product(MAKERS, ["Dish", "Plain"]):
        yield with_dish("Station().go()", rest=f"{PLAIN}class Station:\n    {form.format(made)}", may_be_listed=True)


main(cases())
