#!/usr/bin/env python3
"""Compares $PROGRAM with Python where a name might be taken to mean some other class or function."""
from itertools import permutations, product

from harness import indented
from whole_runs import DISH, Case, main, with_dish

CAREFREE = "class Dish:\n    def track(self): pass"

# Each script is about the south dish, and is in the folder that's given here.
IMPORTS = [
    ("", "from south.dish import Dish"),
    ("", "from south.dish import *"),
    ("", "import south.dish\nDish = south.dish.Dish"),
    ("", "from south import dish\ndef Dish(): return dish.Dish()"),
    ("", "import south.dish as mine, north.dish as theirs\ndef Dish(): return mine.Dish()"),
    ("south/", "from dish import Dish"),
    ("north/", "from south.dish import Dish"),
]

# Ways to give the name Dish a class
CLASSES = [
    "from strict import Dish",
    "from carefree import Dish",
    "from vendor import Dish",
    CAREFREE,
    DISH,
    "import strict\nDish = strict.Dish",
    "import strict\ndef Dish(): return strict.Dish()",
]

# Ways to give the name prepare a function
FUNCTIONS = [
    "def prepare(dish): dish.load()",
    "def prepare(dish): dish.reset()",
    "prepare = lambda dish: None",
    "from vendor import prepare",
    "def swap():\n    {scope} prepare\n    prepare = id\nswap()",
]

# Ways to have two meanings. Python picks the first, or else either.
ORDERS = ["{1}\n{0}", "if coin():\n{2}\nelse:\n{3}"]

SHOWN_TO = ["log", "logger", "LOG", "_log", "pass_log", "passLog", "syslog", "logging"]
USED_BY = ["catalog", "CATALOG", "starCatalog", "dialog", "analog", "logbook", "logic"]


def both(order, first, second):
    return order.format(first, second, *("\n".join(indented(code.splitlines())) for code in (first, second)))


def cases():
    for (folder, line), south, order in product(IMPORTS, [DISH, CAREFREE], [1, -1]):
        files = [("north/dish.py", CAREFREE if south == DISH else DISH), ("south/dish.py", south)][::order]
        is_assigned = "Dish = " in line
        yield Case(dict([*files, (f"{folder}script.py", f"{line}\nDish().track()")]), is_assigned, is_assigned)

    for pair, order in product(permutations(CLASSES, 2), ORDERS):
        script = both(order, *pair) + "\nDish().track()"
        files = {"strict.py": DISH, "carefree.py": CAREFREE, "vendor.py": CAREFREE, "script.py": script}
        yield Case(files, may_be_listed="Dish = " in script, may_be_cautious=True)

    for outer, inner in permutations([DISH, CAREFREE]):
        nested = "\n".join(["class Simulator:", *indented(inner.splitlines())])
        for classes in (f"{outer}\n{nested}", f"{nested}\n{outer}"):
            yield Case({"dish.py": classes, "script.py": "from dish import Dish\nDish().track()"})

    for pair, order, is_nested in product(permutations(FUNCTIONS, 2), ORDERS, [False, True]):
        code = both(order, *(form.format(scope="nonlocal" if is_nested else "global") for form in pair))
        lines = [*code.splitlines(), "prepare(d)", "d.track()"]
        script = "\n".join(["def job():", *indented(lines), "job()"] if is_nested else lines)
        files = {"vendor.py": "def prepare(dish): pass", **with_dish(script).files}
        yield Case(files, may_be_listed=True, may_be_cautious=True)

    for name, meaning in product(["quit", "exit"], ["def {}(): pass", "from sys import exit as {}"]):
        yield with_dish(f"{meaning.format(name)}\n{name}()\nd.track()")
        yield with_dish(f"{name}()\nd.track()", rest=meaning.format(name))

    for name in SHOWN_TO + USED_BY:
        library = f"import types\n{name} = types.SimpleNamespace(info={'str' if name in SHOWN_TO else 'len'})"
        yield with_dish("d.look_up()", f"def look_up(self): {name}.info(self.cal)", library)


main(cases())
