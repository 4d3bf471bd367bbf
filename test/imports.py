#!/usr/bin/env python3
"""Compares $PROGRAM with Python on scripts that import an antenna, and use it through a property or a `with`.

A script that fails has to be listed. One that does the same with something else has to be clean.
"""
from itertools import product

from harness import indented
from whole_runs import Case, main

DISH = """\
class Dish:
    def __init__(self): self.cal = None
    @property
    def azimuth(self): return self.cal.upper()
    @property
    def band(self): return "ku"
    @band.setter
    def band(self, band): self.cal.upper()
    @property
    def maker(self): return "acme"
    def __enter__(self):
        {enter}
        return self
    def __exit__(self, *error): {exit}"""

VENDOR = """\
import contextlib, types
from dish import Dish
class Options(contextlib.nullcontext): azimuth = band = maker = "a"
north, site, azimuth = Dish(), types.SimpleNamespace(north=Dish()), "a"
def parse(): return Options()"""

# Each ends with code that uses an imported antenna by the name that's beside it.
ANTENNAS = [
    ("from vendor import north\n{}", "north"),
    ("from vendor import north as d\n{}", "d"),
    ("from vendor import *\n{}", "north"),
    ("from vendor import site\n{}", "site.north"),
    ("import vendor\n{}", "vendor.north"),
    ("import vendor as v\n{}", "v.site.north"),
    ("north = None\nif coin(): from vendor import north\nif north:\n{indented}", "north"),
    ("def go():\n    from vendor import north\n{indented}\ngo()", "north"),
    ("import vendor\nd = vendor.north\n{}", "d"),
    ("from vendor import north\ndef go(d):\n{indented}\ngo(north)", "d"),
    ("from vendor import north, parse\nfor d in (parse(), north):\n{indented}", "d"),
]
OTHERS = [
    ("from vendor import parse\nargs = parse()\n{}", "args"),
    ("from vendor import *\nargs = parse()\n{}", "args"),
    ("import vendor\n{}", "vendor.parse()"),
    ("from vendor import north, parse\ndef go(north):\n{indented}\ngo(parse())", "north"),
    ("from vendor import north\nfrom dish import Dish\nnorth = Dish(); north.cal = 'ku'\n{}", "north"),
]
USES = [
    "print({}.azimuth)", "x = {}.azimuth", "{}.azimuth.lower()", "if {}.azimuth: pass", "getattr({}, 'azimuth')",
    "{}.band = 'ka'", "print({}.maker)",
]
HARMLESS_MANAGER = ("pass", "pass")
MANAGERS = [("self.cal.upper()", "pass"), ("pass", "self.cal.upper()"), HARMLESS_MANAGER]


def case(script, manager=HARMLESS_MANAGER):
    dish = DISH.format(enter=manager[0], exit=manager[1])
    return Case({"vendor.py": VENDOR, "dish.py": dish, "script.py": script}, may_be_listed=True)


def cases():
    uses = [*product(USES, [HARMLESS_MANAGER]), *product(["with {}: pass"], MANAGERS)]
    for (script, name), (use, manager) in product(ANTENNAS + OTHERS, uses):
        code = use.format(name)
        yield case(script.format(code, indented=indented([code])[0]), manager)
    yield case("import vendor\nprint(vendor.azimuth)")
    yield case("from dish import Dish\nprint(Dish.azimuth)")
    yield case("from vendor import north\nwith north as d: print(d.azimuth)")


main(cases())
