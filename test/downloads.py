#!/usr/bin/env python3
"""Compares $PROGRAM with Python on each thing that `get` may be called on, wherever its result is kept."""
from itertools import product

from whole_runs import Case, main

VENDOR = """\
table = {}
def get(url, fallback="page", default="page"): return fallback and default"""
CONFIG = "get = {}.get"  # This module is given.

# What comes first in the file, and a call. Only the first few are a library's own `get` with no fallback.
DOWNLOAD = ("import vendor", "vendor.get('k')")
CALLS = [
    DOWNLOAD,
    ("import vendor as web", "web.get('k')"),
    ("import os, vendor\ndef other(vendor): pass", "vendor.get('k')"),
    ("try: import vendor\nexcept ImportError: vendor = None", "vendor.get('k')"),
    ("import vendor", "vendor.get('k', None)"),
    ("import vendor", "vendor.get('k', default=None)"),
    ("import vendor", "vendor.table.get('k')"),
    ("import os", "os.environ.get('NO_SUCH_SETTING')"),
    ("import os", "os.getenv('NO_SUCH_SETTING')"),
    ("from vendor import table", "table.get('k')"),
    ("import config", "config.get('k')"),
    ("import config as vendor", "vendor.get('k')"),
    ("import vendor\nvendor = {}", "vendor.get('k')"),
    ("import vendor\nfrom vendor import table as vendor", "vendor.get('k')"),
    ("import vendor\ndef swap():\n    global vendor\n    vendor = {}\nswap()", "vendor.get('k')"),
    ("def other(): import vendor\nvendor = {}", "vendor.get('k')"),
]
PLACES = [
    "class Dish:\n    def load(self): self.cal = {}",
    "class Dish:\n    def load(self):\n        found = {}\n        self.cal = found",
    "class Dish:\n    def load(self, found={}): self.cal = found",
    "class Dish:\n    cal = {}\n    def load(self): pass",
    "FOUND = {}\nclass Dish:\n    def load(self): self.cal = FOUND",
]
# These have something else of the module's name.
HIDING_PLACES = [
    "class Dish:\n    def load(self, vendor=dict()): self.cal = {}",
    "class Dish:\n    def load(self):\n        vendor = dict()\n        self.cal = (lambda: {})()",
    "class Dish:\n    vendor = dict()\n    cal = {}\n    def load(self): pass",
    "class Dish:\n    vendor = dict()\n    def load(self): self.cal = {}",
]


def case(heading, call, place):
    return Case({
        "vendor.py": VENDOR,
        "config.py": CONFIG,
        "dish.py": f"{heading}\n{place.format(call)}\n    def track(self): self.cal.upper()",
        "script.py": "from dish import Dish\nd = Dish(); d.load(); d.track()",
    })


main(case(*call, place) for call, place in [*product(CALLS, PLACES), *product([DOWNLOAD], HIDING_PLACES)])
