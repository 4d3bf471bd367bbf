#!/usr/bin/env python3
"""Compares $PROGRAM with Python on scripts that take values from one object and give them to another."""
import re

from random_paths import ATTRIBUTES, Writer, main

SOURCES = ["{0}.{1}", "{0}.s", "{0}._get()", "{0}._spare", "{0}._find()", "{0}._find() or 1", "{0}._make()"]
MOVES = ["{0}.{1} = {2}", "{0}._put_{1}({2})", "taken = {2}; {0}.{1} = taken"]


class ResultWriter(Writer):
    constructor = """\
def __init__(self, s=None): self.a = self.b = self.c = 1; self.s = s
    def _get(self): return self.s
    @property
    def _spare(self): return self.s
    def _find(self): return next(iter([1] if coin() else []), None)
    def _make(self): return 1
    def _put_a(self, value): self.a = value
    def _put_b(self, value): self.b = value
    def _put_c(self, value): self.c = value"""

    def move(self):
        def place():
            return self.random.choice("dde"), self.random.choice(ATTRIBUTES)

        return self.random.choice(MOVES).format(*place(), self.random.choice(SOURCES).format(*place()))

    def script(self):
        def vary(found):
            return self.random.choice(["Dish()", "Dish(1)"]) if found[1] else f"{self.move()}; {found[0]}"

        return [re.sub(r"(Dish\(\))|\b[de]\.m\d\(\)", vary, line) for line in super().script()]


main(ResultWriter, programs=120)
