#!/usr/bin/env python3
"""Compares $PROGRAM with Python as modes.py does, but with the constants in states.py, which it isn't given."""
import sys
import types

from random_modes import ModeWriter, main

STATES = "import enum\nA, B, C = 'abc'\nBOTH = (A, B)\nclass Band(enum.Enum): A = 1; B = 2; C = 3"
NAMINGS = [
    ("from states import Band", ["Band.A", "Band.B", "Band.C"]),
    ("from states import Band as Kind", ["Kind.A", "Kind.B", "Kind.C"]),
    ("from states import *", ["A", "B", "C"]),
    ("import states", ["states.Band.A", "states.Band.B", "states.Band.C"]),
    ("import states as s", ["s.A", "'b'", "s.C"]),
    ("import states\nA, B = states.A, states.B", ["A", "B", "Dish.LAST"]),
]


class UnseenWriter(ModeWriter):
    def __init__(self, seed):
        super().__init__(seed)
        self.imports, self.constants = self.random.choice(NAMINGS)

    def unknown_modes(self):
        return {"mode", "band"}

    def guard(self):
        mode, first, second = f"self.{self.random.choice(['mode', 'band'])}", self.constant(), self.constant()
        forms = [f"self._expect({first}, {second})", f"self._need({first})", "self._need()"]
        forms += [f"assert {mode} in {group}" for group in ("every.BOTH", "SOME", "self.SOME", f"[{first}, None]")]
        forms += [f"assert {mode} != self.LAST", f"assert {mode} != 'b'", f"was = {mode}\nassert was != {first}"]
        forms += [f"match {mode}:\n    case every.A | every.Band.A: raise Premature"]
        return self.random.choice(forms) if self.random.random() < 0.4 else super().guard()

    def classes(self):
        lines = super().classes()
        more = [
            "    LAST, SOME = every.C, SOME",
            "    def _expect(self, *modes): assert self.mode in modes",
            f"    def _need(self, mode={self.constants[0]}): assert self.mode == mode",
        ]
        start = ["import states as every", self.imports, f"SOME = ({self.constants[0]}, {self.constants[1]})"]
        return [*start, *lines[lines.index("class Base:"):], *more]


sys.modules["states"] = types.ModuleType("states")
exec(STATES, vars(sys.modules["states"]))
main(UnseenWriter, programs=180)
