#!/usr/bin/env python3
"""Compares $PROGRAM with Python on scripts and methods that use `with` on the antenna itself."""
from harness import indented
from random_paths import ATTRIBUTES, Writer, main

IN_SCRIPTS = ["with d:", "with d:", "with e:", "with d as e:", "with Dish() as d:"]


class ManagerWriter(Writer):
    managers = []  # The `with` lines that the code being written may have

    def statement(self, leaf, test, depth, jumps):
        if depth and self.managers and self.random.random() < 0.3:
            return [self.random.choice(self.managers), *indented(self.block(leaf, test, depth - 1, jumps))]
        return super().statement(leaf, test, depth, jumps)

    def special_method(self, heading, action, ending):
        body = self.block(action, lambda: self.attribute_test("self"), 1, [ending])
        return indented([heading, *indented([*body, ending])])

    def cleanup(self):
        # __exit__ is also a handler, which may start after any part of the block. So the command is only
        # exact about one that needs nothing, and that doesn't ask whether there was an exception.
        if self.is_simple:
            return f"self.{self.random.choice(ATTRIBUTES)} = {self.random.choice([1, None])}"
        return self.random.choice([self.action(0)] * 3 + ["if kind is not None: return"])

    def classes(self):
        enter = self.special_method("def __enter__(self):", lambda: self.action(0), "return self")
        leave = self.special_method("def __exit__(self, kind=None, *error):", self.cleanup, "return False")
        self.managers = self.random.choice([[], ["with self:"]])
        return super().classes() + enter + leave

    def script(self):
        self.managers = IN_SCRIPTS
        lines = super().script()
        prepare = ["d.a = d.b = d.c = e.a = e.b = e.c = 1"] * (self.random.random() < 0.5)
        body = lines[lines.index("e = Dish()") + 1:]
        return ["def helper(p):", "    with p: p.m0()", "d = Dish()", "e = Dish()", *prepare, *body]


main(ManagerWriter, programs=150)
