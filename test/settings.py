#!/usr/bin/env python3
"""Compares $PROGRAM with Python on classes whose optional settings, s and t, are handed on or used."""
import re

from random_paths import Writer, main

# Ways to get at a setting as it is
ROUTES = ["self.{}", "self.{}", "self._get_{}()", "self._{}", "self._echo(self.{})", "(kept := self.{})"]

# What's done with it. The command has to be exact about these.
USES = [
    "accept({})",
    "accept(key={})",
    "accept([1, {}])",
    "accept(({}, 1), {{'k': [{}]}})",
    "accept(**{{'k': {}}})",
    "options = {{'k': {}}}\noptions['j'] = 1\naccept(**options)",
    "value = {}\naccept(value)",
    "self._forward({})",
    "self._use_if_given({})",
    "value = {}\nif value: value.real",
    "if coin(): return {}",
    "if coin(): return 1, {}",
    "{}.real",
    "{} + 1",
    "float({})",
    "accept(-{})",
    "self._use({})",
    "self._refuse({})",
    "[{}][0].real",
    "for item in [{}]: item.real",
]

# It may be cautious about these, but mustn't miss a failure.
OTHER_USES = [
    "self.a = {}",
    "self._store({})",
    "self.b = dict().get('k', {})",
    "self._use_first([{}])",
    "me = self\nme._use({})",
]


class SettingWriter(Writer):
    library = "def accept(*values, **named): pass\ndef insist(value): value.real"

    # Another method assigns c, so that's no setting.
    constructor = """\
def __init__(self, s=None, t=None, c=None): self.a = self.b = None; self.s, self.t, self.c = s, t, c
    def _load(self): self.c = 1
    def _set(self, s=None): self.s = s
    def _get_s(self): return self.s
    def _get_t(self): return self.t
    @property
    def _s(self): return self.s
    @property
    def _t(self): return self.t
    def _echo(self, value): return value
    def _forward(self, value): accept(value)
    def _use(self, value): value.real
    def _use_if_given(self, value): value and value.real
    def _use_first(self, values): values[0].real
    def _store(self, value): self.a = value
    def _refuse(self, value):
        if value is None: raise Premature"""

    def __init__(self, seed):
        super().__init__(seed)
        self.has_harmless_needs = not self.is_simple

    def action(self, number):
        if self.random.random() < 0.6:
            return super().action(number)
        if self.random.random() < 0.1:
            return self.random.choice(["insist(self.c)", "self._set(1)", "self._set()"])
        use = self.random.choice(USES if self.is_simple else USES + OTHER_USES)
        setting = self.random.choice(ROUTES).format(self.random.choice("st"))
        return use.format(setting, setting)

    def script(self):
        def construct(_):
            return self.random.choice(["Dish()", "Dish(1)", "Dish(t=1)", "Dish(1, 1, 1)"])

        return [re.sub(r"Dish\(\)", construct, line) for line in super().script()]


main(SettingWriter, programs=120)
