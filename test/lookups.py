#!/usr/bin/env python3
"""Compares $PROGRAM with Python on classes that store what lookups give, with any kind of fallback."""
from random_paths import ATTRIBUTES, Writer, main

LOOKUPS = [
    "table().get('k', {})",
    "table().pop('k', {})",
    "table().setdefault('k', {})",
    "next(iter(items()), {})",
    "next((item for item in items() if item), {})",
    "min(items(), default={})",
    "max(items(), key=abs, default={})",
    "getattr(thing(), 'k', {})",
    "getattr(thing(), 'K'.lower(), {})",
    "getenv('NO_SUCH_SETTING', {})",
    "getenv('NO_SUCH_SETTING', default={})",
    "config().getint('s', 'k', fallback={})",
]

STORES = [
    "self.{attribute} = {value}",
    "found = {value}\nself.{attribute} = found",
    "self.{attribute} = {value} or 1",
    "self.{attribute}, _ = {value}, 1",
]


class LookupWriter(Writer):
    library = """
from configparser import ConfigParser
from os import getenv
from types import SimpleNamespace
def table(): return {"k": 1} if coin() else {}
def items(): return list(table().values())
def pairs(): return {key: (value, value) for key, value in table().items()}
def thing(): return SimpleNamespace(**table())
def config():
    parser = ConfigParser()
    parser["s"] = table()
    return parser
"""

    def fallback(self):
        plain = self.random.choice(["None", "None", "1", "1", "nothing", "(1 if coin() else None)", None])
        return plain or self.lookup()

    def lookup(self):
        return self.random.choice(LOOKUPS).format(self.fallback())

    def action(self, number):
        if self.random.random() < 0.5:
            return super().action(number)
        attribute = self.random.choice(ATTRIBUTES)
        if self.random.random() < 0.1:
            return f"nothing = None\n_, self.{attribute} = pairs().get('k', ({self.fallback()}, {self.fallback()}))"
        return "nothing = None\n" + self.random.choice(STORES).format(attribute=attribute, value=self.lookup())


main(LookupWriter, programs=120)
