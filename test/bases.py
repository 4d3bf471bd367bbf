#!/usr/bin/env python3
"""Compares $PROGRAM with Python on classes that inherit, override and call their bases' methods."""
from harness import indented
from random_paths import ATTRIBUTES, METHODS, Writer, main

# Each class with its bases. In a diamond, Left's super() is Right for a Dish, and Base for a Left.
FAMILIES = [
    {"Base": [], "Dish": ["Base"]},
    {"Base": [], "Left": ["Base"], "Dish": ["Left"]},
    {"Base": [], "Left": ["Base"], "Right": ["Base"], "Dish": ["Left", "Right"]},
    {"Base": [], "Left": ["Base"], "Right": ["Base"], "Dish": ["Right", "Left"]},
]


class BaseWriter(Writer):
    def action(self, number):
        if not self.bases or self.random.random() < 0.6:
            return super().action(number)
        name = f"m{self.random.choice([number, self.random.randint(0, number)])}"
        skipped = self.random.choice([self.name, *(base for base in self.bases if base != "Base")])
        calls = [f"super().{name}()"] * 2
        calls += [f"super({skipped}, self).{name}()", f"{self.random.choice(self.bases)}.{name}(self)"]
        return self.random.choice(calls)

    def method(self, number):
        if not self.bases or self.random.random() < 0.8:
            return super().method(number)
        earlier = self.random.randint(0, number)
        values = [f"Base.m{earlier}"] + [f"lambda self: self.m{earlier}()"] * (earlier < number)
        return [f"m{number} = {self.random.choice(values)}"]

    def start(self):
        """Returns the lines that give a new object its attributes. Only the class gives it c."""
        if not self.bases:
            return ["c = None", "def __init__(self): self.a = self.b = None", "def ready(self): return bool(self.a)"]
        store = f"self.{self.random.choice(ATTRIBUTES)} = {self.random.choice([1, 1, None])}"
        return self.random.choice([
            ["pass"],
            [f"c = {self.random.choice([1, None])}"],
            [f"def __init__(self): super().__init__(); {store}"],
            [f"def __init__(self): {store}; super().__init__()"],
            [f"def __init__(self): {self.bases[-1]}.__init__(self); {store}"],
        ])

    def classes(self):
        lines = []
        for self.name, self.bases in self.random.choice(FAMILIES).items():
            numbers = [number for number in range(METHODS) if not self.bases or self.random.random() < 0.5]
            methods = [line for number in numbers for line in self.method(number)]
            lines += [f"class {self.name}({', '.join(self.bases)}):", *indented(self.start() + methods)]
        return lines


main(BaseWriter, programs=120)
