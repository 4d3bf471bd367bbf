#!/usr/bin/env python3
"""Compares $PROGRAM with Python on classes that copy their attributes, and then test, use or store the copies."""
from random_paths import ATTRIBUTES, Writer, main

COPIES = [
    "old = self.{0}\nself.{0} = None",
    "old = self.{0}\nself.{0} = 1",
    "old, self.{0} = self.{0}, 1",
    "first = self.{0}\nself.{0} = 1 if coin() else None\nold = first",
    "old = self.{0} if coin() else self.{1}",
    "_ = (old := self.{0})\nself.{1} = 1",
]

# What's done with the copy. The command has to be exact about these.
USES = [
    "pass",
    "f'{{old}}'",
    "old.real",
    "insist(old)",
    "if old is not None: old.real",
    "if old: insist(old)",
    "insist(old or 1)",
    "old and old.real",
    "insist(old.real if old else 1)",
    "if not old: old = 1\nold.real",
    "self.{0} = old or 1",
]

# It may be cautious about these, but mustn't miss a failure.
OTHER_USES = [
    "self.{0} = old",
    "self.{1} = old",
    "self.{1} = old and old.real",
    "if old: self.{0}.real",
    "if self.{0}: old.real",
    "if not old: self.{0} = 1",
    "(lambda: old.real)()",
    "run_now(lambda: old.real)",
    "for item in [old]: item.real",
]

BETWEEN_ATTRIBUTES = [
    "self.{1} = self.{0}",
    "self.{1} = self.{0}\nself.{0} = 1",
    "self.{0}, self.{1} = self.{1}, self.{0}",
    # The method checks its own work on only some paths.
    "self.{0} = 1 if coin() else None\nold, self.{0} = self.{0}, 1\nif coin() and not old: raise Flaky\nself.{1} = old",
]


class CopyWriter(Writer):
    library = "def insist(value): value.real\ndef run_now(action): action()"

    def __init__(self, seed):
        super().__init__(seed)
        self.has_harmless_needs = not self.is_simple

    def guard(self):
        names = self.random.sample(ATTRIBUTES, 2)
        return self.random.choice(COPIES).format(*names) + "\nif old is None: raise Premature"

    def action(self, number):
        names = self.random.sample(ATTRIBUTES, 2)
        match self.random.randrange(10):
            case 0:
                return "self.previous = self.{0}\nself.{0} = 1".format(*names)
            case 1:
                return "saved = self.{0}\nself.{0} = 1\nself.{0}.real\nself.{0} = saved".format(*names)
            case 2 if not self.is_simple:
                return self.random.choice(BETWEEN_ATTRIBUTES).format(*names)
            case 3 | 4 | 5:
                between = [] if self.is_simple or self.random.random() < 0.7 else [super().action(number)]
                use = self.random.choice(USES if self.is_simple else USES + OTHER_USES)
                return "\n".join([self.random.choice(COPIES), *between, use]).format(*names)
        return super().action(number)


main(CopyWriter, programs=150)
