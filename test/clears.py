#!/usr/bin/env python3
"""Compares $PROGRAM with Python on each way to clear an attribute, with each way to need it."""
from itertools import product

from harness import indented
from whole_runs import main, with_dish

PROPERTY = """
@property
def band(self): return self.cal
@band.setter
def band(self, value): self.cal = value
@band.deleter
def band(self): self.cal = None
"""

CLEARS = [
    "self.cal = None", "self.cal = False", "del self.cal", "self.band = None", "del self.band", "delattr(self, 'band')",
    "self.cal, _ = False, 1", "pass",
]
USES = [
    "self.cal.upper()", "self.cal.upper", "old, self.cal = self.cal, 'ka'\nold.upper()", "self.band.upper()",
    "self.cal[0]", "self.cal[int()]", "for _ in self.cal: pass", "len(self.cal)", "if not self.cal: raise Premature",
]

EMPTYINGS = [
    "self.queue = []", "self.queue = tuple()", "self.queue = collections.deque()", "self.queue.clear()",
    "self.queue = collections.deque(maxlen=9)", "self.queue = collections.defaultdict(list)", "self.queue.pop()",
    "self.queue[:] = []", "self.queue[0:] = ()", "del self.queue[:]", "del self.queue[0]",
    "queue = self.queue\nself.load()\nqueue.clear()", "queue = self.queue\nself.load()\nwhile queue: queue.pop()",
    "old, self.queue = self.queue, [2]\nold.clear()", "self.queue[:] = [2]", "pass",
]
QUEUE = """
def start(self): self.queue = []
def add(self): self.queue.append(1)
def send(self):
    if not self.queue: raise Premature
"""

CLASS_WIDE = [
    "@classmethod\ndef stow(cls): cls.gain = {}",
    "def stow(self): type(self).gain = {}",
    "def stow(self): self.__class__.gain = {}",
    "def stow(self): Dish.gain = {}",
    "def stow(self): setattr(Dish, 'gain', {})",
]


def method(name, body):
    return "\n".join([f"def {name}(self):", *indented(body.splitlines()), ""])


def cases():
    for clear, use, is_again in product(CLEARS, USES, [False, True]):
        methods = PROPERTY + method("stow", clear) + method("use", use)
        yield with_dish(f"d.load(); d.stow(); {'d.load(); ' * is_again}d.use()", methods)
    for clear in CLEARS:
        if "False" not in clear:  # Only a class's own False counts against reading a part.
            yield with_dish(f"d.load(); {clear.replace('self', 'd')}; d.track()", PROPERTY)
    for emptying in EMPTYINGS:
        yield with_dish("d.start(); d.add(); d.stow(); d.send()", QUEUE + method("stow", emptying))
    for form, value in product(CLASS_WIDE, ["None", "'high'", "'high' if coin() else None"]):
        methods = f"gain = 'low'\ndef use(self): self.gain.upper()\n{form.format(value)}"
        yield with_dish("Dish().stow(); d.use()", methods, may_be_listed=True)


main(cases())
