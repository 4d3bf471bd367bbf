#!/usr/bin/env python3
"""Compares $PROGRAM with Python on each way to test an attribute that may be None."""
from itertools import product

from whole_runs import main, with_dish

# Each is true once the dish is loaded, and false while cal is None.
CONDITIONS = [
    "self.cal", "self.cal is not None", "None != self.cal", "self.cal == 'ku'", "isinstance(self.cal, str)",
    "self.cal in ('ku', 'ka')", "self.cal in ['ku']", "self.cal in {'ku', 2}", "self.cal not in (None, '')",
    "not self.cal in [None]", "(cal := self.cal) is not None", "getattr(self, 'cal', None)",
]
BODIES = [
    "if {}: pass",
    "if {}: self.cal.upper()",
    "if not ({}): return\n    self.cal.upper()",
    "if not ({}): self.load()\n    self.cal.upper()",
    "if not ({}): self.cal.upper()",
    "if not ({}): raise Premature",
]

main(
    with_dish(f"{start}d.use()", f"def use(self):\n    {body.format(condition)}")
    for condition, body, start in product(CONDITIONS, BODIES, ["", "d.load(); "])
)
