#!/usr/bin/env python3
"""Checks that each name in README.md's table of the standard library is Python's, and that $PROGRAM knows it."""
import importlib
import pathlib
import re
import sys

from harness import output_of

readme = (pathlib.Path(__file__).parent.parent / "README.md").read_text()
rows = re.findall(r"^\| ([\w.]+) \| (`.*`) \|$", readme.partition("| Module | Names |")[2], re.MULTILINE)
assert len(rows) > 30, "the table wasn't found"

lines = []
for module, names in rows:
    lines.append(f"import {module}")
    for name in re.findall(r"`(\w+)`", names):
        if module != "telnetlib" or sys.version_info < (3, 13):  # Python has dropped it since.
            assert hasattr(importlib.import_module(module), name), f"Python has no {module}.{name}"
        lines.append(f"{module}.{name}{'' if module == 'sys' else '()'}.close()")

pathlib.Path("dish.py").write_text("class Dish:\n    def close(self): self.link = None\n")
pathlib.Path("script.py").write_text("\n".join([*lines, "unknown().close()"]))
assert output_of("check", "-c", "dish.py", "script.py") == (
    f"script.py:{len(lines) + 1}: not checked: it isn't known which object close belongs to\n"
    "0 calls checked, 0 premature, 1 place not checked.\n"
)
