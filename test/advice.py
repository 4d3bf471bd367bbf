#!/usr/bin/env python3
"""Runs the suggestions for classes whose methods hide a need from $PROGRAM. One that fails has to carry a warning."""
import re
from itertools import product

from harness import output_of, write_files

LIBRARY = """
def insist(dish): dish.link.upper()
def run_now(action): action()
def needs_link(method): return lambda self: (insist(self), method(self))
"""

# Each is a method with this name, which runs this statement. Only the first can be followed.
METHODS = [
    "def {}(self): {}",
    "@needs_link\n    def {}(self): {}",
    "def {}(self): insist(self); {}",
    "def {}(self): run_now(lambda: self.link.upper()); {}",
    "def {}(self): eval('self.link.upper()'); {}",
]

for load, aim in product(METHODS, repeat=2):
    classes = f"""
class Dish:
    link = cal = target = None
    {load.format("load", "self.cal = 'ku'")}
    {aim.format("aim", "self.target = self.cal.upper()")}
    def send(self): self.target.upper()
"""
    write_files({"dish.py": classes, "script.py": "from dish import Dish\nDish().send()"})
    report = output_of("check", "-c", "dish.py", "script.py")
    page = output_of("guide", "dish.py").partition("  send()\n")[2]
    for advice in (report, page):
        steps = re.findall(r"(\w+)\(\)", re.search(r"(call first|order):.*", advice)[0])
        try:
            exec(LIBRARY + classes + "d = Dish()\n" + "".join(f"d.{step}()\n" for step in steps + ["send"]), {})
            works = True
        except AttributeError:
            works = False
        assert works != ("may need more" in advice), f"it {'works' if works else 'fails'}:{classes}{advice}"
