#!/usr/bin/env python3
"""Runs $PROGRAM on chains of 200 prerequisites and 100 modes, 2,000 branches in a script, 200 flags, 20 logs and
40 overrides."""
import os
import subprocess

METHODS, MODES, BRANCHES = 200, 100, 2000

with open("dish.py", "w") as file:
    print("class Dish:\n    def m0(self): self.a0 = 1", file=file)
    for n in range(1, METHODS):
        print(f"    def m{n}(self): self.a{n} = self.a{n - 1}.x", file=file)

with open("script.py", "w") as file:
    print("from dish import Dish\nd = Dish()\ndef call(dish): dish.m0()", file=file)
    for n in range(BRANCHES):
        print(f"if x{n}: call(d)", file=file)
    print(f"d.m{METHODS - 1}()", file=file)


def output_of(*arguments):
    return subprocess.run([os.environ["PROGRAM"], *arguments], capture_output=True, text=True, timeout=60).stdout


chain = " -> ".join(f"m{n}()" for n in range(METHODS - 1))
assert f"{chain} -> m{METHODS - 1}()\n" in output_of("guide", "dish.py")
report = output_of("check", "-c", "dish.py", "script.py")
assert report.endswith(f"call first: {chain}\n2 calls checked, 1 premature.\n")

# The flags have too many ways to be true and false together for each way to be followed.
with open("dish.py", "a") as file:
    print("    def go(self):", file=file)
    for n in range(METHODS):
        print(f"        has{n} = self.a{n} is not None", file=file)
    for n in range(METHODS):
        print(f"        if has{n}: self.a{n}.x", file=file)
    print(f"        if not ({' and '.join(f'has{n}' for n in range(METHODS))}): raise Refusal", file=file)

assert f"{chain} -> m{METHODS - 1}() -> go()\n" in output_of("guide", "dish.py")

# A mode with 100 values is stepped through in order, with an interlock and a switch for each.
with open("dish.py", "w") as file:
    print("class Dish:\n    def __init__(self):\n        self.mode = 's0'", file=file)
    for n in range(MODES):
        print(f"        self.busy{n} = self.on{n} = False", file=file)
    for n in range(MODES):
        print(f"    def m{n}(self):\n        assert self.mode == 's{n}' and not self.busy{n}", file=file)
        print(f"        if not self.on{n}: self.a{n} = 1", file=file)
        print(f"        self.mode, self.busy{n}, self.on{n} = 's{n + 1}', True, True", file=file)
    print("    def tick(self): pass", file=file)

with open("script.py", "w") as file:
    print("from dish import Dish\nd = Dish()", file=file)
    for n in range(BRANCHES):
        print(f"if x{n}: d.tick()", file=file)
    print(f"d.m{MODES - 1}()", file=file)

chain = " -> ".join(f"m{n}()" for n in range(MODES - 1))
assert f"{chain} -> m{MODES - 1}()\n" in output_of("guide", "dish.py")
report = output_of("check", "-c", "dish.py", "script.py")
assert report.endswith(f"call first: {chain}\n{BRANCHES + 2:,} calls checked, 1 premature.\n")

# Each log is opened twice, so the way back from each write has to be followed.
LOGS = 20
with open("dish.py", "w") as file:
    print("class Dish:\n    def write(self): self.link.send()", file=file)

with open("script.py", "w") as file:
    for n in range(2 * LOGS):
        print(f"log{n % LOGS} = open(path)", file=file)
    for n in range(BRANCHES):
        print(f"if x: log{n % LOGS}.write(text)", file=file)

assert output_of("check", "-c", "dish.py", "script.py") == "0 calls checked, 0 premature.\n"

# Forty arguments each override an interlock, which is too many to try every way of passing them.
OVERRIDES = 40
with open("dish.py", "w") as file:
    print("class Dish:\n    def __init__(self):", file=file)
    for n in range(OVERRIDES):
        print(f"        self.on{n} = False", file=file)
    print(f"    def go(self, watts, {', '.join(f'force{n}=False' for n in range(OVERRIDES))}):", file=file)
    for n in range(OVERRIDES):
        print(f"        if self.on{n}:\n            if watts > 400 or not force{n}: raise Refusal", file=file)

for watts, last, summary in [("x", "True", "0"), ("x", "x", "1"), ("100 if x else 500", "True", "1")]:
    with open("script.py", "w") as file:
        print(f"from dish import Dish\nd = Dish()\nd.on{OVERRIDES - 1} = True", file=file)
        print(f"d.go({watts}, {'x, ' * (OVERRIDES - 1)}{last})", file=file)

    assert output_of("check", "-c", "dish.py", "script.py").endswith(f"2 calls checked, {summary} premature.\n")
