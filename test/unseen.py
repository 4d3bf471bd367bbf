#!/usr/bin/env python3
"""Makes up classes as modes.py does, but with their constants in states.py, which $PROGRAM isn't given.

- A call that fails in any run has to be reported or listed.
- Each suggestion has to work from each state that reaches its call, and so has each order in the guide.
"""
import re
import sys
import types

from harness import Machine, output_of
from modes import ModeWriter, check_sequence

STATES = "import enum\nA, B, C = 'abc'\nBOTH = (A, B)\nclass Band(enum.Enum): A = 1; B = 2; C = 3"
NAMINGS = [
    ("from states import Band", ["Band.A", "Band.B", "Band.C"]),
    ("from states import Band as Kind", ["Kind.A", "Kind.B", "Kind.C"]),
    ("from states import *", ["A", "B", "C"]),
    ("import states", ["states.Band.A", "states.Band.B", "states.Band.C"]),
    ("import states as s", ["s.A", "'b'", "s.C"]),
    ("import states\nA, B = states.A, states.B", ["A", "B", "Dish.LAST"]),
]


class UnseenWriter(ModeWriter):
    def __init__(self, seed):
        super().__init__(seed)
        self.imports, self.constants = self.random.choice(NAMINGS)

    def guard(self):
        mode, first, second = f"self.{self.random.choice(['mode', 'band'])}", self.constant(), self.constant()
        forms = [f"self._expect({first}, {second})", f"self._need({first})", "self._need()"]
        forms += [f"assert {mode} in {group}" for group in ("every.BOTH", "SOME", "self.SOME", f"[{first}, None]")]
        forms += [f"assert {mode} != self.LAST", f"assert {mode} != 'b'", f"was = {mode}\nassert was != {first}"]
        forms += [f"match {mode}:\n    case every.A | every.Band.A: raise Premature"]
        return self.random.choice(forms) if self.random.random() < 0.4 else super().guard()

    def classes(self):
        lines = super().classes()
        more = [
            "    LAST, SOME = every.C, SOME",
            "    def _expect(self, *modes): assert self.mode in modes",
            f"    def _need(self, mode={self.constants[0]}): assert self.mode == mode",
        ]
        start = ["import states as every", self.imports, f"SOME = ({self.constants[0]}, {self.constants[1]})"]
        return [*start, *lines[lines.index("class Base:"):], *more]


def compare(writer, counts):
    classes, script = "\n".join(writer.classes()), "\n".join(writer.script())
    for name, text in {"dish.py": classes, "script.py": script + "\nfrom dish import *"}.items():
        with open(name, "w") as file:
            file.write(text + "\n")

    machine = Machine("", f"{writer.library}\n{classes}")
    report = output_of("check", "-c", "dish.py", "script.py")
    reported = re.findall(r"^script.py:(\d+): Dish.(\w+) is premature\n((?:    .*\n)*)", report, re.M)
    listed = re.findall(r"^script.py:(\d+): not checked: \w+ isn't known, and (\w+) may refuse it", report, re.M)
    failures, states, _ = machine.watch(script, (), ())
    missed = failures - {(int(line), name) for line, name, *_ in reported + listed}
    assert not missed, f"{missed} fail"
    counts["failures found"] += len(failures)

    # No earlier call can help a method that refuses what it has itself failed to work out.
    page = output_of("guide", "dish.py").partition("class Dish")[2]
    doubtful = re.findall(r"^  (m\d)\(\)\n(?:    .*\n)*    warning: +it gives \w+ a value", page, re.M)
    for line, name, details in reported:
        if name not in doubtful and (steps := re.search(r"call first: (.*)", details)):
            for dish in states.get((int(line), name), {}).values():
                check_sequence(machine, dish, [*steps[1].split(" -> "), f"{name}()"], [])
                counts["suggestions run"] += 1
    for call, order in re.findall(r"^  (m\d\(\))\n    order: +(can be.*|.*->.*)\n", page, re.M):
        if call[:2] not in doubtful:
            check_sequence(machine, machine.names["Dish"](), order.split(" -> ") if "->" in order else [call], [])
            counts["orders run"] += 1


sys.modules["states"] = types.ModuleType("states")
exec(STATES, vars(sys.modules["states"]))
counts = dict.fromkeys(["failures found", "suggestions run", "orders run"], 0)
for seed in range(*map(int, sys.argv[1:] or [0, 180])):
    try:
        compare(UnseenWriter(seed), counts)
    except AssertionError as error:
        sys.exit(f"seed {seed}: {error}")
print(counts)
assert min(counts.values()) >= 3, "too little was tried"
