"""Makes up classes with modes, interlocks and switches, runs scripts on them, and compares that with $PROGRAM.

- A call that fails in any run has to be reported. It may be listed instead, if some mode isn't known.
- Each suggestion has to work from each state that reaches its call, and so has each order in the guide.
- What the guide says that a method sets a mode to has to be so afterward.
- Where nothing is left to chance and every mode is known, no call before the first that fails may be reported.
"""
import copy
import random
import re

from harness import Machine, indented, output_of, premature_calls, try_seeds, write_files
from random_paths import Writer

METHODS = 6
CONSTANTS = [
    ["'a'", "'b'", "'c'"],
    ["0", "1", "2"],
    ["Band.A", "Band.B", "Band.C"],
    ["A", "B", "Dish.C"],
]
PREAMBLE = ["import enum", "A, B = 'a', 'b'", "class Band(enum.Enum): A = 1; B = 2; C = 3"]


class ModeWriter(Writer):
    def __init__(self, seed):
        self.random, self.is_simple, self.is_exact = random.Random(seed), False, seed % 3 == 0
        self.constants = self.random.choice(CONSTANTS)
        self.has_unknowns = seed % 3 == 1
        self.library = "def sensed(*values): return values[coin() + coin()]\ndef launched(): return object()"

    def unknown_modes(self):
        """Returns the attributes whose values $PROGRAM may say that it doesn't know."""
        return {"mode"} if self.has_unknowns else set()

    def constant(self):
        return self.random.choice(self.constants)

    def attribute_test(self, owner):
        mode = f"{owner}.{self.random.choice(['mode', 'mode', 'band'])}"
        forms = [f"{mode} == {self.constant()}", f"{mode} != {self.constant()}", f"{self.constant()} == {mode}"]
        forms += [f"{mode} {word} ({self.constant()}, {self.constant()})" for word in ("in", "not in")]
        forms += [f"{mode} {word} {self.constant()}" for word in ("is", "is not") if "Band" in self.constants[0]]
        forms += [f"{owner}.on", f"not {owner}.on", f"{owner}.busy", f"{owner}.job is None", f"{owner}.is_first()"]
        return self.random.choice(forms)

    def statement(self, leaf, test, depth, jumps):
        if not self.is_exact:
            return super().statement(leaf, test, depth, jumps)
        if depth == 0 or self.random.random() < 0.6:
            return leaf().splitlines()
        first, second = (indented(self.block(leaf, test, depth - 1, jumps)) for _ in range(2))
        return [f"if {test()}:", *self.random.choice([first, [*first, "else:", *second], [f"    {jumps[0]}"]])]

    def assignment(self, owner):
        forms = [f"mode = {self.constant()}"] * 4 + [f"band = {self.constant()}"] * 2
        forms += ["on = True", "on = False", "busy = True", "busy = False", "job = None", "sock = 1", "sock = None"]
        forms += [] if self.is_exact else ["job = launched()"]
        forms += [f"mode = sensed({', '.join(self.constants)})"] if self.has_unknowns else []
        return f"{owner}.{self.random.choice(forms)}"

    def action(self, number):
        forms = [self.assignment("self")] * 8 + ["self.sock.real"]
        forms += [f"self.m{self.random.randrange(number)}()"] if number else []
        return self.random.choice(forms)

    def guard(self):
        mode = f"self.{self.random.choice(['mode', 'mode', 'band'])}"
        accepted = [f"{mode} == {self.constant()}", f"{mode} != {self.constant()}", "self.is_first()"]
        accepted += [f"{mode} {word} ({self.constant()}, {self.constant()})" for word in ("in", "not in")]
        accepted += [f"{mode} == {self.constant()} or {mode} == {self.constant()}", f"self.state != {self.constant()}"]
        accepted += ["not self.busy", "self.job is None", f"not self.busy and {mode} != {self.constant()}"]
        forms = ["if not ({}): raise Premature", "assert {}", "self._require({})", "ok = {}\nassert ok"]
        guard = self.random.choice(forms).format(self.random.choice(accepted))
        if self.random.random() < 0.2:
            return "\n".join([f"if {self.attribute_test('self')}:", *indented(guard.splitlines())])
        return guard

    def method(self, number):
        guard = self.guard().splitlines() if self.random.random() < 0.6 else []
        body = self.block(lambda: self.action(number), lambda: self.attribute_test("self"), 2, ["return"])
        return [f"def m{number}(self):", *indented(guard + body)]

    def classes(self):
        base = [
            "def __init__(self):",
            f"    self.mode, self.band = {self.constant()}, {self.constant()}",
            "    self.on = self.busy = False",
            "    self.job = self.sock = None",
            "def _require(self, ok):",
            "    if not ok: raise Premature",
            f"def is_first(self): return self.mode == {self.constants[0]}",
            "@property",
            "def state(self): return self.mode",
            "def select(self, band): self.band = band",
            # So that these are interlocks and a mode, whichever guards are drawn
            f"def _check(self): assert not self.busy and self.job is None and self.band != {self.constant()}",
        ]
        methods = ["C = 'c'", *(line for number in range(METHODS) for line in self.method(number))]
        return [*PREAMBLE, "class Base:", *indented(base), "class Dish(Base):", *indented(methods)]

    def script(self):
        def leaf(name, extras):
            call = f"{name}.m{self.random.randrange(METHODS)}()"
            others = [f"{name}.select({self.constant()})", self.assignment(name), *extras]
            return self.random.choice([call] * 8 + others)

        helper = self.block(lambda: leaf("p", []), lambda: self.attribute_test("p"), 1, ["return"])
        body = self.block(lambda: leaf("d", ["helper(d)"]), lambda: self.attribute_test("d"), 2, ["raise Flaky"], 6)
        return ["def helper(p):", *indented(helper), "d = Dish()", *body, "helper(d)"]


def check_sequence(machine, dish, calls, sets):
    def run():
        trial = copy.copy(dish)
        for call in calls:
            name, _, argument = call[:-1].partition("(")
            # An argument that isn't shown may be any mode.
            arguments = [] if not argument else ["other"] if argument == "band" else [eval(argument, machine.names)]
            outcome = machine.call(trial, name, *arguments)
            assert outcome != "premature", f"{calls} fails from {vars(dish)}"
            if outcome != "ok":
                return
        for name, values in sets:
            assert getattr(trial, name) in eval(f"[{values.replace(' or ', ', ')}]", machine.names), f"{calls}: {name}"

    machine.each_run(run)


def compare(writer, counts):
    classes, script = "\n".join(writer.classes()), "\n".join(writer.script())
    write_files({"dish.py": classes, "script.py": script + "\nfrom dish import *"})
    machine = Machine("", f"{writer.library}\n{classes}")
    report = output_of("check", "-c", "dish.py", "script.py")
    reported = premature_calls(report)
    calls = {(line, name) for line, name, _ in reported}
    listed = re.findall(r"^script.py:(\d+): not checked: (\w+) isn't known, and (\w+) may refuse it", report, re.M)
    assert len(listed) == report.count(": not checked: "), report
    assert {mode for _, mode, _ in listed} <= writer.unknown_modes(), report
    failures, states, _ = machine.watch(script, (), ())
    missed = failures - calls - {(int(line), name) for line, _, name in listed}
    assert not missed, f"{missed} fail"
    counts["failures found"] += len(failures)
    counts["failures listed"] += len(failures - calls)
    if writer.is_exact and not writer.unknown_modes() and not failures:
        assert not calls & set(states), f"{calls & set(states)} never fail"
        counts["clean scripts"] += not calls

    # No earlier call can help a method that refuses what it has itself failed to work out.
    page = output_of("guide", "dish.py").partition("class Dish")[2]
    warned = re.findall(r"^  (m\d)\(\)\n(?:    .*\n)*    warning: +it gives (\w+) a value", page, re.M)
    doubtful = {name for name, mode in warned if mode in writer.unknown_modes()}
    for line, name, details in reported:
        if name not in doubtful and (steps := re.search(r"call first: (.*)", details)):
            for dish in states.get((line, name), {}).values():
                check_sequence(machine, dish, [*steps[1].split(" -> "), f"{name}()"], [])
                counts["suggestions run"] += 1

    entries = re.findall(r"^  (m\d)\(\)\n    order: +(can be.*|.*->.*)\n((?:    .*\n)*)", page, re.M)
    for name, order, details in entries:
        if name not in doubtful:
            sets = re.findall(r"(\w+) = ([^,]*)", "".join(re.findall(r"^    sets: +(.*)", details, re.M)))
            steps = order.split(" -> ") if "->" in order else [f"{name}()"]
            check_sequence(machine, machine.names["Dish"](), steps, sets)
            counts["orders run"] += 1


def main(writer_for, programs, also_counted=()):
    counted = ["failures found", "failures listed", "suggestions run", "orders run", *also_counted]
    try_seeds(lambda seed, counts: compare(writer_for(seed), counts), programs, counted, at_least=3)
