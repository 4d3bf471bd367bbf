#!/usr/bin/env python3
"""Makes up methods and scripts that fail and clean up, runs them, and compares that with $PROGRAM.

Whatever README.md says may fail really can here, and any handler may get any exception. So a call at the end of
the script has to be reported if some run leaves a value that it refuses, and only then.
"""
import random
import re

from harness import Machine, indented, output_of, try_seeds, write_files

METHODS = 3
VALUES = {
    "moving": ["True", "False", "False", "off"],
    "ready": ["True", "True", "False"],
    "cal": ["None", "1", "one"],
    "mode": ["'idle'", "'scan'", "IDLE", "Dish.IDLE", "{}.IDLE"],
}
CHECKS = {"moving": "not self.moving", "ready": "self.ready", "cal": "self.cal is not None", "mode": "self.mode == IDLE"}
LIBRARY = """
def caught(): return Flaky if coin() else ()
class Table:
    def __getitem__(self, key): flaky()
    def __setitem__(self, key, value): flaky()
    def __set__(self, owner, value): flaky()
table = Table()
"""


class CleanupWriter:
    def __init__(self, seed):
        self.random = random.Random(seed)
        self.attributes = self.random.sample(sorted(VALUES), 2)

    def store(self, owner, has_copies):
        first, second = self.random.sample(self.attributes, 2)
        value, other = (self.random.choice(VALUES[name]).format(owner) for name in (first, second))
        forms = [f"{owner}.{first} = {value}"] * 4 + [f"{owner}.{first}, {owner}.{second} = {value}, {other}"]
        forms += [f"{owner}.{first} = old_{first}"] * 3 + [f"{owner}.target = home"] if has_copies else []
        return self.random.choice(forms)

    def failure(self, owner):
        forms = ["flaky()", "table[0]", "table[0] = 1", "{0}.note = table[0]", "{0}.speed = 0", "{0}.gain = 0"]
        return self.random.choice(forms).format(owner)

    def block(self, owner, calls, depth):
        return [line for _ in range(self.random.randint(1, 2)) for line in self.statement(owner, calls, depth)]

    def statement(self, owner, calls, depth):
        if depth == 0 or self.random.random() < 0.4:
            return [self.random.choice([self.store(owner, owner != "d")] * 5 + [self.failure(owner), *calls])]
        first, second = (indented(self.block(owner, calls, depth - 1)) for _ in range(2))

        # Unless a `try` begins with a store, it's taken to be able to fail at once.
        start = self.random.choice([self.failure(owner), f"{owner}.{self.attributes[0]} = {VALUES[self.attributes[0]][1]}"])
        endings = [["finally:", *second]] * 3 + [["except caught():", *second]]
        endings += [[f"except{kind}:", *second, "    raise"] for kind in ("", " BaseException", " caught()")]
        return ["try:", f"    {start}", *first, *self.random.choice(endings)]

    def method(self, number):
        owner = self.random.choice(["self", "self", "self", "me"])
        start = ["flaky()", "off, one = False, 1", "home = self.home", *(["me = self"] if owner == "me" else [])]
        start += [f"old_{name} = self.{name}" for name in self.attributes]
        calls = [f"self.m{earlier}()" for earlier in range(number)]
        return [f"def m{number}(self):", *indented(start + self.block(owner, calls, 2))]

    def classes(self):
        body = [
            "IDLE, gain = 'idle', Table()",
            "def __init__(self): self.moving, self.ready, self.cal, self.mode, self.home = False, True, 1, IDLE, 1",
            "@property",
            "def speed(self): return 0",
            "@speed.setter",
            "def speed(self, to): flaky()",
            *(f"def check_{name}(self): assert {check}" for name, check in CHECKS.items()),
            *(line for number in range(METHODS) for line in self.method(number)),
        ]
        return ["IDLE = 'idle'", "class Dish:", *indented(body)]

    def script(self):
        calls = [f"d.m{number}()" for number in range(METHODS)]
        body = self.random.choice([[self.random.choice(calls)], ["flaky()", *self.block("d", calls * 2, 1)]])
        return ["d = Dish()", "off, one = False, 1", "try:", *indented(body), "except Flaky: pass"]


def compare(seed, counts):
    writer = CleanupWriter(seed)
    classes, script = "\n".join(writer.classes()), "\n".join(writer.script())
    checks = "".join(f"\nd.check_{name}()" for name in writer.attributes)
    write_files({"dish.py": classes, "script.py": f"{script}{checks}\nfrom dish import *"})

    machine, refused = Machine(LIBRARY, classes), set()

    def run():
        names = dict(machine.names)
        exec(script, names)
        refused.update(name for name in writer.attributes if machine.call(names["d"], f"check_{name}") != "ok")

    is_complete = machine.each_run(run)
    report = output_of("check", "-c", "dish.py", "script.py")
    reported = set(re.findall(r"Dish.check_(\w+) is premature", report))
    assert report.count("premature\n") == len(reported) and "not checked" not in report, report
    assert refused <= reported, f"{refused - reported} may be left wrong"
    assert reported <= refused or not is_complete, f"{reported - refused} is always put right"
    counts["refusals found"] += len(refused)
    counts["safe calls"] += len(writer.attributes) - len(reported)


try_seeds(compare, programs=300, counted=["refusals found", "safe calls"], at_least=10)
