"""Makes up classes and scripts, runs them in Python, and compares that with what $PROGRAM says.

- A call that fails in any run has to be reported, whatever else is listed as not checked. It's only let off
  if that very object has been tampered with, or been through a call that's listed as being on an unknown one.
- If any run lets `tamper` reach an object, one of the lines that end in "# lost" has to be listed as not checked.
- Each suggestion, and each order in the guide, has to work when it's run.
- What the guide says that a method sets mustn't be None afterward.
- In code that has no loops, handlers or tests of attributes, a script that never fails has to be clean,
  and the guide has to say that a method which never fails on a new object can be called first.

Each script that uses this runs the same comparison on another kind of code, by its own Writer.
"""
import random
import re

from harness import Machine, indented, output_of, premature_calls, try_seeds, write_files

ATTRIBUTES = "abc"
METHODS = 6


class Writer:
    library = ""  # Python that the classes may call, and that $PROGRAM isn't shown
    # Whether a call can be premature and still run, as one does that copies None to another attribute.
    # It's then assumed to go ahead, so nothing is promised about the rest of that run.
    has_harmless_needs = False
    constructor = "def __init__(self): self.a = self.b = self.c = None"

    def __init__(self, seed):
        self.random, self.is_simple = random.Random(seed), seed % 3 == 0

    def block(self, leaf, test, depth, jumps, most=2):
        return [line for _ in range(self.random.randint(1, most)) for line in self.statement(leaf, test, depth, jumps)]

    def statement(self, leaf, test, depth, jumps):
        def body(inner_jumps=jumps):
            return indented(self.block(leaf, test, depth - 1, inner_jumps))

        if depth == 0 or self.random.random() < 0.6:
            return leaf().splitlines()
        condition = "coin()" if self.is_simple else self.random.choice(["coin()", test(), f"coin() and {test()}"])
        match self.random.randrange(3 if self.is_simple else 8):
            case 0:
                return [f"if {condition}:", *body()]
            case 1:
                return [f"if {condition}:", *body(), "else:", *body()]
            case 2:
                return [f"if {condition}: {self.random.choice(jumps)}"]
            case 3:
                return ["while coin():", *body(jumps + ["break", "continue"]), "else:", *body()]
            case 4:
                return ["try:", *body(), "except Flaky:", *body()]
            case 5:
                return ["try:", *body(), "finally:", *body(["pass"])]
            case 6:
                return ["for _ in (1, 2):", *body(jumps + ["break"])]
        return ["flaky()"]

    def attribute_test(self, owner):
        form = self.random.choice(["{} is None", "{} is not None", "not {}", "{}"])
        return form.format(f"{owner}.{self.random.choice(ATTRIBUTES)}")

    def action(self, number):
        """Returns a statement or a few for the method with this number, which may call earlier ones."""
        forms = ["self.{0} = 1"] * 5 + ["self.{0}.real"] * 2
        forms += ["self.{0} = None", "self.{0} = 1 if coin() else None"]
        if number:
            forms.append(f"self.m{self.random.randrange(number)}()")
        return self.random.choice(forms).format(self.random.choice(ATTRIBUTES))

    def guard(self):
        return f"if self.{self.random.choice(ATTRIBUTES)} is None: raise Premature"

    def method(self, number):
        # A guard comes first, since a method that refuses what it has just assigned isn't premature.
        guard = self.guard().splitlines() if self.random.random() < 0.3 else []
        body = self.block(lambda: self.action(number), lambda: self.attribute_test("self"), 2, ["return"])
        return [f"def m{number}(self):", *indented(guard + body)]

    def classes(self):
        methods = [line for number in range(METHODS) for line in self.method(number)]
        others = [self.constructor, "def ready(self): return self.a is not None"]
        return ["class Dish:", *indented(others + methods)]

    def script(self):
        def leaf(names, extras):
            call = f"{self.random.choice(names)}.m{self.random.randrange(METHODS)}()"
            return self.random.choice([call] * 12 + extras)

        def test(names):
            return self.random.choice([self.attribute_test(self.random.choice(names)), f"{names[0]}.ready()"])

        extras = ["d, e = e, d", "e = d", "e = Dish()", "helper(d)", "helper(e)"]
        extras += ["d.a = None", "d.b = 1", "for x in (d, e): helper(x)"]
        helper = self.block(lambda: leaf("p", []), lambda: test("p"), 1, ["return"])
        body = self.block(lambda: leaf("ddde", extras), lambda: test("de"), 2, ["raise Flaky"], most=5)
        return ["def helper(p):", *indented(helper), "d = Dish()", "e = Dish()", *body]


def compare(writer, counts):
    classes, script = "\n".join(writer.classes()), "\n".join(writer.script())
    files = {"dish.py": classes, "script.py": script + "\nfrom dish import Dish"}
    write_files(files)

    machine = Machine(writer.library, classes)
    report = output_of("check", "-c", "dish.py", "script.py")
    reported = premature_calls(report)
    calls = {(line, name) for line, name, _ in reported}
    unknown_lines = set(map(int, re.findall(r"^script.py:(\d+): not checked: it isn't known which", report, re.M)))
    failures, states, is_complete = machine.watch(script, calls if writer.has_harmless_needs else (), unknown_lines)
    assert failures <= calls, f"{failures - calls} fail"
    counts["failures found"] += len(failures)
    if machine.has_leaked:
        places = re.findall(r"(.*):(\d+): not checked", report)
        listed = [files[name].splitlines()[int(line) - 1] for name, line in places]
        assert any(line.endswith("# lost") for line in listed), "an object is lost without a word"
        counts["losses listed"] += 1
    for line, name, details in reported:
        if steps := re.search(r"call first: (.*)", details):
            for dish in states.get((line, name), {}).values():
                machine.check_sequence(dish, re.findall(r"m\d", steps[1]) + [name])
                counts["suggestions run"] += 1
    if writer.is_simple and is_complete and not failures:
        assert not reported, "no run fails"
        counts["clean scripts"] += 1

    pages = dict(re.findall(r"^class (\w+) .*\n((?:(?!class ).*\n)*)", output_of("guide", "dish.py"), re.M))
    assert "Dish" in pages, "the guide leaves out the class"
    for class_name, page in pages.items():
        compare_guide(writer, machine, class_name, page, counts)


def compare_guide(writer, machine, class_name, page, counts):
    entries = re.findall(r"^  (m\d)\(\)\n    order: +(can be called first|.*->.*)\n((?:    .*\n)*)", page, re.M)
    for name, order, details in entries:
        sets = "".join(re.findall(r"^    sets: +(.*)", details, re.M)).replace(",", "").split()
        machine.check_sequence(machine.names[class_name](), re.findall(r"m\d", order) or [name], sets)
        counts["orders run"] += 1
    for name in [f"m{number}" for number in range(METHODS)] if writer.is_simple else []:
        if machine.is_safe_first(class_name, name):
            assert re.search(rf"{name}\(\)\n    order: +can be called first", page), f"{name} never fails at first"


def main(writer_for, programs, also_counted=()):
    counted = ["failures found", "suggestions run", "clean scripts", "orders run", *also_counted]
    try_seeds(lambda seed, counts: compare(writer_for(seed), counts), programs, counted, at_least=10)
