"""What the scripts here share, to run $PROGRAM and to run the same code in Python."""
import collections
import contextlib
import copy
import os
import re
import subprocess
import sys
import types

MAX_RUNS = 300


class Flaky(Exception):
    """A failure that has nothing to do with the order of calls."""


class Premature(BaseException):
    pass


def indented(lines):
    return ["    " + line for line in lines]


def write_files(files):
    """Writes each text at its path, with a line break after it."""
    for path, text in files.items():
        os.makedirs(os.path.dirname(path) or ".", exist_ok=True)
        with open(path, "w") as file:
            file.write(text + "\n")


def output_of(*arguments):
    result = subprocess.run([os.environ["PROGRAM"], *arguments], capture_output=True, text=True)
    expected = 1 if " is premature\n" in result.stdout else 3 if ": not checked: " in result.stdout else 0
    assert result.returncode == expected and not result.stderr, f"exit code {result.returncode}: {result.stderr}"
    return result.stdout


def premature_calls(report):
    """Returns the line, the method's name and the details of each call on a Dish that's reported in script.py."""
    found = re.findall(r"^script.py:(\d+): Dish.(\w+) is premature\n((?:    .*\n)*)", report, re.M)
    return [(int(line), name, details) for line, name, details in found]


def try_seeds(compare, programs, counted, at_least):
    """Calls `compare(seed, counts)` for each program, or for a range of seeds that's on the command line.

    Each of the `counted` things has to have happened `at_least` so often by the end.
    """
    counts = collections.Counter()
    for seed in range(*map(int, sys.argv[1:] or [programs])):
        try:
            compare(seed, counts)
        except AssertionError as error:
            sys.exit(f"seed {seed}: {error}")
    print({name: counts[name] for name in counted})
    assert all(counts[name] >= at_least for name in counted), "too little was tried"


class Machine:
    """Runs code once for each way that its coins can fall, up to MAX_RUNS times."""

    def __init__(self, library, classes):
        self.names = {"coin": self.coin, "flaky": self.flaky, "Flaky": Flaky, "Premature": Premature}
        self.names["tamper"], self.lost, self.has_leaked = self.tamper, set(), False
        exec(library, self.names)
        exec(compile(classes, "dish.py", "exec"), self.names)

    def coin(self):
        if self.used == len(self.coins):
            self.coins.append(False)
        self.used += 1
        return self.coins[self.used - 1]

    def flaky(self):
        if self.coin():
            raise Flaky

    def tamper(self, value):
        """Stands for code that $PROGRAM isn't shown. It may clear any object that it can get at."""
        if isinstance(value, self.names["Dish"]):
            self.has_leaked = True
            if self.coin():
                value.a = value.b = value.c = None
                self.lost.add(value)
        elif isinstance(value, list | tuple | set | dict | types.GeneratorType):
            for item in value.values() if isinstance(value, dict) else value:
                self.tamper(item)

    def each_run(self, action):
        """Calls `action` for each run, with the fewest heads first. Returns whether that was all of them."""
        pending = [[]]
        for count, start in enumerate(pending):
            if count == MAX_RUNS:
                return False
            self.coins, self.used = list(start), 0
            action()
            pending += [self.coins[:at] + [True] for at in range(len(start), len(self.coins))]
        return True

    def call(self, dish, name, *arguments):
        """Returns "ok", "flaky" or "premature". Any misuse counts, even in a handler or if a `finally` hides it."""
        try:
            getattr(dish, name)(*arguments)
            return "ok"
        except BaseException as error:
            while isinstance(error, Flaky) and error.__context__:
                error = error.__context__
            return "flaky" if isinstance(error, Flaky) else "premature"

    def check_sequence(self, dish, names, sets=()):
        def run():
            trial = copy.copy(dish)
            outcome = next((outcome for name in names if (outcome := self.call(trial, name)) != "ok"), "ok")
            assert outcome != "premature", f"{names} fails from {vars(dish)}"
            assert outcome != "ok" or all(getattr(trial, name) for name in sets), f"{names} doesn't set {sets}"

        self.each_run(run)

    def is_safe_first(self, class_name, name):
        outcomes = set()
        is_complete = self.each_run(lambda: outcomes.add(self.call(self.names[class_name](), name)))
        return is_complete and "premature" not in outcomes

    def watch(self, script, last_calls, unknown_lines):
        """Returns the calls where a run first fails, the states seen at each call, and whether every run was tried.

        A run is only watched until it has made one of `last_calls`, each a line and a name. An object is only
        watched until it's in a call on one of `unknown_lines`.
        """
        failures, states = set(), {}

        def watched(line, dish, name, *arguments):
            if line in unknown_lines:
                self.lost.add(dish)
            is_watched = not self.is_unwatched and dish not in self.lost
            if is_watched:
                states.setdefault((line, name), {})[repr(vars(dish))] = copy.copy(dish)
            outcome = self.call(dish, name, *arguments)
            if outcome == "premature" and is_watched:
                failures.add((line, name))
            self.is_unwatched |= outcome == "premature" or (line, name) in last_calls
            if outcome != "ok":
                raise Flaky

        @contextlib.contextmanager
        def managed(line, dish):
            watched(line, dish, "__enter__")
            try:
                yield dish
            finally:
                watched(line, dish, "__exit__", *sys.exc_info())

        def instrumented(number, line):
            line = re.sub(r"with (\w+(?:\(\))?)", rf"with managed({number}, \1)", line)
            return re.sub(r"(\w)\.(m\d)\(\)", rf'watched({number}, \1, "\2")', line)

        def run():
            self.is_unwatched, self.lost = False, set()
            try:
                exec(code, {**self.names, "watched": watched, "managed": managed})
            except Flaky:
                pass

        lines = [instrumented(number, line) for number, line in enumerate(script.splitlines(), 1)]
        code = compile("\n".join(lines), "script.py", "exec")
        return failures, states, self.each_run(run)
