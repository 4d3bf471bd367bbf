"""Compares $PROGRAM with Python on programs that are run just as they're written, imports and all.

random_paths.py draws paths through plain code. The scripts that use this try each way of writing something.
- If any run fails, the script mustn't be called clean. Unless the case `may_be_listed`, a call has to be reported.
- If no run fails, the script has to be clean, unless the case `may_be_cautious`.
"""
import builtins
import contextlib
import dataclasses
import io
import os
import runpy
import sys
import tempfile

from harness import Machine, Premature, indented, output_of, write_files

DISH = """\
import asyncio, collections, contextlib, dataclasses, os
class Dish:
    def __init__(self): self.cal = None
    def load(self): self.cal = "ku"
    def reset(self): self.cal = None
    def track(self): return self.cal.upper()
"""


@dataclasses.dataclass
class Case:
    files: dict  # The last is the script. $PROGRAM isn't shown one named vendor.py.
    may_be_listed: bool = False
    may_be_cautious: bool = False


def with_dish(script, methods="", rest="", **options):
    """Returns a case whose script starts with a Dish `d`, which also has `methods`. Its file ends with `rest`."""
    classes = "\n".join([DISH, *indented(methods.splitlines()), rest])
    return Case({"dish.py": classes, "script.py": f"from dish import *\nd = Dish()\n{script}"}, **options)


def fails_in_python(paths):
    machine, failures, script = Machine("", ""), [], paths[-1]
    builtins.coin, builtins.Premature = machine.coin, Premature
    names = {part for path in paths for part in path.removesuffix(".py").split("/")}

    def run():
        try:
            with contextlib.redirect_stdout(io.StringIO()):
                runpy.run_path(script)
        except (AttributeError, TypeError, Premature) as error:
            failures.append(error)
        except SystemExit:
            pass
        for name in [name for name in sys.modules if name.partition(".")[0] in names]:
            del sys.modules[name]

    sys.path[:0] = [os.path.abspath(os.path.dirname(script)), os.getcwd()]
    assert machine.each_run(run), "it has too many runs"
    del sys.path[:2]
    return bool(failures)


def compare(case):
    """Returns whether the case fails in Python."""
    write_files(case.files)
    *classes, script = [path for path in case.files if path != "vendor.py"]
    report = output_of("check", *(f"--classes={path}" for path in classes), script)
    is_reported, is_listed = " is premature\n" in report, ": not checked: " in report
    fails = fails_in_python(list(case.files))
    if fails:
        assert is_reported or case.may_be_listed and is_listed, f"it fails, and the command says:\n{report}"
    else:
        assert case.may_be_cautious or not (is_reported or is_listed), f"it works, and the command says:\n{report}"
    return fails


def main(cases):
    sys.dont_write_bytecode = True
    counts, mistakes = {"fail": 0, "work": 0}, []
    for case in cases:
        with tempfile.TemporaryDirectory(dir=".") as folder, contextlib.chdir(folder):
            try:
                counts["fail" if compare(case) else "work"] += 1
            except AssertionError as error:
                listing = "".join(f"# {path}\n{text.replace(DISH, '')}\n" for path, text in case.files.items())
                mistakes.append(f"{listing}{error}")
    if mistakes:
        total = len(mistakes) + sum(counts.values())
        sys.exit("\n".join([*mistakes[:5], f"{len(mistakes)} of {total} cases are wrong"]))
    print(counts)
    assert min(counts.values()) >= 5, "too little was tried"
