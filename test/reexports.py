#!/usr/bin/env python3
"""Passes a helper on through a chain of files, each in one way, and checks that it gets the same report.

The helper that's meant is the one that Python runs. Others of the same name are in files beside it.
"""
import contextlib
import random
import tempfile

from harness import output_of, write_files
from whole_runs import DISH, fails_in_python

HELPERS = """\
from dish import Dish
def morning(dish):
    dish.reset()
    Dish().track()"""
DECOY = "def morning(dish): pass"

# Each takes {name} from {module}, and leaves an expression for it.
IMPORTS = [
    ("from {module} import {name}", "{name}"),
    ("from {module} import {name} as other", "other"),
    ("from {module} import *", "{name}"),
    ("from decoy import *\nfrom {module} import *\nfrom hidden import *", "{name}"),
    ("import {module}", "{module}.{name}"),
    ("import {module} as short", "short.{name}"),
    ("import {module}\nsecond = {module}", "second.{name}"),
    ("from {module} import {name}\nrun = {name}", "run"),
    ("import {module}\nfirst = {module}.{name}\nrun: object = first", "run"),
    ("from {module} import {name}\nrun, size = {name}, 1", "run"),
    ("try: from {module} import {name}\nexcept ImportError: {name} = None", "{name}"),
]


def chain(draw):
    """Returns some files, and the lines by which a script gets the helper from the last of them, and its name."""
    files = {
        "dish.py": DISH, "decoy.py": DECOY, "old/passes.py": DECOY, "pkg/passes.py": HELPERS,
        "hidden.py": "from decoy import morning\n__all__ = ['size']\nsize = 1",
    }
    module, name = "pkg.passes", "morning"
    stops = draw.sample(["pkg", "pkg.more", "pkg.deep", "pkg.deep.most"], draw.randint(0, 3))
    stops.sort(key=lambda stop: stop != "pkg")  # Python runs a package before its modules.
    for stop in [*stops, *draw.sample(["tools", "kit"], draw.randint(0, 2)), None]:
        form, expression = draw.choice(IMPORTS)
        first, dot, rest = name.partition(".")
        lines = form.format(module=module, name=first)
        if stop and stop.startswith("pkg"):
            if "import {module}" in form or stop == "pkg.deep" and module == "pkg.deep.most":
                continue  # A package isn't finished with yet.
            dots = "." * (1 + stop.startswith("pkg.deep"))
            lines = lines.replace(f"from {module} ", f"from {dots}{module.removeprefix('pkg').lstrip('.')} ")
        name = expression.format(module=module, name=first) + dot + rest
        if stop:
            is_package = stop in ("pkg", "pkg.deep")
            files[stop.replace(".", "/") + ("/__init__.py" if is_package else ".py")] = lines
            module = stop
    return files, lines, name


def report_on(files, lines, name):
    script = f"from dish import Dish\nd = Dish(); d.load()\n{lines}\n{name}(d)\nd.track()"
    with tempfile.TemporaryDirectory(dir=".") as folder, contextlib.chdir(folder):
        write_files({**files, "script.py": script})
        assert fails_in_python([*files, "script.py"]), "Python runs another helper"
        report = output_of("check", *(f"--classes={path}" for path in files), "script.py")
    last = script.count("\n") + 1
    return report.replace(f"script.py:{last}", "LAST").replace(f"script.py:{last - 1}", "CALL")


expected = report_on({"dish.py": DISH, "pkg/passes.py": HELPERS}, "from pkg.passes import morning", "morning")
assert expected.count("is premature") == 2 and "when reached from CALL" in expected, expected
for seed in range(150):
    files, lines, name = chain(random.Random(seed))
    listing = "".join(f"# {path}\n{text}\n" for path, text in list(files.items())[5:])
    assert (report := report_on(files, lines, name)) == expected, f"seed {seed}:\n{listing}#\n{lines}\n{name}\n{report}"
