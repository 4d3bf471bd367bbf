// A script's functions, their decorators, and the imports that lead to them.
import server/scenarios
import ../main { expect_output, expect_whole_report, plain_dish }
import ../report { connected, dish, only_sometimes, with_dish }
import ../samples { report_on }

test "a script's functions are followed, for each caller on its own" {
  script = "def go(dish):\n dish.track()\ndef prepare(): d.load()\nprepare()\ngo(d)"
  expect connected(script) == ""
  expect connected("{script}\nd.reset()\ngo(dish=d)")
    == "s:3: Dish.track is premature; when reached from s:8; table may be reset by reset at s:7; call first: load()"
}

test "a function that nothing calls is still checked" {
  expect with_dish("def job():\n Dish().load()").starts_with("s:2: Dish.load is premature")
  expect with_dish("class Test:\n def test(self):\n  Dish().load()")
    .starts_with("s:3: Dish.load is premature")
}

test "a function whose name is assigned something else isn't sure to run" {
  expect connected("def prepare(): d.load()\nif x: prepare = skip\nprepare()\nd.track()")
    .starts_with(only_sometimes(5))
  expect connected("d.f()", "def f(self):\n def g(): self.reset()\n g = retry(g)\n g()")
    .contains("g is used as a callback")
}

test "a script's own `quit` doesn't end it" {
  expect connected("def quit(): d.reset()\nd.load(); quit()\nd.track()")
    .contains("table is reset by reset")
}

test "a helper in the classes' file is checked, and so is what it's given" {
  helper = "{dish}\ndef run_pass(dish): dish.track()"
  (argument, expected) = each(("Dish()", "Dish.track is premature"), ("get_dish()", "not checked"))
  expect report_on([("dish.py", helper), ("s", "from dish import *\nrun_pass({argument})")])
    .starts_with("dish.py:13: {expected}")
}

test "a helper that a package passes on is checked" with scenarios {
  script = each(
    "from pkg import morning\nmorning()",
    "from pkg.passes import morning\nmorning()",
    "import pkg\npkg.morning()",
    "from pkg import *\nmorning()",
    "from pkg import morning; run = morning\nrun()",
  )

  files = [
    ("dish.py", plain_dish),
    ("pkg/__init__.py", "from .passes import morning\n"),
    ("pkg/passes.py", "from dish import Dish\n\n\ndef morning():\n    d = Dish()\n    d.track()\n"),
    ("pass.py", script),
  ]

  expect_output(files, "check -c dish.py -c pkg/__init__.py -c pkg/passes.py pass.py", 1, [
    "pkg/passes.py:6: Dish.track is premature",
    "    when reached from pass.py:2",
    "    cal isn't set",
    "    call first: load()",
    "2 calls checked, 1 premature.",
  ])
}

const carefree_dish = "class Dish:\n def track(self): pass"

test "an import means the file that it names, though another has the same name" {
  (path, line) = each(
    ("s", "from south.dish import Dish"),
    ("south/s", "from dish import Dish"),
    ("south/s", "from .dish import Dish"),
    ("s", "if x: from south.dish import Dish\nelse: from north.dish import Dish"),
    ("s", "from dish import Dish"),
  )

  files: List<(Str, Str)> = [("north/dish.py", carefree_dish), ("south/dish.py", dish)]
  expect report_on(files + [(path, "{line}\nDish().track()")]).contains("Dish.track is premature")
}

test "a function's decorator gets the objects that are passed to it" {
  expect connected("@once\ndef f(dish): pass\nf(d)")
    == "s:3: not checked: what @once does isn't followed"
  expect connected("@command\ndef main(): Dish().connect()\nmain()") == ""
}

test "a decorator is listed if its function uses the global dish" with scenarios {
  script = """
    from dish import Dish
    d = Dish()
    def best_effort(f):
        def run(*args):
            try:
                f(*args)
            except OSError:
                pass
        return run
    @best_effort
    def prepare():
        open("missing.json")
        d.load()
    prepare()
    d.track()
    """

  expect_whole_report(plain_dish, script, 3, [
    "pass.py:11: not checked: what @best_effort does isn't followed",
    "3 calls checked, 0 premature, 1 place not checked.",
  ])
}

test "a decorator is listed if its function returns a dish" with scenarios {
  script = """
    import functools
    from dish import Dish
    @functools.cache
    def get(): return Dish()
    d = get(); d.load(); get().close(); d.track()
    """

  expect_whole_report(plain_dish, script, 3, [
    "pass.py:4: not checked: what @functools.cache does isn't followed",
    "4 calls checked, 0 premature, 1 place not checked.",
  ])
}

test "a context manager of the script's own that may swallow an exception is listed" {
  manager = "@contextmanager\ndef quietly():\n try: yield\n except OSError: pass"
  expect connected("{manager}\nwith quietly(): d.load()\nd.track()")
    == "s:4: not checked: a context manager may swallow an exception, which isn't followed"
}
