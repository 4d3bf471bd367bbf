// The objects that the command loses track of, or never followed.
import server/scenarios
import ../main { expect_report, expect_whole_report, plain_dish }
import ../report { connected, dish, reasons_for }
import ../samples { report_on }

test "an object that goes out of sight is reported" {
  (script, reason) = each(
    ("register(d)", "the object is passed to register"),
    ("for x in d: pass", "looping over the object"),
    ("site.add(d)", "the object is passed to add"),
    ("site.dish = d", "the object is stored in dish"),
    ("x = \{'north': d}", "the object is used in a way"),
    ("def f(): return \{'north': d}\nwipe(f())", "the object is used in a way"),
    ("later(f())\nasync def f(): return d", "the object is what a generator or a task returns"),
    ("match d:\n case other: wipe(other)", "the object is used in a way"),
    ("def f(dish=d): wipe(dish)", "the object is used in a way"),
    ("class Site: dish = d", "the object is used in a way"),
    ("@on_alarm(d)\ndef f(): pass", "the object is passed to on_alarm"),
    ("exec(command)", "exec can get at the object"),
    ("wipe(globals()[name])", "globals can get at the object"),
    ("later(d.reset)", "reset is used as a value"),
    ("d.__dict__.clear()", "__dict__ is used as a value"),
    ("setattr(d, name, None)", "the object is passed to setattr"),
    ("(lambda *all: 0)(d)", "the object is passed in *args"),
    ("def f(a, b): f(b, a) if x else 0\nf(d, 1)", "a recursive call"),
  )

  expect connected(script).starts_with("s:2: not checked: {reason}")
  expect connected("print(d, d.table); log.info('%s', d); f'\{d}'") == ""
}

test "a callback may lose an object that it has from outside" {
  script = each(
    "later(lambda: wipe(d))",
    "later(lambda: wipe(e)); e = Dish()",
    "def stop(): wipe(d)\nlater(lambda: stop())",
    "def main(dish): later(lambda: wipe(dish))\nmain(d)",
    "def main(): all = [d]; later(lambda: wipe(all))\nmain()",
  )

  expect connected(script) == "s:2: not checked: the object is passed to wipe, which isn't followed"
  expect connected("later(lambda: print(d.mode, wipe(other)))") == ""
}

test "what can't be followed in a method is reported where a script calls it" {
  other = each(
    "@needs_table\ndef f(self): pass",
    "def f(self): later(self.reset)",
    "def f(self): later(lambda: self.reset())",
    "def f(this): later(lambda: this.reset())",
    "def f(self):\n me = self\n later(lambda: me.reset())",
    "def f(self):\n def g(): self.reset()\n later(lambda: g())",
    "def f(self):\n @on_alarm\n def g(): self.reset()",
    "def f(self):\n class Job:\n  def run(job): self.reset()",
    "def f(self):\n global last\n last = self",
    "f = partialmethod(store, None)",
    "f = property(get_f)",
    "def f(self): wipe(self)",
    "def f(self): super().__setattr__(name, None)",
    "def f(self): getattr(super(), name)()",
    "def f(self):\n me = self\n if x: me.f()",
  )

  expect connected("d.f()", other).starts_with("dish.py:")
    and connected("d.f()", other).contains("not checked")
  expect connected("", other) == ""
  expect connected("d.f()", "def f(self): sorted(x, key=lambda k: self.table[k])")
    .contains("table isn't set")
}

test "an antenna that another class makes for itself is listed" {
  station =
    "class Station:\n def __init__(self): self.dish = Dish()\n def go(self): self.dish.track()"
  expect report_on([("dish.py", "{dish}\n{station}"), ("s", "import dish\ndish.Station().go()")])
    == "dish.py:14: not checked: the Dish that a method makes isn't followed"
}

test "a call that matters, on an object that isn't known, is reported" {
  script = each(
    "get_dish().track()",
    "later(lambda: d._wipe())",
    "later(lambda: d.table.clear())",
    "def unused(dish): dish.reset()",
    "later(lambda: d.track())",
    "def stop(): d.reset()\nstop(); later(stop)",
    "def stop(): d.table = None\nlater(stop)",
    "def go(dish): dish.load()\ngo(d); go(get_dish())",
  )

  expect connected(script, "def _wipe(self): self.link = None")
    .starts_with("s:2: not checked: it isn't known which object")
  expect connected("get_dish().again(); other.table = 1") == ""
  expect connected("import vendor; vendor.reset()") == ""
}

test "a call that's reached with an unknown object too is reported" {
  script = each(
    "(d if x else get_dish()).load()",
    "for e in (other, d): e.load()",
    "for e in [d, get_dish()]: e.load()",
    "for e in [d] if x else get_dishes(): e.load()",
    "(d if x else d.link.owner).again().load()",
    "(d if x else d.neighbor()).load()",
    "def job(e=None): e = e or Dish(); e.reset()",
    "if x: e = d\nif x: e.load()\nfrom site import e",
  )

  expect connected(script, "def neighbor(self): return DISHES[0]")
    .contains("not checked: it isn't known which object")
}

test "None, or a variable that isn't assigned yet, is no unknown object" {
  script = each(
    "e = d if x else None\nif e: e.load()",
    "if x: e = d\nif x: e.load()",
    "def job():\n if x: e = Dish()\n if x: e.reset()",
    "for e in (None, d.again()):\n if e: e.load()",
  )

  expect connected(script) == ""
}

test "what needs or changes a mode is listed on an unknown object" {
  others = """
    def go(self): self.mode = "track"
    def ask(self): assert getattr(self, "job", None) is None
    def log(self): self.job = self.count = 1
    @property
    def aim(self): return 1
    @aim.setter
    def aim(self, to): self.mode = to
    """
  (script, name) = each(
    ("north.go()", "go"),
    ("north.sense()", "sense"),
    ("north.ask()", "ask"),
    ("north.mode = 'track'", "mode"),
    ("north.transmitting = True", "transmitting"),
    ("north.aim = 1", "aim"),
    ("later(lambda: d.go())", "go"),
    ("later(lambda: d.ask())", "ask"),
  )

  expect reasons_for("from site import north\n{script}", others)
    == "s:3: not checked: it isn't known which object {name} belongs to"
  expect reasons_for("from site import north\nnorth.count = 1", others) == ""
}

const dish_with_property = """
  class Dish:
      def __init__(self):
          self.cal = None
      def load(self, path):
          self.cal = read(path)
      @property
      def azimuth(self):
          return self.cal.az
      def __enter__(self):
          return self
      def __exit__(self, *error):
          self.cal = None
  """

test "a property or a `with` on an imported antenna is listed" with scenarios {
  script = """
    import station; from station import north
    print(north.azimuth)
    with station.south:
        args = parse()
    with open("log.txt", "a") as log:
        print(args.azimuth, file=log)
    """

  expect_report(dish_with_property, script, 3, [
    "pass.py:3: not checked: it isn't known which object azimuth belongs to",
    "pass.py:4: not checked: it isn't known which object __enter__ belongs to",
    "0 calls checked, 0 premature, 2 places not checked.",
  ])
}

test "a method that's taken from an imported name is listed, but a log's isn't" with scenarios {
  script = """
    import atexit
    from threading import Thread
    from station import north
    log = open("pass.log", "a")
    atexit.register(log.close)
    Thread(target=north.track).start()
    atexit.register(north.close)
    """

  expect_whole_report(plain_dish, script, 3, [
    "pass.py:6: not checked: it isn't known which object track belongs to",
    "pass.py:7: not checked: it isn't known which object close belongs to",
    "0 calls checked, 0 premature, 2 places not checked.",
  ])
}
