// Subclasses, properties, special methods and the other ways to write a class.
import server/scenarios
import ../main { expect_output, expect_report, tracking_dish }
import ../report { connected, with_dish }

test "a subclass runs its own methods and its base's" {
  subclass = """
    class Big(Dish):
        def __init__(self):
            Dish.__init__(self)
            self.connect()
        def load(self):
            super().load()
            self.motor = start()
        def track(self):
            self.motor.run()
            super().track()
    b = Big()
    """

  expect with_dish("{subclass}\nb.load(); b.track()") == ""
  expect with_dish("{subclass}\nb.track()")
    .ends_with("motor isn't set; table isn't set; call first: load()")
}

test "a subclass's method has the needs of a base in another file" with scenarios {
  subclass = """
    from dish import Dish
    class KaDish(Dish):
        def __init__(self):
            super().__init__()
            self.amp = None
        def warm_up(self):
            self.amp = open_amplifier()
        def transmit(self):
            self.amp.key()
            super().transmit()
    """

  script = "from ka import KaDish\nd = KaDish()\nd.warm_up()\nd.load(\"ka.cal\")\nd.transmit()\n"
  files = [("dish.py", tracking_dish), ("ka.py", subclass), ("pass.py", script)]
  expect_output(files, "check -c dish.py -c ka.py pass.py", 1, [
    "pass.py:5: KaDish.transmit is premature",
    "    target isn't set",
    "    call first: track(sat)",
    "4 calls checked, 1 premature.",
  ])
}

test "super starts after the class that it names" {
  classes = """
    class Sticky(Dish):
        def reset(self): pass
    class Big(Sticky):
        def reset(self): super(NAME, self).reset()
    b = Big(); b.connect(); b.load(); b.reset(); b.track()
    """

  expect with_dish(classes.replace("NAME", "Big")) == ""
  expect connected("d.f()", "def f(self): super(Dish, self).__init__()") == ""
  expect with_dish(classes.replace("NAME", "Sticky")).contains("table is reset by reset")
}

test "a class may make a method by assigning it" {
  script =
    "def drop(dish): dish.reset()\nclass Big(Dish): f = VALUE\nb = Big(); b.connect(); b.load()"
  value = each("Dish.reset", "drop", "lambda self: self.reset()")
  expect with_dish("{script.replace("VALUE", value)}\nb.f(); b.track()")
    .contains("table is reset by f")
  expect with_dish(
    "class Big(Dish): connect = Dish.reset\nclass Huge(Big):\n def f(self): super().connect()\nh = Huge(); h.f(); h.load()"
  ).contains("link isn't set")
  expect with_dish("class Big(Dish): f = Dish.mode\nBig().f.upper()") == ""
}

test "a class inside another doesn't hide one of the same name" {
  expect connected("d.track()", "class Dish:\n def track(self): pass").contains("table isn't set")
}

test "a function means the class that it defines itself" {
  script = """
    def ready():
        class Fake(Dish):
            def track(self): pass
        Fake().track()
    def unready():
        class Fake(Dish): pass
        Fake().connect()
    """

  expect with_dish(script) == ""
  expect with_dish(script.replace("connect", "load")).starts_with("s:7: Fake.load is premature")
}

test "a base class that wasn't given may supply what the class never assigns" {
  expect with_dish("class Big(Dish, Device): pass\nBig().start()")
    == "s:2: not checked: the base class Device isn't in the files that were given"
  expect with_dish("class Late(RuntimeError): pass\nraise Late()") == ""
}

test "a class that may not be what it's written as is listed" {
  (classes, reason) = each(
    ("@patched\nclass Big(Dish): pass", "what @patched does"),
    ("class Big(Dish, metaclass=Singleton): pass", "what the metaclass Singleton does"),
    ("class Big(Dish):\n def __new__(cls): return ONLY", "what __new__ does"),
    (
      "class Big(Dish):\n if x:\n  def f(self): pass\n else:\n  def f(self): pass",
      "which f it has",
    ),
  )

  expect with_dish("{classes}\nBig()").contains("not checked: {reason}")
}

test "replacing a method is listed" {
  expect with_dish(each("d = Dish(); d.load = skip", "Dish.load = skip; d = Dish()"))
    == "s:1: not checked: load is replaced, which isn't followed"
}

test "a method that clears its class's attribute is listed" {
  other = each(
    "@classmethod\ndef f(cls): cls.mode = None",
    "def f(self): type(self).mode = None",
    "def f(self): self.__class__.mode = None",
    "def f(self): del Dish.mode",
  )

  expect connected("d.f()", other)
    .ends_with("not checked: the class's own mode may be cleared, which isn't followed")
}

test "a dataclass starts with its fields" {
  classes = """
    @dataclass
    class Named:
        name: str
    @dataclass
    class Feed(Named):
        band: str = None
        gain: float = field(default=None, init=False)
        def __post_init__(self): self.label = self.name.upper()
        def tune(self): self.gain = measure(self.band, self.label)
        def send(self): use(self.gain)
    """

  expect with_dish("{classes}\nf = Feed('a', 'Ku'); f.tune(); f.send()") == ""
  expect with_dish("{classes}\nFeed('a').tune()") == ""
  expect with_dish("{classes.replace("self.band", "self.band.name")}\nFeed('a').tune()")
    .contains("premature; band isn't set; no sequence")
  expect with_dish("{classes}\nFeed('a', band=b).send()")
    .ends_with("gain isn't set; call first: tune()")
}

test "properties and `with` are calls" {
  others = """
    @property
    def offset(self): return self.table.offset
    def __enter__(self): self.connect(); return self
    def __exit__(self, *error): self.link = None
    """

  expect connected("x = d.offset", others).starts_with("s:2: Dish.offset is premature")
  expect with_dish("with Dish() as d:\n d.load(); d.track()\nd.track()", others)
    .starts_with("s:3: Dish.track is premature; link is reset by __exit__ at s:1")
}

test "a property's deleter may clear an attribute" {
  deleter = """
    @property
    def cal(self): return self.table
    @cal.deleter
    def cal(self): self.table = None
    def stow(self): del self.cal
    """

  expect connected("d.load(); {each("del d.cal", "d.stow()")}\nd.track()", deleter)
    .starts_with("s:3: Dish.track is premature; table is reset")
}

test "a `with` supplies what __enter__ sets, until __exit__ clears it" with scenarios {
  classes = """
    {tracking_dish}
        def __enter__(self):
            self.load("default.cal")
            return self
        def __exit__(self, kind, error, trace):
            self.cal = None
    """

  expect_report(classes, "with Dish() as d:\n    d.track(\"echo\")\nd.track(\"relay\")", 1, [
    "pass.py:4: Dish.track is premature",
    "    cal is reset by __exit__ at pass.py:2",
    "    call first: load(path)",
    "5 calls checked, 1 premature.",
  ])
}

test "a `with` on an object that may swallow exceptions isn't taken to finish its block" {
  script = "with d: d.load()\nd.track()"
  manager = "def __enter__(self): pass\ndef __exit__(self, kind=None, *error): return"
  expect connected(script, "{manager} {each("True", "kind is Late")}")
    == "s:2: not checked: __exit__ may swallow an exception, which isn't followed"
  expect connected(script, "{manager} {each("False", "None")}") == ""
}

test "showing or comparing an object calls its special method" {
  (method, script) = each(
    ("__str__", "print(d)"),
    ("__repr__", "f'\{d}'"),
    ("__repr__", "print([d])"),
    ("__eq__", "x != d"),
  )

  other = "def {method}(self, other=None): return self.table.name"
  expect connected(script, other)
    == "s:2: Dish.{method} is premature; table isn't set; call first: load()"
  expect connected("d.load(); {script}", other) == ""
}

test "a special method that Python runs for a test or an attribute is listed" {
  (method, script) = each(
    ("__bool__", "if d: pass"),
    ("__len__", "d or x"),
    ("__getattr__", "d.azimuth"),
    ("__setattr__", "d.band = 1"),
  )

  report = connected(script, "def {method}(self, *rest): return self.table.size")
  expect report.contains("not checked") and report.contains(method)
}
