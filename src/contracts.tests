import ./samples { class_named, program_of }

// Describes a method f with this body, in a class that also has `others`. After the needs, it gives
// the worst level that each changed attribute can have, if it was missing and if it was filled.
fn summary(body: Str, others: Str = "", parameters: Str = "self") -> Text {
  indented = "def f({parameters}):\n " + body.replace("\n", "\n ") + "\n{others}"
  program = program_of([("a.py", "class Dish:\n " + indented.replace("\n", "\n "))])
  class = class_named(program, "Dish")
  var catalog = Catalog.new()
  function = program.class(class).methods["f"]
  arguments = program.passed_parameters(function)
    .map(parameter => graph.exactly(parameter.default else :filled))
  request = Request { class, function, arguments }
  contract = catalog.contract(program, request) else panic("nothing else is being worked out")
  var parts = contract.needs.map((attribute, level) => "needs {attribute} {level.name}").sorted()
  parts.extend(contract.faults.map(fault => "spoils {fault.attribute}"))
  effect = contract.effect_of_returning() else return (parts + ["raises"]).join(", ")
  for attribute in effect.keys().sorted() {
    worst = [Level.missing, :filled].map(start => levels.guaranteed(effect[attribute], start).name)
    parts.push("{attribute} {worst[0]}/{worst[1]}")
  }

  parts.join(", ")
}

test "a method needs what it reads before it sets it" {
  expect summary("self.b = self.a.x") == "needs a off, b filled/filled"
  expect summary("self.a = 1\nuse(self.a)") == "a filled/filled"
  expect summary("self.a += 1") == "needs a off, a filled/filled"
  expect summary("if x: self.a()") == "needs a off"
  expect summary("other.a = other.b") == ""
}

test "an attribute that's set on only some paths isn't guaranteed" {
  body = each(
    "if x: self.a = 1",
    "for x in y: self.a = 1",
    "if x: return\nself.a = 1",
    "try: self.a = load()\nexcept E: pass",
    "with suppress(E): self.a = load()",
    "yield\nself.a = 1",
  )

  expect summary(body) == "a missing/filled"
}

test "an attribute that's set on every path that returns is guaranteed" {
  body = each(
    "if x: self.a = 1\nelse: self.a = 2",
    "if x: self.a = 1\nelse: raise E",
    "try: self.a = load()\nexcept E: self.a = 2",
    "try: load()\nfinally: self.a = 1",
    "while True:\n try: self.a = load(); break\n except E: pass",
    "self.a = None\nx, self.a = 1, 2",
    "me = self\nme.a = 1",
  )

  expect summary(body) == "a filled/filled"
}

test "None, False and del clear an attribute, even on only one path" {
  expect summary("self.a = self.b = None") == "a null/null, b null/null"
  expect summary("if x: self.a = False") == "a missing/off"
  expect summary("del self.a") == "needs a null, a missing/missing"
}

test "a method that uses what it may have cleared is at fault" {
  expect summary("if x: self.a = None\nuse(self.a)") == "needs a off, spoils a, a missing/null"
  expect summary("for x in y:\n use(self.a)\n self.a = None")
    == "needs a off, spoils a, a missing/null"
}

test "a method takes on the contract of one that it calls" {
  expect summary("self.g()", "def g(self): self.b = self.a") == "needs a off, b filled/filled"
  expect summary("self.a = 1\nself.g()", "def g(self): use(self.a)") == "a filled/filled"
  expect summary("self.g()", "def g(self): raise E") == "raises"
}

test "what a call did before it raised still counts" {
  reload = "def g(self):\n self.a = None\n self.a = load()"
  expect summary("try: self.g()\nexcept E: pass", reload) == "a missing/null"
}

test "storing a value that may be None isn't setting" {
  body = each(
    "found = None\nif x: found = load()\nself.a = found",
    "self.a = load() if x else None",
    "self.a = tables.get(band)",
    "self.a = given",
    "v = 1\nwhile x: w = v; v = None\nself.a = w",
  )

  expect summary(body, parameters: "self, given=None") == "a null/null"
}

test "a lookup may give its fallback" {
  lookup = each(
    "next(found, X)",
    "await anext(found, X)",
    "tables.get(band, X)",
    "tables.get(band, default=X)",
    "spares().pop(band, X)",
    "tables.setdefault(band, X)",
    "getattr(tables, band, X)",
    "os.getenv(band, X)",
    "max(found, key=abs, default=X)",
    "config.getint('dish', band, fallback=X)",
    "tables.get(band, spares.get(band, X))",
  )

  (fallback, level) = each(("None", "null"), ("given", "null"), ("False", "off"), ("x", "filled"))
  expect summary("self.a = {lookup.replace("X", fallback)}", parameters: "self, given=None")
    == "a {level}/{level}"
}

test "a fallback may be implied, or be unpacked" {
  expect summary(each("self.a = os.getenv(band)", "self.a = tables.setdefault(band)"))
    == "a null/null"
  expect summary("self.a, self.b = next(found, (None, 1))") == "a null/null, b filled/filled"
}

test "a call that can't give a fallback of None sets" {
  body = each(
    "self.a = next(found)",
    "self.a = tables.pop(band)",
    "self.a = next(found, None) or load()",
    "v = next(found, None)\nif v is None: raise E\nself.a = v",
    "self.a = json.dumps(x, default=None)",
    "self.a = Option(default=None)",
    "self.a = self.pop(band, None)",
    "self.a = self.get(band)",
  )

  expect summary(body, "def pop(self, band, note): return 1\ndef get(self, band): return 1")
    == "a filled/filled"
}

test "a variable that's been given a value again sets" {
  expect summary("v = None\nv = load()\nself.a = v") == "a filled/filled"
}

test "refusing to go on without an attribute is needing it" {
  body = each(
    "if self.a is None: raise E",
    "assert self.a is not None",
    "if self.a != None: return\nsys.exit(1)",
    "if x or self.a is None:\n for y in z: log(y)\n raise E",
    "if self.a is None and not force: raise E",
    "if not isinstance(self.a, Table): raise E",
    "if self.a is None: raise E\nwhile True: pass\n",
  )

  expect summary(body).trim_suffix(", raises") == "needs a off"
}

test "a guard needs the level that it tests for" {
  expect summary("if not self.a: raise E") == "needs a filled"
  expect summary("if not hasattr(self, 'a'): raise E") == "needs a null"
  expect summary("if self.a is False: raise E", "def g(self): self.a = False") == "needs a empty"
}

test "an attribute that's tested before it's used only has to exist" {
  body = each(
    "if self.a is not None: use(self.a)",
    "if self.a is None: return\nuse(self.a)",
    "x = self.a and self.a.x",
    "use(self.a or default)",
  )

  expect summary(body) == "needs a null, a missing/filled"
}

test "setting an attribute unless it's there guarantees it" {
  expect summary("if self.a is None: self.a = load()") == "needs a null, a filled/filled"
  expect summary("self.a = self.a or load()") == "needs a null, a filled/filled"
  expect summary("v = None\nif v is None: v = load()\nself.a = v") == "a filled/filled"
}

test "a method may check its own work, but can't rely on a path that sets" {
  expect summary("self.a = tables.get(band)\nif self.a is None: raise E") == "a filled/filled"
  expect summary("if x: self.a = load()\nif self.a is None: raise E")
    == "needs a off, a missing/filled"
  expect summary("self.a = None\nif self.a is None: raise E").starts_with("spoils a")
}

test "a guard may be in a helper, or use one" {
  helpers = """
    def ready(self):
        if self.a is None: return False
        return True
    @property
    def is_ready(self): return self.a is not None
    def refuse(self): raise E
    """

  body = each(
    "if not self.ready(): raise E",
    "assert self.is_ready",
    "if self.a is None: self.refuse()",
    "def inner(): use(self.a)\ninner()",
  )

  expect summary(body, helpers) == "needs a off"
  expect summary("if self.ready(): use(self.a)", helpers) == "needs a null, a missing/filled"
}

test "None is followed into and out of helpers" {
  expect summary("self.a = self.g()", "def g(self):\n if x: return 1") == "a null/null"
  expect summary("self.a = self.g()", "@abstractmethod\ndef g(self): ...") == "a filled/filled"
  expect summary("self.g(None)", "def g(self, v): self.a = v") == "a null/null"
  expect summary("self.p = None", "@p.setter\ndef p(self, v): self.a = v") == "a null/null"
}

test "a helper's guard isn't a check of the caller's own work" {
  expect summary("self.a = None\nif x: self.a = 1\nself.g()", "def g(self): assert self.a")
    .starts_with("spoils a")
}

test "recursion ends, and still guarantees what every path sets" {
  expect summary("try: self.a = dial()\nexcept E: self.f()") == "a filled/filled"
  expect summary("if x: self.g()", "def g(self):\n use(self.a)\n self.f()") == "needs a off"
}

test "helpers that each call the next twice don't take forever" {
  helpers = List.filled_by(60, n => "def g{n}(self): self.g{n + 1}(); self.g{n + 1}()").join("\n")
  expect summary("self.g0()", "{helpers}\ndef g60(self): self.b = self.a")
    == "needs a off, b filled/filled"
}

test "an attribute that's only shown or compared may be None" {
  body = each(
    "print('at', self.a)",
    "logger.info('%s', self.a)",
    "return f'\{self.a}'",
    "return \{'a': self.a}",
    "return self.a == other",
    "return 'at: \{}'.format(self.a)",
    "return '%s of %s' % (self.a, b)",
  )

  expect summary(body) == "needs a null"
  expect summary(each("return f'\{self.a:.2f}'", "'\{:.2f}'.format(self.a)", "'%d' % self.a"))
    == "needs a off"
}

test "an attribute may be named by a string" {
  expect summary("setattr(self, 'a', None); delattr(self, 'b')")
    == "needs b null, a null/null, b missing/missing"
  expect summary("use(getattr(self, 'a'))") == "needs a off"
  expect summary("if getattr(self, 'a', None) is None: raise E") == "needs a off"
  expect summary("if getattr(self, 'a', None) is None: self.a = load()") == "a filled/filled"
}

const starts_empty = "def __init__(self): self.a = []"

test "a method may need a container not to be empty" {
  body = each(
    "use(self.a[0])",
    "if len(self.a) == 0: raise E",
    "if len(self.a) < 3: raise E",
    "if band not in self.a: raise E",
  )

  expect summary(body, starts_empty) == "needs a filled"
}

test "a container may be empty for a method that looks first" {
  body = each(
    "if len(self.a) > 0: use(self.a[0])",
    "if 'x' in self.a: use(self.a['x'])",
    "if len(self.a) > 9: raise E",
  )
  expect summary(body, starts_empty) == "needs a off, a missing/filled"
  expect summary("for k in self.a: use(self.a[k])", starts_empty) == "needs a off"
}

test "containers are filled and emptied" {
  expect summary(each("self.a.append(1)", "self.a[k] = 1"), starts_empty)
    == "needs a off, a filled/filled"
  expect summary("self.a.clear()") == "needs a off, a empty/empty"
  expect summary("self.a.pop()", starts_empty) == "needs a off, a missing/empty"
  expect summary("v = []\nv.append(1)\nself.a = v") == "a filled/filled"
  expect summary("self.motor.update()") == "needs motor off"
}

test "putting back a flag doesn't guarantee that it's on" {
  expect summary("was = self.on\nself.on = False\nself.on = was") == "needs on null"
  expect summary("was = self.on\nself.on = False\nself.was = was")
    == "needs on null, on off/off, was null/null"
  expect summary("was = self.on\nself.was = was", "def g(self): self.on = False")
    == "needs on off, was off/off"
}

test "a variable may stand for an attribute" {
  expect summary("a = self.a\nif a is None: return\nuse(a)") == "needs a null, a missing/filled"
  expect summary("a = self.a\nif a is None: raise E") == "needs a off"
  expect summary("a = self.a\na.clear()") == "needs a off, a empty/empty"
}

test "a variable doesn't stand for an attribute that may have changed" {
  body = each("a = self.a\nself.a = None\nuse(a)", "a = self.a\nself.g()\nuse(a)")
  expect summary(body, "def g(self): self.a = None") == "needs a off, a null/null"
}

test "a copy that isn't used untested only needs the attribute to exist" {
  use = each(
    "pass",
    "print(old)",
    "if old is not None: old.close()",
    "if not old: return\nuse(old)",
    "use(old or default)",
    "name = old and old.name\nuse(name)",
    "other = old\nif other: use(other)",
    "if old is None: old = load()\nuse(old)",
    "if old: later(lambda: old.close())",
  )

  copying = each("old = self.a\nself.a = 1", "old, self.a = self.a, 1", "old = self.p\nself.a = 1")
  expect summary("{copying}\n{use}", "@property\ndef p(self): return self.a")
    == "needs a null, a filled/filled"
}

test "using a copy untested needs the attribute as it was" {
  use = each(
    "old.close()",
    "use(old)",
    "return old",
    "use([old])",
    "other.b = old",
    "for x in old: pass",
    "with old: pass",
    "if old is None: raise E",
    "if old: pass\nold.close()",
    "if old is None: old.close()",
    "if self.a: old.close()",
    "use(default or old)",
    "while x:\n if y: last.close()\n last = old",
    "later(lambda: old.close())",
    "def f(): old.close()\ndef g(): f()\nlater(g)",
    "global last\nlast = old",
  )

  expect summary("old, self.a = self.a, 1\n{use}") == "needs a off, a filled/filled"
  expect summary("self.a = None\nold = self.a\nself.a = 1\nold.close()").starts_with("spoils a")
}

test "a copy that an `and` gives may be None" {
  expect summary("old, self.a = self.a, 1\nself.b = old and old.x").ends_with("b null/null")
}

test "a test of a copy or of its attribute counts for both, until either changes" {
  expect summary("v = self.a\nif self.a: v.close()\nself.a = 1") == "needs a null, a filled/filled"
  expect summary("v = self.a\nif v: self.a.close()\nself.a = 1") == "needs a null, a filled/filled"
  expect summary("v = self.a\nif v is None: self.a = load()") == "needs a null, a filled/filled"
  expect summary("self.a = tables.get(band)\nv = self.a\nif v is None: raise E")
    == "a filled/filled"

  change = each("if x: v = load()", "if x: v = self.b")
  expect summary("v = self.a\n{change}\nif v: self.a.close()\nself.a = 1").contains("needs a off")
  expect summary("v = self.a\nself.a = None\nif v: self.a.close()").contains("spoils a")
}

test "a copy that's put back leaves the attribute as it was" {
  expect summary("old = self.a\nself.a = 1\ntry: use(self.a)\nfinally: self.a = old")
    == "needs a null"
  expect summary("old, self.a = self.a, 1\nself.a = old\nuse(self.a)") == "needs a off"
  expect summary("old, self.a = self.a, None\nif x: self.a = old") == "needs a null, a missing/null"
  expect summary("old, self.a = self.a, 1\nif x: old = None\nself.a = old")
    == "needs a null, a missing/null"
  expect summary("self.a = x or self.a") == "needs a null, a missing/filled"
}

test "a container that's put back may have been emptied" {
  expect summary("v = self.a\n{each("v.pop()", "self.a.clear()")}\nself.a = v", starts_empty)
    == "needs a off, a missing/empty"
}

test "a copy in another attribute may be None, if the original is always replaced" {
  body = each(
    "self.b = self.a\nself.a = 1",
    "self.b, self.a = self.a, 1",
    "self.a, self.b = 1, self.a",
    "self.b = self.a\nif x: raise E\nself.g()",
    "self.b = self.a\nself.a = 1\nif self.b: self.b.close()",
  )

  expect summary(body, "def g(self): self.a = 1") == "needs a null, a filled/filled, b null/null"
  expect summary("self.b = self.a\nself.a = 1\nself.c = self.b\nself.b = 1")
    .ends_with("c null/null")
}

test "a copy between attributes needs the original, unless that's replaced and the copy unused" {
  body = each(
    "self.b = self.a",
    "self.b = self.a\nif x: self.a = 1",
    "self.b = self.a\nif x: return\nself.a = 1",
    "self.b = self.a\ntry: self.a = load()\nexcept E: pass",
  )

  expect summary(body).replace("a missing/filled, ", "") == "needs a off, b filled/filled"
  expect summary("yield\nself.b = self.a\nself.a = 1").starts_with("needs a off")
}

test "a copy in another attribute is set where the original was sure to be" {
  start = each("assert self.a is not None", "self.a.close()", "self.a = load()")
  expect summary("{start}\nself.b = self.a\nself.a = None")
    .ends_with("a null/null, b filled/filled")
}

test "a method that checks its own work on only some paths may still store None" {
  start = "self.a = tables.get(band)\nold, self.a = self.a, 1"
  expect summary("{start}\nif x: assert old is not None\nself.b = old").ends_with("b null/null")
  expect summary("{start}\nassert old is not None\nself.b = old").ends_with("b filled/filled")
}

test "using a copy in another attribute needs the original" {
  use = each("self.b.close()", "if self.b is None: raise E", "v = self.b\nv.close()", "self.g()")
  expect summary("self.b = self.a\nself.a = None\n{use}", "def g(self): use(self.b)")
    == "needs a off, a null/null, b filled/filled"
}

const has_setting = """
  def __init__(self, a=None): self.a = a
  def get_a(self): return self.a
  def forward(self, v): use(v)
  def misuse(self, v): v.x
  def keep(self, v): self.b = v
  """

test "handing on an optional setting only needs it to exist" {
  body = each(
    "use(self.a)",
    "link.open(timeout=self.a)",
    "use([self.a], (1, \{'a': self.a}))",
    "use(*[self.a], **\{'a': self.a})",
    "return self.a",
    "return 1, [self.a]",
    "use(given or self.a)",
    "v = self.a\nself.get_a()\nuse(v)",
    "options = \{'a': self.a}\noptions['b'] = 1\nuse(**options)",
    "self.forward(self.get_a())",
    "round(x, self.a)",
  )

  expect summary(body, has_setting) == "needs a null"
}

test "doing more with an optional setting than handing it on needs it" {
  body = each(
    "use(self.a.x)",
    "self.a()",
    "use(self.a * 2)",
    "len(self.a)",
    "use(*self.a)",
    "use(**self.a)",
    "use(\{**self.a})",
    "x[self.a] = 1",
    "if self.a is None: raise E",
    "self.get_a().x",
    "self.misuse(self.a)",
    "v = [self.a]\nif v: v[0].x",
    "[self.a][0].x",
    "\{'a': self.a}['a'].x",
    "for v in [self.a]: v.x",
    "tables.get(band, self.a).close()",
    "other.b = self.a",
    "me = self\nme.misuse(self.a)",
    "me = self\nme.get_a().x",
  )

  expect summary(body, has_setting) == "needs a off"
  expect summary(each("self.b = self.a", "self.b = [self.a]"), has_setting)
    == "needs a off, b filled/filled"
}

test "an optional setting that's handed on and then stored may be None" {
  body = each("self.keep(self.a)", "self.b = self.get_a()", "self.b = tables.get(band, self.a)")
  expect summary(body, has_setting) == "needs a null, b null/null"
  expect summary("{body}\nv, self.c = self.b, 1\nuse(v)", has_setting)
    == "needs a off, b filled/filled, c filled/filled"
}

test "None is still None when it's unpacked, drawn, matched or awaited" {
  body = each(
    "self.a, _ = self.g()",
    "self.a, _ = (1, 1) if x else (None, None)",
    "(self.a, _), _ = (None, 1), 1",
    "for v in (1, None): self.a = v",
    "match given:\n case v: self.a = v",
    "self.a = await tables.get(band)",
  )

  expect summary(body, "def g(self): return None, 1", "self, given=None") == "a null/null"
}

test "a `match` or an `isinstance` that lets None through doesn't hide a need" {
  body = each(
    "match self.a:\n case v: v.x",
    "match self.a:\n case None: raise E",
    "if isinstance(self.a, (Table, type(None))): self.a.x",
  )

  expect summary(body) == "needs a off"
}

test "a container may be emptied by a slice, by a new one or through a copy" {
  body = each("self.a[:] = []", "self.a = deque()", "v = self.a\nself.g()\nv.clear()")
  expect summary(body, "def g(self): pass").ends_with("/empty")
  expect summary("self.a[:] = 0") == "needs a off"  // This fills an array with zeros.
}

test "asking whether an attribute is among some constants is only testing it" {
  expect summary("if self.a in ('ku', 'ka'): self.a.x").starts_with("needs a null")
  expect summary("if self.a in (None, 'off'): return\nself.a.x").starts_with("needs a null")
  expect summary("if self.a not in ['ku', 'ka']: raise E") == "needs a off"
}

const flag_helpers = """
  def require(self, ok):
      if not ok: raise E
  def has_a(self):
      if self.a is None: return False
      return True
  def find(self):
      if self.a is None: return None
      return self.a.find()
  @property
  def is_ready(self): return self.a is not None
  """

test "refusing by a flag needs the attribute as it was when it was tested" {
  keep = each("ok = self.a is not None", "ok = self.has_a()", "ok = self.is_ready")
  refuse = each(
    "assert ok",
    "self.require(ok)",
    "if ok is False: raise E",
    "bad = not ok\nif bad: raise E",
  )
  expect summary("{keep}\nself.a = 1\n{refuse}", flag_helpers) == "needs a off, a filled/filled"
}

test "a helper may take an attribute itself as a test" {
  expect summary("self.require({each("self.a", "x and self.a", "self.a or x()")})", flag_helpers)
    == "needs a filled"
}

test "a default, a search or a retry isn't a test that's kept" {
  body = each(
    "self.require(self.a or 'ku')",
    "self.require(self.a or DEFAULT)",
    "self.require(self.find() or fetch())",
    "if self.a is None:\n ok = False\n while x: ok = True\n self.require(ok)",
  )

  expect summary(body, flag_helpers).starts_with("needs a null")
}

test "a global that overrides a test isn't a default" {
  body = each(
    "ok = self.a is not None\nself.require(ok or FORCE)",
    "self.require(self.is_ready or FORCE)",
    "self.require(self.a == 'ku' or options.force)",
  )

  expect summary(body, flag_helpers) == "needs a off"
  expect summary("self.require(self.a or FORCE)", "{flag_helpers}\na = False") == "needs a filled"
}

test "a method may check its own work by a flag" {
  expect summary("self.a = tables.get(band)\nself.require(self.a is not None)", flag_helpers)
    == "a filled/filled"
}

test "passing an attribute to a helper that doesn't test it shows nothing of it" {
  expect summary("self.g(self.a)", "def g(self, v): use(v)\n{starts_empty}") == "needs a off"
}

test "a variable that's called is still another name for a method" {
  expect summary("g = self.g\nif g: g()", "def g(self): self.a.x") == "needs a off"
}

test "a flag guards a copy too" {
  body = "old = self.a\nok = {each("old", "self.a")} is not None\nif ok: old.close()\nself.a = 1"
  expect summary(body) == "needs a null, a filled/filled"
}

test "a test that was made before a clear doesn't make a use after it safe" {
  keep = each("ok = self.a is not None", "ok = self.is_ready", "ok = self.a and x")
  expect summary("{keep}\n{each("self.a = None", "del self.a")}\nif ok: self.a.x", flag_helpers)
    .contains("spoils a")
  expect summary(
    "ok = bool(self.a)\nv = self.a\nself.g()\nv.clear()\nif ok: self.a[0]",
    "def g(self): pass",
  ).contains("spoils a")
  expect summary("ok = self.is_ready\nself.a, self.b = self.b, 1\nif ok: self.a.x", flag_helpers)
    .contains("needs b off")
}

test "refusing an empty value needs the attribute as `not` does" {
  body = each(
    "if self.a == {each("[]", "()", "\{}", "''")}: raise E",
    "assert self.a != []",
    "assert '' != self.a",
    "if self.a in (None, ''): raise E",
    "if not len(self.a): raise E",
    "assert len(self.a)",
    "self.require(len(self.a))",
    "n = len(self.a)\nif not n: raise E",
  )

  expect summary(body, "{flag_helpers}\n{each("", starts_empty)}").starts_with("needs a filled")
}

test "an attribute that isn't empty may still be None" {
  expect summary("if self.a != {each("[]", "''")}: self.a.x", "a = None").starts_with("needs a off")
}

test "a length that isn't tested is just a value" {
  expect summary("self.b = len(self.a)", starts_empty) == "needs a off, b filled/filled"
}

test "comparing with a name for a constant is only testing" {
  body = each(
    "if self.a in (self.KU, Dish.KA): self.a.x",
    "if self.a in self.BANDS: self.a.x",
    "if self.get() is type(self).KU: pass",
    "v = self.a\nif v in ('ku', 'ka'): v.x\nself.g()",
  )

  others = "KU, KA = 'ku', 'ka'\nBANDS = (KU, KA)\ndef get(self): return self.a\ndef g(self): pass"
  expect summary(body, others).starts_with("needs a null")
}
