import ./samples { class_named, program_of }

// What `a` is, in a class that has these methods.
fn kind_of(methods: Str) -> Text {
  helpers = """
    KU = "ku"
    def _require(self, ok):
        if not ok: raise E
    def _expect(self, *modes): assert self.a in modes
    def _check(self, mode): return mode == "ku"
    @property
    def p(self): return self.a
    """

  body = "{helpers}\n{methods}".replace("\n", "\n ")
  program = program_of([("a.py", "class Band(Enum): KA = 1\nclass Dish:\n {body}")])
  found = of_class(program, class_named(program, "Dish"), Set())
  kinds = [
    ("mode", found.modes.has("a")),
    ("interlock", found.interlocks.has("a")),
    ("switch", found.switches.has("a")),
  ]

  kinds.filter(((_, is_kind)) => is_kind).map(((kind, _)) => kind).join(" ")
}

test "a mode is given a constant or an argument, and is compared with constants" {
  store = each(
    "a = 'ku'",
    "def f(self): self.a = Band.KA",
    "def f(self): self.a = self.KU",
    "def f(self, band): self.a = band",
  )

  comparison = each(
    "return self.a == 0",
    "return Band.KA is not self.a",
    "return self.p in (self.KU, 'x')",
    "self._expect('ku', 'ka')",
    "self._check(self.a)",
    "match self.a:\n  case 'ku': pass",
    "me = self; return me.a == 'ku'",
  )

  expect kind_of("{store}\ndef g(self):\n {comparison}") == "mode"
}

test "a counter isn't a mode, nor is an attribute that isn't both given and compared with constants" {
  expect kind_of(
    each(
      "def f(self): self.a = read(); return self.a == 'ku'",
      "def f(self): self.a = 1; return self.a < 3",
      "def f(self): self.a = 'ku'; return self.a == ''",
      "def f(self): self.a = 'ku'; return self.a == other",
      "def f(self): self.a = 2; return self.a == True",
      "def f(self, other): self.a = 'ku'; return other.a == 'ku'",
      "a = 0\ndef f(self): self.a += 1; return self.a == 3",
      "a = 0\ndef f(self): self.a = (self.a + 1) % 4; return self.a == 3",
      "a = 0\ndef f(self): n = self.a + 1; self.a = n; return self.a == 3",
    )
  ) == ""
}

test "an interlock is refused while it's set" {
  body = each(
    "if self.a: raise E",
    "assert self.a is None",
    "assert self.a is False",
    "if self.p: raise E",
    "if self.a and not force: raise E",
    "if len(self.a) > 0: raise E",
    "if self.a != []: raise E",
    "self._require(not self.a)",
    "busy = self.a is not None\n if busy: raise E",
  )

  expect kind_of("def f(self):\n {body}") == "interlock"
}

test "a test that only makes the rest of a refusal safe, or checks new work, is no interlock" {
  body = each(
    "if self.a is False: raise E",
    "if self.a is not None and watts > self.a: raise E",
    "if self.a and self.a.is_alive(): raise E",
    "assert not self.a or self.a.is_done()",
    "bad = self.a and self.a.is_alive()\n if bad: raise E",
    "if len(self.a) > 9: raise E",
    "if key in self.a: raise E",
    "if isinstance(self.a, Error): raise E",
    "if self.a:\n  if x: raise E",
    "self.a = run()\n if self.a: raise E",
  )

  expect kind_of("def f(self):\n {body}") == ""
}

test "a switch may be True or False" {
  expect kind_of(each("a = False", "def f(self, on): self.a = on; return not self.a")) == "switch"
}
