import ./samples { class_named, program_of }

// The optional settings of Dish, whose body is `methods`. It inherits from Base, whose body is
// `base`.
fn settings_of(methods: Str, base: Str = "pass") -> List<Text> {
  source = "class Base:\n {base}\nclass Dish(Base):\n {methods.replace("\n", "\n ")}"
  program = program_of([("a.py", source)])
  of_class(program, class_named(program, "Dish")).keys().sorted()
}

const constructor = "def __init__(self, name, a=None, b=0): self.name, self.a, self.b = name, a, b"

test "the constructor stores a setting from an argument whose default is None" {
  expect settings_of(constructor) == ["a"]
  expect settings_of("def __init__(self, *, x=None):\n self.a = None\n if x: self.a = x") == ["a"]
  expect settings_of("def __init__(self, x=None): self.a = None; self.b = read(x)") == []
  expect settings_of("def set(self, a=None): self.a = a") == []
}

test "another method may only assign a setting from an argument whose default is None" {
  allowed = each("self.a = x", "v = x; self.a, self.b = v, 1", "self.a = x or self.a", "link.a = 1")
  expect settings_of("{constructor}\ndef f(self, y, x=None): {allowed}") == ["a"]

  other = each(
    "self.a = y",
    "self.a = None",
    "self.a += 1",
    "self.a = read(x)",
    "x = read(x); self.a = x",
    "self.a = x or y",
    "setattr(self, 'a', 1)",
    "self.a, self.b = x",
    "\n def g(): self.a = 1",
  )

  expect settings_of("{constructor}\ndef f(self, y, x=None): {other}") == []
}

test "a base class's constructor and methods count too" {
  expect settings_of("pass", constructor) == ["a"]
  expect settings_of("def __init__(self, n=None): super().__init__(n)", constructor)
    == ["a", "name"]
  expect settings_of("def load(self): self.a = read()", constructor) == []
  expect settings_of(constructor, "def load(self): self.a = read()") == []
}
