import ./samples

// The lines under one method of a dish that starts out stowed and isn't busy.
fn entry(methods: Str, call: Str) -> Text {
  source = """
    class Dish:
        def __init__(self): self.mode, self.busy = "stowed", False
        def slew(self): assert self.mode != "stowed"
        def start(self):
            assert not self.busy
            self.busy = True
        {methods.replace("\n", "\n    ")}
    """

  sections = write(samples.program_of([("dish.py", source)])).join("\n").split_text("\n\n")
  section = sections.first_where(section => section.starts_with("  {call}\n")) else return "none"
  section.lines()[1..].map(line => line.words().list().join(" ")).join("; ")
}

test "a need says which values are refused, and which constants supply another" {
  others = "def go(self, mode): self.mode = mode\ndef f(self): assert self.mode in ('a', 'b')"
  expect entry(others, "slew()")
    == "order: go('a') -> slew(); needs: mode != 'stowed' [from go('a') or go('b')]"
  expect entry(others, "go(mode)") == "order: can be called first; sets: mode; cancels: slew, f"
}

test "a method that may keep another value only may set a mode" {
  (body, expected) = each(
    ("if x: self.mode = 'a'", "may set: mode = 'a'"),
    ("self.mode = 'b' if x else 'a'", "sets: mode = 'a' or 'b'"),
    ("if self.mode != 'a': self.mode = 'a'", "sets: mode = 'a'"),
    ("if self.mode != 'b': self.mode = 'a'", "may set: mode = 'a'"),
    (
      "if self.busy: self.slew(); self.mode = 'a'",
      "needs: mode != 'stowed' [no method is sure to set it]; may set: mode = 'a'",
    ),
    ("self.mode = 0", "sets: mode = 0"),
    ("self.mode = 'a' if x else read()", "sets: mode; cancels: slew"),
  )

  expect entry("def f(self):\n {body}", "f()") == "order: can be called first; {expected}"
}

test "only a method that's sure to supply a value is named after from" {
  others = """
    def maybe(self):
        if x: self.busy = False
    def stop(self):
        if self.busy: self.busy = False
    """
  expect entry(others, "start()").contains("needs: busy clear [from the constructor or stop()]")
  expect entry("def sense(self): self.mode = read()", "slew()")
    .ends_with("needs: mode != 'stowed' [no method is sure to set it]")
}

test "a mode that's always accepted isn't listed as a need" {
  expect entry("def f(self): assert self.mode != 'broken'", "f()") == "order: can be called first"
}

test "a method is listed twice if its default is stored in a mode" {
  others = "def go(self, mode='a'): self.mode = mode"
  expect entry(others, "go()").ends_with("sets: mode = 'a'")
  expect entry(others, "go(mode)").ends_with("sets: mode; cancels: slew")
  expect entry(
    "def f(self, fast=True): self.fast = fast\ndef g(self):\n if self.fast: run()",
    "f(fast)",
  ) == "none"
}

test "a method that refuses what it can't work out has a warning" {
  expect entry("def f(self): self.mode = read(); self.slew()", "f()")
    .ends_with("warning: it gives mode a value that isn't known, and may then refuse it")
}

test "an argument settles nothing in a method that has no mode or interlock" {
  others = "def f(self, gain=None):\n if gain: self.gain = gain\ndef g(self):\n if self.gain: run()"
  expect entry(others, "f()").ends_with("may set: gain") and entry(others, "f(gain)") == "none"
}

test "a mode of 0 isn't set, if a method refuses it for being empty" {
  others = "def f(self): self.width = 0\ndef g(self): assert self.width and self.width != 3"
  expect entry(others, "f()").contains("resets: width")
}

test "no order relies on a mode whose values weren't given" {
  others = """
    def load(self):
        from states import Mode
        assert self.mode == Mode.TRACK
        self.cal = 1
    def f(self): self.cal.go()
    """

  no_order = "order: no sequence of calls is sure to supply what it needs"
  expect entry(others, "load()")
    == "{no_order}; sets: cal; warning: it may refuse mode, whose values are in a file that wasn't given"
  expect entry(others, "f()") == "{no_order}; needs: cal [no method is sure to set it]"
}
