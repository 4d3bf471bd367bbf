import ./samples { class_named, program_of }

const dish = """
  class Dish:
      def __init__(self): self.mode, self.busy, self.on, self.cal = 'a', None, False, None
      def _guarded(self): assert self.mode != 'z' and self.busy is None
      def _require(self, ok):
          if not ok: raise E
      def _expect(self, *modes): assert self.mode in modes
      def _go(self, mode): self.mode = mode
      def _get(self): return self.mode
      async def g(self): self.on = True
      @property
      def state(self): return self.mode
      def f(self, given='d'):
  """

fn contract_for(body: Str) -> contracts.Contract {
  program = program_of([("a.py", dish + "\n{body}".replace("\n", "\n        "))])
  class = class_named(program, "Dish")
  function = program.class(class).methods["f"]
  arguments = program.passed_parameters(function).map(graph.default_of)
  var catalog = Catalog.new()
  catalog.finished_contract(program, Request { class, function, arguments })
}

// The values that `f` may assign, and "old" if it may keep one.
fn left_in(attribute: Str, body: Str) -> Text {
  left = contract_for(body).conduct.endings[(:passed, none)].get(attribute) else return "old"
  names = left.filter(possible => possible.odds != :unlikely).map(possible => {
    if possible.is_old { return "old" }
    if possible.content is :one(constant) { constant.text } else { "?" }
  })

  Set.of(names).keys().sorted().join(" ")
}

test "a constant is followed into a mode" {
  (body, expected) = each(
    ("self.mode = 'b'", "'b'"),
    ("self._go('b')", "'b'"),
    ("me = self; me._go('b')", "'b'"),
    ("self.mode = given", "'d'"),
    ("if x: self.mode = 'b'", "'b' old"),
    ("for m in ('b', 'c'): self._go(m)", "'b' 'c'"),
    ("self.mode = 'b' if x else read()", "'b' ?"),
    ("was = self.mode; self.mode = 'b'; self.mode = was", "old"),
    ("self.mode = self.busy", "?"),
    ("self.mode = read(); assert self.mode in ('b', 'c')", "'b' 'c'"),
    ("self.mode = 'b'\nif self.mode == 'c': self.mode = 'd'", "'b'"),
  )

  expect left_in("mode", body) == expected
}

test "a test gives True or False" {
  expect left_in("on", "self.on = True; self.on = not self.on") == "False"
  expect left_in("on", "self.on = self.mode == 'a'") == "False True"
}

test "a value that other code may change settles nothing" {
  change = each("later(self._get)", "wipe(self)", "create_task(self.g())")
  expect left_in("mode", "{change}\nself.on = False\nif self.on: self.mode = 'b'") == "'b' old"
}

fn refusals_in(body: Str) -> Text {
  contract = contract_for(body)
  var parts = contract.conduct.refusals.map(refusal => {
    wanted = match refusal.wanted {
      :no_value => "no value"
      :clear => "clear"
      :one_of(values) => "= {values.join(" ")}"
      :none_of(values) => "!= {values.join(" ")}"
    }

    "{refusal.attribute} {wanted}{refusal.unless.map(((name, _)) => " unless {name}") else ""}"
  })

  parts.extend(contract.faults.map(fault => "spoils {fault.attribute}"))
  parts.extend(contract.conduct.doubts.map(name => "doubts {name}"))
  parts.join(", ")
}

test "a method accepts just some modes, however it says so" {
  body = each(
    "assert self.mode in ('b', 'a')",
    "if self.mode != 'a' and 'b' != self.mode: raise E",
    "if self.mode == 'a': x()\nelif self.mode == 'b': y()\nelse: raise E",
    "match self.mode:\n case 'a' | 'b': pass\n case _: raise E",
    "ok = self.mode == 'a' or self.mode == 'b'\nself.mode = 'c'\nself._require(ok)",
    "was, self.mode = self.mode, 'c'\nassert was in ['a', 'b']",
    "self._expect('a', 'b')",
    "me = self; assert me.mode in \{'a', 'b'}",
    "assert self.state == 'a' or self._get() == 'b'",
  )

  expect refusals_in(body) == "mode = 'a' 'b'"
}

test "a method may refuse just some modes, or an interlock" {
  expect refusals_in("if self.mode == 'b' or self.mode == 'a': raise E") == "mode != 'a' 'b'"
  expect refusals_in("if self.mode == given and not force: raise E") == "mode != 'd'"
  expect refusals_in("assert self.mode in (None, 0)") == "mode = 0 None"
  expect refusals_in(each("self._guarded()", "me = self; me._guarded()"))
    == "busy clear, mode != 'z'"
}

test "what isn't a refusal, or is already understood as a need, isn't listed" {
  body = each(
    "if self.mode == 'a':\n if x: raise E",
    "if self.mode == 'a': return",
    "if not self.mode: raise E",
    "if self.mode == '': raise E",
    "if not self.busy: raise E",
    "if self.cal is None and self.busy: raise E",
  )

  expect refusals_in(body) == ""
}

test "a refusal may only come after a test of another attribute" {
  expect refusals_in("if self.cal is None:\n if self.busy: raise E") == "busy clear unless cal"
}

test "a method may check what it has just assigned, but a helper's guard isn't that" {
  expect refusals_in("self.mode = read()\nassert self.mode == 'a'") == ""
  expect refusals_in("self.busy = run()\nself._require(self.busy is None)") == ""
  expect refusals_in("self.mode = 'b'\nself._expect('a')") == "spoils mode"
  expect refusals_in("self.mode = 'b'\nassert self.mode == 'a'") == "spoils mode"
  expect refusals_in("self.mode = read()\nself._expect('a')") == "doubts mode"
  expect refusals_in("self.mode, self.busy = 'a', run()\nself._guarded()") == "spoils busy"
}
