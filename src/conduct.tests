import ./samples { class_named, program_of }

const dish = """
  class Dish:
      def __init__(self): self.mode, self.busy, self.on, self.cal = 'a', None, False, None
      def _guarded(self): assert self.mode != 'z' and self.busy is None
      def _require(self, ok):
          if not ok: raise E
      def _expect(self, *modes): assert self.mode in modes
      def _go(self, mode): self.mode = mode
      def _get(self): return self.mode
      async def g(self): self.on = True
      @property
      def state(self): return self.mode
      def f(self, given='d'):
  """

fn contract_for(body: Str) -> contracts.Contract {
  program = program_of([("a.py", dish + "\n{body}".replace("\n", "\n        "))])
  class = class_named(program, "Dish")
  function = program.class(class).methods["f"]
  arguments = program.function(function).passed_parameters().map(graph.default_of)
  var catalog = Catalog.new()
  catalog.finished_contract(program, Request { class, function, arguments })
}

// The values that `f` may assign, and "old" if it may keep one.
fn left_in(attribute: Str, body: Str) -> Text {
  left = contract_for(body).conduct.endings[(:passed, none)].get(attribute) else return "old"
  names = left.filter(possible => possible.odds != :unlikely).map(possible => {
    if possible.is_old { return "old" }
    if possible.content is :one(constant) { constant.text } else { "?" }
  })

  Set.of(names).keys().sorted().join(" ")
}

test "a constant is followed into a mode" {
  (body, expected) = each(
    ("self.mode = 'b'", "'b'"),
    ("self._go('b')", "'b'"),
    ("me = self; me._go('b')", "'b'"),
    ("self.mode = given", "'d'"),
    ("if x: self.mode = 'b'", "'b' old"),
    ("for m in ('b', 'c'): self._go(m)", "'b' 'c'"),
    ("self.mode = 'b' if x else read()", "'b' ?"),
    ("was = self.mode; self.mode = 'b'; self.mode = was", "old"),
    ("self.mode = self.busy", "?"),
    ("self.mode = read(); assert self.mode in ('b', 'c')", "'b' 'c'"),
    ("self.mode = 'b'\nif self.mode == 'c': self.mode = 'd'", "'b'"),
  )

  expect left_in("mode", body) == expected
}

test "a test gives True or False" {
  expect left_in("on", "self.on = True; self.on = not self.on") == "False"
  expect left_in("on", "self.on = self.mode == 'a'") == "False True"
}

test "a value that other code may change settles nothing" {
  change = each("later(self._get)", "wipe(self)", "create_task(self.g())")
  expect left_in("mode", "{change}\nself.on = False\nif self.on: self.mode = 'b'") == "'b' old"
}
