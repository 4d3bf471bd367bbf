// Several objects, the names that they have, and lists of them.
import ../report { connected, with_dish }

test "each object has its own state, under any name" {
  expect connected("e = Dish(); e.connect(); e.load()\nd.track()").starts_with("s:3:")
  expect connected("e = d\ne.load()\nd.track()") == ""
  expect connected("d.load()\ne = d if x else Dish()\ne.reset()\nd.track()")
    .contains("may be reset")
  expect connected("d.again().load()\nd.again().track()") == ""
  expect with_dish("d = Dish() if x else Dish()\nd.connect(); d.load(); d.track()") == ""
}

test "an object from an earlier turn of a loop isn't mistaken for the new one" {
  expect connected(
    "d.load()\nwhile x:\n old = d\n d = Dish(); d.connect(); d.load()\n old.track()\n old.reset()\n d.track()"
  ) == ""
}

test "a method that returns its object isn't mistaken for a lookup" {
  expect connected("d.set(default=None).load()\nd.track()", "def set(self, default): return self")
    == ""
}

test "an object may come from a factory" {
  opened = "@classmethod\ndef opened(cls):\n d = cls(); d.connect()\n return d"
  expect with_dish("d = Dish.opened()\nd.track()", opened)
    .ends_with("table isn't set; call first: load()")
  expect with_dish("def make():\n return Dish()\nmake().load()").contains("s:3:")
}

test "a loop over a list reaches each object in it once" {
  dishes = each("[Dish(), Dish()]", "[Dish() for name in names]")
  prepare = "all = {dishes}\nfor d in all: d.connect(); d.load()\n"
  expect with_dish("{prepare}for d in all: d.track()") == ""
  expect with_dish("{prepare}for d in all: d.track(); d.reset()") == ""
  expect with_dish("{prepare}for d in all:\n if x: d.reset()\n[d.track() for d in all]")
    .contains("s:5: Dish.track")
  expect with_dish(
    "all = {dishes}\nfor d in all:\n d.connect()\n if x: break\nfor d in all: d.load()"
  ).contains("s:5:")
}

test "what a loop does to an object holds under its own name" {
  expect connected("for e in (other, d): e.load()\nd.track()")
    == "s:2: not checked: it isn't known which object load belongs to"
  expect connected("d.load()\nfor e in [d]: e.reset()\nd.track()")
    .contains("table is reset by reset at s:3")
}

test "a list of objects is listed if it's used other than by a loop" {
  expect connected(
    each("[d].pop()", "x = [d][0]", "x = [[d]]", "x = [d, d]", "f([d])", "x, y = f([d])")
  ).starts_with("s:2: not checked")
}
