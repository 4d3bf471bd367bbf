import ./samples { class_named, program_of }

const library = "class Dish: pass\ndef make(): pass"

test "a class is found however it's imported" {
  (line, name) = each(
    ("from antennas import Dish", "Dish"),
    ("from site.antennas import Dish as D", "D"),
    ("import antennas", "antennas.Dish"),
    ("import site.antennas as a", "a.Dish"),
    ("from site import antennas", "antennas.Dish"),
    ("from antennas import *", "Dish"),
    ("from site import Dish", "Dish"),
  )

  program = program_of([("site/antennas.py", library), ("run.py", line)])
  expect program.resolve(1, name) == :class(class_named(program, "Dish"))
}

test "a function is only found in the module that it's imported from" {
  program = program_of([("antennas.py", library), ("run.py", "import antennas, json")])
  expect program.resolve(1, "antennas.make") is some(:functions([_]))
  expect program.resolve(1, "json.make") is none and program.resolve(1, "make") is none
}

test "bases are searched in Python's order" {
  source = """
    class Base:
        def home(self): self.azimuth = 0
    class Left(Base): pass
    class Right(Base):
        def home(self): self.azimuth = 90
    class Dish(Left, Right, abc.ABC, vendor.Device): pass
    """

  program = program_of([("a.py", source)])
  dish = program.class(class_named(program, "Dish"))
  expect dish.ancestors.map(id => program.class(id).name) == ["Dish", "Left", "Right", "Base"]
  expect dish.methods.get("home") is some(id) and program.function(id).line == 5
  expect dish.stores.get("azimuth") == :empty
  expect dish.unknown_bases == ["vendor.Device"]
}

test "bases that go in a circle end" {
  program = program_of([("a.py", "class A(B): pass\nclass B(A): pass")])
  expect program.class(class_named(program, "A")).unknown_bases == ["A"]
}
