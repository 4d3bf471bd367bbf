import ./samples { class_named, program_of }

const library = "class Dish: pass\ndef make(): pass"

test "a class is found however it's imported" {
  (line, name) = each(
    ("from antennas import Dish", "Dish"),
    ("from site.antennas import Dish as D", "D"),
    ("import antennas", "antennas.Dish"),
    ("import site.antennas as a", "a.Dish"),
    ("from site import antennas", "antennas.Dish"),
    ("from antennas import *", "Dish"),
    ("from site import Dish", "Dish"),
  )

  program = program_of([("site/antennas.py", library), ("run.py", line)])
  expect program.resolve(1, name) == :class(class_named(program, "Dish"))
}

test "a function is only found in the module that it's imported from" {
  program = program_of([("antennas.py", library), ("run.py", "import antennas, json")])
  expect program.resolve(1, "antennas.make") is some(:functions([_]))
  expect program.resolve(1, "json.make") is none and program.resolve(1, "make") is none
}

test "names that go in a circle end" {
  program = program_of([
    ("a.py", "from b import *\nfrom b import f\nn = n.left\nn = n.right\nn = n.up"),
    ("b.py", "from a import *\nfrom a import f"),
    ("run.py", "from a import *"),
  ])

  expect program.resolve(2, each("f", "g", "n", "n.next")) is none
}

test "a name that another file gives twice may mean either function" {
  source = "def f(): pass\ndef g(): pass\nif x: run = f\nelse: run = g"
  program = program_of([("a.py", source), ("run.py", "from a import run")])
  expect program.meanings(1, "run") is [:functions([_]), :functions([_])]
  expect program.meanings(0, "run") == [:unknown]
}

test "bases are searched in Python's order" {
  source = """
    class Base:
        def home(self): self.azimuth = 0
    class Left(Base): pass
    class Right(Base):
        def home(self): self.azimuth = 90
    class Dish(Left, Right, abc.ABC, vendor.Device): pass
    """

  program = program_of([("a.py", source)])
  dish = program.class(class_named(program, "Dish"))
  expect dish.ancestors.map(id => program.class(id).name) == ["Dish", "Left", "Right", "Base"]
  expect dish.methods.get("home") is some(id) and program.function(id).line == 5
  expect dish.stores.get("azimuth") == :empty
  expect dish.unknown_bases == ["vendor.Device"]
}

test "bases that go in a circle end" {
  program = program_of([("a.py", "class A(B): pass\nclass B(A): pass")])
  expect program.class(class_named(program, "A")).unknown_bases == ["A"]
}

const constants = """
  from enum import Enum, IntEnum, StrEnum, auto
  STOWED, TRACK = "stowed", "track"
  HOME = STOWED
  LOW: int = -1
  MOVING = frozenset([TRACK, "slew"])
  GROWING = ["a"]
  GROWING.append("b")
  TWICE = 1
  if x: TWICE = 2
  SHARED = PATCHED = 1
  def change(): global SHARED; SHARED = 2
  A, B = B, A
  class Band(Enum):
      KU = 1
      KA = auto()
      HIGH = 2
      X = object()
      Y = X
  class Gear(IntEnum): OFF = 0; ON = 1
  class Pol(StrEnum): LEFT = auto()
  class Base:
      IDLE = "idle"
      FIRST = IDLE
      STOWED = STOWED
      mode = IDLE
      class State(Enum): UP = 1
      def move(self): self.mode = TRACK
  class Dish(Base): IDLE = "parked"
  """

fn printed(fixed: Fixed?) -> Text {
  match fixed else return "?" {
    :one(constant) => constant.text
    :group(items) => items.map(item => item.text).join(" ")
  }
}

test "only a range or an enumeration that's sure to be as it's written gives constants" {
  (source, expected) = each(
    ("A, B = range(3, 5)", "4"),
    ("A, B = range(3)", "?"),
    ("A, B = range(0, 2, 0)", "?"),
    ("A, B = range(10 ** 30)", "?"),
    ("from vendor import range\nA, B = range(2)", "?"),
    ("B = 1 << 99999999999", "?"),
    ("M = Enum('M', 'A B')\nB = M.B", "M.B"),
    ("M = Enum('M', 'A B')\nM = other\nB = M.B", "?"),
    ("M = Enum('M', 'A B', **more)\nB = M.B", "?"),
    ("M = Enum('M')\nB = M.B", "?"),
  )

  expect printed(program_of([("a.py", source)]).named_constant(0, "B")) == expected
}

test "a name means a constant only if nothing can change it" {
  (name, expected) = each(
    ("HOME", "'stowed'"),
    ("LOW", "-1"),
    ("MOVING", "'track' 'slew'"),
    ("Band.KA", "Band.KA"),
    ("Band.HIGH", "Band.KA"),
    ("Band.Y", "Band.X"),
    ("Dish.IDLE", "'parked'"),
    ("Dish.FIRST", "'idle'"),
    ("Dish.STOWED", "'stowed'"),
    ("Dish.State.UP", "State.UP"),
    ("GROWING", "?"),
    ("TWICE", "?"),
    ("SHARED", "?"),
    ("PATCHED", "?"),
    ("A", "?"),
    ("Dish.mode", "?"),
  )

  (line, prefix) = each(("from modes import *", ""), ("import modes as m", "m."))
  program = program_of([("modes.py", constants), ("run.py", "{line}\nm.PATCHED = 2")])
  expect printed(program.named_constant(0, name)) == expected
  expect printed(program.named_constant(1, "{prefix}{name}")) == expected
}

test "an imported constant may get another name, or another value" {
  script = "from modes import HOME as H, TRACK\nif x: TRACK = read()"
  program = program_of([("modes.py", constants), ("run.py", script)])
  expect printed(program.named_constant(1, "H")) == "'stowed'"
  expect program.named_constant(1, "TRACK") is none
}

test "a member equals its value only if its enumeration says so" {
  (name, expected) = each(
    ("Band.KU", "Band.KU"),
    ("Gear.OFF", "Gear.OFF 0 0.0 False"),
    ("Pol.LEFT", "Pol.LEFT 'left'"),
    ("LOW", "-1 -1.0"),
  )

  program = program_of([("modes.py", constants)])
  expect program.named_constant(0, name) is some(:one(constant))
    and printed(:group(program.equal_to(constant))) == expected
}

const partly_given = """
  import states, site.bands
  from states import Mode, TRACK as T
  from common import Kind, HOME, KU, TABLE, CIRCLE
  from package import Gear
  import common, package.states
  ACTIVE = (T, "idle")
  Other = states.Mode
  given = common
  class Dish:
      FIRST = Mode.STOWED
      BOTH = [FIRST, 1]
      LAST = 1
  class Coded(IntEnum): A = states.A
  class Plain(Enum): A = states.A
  """

const common = """
  from states import Kind
  from dish import CIRCLE
  HOME, KU, TABLE = Kind.HOME, "ku", \{Kind.HOME: 1}
  class Gear(Enum): LOW = 1
  """

fn is_unseen_in_sample(name: Str, imports: Str = "") -> Bool {
  program_of([
    ("dish.py", "{partly_given}\n{imports}"),
    ("common.py", common),
    ("package/__init__.py", ""),
    ("track.py", ""),
  ]).unseen(0, name) == :not_given
}

test "a name is unseen if it leads to a file that wasn't given" {
  expect is_unseen_in_sample(each("T", "Mode.A", "Mode.track", "states.Mode.A", "site.bands.KA"))
  expect is_unseen_in_sample(each("site.KA", "package.states.A", "ACTIVE", "Other.A"))
  expect is_unseen_in_sample(each("Kind.A", "HOME", "common.Kind.A", "Dish.BOTH", "Coded.A"))
  expect is_unseen_in_sample("IDLE", "from states import *")
}

test "a name that stays within the given files isn't unseen" {
  expect not is_unseen_in_sample(each("KU", "given.KU", "TABLE", "Gear", "Gear.LOW", "CIRCLE"))
  expect not is_unseen_in_sample(each("Dish.LAST", "Plain.A", "int"), "from common import *")
  expect not is_unseen_in_sample("own", "from states import *\nown = read()")
}
