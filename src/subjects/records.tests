// The objects that it does no harm to lose.
import server/scenarios
import ../main { expect_report }
import ../report { connected, with_unseen_orbit }
import ../samples { report_on }

const dish_and_satellite = """
  from dataclasses import dataclass
  @dataclass
  class Sat:
      name: str
      lon: float
      def bearing(self):
          return self.lon * 2
  class Dish:
      def __init__(self):
          self.cal = None
      def load(self, path):
          self.cal = read(path)
      def track(self, sat):
          point(self.cal.az, sat.lon)
  """

test "a script that passes a satellite can be clean" with scenarios {
  script = """
    from dish import Sat
    SATS = \{"echo": Sat("echo", 3.0)}
    d = Dish()
    d.load("ku.json")
    d.track(SATS["echo"])
    d.track(Sat("relay", 9.5))
    """

  expect_report(dish_and_satellite, script, 0, ["6 calls checked, 0 premature."])
}

test "losing an antenna is listed, and losing a record isn't" with scenarios {
  script = """
    from dish import Sat; d = Dish()
    sat = Sat("echo", 3.0)
    archive(sat)
    archive(d)
    print(sat.bearing())
    """

  expect_report(dish_and_satellite, script, 3, [
    "pass.py:5: not checked: the object is passed to archive, which isn't followed",
    "3 calls checked, 0 premature, 1 place not checked.",
  ])
}

const satellite = """
  @dataclass
  class Sat:
      lon: float
      def bearing(self): return self.lon * 2
      def move(self, lon): self.lon = lon
  """

// The script starts on line 8, with a connected dish `d` and a record `sat`.
fn with_satellite(script: Str) -> Text { connected("{satellite}\nsat = Sat(3)\n{script}") }

test "a record's calls are still checked once it's lost" {
  expect with_satellite("archive(sat)\nsat.lon = None\nsat.bearing()")
    == "s:10: Sat.bearing is premature; lon is reset at s:9; call first: move(lon)"
}

test "an object that lacks what its methods need is listed, and so is an antenna in a record" {
  script = each("archive(Sat(None))", "sat.lon = None; archive(sat)", "Sat(d)", "sat.lon = d")
  expect with_satellite(script).starts_with("s:8: not checked: the object is")
}

test "a method may make a record, but not an antenna of the same class" {
  (lon, expected) =
    each(("3", ""), ("None", "dish.py:7: not checked: the Sat that a method makes isn't followed"))

  classes = "{satellite}\nclass Dish:\n def aim(self): self.at = Sat({lon})"
  expect report_on([("dish.py", classes), ("s", "import dish\ndish.Dish().aim()")]) == expected
}

const satellite_with_orbit = """
  GEO = "geo"
  class Sat:
      def __init__(self, orbit=GEO): self.orbit = orbit
      def is_low(self): return self.orbit == "leo"
      def bearing(self): assert self.orbit == GEO
  class Moving(Sat):
      def boost(self): self.orbit = GEO
  """

fn is_loss_listed(script: Str) -> Bool {
  files = [("sat.py", satellite_with_orbit), ("s", "from sat import *\n{script}\nSATS['a'] = s")]
  report_on(files).contains("not checked")
}

test "an object is a record if its methods accept its mode, and never change it" {
  expect not is_loss_listed(each("s = Sat()", "s = Sat('geo')", "s = Sat(orbit=GEO)"))
  expect is_loss_listed(each("s = Sat('leo')", "s = Sat(read())", "s = Moving()"))
}

test "losing a record is listed once a script has changed its mode" {
  expect is_loss_listed("s = Sat()\nif x: s.orbit = 'leo'")
  expect not is_loss_listed("s = Sat()\ns.name = 'leo'")
}

test "a call that may refuse by an unseen name matters on any object, which is no record" {
  method = each(
    "def f(self): assert self.orbit == GEO",
    "def f(self, orbit=GEO): assert self.orbit == orbit",
  )

  script = each("SATS['a'] = s", "SATS['a'].f()", "later(lambda: s.f())")
  expect with_unseen_orbit(method, script).starts_with("s:2: not checked")
}

test "an object is still a record if its comparison with an unseen name refuses nothing" {
  expect with_unseen_orbit("def f(self): return self.orbit == GEO", "s.f(); SATS['a'] = s") == ""
}
