// The tests that a method or a script keeps in a variable.
import server/scenarios
import ../main { expect_report }
import ../report { connected }

const dish_with_flags = """
  class Dish:
      def __init__(self):
          self.link = None
          self.cal = None
          self.key = None
      def _require(self, ok, why):
          if not ok:
              raise RuntimeError(why)
      def connect(self, host):
          self.link = dial(host)
      def load(self, path):
          self.cal = self.link.fetch(path)
      def track(self, sat):
          ready = self.link is not None and self.cal is not None
          if not ready:
              raise RuntimeError("not ready")
          point(sat)
      def arm(self):
          self._require(self.cal is not None, "no calibration")
          self.key = unlock()
      def transmit(self, frame):
          self.key.send(frame)
      def refine(self):
          ready = self.cal is not None
          if ready:
              self.cal.refine()
      def unload(self):
          had = self.cal is not None
          self.cal = None
          if had:
              self.cal.close()
  """

test "refusing by way of a flag is needing what it tested" with scenarios {
  script = "d = Dish()\nd.connect('rotator')\nd.track('echo')\nd.load('ku.json')\nd.track('echo')"
  expect_report(dish_with_flags, script, 1, [
    "pass.py:4: Dish.track is premature",
    "    cal isn't set",
    "    call first: load(path)",
    "5 calls checked, 1 premature.",
  ])
}

test "a step that refuses by way of a helper is prepared for" with scenarios {
  expect_report(dish_with_flags, "d = Dish()\nd.transmit(b'hello')", 1, [
    "pass.py:3: Dish.transmit is premature",
    "    key isn't set",
    "    call first: connect(host) -> load(path) -> arm()",
    "2 calls checked, 1 premature.",
  ])
}

test "a flag makes a use safe, until the attribute is cleared" with scenarios {
  script = "d = Dish()\nd.refine()\nd.connect('rotator'); d.load('ku.json')\nd.unload()"
  expect_report(dish_with_flags, script, 1, [
    "pass.py:5: Dish.unload is premature",
    "    it may clear cal and then use it, at dish.py:31",
    "    no earlier call can make it safe",
    "5 calls checked, 1 premature.",
  ])
}

test "a script's own flag isn't related to the test that it keeps" {
  expect connected("ready = d.table is not None\nif ready: d.track()")
    .starts_with("s:3: Dish.track is premature")
}
