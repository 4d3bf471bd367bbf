// A method's copies of its attributes.
import server/scenarios
import ../main { expect_report }

const dish_with_copies = """
  class Dish:
      def __init__(self):
          self.sock = None
          self.target = None
          self.previous = None
      def connect(self, host):
          self.sock = dial(host)
      def close(self):
          sock = self.sock
          self.sock = None
          if sock is not None:
              sock.close()
      def abort(self):
          sock = self.sock
          self.sock = None
          sock.close()
      def point(self, sat):
          old, self.target = self.target, sat
          if old:
              release(old)
      def track(self, sat):
          self.previous = self.target
          self.target = sat
      def send(self, frame):
          self.sock.send(self.target.address + frame)
  """

test "remembering an old value in a variable isn't needing it" with scenarios {
  script = """
    d = Dish()
    d.close()
    d.connect("rotator")
    d.point("echo")
    d.send(b"hello")
    d.close()
    d.close()
    """

  expect_report(dish_with_copies, script, 0, ["7 calls checked, 0 premature."])
}

test "remembering an old value in an attribute isn't needing it" with scenarios {
  script = """
    d = Dish()
    d.connect("rotator")
    d.track("echo")
    d.send(b"hello")
    d.close()
    d.send(b"again")
    """

  expect_report(dish_with_copies, script, 1, [
    "pass.py:7: Dish.send is premature",
    "    sock is reset by close at pass.py:6",
    "    call first: connect(host)",
    "6 calls checked, 1 premature.",
  ])
}

test "using an old value untested is needing it" with scenarios {
  expect_report(dish_with_copies, "d = Dish()\nd.abort()", 1, [
    "pass.py:3: Dish.abort is premature",
    "    sock isn't set",
    "    call first: connect(host)",
    "2 calls checked, 1 premature.",
  ])
}
