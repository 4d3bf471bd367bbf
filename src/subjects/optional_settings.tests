// The attributes that a method may hand on although they're None.
import server/scenarios
import ../main { expect_report }

const dish_with_settings = """
  import socket
  class Dish:
      def __init__(self, name, timeout=None, cal=None):
          self.name = name
          self.timeout = timeout
          self.cal = cal
          self.sock = None
      def connect(self, host, timeout=None):
          if timeout is not None:
              self.timeout = timeout
          self.sock = socket.create_connection((host, 4533), timeout=self.timeout)
      def load(self, path):
          self.cal = read(path)
      def track(self):
          self.sock.send(bearing(self.cal))
      def wait(self):
          sleep(self.timeout * 2)
  """

test "handing on an optional setting isn't needing it" with scenarios {
  script = "d = Dish('north')\nd.connect('rotator')\nd.load('ku.json')\nd.track()"
  expect_report(dish_with_settings, script, 0, ["4 calls checked, 0 premature."])
}

test "an attribute that a method loads is no optional setting" with scenarios {
  expect_report(dish_with_settings, "d = Dish('north')\nd.track()", 1, [
    "pass.py:3: Dish.track is premature",
    "    cal isn't set",
    "    sock isn't set",
    "    call first: connect(host) -> load(path)",
    "2 calls checked, 1 premature.",
  ])
}

test "computing with an optional setting is needing it" with scenarios {
  script = "d = Dish('north', timeout=5)\nd.wait()\ne = Dish('south')\ne.wait()"
  expect_report(dish_with_settings, script, 1, [
    "pass.py:5: Dish.wait is premature",
    "    timeout isn't set",
    "    no sequence of calls is sure to supply what it needs",
    "4 calls checked, 1 premature.",
  ])
}
