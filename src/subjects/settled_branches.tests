// The branches that earlier calls rule out.
import server/scenarios
import ../main { expect_report }
import ../report { link_methods, reasons_for }

const dish_with_link = """
  class Dish:
      def __init__(self):
          self.sock = None
          self.connected = False

      def connect(self, host):
          if self.connected:
              return
          self.sock = dial(host)
          self.connected = True

      def disconnect(self):
          if self.connected:
              self.sock.close()
          self.sock = None
          self.connected = False

      def drop(self):
          self.sock = None

      def reset(self):
          self.connected = False

      def send(self, frame):
          self.sock.send(frame)
  """

test "a connect that may return early sets the socket of a new dish" with scenarios {
  script = """
    d = Dish()
    d.disconnect()
    d.connect("rotator")
    d.connect("rotator")
    d.send(b"hello")
    d.disconnect()
    d.send(b"again")
    """

  expect_report(dish_with_link, script, 1, [
    "pass.py:8: Dish.send is premature",
    "    sock is reset by disconnect at pass.py:7",
    "    call first: connect(host)",
    "7 calls checked, 1 premature.",
  ])
}

test "a connect that returns early doesn't set the socket" with scenarios {
  script = """
    d = Dish()
    d.connect("rotator")
    d.drop()
    d.connect("rotator")
    d.send(b"hello")
    """

  expect_report(dish_with_link, script, 1, [
    "pass.py:6: Dish.send is premature",
    "    sock is reset by drop at pass.py:4",
    "    call first: reset() -> connect(host)",
    "5 calls checked, 1 premature.",
  ])
}

test "a branch on True or False goes only that way" {
  expect reasons_for(
    "d.disconnect(); d.connect(); d.connect(); d.send(); d.disconnect()",
    link_methods,
  ) == ""
  expect reasons_for("if d.connected: d.send()", link_methods) == ""
  expect reasons_for("if x: d.mark()\nd.disconnect()", link_methods) == "sock isn't set"
  expect reasons_for("d.mark(); d.connect(); d.send()", link_methods) == "sock isn't set"
}

test "a branch on a mode goes only that way" {
  body = each(
    "if self.mode == 'track': self.cal.x",
    "moving = self.state != self.STOWED\n if moving: self.cal.x",
    "if self.cal is None and self.mode != 'stowed': raise E",
    "self.gain = 1 if self.is_stowed() else None\n self.gain.x",
    "if self.mode == 'track' and self.cal is None: raise E",
  )

  method = "cal = None\ndef f(self):\n {body}"
  expect reasons_for("d.f()", method) == ""
  expect reasons_for("d.mode = 'track'; d.f()", method) != ""
}

test "a branch isn't ruled out if something that isn't seen may have changed the attribute" {
  change = each(
    "d.connected = poll()",
    "d.connected = None",
    "later(lambda: d.mark())",
    "wipe(d)",
    "create_task(d.open()); d.connected = False",
    "Dish.connected = True",
    "async def go(): d.mark()\ncreate_task(go()); d.connected = False",
  )

  others = "{link_methods}\nasync def open(self): self.connected = True"
  expect reasons_for("{change}\nd.disconnect()", others).contains("sock isn't set")
}

test "a settled test is still a need, and a loop that it can't end still ends" {
  others = """
    on = armed = False
    def f(self):
        ready = self.on or self.armed
        if not ready: raise E
    def run(self):
        self.on = True
        while self.on: step()
    """

  expect reasons_for("d.f()", others) == "armed isn't set; on isn't set"
  expect reasons_for("d.{each("on", "armed")} = True; d.f()", others) == ""
  expect reasons_for("d.run(); d.track()", others).starts_with("mode must be")
}
