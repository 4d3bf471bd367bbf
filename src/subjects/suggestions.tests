// The sequences that are suggested for a premature call.
import server/scenarios
import ../main { dish_that_stows, expect_report }
import ../report { connected, link_methods, with_dish, with_modes }
import ../samples { report_on }

test "a suggestion works for every object that reaches the call" {
  expect connected("d.load()\nd.link = None\ne = Dish(); e.connect()\n(d if x else e).track()")
    .ends_with("call first: connect() -> load()")
}

test "a suggestion passes an optional argument if it has to" {
  expect connected(
    "d.aim()\nd.send()",
    "def aim(self, at=None): self.at = at\ndef send(self): use(self.at)",
  ).ends_with("call first: aim(at)")
}

test "a method that's at fault, private or never returns isn't suggested" {
  other = each(
    "def a(self): self.link = None; self.table = self.link.read()",
    "def _a(self): self.table = 1",
    "def a(self): self.table = 1; raise E",
  )

  expect with_dish("Dish().track()", other).ends_with("call first: connect() -> load()")
}

test "what no sequence can mend is said so" {
  expect connected("d.hang_up()")
    .ends_with("use it, at dish.py:12; no earlier call can make it safe")
  expect connected("d.trak()")
    .ends_with("trak isn't set; no sequence of calls is sure to supply what it needs")
}

test "a suggestion says so if one of its steps couldn't be followed" {
  expect connected("d.f()", "@needs_table\ndef aim(self): self.at = 1\ndef f(self): self.at.x")
    .ends_with("call first: aim(); aim() may need more: what @needs_table does isn't followed")
}

fn advice_on(script: Str, others: Str = "") -> Text {
  with_modes(script, others).split_text("; ").last() else ""
}

test "a suggestion works from every mode that may arrive" {
  expect advice_on("d.transmit()") == "call first: unstow() -> track()"
  expect advice_on("if x: d.unstow()\nd.track()") == "call first: stow() -> unstow()"
  expect advice_on("d.transmitting = True\nif x: d.unstow()\nd.track()")
    == "call first: mute() -> stow() -> unstow()"
}

test "a suggestion suits each mode that may arrive" with scenarios {
  script = """
    d = Dish()
    if calm():
        d.unstow()
    d.track("echo")
    """

  expect_report(dish_that_stows, script, 1, [
    "pass.py:5: Dish.track is premature",
    "    mode must be 'standby' or 'track', but may be 'stowed'",
    "    call first: stow() -> unstow()",
    "3 calls checked, 1 premature.",
  ])
}

test "a suggestion doesn't rely on a mode that isn't known" {
  expect advice_on(
    "d.sense(); d.f()",
    "def f(self): self.track(); self.a.x\ndef g(self): self.a = 1",
  ) == "call first: stow() -> unstow() -> g()"
}

test "a suggestion follows the branches that its own steps settle" {
  expect advice_on("d.send()", link_methods) == "call first: connect()"
  expect advice_on("d.mark(); d.send()", "{link_methods}\ndef reset(self): self.connected = False")
    == "call first: reset() -> connect()"
  expect advice_on(
    "d.mark(); d.disconnect()",
    "{link_methods}\ndef reset(self): self.connected = False",
  ) == "call first: reset()"
  expect advice_on("d.mark(); d.send()", link_methods).starts_with("no sequence")
}

test "an earlier call may rule out a fault" {
  others = "def f(self):\n if self.mode == 'stowed': self.mode = 'x'; self.track()"
  expect with_modes("d.f()", others)
    .ends_with("it may change mode and then refuse it, at dish.py:8; call first: unstow()")
}

test "a step shows the constant that it has to store" {
  (setter, expected) = each(
    ("def go(self, mode): self.mode = mode", "go('track')"),
    ("def go(self, sat, mode, speed=1): self.mode = mode", "go(sat, 'track')"),
    ("def go(self, *, mode): self.mode = mode", "go(mode='track')"),
    ("def go(self, speed=1, mode='standby'): self.mode = mode", "go(mode='track')"),
    ("def go(self, mode='track'): self.mode = mode", "go()"),
    ("def go(self, m): self._go(m)\ndef _go(self, m): self.mode = m", "go('track')"),
    ("def go(self, m): assert m != 'track'; self.mode = m", "unstow() -> track()"),
  )

  expect advice_on("d.transmit()", setter) == "call first: {expected}"
}

test "a step may store a member that its class never names" {
  classes = """
    import enum
    class Feed(enum.Enum): KU = 1; KA = 2
    class Dish:
        def __init__(self): self.feed = Feed.KU
        def select(self, feed): self.feed = feed
        def send(self): assert self.feed is not Feed.KU
    """
  expect report_on([("dish.py", classes), ("s", "from dish import *; Dish().send()")])
    .ends_with("call first: select(Feed.KA)")
}

test "a step with too many constants to try still gets those that a method wants" {
  others = """
    def set(self, a, b, c, d): self.a, self.b, self.c, self.d = a, b, c, d
    def f(self): assert self.a == 1 and self.b == 2 and self.c == 3 and self.d == 4
    def g(self): assert self.a in (5, 6, 7) and self.b in (5, 6, 7) and self.c in (5, 6, 7) and self.d in (5, 6, 7)
    def h(self): assert self.mode == "never"
    """
  expect advice_on("d.set(5, 5, 5, 5); d.f()", others) == "call first: set(1, 2, 3, 4)"
  expect advice_on("d.h()", others).starts_with("there were too many sequences")
}
