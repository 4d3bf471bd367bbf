// The refusals that also depend on a test of an argument.
import server/scenarios
import ../main { expect_output, expect_report, expect_whole_report }
import ../report { checks_of_arguments, connected, with_dish }

const dish_with_overrides = """
  class Dish:
      def __init__(self):
          self.on = False
          self.transmitting = False
          self.cal = None
      def power(self):
          self.on = True
      def key(self):
          self.transmitting = True
      def unkey(self):
          self.transmitting = False
      def slew(self, az, force=False):
          if self.transmitting:
              if not force:
                  raise RuntimeError("RF on")
              print("slewing with RF on")
          print(az)
      def load(self, force=False):
          if not self.on:
              if not force:
                  raise RuntimeError("off")
              print("loading while off")
          self.cal = [1]
      def track(self):
          return self.cal[0]
  """

test "an interlock that's refused under a second `if` has to be clear" with scenarios {
  expect_report(dish_with_overrides, "d = Dish()\nd.key()\nd.slew(120)", 1, [
    "pass.py:4: Dish.slew is premature",
    "    transmitting must be clear, but is set by key at pass.py:3",
    "    call first: unkey()",
    "3 calls checked, 1 premature.",
  ])
}

test "a step that refuses under a second `if` is prepared for" with scenarios {
  expect_report(dish_with_overrides, "d = Dish()\nd.track()", 1, [
    "pass.py:3: Dish.track is premature",
    "    cal isn't set",
    "    call first: power() -> load()",
    "2 calls checked, 1 premature.",
  ])
}

test "an argument may pass a second test, and a fetch that may fail is no refusal" with scenarios {
  feed = """
    import os
    class Feed:
        def __init__(self):
            self.table = None
        def gain(self):
            if self.table is None:
                if not os.path.exists("."):
                    raise OSError("no folder")
                self.table = [3]
            return self.table[0]
        def tune(self, path=None):
            if self.table is None:
                if path is None:
                    raise RuntimeError("no table")
                self.table = [len(path)]
            return self.table[0]
    """

  script = """
    from dish import Dish, Feed
    d = Dish()
    d.load(force=True)
    d.key()
    d.slew(120, force=True)
    d.track()
    low = Feed()
    low.gain()
    high = Feed()
    high.tune("cal.json")
    """

  expect_whole_report("{dish_with_overrides}\n{feed}", script, 0, ["9 calls checked, 0 premature."])
}

const dish_that_checks_arguments = """
  class Dish:
      def __init__(self):
          self.cal = None
          self.transmitting = False
      def load(self):
          self.cal = [0.1] * 91
      def unload(self):
          self.cal = None
      def correct(self, el):
          if self.cal is not None:
              if not 0 <= el <= 90:
                  raise ValueError("outside the table")
              return el + self.cal[int(el)]
          return el
      def key(self):
          self.transmitting = True
      def unkey(self):
          self.transmitting = False
      def set_power(self, watts):
          if self.transmitting:
              if watts > 400:
                  raise ValueError("too high")
              print("power", watts)
      def slew(self, az, force=False):
          if self.transmitting:
              if not force:
                  raise RuntimeError("RF on")
          print(az)
  """

test "a value that's known to be refused on some path counts" with scenarios {
  script = """
    import sys
    from dish import Dish
    d = Dish()
    d.key()
    d.set_power(int(sys.argv[1]))
    for watts in (100, 500):
        d.set_power(watts)
    """

  expect_whole_report(dish_that_checks_arguments, script, 1, [
    "pass.py:7: Dish.set_power is premature",
    "    transmitting must be clear, but is set by key at pass.py:4",
    "    call first: unkey()",
    "4 calls checked, 1 premature.",
  ])
}

test "a lookup's None is known to be refused, though an unknown path isn't" with scenarios {
  classes = """
    class Feed:
        def __init__(self):
            self.table = None
        def load(self, path):
            self.table = [len(path)]
        def gain(self, path=None):
            if self.table is None:
                if not path:
                    raise RuntimeError("no table")
                self.load(path)
            return self.table[0]
    """

  script = """
    import os
    import sys
    from dish import Feed
    low = Feed()
    low.gain(sys.argv[1])
    high = Feed()
    high.gain(os.environ.get("TABLE"))
    """

  expect_whole_report(classes, script, 1, [
    "pass.py:7: Feed.gain is premature",
    "    table isn't set",
    "    call first: load(path)",
    "4 calls checked, 1 premature.",
  ])
}

test "each of an argument's values is judged by itself, however many there are" {
  slew = "def slew(self, az):\n if self.link is not None:\n  if 300 < az < 400: raise ValueError"
  outside = List.filled_by(600, at => "{if at < 300 { at } else { at + 100 }}").join(", ")
  expect connected("for az in ({outside}): d.slew(az)", slew) == ""
  expect connected("for az in ({outside}, 350): d.slew(az)", slew).contains("link must be clear")
}

test "a known argument may choose the value that a method passes to a second test" {
  others = "{checks_of_arguments}\ndef pick(self, high): self.power(500 if high else 100)"
  expect connected("d.load()\nd.pick(True)", others).contains("table must be clear")
  expect connected("d.load()\nd.pick({each("False", "x")})", others) == ""
}

test "an unknown value passes a second test" with scenarios {
  script = """
    import sys
    from dish import Dish
    d = Dish()
    d.load()
    d.correct(float(sys.argv[1]))
    for el in range(5, 90, 5):
        d.correct(el)
    d.key()
    d.set_power(int(sys.argv[2]))
    """

  expect_whole_report(dish_that_checks_arguments, script, 0, ["6 calls checked, 0 premature."])
}

test "an unknown value counts as True and as False, if one is the default" with scenarios {
  script = """
    import argparse
    from dish import Dish
    parser = argparse.ArgumentParser()
    parser.add_argument("--force", action="store_true")
    args = parser.parse_args()
    d = Dish()
    d.key()
    d.slew(120, force=args.force)
    """

  expect_whole_report(dish_that_checks_arguments, script, 1, [
    "pass.py:8: Dish.slew is premature",
    "    transmitting must be clear, but is set by key at pass.py:7",
    "    call first: unkey()",
    "3 calls checked, 1 premature.",
  ])
}

test "an argument that's tested before the attribute may be more than True or False" {
  aim = """
    def aim(self, el, check=False):
        if check == "strict":
            if self.table is None:
                if el < 5: raise ValueError
    """

  expect connected("d.aim(1, 'strict')", aim).contains("table isn't set")
  expect connected("d.aim(10, 'strict')", aim) == ""
}

test "an object that isn't followed may be refused by a second test" {
  feed = """
    class Feed:
        def load(self): self.table = [1]
        def gain(self, paths=DEFAULT):
            if not hasattr(self, "table"):
                if not paths: raise ValueError
        def tune(self, mhz):
            if not hasattr(self, "table"):
                if mhz > 400: raise ValueError
    """

  script = each("unseen(Feed())", "from site import north\nnorth.tune(500)")
  expect with_dish("{script}\n{feed.replace("DEFAULT", each("''", "[]"))}").contains("not checked")
}

const link_that_checks_arguments = """
  import io
  BANDS = \{"ku": 14, "ka": 30}
  class Link:
      def __init__(self):
          self.port = None
      def connect(self):
          self.port = io.StringIO()
      def disconnect(self):
          self.port = None
      def _send(self, line):
          if len(line) > 80:
              raise ValueError("too long")
          self.port.write(line)
      def note(self, text):
          if self.port is not None:
              self._send(text)
      def tune(self, band):
          if self.port is not None:
              if band not in BANDS:
                  raise KeyError(band)
              self.port.write(band)
  """

test "every value passes a second test that can't be worked out" with scenarios {
  script = """
    from dish import Link
    link = Link()
    link.connect()
    link.note("pass begins")
    link.tune("ku")
    """

  expect_whole_report(link_that_checks_arguments, script, 0, ["4 calls checked, 0 premature."])
}

test "the guide shows no need for a second test that can't be worked out" with scenarios {
  expected = """
    class Link (dish.py:3)

      Link()
        not yet:   port

      connect()
        order:     can be called first
        sets:      port

      disconnect()
        order:     can be called first
        resets:    port

      note(text)
        order:     can be called first

      tune(band)
        order:     can be called first
    """

  expect_output([("dish.py", link_that_checks_arguments)], "guide dish.py", 0, [expected])
}

test "a second test that can't be worked out refuses no mode" with scenarios {
  classes = """
    class Mount:
        def __init__(self):
            self.mode = "stowed"
        def unstow(self):
            self.mode = "idle"
        def track(self):
            self.mode = "track"
        def nudge(self, step):
            if self.mode == "stowed":
                raise RuntimeError("stowed")
            if self.mode == "track":
                if abs(step) > 2:
                    raise ValueError("too far")
            print(step)
    """

  script = """
    from dish import Mount
    north = Mount()
    north.track()
    north.nudge(1)
    south = Mount()
    south.nudge(1)
    """

  expect_whole_report(classes, script, 1, [
    "pass.py:6: Mount.nudge is premature",
    "    mode must not be 'stowed', but is 'stowed'",
    "    call first: unstow()",
    "5 calls checked, 1 premature.",
  ])
}
