// The calls that are refused for a mode or an interlock.
import server/scenarios
import ../main { dish_that_stows, expect_output, expect_report, expect_whole_report }
import ../report { reasons_for }

test "a stowed dish can't transmit, and one that's transmitting can't be stowed" with scenarios {
  script = """
    d = Dish()
    d.transmit(50)
    d.stow()
    """

  expect_report(dish_that_stows, script, 1, [
    "pass.py:3: Dish.transmit is premature",
    "    mode must be 'track', but is 'stowed'",
    "    call first: unstow() -> track(sat)",
    "pass.py:4: Dish.stow is premature",
    "    transmitting must be clear, but is set by transmit at pass.py:3",
    "    call first: mute()",
    "3 calls checked, 2 premature.",
  ])
}

test "the guide shows modes and interlocks" with scenarios {
  expected = """
    class Dish (dish.py:1)

      Dish()
        sets:      mode = 'stowed'
        not yet:   transmitting

      unstow()
        order:     can be called first
        needs:     mode = 'stowed' [from the constructor or stow()]
        sets:      mode = 'standby'
        cancels:   unstow, transmit

      track(sat)
        order:     unstow() -> track(sat)
        needs:     mode = 'standby' or 'track' [from unstow() or track(sat)]
        sets:      mode = 'track'
        cancels:   unstow

      transmit(watts)
        order:     unstow() -> track(sat) -> transmit(watts)
        needs:     mode = 'track' [from track(sat)]
        sets:      transmitting
        cancels:   stow

      mute()
        order:     can be called first
        resets:    transmitting

      stow()
        order:     can be called first
        needs:     transmitting clear [from the constructor or mute()]
        sets:      mode = 'stowed'
        cancels:   track, transmit
    """

  expect_output([("dish.py", dish_that_stows)], "guide dish.py", 0, [expected])
}

test "a refused mode is named, with those that are wanted" {
  expect reasons_for("d.track()") == "mode must be 'standby' or 'track', but is 'stowed'"
  expect reasons_for("if x: d.unstow()\nd.slew()")
    == "mode must not be 'stowed' or 'track', but may be 'stowed'"
  expect reasons_for("if x: d.unstow()\nd.transmit()")
    == "mode must be 'track', but is 'standby' or 'stowed'"
  expect reasons_for("d.unstow(); d.track(); d.transmit(); d.mute(); d.stow()") == ""
}

test "a refused call goes ahead, and doesn't hide the next" {
  expect reasons_for("d.track(); d.transmit()").count("must") == 1
  expect reasons_for("if x: d.unstow()\nd.slew()\nd.slew()").count("may be 'stowed'") == 2
}

test "a method may refuse every mode on one path or another" {
  others =
    "def f(self, far):\n if far: assert self.mode == 'track'\n else: assert self.mode == 'stowed'"
  expect reasons_for("d.f(x)", others) == "mode may be refused, whichever value it has"
  expect reasons_for("d.f(False)", others) == ""
}

test "a mode that's None is reported as any attribute is, and reasons go by attribute" {
  expect reasons_for("d.mode = None\nd.transmit()") == "mode is reset at s:2"
  expect reasons_for("d.transmitting = 1\nd.f()", "def f(self): self.stow(); self.rf.x; self.a.x")
    == "a isn't set; rf isn't set; transmitting must be clear, but is set at s:2"
}

test "a function is blamed on the caller that brings the mode" {
  expect reasons_for("def go(): d.slew()\ngo()\nd.unstow(); go()")
    == "when reached from s:3; mode must not be 'stowed' or 'track', but may be 'stowed'"
}

test "a constant counts however a script passes it" {
  script = each(
    "d.go('track')",
    "d.go(mode=TRACK)\nTRACK = 'track'",
    "m = 'standby'\nm = 'track'\nd.go(m)",
    "def go(dish, m='track'): dish.go(m)\ngo(d)",
    "for m in ['track', 'track']: d.go(m)",
    "for m in ('track',): d = Dish(); d.go(m)",
    "e = Dish(); e.mode = d.mode = 'track'",
  )

  expect reasons_for("{script}\nd.transmit()", "def go(self, mode): self.mode = mode") == ""
}

const dish_with_bands = """
  from enum import Enum

  class Band(Enum):
      KU = 1
      KA = 2

  class Dish:
      def __init__(self):
          self.band = Band.KU

      def sense(self):
          self.band = read_band()

      def select(self, band):
          self.band = band

      def transmit(self, watts):
          assert self.band is Band.KA
          radiate(watts)
  """

test "a constant that's passed in counts, and an unknown mode is listed" with scenarios {
  script = """
    from dish import Band; d = Dish()
    d.select(Band.KA)
    d.transmit(50)
    d.select(Band.KU)
    d.transmit(50)
    d.sense()
    d.transmit(50)
    """

  expect_report(dish_with_bands, script, 1, [
    "pass.py:6: Dish.transmit is premature",
    "    band must be Band.KA, but is Band.KU",
    "    call first: select(Band.KA)",
    "pass.py:8: not checked: band isn't known, and transmit may refuse it",
    "7 calls checked, 1 premature, 1 place not checked.",
  ])
}

test "modes may be numbered by `range` or by shifts" with scenarios {
  classes = """
    import enum
    STOWED, IDLE, TRACKING = range(3)
    class Band(enum.IntFlag):
        KU = 1 << 0
        KA = 1 << 1
    class Dish:
        def __init__(self):
            self.mode = STOWED
        def unstow(self):
            self.mode = IDLE
        def slew(self, az):
            if self.mode != IDLE:
                raise RuntimeError("stowed")
            print(az)
    class Feed:
        def __init__(self):
            self.band = Band.KU
        def widen(self):
            self.band = Band.KA
        def send(self):
            if self.band != Band.KA:
                raise RuntimeError("wrong band")
    """

  script = "from dish import Dish, Feed\nd = Dish()\nd.slew(120)\nf = Feed()\nf.send()"
  expect_whole_report(classes, script, 1, [
    "pass.py:3: Dish.slew is premature",
    "    mode must be 1, but is 0",
    "    call first: unstow()",
    "pass.py:5: Feed.send is premature",
    "    band must be Band.KA, but is Band.KU",
    "    call first: widen()",
    "4 calls checked, 2 premature.",
  ])
}

test "an interlock names what set it" {
  (script, expected) = each(
    ("d.transmit()", "is set by transmit at s:3"),
    ("if x: d.transmit()", "may be set by transmit at s:3"),
    ("d.transmitting = poll()", "is set at s:3"),
    ("d.transmitting = polls.get(0)", "may be set at s:3"),
  )

  expect reasons_for("d.mode = 'track'\n{script}\nd.stow()")
    == "transmitting must be clear, but {expected}"
}

const dish_with_job = """
  class Dish:
      def __init__(self):
          self.job = None

      def _require(self, ok, why):
          if not ok:
              raise RuntimeError(why)

      def start(self, plan):
          self._require(self.job is None, "busy")
          self.job = launch(plan)

      def cancel(self):
          self.job = None
  """

test "a library's result sets an interlock" with scenarios {
  script = """
    d = Dish()
    for plan in plans():
        d.start(plan)
    """

  expect_report(dish_with_job, script, 1, [
    "pass.py:4: Dish.start is premature",
    "    job must be clear, but may be set by start at pass.py:4",
    "    call first: cancel()",
    "2 calls checked, 1 premature.",
  ])
}

test "a refusal that needs two things only counts when both may be so" {
  others = "cal = None\ndef f(self):\n if self.cal is None:\n  if self.transmitting: raise E"
  expect reasons_for("d.transmitting = True; d.cal = 1; d.f()", others) == ""
  expect reasons_for("d.transmitting = True; d.f()", others)
    .starts_with("transmitting must be clear")
}

test "a script's test of a mode rules out the values that fail it" {
  (start, test) = (
    each("", "d.sense()", "if x: d.unstow()"),
    each(
      "if d.mode == 'stowed':",
      "if d.state in (Dish.STOWED,):",
      "if d.is_stowed():",
      "m = d.mode\nif d.STOWED == m:",
      "match d.mode:\n case 'stowed':",
    ),
  )

  expect reasons_for("{start}\n{test} d.unstow()") == ""
  expect reasons_for("{start}\n{test} d.track()")
    == "mode must be 'standby' or 'track', but is 'stowed'"
  expect reasons_for("d.transmitting = poll()\nif d.transmitting: d.mute()\nd.stow()") == ""
}

test "a script's test is out of date once the mode has changed" {
  expect reasons_for("m = d.mode\nd.unstow()\nif m == 'stowed': d.unstow()")
    == "mode must be 'stowed', but is 'standby'"
}

test "a script's own tests of a mode and an interlock count" with scenarios {
  script = """
    d = Dish()
    for sat in passes():
        if d.mode == "stowed":
            d.unstow()
        d.track(sat)
        d.transmit(50)
        if windy():
            d.mute()
            d.stow()
    if d.transmitting:
        d.mute()
    d.stow()
    """

  expect_report(dish_that_stows, script, 0, ["8 calls checked, 0 premature."])
}
