// What a method or a script leaves behind when it fails.
import server/scenarios
import ../main { expect_report }
import ../report { reasons_for }

// `ending` comes after the call that may fail.
fn dish_that_slews(ending: Str) -> Text {
  """
    class Dish:
        def __init__(self):
            self.moving = False

        def slew(self, az):
            if self.moving:
                raise RuntimeError("already moving")
            self.moving = True
            try:
                drive(az)
            {ending.replace("\n", "\n        ")}

        def halt(self):
            self.moving = False

        def stow(self):
            if self.moving:
                raise RuntimeError("still moving")
    """
}

const slew_and_stow = """
  d = Dish()
  try:
      d.slew(120)
  finally:
      d.stow()
  """

test "a failed method leaves what its finally has stored" with scenarios {
  expect_report(dish_that_slews("finally:\n    self.moving = False"), slew_and_stow, 0, [
    "3 calls checked, 0 premature.",
  ])
}

test "a cleanup that may fail first, or be skipped, doesn't count" with scenarios {
  ending = each(
    "finally:\n    brake()\n    self.moving = False",
    "except OSError:\n    self.moving = False\n    raise\nself.moving = False",
  )

  expect_report(dish_that_slews(ending), slew_and_stow, 1, [
    "pass.py:6: Dish.stow is premature",
    "    moving must be clear, but may be set by slew at pass.py:4",
    "    call first: halt()",
    "3 calls checked, 1 premature.",
  ])
}

test "a finally may put a mode back from a variable" with scenarios {
  classes = """
    class Dish:
        def __init__(self):
            self.mode = "idle"

        def scan(self, az):
            before = self.mode
            self.mode = "scanning"
            try:
                sweep(az)
            finally:
                self.mode = before

        def track(self, sat):
            if self.mode != "idle":
                raise RuntimeError("busy")
    """

  script = """
    d = Dish()
    for az in bearings():
        try:
            d.scan(az)
        except OSError:
            continue
    d.track("echo")
    """

  expect_report(classes, script, 0, ["3 calls checked, 0 premature."])
}

test "a handler that catches everything may clean up and raise again" with scenarios {
  classes = """
    class Dish:
        def __init__(self):
            self.ready = True

        def flush(self):
            self.ready = False
            try:
                purge()
            except BaseException:
                self.ready = True
                raise
            self.ready = True

        def track(self, sat):
            if not self.ready:
                raise RuntimeError("not ready")
    """

  script = """
    d = Dish()
    try:
        d.flush()
    except OSError:
        print("no purge")
    d.track("echo")
    """

  expect_report(classes, script, 0, ["3 calls checked, 0 premature."])
}

// The reasons for which `stow` is reported after a method with this cleanup has failed.
fn after_cleanup(cleanup: Str) -> Text {
  others = """
    gain = Limited(0, 9)
    class Brake(Driver): pass
    @state.setter
    def state(self, to): self.note = to
    @property
    def fixed(self): return 1
    def f(self, az):
        home = self.mode
        self.transmitting = True
        try: found = drive(az)
        finally:
            {cleanup.replace("\n", "\n        ")}
    """

  reasons_for("try: d.f(1)\nexcept E: pass\nd.stow()", others).split_text("; ").first() else ""
}

test "storing a constant or a variable in a plain attribute can't fail" {
  first = each(
    "self.note = None",
    "self.note = az",
    "self.note = home",
    "self.note = []",
    "self.note = (0, 90)",
    "self.note = self.STOWED",
    "self.note, self.other = Dish.STOWED, az",
    "self.STOWED = -1",
    "me = self; me.note = True",
  )

  expect after_cleanup("{first}\nself.transmitting = False") == ""
}

test "a cleanup may be in a helper, or at the start of another try" {
  cleanup = each(
    "self.mute()",
    "try: self.transmitting = False; brake()\nexcept E: pass",
    "try: self.note, self.transmitting = az, False\nfinally: brake()",
    "try: brake()\nexcept (E, BaseException): pass\nself.transmitting = False",
  )

  expect after_cleanup(cleanup) == ""
}

test "a cleanup doesn't count after a call, a subscript, a setter or the like" {
  first = each(
    "brake()",
    "Dish.Brake()",
    "def stop(): brake()\nstop()",
    "@retry\ndef stop(): pass\nstop()",
    "self.note = az[0]",
    "self.note = az.degrees",
    "self.note = not az",
    "self.note = found",
    "self.note, self.other = az, found",
    "az[0] = 1",
    "az.speed = 0",
    "self.state = 0",
    "self.fixed = 0",
    "self.gain = 0",
    "try: brake()\nexcept Exception: pass",
  )

  expect after_cleanup("{first}\nself.transmitting = False")
    == "transmitting must be clear, but may be set by f at s:2"
}

test "a script's own cleanup counts as a method's does" {
  script = "try:\n try: d.transmitting = True; work()\n finally: {each("d.mute()", "d.transmitting = False")}"
  expect reasons_for("{script}\nexcept E: pass\nd.stow()") == ""
}

test "a call that only follows what can't fail is still on a known object" {
  body = each("d.mute()", "d.note = 1")
  expect reasons_for("try: work()\nexcept: {body}\nfinally: d.stow()") == ""
  expect reasons_for("try: {body}\nexcept E: d.stow()") == ""
}
