// The modes whose values aren't known, such as names from a file that wasn't given.
import server/scenarios
import ../main { expect_output, expect_report }
import ../report { connected, reasons_for, with_modes, with_unseen_orbit }
import ../samples { report_on }

test "a mode that isn't known is listed, unless the call is premature anyway" {
  expect with_modes("d.sense()\nd.track()\nd.transmit()")
    == "s:3: not checked: mode isn't known, and track may refuse it"
  expect reasons_for("if x: d.sense()\nd.slew()")
    == "mode must not be 'stowed' or 'track', but may be 'stowed'"
  expect reasons_for("d.sense()\nd.f()", "def f(self): self.track(); self.cal.x") == "cal isn't set"
}

const dish_with_imported_modes = """
  from states import Mode


  class Dish:
      def __init__(self):
          self.mode = Mode.STOWED

      def track(self, sat):
          point(sat)
          self.mode = Mode.TRACK

      def transmit(self, watts):
          if self.mode != Mode.TRACK:
              raise RuntimeError("not tracking")
  """

test "a refusal by a name from a file that wasn't given is listed" with scenarios {
  expect_report(dish_with_imported_modes, "d = Dish()\nd.transmit(50)", 3, [
    "pass.py:3: not checked: mode isn't known, and transmit may refuse it",
    "2 calls checked, 0 premature, 1 place not checked.",
  ])
}

test "a refused call is premature once the file with its constants is given" with scenarios {
  files = [
    ("dish.py", dish_with_imported_modes),
    ("states.py", "import enum\n\n\nclass Mode(enum.Enum):\n    STOWED = 1\n    TRACK = 2\n"),
    ("pass.py", "from dish import Dish\nd = Dish()\nd.transmit(50)\n"),
  ]

  expect_output(files, "check --classes dish.py --classes states.py pass.py", 1, [
    "pass.py:3: Dish.transmit is premature",
    "    mode must be Mode.TRACK, but is Mode.STOWED",
    "    call first: track(sat)",
    "2 calls checked, 1 premature.",
  ])
}

// The report on a script that starts with a dish `d`, whose method `f` has this body. Its modes are
// in a file that isn't given.
fn without_modes(body: Str, script: Str = "d.f()") -> Text {
  classes = """
    import states
    from states import Mode, TRACK
    ACTIVE = (Mode.TRACK, "manual")
    class Dish:
        HOME, SAFE, Kind = Mode.STOWED, [Mode.STOWED], Mode
        def __init__(self): self.mode, self.on, self.cal = Mode.STOWED, False, None
        def track(self): self.mode = Mode.TRACK
        def start(self): self.on = True
        def load(self): self.cal = read()
        def _require(self, ok):
            if not ok: raise E
        def _expect(self, *modes): assert self.mode in modes
        def _need(self, mode=TRACK): assert self.mode == mode
        def _get(self): return self.mode
        @property
        def is_tracking(self): return self.mode is TRACK
        def f(self, force=False):
            {body.replace("\n", "\n        ")}
    """

  report_on([("dish.py", classes), ("s", "from dish import *; d = Dish()\n{script}")])
}

const mode_is_unknown = "s:2: not checked: mode isn't known, and f may refuse it"

test "a refusal by an unseen name is listed, however it's written" {
  body = each(
    "if self.mode is Mode.STOWED: raise E",
    "assert states.Mode.TRACK == self.mode",
    "assert self.mode in \{TRACK, 'manual'}",
    "assert self.mode not in [other(), TRACK]",
    "assert self.mode in states.ACTIVE",
    "assert self.mode in ACTIVE",
    "assert self.mode in self.SAFE",
    "assert self.mode != self.HOME and ready()",
    "assert self.mode != self.Kind.STOWED",
    "assert self.mode != type(self).HOME",
    "match self.mode:\n case Mode.TRACK: pass\n case _: raise E",
    "was, self.mode = self.mode, TRACK\nwanted = Mode.STOWED\nassert was == wanted",
    "for bad in ACTIVE:\n if self.mode == bad: raise E",
    "self.mode = read()\nassert self.mode == TRACK",
    "ok = self._get() == TRACK\nself._require(ok)",
    "assert self.is_tracking",
    "self._expect('manual', Mode.TRACK)",
    "self._need({each("", "Mode.TRACK", "self.HOME")})",
    "me = self; me._need()",
  )

  expect without_modes(body, each("d.f()", "d.track(); d.f()", "d.mode = 'manual'; d.f()"))
    == mode_is_unknown
}

test "a refusal by an unseen name isn't listed on a branch that's ruled out" {
  expect without_modes("if self.on: self._need()") == ""
  expect without_modes("if self.on: self._need()", "d.start(); d.f()") == mode_is_unknown
  expect without_modes("if not force: self._need()", "d.f(True)") == ""
  expect without_modes("if not force: self._need()") == mode_is_unknown
}

test "a refusal by an unseen name is listed whatever was assigned, unlike a mere test"
    with scenarios {
  classes = """
    import states


    class Dish:
        def __init__(self):
            self.mode = states.STOWED

        def unstow(self):
            self.mode = states.STANDBY

        def track(self, sat):
            assert self.mode in (states.STANDBY, states.TRACK)
            self.mode = states.TRACK

        def status(self):
            if self.mode == states.STOWED:
                print("stowed")
    """

  expect_report(classes, "d = Dish()\nd.status()\nd.unstow()\nd.track(\"echo\")", 3, [
    "pass.py:5: not checked: mode isn't known, and track may refuse it",
    "4 calls checked, 0 premature, 1 place not checked.",
  ])
}

test "a comparison with an unseen name isn't listed unless it refuses a mode" {
  body = each(
    "if self.mode == TRACK: return",
    "if self.cal in states.BAD: log()",
    "match self.cal:\n case Mode.TRACK: log()",
    "assert force == TRACK",
    "assert other.mode == TRACK",
    "assert self.mode < TRACK",
    "assert TRACK in self.mode",
    "assert self.mode in \{TRACK: 1}",
  )

  expect without_modes(body) == ""
}

test "a script may pass the unseen name that a mode is compared with" {
  others = "def expect(self, mode): assert self.mode == mode"
  script = each(
    "d.expect(Mode.TRACK)",
    "wanted = Mode.TRACK if x else 'stowed'; d.expect(wanted)",
    "for wanted in (Mode.TRACK, 'stowed'): d.expect(wanted)",
  )

  expect reasons_for("from states import Mode\n{script}", others)
    == "s:3: not checked: mode isn't known, and expect may refuse it"
}

test "a mode that's only given unseen names isn't known, even if it's compared with constants" {
  method = each(
    "def f(self): assert self.orbit == 'leo'",
    "def f(self): assert self.orbit in (1, 2)",
    "def f(self): self.g('leo')\n def g(self, orbit): assert self.orbit == orbit",
  )

  listed = "s:2: not checked: orbit isn't known, and f may refuse it"
  expect with_unseen_orbit(method, "s.f()") == listed
  expect with_unseen_orbit("band = GEO\n def f(self): assert self.band == 1", "s.f()")
    == listed.replace("orbit", "band")
  expect with_unseen_orbit("def f(self): return self.orbit == 'leo'", "s.f(); SATS['a'] = s") == ""
}

test "no suggestion relies on a mode whose values weren't given" {
  hopeless =
    "s:2: Dish.f is premature; cal isn't set; no sequence of calls is sure to supply what it needs"
  expect without_modes("self._need(); self.cal.go()") == hopeless
  expect without_modes("if not self.on: self._need()\nself.cal.go()")
    == "s:2: Dish.f is premature; cal isn't set; call first: start() -> load()"
}

test "a refusal by a name whose value isn't worked out is listed" with scenarios {
  classes = """
    STOWED = object()
    IDLE = object()
    class Dish:
        def __init__(self):
            self.mode = STOWED
        def unstow(self):
            self.mode = IDLE
        def slew(self, az):
            if self.mode is not IDLE:
                raise RuntimeError("stowed")
            print(az)
    """

  expect_report(classes, "d = Dish()\nd.slew(120)", 3, [
    "pass.py:3: not checked: mode isn't known, and slew may refuse it",
    "2 calls checked, 0 premature, 1 place not checked.",
  ])
}

test "a name that isn't worked out only counts against a mode" {
  others = each(
    "LIMIT = read()\ndef g(self): self.n += 1\ndef f(self):\n self.n = 0; assert self.n != self.LIMIT",
    "OK = object()\ndef f(self):\n self.status = read(); assert self.status is self.OK",
    "OK = object()\ndef f(self): return self.mode is self.OK",
  )

  expect connected("d.f()", others) == ""
  expect connected("d.f()", "OK = object()\ndef f(self): assert self.mode is self.OK")
    == "s:2: not checked: mode isn't known, and f may refuse it"
}
