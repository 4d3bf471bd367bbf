// Tests how a premature call is reported, and has the sample dishes that subjects/ shares.
import server/scenarios
import ./main { expect_report, tracking_dish }
import ./samples { report_on }

pub const dish = """
  class Dish:
      mode = "idle"
      def __init__(self):
          self.link = self.table = None
      def connect(self): self.link = dial()
      def load(self): self.table = self.link.read()
      def track(self): self.link.send(self.table, self.mode)
      def reset(self): self.table = None
      def again(self): return self
      def hang_up(self):
          self.link = None
          self.link.close()
  """

fn with_methods(class: Str, methods: Str) -> Text {
  "{class}\n    {methods.replace("\n", "\n    ")}"
}

// The report on a script whose first line is line 1. `others` are added to the class.
pub fn with_dish(script: Str, others: Str = "") -> Text {
  report_on([("dish.py", with_methods(dish, others)), ("s", "{script}\nfrom dish import *")])
}

// The same, for a script that starts with a connected dish `d`, on line 1.
pub fn connected(script: Str, others: Str = "") -> Text {
  with_dish("d = Dish(); d.connect()\n{script}", others)
}

pub fn only_sometimes(line: Int) -> Text {
  "s:{line}: Dish.track is premature; table is set on only some paths; call first: load()"
}

const dish_with_modes = """
  class Dish:
      STOWED = "stowed"
      def __init__(self): self.mode, self.transmitting = self.STOWED, False
      def unstow(self):
          assert self.mode == self.STOWED
          self.mode = "standby"
      def track(self):
          assert self.mode in ("track", "standby")
          self.mode = "track"
      def transmit(self):
          assert self.mode == "track"
          self.transmitting = True
      def mute(self): self.transmitting = False
      def stow(self):
          if self.transmitting: raise E
          self.mode = self.STOWED
      def slew(self): assert self.mode not in ("track", "stowed")
      def sense(self): self.mode = read()
      def is_stowed(self): return self.mode == self.STOWED
      @property
      def state(self): return self.mode
  """

// The report on a script that starts with such a dish `d`, on line 1.
pub fn with_modes(script: Str, others: Str = "") -> Text {
  classes = with_methods(dish_with_modes, others)
  report_on([("dish.py", classes), ("s", "from dish import *; d = Dish()\n{script}")])
}

// What `with_modes` gives, with just the reasons and the places that are listed.
pub fn reasons_for(script: Str, others: Str = "") -> Text {
  with_modes(script, others)
    .split_text("; ")
    .filter(
      line => not (line.ends_with("premature")
        or line.starts_with("call first")
        or line.starts_with("no "))
    )
    .join("; ")
}

pub const link_methods = """
  connected, sock = False, None
  def connect(self):
      if self.connected: return
      self.sock, self.connected = dial(), True
  def disconnect(self):
      if self.connected: self.sock.close()
      self.sock, self.connected = None, False
  def mark(self): self.connected = True
  def send(self): self.sock.send()
  """

// The report on a script with a class whose only method is `f`. Its constants aren't given.
pub fn with_unseen_orbit(method: Str, script: Str) -> Text {
  classes = "from orbits import GEO\nclass Sat:\n def __init__(self): self.orbit = GEO\n {method}"
  report_on([("sat.py", classes), ("s", "from sat import Sat; s = Sat()\n{script}")])
}

pub const checks_of_arguments = """
  def power(self, watts):
      if self.table is not None:
          if watts > 400: raise ValueError
  def ramp(self, watts):
      yield
      self.power(watts)
  def scan(self, el):
      yield
      if self.link is None:
          if el < 5: raise ValueError
  def sweep(self, watts):
      steps = self.ramp(watts)
      self.load()
      next(steps)
  def drop(self): self.link = None
  """

test "a premature call gets the calls that it's missing, in order" {
  expect with_dish("d = Dish()\nd.track()")
    == "s:2: Dish.track is premature; link isn't set; table isn't set; call first: connect() -> load()"
  expect connected("d.track()")
    == "s:2: Dish.track is premature; table isn't set; call first: load()"
  expect connected("d.load()\nd.track()") == ""
}

test "a premature call is reported each time, but what it would supply isn't missed" {
  expect with_dish("d = Dish()\nd.load()\nd.load()").count("premature") == 2
  expect not with_dish("d = Dish()\nd.load()\nd.track()").contains("table")
}

test "every branch has to supply what's needed" {
  expect connected("if x: d.load()\nd.track()") == only_sometimes(3)
  expect connected("while x: d.load()\nd.track()") == only_sometimes(3)
  expect connected("try: d.load()\nexcept OSError: pass\nd.track()") == only_sometimes(4)
  expect connected("try: d.load()\nfinally: d.track()") == only_sometimes(3)
  expect connected("if x: d.load()\nelse: sys.exit(1)\nd.track()") == ""
  expect connected("if x: d.load()\nelse: d.table = 1\nd.track()") == ""
}

test "a clear cancels what was supplied, and is named" {
  expect connected("d.load()\nd.reset()\nd.track()")
    == "s:4: Dish.track is premature; table is reset by reset at s:3; call first: load()"
  expect connected("d.load()\nfor x in y:\n d.track()\n if z: del d.table")
    == "s:4: Dish.track is premature; table may be reset at s:5; call first: load()"
  expect connected("d.load(); d.reset(); d.load(); d.track()") == ""
}

test "a clear in one turn of a loop makes a call in the next premature" with scenarios {
  script = """
    d = Dish()
    d.load("ku.cal")
    d.track("echo")
    for burst in bursts:
        d.transmit()
        if windy():
            d.stow()
    """

  expect_report(tracking_dish, script, 1, [
    "pass.py:6: Dish.transmit is premature",
    "    target may be reset by stow at pass.py:8",
    "    call first: track(sat)",
    "5 calls checked, 1 premature.",
  ])
}

test "a script may test an attribute, or ask a method that does" {
  ready = "def ready(self): return self.table is not None"
  expect connected("if d.table is None: d.load()\nd.track()") == ""
  expect connected("if not d.ready(): d.load()\nd.track()", ready) == ""
  expect connected("if x: d.load()\nif not d.ready(): d.track()", ready).contains("s:3:")
  expect connected("if d: d.load()\nd.track()") == ""
}

test "a call is checked wherever it's written" {
  script = each(
    "assert x, d.track()",
    "def f(at=d.track()): pass",
    "class Site: at = d.track()",
    "@on(d.track())\ndef f(): pass",
  )

  expect connected(script).starts_with("s:2: Dish.track is premature")
}
