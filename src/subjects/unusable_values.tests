// The ways in which an attribute may get None, False or an empty value.
import server/scenarios
import ../main { expect_report }
import ../report { connected, only_sometimes, with_dish }

test "what a call does depends on whether it's passed None" {
  use = "def use(self, table=None): self.table = table"
  expect connected("d.use(x)\nd.track()", use) == ""
  expect connected("d.use(table=x)\nd.track()", use) == ""
  expect connected("d.load()\nd.use()\nd.track()", use).contains("table is reset by use")
  expect connected("t = None\nd.use(t)\nd.track()", use).contains("table is reset by use")
  expect connected("d.use(**options)\nd.track()", use) == only_sometimes(3)
}

test "a default or a constant may be None" {
  expect connected("d.use()\nd.track()", "def use(self, t=TABLES.get(0)): self.table = t")
    .starts_with("s:3: Dish.track is premature")
  expect with_dish(
    "NOTHING = None\nclass Big(Dish):\n def stow(self): self.link = NOTHING\nb = Big(); b.connect(); b.stow(); b.load()"
  ).contains("link is reset by stow")
}

test "what a class's body gives an attribute may be None, or be left out" {
  body = each(
    "if x: gain = 1",
    "if x: gain = None\nelse: gain = 1",
    "try: gain = read()\nexcept OSError: gain = None",
    "gain, band = None, 1",
    "gain = os.environ.get('GAIN')",
  )

  expect connected("d.f()", "{body}\ndef f(self): self.gain.x").contains("gain isn't set")
}

const givers = """
  def __init__(self, spare=None): self.spare = spare; self.link = 1; self.table = None
  def use(self, table): self.table = table
  def find(self, band): return next(iter(TABLES), None)
  def get_spare(self): return self.spare
  @property
  def backup(self): return self.spare
  def swap_spare(self, spare=None): self.spare = spare; return self.spare
  def scan(self): yield 1
  """

test "what a script takes from an object may be None" {
  value = each("d.find(band)", "d.get_spare()", "d.backup", "d.spare", "Dish(x).swap_spare()")
  step = each("e.use({value})", "e.table = {value}", "t = {value}; d.table = t; e.use(d.table)")
  expect with_dish("d = Dish(); e = Dish()\n{step}\ne.track()", givers)
    .starts_with("s:3: Dish.track is premature; table is set on only some paths")
}

test "what a script takes from an object is usable if it's sure to be, or is tested" {
  step = each(
    "e.use(d.get_spare())",
    "e.use(d.backup)",
    "e.table = d.spare",
    "e.use(d.scan())",
    "t = d.find(band); assert t; e.use(t)",
  )

  expect with_dish("d = Dish(x); e = Dish()\n{step}\ne.track()", givers) == ""
}

const dish_with_lookups = """
  class Dish:
      def __init__(self):
          self.cal = None
      def select(self, band):
          self.cal = next((c for c in CALS if c.band == band), None)
      def take(self, band):
          self.cal = SPARES.pop(band, None)
      def load(self, path):
          self.cal = read(path)
      def track(self):
          point(self.cal.az)
  """

test "a lookup that may find nothing is no guarantee" with scenarios {
  expect_report(dish_with_lookups, "d = Dish()\nd.select('ku')\nd.track()", 1, [
    "pass.py:4: Dish.track is premature",
    "    cal is set on only some paths",
    "    call first: load(path)",
    "3 calls checked, 1 premature.",
  ])
}

test "a script may test what a lookup found" with scenarios {
  script = "d = Dish()\nd.take('ku')\nif d.cal is not None:\n d.track()\nd.take('ka')\nd.track()"
  expect_report(dish_with_lookups, script, 1, [
    "pass.py:7: Dish.track is premature",
    "    cal is set on only some paths",
    "    call first: load(path)",
    "5 calls checked, 1 premature.",
  ])
}

const dish_with_download = """
  import os
  import requests
  class Dish:
      def __init__(self):
          self.tle = None
      def fetch(self, url):
          self.tle = requests.get(url)
      def recall(self):
          self.tle = os.environ.get("TLE")
      def track(self):
          point(self.tle.text)
  """

test "a download isn't a lookup" with scenarios {
  script = "d = Dish()\nd.fetch('orbits')\nd.track()\nd.recall()\nd.track()"
  expect_report(dish_with_download, script, 1, [
    "pass.py:6: Dish.track is premature",
    "    tle is set on only some paths",
    "    call first: fetch(url)",
    "5 calls checked, 1 premature.",
  ])
}

test "a part of False can't be read" {
  expect connected("d.drop()\nd.load()", "def drop(self): self.link = False")
    .starts_with("s:3: Dish.load is premature; link is reset by drop")
}

test "an attribute that has to be True is needed, and its guard doesn't hide the next call" {
  flags = """
    on = False
    def start(self): self.on = True
    def stop(self): self.on = False
    def send(self):
        if not self.on: raise RuntimeError
    """

  expect connected("d.start(); d.send()", flags) == ""
  expect connected("d.start(); d.stop()\nd.send()\nd.send()", flags)
      .count("on is reset by stop at s:2; call first: start()")
    == 2
}

const dish_with_queue = """
  class Dish:
      def __init__(self):
          self.queue = []
      def add(self, frame):
          self.queue.append(frame)
      def discard(self):
          self.queue = []
      def flush(self):
          if self.queue == []:
              raise RuntimeError("nothing to send")
          send(self.queue)
  """

test "refusing an attribute that equals an empty list is needing it" with scenarios {
  script = "d = Dish()\nd.add(b'hello')\nd.flush()\nd.discard()\nd.flush()"
  expect_report(dish_with_queue, script, 1, [
    "pass.py:6: Dish.flush is premature",
    "    queue is reset by discard at pass.py:5",
    "    call first: add(frame)",
    "5 calls checked, 1 premature.",
  ])
}

test "a catalog isn't a log" {
  expect connected("d.f()", "def f(self): {each("catalog", "dialog", "logbook")}.info(self.table)")
    .contains("table isn't set")
}

test "a class's table is still needed where a key is looked for in it" {
  expect connected(
    "d.bands = None; d.f(1)",
    "bands = load()\ndef f(self, x): return x in self.bands",
  ).starts_with("s:2: Dish.f is premature; bands is reset")
}
