// Generators and tasks, which may run later than they're started.
import server/scenarios
import ../main { expect_report, tracking_dish }
import ../report { checks_of_arguments, connected, link_methods, only_sometimes, reasons_for }

test "a coroutine supplies nothing unless it's awaited" {
  fetch = "async def fetch(self): self.table = await get()"
  expect connected("async def go():\n await d.fetch()\n d.track()\nrun(go())", fetch) == ""
  expect connected("d.fetch()\nd.track()", fetch) == only_sometimes(3)
}

test "a clear that a generator or a task makes later isn't taken to be over with" {
  others = """
    @contextmanager
    def session(self):
        yield
        self.table = None
    async def finish(self): self.table = None
    """

  script = each(
    "with d.session(): d.load()",
    "create_task(d.finish()); d.load()",
    "def steps(): yield; d.reset()\nfor step in steps(): d.load()",
  )

  expect connected("{script}\nd.track()", others)
    .contains("not checked: a generator or a task may clear")
  expect connected(
    "async def go(): await d.finish()\nasyncio.run(go())\nd.load(); d.track()",
    others,
  ) == ""
}

const lazy_methods = """
  def frames(self):
      while x: yield self.table.frame()
  async def poll(self): self.table.poll()
  def start(self): create_task(self.poll())
  @contextmanager
  def session(self):
      yield
      self.table.save()
  """

test "a clear isn't passed over while a generator or a task still needs the attribute" {
  script = each(
    "for f in d.frames(): d.reset()",
    "later = d.frames(); d.reset(); list(later)",
    "later = (d.track() for f in x); d.reset(); list(later)",
    "with d.session(): d.reset()",
    "d.start(); d.reset()",
  )

  expect connected("d.load()\n{script}", lazy_methods)
    == "s:3: not checked: a generator or a task may need table after this clears it"
}

test "a clear is listed while a generator is unfinished" with scenarios {
  classes = """
    {tracking_dish}
        def bearings(self):
            while True:
                yield self.target.bearing
    """

  script = """
    d = Dish()
    d.load("ku.cal")
    d.track("echo")
    feed = d.bearings()
    d.stow()
    print(next(feed))
    """

  expect_report(classes, script, 3, [
    "pass.py:6: not checked: a generator or a task may need target after this clears it",
    "5 calls checked, 0 premature, 1 place not checked.",
  ])
}

const generators = """
  def scan(self):
      self._need("standby")
      yield 1
  def _need(self, mode): assert self.mode == mode
  def watch(self):
      while x:
          if self.transmitting: raise E
          yield self.mode
  def park(self):
      yield 1
      self.mode = "stowed"
  def begin(self):
      self.mode = "standby"
      return self.scan()
  def hurry(self):
      for _ in self.scan(): self.mode = "track"
  """

test "a change to a mode that a generator may still refuse is listed" {
  (script, place) = each(
    ("g = d.scan()\nd.track()", "s:4"),
    ("for _ in d.scan():\n d.mode = 'x'", "s:4"),
    ("g = d.begin()\nd.track()", "s:4"),
    ("g = (d.track() for _ in x)\nd.stow()", "s:4"),
    ("d.hurry()", "dish.py:37"),
  )

  expect reasons_for("d.unstow()\n{script}", generators)
    .contains("{place}: not checked: a generator or a task may need mode after this clears it")
}

test "setting an interlock that a generator may refuse is listed, unlike a mode that it only reads" {
  expect reasons_for("g = d.watch()\nd.unstow(); d.track()\nd.transmit()", generators)
    == "s:4: not checked: a generator or a task may need transmitting after this clears it"
  expect reasons_for("d.unstow()\nfor _ in d.scan(): pass\nd.track()", generators) == ""
}

test "a generator that changes a mode is listed" {
  expect reasons_for("g = d.park()", generators)
    .ends_with("a generator or a task may clear an attribute later, which isn't followed")
}

test "a generator's branch isn't settled where it's started" {
  frames = "{link_methods}\ndef frames(self):\n if self.connected: yield self.sock.read()"
  expect reasons_for("later = d.frames(); d.mark(); list(later)", frames) == "sock isn't set"
}

test "a generator only waits on a second test for a value that counts as refused" {
  (script, refused, accepted) = each(
    ("steps = d.ramp(VALUE)\nd.load()", "500", "100"),
    ("steps = d.scan(VALUE)\nd.drop()", "1", "10"),
    ("steps = (d.power(VALUE) for _ in x)\nd.load()", "500", "100"),
    ("d.sweep(VALUE)", "500", "100"),
  )

  expect connected(script.replace("VALUE", refused), checks_of_arguments)
    .contains("not checked: a generator or a task may need")
  expect connected(script.replace("VALUE", each(accepted, "read()")), checks_of_arguments) == ""
}
