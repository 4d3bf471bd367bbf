# Reviews

Bugs 1, 2, 3, 5, 6 and 13 have been fixed since, and so has 12, apart from its timeout. README.md gives the rest as
limits.

## 2027-01-09, at a7c3435

**Tried.** 230 hand-written classes and scripts, each run in real Python and through the built program: guards,
modes, enumerations, dataclasses, properties, callbacks, loops, imports, logs and suggestions. Both commands on 283
files of Python 3.11's own library, with no crash. Long scripts, and many objects, methods and interlocks. A byte-order
mark, CRLF, Latin-1, an odd file name, and files that were empty, cut short, linked or given twice, all with no fault.

Unless it says otherwise, an example below uses this `a.py`, and is run by `prereq check -c a.py s.py`, with a `-c` for
each other file that it names. "Clean" means exit code 0, with nothing listed.

```python
class Dish:
    def __init__(self): self.cal = None
    def load(self): self.cal = [1]
    def track(self): return self.cal[0]
    def stow(self): self.cal = None
```

### Bugs, worst first

**1. A helper that a package passes on isn't checked, though every file was given.**

```python
# pkg/__init__.py
from .passes import morning
# pkg/passes.py
from a import Dish
def morning(): Dish().track()
# s.py
from pkg import morning
morning()
```

- Right: `Dish.track is premature`, as it says for `from pkg.passes import morning`. Python fails there, and README.md
  says that helpers are followed.
- Did: `0 calls checked, 0 premature.`, clean. It's the same if a file passes the helper on by `from passes import *`,
  or gives it a second name by `run = morning`.

**2. The members of some enumerations aren't modes, so a refused call is clean, and is even suggested.**

```python
import enum
class Mode(enum.IntFlag):
    STOWED = 1 << 0
    IDLE = 1 << 1
class Dish:
    def __init__(self): self.mode, self.cal = Mode.STOWED, None
    def unstow(self): self.mode = Mode.IDLE
    def load(self):
        if self.mode != Mode.IDLE: raise RuntimeError("stowed")
        self.cal = [1]
    def track(self): return self.cal[0]
```

- Right: `d = Dish(); d.load(); d.track()` gets `mode must be Mode.IDLE, but is Mode.STOWED`, as it does if the values
  are written `1` and `2`. README.md counts enumeration members as constants, and rule 11 of NOTES.md applies.
- Did: clean. For `Dish().track()` it says `call first: load()`, which raises, against SPEC.md's rule for suggestions.
  It does both with `Mode = enum.Enum("Mode", "STOWED IDLE")` too.

**3. An imported antenna's method that's handed to a thread, or put in a list of steps, is passed over.**

```python
# station.py
from a import Dish
north = Dish()
# s.py
import threading
from station import north
threading.Thread(target=north.track).start()
```

- Right: listed as not checked, as it is for the script's own dish (rule 5). Python fails in `track`.
- Did: `0 calls checked, 0 premature.`, clean. So is `for step in (north.track, north.load): step()`.

**4. Clearing a `cached_property` cancels nothing.**

```python
import io
from functools import cached_property
class Dish:
    @cached_property
    def link(self): return io.StringIO()
    def disconnect(self): self.link = None
    def send(self): self.link.write("x")
```

- Right: in `d = Dish(); d.send(); d.disconnect(); d.send()` the last call is premature, or at least listed. It reads a
  part of `None` (rules 2 and 9).
- Did: clean, and the guide doesn't say that `disconnect` resets anything.
- A cached test also outlives a clear (rule 10). Give the usual Dish a cached `ready` that returns
  `self.cal is not None`, and a `poll` that does `if self.ready: return self.cal[0]`. Then
  `d.load(); d.poll(); d.stow(); d.poll()` is clean, and fails in Python.

**5. A cached factory is taken to give a new dish each time.**

```python
@functools.cache
def get(): return Dish()
d = get(); d.load(); get().stow(); d.track()
```

- Right: `track` is premature, or the decorator is listed (rules 2 and 5). Python fails.
- Did: `4 calls checked, 0 premature.`, clean. It's the same with `@lru_cache`.

**6. An imported antenna is lost in an inner function that a callback calls.** station.py is as in 3.

```python
def main():
    def go(dish): dish.track()
    own = Dish(); own.load(); go(own)
    threading.Thread(target=lambda: go(north)).start()
main()
```

- Right: `track` is listed (rule 5), as it is without the line that has `own`. Python fails.
- Did: `3 calls checked, 0 premature.`, clean.

**7. A keyword-only field of a dataclass is taken to get a positional argument.**

```python
@dataclass(kw_only=True)
class Base:
    cal: list = None
@dataclass
class Dish(Base):
    name: str
    def load(self): self.cal = [1]
    def track(self): return self.cal[0]
```

- Right: `Dish("north").track()` is premature, since `cal` is `None` (rule 9).
- Did: clean. It's the same with `_: KW_ONLY`. An `InitVar` field also counts as set, though Python never stores it.

**8. A refusal after a few tries isn't a need.** Add this to Dish:

```python
    def go(self):
        for _ in range(3):
            if self.cal is not None: break
            time.sleep(.01)
        else: raise RuntimeError("no cal")
```

- Right: `Dish().go()` is premature. It always raises, and README.md says that a method needs what it refuses to go on
  without.
- Did: clean. So is `return` in the loop with a `raise` after it, and so is `if not self.on: raise` in a method that
  ends with `sys.exit(0)`.

**9. Safe calls are reported** (rule 4), in forms that README.md doesn't list. Each exits with 1, and runs in Python.
- `d.try_load(path) or sys.exit(1)` and then `d.track()`, where `try_load` returns `True` just when it has set `cal`.
  It says `cal is set on only some paths`, though `if not d.try_load(path): sys.exit(1)` is clean. It says the same
  after `import sys as system`, if the path that doesn't load ends in `system.exit(1)`.
- `if None in (self.a, self.b): return` before a use. It says `a isn't set`, though the method tests it first.
- `Dish("n", cal=[1]).go()`, where the constructor hands `*args, **kwargs` to a base that stores `cal`.

**10. Time and memory run away on some short scripts,** with `-c examples/antennas.py`. Seconds would do.
- Two prepared dishes, 20 lines like `pass7 = north if "7" in sys.argv else south`, and then `pass7.track(sat)` for each.
  Those 48 lines took 47 s and 9.4 GB. With 16 choices it's 2.5 s and 0.6 GB, so each one more doubles it.
- Python's own modulefinder.py as the script, which has 666 lines and no antenna, took 48 s and 3.3 GB.

**11. Rare forms that are clean, and fail in Python.**
- `return self.q[-1]` while `q` is `[]`, though `self.q[0]` is reported.
- `{1: d.stow(), d.track(): 2}` on a loaded dish. The mirror case, with a load as the first value, is wrongly reported.
- `5 < 3 < d.try_load()` and then `d.track()`. Python never makes the first call.
- A premature call in the type of an `except`, or in a `for` in a class's body.

### For the owner to decide
These are within the limits that README.md or NOTES.md gives, or near them. Each was **clean, and failed in Python**.
Should they be listed as not checked?
- **Modes whose names aren't given written-out values:** `STOWED, IDLE, TRACKING = range(3)`, `IDLE = 1 << 1`,
  `_UNSET = object()`, or `self.mode = Mode(name)`. With `range(3)`, the guide also says that a refused method "can be
  called first", and the report suggests it. This is the likeliest of them to hurt.
- **A helper file that's left off the command line.** `from helpers import morning; morning()` gives
  `0 calls checked`, even if the script passes the helper an imported antenna.
- **An antenna inside another object:** `Station(north).go()` with an imported `north`, or a `go` that uses a global or
  a class attribute. Likewise `self.cfg.cal[0]` and `self.state["cal"]`, where only `load` sets those.
- **Refusals that aren't followed:** `if self.el < 5`, `if not all([self.a, self.b])` on `False` flags,
  `self.mode.lower() != "track"`, `self.buf == b""`, `self.job and self.job.is_alive()`, `self.band or DEFAULT` with an
  empty default, and a check that's gathered in `ok = False` or a list of problems.
- **Values that count as usable:** `re.match(...)` that gives `None`, a left-out `timeout` that goes to `time.sleep`,
  a file that's closed and not cleared, and `self.q.pop(0)` on an empty list.
- `DISHES["north"].azimuth`, and an imported antenna that `redirect_stdout` has made `sys.stdout`.

The other way around, the ticket's "never listed" still doesn't hold for `logs["pass"].write(...)`, for a log that's
passed to a script's class as in `Pass(open(...)).run()`, or for `("." / Path("a.log")).open("a")`. Each exits with 3.
And a safe call is reported after `parser.error(...)` or `ok = d.try_load(); if not ok: sys.exit(1)`.

README.md lists `Dish.NO_CAL` among the values that are missed, but `self.cal = Dish.NO_CAL` is reported.

## 2027-01-09, a second look, at de08b6c

**Tried.** About 370 more hand-written cases, each run in real Python and through the built program, on what the
review above left out: refusals that are nested or inside a `try`, optional arguments, decorators and callbacks that
use globals, methods that aren't made by `def`, state on the class, names that clash with the library's, and status
reports. There was no crash. Classes with up to 40 flags or settings, 16 modes or 80 chained helpers, 200 dishes, and
16,000 premature calls each took under 5 s. A pipe, a folder, a full disk and bad encodings showed no fault.

The examples use the same `a.py` and command as above, and begin with `d = Dish()` where they use `d`. The bugs above
weren't tried again, and the code hasn't changed since.

### Bugs, worst first

**12. A refusal under a second `if` isn't a need, so the refused call is clean, and is even suggested.**

```python
class Dish:
    def __init__(self): self.on, self.cal = False, None
    def power(self): self.on = True
    def load(self, force=False):
        if not self.on:
            if not force: raise RuntimeError("off")
            print("forcing")
        self.cal = [1]
    def track(self): return self.cal[0]
```

- Right: `Dish().load()` is premature, as it is with `if not self.on and not force: raise`. It always raises.
- Did: clean. For `Dish().track()` it says `call first: load()`, which raises, against SPEC.md's rule for suggestions.
- A mode or an interlock that's refused this way is clean too (rule 11), and the guide says of the mode's method that
  it "can be called first". These common forms are also clean, and raise:
  - `if self.on: ...`, `elif simulate: ...`, `else: raise`, with `simulate=False`.
  - `if self.cal is None:`, and under it `if path is None: raise` and then `self.load()`, with `path=None`.
  - `while not self.on:`, and under it `if time.time() > end: raise TimeoutError`.

**13. A decorator is ignored if its function uses the dish as a global.**

```python
def best_effort(f):
    def run():
        try: f()
        except OSError: pass
    return run
@best_effort
def prepare(): open("missing.json"); d.load()
prepare(); d.track()
```

- Right: `what @best_effort does isn't followed`, as it says if `prepare` takes the dish as a parameter. `cal` is set
  on only some paths (rules 1 and 5), and Python fails in `track`.
- Did: `3 calls checked, 0 premature.`, clean. With `@functools.cache` on `def prepare(): d.load()`, so is
  `prepare(); d.stow(); prepare(); d.track()`.

**14. A callback that replaces the dish leaves the old one's calibration in force.**

```python
def reconnect():
    global d
    d = Dish()
def retry(step): step()
d.load(); retry(reconnect); d.track()
```

- Right: `track` is premature, as it is after a plain `reconnect()`, or else it's listed (rule 5). Python fails.
- Did: `4 calls checked, 0 premature.`, clean. It's the same through a dictionary of actions or a `Thread`, and after
  `from station import north as d`, which also replaces the dish.

**15. A method that's made by a call has no needs, and isn't in the guide.**

```python
def command(i):
    def send(self): return self.cal[i]
    return send
class Dish:
    def __init__(self): self.cal = None
    def load(self): self.cal = [1]
    park = command(0)
```

- Right: `Dish().park()` is premature, or is listed as a `partialmethod` is (rules 5 and 9). Python fails.
- Did: `2 calls checked, 0 premature.`, clean, and the guide has no warning. So is `track = retry(_track)`.
- Clears are lost too (rule 2): by `stow = _stow` where `_stow` is imported from a given file, and by
  `Dish.stow = _stow` below the class in a.py, in place of a harmless `stow`. The latter is listed if the script does it.

**16. What a method needs through its class's name isn't found.**

```python
class Dish:
    cal = None
    def load(self): Dish.cal = [1]
    def track(self): return Dish.cal[0]
```

- Right: `Dish().track()` is premature, as it is with `self.cal[0]`, or is listed. It reads a part of `None` (rule 9).
  README.md has needs on the class only among the safe calls that are reported.
- Did: clean, and the guide says that `track` "can be called first". `type(self).cal[0]` and a class method's
  `cls.cal[0]` are clean too. So is a second `start()` that refuses by `if Dish.busy: raise` (rule 11).

**17. `suppress` is missed under another name.** Add `def read(self, path): self.cal = json.load(open(path))` to Dish.

```python
quiet = contextlib.suppress(OSError)
with quiet: d.read("missing.json")
d.track()
```

- Right: `cal is set on only some paths`, as it says with `suppress(OSError)` written in the `with` (rule 1).
- Did: clean, and Python fails. It's the same after `from contextlib import suppress as ignore`.

**18. More ways to reach an imported helper or antenna get `0 calls checked`.** Every file was given, and Python fails
in each, so each should be reported or listed (rule 5). These are near bugs 1 and 3.
- `PASSES["m"]()`, where passes.py has `PASSES = {"m": morning}`, or `getattr(passes, name)()`.
- `getattr(north, name)()`, `north._go()`, `north()` and `north[0]`, where that method needs `cal`.
- `from station import track`, where station.py has `track = north.track`.

**19. A class that shares its name with the standard library's is taken for it.** Give a file with a small
`class Event`, or a `class Path` for a satellite's path.
- Right: `threading.Event().set()` is clean, and so is `pathlib.Path("pass.log").open("a").write("x")`, as both are
  without that file (TICKET.md, and rules 4 and 17).
- Did: exit code 1, with `Event.set is premature` and `set isn't set`. The log gets `Path.open is premature`, and its
  `write` is listed if Dish has one. `Timer` and `Connection` clash too. It's enough that another script on the
  command line has the class, though NOTES.md says that each script starts afresh.

**20. Safe calls are reported** (rule 4), in forms that README.md doesn't list. Each exits with 1, and runs in Python.
- `self.stats["frames"] += 1`, after the constructor's `self.stats = defaultdict(int)`. It says `stats isn't set`, and
  that no sequence supplies it, so no script that calls the method can be clean.
- `heapq.heappush(self.q, job)` in one call and `self.q[0]` in the next, in the same words.
- A dataclass with its own `__init__`, or a subclass with one, that reads a field's default, such as `gain: int = 3`.
- A status that's returned as `{"dish": {"cal": self.cal}}`, though NOTES.md says that a returned dictionary uses nothing.
- `logging.getLogger(__name__).info("cal %s", self.cal)`, though only printing an attribute isn't needing it.

**21. Rare forms that are clean, and fail in Python.**
- A dataclass that restates a base's `cal: object = None` as `cal: list`, or that gives
  `field(default=None, init=False)` for a base's field. Likewise `@dataclass(init=False)`, if the base's constructor
  takes an argument.
- `return {**self.cal}` and `"{az}".format(**self.cal)` while `cal` is `None` (rule 9).
- `x[d.track()] = d.stow()` on a loaded dish, where Python runs `stow` first.
- `d.stow()` in one `except*` and `d.track()` in the next, which may both run.
- `super(Dish, self).stow()` in an inner function, whose clear is lost.

### For the owner to decide
These are within the limits that README.md or NOTES.md gives, or near them. Each was **clean, and failed in Python**.
- **Clears that count as usable values:** `self.link = self.link.close()`, `self.cal = cast(list, None)`, and
  `self.q = self.q[1:]` before a refusal of an empty queue.
- **Refusals that aren't followed:** `if not self.ready.is_set()` on a `threading.Event`, `Mode.B not in self.mode` on
  a `Flag`, `(self.mode, self.band) != ("idle", "ku")`, and `self.mode not in OK` where `OK = IDLE + ("track",)`.
- **State that isn't one object's attribute:** a module's global that `load` sets, a list on the class that another
  dish empties, and a descriptor of your own.
- **A load inside a `with` of your own class, whose `__exit__` swallows the error,** in a method. A script's is listed.
- **A premature call at the top level of a `--classes` file** that the script imports.

The other way around, **an argument rarely settles a branch**, as NOTES.md says, so these ordinary calls exit with 1:
`d.stop()` and then `d.track()`, where `stop(forget=False)` only clears `if forget`; `Dish("cal.json").track()`, where
the constructor loads `if path is not None`; and `d.go(force=True)`. Should README.md list them, or should they be clean?
And a log is listed in `for p in sorted(Path(".").glob("*.log")): p.open().close()`.

The guide can also disagree with itself. For README.md's `connect` that begins `if self.connected: return`, it gives
`connect() -> send()` as the order, and under it `link [no method is sure to set it]`.
