# Method Prerequisite Finder

The Python classes that drive an antenna often have unwritten rules about the order of calls. For example, `track` fails
unless an earlier call has loaded a calibration. This command reads such classes, and works out their rules from the
attributes that each method needs, sets and resets. It can then do two things:
- It **checks** an operator's script, reports each call that comes too early, and suggests what to call first.
- It prints a **guide** to the orders in which a class's methods can be called.

The files are parsed with Python's `ast` and are never run, so no antenna moves.

The next four sections are enough to get started. The rest is for looking things up: the
[rules](#what-it-understands), the [standard library](#what-it-knows-of-the-standard-library),
[what it misses](#what-it-misses), the [safe calls that it reports](#safe-calls-that-it-reports),
[other limits](#other-limits) and [the code](#the-code).

## Building it
You need Stet, and Python 3.11 or later. Run this command, and those below, from the project's top folder.

    stet build -o tmp/prereq

If you move the program, keep the folder `prereq.foreign` beside it.

## Checking a script
[examples/antennas.py](examples/antennas.py) has a class `Dish`, and
[examples/morning_pass.py](examples/morning_pass.py) is a script that uses it. Name the class's file with `--classes`,
and then name the script.

    $ tmp/prereq check --classes examples/antennas.py examples/morning_pass.py
    examples/morning_pass.py:8: Dish.track is premature
        calibration is set on only some paths
        call first: load_calibration(path)
    examples/morning_pass.py:11: Dish.transmit is premature
        target may be reset by stow at examples/morning_pass.py:13
        call first: load_calibration(path) -> track(satellite)
    6 calls checked, 2 premature.

A call is *premature* if some path through the script reaches it without what it needs. The report says what's missing,
and gives a short sequence of calls that would supply it. Where the command can't follow the script, it *lists* the
place as "not checked". A script is *clean* if no call is premature and no place is listed.

You can name several scripts. Repeat `--classes`, or `-c` for short, for each file of classes, base classes,
enumerations or helpers that the scripts import.

| Exit code | Meaning |
|-|-|
| 0 | The scripts are clean, or the guide was printed. |
| 1 | Some call is premature. |
| 2 | The command line was wrong, a file couldn't be read or parsed, or output was lost. |
| 3 | No premature call was found, but the places listed as "not checked" couldn't be followed. |

## Printing a guide
Name one or more files of classes. Only the start of [the example's guide](examples/guide.txt) is shown here.

    $ tmp/prereq guide examples/antennas.py
    class Dish (examples/antennas.py:6)

      Dish(name)
        sets:      name
        not yet:   calibration, link, target

      connect(host)
        order:     can be called first
        sets:      link

      load_calibration(path)
        order:     connect(host) -> load_calibration(path)
        needs:     link [from connect(host)]
        sets:      calibration
    ...

For each method, "order" gives a sequence that works on a new object, and "needs" says which calls supply each
attribute. The other lines say what the method sets or resets, and "cancels" names the methods that have to be prepared
for again after it.

## What is proved and what is only tested
The command first turns the Python code into a graph of paths. It then follows one object through that graph, which
gives a *trace* of what each step needs of the object's attributes and does to them.
- **The reasoning about a trace is proved.** An attribute that's set on only some of its paths is never taken as
  guaranteed, and a clear on any path cancels what came before.
- **Every suggestion is checked before it's printed,** to see that each step has its own needs met.
- **That the trace is true to the Python is only tested,** mostly by running generated code in real Python. So is
  leaving a settled branch out of the trace.

So the proofs alone don't show that a clean script is safe, and [some clean scripts aren't](#what-it-misses).

The details below use a few more terms, which [the rules](#what-it-understands) define in full. A *copy* is an
attribute's value that a method keeps elsewhere, and a *flag* is a test's answer that it keeps in a variable. A *mode*
is an attribute that's compared with constants, and an *interlock* is one that has to be clear. A *record* is an object
to which no order of calls matters. A method is *at fault* if it uses what it may have cleared itself.

### Proved of a method
- If its needs are met, each use on each path finds the attribute good enough, however often the path
  loops. Where the path has itself cleared the attribute, the method is listed as at fault, unless it's
  checking what it has just stored.
- Each path that ends is allowed for in its effects. So setting an attribute on only some paths
  guarantees nothing, and a clear on any path cancels what came before.
- Each need comes from some path of the trace, and so does each fault of using what the method has cleared.
  That no clear is made up, and that a set is always noticed, is only tested.

### Proved of copies
- If a method copies an attribute to a variable and may use the copy untested, it needs the attribute where
  it was copied, however many variables the copy goes through. That leaves out an attribute that the class never
  assigns and may inherit. Finding which variables are read later is only tested.
- Following the copies drops no other need.
- Handing on an optional setting adds no need at that place.
- An attribute that's given a copy of another counts as possibly `None`, unless the original was tested, is
  needed, or is set on every path to the copy. That leaves out a setting that has been handed on.

### Proved of flags
- After a step that may clear an attribute, an earlier flag no longer shows it to be set. That's proved of one
  step. Applying it at every step, and finding the flags and refusals, is only tested.

### Proved of modes and interlocks
- One side of a test keeps exactly the values that can take it, so it's only left with none if none can. Carrying
  the values along a trace, and ruling out a branch by them, is only tested.
- A script isn't called clean if a call may get a value that it refuses, or refuses by a name whose value isn't
  known. Finding those values, names and refusals is only tested, and so is whether the call is then
  premature or just listed.
- That leaves out a value that can't be worked out and is really `None` or `False`. For an interlock, it also leaves
  out one that's really 0 or empty.

### Proved of a script
- At each call in an object's trace, an attribute is found lacking exactly when some path to the call
  falls short, and what's said to be guaranteed there holds on every path.
- A call that's reached with several objects, or from several callers, keeps every lack, need and fault
  of each, and gains none. A sequence that supplies its needs supplies theirs.
- A script may be gone over several times, and every call that's checked the last time counts in the verdict.
  That's "premature" exactly when one of them is, and "clean" exactly when none is and no place is listed.
- An object only counts as a record if it starts with all that its methods need, and keeps it however they end.
  None of them may assign a mode or an interlock, or refuse one as it starts. That leaves out named tuples.
  Finding the methods and what the object starts with, and choosing the places that aren't listed, is only tested.

### Checked on every suggestion
- Each step's needs are met when its turn comes, and the call's own are met at the end. It's proved that no
  suggestion skips this check, and that one which passes holds whichever path each step takes. It's also proved to
  use only the calls that the class offers.
- No step, nor the call itself, may get a value that it refuses, an unknown mode that it might refuse, or a value
  that takes a branch that was ruled out for it. Only the test of one step against its refusals is proved. Applying
  it to every step, with the values that the earlier ones leave, is only tested, and so are the branches.
- Both checks only cover the needs and refusals that were found. Warning of a step that may have others is only
  tested, and so is collecting the states that reach the call.

### Only tested
- Turning Python into the graph, and making a trace from it, is only tested. That includes lookups, base classes, what
  `!= []` shows, what may fail, which arguments count as refused, which attributes are optional settings, and using
  the right method's needs and effects at each call.
- Only tests show that the command notices what it can't follow, checks every script, and traces every object that a
  script makes.
- Telling the standard library's objects from antennas is only tested.
- The proofs take generators and tasks to run where they're started, so noticing a later clear is only tested.
- The other rules for copies are only tested: that every store of one is seen, that a test of one counts for its
  attribute, and that refusing to go on without one needs it. The same goes for putting one back, for whether the
  original is always replaced, and for copies that are used from another attribute or from inside a list.
- Only tests show that a sequence is found when there is one, and that it's short.
- The state that the guide starts from and the printed text are only tested, and so is the rule that the files are never
  run.

## What it understands
The command follows branches, loops, `try`, `with`, helpers, properties, base classes, factories, other names for an
object, and loops over lists of objects. NOTES.md has the finer points, including what it assumes.

### Needing, setting and resetting
A method **needs** an attribute that it uses on any path before setting it, or that it refuses to go on without, as in
`if not self.powered: raise`. Testing an attribute first, or only printing it, isn't needing it. Refusing one that
equals a written-out `[]`, `()`, `{}` or `""`, or by `if not len(self.queue)`, needs it just as `if not self.queue` does.

A method **sets** an attribute that it assigns on every path that returns. It **resets**, or clears, one that it deletes
or gives `None` or `False`. A lookup may give its fallback, so after `self.cal = next(found, None)`, `cal` is set on
only some paths.

A **download** isn't a lookup. That's a `get` with no fallback, which is called directly on a module that a plain
`import` names and that wasn't given. So the result of `requests.get(url)` counts as usable, while
`os.environ.get(key)` and `config.get(key, None)` may be `None`.

**The limit:** the code can't show what a library returns. So a module's `get` that does give `None` is missed, and
`session.get(url)` is taken for a lookup.

### Copies
**Remembering an old value** in a variable, as in `old, self.target = self.target, sat`, only needs the attribute to
exist. Using the variable untested, or refusing to go on without it, needs the attribute as it was when it was copied.

`self.previous = self.target` also only needs `target` to exist, if the method replaces it on every path that returns
and doesn't use `previous` untested. Any other copy between attributes needs the original.

**The limit:** `previous` only counts as set if that same method has set, tested or needed `target`. What earlier calls
did isn't considered, so a later call that needs `previous` may be reported although it's safe.

### Flags
A **flag** is a test of attributes that a method keeps in a variable, as in `ready = self.cal is not None`, or passes to
a helper that's followed. It counts as that test, with `and`, `or` and `not` as usual. Refusing by it needs each
attribute as it was when it was tested. It makes a use safe, as in `if ready: self.cal.go()`, until the variable or that
attribute changes.

**The limit:** a script's own flags aren't followed.

### Optional settings
An **optional setting** is an attribute that the constructor stores from an argument whose default is `None`, and that
no other method assigns, unless from such an argument too. Handing it on as it is, as an argument or as a result, isn't
needing it. The argument may be the setting alone, or a written-out list, tuple or dictionary that has it. A method does
need a setting if it reads a part of it, calls it, computes with it or refuses to go on without it.

**The limit:** the code can't show whether a library accepts `None`, so `time.sleep(self.timeout)` isn't reported,
although it fails when the timeout was left out. The same goes for a setting that's handed to another object, or that a
helper takes in `*args` or `**kwargs`.

### Modes
A **mode** is an attribute that its class gives a constant or an argument, and compares with constants by `==`, `!=`,
`is`, `is not`, `in` or `not in`. A call is premature if some path brings a value that it refuses, as in
`mode must be 'standby' or 'track', but may be 'stowed'`.

Constants are written-out text and numbers, enumeration members, and a module's or class's names for them. Those may be
written `1 << 1`, `STOWED, IDLE = range(2)` or `Enum("Mode", "STOWED IDLE")`, and a guard may put them in a
`frozenset({...})`. A constant that's passed in counts, as in `d.select(Band.KA)`, and a suggestion shows the one to
pass.

**The limits:**
- Counters aren't modes, and `<` and `>` aren't followed. Nor is a test of something that's worked out from a mode, as
  `self.mode.lower()`, `self.band.value` and `NEXT[self.mode]` are.
- A comparison with written-out bytes, another attribute, a call's result or the like may go either way and refuses
  nothing. Nor does a guard in a `finally` while an exception is on its way out.
- Only a constant that the class names, or a member of the same enumeration, is ever suggested, and only for a parameter
  that's stored in a mode.

### Unknown modes
A mode is **unknown** after it's given a value such as a library's result. A call that may refuse it is then listed as
not checked.

A name that's imported from a **file that wasn't given** has no known value. Where a method may refuse by comparing an
attribute with one in the ways above, alone or in a written-out list, tuple or set, the attribute is an unknown mode.
The call is listed unless it's premature anyway, whatever earlier calls assigned, as in
`not checked: mode isn't known, and transmit may refuse it`. No suggestion or order in the guide relies on it, and its
object isn't a record. To have it checked, give `--classes` the file with your enumerations.

Any other **name whose value isn't worked out,** in a module or a class, is treated in the same way where a method may
refuse by comparing a mode with it. That's so for `IDLE = object()`, a name that's assigned twice, and a dictionary. An
attribute that's only ever given such names counts as a mode there, but a counter doesn't.

**The limits:**
- A value is also unknown if it's computed, or comes from a container, another attribute or a call on another object.
- A library's constants come from a file that wasn't given too, as in `if self.family != socket.AF_INET: raise`.

### Interlocks
An **interlock** is an attribute that has to be *clear*, as `if self.transmitting: raise` and
`if self.job is not None: raise` ask.

**The limits:**
- A library's result counts as set, even if it's really `None` or `False`, and so does a counter once it's been computed.
- A test that only protects a use, as in `if self.job and self.job.alive(): raise`, isn't an interlock. Neither is
  `len(self.queue) > 9`, `key in self.table` or `isinstance`.

### Second tests
A method may test an attribute, and then only refuse by a **second test, of an argument.** That's as in
`if self.transmitting:` with `if not force: raise` under it, in `elif simulate: ... else: raise`, or after an early
return. Such a refusal may count for a need, a mode or an interlock. It only counts for a call, in a script, the guide
or a suggestion, in these three cases:
- On some path, the value that's passed or left to its default is known to be refused, as `500` is by `if watts > 400`.
  That includes a lookup's `None`.
- The value is unknown, and the parameter's default is `True` or `False`. It then counts as both, so
  `slew(120, force=args.force)` is reported.
- The value is unknown, and the default is another true constant that's refused.

Any other unknown value passes. So does every value where the test can't be worked out, as with `len(line) > 80`,
`abs(step) > 2` or `band not in TABLE`. Nothing is listed for those. A method that fetches what's missing, and only
raises if that fails, doesn't need it.

**The limits:**
- A call may still fail on a bad argument.
- A test is only worked out if it asks whether the argument itself is true or `None`, or compares it with constants or
  another argument. That leaves out `isinstance`, `*args`, `**kwargs` and `az > self.limit`.
- Where `and` joins the test of the attribute to that of the argument, as in `if self.cal is None and not force: raise`,
  the refusal may count whatever is passed. That's also so where the argument's test is the outer one, as in
  `if watts > 400:` with `if self.transmitting: raise` under it.

### Settled branches
A method's **branch is settled** where earlier calls have settled a mode, or left an attribute `True` or `False`. So a
`connect` that begins `if self.connected: return` sets `sock` on a new dish. A script's own tests count too, as in
`if d.mode == "stowed": d.unstow()`.

**The limits:**
- Two attributes aren't related across branches, so `d.disconnect()` may be reported after `if x: d.connect(host)`.
- `None` only settles a branch on a mode or an interlock.
- Nothing is ruled out once the object is lost, or by an attribute that a generator, a task or a callback may assign.
- Other threads aren't seen, except that a loop like `while self.running` is taken to end.

### Methods that fail
A method that **fails** leaves what its `finally` blocks and handlers have stored. Giving a plain attribute of the
object a constant, `None`, `True`, `False` or a variable's value can't itself fail. Anything else may, such as a call, a
subscript or a property's setter, so a cleanup doesn't count if one of those comes first. Only a bare `except:` or
`except BaseException:` catches everything.

**The limit:** a Ctrl-C that lands in the midst of such a cleanup isn't allowed for.

### Records, and objects that aren't followed
A **record** is an object to which no order of calls matters. Its constructor has given it all that its methods need,
no method clears anything or assigns a mode or an interlock, and all of them can be followed. Plain dataclasses, named
tuples and enumerations are records. Losing track of one isn't listed, but its calls are still checked. Losing any other
object is listed, even an antenna that's put in a record.

An **imported antenna** isn't followed. These uses of one are listed as not checked:
- A call is listed if some class has a method of that name that needs or clears anything. Needing or assigning a mode or
  an interlock counts too, here and below.
- The use of such a property is listed on an imported name, dotted or not. So is such a method that's taken from one,
  as in `Thread(target=north.track)`.
- A `with` is listed if some class's `__enter__` or `__exit__` needs or clears anything.

A call on an object that **the standard library** has made, such as a log file, is neither listed nor counted.
[A later section](#what-it-knows-of-the-standard-library) says which those are.

### Helpers, imports and decorators
A **helper** or a class is followed however it's imported: through a package, a star import or a second name such as
`run = morning`, and through any number of files that were given.

**The limit:** a second name only counts at the top level of a file, and in that file only if it's assigned once.

A **decorator** isn't followed, apart from `property`, `contextmanager` and the like. It's listed where its function
takes an antenna, returns one or uses one from outside, as in `what @functools.cache does isn't followed`. A decorated
`main` that makes its dish and keeps it is clean.

## What it knows of the standard library
The command knows that the objects from these names aren't antennas, however the names are imported:

| Module | Names |
|-|-|
| asyncio | `Event`, `Lock`, `Queue`, `create_task`, `create_subprocess_exec`, `create_subprocess_shell` |
| builtins | `open` |
| bz2 | `open`, `BZ2File` |
| codecs | `open` |
| concurrent.futures | `ProcessPoolExecutor`, `ThreadPoolExecutor` |
| configparser | `ConfigParser` |
| contextlib | `ExitStack` |
| csv | `DictWriter`, `writer` |
| dbm | `open` |
| ftplib | `FTP`, `FTP_TLS` |
| gzip | `open`, `GzipFile` |
| http.client | `HTTPConnection`, `HTTPSConnection` |
| io | `open`, `BytesIO`, `FileIO`, `StringIO` |
| logging | `FileHandler`, `StreamHandler`, `getLogger` |
| logging.handlers | `RotatingFileHandler`, `SysLogHandler`, `TimedRotatingFileHandler` |
| lzma | `open`, `LZMAFile` |
| mmap | `mmap` |
| multiprocessing | `Barrier`, `Condition`, `Event`, `Lock`, `Pool`, `Process`, `Queue`, `RLock`, `Semaphore` |
| os | `fdopen`, `popen` |
| pathlib | `Path`, `PosixPath`, `WindowsPath` |
| queue | `LifoQueue`, `PriorityQueue`, `Queue`, `SimpleQueue` |
| sched | `scheduler` |
| selectors | `DefaultSelector` |
| shelve | `open` |
| smtplib | `SMTP`, `SMTP_SSL` |
| socket | `create_connection`, `create_server`, `fromfd`, `socket` |
| sqlite3 | `Connection`, `connect` |
| ssl | `SSLContext`, `create_default_context` |
| subprocess | `Popen` |
| sys | `stdin`, `stdout`, `stderr`, `__stdin__`, `__stdout__`, `__stderr__` |
| tarfile | `open`, `TarFile` |
| telnetlib | `Telnet` |
| tempfile | `NamedTemporaryFile`, `SpooledTemporaryFile`, `TemporaryDirectory`, `TemporaryFile` |
| threading | `Barrier`, `Condition`, `Event`, `Lock`, `RLock`, `Semaphore`, `Thread`, `Timer` |
| urllib.request | `urlopen` |
| wave | `open` |
| zipfile | `ZipFile` |

- It knows the items of `socket.socketpair()`, `multiprocessing.Pipe()` and `asyncio.open_connection()`.
- One of those objects gives another by `with`, `path / name`, `stdin`, `stdout`, `stderr`, `buffer`, `parent` and
  `parents[n]`, and by the methods `open`, `extractfile`, `makefile`, `dup`, `wrap_socket`, `getresponse`, `submit`,
  `cursor`, `execute`, `executemany`, `executescript`, `home`, `cwd`, `joinpath`, `resolve`, `absolute`, `expanduser`,
  `with_name`, `with_stem` and `with_suffix`. The items that `accept`, `glob`, `rglob` and `iterdir` give count too.
- `contextlib.closing`, `nullcontext` and `ExitStack().enter_context`, and `io.TextIOWrapper`, `BufferedReader` and
  `BufferedWriter`, only count if their first argument does.

The object may be called at once, kept in a variable or named by the `as` of a `with`. The script's own functions may
take it, have it as a default, return it or yield it from a `@contextmanager`. They may use it as a global or from the
function around them, even in a callback. It may be in a written-out list or tuple that's looped over or unpacked, or
in `args` of `Thread(target=watch, args=(log,))`. A class in the script may open it and use it as `self.log`.

**The limits:** a call is still listed wherever the object might be an antenna.
- That's so for another library's object, such as `serial.Serial(port)`, and for what the library only hands back, as
  `copy.copy`, `pickle.load` and a queue's `get` do. It's enough that one path brings such a thing.
- A log isn't followed through a dictionary, a subscript, a list that may have been changed, any other attribute, a
  global of another file, or code that isn't followed. Nor is it followed into or out of an object's method, into any
  other callback's parameters, or through an inner function that a callback beside it calls.
- Nor is it followed out of an awaited task, or out of a function whose decorator isn't followed.
- A path isn't followed through `sorted(folder.glob("*.log"))`, or from the right of a `/`, as in `"." / Path("a.log")`.
- A name doesn't count anywhere in a script that may replace it, as by `socket.socket = ...`, `mock.patch` or
  `globals()["log"] = ...`. No global does if it can't be told which is replaced, as with `exec`.
- A variable has to be a log every time that it's assigned, if a callback or a task uses it, a function assigns it by
  `global` or `nonlocal`, it's in a recursive function, or it's also imported.

## What it misses
In these cases, a script that fails may be called clean, with nothing listed as not checked.
- A call fails on a bad argument, whose value is unknown or whose test can't be worked out. A suggested step may too.
- A method itself picks one of several values for a second test, as in `for watts in (100, 500): self.set_power(watts)`,
  or looks one up. That counts as unknown.
- A method refuses a value by a test that's outside the limits of modes and interlocks, as in
  `if self.elevation < 5: raise`. A suggestion may break such a rule too.
- A method refuses by an attribute that's only ever given a call's result, as in `self.mode = Mode(name)`. That isn't
  a mode.
- A method refuses by a test that has been through `&`, `all(...)`, a list or an attribute, or by a variable
  that's only given written-out values, as in `if self.cal is None: ok = False`.
- A method refuses by `band = self.band or DEFAULT`, and the default is false too.
- A method refuses by comparing with another empty value, such as `b""` or `set()`, or with `0` if the
  attribute isn't a mode.
- A method refuses by a call's answer, as in `if not self.ready.is_set()`, by a `Flag`'s bits or a tuple of attributes,
  or only after some tries or a timeout. Or it ends in `sys.exit` whether it refuses or not.
- A value counts as usable, but is `None`, `False` or empty: another library's result, `settings["cal"]`,
  `**options`, `[None] * 2`, `self.link.close()`, `cast(list, None)`, `self.queue[1:]`, `self.on &= ok`, a `False` that
  one object gives a script for another, or a list after `extend` or after it's passed to a helper. Doubting them would
  report safe calls. That goes for a name from a file that wasn't given too, where a method refuses by
  `if not self.mode` and not by a comparison.
- A method closes a file or a socket, but leaves it in its attribute.
- A Ctrl-C lands among plain stores, as in a `finally`, and the script catches it or has a `finally` of its own.
- A library refuses an optional setting that was left out, as in `time.sleep(self.timeout)`. That includes
  `round(self.timeout)`, which isn't taken as computing with the setting.
- A method clears an attribute by the class's own name for `None`. With `NO_CAL = None` in the class,
  `self.cal = self.NO_CAL` is reported as needing `NO_CAL`, and the clear is missed.
- An antenna that the script neither made nor imported is used only through a property or a `with`, as in
  `get_dish().azimuth` or `DISHES["north"].azimuth`. Listing those would list `args.azimuth` and `with open(path)` too.
- An antenna is found by `import __main__`, `sys.modules` or inspecting frames, and no method is then called on
  it by name.
- An antenna that isn't followed poses as the standard library's object: a file that wasn't given is named like one
  of its modules or replaces `open` by a star import, `redirect_stdout` makes it `sys.stdout`, or unseen code puts it
  in a `self.log`.
- A helper's file isn't given, or a premature call is at the top level of a `--classes` file.
- An imported helper or antenna is reached through a dictionary or `getattr`, by a private or special method, or by a
  method that another file has taken from it, as in `track = north.track`.
- The antenna is inside another object, as in `Station(north).go()`, or that object's method finds it in a global or a
  class attribute.
- A callback or an import replaces the dish in a global.
- The state isn't a plain attribute of the object: it's a `cached_property`, a descriptor, a module's global, a part of
  an attribute as in `self.state["cal"]`, or a list on the class that another dish empties. Or it's read through the
  class, as in `Dish.cal[0]` and `if Dish.busy: raise`. A test that's kept in a `cached_property` also outlives a clear.
- A method is made by a call, as in `park = command(0)`, is imported, or is assigned below its class.
- An error is swallowed by `suppress` under another name, or by a `with` of your own class in a method.
- A dataclass has keyword-only, `InitVar` or restated fields, or `init=False`.
- The form is a rare one: `self.queue[-1]` or `self.queue.pop(0)` on an empty list, `**self.cal`, `except*`, `super` in
  an inner function, or a call in an `except`'s type or a class's body.
- Python skips a call or runs it out of order, as in `5 < 3 < d.load()`, `x[d.track()] = d.stow()` and
  `{1: d.stow(), d.track(): 2}`.

## Safe calls that it reports
A call may be reported as premature in these cases, although it works.
- The method needs either of two attributes, as in `if self.a is None and self.b is None: raise`. It's taken to
  need both.
- The method needs what another has set on the class itself.
- The method hands an optional setting to a stored function or callback, as in `self.on_lock(self.timeout)`. The setting
  is taken to be needed.
- The call is under `if dish:`, and relies on `__bool__`.
- The call is under a script's own flag, as in `ready = d.cal is not None` and then `if ready: d.track()`. A
  method's answer is such a flag too, as in `ok = d.try_load()` and then `if not ok: sys.exit(1)`.
- The call is safe because two attributes go together, as `connected` and `sock` do after `if x: d.connect(host)`.
- The method refuses a mode or an interlock only on a path that it doesn't take, for a reason that isn't followed.
- The script keeps a refused value from the call by `<` or `>`, as with `if watts <= 400:` in a loop over `(100, 500)`.
- An argument keeps the method from a clear or a need, or makes it load, as `stop(forget=False)` does. That's so for
  `force=True` too, if a need's two tests are joined by `and`.
- The script stops in a way that isn't followed, as by `d.try_load() or sys.exit(1)`, by `parser.error(...)`, or by
  `system.exit(1)` after `import sys as system`.
- The call is in a dictionary's key, and an earlier value supplies it, as in `{1: d.load(), d.track(): 2}`.
- The method tests by `None in (self.a, self.b)`, or only shows the attribute by `getLogger(...).info` or in a nested
  dictionary.
- The attribute is filled by `heappush` or as a `defaultdict`, by a base's constructor through `*args` or `**kwargs`, or
  by a default of a dataclass that has its own `__init__`.
- A class that was given has the name of one of the standard library's, such as `Event` or `Path`, and is taken for it.
  It's enough that another script on the command line has the class.

## Other limits
- Time and memory double with each variable that may hold either of two dishes, while they're all in use. Twenty take
  gigabytes, and so may a script with many functions that call each other.
- A method that reuses one variable for two modes may get one mode's constant suggested for the other.
- Comparing an attribute with a parameter whose default is `_UNSET = object()` may make it an unknown mode, so that a
  safe call is listed as not checked.
- The guide may say that no method is sure to set an attribute, though its order relies on a settled branch that does.

## The code
| Files in src/ | Job |
|-|-|
| syntax, translation/ | Parse with Python, and reduce its ast to what matters for the order of calls |
| program* | Tie imports, base classes and constants together |
| lower*, graph | Make the graph of paths |
| liveness, values, holders, tracing* | Follow variables, and one object at a time |
| copies*, settings | Follow a method's copies of its attributes, and find the optional settings |
| flags* | Follow the tests that a method keeps in variables |
| second_tests* | Find where a method's arguments leave it no way on but to raise |
| empties | Work out what `!= []` shows |
| chains | Find all that a chain of links leads to |
| levels, flow | Find what every path does to an attribute |
| contents, uses, modes* | Say which values there are, and find the attributes whose values are followed |
| walk*, visits | Follow those values through a method or a script |
| conduct*, refusals | Find the values that a method refuses and leaves, and its settled branches |
| contracts*, interface | Sum up each method and class |
| plans, search, suggest, standings | Find and check sequences |
| delays | Find the clears that come while a generator or a task is unfinished |
| records | Find the objects that it does no harm to lose |
| unknown_objects, sources | Find the calls that may be on an object that isn't followed |
| stdlib, library_objects | Leave out those that are on the standard library's objects |
| check, report, guide*, main | The two commands |

## The tests
`stet test --fix` runs the tests in src/, and `stet prove` proves the claims. A change has to pass
`stet prove --thorough` and then `stet test --thorough --scripts`, which also runs the scripts in test/.

A module's tests are beside it. src/subjects/ has a file for each subject that cuts across the modules, such as
generators or records. Their shared helpers are in samples.tests, report.tests and main.tests.

test/against_python.py runs generated classes and scripts in real Python, and compares their failures with the reports,
suggestions and guides, even if some place is listed as not checked. The scripts beside it compare other kinds of code
with Python. A file there that doesn't begin with `#!` isn't a test, but has what several of them share.

| Script in test/ | What it generates |
|-|-|
| lookups, copies, settings, results | Values that may be `None`, and that move between attributes or objects |
| bases | Overrides, diamonds, `super()` and class attributes |
| managers | `with` on the antenna, in scripts and in its own methods |
| lost | Scripts and methods that give the antenna to unseen code, and calls on unknown objects |
| records | Records and antennas that are given to code which calls their methods in any order |
| nones | Constants, defaults, class attributes, unpacking and `match` |
| delays | Generators, tasks and context managers, with a clear during or after them |
| clears | Deleters, `False`, emptied containers and class-wide clears |
| specials | The special methods that Python runs for `print(dish)`, `==`, `if dish:` and the like |
| disguises | Classes that are changed from outside, swallowed exceptions, and antennas that a class makes |
| decorators | Decorators that skip, repeat or cache a function, or swallow its errors |
| advice | Suggested steps that hide a need |
| flags | Tests that are kept in variables or passed to helpers, and that go out of date |
| empties | Ways to ask whether an attribute is empty, in a refusal and before a call |
| imports | Properties and `with` on imported antennas, and on other unknown objects |
| impostors | Imported antennas whose methods are handed on, or that pass for a log or the script's own dish |
| logs | The routes that a log file or an antenna may take to a call |
| stdlib_names | Each name in the table of the standard library |
| downloads | `get` on a library, and on things that look like one |
| conditions | Ways to test an attribute |
| modes | Modes, interlocks and settled branches, with the suggestions and the guide for them |
| second_tests | Refusals by a second test, with the values that count as refused and those that pass |
| spellings | The ways to define a mode's values, whether they're worked out or not |
| unseen | The same modes, when the file with their constants isn't given |
| cleanups | Methods and scripts that fail, with their `finally` blocks and handlers |
| reexports | Chains of files that pass a helper on |
| names | Names that have two meanings, and files that have the same name |
