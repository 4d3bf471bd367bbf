# Notes

## Rules that must always hold
README.md defines the terms. Where it gives a limit on a rule, the rule names the section that has it.

1. **The classes and scripts are only read.** Nothing in them is ever run, so no antenna moves.
2. **Only what every path supplies is guaranteed.** An attribute that's set on only some paths isn't, and nor is a value
   that may be `None`, even if it's a lookup's fallback or a copy. *Limit:* some values count as usable although they
   aren't ("What it misses").
3. **A clear cancels what came before it.** That goes for what earlier calls supplied, and for an earlier test, which
   never makes a use after the clear safe. *Limit:* a clear isn't seen if the state isn't a plain attribute, or if the
   method isn't found ("What it misses").
4. **A call that would read a part of `None` is reported,** and so is a value that a failed method can really leave
   behind. *Limit:* some forms aren't seen, and nor is a Ctrl-C among plain stores ("What it misses").
5. **A call that may be refused is never called clean.** That's so if some path brings it a mode that it refuses, an
   interlock that's set, or an argument that counts as refused by a second test. *Limit:* it only covers the forms of
   refusal that README.md gives ("What it understands" and "What it misses").
6. **Leaving out the file that defines a mode's constants never makes a refused call look clean.** *Limit:* the method
   has to refuse by a comparison, and not by `if not self.mode` ("What it misses").
7. **A suggested sequence works, whichever state the antenna was in.** Every step has its own prerequisites met, no step
   is refused, and the sequence supplies all that the premature call was missing. *Limit:* that's the same as for rule 5,
   and a step may still fail on a bad argument ("What it misses").
8. **A call whose prerequisites are set on every path isn't reported.** Nor is a call premature just because it
   remembers an old value or hands on an optional setting, or for a value that every path, failing or not, has already
   put right. A second test of an argument only makes it so if the value counts as refused in one of README.md's three
   ways. *Limit:* the exceptions are in "Safe calls that it reports".
9. **A branch is only ruled out if no path can take it.** *Limit:* other threads aren't seen ("Settled branches").
10. **When the command loses track of an antenna, it says so,** and doesn't call the script clean. Any object that isn't
    a record counts as an antenna. *Limit:* some ways to reach an antenna aren't noticed ("What it misses").
11. **Writing to a log file that the script has opened, or closing it, is never listed.** Knowing the standard library's
    objects hides no premature call, and changes no reason or suggestion. *Limit:* a log is only followed along some
    routes ("What it knows of the standard library"), and an antenna may pose as one ("What it misses").
12. **A helper gets the same report, whichever way it's imported.** *Limit:* only some second names count ("Helpers,
    imports and decorators"), and a dictionary or `getattr` hides a helper ("What it misses").

## Other rules
Neither SPEC.md nor README.md gives these.

**Paths**
- Any condition that isn't a literal or settled may go either way, and two are only related by a method's flag.
  So `if x: load()` followed by `if x: track()` is reported.
- A loop may run no times, unless it's `while True`, or is over a literal list or `range`.
- Any handler may catch any exception. Catching a premature call's exception doesn't excuse it.
- A call that's followed only fails where its own statements may. So `finally: self.halt()` is a cleanup if `halt`
  can't fail.
- A `try` may fail before it has done anything, unless it begins with a store that can't.
- A script's own store in the object is like a method's. A store in any other object may fail, even in another antenna.
- A store may still fail if it's of another attribute's value, of a dotted name from a file that wasn't given, or of a
  variable that some path hasn't assigned. Nor is an attribute plain if its class has a `__setattr__`, or if the
  class's body gives it what may be a descriptor.
- A `with` is assumed not to swallow exceptions, apart from `suppress`, `raises` and `assertRaises`.
  One on an antenna whose `__exit__` may return a true value is listed as not checked, and so is a
  `@contextmanager` in the given files that may swallow one.
- A generator, a `@contextmanager` or a coroutine that isn't awaited guarantees nothing. What it
  clears is listed as not checked, since that may happen after later calls.
- Its needs are checked where it's started, and a later clear of one is listed as not checked. That
  ends with the loop, the `with` or the call like `list(...)` that it's written in. Otherwise it never does.
- A recursive function's calls share their paths, as do helpers that would take too many copies.
  That can report a call that's safe.

**Values**
- Emptying a container or assigning 0 counts as a clear, for a method that refuses an empty value.
- `False` may be handed on or computed with, as a flag is. Reading a part or an item of it is only
  reported for an attribute that the class itself gives a plain `False`.
- A method that may clear an attribute of the class itself, as in `cls.table = None`, is listed as not
  checked. Setting one that way supplies nothing.
- A left-out `=None` argument may be `None`, and so may the result of a helper that may return nothing.
- A comparison's result is `False` on some path. That's a known value for a second test, so `slew(120, answer == "y")`
  is reported even if `force` has no default.
- A global that a file's top level may leave as `None` or `False` keeps that value where it's named or
  imported by name, unless a function assigns it. So do a default and a class attribute.
- `None` is followed through a written-out tuple or list, two deep, that's unpacked or looped over. An item of what an
  object gives a script counts as usable.
- A lookup may give its fallback. That's the last argument of `get`, `pop`, `setdefault`, `next`,
  `anext`, `getenv`, `findtext` or `getattr`, or a `default=` or `fallback=` that's passed to any
  code that isn't followed, apart from a capitalized name, `dump(s)`, `add_argument` and `add_option`.
- A module's `get` is a lookup, and not a download, where its name is also a parameter, or is assigned anything but
  `None`.
- Returning an attribute is using it, unless it's an optional setting, or is directly in a dictionary, as in a
  status report.
- `self.table[0]` and `self.table["az"]` need a container that isn't empty. `append` and the like
  fill it, `clear` empties it, and `pop` and the like may. A container is assumed not to be emptied by code
  that it's passed to, or through a script's own variable.
- `self.queue != []` only shows the attribute to be filled where it can't be `None` or `False`, and if its class
  never writes it as another kind of value. A method that relies on that needs it not to be `None`, and so does
  any that makes the comparison, if the class empties the attribute and never plainly gives it `None`.
- A method that checks what it has just assigned, and raises, isn't at fault. One that uses what it
  may have cleared is, and every call of it is reported.

**Copies**
- A copy is used, just as an attribute is, by passing it to any function, returning it, or putting it
  in a list, a global or another object. So is one that a callback mentions, if it's untested when
  the callback is handed over.
- A test of a copy counts for its attribute, and the other way around, until either of them changes.
- Putting a copy back leaves the attribute as it was, except that a container that the method has used
  may now be empty.
- Assigning `None` to the original, or deleting it, counts as replacing it.
- A generator or a task that stores a copy in an attribute needs the original, since it isn't known
  when that happens.

**Flags**
- What a helper or a property answers is a flag too, even if it returns `True` or `False` from an `if`.
- An attribute that's passed to a helper counts as tested if the helper tests it, as in
  `self._require(self.powered)`. Passing it by itself is still using it.
- `self.band or "ku"` and `self.band or DEFAULT` supply a default, so refusing by the result doesn't need `band`.
  It's a test if a call, a local or an attribute comes after the `or`, or if the class gives `band` a plain `False`.
- `if ready == False: return` doesn't make a later use safe, though `if not ready: return` does.
- A flag makes no use safe if it's a global, if an inner function assigns it, or in a recursive helper.
- A flag that holds a container, as `self.queue and self.cal` may, is assumed to keep its answer unless
  it's changed through that same variable.

**A second test, of an argument**
- An argument is followed through variables, flags and helpers. One that has been computed with and assigned again, as
  by `tries -= 1`, is no longer one.
- What an unknown value counts as goes by the default of the method that the script calls. So `park(args.force)` is
  clean if `park(self, force)` has no default, even though it passes `force` on to `slew(self, az, force=False)`.
- `<` and `>` are only worked out for plain numbers. Comparing with `[]` or a `range` isn't worked out, and nor is a
  dotted name that's tested beside the argument, as in `not force and config.STRICT`.
- Each value that counts is judged by itself, and is refused if the method is then sure to raise. So
  `if len(line) > 80 or not force` refuses `force=False`, and the same with `and` refuses nothing.
- Where several arguments' values combine in over 256 ways, the call is judged cautiously: each test may take a
  different one of an argument's values. That can report a call that's safe.
- An unknown value keeps what the script's own tests have shown of it, as under `if mode == "fast":`.
- A written-out list is only known to be true if its items are constants.
- A value that both sides of the first test refuse is just a bad argument, and doesn't count.
- The attribute is an interlock if any value at all could be refused because it's set, by a test that's worked out.
- On an unknown object, a call of a method that has such a test is listed whatever it passes. Code that isn't
  followed is taken to pass unknown values, or to leave them to their defaults.

**Modes and interlocks**
- Comparing with `None`, `True`, `False` or `""` doesn't make a mode. Nor is an attribute one if its class adds to
  it or takes from it, as in `self.tries += 1`.
- Constants are compared as Python does, so `1 == 1.0`, an `IntEnum`'s member equals its value, and a second name
  for a member is that member. One that's made by `Enum(...)` is printed by the name that the enumeration is
  assigned to.
- A refused mode that's `None` or missing gets the same reason as any attribute, such as "mode is reset". But where it's
  compared with a name like `self.IDLE`, `None` is given as the refused value.
- A method that refuses each value on one path or another gets "may be refused, whichever value it has".
- A refused call goes ahead, but its guard doesn't get rid of the value, so the next call that refuses it is
  reported too.
- A method that assigns a value and then refuses it is at fault, unless it's checking its own work: the test is in
  the same function, and could pass. If the value is unknown, its calls are listed and the guide warns of it.
- `if self.transmitting and self.cal is None: raise` only needs `transmitting` clear where `cal` may be missing.
- A script's test counts if it's of the attribute, a copy of it, a property or a method's answer. A call on a side
  that's ruled out is still counted, and is never premature.
- An argument only settles a branch in a method that touches a mode or an interlock, or that stores `True` or
  `False` from it. In one that also has a second test, so do the arguments that are tested there or later.
- Any assignment to a mode or an interlock counts wherever these notes speak of a clear, even if the value is an
  accepted one, and the message says "clear". Refusing by one counts as a need.
- A lost object is assumed to keep its values, for reporting a call, though they no longer rule out a branch.

**Files that weren't given**
- A name from one counts under a module's or a class's own name for it, in a variable, a default or an argument,
  and when a given file passes it on. After a star import of one, so does any name that has no other meaning.
- A refusal by one is listed even if the method is checking what it has just assigned, but not on a branch that's
  ruled out.
- An attribute that would be a mode if the file were given is also unknown where it's compared with constants, as
  after `self.mode = states.STOWED` in `assert self.mode == "track"`.
- A premature call that may also refuse by one gets no suggestion, unless some sequence rules out that branch. The
  same goes for its order in the guide, which warns that its "values are in a file that wasn't given".
- For a name whose value isn't worked out, the guide says that the mode's "values aren't worked out". A script's own
  variable isn't such a name, and nor is a class's name for `None`.

**The guide**
- It shows a mode's values only if they're all known. A method that may keep some other value "may set" it.
- "cancels" includes the methods that might refuse an unknown value.
- A mode or an interlock that's accepted at first, and that no method gives a refused value, isn't listed as a need.
- "needs" allows for every branch, while "order" only takes those that aren't ruled out.

**Optional settings**
- The constructor includes a dataclass's, and the base constructors and helpers that it calls. A
  method of a base class counts as another method. `self.t = t or self.t` leaves `t` a setting.
- A setting is followed into helpers and back out, so what they do with it counts. If one stores it in
  another attribute, or it's a lookup's fallback, that attribute may be `None`, as with a copy.
- Looking inside a list or a dictionary that has a setting among its items needs the setting, and so
  does storing that list in an attribute. Adding to it or spreading it in a call doesn't.
- Passing a setting to `abs`, `float`, `int`, `len`, `list`, `max`, `min`, `range`, `sorted`, `sum` or
  `tuple` is computing with it.
- A setting that's passed to or returned by a method that's called through another name for `self` is
  needed.

**Scripts**
- Each script starts afresh, and only the objects that it makes are followed. An antenna that's kept
  in another object's attribute isn't, so the calls between two classes aren't checked. A method that
  makes an object of a given class is listed, unless that's a record, or only its class's constructor
  assigns attributes.
- An object is listed if its class has an unknown decorator, a metaclass, a `__new__`, or a method
  that's defined under an `if` or a `try`. So is assigning something else to a method.
- Calls and properties are checked. A script's own reading of a plain attribute or a result isn't. But
  if one of those may be `None`, giving it to an object doesn't set anything.
- Showing an object, comparing it or writing it in a set is a call of its `__str__`, `__eq__` or the like,
  which supplies nothing. `__bool__`, `__len__` and `__getattr__` are listed as not checked if they're
  run, and `__setattr__`, `__delattr__` and `__getattribute__` wherever such an object is made.
- A premature call is assumed to go ahead, so what it would supply isn't also reported as missing.
- A call on any unknown object is listed by its name, as one on an imported antenna is. That's so even if other paths
  bring a known object or the standard library's there, as in `for dish in (north, imported):`, and even if only a
  record has a method of that name, as in `SATS["echo"].bearing()`.
- Assigning an attribute of the standard library's object isn't listed. Passing an antenna to one is.
- Where a path may bring either the script's own antenna or the library's object, the antenna's call is checked, and
  nothing is listed.
- A name isn't the library's if the file also assigns or defines it, imports it from elsewhere or relatively, or if a
  file that was given has the module's name. `sys.stdout` or `socket.socket` still counts if the script only assigns it
  something else that's the library's.
- What an imported name means counts as imported in a variable, a function's parameter, a written-out list or
  the `as` of a `with`. After a star import, so is any name that the file doesn't assign. A module itself isn't.
- Any use of a property on an imported name is listed if the getter, the setter or the deleter needs or clears anything.
- Code that isn't followed is assumed to leave the object alone, and its place is listed. That includes a default value,
  a class's body, a `match` that captures it, a returned dictionary, a task's result, a global that a method assigns,
  and `eval`, `exec`, `globals()`, `locals()` and `vars()`.
- A decorated function's use of an antenna from outside counts even by way of a helper, and even if the script never
  calls the function. So does leaving one in a global that's used afterwards.
- A function is checked by itself if it's never called, is used as a callback or has an unknown decorator.
- A name from outside such a function may mean any antenna that a variable of that name is ever given.
  Its calls that matter, its clears and the places that lose it are listed.
- If such a function names an inner function beside it, that one's parameters may be any object, even where a plain call
  passes the script's own.
- A class may make a method by assigning a lambda, a function or another class's method. One that's made
  by `partialmethod` or `property(...)` is listed as not checked.
- An import is matched to a file by its name, or to a class if just one file defines that name. Of
  several files with one name, it means the one beside the script, or else those whose folders fit best.
- A name that's defined, imported or assigned more than once may mean any of those things. A star
  import only counts for a name that has no other meaning, and that a written-out `__all__` has. A function's own
  `def` or `class` comes first.
- Code that's nested some dozens of levels deep is refused, with exit code 2.

**Records**
- Each object is judged by what its own constructor was passed, so `Sat("echo", None)` may not be a record.
- Private and special methods, setters and deleters all count, with or without their optional arguments.
  `__post_init__` is part of the constructor.
- An object that makes an antenna, in a method or by a `default_factory`, isn't a record.
- Losing a record is listed where the script may itself have cleared what its methods need, or assigned a mode
  that they may refuse.
- A mode that a constructor is passed only counts as known if it's written out or named in that call.

**Suggestions**
- They use only public methods that can return, and ignore what later calls need. So check again
  after following one.
- A step only shows a constant where the sequence depends on it. Of several that would do, it has the first as
  they're printed. A method with over 256 ways to fill in its constants is only tried with those that suit some
  one method, and if that finds nothing the search says that it gave up.
- A step that can't be followed in full is still offered, with a warning that it may need more.
- One is the shortest there is, unless that takes over 2,000 states to find. After 200,000 states the
  search gives up, and says so.
