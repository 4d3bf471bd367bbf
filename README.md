# Method Prerequisite Finder

Works out which methods of a Python class must be called before which, from the attributes that
they need, set and reset. It prints a guide to the usable call orders, and checks scripts against
them. The files are parsed with Python's `ast` and never run.

Build it with `stet build -o tmp/prereq`, which needs Python 3.11 or later. Keep the folder
`prereq.foreign` beside the program.

    tmp/prereq guide examples/antennas.py
    tmp/prereq check --classes examples/antennas.py examples/morning_pass.py

The first prints [this guide](examples/guide.txt), and the second prints:

    examples/morning_pass.py:8: Dish.track is premature
        calibration is set on only some paths
        call first: load_calibration(path)
    examples/morning_pass.py:11: Dish.transmit is premature
        target may be reset by stow at examples/morning_pass.py:13
        call first: load_calibration(path) -> track(satellite)
    6 calls checked, 2 premature.

Both commands take several files. Repeat `--classes` for each file of classes, base classes or
helpers that the scripts import.

| Exit code | Meaning |
|-|-|
| 0 | No call is premature, or the guide was printed. |
| 1 | Some call is premature. |
| 2 | The command line was wrong, a file couldn't be read or parsed, or output was lost. |
| 3 | No premature call was found, but the places listed as "not checked" couldn't be followed. |

## What it understands
- A method **needs** an attribute that it uses on any path before setting it, or that it refuses to
  go on without, as in `if not self.powered: raise`. Testing an attribute first, or only printing
  it, isn't needing it.
- It **sets** one that it assigns on every path that returns, and **resets** one that it deletes or
  gives `None` or `False`. A lookup may give its fallback, so after `self.cal = next(found, None)`,
  `cal` is set on only some paths.
- **Remembering an old value** in a variable, as in `old, self.target = self.target, sat`, only needs
  the attribute to exist. Using the variable untested, or refusing to go on without it, needs the
  attribute as it was when it was copied.
- `self.previous = self.target` also only needs `target` to exist, if the method replaces it on every
  path that returns and doesn't use `previous` untested. Any other copy between attributes needs the
  original. This is cautious: `previous` only counts as set if that same method has set, tested or needed
  `target`. What earlier calls did isn't considered, so a later call that needs `previous` may be
  reported although it's safe.
- An **optional setting** is an attribute that the constructor stores from an argument whose default
  is `None`, and that no other method assigns, unless from such an argument too. Handing it on as it
  is, as an argument (alone, or in a written-out list, tuple or dictionary) or as a result, isn't
  needing it. Reading a part of it, calling it, computing with it or refusing to go on without it is.
  **The limit:** the code can't show whether a library accepts `None`, so `time.sleep(self.timeout)`
  isn't reported, although it fails when the timeout was left out. The same goes for a setting that's
  handed to another object, or that a helper takes in `*args` or `**kwargs`.
- It follows branches, loops, `try`, `with`, helpers, properties, base classes, factories, other
  names for an object, and loops over lists of objects.

It doesn't infer that a method needs an attribute to be *clear*, as in `if self.transmitting: raise`,
or to hold one value, as in `if self.mode != "track": raise`. Calls that break such a rule aren't
reported.

NOTES.md has the finer points, including what it assumes.

## How sure it is
The Python code is first turned into a graph of paths, and the proofs are about that graph.

**Proved**
- The level that an attribute is said to be guaranteed at, somewhere in a graph, holds on every path
  that leads there. So setting it on only some paths guarantees nothing.
- If any path through a call clears an attribute, it isn't guaranteed afterward, whatever came before.
- Given what the paths to a call do to an attribute, it's found lacking exactly when one of them
  falls short.
- The verdict is "clean" only if no call was found unsafe and no place was listed as not checked.

**Checked on every suggestion.** Each step's needs are met when its turn comes, and the call's own
are met at the end. It's proved that no suggestion skips this check, and that one which passes works
whichever path each step takes, given the needs and effects that were found for the methods.

**Only tested**
- Turning Python into the graph, following an object through it, collecting each method's needs and
  effects, noticing what can't be followed, and the printed text. That includes all that's said above
  of lookups, copies and optional settings. test/against_python.py runs generated classes and scripts
  in real Python, and compares their failures with the reports, suggestions and guides. lookups.py,
  copies.py, settings.py and results.py beside it do the same for those kinds of code.
- That a sequence is found when there is one, and that it's short.

## The code
| Files in src/ | Job |
|-|-|
| syntax, program | Parse with Python, and tie imports and base classes together |
| lower*, graph | Make the graph of paths |
| liveness, values, holders, trace | Follow variables, and one object at a time |
| copies, settings | Follow a method's copies of its attributes, and find the optional settings |
| levels, flow | Find what every path does to an attribute |
| contracts, interface | Sum up each method and class |
| search, suggest | Find and check sequences |
| check, unknown_objects, report, guide, main | The two commands |
