# Notes

## Open questions
- SPEC.md doesn't say what "clears" means. Here it's `del`, and assigning `None` or `False`. Emptying
  a container or assigning 0 also counts, for a method that refuses an empty value.
- Should a method be able to need an attribute to be *clear*, as in `if self.transmitting: raise`, or
  to hold one value, as in `if self.mode != "track": raise`? SPEC.md only speaks of supplying what's
  missing, so neither order is inferred.

## Rules that must always hold
1. An attribute that's set on only some paths is never treated as guaranteed.
2. A method that clears an attribute cancels what earlier calls supplied.
3. Every step of a suggested sequence has its own prerequisites met, and the sequence supplies all
   that the premature call was missing.
4. A call whose prerequisites are set on every path isn't reported.
5. When the command loses track of an antenna, it says so, and doesn't call the script clean.
6. The classes and scripts are only read. Nothing in them is ever run, so no antenna moves.
