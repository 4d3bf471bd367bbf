#!/usr/bin/env python3
"""Compares $PROGRAM with Python on each special method, with each bit of code that might make Python run one."""
from itertools import product

from whole_runs import main, with_dish

FOLLOWED = {"__str__": "''", "__repr__": "''", "__format__": "''", "__eq__": "True", "__ne__": "True"}
LISTED = {
    "__bool__": "True", "__len__": "1", "__getattr__": "1", "__delattr__": "None", "__hash__": "1",
    "__iter__": "iter([])", "__contains__": "True", "__lt__": "True", "__call__": "1",
}

# The command has to be exact about these, for the methods that it follows.
LOOKS = [
    "print({})", "str({})", "repr({})", "f'{{{}}}'", "f'{{{}!r}}'", "f'{{{}!s}}'", "'%s' % {}", "'%r' % ({},)",
    "'{{}}'.format({})", "'{{!r}}'.format({})", "print([{}])", "{} == 1", "{} != None", "os == {}", "{} is None",
    "{} is os", "id({})", "type({})", "isinstance({}, Dish)", "assert 1, {}", "if {}: pass", "not {}", "{} or 1",
]
OTHERS = [
    "getattr({}, 'azimuth', 0)", "hasattr({}, 'azimuth')", "{}.band = 1; del {}.band", "{{{}}}", "{} in [1]",
    "{} in ()", "bool({})", "while {}: break",
]


def cases():
    for (name, result), form, owner in product((FOLLOWED | LISTED).items(), LOOKS + OTHERS, ["d", "self"]):
        if owner == "self" and name not in ("__repr__", "__eq__", "__bool__"):
            continue
        special = f"def {name}(self, *rest):\n    if self.cal is None: raise Premature\n    return {result}"
        if name == "__eq__":  # Without this, no order of calls lets the object into a set.
            special += "\n__hash__ = object.__hash__"
        code = form.format(owner, owner)
        script, method = (code, "") if owner == "d" else ("d.look()", f"def look(self):\n    {code}")
        is_exact = name in FOLLOWED and form in LOOKS
        yield with_dish(script, f"{special}\n{method}", may_be_listed=not is_exact, may_be_cautious=not is_exact)

    for name in FOLLOWED:
        special = f"def {name}(self, *rest):\n    self.cal.upper()\n    return {FOLLOWED[name]}"
        yield with_dish("\n".join(["d.load()", *(form.format("d") for form in LOOKS)]), special)

    for name in ("__setattr__", "__getattribute__"):
        special = f"def {name}(self, name, *rest):\n    if name == 'band': self.reset()\n"
        special += f"    return super().{name}(name, *rest)"
        yield with_dish("d.load(); d.band = 1; d.band; d.track()", special, may_be_listed=True)


main(cases())
