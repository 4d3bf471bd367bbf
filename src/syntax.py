"""The Python side of syntax.stet. It parses code and never runs it. The passes are in translation/."""
import ast
import warnings

from stet import Unreadable

from translation.lookups import Lookups, downloads_in
from translation.reader import Reader
from translation.spellings import spell_out

MAX_DEPTH = 250  # A result that's much deeper can't be passed to Stet.


def parse(source, given):
    try:
        with warnings.catch_warnings(action="ignore"):
            tree = ast.parse(source)
        spell_out(tree)
        module = Reader(Lookups(downloads_in(tree, given))).module(tree)
    except SyntaxError as error:
        raise Unreadable(error.lineno or None, error.msg) from None
    except ValueError as error:
        raise Unreadable(None, str(error)) from None
    except (RecursionError, MemoryError):
        module = None
    if module is None or depth(module) > MAX_DEPTH:
        raise Unreadable(None, "the code is nested too deeply")
    return module


def depth(value):
    """Returns how many levels of lists, records and cases a result has."""
    levels, layer = 0, [value]
    while layer:
        levels += 1
        layer = [part for whole in layer for part in parts_of(whole)]
    return levels


def parts_of(value):
    if isinstance(value, list | tuple):
        return value
    return [getattr(value, name) for name in getattr(value, "__match_args__", ())]
