"""The passes by which syntax.py translates Python's ast."""
