# No package is needed. This line ships the passes of src/syntax.py with the program.
# files: src/translation
