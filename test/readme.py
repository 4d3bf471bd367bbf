#!/usr/bin/env python3
"""Runs each example in README.md, and checks that $PROGRAM prints what's shown there."""
import os
import pathlib
import re
import subprocess
import textwrap

project = pathlib.Path(__file__).parent.parent
examples = re.findall(r"^    \$ tmp/prereq (.*)\n((?:\n*    .*\n)*)", (project / "README.md").read_text(), re.M)
assert {command.split()[0] for command, _ in examples} == {"check", "guide"}, "the examples weren't found"

for command, shown in examples:
    arguments = [os.environ["PROGRAM"], *command.split()]
    output = subprocess.run(arguments, cwd=project, capture_output=True, text=True).stdout
    start, is_cut_short, _ = textwrap.dedent(shown).partition("...\n")
    assert output.startswith(start) if is_cut_short else output == start, f"{command} prints:\n{output}"
