#!/usr/bin/env python3
"""Compares $PROGRAM with Python on classes that have modes, interlocks and switches, and whose constants it's given."""
from random_modes import ModeWriter, main

main(ModeWriter, programs=240, also_counted=["clean scripts"])
