#!/usr/bin/env python3
"""Compares $PROGRAM with Python on plain classes and scripts, with branches, loops, handlers and helpers."""
from random_paths import Writer, main

main(Writer, programs=200)
