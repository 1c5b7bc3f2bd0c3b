#!/usr/bin/env python3
"""Compares $PROGRAM with model.py on a large venue's quarter, and on a year of its exports."""
import sys

sys.dont_write_bytecode = True  # Importing the model mustn't leave files in test/.
import compare

compare.check(50_000, 92, compare.USUAL_CONDITIONS[:1], [("new_band", 1), ("price", -1)])
compare.check_a_year_of_exports()
