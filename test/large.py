#!/usr/bin/env python3
"""Compares $PROGRAM with model.py on a large venue's quarter, and on a year of its exports."""
import sys

sys.dont_write_bytecode = True  # Importing the model mustn't leave files in test/.
import draw
from compare import check_date_columns, check_exports
from model import SortKey

order = [SortKey("new_band"), SortKey("price", descending=True)]
check_date_columns(draw.date_columns(50_000, 92), [draw.EVERY_ROW], order)
assert check_exports(draw.a_year_of_exports())
