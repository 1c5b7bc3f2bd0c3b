#!/usr/bin/env python3
"""Writes numbers in many ways, in each column that has decimal places.

$PROGRAM has to accept just those that README.md allows, and give a true reason for each other one.
"""
import os
import random
import re
import subprocess
from fractions import Fraction

PLACES = {"price": 8, "old_tick": 8, "min_trades": 2, "min_price": 8, "tick": 8}
NUMBER = re.compile(r"[+-]?(\d+\.?\d*|\.\d+)([eE](?P<exponent>[+-]?\d+))?")

rng = random.Random(1)


def limit(column):
    digits = str(2**63 - 1)
    return digits[: -PLACES[column]] + "." + digits[-PLACES[column] :]


def true_reasons(cell, column):
    """Returns each thing that can truly be said against the cell."""
    places = f"must be a number with at most {PLACES[column]} decimal places"
    match = NUMBER.fullmatch(cell)
    if not match:
        return [places]
    value, exponent = Fraction(cell), match["exponent"]
    reasons = {
        places: value * 10 ** PLACES[column] % 1 != 0,
        f"is too large: the limit is {limit(column)}": value > Fraction(limit(column)),
        "can't be negative": value < 0,
        "must be above 0": value <= 0 and "tick" in column,
        "this exponent isn't accepted, so write the number in plain digits": exponent
        and not re.fullmatch(r"-\d{1,3}", exponent),
    }
    return [reason for reason, is_true in reasons.items() if is_true]


def check(cell, column):
    cells = {"price": "1", "old_tick": "1", "min_trades": "1", "min_price": "0", "tick": "1"}
    cells[column] = rng.choice(["{}", " {}\t", '"{}"']).format(cell)
    with open("in.csv", "w") as file:
        file.write("instrument,Price,old_band,old_tick,2026-10-01\n")
        file.write("A,{price},,{old_tick},1\n".format(**cells))
    with open("table.csv", "w") as file:
        file.write("band,min_trades,min_price,tick\n1,0,0,1\n")
        file.write("2,{min_trades},{min_price},{tick}\n".format(**cells))
    command = [os.environ["PROGRAM"], "in.csv", "table.csv"]
    outcome = subprocess.run(command, capture_output=True, encoding="utf-8", timeout=60)

    # A table whose cells are all accepted may still have a flaw, which names no column.
    _, _, reason = outcome.stderr.rstrip().partition(f"column {column}: ")
    assert reason in (true_reasons(cell, column) or [""]), (column, cell, outcome.stderr)
    assert outcome.returncode == (1 if outcome.stderr else 0), (column, cell, outcome)


for column in PLACES:
    largest = limit(column)
    whole = largest.partition(".")[0]
    edges = [largest, largest + "0", largest + "1", largest[:-1] + "8", whole, str(int(whole) + 1)]
    usual = "0 0.0 1 007 .5 5. 1.25 1.255 0.00000001 0.000000001 1.0000000000".split()
    digits = edges + usual + [whole + "00", "9" * 50]
    exponents = "E+02 e2 e0 E+11 e999 E-05 e-0 e-2 e-9 e-005 e-0005 e-999 e-1000".split()
    for cell in digits + "x . - e5 1e 1e+ 1e2e2 1e-2.5 1.2.3 0x10 inf n/a".split():
        check(cell, column)
    for _ in range(400):
        sign = rng.choice(["", "", "", "+", "-"])
        check(sign + rng.choice(digits) + rng.choice(exponents + [""] * 4), column)
