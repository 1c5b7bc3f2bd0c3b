#!/usr/bin/env python3
"""Compares $PROGRAM's whole report with a plain model of the spec, in exact fractions.

It tries many small random reviews, whose averages and prices often fall on a boundary, and then
a quarter for a large venue.
"""
import datetime
import os
import random
import subprocess
from fractions import Fraction

FIELDS = "instrument price days average old_band new_band old_tick new_tick".split()
BOUNDARIES = "0.0001 0.1 1 2.5 10 100 50000".split()
PRICES = BOUNDARIES + "0 0.09999999 0.10000001 99.99999999 100.00 90000000000".split()
TICKS = "0.00000001 0.005 0.01 0.5 20".split()

# Each condition as it's typed, and what it means.
CONDITIONS = {
    "true": lambda row: True,
    "band_changed and price > 100": lambda row: row["old_band"] != row["new_band"]
    and row["price"] is not None
    and row["price"] > 100,
    "unrated or not tick_changed": lambda row: row["days"] == 0
    or row["old_tick"] == row["new_tick"],
    "average >= 2.5": lambda row: row["days"] > 0 and row["average"] >= Fraction(5, 2),
}

rng = random.Random(1)


def random_table():
    """Returns rows of band, min_trades, min_price and tick, as text."""
    thresholds = ["0"] + [t for t in "0.5 1 2.5 3.33 3.34 10 600".split() if rng.random() < 0.6]
    rows = [
        (str(band), threshold, start, rng.choice(TICKS))
        for band, threshold in enumerate(thresholds, 1)
        for start in ["0"] + rng.sample(BOUNDARIES, rng.randrange(len(BOUNDARIES)))
    ]
    rng.shuffle(rows)
    return rows


def random_instrument(number, day_count):
    usual = rng.choice([1, 3, 10, 900])
    days = rng.choices(["", "0", "n/a"] + [str(usual + n) for n in (-1, 0, 1, 7)], k=day_count)
    price = rng.choice(PRICES)
    if rng.random() < 0.1:
        days, price = ["n/a"] * day_count, rng.choice([price, ""])
    return [f"X{number}", price, rng.choice(["", "1", "2", "3"]), rng.choice([""] + TICKS)] + days


def number(text):
    return None if text in ("", "-", "unrated") else Fraction(text)


def review(instrument, table):
    name, price, old_band, old_tick, *cells = instrument
    price = number(price)
    trades = [int(cell or 0) for cell in cells if cell != "n/a"]
    shown_average = band = tick = None
    if trades:
        average = Fraction(sum(trades), len(trades))
        shown_average = Fraction(average * 100 // 1, 100)
        band = max(b for b, threshold, _, _ in table if threshold <= average)
        _, tick = max((start, t) for b, _, start, t in table if b == band and start <= price)
    values = [name, price, len(trades), shown_average, number(old_band), band, number(old_tick), tick]
    return dict(zip(FIELDS, values))


def write_csv(path, rows):
    with open(path, "w") as file:
        file.writelines(",".join(row) + "\n" for row in rows)


def check(instrument_count, day_count, condition, order):
    """`order` lists the numeric fields to sort by, each with 1, or -1 for descending."""
    table = random_table()
    instruments = [random_instrument(n, day_count) for n in range(instrument_count)]
    dates = [str(datetime.date(2026, 10, 1) + datetime.timedelta(n)) for n in range(day_count)]
    write_csv("table.csv", [["band", "min_trades", "min_price", "tick"]] + table)
    write_csv("in.csv", [["instrument", "price", "old_band", "old_tick"] + dates] + instruments)

    exact_table = [[Fraction(cell) for cell in row] for row in table]
    rows = (review(instrument, exact_table) for instrument in instruments)
    expected = sorted(
        filter(CONDITIONS[condition], rows),
        key=lambda row: [(1, 0) if row[f] is None else (0, sign * row[f]) for f, sign in order],
    )

    sort = ",".join(field if sign > 0 else "-" + field for field, sign in order)
    command = [os.environ["PROGRAM"], "in.csv", "table.csv", "--where", condition, "--sort", sort]
    heading, *lines = subprocess.check_output(command, text=True).splitlines()
    assert heading.split() == FIELDS, heading
    assert len(lines) == len(expected), (command, len(lines), len(expected))
    for line, row in zip(lines, expected):
        name, *cells = line.split()
        assert [name] + [number(cell) for cell in cells] == list(row.values()), (command, line, row)
        assert ("unrated" in cells) == (row["days"] == 0), line


for _ in range(300):
    order = [(field, rng.choice([1, -1])) for field in rng.sample(FIELDS[1:], rng.randrange(4))]
    check(rng.randrange(40), rng.randrange(7), rng.choice(list(CONDITIONS)), order)

check(50_000, 92, "true", [("new_band", 1), ("price", -1)])
