#!/usr/bin/env python3
"""Compares $PROGRAM's whole report with model.py's.

It tries many small random reviews, whose averages and prices often fall on a boundary, each with
random conditions and a random sort order. large.py tries the full-size ones.

Then it does the same for exports. The model pivots them into date columns, or finds their first
mistake, and the program has to give the same report from either form, or name that mistake.
Date columns have only an instrument's present name, so a renaming mustn't change the report.

Beside each report, standard error has to have just the warnings that the model expects.
"""
import datetime
import functools
import os
import re
import subprocess
import sys
from fractions import Fraction

sys.dont_write_bytecode = True  # Importing the model mustn't leave files in test/.
from draw import NAMES, PRICES, TICKS, rng
from draw import random_condition, random_count, random_instrument, random_table
from model import FIELDS, FLAGS, Mistake, compare, is_listed, name_on, number, pivot, review
from model import lost_trade_warnings, quiet_day_warnings


def write_csv(path, rows):
    with open(path, "w", encoding="utf-8") as file:
        file.writelines(",".join(row) + "\n" for row in rows)


def run(command):
    # Even the largest review has to take seconds.
    return subprocess.run(command, capture_output=True, encoding="utf-8", timeout=60)


def check_warnings(outcome, expected):
    lines = outcome.stderr.splitlines()
    given = [re.findall(r"\d{4}-\d\d-\d\d|\d+ rows?", line) for line in lines]
    assert (outcome.returncode, given) == (0, expected), (outcome.args, outcome.stderr, expected)
    assert all(line.startswith("tick-review: warning: ") for line in lines), lines


def check(instrument_count, day_count, conditions, order):
    """`order` lists the fields to sort by, each with 1, or -1 for descending."""
    table = random_table()
    names = NAMES + [f"{rng.choice(NAMES)}{n}" for n in range(instrument_count)]
    instruments = [random_instrument(name, day_count) for name in rng.sample(names, instrument_count)]
    dates = [str(datetime.date(2026, 10, 1) + datetime.timedelta(n)) for n in range(day_count)]
    rng.shuffle(dates)
    write_csv("table.csv", [["band", "min_trades", "min_price", "tick"]] + table)
    write_csv("in.csv", [["instrument", "price", "old_band", "old_tick"] + dates] + instruments)

    exact_table = [[Fraction(cell) for cell in row] for row in table]
    rows = (review(instrument, exact_table) for instrument in instruments)
    expected = sorted(
        (row for row in rows if all(holds(row) for _, holds in conditions)),
        key=functools.cmp_to_key(lambda a, b: compare(a, b, order)),
    )

    sort = ",".join(field if sign > 0 else "-" + field for field, sign in order)
    command = [os.environ["PROGRAM"], "in.csv", "table.csv", "--sort", sort]
    for typed, _ in conditions:
        command += ["--where", typed]
    outcome = run(command)
    if not dates:
        assert (outcome.returncode, outcome.stdout) == (1, ""), outcome
        assert "date columns" in outcome.stderr and "--calendar" in outcome.stderr, outcome
        return
    check_warnings(outcome, quiet_day_warnings(dates, instruments))
    check_report(outcome.stdout, expected, command)


def check_report(report, expected, command):
    heading, *lines = report.splitlines()
    assert heading.split() == FIELDS, heading
    assert len(lines) == len(expected), (command, len(lines), len(expected))
    for line, row in zip(lines, expected):
        name, *cells = line.split()
        shown = [name] + [number(cell) for cell in cells]
        assert shown == [row[field] for field in FIELDS], (command, line, row)
        assert ("unrated" in cells) == (row["days"] == 0), line


def check_exports(calendar, listings, rows, export_count):
    """Shuffles the rows and splits them among exports. Returns whether they gave a report."""
    table = random_table()
    rng.shuffle(rows)
    cuts = [0] + sorted(rng.randint(0, len(rows)) for _ in range(export_count - 1)) + [len(rows)]
    exports = {f"{n}.csv": rows[cuts[n] : cuts[n + 1]] for n in range(export_count)}
    headings = ["instrument", "price", "old_band", "old_tick"]
    write_csv("table.csv", [["band", "min_trades", "min_price", "tick"]] + table)
    write_csv("days.csv", [["date"]] + [[date] for date in calendar])
    optional = ["first_day", "last_day"]
    if any(len(listing) > 6 for listing in listings):
        optional += ["former_name", "renamed_on"]
    write_csv("listings.csv", [headings + optional] + listings)
    command = [os.environ["PROGRAM"], "listings.csv", "table.csv", "--calendar", "days.csv"]
    for file, part in exports.items():
        write_csv(file, [["date", "instrument", "trades"]] + part)
        command += ["--trades", file]

    outcome = run(command)
    try:
        instruments = pivot(calendar, listings, exports)
    except Mistake as mistake:
        start, *parts = mistake.args
        assert (outcome.returncode, outcome.stdout) == (1, ""), (outcome, mistake)
        assert outcome.stderr.startswith("tick-review: " + start), (outcome, mistake)
        assert all(part in outcome.stderr for part in parts), (outcome, mistake)
        return False

    quiet = quiet_day_warnings(calendar, instruments)
    check_warnings(outcome, quiet + lost_trade_warnings(calendar, rows, instruments))
    exact_table = [[Fraction(cell) for cell in row] for row in table]
    check_report(outcome.stdout, [review(each, exact_table) for each in instruments], command)
    write_csv("in.csv", [headings + calendar] + instruments)
    from_columns = run([command[0], "in.csv", "table.csv"])
    check_warnings(from_columns, quiet)
    assert outcome.stdout == from_columns.stdout, command
    return True


def check_small_exports(with_renamings):
    """The dates cross the end of a year, and run past both ends of the period."""
    dates = [str(datetime.date(2026, 12, 27) + datetime.timedelta(n)) for n in range(10)]
    calendar = rng.sample(dates[1:-1], rng.randint(1, 6))
    listings = []
    for name in rng.sample(NAMES, rng.randrange(7)):
        listing = [name, rng.choice(PRICES), rng.choice(["", "2"]), rng.choice([""] + TICKS)]
        listing += [rng.choice([date, ""]) for date in sorted(rng.choices(dates, k=2))]
        if not any(is_listed(listing, date) for date in calendar) and rng.random() < 0.5:
            listing[1] = ""
        if with_renamings:  # The former name may be any instrument's name, even its own.
            listing += [rng.choice(NAMES), rng.choice(dates)] if rng.random() < 0.7 else ["", ""]
            if listing[6] and listing[4] and rng.random() < 0.3:  # It starts as it's renamed.
                listing[6:] = [rng.choice(listings + [listing])[0], listing[4]]
        listings.append(listing)

    listed = [(d, name_on(each, d)) for each in listings for d in calendar if is_listed(each, d)]
    rows = [[date, name, random_count()] for date, name in listed if rng.random() < 0.85]
    for _ in range(rng.randrange(20)):
        date, name = rng.choice(dates), rng.choice(NAMES)
        if (date, name) not in listed:
            is_outside = not min(calendar) <= date <= max(calendar)
            rows += [[date, name, random_count() if is_outside else "0"]] * rng.randint(1, 2)
    for _ in range(rng.choice([0, 0, 1, 3])):
        name = rng.choice([name_on(each, rng.choice(dates)) for each in listings] + ["GONE"])
        count = random_count() if rng.random() < 0.9 else rng.choice(["", "n/a", "4294967296"])
        rows.append([rng.choice(dates + calendar), name, count])
    return check_exports(calendar, listings, rows, rng.randint(1, 3))


def check_a_year_of_exports():
    year = (datetime.date(2026, 1, 1) + datetime.timedelta(n) for n in range(365))
    calendar = [str(date) for date in year if date.weekday() < 5]
    listings = [[f"I{n}", rng.choice(PRICES), "2", "0.01", "", ""] for n in range(10_000)]
    for n, listing in enumerate(listings):
        listing += [f"WAS{n}", rng.choice(calendar)] if n % 10 == 0 else ["", ""]
    counts = [str(n) for n in range(1200)]
    rows = [(date, name_on(each, date), rng.choice(counts)) for each in listings for date in calendar]
    assert check_exports(calendar, listings, rows, 12)


# The spec's own example, and others that reviewers are likely to type.
USUAL_CONDITIONS = [
    ("true", lambda row: True),
    ("band_changed and price > 100", lambda row: row["band_changed"] and (row["price"] or 0) > 100),
    ("unrated or not tick_changed", lambda row: row["unrated"] or not row["tick_changed"]),
    ("average >= 2.5", lambda row: row["days"] > 0 and row["average"] >= Fraction(5, 2)),
]

if __name__ == "__main__":
    for attempt in range(1400):  # About 1,200 have date columns.
        fields = rng.sample(FIELDS + FLAGS, rng.randrange(4))
        order = [(field, rng.choice([1, -1])) for field in fields]
        if attempt < 300:
            conditions = [rng.choice(USUAL_CONDITIONS)]
        else:
            conditions = [random_condition() for _ in range(rng.choice([1, 1, 1, 2, 3]))]
        check(rng.randrange(40), rng.randrange(7), conditions, order)

    for with_renamings in (False, True):
        reports = sum(check_small_exports(with_renamings) for _ in range(1500))
        assert 500 < reports < 1000, f"{reports} reviews gave a report, so one kind is hardly tried"
