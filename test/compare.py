#!/usr/bin/env python3
"""Compares $PROGRAM's whole report, and its warnings, with model.py's.

It tries many small reviews from date columns, each with random conditions and a random sort order.
Then it tries many from exports. The model pivots those into date columns, or finds their first
mistake, and the program has to give the same report from either form, or name that mistake.
large.py tries the full-size ones.
"""
import os
import re
import subprocess
import sys
from fractions import Fraction

sys.dont_write_bytecode = True  # Importing the model mustn't leave files in test/.
import draw
import model

HEADINGS = ["instrument", "price", "old_band", "old_tick"]


def write_csv(path, headings, rows):
    with open(path, "w", encoding="utf-8") as file:
        file.writelines(",".join(row) + "\n" for row in [headings, *rows])


def run(instruments_file, table, options):
    write_csv("table.csv", model.TableRow._fields, table)
    command = [os.environ["PROGRAM"], instruments_file, "table.csv", *options]

    # Even the largest review has to take seconds.
    return subprocess.run(command, capture_output=True, encoding="utf-8", timeout=60)


def run_date_columns(table, dates, instruments, options=()):
    rows = ([i.name, i.price, i.old_band, i.old_tick, *i.days] for i in instruments)
    write_csv("instruments.csv", HEADINGS + dates, rows)
    return run("instruments.csv", table, options)


def run_exports(files):
    headings = HEADINGS + ["first_day", "last_day"]
    if files.has_renaming_columns:
        headings += ["former_name", "renamed_on"]
    write_csv("listings.csv", headings, (each[: len(headings)] for each in files.listings))
    write_csv("days.csv", ["date"], ([date] for date in files.calendar))
    options = ["--calendar", "days.csv"]
    for file, rows in files.exports.items():
        write_csv(file, ["date", "instrument", "trades"], rows)
        options += ["--trades", file]
    return run("listings.csv", files.table, options)


def expect_refusal(outcome, mistake):
    start, *parts = mistake.args
    assert (outcome.returncode, outcome.stdout) == (1, ""), (outcome, mistake)
    assert outcome.stderr.startswith("tick-review: " + start), (outcome, mistake)
    assert all(part in outcome.stderr for part in parts), (outcome, mistake)


def expect_warnings(outcome, expected):
    lines = outcome.stderr.splitlines()
    given = [re.findall(r"\d{4}-\d\d-\d\d|\d+ rows?", line) for line in lines]
    assert (outcome.returncode, given) == (0, expected), (outcome.args, outcome.stderr, expected)
    assert all(line.startswith("tick-review: warning: ") for line in lines), lines


def expect_report(outcome, expected):
    heading, *lines = outcome.stdout.splitlines()
    assert heading.split() == model.FIELDS, heading
    assert len(lines) == len(expected), (outcome.args, len(lines), len(expected))
    for line, row in zip(lines, expected):
        name, *cells = line.split()
        shown = [name] + [None if cell in ("-", "unrated") else Fraction(cell) for cell in cells]
        assert shown == [row[field] for field in model.FIELDS], (outcome.args, line, row)
        assert ("unrated" in cells) == (row["days"] == 0), line


def check_date_columns(files, conditions, order):
    fields = ["-" + key.field if key.descending else key.field for key in order]
    options = ["--sort", ",".join(fields)]
    for condition in conditions:
        options += ["--where", condition.typed]
    outcome = run_date_columns(files.table, files.dates, files.instruments, options)
    try:
        model.refuse_no_dates(files.dates)
    except model.Mistake as mistake:
        expect_refusal(outcome, mistake)
        return

    meanings = [condition.meaning for condition in conditions]
    expect_warnings(outcome, model.quiet_day_warnings(files.dates, files.instruments))
    expect_report(outcome, model.report(files.instruments, files.table, meanings, order))


def check_exports(files):
    """Returns whether the files gave a report."""
    outcome = run_exports(files)
    try:
        instruments = model.pivot(files.calendar, files.listings, files.exports)
    except model.Mistake as mistake:
        expect_refusal(outcome, mistake)
        return False

    quiet = model.quiet_day_warnings(files.calendar, instruments)
    outside = model.outside_trade_warnings(files.calendar, files.exports, instruments)
    expect_warnings(outcome, quiet + outside)
    expect_report(outcome, model.report(instruments, files.table))

    from_columns = run_date_columns(files.table, files.calendar, instruments)
    expect_warnings(from_columns, quiet)
    assert outcome.stdout == from_columns.stdout, outcome.args
    return True


if __name__ == "__main__":
    for attempt in range(1400):
        order = draw.random_order()
        conditions = draw.usual_conditions() if attempt < 300 else draw.random_conditions()
        check_date_columns(draw.small_date_columns(), conditions, order)

    for with_renamings in (False, True):
        reports = sum(check_exports(draw.small_exports(with_renamings)) for _ in range(1500))
        assert 500 < reports < 1000, f"{reports} reviews gave a report, so one kind is hardly tried"
