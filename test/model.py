"""A plain model of the review, in exact fractions. compare.py checks the program against it.

Its sections follow README.md's. It reads no file, draws nothing at random and runs no program.
"""
import functools
import operator
import re
from fractions import Fraction
from typing import NamedTuple

# The files
#
# Each record is a row of a file. Its cells are kept as text, so an empty one is "", and dates
# compare as text does.


class TableRow(NamedTuple):
    band: str
    min_trades: str
    min_price: str
    tick: str


class Instrument(NamedTuple):
    """A row of the instruments with date columns. `days` has its cell for each date."""

    name: str
    price: str
    old_band: str
    old_tick: str
    days: list


class Listing(NamedTuple):
    """A row of the instruments that go with a calendar."""

    name: str
    price: str
    old_band: str
    old_tick: str
    first_day: str = ""
    last_day: str = ""
    former_name: str = ""
    renamed_on: str = ""


class ExportRow(NamedTuple):
    date: str
    name: str
    trades: str


class Mistake(Exception):
    """Its arguments are the start of the message, and then other things that it has to say."""


def with_lines(rows):
    """Pairs each row with its line in the file, whose first line has the headings."""
    return enumerate(rows, 2)


def number(cell):
    return Fraction(cell) if cell else None


def trades_in(cells):
    """An empty cell counts as zero, and an n/a isn't counted."""
    return [int(cell or 0) for cell in cells if cell != "n/a"]


def refuse_no_dates(dates):
    if not dates:
        raise Mistake("instruments.csv: ", "date columns", "--calendar")


# Bands and ticks

FIELDS = "instrument price days average old_band new_band old_tick new_tick".split()
FLAGS = "band_changed tick_changed unrated".split()


def review(instrument, table):
    """Returns the instrument's row of the report. `table` has numbers in place of text."""
    price, trades = number(instrument.price), trades_in(instrument.days)
    old_band, old_tick = number(instrument.old_band), number(instrument.old_tick)
    shown_average = band = tick = None
    if trades:
        average = Fraction(sum(trades), len(trades))
        shown_average = Fraction(average * 100 // 1, 100)
        band = max(row.band for row in table if row.min_trades <= average)
        started = [row for row in table if row.band == band and row.min_price <= price]
        tick = max(started, key=lambda row: row.min_price).tick
    return {
        "instrument": instrument.name,
        "price": price,
        "days": len(trades),
        "average": shown_average,
        "old_band": old_band,
        "new_band": band,
        "old_tick": old_tick,
        "new_tick": tick,
        "band_changed": band != old_band,
        "tick_changed": tick != old_tick,
        "unrated": not trades,
    }


def report(instruments, table, conditions=(), order=()):
    """Returns the rows that meet all of the conditions, in order."""
    exact_table = [TableRow(*map(Fraction, row)) for row in table]
    rows = (review(instrument, exact_table) for instrument in instruments)
    picked = (row for row in rows if all(holds(row) for holds in conditions))
    return sorted(picked, key=functools.cmp_to_key(lambda a, b: compare_rows(a, b, order)))


# Reviewing from exports


def is_listed(listing, date):
    return (listing.first_day or date) <= date <= (listing.last_day or date)


def name_on(listing, date):
    return listing.former_name if listing.renamed_on and date < listing.renamed_on else listing.name


def is_listed_as(listing, name, date):
    return is_listed(listing, date) and name_on(listing, date) == name


def pivot(calendar, listings, exports):
    """Returns the same instruments with date columns, or raises the first mistake in the files.

    `exports` maps each export's file name to its rows. Date columns have only an instrument's
    present name, so a renaming can't change the report.
    """
    refuse_one_listed_as_two(calendar, listings)
    trades = count_rows(calendar, listings, exports)
    refuse_missing_day(calendar, listings, {date for _, date in trades})
    instruments = []
    for each in listings:
        days = [trades.get((each.name, d), "") if is_listed(each, d) else "n/a" for d in calendar]
        instruments.append(Instrument(each.name, each.price, each.old_band, each.old_tick, days))
    return instruments


def refuse_one_listed_as_two(calendar, listings):
    for line, listing in with_lines(listings):
        former, renamed_on = listing.former_name, listing.renamed_on
        if former in ("", listing.name) or not listing.first_day or listing.first_day < renamed_on:
            continue
        days_before = [date for date in calendar if date < renamed_on]
        for other_line, other in with_lines(listings):
            if other is not listing and any(is_listed_as(other, former, d) for d in days_before):
                start = f"listings.csv: line {line}: {listing.name} "
                raise Mistake(start, f"line {other_line} is listed as {former} ")


def count_rows(calendar, listings, exports):
    """Applies rules 1 to 3. Returns the trades for each present name and date that has a row."""
    users_of = {}
    for listing in listings:
        for name in {listing.name, listing.former_name} - {""}:
            users_of.setdefault(name, []).append(listing)
    start, end, trading_days = min(calendar), max(calendar), set(calendar)
    trades, places = {}, {}
    for file, rows in exports.items():
        for line, (date, name, count) in with_lines(rows):
            if not count.isdigit() or int(count) >= 2**32:
                raise Mistake(f"{file}: line {line}, column trades: ")

            # Rule 1: a row outside the period is passed over.
            if date < start or date > end:
                continue

            # Rule 2: a stray row is passed over if it has no trades, and is otherwise a mistake.
            users = users_of.get(name, [])
            owners = [each for each in users if is_listed_as(each, name, date)]
            if date not in trading_days or len(owners) != 1:
                if int(count) == 0:
                    continue
                reason = why_stray(name, date, users, date in trading_days)
                raise Mistake(f"{file}: line {line}: {name} ", date, reason)

            # Rule 3: an instrument can't have two rows for a date.
            slot = owners[0].name, date
            if slot in places:
                earlier_file, earlier_line = places[slot]
                earlier = f"line {earlier_line} of {earlier_file}"
                raise Mistake(f"{file}: line {line}: {name} ", date, earlier)
            trades[slot], places[slot] = count, (file, line)
    return trades


def why_stray(name, date, users, is_trading_day):
    """Returns what the message has to say. `users` have that name, or had it before."""
    if not users:
        return "among the instruments"
    listed = [each for each in users if is_trading_day and is_listed(each, date)]
    named = [each for each in users if name_on(each, date) == name]
    owners = [each.name for each in listed if each in named]
    if owners:
        return f"both {owners[0]} and {owners[1]} "
    if listed or not named:
        renamed_on = (listed or users)[0].renamed_on
        return f"until {renamed_on}" if date < renamed_on else f"renamed on {renamed_on}"
    return "wasn't listed" if is_trading_day else "in the calendar"


def refuse_missing_day(calendar, listings, dates_with_rows):
    """Rule 4: each day on which some instrument was listed needs a row."""
    line_of = {date: line for line, date in with_lines(calendar)}
    for date in sorted(set(calendar) - dates_with_rows):
        if any(is_listed(listing, date) for listing in listings):
            raise Mistake(f"days.csv: line {line_of[date]}: no export", date)


# Warnings
#
# Each function returns a list of no warning or one. A warning is modelled as the dates and counts
# that its line gives, in order.


def quiet_day_warnings(dates, instruments):
    quiet = []
    for at, date in enumerate(dates):
        trades = trades_in(instrument.days[at] for instrument in instruments)
        if trades and sum(trades) == 0:
            quiet.append(date)
    return [sorted(quiet)] if quiet else []


def outside_trade_warnings(calendar, exports, instruments):
    start, end = min(calendar), max(calendar)
    rows = [row for part in exports.values() for row in part]
    outside = [row for row in rows if not start <= row.date <= end and int(row.trades) > 0]

    # Every trade has to be in the instruments' days, or in a row that the warning covers.
    counted = sum(sum(trades_in(instrument.days)) for instrument in instruments)
    assert counted + sum(int(row.trades) for row in outside) == sum(int(row.trades) for row in rows)

    if not outside:
        return []
    dates = [row.date for row in outside]
    count = "1 row" if len(outside) == 1 else f"{len(outside)} rows"
    return [[count, min(dates), max(dates), start, end]]


# Picking and sorting rows
#
# A condition is a function that says whether a row of the report meets it, and an operand is one
# that gives a value for a row. A missing value is None.


def fold(text):
    """Lowers the case of ASCII letters only."""
    return text.encode().lower().decode()


def is_like(text, pattern):
    parts = [{"%": ".*", "_": "."}.get(char, re.escape(char)) for char in fold(pattern)]
    return re.fullmatch("".join(parts), fold(text)) is not None


ORDER_TESTS = {
    "=": operator.eq,
    "<": operator.lt,
    "<=": operator.le,
    ">": operator.gt,
    ">=": operator.ge,
}
TEXT_TESTS = {
    "contains": lambda text, part: fold(part) in fold(text),
    "starts_with": lambda text, start: fold(text).startswith(fold(start)),
    "like": is_like,
}
TESTS = {**ORDER_TESTS, **TEXT_TESTS}

# Each of these is the negation of its test, so it's true of a missing value.
OPPOSITES = {"=": "!=", "in": "not in", **{word: "not " + word for word in TEXT_TESTS}}


def constant(value):
    return lambda row: value


def value_of(field):
    """For a flag, this is also a condition."""
    return lambda row: row[field]


def comparison(field, word, operand):
    """A missing value is never equal to, above or below anything."""
    test = TESTS[word]
    return lambda row: None not in (row[field], operand(row)) and test(row[field], operand(row))


def is_null(field):
    return lambda row: row[field] is None


def is_in(field, operands):
    return lambda row: any(row[field] == operand(row) for operand in operands)


def negation(condition):
    return lambda row: not condition(row)


def both(first, second):
    return lambda row: first(row) and second(row)


def either(first, second):
    return lambda row: first(row) or second(row)


class SortKey(NamedTuple):
    field: str
    descending: bool = False


def compare_rows(a, b, order):
    """Missing values go last in either direction. Rows that tie give 0, and keep their order."""
    for field, descending in order:
        if a[field] != b[field]:
            if a[field] is None or b[field] is None:
                return 1 if a[field] is None else -1
            return 1 if (a[field] > b[field]) != descending else -1
    return 0
