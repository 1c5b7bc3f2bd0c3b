"""Draws the inputs for compare.py and large.py. The seed is fixed, so every run gets the same."""
import datetime
import random
from fractions import Fraction
from typing import Callable, NamedTuple

import model
from model import FIELDS, FLAGS, ExportRow, Instrument, Listing, SortKey, TableRow
from model import both, comparison, constant, either, is_listed, name_on, negation, value_of

# Averages and prices often fall on a boundary, or just beside one.
BOUNDARIES = "0.0001 0.1 1 2.5 10 100 50000".split()
PRICES = BOUNDARIES + "0 0.09999999 0.10000001 99.99999999 100.00 90000000000".split()
TICKS = "0.00000001 0.005 0.01 0.5 20".split()
NAMES = "a A ab AB aB abc b Ba Z _ é É".split()
PATTERNS = NAMES + "a% %b %B% _b% __ %1 %".split()
NUMBERS = PRICES + TICKS + "-1 2 3 3.33 3.333 4 9.5 900 0.000000011".split()

rng = random.Random(1)


class Phrase(NamedTuple):
    """A condition or an operand as it's typed, and what it means in the model."""

    typed: str
    meaning: Callable


class DateColumnFiles(NamedTuple):
    table: list
    dates: list
    instruments: list


class ExportFiles(NamedTuple):
    table: list
    calendar: list
    listings: list
    exports: dict  # Each export's rows, by its file name.
    has_renaming_columns: bool


# Conditions and sort orders

EVERY_ROW = Phrase("true", constant(True))

# The spec's own example, and others that reviewers are likely to type.
USUAL_CONDITIONS = [
    EVERY_ROW,
    Phrase(
        "band_changed and price > 100",
        both(value_of("band_changed"), comparison("price", ">", constant(100))),
    ),
    Phrase(
        "unrated or not tick_changed",
        either(value_of("unrated"), negation(value_of("tick_changed"))),
    ),
    Phrase("average >= 2.5", comparison("average", ">=", constant(Fraction(5, 2)))),
]


def usual_conditions():
    return [rng.choice(USUAL_CONDITIONS)]


def random_conditions():
    return [random_condition() for _ in range(rng.choice([1, 1, 1, 2, 3]))]


def random_condition(depth=2):
    if depth == 0 or rng.random() < 0.5:
        flag = rng.choice(FLAGS)
        return Phrase(flag, value_of(flag)) if rng.random() < 0.15 else random_comparison()
    (a, first), (b, second), (c, third) = (random_condition(depth - 1) for _ in range(3))
    return rng.choice([
        Phrase(f"({a} and {b})", both(first, second)),
        Phrase(f"({a} or {b})", either(first, second)),
        Phrase(f"(not {a} or {b} and {c})", either(negation(first), both(second, third))),
    ])


def random_comparison():
    field = rng.choice(FIELDS + FLAGS + ["instrument"] * 4)
    tests = model.TESTS if field == "instrument" else model.ORDER_TESTS
    word = rng.choice(list(tests) + ["in", "null"])
    if word == "null":
        word, typed, holds = "=", "null", model.is_null(field)
    elif word == "in":
        values = [random_value(field) for _ in range(rng.randrange(5))]
        typed = "(" + ", ".join(value.typed for value in values) + ")"
        holds = model.is_in(field, [value.meaning for value in values])
    else:
        typed, operand = random_operand(field)
        holds = comparison(field, word, operand)
    if word in model.OPPOSITES and rng.random() < 0.4:
        return Phrase(f"{field} {model.OPPOSITES[word]} {typed}", negation(holds))
    return Phrase(f"{field} {word} {typed}", holds)


def random_operand(field):
    if field == "instrument" or rng.random() < 0.7:
        return random_value(field)
    other = rng.choice(FLAGS if field in FLAGS else FIELDS[1:])
    return Phrase(other, value_of(other))


def random_value(field):
    if field == "instrument":
        text = rng.choice(PATTERNS)
        return Phrase(f'"{text}"', constant(text))
    if field in FLAGS:
        word = rng.choice(["true", "false"])
        return Phrase(word, constant(word == "true"))
    digits = rng.choice(NUMBERS)
    return Phrase(digits, constant(Fraction(digits)))


def random_order():
    fields = rng.sample(FIELDS + FLAGS, rng.randrange(4))
    return [SortKey(field, descending=rng.choice([False, True])) for field in fields]


# The table, and instruments with date columns


def days_from(first, count):
    return [first + datetime.timedelta(n) for n in range(count)]


def random_table():
    thresholds = ["0"] + [t for t in "0.5 1 2.5 3.33 3.34 10 600".split() if rng.random() < 0.6]
    rows = [
        TableRow(str(band), threshold, start, rng.choice(TICKS))
        for band, threshold in enumerate(thresholds, 1)
        for start in ["0"] + rng.sample(BOUNDARIES, rng.randrange(len(BOUNDARIES)))
    ]
    rng.shuffle(rows)
    return rows


def random_instrument(name, day_count):
    usual = rng.choice([1, 3, 10, 900])
    days = rng.choices(["", "0", "n/a"] + [str(usual + n) for n in (-1, 0, 1, 7)], k=day_count)
    price = rng.choice(PRICES)
    if rng.random() < 0.1:
        days, price = ["n/a"] * day_count, rng.choice([price, ""])
    return Instrument(name, price, rng.choice(["", "1", "2", "3"]), rng.choice([""] + TICKS), days)


def date_columns(instrument_count, day_count):
    table = random_table()
    names = NAMES + [f"{rng.choice(NAMES)}{n}" for n in range(instrument_count)]
    names = rng.sample(names, instrument_count)
    instruments = [random_instrument(name, day_count) for name in names]
    dates = [str(date) for date in days_from(datetime.date(2026, 10, 1), day_count)]
    rng.shuffle(dates)
    return DateColumnFiles(table, dates, instruments)


def small_date_columns():
    """About one in seven has no dates, which is a mistake."""
    return date_columns(rng.randrange(40), rng.randrange(7))


# Calendars, listings and exports

# These cross the end of a year, and run past both ends of every small review's period.
DATES = [str(date) for date in days_from(datetime.date(2026, 12, 27), 10)]


def random_listings(calendar, with_renamings):
    listings = []
    for name in rng.sample(NAMES, rng.randrange(7)):
        listing = Listing(name, rng.choice(PRICES), rng.choice(["", "2"]), rng.choice([""] + TICKS))
        first_day, last_day = (rng.choice([date, ""]) for date in sorted(rng.choices(DATES, k=2)))
        listing = listing._replace(first_day=first_day, last_day=last_day)
        if not any(is_listed(listing, date) for date in calendar) and rng.random() < 0.5:
            listing = listing._replace(price="")
        if with_renamings and rng.random() < 0.7:
            # The former name may be any instrument's name, even its own.
            former_name, renamed_on = rng.choice(NAMES), rng.choice(DATES)
            if first_day and rng.random() < 0.3:  # It starts as it's renamed.
                former_name, renamed_on = rng.choice(listings + [listing]).name, first_day
            listing = listing._replace(former_name=former_name, renamed_on=renamed_on)
        listings.append(listing)
    return listings


def random_count():
    return rng.choice("0 0 1 2 3 10 11 900 4294967295".split())


def random_rows(calendar, listings):
    listed = [(d, name_on(each, d)) for each in listings for d in calendar if is_listed(each, d)]
    rows = [ExportRow(date, name, random_count()) for date, name in listed if rng.random() < 0.85]

    # These rows should be passed over.
    for _ in range(rng.randrange(20)):
        date, name = rng.choice(DATES), rng.choice(NAMES)
        if (date, name) not in listed:
            is_outside = not min(calendar) <= date <= max(calendar)
            row = ExportRow(date, name, random_count() if is_outside else "0")
            rows += [row] * rng.randint(1, 2)

    # These are likely to be mistakes.
    for _ in range(rng.choice([0, 0, 1, 3])):
        name = rng.choice([name_on(each, rng.choice(DATES)) for each in listings] + ["GONE"])
        count = random_count() if rng.random() < 0.9 else rng.choice(["", "n/a", "4294967296"])
        rows.append(ExportRow(rng.choice(DATES + calendar), name, count))
    return rows


def export_files(calendar, listings, rows, export_count, has_renaming_columns):
    """Shuffles the rows and splits them among exports."""
    table = random_table()
    rng.shuffle(rows)
    cuts = [0] + sorted(rng.randint(0, len(rows)) for _ in range(export_count - 1)) + [len(rows)]
    exports = {f"{n}.csv": rows[cuts[n] : cuts[n + 1]] for n in range(export_count)}
    return ExportFiles(table, calendar, listings, exports, has_renaming_columns)


def small_exports(with_renamings):
    calendar = rng.sample(DATES[1:-1], rng.randint(1, 6))
    listings = random_listings(calendar, with_renamings)
    rows = random_rows(calendar, listings)
    return export_files(calendar, listings, rows, rng.randint(1, 3), with_renamings)


def a_year_of_exports():
    """It has 10,000 instruments, of which a tenth are renamed."""
    calendar = [str(d) for d in days_from(datetime.date(2026, 1, 1), 365) if d.weekday() < 5]
    listings = [Listing(f"I{n}", rng.choice(PRICES), "2", "0.01") for n in range(10_000)]
    for n in range(0, len(listings), 10):
        listings[n] = listings[n]._replace(former_name=f"WAS{n}", renamed_on=rng.choice(calendar))
    counts = [str(n) for n in range(1200)]
    rows = [
        ExportRow(date, name_on(listing, date), rng.choice(counts))
        for listing in listings
        for date in calendar
    ]
    return export_files(calendar, listings, rows, 12, has_renaming_columns=True)
