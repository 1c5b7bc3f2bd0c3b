#!/usr/bin/env python3
"""Compares $PROGRAM's whole report with a plain model of the spec, in exact fractions.

It tries many small random reviews, whose averages and prices often fall on a boundary, each with
random conditions and a random sort order. large.py tries the full-size ones.

Then it does the same for exports. The model pivots them into date columns, or finds their first
mistake, and the program has to give the same report from either form, or name that mistake.
Date columns have only an instrument's present name, so a renaming mustn't change the report.

Beside each report, standard error has to have just the warnings that the model expects.
"""
import datetime
import functools
import operator
import os
import random
import re
import subprocess
from fractions import Fraction

FIELDS = "instrument price days average old_band new_band old_tick new_tick".split()
FLAGS = "band_changed tick_changed unrated".split()
BOUNDARIES = "0.0001 0.1 1 2.5 10 100 50000".split()
PRICES = BOUNDARIES + "0 0.09999999 0.10000001 99.99999999 100.00 90000000000".split()
TICKS = "0.00000001 0.005 0.01 0.5 20".split()
NAMES = "a A ab AB aB abc b Ba Z _ é É".split()
PATTERNS = NAMES + "a% %b %B% _b% __ %1 %".split()
NUMBERS = PRICES + TICKS + "-1 2 3 3.33 3.333 4 9.5 900 0.000000011".split()

rng = random.Random(1)


def fold(text):
    """Lowers the case of ASCII letters only."""
    return text.encode().lower().decode()


def is_like(text, pattern):
    parts = [{"%": ".*", "_": "."}.get(char, re.escape(char)) for char in fold(pattern)]
    return re.fullmatch("".join(parts), fold(text)) is not None


ORDER_TESTS = {
    "=": operator.eq,
    "<": operator.lt,
    "<=": operator.le,
    ">": operator.gt,
    ">=": operator.ge,
}
TEXT_TESTS = {
    "contains": lambda text, part: fold(part) in fold(text),
    "starts_with": lambda text, start: fold(text).startswith(fold(start)),
    "like": is_like,
}


# Each of the next four functions returns something as it's typed, and what it means for a row.
def random_value(field):
    if field == "instrument":
        text = rng.choice(PATTERNS)
        return f'"{text}"', lambda row: text
    if field in FLAGS:
        word = rng.choice(["true", "false"])
        return word, lambda row: word == "true"
    digits = rng.choice(NUMBERS)
    return digits, lambda row: Fraction(digits)


def random_operand(field):
    if field == "instrument" or rng.random() < 0.7:
        return random_value(field)
    other = rng.choice(FLAGS if field in FLAGS else FIELDS[1:])
    return other, lambda row: row[other]


def random_comparison():
    field = rng.choice(FIELDS + FLAGS + ["instrument"] * 4)
    tests = {**ORDER_TESTS, **TEXT_TESTS} if field == "instrument" else ORDER_TESTS
    word = rng.choice(list(tests) + ["in", "null"])
    opposites = {"=": "!=", "in": "not in", **{name: "not " + name for name in TEXT_TESTS}}
    if word == "null":
        word, typed, holds = "=", "null", lambda row: row[field] is None
    elif word == "in":
        values = [random_value(field) for _ in range(rng.randrange(5))]
        typed = "(" + ", ".join(text for text, _ in values) + ")"
        holds = lambda row: any(row[field] == value(row) for _, value in values)
    else:
        typed, value = random_operand(field)
        holds = lambda row: None not in (row[field], value(row)) and tests[word](
            row[field], value(row)
        )
    if word in opposites and rng.random() < 0.4:
        return f"{field} {opposites[word]} {typed}", lambda row: not holds(row)
    return f"{field} {word} {typed}", holds


def random_condition(depth=2):
    if depth == 0 or rng.random() < 0.5:
        flag = rng.choice(FLAGS)
        return (flag, lambda row: row[flag]) if rng.random() < 0.15 else random_comparison()
    (a, first), (b, second), (c, third) = (random_condition(depth - 1) for _ in range(3))
    return rng.choice([
        (f"({a} and {b})", lambda row: first(row) and second(row)),
        (f"({a} or {b})", lambda row: first(row) or second(row)),
        (f"(not {a} or {b} and {c})", lambda row: not first(row) or second(row) and third(row)),
    ])


def random_table():
    """Returns rows of band, min_trades, min_price and tick, as text."""
    thresholds = ["0"] + [t for t in "0.5 1 2.5 3.33 3.34 10 600".split() if rng.random() < 0.6]
    rows = [
        (str(band), threshold, start, rng.choice(TICKS))
        for band, threshold in enumerate(thresholds, 1)
        for start in ["0"] + rng.sample(BOUNDARIES, rng.randrange(len(BOUNDARIES)))
    ]
    rng.shuffle(rows)
    return rows


def random_instrument(name, day_count):
    usual = rng.choice([1, 3, 10, 900])
    days = rng.choices(["", "0", "n/a"] + [str(usual + n) for n in (-1, 0, 1, 7)], k=day_count)
    price = rng.choice(PRICES)
    if rng.random() < 0.1:
        days, price = ["n/a"] * day_count, rng.choice([price, ""])
    return [name, price, rng.choice(["", "1", "2", "3"]), rng.choice([""] + TICKS)] + days


def number(text):
    return None if text in ("", "-", "unrated") else Fraction(text)


def review(instrument, table):
    name, price, old_band, old_tick, *cells = instrument
    price = number(price)
    trades = [int(cell or 0) for cell in cells if cell != "n/a"]
    shown_average = band = tick = None
    if trades:
        average = Fraction(sum(trades), len(trades))
        shown_average = Fraction(average * 100 // 1, 100)
        band = max(b for b, threshold, _, _ in table if threshold <= average)
        _, tick = max((start, t) for b, _, start, t in table if b == band and start <= price)
    values = [name, price, len(trades), shown_average, number(old_band), band, number(old_tick), tick]
    flags = [band != number(old_band), tick != number(old_tick), not trades]
    return dict(zip(FIELDS + FLAGS, values + flags))


def compare(a, b, order):
    for field, sign in order:
        if a[field] != b[field]:
            if a[field] is None or b[field] is None:
                return 1 if a[field] is None else -1
            return sign if a[field] > b[field] else -sign
    return 0


def write_csv(path, rows):
    with open(path, "w", encoding="utf-8") as file:
        file.writelines(",".join(row) + "\n" for row in rows)


def quiet_day_warnings(dates, instruments):
    """A warning is modelled as the dates and counts that its line gives, in order."""
    quiet = []
    for at, date in enumerate(dates, 4):
        cells = [each[at] for each in instruments if each[at] != "n/a"]
        if cells and sum(int(cell or 0) for cell in cells) == 0:
            quiet.append(date)
    return [sorted(quiet)] if quiet else []


def run(command):
    # Even the largest review has to take seconds.
    return subprocess.run(command, capture_output=True, encoding="utf-8", timeout=60)


def check_warnings(outcome, expected):
    lines = outcome.stderr.splitlines()
    given = [re.findall(r"\d{4}-\d\d-\d\d|\d+ rows?", line) for line in lines]
    assert (outcome.returncode, given) == (0, expected), (outcome.args, outcome.stderr, expected)
    assert all(line.startswith("tick-review: warning: ") for line in lines), lines


def check(instrument_count, day_count, conditions, order):
    """`order` lists the fields to sort by, each with 1, or -1 for descending."""
    table = random_table()
    names = NAMES + [f"{rng.choice(NAMES)}{n}" for n in range(instrument_count)]
    instruments = [random_instrument(name, day_count) for name in rng.sample(names, instrument_count)]
    dates = [str(datetime.date(2026, 10, 1) + datetime.timedelta(n)) for n in range(day_count)]
    rng.shuffle(dates)
    write_csv("table.csv", [["band", "min_trades", "min_price", "tick"]] + table)
    write_csv("in.csv", [["instrument", "price", "old_band", "old_tick"] + dates] + instruments)

    exact_table = [[Fraction(cell) for cell in row] for row in table]
    rows = (review(instrument, exact_table) for instrument in instruments)
    expected = sorted(
        (row for row in rows if all(holds(row) for _, holds in conditions)),
        key=functools.cmp_to_key(lambda a, b: compare(a, b, order)),
    )

    sort = ",".join(field if sign > 0 else "-" + field for field, sign in order)
    command = [os.environ["PROGRAM"], "in.csv", "table.csv", "--sort", sort]
    for typed, _ in conditions:
        command += ["--where", typed]
    outcome = run(command)
    if not dates:
        assert (outcome.returncode, outcome.stdout) == (1, ""), outcome
        assert "date columns" in outcome.stderr and "--calendar" in outcome.stderr, outcome
        return
    check_warnings(outcome, quiet_day_warnings(dates, instruments))
    check_report(outcome.stdout, expected, command)


def check_report(report, expected, command):
    heading, *lines = report.splitlines()
    assert heading.split() == FIELDS, heading
    assert len(lines) == len(expected), (command, len(lines), len(expected))
    for line, row in zip(lines, expected):
        name, *cells = line.split()
        shown = [name] + [number(cell) for cell in cells]
        assert shown == [row[field] for field in FIELDS], (command, line, row)
        assert ("unrated" in cells) == (row["days"] == 0), line


class Mistake(Exception):
    """Its arguments are the start of the message, and then other things that it has to say."""


def is_listed(listing, date):
    first, last = listing[4:6]
    return (first == "" or first <= date) and (last == "" or date <= last)


def name_on(listing, date):
    """A listing may end with a former name and the date of its renaming."""
    return listing[6] if len(listing) > 6 and date < listing[7] else listing[0]


def why_stray(name, date, users, is_trading_day):
    """Returns what the message has to say. `users` are the listings with that name, now or before."""
    if not users:
        return "among the instruments"
    listed = [each for each in users if is_trading_day and is_listed(each, date)]
    named = [each for each in users if name_on(each, date) == name]
    owners = [each[0] for each in listed if each in named]
    if owners:
        return f"both {owners[0]} and {owners[1]} "
    if listed or not named:
        renamed_on = (listed or users)[0][7]
        return f"until {renamed_on}" if date < renamed_on else f"renamed on {renamed_on}"
    return "wasn't listed" if is_trading_day else "in the calendar"


def refuse_one_listed_as_two(calendar, listings):
    for line, listing in enumerate(listings, 2):
        name, first_day = listing[0], listing[4]
        former, renamed_on = listing[6:] or ("", "")
        if former in ("", name) or first_day == "" or first_day < renamed_on:
            continue
        for other_line, other in enumerate(listings, 2):
            days = [date for date in calendar if date < renamed_on and is_listed(other, date)]
            if other is not listing and any(name_on(other, date) == former for date in days):
                start = f"listings.csv: line {line}: {name} "
                raise Mistake(start, f"line {other_line} is listed as {former} ")


def pivot(calendar, listings, exports):
    """Returns the instruments with a cell for each date. `exports` maps file names to rows."""
    refuse_one_listed_as_two(calendar, listings)
    by_name = {}
    for listing in listings:
        for name in {listing[0], *listing[6:7]}:
            by_name.setdefault(name, []).append(listing)
    start, end, trading_days = min(calendar), max(calendar), set(calendar)
    trades, places = {}, {}
    for file, rows in exports.items():
        for line, (date, name, count) in enumerate(rows, 2):
            if not count.isdigit() or int(count) >= 2**32:
                raise Mistake(f"{file}: line {line}, column trades: ")
            if date < start or date > end:
                continue
            users = by_name.get(name, [])
            owners = [each for each in users if name_on(each, date) == name and is_listed(each, date)]
            if date not in trading_days or len(owners) != 1:
                if int(count) == 0:
                    continue
                reason = why_stray(name, date, users, date in trading_days)
                raise Mistake(f"{file}: line {line}: {name} ", date, reason)
            slot = owners[0][0], date
            if slot in places:
                earlier = "line {1} of {0}".format(*places[slot])
                raise Mistake(f"{file}: line {line}: {name} ", date, earlier)
            trades[slot], places[slot] = count, (file, line)

    for date in sorted(trading_days - {date for _, date in trades}):
        if any(is_listed(listing, date) for listing in listings):
            raise Mistake(f"days.csv: line {calendar.index(date) + 2}: no export", date)
    return [
        listing[:4]
        + [trades.get((listing[0], d), "") if is_listed(listing, d) else "n/a" for d in calendar]
        for listing in listings
    ]


def lost_trade_warnings(calendar, rows, instruments):
    """Every trade has to be in the instruments' cells, or in a row that the warning covers."""
    period = [min(calendar), max(calendar)]
    lost = [row for row in rows if not period[0] <= row[0] <= period[1] and int(row[2]) > 0]
    counted = sum(int(cell) for each in instruments for cell in each[4:] if cell.isdigit())
    assert counted + sum(int(row[2]) for row in lost) == sum(int(row[2]) for row in rows)
    if not lost:
        return []
    dates = [date for date, _, _ in lost]
    return [["1 row" if len(lost) == 1 else f"{len(lost)} rows", min(dates), max(dates), *period]]


def check_exports(calendar, listings, rows, export_count):
    """Shuffles the rows and splits them among exports. Returns whether they gave a report."""
    table = random_table()
    rng.shuffle(rows)
    cuts = [0] + sorted(rng.randint(0, len(rows)) for _ in range(export_count - 1)) + [len(rows)]
    exports = {f"{n}.csv": rows[cuts[n] : cuts[n + 1]] for n in range(export_count)}
    headings = ["instrument", "price", "old_band", "old_tick"]
    write_csv("table.csv", [["band", "min_trades", "min_price", "tick"]] + table)
    write_csv("days.csv", [["date"]] + [[date] for date in calendar])
    optional = ["first_day", "last_day"]
    if any(len(listing) > 6 for listing in listings):
        optional += ["former_name", "renamed_on"]
    write_csv("listings.csv", [headings + optional] + listings)
    command = [os.environ["PROGRAM"], "listings.csv", "table.csv", "--calendar", "days.csv"]
    for file, part in exports.items():
        write_csv(file, [["date", "instrument", "trades"]] + part)
        command += ["--trades", file]

    outcome = run(command)
    try:
        instruments = pivot(calendar, listings, exports)
    except Mistake as mistake:
        start, *parts = mistake.args
        assert (outcome.returncode, outcome.stdout) == (1, ""), (outcome, mistake)
        assert outcome.stderr.startswith("tick-review: " + start), (outcome, mistake)
        assert all(part in outcome.stderr for part in parts), (outcome, mistake)
        return False

    quiet = quiet_day_warnings(calendar, instruments)
    check_warnings(outcome, quiet + lost_trade_warnings(calendar, rows, instruments))
    exact_table = [[Fraction(cell) for cell in row] for row in table]
    check_report(outcome.stdout, [review(each, exact_table) for each in instruments], command)
    write_csv("in.csv", [headings + calendar] + instruments)
    from_columns = run([command[0], "in.csv", "table.csv"])
    check_warnings(from_columns, quiet)
    assert outcome.stdout == from_columns.stdout, command
    return True


def random_count():
    return rng.choice("0 0 1 2 3 10 11 900 4294967295".split())


def check_small_exports(with_renamings):
    """The dates cross the end of a year, and run past both ends of the period."""
    dates = [str(datetime.date(2026, 12, 27) + datetime.timedelta(n)) for n in range(10)]
    calendar = rng.sample(dates[1:-1], rng.randint(1, 6))
    listings = []
    for name in rng.sample(NAMES, rng.randrange(7)):
        listing = [name, rng.choice(PRICES), rng.choice(["", "2"]), rng.choice([""] + TICKS)]
        listing += [rng.choice([date, ""]) for date in sorted(rng.choices(dates, k=2))]
        if not any(is_listed(listing, date) for date in calendar) and rng.random() < 0.5:
            listing[1] = ""
        if with_renamings:  # The former name may be any instrument's name, even its own.
            listing += [rng.choice(NAMES), rng.choice(dates)] if rng.random() < 0.7 else ["", ""]
            if listing[6] and listing[4] and rng.random() < 0.3:  # It starts as it's renamed.
                listing[6:] = [rng.choice(listings + [listing])[0], listing[4]]
        listings.append(listing)

    listed = [(d, name_on(each, d)) for each in listings for d in calendar if is_listed(each, d)]
    rows = [[date, name, random_count()] for date, name in listed if rng.random() < 0.85]
    for _ in range(rng.randrange(20)):
        date, name = rng.choice(dates), rng.choice(NAMES)
        if (date, name) not in listed:
            is_outside = not min(calendar) <= date <= max(calendar)
            rows += [[date, name, random_count() if is_outside else "0"]] * rng.randint(1, 2)
    for _ in range(rng.choice([0, 0, 1, 3])):
        name = rng.choice([name_on(each, rng.choice(dates)) for each in listings] + ["GONE"])
        count = random_count() if rng.random() < 0.9 else rng.choice(["", "n/a", "4294967296"])
        rows.append([rng.choice(dates + calendar), name, count])
    return check_exports(calendar, listings, rows, rng.randint(1, 3))


def check_a_year_of_exports():
    year = (datetime.date(2026, 1, 1) + datetime.timedelta(n) for n in range(365))
    calendar = [str(date) for date in year if date.weekday() < 5]
    listings = [[f"I{n}", rng.choice(PRICES), "2", "0.01", "", ""] for n in range(10_000)]
    for n, listing in enumerate(listings):
        listing += [f"WAS{n}", rng.choice(calendar)] if n % 10 == 0 else ["", ""]
    counts = [str(n) for n in range(1200)]
    rows = [(date, name_on(each, date), rng.choice(counts)) for each in listings for date in calendar]
    assert check_exports(calendar, listings, rows, 12)


# The spec's own example, and others that reviewers are likely to type.
USUAL_CONDITIONS = [
    ("true", lambda row: True),
    ("band_changed and price > 100", lambda row: row["band_changed"] and (row["price"] or 0) > 100),
    ("unrated or not tick_changed", lambda row: row["unrated"] or not row["tick_changed"]),
    ("average >= 2.5", lambda row: row["days"] > 0 and row["average"] >= Fraction(5, 2)),
]

if __name__ == "__main__":
    for attempt in range(1400):  # About 1,200 have date columns.
        fields = rng.sample(FIELDS + FLAGS, rng.randrange(4))
        order = [(field, rng.choice([1, -1])) for field in fields]
        if attempt < 300:
            conditions = [rng.choice(USUAL_CONDITIONS)]
        else:
            conditions = [random_condition() for _ in range(rng.choice([1, 1, 1, 2, 3]))]
        check(rng.randrange(40), rng.randrange(7), conditions, order)

    for with_renamings in (False, True):
        reports = sum(check_small_exports(with_renamings) for _ in range(1500))
        assert 500 < reports < 1000, f"{reports} reviews gave a report, so one kind is hardly tried"
