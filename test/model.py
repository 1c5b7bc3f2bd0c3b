"""A plain model of the review, in exact fractions. compare.py checks the program against it."""
import operator
import re
from fractions import Fraction

FIELDS = "instrument price days average old_band new_band old_tick new_tick".split()
FLAGS = "band_changed tick_changed unrated".split()


def fold(text):
    """Lowers the case of ASCII letters only."""
    return text.encode().lower().decode()


def is_like(text, pattern):
    parts = [{"%": ".*", "_": "."}.get(char, re.escape(char)) for char in fold(pattern)]
    return re.fullmatch("".join(parts), fold(text)) is not None


ORDER_TESTS = {
    "=": operator.eq,
    "<": operator.lt,
    "<=": operator.le,
    ">": operator.gt,
    ">=": operator.ge,
}
TEXT_TESTS = {
    "contains": lambda text, part: fold(part) in fold(text),
    "starts_with": lambda text, start: fold(text).startswith(fold(start)),
    "like": is_like,
}


def number(text):
    return None if text in ("", "-", "unrated") else Fraction(text)


def review(instrument, table):
    name, price, old_band, old_tick, *cells = instrument
    price = number(price)
    trades = [int(cell or 0) for cell in cells if cell != "n/a"]
    shown_average = band = tick = None
    if trades:
        average = Fraction(sum(trades), len(trades))
        shown_average = Fraction(average * 100 // 1, 100)
        band = max(b for b, threshold, _, _ in table if threshold <= average)
        _, tick = max((start, t) for b, _, start, t in table if b == band and start <= price)
    values = [name, price, len(trades), shown_average, number(old_band), band, number(old_tick), tick]
    flags = [band != number(old_band), tick != number(old_tick), not trades]
    return dict(zip(FIELDS + FLAGS, values + flags))


def compare(a, b, order):
    for field, sign in order:
        if a[field] != b[field]:
            if a[field] is None or b[field] is None:
                return 1 if a[field] is None else -1
            return sign if a[field] > b[field] else -sign
    return 0


def quiet_day_warnings(dates, instruments):
    """A warning is modelled as the dates and counts that its line gives, in order."""
    quiet = []
    for at, date in enumerate(dates, 4):
        cells = [each[at] for each in instruments if each[at] != "n/a"]
        if cells and sum(int(cell or 0) for cell in cells) == 0:
            quiet.append(date)
    return [sorted(quiet)] if quiet else []


class Mistake(Exception):
    """Its arguments are the start of the message, and then other things that it has to say."""


def is_listed(listing, date):
    first, last = listing[4:6]
    return (first == "" or first <= date) and (last == "" or date <= last)


def name_on(listing, date):
    """A listing may end with a former name and the date of its renaming."""
    return listing[6] if len(listing) > 6 and date < listing[7] else listing[0]


def why_stray(name, date, users, is_trading_day):
    """Returns what the message has to say. `users` are the listings with that name, now or before."""
    if not users:
        return "among the instruments"
    listed = [each for each in users if is_trading_day and is_listed(each, date)]
    named = [each for each in users if name_on(each, date) == name]
    owners = [each[0] for each in listed if each in named]
    if owners:
        return f"both {owners[0]} and {owners[1]} "
    if listed or not named:
        renamed_on = (listed or users)[0][7]
        return f"until {renamed_on}" if date < renamed_on else f"renamed on {renamed_on}"
    return "wasn't listed" if is_trading_day else "in the calendar"


def refuse_one_listed_as_two(calendar, listings):
    for line, listing in enumerate(listings, 2):
        name, first_day = listing[0], listing[4]
        former, renamed_on = listing[6:] or ("", "")
        if former in ("", name) or first_day == "" or first_day < renamed_on:
            continue
        for other_line, other in enumerate(listings, 2):
            days = [date for date in calendar if date < renamed_on and is_listed(other, date)]
            if other is not listing and any(name_on(other, date) == former for date in days):
                start = f"listings.csv: line {line}: {name} "
                raise Mistake(start, f"line {other_line} is listed as {former} ")


def pivot(calendar, listings, exports):
    """Returns the instruments with a cell for each date. `exports` maps file names to rows."""
    refuse_one_listed_as_two(calendar, listings)
    by_name = {}
    for listing in listings:
        for name in {listing[0], *listing[6:7]}:
            by_name.setdefault(name, []).append(listing)
    start, end, trading_days = min(calendar), max(calendar), set(calendar)
    trades, places = {}, {}
    for file, rows in exports.items():
        for line, (date, name, count) in enumerate(rows, 2):
            if not count.isdigit() or int(count) >= 2**32:
                raise Mistake(f"{file}: line {line}, column trades: ")
            if date < start or date > end:
                continue
            users = by_name.get(name, [])
            owners = [each for each in users if name_on(each, date) == name and is_listed(each, date)]
            if date not in trading_days or len(owners) != 1:
                if int(count) == 0:
                    continue
                reason = why_stray(name, date, users, date in trading_days)
                raise Mistake(f"{file}: line {line}: {name} ", date, reason)
            slot = owners[0][0], date
            if slot in places:
                earlier = "line {1} of {0}".format(*places[slot])
                raise Mistake(f"{file}: line {line}: {name} ", date, earlier)
            trades[slot], places[slot] = count, (file, line)

    for date in sorted(trading_days - {date for _, date in trades}):
        if any(is_listed(listing, date) for listing in listings):
            raise Mistake(f"days.csv: line {calendar.index(date) + 2}: no export", date)
    return [
        listing[:4]
        + [trades.get((listing[0], d), "") if is_listed(listing, d) else "n/a" for d in calendar]
        for listing in listings
    ]


def lost_trade_warnings(calendar, rows, instruments):
    """Every trade has to be in the instruments' cells, or in a row that the warning covers."""
    period = [min(calendar), max(calendar)]
    lost = [row for row in rows if not period[0] <= row[0] <= period[1] and int(row[2]) > 0]
    counted = sum(int(cell) for each in instruments for cell in each[4:] if cell.isdigit())
    assert counted + sum(int(row[2]) for row in lost) == sum(int(row[2]) for row in rows)
    if not lost:
        return []
    dates = [date for date, _, _ in lost]
    return [["1 row" if len(lost) == 1 else f"{len(lost)} rows", min(dates), max(dates), *period]]
