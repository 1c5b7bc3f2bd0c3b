"""Draws random inputs for compare.py and large.py. The seed is fixed, so every run has the same."""
import random
from fractions import Fraction

from model import FIELDS, FLAGS, ORDER_TESTS, TEXT_TESTS

BOUNDARIES = "0.0001 0.1 1 2.5 10 100 50000".split()
PRICES = BOUNDARIES + "0 0.09999999 0.10000001 99.99999999 100.00 90000000000".split()
TICKS = "0.00000001 0.005 0.01 0.5 20".split()
NAMES = "a A ab AB aB abc b Ba Z _ é É".split()
PATTERNS = NAMES + "a% %b %B% _b% __ %1 %".split()
NUMBERS = PRICES + TICKS + "-1 2 3 3.33 3.333 4 9.5 900 0.000000011".split()

rng = random.Random(1)


# Each of the next four functions returns something as it's typed, and what it means for a row.
def random_value(field):
    if field == "instrument":
        text = rng.choice(PATTERNS)
        return f'"{text}"', lambda row: text
    if field in FLAGS:
        word = rng.choice(["true", "false"])
        return word, lambda row: word == "true"
    digits = rng.choice(NUMBERS)
    return digits, lambda row: Fraction(digits)


def random_operand(field):
    if field == "instrument" or rng.random() < 0.7:
        return random_value(field)
    other = rng.choice(FLAGS if field in FLAGS else FIELDS[1:])
    return other, lambda row: row[other]


def random_comparison():
    field = rng.choice(FIELDS + FLAGS + ["instrument"] * 4)
    tests = {**ORDER_TESTS, **TEXT_TESTS} if field == "instrument" else ORDER_TESTS
    word = rng.choice(list(tests) + ["in", "null"])
    opposites = {"=": "!=", "in": "not in", **{name: "not " + name for name in TEXT_TESTS}}
    if word == "null":
        word, typed, holds = "=", "null", lambda row: row[field] is None
    elif word == "in":
        values = [random_value(field) for _ in range(rng.randrange(5))]
        typed = "(" + ", ".join(text for text, _ in values) + ")"
        holds = lambda row: any(row[field] == value(row) for _, value in values)
    else:
        typed, value = random_operand(field)
        holds = lambda row: None not in (row[field], value(row)) and tests[word](
            row[field], value(row)
        )
    if word in opposites and rng.random() < 0.4:
        return f"{field} {opposites[word]} {typed}", lambda row: not holds(row)
    return f"{field} {word} {typed}", holds


def random_condition(depth=2):
    if depth == 0 or rng.random() < 0.5:
        flag = rng.choice(FLAGS)
        return (flag, lambda row: row[flag]) if rng.random() < 0.15 else random_comparison()
    (a, first), (b, second), (c, third) = (random_condition(depth - 1) for _ in range(3))
    return rng.choice([
        (f"({a} and {b})", lambda row: first(row) and second(row)),
        (f"({a} or {b})", lambda row: first(row) or second(row)),
        (f"(not {a} or {b} and {c})", lambda row: not first(row) or second(row) and third(row)),
    ])


def random_table():
    """Returns rows of band, min_trades, min_price and tick, as text."""
    thresholds = ["0"] + [t for t in "0.5 1 2.5 3.33 3.34 10 600".split() if rng.random() < 0.6]
    rows = [
        (str(band), threshold, start, rng.choice(TICKS))
        for band, threshold in enumerate(thresholds, 1)
        for start in ["0"] + rng.sample(BOUNDARIES, rng.randrange(len(BOUNDARIES)))
    ]
    rng.shuffle(rows)
    return rows


def random_instrument(name, day_count):
    usual = rng.choice([1, 3, 10, 900])
    days = rng.choices(["", "0", "n/a"] + [str(usual + n) for n in (-1, 0, 1, 7)], k=day_count)
    price = rng.choice(PRICES)
    if rng.random() < 0.1:
        days, price = ["n/a"] * day_count, rng.choice([price, ""])
    return [name, price, rng.choice(["", "1", "2", "3"]), rng.choice([""] + TICKS)] + days


def random_count():
    return rng.choice("0 0 1 2 3 10 11 900 4294967295".split())
