#!/usr/bin/env python3
"""Compares an optimized build with Python's own float formatting and its decimal module, on a
million bare numbers, 400,000 in a ledger's formats, 300,000 percentages, and a few with 100 million
places. An argument sets how many bare ones to try, and the others follow in proportion."""

import argparse
import decimal
import math
import random
import re
import struct
import subprocess
import sys

DRIVER = "tmp/driver"
EXACT = decimal.Context(prec=decimal.MAX_PREC, rounding=decimal.ROUND_HALF_EVEN)
SEPARATORS = {"no_separator": "", "comma": ",", "point": ".", "space": " ", "apostrophe": "'"}
BARE = ("no_separator", "point", "minus", "signed", "value")


def from_bits(bits):
    return struct.unpack("<d", struct.pack("<Q", bits))[0]


def to_bits(value):
    return struct.unpack("<Q", struct.pack("<d", value))[0]


def by_decimal(exact, notation, kind, count):
    """Covers the formats that Python's floats don't have, and percentages, which they round
    twice."""

    def exponent_of(number):
        step = 3 if notation == "engineering" else 1
        return number.adjusted() // step * step if notation != "plain" and number else 0

    def last_of(number):
        if kind == "places":
            return exponent_of(number) - count
        return (number.adjusted() if number else 0) + 1 - count

    rounded = EXACT.quantize(exact, EXACT.scaleb(1, last_of(exact)))
    exponent = exponent_of(rounded)
    text = f"{EXACT.scaleb(rounded, -exponent):.{max(exponent - last_of(rounded), 0)}f}"
    return text if notation == "plain" else f"{text}e{exponent:+03}"


def as_ledger(text, suffix, separator, mark, sign, zero):
    """Returns what goes before any padding with zeros, and what goes after it."""
    is_negative = text.startswith("-")
    text = text.removeprefix("-")
    if zero == "unsigned" and not text.partition("e")[0].strip("0."):
        is_negative = False
    if whole := re.match(r"\d*", text)[0]:
        grouped = f"{int(whole):,}".replace(",", SEPARATORS[separator])
        text = grouped + text[len(whole):].replace(".", SEPARATORS[mark]) + suffix

    if sign == "parentheses":
        return ("(", text + ")") if is_negative else ("", text + " ")
    if is_negative:
        return "-", text
    return {"minus": "", "plus": " " if text == "nan" else "+", "space": " "}[sign], text


def expected(value, notation, kind, count, width, padding, separator, mark, sign, zero, unit):
    is_percentage = unit == "percent" and math.isfinite(value)
    if is_percentage:
        text = by_decimal(EXACT.multiply(decimal.Decimal(value), 100), notation, kind, count)
    elif notation == "scientific" or not math.isfinite(value):
        text = "%.*e" % (count if kind == "places" else count - 1, value)
    elif (notation, kind) == ("plain", "places"):
        text = "%.*f" % (count, value)
    else:
        text = by_decimal(decimal.Decimal(value), notation, kind, count)

    opening, rest = as_ledger(text, "%" if is_percentage else "", separator, mark, sign, zero)
    if padding == "zeros" and math.isfinite(value):
        return opening + rest.rjust(width - len(opening), "0")
    text = opening + rest
    return text.ljust(width) if padding == "spaces_after" else text.rjust(width)


def any_value(rng):
    """Favors what random bits seldom give: ties, runs of nines, and their neighbors."""
    value = rng.choice([
        lambda: from_bits(rng.getrandbits(63)),
        lambda: from_bits(rng.getrandbits(rng.randrange(53))),
        lambda: rng.random() * 10 ** rng.randrange(-20, 25),
        lambda: rng.getrandbits(rng.randrange(54)) / 2 ** rng.randrange(30),
        lambda: float(f"{rng.randrange(10 ** rng.randrange(8))}5e{rng.randrange(-9, 23)}"),
        lambda: float(f"{'9' * rng.randrange(1, 18)}{rng.randrange(10)}e{rng.randrange(-340, 300)}"),
    ])()
    if rng.random() < 0.2:
        value = math.nextafter(value, rng.choice([0, math.inf]))
    return rng.choice([value, -value])


def any_case(rng):
    kind = rng.choice(["places", "significant"])
    count = rng.randrange(rng.choice([4, 10, 20, 20, 40, 1100])) + (kind == "significant")
    notation = rng.choice(["plain", "scientific", "engineering"])
    padding = rng.choice(["spaces_before", "spaces_after", "zeros"])
    return any_value(rng), notation, kind, count, rng.choice([0, rng.randrange(40)]), padding


def any_ledger_case(rng, unit):
    value, *layout = any_case(rng)
    if rng.random() < 0.01:
        value = rng.choice([math.inf, -math.inf, math.nan, -math.nan])
    mark = rng.choice(["point", "comma"])
    separator = rng.choice([name for name in SEPARATORS if name != mark])
    sign = rng.choice(["minus", "plus", "space", "parentheses"])
    return value, *layout, separator, mark, sign, rng.choice(["signed", "unsigned"]), unit


def compare(cases):
    lines = "".join(f"{to_bits(value)} {' '.join(map(str, rest))}\n" for value, *rest in cases)
    run = subprocess.run([DRIVER], input=lines, stdout=subprocess.PIPE, text=True, check=True)
    for case, printed in zip(cases, run.stdout.splitlines(), strict=True):
        if printed != expected(*case):
            sys.exit(f"{case}: printed {printed[:1500]!r}, not {expected(*case)[:1500]!r}")


def size(argument):
    if int(argument) < 0:
        raise ValueError
    return int(argument)


parser = argparse.ArgumentParser(description=__doc__)
parser.add_argument("total", nargs="?", type=size, default=1_000_000)
total = parser.parse_args().total

subprocess.run(["stet", "build", "support/driver.stet", "-o", DRIVER], check=True)
rng = random.Random(1)
for done in range(0, total, 100_000):
    compare([any_case(rng) + BARE for _ in range(min(100_000, total - done))])
for done in range(0, total, 100_000):
    compare([any_ledger_case(rng, "value") for _ in range(min(100_000, total - done) * 2 // 5)])
for done in range(0, total, 100_000):
    compare([any_ledger_case(rng, "percent") for _ in range(min(100_000, total - done) * 3 // 10)])

compare([(5e-324, "plain", "places", 100_000_000, 0, "zeros", *BARE)])
compare([(-sys.float_info.max, "scientific", "places", 100_000_000, 100_000_020, "zeros", *BARE)])
longest = ("point", "comma", "parentheses", "unsigned")
for unit in ["value", "percent"]:
    layout = ("plain", "places", 100_000_000, 100_000_500, "zeros")
    compare([(-sys.float_info.max, *layout, *longest, unit)])
