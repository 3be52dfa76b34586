"""Finds a square root among the numbers that some roots can already write."""
from fractions import Fraction
from functools import reduce
from math import isqrt

from .remainders import Remainders
from .values import HALF, ONE, ZERO, Surd, roots_in, size_in_bits, split


def find(calculation, x, roots):
    """Returns a square root of x that uses only these roots, or None if there's none.

    A root is loose if neither x nor a radicand uses it. It can then only be a factor of the
    whole answer, so the search, which can double for each root, needn't go through it.
    """
    used = sorted(roots_in(x).union(*(roots_in(calculation.radicands[root]) for root in roots)))
    remainders = Remainders(calculation, used)
    found = search(calculation, x, used, remainders)
    if found is not None:
        return found

    factors = remainders.single_out_factors(x, [root for root in roots if root not in used])
    if factors is None:
        return search(calculation, x, roots, Remainders(calculation, roots))
    if not factors:
        return None

    multiple = reduce(calculation.multiply, (calculation.radicands[root] for root in factors), x)
    found = search(calculation, multiple, used, remainders)
    return found and reduce(calculation.divide, (Surd(root, ZERO, ONE) for root in factors), found)


def search(calculation, x, roots, remainders):
    """Returns a square root of x that uses only these roots, or None if there's none.

    It takes off the last root, and searches the earlier ones for the answer's two parts.
    `remainders` has to be for a list of roots that begins with these.
    """
    if not roots:
        calculation.spend(size_in_bits(x))
        candidate = Fraction(isqrt(abs(x.numerator)), isqrt(x.denominator))
        return candidate if candidate * candidate == x else None

    # (c + d√r)² is c² + d²r + 2cd√r, so a number that's free of √r needs c or d to be zero.
    *earlier, root = roots
    plain, times = split(x, root)
    if not times:
        c = search(calculation, plain, earlier, remainders)
        if c is not None:
            return c

    # What follows can double the numbers' digits, and the number of searches, for each root.
    if remainders.rule_out_square(x, len(roots)):
        return None

    if not times:
        radicand = calculation.radicands[root]
        dr = search(calculation, calculation.multiply(plain, radicand), earlier, remainders)
        return None if dr is None else Surd(root, ZERO, calculation.divide(dr, radicand))

    # Otherwise x's norm is the square of c² - d²r, and its plain part is c² + d²r.
    difference = search(calculation, calculation.norm(x), earlier, remainders)
    if difference is None:
        return None
    for doubled in calculation.add(plain, difference), calculation.subtract(plain, difference):
        c = search(calculation, calculation.scale(doubled, HALF), earlier, remainders)
        if c is not None:
            return Surd(root, c, calculation.divide(calculation.scale(times, HALF), c))
    return None
