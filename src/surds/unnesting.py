"""Writes the root of a sum of roots with no nesting, as √(5 + 2√6) is √2 + √3."""
from math import gcd, lcm

from . import square_roots
from .remainders import Remainders
from .square_factors import SMALL_PRIMES, common_factor, pull_out_square
from .values import HALF, ONE, ZERO, Surd, roots_in


def unnest(calculation, x):
    """Returns f and a whole number r with x = f²r, or None if there are none."""
    roots = sorted(roots_in(x))
    if Remainders(calculation, roots).rule_out_multiple_of_square(x):
        return None
    if not (found := as_multiple_of_square(calculation, x)):
        return None
    q, y = found

    # q is mostly a square, but the radicands' own primes can hide that, however large they are.
    primes = lcm(SMALL_PRIMES, *(calculation.radicands[root].numerator for root in roots))
    factor, whole = pull_out_square(calculation, q, primes)

    # Where √2 is at hand, √3 reads better than √6.
    for root in roots:
        radicand = calculation.radicands[root]
        share = gcd(whole.numerator, radicand.numerator) / radicand
        if share * share * radicand > 1:
            whole /= share * share * radicand
            y = calculation.multiply(y, Surd(root, ZERO, share))
    return calculation.scale(y, factor), whole


def as_multiple_of_square(calculation, x):
    """Returns a fraction q and a number y with x = qy², or None if there are none. x can't be
    zero or use a nested root, and y uses only roots that x does."""
    if not isinstance(x, Surd):
        return x, ONE

    # Each norm doubles the digits, and most of them are often in this factor.
    common = common_factor(calculation, x)
    x = calculation.scale(x, 1 / common)

    # q(c + d√r)² has the plain part q(c² + d²r), and its norm is the square of q(c² - d²r).
    if not (found := as_multiple_of_square(calculation, calculation.norm(x))):
        return None
    fraction, part = found
    if not (other_part := square_roots.find(calculation, fraction, sorted(roots_in(x))[:-1])):
        return None
    doubled = calculation.add(x.plain, calculation.multiply(part, other_part))

    # Half of that is qc² or else qrd². Either will do, since qr is a fraction too.
    if not (found := as_multiple_of_square(calculation, calculation.scale(doubled, HALF))):
        return None
    q, c = found
    y = Surd(x.root, c, calculation.divide(calculation.scale(x.times, HALF / q), c))
    size = common_factor(calculation, y)
    return common * q * size * size, calculation.scale(y, 1 / size)
