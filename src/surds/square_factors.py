"""Takes squares out of a number, so that less is left under its root sign."""
from fractions import Fraction
from math import gcd, isqrt, prod

from .primes import IS_PRIME
from .values import to_terms

# The primes up to the limit that README.md gives, multiplied so that one gcd tries them all.
SMALL_PRIMES = prod(n for n in range(2, 10_001) if IS_PRIME[n])


def pull_out_square(calculation, x, primes=SMALL_PRIMES):
    """Returns a fraction f and a number r with whole coefficients, so that x = f²r. `primes` is the
    product of those whose squares are looked for."""
    common = common_factor(calculation, x)
    above, _ = square_part(common.numerator, primes)
    below, rest = square_part(common.denominator, primes)
    factor = Fraction(above, below * rest)
    return factor, calculation.scale(x, 1 / (factor * factor))


def common_factor(calculation, x):
    """Returns the largest fraction that goes into each of x's coefficients exactly."""
    denominator = calculation.common_denominator(x)
    return Fraction(gcd(*(fraction.numerator for _, fraction in to_terms(x))), denominator)


def square_part(n, primes):
    """Takes a product of primes, and returns s and r with n = s * s * r, where none of their
    squares divides r. Another square that's missed only makes a radicand longer."""
    whole = isqrt(n)
    if whole * whole == n:
        return whole, 1

    part, rest, once = 1, 1, gcd(n, primes)
    while once > 1:
        twice = gcd(n // once, once)
        n //= once * twice
        part *= twice
        rest *= once // twice
        once = gcd(n, twice)

    whole = isqrt(n)
    return (part * whole, rest) if whole * whole == n else (part, rest * n)
