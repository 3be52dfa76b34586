"""The four operations, and the limit on work."""
from fractions import Fraction
from math import lcm

from stet import TooMuchWork

from .values import (
    MINUS_ONE, ZERO, Surd, last_root, size_in_bits, split, surd, to_terms, whole_multiple,
)

# What one call may spend, which is a few seconds' worth. An operation on small fractions costs 1.
WORK_LIMIT = 2_000_000


class OnDemand(dict):
    """Makes each key's value when it's first asked for."""

    def __init__(self, make):
        self.make = make

    def __missing__(self, key):
        return self.setdefault(key, self.make(key))


class Calculation:
    """One call's arithmetic, and the work that it has left.

    `radicand_of` gives the value under each root's sign. Inside `multiply`, an int stands in for a
    Fraction.
    """

    def __init__(self, radicand_of=None):
        # A figure can have dozens of roots, and most calls use one or two.
        self.radicands = OnDemand(radicand_of)
        self.whole_radicands = OnDemand(lambda root: whole_multiple(radicand_of(root), 1))
        self.work_left = WORK_LIMIT

    def spend(self, bits):
        """Pays for one operation on numbers of this size, before it's done."""
        self.work_left -= 1 + (bits >> 10) ** 2
        if self.work_left < 0:
            raise TooMuchWork()

    def add(self, x, y):
        if not x or not y:
            return x or y
        root = max(last_root(x), last_root(y))
        if root < 0:
            self.spend(0 if isinstance(x, int) else size_in_bits(x) + size_in_bits(y))
            return x + y
        (a, b), (c, d) = split(x, root), split(y, root)
        return surd(root, self.add(a, c), self.add(b, d))

    def scale(self, x, fraction):
        """Multiplies by a fraction that isn't zero."""
        if isinstance(x, Surd):
            return Surd(x.root, self.scale(x.plain, fraction), self.scale(x.times, fraction))
        if not x:
            return ZERO
        self.spend(size_in_bits(x) + size_in_bits(fraction))
        return x * fraction

    def subtract(self, x, y):
        return self.add(x, self.scale(y, MINUS_ONE))

    def multiply(self, x, y):
        if not x or not y:
            return ZERO
        if not isinstance(x, Surd):
            return self.scale(y, x)
        if not isinstance(y, Surd):
            return self.scale(x, y)

        # Reducing a fraction costs ten times as much as a product does, so it's left to the end.
        m, n = self.common_denominator(x), self.common_denominator(y)
        product = self.multiply_whole(whole_multiple(x, m), whole_multiple(y, n))
        return self.scale(product, Fraction(1, m * n))

    def common_denominator(self, x):
        common = 1
        for _, fraction in to_terms(x):
            self.spend(size_in_bits(fraction) + common.bit_length())
            common = lcm(common, fraction.denominator)
        return common

    def multiply_whole(self, x, y):
        if not x or not y:
            return 0
        root = max(last_root(x), last_root(y))
        if root < 0:
            self.spend((x.bit_length() + y.bit_length()) // 4)
            return x * y
        (a, b), (c, d) = split(x, root), split(y, root)
        squared = self.multiply_whole(self.multiply_whole(b, d), self.whole_radicands[root])
        plain = self.add(self.multiply_whole(a, c), squared)
        return surd(root, plain, self.add(self.multiply_whole(a, d), self.multiply_whole(b, c)))

    def norm(self, x):
        """Returns a Surd times its conjugate, which is free of the Surd's last root."""
        squared = self.multiply(self.multiply(x.times, x.times), self.radicands[x.root])
        return self.subtract(self.multiply(x.plain, x.plain), squared)

    def inverse(self, x):
        if not isinstance(x, Surd):
            return 1 / x
        conjugate = Surd(x.root, x.plain, self.scale(x.times, MINUS_ONE))
        return self.multiply(conjugate, self.inverse(self.norm(x)))

    def divide(self, x, y):
        return self.multiply(x, self.inverse(y)) if x else ZERO
