"""Bounds on numbers and angles. Each is a pair of whole numbers, around the value times 2^bits."""
from math import isqrt

from .values import Surd, size_in_bits


class Enclosure:
    """Bounds with one number of bits. Each step rounds outward, and each root is enclosed once."""

    def __init__(self, calculation, bits):
        self.calculation, self.bits = calculation, bits
        self.known_roots = {}

    def of(self, x):
        bits = self.bits
        if not isinstance(x, Surd):
            self.calculation.spend(size_in_bits(x) + bits)
            low, remainder = divmod(x.numerator << bits, x.denominator)
            return low, low + (remainder != 0)

        if x.root not in self.known_roots:
            self.known_roots[x.root] = self.of_root(self.calculation.radicands[x.root])

        low, high = self.of(x.plain)
        times = self.of(x.times)
        products = [a * b for a in times for b in self.known_roots[x.root]]
        return low + (min(products) >> bits), high - (-max(products) >> bits)

    def of_root(self, x):
        low, high = self.of(x)
        # x isn't negative, even where a coarse bound on it is.
        return isqrt(max(low, 0) << self.bits), isqrt(high << self.bits) + 1

    def of_quotient(self, x, y):
        """Encloses x / √y, or returns None if that takes more bits."""
        return self.divide(self.of(x), self.of_root(y))

    def of_cotangent(self, x, y):
        """Encloses x / y, or returns None if that takes more bits."""
        return self.divide(self.of(x), self.of(y))

    def of_angle(self, x, y):
        """Archimedes' method. Halve the angle and a right angle until both are tiny, trap each
        between its sine and its tangent, and compare the two."""
        # x and y may need thousands of spare bits, which would be far too many to halve with.
        start = tighten(self.calculation, self.bits, lambda finer: finer.of_cotangent(x, y))
        cotangent, cosecant = self.halve_often(*start)
        right_cotangent, right_cosecant = self.halve_often(0, 0)
        low = (90 * right_cotangent << self.bits) // cosecant
        return low, (90 * right_cosecant << self.bits) // cotangent + 1

    def halve_often(self, low, high):
        """Takes bounds on an angle's cotangent, and halves the angle bits / 2 times. Returns a
        lower bound on its cotangent then, and an upper bound on its cosecant."""
        one_squared = 1 << 2 * self.bits
        for _ in range(self.bits // 2):
            self.calculation.spend(high.bit_length())
            # cot(a / 2) is cot(a) + csc(a), which grows as cot(a) does.
            low += isqrt(low * low + one_squared)
            high += isqrt(high * high + one_squared) + 1
        return low, isqrt(high * high + one_squared) + 1

    def divide(self, above, below):
        """Divides by a positive number. Returns None if the bounds on that don't leave out zero."""
        if below[0] <= 0:
            return None
        quotients = [(a << self.bits) // b for a in above for b in below]
        return min(quotients), max(quotients) + 1


def tighten(calculation, bits, enclose):
    """Gives `enclose` Enclosures with more and more spare bits, until its bounds are at most 2
    apart."""
    spare = 32
    while True:
        if found := enclose(Enclosure(calculation, bits + spare)):
            low, high = found[0] >> spare, -(-found[1] >> spare)
            if high - low <= 2:
                return low, high
        spare *= 2
