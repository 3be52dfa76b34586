"""The Python side of arithmetic.stet. It uses only fractions and whole numbers, never a float.

In here, a value is either a Fraction or a Surd. Inside `multiply`, an int stands in for a Fraction.
"""
from fractions import Fraction
from functools import reduce
from itertools import compress, islice
from math import gcd, isqrt, lcm, prod
from typing import NamedTuple

from stet import Bounds, Number, Term, TooMuchWork

# What one call may spend, which is a few seconds' worth. An operation on small fractions costs 1.
WORK_LIMIT = 2_000_000

ZERO = Fraction(0)
ONE = Fraction(1)
HALF = Fraction(1, 2)
MINUS_ONE = Fraction(-1)


class Surd(NamedTuple):
    """plain + times * root. Both parts use only earlier roots, and `times` isn't zero."""

    root: int
    plain: "Fraction | Surd"
    times: "Fraction | Surd"


def surd(root, plain, times):
    return Surd(root, plain, times) if times else plain


def last_root(x):
    return x.root if isinstance(x, Surd) else -1


def split(x, root):
    """Returns x's plain part and its multiple of `root`. x may use no later root."""
    return (x.plain, x.times) if last_root(x) == root else (x, 0)


def roots_in(x):
    return {x.root} | roots_in(x.plain) | roots_in(x.times) if isinstance(x, Surd) else set()


def size_in_bits(fraction):
    return fraction.numerator.bit_length() + fraction.denominator.bit_length()


def whole_multiple(x, n):
    """Returns n * x with ints for its coefficients, whose denominators all have to divide n."""
    if isinstance(x, Surd):
        return Surd(x.root, whole_multiple(x.plain, n), whole_multiple(x.times, n))
    times, left_over = divmod(n, x.denominator)
    assert not left_over
    return x.numerator * times


def from_terms(terms):
    if not terms:
        return ZERO
    root = max(max(roots, default=-1) for roots, _ in terms)
    if root < 0:
        return terms[0][1]
    plain = [(roots, fraction) for roots, fraction in terms if root not in roots]
    times = [(roots[:-1], fraction) for roots, fraction in terms if root in roots]
    return Surd(root, from_terms(plain), from_terms(times))


def to_terms(x):
    if isinstance(x, Surd):
        times = [([*roots, x.root], fraction) for roots, fraction in to_terms(x.times)]
        return to_terms(x.plain) + times
    return [([], x)] if x else []


def decode(number):
    return from_terms([(t.roots, Fraction(t.numerator, t.denominator)) for t in number.terms])


def encode(x):
    return Number([Term(f.numerator, f.denominator, roots) for roots, f in to_terms(x)])


class OnDemand(dict):
    """Makes each key's value when it's first asked for."""

    def __init__(self, make):
        self.make = make

    def __missing__(self, key):
        return self.setdefault(key, self.make(key))


class Calculation:
    """One call's arithmetic, and the work that it has left."""

    def __init__(self, radicands=()):
        # A figure can have dozens of roots, and most calls use one or two.
        self.radicands = OnDemand(lambda root: decode(radicands[root]))
        self.whole_radicands = OnDemand(lambda root: whole_multiple(decode(radicands[root]), 1))
        self.work_left = WORK_LIMIT

    def spend(self, bits):
        """Pays for one operation on numbers of this size, before it's done."""
        self.work_left -= 1 + (bits >> 10) ** 2
        if self.work_left < 0:
            raise TooMuchWork()

    def add(self, x, y):
        if not x or not y:
            return x or y
        root = max(last_root(x), last_root(y))
        if root < 0:
            self.spend(0 if isinstance(x, int) else size_in_bits(x) + size_in_bits(y))
            return x + y
        (a, b), (c, d) = split(x, root), split(y, root)
        return surd(root, self.add(a, c), self.add(b, d))

    def scale(self, x, fraction):
        """Multiplies by a fraction that isn't zero."""
        if isinstance(x, Surd):
            return Surd(x.root, self.scale(x.plain, fraction), self.scale(x.times, fraction))
        if not x:
            return ZERO
        self.spend(size_in_bits(x) + size_in_bits(fraction))
        return x * fraction

    def subtract(self, x, y):
        return self.add(x, self.scale(y, MINUS_ONE))

    def multiply(self, x, y):
        if not x or not y:
            return ZERO
        if not isinstance(x, Surd):
            return self.scale(y, x)
        if not isinstance(y, Surd):
            return self.scale(x, y)

        # Reducing a fraction costs ten times as much as a product does, so it's left to the end.
        m, n = self.common_denominator(x), self.common_denominator(y)
        product = self.multiply_whole(whole_multiple(x, m), whole_multiple(y, n))
        return self.scale(product, Fraction(1, m * n))

    def common_denominator(self, x):
        common = 1
        for _, fraction in to_terms(x):
            self.spend(size_in_bits(fraction) + common.bit_length())
            common = lcm(common, fraction.denominator)
        return common

    def multiply_whole(self, x, y):
        if not x or not y:
            return 0
        root = max(last_root(x), last_root(y))
        if root < 0:
            self.spend((x.bit_length() + y.bit_length()) // 4)
            return x * y
        (a, b), (c, d) = split(x, root), split(y, root)
        squared = self.multiply_whole(self.multiply_whole(b, d), self.whole_radicands[root])
        plain = self.add(self.multiply_whole(a, c), squared)
        return surd(root, plain, self.add(self.multiply_whole(a, d), self.multiply_whole(b, c)))

    def norm(self, x):
        """Returns a Surd times its conjugate, which is free of the Surd's last root."""
        squared = self.multiply(self.multiply(x.times, x.times), self.radicands[x.root])
        return self.subtract(self.multiply(x.plain, x.plain), squared)

    def inverse(self, x):
        if not isinstance(x, Surd):
            return 1 / x
        conjugate = Surd(x.root, x.plain, self.scale(x.times, MINUS_ONE))
        return self.multiply(conjugate, self.inverse(self.norm(x)))

    def divide(self, x, y):
        return self.multiply(x, self.inverse(y)) if x else ZERO

    def find_square_root(self, x, roots):
        """Returns a square root of x that uses only these roots, or None if there's none.

        A root is loose if neither x nor a radicand uses it. It can then only be a factor of the
        whole answer, so the search, which can double for each root, needn't go through it.
        """
        used = sorted(roots_in(x).union(*(roots_in(self.radicands[root]) for root in roots)))
        remainders = Remainders(self, used)
        found = self.search(x, used, remainders)
        if found is not None:
            return found

        factors = remainders.single_out_factors(x, [root for root in roots if root not in used])
        if factors is None:
            return self.search(x, roots, Remainders(self, roots))
        if not factors:
            return None

        multiple = reduce(self.multiply, (self.radicands[root] for root in factors), x)
        found = self.search(multiple, used, remainders)
        return found and reduce(self.divide, (Surd(root, ZERO, ONE) for root in factors), found)

    def search(self, x, roots, remainders):
        """The same, by taking off one root at a time, from the last."""
        if not roots:
            self.spend(size_in_bits(x))
            candidate = Fraction(isqrt(abs(x.numerator)), isqrt(x.denominator))
            return candidate if candidate * candidate == x else None

        # (c + d√r)² is c² + d²r + 2cd√r, so a number that's free of √r needs c or d to be zero.
        *earlier, root = roots
        plain, times = split(x, root)
        if not times:
            c = self.search(plain, earlier, remainders)
            if c is not None:
                return c

        # What follows can double the numbers' digits, and the number of searches, for each root.
        if remainders.rule_out_square(x, len(roots)):
            return None

        if not times:
            radicand = self.radicands[root]
            dr = self.search(self.multiply(plain, radicand), earlier, remainders)
            return None if dr is None else Surd(root, ZERO, self.divide(dr, radicand))

        # Otherwise x's norm is the square of c² - d²r, and its plain part is c² + d²r.
        difference = self.search(self.norm(x), earlier, remainders)
        if difference is None:
            return None
        for doubled in self.add(plain, difference), self.subtract(plain, difference):
            c = self.search(self.scale(doubled, HALF), earlier, remainders)
            if c is not None:
                return Surd(root, c, self.divide(self.scale(times, HALF), c))
        return None

    def unnest(self, x):
        """Returns f and a whole number r with x = f²r, or None if there are none."""
        roots = sorted(roots_in(x))
        if Remainders(self, roots).rule_out_multiple_of_square(x):
            return None
        if not (found := self.as_multiple_of_square(x)):
            return None
        q, y = found

        # q is mostly a square, but the radicands' own primes can hide that, however large they are.
        primes = lcm(SMALL_PRIMES, *(self.radicands[root].numerator for root in roots))
        factor, whole = self.pull_out_square(q, primes)

        # Where √2 is at hand, √3 reads better than √6.
        for root in roots:
            radicand = self.radicands[root]
            share = gcd(whole.numerator, radicand.numerator) / radicand
            if share * share * radicand > 1:
                whole /= share * share * radicand
                y = self.multiply(y, Surd(root, ZERO, share))
        return self.scale(y, factor), whole

    def as_multiple_of_square(self, x):
        """Returns a fraction q and a number y with x = qy², or None if there are none. x can't be
        zero or use a nested root, and y uses only roots that x does."""
        if not isinstance(x, Surd):
            return x, ONE

        # Each norm doubles the digits, and most of them are often in this factor.
        common = self.common_factor(x)
        x = self.scale(x, 1 / common)

        # q(c + d√r)² has the plain part q(c² + d²r), and its norm is the square of q(c² - d²r).
        if not (found := self.as_multiple_of_square(self.norm(x))):
            return None
        fraction, part = found
        if not (other_part := self.find_square_root(fraction, sorted(roots_in(x))[:-1])):
            return None
        doubled = self.add(x.plain, self.multiply(part, other_part))

        # Half of that is qc² or else qrd². Either will do, since qr is a fraction too.
        if not (found := self.as_multiple_of_square(self.scale(doubled, HALF))):
            return None
        q, c = found
        y = Surd(x.root, c, self.divide(self.scale(x.times, HALF / q), c))
        size = self.common_factor(y)
        return common * q * size * size, self.scale(y, 1 / size)

    def common_factor(self, x):
        """Returns the largest fraction that goes into each of x's coefficients exactly."""
        denominator = self.common_denominator(x)
        return Fraction(gcd(*(fraction.numerator for _, fraction in to_terms(x))), denominator)

    def pull_out_square(self, x, primes):
        common = self.common_factor(x)
        above, _ = square_part(common.numerator, primes)
        below, rest = square_part(common.denominator, primes)
        factor = Fraction(above, below * rest)
        return factor, self.scale(x, 1 / (factor * factor))

    def enclose(self, x, bits, known_roots):
        """Returns whole numbers below and above x * 2^bits. Each step rounds outward."""
        if not isinstance(x, Surd):
            self.spend(size_in_bits(x) + bits)
            low, remainder = divmod(x.numerator << bits, x.denominator)
            return low, low + (remainder != 0)

        if x.root not in known_roots:
            known_roots[x.root] = self.enclose_root(self.radicands[x.root], bits, known_roots)

        low, high = self.enclose(x.plain, bits, known_roots)
        times = self.enclose(x.times, bits, known_roots)
        products = [a * b for a in times for b in known_roots[x.root]]
        return low + (min(products) >> bits), high - (-max(products) >> bits)

    def enclose_root(self, x, bits, known_roots):
        low, high = self.enclose(x, bits, known_roots)
        # x isn't negative, even where a coarse bound on it is.
        return isqrt(max(low, 0) << bits), isqrt(high << bits) + 1

    def enclose_quotient(self, x, y, bits):
        """The same for x / √y."""
        known_roots = {}
        above, below = self.enclose(x, bits, known_roots), self.enclose_root(y, bits, known_roots)
        return divide_bounds(above, below, bits)

    def enclose_cotangent(self, x, y, bits):
        """The same for x / y."""
        known_roots = {}
        across, up = self.enclose(x, bits, known_roots), self.enclose(y, bits, known_roots)
        return divide_bounds(across, up, bits)

    def enclose_angle(self, x, y, bits):
        """Archimedes' method. Halve the angle and a right angle until both are tiny, trap each
        between its sine and its tangent, and compare the two."""
        # x and y may need thousands of spare bits, which would be far too many to halve with.
        start = tighten(bits, lambda working_bits: self.enclose_cotangent(x, y, working_bits))
        cotangent, cosecant = self.halve_often(start.low, start.high, bits)
        right_cotangent, right_cosecant = self.halve_often(0, 0, bits)
        low = (90 * right_cotangent << bits) // cosecant
        return low, (90 * right_cosecant << bits) // cotangent + 1

    def halve_often(self, low, high, bits):
        """Takes bounds on an angle's cotangent, and halves the angle bits / 2 times. Returns a
        lower bound on its cotangent then, and an upper bound on its cosecant."""
        one_squared = 1 << 2 * bits
        for _ in range(bits // 2):
            self.spend(high.bit_length())
            # cot(a / 2) is cot(a) + csc(a), which grows as cot(a) does.
            low += isqrt(low * low + one_squared)
            high += isqrt(high * high + one_squared) + 1
        return low, isqrt(high * high + one_squared) + 1


def sieve(limit):
    """Returns a flag for each number from 0 up to the limit. From 2 on, it's set for a prime."""
    flags = bytearray([1]) * limit
    for n in range(2, isqrt(limit) + 1):
        if flags[n]:
            flags[n * n :: n] = bytes(len(range(n * n, limit, n)))
    return flags


# Each root halves the share of primes that Remainders can use, so these last for about 13 roots.
# Loose ones need no stand-in, and don't count.
IS_PRIME = sieve(1 << 18)

# Each prime that can be used exposes about half of the numbers that aren't squares.
PRIMES_TO_TRY = 8


class Remainders:
    """A quick and exact way to show that a number isn't a square. It can't show that one is.

    If every radicand has a square root modulo an odd prime, and none of them is zero there, those
    can stand in for the real roots. A square then leaves a remainder that's a square too.
    """

    def __init__(self, calculation, roots):
        self.calculation, self.roots = calculation, roots
        # Modulo a prime of the form 4n + 3, the root of a square is its (n + 1)th power.
        self.untried_primes = compress(range(3, len(IS_PRIME), 4), IS_PRIME[3::4])
        self.found = [[] for _ in range(len(roots) + 1)]

    def rule_out_square(self, x, count):
        """Returns True only if x isn't the square of a number that the first few roots write."""
        primes = islice(self.usable_primes(count), PRIMES_TO_TRY)
        return any(self.is_square(x, *usable) is False for usable in primes)

    def rule_out_multiple_of_square(self, x):
        """Returns True only if x isn't a fraction times a square. No root may be nested.

        A stand-in's negative is a stand-in too, and the fraction's remainder is the same for both.
        """
        for prime, stand_ins in islice(self.usable_primes(len(self.roots)), PRIMES_TO_TRY):
            negated = [{**stand_ins, root: -stand_ins[root]} for root in self.roots]
            if {self.is_square(x, prime, each) for each in [stand_ins, *negated]} >= {True, False}:
                return True
        return False

    def single_out_factors(self, x, loose):
        """Returns some of the loose roots, so that no other set's radicands make a square when
        they multiply x. Returns None if the primes run out first.

        A product's remainder is a square just if an even number of its factors' remainders aren't.
        So each prime gives a linear equation modulo 2, which may halve the sets that are left.
        Those are `chosen`, with the roots of any of the `swaps` put in or taken out.
        """
        chosen, swaps = set(), [{root} for root in loose]
        primes = self.usable_primes(len(self.roots))
        checks_left = 2 * PRIMES_TO_TRY  # It's much slower to rule out the last set by a search.
        while swaps or (chosen and checks_left):
            if not (usable := next(primes, None)):
                return None
            x_is_square = self.is_square(x, *usable)
            squares = {r: self.is_square(self.calculation.radicands[r], *usable) for r in loose}
            if x_is_square is None or None in squares.values():
                continue

            non_squares = {root for root in loose if not squares[root]}
            even, odd = ([s for s in swaps if len(s & non_squares) % 2 == k] for k in (0, 1))
            if (len(chosen & non_squares) % 2 == 0) != x_is_square:
                if not odd:
                    return []
                chosen ^= odd[0]
            checks_left -= not swaps
            swaps = even + [swap ^ odd[0] for swap in odd[1:]]
        return sorted(chosen)

    def is_square(self, x, prime, stand_ins):
        """Says whether x's remainder is a square. Returns None if it's zero, or x has none."""
        remainder = self.reduce(x, prime, stand_ins)
        return pow(remainder, prime // 2, prime) == 1 if remainder else None  # Euler's criterion

    def usable_primes(self, count):
        """Yields primes that have stand-ins for this many of the roots, each with those."""
        yield from self.found[count]
        for prime in self.untried_primes:
            stand_ins = self.find_stand_ins(prime)
            for found in self.found[: len(stand_ins) + 1]:
                found.append((prime, stand_ins))
            if count <= len(stand_ins):
                yield prime, stand_ins

    def find_stand_ins(self, prime):
        """Returns one for each root, up to the first that has none."""
        stand_ins = {}
        for root in self.roots:
            remainder = self.reduce(self.calculation.radicands[root], prime, stand_ins)
            candidate = pow(remainder or 0, prime // 4 + 1, prime)
            if not remainder or candidate * candidate % prime != remainder:
                break
            # The power is always a square itself, so taking it every time would miss some numbers.
            stand_ins[root] = min(candidate, prime - candidate)
        return stand_ins

    def reduce(self, x, prime, stand_ins):
        """Returns x modulo the prime, or None if that would divide by zero."""
        if not isinstance(x, Surd):
            self.calculation.spend(0)
            below = x.denominator % prime
            return x.numerator * pow(below, -1, prime) % prime if below else None
        plain, times = (self.reduce(part, prime, stand_ins) for part in (x.plain, x.times))
        return None if None in (plain, times) else (plain + times * stand_ins[x.root]) % prime


# The primes up to the limit that README.md gives, multiplied so that one gcd tries them all.
SMALL_PRIMES = prod(n for n in range(2, 10_001) if IS_PRIME[n])


def square_part(n, primes):
    """Takes a product of primes, and returns s and r with n = s * s * r, where none of their
    squares divides r. Another square that's missed only makes a radicand longer."""
    whole = isqrt(n)
    if whole * whole == n:
        return whole, 1

    part, rest, once = 1, 1, gcd(n, primes)
    while once > 1:
        twice = gcd(n // once, once)
        n //= once * twice
        part *= twice
        rest *= once // twice
        once = gcd(n, twice)

    whole = isqrt(n)
    return (part * whole, rest) if whole * whole == n else (part, rest * n)


def divide_bounds(above, below, bits):
    """Divides by a positive number. Returns None if the bounds on that don't leave out zero."""
    if below[0] <= 0:
        return None
    quotients = [(a << bits) // b for a in above for b in below]
    return min(quotients), max(quotients) + 1


def tighten(bits, enclose):
    """Calls `enclose` with more and more spare bits, until it has bounds at most 2 apart."""
    spare = 32
    while True:
        if found := enclose(bits + spare):
            low, high = found[0] >> spare, -(-found[1] >> spare)
            if high - low <= 2:
                return Bounds(low, high)
        spare *= 2


def add(a, b):
    return encode(Calculation().add(decode(a), decode(b)))


def subtract(a, b):
    return encode(Calculation().subtract(decode(a), decode(b)))


def multiply(radicands, a, b):
    return encode(Calculation(radicands).multiply(decode(a), decode(b)))


def divide(radicands, a, b):
    return encode(Calculation(radicands).divide(decode(a), decode(b)))


def find_square_root(radicands, a):
    found = Calculation(radicands).find_square_root(decode(a), range(len(radicands)))
    return None if found is None else encode(found)


def pull_out_square(a):
    factor, rest = Calculation().pull_out_square(decode(a), SMALL_PRIMES)
    return encode(factor), encode(rest)


def unnest(radicands, a):
    found = Calculation(radicands).unnest(decode(a))
    return None if found is None else tuple(map(encode, found))


def bounds(radicands, a, bits):
    calculation, x = Calculation(radicands), decode(a)
    return tighten(bits, lambda working_bits: calculation.enclose(x, working_bits, {}))


def root_bounds(radicands, a, bits):
    calculation, x = Calculation(radicands), decode(a)
    return tighten(bits, lambda working_bits: calculation.enclose_root(x, working_bits, {}))


def quotient_bounds(radicands, a, b, bits):
    calculation, x, y = Calculation(radicands), decode(a), decode(b)
    return tighten(bits, lambda working_bits: calculation.enclose_quotient(x, y, working_bits))


def angle_bounds(radicands, x, y, bits):
    calculation, across, up = Calculation(radicands), decode(x), decode(y)
    return tighten(bits, lambda working_bits: calculation.enclose_angle(across, up, working_bits))
