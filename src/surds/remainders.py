"""Tests for squares, by remainders modulo primes."""
from itertools import compress, islice

from .primes import IS_PRIME
from .values import Surd

# Each prime that can be used exposes about half of the numbers that aren't squares.
PRIMES_TO_TRY = 8


class Remainders:
    """A quick and exact way to show that a number isn't a square. It can't show that one is.

    If every radicand has a square root modulo an odd prime, and none of them is zero there, those
    can stand in for the real roots. A square then leaves a remainder that's a square too.
    """

    def __init__(self, calculation, roots):
        self.calculation, self.roots = calculation, roots
        # Modulo a prime of the form 4n + 3, the root of a square is its (n + 1)th power.
        self.untried_primes = compress(range(3, len(IS_PRIME), 4), IS_PRIME[3::4])
        self.found = [[] for _ in range(len(roots) + 1)]

    def rule_out_square(self, x, count):
        """Returns True only if x isn't the square of a number that the first few roots write."""
        primes = islice(self.usable_primes(count), PRIMES_TO_TRY)
        return any(self.is_square(x, *usable) is False for usable in primes)

    def rule_out_multiple_of_square(self, x):
        """Returns True only if x isn't a fraction times a square. No root may be nested.

        A stand-in's negative is a stand-in too, and the fraction's remainder is the same for both.
        """
        for prime, stand_ins in islice(self.usable_primes(len(self.roots)), PRIMES_TO_TRY):
            negated = [{**stand_ins, root: -stand_ins[root]} for root in self.roots]
            if {self.is_square(x, prime, each) for each in [stand_ins, *negated]} >= {True, False}:
                return True
        return False

    def single_out_factors(self, x, loose):
        """Returns some of the loose roots, so that no other set's radicands make a square when
        they multiply x. Returns None if the primes run out first.

        A product's remainder is a square just if an even number of its factors' remainders aren't.
        So each prime gives a linear equation modulo 2, which may halve the sets that are left.
        Those are `chosen`, with the roots of any of the `swaps` put in or taken out.
        """
        chosen, swaps = set(), [{root} for root in loose]
        primes = self.usable_primes(len(self.roots))
        checks_left = 2 * PRIMES_TO_TRY  # It's much slower to rule out the last set by a search.
        while swaps or (chosen and checks_left):
            if not (usable := next(primes, None)):
                return None
            x_is_square = self.is_square(x, *usable)
            squares = {r: self.is_square(self.calculation.radicands[r], *usable) for r in loose}
            if x_is_square is None or None in squares.values():
                continue

            non_squares = {root for root in loose if not squares[root]}
            even, odd = ([s for s in swaps if len(s & non_squares) % 2 == k] for k in (0, 1))
            if (len(chosen & non_squares) % 2 == 0) != x_is_square:
                if not odd:
                    return []
                chosen ^= odd[0]
            checks_left -= not swaps
            swaps = even + [swap ^ odd[0] for swap in odd[1:]]
        return sorted(chosen)

    def is_square(self, x, prime, stand_ins):
        """Says whether x's remainder is a square. Returns None if it's zero, or x has none."""
        remainder = self.remainder(x, prime, stand_ins)
        return pow(remainder, prime // 2, prime) == 1 if remainder else None  # Euler's criterion

    def usable_primes(self, count):
        """Yields primes that have stand-ins for this many of the roots, each with those."""
        yield from self.found[count]
        for prime in self.untried_primes:
            stand_ins = self.find_stand_ins(prime)
            for found in self.found[: len(stand_ins) + 1]:
                found.append((prime, stand_ins))
            if count <= len(stand_ins):
                yield prime, stand_ins

    def find_stand_ins(self, prime):
        """Returns one for each root, up to the first that has none."""
        stand_ins = {}
        for root in self.roots:
            remainder = self.remainder(self.calculation.radicands[root], prime, stand_ins)
            candidate = pow(remainder or 0, prime // 4 + 1, prime)
            if not remainder or candidate * candidate % prime != remainder:
                break
            # The power is always a square itself, so taking it every time would miss some numbers.
            stand_ins[root] = min(candidate, prime - candidate)
        return stand_ins

    def remainder(self, x, prime, stand_ins):
        """Returns x modulo the prime, or None if that would divide by zero."""
        if not isinstance(x, Surd):
            self.calculation.spend(0)
            below = x.denominator % prime
            return x.numerator * pow(below, -1, prime) % prime if below else None
        plain, times = (self.remainder(part, prime, stand_ins) for part in (x.plain, x.times))
        return None if None in (plain, times) else (plain + times * stand_ins[x.root]) % prime
