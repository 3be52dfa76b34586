"""The primes that the other modules try."""
from math import isqrt


def sieve(limit):
    """Returns a flag for each number from 0 up to the limit. From 2 on, it's set for a prime."""
    flags = bytearray([1]) * limit
    for n in range(2, isqrt(limit) + 1):
        if flags[n]:
            flags[n * n :: n] = bytes(len(range(n * n, limit, n)))
    return flags


# Each root halves the share of primes that Remainders can use, so these last for about 13 roots.
# Loose ones need no stand-in, and don't count.
IS_PRIME = sieve(1 << 18)
