"""How a number is held. A value is either a Fraction or a Surd."""
from collections import namedtuple
from fractions import Fraction

ZERO = Fraction(0)
ONE = Fraction(1)
HALF = Fraction(1, 2)
MINUS_ONE = Fraction(-1)

# plain + times * root. Both parts are values that use only earlier roots, and `times` isn't zero.
Surd = namedtuple("Surd", "root plain times")


def surd(root, plain, times):
    return Surd(root, plain, times) if times else plain


def last_root(x):
    return x.root if isinstance(x, Surd) else -1


def split(x, root):
    """Returns x's plain part and its multiple of `root`. x may use no later root."""
    return (x.plain, x.times) if last_root(x) == root else (x, 0)


def roots_in(x):
    return {x.root} | roots_in(x.plain) | roots_in(x.times) if isinstance(x, Surd) else set()


def size_in_bits(fraction):
    return fraction.numerator.bit_length() + fraction.denominator.bit_length()


def whole_multiple(x, n):
    """Returns n * x with ints for its coefficients, whose denominators all have to divide n."""
    if isinstance(x, Surd):
        return Surd(x.root, whole_multiple(x.plain, n), whole_multiple(x.times, n))
    times, left_over = divmod(n, x.denominator)
    assert not left_over
    return x.numerator * times


def from_terms(terms):
    if not terms:
        return ZERO
    root = max(max(roots, default=-1) for roots, _ in terms)
    if root < 0:
        return terms[0][1]
    plain = [(roots, fraction) for roots, fraction in terms if root not in roots]
    times = [(roots[:-1], fraction) for roots, fraction in terms if root in roots]
    return Surd(root, from_terms(plain), from_terms(times))


def to_terms(x):
    if isinstance(x, Surd):
        times = [([*roots, x.root], fraction) for roots, fraction in to_terms(x.times)]
        return to_terms(x.plain) + times
    return [([], x)] if x else []
