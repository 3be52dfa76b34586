"""The Python side of arithmetic.stet. Each function turns Numbers into values, and calls surds/."""
from fractions import Fraction

from stet import Bounds, Number, Term
from surds import square_factors, square_roots, unnesting
from surds.calculation import Calculation
from surds.enclosure import Enclosure, tighten
from surds.values import from_terms, to_terms


def decode(number):
    return from_terms([(t.roots, Fraction(t.numerator, t.denominator)) for t in number.terms])


def encode(x):
    return Number([Term(f.numerator, f.denominator, roots) for roots, f in to_terms(x)])


def among(radicands):
    return Calculation(lambda root: decode(radicands[root]))


def add(a, b):
    return encode(Calculation().add(decode(a), decode(b)))


def subtract(a, b):
    return encode(Calculation().subtract(decode(a), decode(b)))


def multiply(radicands, a, b):
    return encode(among(radicands).multiply(decode(a), decode(b)))


def divide(radicands, a, b):
    return encode(among(radicands).divide(decode(a), decode(b)))


def find_square_root(radicands, a):
    found = square_roots.find(among(radicands), decode(a), range(len(radicands)))
    return None if found is None else encode(found)


def pull_out_square(a):
    factor, rest = square_factors.pull_out_square(Calculation(), decode(a))
    return encode(factor), encode(rest)


def unnest(radicands, a):
    found = unnesting.unnest(among(radicands), decode(a))
    return None if found is None else tuple(map(encode, found))


def bounds(radicands, a, bits):
    x = decode(a)
    return Bounds(*tighten(among(radicands), bits, lambda enclosure: enclosure.of(x)))


def root_bounds(radicands, a, bits):
    x = decode(a)
    return Bounds(*tighten(among(radicands), bits, lambda enclosure: enclosure.of_root(x)))


def quotient_bounds(radicands, a, b, bits):
    x, y = decode(a), decode(b)
    return Bounds(*tighten(among(radicands), bits, lambda enclosure: enclosure.of_quotient(x, y)))


def angle_bounds(radicands, x, y, bits):
    point = decode(x), decode(y)
    return Bounds(*tighten(among(radicands), bits, lambda enclosure: enclosure.of_angle(*point)))
