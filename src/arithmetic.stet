// Exact arithmetic on sums of fractions and square roots. arithmetic.py answers the port, and keeps
// nothing between calls.
//
// Root k is the positive square root of `radicands[k]`, which is written with whole coefficients
// and the roots before it, and isn't the square of any number that they can write. That gives each
// number exactly one form, so `==` on two Numbers compares their values.
import big { Integer, Nat }

// A fraction in its lowest terms, which isn't zero, times the roots with these positions.
pub data Term { numerator: Integer, denominator: Nat, roots: List<Size> }

// A sum of terms. Zero has none.
pub data Number { terms: List<Term> }

// The calculation would take too long. The limit counts operations and not seconds, so that a
// construction gets the same answer on every machine.
pub data TooMuchWork {}

pub port Arithmetic {
  add(a: Number, b: Number) readonly -> Number fails TooMuchWork
  subtract(a: Number, b: Number) readonly -> Number fails TooMuchWork
  multiply(radicands: [Number], a: Number, b: Number) readonly -> Number fails TooMuchWork

  // `b` can't be zero.
  divide(radicands: [Number], a: Number, b: Number) readonly -> Number fails TooMuchWork

  // Returns a number whose square is `a`, of either sign, if the roots so far can write one.
  find_square_root(radicands: [Number], a: Number) readonly -> Number? fails TooMuchWork

  // Returns a positive fraction f and a number r with whole coefficients, so that `a` is f * f * r.
  // No square of a number from 2 to 10,000 divides all of those. `a` can't be zero.
  pull_out_square(a: Number) readonly -> (Number, Number) fails TooMuchWork

  // The same, but r is a whole number, and f may have either sign and use the roots that `a` does.
  // None of those may be nested. Returns none if the root of `a` can only be written nested.
  unnest(radicands: [Number], a: Number) readonly -> (Number, Number)? fails TooMuchWork

  // Returns whole numbers, at most 2 apart, that `a` * 2^bits lies between.
  bounds(radicands: [Number], a: Number, bits: Size) readonly -> Bounds fails TooMuchWork

  // The same for the square root of `a`, which can't be negative. The tower needn't have that root.
  root_bounds(radicands: [Number], a: Number, bits: Size) readonly -> Bounds fails TooMuchWork

  // The same for `a` divided by the square root of `b`, which has to be positive.
  quotient_bounds(radicands: [Number], a: Number, b: Number, bits: Size) readonly -> Bounds
    fails TooMuchWork

  // The same for the degrees from the x axis to the point (x, y), where y is positive.
  angle_bounds(radicands: [Number], x: Number, y: Number, bits: Size) readonly -> Bounds
    fails TooMuchWork
}

pub data Bounds { low: Integer, high: Integer } where low.compare(high) <= 0

pub fn Bounds.zero() -> Bounds {
  Bounds { low: Integer.from_int(0), high: Integer.from_int(0) }
}

pub fn Number.whole(take n: Integer) -> Number {
  if n.is_zero() { return Number { terms: [] } }
  Number { terms: [Term { numerator: n, denominator: Nat.from_u64(1), roots: [] }] }
}

pub fn Number.from_int(n: Int) -> Number { Number.whole(Integer.from_int(n)) }

pub fn Number.is_zero(self) -> Bool { @terms.is_empty() }

pub fn Number.negated(self) -> Number {
  Number { terms: @terms.map(term => Term { ..term, numerator: term.numerator.neg() }) }
}

pub fn Number.plus(self, other: Number) -> Number { Arithmetic.add(self, other) }
pub fn Number.minus(self, other: Number) -> Number { Arithmetic.subtract(self, other) }
