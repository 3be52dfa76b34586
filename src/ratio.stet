// A number as the child wrote it. A decimal is taken at its word, so 0.333 isn't a third.
import big { Integer, Nat }
import ./arithmetic { Arithmetic, Number }

// It needn't be in its lowest terms.
pub data Ratio { numerator: Integer, denominator: Integer } where denominator.sign() > 0

pub fn Ratio.whole(n: Int) -> Ratio {
  Ratio { numerator: Integer.from_int(n), denominator: Integer.from_int(1) }
}

// Reads a number such as 3, 0.75 or 2/3, which has no sign.
pub fn Ratio.parse(text: Str) -> Ratio? {
  if text.cut('/') is (above, some(below)) {
    denominator = try parse_digits(below)
    if denominator.is_zero() { return none }
    return Ratio { numerator: try parse_digits(above), denominator }
  }

  (whole, after_point) = text.cut('.')
  places = after_point else ""
  Ratio {
    numerator: try parse_digits(whole + places),
    denominator: Integer.from_int(10).pow(places.size),
  }
}

fn parse_digits(text: Str) -> Integer? {
  (try Nat.parse_decimal(text, max_digits: text.size)).to_integer()
}

pub fn Ratio.negated(self) -> Ratio { Ratio { ..self, numerator: @numerator.neg() } }

pub fn Ratio.minus(self, other: Ratio) -> Ratio {
  Ratio {
    numerator: @numerator.mul(other.denominator).sub(other.numerator.mul(@denominator)),
    denominator: @denominator.mul(other.denominator),
  }
}

pub fn Ratio.of(self, n: Integer, rounding: Round) -> Integer {
  n.mul(@numerator).div_rounded(@denominator, rounding) else panic("a denominator is positive")
}

pub fn Ratio.number(self) -> Number {
  Arithmetic.divide([], Number.whole(@numerator), Number.whole(@denominator))
}

test "a decimal and a fraction are the same number" {
  expect Ratio.parse("0.750")?.number() == Ratio.parse("3/4")?.number()
  expect Ratio.parse("12")?.number() == Number.from_int(12)
  expect Ratio.parse("0.333")?.number() != Ratio.parse("1/3")?.number()
}

test "what isn't a number is refused" {
  expect Ratio.parse(each("", ".", "1/0", "1/", "/2", "1/2/3", "1.2.3", "0.5/2")) is none
}
