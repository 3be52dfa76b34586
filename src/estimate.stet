// Bounds on a number, for showing it to a person and for showing that it isn't zero. Nothing here
// can show that two numbers are equal.
import big { Integer, Nat }
import ./arithmetic { Bounds, Number }
import ./tower { Tower }

pub const shown_digits = 6

// The number times 2^bits is within the bounds.
pub data Estimate { bounds: Bounds, bits: Size }

pub fn Estimate.is_positive(self) -> Bool { @bounds.low.sign() > 0 }
pub fn Estimate.is_negative(self) -> Bool { @bounds.high.sign() < 0 }

pub fn Estimate.excludes_zero(self) -> Bool { @is_positive() or @is_negative() }

// Says whether zero is ruled out, and the bounds agree to well past the digits that are shown.
pub fn Estimate.is_sharp(self) -> Bool {
  width = @bounds.high.sub(@bounds.low).magnitude
  @excludes_zero() and width.bit_length() + 40 <= @bounds.low.magnitude.bit_length()
}

// Asks for more and more bits until the bounds are sharp. If the number is zero, that goes on until
// `enclose` fails.
pub fn sharpen<E>(enclose: fn(Size) -> Bounds fails E) -> Estimate {
  claim if succeeds { result.is_sharp() }

  var bits: Size = 64
  loop {
    estimate = Estimate { bounds: enclose(bits), bits }
    if estimate.is_sharp() { return estimate }
    bits *= 2
  }
}

pub fn decimal(tower: Tower, number: Number) -> Text {
  if number.is_zero() { return "0" }
  estimate = sharpen(bits => tower.bounds(number, bits))
  if estimate.is_negative() { "-{estimate.size_text()}" } else { estimate.size_text() }
}

// Returns the number without its sign, as in 0.866025 or 7.56888 × 10^-9.
pub fn Estimate.size_text(self) -> Text {
  require @is_sharp()

  (digits, exponent) = leading_digits(@bounds.low.magnitude, @bits)
  if 0 <= exponent < shown_digits { return with_point(digits, exponent + 1) }
  if -shown_digits <= exponent < 0 { return with_point("0".repeat(-exponent) + digits, 1) }
  "{with_point(digits, 1)} × 10^{exponent}"
}

// Rounds scaled / 2^bits, and returns its digits and the power of ten that the first stands for.
fn leading_digits(scaled: Nat, bits: Size) -> (Text, Int) {
  // Three bits are less than a digit, so this many places reach well past the first digit.
  places = max(bits - scaled.bit_length(), 0) / 3 + 2 * shown_digits
  all = scaled.mul(Nat.from_u64(10).pow(places)).shr(bits).decimal()
  with_spare = all[..shown_digits + 1].to_int() else panic("these are digits")
  rounded = "{(with_spare + 5) / 10}"
  carry = rounded.size - shown_digits
  (rounded[..shown_digits], all.size - 1 - places + carry)
}

fn with_point(digits: Str, whole_digits: Size) -> Text {
  var end = digits.size
  while end > whole_digits and digits[end - 1] == '0' { end -= 1 }
  if end == whole_digits { return digits[..end] }
  "{digits[..whole_digits]}.{digits[whole_digits..end]}"
}
