// Rounds a number to so many decimal places, from its true value. Bounds settle any number but one
// that's exactly halfway, which takes an exact calculation.
import big { Integer }
import ./arithmetic { Bounds, Number, TooMuchWork }
import ./ratio { Ratio }
import ./tower { Tower }

pub type Places = Int where 0 <= it <= 12, "has to be a whole number from 0 to 12"

// A unit is a 1 in the last place, so 3.46 is 346 units.
pub data Rounded { units: Integer, places: Places }

pub fn Rounded.text(self) -> Text {
  if @units.negative { "-{@size_text()}" } else { @size_text() }
}

// Returns the number without its sign.
pub fn Rounded.size_text(self) -> Text {
  digits = @units.magnitude.decimal().pad_start(@places + 1, '0')
  if @places == 0 { return digits }
  point = digits.size - @places
  "{digits[..point]}.{digits[point..]}"
}

pub fn coordinate(tower: Tower, number: Number, places: Places) -> Rounded {
  units = round(places, bits => tower.bounds(number, bits), value => value.number() == number)
  Rounded { units, places }
}

// Returns the nearest count of units. Halfway rounds away from zero.
fn round(
  places: Places,
  enclose: fn(Size) -> Bounds fails TooMuchWork,
  is_exactly: fn(Ratio) -> Bool fails TooMuchWork,
) -> Integer {
  (low, high) = narrow(places, 1, enclose)
  if low == high { return low }

  halfway = Ratio { numerator: low.add(high), denominator: units_in_one(places).mul_int(2) }
  away_from_zero = if low.negative { low } else { high }
  if is_exactly(halfway) { away_from_zero } else { narrow(places, 0, enclose).0 }
}

// Asks for more and more bits until the bounds, rounded to units, are at most `spread` apart.
fn narrow(
  places: Places,
  spread: Size,
  enclose: fn(Size) -> Bounds fails TooMuchWork,
) -> (Integer, Integer) {
  var bits: Size = 64
  loop {
    bounds = enclose(bits)
    (low, high) = (nearest(bounds.low, bits, places), nearest(bounds.high, bits, places))
    if high.compare(low.add_int(spread)) <= 0 { return (low, high) }
    bits *= 2
  }
}

// Rounds scaled / 2^bits to units.
fn nearest(scaled: Integer, bits: Size, places: Places) -> Integer {
  Ratio { numerator: scaled, denominator: Integer.from_int(1).shl(bits) }.of(
    units_in_one(places),
    :half_up,
  )
}

fn units_in_one(places: Places) -> Integer { Integer.from_int(10).pow(places) }
