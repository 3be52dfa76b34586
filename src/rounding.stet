// Rounds a number to so many decimal places, from its true value. Bounds settle any number but one
// that's exactly halfway, which takes an exact calculation.
import big { Integer }
import ./angle { Angle }
import ./arithmetic { Bounds, Number, TooMuchWork }
import ./ratio { Ratio }
import ./tower { Tower }
import ./verdict { Comparison }

pub type Places = Int where 0 <= it <= 12, "has to be a whole number from 0 to 12"

// A unit is a 1 in the last place, so 3.46 is 346 units.
pub data Rounded { units: Integer, places: Places }

pub fn Rounded.text(self) -> Text {
  if @units.negative { "-{@size_text()}" } else { @size_text() }
}

// Returns the number without its sign.
pub fn Rounded.size_text(self) -> Text {
  digits = @units.magnitude.decimal().pad_start(@places + 1, '0')
  if @places == 0 { return digits }
  point = digits.size - @places
  "{digits[..point]}.{digits[point..]}"
}

pub fn coordinate(tower: Tower, number: Number, places: Places) -> Rounded {
  units = round(places, bits => tower.bounds(number, bits), value => value.number() == number)
  Rounded { units, places }
}

pub fn length(tower: Tower, squared: Number, places: Places) -> Rounded {
  gap(tower, :lengths(squared, Number.from_int(0)), places)
}

pub fn first_quantity(tower: Tower, comparison: Comparison, places: Places) -> Rounded {
  match comparison {
    :lengths(first, _) => length(tower, first, places)
    :angles(first, _) => gap(tower, :angles(first, Angle.degrees(Ratio.whole(0))), places)
    :height(_, _) => gap(tower, comparison, places)
  }
}

// Rounds the first quantity less the second.
pub fn gap(tower: Tower, comparison: Comparison, places: Places) -> Rounded {
  units = round(
    places,
    bits => verdict.gap_bounds(tower, comparison, bits),
    value => is_gap(tower, comparison, value),
  )

  Rounded { units, places }
}

// Says whether the gap is exactly this value, which has to have the gap's sign.
fn is_gap(tower: Tower, comparison: Comparison, value: Ratio) -> Bool {
  squared = tower.square(value.number())
  match comparison {
    :lengths(first, second) => {
      // The square of √a - √b is a + b - √(4ab).
      root = first.plus(second).minus(squared)
      tower.sign(root) != :negative
        and tower.square(root) == tower.multiply(first.plus(first), second.plus(second))
    }
    :angles(first, second) => angle.differ_by(tower, first, second, value)
    :height(area, base_squared) => tower.square(area) == tower.multiply(squared, base_squared)
  }
}

// Returns the nearest count of units. Halfway rounds away from zero.
fn round(
  places: Places,
  enclose: fn(Size) -> Bounds fails TooMuchWork,
  is_exactly: fn(Ratio) -> Bool fails TooMuchWork,
) -> Integer {
  (low, high) = narrow(places, 1, enclose)
  if low == high { return low }

  halfway = Ratio { numerator: low.add(high), denominator: units_in_one(places).mul_int(2) }
  away_from_zero = if low.negative { low } else { high }
  is_halfway = is_exactly(halfway) catch TooMuchWork(_) {
    // If the tightest bounds can't tell it from halfway either, it's taken to be.
    return (narrow(places, 0, enclose).0) catch TooMuchWork(_) { away_from_zero }
  }

  if is_halfway { away_from_zero } else { narrow(places, 0, enclose).0 }
}

// Asks for more and more bits until the bounds, rounded to units, are at most `spread` apart.
fn narrow(
  places: Places,
  spread: Size,
  enclose: fn(Size) -> Bounds fails TooMuchWork,
) -> (Integer, Integer) {
  var bits: Size = 64
  loop {
    bounds = enclose(bits)
    (low, high) = (nearest(bounds.low, bits, places), nearest(bounds.high, bits, places))
    if high.compare(low.add_int(spread)) <= 0 { return (low, high) }
    bits *= 2
  }
}

// Rounds scaled / 2^bits to units.
fn nearest(scaled: Integer, bits: Size, places: Places) -> Integer {
  Ratio { numerator: scaled, denominator: Integer.from_int(1).shl(bits) }.of(
    units_in_one(places),
    :half_up,
  )
}

fn units_in_one(places: Places) -> Integer { Integer.from_int(10).pow(places) }
