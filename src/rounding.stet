// Rounds a number to so many decimal places, from its true value. Bounds settle any number but one
// that's exactly halfway, which takes an exact calculation.
import big { Integer }
import ./angle
import ./arithmetic { Arithmetic, Bounds, Number, TooMuchWork }
import ./ratio { Ratio }
import ./tower { Tower }
import ./verdict { Comparison, Quantity }

pub type Places = Int where 0 <= it <= 12, "has to be a whole number from 0 to 12"

// A unit is a 1 in the last place, so 3.46 is 346 units.
pub data Rounded { units: Integer, places: Places }

pub fn Rounded.text(self) -> Text {
  if @units.negative { "-{@size_text()}" } else { @size_text() }
}

// Returns the number without its sign.
pub fn Rounded.size_text(self) -> Text {
  digits = @units.magnitude.decimal().pad_start(@places + 1, '0')
  if @places == 0 { return digits }
  point = digits.size - @places
  "{digits[..point]}.{digits[point..]}"
}

pub fn coordinate(tower: Tower, number: Number, places: Places) -> Rounded {
  // All that's within some bounds on the number rounds to the result. Or else the number is exactly
  // half a unit nearer to zero, or the work ran out on finding that out.
  claim if succeeds {
    result.places == places
      and (Ratio.number failed _
        or any Arithmetic.bounds(radicands, enclosed, bits) returned bounds {
          radicands == tower.radicands
            and enclosed == number
            and all_round_to(result.units, places, bounds, bits)
        }
        or any Ratio.number(value) returned exact {
          exact == number and is_half_inside(result.units, places, value)
        })
  }

  units = round(places, bits => tower.bounds(number, bits), value => value.number() == number)
  Rounded { units, places }
}

pub fn size(tower: Tower, take quantity: Quantity, places: Places) -> Rounded {
  gap(tower, quantity.against_zero(), places)
}

// Rounds the first quantity less the second.
pub fn gap(tower: Tower, comparison: Comparison, places: Places) -> Rounded {
  // All that's within some bounds on the gap rounds to the result, unless it may be exactly
  // halfway.
  claim if succeeds {
    result.places == places
      and (gap_equals failed _
        or any verdict.gap_bounds(roots, compared, bits) returned bounds {
          roots == tower
            and compared == comparison
            and all_round_to(result.units, places, bounds, bits)
        }
        or any gap_equals(roots, compared, value) returned true {
          roots == tower and compared == comparison and is_half_inside(result.units, places, value)
        })
  }

  units = round(
    places,
    bits => verdict.gap_bounds(tower, comparison, bits),
    value => gap_equals(tower, comparison, value),
  )

  Rounded { units, places }
}

// Says whether the gap is exactly this value, which has to have the gap's sign.
fn gap_equals(tower: Tower, comparison: Comparison, value: Ratio) -> Bool {
  squared = tower.square(value.number())
  match comparison {
    :lengths(first, second) => {
      // The square of √a - √b is a + b - √(4ab).
      root = first.plus(second).minus(squared)
      tower.sign(root) != :negative
        and tower.square(root) == tower.multiply(first.plus(first), second.plus(second))
    }
    :angles(first, second) => angle.differ_by(tower, first, second, value)
    :height(area, base_squared) => tower.square(area) == tower.multiply(squared, base_squared)
  }
}

spec fn all_round_to(units: Integer, places: Places, bounds: Bounds, bits: Size) -> Bool {
  is_nearest(units.value(), places, bounds.low.value(), bits)
    and is_nearest(units.value(), places, bounds.high.value(), bits)
}

// Says whether scaled / 2^bits rounds to `units`, with halfway going away from zero.
spec fn is_nearest(units: Int, places: Places, scaled: Int, bits: Size) -> Bool {
  doubled = 2 * scaled * big.power(10, places)
  (below, above) = ((2 * units - 1) * big.power(2, bits), (2 * units + 1) * big.power(2, bits))
  below < doubled < above or (doubled == below and units > 0) or (doubled == above and units < 0)
}

// Says whether the value is half a unit nearer to zero than `units` is.
spec fn is_half_inside(units: Integer, places: Places, value: Ratio) -> Bool {
  units.value() != 0
    and value.denominator.value() == 2 * big.power(10, places)
    and value.numerator.value() == 2 * units.value() + if units.value() < 0 { 1 } else { -1 }
}

// Returns the nearest count of units. Halfway rounds away from zero.
fn round(
  places: Places,
  enclose: fn(Size) -> Bounds fails TooMuchWork,
  is_exactly: fn(Ratio) -> Bool fails TooMuchWork,
) -> Integer {
  (low, high) = narrow(places, 1, enclose)
  if low.compare(high) == 0 { return low }

  halfway = Ratio { numerator: low.add(high), denominator: units_in_one(places).mul_int(2) }
  away_from_zero = if low.negative { low } else { high }
  is_halfway = is_exactly(halfway) catch TooMuchWork(_) {
    // If the tightest bounds can't tell it from halfway either, it's taken to be.
    return (narrow(places, 0, enclose).0) catch TooMuchWork(_) { away_from_zero }
  }

  if is_halfway { away_from_zero } else { narrow(places, 0, enclose).0 }
}

// Asks for more and more bits until the bounds, rounded to units, are at most `spread` apart.
fn narrow(
  places: Places,
  spread: Size,
  enclose: fn(Size) -> Bounds fails TooMuchWork,
) -> (Integer, Integer) {
  claim if succeeds { 0 <= result.1.value() - result.0.value() <= spread }

  var bits: Size = 64
  loop {
    bounds = enclose(bits)
    (low, high) = (nearest(bounds.low, bits, places), nearest(bounds.high, bits, places))
    prove bounds.low.value() * big.power(10, places) <= bounds.high.value() * big.power(10, places)
    prove low.value() <= high.value()
    prove if low.value() == high.value() { all_round_to(low, places, bounds, bits) }
    if high.compare(low.add_int(spread)) <= 0 { return (low, high) }
    bits *= 2
  }
}

// Rounds scaled / 2^bits to units.
fn nearest(scaled: Integer, bits: Size, places: Places) -> Integer {
  claim is_nearest(result.value(), places, scaled.value(), bits)

  Ratio { numerator: scaled, denominator: Integer.from_int(1).shl(bits) }.of(
    units_in_one(places),
    :half_up,
  )
}

fn units_in_one(places: Places) -> Integer { Integer.from_int(10).pow(places) }
