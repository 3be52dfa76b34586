// Angles, and their multiples. An angle is held as a direction, and adding two multiplies their
// directions as complex numbers, so "a third of" can be checked with no trigonometry.
import big { Integer, Nat }
import ./arithmetic { Arithmetic, Bounds, Number }
import ./geometry { Point }
import ./ratio { Ratio }
import ./tower { Tower }

// `factor` times the turn from the x axis to `direction`, which is from 0° to 180°.
pub type Angle { direction: Point, factor: Ratio }

// The opening between two steps, neither of which may be zero.
pub fn Angle.between(tower: Tower, u: Point, v: Point, take factor: Ratio) -> Angle {
  direction = Point { x: geometry.dot(tower, u, v), y: tower.abs(geometry.cross(tower, u, v)) }
  Angle { direction, factor }
}

// The smaller of the angles between two lines with these directions, which is from 0° to 90°.
pub fn Angle.between_lines(tower: Tower, u: Point, v: Point) -> Angle {
  var angle = Angle.between(tower, u, v, Ratio.whole(1))
  angle.direction.x = tower.abs(angle.direction.x)
  angle
}

pub fn Angle.degrees(amount: Ratio) -> Angle {
  Angle {
    direction: on_axis(-1),
    factor: Ratio { ..amount, denominator: amount.denominator.mul_int(180) },
  }
}

fn on_axis(x: Int) -> Point { Point { x: Number.from_int(x), y: Number.from_int(0) } }

pub fn Angle.is_zero(self, tower: Tower) -> Bool {
  @factor.numerator.is_zero() or (@direction.y.is_zero() and tower.sign(@direction.x) == :positive)
}

// Returns bounds on the angle in degrees, times 2^bits.
pub fn Angle.bounds(self, tower: Tower, bits: Size) -> Bounds {
  // Off the axis, they hold the multiple of anything within the bounds on the direction.
  claim if succeeds and not @factor.numerator.is_zero() and not @direction.y.is_zero() {
    any Arithmetic.angle_bounds(radicands, x, y, asked_bits) returned once {
      radicands == tower.radicands
        and x == @direction.x
        and y == @direction.y
        and asked_bits == bits
        and holds_multiples(result, @factor, once.low.value(), once.high.value())
    }
  }

  // On the axis, they hold the multiple of 0° or of 180°.
  claim if succeeds and not @factor.numerator.is_zero() and @direction.y.is_zero() {
    any Tower.sign(_, x) returned sign {
      once = if sign == :positive { 0 } else { 180 * big.power(2, bits) }
      x == @direction.x and holds_multiples(result, @factor, once, once)
    }
  }

  claim if succeeds and @factor.numerator.is_zero() {
    result.low.is_zero() and result.high.is_zero()
  }

  if @is_zero(tower) { return Bounds.zero() }

  straight = Integer.from_int(180).shl(bits)
  unscaled = if @direction.y.is_zero() {
    Bounds { low: straight, high: straight }
  } else {
    tower.angle_bounds(@direction.x, @direction.y, bits)
  }

  Bounds { low: @factor.of(unscaled.low, :floor), high: @factor.of(unscaled.high, :ceiling) }
}

spec fn holds_multiples(bounds: Bounds, factor: Ratio, low: Int, high: Int) -> Bool {
  (above, below) = (factor.numerator.value(), factor.denominator.value())
  bounds.low.value() * below <= low * above and high * above <= bounds.high.value() * below
}

// Clears the fractions, and compares a whole number of each angle.
pub fn are_equal(tower: Tower, a: Angle, b: Angle) -> Bool {
  if a.is_zero(tower) or b.is_zero(tower) { return a.is_zero(tower) and b.is_zero(tower) }
  a_count = a.factor.numerator.mul(b.factor.denominator).magnitude
  b_count = b.factor.numerator.mul(a.factor.denominator).magnitude
  common = a_count.gcd(b_count)
  first = repeated(tower, a.direction, divided(a_count, common))
  second = repeated(tower, b.direction, divided(b_count, common))
  first.half_turns == second.half_turns
    and geometry.cross(tower, first.direction, second.direction).is_zero()
}

// Says whether `a` less `b` is exactly this many degrees.
pub fn differ_by(tower: Tower, a: Angle, b: Angle, degrees: Ratio) -> Bool {
  // This spares an angle such as 51.4285° from being repeated a great many times.
  if a.exact_degrees(tower) is some(first) and b.exact_degrees(tower) is some(second) {
    return first.minus(second).minus(degrees).numerator.is_zero()
  }

  // Clear the fractions, so that the gap becomes a whole number of half turns.
  (p, q, gap) = (a.factor, b.factor, Angle.degrees(degrees).factor)
  a_count = p.numerator.mul(q.denominator).mul(gap.denominator).magnitude
  b_count = q.numerator.mul(p.denominator).mul(gap.denominator).magnitude
  half_turns = gap.numerator.mul(p.denominator).mul(q.denominator)
  common = a_count.gcd(b_count).gcd(half_turns.magnitude)
  first = repeated(tower, a.direction, divided(a_count, common))
  second = repeated(tower, b.direction, divided(b_count, common))
  first.half_turns.sub(second.half_turns).mul(common.to_integer()) == half_turns
    and geometry.cross(tower, first.direction, second.direction).is_zero()
}

// Returns the angle's size, if its direction is at a whole number of 256ths of a degree. Those
// include all that halving whole degrees can reach, within the depth that's supported.
fn Angle.exact_degrees(self, tower: Tower) -> Ratio? {
  if @factor.numerator.is_zero() { return Ratio.whole(0) }
  once = Angle { direction: @direction, factor: Ratio.whole(1) }
  bounds = once.bounds(tower, 64)
  guess = Ratio { numerator: bounds.high.shr(56), denominator: Integer.from_int(256) }
  if guess.numerator.shl(56).compare(bounds.low) < 0 { return none }
  if not are_equal(tower, once, Angle.degrees(guess)) { return none }
  Ratio {
    numerator: guess.numerator.mul(@factor.numerator),
    denominator: guess.denominator.mul(@factor.denominator),
  }
}

fn divided(n: Nat, divisor: Nat) -> Nat {
  (n.div_rem(divisor) else panic("neither factor is zero")).quotient
}

// Some half turns, and then less than one more. Counting them keeps 400° apart from 40°.
data Turn { half_turns: Integer, direction: Point }

// `direction` stands for less than a full turn.
fn Turn.new(tower: Tower, half_turns: Integer, take direction: Point) -> Turn {
  match tower.sign(direction.y) {
    :positive => Turn { half_turns, direction }
    :negative => Turn {
      half_turns: half_turns.add_int(1),
      direction: Point { x: direction.x.negated(), y: direction.y.negated() },
    }
    :zero => {
      extra = if tower.sign(direction.x) == :negative { 1 } else { 0 }
      Turn { half_turns: half_turns.add_int(extra), direction: on_axis(1) }
    }
  }
}

fn Turn.plus(self, tower: Tower, other: Turn) -> Turn {
  (u, v) = (@direction, other.direction)
  product = Point {
    x: tower.multiply(u.x, v.x).minus(tower.multiply(u.y, v.y)),
    y: tower.multiply(u.x, v.y).plus(tower.multiply(u.y, v.x)),
  }

  Turn(tower, @half_turns.add(other.half_turns), product)
}

fn repeated(tower: Tower, direction: Point, count: Nat) -> Turn {
  once = Turn(tower, Integer.from_int(0), direction)
  var total = Turn { half_turns: Integer.from_int(0), direction: on_axis(1) }
  for bit in reverse 0..count.bit_length() {
    total = total.plus(tower, total)
    if count.has_bit(bit) { total = total.plus(tower, once) }
  }

  total
}
