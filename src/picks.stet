// Picks an exact value for each free choice, within the band that bands.stet gives it.
//
// A pick depends only on the try and on the steps above it, so a child's steps can't move a
// problem's points. It's made with fractions alone, so it needs no new square root.
import big { Integer }
import random
import ./arithmetic { Number }
import ./bands { Band, Dealer, TryNumber }
import ./estimate
import ./geometry { Line, Point }
import ./ratio { Ratio }
import ./tower { Tower }

// The numbers strictly between these two, which are in thousandths.
data Span { low: Int, high: Int } where -20_000 <= low and low + 4 <= high <= 20_000

fn span(low: Int, high: Int) -> Span { Span { low, high } }

// The way from A to B, for a point between them.
table share_of(band: Band) -> Span {
  :first  => span(10, 100)
  :second => span(150, 400)
  :third  => span(400, 600)
  :fourth => span(600, 850)
  :fifth  => span(900, 990)
}

// How far a point off AB is along that line and aside from it, in lengths of AB.
data Offset { along: Span, aside: Span }

table offset(band: Band) -> Offset {
  :first  => Offset { along: span(-1500, -200), aside: span(-1500, -500) }
  :second => Offset { along: span(550, 900), aside: span(-250, -20) }
  :third  => Offset { along: span(100, 450), aside: span(500, 1000) }
  :fourth => Offset { along: span(1200, 2500), aside: span(20, 250) }
  :fifth  => Offset { along: span(-2000, 3000), aside: span(3000, 8000) }
}

// The tangent of half of a turn around a circle. Those turns are 72° apart, give or take 18°, so
// that every quarter of the circle gets one.
table half_tangent_of(band: Band) -> Span {
  :first  => span(-12_700, -4170)
  :second => span(-1170, -860)
  :third  => span(-240, -80)
  :fourth => span(420, 610)
  :fifth  => span(1640, 2410)
}

// Which earlier point's distance from the center a radius is a multiple of.
type Landmark = nearest | farthest

// Three bands of five are middling, here and in `excess`. So two free circles are both middling in
// some try, where they can meet, and a method that needs them to be equal gets as far as missing.
table reach(band: Band) -> (Landmark, Span) {
  :first  => (:nearest, span(10, 50))
  :second => (:nearest, span(550, 950))
  :third  => (:farthest, span(550, 950))
  :fourth => (:farthest, span(1050, 1450))
  :fifth  => (:farthest, span(5000, 20_000))
}

// How far a radius is over its least length, as a multiple of that length plus half of AB.
table excess(band: Band) -> Span {
  :first  => span(2, 10)
  :second => span(100, 450)
  :third  => span(520, 660)
  :fourth => span(1500, 3000)
  :fifth  => span(5000, 20_000)
}

// Where a free point may be. `spoke` leads from a circle's center to some point on it.
pub type Region = between(Line) | off(Line) | on(center: Point, spoke: Point)

// How far each earlier point is from a new circle's center, and each earlier circle's radius.
pub data Surroundings { distances_squared: List<Number>, radii_squared: List<Number> }

// Says whether a circle of this size would pass through an earlier point, or repeat a radius.
fn Surroundings.has(self, radius_squared: Number) -> Bool {
  @distances_squared.has(radius_squared) or @radii_squared.has(radius_squared)
}

type Denominator = Int where it >= 1000

pub type Picker { dealer: Dealer, last_prime: Denominator = 1000 }

pub fn Picker.new(try_number: TryNumber) -> Picker { Picker { dealer: Dealer(try_number) } }

// Returns a point of the region that isn't one of the earlier points.
pub fn Picker.point(edit self, tower: Tower, region: Region, earlier: [Point]) -> Point {
  claim if succeeds { not earlier.has(result) }

  // A point between A and B is more than none of the way from A to B, and less than all of it.
  claim if succeeds and region is :between(line) {
    any Ratio.number(share) returned steps {
      0 < share.numerator.value() < share.denominator.value()
        and Line.at(line, tower, steps) returned result
    }
  }

  // A point off AB is moved aside from the line by a fraction that isn't zero.
  claim if succeeds and region is :off(line) {
    any Ratio.number(aside) returned steps {
      aside.numerator.value() != 0 and any geometry.scaled(_, step, factor) returned sideways {
        step == line.direction.turned_left()
          and factor == steps
          and any Line.at(on, _, _) returned foot {
            on == line and Point.plus(foot, sideways) returned result
          }
      }
    }
  }

  band = @dealer.deal_to_point()
  loop {
    candidate = match region {
      :between(line) => line.at(tower, @fraction(share_of(band)).number())
      :off(line) => {
        foot = line.at(tower, @fraction(offset(band).along).number())
        foot.plus(
          geometry.scaled(
            tower,
            line.direction.turned_left(),
            @fraction(offset(band).aside).number(),
          )
        )
      }
      :on(center, spoke) => center.plus(turned(tower, spoke, @fraction(half_tangent_of(band))))
    }

    if not earlier.has(candidate) { return candidate }
  }
}

// Returns a step that's as long as a circle's free radius.
pub fn Picker.any_spoke(edit self, tower: Tower, around: Surroundings) -> Point {
  (landmark, multiples) = reach(@dealer.deal_to_radius())
  unit = Point { x: rough_distance(tower, around, landmark).number(), y: Number.from_int(0) }
  loop {
    candidate = geometry.scaled(tower, unit, @fraction(multiples).number())
    if not around.has(geometry.dot(tower, candidate, candidate)) { return candidate }
  }
}

// The same, for a radius that has to be longer than `least` times the step.
pub fn Picker.spoke_over(
  edit self,
  tower: Tower,
  least: Ratio,
  step: Point,
  around: Surroundings,
) -> Point {
  claim if succeeds and least.numerator.value() >= 0 {
    any Ratio.number(multiple) returned steps {
      is_over(multiple, least) and geometry.scaled(tower, step, steps) returned result
    }
  }

  band = @dealer.deal_to_radius()
  loop {
    candidate = geometry.scaled(tower, step, @fraction_over(least, band).number())
    if not around.has(geometry.dot(tower, candidate, candidate)) { return candidate }
  }
}

// Returns a fraction within 1% of the landmark's distance, or 1 if no point is away from the
// center. The exact distance could bring in roots that the method itself never uses.
fn rough_distance(tower: Tower, around: Surroundings, landmark: Landmark) -> Ratio {
  sizes = around.distances_squared
    .filter(squared => not squared.is_zero())
    .map(squared => rough_root(tower, squared))
  found = match landmark {
    :nearest => sizes.min()
    :farthest => sizes.max()
  }

  (exponent, leading_bits) = found else return Ratio.whole(1)
  Ratio {
    numerator: Integer.from_int(leading_bits).shl(max(exponent, 0)),
    denominator: Integer.from_int(1).shl(max(-exponent, 0)),
  }
}

// Returns e and an eight-bit m, where the root is about m * 2^e. Such pairs sort as the roots do.
fn rough_root(tower: Tower, squared: Number) -> (Int, Int) {
  root = estimate.sharpen(bits => tower.root_bounds(squared, bits))
  dropped = root.bounds.low.magnitude.bit_length() - 8
  (dropped - root.bits, root.bounds.low.shr(dropped).to_int() else panic("it has eight bits"))
}

// Turns a step by the angle whose half has this tangent, which keeps its length exactly.
fn turned(tower: Tower, step: Point, half_tangent: Ratio) -> Point {
  (up, across) = (half_tangent.numerator, half_tangent.denominator)
  denominator = across.mul(across).add(up.mul(up))
  cosine = Ratio { numerator: across.mul(across).sub(up.mul(up)), denominator }
  sine = Ratio { numerator: across.mul(up).mul_int(2), denominator }
  geometry.scaled(tower, step, cosine.number())
    .plus(geometry.scaled(tower, step.turned_left(), sine.number()))
}

// Each fraction of a try has its own large prime below the line. So none is a plain fraction, and
// no two are equal, or add up to one.
fn Picker.fraction(edit self, within_span: Span) -> Ratio {
  claim within_span.low * result.denominator.value() < 1000 * result.numerator.value()
  claim 1000 * result.numerator.value() < within_span.high * result.denominator.value()

  prime = next_prime(@last_prime)
  @last_prime = prime
  lowest = (within_span.low * prime).floor_div(1000) + 1
  highest = (within_span.high * prime).ceil_div(1000) - 1
  var generator = random.stream(prime, @dealer.try_number)
  drawn = generator.between(lowest, highest - 1)
  numerator = if drawn % prime == 0 { drawn + 1 } else { drawn }
  Ratio { numerator: Integer.from_int(numerator), denominator: Integer.from_int(prime) }
}

// Returns least + excess * (least + 1/2). The half keeps the bands apart even if `least` is 0.
fn Picker.fraction_over(edit self, least: Ratio, band: Band) -> Ratio {
  claim if least.numerator.value() >= 0 { is_over(result, least) }

  extra = @fraction(excess(band))
  doubled = least.numerator.mul_int(2)
  Ratio {
    numerator: doubled.mul(extra.denominator)
      .add(extra.numerator.mul(doubled.add(least.denominator))),
    denominator: least.denominator.mul(extra.denominator).mul_int(2),
  }
}

spec fn is_over(a: Ratio, b: Ratio) -> Bool {
  a.numerator.value() * b.denominator.value() > b.numerator.value() * a.denominator.value()
}

fn next_prime(after: Denominator) -> Denominator {
  var candidate = after + 1
  while not is_prime(candidate) { candidate += 1 }
  candidate
}

fn is_prime(n: Denominator) -> Bool {
  for divisor in 2..=n.isqrt() {
    if n % divisor == 0 { return false }
  }

  true
}
