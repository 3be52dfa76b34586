// Picks exact values for a worksheet's free choices, in the way that README.md describes.
//
// A pick depends only on the try and on the steps above it, so a child's steps can't move a
// problem's points. It's made with fractions alone, so it needs no new square root.
import big { Integer }
import random
import ./geometry { Line, Point }
import ./ratio { Ratio }
import ./tower { Tower }
import ./worksheet { TryNumber, free_tries }

// The numbers strictly between these two, which are in thousandths.
data Span { low: Int, high: Int } where -20_000 <= low and low + 4 <= high <= 20_000

fn span(low: Int, high: Int) -> Span { Span { low, high } }

// What a choice allows is cut into five bands, and each try takes another.
//
// `share` is the way from A to B, for a point between them. `along` and `aside` place a point off
// AB, in lengths of AB. `half_tangent` is the tangent of half of a turn around a circle, and those
// turns are 72° apart, give or take 18°, so that every quarter of the circle gets one.
table Band | share: Span    | along: Span       | aside: Span       | half_tangent: Span {
  first    | span(10, 100)  | span(-1500, -200) | span(-1500, -500) | span(-12_700, -4170)
  second   | span(150, 400) | span(550, 900)    | span(-250, -20)   | span(-1170, -860)
  third    | span(400, 600) | span(100, 450)    | span(500, 1000)   | span(-240, -80)
  fourth   | span(600, 850) | span(1200, 2500)  | span(20, 250)     | span(420, 610)
  fifth    | span(900, 990) | span(-2000, 3000) | span(3000, 8000)  | span(1640, 2410)
}

// The order in which each choice in turn takes the bands. If two choices kept in step, a method
// could rely on it, so picks.tests says how these have to differ.
const band_orders = [
  [2, 1, 3, 0, 4],
  [4, 3, 2, 1, 0],
  [0, 2, 4, 3, 1],
  [1, 4, 0, 2, 3],
  [3, 0, 1, 4, 2],
  [0, 1, 2, 3, 4],
  [3, 0, 4, 2, 1],
  [2, 3, 1, 4, 0],
  [4, 2, 0, 1, 3],
  [1, 4, 3, 0, 2],
]

// Where a free point may be. `spoke` leads from a circle's center to some point on it.
pub type Region = between(Line) | off(Line) | on(center: Point, spoke: Point)

type Denominator = Int where it >= 1000

pub type Picker { try_number: TryNumber, choices_made: Size = 0, last_prime: Denominator = 1000 }

pub fn Picker.new(try_number: TryNumber) -> Picker { Picker { try_number } }

// Returns a point of the region that isn't one of the earlier points.
pub fn Picker.point(edit self, tower: Tower, region: Region, earlier: [Point]) -> Point {
  band = @next_band()
  loop {
    candidate = match region {
      :between(line) => line.at(tower, @fraction(band.share).number())
      :off(line) => {
        foot = line.at(tower, @fraction(band.along).number())
        foot.plus(
          geometry.scaled(tower, line.direction.turned_left(), @fraction(band.aside).number())
        )
      }
      :on(center, spoke) => center.plus(turned(tower, spoke, @fraction(band.half_tangent)))
    }

    if not earlier.has(candidate) { return candidate }
  }
}

// Turns a step by the angle whose half has this tangent, which keeps its length exactly.
fn turned(tower: Tower, step: Point, half_tangent: Ratio) -> Point {
  (up, across) = (half_tangent.numerator, half_tangent.denominator)
  denominator = across.mul(across).add(up.mul(up))
  cosine = Ratio { numerator: across.mul(across).sub(up.mul(up)), denominator }
  sine = Ratio { numerator: across.mul(up).mul_int(2), denominator }
  geometry.scaled(tower, step, cosine.number())
    .plus(geometry.scaled(tower, step.turned_left(), sine.number()))
}

fn Picker.next_band(edit self) -> Band {
  order = band_orders[@choices_made % band_orders.size]
  shift = @choices_made / band_orders.size
  @choices_made += 1
  Band.all[(order[@try_number] + shift) % free_tries]
}

// Each fraction of a try has its own large prime below the line. So none is a plain fraction, and
// no two are equal, or add up to one.
fn Picker.fraction(edit self, within_span: Span) -> Ratio {
  prime = next_prime(@last_prime)
  @last_prime = prime
  lowest = (within_span.low * prime).floor_div(1000) + 1
  highest = (within_span.high * prime).ceil_div(1000) - 1
  var generator = random.stream(prime, @try_number)
  drawn = generator.between(lowest, highest - 1)
  numerator = if drawn % prime == 0 { drawn + 1 } else { drawn }
  Ratio { numerator: Integer.from_int(numerator), denominator: Integer.from_int(prime) }
}

fn next_prime(after: Denominator) -> Denominator {
  var candidate = after + 1
  while not is_prime(candidate) { candidate += 1 }
  candidate
}

fn is_prime(n: Denominator) -> Bool {
  for divisor in 2..=n.isqrt() {
    if n % divisor == 0 { return false }
  }

  true
}
