import ./estimate
import ./helpers { at, written }

fn from_axis(toward: Point, times: Int) -> Angle {
  Angle.between(Tower.new(), at(1, 0), toward, Ratio.whole(times))
}

table Compass | x: Int | y: Int | degrees: Int {
  east        | 2      | 0      | 0
  north_east  | 3      | 3      | 45
  north       | 0      | 1      | 90
  north_west  | -1     | 1      | 135
  west        | -5     | 0      | 180
  south_east  | 1      | -1     | 45
}

test "multiples of two angles are equal just when their degrees are" {
  for a in Compass.all {
    for b in Compass.all {
      for (a_times, b_times) in [(1, 1), (2, 1), (3, 1), (9, 1), (3, 4), (6, 4), (0, 1)] {
        expect are_equal(
          Tower.new(),
          from_axis(at(a.x, a.y), a_times),
          from_axis(at(b.x, b.y), b_times),
        ) == (a.degrees * a_times == b.degrees * b_times)
      }
    }
  }
}

test "whole turns aren't forgotten" {
  nine_eighths = from_axis(at(1, 1), 9)
  expect are_equal(Tower.new(), nine_eighths, Angle.degrees(Ratio.whole(405)))
  expect not are_equal(Tower.new(), nine_eighths, Angle.degrees(Ratio.whole(each(45, 225, 765))))
}

test "two angles differ by just their gap, taken in the right order" {
  // The angles of (2, 1) and (1, 3) aren't fractions of a degree, but they're 45° apart.
  for (a, a_times, b, b_times, gap) in [
    (at(1, 1), "1", at(-1, 0), "1/8", "22.5"),
    (at(1, 1), "1", at(-1, 1), "0.333333333333", "0.000000000045"),
    (at(-1, 0), "0.000000000001", at(2, 1), "0", "0.00000000018"),
    (at(0, 1), "1", at(1, 0), "1", "90"),
    (at(1, 3), "1", at(2, 1), "1", "45"),
    (at(1, 3), "0.001", at(2, 1), "0.001", "0.045"),
    (at(1, 3), "9", at(3, 4), "4.5", "405"),
  ] {
    tower = Tower.new()
    wide = Angle.between(tower, at(1, 0), a, written(a_times))
    narrow = Angle.between(tower, at(1, 0), b, written(b_times))
    expect differ_by(tower, wide, narrow, written(gap))
    expect differ_by(tower, narrow, wide, written(gap).negated())
    expect not differ_by(tower, narrow, wide, written(gap))
    expect not differ_by(tower, wide, narrow, written(gap).minus(written("1/2")))
  }
}

test "an angle that's a hair from a whole degree isn't taken for it" {
  long = Integer.from_int(10).pow(40)
  nearly = from_axis(Point { x: Number.whole(long), y: Number.whole(long.add_int(1)) }, 1)
  expect not differ_by(Tower.new(), nearly, Angle.degrees(written("22.5")), written("22.5"))
}

test "the bounds on a known angle hold it, and are tight" {
  way = each(Compass.all)
  bounds = from_axis(at(way.x, way.y), 1).bounds(Tower.new(), 500)
  exact = Integer.from_int(way.degrees).shl(500)
  expect bounds.low.compare(exact) <= 0 <= bounds.high.compare(exact)
  expect bounds.high.sub(bounds.low).compare(Integer.from_int(2)) <= 0
}

type Height = Int where 1 <= it <= 1_000_000_000_000

test "an angle's size agrees with atan2" (x: i32, y: Height) {
  size = estimate.sharpen(bits => from_axis(at(x, y), 1).bounds(Tower.new(), bits))
  degrees =
    size.bounds.low.divide_to_float(Integer.from_int(1).shl(size.bits)) else panic("it fits")
  expect (degrees / F64(y).atan2(F64(x)).to_degrees() - 1.0).abs() < 1e-11
}

type Exponent = Int where 0 <= it <= 8000

// Returns the number to the power of n.
fn power(tower: Tower, number: Number, n: Size) -> Number {
  if n == 0 { return Number.from_int(1) }
  even = tower.square(power(tower, number, n / 2))
  if n % 2 == 0 { even } else { tower.multiply(even, number) }
}

test "an angle's bounds don't depend on its arm's length" (way: Compass, n: Exponent, grows: Bool) {
  set_time_limit(120s)

  // The powers of √2 - 1 are tiny, and are written with huge terms that nearly cancel.
  var tower = Tower.new()
  step = tower.square_root(Number.from_int(2)).plus(Number.from_int(if grows { 1 } else { -1 }))
  arm = geometry.scaled(tower, at(way.x, way.y), power(tower, step, n))
  bounds = Angle.between(tower, at(1, 0), arm, Ratio.whole(1)).bounds(tower, 64)
  exact = Integer.from_int(way.degrees).shl(64)
  expect bounds.low.compare(exact) <= 0 <= bounds.high.compare(exact)
  expect bounds.high.sub(bounds.low).compare(Integer.from_int(2)) <= 0
}
