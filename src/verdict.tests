import big { Integer }
import ./geometry { Point }
import ./helpers { at, written }
import ./ratio { Ratio }

fn lengths(first_squared: Int, second_squared: Int) -> Comparison {
  :lengths(Number.from_int(first_squared), Number.from_int(second_squared))
}

test "a miss says how far and which way" {
  :missed(miss) = judge(Tower.new(), lengths(2, 4)) else panic("√2 isn't 2")
  expect miss.gap.is_negative() and miss.gap.size_text() == "0.585786"
  expect miss.first is :about(first) and first.size_text() == "1.41421"
}

test "lengths that agree to a thousand places still miss" {
  huge = Integer.from_int(10).pow(2000)
  comparison = Comparison.lengths(Number.whole(huge.add_int(1)), Number.whole(huge))
  expect judge(Tower.new(), comparison) is :missed(miss) and miss.gap.size_text() == "5 × 10^-1001"
}

test "lengths are confirmed just when they're equal" (first: u8, second: u8) {
  verdict = judge(Tower.new(), lengths(first, second))
  if first == second {
    expect verdict == :confirmed
  } else {
    expect verdict is :missed(miss) and miss.gap.is_positive() == (first > second)
  }
}

test "a miss that can't be measured is undecided" {
  huge = Number.whole(Integer.from_int(1).shl(2_000_000))
  expect judge(Tower.new(), :lengths(huge, Number.from_int(1))) == :undecided
}

// Returns the directions of 3°, 6° and so on up to 180°, which are all the whole degrees that a
// ruler and compass can draw.
fn whole_degree_directions(edit tower: Tower) -> List<Point> {
  five = tower.square_root(Number.from_int(5))
  three = tower.square_root(Number.from_int(3))
  one = Number.from_int(1)
  eighteen = Point {
    x: tower.square_root(Number.from_int(10).plus(five).plus(five)),
    y: five.minus(one),
  }

  less_fifteen = Point { x: three.plus(one), y: one.minus(three) }
  step = turned(tower, eighteen, less_fifteen)
  var directions: List<Point> = [step]
  for n in 1..60 { directions.push(turned(tower, directions[n - 1], step)) }
  directions
}

fn turned(tower: Tower, u: Point, v: Point) -> Point {
  Point {
    x: tower.multiply(u.x, v.x).minus(tower.multiply(u.y, v.y)),
    y: tower.multiply(u.x, v.y).plus(tower.multiply(u.y, v.x)),
  }
}

// Bounds get the first try at an angle, so one that's off by a bit would mark these wrong.
test "every whole number of degrees that can be drawn is confirmed, and a hair more misses" {
  set_time_limit(120s)
  var tower = Tower.new()
  east = at(1, 0)
  for index, direction in whole_degree_directions(edit tower) {
    drawn = Angle.between(tower, east, direction, Ratio.whole(1))
    degrees = 3 * (index + 1)
    expect judge(tower, :angles(drawn, Angle.degrees(Ratio.whole(degrees)))) == :confirmed

    more = written("{degrees}.{"0".repeat(69)}1")
    expect judge(tower, :angles(drawn, Angle.degrees(more))) is :missed(miss)
      and miss.gap.is_negative()
      and miss.gap.size_text() == "1 × 10^-70"
  }
}

test "equal angles that are too much work to compare are undecided, and not wrong" {
  set_time_limit(120s)
  huge = Number.whole(Integer.from_int(1).shl(500_000))
  east = at(1, 0)
  drawn = Angle.between(Tower.new(), east, Point { x: huge, y: huge }, Ratio.whole(1))
  stated = Angle.degrees(Ratio.whole(45))
  expect not is_plainly_apart(Tower.new(), :angles(drawn, stated))
  expect angle.are_equal(Tower.new(), drawn, stated) fails TooMuchWork {}
  expect judge(Tower.new(), :angles(drawn, stated)) == :undecided
}
