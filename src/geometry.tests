import ./helpers { at, line_through }

fn line(a: Point, b: Point) -> Curve { :line(line_through(a, b)) }

fn circle(take center: Point, radius_squared: Int) -> Curve {
  :circle(Circle { center, radius_squared: Number.from_int(radius_squared) })
}

test "every way that two curves can meet" {
  var tower = Tower.new()
  floor = line(at(0, 0), at(1, 0))
  ring = circle(at(0, 0), 25)
  expect Line.through(at(1, 1), at(1, 1)) is none
  for (first, second, expected) in [
    (floor, line(at(3, 1), at(4, 2)), Crossings.once(at(2, 0))),
    (floor, line(at(0, 1), at(5, 1)), Crossings.nowhere),
    (floor, line(at(7, 0), at(5, 0)), Crossings.everywhere),
    (floor, ring, Crossings.twice(at(-5, 0), at(5, 0))),
    (ring, line(at(7, 1), at(3, 4)), Crossings.once(at(3, 4))),
    (ring, line(at(6, 0), at(6, 1)), Crossings.nowhere),
    (ring, circle(at(6, 0), 25), Crossings.twice(at(3, -4), at(3, 4))),
    (ring, circle(at(6, 0), 1), Crossings.once(at(5, 0))),
    (ring, circle(at(4, 0), 1), Crossings.once(at(5, 0))),
    (ring, circle(at(7, 0), 1), Crossings.nowhere),
    (ring, circle(at(1, 0), 1), Crossings.nowhere),
    (ring, circle(at(0, 0), 1), Crossings.nowhere),
    (ring, ring, Crossings.everywhere),
  ] {
    expect crossings(edit tower, first, second) == expected
  }
}

type Coordinate = Int where -3 <= it <= 3
type Radius = Int where 1 <= it <= 20
data Spot { x: Coordinate, y: Coordinate }

fn Spot.point(self) -> Point { at(@x, @y) }

fn points_of(found: Crossings) -> List<Point> {
  match found {
    :nowhere | :everywhere => []
    :once(point) => [point]
    :twice(a, b) => [a, b]
  }
}

test "two circles cross on both, as often as the triangle inequality says" (
  a: Spot,
  b: Spot,
  a_squared: Radius,
  b_squared: Radius,
) {
  if a == b { return }
  var tower = Tower.new()
  points =
    points_of(crossings(edit tower, circle(a.point(), a_squared), circle(b.point(), b_squared)))

  // By Heron's formula, this is 16 times the squared area of the triangle of radii and centers.
  apart = (a.x - b.x).pow(2) + (a.y - b.y).pow(2)
  heron = 4 * a_squared * b_squared - (a_squared + b_squared - apart).pow(2)
  expect Set.of(points).size == heron.sign() + 1
  for point in points {
    expect distance_squared(tower, point, a.point()) == Number.from_int(a_squared)
    expect distance_squared(tower, point, b.point()) == Number.from_int(b_squared)
  }
}

test "a line through a circle's center crosses it twice, on both" (
  center: Spot,
  other: Spot,
  radius_squared: Radius,
) {
  diameter = Line.through(other.point(), center.point()) else return
  var tower = Tower.new()
  points = points_of(crossings(edit tower, :line(diameter), circle(center.point(), radius_squared)))
  expect Set.of(points).size == 2
  for point in points {
    expect distance_squared(tower, point, center.point()) == Number.from_int(radius_squared)
    expect cross(tower, point.minus(other.point()), diameter.direction).is_zero()
  }
}
