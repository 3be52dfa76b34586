// Turns a claim about a figure into the two quantities that are equal just when it's true.
import ./angle { Angle }
import ./arithmetic { Arithmetic, Number }
import ./figure { Figure }
import ./geometry { Point }
import ./ratio { Ratio }
import ./verdict { Comparison, Quantity }
import ./worksheet { Length, Opening, Segment, Statement }

// The claim speaks of the direction from one point to another, but they're the same point.
pub data NoDirection { start: Text, end: Text }

pub fn comparison(drawn: Figure, statement: Statement) -> Comparison {
  match statement {
    :equal_lengths(first, second) => :lengths(squared(drawn, first), squared(drawn, second))
    :equal_angles(first, second) => :angles(angle_of(drawn, first), angle_of(drawn, second))
    :parallel(first, second) => :angles(slant(drawn, first, second), Angle.degrees(Ratio.whole(0)))
    :perpendicular(first, second) =>
      :angles(slant(drawn, first, second), Angle.degrees(Ratio.whole(90)))
    :same_point(start, end) =>
      Quantity.length(drawn.length_squared(Segment { start, end })).against_zero()
    :midpoint(point, segment) =>
      Quantity.length(squared_from_middle(drawn, drawn.position(point), segment)).against_zero()
    :on_line(point, segment) => height_above(drawn, drawn.position(point), segment)
    :on_circle(point, name) => {
      circle = drawn.circle(name).shape
      from_center = geometry.distance_squared(drawn.tower, circle.center, drawn.position(point))
      :lengths(from_center, circle.radius_squared)
    }
  }
}

fn squared_from_middle(drawn: Figure, point: Point, segment: Segment) -> Number {
  half = Arithmetic.divide([], Number.from_int(1), Number.from_int(2))
  ends = drawn.position(segment.start).plus(drawn.position(segment.end))
  geometry.distance_squared(drawn.tower, point, geometry.scaled(drawn.tower, ends, half))
}

fn height_above(drawn: Figure, point: Point, segment: Segment) -> Comparison {
  along = direction(drawn, segment.start, segment.end)
  area = geometry.cross(drawn.tower, along, point.minus(drawn.position(segment.start)))
  :height(drawn.tower.abs(area), drawn.length_squared(segment))
}

fn squared(drawn: Figure, length: Length) -> Number {
  factor_squared = drawn.tower.square(length.factor.number())
  segment = length.segment else return factor_squared
  drawn.tower.multiply(factor_squared, drawn.length_squared(segment))
}

fn angle_of(drawn: Figure, opening: Opening) -> Angle {
  corner = opening.corner else return Angle.degrees(opening.factor)
  Angle.between(
    drawn.tower,
    direction(drawn, corner.vertex, corner.start),
    direction(drawn, corner.vertex, corner.end),
    opening.factor,
  )
}

fn slant(drawn: Figure, first: Segment, second: Segment) -> Angle {
  Angle.between_lines(
    drawn.tower,
    direction(drawn, first.start, first.end),
    direction(drawn, second.start, second.end),
  )
}

fn direction(drawn: Figure, start: Str, end: Str) -> Point {
  if drawn.position(start) == drawn.position(end) { fail NoDirection { start, end } }
  drawn.position(end).minus(drawn.position(start))
}
