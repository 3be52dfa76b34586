// Turns a claim about a figure into the two quantities that are equal just when it's true.
import ./angle { Angle }
import ./arithmetic { Number }
import ./figure { Figure }
import ./geometry { Point }
import ./verdict { Comparison }
import ./worksheet { Length, Opening, Statement }

// The claim speaks of the direction from one point to another, but they're the same point.
pub data NoDirection { start: Text, end: Text }

pub fn comparison(drawn: Figure, statement: Statement) -> Comparison {
  match statement {
    :equal_lengths(first, second) => :lengths(squared(drawn, first), squared(drawn, second))
    :equal_angles(first, second) => :angles(angle_of(drawn, first), angle_of(drawn, second))
  }
}

fn squared(drawn: Figure, length: Length) -> Number {
  factor_squared = drawn.tower.square(length.factor.number())
  segment = length.segment else return factor_squared
  drawn.tower.multiply(factor_squared, drawn.length_squared(segment))
}

fn angle_of(drawn: Figure, opening: Opening) -> Angle {
  corner = opening.corner else return Angle.degrees(opening.factor)
  Angle.between(
    drawn.tower,
    direction(drawn, corner.vertex, corner.start),
    direction(drawn, corner.vertex, corner.end),
    opening.factor,
  )
}

fn direction(drawn: Figure, start: Str, end: Str) -> Point {
  if drawn.position(start) == drawn.position(end) { fail NoDirection { start, end } }
  drawn.position(end).minus(drawn.position(start))
}
