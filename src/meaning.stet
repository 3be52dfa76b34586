// Turns a claim about a figure into the two quantities that are equal just when it's true.
import ./arithmetic { Number }
import ./figure { Figure }
import ./verdict { Comparison }
import ./worksheet { Length, Statement }

pub fn comparison(drawn: Figure, statement: Statement) -> Comparison {
  match statement {
    :equal_lengths(first, second) => :lengths(squared(drawn, first), squared(drawn, second))
  }
}

fn squared(drawn: Figure, length: Length) -> Number {
  factor_squared = drawn.tower.square(length.factor.number())
  segment = length.segment else return factor_squared
  drawn.tower.multiply(factor_squared, drawn.length_squared(segment))
}
