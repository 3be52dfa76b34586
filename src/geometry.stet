// Points, lines and circles with exact coordinates. A length is kept as its square, so the only
// square root is the one that's needed to cross a circle.
import ./arithmetic { Number }
import ./tower { Tower }

// A position, or the step from one position to another. `==` says whether two are the same.
pub data Point { x: Number, y: Number }

pub data Line { start: Point, direction: Point }
pub data Circle { center: Point, radius_squared: Number }
pub type Curve = line(Line) | circle(Circle)

// `everywhere` means that the two curves are the same one.
pub type Crossings = nowhere | once(Point) | twice(Point, Point) | everywhere

pub fn Point.plus(self, other: Point) -> Point {
  Point { x: @x.plus(other.x), y: @y.plus(other.y) }
}

pub fn Point.minus(self, other: Point) -> Point {
  Point { x: @x.minus(other.x), y: @y.minus(other.y) }
}

pub fn Point.turned_left(self) -> Point { Point { x: @y.negated(), y: @x } }

pub fn scaled(tower: Tower, v: Point, factor: Number) -> Point {
  Point { x: tower.multiply(v.x, factor), y: tower.multiply(v.y, factor) }
}

pub fn dot(tower: Tower, u: Point, v: Point) -> Number {
  tower.multiply(u.x, v.x).plus(tower.multiply(u.y, v.y))
}

pub fn cross(tower: Tower, u: Point, v: Point) -> Number {
  tower.multiply(u.x, v.y).minus(tower.multiply(u.y, v.x))
}

pub fn distance_squared(tower: Tower, a: Point, b: Point) -> Number {
  step = b.minus(a)
  dot(tower, step, step)
}

// Returns none if the two points are the same, and so don't fix a line.
pub fn Line.through(a: Point, b: Point) -> Line? {
  if a == b { none } else { Line { start: a, direction: b.minus(a) } }
}

pub fn Line.at(self, tower: Tower, steps: Number) -> Point {
  @start.plus(scaled(tower, @direction, steps))
}

pub fn crossings(edit tower: Tower, first: Curve, second: Curve) -> Crossings {
  match (first, second) {
    (:line(a), :line(b)) => cross_lines(tower, a, b)
    (:line(line), :circle(circle)) => cross_line_and_circle(edit tower, line, circle)
    (:circle(circle), :line(line)) => cross_line_and_circle(edit tower, line, circle)
    (:circle(a), :circle(b)) => cross_circles(edit tower, a, b)
  }
}

fn cross_lines(tower: Tower, a: Line, b: Line) -> Crossings {
  slant = cross(tower, a.direction, b.direction)
  offset = cross(tower, b.start.minus(a.start), b.direction)
  if slant.is_zero() {
    return if offset.is_zero() { :everywhere } else { :nowhere }
  }

  :once(a.at(tower, tower.divide(offset, slant)))
}

// Solves |start + t * direction - center|² = radius² for t.
fn cross_line_and_circle(edit tower: Tower, line: Line, circle: Circle) -> Crossings {
  to_center = circle.center.minus(line.start)
  step_squared = dot(tower, line.direction, line.direction)
  along = dot(tower, line.direction, to_center)
  aside = cross(tower, line.direction, to_center)
  discriminant = tower.multiply(step_squared, circle.radius_squared).minus(tower.square(aside))

  match tower.sign(discriminant) {
    :negative => :nowhere
    :zero => :once(line.at(tower, tower.divide(along, step_squared)))
    :positive => {
      root = tower.square_root(discriminant)
      :twice(
        line.at(tower, tower.divide(along.minus(root), step_squared)),
        line.at(tower, tower.divide(along.plus(root), step_squared)),
      )
    }
  }
}

// Whatever two circles share is on one line, at right angles to the line between their centers.
fn cross_circles(edit tower: Tower, a: Circle, b: Circle) -> Crossings {
  if a.center == b.center {
    return if a == b { :everywhere } else { :nowhere }
  }

  between = b.center.minus(a.center)
  apart_squared = dot(tower, between, between)
  share = tower.divide(
    apart_squared.plus(a.radius_squared).minus(b.radius_squared),
    apart_squared.plus(apart_squared),
  )

  chord = Line {
    start: a.center.plus(scaled(tower, between, share)),
    direction: between.turned_left(),
  }

  cross_line_and_circle(edit tower, chord, a)
}
