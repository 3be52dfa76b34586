// Short ways to write the values that several modules' tests use.
import ./arithmetic { Number }
import ./geometry { Line, Point }
import ./ratio { Ratio }

pub fn at(x: Int, y: Int) -> Point { Point { x: Number.from_int(x), y: Number.from_int(y) } }

pub fn line_through(a: Point, b: Point) -> Line {
  Line.through(a, b) else panic("the points differ")
}

pub fn written(text: Str) -> Ratio { Ratio.parse(text) else panic("it's a number") }
