// Worksheets that several modules' tests use.

// Each circle through A about the last point crosses the upright at B. That takes the height from
// x to √(x² + 2x), and the next circle lays that height along the base.
pub fn nested(depth: Int) -> Text {
  var text = """
    given A = (0, 0)
    given B = (1, 0)
    given U = (1, 1)
    given X0 = (2, 0)
    line AB
    line BU

    """

  for n in 1..=depth {
    text.add("circle a{n} center A through X{n - 1}\npoint Y{n} where a{n} meets BU, upper\n")
    text.add("circle b{n} center B through Y{n}\npoint X{n} where b{n} meets AB, right\n")
  }

  text
}
