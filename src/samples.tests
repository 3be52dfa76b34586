// Worksheets that several modules' tests use.

// Gives A at the origin, and B at a place such as "4, 0".
pub fn base(end: Str) -> Text { "given A = (0, 0)\ngiven B = ({end})\n" }

// Raises C over the base, so that ABC is an equilateral triangle.
pub const apex_steps = """
  circle c center A through B
  circle d center B through A
  point C where c meets d, upper

  """

pub fn equilateral(end: Str) -> Text { base(end) + apex_steps }

// Halves the angle PAB so many times, which gives the angles PV1B, PV2B and so on. Seven times is
// too deep if P is at (1, 1), and not if it's at (0, 1).
pub fn halvings(places_of_p: Str, count: Int) -> Text {
  var text = "{base("1, 0")}given P = {places_of_p}\nline AB\n"
  for n in 1..=count {
    center = if n == 1 { "A" } else { "V{n - 1}" }
    text.add("circle c{n} center {center} through P\npoint V{n} where c{n} meets AB, left\n")
  }

  text
}

// Each circle through A about the last point crosses the upright at B. That takes the height from
// x to √(x² + 2x), and the next circle lays that height along the base.
pub fn nested(depth: Int) -> Text {
  var text = """
    given A = (0, 0)
    given B = (1, 0)
    given U = (1, 1)
    given X0 = (2, 0)
    line AB
    line BU

    """

  for n in 1..=depth {
    text.add("circle a{n} center A through X{n - 1}\npoint Y{n} where a{n} meets BU, upper\n")
    text.add("circle b{n} center B through Y{n}\npoint X{n} where b{n} meets AB, right\n")
  }

  text
}

pub const bisector_problem = """
  # Bisect angle BAC. Call a point on the bisector X.
  given A = (0, 0)
  given B = (4, 0)
  given C = (0, 4) or (1, 3) or (-4, 3)
  line AB
  line AC
  claim angle BAX = angle CAX

  """

// A wrong method for that problem, which only works where AB and AC are equal.
pub const median = """
  line BC
  circle c center B through C
  circle d center C through B
  point P where c meets d, farther from A
  point Q where c meets d, not P
  line PQ
  point X where PQ meets BC
  """

pub const midpoint_problem = """
  given A = (0, 0)
  given B = (4, 0) or (0, 4)
  line AB
  claim M is the midpoint of AB

  """

// Gives the middle of AB this name. It can't be done where AB is upright.
pub fn midpoint_method(name: Str) -> Text {
  """
    circle c center A through B
    circle d center B through A
    point P where c meets d, upper
    point Q where c meets d, not P
    line PQ
    point {name} where PQ meets AB

    """
}
