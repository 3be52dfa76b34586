import ./bands
import ./reader
import ./samples

// Returns a worksheet whose figures come out with these grades. It nests six roots, and the
// distance from X6 to C takes a seventh, unless C is on the base.
fn sheet_with(grades: [Grade]) -> Worksheet {
  places = grades.map(grade => place_for(grade)).join(" or ")
  reader.read(
    samples.nested(6) + """
      given C = {places}
      line AC
      circle last center X6 through C
      point D where last meets AB, right
      claim AC = 1
      """
  )
}

table place_for(grade: Grade) -> Text {
  :incorrect   => "(2, 0)"
  :not_checked => "(0, 0)"
  :undecided   => "(0, 1)"
  :correct     => "(1, 0)"
}

test "each figure gets its own grade, and the first of the worst stands for them all" {
  set_time_limit(120s)
  for (grades, worst) in [
    ([Grade.correct, :correct, :correct], 0),
    ([Grade.correct, :undecided, :undecided], 1),
    ([Grade.undecided, :correct, :not_checked], 2),
    ([Grade.not_checked, :incorrect, :incorrect], 1),
    ([Grade.undecided, :incorrect, :correct], 1),
  ] {
    surveyed = survey(sheet_with(grades))
    expect surveyed.figures.map(trial => trial.grade()) == grades
    expect surveyed.worst_figure() == worst and surveyed.grade() == grades[worst]
  }
}

// The circle c has center O, and AB is a diameter. OU points straight up.
const round_start = """
  given O = (0, 0)
  given A = (-1, 0)
  given B = (1, 0)
  given U = (0, 1)
  circle c center O through B
  line AB

  """

fn grade_of(lines: Str) -> Grade { survey(reader.read(round_start + lines)).grade() }

// Returns how each try goes, in order.
fn grades_of(lines: Str) -> List<Grade> {
  sheet = reader.read(round_start + lines)
  var grades = List<Grade>()
  for number in 0..sheet.tries_per_figure() { grades.push(run(sheet, Try { number }).grade()) }
  grades
}

test "a method that holds for only some free points passes in some tries, and so misses" {
  two_between = "point P anywhere between A and B\npoint Q anywhere between A and B\n"
  lines = each(
    "point P anywhere between A and B\nclaim angle APO = 180",
    "point P anywhere between A and B\nclaim angle BPO = 180",
    two_between + "claim angle APQ = 180",
    "point P anywhere on c\npoint Q anywhere on c\nclaim angle UPB = angle UQB",
    "point P anywhere on c\nclaim angle UPA = 45",
    """
      point P anywhere off AB
      circle d center A through P
      circle e center B through P
      point Q where d meets e, upper
      claim P = Q
      """,
  )

  expect Set.of(grades_of(lines)) == Set.of([Grade.correct, :incorrect])
  expect grade_of(lines) == :incorrect
}

test "no try gives a free point a plain place" {
  lines = each(
    "point P anywhere between A and B\nclaim {each("P = O", "AP = 1/3 AB", "AP = 1/4 AB")}",
    "point P anywhere off AB\nclaim {each("PA = PB", "P is on c", "angle PAB = 90")}",
    "point P anywhere on c\npoint Q anywhere on c\nclaim {each("P = Q", "O is on PQ", "P = U")}",
  )

  expect grades_of(lines).all(grade => grade == :incorrect)
}

test "a figure is shown by its first try with its worst grade" {
  // The circle d only reaches e if P is far from A, and the claim is only true if P is near B.
  lines = """
    point P anywhere between A and B
    given H = (0.2, 0)
    given K = (0.8, 0)
    circle e center B through H
    circle d center A through P
    point Q where d meets e, upper
    claim angle AKP = 180
    """

  expect grades_of(lines) == [:not_checked, :not_checked, :incorrect, :not_checked, :correct]
  :judged(shown) = survey(reader.read(round_start + lines)).figures[0] else panic("it misses")
  expect shown.drawn.attempt == Try { number: 2 }
}

test "a free point on a circle needs no root, even if the radius would" {
  sheet = reader.read(
    samples.nested(6) + "circle e center U through X6\npoint P anywhere on e\nclaim UP = UX6"
  )
  expect survey(sheet).grade() == :correct
}

// Returns the grades of the tries at finding the middle of AB with these two circles.
fn midpoint_grades(length: Str, first_radius: Str, second_radius: Str) -> Set<Grade> {
  sheet = reader.read("""
    given A = (0, 0)
    given B = ({length}, 0)
    line AB
    circle c center A {first_radius}
    circle d center B {second_radius}
    point P where c meets d, upper
    point Q where c meets d, not P
    line PQ
    point M where PQ meets AB
    claim M is the midpoint of AB
    """)

  Set.of(List.filled_by(sheet.tries_per_figure(), number => run(sheet, Try { number }).grade()))
}

test "bisecting takes two equal radii over half of the segment, at any scale" {
  length = each("4", "0.000001", "3000000")
  (same, enough) = ("same radius as c", "any radius over 1/2 AB")
  expect midpoint_grades(length, enough, same) == Set.of([Grade.correct])
  for too_short in ["any radius", "any radius over 0.49 AB", "any radius over 0 AB"] {
    expect midpoint_grades(length, too_short, same) == Set.of([Grade.correct, :not_checked])
  }

  for unequal in [enough, "any radius"] {
    expect midpoint_grades(length, unequal, unequal) == Set.of([Grade.incorrect, :not_checked])
  }
}

test "a free radius reaches past the farthest point, and falls short of the nearest" {
  lines = """
    given F = ({each("1000", "0.001")}, 0)
    circle d center O any radius
    point P where d meets AB, right
    claim angle OPF = 180
    """

  expect Set.of(grades_of(lines)) == Set.of([Grade.correct, :incorrect])
}

test "a free radius needs no other point, and takes no roots from the others" {
  lone = "given A = (0, 0)\ncircle c center A any radius\npoint P anywhere on c\nclaim P is on c"
  expect survey(reader.read(lone)).grade() == :correct

  deep = samples.nested(6)
    + "circle e center A any radius\npoint P where e meets AB, left\nclaim P is on e"
  expect survey(reader.read(deep)).grade() == :correct
}

test "a child's steps don't move the problem's free choices" {
  problem = round_start + "point P anywhere off AB\ncircle d center P any radius\nclaim P = P\n"
  method = "\n\npoint Q anywhere on d\nline BA\ncircle e center Q any radius\n"
  attempt = Try { number: each(0..bands.most_tries) }
  alone = check.check(reader.read_with_problem(problem, ""), attempt).drawn
  answered = check.check(reader.read_with_problem(problem, method), attempt).drawn
  expect answered.marks[..5] == alone.marks and answered.circle("d") == alone.circle("d")
}
