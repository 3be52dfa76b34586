import big { Integer }
import ./reader
import ./samples { base, equilateral }

// ABC is an equilateral triangle, and D is C's mirror image. M is the middle of AB.
const figure_lines = equilateral("2, 0") + """
  point D where c meets d, lower
  line AB
  line CD
  point M where AB meets CD
  given E = (5, 0)
  """

// Returns what the report says of one claim about the figure that these steps draw.
fn said_in(steps: Str, words: Str, places: Places? = none) -> Text {
  outcome = check.check(reader.read("{steps}\nclaim {words}"))
  ruling_line(outcome.rulings[0], outcome, places).trim_prefix("{words}: ")
}

fn said_of(words: Str, places: Places? = none) -> Text { said_in(figure_lines, words, places) }

test "true claims about angles are confirmed" {
  words = each(
    "angle BAC = 60",
    "angle CAB = angle BAD",
    "angle ACM = 1/4 angle CAD",
    "3 angle ABC = angle AMB",
    "angle MAB = 0",
  )

  expect said_of(words) == "confirmed exactly."
}

test "a false claim about an angle says how far it misses" {
  expect said_of("angle BAC = 51.4286")
    == "misses. The first angle is about 60 degrees, which is too wide by about 8.5714 degrees."
  expect said_of("angle MAB = angle AMB")
    == "misses. The first angle is 0 degrees, which is too narrow by about 180 degrees."
  expect said_of("angle BAC = 420").ends_with("too narrow by about 360 degrees.")
}

test "an angle that's wrong in its hundredth place misses" {
  expect said_of("angle BAC = 60.{"0".repeat(99)}1")
    .ends_with("narrow by about 1 × 10^-100 degrees.")
}

test "an angle with no arm is a mistake, and not a miss" {
  expect said_of("angle AAB = 0") fails figure.Impasse(impasse)
    and impasse.mistake.line.number == 11
    and impasse.mistake.message == "A and A are the same point, so they don't fix a direction"
}

test "true claims about points and lines are confirmed" {
  words = each(
    "AC is parallel to DB",
    "AC is parallel to BD",
    "AM is parallel to MB",
    "AB is perpendicular to CD",
    "M is the midpoint of CD",
    "B is on AM",
    "D is on c",
    "M = M",
  )

  expect said_of(words) == "confirmed exactly."
}

test "a false claim about points and lines says how far it misses" {
  for (words, how) in [
    ("BA is parallel to AC", "The lines are about 60 degrees from parallel"),
    ("BA is perpendicular to AC", "The lines are about 30 degrees from a right angle"),
    ("C is the midpoint of AB", "C is about 1.73205 from the midpoint"),
    ("M is on AC", "M is about 0.866025 from the line"),
    ("M is on c", "M is about 1 inside the circle"),
    ("E is on c", "E is about 3 outside the circle"),
    ("C = D", "The points are about 3.4641 apart"),
  ] {
    expect said_of(words) == "misses. {how}."
  }

  expect said_of(each("A is on MM", "AB is parallel to CC")) fails figure.Impasse { .. }
}

// C is `rise` above the far end of AB.
fn sliver(rise: Str) -> Text { base("1, 0") + "given C = (1, {rise})" }

test "equal angles are confirmed, even if they're too thin to measure" {
  expect said_in(sliver("1/1{"0".repeat(60_000)}"), "angle BAC = angle CAB") == "confirmed exactly."
}

test "a miss is reported, even if the first quantity is too small to measure" {
  expect said_in(sliver("1/1{"0".repeat(75_000)}"), "BC = 1")
    == "misses. The first length is too short by about 1."
}

test "a point that's too much work to write doesn't cost the verdict" {
  sheet = "given A = (0, 0)\ngiven B = (1/1{"0".repeat(200_000)}, 0)\nclaim A = A"
  written = text(check.check(reader.read(sheet)), Style {})
  expect written.contains("  B is too much work to write in decimals, given\n")
  expect written.ends_with("\nCORRECT: every claim is exactly true in this figure.\n")
}

test "a miss that's exactly halfway is rounded, and one that's a hair less goes the other way" {
  hair = "{"0".repeat(500)}1"
  for (words, places, ending) in [
    ("AB = 1.995", 2, "about 2.00, which is too long by about 0.01."),
    ("AB = 1.985", 2, "too long by about 0.02."),
    ("AB = 1.985{hair}", 2, "too long by about 0.01."),
    ("AB = 2.015", 2, "too short by about 0.02."),
    ("0.075 AB = 1", 1, "about 0.2, which is too short by about 0.9."),
    ("angle BAC = 51.4285", 3, "about 60.000 degrees, which is too wide by about 8.572 degrees."),
    ("angle BAC = 51.4285{hair}", 3, "too wide by about 8.571 degrees."),
    ("1/8 angle BAC = angle ACM", 0, "about 8 degrees, which is too narrow by about 23 degrees."),
  ] {
    expect said_of(words, places).ends_with(ending)
  }
}

test "a miss that would round to zero keeps its digits" {
  expect said_of("CM = 1.7320508", 2)
    == "misses. The first length is about 1.73, which is too long by about 7.56888 × 10^-9."
  expect said_of("angle BAC = 60.4", 0)
    == "misses. The first angle is about 60 degrees, which is too narrow by about 0.4 degrees."
}

test "a first quantity may round to zero, and one that's exactly zero isn't rounded" {
  expect said_of("0.001 AB = 1", 2)
    == "misses. The first length is about 0.00, which is too short by about 1.00."
  expect said_of("AA = 1", 2) == "misses. The first length is 0, which is too short by about 1.00."
}

test "a miss that's too much work to round keeps its digits" {
  // A real one, such as 10^6000 times an angle, takes many seconds to give up on.
  outcome = check.check(reader.read("{figure_lines}\nclaim CM = 1"))
  ruling = outcome.rulings[0]
  :missed(miss) = ruling.verdict else panic("√3 isn't 1")
  huge = Number.whole(Integer.from_int(1).shl(2_000_000))
  hard = Miss { ..miss, comparison: :lengths(huge, Number.from_int(1)) }
  expect how_far(outcome.drawn.tower, ruling.about.statement, hard, 2)
    == "The first length is about 1.73205, which is too long by about 0.732051"
}
