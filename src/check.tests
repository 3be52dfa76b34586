import ./formula
import ./reader
import ./samples { nested }
import ./worksheet

fn outcome_of(text: Str) -> Outcome { check(reader.read(text)) }

test "a construction at the deepest level is judged" {
  expect outcome_of(nested(6) + "claim BX6 = BY6").grade() == :correct
  expect outcome_of(nested(6) + "claim BX6 = BY5").grade() == :incorrect
}

test "one level deeper it's undecided, whatever is claimed" {
  outcome = outcome_of(nested(7) + each("claim BX7 = BY7", "claim BX7 = 1", "claim AB = 2", ""))
  expect outcome.stopped == Stop { line: worksheet.SourceLine { number: 32 }, limit: :too_deep }
  expect outcome.grade() == :undecided
}

test "the spiral of square roots up to √18 needs no nested root" {
  set_time_limit(120s)
  var text = "given O = (0, 0)\ngiven P1 = (1, 0)\ngiven P2 = (1, 1)\ngiven K = (2, 1)\n"
  for n in 2..18 {
    text.add("""
      line OP{n}
      circle c{n} center K through P{n}
      point Q{n} where c{n} meets OP{n}, not P{n}
      line KQ{n}
      point R{n} where c{n} meets KQ{n}, not Q{n}
      line P{n}R{n}
      circle u{n} center P{n} radius OP1
      point P{n + 1} where u{n} meets P{n}R{n}, farther from P{n - 1}

      """)
  }

  outcome = outcome_of(text + "claim OP18 = 3 OP2")
  expect outcome.grade() == :correct and formula.definitions(outcome.drawn.tower).is_empty()
}

test "a claim that takes too much work is undecided, and hides no miss" {
  text = nested(0) + "claim AB = 1{"0".repeat(300_000)}\n"
  expect outcome_of(text + "claim AB = 1").grade() == :undecided
  expect outcome_of(text + "claim AB = 2").grade() == :incorrect
}

test "a false claim on the line after a comment isn't overlooked" {
  line_break = each("\r", "\u{2028}")
  text = nested(0) + "claim AB = 1  # the base{line_break}claim AB = 2\n"
  expect outcome_of(text).grade() == :incorrect
}

test "a modest figure with awkward coordinates gets an answer" {
  // Its last step asks whether a number with 1,000-digit terms is a square, among seven roots.
  text = """
    given A = (0.1, 1.5)
    given B = (0.1, 0)
    given C = (-2/3, 1.5)
    given D = (1.5, 0.1)
    circle a center A through B
    circle d center D radius AD
    circle b center B radius BC
    point E where d meets b, upper
    point F where b meets d, not E
    point G where d meets a, right
    point H where b meets a, left
    circle g center G through E
    circle f center D through F
    circle h center G through C
    point J where g meets a, left
    point K where f meets g, farther from H
    point L where h meets a, right
    line KL
    line JE
    point M where KL meets JE
    circle k center K radius MJ
    point N where k meets d, right
    circle m center M through D
    line ML
    point P where m meets JE, farther from N
    point Q where ML meets m, upper
    claim MQ = MD
    """

  expect outcome_of(text).grade() == :correct
}

test "a modest figure whose last point mixes eight roots gets an answer" {
  // That point's coordinates have 128 terms each, and the claim has to square them.
  set_time_limit(120s)
  text = """
    given P0 = (0, -1)
    given P1 = (-2/3, 1.5)
    given P2 = (-0.25, 1.5)
    line P2P0
    circle c4 center P2 through P0
    circle c5 center P0 through P1
    point P3 where P2P0 meets c4, right
    point P4 where c5 meets P2P0, upper
    circle c8 center P3 through P4
    circle c11 center P1 radius P4P0
    point P6 where c8 meets P2P0, lower
    circle c13 center P4 through P6
    circle c14 center P6 through P1
    circle c15 center P3 radius P4P6
    line P4P1
    point P7 where c15 meets c14, left
    line P7P3
    point P8 where c13 meets P7P3, upper
    circle c21 center P8 through P7
    circle c22 center P4 through P7
    point P9 where c11 meets P4P1, left
    line P9P1
    point P10 where c22 meets P9P1, farther from P7
    line P10P8
    point P12 where P7P3 meets c15, nearer to P9
    point P14 where c15 meets P4P1, left
    circle c32 center P14 through P8
    point P15 where P10P8 meets c21, farther from P3
    circle c35 center P15 through P12
    point P18 where c35 meets c32, lower
    claim P14P18 = P14P8
    """

  expect outcome_of(text).grade() == :correct
}

test "a point that's well off a line misses, in a modest figure with long numbers" {
  // Dividing by the line's length exactly would take numbers of 30,000 digits.
  set_time_limit(120s)
  text = """
    given P0 = (1, 1.5)
    given P1 = (0.1, -0.25)
    given P2 = (-2/3, 1.5)
    circle c4 center P1 through P0
    circle c5 center P1 radius P0P2
    circle c6 center P2 through P0
    point P3 where c4 meets c6, nearer to P0
    circle c8 center P1 through P2
    line P3P1
    point P4 where c8 meets c6, left
    circle c11 center P4 through P1
    point P5 where c5 meets c6, right
    line P5P4
    point P6 where c6 meets P3P1, right
    circle c16 center P6 through P5
    circle c18 center P5 through P3
    point P7 where c8 meets c16, farther from P5
    point P8 where c11 meets c4, farther from P3
    point P9 where P5P4 meets P3P1, not P3
    line P5P7
    circle c26 center P7 through P8
    point P10 where c11 meets c26, upper
    point P11 where c11 meets c26, nearer to P2
    circle c29 center P11 through P6
    line P10P7
    point P12 where c18 meets P5P4, left
    point P13 where c8 meets P3P1, lower
    point P14 where P10P7 meets c29, right
    circle c35 center P9 radius P5P11
    circle c36 center P14 radius P12P13
    point P16 where c35 meets P10P7, upper
    line P12P8
    point P17 where P5P7 meets c36, farther from P16
    point P19 where c29 meets P12P8, upper
    claim P19 is on P17P16
    """

  expect outcome_of(text).rulings[0].verdict is :missed(miss) and miss.gap.size_text() == "1.78058"
}

test "a plain angle is judged in a very small figure" {
  set_time_limit(120s)
  side = "0.{"0".repeat(1500)}1"
  text = "given A = (0, 0)\ngiven B = ({side}, 0)\ngiven C = (0, {side})\n"
  expect outcome_of(text + "claim angle ABC = 40").grade() == :incorrect
  expect outcome_of(text + "claim angle ABC = 45").grade() == :correct
}

const triangle: [u8] = embed "../examples/triangle.txt"
const pentagon: [u8] = embed "../examples/pentagon.txt"
const seventeen: [u8] = embed "../examples/seventeen.txt"
const durer: [u8] = embed "../examples/durer.txt"

test "the classical constructions are confirmed" {
  expect outcome_of(each(triangle, pentagon, seventeen).utf8_lossy()).grade() == :correct
}

test "the 17-gon's roots nest four deep" {
  drawn = outcome_of(seventeen.utf8_lossy()).drawn
  expect drawn.tower.nesting(drawn.position("P").y) == 4
}

test "Dürer's pentagon has equal sides, but its base angle is 0.37° too wide" {
  [sides, corner] = outcome_of(durer.utf8_lossy()).rulings else panic("it has two claims")
  expect sides.verdict == :confirmed
  expect corner.verdict is :missed(miss) and miss.gap.size_text() == "0.36612"
}

// Draws the bisector of the angle at `vertex`, as the line from there to the point `vertex`2.
fn bisector(vertex: Str, arm: Str, other_arm: Str) -> Text {
  name = vertex.lower_ascii()
  """
    circle {name} center {vertex} through {arm}
    point {vertex}1 where {name} meets {vertex}{other_arm}, nearer {other_arm}
    circle {name}1 center {vertex}1 through {vertex}
    circle {name}2 center {arm} through {vertex}
    point {vertex}2 where {name}1 meets {name}2, not {vertex}
    line {vertex}{vertex}2

    """
}

type Across = Int where -30 <= it <= 30
type Up = Int where 1 <= it <= 30

test "any triangle's angle bisectors meet in one point" (base: Up, x: Across, y: Up) {
  set_time_limit(120s)
  text =
    "given A = (0, 0)\ngiven B = ({base}, 0)\ngiven C = ({x}, {y})\nline AB\nline BC\nline CA\n"
      + bisector("A", "B", "C")
      + bisector("B", "C", "A")
      + bisector("C", "A", "B")
      + "point P where AA2 meets BB2\npoint Q where BB2 meets CC2\n"
      + "claim P = Q\nclaim angle BAP = 1/2 angle BAC\n"

  expect outcome_of(text).grade() == :correct
}

test "a damaged worksheet is checked or refused, and never crashes" (position: u16, new_byte: u8?) {
  var bytes = copy durer
  index = Int(position) % bytes.size
  if new_byte is some(byte) { bytes[index] = byte } else { bytes.truncate(index) }
  text = bytes.utf8_lossy()
  added_lines = if new_byte is some('\r' | 0x0b | 0x0c) { 1 } else { 0 }
  _ = outcome_of(text) catch e {
    mistake = match e {
      Mistake(unread) => unread
      Impasse(impasse) => impasse.mistake
    }

    expect 1 <= mistake.line.number <= text.lines().size + added_lines
    return
  }
}
