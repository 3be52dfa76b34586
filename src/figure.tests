import ./helpers { at }
import ./reader

// The circle c passes through B, C and (-3, -4), and d touches it at (5, 0).
const start = """
  given A = (0, 0)
  given B = (3, 4)
  given C = (3, -4)
  given D = (6, 0)
  given E = (5, 0)
  circle c center A through B
  circle d center D through E
  line AB
  line BC
  """

fn figure_of(lines: Str) -> Figure { draw(reader.read("{start}\n{lines}").steps, Try {}).0 }

test "each choice picks its point, whichever curve is named first" {
  curves = each("c meets AB", "AB meets c")
  for choice in ["upper", "right", "nearer D", "farther from C'", "not C'"] {
    figure = figure_of("given C' = (-3, -4)\npoint P where {curves}, {choice}")
    expect figure.position("P") == at(3, 4)
  }

  for choice in ["lower", "left", "nearer C", "farther from D", "not B"] {
    expect figure_of("point P where {curves}, {choice}").position("P") == at(-3, -4)
  }
}

test "a single crossing needs no choice" {
  expect figure_of("point P where c meets d").position("P") == at(5, 0)
  expect figure_of("point P where c meets d, not A").position("P") == at(5, 0)
}

test "a step that can't be done, or can be done in two ways, is refused" {
  for (line, obstacle) in [
    ("line AA", Obstacle.no_line),
    ("point P anywhere between A and A", Obstacle.no_line),
    ("point P anywhere off BB", Obstacle.no_line),
    ("circle e center A radius BB", Obstacle.no_radius),
    ("circle e center A any radius over 1/2 BB", Obstacle.no_length),
    ("point P where d meets AB", Obstacle.no_crossing),
    ("point P where c meets c", Obstacle.same_curve),
    ("point P where c meets d, not E", Obstacle.no_other_point),
    ("point P where c meets BC", Obstacle.needs_choice),
    ("point P where c meets BC, left", Obstacle.unhelpful_choice),
    ("point P where c meets BC, nearer D", Obstacle.unhelpful_choice),
    ("point P where c meets BC, not A", Obstacle.unhelpful_choice),
  ] {
    expect figure_of(line) fails Impasse(impasse)
      and impasse.mistake == Mistake { line: SourceLine { number: 10 }, message: obstacle.message }
  }
}

test "a point that's reached again is the same point, and one that's very near isn't" {
  figure = figure_of("""
    circle e center E through A
    point P where c meets e, upper
    point F where e meets c, lower
    line PF
    point Q where PF meets e, not F
    given R = (2.5, 4.330127018922193233818615853764680917357013134525951570139517448629832542272)
    """)

  expect figure.marks[5..].map(mark => mark.name) == ["P", "F", "Q", "R"]
  expect [5, 6, 7, 8].map(index => figure.earlier_twin(index)) == [none, none, 5, none]
}
