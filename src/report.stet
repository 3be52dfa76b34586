// Words an outcome for a parent.
import ./arithmetic { Number, TooMuchWork }
import ./check { Grade, Outcome, Ruling }
import ./decimal
import ./figure { Figure, Limit, Mark }
import ./formula
import ./geometry { Circle }
import ./method { Survey, Trial }
import ./rounding { Places }
import ./tower { Tower, max_nesting }
import ./verdict { Miss }
import ./worksheet { Statement }

// How coordinates are written.
pub type Notation = decimals | formulas

// How numbers are written. It has no bearing on any verdict. With no `places`, a decimal has six
// digits.
pub data Style { notation: Notation = :decimals, places: Places? = none }

// The report on a worksheet with one try in all.
pub fn text(outcome: Outcome, style: Style) -> Text {
  // The style has no say in the last line.
  claim any last_line(of) returned line { identical(of, outcome) and result.ends_with("{line}\n") }

  "{sections(outcome, style)}{last_line(outcome)}\n"
}

// The report on a worksheet with several tries, which has to claim something.
pub fn survey_text(survey: Survey, style: Style) -> Text {
  // The style has no say in the last line.
  claim any survey_last_line(grade, number) returned line {
    grade == survey.grade() and number == survey.worst_figure() + 1 and result.ends_with("{line}\n")
  }

  var summary = ""
  for index, trial in survey.figures { summary.add("Figure {index + 1}: {result_words(trial)}.\n") }

  details = match survey.worst() {
    :judged(outcome) if outcome.grade() == :correct => ""
    :judged(outcome) => sections(outcome, style)
    :impossible(impasse) => figure_sections(impasse.drawn, style)
  }

  "{summary}\n{details}{survey_last_line(survey.grade(), survey.worst_figure() + 1)}\n"
}

fn result_words(trial: Trial) -> Text {
  words = grade_words(trial.grade())
  match trial {
    :impossible(impasse) => "{words} ({impasse.mistake.description()})"
    :judged(outcome) if outcome.grade() == :undecided => "{words} ({why_undecided(outcome)})"
    :judged(_) => words
  }
}

table grade_words(grade: Grade) -> Text {
  :correct     => "confirmed exactly"
  :incorrect   => "misses"
  :not_checked => "can't be done"
  :undecided   => "undecided"
}

fn survey_last_line(grade: Grade, figure_number: Int) -> Text {
  match grade {
    :correct => "CORRECT: every claim is exactly true in every figure tried."
    :incorrect => "NOT CORRECT: the method misses in figure {figure_number}."
    :not_checked => "NOT CHECKED: the method can't be done in figure {figure_number}."
    :undecided =>
      "UNDECIDED: figure {figure_number} couldn't be checked. The method may still be right."
  }
}

fn sections(outcome: Outcome, style: Style) -> Text {
  figure_sections(outcome.drawn, style)
    + section("Claims", outcome.rulings.map(ruling => ruling_line(ruling, outcome, style.places)))
}

fn section(title: Str, lines: [Text]) -> Text {
  if lines.is_empty() { return "" }
  "{title}:\n{lines.map(line => "  {line}\n").join("")}\n"
}

fn figure_sections(drawn: Figure, style: Style) -> Text {
  var lines = points(drawn, style)
  for name, circle in drawn.circles {
    if circle.is_free {
      lines.push(free_radius(drawn.tower, name, circle.shape, style.places))
    }
  }

  match style.notation {
    :decimals => section("Points, to {decimal.precision(style.places)}", lines)
    :formulas => section("Points", lines) + section("Nested roots", nested_roots(drawn))
  }
}

// A step that wasn't finished can leave a nested root in a figure whose points have none.
fn nested_roots(drawn: Figure) -> List<Text> {
  is_needed = drawn.marks.any(
    mark => drawn.tower.nesting(mark.position.x) > 1 or drawn.tower.nesting(mark.position.y) > 1
  )

  if is_needed { formula.definitions(drawn.tower) } else { [] }
}

fn points(drawn: Figure, style: Style) -> List<Text> {
  var lines = List<Text>()
  for index, mark in drawn.marks {
    var line = located(drawn.tower, mark, style)
    match mark.origin {
      :given => line.add(", given")
      :free => line.add(", free")
      :constructed => {}
    }

    if drawn.earlier_twin(index) is some(twin) {
      line.add(", exactly the same point as {drawn.marks[twin].name}")
    }

    lines.push(line)
  }

  lines
}

fn free_radius(tower: Tower, name: Str, circle: Circle, places: Places?) -> Text {
  radius = decimal.size(tower, :length(circle.radius_squared), places) catch TooMuchWork(_) {
    return "{name} has a radius that's too much work to write in decimals, free"
  }

  "{name} has radius {radius}, free"
}

fn located(tower: Tower, mark: Mark, style: Style) -> Text {
  {
    x = coordinate(tower, mark.position.x, style)
    y = coordinate(tower, mark.position.y, style)
    "{mark.name} = ({x}, {y})"
  } catch TooMuchWork(_) {
    "{mark.name} is too much work to write in decimals"
  }
}

fn coordinate(tower: Tower, number: Number, style: Style) -> Text {
  match style.notation {
    :decimals => decimal.coordinate(tower, number, style.places)
    :formulas => formula.text(tower, number)
  }
}

fn ruling_line(ruling: Ruling, outcome: Outcome, places: Places?) -> Text {
  said = ruling.about.text
  match ruling.verdict {
    :confirmed => "{said}: confirmed exactly."
    :missed(miss) =>
      "{said}: misses. {how_far(outcome.drawn.tower, ruling.about.statement, miss, places)}."
    :undecided if outcome.stopped is none => "{said}: undecided. It {needs(:too_much_work)}."
    :undecided => "{said}: undecided."
  }
}

fn how_far(tower: Tower, statement: Statement, miss: Miss, places: Places?) -> Text {
  gap = "about {decimal.gap(tower, miss, places)}"
  match statement {
    :equal_lengths(_, _) => {
      way = if miss.gap.is_positive() { "long" } else { "short" }
      "The first length is {size_clause(tower, miss, places, "")}too {way} by {gap}"
    }
    :equal_angles(_, _) => {
      way = if miss.gap.is_positive() { "wide" } else { "narrow" }
      "The first angle is {size_clause(tower, miss, places, " degrees")}too {way} by {gap} degrees"
    }
    :parallel(_, _) => "The lines are {gap} degrees from parallel"
    :perpendicular(_, _) => "The lines are {gap} degrees from a right angle"
    :same_point(_, _) => "The points are {gap} apart"
    :midpoint(point, _) => "{point} is {gap} from the midpoint"
    :on_line(point, _) => "{point} is {gap} from the line"
    :on_circle(point, _) => {
      "{point} is {gap} {if miss.gap.is_positive() { "outside" } else { "inside" }} the circle"
    }
  }
}

// Returns words such as "about 60 degrees, which is ".
fn size_clause(tower: Tower, miss: Miss, places: Places?, unit: Str) -> Text {
  match miss.first {
    :zero => "0{unit}, which is "
    :about(size) => "about {decimal.first(tower, miss.comparison, size, places)}{unit}, which is "
    :too_much_work => ""
  }
}

fn last_line(outcome: Outcome) -> Text {
  match outcome.grade() {
    :correct => "CORRECT: every claim is exactly true in this figure."
    :incorrect => {
      misses = outcome.rulings.count(ruling => ruling.verdict is :missed(_))
      "NOT CORRECT: {misses} of {outcome.rulings.size.with_noun("claim", "claims")} missed."
    }
    :not_checked => "NOT CHECKED: the worksheet has no claim."
    :undecided => "UNDECIDED: {why_undecided(outcome)}. The construction may still be right."
  }
}

fn why_undecided(outcome: Outcome) -> Text {
  match outcome.stopped {
    some(stop) => "{stop.line.name()} {needs(stop.limit)}"
    none => "not every claim could be checked"
  }
}

fn needs(limit: Limit) -> Text {
  match limit {
    :too_deep => "needs square roots nested more than {max_nesting} deep"
    :too_much_work => "needs more arithmetic than the checker can do"
  }
}
