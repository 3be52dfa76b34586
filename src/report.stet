// Words the answer for a parent.
import ./estimate
import ./figure { Figure, Limit, Stop }
import ./tower

pub fn points(drawn: Figure) -> Text {
  var text = "Points, to {estimate.shown_digits} digits:\n"
  for index, mark in drawn.marks {
    x = estimate.decimal(drawn.tower, mark.position.x)
    y = estimate.decimal(drawn.tower, mark.position.y)
    text.add("  {mark.name} = ({x}, {y})")
    if mark.is_given { text.add(", given") }
    if drawn.earlier_twin(index) is some(twin) {
      text.add(", exactly the same point as {drawn.marks[twin].name}")
    }

    text.add("\n")
  }

  text
}

pub fn stop(stopped: Stop) -> Text { "Line {stopped.line_number} {needs(stopped.limit)}.\n" }

fn needs(limit: Limit) -> Text {
  match limit {
    :too_deep => "needs square roots nested more than {tower.max_nesting} deep"
    :too_much_work => "needs more arithmetic than the checker can do"
  }
}
