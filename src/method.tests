import ./reader
import ./samples

// Returns a worksheet whose figures come out with these grades. It nests six roots, and the
// distance from X6 to C takes a seventh, unless C is on the base.
fn sheet_with(grades: [Grade]) -> Worksheet {
  places = grades.map(grade => place_for(grade)).join(" or ")
  reader.read(
    samples.nested(6) + """
      given C = {places}
      line AC
      circle last center X6 through C
      point D where last meets AB, right
      claim AC = 1
      """
  )
}

table place_for(grade: Grade) -> Text {
  :misses     => "(2, 0)"
  :impossible => "(0, 0)"
  :undecided  => "(0, 1)"
  :confirmed  => "(1, 0)"
}

test "each figure gets its own grade, and the first of the worst stands for them all" {
  set_time_limit(120s)
  for (grades, worst) in [
    ([Grade.confirmed, :confirmed, :confirmed], 0),
    ([Grade.confirmed, :undecided, :undecided], 1),
    ([Grade.undecided, :confirmed, :impossible], 2),
    ([Grade.impossible, :misses, :misses], 1),
    ([Grade.undecided, :misses, :confirmed], 1),
  ] {
    surveyed = survey(sheet_with(grades))
    expect surveyed.figures.map(trial => trial.grade()) == grades
    expect surveyed.worst_figure() == worst and surveyed.grade() == grades[worst]
  }
}
