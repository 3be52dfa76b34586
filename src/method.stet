// Checks a method in every try of every figure, each apart from the others, and finds the worst.
import ./check { Outcome }
import ./figure { Impasse }
import ./worksheet { NoClaim, Try, Worksheet }

// How one try went.
pub type Trial = judged(Outcome) | impossible(Impasse)

// The lowest rank is the worst.
pub table Grade | rank: Int {
  misses        | 0
  impossible    | 1
  undecided     | 2
  confirmed     | 3
}

// Each figure is represented by its first try with its worst grade.
pub data Survey { figures: List<Trial> } where figures.size > 0

pub fn survey(sheet: Worksheet) -> Survey {
  if sheet.claims.is_empty() { fail NoClaim { source: :worksheet } }
  var figures = List<Trial>()
  for index in 0..sheet.figure_count() { figures.push(worst_try(sheet, index)) }
  Survey { figures }
}

fn worst_try(sheet: Worksheet, figure: Size) -> Trial {
  var trials = List<Trial>()
  for number in 0..sheet.tries_per_figure() { trials.push(run(sheet, Try { figure, number })) }
  trials[first_worst(trials)]
}

fn run(sheet: Worksheet, attempt: Try) -> Trial {
  outcome = check.check(sheet, attempt) catch impasse { return :impossible(impasse) }
  :judged(outcome)
}

pub fn Trial.grade(self) -> Grade {
  :judged(outcome) = self else return :impossible
  match outcome.conclusion() {
    :incorrect => :misses
    :undecided => :undecided
    :correct => :confirmed
    :nothing_claimed => panic("a worksheet with no claim isn't surveyed")
  }
}

// Returns the index of the first figure with the worst grade.
pub fn Survey.worst_figure(self) -> Size { first_worst(@figures) }

pub fn Survey.grade(self) -> Grade { @figures[@worst_figure()].grade() }

fn first_worst(trials: [Trial]) -> Size {
  require trials.size > 0

  trials.find_min_by(trial => trial.grade().rank) else panic("there's at least one")
}
