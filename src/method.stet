// Checks a method in every try of every figure, each apart from the others, and finds the worst.
import ./check { Outcome }
import ./figure { Impasse }
import ./worksheet { NoClaim, Try, Worksheet }

// How one try went.
pub type Trial = judged(Outcome) | impossible(Impasse)

// The lowest rank is the worst.
pub table Grade | rank: Int {
  misses        | 0
  impossible    | 1
  undecided     | 2
  confirmed     | 3
}

// Each figure is represented by its first try with its worst grade.
pub data Survey { figures: List<Trial> } where figures.size > 0

pub fn survey(sheet: Worksheet) -> Survey {
  claim fails == sheet.claims.is_empty()

  // Every figure is there, and is represented by its own worst try.
  claim if succeeds {
    result.figures.size == sheet.figure_count()
      and every index, trial in result.figures { worst_try(sheet, index) returned trial }
  }

  // A method is correct only if every try of every figure was checked, and was correct.
  claim if succeeds and result.grade() == :confirmed {
    every index in 0..sheet.figure_count() { is_correct_in(sheet, index) }
  }

  if sheet.claims.is_empty() { fail NoClaim { source: :worksheet } }
  var figures = List<Trial>()
  for index in 0..sheet.figure_count() {
    invariant figures.size == index
    invariant every done, trial in figures {
      if trial.grade() == :confirmed { is_correct_in(sheet, done) }
    }

    figures.push(worst_try(sheet, index))
  }

  Survey { figures }
}

spec fn is_correct_in(sheet: Worksheet, figure: Size) -> Bool {
  every number in 0..sheet.tries_per_figure() { is_correct_in_try(sheet, figure, number) }
}

spec fn is_correct_in_try(sheet: Worksheet, figure: Size, number: Size) -> Bool {
  any check.check(checked, attempt) returned outcome {
    checked == sheet
      and attempt.figure == figure
      and attempt.number == number
      and outcome.conclusion() == :correct
  }
}

fn worst_try(sheet: Worksheet, figure: Size) -> Trial {
  claim if result.grade() == :confirmed { is_correct_in(sheet, figure) }

  // It's one of this figure's tries, and none of them is worse.
  claim any run(tried, attempt) returned trial {
    tried == sheet and attempt.figure == figure and identical(trial, result)
  }

  claim every number in 0..sheet.tries_per_figure() {
    any run(tried, attempt) returned trial {
      tried == sheet
        and attempt.figure == figure
        and attempt.number == number
        and result.grade().rank <= trial.grade().rank
    }
  }

  var trials = List<Trial>()
  for number in 0..sheet.tries_per_figure() {
    invariant trials.size == number
    invariant every done in 0..number {
      any run(tried, attempt) returned trial {
        tried == sheet
          and attempt.figure == figure
          and attempt.number == done
          and identical(trial, trials[done])
      }
    }

    invariant every done, trial in trials {
      if trial.grade() == :confirmed { is_correct_in_try(sheet, figure, done) }
    }

    trials.push(run(sheet, Try { figure, number }))
  }

  trials[first_worst(trials)]
}

fn run(sheet: Worksheet, attempt: Try) -> Trial {
  claim match result {
    :judged(outcome) => check.check(sheet, attempt) returned outcome
    :impossible(impasse) => check.check(sheet, attempt) failed impasse
  }

  outcome = check.check(sheet, attempt) catch impasse { return :impossible(impasse) }
  :judged(outcome)
}

pub fn Trial.grade(self) -> Grade {
  claim (result == :confirmed) == (self is :judged(outcome) and outcome.conclusion() == :correct)
  claim (result == :misses) == (self is :judged(outcome) and outcome.conclusion() == :incorrect)
  claim (result == :impossible) == (self is :impossible(_))

  :judged(outcome) = self else return :impossible
  match outcome.conclusion() {
    :incorrect => :misses
    :undecided => :undecided
    :correct => :confirmed
    :nothing_claimed => panic("a worksheet with no claim isn't surveyed")
  }
}

// Returns the index of the first figure with the worst grade.
pub fn Survey.worst_figure(self) -> Size { first_worst(@figures) }

pub fn Survey.grade(self) -> Grade {
  // One miss outweighs everything, and a figure that can't be done outweighs an undecided one.
  claim result
    == if @has(:misses) {
      :misses
    } else if @has(:impossible) {
      :impossible
    } else if @has(:undecided) {
      :undecided
    } else {
      :confirmed
    }

  @figures[@worst_figure()].grade()
}

spec fn Survey.has(self, grade: Grade) -> Bool {
  any trial in @figures { trial.grade() == grade }
}

fn first_worst(trials: [Trial]) -> Size {
  require trials.size > 0
  claim result < trials.size
  claim every trial in trials { trials[result].grade().rank <= trial.grade().rank }
  claim every earlier in 0..result { trials[result].grade().rank < trials[earlier].grade().rank }

  trials.find_min_by(trial => trial.grade().rank) else panic("there's at least one")
}
