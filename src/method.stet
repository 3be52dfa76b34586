// Checks a method in every try of every figure, each apart from the others, and finds the worst.
import ./check { Grade, Outcome }
import ./figure { Impasse }
import ./worksheet { Try, Worksheet }

// How one try went.
pub type Trial = judged(Outcome) | impossible(Impasse)

// Each figure is represented by its first try with its worst grade.
pub data Survey { figures: List<Trial> } where figures.size > 0

pub fn survey(sheet: Worksheet) -> Survey {
  // Every figure is there, and is represented by its own worst try.
  claim result.figures.size == sheet.figure_count()
    and every index, trial in result.figures { worst_try(sheet, index) returned trial }

  // A method is correct only if every try of every figure was checked, and was correct.
  claim if result.grade() == :correct {
    every index in 0..sheet.figure_count() { is_correct_in(sheet, index) }
  }

  // If anything is claimed, a figure goes unchecked only when it can't be done.
  claim if not sheet.claims.is_empty() {
    every trial in result.figures { (trial.grade() == :not_checked) == (trial is :impossible(_)) }
  }

  // With one try in all, the result is just that try's.
  claim if sheet.has_one_try() { is_only_trial(sheet, result.worst()) }

  var figures = List<Trial>()
  for index in 0..sheet.figure_count() {
    invariant figures.size == index
    invariant if index == 0 { check.check never failed }
    invariant if index == 1 and sheet.has_one_try() { is_only_trial(sheet, figures[0]) }
    invariant sheet.claims.is_empty()
      or every trial in figures { (trial.grade() == :not_checked) == (trial is :impossible(_)) }
    invariant every done, trial in figures {
      if trial.grade() == :correct { is_correct_in(sheet, done) }
    }

    figures.push(worst_try(sheet, index))
  }

  Survey { figures }
}

// Says whether the trial can't be done just if a check failed, and otherwise has a check's grade.
spec fn is_only_trial(sheet: Worksheet, trial: Trial) -> Bool {
  (trial is :impossible(_)) == check.check failed _
    and (trial is :impossible(_) or any check.check(checked, _) returned outcome {
      checked == sheet and outcome.grade() == trial.grade()
    })
}

spec fn is_correct_in(sheet: Worksheet, figure: Size) -> Bool {
  every number in 0..sheet.tries_per_figure() { is_correct_in_try(sheet, figure, number) }
}

spec fn is_correct_in_try(sheet: Worksheet, figure: Size, number: Size) -> Bool {
  any check.check(checked, attempt) returned outcome {
    checked == sheet
      and attempt.figure == figure
      and attempt.number == number
      and outcome.grade() == :correct
  }
}

fn worst_try(sheet: Worksheet, figure: Size) -> Trial {
  claim if result.grade() == :correct { is_correct_in(sheet, figure) }
  claim if sheet.tries_per_figure() == 1 { is_only_trial(sheet, result) }
  claim sheet.claims.is_empty() or (result.grade() == :not_checked) == (result is :impossible(_))

  // It's one of this figure's tries, and none of them is worse.
  claim any run(tried, attempt) returned trial {
    tried == sheet and attempt.figure == figure and identical(trial, result)
  }

  claim every number in 0..sheet.tries_per_figure() {
    any run(tried, attempt) returned trial {
      tried == sheet
        and attempt.figure == figure
        and attempt.number == number
        and result.grade().rank <= trial.grade().rank
    }
  }

  var trials = List<Trial>()
  for number in 0..sheet.tries_per_figure() {
    invariant trials.size == number
    invariant if number == 0 { check.check never failed }
    invariant if number == 1 { is_only_trial(sheet, trials[0]) }
    invariant every done in 0..number {
      any run(tried, attempt) returned trial {
        tried == sheet
          and attempt.figure == figure
          and attempt.number == done
          and identical(trial, trials[done])
      }
    }

    invariant every done, trial in trials {
      if trial.grade() == :correct { is_correct_in_try(sheet, figure, done) }
    }

    trials.push(run(sheet, Try { figure, number }))
  }

  trials[first_worst(trials)]
}

fn run(sheet: Worksheet, attempt: Try) -> Trial {
  claim match result {
    :judged(outcome) => check.check(sheet, attempt) returned outcome
    :impossible(impasse) => check.check(sheet, attempt) failed impasse
  }

  outcome = check.check(sheet, attempt) catch impasse { return :impossible(impasse) }
  :judged(outcome)
}

pub fn Trial.grade(self) -> Grade {
  claim (result == :correct) == (self is :judged(outcome) and outcome.grade() == :correct)
  claim (result == :incorrect) == (self is :judged(outcome) and outcome.grade() == :incorrect)
  claim if self is :impossible(_) { result == :not_checked }

  match self {
    :judged(outcome) => outcome.grade()
    :impossible(_) => :not_checked
  }
}

// Returns the index of the first figure with the worst grade.
pub fn Survey.worst_figure(self) -> Size { first_worst(@figures) }

pub fn Survey.worst(self) -> read Trial { @figures[@worst_figure()] }

pub fn Survey.grade(self) -> Grade {
  // One miss outweighs everything, and a figure that can't be done outweighs an undecided one.
  claim result
    == if @has(:incorrect) {
      :incorrect
    } else if @has(:not_checked) {
      :not_checked
    } else if @has(:undecided) {
      :undecided
    } else {
      :correct
    }

  @worst().grade()
}

spec fn Survey.has(self, grade: Grade) -> Bool {
  any trial in @figures { trial.grade() == grade }
}

fn first_worst(trials: [Trial]) -> Size {
  require trials.size > 0
  claim result < trials.size
  claim every trial in trials { trials[result].grade().rank <= trial.grade().rank }
  claim every earlier in 0..result { trials[result].grade().rank < trials[earlier].grade().rank }

  trials.find_min_by(trial => trial.grade().rank) else panic("there's at least one")
}
