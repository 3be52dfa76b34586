// Checks one try of a worksheet: draws its figure, and then judges each claim about it.
import ./arithmetic { Arithmetic, TooMuchWork }
import ./figure { Figure, Impasse, Stop }
import ./meaning { NoDirection }
import ./tower
import ./verdict { Verdict }
import ./worksheet { Claim, Mistake, Try, Worksheet }

pub type Outcome {
  pub readonly drawn: Figure,
  pub readonly stopped: Stop?,
  pub readonly rulings: List<Ruling>,
}
  // If the figure couldn't be finished, no claim is judged either way.
  claim if @stopped is not none {
    every ruling in @rulings { ruling.verdict == :undecided }
  }

pub data Ruling { about: Claim, verdict: Verdict }

// What a try, a figure or a whole worksheet comes to. The lowest rank is the worst. `not_checked`
// means that a line can't be done, or that nothing is claimed.
pub table Grade | rank: Int {
  incorrect     | 0
  not_checked   | 1
  undecided     | 2
  correct       | 3
}

pub fn check(sheet: Worksheet, attempt: Try = Try {}) -> Outcome {
  // Every claim gets a ruling, in order.
  claim if succeeds { result.rulings.map(ruling => ruling.about) == sheet.claims }

  // The figure is the one that all of the steps draw, and it stopped just where that did.
  claim if succeeds {
    any figure.draw(steps, drawn_for) returned made {
      steps == sheet.steps
        and drawn_for == attempt
        and identical(made.0, result.drawn)
        and made.1 == result.stopped
    }
  }

  // A worksheet is refused just when one of its steps or claims is.
  claim fails == (figure.draw failed _ or rule_on failed _)

  // A construction whose roots nest too deeply is undecided.
  claim (succeeds and result.grade() == :undecided)
    or not tower.Tower.square_root failed tower.TooDeeplyNested

  // Each verdict is the one that was reached for that claim, about this figure.
  claim if succeeds and result.stopped is none {
    every ruling in result.rulings { rule_on(result.drawn, ruling.about) returned ruling.verdict }
  }

  (drawn, stopped) = figure.draw(sheet.steps, attempt)
  var rulings = List<Ruling>()
  for about in sheet.claims {
    rulings.push(Ruling {
      about,
      verdict: if stopped is none { rule_on(drawn, about) } else { :undecided },
    })
  }

  Outcome { drawn, stopped, rulings }
}

fn rule_on(drawn: Figure, about: Claim) -> Verdict {
  // The verdict is the judge's, on what this claim compares, unless that's too much to work out.
  claim if succeeds {
    (result == :undecided and meaning.comparison failed TooMuchWork)
      or any meaning.comparison(of, statement) returned compared {
        identical(of, drawn)
          and statement == about.statement
          and verdict.judge(drawn.tower, compared) returned result
      }
  }

  // Only fractions are divided. Dividing by a number with roots can double its digits for each of
  // them, which would leave a plain miss undecided.
  claim before Arithmetic.divide(radicands, _, _) { radicands.is_empty() }

  comparison = meaning.comparison(drawn, about.statement) catch e {
    match e {
      TooMuchWork(_) => return :undecided
      NoDirection(ends) => {
        message = "{ends.start} and {ends.end} are the same point, so they don't fix a direction"
        fail Impasse { drawn, mistake: Mistake { line: about.line, message } }
      }
    }
  }

  verdict.judge(drawn.tower, comparison)
}

pub fn Outcome.grade(self) -> Grade {
  // A construction is correct just when it claims something, and all of that is confirmed.
  claim (result == :correct)
    == (@rulings.size > 0 and every ruling in @rulings { ruling.verdict == :confirmed })

  // It's marked wrong just when a claim has been shown to miss.
  claim (result == :incorrect) == any ruling in @rulings { ruling.verdict is :missed(_) }
  claim if @stopped is not none { result == :undecided }
  claim (result == :not_checked) == (@stopped is none and @rulings.is_empty())

  if @rulings.any(ruling => ruling.verdict is :missed(_)) { return :incorrect }
  if @stopped is not none or @rulings.any(ruling => ruling.verdict is :undecided) {
    return :undecided
  }

  if @rulings.is_empty() { :not_checked } else { :correct }
}
