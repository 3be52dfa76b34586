// Checks a whole worksheet: draws its figure, and then judges each claim about it.
import ./arithmetic { TooMuchWork }
import ./figure { Figure, Stop }
import ./meaning { NoDirection }
import ./verdict { Verdict }
import ./worksheet { Claim, Mistake, Worksheet }

pub type Outcome {
  pub readonly drawn: Figure,
  pub readonly stopped: Stop?,
  pub readonly rulings: List<Ruling>,
}

pub data Ruling { about: Claim, verdict: Verdict }

pub type Conclusion = correct | incorrect | undecided | nothing_claimed

pub fn check(sheet: Worksheet) -> Outcome {
  (drawn, stopped) = figure.draw(sheet.steps)
  var rulings = List<Ruling>()
  for about in sheet.claims {
    rulings.push(Ruling {
      about,
      verdict: if stopped is none { rule_on(drawn, about) } else { :undecided },
    })
  }

  Outcome { drawn, stopped, rulings }
}

fn rule_on(drawn: Figure, about: Claim) -> Verdict {
  comparison = meaning.comparison(drawn, about.statement) catch e {
    match e {
      TooMuchWork(_) => return :undecided
      NoDirection(ends) => fail Mistake {
        line_number: about.line_number,
        message: "{ends.start} and {ends.end} are the same point, so they don't fix a direction",
      }
    }
  }

  verdict.judge(drawn.tower, comparison)
}

pub fn Outcome.conclusion(self) -> Conclusion {
  if @rulings.any(ruling => ruling.verdict is :missed(_)) { return :incorrect }
  if @stopped is not none or @rulings.any(ruling => ruling.verdict is :undecided) {
    return :undecided
  }

  if @rulings.is_empty() { :nothing_claimed } else { :correct }
}
