import ./reader

fn outcome_of(text: Str) -> Outcome { check(reader.read(text)) }

// Each circle through A about the last point crosses the upright at B. That takes the height from
// x to √(x² + 2x), and the next circle lays that height along the base.
fn nested(depth: Int) -> Text {
  var text = """
    given A = (0, 0)
    given B = (1, 0)
    given U = (1, 1)
    given X0 = (2, 0)
    line AB
    line BU

    """

  for n in 1..=depth {
    text.add("circle a{n} center A through X{n - 1}\npoint Y{n} where a{n} meets BU, upper\n")
    text.add("circle b{n} center B through Y{n}\npoint X{n} where b{n} meets AB, right\n")
  }

  text
}

test "a construction at the deepest level is judged" {
  expect outcome_of(nested(6) + "claim BX6 = BY6").conclusion() == :correct
  expect outcome_of(nested(6) + "claim BX6 = BY5").conclusion() == :incorrect
}

test "one level deeper it's undecided, whatever is claimed" {
  outcome = outcome_of(nested(7) + each("claim BX7 = BY7", "claim BX7 = 1", "claim AB = 2", ""))
  expect outcome.stopped == Stop { line_number: 32, limit: :too_deep }
  expect outcome.conclusion() == :undecided
}

test "a claim that takes too much work is undecided, and hides no miss" {
  text = nested(0) + "claim AB = 1{"0".repeat(300_000)}\n"
  expect outcome_of(text + "claim AB = 1").conclusion() == :undecided
  expect outcome_of(text + "claim AB = 2").conclusion() == :incorrect
}
