// Writes a number exactly, as in -1/2 + √5/2. A nested root gets a name, since writing it out
// wherever it's used would double the text at each level.
import ./arithmetic { Number, Term }
import ./tower { Tower }

pub fn text(tower: Tower, number: Number) -> Text {
  if number.is_zero() { return "0" }
  var sum = ""
  for index, term in number.terms {
    if index > 0 {
      sum.add(if term.numerator.negative { " - " } else { " + " })
    } else if term.numerator.negative {
      sum.add("-")
    }

    sum.add(unsigned_text(tower, term))
  }

  sum
}

// Returns a line for each name, such as "r1 = √(10 + 2√5)".
pub fn definitions(tower: Tower) -> List<Text> {
  var lines = List<Text>()
  for root, radicand in tower.radicands {
    if is_nested(tower, radicand) {
      lines.push("{root_text(tower, root)} = √({text(tower, radicand)})")
    }
  }

  lines
}

fn is_nested(tower: Tower, radicand: Number) -> Bool { tower.nesting(radicand) > 0 }

fn unsigned_text(tower: Tower, term: Term) -> Text {
  whole = term.numerator.magnitude.decimal()
  roots = term.roots.map(root => root_text(tower, root)).join("·")
  above = if whole == "1" and not roots.is_empty() { roots } else { whole + roots }
  if term.denominator.to_u64() == 1 { above } else { "{above}/{term.denominator.decimal()}" }
}

fn root_text(tower: Tower, root: Size) -> Text {
  radicand = tower.radicands[root]
  if not is_nested(tower, radicand) { return "√{text(tower, radicand)}" }
  "r{tower.radicands[..=root].count(earlier => is_nested(tower, earlier))}"
}

test "sums, products and nested roots are written out" {
  var tower = Tower.new()
  five = tower.square_root(Number.from_int(5))
  nested = tower.square_root(Number.from_int(10).minus(five.plus(five)))
  product = tower.multiply(five.minus(Number.from_int(6)), nested)
  expect text(tower, Number.from_int(0)) == "0" and text(tower, Number.from_int(-1)) == "-1"
  expect text(tower, tower.divide(product, Number.from_int(4))) == "-3r1/2 + √5·r1/4"
  expect definitions(tower) == ["r1 = √(10 - 2√5)"]
}
