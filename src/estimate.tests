import ./helpers { written }

fn shown(text: Str) -> Text { decimal(Tower.new(), written(text).number()) }

test "a number is rounded to six digits" {
  for (number, expected) in [
    ("0", "0"),
    ("1", "1"),
    ("0.1", "0.1"),
    ("1200", "1200"),
    ("2/3", "0.666667"),
    ("360/7", "51.4286"),
    ("0.9999996", "1"),
    ("999999.4", "999999"),
    ("999999.6", "1 × 10^6"),
    ("0.000001", "0.000001"),
    ("0.00000012345678", "1.23457 × 10^-7"),
  ] {
    expect shown(number) == expected
  }
}

test "a tiny number and a huge one keep their digits" {
  zeros = "0".repeat(2000)
  expect shown("0.{zeros}25") == "2.5 × 10^-2001"
  expect shown("25{zeros}") == "2.5 × 10^2001"
}

test "a root is shown with its sign" {
  var tower = Tower.new()
  root = tower.square_root(Number.from_int(2))
  expect decimal(tower, root) == "1.41421" and decimal(tower, root.negated()) == "-1.41421"
}

type Part = Int where 1 <= it <= 1_000_000_000_000

test "what's shown is within half a unit of its last digit" (above: Part, below: Part) {
  value = F64(above) / F64(below)
  read_back = shown("{above}/{below}").replace(" × 10^", "e").to_float() else panic("it's a number")
  expect (read_back - value).abs() <= value * 0.00000501
}
