import ./helpers { written }

test "a coordinate keeps its zeros, and rounds away from zero only from halfway" {
  for (number, places, expected, negated) in [
    ("0", 2, "0.00", "0.00"),
    ("0.004", 2, "0.00", "0.00"),
    ("0.005", 2, "0.01", "-0.01"),
    ("0.5", 2, "0.50", "-0.50"),
    ("0.5", 0, "1", "-1"),
    ("9.995", 2, "10.00", "-10.00"),
    ("1.004{"9".repeat(3000)}", 2, "1.00", "-1.00"),
    ("2/3", 12, "0.666666666667", "-0.666666666667"),
    ("123456789012345678901.25", 1, "123456789012345678901.3", "-123456789012345678901.3"),
  ] {
    value = written(number).number()
    expect coordinate(Tower.new(), value, places).text() == expected
    expect coordinate(Tower.new(), value.negated(), places).text() == negated
  }
}

test "a root that's a hair from halfway goes to its own side" {
  var tower = Tower.new()
  (square, hair) = (written("0.0225").number(), written("1/1{"0".repeat(200)}").number())
  (under, over) = (tower.square_root(square.minus(hair)), tower.square_root(square.plus(hair)))
  expect coordinate(tower, under, 1).text() == "0.1" and coordinate(tower, over, 1).text() == "0.2"
}

test "a decimal with one place too many rounds by its last digit" (digits: i32, places: Places) {
  value = Ratio {
    numerator: Integer.from_int(digits),
    denominator: Integer.from_int(10).pow(places + 1),
  }

  (whole, after_point) = coordinate(Tower.new(), value.number(), places).text().cut('.')
  decimals = after_point else ""
  expect decimals.size == places
  expect (whole + decimals).to_int() == Int(digits).sign() * ((Int(digits).abs() + 5) / 10)
}

test "two lengths' sum isn't taken for their gap" {
  lengths = Comparison.lengths(Number.from_int(9), Number.from_int(1))
  expect gap_equals(Tower.new(), lengths, written("2"))
  expect not gap_equals(Tower.new(), lengths, written("4"))
}

test "a height that's exactly halfway is rounded, and one that's a hair less goes the other way" {
  for (area, expected) in [("0.75", "0.2"), ("0.74{"9".repeat(500)}", "0.1")] {
    height = Comparison.height(written(area).number(), Number.from_int(25))
    expect gap(Tower.new(), height, 1).text() == expected
  }
}

// Rounds to a whole number, with no work to spare for an exact calculation or for over 256 bits.
fn round_with_little_work(value: Ratio) -> Int? {
  round(
    0,
    bits => {
      if bits > 256 { fail TooMuchWork {} }
      scaled = value.of(Integer.from_int(1).shl(bits), :floor)
      Bounds { low: scaled.sub_int(1), high: scaled.add_int(1) }
    },
    _ => fail TooMuchWork {},
  ).to_int()
}

test "if the exact calculation is too much work, bounds go as far as they can" {
  expect round_with_little_work(written("2.4{"9".repeat(60)}")) == 2
  expect round_with_little_work(written("2.5")) == 3
}
