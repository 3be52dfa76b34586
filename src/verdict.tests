import big { Integer }

fn lengths(first_squared: Int, second_squared: Int) -> Comparison {
  :lengths(Number.from_int(first_squared), Number.from_int(second_squared))
}

test "a miss says how far and which way" {
  :missed(miss) = judge(Tower.new(), lengths(2, 4)) else panic("√2 isn't 2")
  expect miss.gap.is_negative() and miss.gap.size_text() == "0.585786"
  expect miss.first?.size_text() == "1.41421"
}

test "lengths that agree to a thousand places still miss" {
  huge = Integer.from_int(10).pow(2000)
  comparison = Comparison.lengths(Number.whole(huge.add_int(1)), Number.whole(huge))
  expect judge(Tower.new(), comparison) is :missed(miss) and miss.gap.size_text() == "5 × 10^-1001"
}

test "lengths are confirmed just when they're equal" (first: u8, second: u8) {
  verdict = judge(Tower.new(), lengths(first, second))
  if first == second {
    expect verdict == :confirmed
  } else {
    expect verdict is :missed(miss) and miss.gap.is_positive() == (first > second)
  }
}

test "a miss that can't be measured is undecided" {
  huge = Number.whole(Integer.from_int(1).shl(2_000_000))
  expect judge(Tower.new(), :lengths(huge, Number.from_int(1))) == :undecided
}
