// These tests call the real Python.
import random
import ./arithmetic { TooMuchWork }

fn whole(n: Int) -> Number { Number.from_int(n) }

test "a root that the tower can already write isn't added again" {
  var tower = Tower.new()
  two = tower.square_root(whole(2))
  three = tower.square_root(whole(3))
  expect tower.square_root(whole(49)) == whole(7)
  expect tower.square_root(whole(24)) == tower.multiply(two.plus(two), three)

  // √(5 - 2√6) is √3 - √2, and not its negative.
  six = tower.multiply(two, three)
  expect tower.square_root(whole(5).minus(six.plus(six))) == three.minus(two)
  expect tower.radicands == [whole(2), whole(3)]
}

test "a simple root is found inside a nested one that came first" {
  var tower = Tower.new()
  six = tower.square_root(whole(6))
  _ = tower.square_root(whole(2))
  inner = tower.square_root(whole(1).plus(six))
  outer = tower.square_root(tower.multiply(whole(5), tower.square(inner.plus(whole(1)))))
  expect tower.nesting(inner) == 2 and tower.nesting(outer) == 3

  five = tower.square_root(whole(5))
  expect tower.multiply(five, inner.plus(whole(1))) == outer and tower.radicands.size == 4
}

test "a difference in the thousandth place has a sign" {
  var tower = Tower.new()
  scale = Integer.from_int(10).pow(1000)
  root = tower.square_root(Number.whole(scale.mul(scale).mul_int(2)))
  below = Number.whole(scale.mul(scale).mul_int(2).magnitude.sqrt().to_integer())
  shrunk = tower.divide(root.minus(below), Number.whole(scale))
  expect tower.sign(shrunk) == :positive and tower.sign(shrunk.negated()) == :negative
  expect tower.sign(root.minus(root)) == :zero
}

test "roots nest six deep, and no deeper" {
  var tower = Tower.new(), x = whole(0)
  for depth in 1..=6 {
    x = tower.square_root(whole(2).plus(x))
    expect tower.nesting(x) == depth
  }

  expect tower.square_root(whole(2).plus(x)) fails TooDeeplyNested {}

  // A root that adds no depth is still found.
  expect tower.square_root(tower.square(x.plus(whole(1)))) == x.plus(whole(1))
}

// The next test asks for just one product's root, and this one for each as the tower grows.
test "of the numbers up to 90, only the primes add a root, and none is nested" {
  var tower = Tower.new(), primes = List<Int>()
  for n in 2..=90 {
    if primes.all(prime => n % prime != 0) { primes.push(n) }
    expect tower.nesting(tower.square_root(whole(n))) <= 1
    expect tower.radicands == primes.map(prime => whole(prime))
  }

  product = tower.multiply(tower.square_root(whole(3 * 41)), tower.square_root(whole(89)))
  expect tower.square_root(whole(3 * 41 * 89)) == product and tower.radicands.size == 24
}

type Depth = Int where 0 <= it <= 2

test "among dozens of unrelated roots, the root of any product is found and nothing else is" (
  depth: Depth,
  seed: u32,
) {
  set_time_limit(120s)
  var tower = Tower.new(), inner = whole(0), generator = random.new(Int(seed))
  for _ in 0..depth { inner = tower.square_root(whole(2).plus(inner)) }

  // Each radicand has one of the 45 odd primes below 200, and may share another or be nested.
  var radicand = whole(1), product = whole(1), own_primes: List<Int> = [1]
  for n in 3..=200 {
    if own_primes[1..].any(prime => n % prime == 0) or n % 2 == 0 { continue }
    shared = own_primes[generator.below(own_primes.size)]
    unit = if generator.below(2) == 0 { whole(1) } else { whole(1).plus(inner) }
    next = tower.multiply(whole(n * shared), unit)
    root = tower.square_root(next)
    expect tower.radicands.size == depth + own_primes.size
    own_primes.push(n)
    if generator.below(2) == 0 {
      radicand = tower.multiply(radicand, next)
      product = tower.multiply(product, root)
    }
  }

  expect tower.square_root(radicand) == product and tower.radicands.size == depth + 45
}

test "a product's root is found even where too few primes are left to single it out" {
  // Twelve roots stand inside others, so only about one prime in 4,000 can be used.
  set_time_limit(120s)
  var tower = Tower.new()
  for (a, b) in [(2, 3), (5, 7), (11, 13), (17, 19), (23, 29), (31, 37)] {
    sum = whole(1).plus(tower.square_root(whole(a))).plus(tower.square_root(whole(b)))
    _ = tower.square_root(sum)
  }

  for n in [41, 43, 47, 53] { _ = tower.square_root(whole(n)) }
  expect tower.square(tower.square_root(whole(41 * 47 * 53))) == whole(41 * 47 * 53)
  expect tower.radicands.size == 22
}

test "a prime that divides a radicand doesn't hide a root" {
  // 5 isn't a square modulo either prime. Beside 10,009, the second stays in the radicand.
  (prime, rest) = (each(103, 10_007), each(5, 5 * 10_009))
  var tower = Tower.new()
  large = tower.square_root(whole(rest * prime * prime))
  expect tower.multiply(tower.square_root(whole(rest)), whole(prime)) == large
}

test "a square is taken out if it's within the limit, or if all the other factors are" {
  var tower = Tower.new()
  _ = tower.square_root(whole(9973 * 9973 * 10_009))
  _ = tower.square_root(whole(3 * 10_007 * 10_007))
  expect tower.radicands == [whole(10_009), whole(3)]
}

fn expect_no_small_squares(tower: Tower) {
  for radicand in tower.radicands.filter(radicand => tower.nesting(radicand) == 0) {
    for n in 2..=10_000 {
      expect radicand.terms[0].numerator.magnitude.gcd(Nat.from_u64(u64(n * n))).to_u64()
        != u64(n * n)
    }
  }
}

type Factor = Int where 1 <= it <= 10_000
type Exponent = Int where -5 <= it <= 5
type Powers = List<(Factor, Exponent)> where it.size <= 6

test "no square up to 10,000's is left under a root sign" (powers: Powers, other: u32) {
  var tower = Tower.new(), x = whole(Int(other) + 1)
  for (factor, exponent) in powers {
    power = Number.whole(Integer.from_int(factor).pow(exponent.abs()))
    x = if exponent < 0 { tower.divide(x, power) } else { tower.multiply(x, power) }
  }

  root = tower.square_root(x)
  expect tower.square(root) == x and tower.sign(root) == :positive
  expect_no_small_squares(tower)
}

type Coefficient = Int where -12 <= it <= 12
data Mix { plain: Coefficient, times: Coefficient, other: u8 }
type Mixes = List<Mix> where it.size <= 6

// If a square's root were missed, the tower would get a second form for that number.
test "the root of a square is found, whichever roots it needs" (mixes: Mixes) {
  var tower = Tower.new(), numbers: List<Number> = [whole(1)]
  for mix in mixes {
    other = numbers[Int(mix.other) % numbers.size]
    sum = whole(mix.plain).plus(tower.multiply(whole(mix.times), other))
    if not sum.is_zero() { numbers.push(tower.square_root(tower.abs(sum))) }
  }

  roots = tower.radicands.size
  last = numbers[numbers.size - 1]
  for number in numbers {
    for x in [number.plus(last), tower.divide(last, number.plus(whole(1)))] {
      expect tower.square_root(tower.square(x)) == x and tower.radicands.size == roots
    }
  }
}

data Stretch { mix: Mix, above: Factor, below: Factor }
type Stretches = List<Stretch> where it.size <= 5

// Every root that can be written with no root inside another is that of a fraction times a square.
test "a root that needn't be nested isn't, whichever roots came first" (stretches: Stretches) {
  set_time_limit(120s)
  var tower = Tower.new(), numbers: List<Number> = [whole(1)]
  for Stretch { mix, above, below } in stretches {
    other = tower.multiply(whole(mix.times), numbers[Int(mix.other) % numbers.size])
    sum = numbers[numbers.size - 1].plus(whole(mix.plain)).plus(other)
    if sum.is_zero() { continue }

    fraction = tower.divide(whole(above), whole(below))
    root = tower.square_root(tower.multiply(fraction, tower.square(sum)))
    expect tower.radicands.all(radicand => tower.nesting(radicand) == 0)

    // It has the same form when it's reached the other way.
    of_fraction = tower.square_root(fraction)
    expect root == tower.multiply(of_fraction, tower.abs(sum))
    numbers.push(root)
  }

  expect_no_small_squares(tower)
}

test "a root that's unnested has the same form as its parts, when those come later" {
  var tower = Tower.new()
  six = tower.square_root(whole(6))
  sum = tower.square_root(whole(5).plus(six.plus(six)))
  expect tower.square_root(whole(2)).plus(tower.square_root(whole(3))) == sum
  expect tower.radicands.size == 2
}

test "an unnested root has a short radicand" {
  // These are roots as a circle needs them, to cross a line through its center. Two bring a prime
  // above 10,000, which later radii have below the line, beside a large square.
  var tower = Tower.new(), x = whole(1)
  for n in [2, 57_322, 1937, 93_809, 3] {
    root = tower.square_root(tower.multiply(tower.square(x), whole(n)))
    x = tower.divide(root, whole(2 * n).minus(root))
  }

  // √57322 is written with the √2 that came before it.
  expect tower.radicands == [2, 28_661, 1937, 93_809, 3].map(n => whole(n))
}

test "a root that has to be nested still is, even if its radicand's norms are squares" {
  var tower = Tower.new()
  (two, three) = (tower.square_root(whole(2)), tower.square_root(whole(3)))
  x = tower.multiply(whole(2).plus(two), whole(3).plus(three))
  root = tower.square_root(x)
  expect tower.nesting(root) == 2 and tower.square(root) == x
}

test "a root that's too much work to unnest is nested, and then none is called too deep" {
  set_time_limit(120s)
  var tower = Tower.new(), sum = whole(1)
  for n in [2, 5, 13, 17, 29, 37, 41, 53, 61, 73, 89] {
    sum = sum.plus(tower.square_root(whole(n)))
  }

  squared = tower.multiply(whole(149), tower.square(sum))
  var x = tower.square_root(squared)
  expect tower.nesting(x) == 2 and tower.square(x) == squared

  x = whole(0)
  for _ in 1..=6 { x = tower.square_root(whole(2).plus(x)) }
  expect tower.square_root(whole(2).plus(x)) fails TooMuchWork {}
}

test "an enormous calculation is given up" {
  huge = Number.whole(Integer.from_int(1).shl(1_000_000))
  expect Tower.new().square(huge) fails TooMuchWork {}
}

// Returns the sign of whole - times * √radicand, by comparing squares.
fn compare_with_root(whole: Integer, times: Integer, radicand: Int) -> Int {
  whole.mul(whole.abs()).compare(times.mul(times.abs()).mul_int(radicand))
}

// A true claim could be marked wrong if a bound were off by even one unit.
test "bounds hold to their last bit" (plain: i32, times: i32, radicand: u8, bits: u8) {
  var tower = Tower.new()
  root = if radicand == 0 { whole(0) } else { tower.square_root(whole(radicand)) }
  x = tower.divide(whole(plain).plus(tower.multiply(whole(times), root)), whole(3))
  (scaled_plain, scaled_times) =
    (Integer.from_int(plain).shl(bits), Integer.from_int(times).shl(bits))

  // The root of x² is x without its sign.
  of_root = tower.root_bounds(tower.square(x), bits)
  with_sign = if tower.sign(x) == :negative {
    Bounds { low: of_root.high.neg(), high: of_root.low.neg() }
  } else {
    of_root
  }

  // x times the root of 7, divided by the root of 7, is x again.
  multiple = tower.multiply(x, tower.square_root(whole(7)))
  for bounds in [
    tower.bounds(x, bits),
    with_sign,
    tower.quotient_bounds(multiple, whole(7), bits),
  ] {
    expect compare_with_root(bounds.low.mul_int(3).sub(scaled_plain), scaled_times, radicand) <= 0
    expect compare_with_root(bounds.high.mul_int(3).sub(scaled_plain), scaled_times, radicand) >= 0
    expect bounds.high.sub(bounds.low).compare(Integer.from_int(2)) <= 0
  }
}

// Spare bits hide a step that rounds inward, except on a number like these.
test "bounds hold for a number that's a hair from a whole one" {
  var tower = Tower.new(), hair = whole(1)
  unit = whole(1).minus(tower.square_root(whole(2)))
  for power in 1..=80 {
    // (1 - √2)^power shrinks toward zero, from below and from above in turn.
    hair = tower.multiply(hair, unit)
    (below, above) = if power % 2 == 1 { (4, 5) } else { (5, 6) }
    near_five = whole(5).plus(hair)
    for bounds in [tower.bounds(near_five, 0), tower.root_bounds(tower.square(near_five), 0)] {
      expect bounds.low.compare(Integer.from_int(below)) <= 0
      expect bounds.high.compare(Integer.from_int(above)) >= 0
    }
  }
}

test "bounds hold when a term is smaller than their last spare bit" {
  var tower = Tower.new()
  tiny = tower.divide(whole(1), Number.whole(Integer.from_int(1).shl(200)))
  small_root = tower.square_root(tower.square_root(whole(2)).minus(whole(1)))
  for hair in [tiny, tower.multiply(tiny, small_root)] {
    (above, below) = (whole(5).plus(hair), whole(5).minus(hair))
    expect tower.bounds(above, 0).high.compare(Integer.from_int(6)) >= 0
    expect tower.bounds(below, 0).low.compare(Integer.from_int(4)) <= 0
    expect tower.quotient_bounds(above, whole(25), 0).high.compare(Integer.from_int(2)) >= 0
    expect tower.quotient_bounds(below, whole(25), 0).low.compare(Integer.from_int(0)) <= 0
    expect tower.quotient_bounds(hair, tower.square(hair), 0).high.sign() > 0
    expect tower.angle_bounds(whole(1), hair, 0).high.sign() > 0
    expect tower.angle_bounds(whole(-1), hair, 0).low.compare(Integer.from_int(179)) <= 0
    expect tower.angle_bounds(hair, whole(1), 0).low.compare(Integer.from_int(89)) <= 0
    expect tower.angle_bounds(hair.negated(), whole(1), 0).high.compare(Integer.from_int(91)) >= 0
    expect tower.angle_bounds(whole(5), above, 0).high.compare(Integer.from_int(46)) >= 0
    expect tower.angle_bounds(whole(5), below, 0).low.compare(Integer.from_int(44)) <= 0
  }
}

// The method's own error is a margin for its rounding, but a small angle has little of that.
test "bounds hold for a small angle that's a hair from a whole number of units" {
  // At 8 bits a unit is 1/256 of a degree, whose tangent is 0.000068176924011659…
  across = whole(1_000_000_000_000_000_000)
  expect Tower.new().angle_bounds(across, whole(68_176_924_011_659), 8).low.sign() <= 0
  above = Tower.new().angle_bounds(across, whole(68_176_924_011_660), 8)
  expect above.high.compare(Integer.from_int(2)) >= 0
}

type Small = Int where 1 <= it <= 12
type Step = add(Small) | subtract(Small) | add_root(Small) | times_previous | invert | root
type Steps = List<Step> where it.size <= 7

// The model keeps 400 binary places in a plain big integer, and the first 200 have to agree.
const model_bits = 400

fn fixed(n: Int) -> Integer { Integer.from_int(n).shl(model_bits) }
fn fixed_root(x: Integer) -> Integer { x.magnitude.shl(model_bits).sqrt().to_integer() }
fn is_near_zero(x: Integer) -> Bool { x.magnitude.bit_length() < model_bits - 200 }

test "exact arithmetic agrees with long fixed-point arithmetic" (steps: Steps) {
  var tower = Tower.new(), x = whole(2), previous = whole(3)
  var model = fixed(2), model_previous = fixed(3)
  for step in steps {
    if x.is_zero() and step is :invert | :root { continue }
    if tower.nesting(x) == max_nesting and step is :root { continue }
    (next, model_next) = match step {
      :add(n) => (x.plus(whole(n)), model.add(fixed(n)))
      :subtract(n) => (x.minus(whole(n)), model.sub(fixed(n)))
      :add_root(n) => (x.plus(tower.square_root(whole(n))), model.add(fixed_root(fixed(n))))
      :times_previous => (tower.multiply(x, previous), model.mul(model_previous).shr(model_bits))
      :invert => (
        tower.divide(whole(1), x),
        fixed(1).shl(model_bits).div_rounded(model, :floor) else panic("the model is zero"),
      )
      :root => (tower.square_root(tower.abs(x)), fixed_root(model))
    }

    previous = replace(edit x, next)
    model_previous = replace(edit model, model_next)
    expect is_near_zero(tower.bounds(x, model_bits).low.sub(model))
    expect x.is_zero() == is_near_zero(model)

    // One value has one form, however it's reached.
    if not x.is_zero() {
      expect tower.square_root(tower.square(x)) == tower.abs(x)
      expect tower.divide(tower.multiply(x, previous), x) == previous
    }
  }
}
