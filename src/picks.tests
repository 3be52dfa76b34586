import ./bands { bands_of, dealer_after }
import ./figure
import ./geometry { cross, distance_squared, dot }
import ./helpers { at, line_through }
import ./reader
import ./worksheet { Try, Worksheet }

fn is_on_left(band: Int) -> Bool { offset(Band.all[band]).aside.low > 0 }

test "any two of ten choices are on the same side in one try, and on opposite sides in another" {
  for later in 0..10 {
    for earlier in 0..later {
      var are_together = Set<Bool>()
      for try_number, band in bands_of(earlier) {
        other = bands_of(later)[try_number]
        _ = are_together.add(is_on_left(band) == is_on_left(other))
      }

      expect are_together.size == 2
    }
  }
}

test "a fraction is in its lowest terms, with a large denominator of its own" (
  try_number: TryNumber,
) {
  var picker = Picker(try_number), denominators = Set<Int>()
  for _ in 0..500 {
    fraction = picker.fraction(span(998, 1002))
    (above, below) = (fraction.numerator.to_int() else 0, fraction.denominator.to_int() else 0)
    expect 998 * below < 1000 * above < 1002 * below
    expect below > 1000 and above.gcd(below) == 1 and denominators.add(below)
  }
}

type Coordinate = Int where -9 <= it <= 9

// Its x is a whole number plus a multiple of √2.
data Spot { x: Coordinate, roots: Coordinate, y: Coordinate }

fn Spot.point(self, edit tower: Tower) -> Point {
  root = tower.square_root(Number.from_int(2))
  at(@x, @y).plus(geometry.scaled(tower, at(@roots, 0), root))
}

test "a free point obeys its words exactly" (
  from: Spot,
  to: Spot,
  try_number: TryNumber,
  choices_made: u8,
) {
  var tower = Tower.new(), picker = Picker { dealer: dealer_after(choices_made, try_number) }
  (a, b) = (from.point(edit tower), to.point(edit tower))
  base = Line.through(a, b) else return

  between = picker.point(tower, :between(base), [])
  expect cross(tower, between.minus(a), b.minus(between)).is_zero()
  expect tower.sign(dot(tower, between.minus(a), b.minus(between))) == :positive

  off = picker.point(tower, :off(base), [])
  expect not cross(tower, off.minus(a), b.minus(off)).is_zero()

  on = picker.point(tower, :on(a, b.minus(a)), [])
  expect distance_squared(tower, a, on) == distance_squared(tower, a, b)
}

test "a free point steps around earlier points that are just where it would go" {
  base = line_through(at(0, 0), at(3, 4))
  region = each(Region.between(base), Region.off(base), Region.on(at(0, 0), at(3, 4)))
  try_number = each(0..bands.most_tries)
  var earlier = List<Point>()
  for _ in 0..3 {
    var picker = Picker(try_number)
    picked = picker.point(Tower.new(), region, earlier)
    expect not earlier.has(picked)
    earlier.push(picked)
  }
}

const nothing_around = Surroundings { distances_squared: [], radii_squared: [] }

test "a free radius is over its least length" (
  from: Spot,
  to: Spot,
  sixteenths: u8,
  try_number: TryNumber,
  choices_made: u8,
) {
  var tower = Tower.new(), picker = Picker { dealer: dealer_after(choices_made, try_number) }
  base = Line.through(from.point(edit tower), to.point(edit tower)) else return
  least = Ratio { numerator: Integer.from_int(sixteenths), denominator: Integer.from_int(16) }
  spoke = picker.spoke_over(tower, least, base.direction, nothing_around)
  shortest = geometry.scaled(tower, base.direction, least.number())
  expect tower.sign(dot(tower, spoke, spoke).minus(dot(tower, shortest, shortest))) == :positive
}

test "a free radius steps around earlier points and radii that are just its size" {
  (has_least, are_points) = (each(false, true), each(false, true))
  tower = Tower.new()
  var around = Surroundings { distances_squared: [Number.from_int(100)], radii_squared: [] }
  for _ in 0..3 {
    var picker = Picker(0)  // This try's radius falls short of the farthest point, so that stays.
    spoke = if has_least {
      picker.spoke_over(tower, Ratio.whole(1), at(3, 4), around)
    } else {
      picker.any_spoke(tower, around)
    }

    squared = dot(tower, spoke, spoke)
    expect not (around.distances_squared + around.radii_squared).has(squared)
    if are_points {
      around.distances_squared.push(squared)
    } else {
      around.radii_squared.push(squared)
    }
  }
}

table Kind | is_point: Bool | words: Str {
  between  | true           | "anywhere between A and B"
  off      | true           | "anywhere off AB"
  on       | true           | "anywhere on c"
  radius   | false          | "center A any radius"
  over     | false          | "center B any radius over AB"
}

// Returns a worksheet with these free choices, of which the first few are the problem's.
fn sheet_with(kinds: [Kind], in_problem: Size) -> Worksheet {
  var problem = "given A = (0, 0)\ngiven B = (1, 0)\ncircle c center A through B\nclaim A = A\n"
  var method = ""
  for index, kind in kinds {
    step = "{if kind.is_point { "point P" } else { "circle c" }}{index} {kind.words}\n"
    if index < in_problem { problem.add(step) } else { method.add(step) }
  }

  reader.read_with_problem(problem, method)
}

// Tells from a point's place, in a figure of `sheet_with`, which band it's in.
fn band_at(kind: Kind, point: Point) -> Size {
  tower = Tower.new()
  (measure, spans) = match kind {
    :between => (point.x, Band.all.map(band => share_of(band)))
    :off => (point.y, Band.all.map(band => offset(band).aside))
    else => (
      tower.divide(point.y, point.x.plus(Number.from_int(1))),
      Band.all.map(band => half_tangent_of(band)),
    )
  }

  thousandths = tower.multiply(measure, Number.from_int(1000))
  for band, limits in spans {
    if tower.sign(thousandths.minus(Number.from_int(limits.low))) == :positive
        and tower.sign(thousandths.minus(Number.from_int(limits.high))) == :negative {
      return band
    }
  }

  panic("the point is in no band")
}

fn expect_every_pair(kinds: [Kind], in_problem: Size) {
  sheet = sheet_with(kinds, in_problem)
  points = kinds.filter(kind => kind.is_point)
  var tries = List<List<Size>>()
  for number in 0..sheet.tries_per_figure() {
    drawn = figure.draw(sheet.steps, Try { number }).0
    var taken = List<Size>()
    for index, kind in points { taken.push(band_at(kind, drawn.marks[2 + index].position)) }
    tries.push(taken)
  }

  for later in 0..min(points.size, 6) {
    for earlier in 0..later {
      expect Set.of(tries.map(taken => (taken[earlier], taken[later]))).size == 25
    }
  }
}

type Kinds = List<Kind> where it.size <= 12

test "every two of the first six free points are tried in all 25 pairs of bands" (
  kinds: Kinds,
  in_problem: u8,
) {
  set_time_limit(120s)
  expect_every_pair(kinds, Int(in_problem) % (kinds.size + 1))
}

test "free radii don't count toward the six free points that are paired" {
  points = [Kind.on, :off, :between, :between, :on, :off]
  expect_every_pair(points.flat_map(point => [Kind.radius, :over, point]), 7)
}

// If these moved, a method that's known to miss could come to pass.
test "the first five tries keep their free points and radii" {
  sheet = sheet_with([:on, :radius, :between, :off, :over, :on, :between, :off, :on], 2)
  var picked = List<Text>()
  for number in 0..5 {
    drawn = figure.draw(sheet.steps, Try { number }).0
    numbers = drawn.marks[2..].map(mark => mark.position.x)
      + drawn.circles.values()
        .filter(circle => circle.is_free)
        .map(circle => circle.shape.radius_squared)
    picked.push(numbers.map(exact => estimate.decimal(drawn.tower, exact)).join(" "))
  }

  expect picked == [
    "0.968324 0.09421 0.8619 -0.916091 0.772164 0.203616 -0.525882 375.281 24.2268",
    "-0.149476 0.534838 0.0205681 0.0392391 0.0581506 1.8392 0.970974 1.45044 1.02337",
    "0.647154 0.979392 -1.18903 0.946652 0.910391 0.633682 -0.981419 0.411726 2.00306",
    "-0.965439 0.803729 0.437806 0.572173 0.489037 2.9686 -0.0130836 0.896228 563.913",
    "-0.554578 0.199215 1.42801 -0.670162 0.213537 -1.11893 0.54118 0.000219262 3.42053",
  ]
}

test "only a second free point adds tries" {
  expect sheet_with([], 0).tries_per_figure() == 1
  expect sheet_with([:radius, :on, :over, :radius], 0).tries_per_figure() == 5
  expect sheet_with([:off, :between], 1).tries_per_figure() == 30
}
