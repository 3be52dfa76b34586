import ./geometry { cross, distance_squared, dot }

fn at(x: Int, y: Int) -> Point { Point { x: Number.from_int(x), y: Number.from_int(y) } }

fn line(a: Point, b: Point) -> Line { Line.through(a, b) else panic("the points differ") }

// Returns the band that each try gives to the choice that has this many before it.
fn bands_of(choices_made: Size) -> List<Int> {
  List.filled_by(free_tries, try_number => {
    var picker = Picker { try_number, choices_made }
    Int(picker.next_band())
  })
}

test "every choice takes every band" (choices_made: u16) {
  expect bands_of(choices_made).sorted() == [0, 1, 2, 3, 4]
}

test "any two of 50 choices come in both orders" {
  for later in 0..50 {
    for earlier in 0..later { expect bands_of(earlier) != bands_of(later) }
  }
}

test "any two of ten choices are on the same side in one try, and on opposite sides in another" {
  for later in 0..10 {
    for earlier in 0..later {
      var are_together = Set<Bool>()
      for try_number, band in bands_of(earlier) {
        other = bands_of(later)[try_number]
        _ = are_together.add((Band.all[band].aside.low > 0) == (Band.all[other].aside.low > 0))
      }

      expect are_together.size == 2
    }
  }
}

test "no two of the first five choices are ever in the same band" {
  for try_number in 0..free_tries {
    expect Set.of(List.filled_by(5, choice => bands_of(choice)[try_number])).size == 5
  }
}

test "a fraction is in its lowest terms, with a large denominator of its own" (
  try_number: TryNumber,
) {
  var picker = Picker(try_number), denominators = Set<Int>()
  for _ in 0..500 {
    fraction = picker.fraction(span(998, 1002))
    (above, below) = (fraction.numerator.to_int() else 0, fraction.denominator.to_int() else 0)
    expect 998 * below < 1000 * above < 1002 * below
    expect below > 1000 and above.gcd(below) == 1 and denominators.add(below)
  }
}

type Coordinate = Int where -9 <= it <= 9

// Its x is a whole number plus a multiple of √2.
data Spot { x: Coordinate, roots: Coordinate, y: Coordinate }

fn Spot.point(self, edit tower: Tower) -> Point {
  root = tower.square_root(Number.from_int(2))
  at(@x, @y).plus(geometry.scaled(tower, at(@roots, 0), root))
}

test "a free point obeys its words exactly" (
  from: Spot,
  to: Spot,
  try_number: TryNumber,
  choices_made: u8,
) {
  var tower = Tower.new(), picker = Picker { try_number, choices_made }
  (a, b) = (from.point(edit tower), to.point(edit tower))
  base = Line.through(a, b) else return

  between = picker.point(tower, :between(base), [])
  expect cross(tower, between.minus(a), b.minus(between)).is_zero()
  expect tower.sign(dot(tower, between.minus(a), b.minus(between))) == :positive

  off = picker.point(tower, :off(base), [])
  expect not cross(tower, off.minus(a), b.minus(off)).is_zero()

  on = picker.point(tower, :on(a, b.minus(a)), [])
  expect distance_squared(tower, a, on) == distance_squared(tower, a, b)
}

test "a free point steps around earlier points that are just where it would go" {
  base = line(at(0, 0), at(3, 4))
  region = each(Region.between(base), Region.off(base), Region.on(at(0, 0), at(3, 4)))
  try_number = each(0..free_tries)
  var earlier = List<Point>()
  for _ in 0..3 {
    var picker = Picker(try_number)
    picked = picker.point(Tower.new(), region, earlier)
    expect not earlier.has(picked)
    earlier.push(picked)
  }
}

const nothing_around = Surroundings { distances_squared: [], radii_squared: [] }

test "a free radius is over its least length" (
  from: Spot,
  to: Spot,
  sixteenths: u8,
  try_number: TryNumber,
  choices_made: u8,
) {
  var tower = Tower.new(), picker = Picker { try_number, choices_made }
  base = Line.through(from.point(edit tower), to.point(edit tower)) else return
  least = Ratio { numerator: Integer.from_int(sixteenths), denominator: Integer.from_int(16) }
  spoke = picker.spoke_over(tower, least, base.direction, nothing_around)
  shortest = geometry.scaled(tower, base.direction, least.number())
  expect tower.sign(dot(tower, spoke, spoke).minus(dot(tower, shortest, shortest))) == :positive
}

test "a free radius steps around earlier points and radii that are just its size" {
  (has_least, are_points) = (each(false, true), each(false, true))
  tower = Tower.new()
  var around = Surroundings { distances_squared: [Number.from_int(100)], radii_squared: [] }
  for _ in 0..3 {
    var picker = Picker(0)  // This try's radius falls short of the farthest point, so that stays.
    spoke = if has_least {
      picker.spoke_over(tower, Ratio.whole(1), at(3, 4), around)
    } else {
      picker.any_spoke(tower, around)
    }

    squared = dot(tower, spoke, spoke)
    expect not (around.distances_squared + around.radii_squared).has(squared)
    if are_points {
      around.distances_squared.push(squared)
    } else {
      around.radii_squared.push(squared)
    }
  }
}
