// Decides how many tries a figure gets, and which band each free choice has in each. picks.stet
// turns a band into a point or a radius.
//
// Each choice has an order of the five bands, and the first five tries go through it. In the 25
// later tries, the choice's lane says which place of its order to use.

// What a free choice allows is cut into these.
pub type Band = first | second | third | fourth | fifth

pub const band_count = 5

// With two or more free points, one more try follows for each pair of bands.
pub const most_tries = band_count + band_count * band_count

pub type TryNumber = Int where 0 <= it < most_tries

pub fn tries_needed(free_points: Size, free_radii: Size) -> Size {
  if free_points >= 2 { return most_tries }
  if free_points > 0 or free_radii > 0 { band_count } else { 1 }
}

// Gives one try's bands to its choices, as they come.
pub type Dealer {
  pub readonly try_number: TryNumber,
  points_dealt: Size = 0,
  radii_dealt: Size = 0,
}

pub fn Dealer.new(try_number: TryNumber) -> Dealer { Dealer { try_number } }

// Free points take the lanes in turn, so that any two of the first six meet in every pair of bands.
pub fn Dealer.deal_to_point(edit self) -> Band {
  band = @next_band(@points_dealt % lane_count)
  @points_dealt += 1
  band
}

// Free radii all take one lane, so that their bands go together just as in the first five tries.
pub fn Dealer.deal_to_radius(edit self) -> Band {
  band = @next_band(last_lane)
  @radii_dealt += 1
  band
}

fn Dealer.next_band(self, lane: Lane) -> Band {
  band_in_order(@points_dealt + @radii_dealt, place_in_order(@try_number, lane))
}

// The orders of the first ten choices. If two choices kept in step, a method could rely on it, so:
// - Each row has every band once.
// - No two of the first five rows have the same band in the same place.
// - Any two rows put points off a line on the same side in one place, and on opposite sides in
//   another. Bands 0 and 1 are on one side, and the rest are on the other.
// - No row is another with the same number added to each band, modulo 5.
const first_orders = [
  [2, 1, 3, 0, 4],
  [4, 3, 2, 1, 0],
  [0, 2, 4, 3, 1],
  [1, 4, 0, 2, 3],
  [3, 0, 1, 4, 2],
  [0, 1, 2, 3, 4],
  [3, 0, 4, 2, 1],
  [2, 3, 1, 4, 0],
  [4, 2, 0, 1, 3],
  [1, 4, 3, 0, 2],
]

// Looks up a place in the order of the choice that has this many before it. Each time that the rows
// run out, they're used again with every band moved on by one. That gives 50 different orders,
// where the eleventh choice would otherwise keep in step with the first.
fn band_in_order(choice: Size, place: Size) -> Band {
  (round, row) = (choice / first_orders.size, choice % first_orders.size)
  Band.all[(first_orders[row][place] + round) % band_count]
}

// Six is the most lanes that 25 tries can pair.
const lane_count = 6
const last_lane = lane_count - 1

type Lane = Int where 0 <= it < lane_count

// The later tries are the cells of a 5 by 5 grid that wraps around. Each lane cuts that into five
// parallel lines with a slope of its own, so any two lines of different lanes cross in some try.
fn place_in_order(try_number: TryNumber, lane: Lane) -> Size {
  claim if try_number < 5 { result == try_number }

  if try_number < band_count { return try_number }
  cell = try_number - band_count
  (row, column) = (cell / band_count, cell % band_count)
  if lane == last_lane { row } else { (column + lane * row) % band_count }
}
