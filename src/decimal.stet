// Writes the report's decimals. `rounded` decides for each whether it follows `--places`, and any
// that doesn't has six digits.
import ./arithmetic { Number, TooMuchWork }
import ./estimate { Estimate }
import ./rounding { Places }
import ./tower { Tower }
import ./verdict { Comparison, Miss, Quantity }

// What a decimal stands for. Only a coordinate is written with a sign.
type Value = coordinate(Number) | size(Quantity) | gap(Comparison)

// Returns none if the value keeps its six digits.
fn rounded(tower: Tower, value: Value, places: Places?) -> Text? {
  count = try places
  match value {
    :coordinate(number) => rounding.coordinate(tower, number, count).text()
    :size(quantity) => rounding.size(tower, quantity, count).size_text()
    :gap(comparison) => {
      // A miss is never shown as zero.
      nearest = rounding.gap(tower, comparison, count)
      if nearest.units.is_zero() { none } else { nearest.size_text() }
    }
  }
}

// The judge has measured a miss's numbers, so one that's too much work to round still has digits.
fn of_miss(tower: Tower, value: Value, measured: Estimate, places: Places?) -> Text {
  (rounded(tower, value, places) catch TooMuchWork(_) { none }) else measured.size_text()
}

pub fn coordinate(tower: Tower, number: Number, places: Places?) -> Text {
  rounded(tower, :coordinate(number), places) else estimate.decimal(tower, number)
}

pub fn size(tower: Tower, quantity: Quantity, places: Places?) -> Text {
  rounded(tower, :size(quantity), places) else quantity.measure(tower).size_text()
}

pub fn first(tower: Tower, comparison: Comparison, measured: Estimate, places: Places?) -> Text {
  of_miss(tower, :size(comparison.first()), measured, places)
}

pub fn gap(tower: Tower, miss: Miss, places: Places?) -> Text {
  // It's the gap that was measured, or else a rounded number that isn't zero.
  claim Estimate.size_text(miss.gap) returned result
    or any rounding.Rounded.size_text(nearest) returned written {
      written == result and nearest.units.value() != 0
    }

  of_miss(tower, :gap(miss.comparison), miss.gap, places)
}

// Returns words such as "2 places", for a heading.
pub fn precision(places: Places?) -> Text {
  places?.with_noun("place", "places") else "{estimate.shown_digits} digits"
}
