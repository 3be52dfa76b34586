// Decides whether two quantities are equal. Equality is shown only by their exact forms, and a miss
// only by bounds that leave out zero, so neither can come from rounding.
import ./angle { Angle }
import ./arithmetic { Arithmetic, Bounds, Number, TooMuchWork }
import ./estimate { Estimate }
import ./ratio { Ratio }
import ./tower { Tower }

pub type Comparison =
  | lengths(Number, Number)  // Each is given by its square.
  | angles(Angle, Angle)
  | height(area: Number, base_squared: Number)  // A parallelogram's, which is compared with zero.

// A length, an angle or a height by itself, held just as a Comparison holds it.
pub type Quantity =
  | length(squared: Number)
  | angle(Angle)
  | height(area: Number, base_squared: Number)

pub type Verdict = confirmed | missed(Miss) | undecided

// `gap` is the first quantity less the second.
pub data Miss { comparison: Comparison, gap: Estimate, first: Amount }

pub type Amount = zero | about(Estimate) | too_much_work

pub fn judge(tower: Tower, comparison: Comparison) -> Verdict {
  // Two lengths are confirmed just when their squares have the same exact form.
  claim if comparison is :lengths(first, second) { (result == :confirmed) == (first == second) }

  // A height is confirmed to be zero just when the area's exact form is.
  claim if comparison is :height(area, _) { (result == :confirmed) == area.terms.is_empty() }

  // Two angles are confirmed only when the exact comparison of those angles says so.
  claim if comparison is :angles(first, second) and result == :confirmed {
    angle.are_equal(tower, first, second) returned true
  }

  // Two angles that the exact comparison finds equal are confirmed.
  claim result == :confirmed or not angle.are_equal returned true

  // A miss comes with bounds on its size, and zero isn't between them.
  claim if result is :missed(miss) { not is_within(0, miss.gap.bounds) }

  // Those bounds are on the first quantity less the second.
  claim if result is :missed(miss) {
    are_gap_bounds(tower, comparison, miss.gap.bits, miss.gap.bounds)
  }

  // A miss keeps the quantities that were judged, for the report to round.
  claim if result is :missed(miss) { miss.comparison == comparison }

  // The size that's shown beside them is the first quantity's.
  claim if result is :missed(miss) and miss.first is :about(size) {
    are_first_bounds(tower, comparison, size.bits, size.bounds)
  }

  // Equal quantities are never marked wrong, so long as the bounds on them hold: it takes bounds
  // on the two that have no value in common.
  claim if result is :missed(miss) { were_seen_apart(tower, comparison, miss.gap.bits) }

  // A claim is left undecided only when the gap itself is too much work to measure.
  claim result != :undecided or gap_bounds failed TooMuchWork

  // Angles that may be equal aren't given up on before the exact comparison has been tried.
  claim if comparison is :angles(first, second) and result == :undecided {
    angle.are_equal(tower, first, second) called or is_plainly_apart returned true
  }

  {
    if not is_plainly_apart(tower, comparison) and is_shown_equal(tower, comparison) {
      return :confirmed
    }

    gap = estimate.sharpen(bits => gap_bounds(tower, comparison, bits))
    first = amount_of(tower, comparison.first()) catch TooMuchWork(_) { Amount.too_much_work }
    Verdict.missed(Miss { comparison, gap, first })
  } catch TooMuchWork(_) {
    :undecided
  }
}

// An angle such as 51.4286° would take an enormous exact calculation, so bounds get the first try.
fn is_plainly_apart(tower: Tower, comparison: Comparison) -> Bool {
  if comparison is not :angles(_, _) { return false }
  bits = 256
  bounds = gap_bounds(tower, comparison, bits) catch TooMuchWork(_) { return false }
  Estimate { bounds, bits }.excludes_zero()
}

// False doesn't mean that they differ, since the calculation may have been given up.
fn is_shown_equal(tower: Tower, comparison: Comparison) -> Bool {
  match comparison {
    :lengths(first, second) => first == second
    :angles(first, second) => angle.are_equal(tower, first, second) catch TooMuchWork(_) { false }
    :height(area, _) => area.is_zero()
  }
}

pub fn gap_bounds(tower: Tower, comparison: Comparison, bits: Size) -> Bounds {
  match comparison {
    :lengths(first, second) =>
      difference(tower.root_bounds(first, bits), tower.root_bounds(second, bits))
    :angles(first, second) => difference(first.bounds(tower, bits), second.bounds(tower, bits))
    :height(area, base_squared) =>
      difference(tower.quotient_bounds(area, base_squared, bits), Bounds.zero())
  }
}

// Says whether the arithmetic gave these bounds for the first quantity, times 2^bits.
spec fn are_first_bounds(tower: Tower, comparison: Comparison, bits: Size, bounds: Bounds) -> Bool {
  match comparison {
    :lengths(first, _) => Arithmetic.root_bounds(tower.radicands, first, bits) returned bounds
    :angles(first, _) => Angle.bounds(first, tower, bits) returned bounds
    :height(area, base_squared) =>
      Arithmetic.quotient_bounds(tower.radicands, area, base_squared, bits) returned bounds
  }
}

spec fn are_second_bounds(
  tower: Tower,
  comparison: Comparison,
  bits: Size,
  bounds: Bounds,
) -> Bool {
  match comparison {
    :lengths(_, second) => Arithmetic.root_bounds(tower.radicands, second, bits) returned bounds
    :angles(_, second) => Angle.bounds(second, tower, bits) returned bounds
    :height(_, _) => bounds.low.value() == 0 and bounds.high.value() == 0
  }
}

spec fn are_gap_bounds(tower: Tower, comparison: Comparison, bits: Size, gap: Bounds) -> Bool {
  any a: Bounds {
    any b: Bounds {
      are_first_bounds(tower, comparison, bits, a)
        and are_second_bounds(tower, comparison, bits, b)
        and gap.low.value() == a.low.value() - b.high.value()
        and gap.high.value() == a.high.value() - b.low.value()
    }
  }
}

spec fn were_seen_apart(tower: Tower, comparison: Comparison, bits: Size) -> Bool {
  any a: Bounds {
    any b: Bounds {
      are_first_bounds(tower, comparison, bits, a)
        and are_second_bounds(tower, comparison, bits, b)
        and (a.high.value() < b.low.value() or b.high.value() < a.low.value())
    }
  }
}

spec fn is_within(n: Int, bounds: Bounds) -> Bool { bounds.low.value() <= n <= bounds.high.value() }

fn difference(a: Bounds, b: Bounds) -> Bounds {
  // Whatever two values are within the bounds, their difference is within the result.
  claim every x: Int {
    every y: Int {
      if is_within(x, a) and is_within(y, b) { is_within(x - y, result) }
    }
  }

  Bounds { low: a.low.sub(b.high), high: a.high.sub(b.low) }
}

pub fn Comparison.first(self) -> Quantity {
  match self {
    :lengths(first, _) => :length(first)
    :angles(first, _) => :angle(first)
    :height(area, base_squared) => :height(area, base_squared)
  }
}

// Returns the comparison whose gap is the quantity itself.
pub fn Quantity.against_zero(take self) -> Comparison {
  match take self {
    :length(squared) => :lengths(squared, Number.from_int(0))
    :angle(opening) => :angles(opening, Angle.degrees(Ratio.whole(0)))
    :height(area, base_squared) => :height(area, base_squared)
  }
}

fn amount_of(tower: Tower, quantity: Quantity) -> Amount {
  if quantity.is_zero(tower) { :zero } else { :about(quantity.measure(tower)) }
}

fn Quantity.is_zero(self, tower: Tower) -> Bool {
  match self {
    :length(squared) => squared.is_zero()
    :angle(opening) => opening.is_zero(tower)
    :height(area, _) => area.is_zero()
  }
}

// The quantity can't be zero.
pub fn Quantity.measure(self, tower: Tower) -> Estimate {
  estimate.sharpen(bits => match self {
    :length(squared) => tower.root_bounds(squared, bits)
    :angle(opening) => opening.bounds(tower, bits)
    :height(area, base_squared) => tower.quotient_bounds(area, base_squared, bits)
  })
}
