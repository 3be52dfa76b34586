// Decides whether two quantities are equal. Equality is shown only by their exact forms, and a miss
// only by bounds that leave out zero, so neither can come from rounding.
import ./arithmetic { Bounds, Number }
import ./estimate { Estimate }
import ./tower { Tower }

// Two lengths are given by their squares.
pub type Comparison = lengths(Number, Number)

pub type Verdict = confirmed | missed(Miss) | undecided

// `gap` is the first quantity less the second. `first` is none if that quantity is exactly zero.
pub data Miss { gap: Estimate, first: Estimate? }

pub fn judge(tower: Tower, comparison: Comparison) -> Verdict {
  {
    if is_exactly_equal(comparison) { return :confirmed }
    gap = estimate.sharpen(bits => gap_bounds(tower, comparison, bits))
    Verdict.missed(Miss { gap, first: measure_first(tower, comparison) })
  } catch arithmetic.TooMuchWork(_) {
    :undecided
  }
}

fn is_exactly_equal(comparison: Comparison) -> Bool {
  match comparison {
    :lengths(first, second) => first == second
  }
}

fn gap_bounds(tower: Tower, comparison: Comparison, bits: Size) -> Bounds {
  match comparison {
    :lengths(first, second) =>
      difference(tower.root_bounds(first, bits), tower.root_bounds(second, bits))
  }
}

fn difference(a: Bounds, b: Bounds) -> Bounds {
  Bounds { low: a.low.sub(b.high), high: a.high.sub(b.low) }
}

fn measure_first(tower: Tower, comparison: Comparison) -> Estimate? {
  match comparison {
    :lengths(first, _) => {
      if first.is_zero() { none } else { estimate.sharpen(bits => tower.root_bounds(first, bits)) }
    }
  }
}
