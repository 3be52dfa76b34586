// The square roots that a construction has needed so far, and arithmetic on the numbers that they
// can write.
import big { Integer, Nat }
import ./arithmetic { Arithmetic, Bounds, Number, Term, TooMuchWork }

// How many square roots may stand inside one another. Each level doubles a number's terms.
pub const max_nesting = 6

pub data TooDeeplyNested {}

pub type Sign = negative | zero | positive

// `depths[k]` is how deeply root k is nested: 1 for √2, and 2 for √(1 + √2).
pub type Tower {
  pub readonly radicands: List<Number> = [],
  depths: List<Size> = [],
  is_depth_in_doubt: Bool = false,  // It was too much work to tell if some root has to be nested.
}
  // No root stands more than six deep, and each is just one deeper than the deepest inside it.
  claim @depths.size == @radicands.size and every depth in @depths { 1 <= depth <= 6 }
  claim every root, radicand in @radicands { is_shallower(radicand, @depths, @depths[root]) }
  claim every root, radicand in @radicands {
    @depths[root] == 1 or not is_shallower(radicand, @depths, @depths[root] - 1)
  }

// Says whether every root in the number is one of the tower's, and is less deep than the limit.
spec fn is_shallower(number: Number, depths: [Size], limit: Int) -> Bool {
  every term in number.terms {
    every root in term.roots { root < depths.size and depths[root] < limit }
  }
}

pub fn Tower.new() -> Tower { Tower {} }

pub fn Tower.multiply(self, a: Number, b: Number) -> Number {
  Arithmetic.multiply(@radicands, a, b)
}

pub fn Tower.square(self, a: Number) -> Number { @multiply(a, a) }

pub fn Tower.divide(self, a: Number, b: Number) -> Number {
  require not b.is_zero()

  Arithmetic.divide(@radicands, a, b)
}

// Returns whole numbers, at most 2 apart, that `a` * 2^bits lies between.
pub fn Tower.bounds(self, a: Number, bits: Size) -> Bounds {
  Arithmetic.bounds(@radicands, a, bits)
}

// The same for the square root of `a`, which isn't added to the tower.
pub fn Tower.root_bounds(self, a: Number, bits: Size) -> Bounds {
  Arithmetic.root_bounds(@radicands, a, bits)
}

// The same for `a` divided by the square root of `b`, which has to be positive.
pub fn Tower.quotient_bounds(self, a: Number, b: Number, bits: Size) -> Bounds {
  Arithmetic.quotient_bounds(@radicands, a, b, bits)
}

// The same for the degrees from the x axis to the point (x, y), where y is positive.
pub fn Tower.angle_bounds(self, x: Number, y: Number, bits: Size) -> Bounds {
  Arithmetic.angle_bounds(@radicands, x, y, bits)
}

// Only a number's form can show that it's zero. Any other is enclosed more and more tightly, until
// zero is outside its bounds.
pub fn Tower.sign(self, a: Number) -> Sign {
  claim if succeeds { (result == :zero) == a.terms.is_empty() }

  // Any other sign is that of both bounds on this number.
  claim if succeeds and result != :zero {
    any Arithmetic.bounds(radicands, enclosed, _) returned bounds {
      radicands == @radicands
        and enclosed == a
        and if result == :positive { bounds.low.value() > 0 } else { bounds.high.value() < 0 }
    }
  }

  if a.is_zero() { return :zero }
  var bits: Size = 64
  loop {
    bounds = @bounds(a, bits)
    prove bounds.high.is_zero() == (bounds.high.value() == 0)
    if bounds.low.sign() > 0 { return :positive }
    if bounds.high.sign() < 0 { return :negative }
    bits *= 2
  }
}

pub fn Tower.abs(self, a: Number) -> Number {
  if @sign(a) == :negative { a.negated() } else { a }
}

pub fn Tower.nesting(self, a: Number) -> Size {
  claim is_shallower(a, @depths, result + 1)
  claim result == 0 or not is_shallower(a, @depths, result)

  a.terms.flat_map(term => term.roots.map(root => @depths[root])).max() else 0
}

// Returns the positive square root of `a`, which has to be positive. It adds a root to the tower
// only if those that are there can't write the answer.
pub fn Tower.square_root(edit self, a: Number) -> Number {
  // A root is only added once the search for it has found nothing, or a number could get two forms.
  claim @radicands == old @radicands
    or any Arithmetic.find_square_root(earlier, radicand) returned none {
      earlier == old @radicands and @radicands == earlier + [radicand]
    }

  // A root that isn't found is added, so one that's too deep to add gets no answer.
  claim if succeeds {
    Arithmetic.find_square_root returned some(_) or @radicands.size == old @radicands.size + 1
  }

  // The search is among all the earlier roots, and for this number without its square factor.
  claim before Arithmetic.find_square_root(earlier, radicand) {
    earlier == old @radicands
      and (any Arithmetic.pull_out_square(of) returned parts { of == a and parts.1 == radicand }
        or any Arithmetic.unnest(roots, of) returned some(parts) {
          roots == earlier and of == a and parts.1 == radicand
        })
  }

  // A root is only refused if it's new, and there's one six deep inside it.
  claim if fails TooDeeplyNested(_) {
    any Arithmetic.find_square_root(_, radicand) returned none {
      not is_shallower(radicand, @depths, 6)
    }
  }

  // Nor is it called too deep once a root may have been nested without need.
  claim if old @is_depth_in_doubt or Arithmetic.unnest failed _ {
    @is_depth_in_doubt and not fails TooDeeplyNested(_)
  }

  (factor, radicand) = @take_out_square(a)
  root = match Arithmetic.find_square_root(@radicands, radicand) {
    some(found) => @abs(found)
    none => @add_root(radicand)
  }

  @multiply(factor, root)
}

// Returns a positive f and a simpler r, so that `a` is f * f * r. Where it can, it leaves no root
// in r, so that the root of r isn't nested.
fn Tower.take_out_square(edit self, a: Number) -> (Number, Number) {
  unnested = @unnest(a) catch TooMuchWork(_) {
    // Nesting the root may be needless, but the claims can still be judged.
    @is_depth_in_doubt = true
    none
  }

  unnested else Arithmetic.pull_out_square(a)
}

// If `a` has roots, but its own root needs none inside another, returns a positive f and a whole
// number r, so that `a` is f * f * r. This is only tried where none of the roots in `a` is nested.
fn Tower.unnest(self, a: Number) -> (Number, Number)? {
  if @nesting(a) != 1 { return none }
  (factor, whole) = try Arithmetic.unnest(@radicands, a)
  (@abs(factor), whole)
}

// Returns the new root. The roots so far mustn't be able to write it.
fn Tower.add_root(edit self, take radicand: Number) -> Number {
  depth = @nesting(radicand) + 1
  if depth > max_nesting {
    // A figure that needs no nested root must never be called too deep. If a root was only nested
    // because the work ran out, this may be such a figure, so the work is what's blamed.
    if @is_depth_in_doubt { fail TooMuchWork {} }
    fail TooDeeplyNested {}
  }

  root = Term {
    numerator: Integer.from_int(1),
    denominator: Nat.from_u64(1),
    roots: [@radicands.size],
  }

  @radicands.push(radicand)
  @depths.push(depth)
  Number { terms: [root] }
}
