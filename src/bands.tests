// Returns a dealer that has already dealt to this many choices.
pub fn dealer_after(choices_made: Size, try_number: TryNumber) -> Dealer {
  Dealer { try_number, radii_dealt: choices_made }
}

// Returns the bands that the first five tries give to the choice that has this many before it.
pub fn bands_of(choices_made: Size) -> List<Int> {
  List.filled_by(band_count, try_number => {
    var dealer = dealer_after(choices_made, try_number)
    Int(dealer.deal_to_point())
  })
}

test "every choice takes every band" (choices_made: u16) {
  expect bands_of(choices_made).sorted() == [0, 1, 2, 3, 4]
}

test "any two of 50 choices come in both orders" {
  for later in 0..50 {
    for earlier in 0..later { expect bands_of(earlier) != bands_of(later) }
  }
}

test "no two of the first five choices are in the same band in the first five tries" {
  for try_number in 0..band_count {
    expect Set.of(List.filled_by(5, choice => bands_of(choice)[try_number])).size == 5
  }
}
