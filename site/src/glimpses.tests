test "two days read differently in just the facets at stake" (
  a: Wish,
  b: Wish,
  seed: u32,
  turn: u8,
) {
  if a == b { return }
  (with_a, with_b) = days_for(a, b, Occasion { seed, turn })
  for facet in Facet.all {
    is_at_stake = facet == a.facet or facet == b.facet
    expect (with_a.line(facet, turn) != with_b.line(facet, turn)) == is_at_stake
    expect with_a.wishes.count(wish => wish.facet == facet) <= 1
  }
}

test "each day pays for its wish by going without the other's" {
  (by_the_sea, making) = days_for(:sea, :craft, Occasion { seed: 1, turn: 1 })
  expect by_the_sea.line(:place, 1) == "A white house at the end of the harbor wall."
  expect by_the_sea.line(:work, 1) == "Forms come in, and forms go out."
  expect making.line(:place, 1) == "A town you never chose, with good parking."
  expect making.line(:work, 1) == "Clay to the elbows, and a shelf of finished pots."
}
