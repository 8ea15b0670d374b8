import ./helpers { answers }

fn gem(beads: [Bead], wish: Wish) -> Bead {
  beads.first_where(bead => bead.cut == :gem and bead.wish == wish) else panic("a gem is missing")
}

test "each choice adds one pearl, in the color of the wish that was chosen" (seed: u32) {
  beads = beads_for(answers([(:city, :craft), (:care, :sea)]), seed)
  pearls = beads.filter(bead => bead.cut == :pearl and bead.size > 0.0)
  expect pearls.map(bead => bead.wish) == [Wish.city, Wish.care]
  expect beads.size == beads_for([], seed).size
}

test "the wish that did best lies nearest the center, and the worst at the edge" (seed: u32) {
  beads = beads_for(answers([(:city, :craft), (:city, :sea), (:care, :craft)]), seed)
  outward = Wish.all.sorted_by(wish => gem(beads, wish).distance)
  expect outward[..2] == [Wish.city, Wish.care] and outward[10..] == [Wish.sea, Wish.craft]
}

test "glass grows when it's chosen, and shrinks when it's given up" {
  choices = answers([(:city, :craft)])
  untouched = glass_size(tally(choices, :sea))
  expect glass_size(tally(choices, :craft)) < untouched < glass_size(tally(choices, :city))
}

test "the center agrees with the fortune, even where another wish has a better record" {
  choices = answers([(:craft, :care), (:craft, :city), (:craft, :rhythm), (:sea, :craft)])
  beads = beads_for(choices, 1)
  expect Wish.all.min_by(wish => gem(beads, wish).distance) == Wish.sea
}
