import ./games { answered_game, answers, open_door_game, sample_game, solitude_game }
import ./picks { favorites }

fn gem(beads: [Bead], wish: Wish) -> Bead {
  beads.first_where(bead => bead.cut == :gem and bead.wish == wish) else panic("a gem is missing")
}

test "each choice adds one pearl, in the color of the wish that was chosen" (seed: u32) {
  beads = beads_for(answers([(:city, :craft), (:care, :sea)]), seed)
  pearls = beads.filter(bead => bead.cut == :pearl and bead.size > 0.0)
  expect pearls.map(bead => bead.wish) == [Wish.city, Wish.care]
  expect beads.size == beads_for([], seed).size
}

test "each extra choice has a pearl too, at a distance of its own" (seed: u32) {
  pearls = beads_for(answers(answered_game), seed).filter(bead => bead.cut == :pearl)
  expect pearls.map(bead => bead.wish) == answered_game.map(((chosen, _)) => chosen)
  for pearl in pearls {
    expect pearl.size > 0.0 and pearl.distance < 1.0
    expect pearls.count(other => other.distance == pearl.distance) == 1
  }
}

test "the wish that did best lies nearest the center, and the worst at the edge" (seed: u32) {
  beads = beads_for(answers([(:city, :craft), (:city, :sea), (:care, :craft)]), seed)
  outward = Wish.all.sorted_by(wish => gem(beads, wish).distance)
  expect outward[..2] == [Wish.city, Wish.care] and outward[10..] == [Wish.sea, Wish.craft]
}

test "glass grows when it's chosen, and shrinks when it's given up" {
  choices = answers([(:city, :craft)])
  untouched = glass_size(tally(choices, :sea))
  expect glass_size(tally(choices, :craft)) < untouched < glass_size(tally(choices, :city))
}

test "the center agrees with the fortune, even where another wish has a better record" {
  choices = answers([(:craft, :care), (:craft, :city), (:craft, :rhythm), (:sea, :craft)])
  beads = beads_for(choices, 1)
  expect Wish.all.min_by(wish => gem(beads, wish).distance) == Wish.sea
}

fn center(pairs: [(Wish, Wish)], seed: u32) -> Wish? {
  beads = beads_for(answers(pairs), seed)
  Wish.all.min_by(wish => gem(beads, wish).distance)
}

test "a finished pattern's center is a wish that nothing outranks" (seed: u32) {
  expect center(solitude_game, seed) == Wish.solitude
}

test "a favorite that was mostly chosen is at the center, and not one that beat it" (seed: u32) {
  expect center(open_door_game, seed) == Wish.care
}

test "extra choices can bring another wish to the center" (seed: u32) {
  extras: List<(Wish, Wish)> = [(:city, :partner), (:mountains, :care), (:city, :friends)]
  expect center(sample_game, seed) == Wish.friends
  expect center(sample_game + extras, seed) == Wish.sea
}

test "during play, the top of a chain is at the center, however well its foot has done" (
  seed: u32,
) {
  pairs: List<(Wish, Wish)> = [
    (:sea, :solitude), (:solitude, :city), (:city, :craft), (:city, :slowness), (:city, :care),
  ]
  expect center(pairs, seed) == Wish.sea
}

test "during play, the best record among the wishes that nothing outranks is at the center" (
  seed: u32,
) {
  pairs: List<(Wish, Wish)> = [
    (:sea, :care), (:sea, :surprise), (:craft, :city), (:city, :friends), (:city, :partner),
    (:city, :solitude), (:city, :slowness), (:care, :friends), (:care, :partner),
    (:care, :solitude),
  ]
  expect favorites(answers(pairs)) == [Wish.sea, Wish.craft]
  expect center(pairs, seed) == Wish.sea
}

test "during play, the best record on a circle is at the center" (seed: u32) {
  pairs: List<(Wish, Wish)> = [
    (:sea, :craft), (:craft, :friends), (:friends, :sea), (:friends, :city),
  ]
  expect center(pairs, seed) == Wish.friends
}
