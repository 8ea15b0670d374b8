import ./helpers { answers }
import ./wishes { Facet }

test "a tally cites the turns for and against a wish" {
  choices = answers([(:sea, :craft), (:care, :city), (:friends, :sea), (:sea, :rhythm)])
  found = tally(choices, :sea)
  expect found.won.map(choice => choice.turn) == [1, 4]
  expect found.lost.map(choice => choice.turn) == [3]
  expect found.offers() == 3 and found.margin() == 1
}

test "a head-to-head answer outweighs a better record" {
  choices = answers([(:sea, :craft), (:sea, :care), (:sea, :rhythm), (:city, :sea)])
  expect favorite_among(choices, Facet.place.wishes()) == Wish.city
}

test "wishes that never met are told apart by their margins, and then by their wins" {
  choices = answers([(:sea, :craft), (:care, :sea), (:city, :rhythm), (:sea, :friends)])
  expect favorite_among(choices[..3], Facet.place.wishes()) == Wish.city
  expect favorite_among(choices, [Wish.city, Wish.sea]) == Wish.sea
}

test "a wish that was never chosen is never a favorite" {
  expect favorite_among(answers([(:craft, :sea)]), Facet.place.wishes()) is none
}
