import ./games { answers }
import ./wishes { Facet }

test "a tally cites the turns for and against a wish" {
  choices = answers([(:sea, :craft), (:care, :city), (:friends, :sea), (:sea, :rhythm)])
  found = tally(choices, :sea)
  expect found.won.map(choice => choice.turn) == [1, 4]
  expect found.lost.map(choice => choice.turn) == [3]
  expect found.offers() == 3 and found.margin() == 1
}

test "a head-to-head answer outweighs a better record" {
  choices = answers([(:sea, :craft), (:sea, :care), (:sea, :rhythm), (:city, :sea)])
  expect favorite_among(choices, Facet.place.wishes()) == Wish.city
}

test "wishes that never met are told apart by their margins, and then by their wins" {
  choices = answers([(:sea, :craft), (:care, :sea), (:city, :rhythm), (:sea, :friends)])
  expect favorite_among(choices[..3], Facet.place.wishes()) == Wish.city
  expect favorite_among(choices, [Wish.city, Wish.sea]) == Wish.sea
}

test "a wish that was never chosen is never a favorite" {
  expect favorite_among(answers([(:craft, :sea)]), Facet.place.wishes()) is none
}

test "to lead, a wish needs more wins than losses before a head-to-head answer counts" {
  choices =
    answers([(:city, :sea), (:sea, :craft), (:craft, :city), (:sea, :care), (:city, :rhythm)])
  rivals = [Wish.sea, Wish.city]
  expect leader_among(choices, rivals) == Wish.city

  // The city has now won just as often as it lost.
  expect leader_among(choices[..4], rivals) == Wish.sea
  expect favorite_among(choices[..4], rivals) == Wish.city

  // And now so has the sea.
  expect leader_among(choices[..3], rivals) == Wish.city
}

test "a loss to a rival that wasn't mostly chosen still counts against a lead" {
  choices = answers([
    (:craft, :sea), (:sea, :care), (:care, :craft), (:sea, :rhythm), (:sea, :slowness),
    (:friends, :city),
  ])
  expect leader_among(choices, [Wish.sea, Wish.friends]) == Wish.sea
  expect leader_among(choices, [Wish.sea, Wish.friends, Wish.craft]) == Wish.friends
}
