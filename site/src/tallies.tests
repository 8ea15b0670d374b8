import ./games { answers }

test "a tally cites the turns for and against a wish" {
  choices = answers([(:sea, :craft), (:care, :city), (:friends, :sea), (:sea, :rhythm)])
  found = tally(choices, :sea)
  expect found.won.map(choice => choice.turn) == [1, 4]
  expect found.lost.map(choice => choice.turn) == [3]
  expect found.offers() == 3 and found.margin() == 1
}
