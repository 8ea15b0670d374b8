import ./games { answers }

test "before any answer, every trade-off between two wishes is uncertain" (a: Wish, b: Wish) {
  expect is_uncertain([], a, b) == (a != b)
}

test "an answer settles its own trade-off, from either side, and no other" {
  choices = answers([(:sea, :craft)])
  expect not is_uncertain(choices, :sea, :craft)
  expect not is_uncertain(choices, :craft, :sea)
  expect is_uncertain(choices, :sea, :care)
}

test "one go-between leaves a trade-off uncertain, and a second settles it" {
  choices = answers([(:sea, :craft), (:craft, :friends), (:sea, :rhythm), (:rhythm, :friends)])
  expect is_uncertain(choices[..3], :sea, :friends)
  expect not is_uncertain(choices, :sea, :friends)
  expect not is_uncertain(choices, :friends, :sea)
}

test "two go-betweens that disagree settle nothing" {
  choices = answers([(:sea, :craft), (:craft, :friends), (:friends, :rhythm), (:rhythm, :sea)])
  expect is_uncertain(choices, :sea, :friends)
}

test "a longer chain is no go-between, even beside one that is" {
  choices = answers([
    (:sea, :craft), (:craft, :friends), (:sea, :rhythm), (:rhythm, :care), (:care, :friends),
  ])
  expect is_uncertain(choices, :sea, :friends)
}

test "two wishes that both beat the same two others are still uncertain" {
  choices = answers([(:sea, :craft), (:sea, :rhythm), (:city, :craft), (:city, :rhythm)])
  expect is_uncertain(choices, :sea, :city) and is_uncertain(choices, :craft, :rhythm)
}
