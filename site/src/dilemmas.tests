import ./games { answers }

fn circles(pairs: [(Wish, Wish)]) -> List<List<Int>> {
  dilemmas_in(answers(pairs)).map(dilemma => dilemma.circle.map(choice => choice.turn))
}

test "answers that fit one order have no dilemma" {
  expect circles([]) == []
  expect circles([(:sea, :craft), (:craft, :friends), (:sea, :friends)]) == []
}

test "a circle of three is reported once, ending with the choice that closed it" {
  expect circles([(:craft, :friends), (:sea, :city), (:sea, :craft), (:friends, :sea)])
    == [[3, 1, 4]]
}

test "a long circle is a dilemma too" {
  pairs = List.filled_by(12, i => (Wish.all[i], Wish.all[(i + 1) % 12]))
  expect circles(pairs) == [[1, 2, 3, 4, 5, 6, 7, 8, 9, 10, 11, 12]]
}

test "circles that share a choice are both reported, the shorter way first" {
  expect circles([
    (:sea, :care),
    (:care, :rhythm),
    (:rhythm, :friends),
    (:sea, :craft),
    (:craft, :friends),
    (:friends, :sea),
  ]) == [[4, 5, 6], [6, 1, 2, 3]]
}
