import random
import ./dilemmas { dilemmas_in }
import ./games { answers, play, play_sides }
import ./picks { favorites, leader }

fn secret_order(seed: u32) -> List<Wish> {
  var order = Wish.all.list(), rng = random.new(i128(seed) + 1000)
  rng.shuffle(edit order)
  order
}

fn rank(order: [Wish], wish: Wish) -> Int { order.find(wish) else panic("every wish is ranked") }

fn play_by(order: [Wish], seed: u32) -> List<Choice> {
  play(seed, (pair, _) => rank(order, pair.left) < rank(order, pair.right)).choices
}

test "the first six turns bring in all twelve wishes" (seed: u32, sides: [Bool; 20]) {
  opening = play_sides(seed, sides).choices[..6].list()
  expect Wish.all.all(wish => tally(opening, wish).offers() == 1)
}

test "twenty turns usually find what someone secretly wants most in each facet" {
  var facets_found = 0
  for seed in 0..50 {
    order = secret_order(u32(seed))
    choices = play_by(order, u32(seed))
    expect leader(choices) == order[0]
    facets_found += favorites(choices)
      .count(wish => order.first_where(it => it.facet == wish.facet) == wish)
  }

  expect facets_found >= 180
}

test "someone who keeps to one order is never told of a dilemma" (seed: u32) {
  expect dilemmas_in(play_by(secret_order(seed), seed)).is_empty()
}

test "every game gives its player the chance to close a circle" (seed: u32) {
  choices = play_by(secret_order(seed), seed)
  expect any i in 0..choices.size {
    hint_for(choices[..i], Pair { left: choices[i].chosen, right: choices[i].passed }).for_left.size
      == 2
  }
}

test "a hint is the chain between a pair's wishes, whichever side they're on" {
  choices = answers([(:craft, :friends), (:sea, :craft)])
  chain = [choices[1], choices[0]]
  expect hint_for(choices, Pair { left: :friends, right: :sea })
    == Hint { for_left: [], for_right: chain }
  expect hint_for(choices, Pair { left: :sea, right: :friends })
    == Hint { for_left: chain, for_right: [] }
  expect hint_for(choices, Pair { left: :sea, right: :city }).is_empty()
}

// How many choices it takes to get from one wish down to another, or 0 if there's no way.
fn plain_distance(choices: [Choice], from: Wish, to: Wish) -> Int {
  var reached: List<Wish> = [from]
  for steps in 1..Wish.all.size {
    reached =
      Wish.all.filter(wish => choices.any(it => reached.has(it.chosen) and it.passed == wish))
    if reached.has(to) { return steps }
  }

  0
}

test "on any answers, each side of a hint is as short as a chain can be" (
  pairs: List<(Wish, Wish)>,
) {
  choices = answers(pairs.filter(((chosen, passed)) => chosen != passed))
  for pair in all_pairs().filter(it => it.left != it.right) {
    hint = hint_for(choices, pair)
    expect hint.for_left.size == plain_distance(choices, pair.left, pair.right)
    expect hint.for_right.size == plain_distance(choices, pair.right, pair.left)
  }
}
