import random
import ./details { details }
import ./games { answers, play_at_random }
import ./plain_chains { plain_chains }

test "a head-to-head answer outweighs a better record" {
  choices = answers([(:sea, :craft), (:sea, :care), (:sea, :rhythm), (:city, :sea)])
  expect favorite_among(choices, Facet.place.wishes()) == Wish.city
}

test "wishes that never met are told apart by their margins, and then by their wins" {
  choices = answers([(:sea, :craft), (:care, :sea), (:city, :rhythm), (:sea, :friends)])
  expect favorite_among(choices[..3], Facet.place.wishes()) == Wish.city
  expect favorite_among(choices, [Wish.city, Wish.sea]) == Wish.sea
}

test "a wish that was never chosen is never a favorite" {
  expect favorite_among(answers([(:craft, :sea)]), Facet.place.wishes()) is none
}

test "to lead, a wish needs more wins than losses before a head-to-head answer counts" {
  choices =
    answers([(:city, :sea), (:sea, :craft), (:craft, :city), (:sea, :care), (:city, :rhythm)])
  rivals = [Wish.sea, Wish.city]
  expect leader_among(choices, rivals) == Wish.city

  // The city has now won just as often as it lost.
  expect leader_among(choices[..4], rivals) == Wish.sea
  expect favorite_among(choices[..4], rivals) == Wish.city

  // And now so has the sea.
  expect leader_among(choices[..3], rivals) == Wish.city
}

test "a loss to a rival that wasn't mostly chosen still counts against a lead" {
  choices = answers([
    (:craft, :sea), (:sea, :care), (:care, :craft), (:sea, :rhythm), (:sea, :slowness),
    (:friends, :city),
  ])
  expect leader_among(choices, [Wish.sea, Wish.friends]) == Wish.sea
  expect leader_among(choices, [Wish.sea, Wish.friends, Wish.craft]) == Wish.friends
}

// The rest compares the picks with a slow, plain reading of the rules in README.md, which shares no
// code with them.

// The chosen wishes among `wishes` that none of `judges` outranks.
fn plain_tops(choices: [Choice], wishes: [Wish], judges: [Wish]) -> List<Wish> {
  joined = plain_chains(choices)
  wishes.filter(
    wish => choices.any(choice => choice.chosen == wish)
      and judges.all(judge => not joined.has((judge, wish)) or joined.has((wish, judge)))
  )
}

// Fewest losses to `rivals`, then the widest margin, then the most wins, and then the first listed.
fn plain_best(choices: [Choice], qualified: [Wish], rivals: [Wish]) -> Wish? {
  qualified
    .sorted_by(wish => {
      wins = choices.count(choice => choice.chosen == wish)
      losses = choices.filter(choice => choice.passed == wish)
      (losses.count(choice => rivals.has(choice.chosen)), losses.size - wins, -wins)
    })
    .first()
}

// As above, but only among those with more wins than losses, if there are any.
fn plain_lead(choices: [Choice], qualified: [Wish], rivals: [Wish]) -> Wish? {
  mostly_chosen = qualified.filter(
    wish => choices.count(it => it.chosen == wish) > choices.count(it => it.passed == wish)
  )
  plain_best(choices, mostly_chosen, rivals) else plain_best(choices, qualified, rivals)
}

fn afternoon_wish(choices: [Choice]) -> Wish? {
  detail = try details(choices).first_where(it => it.hour == :afternoon)
  if detail.finding is :runner_up(it) { it.wish } else { none }
}

fn expect_plain_picks(choices: [Choice]) {
  winners = Facet.all.filter_map(facet => {
    three = Wish.all.filter(wish => wish.facet == facet)
    tops = plain_tops(choices, three, Wish.all)
    plain_best(
      choices,
      if tops.is_empty() { plain_tops(choices, three, three) } else { tops },
      three,
    )
  })

  expect favorites(choices) == winners

  first = plain_lead(choices, plain_tops(choices, winners, Wish.all), winners)
  expect leader(choices) == first

  others = winners.filter(wish => wish.facet != :place)
  next = plain_lead(choices, plain_tops(choices, others, others), others)
  expect subject(choices) == if first?.facet == Facet.place { next } else { first }

  // In the afternoon, losses to the other runners-up count no more than any others.
  rest = Wish.all.filter(wish => not winners.has(wish) and choices.any(it => it.chosen == wish))
  expect afternoon_wish(choices) == plain_best(choices, plain_tops(choices, rest, rest), [])
}

test "on every turn of a game, each of the fortune's picks is as the rules say" (seed: u32) {
  var rng = random.new(seed)
  session = play_at_random(seed, edit rng)
  for turn in 1..=20 { expect_plain_picks(session.choices[..turn]) }
}

// A saved session needn't have the pairs that would have been asked.
test "any answers at all give the picks that the rules say" (pairs: List<(Wish, Wish)>) {
  expect_plain_picks(answers(pairs.filter(((chosen, passed)) => chosen != passed)))
}

test "a chain through all twelve wishes is led by its top, whichever way it runs" {
  down = List.filled_by(11, i => (Wish.all[i], Wish.all[i + 1]))
  expect favorites(answers(down)) == [Wish.friends, Wish.sea, Wish.craft, Wish.slowness]
  expect leader(answers(down)) == Wish.friends
  up = down.map(((upper, lower)) => (lower, upper))
  expect favorites(answers(up)) == [Wish.solitude, Wish.mountains, Wish.discovery, Wish.surprise]
  expect leader(answers(up)) == Wish.surprise
}
