import json
import random
import ./games {
  answered_game, answers, city_game, close_game, sample_game, session_after, take_day,
}
import ./plain_chains { plain_chains, plain_uncompared }
import ./session { Session }

test "close calls go by facet and then by rival, and a facet without a favorite has none" {
  expect close_calls(answers(city_game)) == [pair_of(:craft, :discovery)]
  expect close_calls(answers(close_game))
    == [pair_of(:city, :sea), pair_of(:city, :mountains), pair_of(:slowness, :surprise)]
  expect close_calls(answers(sample_game)).is_empty()
}

test "an uncertain pair that the fortune doesn't offer can't be answered" {
  var session = session_after(city_game)
  expect is_uncertain(session.choices, :discovery, :sea)
  expect session.apply(:choose(:discovery, :sea)).extra is none
  expect session.choices == answers(city_game)
}

test "an open question can be the thirtieth choice, and a close call the thirty-first" {
  var session = session_after(city_game)
  for (chosen, passed) in answered_game[20..] {
    expect session.apply(:choose(chosen, passed)).extra is none
  }

  expect session.choices == answers(answered_game)
  _ = session.apply(:choose(:discovery, :craft))
  expect session.choices.size == 31
}

fn plain_close_calls(choices: [Choice]) -> List<Pair> {
  var calls = List<Pair>()
  for wish in Wish.all.filter(it => favorites(choices).has(it)) {
    for rival in plain_uncompared(choices, wish) { calls.push(pair_of(wish, rival)) }
  }

  calls
}

// Takes either day, checks that Take back would undo that, and returns the extra pair that follows.
fn take_undoably(edit session: Session, pair: Pair, edit rng: random.Rng) -> Pair? {
  before = copy session
  next = take_day(edit session, pair, rng.chance(0.5)).extra
  expect session.choices.size == before.choices.size + 1

  var undone = copy session
  again = undone.apply(:take_back).extra
  expect undone == before and undone.pair(asked: again) == pair
  next
}

test "however someone answers, settling ends with each favorite above both its rivals" (seed: u32) {
  var session = Session(seed), rng = random.new(seed)
  while session.pair() is some(pair) { _ = take_undoably(edit session, pair, edit rng) }
  for _ in 0..rng.below(11) {
    question = rng.choice(open_pairs(session.choices)) else break
    _ = take_undoably(edit session, question, edit rng)
  }

  start = session.choices.size
  var next = close_calls(session.choices).first()
  while next is some(pair) {
    expect plain_close_calls(session.choices).first() == pair
    next = take_undoably(edit session, pair, edit rng)
  }

  expect session.choices.size <= start + 12
  expect json.try_decode<Session>(json.encode(session)) == session
  joined = plain_chains(session.choices)
  for wish in favorites(session.choices) {
    expect wish.facet.wishes().all(rival => rival == wish or joined.has((wish, rival)))
  }
}
