import ./helpers { answered_game, answers, sample_game, saved_text }
import ./wishes { Wish }

fn choose_left(edit session: Session) {
  pair = session.pair() else return
  session.choose(pair.left, pair.right)
}

test "a session offers twenty pairs unasked, and reads back as it was saved" (seed: u32) {
  var session = Session(seed)
  for _ in 0..25 { choose_left(edit session) }
  expect session.choices.size == 20 and session.pair() is none
  expect json.try_decode<Session>(json.encode(session)) == session
}

test "answering the same pair twice counts once" {
  var session = Session(1)
  pair = session.pair() else panic("a new session has a pair")
  session.choose(pair.right, pair.left)
  session.choose(pair.left, pair.right)
  expect session.choices == [Choice { turn: 1, chosen: pair.right, passed: pair.left }]
}

test "taking a choice back brings its pair back" {
  var session = Session(1)
  first_pair = session.pair()
  choose_left(edit session)
  session.take_back()
  session.take_back()
  expect session.pair() == first_pair
}

fn loads_with(second_choice: Str) -> Bool {
  start = `{"seed":1,"choices":[{"turn":1,"chosen":"sea","passed":"city"},`
  json.try_decode<Session>(start + second_choice + "]}") is not none
}

test "saved choices that break the rules aren't loaded" {
  expect loads_with(`{"turn":2,"chosen":"care","passed":"sea"}`)
  expect not loads_with(`{"turn":2,"chosen":"city","passed":"sea"}`)
  expect not loads_with(`{"turn":2,"chosen":"care","passed":"care"}`)
  expect not loads_with(`{"turn":7,"chosen":"care","passed":"sea"}`)
}

fn loads(pairs: [(Wish, Wish)]) -> Bool { json.try_decode<Session>(saved_text(pairs)) is not none }

test "a saved choice isn't loaded if two go-betweens had already settled it" {
  start: List<(Wish, Wish)> = [(:sea, :craft), (:craft, :friends), (:sea, :rhythm)]
  expect loads(start + [(Wish.friends, Wish.sea)])
  settled = start + [(Wish.rhythm, Wish.friends)]
  expect loads(settled)
  expect not loads(settled + [(Wish.friends, Wish.sea)])
  expect not loads(settled + [(Wish.sea, Wish.friends)])
}

test "an extra saved choice is loaded, unless it repeats a pair" {
  expect loads(sample_game) and loads(sample_game + [(Wish.partner, Wish.city)])
  expect not loads(sample_game + [(Wish.craft, Wish.sea)])
}

test "a thirty-first saved choice is loaded only if it's within one facet" {
  expect loads(answered_game + [(Wish.discovery, Wish.craft)])
  expect is_uncertain(answers(answered_game), :discovery, :sea)
  expect not loads(answered_game + [(Wish.discovery, Wish.sea)])
}
