import random
import ./games {
  answered_game, answers, city_game, play, sample_game, saved_text, session_after, take_day,
}
import ./open_questions { open_pairs }
import ./wishes { Wish }

test "a session offers twenty pairs unasked, and reads back as it was saved" (seed: u32) {
  session = play(seed, (_, _) => true)
  expect session.choices.size == 20 and session.pair() is none
  expect json.try_decode<Session>(json.encode(session)) == session
}

test "answering the same pair twice counts once" {
  var session = Session(1)
  pair = session.pair() else panic("a new session has a pair")
  _ = session.choose(pair.right, pair.left)
  _ = session.choose(pair.left, pair.right)
  expect session.choices == [Choice { turn: 1, chosen: pair.right, passed: pair.left }]
}

test "taking a choice back brings its pair back" {
  var session = Session(1)
  first_pair = session.pair() else panic("a new session has a pair")
  _ = take_day(edit session, first_pair, true)
  _ = session.take_back()
  _ = session.take_back()
  expect session.pair() == first_pair
}

fn loads_with(second_choice: Str) -> Bool {
  start = `{"seed":1,"choices":[{"turn":1,"chosen":"sea","passed":"city"},`
  json.try_decode<Session>(start + second_choice + "]}") is not none
}

test "saved choices that break the rules aren't loaded" {
  expect loads_with(`{"turn":2,"chosen":"care","passed":"sea"}`)
  expect not loads_with(`{"turn":2,"chosen":"city","passed":"sea"}`)
  expect not loads_with(`{"turn":2,"chosen":"care","passed":"care"}`)
  expect not loads_with(`{"turn":7,"chosen":"care","passed":"sea"}`)
}

fn loads(pairs: [(Wish, Wish)]) -> Bool { json.try_decode<Session>(saved_text(pairs)) is not none }

test "a saved choice isn't loaded if two go-betweens had already settled it" {
  start: List<(Wish, Wish)> = [(:sea, :craft), (:craft, :friends), (:sea, :rhythm)]
  expect loads(start + [(Wish.friends, Wish.sea)])
  settled = start + [(Wish.rhythm, Wish.friends)]
  expect loads(settled)
  expect not loads(settled + [(Wish.friends, Wish.sea)])
  expect not loads(settled + [(Wish.sea, Wish.friends)])
}

test "an extra saved choice is loaded, unless it repeats a pair" {
  expect loads(sample_game) and loads(sample_game + [(Wish.partner, Wish.city)])
  expect not loads(sample_game + [(Wish.craft, Wish.sea)])
}

test "a thirty-first saved choice is loaded only if it's within one facet" {
  expect loads(answered_game + [(Wish.discovery, Wish.craft)])
  expect is_uncertain(answers(answered_game), :discovery, :sea)
  expect not loads(answered_game + [(Wish.discovery, Wish.sea)])
}

fn reads_back(session: Session) -> Bool {
  json.try_decode<Session>(json.encode(session)) == session
}

fn change_turn(edit session: Session, turn: Int) {
  session.change_answer(session.choices[turn - 1])
}

test "a game that was saved before answers could be changed loads, with none changed" {
  text = `{"seed":7,"choices":[{"turn":1,"chosen":"sea","passed":"city"}]}`
  session = json.decode<Session>(text)
  expect session.choices == answers([(:sea, :city)]) and not session.choices[0].is_changed()
}

test "changing the same answer twice counts once" {
  var session = session_after(sample_game)
  seen = copy session.choices[13]
  session.change_answer(seen)
  session.change_answer(seen)
  expect session.choices[13]
    == Choice { turn: 14, chosen: :sea, passed: :friends, history: :changed }
}

test "an answer can't be changed before the fortune, or once another has taken its turn" {
  var early = session_after(sample_game[..19])
  change_turn(edit early, 14)
  expect early.choices == answers(sample_game[..19])

  var session = session_after(city_game + [(Wish.partner, Wish.rhythm)])
  session.change_answer(Choice { turn: 21, chosen: :discovery, passed: :craft })
  session.change_answer(Choice { turn: 22, chosen: :partner, passed: :rhythm })
  expect session.choices == answers(city_game + [(Wish.partner, Wish.rhythm)])
}

test "a game still loads when a change has made a later turn needless" {
  var session = session_after(city_game)
  change_turn(edit session, 6)
  expect not is_uncertain(session.choices[..19], :rhythm, :craft)
  expect reads_back(session)
}

test "a game still loads when changing back has made a later turn needless" {
  var session = session_after(city_game)
  for turn in [5, 15] { change_turn(edit session, turn) }
  _ = session.choose(:slowness, :solitude)
  for turn in [5, 15] { change_turn(edit session, turn) }
  expect session.choices.size == 21 and not session.choices.any(choice => choice.is_changed())
  expect not is_uncertain(session.choices[..20], :slowness, :solitude)
  expect reads_back(session)
}

// The model keeps each turn as (chosen, passed, is_changed).
test "any mix of choices, changes and taking back follows a plain model, and always loads" (
  seed: u32,
) {
  var session = session_after(city_game), rng = random.new(seed)
  var model = city_game.map(((chosen, passed)) => (chosen, passed, false))
  for _ in 0..30 {
    step = rng.below(5)
    if step == 0 {
      _ = session.take_back()
      _ = model.pop()
    } else if step == 1 or model.size < 20 {
      asked = rng.choice(close_calls(session.choices) + open_pairs(session.choices))
      pair = session.pair(asked: asked) else continue
      _ = session.choose(pair.left, pair.right)
      model.push((pair.left, pair.right, false))
    } else {
      at = rng.below(model.size)
      change_turn(edit session, at + 1)
      model[at] = (model[at].1, model[at].0, not model[at].2)
    }

    expect session.choices.map(it => (it.chosen, it.passed, it.is_changed())) == model
    expect reads_back(session)
  }
}
