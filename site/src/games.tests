// Games for tests to use: ones that are worked out by hand, and ways to play others.
import json
import random
import ./choices { Choice }
import ./probe { Pair }
import ./session { Outcome, Session }
import ./wishes { Wish }

// The scripts read this file too. It says what each game is good for.
const known_games: Str = embed "../../test/games.txt"

pub const sample_game = game_named("sample_game")
pub const solitude_game = game_named("solitude_game")
pub const city_game = game_named("city_game")
pub const answered_game = game_named("answered_game")
pub const close_game = game_named("close_game")
pub const workbench_game = game_named("workbench_game")
pub const open_door_game = game_named("open_door_game")
pub const own_room_game = game_named("own_room_game")
pub const long_afternoon_game = game_named("long_afternoon_game")
pub const both_ways_game = game_named("both_ways_game")

// A game's (chosen, passed) answers.
fn game_named(name: Str) -> List<(Wish, Wish)> {
  (_, some(rest)) = known_games.cut_text("\n{name}\n") else panic("there's no such game")
  var pairs = List<(Wish, Wish)>()
  for word in rest.cut_text("\n\n").0.words() {
    match word.cut('>') {
      (chosen, some(passed)) => pairs.push((wish_named(chosen), wish_named(passed)))
      (earlier_game, none) => pairs += game_named(earlier_game)
    }
  }

  pairs
}

fn wish_named(name: Str) -> Wish { Wish.from_name(name) else panic("there's no such wish") }

// Numbers some (chosen, passed) answers from turn 1.
pub fn answers(pairs: [(Wish, Wish)]) -> List<Choice> {
  var choices = List<Choice>()
  for (chosen, passed) in pairs {
    choices.push(Choice { turn: choices.size + 1, chosen, passed })
  }

  choices
}

// The text that a session with these answers is saved as.
pub fn saved_text(pairs: [(Wish, Wish)], seed: u32 = 1) -> Text {
  "\{\"seed\":{seed},\"choices\":{json.encode(answers(pairs))}}"
}

pub fn session_after(pairs: [(Wish, Wish)]) -> Session { json.decode<Session>(saved_text(pairs)) }

pub fn take_day(edit session: Session, pair: Pair, is_left: Bool) -> Outcome {
  (chosen, passed) = if is_left { (pair.left, pair.right) } else { (pair.right, pair.left) }
  session.apply(:choose(chosen, passed))
}

// Plays a game's twenty turns. `takes_left` is given each pair and its turn.
pub fn play(seed: u32, takes_left: fn(Pair, Int) -> Bool) -> Session {
  var session = Session(seed)
  for turn in 1..=20 {
    pair = session.pair() else panic("there are twenty pairs")
    _ = take_day(edit session, pair, takes_left(pair, turn))
  }

  session
}

// Takes the left day wherever `sides` is true.
pub fn play_sides(seed: u32, sides: [Bool; 20]) -> Session {
  play(seed, (_, turn) => sides[turn - 1])
}

pub fn play_at_random(seed: u32, edit rng: random.Rng) -> Session {
  play(seed, (_, _) => rng.chance(0.5))
}
