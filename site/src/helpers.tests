import json
import test_tabs { BrowserTab, css, in_row, open_blank_tab, wait }
import ./choices { Choice }
import ./session { Session }
import ./wishes { Wish }
import ./words { capitalized }

// Numbers some (chosen, passed) answers from turn 1.
pub fn answers(pairs: [(Wish, Wish)]) -> List<Choice> {
  var choices = List<Choice>()
  for (chosen, passed) in pairs {
    choices.push(Choice { turn: choices.size + 1, chosen, passed })
  }

  choices
}

// Every (upper, lower) pair that a chain of choices joins.
pub fn plain_chains(choices: [Choice]) -> Set<(Wish, Wish)> {
  var joined = Set.of(choices.map(choice => (choice.chosen, choice.passed)))
  for middle in Wish.all {
    for upper in Wish.all {
      for lower in Wish.all {
        if joined.has((upper, middle)) and joined.has((middle, lower)) {
          joined.add((upper, lower))
        }
      }
    }
  }

  joined
}

// The other wishes of its facet that no chain joins to `wish`.
pub fn plain_uncompared(choices: [Choice], wish: Wish) -> List<Wish> {
  joined = plain_chains(choices)
  Wish.all
    .filter(other => other != wish and other.facet == wish.facet)
    .filter(other => not joined.has((wish, other)) and not joined.has((other, wish)))
}

// The text that a session with these answers is saved as.
pub fn saved_text(pairs: [(Wish, Wish)], seed: u32 = 1) -> Text {
  "\{\"seed\":{seed},\"choices\":{json.encode(answers(pairs))}}"
}

pub fn session_after(pairs: [(Wish, Wish)]) -> Session { json.decode<Session>(saved_text(pairs)) }

// Saves a session that has these answers. A page that's open takes it for another tab's work.
pub fn store_game(tab: BrowserTab, pairs: [(Wish, Wish)], seed: u32 = 1) {
  tab.store(:local, "somedays", saved_text(pairs, seed: seed))
}

// Opens the page on a saved session that has these answers.
pub fn open_after(pairs: [(Wish, Wish)], seed: u32 = 1) -> BrowserTab {
  tab = open_blank_tab()
  tab.set_frame_rate(4)
  store_game(tab, pairs, seed: seed)
  tab.visit("/")
  tab
}

// Each saved choice, as the labels of the wish that was taken and the one that was given up.
pub fn saved_labels(tab: BrowserTab) -> List<List<Text>> {
  saved = json.decode<Session>(tab.stored(:local, "somedays") else "")
  saved.choices.map(choice => [choice.chosen.label, choice.passed.label])
}

// The note and the turns beside one of the day's details, counted from 1.
pub fn evidence_at(tab: BrowserTab, position: Int) -> List<Text> {
  tab.texts(css(".detail:nth-child({position}) :is(.note, .sources)"))
}

// The labels of the wishes on offer, left and then right.
pub fn offered(tab: BrowserTab) -> List<Text> {
  tab.texts(css(".option strong")).map(title => title.lower_ascii())
}

// Clicks the "left" or the "right" day, and lets the kaleidoscope turn.
pub fn pick(tab: BrowserTab, side: Str) {
  tab.click(css(".option.{side}"))
  wait(500ms)
}

pub const settle = "Settle the close calls"

// Waits long enough afterward that the next press isn't a slip.
pub fn press(tab: BrowserTab, target: Str) {
  tab.click(target)
  wait(500ms)
}

pub fn day_with(tab: BrowserTab, wish: Wish) -> Text {
  expect offered(tab).has(wish.label)
  css(if offered(tab)[0] == wish.label { ".option.left" } else { ".option.right" })
}

pub fn choose(tab: BrowserTab, wish: Wish) { press(tab, day_with(tab, wish)) }

// The button on the open question between two wishes.
pub fn question(a: Wish, b: Wish) -> Text {
  wishes = Wish.all.filter(wish => wish == a or wish == b)
  in_row("{capitalized(wishes[0].label)}, or {wishes[1].label}?", "Answer it")
}

pub fn answer(tab: BrowserTab, chosen: Wish, passed: Wish) {
  press(tab, question(chosen, passed))
  choose(tab, chosen)
}

// The turn and its pair, or else the fortune's title.
pub fn showing(tab: BrowserTab) -> List<Text> {
  tab.texts(css(".turn, .opening h2")) + offered(tab)
}

pub fn changes(tab: BrowserTab) -> List<Text> { tab.texts(css(".revision :is(p, .turns)")) }

pub const instead = "Take this day instead"

// The legend has every turn once among the chosen.
pub fn bead(turn: Int) -> Text { css(`.legend .won [aria-label^="Turn ` + "{turn}" + `:"]`) }

pub fn change(tab: BrowserTab, turn: Int) {
  press(tab, bead(turn))
  press(tab, instead)
}

// A whole game, for tests whose answers are worked out by hand.
//
// The sea wins 4 of 5, a full table 4 of 5 and making things 3 of 4. Nothing calm is ever chosen.
// Turns 1, 8 and 14 go round in a circle.
pub const sample_game: List<(Wish, Wish)> = [
  (:sea, :craft),
  (:friends, :slowness),
  (:care, :rhythm),
  (:partner, :surprise),
  (:city, :solitude),
  (:mountains, :discovery),
  (:sea, :city),
  (:craft, :friends),
  (:friends, :partner),
  (:craft, :care),
  (:sea, :mountains),
  (:partner, :slowness),
  (:city, :slowness),
  (:friends, :sea),
  (:partner, :care),
  (:discovery, :rhythm),
  (:craft, :discovery),
  (:partner, :mountains),
  (:friends, :solitude),
  (:sea, :surprise),
]

// Turns 7 and 16 put time alone above the city, and nothing leads back up. Time alone is on a
// circle at the top, by turns 7, 20 and 13.
pub const solitude_game: List<(Wish, Wish)> = [
  (:partner, :craft),
  (:slowness, :city),
  (:solitude, :discovery),
  (:friends, :rhythm),
  (:surprise, :care),
  (:mountains, :sea),
  (:solitude, :partner),
  (:surprise, :slowness),
  (:solitude, :friends),
  (:surprise, :mountains),
  (:solitude, :rhythm),
  (:care, :craft),
  (:surprise, :solitude),
  (:city, :mountains),
  (:discovery, :care),
  (:partner, :city),
  (:discovery, :surprise),
  (:friends, :slowness),
  (:sea, :rhythm),
  (:partner, :surprise),
]

// The sea and the city never meet, and the sea has the better record. But turns 10 and 1 put the
// city above it.
pub const city_game: List<(Wish, Wish)> = [
  (:craft, :sea),
  (:care, :surprise),
  (:partner, :discovery),
  (:friends, :mountains),
  (:city, :slowness),
  (:solitude, :rhythm),
  (:partner, :friends),
  (:craft, :care),
  (:solitude, :partner),
  (:city, :craft),
  (:solitude, :discovery),
  (:rhythm, :surprise),
  (:solitude, :city),
  (:partner, :mountains),
  (:rhythm, :slowness),
  (:sea, :mountains),
  (:solitude, :craft),
  (:rhythm, :city),
  (:sea, :care),
  (:rhythm, :craft),
]

// These ten extra choices leave no dilemma and no open question, but still one close call.
pub const answered_game: List<(Wish, Wish)> = city_game + [
  (Wish.partner, Wish.rhythm),
  (Wish.friends, Wish.sea),
  (Wish.friends, Wish.rhythm),
  (Wish.solitude, Wish.friends),
  (Wish.friends, Wish.city),
  (Wish.partner, Wish.sea),
  (Wish.friends, Wish.care),
  (Wish.partner, Wish.craft),
  (Wish.city, Wish.sea),
  (Wish.rhythm, Wish.care),
]

// Nothing compares the city with the sea or the mountains, or slow hours with room for surprise.
pub const close_game: List<(Wish, Wish)> = [
  (:rhythm, :sea),
  (:craft, :surprise),
  (:city, :discovery),
  (:care, :mountains),
  (:slowness, :solitude),
  (:partner, :friends),
  (:care, :craft),
  (:slowness, :rhythm),
  (:city, :partner),
  (:care, :slowness),
  (:city, :friends),
  (:mountains, :sea),
  (:care, :city),
  (:slowness, :sea),
  (:partner, :solitude),
  (:surprise, :discovery),
  (:care, :partner),
  (:slowness, :city),
  (:surprise, :mountains),
  (:slowness, :partner),
]

// The sea leads. One dear person has a better record than making things, but turns 19 and 10 put
// making things above it.
pub const workbench_game: List<(Wish, Wish)> = [
  (:rhythm, :mountains),
  (:care, :city),
  (:discovery, :friends),
  (:sea, :craft),
  (:solitude, :surprise),
  (:partner, :slowness),
  (:care, :discovery),
  (:partner, :solitude),
  (:sea, :rhythm),
  (:care, :partner),
  (:sea, :mountains),
  (:slowness, :surprise),
  (:sea, :care),
  (:rhythm, :slowness),
  (:craft, :city),
  (:partner, :friends),
  (:care, :solitude),
  (:partner, :rhythm),
  (:craft, :care),
  (:sea, :partner),
]

// Being needed wins 5 of 6 and slow hours 1 of 3, but turn 11 goes to slow hours. Turns 14, 11 and
// 9 put them on one circle.
pub const open_door_game: List<(Wish, Wish)> = [
  (:sea, :solitude),
  (:craft, :slowness),
  (:care, :city),
  (:partner, :rhythm),
  (:friends, :mountains),
  (:discovery, :surprise),
  (:care, :craft),
  (:friends, :partner),
  (:care, :discovery),
  (:sea, :friends),
  (:slowness, :care),
  (:surprise, :rhythm),
  (:mountains, :city),
  (:discovery, :slowness),
  (:care, :sea),
  (:mountains, :surprise),
  (:care, :friends),
  (:surprise, :solitude),
  (:partner, :mountains),
  (:friends, :surprise),
]

// The sea leads. Being needed wins 2 of 5 and time alone 3 of 5, but turn 11 goes to being needed.
pub const own_room_game: List<(Wish, Wish)> = [
  (:city, :discovery),
  (:sea, :surprise),
  (:partner, :rhythm),
  (:solitude, :slowness),
  (:mountains, :craft),
  (:friends, :care),
  (:solitude, :partner),
  (:sea, :mountains),
  (:solitude, :friends),
  (:sea, :city),
  (:care, :solitude),
  (:surprise, :slowness),
  (:discovery, :craft),
  (:partner, :care),
  (:surprise, :rhythm),
  (:sea, :solitude),
  (:care, :slowness),
  (:surprise, :discovery),
  (:city, :care),
  (:partner, :sea),
]

// Slow hours wins 5 of 6 and the city 1 of 3, but turn 11 goes to the city. The mountains have the
// best record of the runners-up, but turns 14, 11 and 20 put being needed above them.
pub const long_afternoon_game: List<(Wish, Wish)> = [
  (:surprise, :sea),
  (:slowness, :care),
  (:rhythm, :city),
  (:discovery, :mountains),
  (:solitude, :craft),
  (:friends, :partner),
  (:slowness, :surprise),
  (:solitude, :friends),
  (:slowness, :rhythm),
  (:discovery, :solitude),
  (:city, :slowness),
  (:care, :craft),
  (:mountains, :sea),
  (:care, :city),
  (:slowness, :discovery),
  (:mountains, :solitude),
  (:discovery, :friends),
  (:mountains, :surprise),
  (:discovery, :care),
  (:slowness, :mountains),
]
