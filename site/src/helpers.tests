import json
import test_tabs { BrowserTab, css, in_row, open_blank_tab, wait }
import ./choices { Choice }
import ./games { saved_text }
import ./session { Session }
import ./wishes { Wish }
import ./words { capitalized }

// Every (upper, lower) pair that a chain of choices joins.
pub fn plain_chains(choices: [Choice]) -> Set<(Wish, Wish)> {
  var joined = Set.of(choices.map(choice => (choice.chosen, choice.passed)))
  for middle in Wish.all {
    for upper in Wish.all {
      for lower in Wish.all {
        if joined.has((upper, middle)) and joined.has((middle, lower)) {
          joined.add((upper, lower))
        }
      }
    }
  }

  joined
}

// The other wishes of its facet that no chain joins to `wish`.
pub fn plain_uncompared(choices: [Choice], wish: Wish) -> List<Wish> {
  joined = plain_chains(choices)
  Wish.all
    .filter(other => other != wish and other.facet == wish.facet)
    .filter(other => not joined.has((wish, other)) and not joined.has((other, wish)))
}

// Saves a session that has these answers. A page that's open takes it for another tab's work.
pub fn store_game(tab: BrowserTab, pairs: [(Wish, Wish)], seed: u32 = 1) {
  tab.store(:local, "somedays", saved_text(pairs, seed: seed))
}

// Opens the page on a saved session that has these answers.
pub fn open_after(pairs: [(Wish, Wish)], seed: u32 = 1) -> BrowserTab {
  tab = open_blank_tab()
  tab.set_frame_rate(4)
  store_game(tab, pairs, seed: seed)
  tab.visit("/")
  tab
}

// Each saved choice, as the labels of the wish that was taken and the one that was given up.
pub fn saved_labels(tab: BrowserTab) -> List<List<Text>> {
  saved = json.decode<Session>(tab.stored(:local, "somedays") else "")
  saved.choices.map(choice => [choice.chosen.label, choice.passed.label])
}

// The note and the turns beside one of the day's details, counted from 1.
pub fn evidence_at(tab: BrowserTab, position: Int) -> List<Text> {
  tab.texts(css(".detail:nth-child({position}) :is(.note, .sources)"))
}

// The labels of the wishes on offer, left and then right.
pub fn offered(tab: BrowserTab) -> List<Text> {
  tab.texts(css(".option strong")).map(title => title.lower_ascii())
}

// Clicks the "left" or the "right" day, and lets the kaleidoscope turn.
pub fn pick(tab: BrowserTab, side: Str) {
  tab.click(css(".option.{side}"))
  wait(500ms)
}

pub const settle = "Settle the close calls"

// Waits long enough afterward that the next press isn't a slip.
pub fn press(tab: BrowserTab, target: Str) {
  tab.click(target)
  wait(500ms)
}

pub fn day_with(tab: BrowserTab, wish: Wish) -> Text {
  expect offered(tab).has(wish.label)
  css(if offered(tab)[0] == wish.label { ".option.left" } else { ".option.right" })
}

pub fn choose(tab: BrowserTab, wish: Wish) { press(tab, day_with(tab, wish)) }

// The button on the open question between two wishes.
pub fn question(a: Wish, b: Wish) -> Text {
  wishes = Wish.all.filter(wish => wish == a or wish == b)
  in_row("{capitalized(wishes[0].label)}, or {wishes[1].label}?", "Answer it")
}

pub fn answer(tab: BrowserTab, chosen: Wish, passed: Wish) {
  press(tab, question(chosen, passed))
  choose(tab, chosen)
}

// The turn and its pair, or else the fortune's title.
pub fn showing(tab: BrowserTab) -> List<Text> {
  tab.texts(css(".turn, .opening h2")) + offered(tab)
}

pub fn changes(tab: BrowserTab) -> List<Text> { tab.texts(css(".revision :is(p, .turns)")) }

pub const instead = "Take this day instead"

// The legend has every turn once among the chosen.
pub fn bead(turn: Int) -> Text { css(`.legend .won [aria-label^="Turn ` + "{turn}" + `:"]`) }

pub fn change(tab: BrowserTab, turn: Int) {
  press(tab, bead(turn))
  press(tab, instead)
}
