// How page tests open the page, press things and read it back. Their games are in games.tests.
import json
import test_tabs { BrowserTab, css, in_row, open_blank_tab, wait }
import ./games { saved_text }
import ./session { Session }
import ./wishes { Wish }
import ./words { capitalized }

const save_key = "somedays"

// A page that's open takes this for another tab's work, if it hears of it.
pub fn store_save(tab: BrowserTab, save: Str, is_heard: Bool = true) {
  tab.store(:local, save_key, save, is_heard: is_heard)
}

pub fn store_game(tab: BrowserTab, pairs: [(Wish, Wish)], seed: u32 = 1, is_heard: Bool = true) {
  store_save(tab, saved_text(pairs, seed: seed), is_heard: is_heard)
}

// Opens the page in a new tab, on this save or else on whatever other tabs have saved.
pub fn open_page(save: Str? = none) -> BrowserTab {
  tab = open_blank_tab()

  // Every frame paints the kaleidoscope, so fewer make a test quicker.
  tab.set_frame_rate(4)
  if save is some(text) { store_save(tab, text) }
  tab.visit("/")
  tab
}

// Opens the page on a saved session that has these answers.
pub fn open_after(pairs: [(Wish, Wish)], seed: u32 = 1) -> BrowserTab {
  open_page(save: saved_text(pairs, seed: seed))
}

pub fn stored_save(tab: BrowserTab) -> Text {
  tab.stored(:local, save_key) else panic("nothing is saved")
}

// Each saved choice, as the labels of the wish that was taken and the one that was given up.
pub fn saved_labels(tab: BrowserTab) -> List<List<Text>> {
  saved = json.decode<Session>(stored_save(tab))
  saved.choices.map(choice => [choice.chosen.label, choice.passed.label])
}

// The note and the turns beside one of the day's details, counted from 1.
pub fn evidence_at(tab: BrowserTab, position: Int) -> List<Text> {
  tab.texts(css(".detail:nth-child({position}) :is(.note, .sources)"))
}

// The labels of the wishes on offer, left and then right.
pub fn offered(tab: BrowserTab) -> List<Text> {
  tab.texts(css(".option strong")).map(title => title.lower_ascii())
}

pub const settle = "Settle the close calls"
pub const back = "Back to my fortune"

// Waits long enough afterward that the next press isn't a slip.
pub fn press(tab: BrowserTab, target: Str) {
  tab.click(target)
  wait(500ms)
}

// Presses the "left" or the "right" day.
pub fn pick(tab: BrowserTab, side: Str) { press(tab, css(".option.{side}")) }

pub fn day_with(tab: BrowserTab, wish: Wish) -> Text {
  expect offered(tab).has(wish.label)
  css(if offered(tab)[0] == wish.label { ".option.left" } else { ".option.right" })
}

pub fn choose(tab: BrowserTab, wish: Wish) { press(tab, day_with(tab, wish)) }

// The button on the open question between two wishes.
pub fn question(a: Wish, b: Wish) -> Text {
  wishes = Wish.all.filter(wish => wish == a or wish == b)
  in_row("{capitalized(wishes[0].label)}, or {wishes[1].label}?", "Answer it")
}

pub fn answer(tab: BrowserTab, chosen: Wish, passed: Wish) {
  press(tab, question(chosen, passed))
  choose(tab, chosen)
}

// The turn and its pair, or else the fortune's title.
pub fn showing(tab: BrowserTab) -> List<Text> {
  tab.texts(css(".turn, .opening h2")) + offered(tab)
}

pub fn changes(tab: BrowserTab) -> List<Text> { tab.texts(css(".revision :is(p, .turns)")) }

pub const instead = "Take this day instead"

// The legend has every turn once among the chosen.
pub fn bead(turn: Int) -> Text { css(`.legend .won [aria-label^="Turn ` + "{turn}" + `:"]`) }

pub fn change(tab: BrowserTab, turn: Int) {
  press(tab, bead(turn))
  press(tab, instead)
}

pub fn copied_words(tab: BrowserTab) -> Text {
  press(tab, "Copy the words")
  tab.copied() else panic("nothing was copied")
}

pub fn copied_lines(tab: BrowserTab) -> List<Text> {
  copied_words(tab).lines().map(line => Text(line))
}
