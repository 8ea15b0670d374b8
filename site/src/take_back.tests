// Taking a choice back, and what the page says when it doesn't ask that pair again.
import json
import random
import test_tabs { BrowserTab, css, wait }
import ./extras { close_calls }
import ./games { city_game, play_at_random, sample_game, take_day }
import ./helpers {
  back, change, choose, offered, open_after, open_page, pick, press, saved_labels, settle, showing,
  store_save,
}
import ./open_questions { open_pairs }
import ./session { Session }

with test_tabs

fn toasts(tab: BrowserTab) -> List<Text> { tab.texts(css(".toast > span")) }

test "a choice can be taken back, and made the other way" {
  tab = open_after([])
  shown = offered(tab)
  expect tab.is_disabled("Take back")
  pick(tab, "left")
  tab.click("Take back")
  expect offered(tab) == shown
  pick(tab, "right")
  expect saved_labels(tab) == [shown.reversed()]
}

// Turn 21 is one dear person over the city, and after the change it's no longer an open question.
fn open_with_a_needless_turn() -> BrowserTab {
  tab = open_after(sample_game)
  press(tab, css(".question:nth-last-child(2) .ask"))
  choose(tab, :partner)
  change(tab, 10)
  tab
}

test "Take back names the choice that it forgot when the fortune stays, in just that tab" {
  tab = open_with_a_needless_turn()
  other = open_page()
  tab.click("Take back")
  expect showing(tab) == ["The Long Table by the Sea"] and saved_labels(tab).size == 20
  expect toasts(tab) == ["You took back turn 21, one dear person over the city."]
  expect other.count(css(".legend .won .citation")) == 20 and toasts(other).is_empty()
}

test "the notice gives the answer as it last stood" {
  tab = open_with_a_needless_turn()
  change(tab, 21)
  tab.click("Take back")
  expect toasts(tab) == ["You took back turn 21, the city over one dear person."]
}

test "a double click on Take back gives one notice" {
  tab = open_with_a_needless_turn()
  tab.double_click("Take back")
  wait(1s)
  expect toasts(tab) == ["You took back turn 21, one dear person over the city."]
  expect saved_labels(tab).size == 20
}

test "Take back names the choice that it forgot when it offers another pair" {
  set_time_limit(120s)
  tab = open_after([])
  for _ in 0..20 { pick(tab, "left") }
  change(tab, 1)
  tab.click("Take back")
  expect showing(tab) == ["Turn 20 of 20", "a steady rhythm", "the city"]
  expect toasts(tab) == ["You took back turn 20, being needed over the city."]
}

test "Take back has no notice when the same pair returns" {
  tab = open_after(city_game)
  press(tab, "Take back")
  expect showing(tab) == ["Turn 20 of 20", "a steady rhythm", "making things"]
  choose(tab, :rhythm)
  press(tab, settle)
  choose(tab, :discovery)
  tab.click("Take back")
  expect showing(tab) == ["Turn 21", "making things", "a big question"] and toasts(tab).is_empty()
}

test "a pair that returns with its sides swapped is the same pair, and has no notice" {
  set_time_limit(120s)
  tab = open_after([])
  for _ in 0..20 { pick(tab, "left") }
  expect saved_labels(tab)[19] == ["being needed", "the city"]
  change(tab, 5)
  tab.click("Take back")
  expect showing(tab) == ["Turn 20 of 20", "the city", "being needed"] and toasts(tab).is_empty()
}

test "taking every choice back returns to the first pair, with nothing left to undo" {
  tab = open_after([])
  pick(tab, "right")
  pick(tab, "left")
  tab.click("Take back")
  wait(1s)
  tab.click("Take back")
  expect showing(tab) == ["Turn 1 of 20", "being needed", "the mountains"]
  expect toasts(tab).is_empty() and tab.is_disabled("Take back") and tab.is_disabled("Start over")
}

// It has from 20 to 25 turns, and a few of its answers may have been changed.
fn drawn_game(seed: u32) -> Session {
  var rng = random.new(seed)
  extra_count = rng.below(6)
  var session = play_at_random(seed, edit rng)
  for _ in 0..extra_count {
    extra = rng.choice(close_calls(session.choices) + open_pairs(session.choices))
    pair = session.pair(asked: extra) else break
    _ = take_day(edit session, pair, rng.chance(0.5))
  }

  for _ in 0..rng.below(4) {
    _ = session.apply(:change_answer(session.choices[rng.below(session.choices.size)]))
  }

  session
}

// Every other game is one that the tab hasn't yet heard of.
test "in any game, Take back either asks the pair again or says just which choice it forgot" {
  set_time_limit(180s)
  tab = open_after(sample_game)
  tab.set_reduced_motion(true)
  var outcomes = Set<(Bool, Bool)>()
  for seed in 0..20 {
    session = drawn_game(u32(seed))
    store_save(tab, json.encode(session), is_heard: seed % 2 == 0)
    for gone in session.choices.reversed()[..3] {
      press(tab, "Take back")
      (chosen, passed) = (gone.chosen.label, gone.passed.label)
      is_asked_again = offered(tab).has(chosen) and offered(tab).has(passed)
      expect saved_labels(tab).size == gone.turn - 1
      if is_asked_again {
        expect toasts(tab).is_empty()
      } else {
        expect toasts(tab) == ["You took back turn {gone.turn}, {chosen} over {passed}."]
        tab.click("Dismiss")
      }

      outcomes.add((gone.turn > 20, is_asked_again))
    }
  }

  // Both things happened, to extra turns and to the others.
  expect outcomes.size == 4
}
