// What a reload keeps, and what happens to a save that can't be written or read.
import json
import random
import test_tabs { open_tab, wait }
import ./games { sample_game, saved_text }
import ./helpers {
  offered, open_after, open_page, pick, press, saved_labels, showing, store_game, store_save,
}
import ./session { Session }
import ./wishes { Wish }

with test_tabs

const unreadable = "Your saved game couldn't be read, so this is a new one."

test "a reload comes back to the same pair" {
  tab = open_tab("/")
  pick(tab, "right")
  shown = offered(tab)
  tab.reload()
  expect offered(tab) == shown and tab.is_visible("Turn 2 of 20")
}

test "the game goes on when the browser can't save it" {
  tab = open_after([])
  tab.set_storage_full(true)
  pick(tab, "left")
  pick(tab, "left")
  expect tab.is_visible("Turn 3 of 20")
}

test "a pick that couldn't be saved gets a notice, and a reload returns to what was saved" {
  notice = "Your changes couldn't be saved on this device."
  tab = open_after(sample_game[..10])
  tab.set_storage_full(true)
  pick(tab, "left")
  expect tab.is_visible("Turn 12 of 20") and tab.is_visible(notice)
  tab.reload()
  expect showing(tab) == ["Turn 11 of 20", "the sea", "a full table"] and not tab.is_visible(notice)
}

test "saved choices that repeat a pair give way to a fresh start" {
  tab = open_after([(:sea, :craft), (:craft, :sea)])
  expect tab.is_visible("Turn 1 of 20")
}

test "a save that was cut short gets a notice on each visit, until a pick replaces it" {
  tab = open_page(save: saved_text(sample_game)[..300])
  expect tab.is_visible("Turn 1 of 20") and tab.is_visible(unreadable)
  tab.reload()
  wait(10s)
  expect tab.is_visible("Turn 1 of 20") and tab.is_visible(unreadable)
  pick(tab, "left")
  expect not tab.is_visible(unreadable)
  tab.reload()
  expect tab.is_visible("Turn 2 of 20") and not tab.is_visible(unreadable)
}

test "a save that repeats a pair gets the notice too" {
  tab = open_page(save: saved_text(sample_game[..19] + [(Wish.craft, Wish.sea)]))
  expect tab.is_visible("Turn 1 of 20") and tab.is_visible(unreadable)
}

test "a first visit, a sound save and a start over get no notice" {
  tab = open_tab("/")
  expect tab.is_visible("Turn 1 of 20") and not tab.is_visible(unreadable)
  store_game(tab, sample_game)
  tab.reload()
  expect showing(tab) == ["The Long Table by the Sea"] and not tab.is_visible(unreadable)
  tab.click("Start over")
  tab.click("Shake them out")
  expect tab.is_visible("Turn 1 of 20") and not tab.is_visible(unreadable)
  tab.reload()
  expect tab.is_visible("Turn 1 of 20") and not tab.is_visible(unreadable)
}

// A save may be cut anywhere, lose or gain a character, or be something else altogether.
fn damaged_saves() -> List<Text> {
  save = saved_text(sample_game)
  var saves: List<Text> = ["", "null", "[]", "\{}", `{"seed":-1,"choices":[]}`]
  var rng = random.new(1)
  for _ in 0..10 {
    at = rng.below(save.size)
    saves.push(save[..at])
    saves.push(save[..at] + save[at + 1..])
    saves.push(save[..at] + " " + save[at..])
  }

  saves
}

test "any save either brings its game back or gets the notice" {
  set_time_limit(180s)
  tab = open_after(sample_game)
  tab.set_reduced_motion(true)
  for save in damaged_saves() {
    expected = if json.try_decode<Session>(save) is none {
      ("Turn 1 of 20", true)
    } else {
      ("The Long Table by the Sea", false)
    }

    store_save(tab, save)
    tab.reload()
    expect (showing(tab)[0][..], tab.is_visible(unreadable)) == expected
  }
}

test "a tab that's open when its save goes bad keeps its game, and doesn't call it a new one" {
  tab = open_after(sample_game)
  store_save(tab, saved_text(sample_game)[..300], is_heard: each(true, false))
  expect showing(tab) == ["The Long Table by the Sea"] and not tab.is_visible(unreadable)
  press(tab, "Take back")
  expect saved_labels(tab).size == 19 and not tab.is_visible(unreadable)
}
