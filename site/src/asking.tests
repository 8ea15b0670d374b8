// Extra turns on the page.
import test_tabs { css, wait }
import ./games { answered_game, city_game, close_game, sample_game, saved_text }
import ./helpers {
  answer, back, changes, choose, copied_lines, copied_words, day_with, evidence_at, offered,
  open_after, open_page, pick, press, question, saved_labels, settle, showing, store_game,
  stored_save,
}
import ./wishes { Wish }

with test_tabs

test "a close call can be looked at and left, and the game is as it was" {
  tab = open_after(city_game)
  fortune = tab.screen()
  expect changes(tab).is_empty()
  press(tab, settle)
  expect showing(tab) == ["Turn 21", "making things", "a big question"]
  expect tab.texts(css(".aside")) == ["Nothing you've chosen so far says how these two compare."]
  tab.click(back)
  expect tab.screen() == fortune and stored_save(tab) == saved_text(city_game)
}

test "a settled close call changes the day, and its bead brings back the days that were seen" {
  tab = open_after(city_game)
  press(tab, settle)
  shown = tab.texts(css(".option .glimpse"))
  choose(tab, :discovery)
  expect not tab.is_visible(settle)
  expect changes(tab) == ["Your favorite work was making things, and is now a big question.", "21"]
  expect tab.texts(css(".fiction"))[2].starts_with("You go back to the question")
  expect evidence_at(tab, 3) == [
    "You chose a big question on 1 of 3 offers, and never gave it up for other work.",
    "21 but not 3 11",
  ]
  tab.click(css(".legend .won .citation", text: "21"))
  expect tab.texts(css(".recalled .glimpse")) == shown.reversed()
}

test "close calls are worked out afresh after each answer" {
  tab = open_after(close_game)
  press(tab, settle)
  expect showing(tab) == ["Turn 21", "the sea", "the city"]
  choose(tab, :sea)
  expect showing(tab) == ["Turn 22", "slow hours", "room for surprise"]
  choose(tab, :surprise)
  expect showing(tab) == ["The Open Door in the Mountains"]
  changed = "Your favorite place was the city, and is now the mountains. "
    + "Your favorite calm was slow hours, and is now room for surprise."
  expect changes(tab) == [changed, "21 22"]

  lines = copied_lines(tab)
  expect lines[8] == "{changed} See turns 21, 22."
  expect lines.last() == "22. Room for surprise over slow hours"
}

test "a reload shows the fortune, and Take back asks each pair again" {
  tab = open_after(close_game)
  press(tab, settle)
  choose(tab, :city)
  expect showing(tab) == ["Turn 22", "the city", "the mountains"]
  tab.reload()
  expect changes(tab) == ["Your favorites and the lead still stand.", "21"]
  expect evidence_at(tab, 1)[0]
    == "You chose the city on 4 of 6 offers. Nothing yet compares it with the mountains."
  press(tab, "Take back")
  expect showing(tab) == ["Turn 21", "the sea", "the city"]
  press(tab, "Take back")
  expect showing(tab)[0] == "Turn 20 of 20" and not tab.is_visible(back)
  pick(tab, "left")
  expect tab.is_visible(css(".reading"))
}

test "a pair goes when another tab does away with it, and doesn't come back unasked" {
  tab = open_after(city_game)
  for elsewhere in [city_game + [(Wish.sea, Wish.partner)], city_game[..19].list()] {
    press(tab, settle)
    store_game(tab, elsewhere)
    expect not tab.is_visible(back)
    store_game(tab, city_game)
    expect showing(tab) == ["A Room of Your Own above the City"]
  }
}

test "a pair that can still be asked stays on offer when another tab answers something else" {
  tab = open_after(close_game)
  press(tab, settle)
  store_game(tab, close_game + [(Wish.slowness, Wish.surprise)])
  expect showing(tab) == ["Turn 22", "the sea", "the city"]
}

test "a tab that's settling follows another tab's start over" {
  first = open_after(city_game)
  second = open_page()
  press(first, settle)
  second.click("Start over")
  second.click("Shake them out")
  expect showing(first)[0] == "Turn 1 of 20" and showing(first) == showing(second)
}

test "a tab that hasn't heard of a change can't answer a lapsed pair, and takes back the newest" {
  tab = open_after(city_game)
  press(tab, settle)
  elsewhere = city_game + [(Wish.sea, Wish.partner)]
  store_game(tab, elsewhere, is_heard: false)
  choose(tab, :discovery)
  expect saved_labels(tab)[20..] == [["the sea", "one dear person"]] and offered(tab).is_empty()

  store_game(tab, city_game + [(Wish.partner, Wish.rhythm)], is_heard: false)
  tab.click("Take back")
  expect showing(tab) == ["Turn 21", "one dear person", "a steady rhythm"]
}

test "the keyboard alone can settle, choose and come back" {
  tab = open_after(close_game)
  for key in ["tab", "enter"] { tab.press(key) }
  wait(500ms)
  tab.press("right")
  wait(500ms)
  for key in ["tab", "enter"] { tab.press(key) }
  expect showing(tab) == ["Turn 23", "slow hours", "room for surprise"]
  for key in ["tab", "enter"] { tab.press(key) }
  expect tab.is_focused(css(".opening h2"))
  expect saved_labels(tab)[20..] == [["the city", "the sea"], ["the city", "the mountains"]]
}

test "an open question that was a close call too is followed by the next close call" {
  tab = open_after(close_game)
  answer(tab, :slowness, :surprise)
  expect showing(tab) == ["Turn 22", "the sea", "the city"]
}

test "the fortune returns after each open question, which can have a hint and close a circle" {
  tab = open_after(sample_game)
  expect not tab.is_visible(settle)
  answer(tab, :city, :partner)
  answer(tab, :mountains, :care)
  press(tab, question(:city, :friends))
  expect showing(tab)[0] == "Turn 23" and tab.texts(css(".aside .citation")) == ["14", "7"]
  choose(tab, :city)
  expect showing(tab) == ["The Workbench by the Sea"]
  expect changes(tab) == ["The lead has passed to the sea.", "21 22 23"]
  expect tab.texts(css(".dilemma .citation")) == ["14", "7", "23", "14", "1", "8"]
}

test "open questions lose their buttons at thirty choices, but a close call can still be settled" {
  set_time_limit(120s)
  tab = open_after(city_game)
  expect tab.has_text(css(".loose-ends header"), "But twenty turns can't ask everything.")
  for _ in 0..10 {
    expect tab.count(css(".question .ask")) == 2
    press(tab, css(".question:nth-last-child(2) .ask"))
    pick(tab, "left")
  }

  expect saved_labels(tab)[29..] == [["time alone", "being needed"]]
  expect showing(tab) == ["Two Cups by the Sea"]
  expect changes(tab) == [
    "Your favorite company was time alone, and is now one dear person. "
      + "Your favorite place was the city, and is now the sea. "
      + "The lead has passed to one dear person.",
    "21 22 23 24 25 26 27 28 29 30",
  ]
  expect tab.count(css(".question")) == 2 and not tab.is_visible("Answer it")
  press(tab, settle)
  expect showing(tab) == ["Turn 31", "making things", "a big question"]
  choose(tab, :craft)
  tab.reload()
  expect tab.count(css(".legend .won .citation")) == 31
}

test "with nothing left open, neither the page nor the copied words have a heading for it" {
  set_time_limit(120s)
  tab = open_after(city_game)
  for (chosen, passed) in answered_game[20..29] { answer(tab, chosen, passed) }
  expect tab.has_text(css(".loose-ends header"), "But 29 turns can't ask everything.")
  answer(tab, :rhythm, :care)
  expect tab.count(css(".loose-ends")) == 0 and tab.count(css(".prophecy")) == 1
  expect not tab.texts(css(".clock")).has("10:30 pm")
  copied = copied_words(tab)
  expect copied.ends_with("30. A steady rhythm over being needed") and not copied.contains("SETTLE")
}

test "a close call goes when another tab's answer to an open question settles it" {
  first = open_after(city_game)
  second = open_page()
  press(first, settle)
  answer(second, :sea, :partner)
  expect offered(first).is_empty() and not first.is_visible(settle)
  expect first.count(css(".legend .won .citation")) == 21
}

test "on a small phone nothing overlaps, and an extra turn and the fortune each start at the top" {
  tab = open_after(close_game)
  tab.resize(340, 560)
  press(tab, question(:city, :surprise))
  expect tab.bounding_box(css(".masthead")).y == 0.0
  expect not tab.overflows_horizontally(css("html"))
  boxes = tab.bounding_boxes(css("hgroup, .kaleidoscope, .turn, .option, .aside, .back"))
  expect boxes.size == 7 and boxes.all(box => boxes.count(other => box.overlaps(other)) == 1)
  press(tab, back)
  expect tab.bounding_box(css(".masthead")).y == 0.0

  press(tab, question(:city, :surprise))
  tab.scroll_by(day_with(tab, :city), 0.0, 100.0)
  expect tab.bounding_box(css(".masthead")).y < 0.0
  choose(tab, :surprise)
  expect tab.is_visible(settle) and tab.bounding_box(css(".masthead")).y == 0.0
}
