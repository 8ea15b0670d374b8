// Changing an old answer on the page.
import json
import test_tabs { BrowserTab, css, role, wait }
import ./games { city_game, sample_game, saved_text, session_after }
import ./helpers {
  answer, back, bead, change, changes, choose, copied_lines, copied_words, evidence_at, instead,
  offered, open_after, open_page, pick, press, question, saved_labels, settle, showing, store_game,
  store_save, stored_save,
}
import ./wishes { Wish }

with test_tabs

fn marked(tab: BrowserTab) -> List<Text> {
  copied_lines(tab).filter(line => line.contains("changed"))
}

fn heading(tab: BrowserTab, turn: Int) -> List<Text> {
  press(tab, bead(turn))
  found = tab.texts(css("dialog h2"))
  press(tab, "Close")
  found
}

test "changing a dilemma's turn gives a new fortune, which a reload keeps, and changing back undoes" {
  tab = open_after(sample_game)
  first_fortune = tab.screen()
  var expected = saved_labels(tab)
  press(tab, css(".dilemma .citation", text: "14"))
  days = tab.texts(css(".recalled .glimpse"))
  press(tab, instead)
  expect not tab.is_visible(role(:dialog)) and tab.bounding_box(css(".masthead")).y == 0.0
  expect showing(tab) == ["The Workbench by the Sea"]
  expect tab.texts(css(".opening :is(.note, .sources)"))[..2]
    == ["You chose the sea on 5 of 5 offers.", "1 7 11 14 20"]
  expect tab.count(css(".dilemma")) == 0 and changes(tab).is_empty()
  expected[13] = ["the sea", "a full table"]
  expect saved_labels(tab) == expected

  fortune = tab.screen()
  tab.reload()
  expect tab.screen() == fortune
  press(tab, bead(14))
  expect tab.texts(css(".recalled .glimpse")) == days.reversed()
  expect tab.texts(css(".taken strong")) == ["The sea"]
  press(tab, instead)
  expect tab.screen() == first_fortune
}

test "a changed turn is marked in its heading and in the copied words, until it's changed back" {
  set_time_limit(120s)
  tab = open_after(sample_game)
  first_words = copied_words(tab)
  change(tab, 14)
  words = copied_words(tab)
  expect words.starts_with("The Workbench by the Sea")
  expect words.lines().count(line => line.cut_text(". ").0.to_int() is not none) == 20
  expect marked(tab) == ["14. The sea over a full table (changed)"]
  tab.reload()
  expect copied_words(tab) == words
  expect heading(tab, 14) == ["You changed turn 14 to the sea over a full table"]
  expect heading(tab, 8) == ["On turn 8 you chose making things over a full table"]

  change(tab, 14)
  expect copied_words(tab) == first_words
  expect heading(tab, 14) == ["On turn 14 you chose a full table over the sea"]
  change(tab, 14)
  expect copied_words(tab) == words
}

test "two changes can close a circle" {
  tab = open_after(city_game)
  change(tab, 9)
  change(tab, 13)
  expect showing(tab) == ["Two Cups above the City"]
  expect tab.texts(css(".dilemma .citation")) == ["13", "6", "18"]
  expect marked(tab)
    == ["9. One dear person over time alone (changed)", "13. The city over time alone (changed)"]
}

test "a change can open a close call, and what changed goes by the first twenty as they stand" {
  tab = open_after(city_game)
  change(tab, 10)
  expect showing(tab) == ["A Room of Your Own by the Sea"]
  expect evidence_at(tab, 1)[0]
    == "You chose the sea on 2 of 3 offers. Nothing yet compares it with the city."
  press(tab, settle)
  expect showing(tab) == ["Turn 21", "the sea", "the city"]
  choose(tab, :city)
  expect showing(tab)[0] == "Turn 22"
  choose(tab, :craft)
  expect changes(tab) == ["Your favorite place was the sea, and is now the city.", "21 22"]
}

test "changing an answer back can leave a facet's only favorite to an extra turn" {
  set_time_limit(120s)
  tab = open_after(sample_game)
  change(tab, 3)
  press(tab, settle)
  expect showing(tab) == ["Turn 21", "slow hours", "a steady rhythm"]
  choose(tab, :slowness)
  press(tab, back)
  expect changes(tab) == ["Your favorite calm was a steady rhythm, and is now slow hours.", "21"]

  change(tab, 3)
  expect changes(tab) == ["Your favorite calm is now slow hours.", "21"]
  tab.reload()
  expect changes(tab) == ["Your favorite calm is now slow hours.", "21"]
  expect evidence_at(tab, 2)[0]
    == "You chose slow hours on 1 of 4 offers, and never gave it up for another kind of calm. "
      + "Nothing yet compares it with room for surprise."
}

test "an extra turn can be changed, and taking it back forgets its mark and no other" {
  set_time_limit(120s)
  tab = open_after(city_game)
  press(tab, settle)
  choose(tab, :discovery)
  change(tab, 8)
  expect changes(tab) == ["Your favorite work was being needed, and is now a big question.", "21"]
  for turn in [8, 9, 21] { change(tab, turn) }
  expect showing(tab) == ["Two Cups above the City"]
  expect changes(tab) == ["Your favorites and the lead still stand.", "21"]
  expect heading(tab, 21) == ["You changed turn 21 to making things over a big question"]
  press(tab, "Take back")
  expect showing(tab) == ["Turn 21", "making things", "a big question"]
  choose(tab, :craft)
  expect marked(tab) == ["9. One dear person over time alone (changed)"]
}

test "Take back forgets the last turn, and not the change" {
  tab = open_after(sample_game)
  change(tab, 14)
  press(tab, "Take back")
  expect showing(tab)[0] == "Turn 20 of 20"
  tab.reload()
  expect showing(tab)[0] == "Turn 20 of 20"
  pick(tab, each("left", "right"))
  expect marked(tab) == ["14. The sea over a full table (changed)"]
}

test "there's no button while a pair is on offer, extra or not" {
  tab = open_after(sample_game)
  answer(tab, :city, :partner)
  answer(tab, :mountains, :care)
  press(tab, bead(14))
  expect tab.is_visible(instead)
  tab.click("Close")
  press(tab, question(:friends, :city))
  press(tab, css(".aside .citation", text: "14"))
  expect tab.is_visible(role(:dialog)) and not tab.is_visible(instead)

  store_game(tab, sample_game[..14])
  press(tab, css(".aside .citation", text: "14"))
  expect tab.is_visible(role(:dialog)) and not tab.is_visible(instead)
}

test "Close, Escape and holding Enter down on a bead change nothing" {
  tab = open_after(sample_game)
  press(tab, bead(14))
  press(tab, "Close")
  press(tab, bead(14))
  tab.press("escape")
  tab.focus(bead(14))
  tab.key_down("enter")
  for _ in 0..6 {
    wait(600ms)
    tab.key_repeat("enter")
  }

  tab.key_up("enter")
  expect stored_save(tab) == saved_text(sample_game)
}

test "the keyboard alone can change a turn, and goes on from the fortune's title" {
  tab = open_after(sample_game)
  for key in ["tab", "tab", "tab", "enter"] { tab.press(key) }
  wait(500ms)
  for key in ["tab", "enter"] { tab.press(key) }
  expect showing(tab) == ["The Workbench by the Sea"] and tab.is_focused(css(".opening h2"))
}

test "on a small phone nothing overlaps, the button is under the day left, and the top follows" {
  tab = open_after(sample_game)
  tab.resize(340, 560)
  press(tab, bead(14))
  boxes = tab.bounding_boxes(css(".recalled :is(h2, button, .glimpse, div > p)"))
  expect boxes.size == 7 and boxes.all(box => boxes.count(other => box.overlaps(other)) == 1)
  expect boxes.all(box => box.x >= 0.0 and box.x + box.width <= 340.0)
  (day, button) = (tab.bounding_box(css(".passed .glimpse")), tab.bounding_box(instead))
  expect button.x >= day.x and button.y >= day.y + day.height
  press(tab, instead)
  expect showing(tab) == ["The Workbench by the Sea"]
  expect tab.bounding_box(css(".masthead")).y == 0.0
}

test "the button can be seen on a laptop without scrolling" {
  tab = open_after(sample_game)
  tab.resize(1366, 660)
  press(tab, bead(14))
  (turn, button) = (tab.bounding_box(role(:dialog)), tab.bounding_box(instead))
  expect button.y + button.height <= turn.y + turn.height <= 660.0
}

test "a change closes the turn in another tab, and both show the new fortune" {
  first = open_after(city_game)
  second = open_page()
  press(second, bead(9))
  change(first, 9)
  expect not second.is_visible(role(:dialog))
  expect showing(first) == ["Two Cups above the City"] and second.screen() == first.screen()
}

test "a change in another tab can do away with the close call that's on offer" {
  first = open_after(city_game)
  second = open_page()
  press(second, settle)
  change(first, 11)
  expect offered(second).is_empty() and not second.is_visible(settle)
  expect evidence_at(second, 3)[0].starts_with("You chose a big question")
  change(first, 11)
  expect offered(second).is_empty() and second.is_visible(settle)
}

test "a tab that hasn't heard of another's work can't change a turn that's gone, or undo that work" {
  tab = open_after(sample_game)
  press(tab, bead(14))
  store_game(tab, sample_game[..19], is_heard: false)
  press(tab, instead)
  expect stored_save(tab) == saved_text(sample_game[..19])

  cases: List<(Int, List<Int>)> = [(14, [14]), (8, [8, 14])]
  for (turn, expected) in cases {
    var elsewhere = session_after(sample_game)
    _ = elsewhere.apply(:change_answer(elsewhere.choices[13]))
    store_game(tab, sample_game)
    press(tab, bead(turn))
    store_save(tab, json.encode(elsewhere), is_heard: false)
    press(tab, instead)
    expect not tab.is_visible(role(:dialog))
    expect marked(tab).filter_map(line => line.cut('.').0.to_int()) == expected
  }
}

test "an extra pair that a change has settled isn't asked after Take back, or later unasked" {
  first = open_after(city_game + [(Wish.discovery, Wish.craft)])
  second = open_page()
  change(first, 11)
  press(first, "Take back")
  expect saved_labels(first).size == 20 and offered(first).is_empty()
  change(second, 11)
  expect offered(first).is_empty() and first.is_visible(settle)
}
