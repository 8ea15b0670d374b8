import test_tabs { css, role }
import ./games {
  city_game, close_game, long_afternoon_game, open_door_game, own_room_game, sample_game,
  solitude_game, workbench_game,
}
import ./helpers { evidence_at, open_after, pick }
import ./wishes { Facet, Wish }

with test_tabs

fn first_words(text: Str) -> Text {
  text.split(' ').list()[..4].map(word => Text(word)).join(" ")
}

test "the fortune opens with the leading wish, and the turns for and against it" {
  tab = open_after(sample_game)
  expect tab.texts(css(".opening h2")) == ["The Long Table by the Sea"]
  expect tab.texts(css(".prophecy")) == [
    "You will never own enough chairs.",
    "You will never quite decide between the sea, making things and a full table.",
  ]
  expect tab.texts(css(".opening .note"))[0] == "You chose a full table on 4 of 5 offers."
  expect tab.texts(css(".opening .sources")) == ["2 9 14 19 but not 8", "1 8 14"]
}

test "the day is called fiction, and each of its details cites its own turns" {
  tab = open_after(sample_game)
  expect tab.has_text(css(".day header"), "This is fiction")
  expect tab.texts(css(".detail .fiction")).map(text => first_words(text)) == [
    "The gulls wake you.",
    "You eat breakfast standing",
    "At the bench, yesterday's",
    "Lunch was meant to",
    "A message comes from",
    "There's a hammock in",
    "You walk down to",
    "Dinner is nine people",
    "Brushing your teeth, you",
    "Somebody has left a",
  ]
  expect tab.texts(css(".detail .note"))[..6] == [
    "You chose the sea on 4 of 5 offers.",
    "Whenever calm was at stake, you traded it for something else.",
    "You chose making things on 3 of 4 offers.",
    "You chose a full table on 4 of 5 offers.",
    "You chose one dear person on 4 of 5 offers.",
    "You gave up slow hours on 3 of 3 offers.",
  ]
  expect tab.texts(css(".detail .sources")) == [
    "1 7 11 20 but not 14",
    "2 3 4 12 13 16 20",
    "8 10 17 but not 1",
    "2 9 14 19 but not 8",
    "4 12 15 18 but not 9",
    "2 12 13",
    "1 7 11 20 but not 14",
    "2 9 14 19 but not 8",
    "1 8 14",
    "2 9 14 19 but not 8",
  ]
}

test "the day's clock runs from morning to night" {
  expect open_after(sample_game).texts(css(".detail .clock")).map(time => time.lower_ascii()) == [
    "6:50 am", "8:10 am", "10:00 am", "12:45 pm", "3:20 pm", "5:00 pm", "6:40 pm", "8:00 pm",
    "10:30 pm", "11:15 pm",
  ]
}

test "a citation says which way its turn went, and has the color of the wish that was chosen" {
  tab = open_after(sample_game)
  bead = css(".opening .despite .citation")
  expect tab.name_of(bead) == "Turn 8: making things over a full table"
  expect tab.attribute(bead, "data-tip") == "Turn 8: making things over a full table"
  expect (tab.attribute(bead, "style") else "").contains("#ffab24")
}

test "a citation opens the turn that it stands for" {
  tab = open_after(sample_game)
  tab.click(css(".opening .despite .citation"))
  expect tab.texts(css("dialog h2")) == ["On turn 8 you chose making things over a full table"]
  expect tab.texts(css(".taken strong")) == ["Making things"]
  expect tab.texts(css(".passed strong")) == ["A full table"]
  tab.click("Close")
  expect not tab.is_visible(role(:dialog))
}

test "a circle is reported as a dilemma, choice by choice" {
  tab = open_after(sample_game)
  expect tab.texts(css(".loose-ends h2")) == ["1 dilemma"]
  expect tab.texts(css(".dilemma li")) == [
    "1 The sea over making things",
    "8 Making things over a full table",
    "14 A full table over the sea",
  ]
  expect List.filled_by(
    3,
    i => tab.attribute(css(".dilemma g:nth-child({i + 1})"), "color") else "",
  ) == ["#2cd3f0", "#ffab24", "#ff7849"]
  expect tab.texts(css(".question h3"))[0] == "One dear person, or the city?"
}

test "an open question cites the turns on which each of its wishes was chosen" {
  tab = open_after(sample_game)
  expect tab.texts(css(".question .note"))[0]
    == "You chose one dear person, and you chose the city, but never between them. "
      + "Your other answers don't settle it."
  expect tab.texts(css(".question .sources"))[0] == "4 12 15 18 5 13"
}

test "two circles that share a choice are both listed, the latest first" {
  tab = open_after(solitude_game)
  expect tab.texts(css(".loose-ends h2")) == ["2 dilemmas"]
  expect tab.texts(css(".dilemma li")) == [
    "13 Room for surprise over time alone",
    "7 Time alone over one dear person",
    "20 One dear person over room for surprise",
    "13 Room for surprise over time alone",
    "3 Time alone over a big question",
    "17 A big question over room for surprise",
  ]
}

test "with the circle's last choice made the other way, there's no dilemma" {
  var game = copy sample_game
  game[13] = (:sea, :friends)
  tab = open_after(game)
  expect tab.texts(css(".loose-ends h2")) == ["No dilemmas"]
  expect tab.count(css(".dilemma")) == 0 and tab.count(css(".question")) == 2
  expect tab.texts(css(".prophecy")) == [
    "You will tell the time by the tide.",
    "You may yet have to choose between a full table and the city.",
  ]
}

test "the legend accounts for each choice once on each side" {
  tab = open_after(sample_game)
  expect tab.texts(css(".legend .favorite .wish")) == ["A full table", "The sea", "Making things"]
  expect tab.texts(css(".legend li"))[..3] == [
    "A full table Chosen 2 9 14 19 Given up 8",
    "One dear person Chosen 4 12 15 18 Given up 9",
    "Time alone Given up 5 19",
  ]
  for side in ["won", "lost"] {
    turns = tab.texts(css(".legend .{side} .citation")).filter_map(turn => turn.to_int())
    expect turns.sorted() == List.filled_by(20, i => i + 1)
  }
}

test "a citation brings back the very days that its turn showed" {
  tab = open_after(sample_game[..19])
  shown = tab.texts(css(".option .glimpse"))
  pick(tab, "right")
  tab.click(css(".legend .won .citation", text: "20"))
  expect tab.texts(css(".taken .glimpse")) == [shown[1]]
  expect tab.texts(css(".passed .glimpse")) == [shown[0]]
}

test "a recalled turn closes when another tab takes a choice back" {
  tab = open_after(sample_game)
  tab.click(css(".legend .won .citation", text: "20"))
  expect tab.is_visible(role(:dialog))
  open_after(sample_game).click("Take back")
  expect not tab.is_visible(role(:dialog)) and tab.is_visible("Turn 20 of 20")
}

test "the fortune opens and the day ends with a wish that nothing outranks" {
  tab = open_after(solitude_game)
  expect tab.texts(css(".prophecy"))[0] == "You will turn out to be excellent company."
  expect tab.texts(css(".opening .note"))[0] == "You chose time alone on 4 of 5 offers."
  expect tab.texts(css(".opening .sources"))[0] == "3 7 9 11 but not 13"
  expect tab.texts(css(".detail .fiction")).map(text => first_words(text)).last()
    == "The house ticks and"
  expect tab.texts(css(".legend .favorite .wish")).has("The city")
  expect tab.texts(css(".opening h2")) == ["A Room of Your Own above the City"]
}

test "the day is set in the place that a chain of choices puts higher" {
  tab = open_after(city_game)
  expect tab.texts(css(".opening h2")) == ["A Room of Your Own above the City"]
  expect first_words(tab.texts(css(".detail .fiction"))[0]) == "The first tram wakes"
  expect tab.texts(css(".detail .sources"))[0] == "5 10 but not 13 18"
  expect tab.texts(css(".legend .favorite .wish"))
    == ["Time alone", "The city", "Making things", "A steady rhythm"]
}

test "when a place leads, the title names the favorite that a chain of choices puts next" {
  tab = open_after(workbench_game)
  expect tab.texts(css(".prophecy"))[0] == "You will tell the time by the tide."
  expect tab.texts(css(".legend .favorite .wish"))
    == ["One dear person", "The sea", "Making things", "A steady rhythm"]
  expect tab.texts(css(".opening h2")) == ["The Workbench by the Sea"]
}

test "with no place ever chosen, the day could be anywhere, and cites every turn that says so" {
  winners: List<Wish> = [:friends, :partner, :solitude, :craft, :care, :discovery, :slowness]
  pairs = winners.flat_map(wish => Facet.place.wishes().map(place => (wish, place)))
  tab = open_after(pairs[..20])
  expect tab.texts(css(".opening h2")) == ["The Long Table, Anywhere"]
  expect tab.texts(css(".detail .fiction"))[0].starts_with("You wake in a flat by the ring road.")
  expect evidence_at(tab, 1) == [
    "Whenever place was at stake, you traded it for something else.",
    "1 2 3 4 5 6 7 8 9 10 11 12 13 14 15 16 17 18 19 20",
  ]
  expect tab.texts(css(".legend .favorite .wish"))
    == ["A full table", "Making things", "Slow hours"]
}

test "a favorite that was mostly chosen leads over one that wasn't, and ends the day" {
  tab = open_after(open_door_game)
  expect tab.texts(css(".opening h2")) == ["The Open Door by the Sea"]
  expect tab.texts(css(".opening .note"))[0] == "You chose being needed on 5 of 6 offers."
  expect tab.texts(css(".opening .sources"))[0] == "3 7 9 15 17 but not 11"
  expect tab.texts(css(".detail .note")).last() == "You chose being needed on 5 of 6 offers."
}

test "a place that wasn't mostly chosen gives up the lead, and stays in the title" {
  tab = open_after(long_afternoon_game)
  expect tab.texts(css(".opening .note"))[0] == "You chose slow hours on 5 of 6 offers."
  expect tab.texts(css(".opening h2")) == ["The Long Afternoon above the City"]
}

test "when a place leads, the title prefers a favorite that was mostly chosen" {
  tab = open_after(own_room_game)
  expect tab.texts(css(".prophecy"))[0] == "You will tell the time by the tide."
  expect tab.texts(css(".opening h2")) == ["A Room of Your Own by the Sea"]
}

test "a favorite that was given up only for other things has a note that says so" {
  tab = open_after(city_game)
  expect evidence_at(tab, 1) == [
    "You chose the city on 2 of 4 offers, and never gave it up for another place.",
    "5 10 but not 13 18",
  ]
  expect evidence_at(tab, 2)[0] == "You chose a steady rhythm on 4 of 5 offers."
  expect evidence_at(tab, 3) == [
    "You chose making things on 2 of 5 offers, and never gave it up for other work. "
      + "Nothing yet compares it with a big question.",
    "1 8 but not 10 17 20",
  ]
  expect evidence_at(open_after(open_door_game), 2) == [
    "You chose slow hours on 1 of 3 offers, and never gave it up for another kind of calm.",
    "11 but not 2 14",
  ]
}

test "the afternoon's wish isn't a favorite, so its note has just its count" {
  tab = open_after(long_afternoon_game)
  expect evidence_at(tab, 4)[0]
    == "You chose time alone on 2 of 4 offers, and never gave it up for other company."
  expect evidence_at(tab, 5) == ["You chose being needed on 2 of 4 offers.", "12 14 but not 2 19"]
}

test "a favorite's note owns up to its close calls, and a runner-up has none" {
  tab = open_after(close_game)
  expect evidence_at(tab, 1) == [
    "You chose the city on 3 of 5 offers. Nothing yet compares it with the sea or the mountains.",
    "3 9 11 but not 13 18",
  ]
  expect evidence_at(tab, 7) == evidence_at(tab, 1)
  expect evidence_at(tab, 2)[0]
    == "You chose slow hours on 5 of 6 offers. Nothing yet compares it with room for surprise."
  expect evidence_at(tab, 3)[0] == "You chose being needed on 5 of 5 offers."
  expect evidence_at(tab, 5)[0] == "You chose making things on 1 of 2 offers."
}
