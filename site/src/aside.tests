import test_tabs { css, wait }
import ./games { answers, both_ways_game, sample_game }
import ./helpers { offered, open_after, pick }
import ./probe { next_pair }
import ./wishes { Wish }

with test_tabs

test "the opening turns say that their wishes are new" {
  tab = open_after([])
  expect tab.has_text(css(".aside"), "After twenty turns")
  pick(tab, "left")
  expect tab.texts(css(".aside")) == ["Neither of these has come up yet."]
  expect open_after(sample_game[..6]).texts(css(".aside"))
    == ["Nothing you've chosen so far says how these two compare."]
}

test "a pair isn't called new when one of its wishes has come up" {
  // Only room for surprise hasn't been offered.
  tab = open_after(
    sample_game[..3].list() + [sample_game[4], sample_game[5], (Wish.partner, Wish.sea)]
  )
  expect offered(tab).has("room for surprise")
  expect tab.texts(css(".aside")) == ["Nothing you've chosen so far says how these two compare."]
}

test "a second look cites its hint, and answering against that is reported at once" {
  tab = open_after(sample_game[..10])
  expect offered(tab) == ["the sea", "a full table"]
  expect tab.texts(css(".aside .citation")) == ["1", "8"]
  pick(tab, "right")
  expect tab.is_visible("You've found a dilemma.")
  expect tab.texts(css(".aside .citation")) == ["1", "8", "11"]

  tab.click("Take back")
  pick(tab, "left")
  expect not tab.is_visible("You've found a dilemma.")
}

test "a long circle is mentioned on the turn after it closes, and only then" {
  pairs: List<(Wish, Wish)> = [
    (:city, :care), (:sea, :craft), (:friends, :city), (:craft, :friends), (:care, :sea),
    (:partner, :rhythm),
  ]
  tab = open_after(pairs)
  expect tab.is_visible("Turn 7 of 20") and not tab.is_visible("You've found a dilemma.")
  tab.click("Take back")
  expect tab.is_visible("You've found a dilemma.")
  expect tab.texts(css(".aside .citation")) == ["2", "4", "3", "1", "5"]
  wait(500ms)
  tab.click("Take back")
  expect tab.is_visible("Turn 5 of 20") and not tab.is_visible("You've found a dilemma.")
}

test "when chains run both ways, the hint shows a shortest one each way, the left day's first" {
  tab = open_after(both_ways_game, seed: 7)
  expect offered(tab) == ["making things", "the mountains"]
  expect tab.texts(css(".aside p")) == [
    "Your turns point both ways.",
    "Making things over the mountains",
    "The mountains over making things",
  ]
  expect tab.texts(css(".way .turns")) == ["14 9", "5 11 7 2"]
}

test "each bead of either chain brings back its turn" {
  tab = open_after(both_ways_game, seed: 7)
  for turn in [14, 9, 5, 11, 7, 2] {
    (chosen, passed) = both_ways_game[turn - 1]
    said = "{chosen.label} over {passed.label}"
    tab.click("Turn {turn}: {said}")
    expect tab.texts(css("dialog h2")) == ["On turn {turn} you chose {said}"]
    tab.click("Close")
  }
}

test "the two chains are kept apart, on a phone too" {
  tab = open_after(both_ways_game, seed: 7)
  tab.resize(each(340, 1000, 1366), 700)
  [left, right] = tab.bounding_boxes(css(".way")) else panic("there are two chains")
  expect left.x + left.width + 8.0 <= right.x
  expect not tab.overflows_horizontally(css("html"))
  expect not tab.overflows_horizontally(css(".way:first-child"))
  expect not tab.overflows_horizontally(css(".way:last-child"))
}

test "a chain that runs just one way is shown alone, with no label" {
  tab = open_after(sample_game[..19])
  expect tab.texts(css(".aside p"))
    == ["These turns hint at an answer, but you may surprise yourself."]
  expect tab.texts(css(".aside .citation")) == ["8", "9"]
}

test "a dilemma that was just found takes the place of a hint that points both ways" {
  pairs: List<(Wish, Wish)> = [
    (:partner, :care), (:friends, :city), (:slowness, :mountains), (:sea, :discovery),
    (:surprise, :craft), (:rhythm, :solitude), (:slowness, :surprise), (:friends, :partner),
    (:rhythm, :slowness), (:friends, :sea), (:mountains, :rhythm), (:craft, :discovery),
    (:sea, :mountains), (:care, :friends), (:solitude, :city), (:craft, :care),
  ]
  hint = hint_for(answers(pairs), next_pair(answers(pairs), 385))
  expect not hint.for_left.is_empty() and not hint.for_right.is_empty()

  tab = open_after(pairs, seed: 385)
  expect tab.is_visible("You've found a dilemma.")
  expect not tab.is_visible("Your turns point both ways.") and tab.count(css(".way")) == 0
}
