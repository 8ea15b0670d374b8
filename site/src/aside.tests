import test_tabs { css, wait }
import ./helpers { offered, open_after, pick, sample_game }
import ./wishes { Wish }

with test_tabs

test "the opening turns say that their wishes are new" {
  tab = open_after([])
  expect tab.has_text(css(".aside"), "After twenty turns")
  pick(tab, "left")
  expect tab.texts(css(".aside")) == ["Neither of these has come up yet."]
  expect open_after(sample_game[..6]).texts(css(".aside"))
    == ["Nothing you've chosen so far says how these two compare."]
}

test "a pair isn't called new when one of its wishes has come up" {
  // Only room for surprise hasn't been offered.
  tab = open_after(
    sample_game[..3].list() + [sample_game[4], sample_game[5], (Wish.partner, Wish.sea)]
  )
  expect offered(tab).has("room for surprise")
  expect tab.texts(css(".aside")) == ["Nothing you've chosen so far says how these two compare."]
}

test "a second look cites its hint, and answering against that is reported at once" {
  tab = open_after(sample_game[..10])
  expect offered(tab) == ["the sea", "a full table"]
  expect tab.texts(css(".aside .citation")) == ["1", "8"]
  pick(tab, "right")
  expect tab.is_visible("You've found a dilemma.")
  expect tab.texts(css(".aside .citation")) == ["1", "8", "11"]

  tab.click("Take back")
  pick(tab, "left")
  expect not tab.is_visible("You've found a dilemma.")
}

test "a long circle is mentioned on the turn after it closes, and only then" {
  pairs: List<(Wish, Wish)> = [
    (:city, :care), (:sea, :craft), (:friends, :city), (:craft, :friends), (:care, :sea),
    (:partner, :rhythm),
  ]
  tab = open_after(pairs)
  expect tab.is_visible("Turn 7 of 20") and not tab.is_visible("You've found a dilemma.")
  tab.click("Take back")
  expect tab.is_visible("You've found a dilemma.")
  expect tab.texts(css(".aside .citation")) == ["2", "4", "3", "1", "5"]
  wait(500ms)
  tab.click("Take back")
  expect tab.is_visible("Turn 5 of 20") and not tab.is_visible("You've found a dilemma.")
}
