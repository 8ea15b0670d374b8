import test_tabs { css, role }
import ./helpers { open_after, sample_game }

with test_tabs

test "the fortune opens with the leading wish, and the turns for and against it" {
  tab = open_after(sample_game)
  expect tab.texts(css(".opening h2")) == ["The Long Table by the Sea"]
  expect tab.texts(css(".prophecy"))[0] == "You will never own enough chairs."
  expect tab.texts(css(".opening .note"))[0] == "You chose a full table on 4 of 5 offers."
  expect tab.texts(css(".opening .sources"))[0] == "2 9 14 19 but not 8"
}

test "the day is called fiction, and each of its details cites its own turns" {
  tab = open_after(sample_game)
  expect tab.has_text(css(".day header"), "This is fiction")
  expect tab.texts(css(".detail .fiction"))[0].starts_with("The gulls wake you.")
  expect tab.texts(css(".detail .note"))[..6] == [
    "You chose the sea on 4 of 5 offers.",
    "Whenever calm was at stake, you traded it for something else.",
    "You chose making things on 3 of 4 offers.",
    "You chose a full table on 4 of 5 offers.",
    "You chose one dear person on 4 of 5 offers.",
    "You gave up slow hours on 3 of 3 offers.",
  ]
  expect tab.texts(css(".detail .sources")) == [
    "1 7 11 20 but not 14",
    "2 3 4 12 13 16 20",
    "8 10 17 but not 1",
    "2 9 14 19 but not 8",
    "4 12 15 18 but not 9",
    "2 12 13",
    "1 7 11 20 but not 14",
    "2 9 14 19 but not 8",
    "1 8 14",
    "2 9 14 19 but not 8",
  ]
}

test "a citation opens the turn that it stands for" {
  tab = open_after(sample_game)
  tab.click(css(".opening .despite .citation"))
  expect tab.texts(css("dialog h2")) == ["On turn 8 you chose making things over a full table"]
  expect tab.texts(css(".taken strong")) == ["Making things"]
  expect tab.texts(css(".passed strong")) == ["A full table"]
  tab.click("Close")
  expect not tab.is_visible(role(:dialog))
}
