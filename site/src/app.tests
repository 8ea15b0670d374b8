import json
import random
import test_tabs { BrowserTab, TestColor, css, wait }
import ./games { play_at_random, sample_game }
import ./helpers {
  offered, open_after, open_page, pick, press, saved_labels, showing, store_game, store_save,
  stored_save,
}
import ./session { Session }

with test_tabs

test "twenty picks are saved as they were shown, and no pair comes twice" {
  set_time_limit(120s)
  tab = open_after([])
  var picked = List<List<Text>>()
  for turn in 1..=20 {
    expect tab.texts(css(".turn")) == ["Turn {turn} of 20"]
    shown = offered(tab)
    expect not picked.has(shown) and not picked.has(shown.reversed())
    picked.push(if turn % 3 == 0 { shown.reversed() } else { shown })
    pick(tab, if turn % 3 == 0 { "right" } else { "left" })
  }

  expect tab.count(css(".option")) == 0
  expect saved_labels(tab) == picked
}

// This is the example in README.md.
test "with seed 1, taking the right day every time gives a set game and fortune" {
  set_time_limit(120s)
  tab = open_page(save: `{"seed":1,"choices":[]}`)
  expect offered(tab) == ["being needed", "the mountains"]
  for side in ["left", "right"] {
    expect tab.texts(css(".{side} .shared .words")) == [
      "A door that closes, and nobody to answer to.",
      "The same walk every morning, and it never wears out.",
    ]
  }

  for _ in 0..20 { pick(tab, "right") }
  expect saved_labels(tab).map(labels => labels.join(" over ")) == [
    "the mountains over being needed",
    "a full table over a steady rhythm",
    "room for surprise over time alone",
    "the city over one dear person",
    "the sea over slow hours",
    "making things over a big question",
    "the sea over the mountains",
    "the city over making things",
    "room for surprise over a full table",
    "the sea over the city",
    "a steady rhythm over room for surprise",
    "one dear person over time alone",
    "being needed over making things",
    "one dear person over the sea",
    "slow hours over a steady rhythm",
    "a full table over being needed",
    "slow hours over one dear person",
    "a full table over the mountains",
    "a big question over time alone",
    "being needed over the sea",
  ]
  expect showing(tab) == ["The Long Table by the Sea"]
  expect tab.texts(css(".prophecy"))[0] == "You will never own enough chairs."
  expect tab.texts(css(".opening :is(.note, .sources)"))[..2]
    == ["You chose a full table on 3 of 4 offers.", "2 16 18 but not 9"]
  expect tab.texts(css(".loose-ends h2")) == ["6 dilemmas"]
  expect tab.texts(css(".dilemma:first-child .citation")) == ["7", "1", "20"]
}

test "starting over asks first" {
  tab = open_after([(:sea, :craft)])
  tab.click("Start over")
  tab.click("Keep them")
  expect tab.is_visible("Turn 2 of 20")
  tab.click("Start over")
  tab.click("Shake them out")
  expect tab.is_visible("Turn 1 of 20") and saved_labels(tab).is_empty()
}

test "two tabs share one session" {
  first = open_after([])
  second = open_page()
  pick(first, "left")
  pick(second, "right")
  expect offered(first) == offered(second) and first.is_visible("Turn 3 of 20")
}

test "a start over that waits for its answer changes nothing, while another tab plays on" {
  first = open_after([(:sea, :craft)])
  second = open_page()
  first.click("Start over")
  shown = offered(second)
  pick(second, "left")
  first.press("escape")
  expect saved_labels(first) == [["the sea", "making things"], shown]

  first.click("Start over")
  second.click("Take back")
  expect saved_labels(first) == [["the sea", "making things"]]
  first.click("Shake them out")
  expect saved_labels(first).is_empty() and second.is_visible("Turn 1 of 20")
  expect offered(second) == offered(first)
}

test "a start over has a new seed, so that it isn't the same game again" {
  tab = open_after([(:sea, :craft)], seed: 1)
  tab.click("Start over")
  tab.click("Shake them out")
  expect json.decode<Session>(stored_save(tab)).seed != 1
}

test "a press on a pair that another tab has already answered doesn't count" {
  tab = open_after([])
  elsewhere = `{"seed":1,"choices":[{"turn":1,"chosen":"sea","passed":"craft"}]}`
  store_save(tab, elsewhere, is_heard: false)
  pick(tab, "left")
  expect saved_labels(tab) == [["the sea", "making things"]]
  expect tab.is_visible("Turn 2 of 20")
}

test "the arrow keys pick a day, and holding one down picks just once" {
  tab = open_after([])
  first = offered(tab)
  tab.press("right")
  wait(1s)
  second = offered(tab)
  tab.key_down("left")
  wait(1s)
  tab.key_repeat("left")
  tab.key_up("left")
  expect saved_labels(tab) == [first.reversed(), second]
}

test "holding Enter on a day picks it just once" {
  tab = open_after([])
  tab.focus(css(".option.left"))
  tab.key_down("enter")
  wait(1s)
  tab.key_repeat("enter")
  tab.key_up("enter")
  expect saved_labels(tab).size == 1 and tab.is_focused(css(".option.left"))
}

test "the arrow keys do nothing behind a dialog" {
  tab = open_after([(:sea, :craft)])
  tab.click("Start over")
  tab.press("left")
  tab.click("Keep them")
  expect saved_labels(tab).size == 1
}

test "an arrow key picks nothing while Shift, Ctrl or Command is held, or behind a recalled turn" {
  tab = open_after(sample_game[..10])
  for held in ["shift", "ctrl", "meta"] {
    for arrow in ["left", "right"] { tab.press("{held}+{arrow}") }
  }

  expect saved_labels(tab).size == 10
  press(tab, css(".aside .citation", text: "1"))
  tab.press("left")
  expect saved_labels(tab).size == 10
  tab.click("Close")
  tab.press("left")
  expect saved_labels(tab)[10..] == [["the sea", "a full table"]]
}

test "the arrow keys do nothing once the fortune is showing" {
  tab = open_after(sample_game)
  before = saved_labels(tab)
  tab.press("left")
  wait(1s)
  tab.press("right")
  expect saved_labels(tab) == before and tab.is_visible(css(".reading"))
}

test "both screens fit a small phone" {
  tab = open_after(sample_game[..19])
  tab.resize(340, 700)
  expect not tab.overflows_horizontally(css("html"))
  pick(tab, "left")
  expect tab.is_visible(css(".reading")) and not tab.overflows_horizontally(css("html"))
}

test "both days can be read on a laptop without scrolling" {
  tab = open_after([])
  tab.resize(1366, 660)
  expect tab.bounding_boxes(css(".option")).all(box => box.y + box.height <= 660.0)
}

test "pressing things at random near the end breaks nothing" {
  set_time_limit(120s)
  open_after(sample_game[..18]).run_random_steps(40)
}

test "each day spells out what it gains and what it goes without" {
  tab = open_after(sample_game[..10])
  expect offered(tab) == ["the sea", "a full table"]
  expect tab.texts(css(".headline small")) == ["without a full table", "without the sea"]
  expect tab.texts(css(".line:not(.shared) .words")) == [
    "You're seldom alone, and seldom really known.",
    "You can hear the sea from your bed.",
    "The table is loud with people you love.",
    "The window looks out on other windows.",
  ]
  expect tab.texts(css(".left .shared")) == tab.texts(css(".right .shared"))
}

// The page's words, and a grid of colors from each of its canvases.
fn appearance(tab: BrowserTab) -> (Text, List<TestColor>) {
  wait(1s)
  holders: List<Text> = if tab.count(css(".reading")) == 0 {
    [".left", ".middle", ".right"]
  } else {
    [".opening", ".frame"]
  }

  expect tab.count(css("canvas")) == holders.size
  var colors = List<TestColor>()
  for holder in holders {
    canvas = css("{holder} canvas")
    box = tab.bounding_box(canvas)
    for across in [0.3, 0.5, 0.8] {
      for down in [0.25, 0.45, 0.6, 0.75] {
        colors.push(tab.color_at(canvas, across * box.width, down * box.height))
      }
    }
  }

  (tab.screen(), colors)
}

// Games of one length have the most in common, so they're the likeliest to be taken for each other.
test "a tab that hears of another game looks just as it does after a reload" {
  set_time_limit(180s)
  tab = open_after([])
  tab.set_reduced_motion(true)
  var rng = random.new(1)
  for length in [0, 7, 14, 19, 20] {
    for _ in 0..6 {
      seed = u32(rng.below(1 << 32))
      played = play_at_random(seed, edit rng).choices[..length].map(it => (it.chosen, it.passed))
      store_game(tab, played, seed: seed)
      heard = appearance(tab)
      tab.reload()
      expect appearance(tab) == heard
    }
  }
}
