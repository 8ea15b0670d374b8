// Presses that the page hears late are tried by test/late_presses.py and test/slow_phone.py.
import test_tabs { BrowserTab, css, role, wait }
import ./games { city_game, close_game, sample_game, saved_text }
import ./helpers {
  back, bead, day_with, instead, open_after, press, question, saved_labels, settle, showing,
  store_game, stored_save,
}
import ./wishes { Wish }

with test_tabs

test "a double click makes one choice" {
  tab = open_after([])
  tab.double_click(css(".option.left"))
  wait(2s)
  expect saved_labels(tab).size == 1
}

test "a double click on Take back forgets just the last choice" {
  tab = open_after(sample_game)
  tab.double_click("Take back")
  wait(2s)
  expect saved_labels(tab).size == 19 and tab.is_visible("Turn 20 of 20")
}

test "a double click on a dialog's button doesn't pick the day behind it" {
  tab = open_after(sample_game[..10])
  tab.resize(390, 844)
  tab.click("Start over")
  expect tab.bounding_box("Keep them").overlaps(tab.bounding_box(css(".option.left")))
  tab.double_click("Keep them")
  expect saved_labels(tab).size == 10
  tab.click(css(".option.left"))
  expect saved_labels(tab).size == 11
}

test "a press counts only once half a second has passed since the last that did" {
  tab = open_after([])
  tab.press("left")
  wait(450ms)
  tab.click(css(".option.right"))
  expect saved_labels(tab).size == 1
  wait(50ms)
  tab.click(css(".option.right"))
  expect saved_labels(tab).size == 2
}

// Every way to change the game with one press, and how many choices that adds.
table Control        | step: Int {
  left_day           | 1
  right_day          | 1
  left_key           | 1
  right_key          | 1
  enter_on_day       | 1
  take_back          | -1
  enter_on_take_back | -1
}

fn Control.press(self, tab: BrowserTab) {
  match self {
    :left_day => tab.click(css(".option.left"))
    :right_day => tab.click(css(".option.right"))
    :left_key => tab.press("left")
    :right_key => tab.press("right")
    :enter_on_day => tab.press_in(css(".option.left"), "enter")
    :take_back => tab.click("Take back")
    :enter_on_take_back => tab.press_in("Take back", "enter")
  }
}

test "a slip on any control changes the game once, and a press after half a second counts" {
  set_time_limit(120s)
  tab = open_after([])
  for control in Control.all {
    for (gap, presses_counted) in [(0ms, 1), (200ms, 1), (450ms, 1), (500ms, 2)] {
      store_game(tab, sample_game[..10])
      wait(500ms)
      control.press(tab)
      wait(gap)
      control.press(tab)
      expect (control, gap, saved_labels(tab).size)
        == (control, gap, 10 + presses_counted * control.step)
    }
  }
}

test "a pick is a slip for half a second after asking, and after another pick" {
  tab = open_after(close_game)
  tab.click(settle)
  tab.click(day_with(tab, :sea))
  wait(450ms)
  tab.press("left")
  expect showing(tab) == ["Turn 21", "the sea", "the city"]
  wait(50ms)
  tab.double_click(day_with(tab, :city))
  wait(2s)
  expect showing(tab) == ["Turn 22", "the city", "the mountains"] and saved_labels(tab).size == 21
}

test "the second half of a double click does nothing on the screen that the first half brought" {
  tab = open_after(close_game)
  tab.resize(340, 640)
  button = tab.bounding_box(settle)
  tab.double_click(settle)
  wait(1s)
  expect tab.bounding_box(css(".option.left")).overlaps(button)
  expect showing(tab) == ["Turn 21", "the sea", "the city"]
  press(tab, back)

  tab.double_click(question(:city, :surprise))
  wait(1s)
  expect showing(tab) == ["Turn 21", "the city", "room for surprise"]
}

test "a double click on a day doesn't press the button that the fortune puts in its place" {
  tab = open_after(city_game + [(Wish.partner, Wish.rhythm)])
  tab.resize(340, 640)
  button = tab.bounding_box(settle)
  press(tab, "Take back")
  day = day_with(tab, :partner)
  box = tab.bounding_box(day)
  tab.point_at(day, button.x + 40.0 - box.x, button.y + 25.0 - box.y)
  tab.double_click(day)
  expect tab.is_visible(settle) and saved_labels(tab).size == 21
}

test "a press is a slip for half a second each time that a turn is brought back" {
  tab = open_after(sample_game)
  tab.click(bead(8))
  wait(300ms)
  tab.press("escape")
  tab.press_in(bead(14), "enter")
  wait(450ms)
  tab.press_in(instead, "enter")
  expect stored_save(tab) == saved_text(sample_game) and tab.is_visible(instead)
  wait(50ms)
  tab.press_in(instead, "enter")
  expect showing(tab) == ["The Workbench by the Sea"]
}

test "a double click on a bead doesn't press the button, and one on the button counts once" {
  tab = open_after(sample_game)
  tab.resize(340, 700)
  press(tab, bead(14))
  button = tab.bounding_box(instead)
  tab.click("Close")
  wait(1s)

  // This brings a bead to the very place where the button will be.
  target = css(".opening .despite .citation")
  tab.scroll_by(css("html"), 0.0, tab.bounding_box(target).y - button.y - 5.0)
  expect tab.bounding_box(target).overlaps(button)
  tab.double_click(target)
  wait(1s)
  expect stored_save(tab) == saved_text(sample_game) and tab.is_visible(instead)

  var expected = saved_labels(tab)
  expected[7].reverse()
  tab.double_click(instead)
  wait(1s)
  expect saved_labels(tab) == expected and not tab.is_visible(role(:dialog))
}
