import test_tabs { BrowserTab, TestColor, css, wait }
import ../games { city_game, sample_game }
import ../helpers { offered, open_after, pick, store_game }
import ../wishes { Wish }

// A spot in the picture that has this color only when the day has this wish.
table landmark(wish: Wish) -> (F64, F64, Int) {
  :friends   => (118, 151, 0xfff6d8)
  :partner   => (56, 177, 0xff7fa8)
  :solitude  => (100, 151, 0xffe2a0)
  :sea       => (30, 107, 0xe0525c)
  :city      => (159, 70, 0)
  :mountains => (112, 80, 0xfbf0ec)
  :craft     => (367, 184, 0x63d6cc)
  :care      => (334, 183, 0xff7b6b)
  :discovery => (344, 157, 0xf2c96b)
  :slowness  => (232, 84, 0xfff4cf)
  :rhythm    => (84, 62, 0xfffdf0)
  :surprise  => (250, 48, 0xff6f91)
}

fn color_at(tab: BrowserTab, holder: Str, x: F64, y: F64) -> TestColor {
  picture = css(".{holder} canvas")
  scale = tab.bounding_box(picture).width / 400.0
  tab.color_at(picture, x * scale, y * scale)
}

fn is_near(found: TestColor, color: Int) -> Bool {
  gaps = [found.r - (color >> 16), found.g - ((color >> 8) & 255), found.b - (color & 255)]
  gaps.all(gap => gap.abs() <= 14)
}

fn shows(tab: BrowserTab, holder: Str, wish: Wish) -> Bool {
  (x, y, color) = landmark(wish)
  found = color_at(tab, holder, x, y)

  // The city's spire takes its color from the light, so it's known by standing out from the sky.
  if wish == :city {
    return not is_near(found, rgb(color_at(tab, holder, x + 7.0, y)))
  }

  is_near(found, color)
}

fn rgb(color: TestColor) -> Int { (color.r << 16) | (color.g << 8) | color.b }

test "each picture shows the wish that its day offers, and not the one it goes without"
    with test_tabs {
  set_time_limit(120s)
  tab = open_after([])
  for _ in 0..6 {
    wait(1s)
    [left, right] = offered(tab).filter_map(label => Wish.all.first_where(it => it.label == label))
      else panic("two wishes are on offer")
    expect shows(tab, "left", left) and not shows(tab, "left", right)
    expect shows(tab, "right", right) and not shows(tab, "right", left)
    pick(tab, "left")
  }
}

test "the fortune's picture has each facet's favorite, and nothing else" with test_tabs {
  tab = open_after(sample_game)
  wait(1s)
  expect Wish.all.filter(wish => shows(tab, "frame", wish)) == [Wish.friends, Wish.sea, Wish.craft]
}

test "the fortune's picture has the place that a chain of choices puts higher" with test_tabs {
  tab = open_after(city_game)
  wait(1s)
  expect shows(tab, "frame", :city) and not shows(tab, "frame", :sea)
}

// A tab that was asleep hears only where the game has got to, and none of the steps on the way.
test "a picture follows its day when another tab changes an answer" with test_tabs {
  start: List<(Wish, Wish)> = [
    (:rhythm, :sea), (:slowness, :discovery), (:surprise, :solitude), (:partner, :craft),
    (:care, :mountains), (:friends, :city), (:surprise, :rhythm), (:friends, :partner),
    (:surprise, :slowness), (:friends, :care), (:surprise, :sea), (:craft, :discovery),
    (:surprise, :friends), (:mountains, :city),
  ]
  tab = open_after(start + [(Wish.craft, Wish.care)], seed: 23)
  wait(1s)
  expect offered(tab) == ["a full table", "time alone"] and shows(tab, "right", :city)

  store_game(tab, start + [(Wish.care, Wish.craft)], seed: 23)
  wait(1s)
  expect offered(tab) == ["the mountains", "time alone"]
  expect tab.has_text(css(".right"), "A town you never chose") and not shows(tab, "right", :city)
}
