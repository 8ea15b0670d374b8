import math { pi, tau }
import test_tabs { BrowserTab, css, wait }
import ./games { answered_game, city_game, sample_game, solitude_game }
import ./helpers { change, open_after, pick, store_game }
import ./wishes { Wish }

with test_tabs

// The color at this angle, clockwise from the top, and this fraction of the way to the edge.
fn color_at(tab: BrowserTab, turns: F64, distance: F64) -> Text {
  radius = tab.bounding_box(css(".kaleidoscope")).width / 2.0
  angle = tau * turns - pi / 2.0
  (x, y) = (1.0 + distance * angle.cos(), 1.0 + distance * angle.sin())
  color = tab.color_at(css(".kaleidoscope"), radius * x, radius * y)
  "#{color.r.hex(2)}{color.g.hex(2)}{color.b.hex(2)}"
}

fn sample(tab: BrowserTab) -> List<Text> {
  List.filled_by(8, i => color_at(tab, 0.1, 0.1 * F64(i + 1)))
}

test "the rim holds each chosen wish, clockwise from the top" {
  tab = open_after([(:sea, :craft), (:partner, :city), (:care, :rhythm)])
  wait(1s)
  sockets = List.filled_by(4, i => color_at(tab, F64(i) / 20.0, 0.945))
  expect sockets == ["#2cd3f0", "#ff4f8b", "#b9e648", "#241a3d"]
}

test "past twenty, the rim spaces all the choices evenly, as they come and go" {
  tab = open_after(answered_game[..20])
  wait(1s)
  for count in [22, 30, 21] {
    store_game(tab, answered_game[..count])
    wait(1s)
    expect List.filled_by(count, i => color_at(tab, F64(i) / F64(count), 0.945))
      == answered_game[..count].map(((chosen, _)) => Text(chosen.color))
  }
}

test "with reduced motion the beads lie still, until a choice shifts them" {
  tab = open_after([])
  tab.set_reduced_motion(true)
  wait(1s)
  before = sample(tab)
  wait(2s)
  expect sample(tab) == before
  pick(tab, "left")
  expect sample(tab) != before
  tab.click("Take back")
  wait(1s)
  expect sample(tab) == before
}

test "a dilemma is stitched round the edge in the colors of its wishes" {
  tab = open_after(sample_game[..14])
  tab.set_reduced_motion(true)
  wait(1s)
  circle: List<Text> = ["#2cd3f0", "#ffab24", "#ff7849"]
  expect Set.of(stitches(tab)) == Set.of(circle)
  tab.click("Take back")
  wait(1s)
  expect Set.of(stitches(tab)) != Set.of(circle)
}

test "a second dilemma has a ring of its own, inside the first" {
  tab = open_after(solitude_game)
  tab.set_reduced_motion(true)
  wait(1s)
  outer: List<Text> = ["#ec6bff", "#ffb8c6", "#ff4f8b"]
  inner: List<Text> = ["#ec6bff", "#ffb8c6", "#ffe97a"]
  expect Set.of(stitches(tab)) == Set.of(outer)
  expect Set.of(stitches(tab, distance: 0.834)) == Set.of(inner)
}

test "a changed answer recolors its socket, and can move the center and undo a ring" {
  tab = open_after(sample_game)
  tab.set_reduced_motion(true)
  wait(1s)
  expect wish_at_center(tab) == Wish.friends and has_ring(tab)
  change(tab, 14)
  wait(1s)
  expect color_at(tab, 13.0 / 20.0, 0.945) == Wish.sea.color
  expect wish_at_center(tab) == Wish.sea and not has_ring(tab)
}

test "changed answers that close a circle add its ring" {
  tab = open_after(city_game)
  tab.set_reduced_motion(true)
  change(tab, 9)
  change(tab, 13)
  wait(1s)
  circle: List<Text> = ["#5b8cff", "#ffb8c6", "#cfe0ff"]
  expect Set.of(stitches(tab)) == Set.of(circle) and not has_ring(tab, distance: 0.834)
}

fn has_ring(tab: BrowserTab, distance: F64 = 0.86) -> Bool {
  stitches(tab, distance: distance).all(color => Wish.all.any(wish => wish.color == color))
}

// There are 48 stitches in a ring, and this looks a third of the way along the first few.
fn stitches(tab: BrowserTab, distance: F64 = 0.86) -> List<Text> {
  List.filled_by(6, i => color_at(tab, (F64(i) + 0.35) / 48.0, distance))
}

test "during play, the glass at the center has the color of the top of a chain" {
  tab = open_after([
    (:sea, :solitude), (:solitude, :city), (:city, :craft), (:city, :slowness), (:city, :care),
  ])
  tab.set_reduced_motion(true)
  wait(1s)
  expect wish_at_center(tab) == Wish.sea
}

// Light pales the glass, so this finds the wish whose hue is nearest, along one pair of wedges.
fn wish_at_center(tab: BrowserTab) -> Wish? {
  colors = List.filled_by(16, i => color_at(tab, F64(i) / 128.0, 0.09))
  Wish.all.min_by(wish => colors.sum(color => gap_between(color, wish.color)))
}

fn gap_between(a: Str, b: Str) -> Int {
  [1, 3, 5].sum(at => (vivid_channel(a, at) - vivid_channel(b, at)).abs())
}

// Stretches a color's channels to run from 0 to 255, which leaves just its hue.
fn vivid_channel(color: Str, at: Int) -> Int {
  levels = [1, 3, 5].map(it => channel(color, it)).sorted()
  255 * (channel(color, at) - levels[0]) / max(1, levels[2] - levels[0])
}

fn channel(color: Str, at: Int) -> Int {
  color[at..at + 2].parse_digits(16) else panic("a color is written as #rrggbb")
}
