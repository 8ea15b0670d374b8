// A day's place is the view from its terrace.
import random
import ../brush { Brush }
import ../wishes { Wish }
import ./sky { Light }

pub const lamplight = "#ffe2a0"

pub fn paint_land(brush: Brush, place: Wish?, light: Light) {
  match place {
    some(:sea) => paint_sea(brush, light)
    some(:city) => paint_city(brush, light)
    some(:mountains) => paint_mountains(brush, light)
    else => paint_ring_road(brush, light)
  }
}

fn paint_sea(brush: Brush, light: Light) {
  brush.shape("M400 141V116q-22-6-40 6t-52 19Z", light.far)
  brush.wash("M0 140H400V260H0Z", 140, 240, [light.horizon, light.far, light.near])
  brush.wash("M0 140H400V260H0Z", 140, 240, ["#1fa6c966", "#1fa6c955"])
  var rng = random.new(11)
  for _ in 0..70 {
    depth = rng.float()
    ripple = "M{400.0 * rng.float()} {143.0 + 85.0 * depth * depth}h{5.0 + 20.0 * depth}"
    brush.line(ripple, "#ffffff66", 0.6 + depth)
  }

  brush.shape("M0 164V120q34-8 52 6t22 20q14 6 26 18Z", light.near)
  brush.at(30, 120, () => paint_lighthouse(brush, light))
  brush.at(226, 156, () => paint_sailboat(brush, light))
  brush.at(172, 145, scale: 0.45, () => paint_sailboat(brush, light))
}

fn paint_lighthouse(brush: Brush, light: Light) {
  brush.glow(0, -42, 30, lamplight)
  brush.shape("M-7 0l3-38h8l3 38Z", "#fff6ea")
  brush.shape("M-6.3-9l.7-8h11.2l.7 8ZM-5-25l.6-7h8.8l.6 7Z", "#e0525c")
  brush.box(-3, -45, 6, 7, lamplight)
  brush.shape("M-6-37v-2h12v2ZM-5-45l5-6 5 6Z", light.ink)
}

fn paint_sailboat(brush: Brush, light: Light) {
  brush.shape("M1-3V-32L17-3ZM-1-3V-26L-12-3Z", "#fffaf0")
  brush.shape("M-14-1h32l-5 6h-23Z", light.ink)
}

fn paint_city(brush: Brush, light: Light) {
  brush.shape("M150 200V104h5V88l4-26 4 26v16h5v96Z", light.far)
  brush.shape("M300 200V112a20 22 0 0 1 19-22v-10h2v10a20 22 0 0 1 19 22v88Z", light.far)
  paint_skyline(brush, light.far, 98, 5)
  paint_skyline(brush, light.near, 130, 9)
}

fn paint_skyline(brush: Brush, color: Str, highest: F64, seed: Int) {
  var rng = random.new(seed), x = -6.0
  while x < 400.0 {
    columns = rng.between(3, 5)
    width = 6.0 * F64(columns) + 3.0
    top = highest + 42.0 * rng.float()
    brush.box(x, top, width + 0.5, 260.0 - top, color)
    if rng.chance(0.4) {
      brush.shape("M{x} {top + 0.5}l{width / 2.0} -9l{width / 2.0} 9Z", color)
    }

    for window in 0..columns * 6 {
      if not rng.chance(0.3) { continue }
      left = x + 3.0 + 6.0 * F64(window % columns)
      brush.box(left, top + 5.0 + 8.0 * F64(window / columns), 2.8, 4, "{lamplight}cc")
    }

    x += width
  }
}

fn paint_mountains(brush: Brush, light: Light) {
  peaks = "M0 132L34 104L58 118L112 66L150 108L178 94L232 140L304 76L338 108L362 96L400 128V260H0Z"
  brush.wash(peaks, 90, 210, [light.far, light.far, light.horizon])
  brush.shape("M112 66L104 100L122 128L110 170L178 140L150 108Z", "{light.near}44")
  brush.shape("M304 76L298 106L314 130L304 170L370 140L338 108Z", "{light.near}44")
  brush.shape("M112 66l22 24-11-3-6 10-8-11-9 6-1-8-9 3Z", "#fffaf5e6")
  brush.shape("M304 76l21 20-11-2-6 9-7-10-10 5 0-7-7 3Z", "#fffaf5e6")
  brush.shape("M0 160Q70 146 150 178T400 156V260H0Z", light.near)
  brush.shape("M0 160Q70 146 150 178T400 156V260H0Z", "#2fae7c44")
  for (x, y, scale) in [
    (10.0, 168.0, 1.3), (30.0, 166.0, 0.9), (46.0, 164.0, 0.6), (216.0, 200.0, 0.7),
    (232.0, 200.0, 0.5), (372.0, 172.0, 0.8), (392.0, 168.0, 1.2),
  ] {
    brush.at(x, y, scale: scale, () => paint_pine(brush, "{light.ink}99"))
  }
}

fn paint_pine(brush: Brush, color: Str) {
  brush.shape("M0-44l7 14h-3l7 13h-4l7 13H2v5h-4v-5h-12l7-13h-4l7-13h-3Z", color)
}

fn paint_ring_road(brush: Brush, light: Light) {
  brush.box(0, 158, 400, 102, light.far)
  for block in 0..4 {
    x = 16.0 + 98.0 * F64(block)
    brush.box(x, 116, 74, 44, light.far)
    for window in 0..18 {
      left = x + 5.0 + 11.5 * F64(window % 6)
      brush.box(left, 122.0 + 11.0 * F64(window / 6), 6, 5, "{light.near}99")
    }
  }

  brush.box(0, 168, 400, 8, light.near)
  for span in 0..5 {
    x = 4.0 + 98.0 * F64(span)
    brush.box(x - 5.0, 175, 10, 60, light.near)
    brush.line("M{x} 168v-34h9", light.near, 1.4)
    brush.shape("M{x + 18.0} 168v-5l5-1 4-4h10l4 4 5 1v5Z", light.near)
  }
}
